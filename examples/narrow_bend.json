{
  "ceiling": 2400,
  "walls": [[
    [-3500, -1500], [-3500, 2300], [0, 2300], [0, 800], [4000, 800], [4000, 4000],
    [2500, 4000], [2500, 8000], [6500, 8000], [6500, 4000], [5000, 4000], [5000, 0],
    [0, 0], [0, -1500], [-3500, -1500]
  ]],
  "low_ceilings": [
    {"height": 1800, "area": [[0, 0], [200, 0], [200, 800], [0, 800]]}
  ],
  "start": {"x": -1750, "y": 400},
  "destination": [[2500, 4000], [6500, 4000], [6500, 8000], [2500, 8000]],
  "items": [
    {"name": "sofa", "length": 2000, "depth": 850, "height": 600},
    {"name": "never on end", "length": 2000, "depth": 850, "height": 600, "never_on": ["end"]},
    {"name": "never on its side", "length": 2000, "depth": 850, "height": 600, "never_on": ["side"]}
  ]
}
