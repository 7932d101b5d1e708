{
  "ceiling": 2400,
  "walls": [[
    [-3000, -1500], [-3000, 2500], [0, 2500], [0, 919], [250, 919], [250, 1000],
    [2500, 1000], [2500, 1100], [1000, 1100], [1000, 5100], [5500, 5100], [5500, 1100],
    [3262, 1100], [3262, 1000], [5000, 1000], [5000, 0], [250, 0], [250, 81],
    [0, 81], [0, -1500], [-3000, -1500]
  ]],
  "low_ceilings": [
    {"height": 1981, "area": [[0, 81], [250, 81], [250, 919], [0, 919]]},
    {"height": 1981, "area": [[2500, 1000], [3262, 1000], [3262, 1100], [2500, 1100]]}
  ],
  "corridor_centers": [[2881, 500]],
  "start": {"x": -1500, "y": 500},
  "destination": [[1000, 1100], [5500, 1100], [5500, 5100], [1000, 5100]],
  "items": [
    {"name": "king mattress", "length": 2000, "depth": 1500, "height": 250},
    {"name": "table top", "length": 2000, "depth": 950, "height": 40},
    {"name": "double mattress", "length": 1900, "depth": 1350, "height": 220},
    {"name": "double mattress, never on its side", "length": 1900, "depth": 1350, "height": 220, "never_on": ["side"]},
    {"name": "king mattress, never on its side", "length": 2000, "depth": 1500, "height": 250, "never_on": ["side", "side"]},
    {"name": "king mattress, never on end", "length": 2000, "depth": 1500, "height": 250, "never_on": ["end"]},
    {"name": "king mattress, upright", "length": 2000, "depth": 1500, "height": 250, "upright": true, "never_on": []},
    {"name": "three-seat sofa", "length": 2100, "depth": 900, "height": 720},
    {"name": "sideboard", "length": 1600, "depth": 450, "height": 800, "never_on": ["side"]},
    {"name": "fridge", "length": 600, "depth": 650, "height": 1850, "upright": true},
    {"name": "piano", "length": 1500, "depth": 600, "height": 1250, "upright": true}
  ]
}
