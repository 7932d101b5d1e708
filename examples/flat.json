{
  "ceiling": 2400,
  "walls": [
    [[4000, 2500], [4000, 1000], [0, 1000], [0, 0], [5000, 0], [5000, 2500]],
    [[4100, 2500], [2000, 2500], [2000, 6000], [6500, 6000], [6500, 2500], [4900, 2500]]
  ],
  "low_ceilings": [
    {"height": 2030, "area": [[4100, 2450], [4900, 2450], [4900, 2550], [4100, 2550]]}
  ],
  "corridor_centers": [[4500, 500], [4500, 3500]],
  "start": {"x": 1500, "y": 500, "angle": 0},
  "destination": [[2000, 2500], [6500, 2500], [6500, 6000], [2000, 6000]],
  "items": [
    {"name": "chest", "length": 600, "depth": 400, "height": 500},
    {"name": "sofa", "length": 1950, "depth": 750, "height": 620},
    {"name": "piano", "length": 1600, "depth": 650, "height": 1250, "upright": true}
  ]
}
