{
  "ceiling": 2400,
  "walls": [
    [[0, 781], [-100, 781], [-100, 200], [-2800, 200], [-2800, 2200], [-100, 2200], [-100, 1619], [0, 1619]],
    [[0, 1619], [0, 2400], [2500, 2400], [2500, 2500], [500, 2500], [500, 6400], [5000, 6400]],
    [[5000, 6400], [5000, 2500], [3262, 2500], [3262, 2400], [4000, 2400], [4000, 0], [0, 0], [0, 781]]
  ],
  "low_ceilings": [
    {"height": 1981, "area": [[-100, 781], [0, 781], [0, 1619], [-100, 1619]]},
    {"height": 1981, "area": [[2500, 2400], [3262, 2400], [3262, 2500], [2500, 2500]]}
  ],
  "start": {"x": -1500, "y": 1200},
  "destination": [[500, 2500], [5000, 2500], [5000, 6400], [500, 6400]],
  "items": [
    {"name": "narrow top", "length": 2000, "depth": 745, "height": 40, "never_on": ["side"]},
    {"name": "wide top", "length": 2000, "depth": 950, "height": 40, "never_on": ["side"]}
  ]
}
