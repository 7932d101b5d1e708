#!/bin/sh
# A thin L in a large hall, at the default effort. Run it as `PROGRAM=tmp/main slow/thin_l.sh`.
# Its bounding box goes on its side, but the search stops before it finds that way for the L.
set -eu

out=$("$PROGRAM" --brief - <<END
{"ceiling": 2400, "start": {"x": 1500, "y": 1500},
 "walls": [[[0, 0], [30000, 0], [30000, 20000], [0, 20000], [0, 0]],
           [[25000, 0], [25000, 19000]], [[25000, 19900], [25000, 20000]],
           [[26000, 0], [26000, 100]], [[26000, 786], [26000, 20000]]],
 "destination": [[26000, 0], [30000, 0], [30000, 20000], [26000, 20000]],
 "items": [{"name": "L", "height": 350,
            "outline": [[0, 0], [1700, 0], [1700, 30], [30, 30], [30, 1000], [0, 1000]]}]}
END
)
echo "$out"
test "$out" = "L
  Old module: no route found
  New search: route found (the search stopped early, and a higher --effort may find an easier one)
  Carried: on end"
