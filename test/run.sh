#!/bin/sh
# Tests the output and exit codes of the built program, $PROGRAM. It runs in an empty folder.
set -eu

# Runs a command, saves what it prints in the files out and err, and checks its exit code.
expect_exit() {
  expected_code=$1
  shift
  code=0
  "$@" > out 2> err || code=$?
  if [ "$code" != "$expected_code" ]; then
    echo "$*: expected exit code $expected_code, but got $code: $(cat err)"
    exit 1
  fi
}

expect_text() {
  grep -qF -- "$2" "$1" || { echo "expected '$2' in $1, but got: $(cat "$1")"; exit 1; }
}

expect_exit 2 "$PROGRAM" missing
expect_text err 'no such file or folder'

expect_exit 0 "$PROGRAM" --help
expect_text out usage
expect_text out --skip-repeats

example=$(dirname "$0")/../examples/flat.json
expect_exit 1 "$PROGRAM" "$example"
test "$(grep -E '^[a-z]|Old module|New search' out | tr -s ' \n' ' ')" = \
"chest Old module: route found New search: route found \
sofa Old module: no route found New search: route found \
piano Old module: no route found New search: no route found "
expect_text out 'Stand it on end'

# README.md shows all that this example prints.
sed -n '/^    chest$/,/^[^ ]/p' "$(dirname "$0")/../README.md" | sed '$d' | sed '$d; s/^    //' | diff - out

# Thin items that mustn't be rolled, behind doors of 838 and 762 mm. The search has to find the way
# that leaves 8 mm on each side, and to finish for the one that doesn't fit, at a low effort.
expect_exit 1 "$PROGRAM" --effort 3 "$(dirname "$0")/../examples/table_tops.json"
test "$(grep -E '^[a-z]|New search' out | tr -s ' \n' ' ')" = \
"narrow top New search: route found wide top New search: no route found "

# Items that go on their side, on end or both, and the same ones when that's ruled out.
for name in mattresses narrow_bend; do
  expect_exit 1 "$PROGRAM" --brief "$(dirname "$0")/../examples/$name.json"
  diff "$(dirname "$0")/../examples/$name.brief.txt" out
done

# Table tops and sofas by turns, in the plan of mattresses.json. Only the first pair is searched for,
# so even 50,000 pairs take seconds.
for pairs in 15 50000; do
  sed '/"items"/q' "$(dirname "$0")/../examples/mattresses.json" > pairs.json
  seq "$pairs" | sed '
    s/.*/{"name": "table top &", "length": 2000, "depth": 950, "height": 40}, \
         {"name": "sofa &", "length": 2100, "depth": 900, "height": 720},/
    $s/,$/]}/' >> pairs.json
  cat > expected <<END
table top 1
  Old module: no route found
  New search: route found
  Carried: on its side

sofa 1
  Old module: no route found
  New search: no route found
END
  seq 2 "$pairs" | awk '{
    print "\ntable top " $1 "\n  Same as item 1 (table top 1): route found"
    print "\nsofa " $1 "\n  Same as item 2 (sofa 1): no route found"
  }' >> expected
  expect_exit 1 "$PROGRAM" --skip-repeats --brief pairs.json
  diff expected out
done

expect_exit 2 "$PROGRAM" --effort 0 "$example"
expect_exit 3 sh -c '"$PROGRAM" "$0" > /dev/full' "$example"

# The largest plan: two rooms of 1 by 2 km, with the wall between them given as $1.
largest() {
  cat <<END
{"ceiling": 1000000,
 "walls": [[[-1000000, -1000000], [1000000, -1000000], [1000000, 1000000], [-1000000, 1000000],
            [-1000000, -1000000]], $1],
 "start": {"x": -500000, "y": 0},
 "destination": [[0, -1000000], [1000000, -1000000], [1000000, 1000000], [0, 1000000]],
 "items": [{"name": "blade", "length": 800000, "depth": 100000, "height": 999999}]}
END
}

largest '[[0, -1000000], [0, 300000]]' > open.json
expect_exit 0 "$PROGRAM" open.json
expect_text out 'Old module: no route found'

# Ruling out 2 km of wall for a small item takes more than the least effort, and the verdict says so.
largest '[[0, -1000000], [0, 1000000]]' | sed 's/800000/20/; s/"depth": 100000/"depth": 20/; s/999999/20/' > shut.json
expect_exit 1 "$PROGRAM" --effort 1 shut.json
expect_text out 'New search: no route found (the search stopped early'
