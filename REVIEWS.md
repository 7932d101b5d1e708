# Reviews

## 2027-01-09, of 60b512c
Two bugs, both in which route is chosen. I saw no unsafe step, overstated clearance or panic.

### Bugs
**1. An item is stood on end, though the old module pushes it straight there, flat, with 20 mm.**

    {"ceiling": 2400,
     "walls": [[[0, 400], [8000, 400], [8000, 2000], [12000, 2000], [12000, -2000], [8000, -2000],
                [8000, -400], [0, -400], [0, -2000], [-4000, -2000], [-4000, 2000], [0, 2000], [0, 400]]],
     "start": {"x": -2000, "y": 0},
     "destination": [[9240, -390], [10760, -390], [10760, 390], [9240, 390]],
     "items": [{"name": "chest", "length": 1500, "depth": 760, "height": 400}]}

- Right: a flat route. NOTES.md says "If the old module's route is safe and has 16 mm, the item goes flat with room", that flat with 16 mm comes before on end, and that the 16 mm aren't counted to the destination's edge. With `"upright": true` it prints the old module's one step, "Slide it 12000 mm to (10000, 0)", with 20 mm.
- Got: "Old module: route found", and then seven steps, of which the third is "Stand it on end". The crew carries it on end for 10 m.
- The destination here is a marked spot, 10 mm larger than the item all round. It also happens with 5 mm, in corridors of 4, 8 and 12 m. With 15 or 40 mm the item goes flat.

**2. An upright item gets a route with under 16 mm, though there's a flat one with more.** Use the plan of examples/flat.json, with these items:

    {"name": "free", "length": 1818, "depth": 450, "height": 1250},
    {"name": "upright", "length": 1818, "depth": 450, "height": 1250, "upright": true}

- Right: both go flat with at least 16 mm. README.md and NOTES.md put flat with 16 mm before anything tighter, and the first item's route is flat throughout, so it suits the second.
- Got: 20 mm for the first and 12 mm for the second, also at `--effort 100`, or with `"never_on": ["side", "end"]` in place of `upright`. Both routes are safe, and both figures are true.
- 1628 × 550 gets 19 and 14 mm. The worst that I saw was an L in a random flat, with 21 and 7 mm.

### For the owner to decide
These are in README.md or NOTES.md already, but could hurt a user.
- **`--skip-repeats` says "no route found" for an item that has one** (NOTES.md's open question). In the plan of examples/flat.json, list a 1950 × 750 × 620 item that's `upright`, and then one that's only `never_on` its side. The second gets "Same as item 1 (…): no route found", but goes on end without the option. This happened in 7 of 76 random surveys that mixed the markings.
- **README.md's advice to list the freest item first doesn't always avoid that.** In the plan of examples/mattresses.json, start at (-1500, -1100), and list two 1900 × 1350 × 220 mattresses, of which the second has `starts_on_side`. Neither has anything ruled out. The first touches a wall at the start, and the second is told "no route found", though it has a route. Matching on `upright`, `never_on` and `starts_on_side` too would end both.
- **A route may leave the building without saying so.** With a 700 mm door between two rooms, and a 1200 mm gap in each one's outer wall, a 750 mm piano is sent out of one gap and in at the other. On an upper floor, or where a wall was left undrawn, nobody can follow that. Only NOTES.md mentions it, which a surveyor won't read.

### What I tried
- 233 random flats with a bend, two doors and lintels, each with a box, L, U or triangle marked in six ways. I replayed every route with test/replay.py's geometry, and compared the six answers. No item missed a route that another's showed it to have. One L went on end where its side had just 16 mm, which is within the millimeter or two that README.md allows. The slowest flat took 113 seconds for its six items.
- 400 plans whose walls were put around a known route, some with rolls and tips. All got a route with 16 mm, carried in a way that's no harder, in under 2 seconds.
- 76 surveys of 8 items with and without `--skip-repeats`. Full entries, numbers and exit codes were right, and every shared route was safe for the repeat.
- Round and oval outlines of up to 360 corners, thin items, a hotel floor of 80 rooms (56 seconds for three items), 39 hairpin bends, a 2 km wall, no walls, a wall that's one point, heights at a lintel's, and a start in the destination.
- Odd names, a byte order mark, repeated keys, nulls, huge angles, a file that's cut short, doubled or linked, and the program piped into itself. Each was read rightly, or refused with a reason. A name with a tab or a right-to-left mark is refused as not "one line of text".
