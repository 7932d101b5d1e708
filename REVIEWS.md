# Reviews

## 2027-01-09, of 60b512c
Two bugs, both in which route is chosen. I saw no unsafe step, overstated clearance or panic.

### Bugs
**1. An item is stood on end, though the old module pushes it straight there, flat, with 20 mm.**

    {"ceiling": 2400,
     "walls": [[[0, 400], [8000, 400], [8000, 2000], [12000, 2000], [12000, -2000], [8000, -2000],
                [8000, -400], [0, -400], [0, -2000], [-4000, -2000], [-4000, 2000], [0, 2000], [0, 400]]],
     "start": {"x": -2000, "y": 0},
     "destination": [[9240, -390], [10760, -390], [10760, 390], [9240, 390]],
     "items": [{"name": "chest", "length": 1500, "depth": 760, "height": 400}]}

- Right: a flat route. NOTES.md says "If the old module's route is safe and has 16 mm, the item goes flat with room", that flat with 16 mm comes before on end, and that the 16 mm aren't counted to the destination's edge. With `"upright": true` it prints the old module's one step, "Slide it 12000 mm to (10000, 0)", with 20 mm.
- Got: "Old module: route found", and then seven steps, of which the third is "Stand it on end". The crew carries it on end for 10 m.
- The destination here is a marked spot, 10 mm larger than the item all round. It also happens with 5 mm, in corridors of 4, 8 and 12 m. With 15 or 40 mm the item goes flat.

**2. An upright item gets a route with under 16 mm, though there's a flat one with more.** Use the plan of examples/flat.json, with these items:

    {"name": "free", "length": 1818, "depth": 450, "height": 1250},
    {"name": "upright", "length": 1818, "depth": 450, "height": 1250, "upright": true}

- Right: both go flat with at least 16 mm. README.md and NOTES.md put flat with 16 mm before anything tighter, and the first item's route is flat throughout, so it suits the second.
- Got: 20 mm for the first and 12 mm for the second, also at `--effort 100`, or with `"never_on": ["side", "end"]` in place of `upright`. Both routes are safe, and both figures are true.
- 1628 × 550 gets 19 and 14 mm. The worst that I saw was an L in a random flat, with 21 and 7 mm.

### For the owner to decide
These are in README.md or NOTES.md already, but could hurt a user.
- **`--skip-repeats` says "no route found" for an item that has one** (NOTES.md's open question). In the plan of examples/flat.json, list a 1950 × 750 × 620 item that's `upright`, and then one that's only `never_on` its side. The second gets "Same as item 1 (…): no route found", but goes on end without the option. This happened in 7 of 76 random surveys that mixed the markings.
- **README.md's advice to list the freest item first doesn't always avoid that.** In the plan of examples/mattresses.json, start at (-1500, -1100), and list two 1900 × 1350 × 220 mattresses, of which the second has `starts_on_side`. Neither has anything ruled out. The first touches a wall at the start, and the second is told "no route found", though it has a route. Matching on `upright`, `never_on` and `starts_on_side` too would end both.
- **A route may leave the building without saying so.** With a 700 mm door between two rooms, and a 1200 mm gap in each one's outer wall, a 750 mm piano is sent out of one gap and in at the other. On an upper floor, or where a wall was left undrawn, nobody can follow that. Only NOTES.md mentions it, which a surveyor won't read.

### What I tried
- 233 random flats with a bend, two doors and lintels, each with a box, L, U or triangle marked in six ways. I replayed every route with test/replay.py's geometry, and compared the six answers. No item missed a route that another's showed it to have. One L went on end where its side had just 16 mm, which is within the millimeter or two that README.md allows. The slowest flat took 113 seconds for its six items.
- 400 plans whose walls were put around a known route, some with rolls and tips. All got a route with 16 mm, carried in a way that's no harder, in under 2 seconds.
- 76 surveys of 8 items with and without `--skip-repeats`. Full entries, numbers and exit codes were right, and every shared route was safe for the repeat.
- Round and oval outlines of up to 360 corners, thin items, a hotel floor of 80 rooms (56 seconds for three items), 39 hairpin bends, a 2 km wall, no walls, a wall that's one point, heights at a lintel's, and a start in the destination.
- Odd names, a byte order mark, repeated keys, nulls, huge angles, a file that's cut short, doubled or linked, and the program piped into itself. Each was read rightly, or refused with a reason. A name with a tab or a right-to-left mark is refused as not "one line of text".

## 2027-01-09, of 2a02b00
A second review of the same code, which looked where the first didn't. Two more bugs, and the two above are still open. I saw no unsafe step, overstated clearance or panic.

### Bugs
**1. The search stops early without saying so, and stands an item on end that could go on its side.**

    {"ceiling": 2400,
     "walls": [[[0, 0], [30000, 0], [30000, 20000], [0, 20000], [0, 0]],
               [[25000, 0], [25000, 19000]], [[25000, 19900], [25000, 20000]],
               [[26000, 0], [26000, 100]], [[26000, 786], [26000, 20000]]],
     "start": {"x": 1500, "y": 1500},
     "destination": [[26000, 0], [30000, 0], [30000, 20000], [26000, 20000]],
     "items": [{"name": "box", "length": 1700, "depth": 1000, "height": 350},
               {"name": "L", "height": 350,
                "outline": [[0, 0], [1700, 0], [1700, 30], [30, 30], [30, 1000], [0, 1000]]}]}

- Right: the L goes on its side, or its entry says that the search stopped early. The box goes on its side with 19 mm, and the L fits inside the box, so that route suits it too. README.md and NOTES.md put the side with 16 mm before on end. README.md allows the search to stop early on an L, but adds "It says so when it does".
- Got: after 36 seconds, a plain "New search: route found" for the L, whose second step is "Stand it on end". The crew carries it that way for over 25 m. With `--effort 30` it goes on its side with 19 mm, but nothing tells the surveyor to try that.
- It isn't a near miss. It also happens with the corridor widened from 1000 to 1200 mm, and for an L with arms of 300 mm in a hall of 50 × 40 m.
- At the default effort I only saw it in halls of 25 × 20 m or more. At `--effort 1` it happened in 4 of 400 small flats. In one, an L with arms of 300 mm went on end with 9 mm, where the default effort has it on its side with 41.

**2. A route has two steps in a row that undo each other.** This is harmless, and no written rule forbids it, but no owner would hand it to a crew.

    {"ceiling": 2400,
     "walls": [[[-400, -305], [300, -305], [300, -2000], [4000, -2000], [4000, -1500], [4100, -1500],
                [4100, -2000], [8000, -2000], [8000, 2000], [4100, 2000], [4100, -600], [4000, -600],
                [4000, 2000], [300, 2000], [300, 305], [-400, 305], [-400, -305]]],
     "start": {"x": 0, "y": 0},
     "destination": [[4100, -2000], [8000, -2000], [8000, 2000], [4100, 2000]],
     "items": [{"name": "fridge", "length": 650, "depth": 600, "height": 1800}]}

- Right: the same route without steps 3 and 4, since they leave the fridge just as it was.
- Got: "3. Turn it 15° left on the spot, to point at 15°", and then "4. Turn it 15° right on the spot, to point at 0°".
- Two turns in a row on one spot came up in 9 of 666 routes in random flats. One was "Turn it 180° left", and then "Turn it 4° right".

### For the owner to decide
- **An item that starts in a recess loses the 16 mm preference for its whole route.** In the plan of bug 2, narrow the door to 604 mm (-600 becomes -896), and carry a 700 × 600 × 400 item that's `never_on` its end. If the recess leaves 20 mm on each side (305 becomes 320), it's rolled onto its side, and its tightest place is the start. If the recess leaves 15 mm, it's squeezed through the door flat with 1 mm. Without `never_on`, it's stood on end. This follows NOTES.md, since no way then has 16 mm, but the recess has nothing to do with the door. I'd count the 16 mm from where the item first has them.
- **Many routes have a swing about a point that's too far away to use.** In 278 of 730 routes, a swing's center was over 5 m from the item. One was "Swing it 0.2° left about (6811.3, 826600)", which is 824 m away. The printed clearance is for that exact arc, and nothing says how much is left if the crew just goes straight.

### What I tried
- 400 flats of up to nine rooms, with thick walls, lintels and ordinary furniture, some of it parked by a wall or starting on its side. Each was also mirrored, and given a stray wall 60 m away. Neither change ever gained or lost a route.
- 241 flats with an item 6 to 30 mm narrower than a door, both free and upright. Seven were stood on end with under 16 mm though they could go flat, as NOTES.md allows.
- 400 flats with an L, a U, a triangle or a thin panel, at `--effort 1`, and again at the default if that was slow to find a route. I replayed 730 routes from these three sets with test/replay.py's geometry. At least 140 more Ls and Us were compared with their bounding boxes, and none lost the box's route.
- 232 bends, corridors, round halls and marked spots that leave 3 to 10 mm, mostly askew, with items of up to 6 m. Three got "no route found". Each was 4 m or longer, and had 3 mm before the plan was rounded to whole millimeters.
- Round tables that only just fit or fail, a curved corridor, a 150 m driveway, an office of 60 rooms, and walls in line with a triangle's slanted edge.
- The release build: run through a link, without its C module, with standard input or output closed, with 16 MB of memory, and with the C process crashed ten times in a run. Each gave the right answers or said what had gone wrong. A list of 4,000 items took 54 seconds and 20 MB.
- Sixteen fields that were misspelled or of an odd type, and names with joiners or soft hyphens. Each was read rightly, or refused with a reason.
