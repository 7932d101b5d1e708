# Will the Sofa Fit

`sofa-fit` searches for slides and turns that bring furniture through a floor plan. For each item it prints the carrying steps, the tightest clearance, and the verdicts of both the old C module and the new search.

    stet release -o out/sofa-fit     # needs a C compiler. Ship all of out/
    out/sofa-fit examples/flat.json

Part of what that prints:

    sofa
      Old module: no route found
      New search: route found
      Start at (1500, 500) pointing at 0°
      1. Slide it 2288 mm to (3788, 499)
      2. Stand it on end, keeping its middle over (3788, 499)
      3. Slide it 804 mm to (4592, 517)
      4. Slide it 2161 mm to (4486, 2675)
      5. Turn it 5° left on the spot, to point at 5°
      6. Swing it 15° right about (8347.3, 2928.3), to (4552, 3683) pointing at 350°
      7. Slide it 1684 mm to (4662, 5363)
      8. Set it back down, keeping its middle over (4662, 5363)
      Tightest clearance: 76 mm, in step 4
      Least headroom: 80 mm, in step 4

    piano
      Old module: no route found
      New search: no route found

With `--brief`, one line takes the place of each route: `Carried: flat`, `on its side`, `on end` or `on its side and on end`. It counts every way that's used, including at the start. Try it on [examples/mattresses.json](examples/mattresses.json).

With `--skip-repeats`, an item that's the same size as an earlier one isn't searched for again. Its entry is its name and one line, with or without `--brief`:

    carver chair
      Same as item 1 (dining chair): route found

The line names the earliest full entry of that size that either has a route that's safe for the repeat, or has no route and the same start and allowed ways. `upright` counts as never on side or end. If there's no such entry, the item gets a full one of its own.

Items are counted from 1, with repeats included. The line ends "no route found" if the item that it names has none, and the repeat counts in the exit code as that item does. The same size means the same `height`, and either the same `length` and `depth`, or the same `outline`, point for point.

It exits with 0 if every item has a route, 1 if some item has none, 2 for a bad survey or option, and 3 if output was lost.

## The survey
A survey is JSON, like [examples/flat.json](examples/flat.json), and `-` reads it from standard input. Lengths are whole millimeters, up to 1,000,000. A point is `[x, y]`, and a shape is a list of corners that doesn't cross itself. Angles are degrees counterclockwise from the x axis, to one decimal place.

| Field | Meaning |
|-|-|
| `ceiling` | The height of the highest ceiling. |
| `walls` | Lines through two or more points. They have no thickness, so draw each face. A door is a gap. |
| `low_ceilings` | Optional. Lintels, beams and lower rooms, each with a `height` and an `area`. |
| `corridor_centers` | Optional. The points at which the old module may turn. |
| `start` | The `x` and `y` of each item's middle, and the `angle` that its length points at, 0 by default. |
| `destination` | The shape of the room that each item has to be set down in. |
| `items` | Each has a `name`, a `height`, and either a `length` and a `depth`, or an `outline` with its length along x. |

An item may also have these:

| Field | Meaning |
|-|-|
| `upright` | If it's `true`, the item stays flat throughout, whatever `never_on` says. |
| `never_on` | A list of the ways that it mustn't be carried, even for a moment: `"side"`, `"end"`, both or neither. |
| `starts_on_side` | If it's `true`, the item starts on its side, which has to be allowed. The old module only carries items flat, so it has no route. |

## Reading the steps
Positions are of the middle of the item's bounding box. A *slide* is straight and keeps the angle, a *turn* is about the middle, and a *swing* is about the point that's given, which is rounded to 0.1 mm. *Rolling* turns the item about its length, so that its depth is vertical, and needs both floor and ceiling for the diagonal of depth and height. *Standing on end* makes the length vertical, and needs them for the diagonal of length and height, or of length and depth if it goes up from its side. It comes down the way it went up, and every route ends flat. Clearance is to walls and to ceilings that are too low to pass under. It and headroom are rounded down, and are those of the printed route, which may not be the roomiest there is.

The search prefers flat with 16 mm of clearance, then only the item's side with 16 mm, then on end with 16 mm, and then anything tighter. The 16 mm count from where the item can first have them, such as the mouth of a recess that it starts in, and never to the destination's edge. The printed clearance does count the start. The search first makes up to five passes without rolling, which try for 64 mm, and then 16, 4 and 1. Unless that gives a flat route with 16 mm, up to six more try each way in turn. From a tight start, those that ask for 16 mm are made from each way out. If the start is tight or a flat pass stops early, the first five are also made as for an upright item. "No route found" doesn't mean that there's no way: the search can miss a gap of a millimeter or two, and it doesn't carry anything at a tilt or dismantle it.

Of 400 random items in small flats, half took under 0.4 seconds and nine in ten took under 3. But an item that's very thin, is L-shaped or only just fails to fit can take 40 seconds or more. The search may then stop early, even in a small flat, as it may with hundreds of rooms. If that leaves an item with no route, its verdict says so. If it stopped while trying a way that it prefers to the printed route, the verdict is this, with or without `--brief`:

    New search: route found (the search stopped early, and a higher --effort may find an easier one)

That counts as a route in the exit code, and a "Same as" line for it just ends "route found".

`--effort N`, 10 by default, limits the work of each pass. In a flat that's up to roughly N seconds a pass, but it's longer with many walls, where an item can take minutes. It doesn't limit the old module, which took 50 seconds an item on a grid of 900 rooms with a corridor center in each.

**Kilometer-long walls are beyond the search,** though a survey may span 2 km. At the default effort it finds a 900 mm door in a wall of 200 m in a second, but in a wall of 2 km it may stop early after two minutes.

If either version panics, crashes in C or reaches the process's memory limit, that's logged to standard error. The item still gets the other version's route if that's safe, and the later items are still assessed. A version that's left with no route this way says that it broke down.

## What's proved and what's tested
Every route, old or new, is checked before it's printed. The check follows each corner's whole line or arc, and doesn't sample. These are proved:
- A route is only given if the check finds that it begins at the start, keeps clear of walls and ceilings in every step, and ends set down in the destination. The check runs on every route.
- The check leaves nothing out. In every step it counts each stretch of each wall in the survey, the ceiling, and each low ceiling. At the end it accepts exactly the poses that lie flat, with a corner inside the destination and each of its edges clear.
- An item is never put on a side or an end that the survey rules out, and an upright one stays flat throughout.
- Rolls and tips are done on the spot. An item on end only comes down the way it went up. The way down is proved, but noting which way it went up is only tested.
- If the passes without rolling find a route, the search still has one after it has tried the other ways.
- If an item starts on its side, and rolling it flat there passes the check, that's the search's whole route.
- The old module is asked about every item that's assessed and starts flat. If it returns a route that passes the check, the item gets a route, whatever the search finds. That has at least as much clearance, unless the start has under 16 mm and only the search's route keeps 16 mm once it's out. Checking the old route and choosing between the two never panics.
- If the old module's route passes the check and is flat with 16 mm, the item is neither rolled nor tipped.
- A route that passes the check still passes it once its steps have been simplified.
- The tightest clearance is the least that the check measured in any step, to any wall or any ceiling that's too low. The least headroom is the least that it measured to any ceiling that the item passes under.
- The new search's verdict begins "no route found" exactly when it has no route to give.
- Each pass that stops early is noted, and a route is marked for the warning exactly when a way that the search reports as unfinished is easier than the route's. Passing those notes on from the one to the other, and printing the warning, are only tested.
- With `--skip-repeats`, an item either gets its own verdicts, or is matched with an earlier item of its size that got its own. A route that's shared in this way passes the check for the repeat too, so it uses no side or end that's ruled out.
- A repeat is matched with the earliest entry that it can name, and only gets its own verdicts if there's none. It only shares "no route found" with an item that has the same shape, start and allowed ways.

The proofs stop at the geometry. They take on trust the distance from a moving outline to one wall, the quick estimate by which a far wall is skipped, whether a point is inside a shape, and the item's outline and size when it's flat, on its side, on end, or being rolled or tipped. They also don't show that either version ends, or that the old module returns every route that it could have found.

The proofs say nothing of a run that a panic cuts short. And they follow the search's route only as far as the end of the search, so they don't rule out its being dropped after that.

Checked at run time: that the search's own route is safe, and so is the slide that eases an item off a wall at the start. One that isn't counts as a panic in the search.

Only tested:
- that geometry, against dense sampling and a plain model with many walls and ceilings
- reading surveys, the C code, and that it's passed the right plan
- that a crash or a panic in one version loses neither the other's route nor the later items, and that one in the search's later passes doesn't lose the route from its first ones
- that the search's route isn't dropped before it's printed
- that each item is assessed and printed, the exit code, the wording of steps and of `--brief`, which step is named as the tightest, and rounding down for print, which allows a millionth of a millimeter for arithmetic. test/replay.py carries out the printed steps, including rolls and tips, with geometry of its own, on square and askew plans, and compares the printed clearance and headroom with what it measures.
- that the search finds a route when there is one, on plans with known answers, for boxes, thin items and L shapes, and for items that start by a wall
- that a repeat isn't searched for, and the wording of "Same as"
- the order of flat, side and end, that a flat route with 16 mm is left as it is, and that neither an item's marks nor a small destination cost it such a route
- where an item with a tight start can first have 16 mm, whether a route keeps them from there, and that the start doesn't change how the item is carried
- that an entry warns whenever more effort finds an easier route. test/halls.py tries that at `--effort 1`, and slow/thin_l.sh, which is run by hand, at the default.
- that the old module finds a route when one straight push is safe

## The code
legacy/ is the old C module, which runs in a sandbox. It's a reconstruction from SPEC.md's description. src/search.stet proposes a route with its collision test, src/tidy.stet simplifies that, src/lead_in.stet gets out of a tight start, src/ways.stet ranks flat, side and end, src/handling.stet tries them in turn, src/route.stet checks the route, src/verdict.stet chooses between old and new, and src/repeats.stet decides which items share an entry.
