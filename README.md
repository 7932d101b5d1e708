# Will the Sofa Fit

`sofa-fit` tells a surveyor, before moving day, whether each piece of furniture can be carried to its room, and how. You give it a survey, which is a floor plan and a list of items. For each item it searches for slides and turns that keep clear of walls and ceilings, and it prints the steps and the tightest clearance.

It replaces an older C module that only turns items at corridor centers. It still asks that module too, and prints both verdicts.

## Running a survey
Build the program once, which needs a C compiler. If you copy it to another machine, copy all of out/.

    stet release -o out/sofa-fit

Then give it a survey. [examples/flat.json](examples/flat.json) has a corridor that bends toward a door, and three items.

    out/sofa-fit examples/flat.json

It prints an entry for each item:

    chest
      Old module: route found
      New search: route found
      Start at (1500, 500) pointing at 0°
      1. Slide it 3000 mm to (4500, 500)
      2. Turn it 90° left on the spot, to point at 90°
      3. Slide it 3000 mm to (4500, 3500)
      Tightest clearance: 139 mm, in step 2
      Least headroom: 1530 mm, in step 3

    sofa
      Old module: no route found
      New search: route found
      Start at (1500, 500) pointing at 0°
      1. Slide it 2288 mm to (3788, 499)
      2. Stand it on end, keeping its middle over (3788, 499)
      3. Slide it 804 mm to (4592, 517)
      4. Slide it 2161 mm to (4486, 2675)
      5. Turn it 5° left on the spot, to point at 5°
      6. Swing it 15° right about (8347.3, 2928.3), to (4552, 3683) pointing at 350°
      7. Slide it 1684 mm to (4662, 5363)
      8. Set it back down, keeping its middle over (4662, 5363)
      Tightest clearance: 76 mm, in step 4
      Least headroom: 80 mm, in step 4

    piano
      Old module: no route found
      New search: no route found

The "New search" line is the answer. Here the chest goes flat, the sofa has to be stood on end, and no route was found for the piano, which must stay upright. Read the [limits](#limits) before you promise a customer anything.

The program exits with 0 if every item has a route, 1 if some item has none, 2 for a bad survey or option, and 3 if output was lost.

## Writing a survey
A survey is a JSON file, and `-` in place of its name reads it from standard input. Lengths are whole millimeters. A point is `[x, y]`, and a shape is a list of corners that doesn't cross itself. Angles are degrees counterclockwise from the x axis, to one decimal place. A survey with an unknown field is refused, so that a misspelled `upright` isn't ignored.

| Field | Meaning |
|-|-|
| `ceiling` | The height of the highest ceiling. |
| `walls` | Lines through two or more points. They have no thickness, so draw each face. A door is a gap. |
| `low_ceilings` | Optional. Lintels, beams and lower rooms, each with a `height` and an `area`. |
| `corridor_centers` | Optional. The points at which the old module may turn. |
| `start` | The `x` and `y` of each item's middle, and the `angle` that its length points at, 0 by default. |
| `destination` | The shape of the room that each item has to be set down in. |
| `items` | Each has a `name`, a `height`, and either a `length` and a `depth`, or an `outline` with its length along x. |

An item may also have these marks:

| Field | Meaning |
|-|-|
| `upright` | If it's `true`, the item stays flat throughout, whatever `never_on` says. |
| `never_on` | A list of the faces that it mustn't be carried on, even for a moment: `"side"`, `"end"`, both or neither. |
| `starts_on_side` | If it's `true`, the item starts on its side, which has to be allowed. The old module only carries items flat, so it isn't asked, and has no route. |

## How an item is carried
Flat comes first. The search takes the easiest of these ways that it can find and that the item's marks allow:
1. The item goes flat, with at least 16 mm of clearance.
2. It goes on its side, with 16 mm.
3. It goes on end, with 16 mm.
4. It goes in any way that fits, with less.

The 16 mm count from where the item can first have them, such as the mouth of a recess that it starts in. They're measured to walls and low ceilings, and never to the destination's edge.

## Reading the steps
Positions are those of the middle of the item's bounding box.
- A *slide* is straight, and keeps the angle.
- A *turn* is about the item's middle.
- A *swing* is about the point that's given, which is rounded to 0.1 mm.
- *Rolling* turns the item about its length, so that its depth is vertical. It needs both floor and ceiling for the diagonal of depth and height.
- *Standing on end* makes the length vertical. It needs floor and ceiling for the diagonal of length and height, or of length and depth if the item goes up from its side. The item comes down the way it went up, and every route ends flat.

Clearance is the distance to walls and to ceilings that are too low to pass under, and the printed figure counts the start. Clearance and headroom are rounded down. They're those of the printed route, and another route may have more.

## Options
### `--brief`
One line takes the place of each route: `Carried: flat`, `on its side`, `on end` or `on its side and on end`. It counts every face that the item is on, including at the start. Try it on [examples/mattresses.json](examples/mattresses.json).

### `--effort N`
The search tries for a route in several passes, and the effort limits the work of each. It's 10 by default. In a flat, a pass takes up to roughly N seconds, and a hard item can get a dozen passes or more.

A pass that reaches the limit stops early. If that leaves an item with no route, its verdict says so. If the pass was trying an easier way than that of the printed route, the verdict is this, with or without `--brief`:

    New search: route found (the search stopped early, and a higher --effort may find an easier one)

That counts as a route in the exit code.

### `--skip-repeats`
An item that's the same size as an earlier one isn't searched for again. Its entry is its name and one line, with or without `--brief`:

    carver chair
      Same as item 1 (dining chair): route found

The same size means the same `height`, and either the same `length` and `depth`, or the same `outline`, point for point. So an outline that ends by repeating its first corner is another size than one that doesn't.

The line names the earliest full entry of that size that either has a route that's safe for the repeat, or has no route and the same marks. `upright` counts as never on side or end. If there's no such entry, the item gets a full one of its own. Items are counted from 1, with repeats included.

The line ends with just "route found" or "no route found", and doesn't repeat a reason or a warning. The repeat counts in the exit code as the item that it names does.

## Limits
### What a route doesn't tell you
- A route may leave by one gap in the outer wall and come back by another, without saying so. Close any gap that the crew can't use.
- A swing's center may be hundreds of meters away, and the printed clearance is for that exact arc.
- Two turns in a row may undo each other.
- An item that's bound for an alcove with under 16 mm may be squeezed through a door on the way. For example, a stand that's 600 mm deep and bound for an alcove of 620 mm goes flat through a door of 604 mm, with 2 mm on each side. Making the whole room the destination avoids that, and the stand then goes through on its side.
- Each item is carried alone. Items that were delivered earlier aren't obstacles, and the carriers take up no space.

### What the search can miss
- "No route found" doesn't mean that there's no route. The search can miss a gap of a millimeter or two, and it doesn't carry anything at a tilt or dismantle it.
- An item counts as being as tall as its `height` over its whole outline. Unless it's flat, it counts as its bounding box.
- If either version panics, crashes in C or reaches the process's memory limit, that's logged to standard error. The item still gets the other version's route if that's safe, and the later items are still assessed. A version that's left with no route this way says that it broke down, which counts as no route in the exit code.

### Size and time
- Lengths and coordinates go up to 1,000,000 mm, so a survey may span 2 km. But kilometer-long walls are beyond the search. At the default effort it finds a 900 mm door in a wall of 200 m in a second, but in a wall of 2 km it may stop early after two minutes.
- Of 400 random items in small flats, half took under 0.4 seconds and nine in ten took under 3. But an item that's very thin, is L-shaped or only just fails to fit can take 40 seconds or more. The search may then stop early, even in a small flat.
- With many walls, a pass takes longer than its effort suggests, and an item can take minutes. The search may stop early in a plan with hundreds of rooms.
- `--effort` doesn't limit the old module, which took 50 seconds an item on a grid of 900 rooms with a corridor center in each.

## What's proved and what's tested
Every route, old or new, is checked before it's printed. The check follows each corner's whole line or arc, and doesn't sample.

### Proved
About the check:
- A route is only given if the check finds that it begins at the start, keeps clear of walls and ceilings in every step, and ends set down in the destination.
- The check leaves nothing out. In every step it counts each stretch of each wall in the survey, the ceiling, and each low ceiling. At the end it accepts exactly the poses that lie flat, with a corner inside the destination and each of its edges clear.
- An item is never put on a side or an end that the survey rules out, and an upright one stays flat throughout.
- Rolls and tips are done on the spot. An item on end only comes down the way it went up. The way down is proved, but noting which way it went up is only tested.
- The tightest clearance is the least that the check measured in any step, to any wall or any ceiling that's too low. The least headroom is the least that it measured to any ceiling that the item passes under.

About the search:
- If the passes without rolling find a route, the search still has one after it has tried the other ways.
- If an item starts on its side, and rolling it flat there passes the check, that's the search's whole route, however tight it is.
- A route that passes the check still passes it once its steps have been simplified.
- The new search's verdict begins "no route found" exactly when it has no route to give.
- Each pass that stops early is noted, and a route is marked for the warning exactly when the search reports that it stopped early on an easier way than the route's. Passing those notes on from the one to the other, and printing the warning, are only tested.

About the old module:
- The old module is asked about every item that's assessed and starts flat. If it returns a route that passes the check, the item gets a route, whatever the search finds. That has at least as much clearance, unless the start has under 16 mm and only the search's route keeps 16 mm once it's out. Checking the old route and choosing between the two never panics.
- If the old module's route passes the check and is flat with 16 mm, the item is neither rolled nor tipped.

About `--skip-repeats`:
- An item either gets its own verdicts, or is matched with an earlier item of its size that got its own. A route that's shared in this way passes the check for the repeat too, so it uses no side or end that's ruled out.
- A repeat is matched with the earliest entry that it can name, and only gets its own verdicts if there's none. It only shares "no route found" with an item that has the same shape and marks.

The proofs stop at the geometry. They take on trust the distance from a moving outline to one wall, the quick estimate by which a far wall is skipped, whether a point is inside a shape, and the item's outline and size when it's flat, on its side, on end, or being rolled or tipped. They also don't show that either version ends, or that the old module returns every route that it could have found.

The proofs say nothing of a run that a panic cuts short. And they follow the search's route only as far as the end of the search, so they don't rule out its being dropped after that.

### Checked on every run
The program checks that the search's own route is safe, and so is the slide that eases an item off a wall at the start. One that isn't counts as a panic in the search.

### Only tested
- The geometry is compared with dense sampling, and with a plain model that has many walls and ceilings.
- Surveys are read rightly, and the C code works and is passed the right plan. The old module finds a route when one straight push is safe.
- A crash or a panic in one version loses neither the other's route nor the later items. One in the search's later passes doesn't lose the route from its first ones.
- Each item is assessed and printed, and the search's route isn't dropped before that. The exit code, the wording of the steps and of `--brief`, and the step that's named as the tightest are right. Figures are rounded down, with a millionth of a millimeter allowed for arithmetic.
- The printed steps can be carried out. test/replay.py follows them, including rolls and tips, with geometry of its own, on square and askew plans. It compares the printed clearance and headroom with what it measures.
- The search finds a route when there is one. That's tried on plans with known answers, for boxes, thin items and L shapes, and for items that start by a wall.
- Flat comes before the side, and the side before the end. A flat route with 16 mm is left as it is, and neither an item's marks nor a small destination cost it such a route.
- From a tight start, the 16 mm count from where the item can first have them, and the start doesn't change how the item is carried.
- An entry warns whenever more effort finds an easier route. test/halls.py tries that at `--effort 1`, and slow/thin_l.sh, which is run by hand, tries it at the default.
- A repeat isn't searched for, and its "Same as" line is worded as above.

## The code
legacy/ is the old C module, which runs in a sandbox. It's a reconstruction from SPEC.md's description. [NOTES.md](NOTES.md) has the rules that must always hold, and the finer ones that this page leaves out.

To follow an item through the program, read these in order:
- src/repeats.stet decides which items share an entry.
- src/verdict.stet asks both versions, and chooses between their routes.
- src/handling.stet says which passes are made, in what order, and why.
- src/ways.stet ranks flat, side and end, and src/tight_start.stet gets an item out of a tight start.
- src/search.stet makes the passes with the old module's collision test, and src/tidy.stet simplifies the route that they find.
- src/route.stet checks every route, and src/report.stet words the entry.

The code uses a few words in just one sense. A *pass* is one run of the search, and a *way* is a rank in the order above. *Room* is the 16 mm, and any other amount is *clearance*. A *lead-in* takes an item from a tight start to where it has room.

A change has to pass `stet prove --thorough` and `stet test --thorough --scripts`.
