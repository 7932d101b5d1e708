# Notes

## What must always hold
1. No step touches a wall or a ceiling at any moment, even halfway through a roll or a tip.
2. An item is never put on a side or an end that the survey rules out, and an upright one stays flat throughout.
3. A route begins at the start, and ends with the whole item set down in the destination.
4. An item gets a route whenever the old module's route is safe, even if the search breaks down.
5. A failed search says "no route found", and never that the move is impossible.
6. The clearance that's printed is never more than the route really has.
7. Being allowed on its side never costs an item its route, at the same effort.
8. When the search can carry an item flat with 16 mm, it goes that way, however it's marked, unless it starts on its side.
9. If stopping early may have cost an item an easier route, its full entry says so.
10. Every item has its own entry, in the survey's order.
11. `--skip-repeats` never costs an item its route. A "Same as" line names an earlier item whose entry is just what it would be without the option, and rules 1 to 7 hold for the repeat with that item's route.

## Other rules
- Touching is anything under 0.001 mm, and no safety margin is added. It counts as a hit for walls, ceilings and the destination's edge, so an item that touches something at the start gets "no route found", with the reason.
- README.md's order of ways has two finer steps. On end with 16 mm, a route that doesn't also use the side comes first. With under 16 mm, a route that needs no roll comes first. A route is "easier" only if it comes earlier in this order, and not for having more clearance, so one that's flat with 16 mm never has the warning about stopping early. The old module's route can have that warning.
- If an item starts within 16 mm of something, the search's first step slides it away, by up to 128 mm along each axis, where that gains clearance. An item "can first have" 16 mm where it has them, or where such a slide would get them. A route has 256 mm of travel from there to take them, so one that scrapes along a wall doesn't count as having 16 mm.
- A tight start may be left at either end. An exit that has under half the clearance of a straight slide out doesn't count, so an item may back out and be rolled rather than be squeezed on.
- The old module tests a push every 50 mm and a turn every 5°, ignores ceilings, and treats the middle of the destination as one more corridor center. It "validly delivers" an item if the one route that it returns passes the check. Otherwise that route is reported with its first fault, and its steps aren't printed.
- When both versions have a safe route, the old one is printed, unless only the new one has 16 mm, or the old one has under 100 mm of clearance and the new one has over 1 mm more. An old one with 16 mm only gives way to another flat one.
