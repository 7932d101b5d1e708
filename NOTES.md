# Notes

## Open questions
1. Should a tight end be excused as a tight start is? The destination's edge doesn't count toward the 16 mm, but its walls do. So an item that's bound for an alcove with under 16 mm has no way with 16 mm, and may be sent through a door on the way with 1 mm. For now that's so.

## What must always hold
1. No step touches a wall at any moment of its motion.
2. An item is never put on a side or an end that the survey rules out, and an upright one stays flat throughout.
3. An item never touches a ceiling, even halfway through being rolled or stood on end.
4. A route begins at the start, and ends with the whole item set down in the destination.
5. If the old module's route is safe, I get a route, even if the search breaks down.
6. A failed search says "no route found", and never that the move is impossible.
7. The clearance that's printed is never more than the route really has.
8. An item that the search can deliver without its side still gets a route when its side is allowed, at the same effort.
9. Every item has its own entry, in the survey's order.
10. A "Same as" line names an earlier item whose entry is just what it would be without `--skip-repeats`.
11. Rules 1 to 8 hold for a repeat too, with the route that its line names.
12. `--skip-repeats` never says "no route found" for an item that has a route without it.
13. When the search can carry an item flat with 16 mm, it goes that way, however it's marked, unless it starts on its side.
14. If stopping early may have cost an item an easier route, its full entry says so.

## Other rules
- The reconstruction in legacy/ is the old module. It "validly delivers" an item if the one route that it returns passes the check.
- Touching counts as a hit, for walls, ceilings and the destination's edge. Touching is anything under 0.001 mm, and no safety margin is added.
- Each item is carried alone. Items that were delivered earlier aren't obstacles, and the carriers take up no room.
- An item is as tall as its `height` over its whole outline. Unless it's flat, it counts as its bounding box.
- If an item starts within 16 mm of something, the search's first step slides it away, by up to 128 mm along each axis, where that gains room.
- An item "can first have" 16 mm where it has them, or where such a slide would get them. A route has 256 mm of travel from there to take them, so one that scrapes along a wall doesn't count as having 16 mm.
- A tight start may be left at either end. A way out that has under half the clearance of a straight slide out doesn't count, so an item may back out and be rolled rather than be squeezed on.
- If no way has 16 mm, a route that needs no roll comes first.
- Of the ways to stand an item on end with 16 mm, one that doesn't also use its side comes first.
- An item on end only comes down the way it went up, so one that's never on its side can only go on end from flat.
- If an item starts on its side, and rolling it flat there is safe and delivers it, that's the whole route, however tight it is.
- The old module isn't asked about an item that starts on its side.
- When both versions have a safe route, the old one is printed, unless only the new one has 16 mm, or the old one has under 100 mm of clearance and the new one has over 1 mm more. An old one with 16 mm only gives way to another flat one.
- An unsafe route from the old module is reported with its first fault, and its steps aren't printed.
- The old module tests a push every 50 mm and a turn every 5°, ignores ceilings, and treats the middle of the destination as one more corridor center.
- A route may go around the outside of the plan if the walls leave that open.
- An item that touches something at the start gets "no route found", with the reason.
- A route is easier if it comes earlier in README.md's order of ways, or as the rules above order rolls. More clearance in the same way isn't easier, so a flat route with 16 mm never has the warning about stopping early. The old module's route can have it.
- A version that breaks down counts as no route in the exit code, unless the other has a safe one.
- A survey with an unknown field is refused, so that a misspelled `upright` isn't ignored.
- An outline that ends by repeating its first corner is another size than one that doesn't.
