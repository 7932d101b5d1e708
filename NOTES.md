# Notes

## Open questions
- **The old C module wasn't supplied.** legacy/ is written from SPEC.md's description of it: a test of an outline against walls, and straight pushes with turns at corridor centers. So "the old module's verdict" is this stand-in's. If the real one turns up, it goes behind src/old_module.c.
- **What is "validly deliver"?** Here it means that the route which the old module returns passes the same check as a new route does. It returns only its first route, so if that's unsafe, another that it could have taken is left to the search, which can miss a gap of a millimeter or two.
- **SPEC.md gives no format for a floor plan.** README.md defines one.
- **May an item start flush against a wall?** SPEC.md has every step keep clear of walls, so it gets "no route found" with the reason, and the surveyor has to move the start by a millimeter. The alternative is to allow a first step that only moves away.
- **Do very large plans matter?** Surveys may span 2 km, but at the default effort the search stops early before it finds a 900 mm door in a wall that long. It finds one in a wall of 200 m. The alternatives are a lower limit on surveys, or a search that looks for doors first.

## What must always hold
1. No step touches a wall at any moment of its motion.
2. An item that's marked upright is never tipped.
3. An item never touches a ceiling, even halfway through being stood on end.
4. A route begins at the start, and ends with the whole item set down in the destination.
5. If the old module's route is safe, I get a route, even if the search breaks down.
6. A failed search says "no route found", and never that the move is impossible.
7. The clearance that's printed is never more than the route really has.

## Other rules
- Touching counts as a hit, for walls, ceilings and the destination's edge. Touching is anything under 0.001 mm, and no safety margin is added.
- Each item is carried alone. Items that were delivered earlier aren't obstacles, and the carriers take up no room.
- An item is as tall as its `height` over its whole outline. On end or while it's tipped, it counts as its bounding box.
- If an item starts within 16 mm of something, the search's first step slides it away, by up to 128 mm along each axis, where that gains room.
- An item is only stood on end if the search finds no flat route from there that has 16 mm of clearance, and ends 16 mm inside the destination.
- When both versions have a safe route, the old one is printed, unless it has under 100 mm of clearance and the new one has over 1 mm more.
- An unsafe route from the old module is reported with its first fault, and its steps aren't printed.
- The old module tests a push every 50 mm and a turn every 5°, ignores ceilings, and treats the middle of the destination as one more corridor center.
- A route may go around the outside of the plan if the walls leave that open.
- An item that touches something at the start gets "no route found", with the reason.
- A version that breaks down counts as no route in the exit code, unless the other has a safe one.
- A survey with an unknown field is refused, so that a misspelled `upright` isn't ignored.
