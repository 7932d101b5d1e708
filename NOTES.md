# Notes

## Open questions
- **The old C module wasn't supplied.** legacy/ is written from SPEC.md's description of it: a test of an outline against walls, and straight pushes with turns at corridor centers. So "the old module's verdict" is this stand-in's. If the real one turns up, it goes behind src/old_module.c.
- **What is "validly deliver"?** Here it means that the route which the old module returns passes the same check as a new route does.
- **SPEC.md gives no format for a floor plan.** README.md defines one.

## What must always hold
1. No step touches a wall at any moment of its motion.
2. An item that's marked upright is never tipped.
3. An item never touches a ceiling, even halfway through being stood on end.
4. A route begins at the start, and ends with the whole item set down in the destination.
5. If the old module's route is safe, I get a route.
6. A failed search says "no route found", and never that the move is impossible.
7. The clearance that's printed is never more than the route really has.
