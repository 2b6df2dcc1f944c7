# Notes

## Open questions
- **Which server?** SPEC.md names no API, so this program assumes a plain one, in which an item moves by changing its `volunteer` and every write names the version that it read. Only src/center.stet knows the routes.
- **Can one shift have two rightful entries of hours,** as with a morning and an afternoon? SPEC.md says "exactly once", so the longest entry is kept and the others are voided, even if they were on the same record.

## Rules that must always hold
1. After a merge, every shift that I worked counts exactly once: none is lost and none is doubled.
2. I'm never suggested as a duplicate of someone who was booked at another place at the same time as me.
3. Nothing on the server changes unless staff approved it, and nobody else's records change.
4. Whatever a merge changes was written down first, so a merge that's cut off at any point can be finished or reversed.
5. Reversing a merge gives me back what I had.
6. Reversing a merge never guesses whose something is. It asks about whatever was added since.
7. What someone else changes while the command runs isn't overwritten.
