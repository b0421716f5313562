# Notes

## Open questions about the spec
- **Which lessons of a block go together?** The spec only says that they run together. Here every
  elective in a block needs the same number of singles and of doubles, and the first single of each
  runs with the first single of the others, and so on. The solver doesn't try other pairings, so
  "impossible" is about the pairing that the files give. That only matters if one elective's lessons
  need different rooms.
- **Who picks the electives?** The files list each elective's students, so the picks are made
  before the timetable is. A student who picked nothing in a block isn't kept free for it.

## Rules that must always hold
1. No teacher, room or student is ever in two places at once.
2. The lessons in an option block always run together.
3. A double stays in one room, with no break or night between its halves.
4. Every lesson is taught, when its teachers are available, in a room that's large enough and has
   what it needs.
5. A timetable is only called impossible when none exists.
6. The search stops when my budget is spent, and then says that the question is still open.
7. The check accepts my hand-edited timetable if it keeps rules 1 to 4, and never otherwise.
