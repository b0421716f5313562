# Notes

## Open questions about the spec
None.

## Rules that must always hold
1. No teacher, room or student is ever in two places at once.
2. Whenever one elective of a block is being taught, so are all the others. When one starts a single,
   they all start a single, and likewise for doubles.
3. A double stays in one room, with no break or night between its halves.
4. Every lesson is taught, when its teachers are available, in a room that's large enough and has
   what it needs.
5. A school is called impossible only when it has no timetable, however its blocks' lessons are paired.
   The reason that's given is true whatever the pairing.
6. The search stops when my budget is spent, and then says that the question is still open.
7. The check accepts my timetable exactly when it keeps rules 1 to 4, whichever of a block's lessons I
   put together.
8. My grid shows each of my lessons when and where the timetable has it, and no other.
9. An explanation or a fault only blames people, lessons and rooms that have a part in it, and its
   numbers are right.

## Other rules
- The budget covers the search. Reading the files and checking the result come on top of it.
- `solve` prints its verdict on standard error, so standard output has only the timetable.
- `--out` is replaced whole, and only by a timetable. It can't be one of the school's files.
- If `--out` is a folder, or its folder doesn't exist, `solve` exits with 4 before it searches, even if
  the school is impossible. A mistake in the school's files comes first. Other failures to write may
  only be found after the search.
- The solver tries not to teach a course twice on one day, but gives that up in a tight school. The
  check doesn't mind it.
- A student or teacher who is in two electives of one block makes the school impossible. Electives
  whose lessons don't match are a mistake in the file, and a course can be in only one block.
- The files are read in the order given, and lessons are numbered in that order. If a course's lessons
  are in several files, `check` and `show` need them in the order that `solve` had.
- Naming one of the school's files twice is a mistake, even by another path or a link.
- Files are UTF-8, and their lines end in LF or CR LF. Any other line break is a mistake in the file.
- A note at the end of a line is a mistake in a timetable file too. But that file can give any name that
  the school has, even the `#B` of `room Hall,#B`, or the check would refuse a valid timetable.
- Names have to match exactly, apart from runs of spaces. A student is in one class, and no two
  students or classes share a name.
- The files have to list a course, and every course needs a teacher, a student and a lesson. One
  `lessons` line asks for at most 1,000, though a course may have any number of lines.
- In a timetable file, a lesson that's left out is a fault. One that's listed twice, or an unknown
  name, is a mistake in the file.
- For each lesson, `check` names only one teacher who is away and one thing that the room lacks.
- A block gets one fault for each period and length at which some of its electives start a lesson and
  others don't, even if that's because one is left out. These follow the other faults, in the week's
  order. Within a period they go by block, singles first. Blocks and electives are in the order of
  their lessons.
- `show` lists the faults of an invalid timetable in place of printing it.
