# Notes

## Open questions about the spec
None.

## Rules that must always hold
1. No teacher, room or student is ever in two places at once.
2. Whenever one elective of a block is being taught, so are all the others. When one starts a single,
   they all start a single, and likewise for doubles.
3. A double stays in one room, with no break or night between its halves.
4. Every lesson is taught, when its teachers are available, and where I pinned it. Its room is large
   enough, has what it needs and isn't away during any of it.
5. The check accepts my timetable exactly when it keeps rules 1 to 4, whichever of a block's lessons I
   put together.
6. A school is called impossible only when no timetable keeps rules 1 to 4, however its blocks' lessons
   are paired and whichever timetable I start from.
7. A reason or a fault only blames people, lessons and rooms that have a part in it, and its numbers
   are right. A reason is true whatever the pairing.
8. The search stops when my budget is spent, and then says that the question is still open.
9. A grid shows each of its lessons when and where the timetable has it, and no other. A room's grid
   shows `(away)` in exactly the periods that I listed for it.
10. A revision leaves a valid timetable as it is, makes no needless change, and lists exactly the changes
    that it made. README.md says which changes are needless.

## Other rules

### The files
- Files are UTF-8, and their lines end in LF or CR LF. Any other line break is a mistake in the file.
- The school's files are read in the order given, and lessons are numbered in that order. If a course's
  lessons are in several files, `check` and `show` need them in the order that `solve` had.
- Naming one of the school's files twice is a mistake, even by another path or a link.
- Names have to match exactly, apart from runs of spaces. A student is in one class, and no two
  students or classes share a name.
- The files have to list a course, and every course needs a teacher, a student and a lesson. One
  `lessons` line asks for at most 1,000.
- Electives whose lessons don't match are a mistake in the file, and a course can be in only one block.
  But a student or teacher who is in two electives of one block makes the school impossible.
- A `pin` line names one lesson. A pin that can't be kept, such as one in a room that's too small or
  is away then, makes the school impossible, and isn't a mistake in the file.
- A note at the end of a line is a mistake in a timetable file too. But that file can give any name that
  the school has, even the `#B` of `room Hall,#B`. Such a name is taken for a note on a `pin` line, and
  in `--from` once the school no longer has it.

### Solving
- The budget covers the search. Reading the files and checking the result come on top of it, and so
  does taking back a needless change that the check finds.
- `solve` prints its verdict on standard error, so standard output has only the timetable.
- `--out` is replaced whole, and only by a timetable. It can't be one of the school's files.
- A mistake in the school's files or in `--from` is reported before an `--out` that has no place for a
  file, and that is reported before any verdict. Other failures to write may only be found after the
  search.
- The solver tries not to teach a course twice on one day, but gives that up in a tight school, or to
  change less in a revision. The check doesn't mind it.

### Revising
- In `--from`, a line is malformed unless it has a kind, a course, a number, `at` and `in`. Two lines
  with the same kind, course and number are a mistake even if that lesson is gone.
- A revision's five counts have no commas in them, as in `Kept 1006`.

### Checking and showing
- A lesson that's left out is a fault. One that's listed twice, or an unknown name, is a mistake in the
  file.
- `show` lists the faults of an invalid timetable in place of printing it.
- A lesson gets at most one fault for a teacher who is away, one for a room that's away, and one for
  something that the room lacks. The fault for the room that's away has the earliest such period, and
  comes after the teacher's and before the one for too few seats.
- A block gets one fault for each period and length at which some of its electives start a lesson and
  others don't, even if that's because one is left out. These follow the other faults, in the week's
  order. Within a period they go by block, singles first. Blocks and electives are in the order of
  their lessons.
