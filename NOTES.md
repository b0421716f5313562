# Notes

## Open questions about the spec
None.

## Rules that must always hold
1. No teacher, room or student is ever in two places at once.
2. Whenever one elective of a block is being taught, so are all the others. When one starts a single,
   they all start a single, and likewise for doubles.
3. A double stays in one room, with no break or night between its halves.
4. Every lesson is taught, when its teachers are available, in a room that's large enough and has
   what it needs.
5. A school is called impossible only when no timetable keeps its rules and pins, however its blocks'
   lessons are paired and whichever timetable I start from. The reason that's given is true whatever
   the pairing.
6. The search stops when my budget is spent, and then says that the question is still open.
7. The check accepts my timetable exactly when it keeps rules 1 to 4, rule 13 and my pins, whichever
   of a block's lessons I put together.
8. My grid shows each of my lessons when and where the timetable has it, and no other.
9. An explanation or a fault only blames people, lessons and rooms that have a part in it, and its
   numbers are right.
10. A pinned lesson is always where I pinned it.
11. A revision makes no needless change. A valid timetable stays as it is. Otherwise, with all else left
    in place, no moved lesson could go back to its old period in any room, no lesson could have its old
    room back, a block's moved lessons that start together couldn't all go back to their old places, and
    no two lessons that start together could swap rooms so that more are in their old ones.
12. A revision lists exactly the changes that it made.
13. No lesson is ever in a room while that room is away.
14. A room's grid shows `(away)` in exactly the periods that I listed for it.

## Other rules
- The budget covers the search. Reading the files and checking the result come on top of it, and so
  does taking back a needless change that the check finds.
- `solve` prints its verdict on standard error, so standard output has only the timetable.
- `--out` is replaced whole, and only by a timetable. It can't be one of the school's files.
- If `--out` is a folder, or its folder doesn't exist, `solve` exits with 4 before it searches, even if
  the school is impossible. A mistake in the school's files or in `--from` comes first. Other failures
  to write may only be found after the search.
- The solver tries not to teach a course twice on one day, but gives that up in a tight school, or to
  change less in a revision. The check doesn't mind it.
- A student or teacher who is in two electives of one block makes the school impossible. Electives
  whose lessons don't match are a mistake in the file, and a course can be in only one block.
- The files are read in the order given, and lessons are numbered in that order. If a course's lessons
  are in several files, `check` and `show` need them in the order that `solve` had.
- Naming one of the school's files twice is a mistake, even by another path or a link.
- Files are UTF-8, and their lines end in LF or CR LF. Any other line break is a mistake in the file.
- A note at the end of a line is a mistake in a timetable file too. But that file can give any name that
  the school has, even the `#B` of `room Hall,#B`, or the check would refuse a valid timetable.
- Names have to match exactly, apart from runs of spaces. A student is in one class, and no two
  students or classes share a name.
- The files have to list a course, and every course needs a teacher, a student and a lesson. One
  `lessons` line asks for at most 1,000, though a course may have any number of lines.
- For `check` and `show`, a lesson that's left out is a fault. One that's listed twice, or an unknown
  name, is a mistake in the file.
- A `pin` line names one lesson. A pin that can't be kept, such as one in a room that's too small or
  is away then, makes the school impossible, and isn't a mistake in the file.
- In `--from`, a line is malformed unless it has a kind, a course, a number, `at` and `in`. Two lines
  with the same kind, course and number are a mistake even if that lesson is gone. A lesson whose kind
  has changed is dropped and added. One whose period is gone counts as moved.
- A name that looks like a note, such as `#B`, is taken for one on a `pin` line, and in `--from` once
  the school no longer has it.
- Only a lesson whose period is gone is steered to a time when its old room is free. One that moves for
  another reason gets its room back if that's free then, or by a swap.
- A revision's five counts have no commas in them, as in `Kept 1006`.
- For each lesson, `check` names only one teacher who is away and one thing that the room lacks.
- A lesson whose room is away gets one fault, with the earliest period at which that happens. It comes
  after the lesson's fault for a teacher who is away, and before the one for too few seats.
- People are still blamed if another teacher could use the rooms at other times, or if no count shows
  that the rooms are short. A block that doesn't fit its rooms' times by itself is named in their place.
- "Every way" names no teacher or room that's away, even if that has a part in it.
- A block gets one fault for each period and length at which some of its electives start a lesson and
  others don't, even if that's because one is left out. These follow the other faults, in the week's
  order. Within a period they go by block, singles first. Blocks and electives are in the order of
  their lessons.
- `show` lists the faults of an invalid timetable in place of printing it.
