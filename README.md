# timetable

This command builds a secondary school's weekly timetable. You list the week's periods, the rooms, the
teachers, the students and the lessons in text files, and it finds a time and a room for every lesson,
so that nobody and no room is in two places at once. If it can't, it says either that no timetable
exists, and why, or that its time ran out and the question is still open. It can also print a timetable
by teacher, room or student, check one that you edited by hand, and revise one that's in use.

## A first timetable

Build the program with `stet build -o tmp/timetable`. Then save this small school as tmp/school.txt:

    day Mon, Tue; periods 1, 2 | 3
    room Lab; seats 20; has gas
    room Library; seats 20
    teacher Curie; away Tue 3
    teacher Hugo
    class 9A; students Ada, Ben
    course Physics; teacher Curie; students 9A
    course Polish; teacher Curie; students Ada
    course French; teacher Hugo; students Ben
    lessons Physics; singles 1; doubles 1; needs gas
    lessons Polish, French; singles 2
    block Languages; electives Polish, French

Each day has three periods, with a break before the third. A *single* is a lesson that fills one period,
and a *double* fills two in a row. A *block* is a set of courses, its *electives*, that are taught at
the same time, so that each student can take one of them.

`solve` builds the timetable, `show` prints it as grids, and `check` says whether it keeps the rules,
which is useful once you've edited it.

    $ tmp/timetable solve tmp/school.txt --out tmp/week.txt
    Solved: placed 6 lessons in 34 steps.
    $ cat tmp/week.txt
    # One line for each lesson. A double is listed at its first period, and fills the next one too.
    single Physics #1; at Mon 2; in Lab
    double Physics #2; at Tue 1; in Lab
    single Polish #1; at Mon 3; in Library
    single Polish #2; at Mon 1; in Library
    single French #1; at Mon 3; in Lab
    single French #2; at Mon 1; in Lab
    $ tmp/timetable show tmp/school.txt --timetable tmp/week.txt --name Ada
    Student Ada
       Mon       Tue
    1  Polish    Physics
        Library   Lab
    2  Physics   Physics
        Lab       Lab

    3  Polish    -
        Library
    $ tmp/timetable check tmp/school.txt --timetable tmp/week.txt
    The timetable is valid.

Without `--name`, `show` prints every grid, and `--by teacher`, `--by room` or `--by student` prints one
kind. The folder example/ has a larger school, which `tmp/timetable solve example/*.txt` solves.

`solve` searches until its *budget* is spent. That's `--time`, which is a minute by default, or
`--steps`, whichever ends first. A step is a small piece of the search, and is the same on any machine.
The same files and `--seed` always give the same timetable, and another seed may give another.

| Exit code | Meaning |
|-|-|
| 0 | The school was solved, or the timetable is valid. |
| 1 | The school is impossible, or the given timetable has faults. |
| 2 | There's a mistake in a file or on the command line. |
| 3 | The budget ran out, and the question is still open. |
| 4 | The output couldn't be written. If `--out` is a folder, or its folder is missing, that's found before the search. |

## Things to watch for

- **Never write `--from week.txt > week.txt`.** The shell empties the file first, and an empty `--from`
  file is accepted, so your timetable is lost and a new one takes its place. Use `--out week.txt`.
- **A revision doesn't keep comments.** It writes a new file, without the `#` lines that you added.
- **A copy of a file of `lessons` lines doubles those lessons,** with no warning. That can happen when
  `*.txt` picks up a backup.
- **If you rename a day or a period, it's safest to rename it in the timetable file too.** Otherwise a
  revision has to guess the new name, and its guess can be wrong.
- **A double at the end of a day also gets faults for the next morning.** `check` says that it doesn't
  fit, but still takes it to fill the week's next period. Move it, and those faults go too.

## The school's files

Split the lines among as many files as you like, as example/ does. Semicolons separate fields and
commas separate names, which may have spaces. These lines use every kind of line and field:

    day Mon, Tue; periods 1, 2 | 3, 4
    room Lab 1, Lab 2; seats 28; has lab, gas
    room Hall; seats 200; away Tue, Mon 4
    teacher Curie, Hugo; away Tue, Mon 4
    class 9A; students Ada, Ben
    course Physics; teacher Curie; students 9A
    course Polish; teacher Curie; students Ada
    course French; teacher Hugo; students Ben
    lessons Physics; doubles 1; needs lab; seats 24
    lessons Polish, French; singles 1
    block Languages; electives Polish, French
    pin Physics #1; at Mon 1; in Lab 1

- A `|` between periods is a break. Days can have different periods.
- A lesson's room has to have each feature that the lesson `needs`, and to seat the course's students
  and also the lesson's `seats`. `has`, `away`, `needs` and a lesson's `seats` are optional.
- `away` lists whole days and single periods, which may overlap or repeat, for every teacher or room on
  its line. No lesson is in a room while it's away, even for half of a double, and its grid shows
  `(away)` then. A room may be away all week.
- A course may have several teachers, and its students are any mix of classes and individuals.
- A course may have several `lessons` lines, with different needs. Its lessons are numbered in order.
- A block's electives need the same number of singles and of doubles. Whenever one of them starts a
  single, they all do, and likewise for doubles, so a double never runs with two singles. Which of their
  lessons run together is the block's *pairing*. Any pairing will do, and `solve` chooses one, so
  electives can take turns in a lab. Each lesson keeps its number and its own needs.
- Students' picks are an input: each elective lists its own students. A block doesn't keep free a
  student who is in none of its electives, and they may be given another lesson then.
- A `pin` fixes a lesson's period with `at`, its room with `in`, or both, and a lesson can have only one.
  A double is pinned by its first period. A pin binds just that numbered lesson, and its block still runs
  together, in any pairing. `check` and `show` list broken pins before any other faults.

A line that begins with `#` is a comment, and a comment needs a line of its own. On any other line, a `#`
with a space or a tab before it and no digit straight after it is a mistake in the file, so `Lab #2` and
`C# Club` are names and `gas # refitted` is refused.

After a comma, a name that begins with one of these words and a space is a mistake too, since it's
likely to need a semicolon: `has` or `away` on a `room` line, `away` on a `teacher` line, and `singles`,
`doubles`, `needs` or `seats` on a `lessons` line. The match is exact, so `Away Coach` and `hassocks` are
names. A semicolon that's simply left out may go unnoticed: `teacher Curie away Mon` is read as one name.

## Revising a timetable

When the school changes, give `solve` the timetable that's in use with `--from`. It tries to change as
little as possible, and lists the changes.

    $ echo 'pin Physics #1; at Mon 3' > tmp/pins.txt
    $ tmp/timetable solve tmp/school.txt tmp/pins.txt --from tmp/week.txt --out tmp/week.txt
    Solved: placed 6 lessons in 3,583 steps.
    Kept 3, moved 3, changed room 0, added 0, dropped 0.
      Physics #1: Mon 2 in Lab -> Mon 3 in Lab
      Polish #1: Mon 3 in Library -> Mon 2 in Library
      French #1: Mon 3 in Lab -> Mon 2 in Lab

The earlier timetable may have faults, or leave lessons out. If it's valid, nothing changes, whatever
the seed or budget. Otherwise `solve` aims to move the fewest lessons to another period, and then to
change the fewest rooms. After that, it aims to keep the rooms of lessons whose period is gone. Those
are only preferences: pins outrank them, and they never make a school impossible.

- **Renumbering affects a revision.** Lines match lessons by kind, course and number. If you add, remove
  or reorder a course's lessons anywhere but at the end, the later ones get new numbers, and so another
  lesson's line or none. A line's singles are numbered before its doubles, so one more single renumbers
  those too. To avoid that, put new lessons on a new line, after the course's others. Pins go by number
  as well.
- A line that matches no lesson is listed as `-> dropped`, and a lesson with no line as `new ->`. So a
  single that has become a double is dropped and added.
- If a line's period or room is gone, its lesson still tries to keep the other. One whose period is gone
  counts as moved, and is steered to a time when its old room is free. One that moves for another reason
  only gets its room back if that's free then, or by a swap.
- If you rename a day or a period, its lessons count as moved. The search begins with a guess at the new
  name, so they usually keep their rooms.
- No change is needless. With all else left in place, no moved lesson could go back to its old period
  in any room, no lesson could have its old room back, and a block's moved lessons that start together
  couldn't all go back to their old places. Nor could two lessons that start together swap rooms so that
  more are in their old ones.
- The changes may not be the fewest, so another `--seed` can do better, above all when a block moves.
  If no search near the earlier timetable succeeds, most lessons may move.
- The search goes on past its first timetable, for a second or two in a large school, to look for fewer
  changes. If the budget ends during that, the question is still open.

## When there's no timetable

    $ echo 'lessons Physics; singles 2' > tmp/more.txt
    $ tmp/timetable solve tmp/school.txt tmp/more.txt
    Impossible: no timetable exists.
    There's too much for Curie, Ada and Ben to attend.
    The lessons need 7 periods, but there's only space for 5.
      The lessons: Physics (4) and the block Languages (2)
      The periods open to them: Mon, Tue 1, Tue 2

The rest of this page uses four more terms:
- A *count* is a reason like that one, which adds up what some lessons need and shows that there's less
  space than that.
- A *start* is a period in which a lesson could begin.
- A *meeting* is one of the times when a block is taught, with one lesson of each elective. The block
  Languages has two meetings.
- A *session* is a run of periods with no break or night in it, such as Mon 1 and Mon 2.

`solve` first tries counts of what each block, each person and each set of rooms has to fit in. Those
include the places that singles leave for doubles, and how often a block's rooms are in together. Then
it takes turns between a quick search for a timetable and a slow one that tries everything. If the slow one
shows that none exists, the reason begins "Every way to place these lessons breaks a rule". A generated
school of 2,352 students, 121 teachers and 2,058 lessons is solved in under a second.

The verdict and its reason hold however the blocks' lessons are paired.
- If the reason rests on pins, it names the pinned lessons. After "Every way", fewer of those might have
  been enough.
- A count that's lower because rooms are away names those rooms. "Every way" names no room or teacher as
  away, even if that has a part in it.
- Where people only lack time because rooms are away, and the same lessons are too many for those rooms
  whoever attends, the reason blames the rooms. A block that doesn't fit its rooms' times by itself is
  named in place of its people too. Otherwise the people are blamed, as when another teacher could use
  the rooms at other times, or no count shows that the rooms are short.

A school can stay open, even with only a few dozen lessons, in these cases:
- It has next to no free teachers or rooms.
- A block just fits the labs by itself, but not beside another course or block that needs them.
- Its classes are never free, and there are too few rooms left in one period.
- Singles leave too few places for doubles, but no one count shows it. That can happen if the singles
  take the doubles' people while it's the doubles' room that's short, if the doubles have several rooms
  that are taken or away at different times, or if the singles could share a pair of periods and some
  sessions have an odd number of periods.
- A block's electives take turns in rooms that are seldom in together, and it has doubles or pins.

## What's proved, and what's tested

The program is written in Stet, whose compiler proves statements about the code. What's proved holds for
every input, and what's tested has only been tried on many. `stet prove` runs the proofs, and
`stet test --scripts` runs the tests.

A timetable is *valid* when all of these hold (src/rules.stet):
- Every lesson is taught, when its teachers are in, and where it's pinned.
- Its room suits it, and isn't away during any part of it.
- Nobody and no room is in two places at once.
- A block's electives start their singles together, and their doubles, in any pairing.
- A double has one room, and no break or night in it.

The proofs begin once the files have been cut into lines and fields, and end before an answer is put
into words or laid out. src/meaning.stet defines what the lines mean, src/needless.stet defines a
needless change, and src/cause.stet defines each reason for "impossible".

**Checked on every run, by proved code.** The searches aren't proved, so what they find is checked
before you see it. A bug in a search could stop the program or leave the question open, but couldn't
break these rules:
- `solve` only writes a valid timetable.
- It only says "impossible" if the school has no valid timetable, in any pairing.
- The reason that it gives is true, given all of the school's pins and time away. It may not be the
  only reason, or the most useful one. The pins and the rooms away that it names aren't part of this check.
  - If people have "too much to attend", they're in each of those lessons or blocks. It may still be a
    room that's short.
  - If the rooms that a block needs are "too seldom in", the lessons that are counted are that block's.
  - If lessons "can only use" some rooms, those are exactly the rooms that they can use.
  - If it counts periods, the lessons can't avoid those periods, and need more than the periods hold.
  - If it counts a block's lessons against some rooms, there are more of them than its meetings can seat.
  - If the rooms that a lesson needs "are away", then whenever it could start, it has no room, or its
    block's electives can't have one each.
  - If a pin can't be kept, its room doesn't suit the lesson, the lesson can't be held then, or its block
    is pinned to more periods than it has meetings.
  - If "every way" breaks a rule, those lessons can't be placed even by themselves, whichever lessons of
    their blocks join them. Fewer might fail too.

**Proved, for every school:**
- If the files are accepted, the school has just the periods, breaks, rooms, people, times away,
  lessons and pins that their lines give. Only the electives on one `block` line have to run together,
  and whenever one of them is taught, so are all the others.
- A timetable that's read has each lesson where its line puts it. In `--from`, each lesson gets the
  line with its kind, course and number, if there is one.
- `check` finds no fault exactly when a timetable is valid, and each fault that it finds is real. (A
  double is always taken to fill the week's next period, even after a break or a night.)
- If only some of a block's electives start a lesson, the fault has exactly the lessons that start then,
  and the electives that have none. The fault for a room that's away has the first such period of its
  lesson.
- `show` only draws valid timetables. A person's week has the course and room of each of their lessons,
  a room's week has its courses, and neither has any other lesson. A room's week says `(away)` in the
  periods when it's away, and otherwise has a lesson or is free.
- If the earlier timetable is valid, `solve` keeps it as it is. No revision has a needless change.
- A revision compares the timetable that it read with the one that it wrote, and a lesson counts as
  kept exactly when it has its old period and room.
- The searches take no more steps than the budget allows, and only say "still open" once the budget
  reports that it's spent.

**Only tested.** The tests check these things, and no proof covers them:
- The files are cut into lines and fields correctly, and the right ones are accepted and refused. The
  timetable file is written correctly, and the options, the early look at `--out` and the exit codes work.
- The searches reach a verdict, and the proved checks accept their true arguments and reasons.
- The budget is spent when your `--time` or `--steps` is up, and no sooner.
- `check` lists all of an invalid timetable's faults, each once and in order. It's only proved to list at
  least one.
- A school is impossible with just the pins that its reason "rests on", and a count needs each of them.
- Each room that a reason names as away has a part in it. Unless the reason is "every way", the school is
  impossible even if no other room is ever away.
- Each of "the periods open to them" is open to one of the lessons, and the right starts are listed for a
  block's rooms.
- People or rooms are blamed as this page says, so a block whose rooms are "too seldom in" would fit
  without their time away.
- Faults and reasons are worded correctly. That includes picking out the people whom two lessons share,
  and the teachers whose time away leaves a lesson no period.
- A revision changes few lessons, usually keeps the rooms of those whose period is gone, and drops the
  right lines. Its list has every change, with the right totals, order and wording.
- The right grids are printed, with the right layout and headings, and the right teachers in a room's
  cells.

The tests draw thousands of small schools at random, which use every kind of line and field. Their
verdicts, timetable files, printed grids and explanations are compared with a slow model that tries
everything, in every pairing. So are their revisions, of which at least 99 in 100 have to change as little
as any could. The tests also draw larger schools that have one lesson too many, which a count has to show.
test/large_school.py checks the timetable, every grid and some revisions of a large school, and
test/readme.py runs the examples on this page.

## Finding your way in the code

Each file in src/ begins by saying what it's for, and NOTES.md has the rules that this page doesn't.

| To see how it | Begin with |
|-|-|
| reads the files | school_file.stet and line_kinds.stet |
| checks a timetable | rules.stet and faults.stet |
| takes turns between its searches | solver.stet, and then repair.stet and exhaustive.stet |
| finds a count, and chooses whom to blame | blame.stet, and then counting.stet and block_counts.stet |
| checks and words a verdict of "impossible" | refutation.stet, cause.stet and explanation.stet |
| revises a timetable | revision.stet and target.stet |
| draws schools for the tests, and models them | test_helpers/ |
