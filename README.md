# timetable

Builds a clash-free secondary school timetable, revises one that's in use, prints it by teacher, room
and student, and checks one that was edited by hand. When it can't build one, it says either that none
exists, and why, or that the budget ran out and the question is still open.

    stet build -o tmp/timetable

    tmp/timetable solve example/*.txt --time 30s --out tmp/week.txt
    tmp/timetable show example/*.txt --timetable tmp/week.txt --by teacher
    tmp/timetable show example/*.txt --timetable tmp/week.txt --name Ada
    tmp/timetable check example/*.txt --timetable tmp/week.txt

The budget is `--time` (a minute by default) and `--steps`, whichever ends first. The same files and
`--seed` always give the same timetable.

| Exit code | Meaning |
|-|-|
| 0 | solved, or the timetable is valid |
| 1 | the school is impossible, or the given timetable has faults |
| 2 | a mistake in a file or on the command line |
| 3 | still open |
| 4 | the output couldn't be written. If `--out` is a folder, or its folder is missing, that's found before the search |

## The school's files

Split the lines among as many files as you like, as example/ does. Semicolons separate fields and
commas separate names, which may have spaces. A line that begins with `#` is a comment, and a comment
needs a line of its own. On any other line, a `#` with a space or a tab before it and no digit straight
after it is a mistake in the file, so `Lab #2` and `C# Club` are names and `gas # refitted` is refused.

After a comma, a name that begins with one of these words and a space is a mistake too, since it's
likely to need a semicolon: `has` or `away` on a `room` line, `away` on a `teacher` line, and `singles`,
`doubles`, `needs` or `seats` on a `lessons` line. The match is exact, so `Away Coach` and `hassocks` are
names. A semicolon that's simply left out may go unnoticed: `teacher Curie away Mon` is read as one name.

    day Mon, Tue; periods 1, 2 | 3, 4
    room Lab 1, Lab 2; seats 28; has lab, gas
    room Hall; seats 200; away Tue, Mon 4
    teacher Curie, Hugo; away Tue, Mon 4
    class 9A; students Ada, Ben
    course Physics; teacher Curie; students 9A
    course Polish; teacher Curie; students Ada
    course French; teacher Hugo; students Ben
    lessons Physics; doubles 1; needs lab; seats 24
    lessons Polish, French; singles 1
    block Languages; electives Polish, French
    pin Physics #1; at Mon 1; in Lab 1

- A `|` between periods is a break. Days can have different periods.
- `has`, `away`, `needs` and a lesson's `seats` are optional. A room has to seat the course's students,
  and also the lesson's `seats`.
- `away` lists whole days and single periods, which may overlap or repeat, for every teacher or room on
  its line. No lesson is in a room while it's away, even for half of a double, and its grid shows
  `(away)` then. A room may be away all week.
- A course may have several teachers, and its students are any mix of classes and individuals.
- A course may have several `lessons` lines, with different needs. Its lessons are numbered in order.
- A block's electives need the same number of singles and of doubles. Whenever one of them starts a
  single, they all do, and likewise for doubles, so a double never runs with two singles. Any pairing
  will do, and `solve` chooses one, so electives can take turns in a lab. Each lesson keeps its number
  and its own needs.
- Students' picks are an input: each elective lists its own students. A block doesn't keep free a
  student who is in none of its electives, and they may be given another lesson then.
- A `pin` needs `at`, `in` or both, and a lesson can have only one. A double is pinned by its first
  period. A pin binds just that numbered lesson, and its block still runs together, in any pairing.
  `check` and `show` list broken pins before any other faults.

The timetable file has a line for each lesson. A double is listed at its first period.

    double Physics #1; at Mon 1; in Lab 1

## Revising a timetable

    $ echo 'pin Assembly #1; at Mon 1' > tmp/pins.txt
    $ tmp/timetable solve example/*.txt tmp/pins.txt --from tmp/week.txt --out tmp/week.txt
    Solved: placed 31 lessons in 13,407 steps.
    Kept 26, moved 5, changed room 0, added 0, dropped 0.
      9B English #2: Tue 3 in Room 2 -> Tue 2 in Room 2
      9A Maths #3: Mon 1 in Room 1 -> Wed 4 in Room 1
      9B Science #1: Tue 4 in Room 1 -> Mon 2 in Room 2
      9B Science #3: Mon 1 in Lab -> Tue 3 in Lab
      Assembly #1: Wed 4 in Hall -> Mon 1 in Hall

The earlier timetable may have faults, or leave lessons out. If it's valid, nothing changes, whatever
the seed or budget. Otherwise `solve` aims to move the fewest lessons to another period, and then to
change the fewest rooms. After that, it aims to keep the rooms of lessons whose period is gone. It's only
a preference: pins outrank it, and it never makes a school impossible.

- **Renumbering affects a revision.** Lines match lessons by kind, course and number. If you add, remove
  or reorder a course's lessons anywhere but at the end, the later ones get new numbers, and so another
  lesson's line or none. A line's singles are numbered before its doubles, so one more single renumbers
  those too. To avoid that, put new lessons on a new line, after the course's others. Pins go by number
  as well.
- A line that matches no lesson is listed as `-> dropped`, and a lesson with no line as `new ->`. So a
  single that has become a double is dropped and added.
- If a line's period or room is gone, its lesson still tries to keep the other. One whose period is gone
  counts as moved, and is steered to a time when its old room is free. One that moves for another reason
  only gets its room back if that's free then, or by a swap.
- If you rename a day or a period, its lessons count as moved. The search begins with a guess at the new
  name, so they usually keep their rooms.
- No change is needless. With all else left in place, no moved lesson could go back to its old period
  in any room, no lesson could have its old room back, and a block's moved lessons that start together
  couldn't all go back to their old places. Nor could two lessons that start together swap rooms so that
  more are in their old ones.
- The changes may not be the fewest, so another `--seed` can do better, above all when a block moves.
  If no search near the earlier timetable succeeds, most lessons may move.
- The search goes on past its first timetable, for a second or two in a large school, to look for fewer
  changes (src/revision.stet). If the budget ends during that, the question is still open.

## When there's no timetable

    $ echo 'lessons 9A Science; doubles 5; needs lab' > tmp/more.txt
    $ tmp/timetable solve example/*.txt tmp/more.txt
    Impossible: no timetable exists.
    There's too much for Curie to attend.
    The lessons need 18 periods, but there's only space for 13.
      The lessons: 9A Science (8) and 9B Science (3)
      The periods open to them: Mon, Tue, Thu, Fri 1

That verdict and its reason hold however the blocks' lessons are paired. If the reason rests on pins,
it names the pinned lessons. After "every way", fewer of those might have been enough. A count that's
lower because rooms are away names those rooms. Where people only lack time because rooms are away, and
the same lessons are too many for those rooms whoever attends, it blames the rooms. A block that doesn't
fit its rooms' times by itself is named in place of its people too. Otherwise the people are blamed, as
when another teacher could use the rooms at other times, or no count shows that the rooms are short.

The solver first counts what each block, each person and each set of rooms has to fit in
(src/counting.stet). That includes the places that singles leave for doubles, and how often a block's
rooms are in together. Then it takes turns between a quick search that places lessons and evicts others
(src/repair.stet) and an exhaustive one (src/exhaustive.stet). A generated school of 2,352 students, 121
teachers and 2,058 lessons takes under a second.

These kinds of school can stay open, even with only a few dozen lessons:
- There are next to no free teachers or rooms.
- A block just fits the labs by itself, but not beside another course or block that needs them.
- Its classes are never free, and there are too few rooms left in one period.
- Singles leave too few places for doubles, but no one count shows it. That can happen if the singles
  take the doubles' people while it's the doubles' room that's short, if the doubles have several rooms
  that are taken or away at different times, or if the singles could share a pair of periods and some
  sessions have an odd number.
- A block's electives take turns in rooms that are seldom in together, with doubles or with pins.

## What's proved, and what's tested

A timetable is *valid* when all of these hold (src/rules.stet):
- Every lesson is taught, when its teachers are in, and where it's pinned.
- Its room suits it, and isn't away during any part of it.
- Nobody and no room is in two places at once.
- A block's electives start their singles together, and their doubles, in any pairing.
- A double has one room, and no break or night in it.

The proofs begin once the files have been cut into lines and fields, and end before an answer is put
into words or laid out. src/meaning.stet defines what the lines mean, src/needless.stet a needless
change, and src/cause.stet each reason for "impossible".

**Checked on every run, by proved code.** The searches aren't proved, so what they find is checked
before you see it. A bug in a search could stop the program or leave the question open, but couldn't
break these rules:
- `solve` only writes a valid timetable.
- It only says "impossible" if the school has no valid timetable, in any pairing.
- The reason that it gives is true, given all of the school's pins and time away. It may not be the
  only reason, or the most useful one. The pins and the rooms away that it names aren't part of this check.
  - "Too much to attend": the people are in each of those lessons or blocks. It may still be a room
    that's short.
  - "The rooms that the block needs are too seldom in": the lessons that are counted are that block's.
  - "Can only use": those are exactly the rooms that the lessons can use.
  - A count: the lessons can't avoid those periods, and need more than the periods hold. A block that's
    short of rooms has more lessons for them than its meetings can seat.
  - "The rooms are away": whenever the lesson could start, it has no room, or its block's electives
    can't have one each.
  - A bad pin: its room doesn't suit the lesson, the lesson can't be held then, or its block is pinned
    to more periods than it has meetings.
  - "Every way": those lessons can't be placed even by themselves, whichever lessons of their blocks
    join them. Fewer might fail too.

**Proved, for every school:**
- If the files are accepted, the school has just the periods, breaks, rooms, people, times away,
  lessons and pins that their lines give. Only the electives on one `block` line have to run together,
  and whenever one of them is taught, so are all the others.
- A timetable that's read has each lesson where its line puts it. In `--from`, each lesson gets the
  line with its kind, course and number, if there is one.
- `check` finds no fault exactly when a timetable is valid, and each fault that it finds is real. (A
  double is always taken to fill the week's next period, even after a break or a night.)
- A split block's fault has exactly the lessons that start then, and the electives that have none. The
  fault for a room that's away has the first such period of its lesson.
- `show` only draws valid timetables. A person's week has the course and room of each of their lessons,
  a room's week has its courses, and neither has any other lesson. A room's week says `(away)` in the
  periods when it's away, and otherwise has a lesson or is free.
- If the earlier timetable is valid, `solve` keeps it as it is. No revision has a needless change.
- A revision compares the timetable that it read with the one that it wrote, and a lesson counts as
  kept exactly when it has its old period and room.
- The searches take no more steps than the budget allows, and only say "still open" once the budget
  reports that it's spent.

**Only tested:**
- Cutting the files into lines and fields, which files are accepted and which refused, writing the
  timetable file, the options, the early look at `--out`, and the exit codes.
- That the searches reach a verdict, and that the checks accept their true arguments and reasons.
- That the budget is spent when your `--time` or `--steps` is up, and no sooner.
- That `check` lists all of an invalid timetable's faults, each once and in order. It's only proved to
  list at least one.
- Which pins a reason "rests on": that the school is impossible with just those, and that a count needs
  each of them.
- Which rooms a reason names as away: that each has a part in it, and that the school is impossible
  even if no other room is ever away. "Every way" names no room or teacher as away, even if that has a
  part in it.
- That each of "the periods open to them" is open to one of the lessons, and which "starts" are listed
  for a block's rooms.
- Whether people or rooms are blamed, and so that a block whose rooms are "too seldom in" would fit
  without their time away.
- The wording of faults and reasons. That includes picking out the people whom two lessons share, and
  the teachers whose time away leaves a lesson no period.
- How few lessons a revision changes, how many keep their rooms when their period is gone, and which
  lines it drops. That its list has every change, and the list's counts, order and wording.
- Which grids are printed, their layout and headings, and the teachers in a room's cells.

src/test_helpers/drawn.tests draws thousands of small schools that use every kind of line and field. Their verdicts,
timetable files, printed grids and explanations are compared with a slow model that tries everything,
in every pairing (src/test_helpers/model.tests). So are their revisions (src/test_helpers/revision_model.tests), of which at least 99 in
100 have to change as little as any could. src/test_helpers/borderline.tests draws larger schools that have one lesson too
many, which a count has to show. test/large_school.py checks the timetable, every grid and some
revisions of a large school.
