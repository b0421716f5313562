# timetable

Builds a clash-free secondary school timetable, prints it by teacher, room and student, and checks one
that was edited by hand. When it can't build one, it says either that none exists, and why, or that
the budget ran out and the question is still open.

    stet build -o tmp/timetable

    tmp/timetable solve example/*.txt --time 30s --out tmp/week.txt
    tmp/timetable show example/*.txt --timetable tmp/week.txt --by teacher
    tmp/timetable show example/*.txt --timetable tmp/week.txt --name Ada
    tmp/timetable check example/*.txt --timetable tmp/week.txt

The budget is `--time` (a minute by default) and `--steps`, whichever ends first. The same files and
`--seed` always give the same timetable.

| Exit code | Meaning |
|-|-|
| 0 | solved, or the timetable is valid |
| 1 | no timetable exists, or the given one has faults |
| 2 | a mistake in a file or on the command line |
| 3 | still open |
| 4 | the output couldn't be written |

## The school's files

Split the lines among as many files as you like, as example/ does. Semicolons separate fields and
commas separate names, which may have spaces. A line that begins with `#` is a comment.

    day Mon, Tue; periods 1, 2 | 3, 4
    room Lab 1, Lab 2; seats 28; has lab, gas
    teacher Curie, Hugo; away Tue, Mon 4
    class 9A; students Ada, Ben
    course Physics; teacher Curie; students 9A
    course Polish; teacher Curie; students Ada
    course French; teacher Hugo; students Ben
    lessons Physics; doubles 1; needs lab; seats 24
    lessons Polish, French; singles 1
    block Languages; electives Polish, French

- A `|` between periods is a break. Days can have different periods.
- `has`, `away`, `needs` and a lesson's `seats` are optional. A room has to seat the course's students,
  and also the lesson's `seats`.
- A course may have several teachers, and its students are any mix of classes and individuals.
- A course may have several `lessons` lines, with different needs. Its lessons are numbered in order.
- A block's electives need the same number of singles and of doubles. Their first singles run
  together, then their second singles, and so on.

The timetable file has a line for each lesson. A double is listed at its first period.

    double Physics #1; at Mon 1; in Lab 1

## When there's no timetable

    $ echo 'lessons 9A Science; doubles 5; needs lab' > tmp/more.txt
    $ tmp/timetable solve example/*.txt tmp/more.txt
    Impossible: no timetable exists.
    There's too much for Curie to attend.
    The lessons need 18 periods, but there's only space for 13.
      The lessons: 9A Science (8) and 9B Science (3)
      The periods open to them: Mon, Tue, Thu, Fri 1

The solver first counts what each person and each set of rooms has to fit in (src/counting.stet).
Then it takes turns between a quick search that places lessons and evicts others (src/repair.stet)
and an exhaustive one (src/exhaustive.stet). A generated school of 2,352 students, 121 teachers and
2,058 lessons takes under a second. One with next to no free teachers or rooms can stay open.

## What's proved, and what's tested

src/rules.stet defines a valid timetable: every lesson is taught, when its teachers are in, in a room
that suits it; nobody and no room is in two places at once; a block's lessons run together; and a
double has one room and no break or night in it. The proofs are about the school and the timetable as
they were read from the files.

**Proved, for every school:**
- The check finds no fault exactly when a timetable is valid. `show` only draws valid ones.
- The checker of impossibility (src/refutation.stet) never accepts a complete argument against a school
  that has a valid timetable.

**Checked on every run, by that proved code:** the searches themselves aren't proved. It's proved that
`solve` only writes a timetable that passed the check, and only reports "impossible" after the checker
accepted the argument. A bug in a search would stop the program, and not give a wrong verdict.

**Only tested:**
- Reading and writing the files, including how a block's lessons are paired; the grids; the exit
  codes; and the wording of faults and explanations, with the lessons that they name.
- That the searches reach a verdict. Small schools are compared with a slow model that tries
  everything, and test/large_school.py runs a large one.
- That the search stops when the budget is spent. It's proved only that "still open" comes after the
  budget has said so.
