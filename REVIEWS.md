# Reviews

## 2027-01-07, after rooms could be away

One bug, which is slowness. I saw no invalid timetable, false "impossible", panic or lost file.

### What I tried
- About 235,000 small random schools with blocks, doubles, pins and time away. A separate checker read
  each timetable and a revision of it. Where a reason named pins or rooms, I solved the school again
  without the other pins and rooms' time away, and it never had a timetable. 109 were open after 1 s.
- 51,000 schools that were built around a known timetable, each also revised from a scrambled file. All
  were solved.
- Schools of 78 to 2,058 lessons with rooms away or lessons pinned, and revisions of them. One of 8,148
  lessons took 1 s to solve, and kept to `--time 100ms`.
- Pipes, links, a full disk, `--out` on top of an input, files that were cut short, repeated or mixed
  up, huge numbers, and Chinese and Persian names.

### Bug: minutes to see that a block's rooms are too seldom in together

    day Mon, Tue, Wed, Thu, Fri; periods 1, 2 | 3, 4 | 5, 6
    room Lab 1; seats 30; has lab; away Mon, Tue
    room Lab 2; seats 30; has lab; away Wed, Thu
    room R1, R2, R3, R4; seats 30
    teacher Darwin, Curie
    class 10A; students Ada, Ben
    course Bio; teacher Darwin; students Ada
    course Chem; teacher Curie; students Ben
    lessons Bio, Chem; singles 7; needs lab
    block Sciences; electives Bio, Chem

**The right answer** is "impossible", within seconds. The block needs both labs at once 7 times, and
they're both in only for Friday's 6 periods. With the same days off given to the two teachers in place
of the labs, the program says so at once. The spec allows "still open", but this is none of the hard
kinds of school that README.md names: it has 14 lessons, and they need 14 of the labs' 36 periods.

**What it did:** `solve` with the default minute said "Still open", for each of seeds 1 to 4. With
`--time 8m` it said "Every way to place these lessons breaks a rule" after 93 s. With `periods 1, 2, 3,
4, 5, 6, 7` and `singles 8`, it was still open after 5 minutes.

### For the owner to decide
These follow README.md and NOTES.md, but could hurt a user. The worst is first.

1. **A comma in place of a semicolon loses time away, with no warning.** `room Hall; seats 200; has
   stage, away Mon, Tue 1` gives the hall the features "away Mon" and "Tue 1", and `solve` put lessons
   in it at both times. `teacher Curie, away Mon` adds a teacher called "away Mon", and Curie taught on
   Monday. Should a name that begins with one of its line's keywords be refused?
2. **Too few rooms in one period stays open,** as README.md warns. Take three classes that each have 30
   singles in a week of 30 periods, and four rooms, two of which are `away Mon 4`. That's plainly
   impossible, but was still open after 5 minutes. Rooms that are laid for lunch can easily cause it.
3. **"Every way" names no room that's away.** With `singles 5` and Lab 2 also away in Fri 1 and Fri 2,
   the school above gets only "Bio (5) and Chem (5)" as its reason. Nothing points to the labs.
4. **A shortage of the hall can be put down to a teacher.** Curie has just two lessons in a week of 8
   periods, both need the hall, and it's in for one period. The reason begins "There's too much for
   Curie to attend", and names the hall only in its last line. Giving a lesson to another teacher
   doesn't help. Is that what rule 9 in NOTES.md means by having a part in it?
5. **A copy of a file of `lessons` lines doubles those lessons,** with no warning, as when `*.txt`
   picks up a backup. Only the same file under two names is refused.
6. **A double at the end of a day gets faults for the next morning.** Beside the true fault for Mon 2,
   `check` said "Hall is away during X #1 at Tue 1", and that it clashed with the lesson at Tue 1.

## 2027-01-07, a second look

Two bugs: a slow verdict, and rooms that a revision doesn't keep. I saw no panic, false "impossible" or
damaged file. The bug and the six points above are still there, since the code hasn't changed.

### What I tried
- 600 schools of up to 42 classes that are never free, built around a known timetable. They had one or
  two weeks, eight shapes of day, many doubles and blocks, part-time staff and shared teaching. Each was
  solved within 3 s.
- A revision of each, from that timetable with lines dropped, moved or swapped. None moved more than
  three lessons beyond what the known repair does.
- 590 of them with new pins, new time away or a room fewer, and 1,200 other schools with up to 25
  random pins. Each got its verdict within 5 s.
- Renaming days, periods and rooms under a timetable that's in use, and doubles that compete with singles.
- 41 odd names in each of nine places, through `solve`, `check`, `show` and `--from`. Grids for days of
  different shapes, and the limits of `--time`, `--steps` and `--seed`. Memory stayed under 2 MB in
  small searches of 5 minutes.

### Bug 1: minutes don't show that singles leave too few places for doubles

    day Mon, Tue, Wed, Thu, Fri; periods 1, 2, 3 | 4, 5 | 6, 7
    room Hall; seats 200; has floor
    room R1, R2, R3; seats 30
    teacher Head, Bolt, Owens
    class 9A; students Ada
    class 9B; students Ben
    class 9C; students Cy
    course Assembly; teacher Head; students 9C
    course 9A Sport; teacher Bolt; students 9A
    course 9B Sport; teacher Owens; students 9B
    lessons Assembly; singles 5; seats 200
    lessons 9A Sport; doubles 5; needs floor
    lessons 9B Sport; doubles 6; needs floor
    pin Assembly #1; at Mon 4
    pin Assembly #2; at Tue 4
    pin Assembly #3; at Wed 4
    pin Assembly #4; at Thu 4
    pin Assembly #5; at Fri 4

**The right answer** is "impossible", within seconds. Assembly has the hall in period 4, which leaves it
two doubles a day, and Sport needs 11. With the hall `away` at those times in place of Assembly, the
program says "There are 11 doubles, but there's only space for 10" in 4 ms. The spec allows "still
open", but the school has 16 lessons and no block, and the hall is needed for 27 of its 35 periods.

**What it did:** "Still open" after 5 minutes, and after the default minute with seeds 2 and 3.

It also happens with one class, a spare room and no pins:

    day Mon, Tue, Wed, Thu, Fri; periods 1, 2 | 3, 4 | 5, 6
    room R1, R2; seats 30
    teacher Curie
    teacher Hugo; away Mon 2, Tue 2, Wed 2, Thu 2, Fri 2, Mon 4, Tue 4, Wed 4, Thu 4, Fri 4, Mon 6, Tue 6, Wed 6, Thu 6, Fri 6
    class 10A; students Ada, Ben
    course French; teacher Hugo; students 10A
    course Science; teacher Curie; students 10A
    lessons French; singles 6
    lessons Science; doubles 10

Each lesson takes up one of the 15 pairs of periods, and there are 16 lessons. That was also still open
after 5 minutes, and after the default minute with seeds 2 to 4.

### Bug 2: lessons whose period is gone lose their rooms too

    day Mon; periods 1
    room R1, R2; seats 30
    teacher Curie, Hugo
    class 9A; students Ada, Ben
    course Physics; teacher Curie; students Ada
    course French; teacher Hugo; students Ben
    lessons Physics, French; singles 1
    block Options; electives Physics, French

Revise it with `--from` this file, from when Monday had a second period:

    single Physics #1; at Mon 2; in R2
    single French #1; at Mon 2; in R1

**The right answer** keeps Physics in R2 and French in R1, which `check` accepts. README.md says "If a
line's period or room is gone, its lesson still tries to keep the other", as the owner's ticket did, and
nothing else wants those rooms.

**What it did:** the two lessons traded rooms, with each of seeds 1 to 100.

    Physics #1: Mon 2 in R2 -> Mon 1 in R1
    French #1: Mon 2 in R1 -> Mon 1 in R2

In the school of 2,058 lessons in test/large_school.py, I renamed `Fri` to `Friday` and revised its
timetable. All 438 of Friday's lessons could have kept their rooms, and 55 did. The timetables are valid
and the changes are listed. Rule 11 in NOTES.md holds too, since no one lesson can go back by itself.

### For the owner to decide
These go on from the six above.

7. **Blocks that each need most of the labs stay open,** much as README.md warns. Take three labs, a
   week of `1, 2 | 3, 4 | 5, 6`, and four years that each have a block of two electives with `doubles 4;
   needs lab`. Only one block fits at a time, so 16 doubles have 15 places. That was still open after
   5 minutes, though the labs are needed for only 64 of their 90 periods.
8. **A revision deletes your comments.** `solve --from week.txt --out week.txt`, as README.md shows it,
   drops every `#` line that you added to week.txt, with no warning. It does so even when the timetable
   is valid and every lesson is kept. Should it keep them, or README.md say that it doesn't?
9. **An empty `--from` file is accepted.** `solve --from week.txt > week.txt` has the shell empty the
   file first. The program then builds a new timetable and exits with 0, and the only sign that the one
   in use is lost is "Kept 0" and "added 31". It can't save the file, but should it say that it's empty?
