# Reviews

## 2027-01-07, after rooms could be away

One bug, which is slowness. I saw no invalid timetable, false "impossible", panic or lost file.

### What I tried
- About 235,000 small random schools with blocks, doubles, pins and time away. A separate checker read
  each timetable and a revision of it. Where a reason named pins or rooms, I solved the school again
  without the other pins and rooms' time away, and it never had a timetable. 109 were open after 1 s.
- 51,000 schools that were built around a known timetable, each also revised from a scrambled file. All
  were solved.
- Schools of 78 to 2,058 lessons with rooms away or lessons pinned, and revisions of them. One of 8,148
  lessons took 1 s to solve, and kept to `--time 100ms`.
- Pipes, links, a full disk, `--out` on top of an input, files that were cut short, repeated or mixed
  up, huge numbers, and Chinese and Persian names.

### Bug: minutes to see that a block's rooms are too seldom in together

    day Mon, Tue, Wed, Thu, Fri; periods 1, 2 | 3, 4 | 5, 6
    room Lab 1; seats 30; has lab; away Mon, Tue
    room Lab 2; seats 30; has lab; away Wed, Thu
    room R1, R2, R3, R4; seats 30
    teacher Darwin, Curie
    class 10A; students Ada, Ben
    course Bio; teacher Darwin; students Ada
    course Chem; teacher Curie; students Ben
    lessons Bio, Chem; singles 7; needs lab
    block Sciences; electives Bio, Chem

**The right answer** is "impossible", within seconds. The block needs both labs at once 7 times, and
they're both in only for Friday's 6 periods. With the same days off given to the two teachers in place
of the labs, the program says so at once. The spec allows "still open", but this is none of the hard
kinds of school that README.md names: it has 14 lessons, and they need 14 of the labs' 36 periods.

**What it did:** `solve` with the default minute said "Still open", for each of seeds 1 to 4. With
`--time 8m` it said "Every way to place these lessons breaks a rule" after 93 s. With `periods 1, 2, 3,
4, 5, 6, 7` and `singles 8`, it was still open after 5 minutes.

### For the owner to decide
These follow README.md and NOTES.md, but could hurt a user. The worst is first.

1. **A comma in place of a semicolon loses time away, with no warning.** `room Hall; seats 200; has
   stage, away Mon, Tue 1` gives the hall the features "away Mon" and "Tue 1", and `solve` put lessons
   in it at both times. `teacher Curie, away Mon` adds a teacher called "away Mon", and Curie taught on
   Monday. Should a name that begins with one of its line's keywords be refused?
2. **Too few rooms in one period stays open,** as README.md warns. Take three classes that each have 30
   singles in a week of 30 periods, and four rooms, two of which are `away Mon 4`. That's plainly
   impossible, but was still open after 5 minutes. Rooms that are laid for lunch can easily cause it.
3. **"Every way" names no room that's away.** With `singles 5` and Lab 2 also away in Fri 1 and Fri 2,
   the school above gets only "Bio (5) and Chem (5)" as its reason. Nothing points to the labs.
4. **A shortage of the hall can be put down to a teacher.** Curie has just two lessons in a week of 8
   periods, both need the hall, and it's in for one period. The reason begins "There's too much for
   Curie to attend", and names the hall only in its last line. Giving a lesson to another teacher
   doesn't help. Is that what rule 9 in NOTES.md means by having a part in it?
5. **A copy of a file of `lessons` lines doubles those lessons,** with no warning, as when `*.txt`
   picks up a backup. Only the same file under two names is refused.
6. **A double at the end of a day gets faults for the next morning.** Beside the true fault for Mon 2,
   `check` said "Hall is away during X #1 at Tue 1", and that it clashed with the lesson at Tue 1.
