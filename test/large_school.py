#!/usr/bin/env python3
"""Runs the built program, $PROGRAM, on a school as large as real ones get.

Every student's week is full, a teacher has up to 25 of the 30 periods, some teachers are part-time,
and there are few spare rooms. The timetable is checked here too, without the program's help.
"""
import math
import os
import random
import re
import subprocess
import time
from collections import defaultdict

DAYS = ["Mon", "Tue", "Wed", "Thu", "Fri"]
CLASS_SIZE = 28

# A subject has singles, doubles, and the kind of room that its doubles need.
CORE = {
    "English": (4, 0, None),
    "Maths": (4, 0, None),
    "Science": (1, 2, "lab"),
    "History": (2, 0, None),
    "Geography": (2, 0, None),
    "Sport": (0, 1, "gym"),
    "Ethics": (2, 0, None),
}
ELECTIVES = {"French": None, "German": None, "Art": "studio", "Computing": "computers", "Drama": None}
BLOCKS = "ABC"  # Each has a single and a double, which makes 30 periods in all.


class School:
    def __init__(self, years, classes_per_year, seed=1, full_load=25, room_use=0.85):
        self.rng = random.Random(seed)
        self.full_load = full_load
        self.lines = [f"day {', '.join(DAYS)}; periods 1, 2 | 3, 4 | 5, 6"]
        self.staff = defaultdict(list)
        self.spare_periods = {}
        self.away = {}
        self.rooms = {}
        self.rooms_away = set()
        self.courses = {}
        self.blocks = []
        self.room_demand = defaultdict(int)
        classes = {}
        for year in range(7, 7 + years):
            classes.update(self.add_year(year, classes_per_year))
        for subject in CORE:
            self.add_subject(subject, classes)
        for feature, periods in self.room_demand.items():
            self.add_rooms(feature, math.ceil(periods / 30 / (0.75 if feature else room_use)))

    def add_year(self, year, class_count):
        classes = {}
        for number in range(class_count):
            name = f"{year}-{number}"
            classes[name] = [f"Student {name}-{n}" for n in range(CLASS_SIZE)]
            self.lines.append(f"class {name}; students {', '.join(classes[name])}")

        everyone = [student for students in classes.values() for student in students]
        for block in BLOCKS:
            self.add_block(f"{year}{block}", everyone, class_count + 1)
        return classes

    def add_subject(self, subject, classes):
        singles, doubles, feature = CORE[subject]
        for name in self.rng.sample(list(classes), len(classes)):
            teacher = self.find_teacher(subject, singles + 2 * doubles)
            self.add_course(f"{name} {subject}", teacher, classes[name], singles, doubles, feature)

    def add_block(self, name, students, size):
        self.rng.shuffle(students)
        electives, teachers = [], []
        for number in range(size):
            subject, feature = list(ELECTIVES.items())[number % len(ELECTIVES)]
            teachers.append(self.find_teacher(subject, 3, busy=teachers))
            electives.append(f"{name} {subject} {number}")
            self.add_course(electives[-1], teachers[-1], students[number::size], 1, 1, feature)
        self.blocks.append(electives)
        self.lines.append(f"block {name}; electives {', '.join(electives)}")

    def find_teacher(self, subject, periods, busy=()):
        able = [t for t in self.staff[subject] if self.spare_periods[t] >= periods and t not in busy]
        teacher = able[0] if able else self.hire(subject)
        self.spare_periods[teacher] -= periods
        return teacher

    def hire(self, subject):
        name = f"{subject} teacher {len(self.staff[subject])}"
        self.staff[subject].append(name)
        is_part_time = subject in CORE and self.rng.random() < 0.25
        self.away[name] = self.rng.sample(DAYS, 2) if is_part_time else []
        self.spare_periods[name] = self.full_load * (5 - len(self.away[name])) // 5
        away = f"; away {', '.join(self.away[name])}" if is_part_time else ""
        self.lines.append(f"teacher {name}{away}")
        return name

    def add_course(self, name, teacher, students, singles, doubles, feature):
        self.courses[name] = (teacher, students, singles, doubles, feature)
        self.lines.append(f"course {name}; teacher {teacher}; students {', '.join(students)}")
        if singles:
            self.lines.append(f"lessons {name}; singles {singles}")
        if doubles:
            needs = f"; needs {feature}" if feature else ""
            self.lines.append(f"lessons {name}; doubles {doubles}{needs}")
        self.room_demand[None] += singles
        self.room_demand[feature] += 2 * doubles

    def add_rooms(self, feature, count):
        for number in range(count):
            name = f"{feature or 'room'} {number}"
            seats = CLASS_SIZE - 1 if not feature and number % 8 == 0 else CLASS_SIZE
            self.rooms[name] = (seats, feature)
            self.lines.append(f"room {name}; seats {seats}" + (f"; has {feature}" if feature else ""))

    def let_out_rooms(self, times):
        """Takes each room, day and period in which the room is to be away."""
        self.rooms_away = set(times)
        for at, line in enumerate(self.lines):
            away = [f"{day} {period}" for room, day, period in times if line.startswith(f"room {room};")]
            if away:
                self.lines[at] += f"; away {', '.join(away)}"

    def save(self, path):
        with open(path, "w") as file:
            file.write("\n".join(self.lines) + "\n")

    def verify(self, timetable):
        """Returns what each teacher's, room's and student's grid should show in each period."""
        busy, times = {}, defaultdict(list)
        pattern = r"^(single|double) (.+) #\d+; at (\w+) (\d); in (.+)$"
        for kind, course, day, start, room in re.findall(pattern, timetable, re.M):
            teacher, students, _, _, feature = self.courses[course]
            periods = [int(start), int(start) + 1] if kind == "double" else [int(start)]
            assert kind == "single" or periods in ([1, 2], [3, 4], [5, 6]), course
            assert kind == "single" or feature in (None, self.rooms[room][1]), course
            assert day not in self.away[teacher] and len(students) <= self.rooms[room][0], course
            for period in periods:
                assert (room, day, period) not in self.rooms_away, course
                for who in [teacher, room, *students]:
                    assert (who, day, period) not in busy, (who, day, period)
                    busy[who, day, period] = (course, teacher if who == room else room)
            times[course].append((kind, day, start))

        for course, (_, _, singles, doubles, _) in self.courses.items():
            assert [kind for kind, _, _ in times[course]] == ["single"] * singles + ["double"] * doubles
        for electives in self.blocks:
            assert all(sorted(times[course]) == sorted(times[electives[0]]) for course in electives)
        return busy

    def verify_grids(self, grids, busy):
        _, *parts = re.split(r"^(?:Teacher|Room|Student) (.+)\n", grids, flags=re.M)
        students = {student for _, students, *_ in self.courses.values() for student in students}
        assert sorted(parts[::2]) == sorted([*self.away, *self.rooms, *students])
        for who, grid in zip(parts[::2], parts[1::2]):
            expected = {}
            for day in DAYS:
                for period in range(1, 7):
                    is_away = day in self.away.get(who, []) or (who, day, period) in self.rooms_away
                    idle = ("(away)" if is_away else "-", "")
                    expected[day, period] = busy.get((who, day, period), idle)
            assert read_grid(grid) == expected, who


def read_grid(grid):
    heading, *rows = grid.splitlines()
    edges = [heading.index(day) for day in DAYS] + [None]
    cells = {}
    for row, below in zip(rows, rows[1:] + [""]):
        if row[:1].isdigit():
            details = below if below.startswith(" ") else ""
            for day, left, right in zip(DAYS, edges, edges[1:]):
                cells[day, int(row[0])] = (row[left:right].strip(), details[left:right].strip())
    return cells


def run(expected_code, *arguments):
    result = subprocess.run([os.environ["PROGRAM"], *arguments], capture_output=True, text=True)
    assert result.returncode == expected_code, (arguments, result.returncode, result.stderr)
    return result


def test_solving(school):
    run(0, "solve", "school.txt", "-o", "timetable.txt")
    with open("timetable.txt") as file:
        timetable = file.read()

    busy = school.verify(timetable)
    assert run(0, "solve", "school.txt").stdout == timetable, "the same seed gave another timetable"
    run(0, "check", "school.txt", "-t", "timetable.txt")
    grids = run(0, "show", "school.txt", "-t", "timetable.txt").stdout
    assert len(re.findall(r"^Student ", grids, re.M)) == 7 * 12 * CLASS_SIZE
    school.verify_grids(grids, busy)
    return busy


def read_lessons(path):
    with open(path) as file:
        lines = re.findall(r"^(single|double) (.+ #\d+); at (.+); in (.+)$", file.read(), re.M)
    return {label: (kind, when, room) for kind, label, when, room in lines}


def revise(school, lines, earlier="timetable.txt"):
    """Checks the revision and its list of changes, and returns it with how many lessons moved."""
    with open("changed.txt", "w") as file:
        file.write("\n".join(lines))
    result = run(0, "solve", "changed.txt", "--from", earlier, "-o", "revised.txt")
    with open("revised.txt") as file:
        school.verify(file.read())

    old, new = read_lessons(earlier), read_lessons("revised.txt")
    changed = [label for label in new if new[label] != old[label]]
    moved = sum(new[label][1] != old[label][1] for label in changed)
    counts = f"Kept {len(new) - len(changed)}, moved {moved}, changed room {len(changed) - moved}"
    listed = [f"  {c}: {' in '.join(old[c][1:])} -> {' in '.join(new[c][1:])}" for c in changed]
    assert result.stderr.splitlines()[1:] == [f"{counts}, added 0, dropped 0.", *listed]
    return new, moved


def test_revising(school, busy):
    """A teacher is away for one more period, and swapping two of a class's lessons would do."""
    singles = defaultdict(list)
    for label, (kind, when, _) in read_lessons("timetable.txt").items():
        if kind == "single" and "-" in label:
            singles[label.split()[0]].append((school.courses[label.split(" #")[0]][0], when))

    def is_free(teacher, when):
        return when[:3] not in school.away[teacher] and (teacher, when[:3], int(when[4])) not in busy

    swappable = [
        (teacher, when)
        for lessons in singles.values()
        for teacher, when in lessons
        if sum(is_free(teacher, then) and is_free(other, when) for other, then in lessons) == 1
    ]
    for teacher, when in random.Random(1).sample(swappable, 10):
        away = f"teacher {teacher}; away {', '.join([when, *school.away[teacher]])}"
        lines = [away if line.split(";")[0] == f"teacher {teacher}" else line for line in school.lines]
        assert 2 <= revise(school, lines)[1] <= 10, (teacher, when)


def test_renaming(school):
    """The earlier timetable has other names for some periods, so every lesson could keep its room."""
    def rooms(lessons):
        return {label: room for label, (_, _, room) in lessons.items()}

    for name, old_name in [("; at Fri ", "; at Friday "), (" 3; in", " Noon; in"), ("; at ", "; at Old ")]:
        with open("timetable.txt") as file, open("renamed.txt", "w") as renamed:
            text = file.read()
            renamed.write(text.replace(name, old_name))

        revised, moved = revise(school, school.lines, "renamed.txt")
        assert moved == text.count(name), name
        assert rooms(revised) == rooms(read_lessons("renamed.txt")), name


def test_pins_and_a_useless_start(school):
    """A quarter of the lessons are pinned, and the earlier timetable has them all in one place."""
    lessons = read_lessons("timetable.txt")
    pinned = random.Random(1).sample(list(lessons), 500)
    with open("useless.txt", "w") as file:
        file.writelines(f"{kind} {label}; at Mon 1; in Hut\n" for label, (kind, *_) in lessons.items())

    pins = [f"pin {label}; at {lessons[label][1]}; in {lessons[label][2]}" for label in pinned]
    revised, _ = revise(school, school.lines + pins, "useless.txt")
    assert all(revised[label] == lessons[label] for label in pinned)


def test_rooms_away():
    """The labs are let out on Tuesdays, and every classroom is away for one period."""
    school = School(years=7, classes_per_year=12)
    rng = random.Random(1)
    labs = [name for name, (_, feature) in school.rooms.items() if feature == "lab"]
    classrooms = [name for name, (_, feature) in school.rooms.items() if not feature]
    school.let_out_rooms(
        [(lab, "Tue", period) for lab in labs for period in range(1, 7)]
        + [(room, rng.choice(DAYS), rng.randint(1, 6)) for room in classrooms]
    )
    school.save("let.txt")
    run(0, "solve", "let.txt", "-o", "around.txt")
    with open("around.txt") as file:
        busy = school.verify(file.read())
    school.verify_grids(run(0, "show", "let.txt", "-t", "around.txt").stdout, busy)

    run(1, "check", "let.txt", "-t", "timetable.txt")
    revise(school, school.lines)

    # Each lab has 11 of the 15 sessions left, though some lab is free in every one.
    school = School(years=7, classes_per_year=12)
    times = [(day, period) for day in DAYS for period in (1, 3, 6)]
    school.let_out_rooms([(lab, *when) for lab in labs for when in rng.sample(times, 4)])
    school.save("let.txt")
    why = run(1, "solve", "let.txt").stderr
    assert "There are 168 doubles, but there's only space for 165." in why, why


def test_small_impossible_part():
    """Five lessons that each clash with the next can't share two periods, which no count shows."""
    with open("ring.txt", "w") as file:
        file.write("class Evening; students V0, V1, V2, V3, V4\n")
        for n in range(5):
            file.write(f"teacher Visitor {n}; away Mon, Tue, Wed, Thu, Fri 1, Fri 2, Fri 3, Fri 4\n")
            file.write(f"course Ring {n}; teacher Visitor {n}; students V{n}, V{(n + 1) % 5}\n")
            file.write(f"lessons Ring {n}; singles 1\n")

    why = run(1, "solve", "school.txt", "ring.txt").stderr
    assert why.endswith("  Ring 0 (1), Ring 1 (1), Ring 2 (1), Ring 3 (1) and Ring 4 (1)\n"), why


def why_impossible_beside_the_school(lines):
    with open("part.txt", "w") as file:
        file.write("\n".join(["class Evening; students V0, V1, V2", *lines]))
    return run(1, "solve", "school.txt", "part.txt", "--steps", "3000").stderr


def test_singles_that_crowd_out_doubles():
    """Pinned singles take 5 of the hall's 15 pairs of periods, and a visitor's take 6 of a class's."""
    why = why_impossible_beside_the_school(
        ["room Hall; seats 200; has floor", "teacher Head, Bolt"]
        + ["course Assembly; teacher Head; students V0", "lessons Assembly; singles 5; seats 200"]
        + ["course Dance; teacher Bolt; students V1", "lessons Dance; doubles 11; needs floor"]
        + [f"pin Assembly #{n + 1}; at {day} {n + 1}" for n, day in enumerate(DAYS)]
    )
    assert "only use Hall.\nThere are 16 lessons, but there's only space for 15." in why, why
    assert why.endswith("Assembly #4 and Assembly #5 are pinned.\n"), why

    away = ", ".join(f"{day} {period}" for day in DAYS for period in (2, 3, 6))
    why = why_impossible_beside_the_school(
        [f"teacher Hugo; away {away}", "teacher Curie, Monet"]
        + ["course Latin; teacher Hugo; students Evening", "lessons Latin; singles 6"]
        + ["course Botany; teacher Curie; students Evening", "lessons Botany; doubles 10"]
        + ["course Drawing; teacher Monet; students Evening", "lessons Drawing; singles 4"]
    )
    assert "The 6 singles: Latin (6)\n  The 10 doubles: Botany (10)\n" in why, why


def test_too_few_rooms_together():
    """A block needs two kilns at once, and they're only both in on Fridays."""
    def why(singles, doubles):
        return why_impossible_beside_the_school(
            ["room Kiln 1; seats 1; has kiln; away Mon, Tue", "room Kiln 2; seats 1; has kiln; away Wed, Thu"]
            + ["teacher Leach, Rie", "course Pots; teacher Leach; students V0"]
            + ["course Tiles; teacher Rie; students V1", "block Clay; electives Pots, Tiles"]
            + [f"lessons Pots, Tiles; singles {singles}; doubles {doubles}; needs kiln"]
        )

    for text, count in [(why(7, 0), "are in: 6 (Fri)"), (why(3, 2), "Tiles (5)\n  The periods open to them: Fri")]:
        assert text.endswith(f"{count}\nThat allows for the times when Kiln 1 and Kiln 2 are away.\n"), text


def test_taking_turns():
    """Five blocks of twelve sets list their lab lessons first, and keep four labs busy all week."""
    def solve(expected_code, lab_lessons):
        with open("sets.txt", "w") as file:
            file.write("room Bench 0, Bench 1, Bench 2, Bench 3; seats 1; has bench\n")
            file.write(f"room {', '.join(f'Booth {n}' for n in range(8))}; seats 1\n")
            file.write(f"class Sixth; students {', '.join(f'U{n}' for n in range(12))}\n")
            for block, count in enumerate(lab_lessons):
                sets = ", ".join(f"Set {block}-{n}" for n in range(12))
                for n in range(12):
                    file.write(f"teacher Tutor {block}-{n}\n")
                    file.write(f"course Set {block}-{n}; teacher Tutor {block}-{n}; students U{n}\n")
                file.write(f"lessons {sets}; singles {count}; needs bench\n")
                file.write(f"lessons {sets}; singles {6 - count}\n")
                file.write(f"block Sets {block}; electives {sets}\n")
        return run(expected_code, "solve", "school.txt", "sets.txt", "-o", "turns.txt")

    solve(0, [2, 2, 2, 2, 2])
    run(0, "check", "school.txt", "sets.txt", "-t", "turns.txt")
    with open("turns.txt") as file:
        lines = re.findall(r"^single Set (\d)-(\d+) #(\d); at (.+); in (.+)$", file.read(), re.M)
    assert len({(time, room) for *_, time, room in lines}) == len(lines) == 5 * 12 * 6
    assert all(room.startswith("Bench") for _, _, number, _, room in lines if int(number) <= 2)
    assert len({(block, time) for block, _, _, time, _ in lines}) == 5 * 6
    assert len({(student, time) for _, student, _, time, _ in lines}) == len(lines)

    why = solve(1, [1, 1, 3, 1, 1]).stderr
    assert "There are 36, but each elective has 6 singles" in why and "space for 24." in why, why


def test_paired_by_hand():
    """Two years' blocks fill every room all week, and their lessons are listed in an order that fits."""
    rng = random.Random(1)
    features = [f"tool {n % 6}" for n in range(24)]
    week = [rng.sample(features, len(features)) for _ in range(30)]
    with open("paired.txt", "w") as file:
        file.write(f"day {', '.join(DAYS)}; periods 1, 2, 3, 4, 5, 6\n")
        for n, feature in enumerate(features):
            file.write(f"room R{n}; seats 1; has {feature}\nteacher T{n}\nclass K{n}; students S{n}\n")
        for day in range(5):
            for year in [range(12), range(12, 24)]:
                file.write(f"block B{day}-{year[0]}; electives {', '.join(f'C{day}-{n}' for n in year)}\n")
                for n in year:
                    file.write(f"course C{day}-{n}; teacher T{n}; students S{n}\n")
                    for needs in week[6 * day : 6 * day + 6]:
                        file.write(f"lessons C{day}-{n}; singles 1; needs {needs[n]}\n")

    for seed in "123":
        run(0, "solve", "paired.txt", "--steps", "300", "--seed", seed)


def test_time_budget():
    """Students link 95 courses as in Mycielski's graph, which needs 7 periods and is hard to refute."""
    size, links = 2, [(0, 1)]
    for _ in range(5):
        links += [(a, b + size) for a, b in links] + [(a + size, b) for a, b in links]
        links += [(size + a, 2 * size) for a in range(size)]
        size = 2 * size + 1

    with open("hard.txt", "w") as file:
        file.write("day Mon; periods 1, 2, 3, 4, 5, 6\n")
        file.write(f"class All; students {', '.join(f'S{a}-{b}' for a, b in links)}\n")
        for n in range(size):
            students = ", ".join(f"S{a}-{b}" for a, b in links if n in (a, b))
            file.write(f"teacher T{n}\nroom R{n}; seats 99\n")
            file.write(f"course C{n}; teacher T{n}; students {students}\nlessons C{n}; singles 1\n")

    started = time.monotonic()
    result = run(3, "solve", "hard.txt", "--time", "1s")
    assert 1 <= time.monotonic() - started < 10
    assert result.stdout == "" and result.stderr.startswith("Still open"), result.stderr


def main():
    school = School(years=7, classes_per_year=12)
    school.save("school.txt")
    busy = test_solving(school)
    test_revising(school, busy)
    test_renaming(school)
    test_pins_and_a_useless_start(school)
    test_rooms_away()
    test_small_impossible_part()
    test_singles_that_crowd_out_doubles()
    test_too_few_rooms_together()
    test_taking_turns()
    test_paired_by_hand()
    test_time_budget()


if __name__ == "__main__":
    main()
