import ./faults
import ./test_helpers/fixtures { school_of, small_school }

fn repaired(school: School, style: Style, seed: u64) -> Timetable? {
  puzzle = Puzzle(school)
  var repair = Repair(school, puzzle, style, seed), budget = Budget(1h, none)
  repair.run(puzzle, 5000, edit budget)
}

test "finds the only timetable of a small school" (style: Style, seed: u64) {
  school = school_of(small_school)
  expect repaired(school, style, seed) is some(timetable) and faults.find(school, timetable) == []
}

test "fills a week in which no teacher, class or room is ever free" (
  is_insistent: Bool,
  seed: u64,
) {
  var text = """
    day Mon, Tue, Wed; periods 1, 2 | 3
    room Lab; seats 1; has lab
    room R1, R2; seats 1
    teacher T0, T1, T2

    """

  for class in 0..3 {
    text.add("class C{class}; students S{class}\n")
    for teacher in 0..3 {
      course = "C{class} T{teacher}"
      text.add("course {course}; teacher T{teacher}; students C{class}\n")
      text.add(
        "lessons {course}; singles 1; doubles 1{if teacher == 0 { "; needs lab" } else { "" }}\n"
      )
    }
  }

  school = school_of(text)
  style = Style { is_insistent, same_day_cost: 0 }
  expect repaired(school, style, seed) is some(timetable) and faults.find(school, timetable) == []
}

test "pairs a block whose electives each need every room in turn" (is_insistent: Bool, seed: u64) {
  var text = """
    day Mon; periods 1, 2, 3, 4, 5
    block Crafts; electives C0, C1, C2, C3, C4

    """

  for at in 0..5 {
    text.add("teacher T{at}\nclass K{at}; students S{at}\nroom R{at}; seats 1; has tool {at}\n")
    text.add("course C{at}; teacher T{at}; students S{at}\n")
    text.add("lessons C0, C1, C2, C3, C4; singles 1; needs tool {at}\n")
  }

  school = school_of(text)
  style = Style { is_insistent, same_day_cost: 0 }
  expect repaired(school, style, seed) is some(timetable) and faults.find(school, timetable) == []
}

test "spreads a course over the days when that's easy" (seed: u64) {
  school = school_of("""
    day Mon, Tue, Wed; periods 1, 2, 3
    room R; seats 1
    teacher Noether
    class 7A; students Ada
    course Maths; teacher Noether; students 7A
    lessons Maths; singles 3
    """)

  timetable = repaired(school, Style { is_insistent: true, same_day_cost: 16 }, seed)
    else panic("no timetable")
  expect Set.of(timetable.filter_map(place => place.map(placed => placed.start / 3))).size == 3
}
