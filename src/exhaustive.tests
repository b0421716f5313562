import ./faults
import ./refutation { Refutation }
import ./test_helpers/fixtures { school_of, small_school }

// Returns the lessons that can't all be placed, or none if there's a timetable. Checks either
// answer.
fn impossible_lessons(text: Str) -> List<Text>? {
  school = school_of(text)
  puzzle = Puzzle(school)
  var search = Exhaustive(puzzle, List.filled(puzzle.meetings.size, 0))
  var refutation = Refutation(school)
  loop {
    match search.step(puzzle) {
      :searching => {}
      :dead_end(step) => expect refutation.accept(step)
      :solved(timetable) => {
        expect faults.find(school, timetable) == []
        return none
      }
      :refuted(step, lessons, _) => {
        expect refutation.accept(step) and refutation.is_complete()
        return lessons.map(id => school.lessons[id].label())
      }
    }
  }
}

test "finds a timetable" { expect impossible_lessons(small_school) is none }

test "refutes a ring of five lessons in two periods, and blames only those" {
  var text = """
    day Mon; periods 1, 2
    room R1, R2, R3, R4; seats 2
    teacher T0, T1, T2, T3, T4, Hugo
    class 7A; students S0, S1, S2, S3, S4, Ada
    course French; teacher Hugo; students Ada
    lessons French; singles 2
    """

  for at in 0..5 {
    text.add(
      "\ncourse C{at}; teacher T{at}; students S{at}, S{(at + 1) % 5}\nlessons C{at}; singles 1"
    )
  }

  expect impossible_lessons(text) == ["C0 #1", "C1 #1", "C2 #1", "C3 #1", "C4 #1"]
}

test "refutes a school that could only work if a double changed rooms" {
  text = """
    day Mon; periods 1, 2
    room Lab; seats 1; has lab
    room Gym; seats 1; has gym
    teacher Curie; away Mon 2
    teacher Bolt; away Mon 1
    teacher Hugo
    class 7A; students Ada, Ben
    course Physics; teacher Curie; students Ada
    course Sport; teacher Bolt; students Ada
    course French; teacher Hugo; students Ben
    lessons Physics; singles 1; needs lab
    lessons Sport; singles 1; needs gym
    lessons French; doubles 1
    """

  expect impossible_lessons(text) == ["Physics #1", "Sport #1", "French #1"]
  expect impossible_lessons(text.replace("doubles 1", "singles 2")) is none
}

test "refutes two full classes that have one teacher between them in the last period" {
  text = """
    day Mon, Tue, Wed, Thu, Fri; periods 1, 2, 3, 4
    room R1, R2; seats 1
    teacher Curie, Bohr; away Fri 4
    teacher Hugo
    class 7A; students Ada, Ben
    course Physics; teacher Curie; students Ada
    course Chemistry; teacher Bohr; students Ben
    course French; teacher Hugo; students Ada
    course Latin; teacher Hugo; students Ben
    lessons Physics, Chemistry; singles 14
    lessons French, Latin; singles 6
    """

  expect impossible_lessons(text)?.size == 40
}
