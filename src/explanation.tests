import ./budget { Budget }
import ./fixtures { school_of, small_school }
import ./solver

fn why(text: Str) -> Text {
  school = school_of(text)
  var budget = Budget(1h, 100_000)
  :impossible(cause) = solver.solve(school, edit budget, 1) else return "not impossible"
  of_impossible(school, cause).trim_prefix("Impossible: no timetable exists.\n")
}

fn why_with(old_text: Str, new_text: Str) -> Text { why(small_school.replace(old_text, new_text)) }

test why_with {
  "needs lab", "needs lab, kiln"                    => `Physics #1 needs a room with 2 seats, "lab" and "kiln", and there's none.`
  "1, 2 | 3", "1 | 2 | 3"                           => "Physics #1 is a double, but the week has no two periods in a row."
  "teacher Hugo\n", "teacher Hugo; away Mon\n"      => "Whenever Polish #1 and French #1 could be held, a teacher is away: see Curie and Hugo."
  "students Ben", "students 7A"                     => "Ada would be in both Polish and French, which run together in the block Languages."
  "Polish; singles 1", "Polish; singles 1; seats 3" => "Polish #1 and French #1 run together and need a room each, but can only use Hall."
}

test "people with too many lessons" {
  expect why_with("Physics; doubles 1", "Physics; singles 3; doubles 1") == """
    There's too much for Curie, Ada and Ben to attend.
    The lessons need 6 periods, but there's only space for 3.
      The lessons: Physics (4) and the block Languages (1)
      The periods open to them: Mon
    """
}

test "a room with too many doubles" {
  text = """
    day Mon; periods 1, 2, 3 | 4, 5, 6
    room Lab; seats 1; has lab
    teacher Curie, Bohr
    class 7A; students Ada, Ben
    course Chemistry; teacher Curie; students Ada
    course Physics; teacher Bohr; students Ben
    lessons Physics; doubles 2
    lessons Chemistry; doubles 1
    """

  expect why(text) == """
    Too many lessons can only use Lab.
    There are 3 doubles, but there's only space for 2.
      The doubles: Physics (2) and Chemistry (1)
      Each would have to fill one of: Mon 2, Mon 5
    """
}

test "lessons that all clash, though nobody has more than two of them" {
  text = """
    day Mon; periods 1, 2
    room R1, R2, R3; seats 2
    teacher T1, T2, T3
    class 7A; students Ada, Ben, Cy
    course Art; teacher T1; students Ada, Ben
    course Drama; teacher T2; students Ben, Cy
    course Music; teacher T3; students Cy, Ada
    lessons Art, Drama, Music; singles 1
    """

  expect why(text) == """
    No two of these lessons can overlap, since any two share a teacher or a student.
    The lessons need 3 periods, but there's only space for 2.
      The lessons: Art (1), Drama (1) and Music (1)
      The periods open to them: Mon
    """
}

test "lessons that only a search shows to be impossible" {
  text = """
    day Mon; periods 1, 2
    room R1, R2; seats 1
    teacher Curie; away Mon 2
    teacher Bohr; away Mon 2
    teacher Hugo
    class 7A; students Ada, Ben
    course Physics; teacher Curie; students Ada
    course Chemistry; teacher Bohr; students Ben
    course French; teacher Hugo; students Ada
    course Latin; teacher Hugo; students Ben
    lessons Physics, Chemistry, French, Latin; singles 1
    """

  expect why(text) == """
    Every way to place these lessons breaks a rule, even with no others in the week:
      Physics (1), Chemistry (1), French (1) and Latin (1)
    """
}

test "an open question names the hardest courses and blocks" {
  expect of_open(school_of(small_school), 2000, [1, 2, 0]) == """
    Still open: the budget ran out after 2,000 steps.
    A timetable may or may not exist. Try a larger budget or another --seed.
    The hardest to place: the block Languages and Physics.
    """
}
