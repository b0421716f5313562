import random
import server/scenarios { CommandResult, run_command, write_file }
import ./budget { Budget }
import ./main { with_tool }
import ./solver
import ./test_helpers/drawn { DrawnSchool, draw, draw_pinned, draw_with_rooms_away }
import ./test_helpers/explanation_model
import ./test_helpers/fixtures { school_of, small_school, three_sciences }
import ./test_helpers/model { Model }

fn why(text: Str) -> Text {
  school = school_of(text)
  var budget = Budget(1h, 100_000)
  :impossible(cause, pinned) = solver.solve(school, edit budget, 1) else return "not impossible"
  of_impossible(school, cause, pinned).trim_prefix("Impossible: no timetable exists.\n")
}

// Runs the command, and returns its reason, which has to come before any search could have found
// it.
fn why_without_searching(school: Str) -> Text {
  write_file("school", school)
  result = run_command("solve school --steps 100")
  expect result.exit_code == 1 and result.stdout == ""
  result.stderr.trim_prefix("Impossible: no timetable exists.\n").trim_end()
}

fn why_with(old_text: Str, new_text: Str) -> Text { why(small_school.replace(old_text, new_text)) }

test why_with {
  "needs lab", "needs lab, kiln"                    => `Physics #1 needs a room with 2 seats, "lab" and "kiln", and there's none.`
  "1, 2 | 3", "1 | 2 | 3"                           => "Physics #1 is a double, but the week has no two periods in a row."
  "teacher Hugo\n", "teacher Hugo; away Mon\n"      => "Whenever Polish #1 and French #1 could be held, a teacher is away: see Curie and Hugo."
  "students Ben", "students 7A"                     => "Ada would be in both Polish and French, which run together in the block Languages."
  "Polish; singles 1", "Polish; singles 1; seats 3" => "Polish #1 and French #1 run together and need a room each, but can only use Hall."
}

test "a teacher isn't blamed for being away when the lesson couldn't be held anyway" {
  text = small_school
    .replace("Hugo\n", "Hugo; away Mon 2\n")
    .replace("Curie; students 7A", "Curie, Hugo; students 7A")
  expect why(text) == "Whenever Physics #1 could be held, a teacher is away: see Hugo."
}

fn why_pinned(pins: Str) -> Text { why("{small_school}\n{pins}") }

test why_pinned {
  "pin Physics #1; in Lab"   => "not impossible"
  "pin Physics #1; in Hall"  => `Physics #1 needs a room with 2 seats and "lab", but is pinned in Hall.`
  "pin Physics #1; at Mon 2" => "Physics #1 is pinned at Mon 2, but it's a double, and a break or the end of the day follows."
  "pin French #1; at Tue 1"  => "French #1 is pinned at Tue 1, but a teacher of the block Languages is away during it: see Curie."
}

test "a reason names the pins that it rests on, and no others" {
  expect why_pinned("pin Polish #1; at Mon 2\npin Physics #1; at Mon 1\npin French #1; in Hall")
    == """
      There's too much for Curie, Ada and Ben to attend.
      The lessons need 3 periods, but there's only space for 2.
        The lessons: Physics (1) and the block Languages (1)
        The periods open to them: Mon 1, Mon 2
      That rests on where Polish #1 is pinned.
      """

  expect why_pinned("pin Polish #1; in Hall\npin French #1; in Hall") == """
    Polish #1 and French #1 run together and need a room each, but can only use Hall.
    That rests on where Polish #1 is pinned.
    """
}

fn why_away(lab: Str, hall: Str, pins: Str = "") -> Text {
  why(
    "{small_school}\n{pins}"
      .replace("has lab", "has lab; away {lab}")
      .replace("seats 9", "seats 9; away {hall}")
  )
}

test why_away {
  "Tue", "Mon 1, Tue", "" => "not impossible"
  "Mon 2", "Tue", ""      => "Whenever Physics #1 could be held, the rooms that Physics needs are away: see Lab."
  "Tue", "Mon, Tue", ""   => "Whenever Polish #1 could be held, the rooms that the block Languages needs are away: see Hall."
}

test "a lesson that's pinned in a room while it's away" {
  expect why_away("Mon 3", "Tue", "pin Polish #1; at Mon 3; in Lab") == """
    Whenever Polish #1 could be held, the rooms that the block Languages needs are away: see Lab.
    That rests on where Polish #1 is pinned.
    """
}

test "a count leaves out the periods in which an elective has no room, and says so" {
  expect why_away("Tue", "Mon 3") == """
    There's too much for Curie, Ada and Ben to attend.
    The lessons need 3 periods, but there's only space for 2.
      The lessons: Physics (1) and the block Languages (1)
      The periods open to them: Mon 1, Mon 2
    That allows for the times when Hall is away.
    """
}

test "a school with no week" {
  text = """
    room Hall; seats 1
    teacher Hugo
    class 7A; students Ada
    course French; teacher Hugo; students Ada
    lessons French; singles 1
    """

  expect why(text) == "French #1 is a single, but the week has no periods."
}

test "people with too many lessons" {
  expect why_with("Physics; doubles 1", "Physics; singles 3; doubles 1") == """
    There's too much for Curie, Ada and Ben to attend.
    The lessons need 6 periods, but there's only space for 3.
      The lessons: Physics (4) and the block Languages (1)
      The periods open to them: Mon
    """
}

test "a room with too many doubles" {
  text = """
    day Mon; periods 1, 2, 3 | 4, 5, 6
    room Lab; seats 1; has lab
    teacher Curie, Bohr
    class 7A; students Ada, Ben
    course Chemistry; teacher Curie; students Ada
    course Physics; teacher Bohr; students Ben
    lessons Physics; doubles 2
    lessons Chemistry; doubles 1
    """

  expect why(text) == """
    Too many lessons can only use Lab.
    There are 3 doubles, but there's only space for 2.
      The doubles: Physics (2) and Chemistry (1)
      Each would have to fill one of: Mon 2, Mon 5
    """
}

test "pinned singles leave the hall too few places for doubles" with scenarios {
  school = """
    day Mon, Tue, Wed, Thu, Fri; periods 1, 2, 3 | 4, 5 | 6, 7
    room Hall; seats 200; has floor
    room R1, R2, R3; seats 30
    teacher Head, Bolt, Owens
    class 9A; students Ada
    class 9B; students Ben
    class 9C; students Cy
    course Assembly; teacher Head; students 9C
    course 9A Sport; teacher Bolt; students 9A
    course 9B Sport; teacher Owens; students 9B
    lessons Assembly; singles 5; seats 200
    lessons 9A Sport; doubles 5; needs floor
    lessons 9B Sport; doubles 6; needs floor
    pin Assembly #1; at Mon 4
    pin Assembly #2; at Tue 4
    pin Assembly #3; at Wed 4
    pin Assembly #4; at Thu 4
    pin Assembly #5; at Fri 4
    """

  with_tool(() => {
    expect why_without_searching(school) == """
      Too many lessons can only use Hall.
      There are 16 lessons, but there's only space for 15.
        The 5 singles: Assembly (5)
        The 11 doubles: 9A Sport (5) and 9B Sport (6)
        Each would have to fill one of: Mon 2, Mon 4, Mon 7, Tue 2, Tue 4, Tue 7, Wed 2, Wed 4, Wed 7, Thu 2, Thu 4, Thu 7, Fri 2, Fri 4, Fri 7
      That rests on where Assembly #1, Assembly #2, Assembly #3, Assembly #4 and Assembly #5 are pinned.
      """
  })
}

test "singles that can't share a pair leave a class too few places for doubles" with scenarios {
  school = """
    day Mon, Tue, Wed, Thu, Fri; periods 1, 2 | 3, 4 | 5, 6
    room R1, R2; seats 30
    teacher Curie
    teacher Hugo; away Mon 2, Tue 2, Wed 2, Thu 2, Fri 2, Mon 4, Tue 4, Wed 4, Thu 4, Fri 4, Mon 6, Tue 6, Wed 6, Thu 6, Fri 6
    class 10A; students Ada, Ben
    course French; teacher Hugo; students 10A
    course Science; teacher Curie; students 10A
    lessons French; singles 6
    lessons Science; doubles 10
    """

  with_tool(() => {
    expect why_without_searching(school) == """
      There's too much for Ada and Ben to attend.
      There are 16 lessons, but there's only space for 15.
        The 6 singles: French (6)
        The 10 doubles: Science (10)
        Each would have to fill one of: Mon 1, Mon 3, Mon 5, Tue 1, Tue 3, Tue 5, Wed 1, Wed 3, Wed 5, Thu 1, Thu 3, Thu 5, Fri 1, Fri 3, Fri 5
      """
  })
}

const two_labs = """
  day Mon, Tue; periods 1, 2 | 3, 4
  room Lab 1; seats 1
  room Lab 2; seats 1; away Tue, Mon 1
  teacher Curie, Bohr
  class 7A; students Ada, Ben
  course Chemistry; teacher Curie; students Ada
  course Physics; teacher Bohr; students Ben
  """

test "a room has no space while it's away" {
  expect why("{two_labs}\nlessons Chemistry, Physics; singles 6") == """
    Too many lessons can only use Lab 1 and Lab 2.
    The lessons need 12 periods, but there's only space for 11.
      The lessons: Chemistry (6) and Physics (6)
      The periods open to them: Mon, Tue
    That allows for the times when Lab 2 is away.
    """
}

test "a room has no space for a double if it's away for either half" {
  expect why(
    "{two_labs}\nlessons Chemistry, Physics; doubles 3".replace("Tue, Mon 1", "Mon 1, Mon 4, Tue 1")
  ) == """
    Too many lessons can only use Lab 1 and Lab 2.
    There are 6 doubles, but there's only space for 5.
      The doubles: Chemistry (3) and Physics (3)
      Each would have to fill one of: Mon 2, Mon 4, Tue 2, Tue 4
    That allows for the times when Lab 2 is away.
    """
}

// Curie has Drama and Dance, which need the hall, and Maths, which doesn't. Returns who's blamed.
fn blamed(hall_away: Str, curie: Str, more: Str) -> Text {
  why("""
    day Mon, Tue; periods 1, 2
    room Hall; seats 9; has stage; away {hall_away}
    room R1; seats 9
    teacher Curie{curie}
    class 9A; students Ada, Ben, Cy
    course Drama; teacher Curie; students Ada
    course Dance; teacher Curie; students Ben
    course Maths; teacher Curie; students Cy
    lessons Drama, Dance; singles 1; needs stage
    lessons Maths; singles 1
    {more}
    """)
    .cut('\n').0
}

test blamed {
  "Tue, Mon 2", "", ""                  => "Too many lessons can only use Hall."
  "Tue, Mon 2", "; away Tue 2", "pin Maths #1; at Mon 1" => "Too many lessons can only use Hall."
  "Tue, Mon 2", "; away Tue, Mon 2", "" => "There's too much for Curie to attend."
  "Mon 2", "; away Tue", ""             => "There's too much for Curie to attend."
  "Tue", "", "pin Maths #1; at Mon 1"   => "There's too much for Curie to attend."
  "Tue", "", ""                         => "not impossible"
}

test "a shortage of the hall isn't put down to a teacher" with scenarios {
  school = """
    day Mon, Tue; periods 1, 2, 3, 4
    room Hall; seats 200; has stage; away Tue, Mon 2, Mon 3, Mon 4
    room R1; seats 30
    teacher Curie
    class 9A; students Ada
    class 9B; students Ben
    course Drama; teacher Curie; students 9A
    course Dance; teacher Curie; students 9B
    lessons Drama, Dance; singles 1; needs stage
    """

  with_tool(() => {
    expect why_without_searching(school) == """
      Too many lessons can only use Hall.
      The lessons need 2 periods, but there's only space for 1.
        The lessons: Drama (1) and Dance (1)
        The periods open to them: Mon 1
      That allows for the times when Hall is away.
      """
  })
}

test "a room isn't blamed, or counted, if none of the lessons could use it" {
  var text = """
    day Mon, Tue; periods 1
    room R1; seats 1; has a
    room R2; seats 1; has a, b
    room R3; seats 1; has b, c
    room R4; seats 1; has c
    room Gym; seats 1; has gym
    """

  for at, need in ["a", "a", "b", "b", "c", "c", "gym"] {
    text.add("\nteacher T{at}; away {if need == "gym" { "Mon" } else { "Tue" }}")
    text.add("\nclass K{at}; students S{at}\ncourse C{at}; teacher T{at}; students S{at}")
    text.add("\nlessons C{at}; singles 1; needs {need}")
  }

  expect why(text) == """
    Too many lessons can only use R1, R2, R3 and R4.
    The lessons need 6 periods, but there's only space for 4.
      The lessons: C0 (1), C1 (1), C2 (1), C3 (1), C4 (1) and C5 (1)
      The periods open to them: Mon
    """
}

test "lessons that all clash, though nobody has more than two of them" {
  text = """
    day Mon; periods 1, 2
    room R1, R2, R3; seats 2
    teacher T1, T2, T3
    class 7A; students Ada, Ben, Cy
    course Art; teacher T1; students Ada, Ben
    course Drama; teacher T2; students Ben, Cy
    course Music; teacher T3; students Cy, Ada
    lessons Art, Drama, Music; singles 1
    """

  expect why(text) == """
    No two of these lessons can overlap, since any two share a teacher or a student.
    The lessons need 3 periods, but there's only space for 2.
      The lessons: Art (1), Drama (1) and Music (1)
      The periods open to them: Mon
    """
}

test "lessons that only a search shows to be impossible" {
  text = """
    day Mon; periods 1, 2
    room R1, R2; seats 1
    teacher Curie; away Mon 2
    teacher Bohr; away Mon 2
    teacher Hugo
    class 7A; students Ada, Ben
    course Physics; teacher Curie; students Ada
    course Chemistry; teacher Bohr; students Ben
    course French; teacher Hugo; students Ada
    course Latin; teacher Hugo; students Ben
    lessons Physics, Chemistry, French, Latin; singles 1
    """

  expect why(text) == """
    Every way to place these lessons breaks a rule, even with no others in the week:
      Physics (1), Chemistry (1), French (1) and Latin (1)
    """

  expect why("{text}\npin French #1; in R1\npin Physics #1; at Mon 1") == why(text)
}

test "a block isn't impossible for the order in which its lessons are listed" {
  text = """
    day Mon; periods 1, 2
    room Lab; seats 1; has lab
    room Hall; seats 1
    teacher Curie, Darwin
    class 7A; students Ada, Ben
    course Chemistry; teacher Curie; students Ada
    course Biology; teacher Darwin; students Ben
    block Science; electives Chemistry, Biology
    lessons Chemistry; singles 1; needs lab
    lessons Chemistry; singles 1
    """

  in_lab = "\nlessons Biology; singles 1; needs lab"
  anywhere = "\nlessons Biology; singles 1"
  expect why(text + anywhere + in_lab) == "not impossible"
  expect why(text + in_lab + anywhere) == "not impossible"
}

test "a block that has too few turns in the lab has no timetable" with scenarios {
  with_tool(() => {
    write_file("sciences", three_sciences)
    stderr = """
      Impossible: no timetable exists.
      Too many singles of the block Sciences can only use Lab.
      There are 3, but each elective has 2 singles and they run together, so there's only space for 2.
        The singles: Bio (1), Chem (1) and Physics (1)

      """

    expect run_command("solve sciences --time 8s") == CommandResult { exit_code: 1, stderr }
  })
}

test "a block has no turns in a room while it's away" {
  text = "{three_sciences}\nroom Annex; seats 30; has lab; away Mon 1, Mon 2, Mon 3"
  expect why(text) == "not impossible"
  expect why("{text}, Mon 4") == """
    Too many singles of the block Sciences can only use Lab and Annex.
    There are 3, but each elective has 2 singles and they run together, so there's only space for 2.
      The singles: Bio (1), Chem (1) and Physics (1)
    That allows for the times when Annex is away.
    """
}

test "too few of a block's rooms are in together" with scenarios {
  school = """
    day Mon, Tue, Wed, Thu, Fri; periods 1, 2 | 3, 4 | 5, 6
    room Lab 1; seats 30; has lab; away Mon, Tue
    room Lab 2; seats 30; has lab; away Wed, Thu
    room R1, R2, R3, R4; seats 30
    teacher Darwin, Curie
    class 10A; students Ada, Ben
    course Bio; teacher Darwin; students Ada
    course Chem; teacher Curie; students Ben
    lessons Bio, Chem; singles 7; needs lab
    block Sciences; electives Bio, Chem
    """

  with_tool(() => {
    expect why_without_searching(school) == """
      Too many singles of the block Sciences can only use Lab 1 and Lab 2.
      There are 14, but each elective has 7 singles and they run together, so there's only space for 13.
        The singles: Bio (7) and Chem (7)
        The starts at which 2 of those rooms are in: 6 (Fri)
      That allows for the times when Lab 1 and Lab 2 are away.
      """
  })
}

test "a block's people aren't blamed if it has a room to spare whenever it has enough" {
  text = """
    day Mon, Tue; periods 1, 2, 3
    room Lab 1; seats 1
    room Lab 2, Lab 3; seats 1; away Mon
    teacher Darwin, Curie
    class 10A; students Ada, Ben
    course Bio; teacher Darwin; students Ada
    course Chem; teacher Curie; students Ben
    lessons Bio, Chem; singles 2; doubles 1
    block Sciences; electives Bio, Chem
    """

  expect why(text) == """
    The rooms that the block Sciences needs are too seldom in.
    The lessons need 4 periods, but there's only space for 3.
      The lessons: the block Sciences (3)
      The periods open to them: Tue
    That allows for the times when Lab 2 and Lab 3 are away.
    """
}

test "an open question names the hardest courses and blocks" {
  expect of_open(school_of(small_school), 2000, [1, 2, 0]) == """
    Still open: the budget ran out after 2,000 steps.
    A timetable may or may not exist. Try a larger budget or another --seed.
    The hardest to place: the block Languages and Physics.
    """
}

// The rest compares the explanations of drawn schools with the model's.

// Draws this many schools. Their explanations have to use each of the phrases between them.
fn expect_right_explanations(count: Int, phrases: [Str], draw_one: fn() -> DrawnSchool) {
  var all_text = ""
  for _ in 0..count {
    drawn = draw_one()
    :impossible(cause, pinned) = drawn.verdict(1) else continue
    text = of_impossible(drawn.parsed(), cause, pinned)
    expect text == explanation_model.expected_text(Model(drawn), cause, pinned)
    all_text.add(text)
  }

  for phrase in phrases { expect all_text.contains(phrase) }
}

test "on drawn schools, every name and number in an explanation is as the model says" {
  set_time_limit(120s)
  var rng = random.new(2)
  phrases = [
    "there's none", "in a row", "is away", "in both", "a room each", "to attend", "No two",
    "Too many", "Every way", "The doubles", "The lessons", "each elective has",
  ]

  expect_right_explanations(5000, phrases, () => draw(edit rng, :tight))
}

test "with pins too, an explanation is as the model says, and names the pins that it needs" {
  set_time_limit(120s)
  var rng = random.new(9)
  phrases = [
    "but is pinned in", "but it's a double", "away during it", "different periods", "is pinned.",
    "are pinned.", "The 1 single",
  ]

  expect_right_explanations(3000, phrases, () => draw_pinned(edit rng))
}

test "an explanation names just the rooms whose time away has a part in it" {
  set_time_limit(120s)
  var rng = random.new(16)
  phrases = [
    "needs are away",
    "is away.",
    "are away.",
    "away.\nThat rests on",
    "are in: none",
    "are in: 1",
  ]

  expect_right_explanations(3000, phrases, () => draw_with_rooms_away(edit rng))
}
