// Runs `solve --from` on a simulated machine.
import server/scenarios { CommandResult, read_file, run_command, write_file }
import ./main { with_tool }
import ./test_helpers/fixtures { assembly, heading, small_school, small_timetable }

test "a valid timetable stays as it is, whatever the seed or budget" with scenarios {
  arguments = each("--seed 7 --steps 0", "--time 0s", "")
  with_tool(() => {
    lines = [
      "single Maths #1; at Tue 2; in Hall\n",
      "single Maths #2; at Tue 1; in Gym\n",
      "single Assembly #1; at Mon 1; in Hall\n",
    ]

    write_file("school", assembly)
    write_file("week", lines.reversed().join(""))
    expect run_command("solve school --from week {arguments}") == CommandResult {
      stdout: heading + lines.join(""),
      stderr: "Solved: placed 3 lessons in 0 steps.\nKept 3, moved 0, changed room 0, added 0, dropped 0.\n",
    }
  })
}

test "a revision can replace its own file, and keeps it if there's no timetable" with scenarios {
  with_tool(() => {
    was = small_timetable.replace("Hall", "Hut")
    write_file("week", was)
    write_file("pins", "pin Physics #1; in Hall")
    expect run_command("solve school pins --from week -o week").exit_code == 1
    expect run_command("solve school --from week -o week --steps 0").exit_code == 3
    expect read_file("week") == was

    expect run_command("solve school --from week -o week").stderr
      .ends_with("dropped 0.\n  French #1: Mon 3 in Hut -> Mon 3 in Hall\n")
    expect read_file("week") == heading + small_timetable
  })
}

test "a --from that can't be read or understood exits with 2" with scenarios {
  with_tool(() => {
    write_file("twice", small_timetable + small_timetable)
    result = run_command("solve school --from {each("lost", "school", "twice")} -o missing/week")
    expect result.exit_code == 2 and result.stdout == ""
  })
}

test "a revision doesn't keep comments" with scenarios {
  with_tool(() => {
    write_file("week", "# Agreed in September\n{small_timetable}")
    result = run_command("solve school --from week")
    expect result.exit_code == 0 and result.stdout == heading + small_timetable
    expect result.stderr.ends_with("\nKept 3, moved 0, changed room 0, added 0, dropped 0.\n")
  })
}

// Returns the list of changes.
fn revise(school: Str, week: Str) -> Text {
  write_file("school", school)
  write_file("week", week)
  result = run_command("solve school --from week --time 5s --out week")
  expect result.exit_code == 0 and run_command("check school -t week").exit_code == 0
  result.stderr.cut('\n').1?.trim_end() else ""
}

test "an empty --from is accepted, and every lesson is new" with scenarios {
  with_tool(() => {
    expect revise(small_school, "") == """
      Kept 0, moved 0, changed room 0, added 3, dropped 0.
        Physics #1: new -> Mon 1 in Lab
        Polish #1: new -> Mon 3 in Lab
        French #1: new -> Mon 3 in Hall
      """

    expect read_file("week") == heading + small_timetable
  })
}

test "a revision swaps two lessons, and doesn't shift those between them" with scenarios {
  school = """
    day Mon; periods 1, 2 | 3, 4
    room R1; seats 30
    teacher Noether, Austen, Hugo; away Mon 1
    teacher Monet
    class 9A; students Ada, Ben
    course Maths; teacher Noether; students 9A
    course English; teacher Austen; students 9A
    course Art; teacher Monet; students 9A
    course French; teacher Hugo; students 9A
    lessons Maths, English, Art, French; singles 1
    """

  week = """
    single Maths #1; at Mon 1; in R1
    single English #1; at Mon 2; in R1
    single Art #1; at Mon 3; in R1
    single French #1; at Mon 4; in R1
    """

  with_tool(() => {
    expect revise(school, week) == """
      Kept 2, moved 2, changed room 0, added 0, dropped 0.
        Maths #1: Mon 1 in R1 -> Mon 3 in R1
        Art #1: Mon 3 in R1 -> Mon 1 in R1
      """
  })
}

test "a revision adds and drops lessons, and keeps a period whose room is gone" with scenarios {
  school = """
    day Mon; periods 1, 2 | 3, 4
    room R1; seats 30
    room Studio; seats 30; has sink
    teacher Noether, Monet
    class 9A; students Ada, Ben
    course Maths; teacher Noether; students 9A
    course Art; teacher Monet; students 9A
    lessons Maths; doubles 1
    lessons Art; singles 2; needs sink
    """

  week = """
    single Latin #1; at Mon 1; in R1
    double Maths #1; at Mon 3; in R1
    single Art #1; at Mon 2; in Hut
    """

  with_tool(() => {
    expect revise(school, week) == """
      Kept 1, moved 0, changed room 1, added 1, dropped 1.
        Art #1: Mon 2 in Hut -> Mon 2 in Studio
        Art #2: new -> Mon 1 in Studio
        Latin #1: Mon 1 in R1 -> dropped
      """
  })
}

test "a revision keeps the period of a lesson whose room is now away" with scenarios {
  school = """
    day Mon; periods 1, 2
    day Tue; periods 1, 2
    room R1; seats 30; away Mon 1
    room Lab; seats 30; has lab
    teacher Curie
    teacher Hugo
    class 9A; students Ada, Ben
    course French; teacher Hugo; students 9A
    course Physics; teacher Curie; students 9A
    lessons French; singles 1
    lessons Physics; singles 1; needs lab
    """

  week = """
    single French #1; at Mon 1; in R1
    single Physics #1; at Mon 2; in Lab
    """

  with_tool(() => {
    expect revise(school, week) == """
      Kept 1, moved 0, changed room 1, added 0, dropped 0.
        French #1: Mon 1 in R1 -> Mon 1 in Lab
      """
  })
}

test "lessons whose period is gone keep their rooms" with scenarios {
  school = """
    day Mon; periods 1
    room R1, R2; seats 30
    teacher Curie, Hugo
    class 9A; students Ada, Ben
    course Physics; teacher Curie; students Ada
    course French; teacher Hugo; students Ben
    lessons Physics, French; singles 1
    block Options; electives Physics, French
    """

  week = """
    single Physics #1; at Mon 2; in R2
    single French #1; at Mon 2; in R1
    """

  with_tool(() => {
    expect revise(school, week) == """
      Kept 0, moved 2, changed room 0, added 0, dropped 0.
        Physics #1: Mon 2 in R2 -> Mon 1 in R2
        French #1: Mon 2 in R1 -> Mon 1 in R1
      """
  })
}

test "a pin outranks the earlier timetable, and takes its block with it" with scenarios {
  school = """
    day Mon; periods 1, 2 | 3, 4
    day Tue; periods 1, 2
    room R1; seats 30; has desks
    room Studio; seats 30; has sink
    teacher Monet, Hugo, Noether, Austen
    class 9A; students Ada, Ben
    course Art; teacher Monet; students Ada
    course French; teacher Hugo; students Ben
    course Maths; teacher Noether; students 9A
    course English; teacher Austen; students 9A
    lessons Art; doubles 1; needs sink
    lessons French; doubles 1
    lessons Maths; doubles 1; needs desks
    lessons English; doubles 1
    block Options; electives Art, French
    pin French #1; at Tue 1
    """

  week = """
    double Art #1; at Mon 1; in Studio
    double French #1; at Mon 1; in R1
    double Maths #1; at Tue 1; in R1
    double English #1; at Mon 3; in R1
    """

  with_tool(() => {
    expect revise(school, week) == """
      Kept 1, moved 3, changed room 0, added 0, dropped 0.
        Art #1: Mon 1 in Studio -> Tue 1 in Studio
        French #1: Mon 1 in R1 -> Tue 1 in R1
        Maths #1: Tue 1 in R1 -> Mon 1 in R1
      """
  })
}
