// These tests run the real main on a simulated machine.
import file_details
import server/scenarios {
  CommandResult, check_all_or_nothing, main_host, read_file, run_command, start_command, write_file,
}
import ./test_helpers/fixtures {
  assembly, busy_hall, heading, small_school, small_timetable, three_sciences,
}

pub fn with_tool(scene: fn()) {
  files = [("school", small_school), ("good", small_timetable)]
  scenarios.run(main, autostart: false, files: files.map(x => (x.0, x.1.bytes)), scene)
}

test "a file that can't be read or understood exits with 2" with scenarios {
  with_tool(() => {
    expect run_command("check school -t lost")
      == CommandResult { exit_code: 2, stderr: "timetable: \"lost\": no such file or folder\n" }

    write_file("more", "\nteacher Bohr; away Sun")
    expect run_command("check school more -t good") == CommandResult {
      exit_code: 2,
      stderr: "timetable: more:2: there's no day or period called \"Sun\"\n",
    }

    expect run_command("check -t good").exit_code == 2
  })
}

test "a file whose lines end in CR isn't taken for one long comment" with scenarios {
  with_tool(() => {
    write_file("more", "# Another lesson\rlessons Physics; singles 1\r")
    expect run_command("check school more -t good") == CommandResult {
      exit_code: 2,
      stderr: "timetable: more:1: the line has a line break in it that isn't LF or CR LF\n",
    }
  })
}

test "a note at the end of a line isn't read as part of a name" with scenarios {
  with_tool(() => {
    text = """
      day Mon; periods 1
      teacher Curie
      class 9A; students Ada
      course C# Club; teacher Curie; students 9A
      room Lab #2; seats 30; has gas # refitted
      lessons C# Club; singles 1; needs gas
      """

    write_file("school", text)
    expect run_command("solve school") == CommandResult {
      exit_code: 2,
      stderr: "timetable: school:5: a comment needs a line of its own\n",
    }

    write_file("school", text.replace(" # refitted", "\n  # refitted # twice"))
    expect run_command("solve school -o saved").exit_code == 0
    expect run_command("check school -t saved").exit_code == 0
  })
}

test "a file that's named twice doesn't have its lessons counted twice" with scenarios {
  with_tool(() => {
    write_file("more", "lessons Physics; singles 1")
    expect run_command("solve school more more")
      == CommandResult { exit_code: 2, stderr: "timetable: more: this file is given twice\n" }
  })
}

test "each command refuses one file under any two names, and reads a copy of it" with scenarios {
  command = each("solve", "check -t good", "show -t good")
  name = each("more", "./more", "link", "copy")
  files = each("school more {name}", "{name} school more")
  with_tool(() => {
    for file in ["more", "copy"] { write_file(file, "lessons Polish, French; singles 1") }
    main_host().edit_disk(disk => with Fs, Disk, FileInfo, FileControl = edit disk {
      file_details.make_symlink("more", "link")
    })

    result = run_command("{command} {files}")
    expect result.exit_code == if name == "copy" { 1 } else { 2 }
    expect result.stderr.ends_with("given twice\n") == (name != "copy")
  })
}

test "output that nobody reads exits with 4" with scenarios {
  with_tool(() => {
    process = start_command("check school -t good")
    process.close_output()
    expect process.wait_for_exit(1m) == 4
  })
}

test "solve prints a timetable, or saves one that passes the check" with scenarios {
  with_tool(() => {
    printed = run_command("solve school")
    expect printed.exit_code == 0 and printed.stdout.ends_with(small_timetable)
    expect printed.stderr.starts_with("Solved: placed 3 lessons in ")

    expect run_command("solve school -o saved") == CommandResult { stderr: printed.stderr }
    expect read_file("saved") == printed.stdout
    expect run_command("check school -t saved").exit_code == 0
  })
}

const two_sciences = """
  day Mon; periods 1, 2
  room Lab; seats 30; has lab
  room Hall; seats 30
  teacher Darwin, Curie
  class 10A; students Ada, Ben
  course Bio; teacher Darwin; students Ada
  course Chem; teacher Curie; students Ben
  lessons Bio, Chem; singles 1; needs lab
  lessons Bio, Chem; singles 1
  block Sciences; electives Bio, Chem
  """

const six_sets = """
  day Mon, Tue, Wed, Thu, Fri; periods 1, 2 | 3, 4 | 5, 6
  room Lab 1, Lab 2; seats 30; has lab
  room R1, R2, R3, R4; seats 30
  teacher T1, T2, T3, T4, T5, T6
  class 10A; students S1, S2, S3, S4, S5, S6
  course Set 1; teacher T1; students S1
  course Set 2; teacher T2; students S2
  course Set 3; teacher T3; students S3
  course Set 4; teacher T4; students S4
  course Set 5; teacher T5; students S5
  course Set 6; teacher T6; students S6
  lessons Set 1, Set 2, Set 3, Set 4, Set 5, Set 6; singles 2; doubles 1; needs lab
  lessons Set 1, Set 2, Set 3, Set 4, Set 5, Set 6; singles 4; doubles 2
  block Science; electives Set 1, Set 2, Set 3, Set 4, Set 5, Set 6
  """

test "a block's electives take turns in the labs" with scenarios {
  text = each(two_sciences, six_sets)
  with_tool(() => {
    write_file("school", text)
    expect run_command("solve school --steps 1000 --out week").exit_code == 0
    expect run_command("check school -t week")
      == CommandResult { stdout: "The timetable is valid.\n" }
  })
}

test "a block that has too few turns in the lab has no timetable" with scenarios {
  with_tool(() => {
    write_file("sciences", three_sciences)
    stderr = """
      Impossible: no timetable exists.
      Too many singles of the block Sciences can only use Lab.
      There are 3, but each elective has 2 singles and they run together, so there's only space for 2.
        The singles: Bio (1), Chem (1) and Physics (1)

      """

    expect run_command("solve sciences --time 8s") == CommandResult { exit_code: 1, stderr }
  })
}

test "when the budget runs out, the question is open and the old file is kept" with scenarios {
  with_tool(() => {
    advice = "A timetable may or may not exist. Try a larger budget or another --seed.\n"
    expect run_command("solve school -o good --steps 1") == CommandResult {
      exit_code: 3,
      stderr: "Still open: the budget ran out after 1 step.\n{advice}",
    }

    expect run_command("solve school -o good {each("--time 0s", "--steps 0")}") == CommandResult {
      exit_code: 3,
      stderr: "Still open: the budget ran out after 0 steps.\n{advice}",
    }

    expect read_file("good") == small_timetable
  })
}

test "solve never overwrites its input, and says when it can't save" with scenarios {
  with_tool(() => {
    expect run_command("solve school -o ./school")
      == CommandResult { exit_code: 2, stderr: "timetable: --out is one of the school's files\n" }

    expect read_file("school") == small_school
    expect run_command("solve school -o no/folder").exit_code == 4
  })
}

test "a missing folder for --out is reported in place of a verdict" with scenarios {
  with_tool(() => {
    write_file("sciences", three_sciences)
    expect run_command("solve sciences --time 8s --out missing/week.txt") == CommandResult {
      exit_code: 4,
      stderr: "timetable: --out can't be written: \"missing/week.txt\": no such file or folder\n",
    }
  })
}

test "solve stops before searching exactly when --out has no place for a file" with scenarios {
  (arguments, verdict) =
    each(("school", 0), ("sciences", 1), ("broken", 2), ("school --time 0s", 3))
  folder = each("", "./", "folder/", "link/", "missing/", "good/", "folder/missing/", "missing/../")
  name = each("week", "folder", "link", "week/", ".")
  out = "{folder}{name}"
  has_place = ["", "./", "folder/", "link/"].has(folder) and name == "week"
  with_tool(() => {
    write_file("sciences", three_sciences)
    write_file("broken", "pupil Cy")
    for file in ["folder/folder/notes", "folder/link/notes"] { write_file(file, "") }
    main_host().edit_disk(disk => with Fs, Disk, FileInfo, FileControl = edit disk {
      file_details.make_symlink("folder", "link")
    })

    result = run_command("solve {arguments} -o {out}")
    expect result.exit_code == if has_place or verdict == 2 { verdict } else { 4 }
    expect result.stderr.starts_with("timetable: --out can't") == (result.exit_code == 4)
    if has_place {
      saved = run_command("check school -t {out}")
      expect if verdict == 0 { saved.exit_code == 0 } else { saved.stderr.contains("no such file") }
    }
  })
}

test "whatever fails, the saved timetable is the old one or the new one" with scenarios {
  with_tool(() => check_all_or_nothing("solve school -o good"))
}

test "an impossible school exits with 1, says why and keeps the old file" with scenarios {
  with_tool(() => {
    write_file("more", "lessons Physics; singles 1; seats 50")
    stderr = """
      Impossible: no timetable exists.
      Physics #2 needs a room with 50 seats, and there's none.

      """

    expect run_command("solve school more -o good") == CommandResult { exit_code: 1, stderr }
    expect read_file("good") == small_timetable
  })
}

test "a second pin for a lesson is a mistake, even in another file" with scenarios {
  with_tool(() => {
    write_file("school", assembly)
    write_file("pins", "pin Maths #1; at Tue 1\npin Maths #2; at Tue 2")
    expect run_command("solve school pins") == CommandResult {
      exit_code: 2,
      stderr: "timetable: pins:2: \"Maths #2\" is already pinned\n",
    }
  })
}

test "a pin binds just its own lesson, and its block is paired to suit" with scenarios {
  with_tool(() => {
    write_file("school", "{two_sciences}\npin {each("Bio #1", "Chem #2")}; at Mon 2")
    expect run_command("solve school --time 5s").stdout == heading + """
      single Bio #1; at Mon 2; in Lab
      single Chem #1; at Mon 1; in Lab
      single Bio #2; at Mon 1; in Hall
      single Chem #2; at Mon 2; in Hall

      """
  })
}

test "a school whose pins can't all be kept is impossible, and they're named" with scenarios {
  with_tool(() => {
    write_file("school", "{two_sciences}\npin Bio #1; at Mon 2\npin Chem #2; at Mon 1")
    result = run_command("solve school --time 5s")
    expect result.exit_code == 1 and result.stdout == ""
    expect result.stderr.ends_with("\nThat rests on where Bio #1 and Chem #2 are pinned.\n")
  })
}

test "a room can't be away on a day that the week doesn't have" with scenarios {
  with_tool(() => {
    write_file("hall", busy_hall.replace("away Tue", "away Sun"))
    stderr = "timetable: hall:3: there's no day or period called \"Sun\"\n"
    expect run_command("solve hall") == CommandResult { exit_code: 2, stderr }
  })
}

// Returns the timetable's lines, without the comment above them.
fn solved_lines(school: Str) -> Text {
  write_file("school", school)
  result = run_command("solve school")
  expect result.exit_code == 0
  result.stdout.cut('\n').1 else ""
}

test "solve uses a room only while it isn't away" with scenarios {
  school = """
    day Mon; periods 1, 2
    day Tue; periods 1, 2
    room R1, R2; seats 30; away Mon, Mon 1
    room Hut; seats 30; away Mon, Tue
    room R3; seats 30; away Mon 2
    teacher Hugo; away Tue
    class 9A; students Ada, Ben
    course French; teacher Hugo; students 9A
    lessons French; singles 1
    """

  with_tool(() => {
    expect solved_lines(busy_hall) == "single Assembly #1; at Mon 2; in Hall\n"
    expect solved_lines(school) == "single French #1; at Mon 1; in R3\n"
  })
}

const drama = """
  day Mon, Tue; periods 1, 2
  room Hall; seats 200; has stage
  teacher Curie
  class 9A; students Ada
  course Drama; teacher Curie; students 9A
  lessons Drama; singles 1; needs stage
  """

test "a comma in place of a semicolon doesn't lose time away" with scenarios {
  (was, now, line) = each(
    ("has stage", "has stage, away Mon, Tue 1", 2),
    ("teacher Curie\n", "teacher Curie, away Mon\n", 3),
  )

  with_tool(() => {
    write_file("school", drama.replace(was, now))
    stderr = "timetable: school:{line}: \"away Mon\" needs a semicolon before it, and not a comma\n"
    expect run_command("solve school") == CommandResult { exit_code: 2, stderr }
  })
}

test "a name may look like a field, if it doesn't begin with just that word" with scenarios {
  school = drama
    .replace("has stage", "has stage, hassocks; away Mon")
    .replace("teacher Curie\n", "teacher Curie, Away Coach; away Tue 1\n")
    .replace("Curie; students", "Curie, Away Coach; students")

  with_tool(() => {
    expect solved_lines(school) == "single Drama #1; at Tue 2; in Hall\n"
  })
}

// Returns the reason, which has to come before any search could have found it.
fn why_impossible(school: Str) -> Text {
  write_file("school", school)
  result = run_command("solve school --steps 100")
  expect result.exit_code == 1 and result.stdout == ""
  result.stderr.trim_prefix("Impossible: no timetable exists.\n").trim_end()
}

test "pinned singles leave the hall too few places for doubles" with scenarios {
  school = """
    day Mon, Tue, Wed, Thu, Fri; periods 1, 2, 3 | 4, 5 | 6, 7
    room Hall; seats 200; has floor
    room R1, R2, R3; seats 30
    teacher Head, Bolt, Owens
    class 9A; students Ada
    class 9B; students Ben
    class 9C; students Cy
    course Assembly; teacher Head; students 9C
    course 9A Sport; teacher Bolt; students 9A
    course 9B Sport; teacher Owens; students 9B
    lessons Assembly; singles 5; seats 200
    lessons 9A Sport; doubles 5; needs floor
    lessons 9B Sport; doubles 6; needs floor
    pin Assembly #1; at Mon 4
    pin Assembly #2; at Tue 4
    pin Assembly #3; at Wed 4
    pin Assembly #4; at Thu 4
    pin Assembly #5; at Fri 4
    """

  with_tool(() => {
    expect why_impossible(school) == """
      Too many lessons can only use Hall.
      There are 16 lessons, but there's only space for 15.
        The 5 singles: Assembly (5)
        The 11 doubles: 9A Sport (5) and 9B Sport (6)
        Each would have to fill one of: Mon 2, Mon 4, Mon 7, Tue 2, Tue 4, Tue 7, Wed 2, Wed 4, Wed 7, Thu 2, Thu 4, Thu 7, Fri 2, Fri 4, Fri 7
      That rests on where Assembly #1, Assembly #2, Assembly #3, Assembly #4 and Assembly #5 are pinned.
      """
  })
}

test "singles that can't share a pair leave a class too few places for doubles" with scenarios {
  school = """
    day Mon, Tue, Wed, Thu, Fri; periods 1, 2 | 3, 4 | 5, 6
    room R1, R2; seats 30
    teacher Curie
    teacher Hugo; away Mon 2, Tue 2, Wed 2, Thu 2, Fri 2, Mon 4, Tue 4, Wed 4, Thu 4, Fri 4, Mon 6, Tue 6, Wed 6, Thu 6, Fri 6
    class 10A; students Ada, Ben
    course French; teacher Hugo; students 10A
    course Science; teacher Curie; students 10A
    lessons French; singles 6
    lessons Science; doubles 10
    """

  with_tool(() => {
    expect why_impossible(school) == """
      There's too much for Ada and Ben to attend.
      There are 16 lessons, but there's only space for 15.
        The 6 singles: French (6)
        The 10 doubles: Science (10)
        Each would have to fill one of: Mon 1, Mon 3, Mon 5, Tue 1, Tue 3, Tue 5, Wed 1, Wed 3, Wed 5, Thu 1, Thu 3, Thu 5, Fri 1, Fri 3, Fri 5
      """
  })
}

test "too few of a block's rooms are in together" with scenarios {
  school = """
    day Mon, Tue, Wed, Thu, Fri; periods 1, 2 | 3, 4 | 5, 6
    room Lab 1; seats 30; has lab; away Mon, Tue
    room Lab 2; seats 30; has lab; away Wed, Thu
    room R1, R2, R3, R4; seats 30
    teacher Darwin, Curie
    class 10A; students Ada, Ben
    course Bio; teacher Darwin; students Ada
    course Chem; teacher Curie; students Ben
    lessons Bio, Chem; singles 7; needs lab
    block Sciences; electives Bio, Chem
    """

  with_tool(() => {
    expect why_impossible(school) == """
      Too many singles of the block Sciences can only use Lab 1 and Lab 2.
      There are 14, but each elective has 7 singles and they run together, so there's only space for 13.
        The singles: Bio (7) and Chem (7)
        The starts at which 2 of those rooms are in: 6 (Fri)
      That allows for the times when Lab 1 and Lab 2 are away.
      """
  })
}

test "a shortage of the hall isn't put down to a teacher" with scenarios {
  school = """
    day Mon, Tue; periods 1, 2, 3, 4
    room Hall; seats 200; has stage; away Tue, Mon 2, Mon 3, Mon 4
    room R1; seats 30
    teacher Curie
    class 9A; students Ada
    class 9B; students Ben
    course Drama; teacher Curie; students 9A
    course Dance; teacher Curie; students 9B
    lessons Drama, Dance; singles 1; needs stage
    """

  with_tool(() => {
    expect why_impossible(school) == """
      Too many lessons can only use Hall.
      The lessons need 2 periods, but there's only space for 1.
        The lessons: Drama (1) and Dance (1)
        The periods open to them: Mon 1
      That allows for the times when Hall is away.
      """
  })
}
