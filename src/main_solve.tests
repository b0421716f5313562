// Runs `solve` on a simulated machine. The reasons that it gives are in explanation.tests.
import file_details
import server/scenarios {
  CommandResult, check_all_or_nothing, main_host, read_file, run_command, write_file,
}
import ./main { solved_lines, with_tool }
import ./test_helpers/fixtures { busy_hall, heading, small_school, small_timetable, three_sciences }

test "solve prints a timetable, or saves one that passes the check" with scenarios {
  with_tool(() => {
    printed = run_command("solve school")
    expect printed.exit_code == 0 and printed.stdout.ends_with(small_timetable)
    expect printed.stderr.starts_with("Solved: placed 3 lessons in ")

    expect run_command("solve school -o saved") == CommandResult { stderr: printed.stderr }
    expect read_file("saved") == printed.stdout
    expect run_command("check school -t saved").exit_code == 0
  })
}

test "when the budget runs out, the question is open and the old file is kept" with scenarios {
  with_tool(() => {
    advice = "A timetable may or may not exist. Try a larger budget or another --seed.\n"
    expect run_command("solve school -o good --steps 1") == CommandResult {
      exit_code: 3,
      stderr: "Still open: the budget ran out after 1 step.\n{advice}",
    }

    expect run_command("solve school -o good {each("--time 0s", "--steps 0")}") == CommandResult {
      exit_code: 3,
      stderr: "Still open: the budget ran out after 0 steps.\n{advice}",
    }

    expect read_file("good") == small_timetable
  })
}

test "an impossible school exits with 1, says why and keeps the old file" with scenarios {
  with_tool(() => {
    write_file("more", "lessons Physics; singles 1; seats 50")
    stderr = """
      Impossible: no timetable exists.
      Physics #2 needs a room with 50 seats, and there's none.

      """

    expect run_command("solve school more -o good") == CommandResult { exit_code: 1, stderr }
    expect read_file("good") == small_timetable
  })
}

test "solve never overwrites its input, and says when it can't save" with scenarios {
  with_tool(() => {
    expect run_command("solve school -o ./school")
      == CommandResult { exit_code: 2, stderr: "timetable: --out is one of the school's files\n" }

    expect read_file("school") == small_school
    expect run_command("solve school -o no/folder").exit_code == 4
  })
}

test "a missing folder for --out is reported in place of a verdict" with scenarios {
  with_tool(() => {
    write_file("sciences", three_sciences)
    expect run_command("solve sciences --time 8s --out missing/week.txt") == CommandResult {
      exit_code: 4,
      stderr: "timetable: --out can't be written: \"missing/week.txt\": no such file or folder\n",
    }
  })
}

test "solve stops before searching exactly when --out has no place for a file" with scenarios {
  (arguments, verdict) =
    each(("school", 0), ("sciences", 1), ("broken", 2), ("school --time 0s", 3))
  folder = each("", "./", "folder/", "link/", "missing/", "good/", "folder/missing/", "missing/../")
  name = each("week", "folder", "link", "week/", ".")
  out = "{folder}{name}"
  has_place = ["", "./", "folder/", "link/"].has(folder) and name == "week"
  with_tool(() => {
    write_file("sciences", three_sciences)
    write_file("broken", "pupil Cy")
    for file in ["folder/folder/notes", "folder/link/notes"] { write_file(file, "") }
    main_host().edit_disk(disk => with Fs, Disk, FileInfo, FileControl = edit disk {
      file_details.make_symlink("folder", "link")
    })

    result = run_command("solve {arguments} -o {out}")
    expect result.exit_code == if has_place or verdict == 2 { verdict } else { 4 }
    expect result.stderr.starts_with("timetable: --out can't") == (result.exit_code == 4)
    if has_place {
      saved = run_command("check school -t {out}")
      expect if verdict == 0 { saved.exit_code == 0 } else { saved.stderr.contains("no such file") }
    }
  })
}

test "whatever fails, the saved timetable is the old one or the new one" with scenarios {
  with_tool(() => check_all_or_nothing("solve school -o good"))
}

const two_sciences = """
  day Mon; periods 1, 2
  room Lab; seats 30; has lab
  room Hall; seats 30
  teacher Darwin, Curie
  class 10A; students Ada, Ben
  course Bio; teacher Darwin; students Ada
  course Chem; teacher Curie; students Ben
  lessons Bio, Chem; singles 1; needs lab
  lessons Bio, Chem; singles 1
  block Sciences; electives Bio, Chem
  """

const six_sets = """
  day Mon, Tue, Wed, Thu, Fri; periods 1, 2 | 3, 4 | 5, 6
  room Lab 1, Lab 2; seats 30; has lab
  room R1, R2, R3, R4; seats 30
  teacher T1, T2, T3, T4, T5, T6
  class 10A; students S1, S2, S3, S4, S5, S6
  course Set 1; teacher T1; students S1
  course Set 2; teacher T2; students S2
  course Set 3; teacher T3; students S3
  course Set 4; teacher T4; students S4
  course Set 5; teacher T5; students S5
  course Set 6; teacher T6; students S6
  lessons Set 1, Set 2, Set 3, Set 4, Set 5, Set 6; singles 2; doubles 1; needs lab
  lessons Set 1, Set 2, Set 3, Set 4, Set 5, Set 6; singles 4; doubles 2
  block Science; electives Set 1, Set 2, Set 3, Set 4, Set 5, Set 6
  """

test "a block's electives take turns in the labs" with scenarios {
  text = each(two_sciences, six_sets)
  with_tool(() => {
    write_file("school", text)
    expect run_command("solve school --steps 1000 --out week").exit_code == 0
    expect run_command("check school -t week")
      == CommandResult { stdout: "The timetable is valid.\n" }
  })
}

test "a pin binds just its own lesson, and its block is paired to suit" with scenarios {
  with_tool(() => {
    write_file("school", "{two_sciences}\npin {each("Bio #1", "Chem #2")}; at Mon 2")
    expect run_command("solve school --time 5s").stdout == heading + """
      single Bio #1; at Mon 2; in Lab
      single Chem #1; at Mon 1; in Lab
      single Bio #2; at Mon 1; in Hall
      single Chem #2; at Mon 2; in Hall

      """
  })
}

test "a school whose pins can't all be kept is impossible, and they're named" with scenarios {
  with_tool(() => {
    write_file("school", "{two_sciences}\npin Bio #1; at Mon 2\npin Chem #2; at Mon 1")
    result = run_command("solve school --time 5s")
    expect result.exit_code == 1 and result.stdout == ""
    expect result.stderr.ends_with("\nThat rests on where Bio #1 and Chem #2 are pinned.\n")
  })
}

test "solve uses a room only while it isn't away" with scenarios {
  school = """
    day Mon; periods 1, 2
    day Tue; periods 1, 2
    room R1, R2; seats 30; away Mon, Mon 1
    room Hut; seats 30; away Mon, Tue
    room R3; seats 30; away Mon 2
    teacher Hugo; away Tue
    class 9A; students Ada, Ben
    course French; teacher Hugo; students 9A
    lessons French; singles 1
    """

  with_tool(() => {
    expect solved_lines(busy_hall) == "single Assembly #1; at Mon 2; in Hall\n"
    expect solved_lines(school) == "single French #1; at Mon 1; in R3\n"
  })
}
