// Runs the real main on a simulated machine. These tests are about reading the school's files and
// writing output, which all the commands do. Each command's own are in the files named
// main_*.tests.
import file_details
import server/scenarios { CommandResult, main_host, run_command, start_command, write_file }
import ./test_helpers/fixtures { assembly, busy_hall, small_school, small_timetable }

pub fn with_tool(scene: fn()) {
  files = [("school", small_school), ("good", small_timetable)]
  scenarios.run(main, autostart: false, files: files.map(x => (x.0, x.1.bytes)), scene)
}

// Returns the timetable's lines, without the comment above them.
pub fn solved_lines(school: Str) -> Text {
  write_file("school", school)
  result = run_command("solve school")
  expect result.exit_code == 0
  result.stdout.cut('\n').1 else ""
}

test "output that nobody reads exits with 4" with scenarios {
  with_tool(() => {
    process = start_command("check school -t good")
    process.close_output()
    expect process.wait_for_exit(1m) == 4
  })
}

test "a file that can't be read or understood exits with 2" with scenarios {
  with_tool(() => {
    expect run_command("check school -t lost")
      == CommandResult { exit_code: 2, stderr: "timetable: \"lost\": no such file or folder\n" }

    write_file("more", "\nteacher Bohr; away Sun")
    expect run_command("check school more -t good") == CommandResult {
      exit_code: 2,
      stderr: "timetable: more:2: there's no day or period called \"Sun\"\n",
    }

    expect run_command("check -t good").exit_code == 2
  })
}

test "a file whose lines end in CR isn't taken for one long comment" with scenarios {
  with_tool(() => {
    write_file("more", "# Another lesson\rlessons Physics; singles 1\r")
    expect run_command("check school more -t good") == CommandResult {
      exit_code: 2,
      stderr: "timetable: more:1: the line has a line break in it that isn't LF or CR LF\n",
    }
  })
}

test "a note at the end of a line isn't read as part of a name" with scenarios {
  with_tool(() => {
    text = """
      day Mon; periods 1
      teacher Curie
      class 9A; students Ada
      course C# Club; teacher Curie; students 9A
      room Lab #2; seats 30; has gas # refitted
      lessons C# Club; singles 1; needs gas
      """

    write_file("school", text)
    expect run_command("solve school") == CommandResult {
      exit_code: 2,
      stderr: "timetable: school:5: a comment needs a line of its own\n",
    }

    write_file("school", text.replace(" # refitted", "\n  # refitted # twice"))
    expect run_command("solve school -o saved").exit_code == 0
    expect run_command("check school -t saved").exit_code == 0
  })
}

test "a file that's named twice doesn't have its lessons counted twice" with scenarios {
  with_tool(() => {
    write_file("more", "lessons Physics; singles 1")
    expect run_command("solve school more more")
      == CommandResult { exit_code: 2, stderr: "timetable: more: this file is given twice\n" }
  })
}

test "each command refuses one file under any two names, and reads a copy of it" with scenarios {
  command = each("solve", "check -t good", "show -t good")
  name = each("more", "./more", "link", "copy")
  files = each("school more {name}", "{name} school more")
  with_tool(() => {
    for file in ["more", "copy"] { write_file(file, "lessons Polish, French; singles 1") }
    main_host().edit_disk(disk => with Fs, Disk, FileInfo, FileControl = edit disk {
      file_details.make_symlink("more", "link")
    })

    result = run_command("{command} {files}")
    expect result.exit_code == if name == "copy" { 1 } else { 2 }
    expect result.stderr.ends_with("given twice\n") == (name != "copy")
  })
}

test "a second pin for a lesson is a mistake, even in another file" with scenarios {
  with_tool(() => {
    write_file("school", assembly)
    write_file("pins", "pin Maths #1; at Tue 1\npin Maths #2; at Tue 2")
    expect run_command("solve school pins") == CommandResult {
      exit_code: 2,
      stderr: "timetable: pins:2: \"Maths #2\" is already pinned\n",
    }
  })
}

test "a room can't be away on a day that the week doesn't have" with scenarios {
  with_tool(() => {
    write_file("hall", busy_hall.replace("away Tue", "away Sun"))
    stderr = "timetable: hall:3: there's no day or period called \"Sun\"\n"
    expect run_command("solve hall") == CommandResult { exit_code: 2, stderr }
  })
}

const drama = """
  day Mon, Tue; periods 1, 2
  room Hall; seats 200; has stage
  teacher Curie
  class 9A; students Ada
  course Drama; teacher Curie; students 9A
  lessons Drama; singles 1; needs stage
  """

test "a comma in place of a semicolon doesn't lose time away" with scenarios {
  (was, now, line) = each(
    ("has stage", "has stage, away Mon, Tue 1", 2),
    ("teacher Curie\n", "teacher Curie, away Mon\n", 3),
  )

  with_tool(() => {
    write_file("school", drama.replace(was, now))
    stderr = "timetable: school:{line}: \"away Mon\" needs a semicolon before it, and not a comma\n"
    expect run_command("solve school") == CommandResult { exit_code: 2, stderr }
  })
}

test "a name may look like a field, if it doesn't begin with just that word" with scenarios {
  school = drama
    .replace("has stage", "has stage, hassocks; away Mon")
    .replace("teacher Curie\n", "teacher Curie, Away Coach; away Tue 1\n")
    .replace("Curie; students", "Curie, Away Coach; students")

  with_tool(() => {
    expect solved_lines(school) == "single Drama #1; at Tue 2; in Hall\n"
  })
}
