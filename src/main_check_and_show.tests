// Runs `check` and `show` on a simulated machine.
import server/scenarios { CommandResult, run_command, write_file }
import ./main { with_tool }
import ./test_helpers/fixtures { assembly, busy_hall, small_school, small_timetable }

test "check accepts a valid timetable" with scenarios {
  with_tool(() => {
    expect run_command("check school -t good")
      == CommandResult { stdout: "The timetable is valid.\n" }
  })
}

test "check lists every fault of an edited timetable" with scenarios {
  with_tool(() => {
    write_file("edited", small_timetable.replace("Polish #1; at Mon 3", "Polish #1; at Mon 2"))
    stdout = """
      The timetable has 4 faults:
        Physics #1 and Polish #1 are both in Lab at Mon 2.
        Curie and Ada would be in both Physics #1 and Polish #1 at Mon 2.
        The block Languages is split at Mon 2: Polish #1 would start, but no single of French.
        The block Languages is split at Mon 3: French #1 would start, but no single of Polish.

      """

    expect run_command("check school -t edited") == CommandResult { exit_code: 1, stdout }
  })
}

test "show refuses a timetable that has faults" with scenarios {
  with_tool(() => {
    write_file("edited", small_timetable.replace("double", "# double"))
    expect run_command("show school -t edited") == CommandResult {
      exit_code: 1,
      stdout: "The timetable has 1 fault:\n  Physics #1 isn't in the timetable.\n",
    }
  })
}

test "a teacher who misses a double's second half is said to be away then" with scenarios {
  with_tool(() => {
    write_file("changed", small_school.replace("away Tue", "away Mon 2"))
    expect run_command("check changed -t good") == CommandResult {
      exit_code: 1,
      stdout: "The timetable has 1 fault:\n  Curie is away during Physics #1 at Mon 2.\n",
    }
  })
}

test "check says when a lesson's room is away" with scenarios {
  with_tool(() => {
    write_file("hall", busy_hall)
    write_file("week", "single Assembly #1; at Tue 2; in Hall\n")
    stdout = "The timetable has 1 fault:\n  Hall is away during Assembly #1 at Tue 2.\n"
    expect run_command("check hall -t week") == CommandResult { exit_code: 1, stdout }
  })
}

test "a room that's away is listed after a teacher who is, and before its seats" with scenarios {
  school = busy_hall
    .replace("; away Tue, Mon 1", "\nroom Office; seats 1; away Mon 1")
    .replace("Curie\n", "Curie; away Mon\n")

  with_tool(() => {
    write_file("hall", school)
    write_file("week", "single Assembly #1; at Mon 1; in Office\n")
    stdout = """
      The timetable has 3 faults:
        Curie is away during Assembly #1 at Mon 1.
        Office is away during Assembly #1 at Mon 1.
        Assembly #1 needs 2 seats, but Office has 1.

      """

    expect run_command("show hall -t week") == CommandResult { exit_code: 1, stdout }
  })
}

test "broken pins are the first faults, and a lesson that's left out breaks none" with scenarios {
  command = each("check", "show")
  with_tool(() => {
    write_file("school", assembly)
    write_file("week", "single Maths #1; at Mon 1; in Hall\nsingle Assembly #1; at Tue 2; in Gym")
    stdout = """
      The timetable has 3 faults:
        Assembly #1 is pinned at Mon 1, but is at Tue 2.
        Assembly #1 is pinned in Hall, but is in Gym.
        Maths #2 isn't in the timetable.

      """

    expect run_command("{command} school -t week") == CommandResult { exit_code: 1, stdout }
  })
}

const physics_and_maths = """
  day Mon, Tue; periods 1, 2
  room Lab; seats 30; has lab
  room R1; seats 30
  teacher Curie
  class 9A; students Ada
  course Physics, Maths; teacher Curie; students 9A
  lessons Physics; doubles 1; needs lab
  """

test "a double at the end of a day also gets faults for the next morning" with scenarios {
  with_tool(() => {
    write_file("school", "{physics_and_maths}\nlessons Maths; singles 1")
    write_file("week", "double Physics #1; at Mon 2; in R1\nsingle Maths #1; at Tue 1; in R1")
    stdout = """
      The timetable has 4 faults:
        Physics #1 is a double, but a break or the end of the day follows Mon 2.
        Physics #1 needs "lab", which R1 doesn't have.
        Physics #1 and Maths #1 are both in R1 at Tue 1.
        Curie and Ada would be in both Physics #1 and Maths #1 at Tue 1.

      """

    expect run_command("check school -t week") == CommandResult { exit_code: 1, stdout }
  })
}

test "a copy of a file of lessons lines doubles those lessons" with scenarios {
  with_tool(() => {
    write_file("school", physics_and_maths)
    for file in ["maths", "backup"] { write_file(file, "lessons Maths; singles 1") }
    write_file("week", "double Physics #1; at Mon 1; in Lab\nsingle Maths #1; at Tue 1; in R1")
    stdout = "The timetable has 1 fault:\n  Maths #2 isn't in the timetable.\n"
    expect run_command("check school maths backup -t week")
      == CommandResult { exit_code: 1, stdout }
  })
}

const options = """
  day Mon; periods 1, 2 | 3, 4
  day Tue; periods 1, 2
  room R1, R2; seats 30
  teacher Monet, Hugo
  class 9A; students Ada, Ben
  course Art; teacher Monet; students Ada
  course French; teacher Hugo; students Ben
  lessons Art, French; singles 2
  lessons Art, French; doubles 1
  block Options; electives Art, French
  """

const crossed_options = """
  single Art #1; at Mon 1; in R1
  single Art #2; at Mon 3; in R1
  double Art #3; at Tue 1; in R1
  single French #1; at Mon 3; in R2
  single French #2; at Mon 1; in R2
  double French #3; at Tue 1; in R2
  """

test "check and show accept any pairing of a block's lessons" with scenarios {
  with_tool(() => {
    write_file("options", options)
    write_file("week", crossed_options)
    expect run_command("check options -t week")
      == CommandResult { stdout: "The timetable is valid.\n" }

    expect run_command("show options -t week").exit_code == 0
  })
}

test "check and show say where a block is split" with scenarios {
  command = each("check", "show")
  with_tool(() => {
    write_file("options", options)
    write_file("week", crossed_options.replace("French #2; at Mon 1", "French #2; at Mon 4"))
    stdout = """
      The timetable has 2 faults:
        The block Options is split at Mon 1: Art #1 would start, but no single of French.
        The block Options is split at Mon 4: French #2 would start, but no single of Art.

      """

    expect run_command("{command} options -t week") == CommandResult { exit_code: 1, stdout }
  })
}

test "a double doesn't pair with two singles" with scenarios {
  with_tool(() => {
    write_file("options", options)
    write_file(
      "week",
      """
        single Art #1; at Mon 1; in R1
        single Art #2; at Mon 2; in R1
        double Art #3; at Tue 1; in R1
        single French #1; at Tue 1; in R2
        single French #2; at Tue 2; in R2
        double French #3; at Mon 1; in R2
        """,
    )

    expect run_command("check options -t week").stdout == """
      The timetable has 6 faults:
        The block Options is split at Mon 1: Art #1 would start, but no single of French.
        The block Options is split at Mon 1: French #3 would start, but no double of Art.
        The block Options is split at Mon 2: Art #2 would start, but no single of French.
        The block Options is split at Tue 1: French #1 would start, but no single of Art.
        The block Options is split at Tue 1: Art #3 would start, but no double of French.
        The block Options is split at Tue 2: French #2 would start, but no single of Art.

      """
  })
}

fn titles(arguments: Str) -> List<Text> {
  result = run_command("show school -t good {arguments}")
  expect result.exit_code == 0 and result.stderr == ""
  result.stdout.lines()
    .filter(line => ["Teacher", "Room", "Student"].any(kind => line.starts_with(kind)))
    .map(line => "{line}")
}

test "show prints every timetable, or those that are asked for" with scenarios {
  with_tool(() => {
    expect titles("")
      == ["Teacher Curie", "Teacher Hugo", "Room Lab", "Room Hall", "Student Ada", "Student Ben"]

    expect titles("--by room") == ["Room Lab", "Room Hall"]
    expect titles("--name Ben") == ["Student Ben"]
    expect run_command("show school -t good --by room --name Ben")
      == CommandResult { exit_code: 2, stderr: "timetable: there's no room called \"Ben\"\n" }
  })
}

test "show finds a name however it's spaced, as the files do" with scenarios {
  with_tool(() => {
    write_file("school", small_school.replace("Hugo", "Victor  Hugo"))
    name = each("Victor Hugo", "Victor  Hugo", " Victor Hugo ")
    expect titles("--name '{name}'") == ["Teacher Victor Hugo"]
  })
}

test "a student's grid has the course and the room of each lesson" with scenarios {
  with_tool(() => {
    stdout = """
      Student Ada
         Mon      Tue
      1  Physics  -
          Lab
      2  Physics
          Lab

      3  Polish
          Lab

      """

    expect run_command("show school -t good --name Ada") == CommandResult { stdout }
  })
}

test "a room's grid shows when it's away" with scenarios {
  with_tool(() => {
    write_file("hall", busy_hall)
    write_file("week", "single Assembly #1; at Mon 2; in Hall\n")
    stdout = """
      Room Hall
         Mon       Tue
      1  (away)    (away)
      2  Assembly  (away)
          Curie

      """

    expect run_command("show hall -t week --name Hall") == CommandResult { stdout }
  })
}
