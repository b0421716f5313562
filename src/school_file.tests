import random
import ./test_helpers/drawn { draw, draw_with_rooms_away }

const base = """
  day Mon, Tue; periods 1, 2 | 3
  room Lab; seats 20; has lab, gas
  teacher Curie; away Tue, Mon 2
  teacher Hugo
  class 7A; students Ada, Ben
  course Physics; teacher Curie; students 7A, Ada
  lessons Physics; singles 1
  """

fn with_lines(text: Str) -> School {
  parse([Source { name: "more", text }, Source { name: "base", text: base }])
}

fn error_of(text: Str) -> Text {
  _ = with_lines(text) catch e { return "{e.place}: {e.message}" }
  "none"
}

test "reads the week, the rooms and the people" {
  school = with_lines("")
  expect school.periods.map(period => "{period.label()}/{period.session}").join(" ")
    == "Mon 1/0 Mon 2/0 Mon 3/1 Tue 1/0 Tue 2/0 Tue 3/1"
  expect school.rooms == [Room { name: "Lab", seats: 20, features: ["lab", "gas"] }]
  expect school.people == [
    Person { name: "Curie", role: :teacher, away: [3, 4, 5, 1] },
    Person { name: "Hugo", role: :teacher },
    Person { name: "Ada", role: :student, class: "7A" },
    Person { name: "Ben", role: :student, class: "7A" },
  ]

  // Ada is named both by herself and by her class, and takes one seat.
  expect school.lessons == [Lesson { course: "Physics", number: 1, length: 1, people: [0, 2, 3] }]
}

test "every room on a line is away in its days and periods, which may overlap or repeat" {
  school = with_lines("room R1, R2; seats 9; away Tue 2, Tue, Mon 1, Mon 1")
  expect school.rooms.map(room => room.away.sorted()) == [[0, 3, 4, 5], [0, 3, 4, 5], []]
}

test "a block has its electives' lessons, which keep their numbers and their needs" {
  school = with_lines("""
    block Options; electives Art, Drama
    lessons Art; singles 2; doubles 1
    lessons Drama; doubles 1; needs stage; seats 40
    lessons Drama; singles 2
    course Art; teacher Curie; students Ada
    course Drama; teacher Hugo, Curie; students Ben
    """)

  expect school.lessons.map(lesson => (lesson.label(), lesson.length, lesson.block is not none))
    == [
      ("Art #1", 1, true),
      ("Art #2", 1, true),
      ("Art #3", 2, true),
      ("Drama #1", 2, true),
      ("Drama #2", 1, true),
      ("Drama #3", 1, true),
      ("Physics #1", 1, false),
    ]

  drama = school.lessons[3]
  expect drama.needs == ["stage"] and drama.seats == 40 and drama.people == [1, 0, 3]
  expect drama.block == "Options" and school.lessons[4].needs == []
}

test error_of {
  "pupil Cy"                                         => `more:1: a line can't begin with "pupil", only with day, room, teacher, class, course, lessons, block, pin`
  "day Mon; periods 4"                               => `base:1: there's already a day or period called "Mon"`
  "day Wed; periods 1 | 1"                           => `more:1: there's already a day or period called "Wed 1"`
  "day Wed; periods 1 |"                             => `more:1: a name is missing in ""`
  "room Lab; seats 1"                                => `base:2: there's already a room called "Lab"`
  "teacher Bohr; away Mon 4"                         => `more:1: there's no day or period called "Mon 4"`
  "room Hall; seats 9; away Sun, Mon 1"              => `more:1: there's no day or period called "Sun"`
  "room Hall; seats 9; away Mon 4"                   => `more:1: there's no day or period called "Mon 4"`
  "room Hall; seats 9; away"                         => `more:1: "away" needs a value`
  "class 7B; students Ada"                           => `base:5: there's already a class or student called "Ada"`
  "class 7B, 7C; students Cy"                        => "more:1: a class line takes just one name"
  "course Art; teacher Ada; students Ben"            => `more:1: there's no teacher called "Ada"`
  "course Art; teacher Hugo; students ada"           => `more:1: there's no class or student called "ada"`
  "course Art; teacher Hugo; students Ada"           => `more:1: the course "Art" has no lessons line`
  "teacher Hugo"                                     => `base:4: there's already a teacher called "Hugo"`
  "class Ada; students Cy"                           => `base:5: there's already a class or student called "Ada"`
  "course Physics; teacher Hugo; students Ada"       => `base:6: there's already a course called "Physics"`
  "block A; electives Physics\nblock A; electives Physics" => `more:2: there's already a block called "A"`
  "block A; electives Art"                           => `more:1: there's no course called "Art"`
  "lessons Art; singles 1"                           => `more:1: there's no course called "Art"`
  "lessons Physics, Physics; singles 1"              => `more:1: "Physics" is named twice`
  "lessons Physics; needs lab"                       => "more:1: a lessons line needs from 1 to 1000 singles or doubles"
  "lessons Physics; singles 1001"                    => "more:1: a lessons line needs from 1 to 1000 singles or doubles"
  "block A; electives Physics\nblock B; electives Physics" => `more:2: "Physics" is already in the block "A"`
  "pin Physics #1"                                   => `more:1: a pin line needs "at", "in" or both`
  "pin Physics #2; in Lab"                           => `more:1: there's no lesson called "Physics #2"`
  "pin Physics; in Lab"                              => `more:1: there's no lesson called "Physics"`
  "pin Physics #1; at Mon"                           => `more:1: there's no period called "Mon"`
  "pin Physics #1; in Gym"                           => `more:1: there's no room called "Gym"`
  "pin Physics #1; on Mon 1"                         => `more:1: a pin line has no "on" field, only at, in`
  "pin Physics #1; at Mon 1\npin Physics #1; in Lab" => `more:2: "Physics #1" is already pinned`
}

test error_of {
  "room Hall, has stage; seats 9"                  => `more:1: "has stage" needs a semicolon before it, and not a comma`
  "room Hall; seats 9,away  Mon"                   => `more:1: "away Mon" needs a semicolon before it, and not a comma`
  "lessons Physics, singles 2"                     => `more:1: "singles 2" needs a semicolon before it, and not a comma`
  "lessons Physics; singles 1, doubles 1"          => `more:1: "doubles 1" needs a semicolon before it, and not a comma`
  "lessons Physics; singles 1, needs lab"          => `more:1: "needs lab" needs a semicolon before it, and not a comma`
  "lessons Physics; singles 1; needs lab, seats 9" => `more:1: "seats 9" needs a semicolon before it, and not a comma`
  "room Hall; seats 9; has away kit, away , has"   => "none"
  "room Hall; seats 9; has stage, seats in rows"   => "none"
  "teacher away coach, has been"                   => "none"
  "class 7B; students Cy, away fan"                => "none"
}

test "a pin binds just its own lesson, to a period, a room or both" {
  school = with_lines("""
    pin Physics #4; in Lab; at Tue 1
    pin Physics #1; at Mon 3
    pin Physics #2; in Lab
    lessons Physics; singles 3
    """)

  expect school.pins == [Pin { start: 2 }, Pin { room: 0 }, Pin {}, Pin { start: 3, room: 0 }]
}

test "a block's electives need matching lessons" {
  text = """
    course Art; teacher Hugo; students Ada
    lessons Art; doubles 1
    block A; electives Art, Physics
    """

  expect error_of(text)
    == `more:3: "Art" and "Physics" need the same singles and doubles to run together`
}

test "files with no course are refused" {
  expect parse([Source { name: "empty", text: "" }]) fails InputError { place: "empty", .. }
}

test "a damaged file is read or refused, and never causes a panic" (position: u16, byte: u8) {
  var damaged = copy "{base}\nblock A; electives Physics".bytes
  damaged[Int(position) % damaged.size] = byte
  school = parse([Source { name: "f", text: damaged.utf8_lossy() }]) catch e {
    expect e.place.starts_with("f")
    return
  }

  expect school.lessons.size > 0
}

test "however a line ends, the next one is read as its own or the file is refused" (seed: u64) {
  var rng = random.new(seed)
  drawn = draw(edit rng, :tight)
  var lines = drawn.files.flat_map(file => file.text.lines().map(line => "{line}"))
  lines.insert(rng.below(lines.size), "# A comment")
  at = rng.between(1, lines.size - 1)

  // These are all the line breaks that Unicode has.
  for ending in ["\n", "\r\n", "\r", "\u{B}", "\u{C}", "\u{85}", "\u{2028}", "\u{2029}"] {
    text = lines[..at].join("\n") + ending + lines[at..].join("\n")
    school = parse([Source { name: "f", text }]) catch e {
      expect not ending.ends_with("\n") and e.place == "f:{at}"
      continue
    }

    expect school == drawn.parsed()
  }
}

test "a note after any field of any line is refused, and one on its own line isn't" (seed: u64) {
  set_time_limit(120s)
  var rng = random.new(seed)
  drawn = draw(edit rng, :tight)
  lines = drawn.files.flat_map(file => file.text.lines().map(line => "{line}"))
  at = rng.below(lines.size)
  fields = lines[at].split(';').map(field => "{field}")
  for note in [" # new", "\t#new", "  #", " ##2", " # 2", " #-2", " # a; b, c", "; # new"] {
    var noted = copy lines
    for field in 0..fields.size {
      var changed = copy fields
      changed[field].add(note)
      noted[at] = changed.join(";")
      expect parse([Source { name: "f", text: noted.join("\n") }]) fails InputError {
        place: "f:{at + 1}",
        message: "a comment needs a line of its own",
      }
    }

    noted[at] = "{note.trim_prefix(";")}{note}\n{lines[at]}"
    expect parse([Source { name: "f", text: noted.join("\n") }]) == drawn.parsed()
  }
}

test "a comma in place of any semicolon is refused, whatever the order of the fields" (seed: u64) {
  set_time_limit(120s)
  var rng = random.new(seed)
  drawn = draw_with_rooms_away(edit rng)
  lines = drawn.files.flat_map(file => file.text.lines().map(line => "{line}"))
  for at, line in lines {
    var fields = line.split(';').map(field => "{field.trim()}"), slipped = copy lines
    rng.shuffle(edit fields[1..])
    for field in 1..fields.size {
      comma = [",", ", ", " ,\t"][rng.below(3)]
      slipped[at] = fields[..field].join("; ") + comma + fields[field..].join("; ")
      expect parse([Source { name: "f", text: slipped.join("\n") }]) fails InputError {
        place: "f:{at + 1}",
        ..,
      }
    }
  }
}
