fn record_of(line: Str) -> Record { parse(Source { name: "f", text: line })[0] }

fn error_of(line: Str) -> Text {
  record = record_of(line) catch e { return e.message }
  record.allow_only(["seats", "has"]) catch e { return e.message }
  _ = record.names() catch e { return e.message }
  _ = record.number("seats") catch e { return e.message }
  "none"
}

test "a record has a kind, names and fields" {
  record = record_of("  room Lab \t 1 ,Room #2;seats   28; has lab")
  expect record.kind == "room" and record.names() == ["Lab 1", "Room #2"]
  expect record.number("seats") == 28 and record.values("has") == ["lab"]
  expect record.optional_values("away") == [] and record.optional_number("singles") == 0
}

test "a byte-order mark, comments and blank lines are skipped, and lines keep their numbers" {
  found = parse(Source { name: "f", text: "\u{FEFF}# Rooms\r\n\r\nroom A\r\n  # more\nroom B" })
  expect found.map(record => record.place) == ["f:3", "f:5"]
}

test error_of {
  "room A; seats 2"                    => "none"
  "room A;; seats 2"                   => "a field is empty"
  "room A; seats"                      => `"seats" needs a value`
  "room A; seats 2; seats 3"           => `"seats" is given twice`
  "room A; seat 2"                     => `a room line has no "seat" field, only seats, has`
  "room A"                             => `this room line needs the field "seats"`
  "room A,, B; seats 2"                => `a name is missing in "A,, B"`
  "room A; seats -2"                   => `"seats" needs a whole number, and not "-2"`
  "room A; seats 99999999999999999999" => `"seats" needs a whole number, and not "99999999999999999999"`
  "room A\u{1b}[2J; seats 2"           => "the line has a control character"
}

test "a directory refuses a second use of a name, and an unknown one" {
  record = record_of("room A")
  var rooms = Directory.new<Int>("room")
  rooms.add(record, "A", 7)
  expect rooms.find(record, "A") == 7
  expect rooms.add(record, "A", 8) fails InputError {
    message: `there's already a room called "A"`,
    ..,
  }

  expect rooms.find(record, "a") fails InputError { message: `there's no room called "a"`, .. }
}

test "groups find each thing once, however many of its names are given" {
  record = record_of("course A")
  students = Groups("student", [["Ada", "7A"], ["Ben", "7A"], ["Cy", "7B"]])
  expect students.find_all(record, ["Ben", "7A"]) == [1, 0]
  expect students.find_all(record, ["7B", "7C"]) fails InputError {
    message: `there's no student called "7C"`,
    ..,
  }
}
