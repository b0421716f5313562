import ./test_helpers/fixtures { school_of, small_school, small_timetable }

fn earlier_of(text: Str) -> Earlier { parse(school_of(small_school), Source { name: "t", text }) }

fn error_of(text: Str) -> Text {
  _ = earlier_of(text) catch e { return "{e.place}: {e.message}" }
  "none"
}

test "a line keeps whichever of its period and room still exists" {
  earlier = earlier_of("single French #1; at Sun 1; in Hall\nsingle Polish #1; at Mon 3; in Hut")
  expect earlier.lines == [
    none,
    Line { lesson: "Polish #1", time: "Mon 3", room_name: "Hut", start: 2, room: none },
    Line { lesson: "French #1", time: "Sun 1", room_name: "Hall", start: none, room: 1 },
  ]

  expect earlier.timetable() == [none, none, none]
}

test "a line is dropped unless a lesson has its kind, course and number" {
  earlier = earlier_of("""
    single Polish #2; at Mon 1; in Lab
    single Physics #1; at Mon 1; in Lab
    {small_timetable}
    single Latin #1; at Mon 1; in Lab
    """)

  expect earlier.dropped.map(line => line.lesson) == ["Polish #2", "Physics #1", "Latin #1"]
  expect earlier.lines == earlier_of(small_timetable).lines
}

test error_of {
  ""                                         => "none"
  "room Lab; seats 2"                        => `t:1: a line can't begin with "room", only with single or double`
  "single Polish; at Mon 1; in Lab"          => `t:1: "Polish" needs a number, such as #1`
  "single Latin #1; at Mon 1"                => `t:1: this single line needs the field "in"`
  "single Latin #1; at Mon 1; in Lab; by Cy" => `t:1: a single line has no "by" field, only at, in`
  "single Polish #1; at Mon 1; in Lab # new" => "t:1: a comment needs a line of its own"
  small_timetable + small_timetable          => `t:4: "Physics #1" is listed twice`
  "single Latin #1; at A; in B\n".repeat(2)  => `t:2: "Latin #1" is listed twice`
}
