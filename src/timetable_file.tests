import ./test_helpers/fixtures { school_of, small_school, small_timetable }

fn error_of(text: Str) -> Text {
  _ = parse(school_of(small_school), Source { name: "t", text }) catch e { return e.message }
  "none"
}

test "writes a line for each lesson" {
  timetable = [(0, 0), (2, 0), (2, 1)].map(((start, room)) => some(Placement {
    start: Size(start),
    room: Size(room),
  }))

  expect format(school_of(small_school), timetable) == heading + small_timetable
}

test "what's written reads back, valid or not" (places: [(u8, u8)?; 3]) {
  school = school_of(small_school)
  timetable = places.map(place => place.map(((start, room)) => Placement {
    start: start % 4,
    room: room % 2,
  }))

  expect parse(school, Source { name: "t", text: format(school, timetable) }) == timetable
}

test "what's written reads back, wherever the school's names have a #" {
  name = each("#2", "Lab #2", "C#", "C# Club", "#new", "# new")
  school = school_of("""
    day Mon,{name}; periods A,{name}
    room Hall,{name}; seats 1
    teacher Hugo
    class 7A; students Ada
    course Art,{name}; teacher Hugo; students Ada
    lessons Art,{name}; singles 1
    """)

  timetable = [some(Placement { start: 1, room: 0 }), some(Placement { start: 3, room: 1 })]
  expect parse(school, Source { name: "t", text: format(school, timetable) }) == timetable
}

test error_of {
  "room Lab; seats 2"                         => `a line can't begin with "room", only with single or double`
  "single Polish #2; at Mon 1; in Lab"        => `there's no lesson called "Polish #2"`
  "single Physics #1; at Mon 1; in Lab"       => `"Physics #1" is a double`
  "double Physics #1; at Mon; in Lab"         => `there's no period called "Mon"`
  "double Physics #1; at Mon 1; in Lab, Hall" => `there's no room called "Lab, Hall"`
  "double Physics #1; at Mon 1"               => `this double line needs the field "in"`
  "double Physics #1; at Mon 1; in Lab # new" => "a comment needs a line of its own"
  small_timetable + small_timetable           => `"Physics #1" is listed twice`
}
