import ./records { Source }
import ./test_helpers/fixtures { school_of }

// Takes the old times of lessons 1 to 4, of which the last is Hugo's. Returns their likely periods.
fn guesses(times: [Str]) -> Text {
  school = school_of("""
    day Monday, Friday; periods 1, 2
    room R1; seats 1
    teacher Curie
    teacher Hugo; away Monday
    class 7A; students Ada
    course Physics; teacher Curie; students 7A
    course French; teacher Hugo; students 7A
    lessons Physics; singles 3
    lessons French; singles 1
    """)

  var text = ""
  for at, time in times {
    text.add("single {school.lessons[at].label()}; at {time}; in R1\n")
  }

  likely_layout(school, Puzzle(school), earlier.parse(school, Source { name: "week", text }))
    .map(guess => guess.start.map(start => school.periods[start].label()) else "-")
    .join(", ")
}

test guesses {
  ["Fri 2", "Mon 2", "Mon 1", "Fri 1"]          => "Friday 2, Monday 2, Monday 1, Friday 1"
  ["Monday 10", "Monday 9", "Monday 10"]        => "Monday 2, Monday 1, Monday 2, -"
  ["B 1", "B 1", "B 1", "A 1"]                  => "Monday 1, Monday 1, Monday 1, Friday 1"
  ["Monday 1", "Monday 2", "Sun 1", "Friday 1"] => "Monday 1, Monday 2, Friday 2, Friday 1"
  ["Monday 1", "Monday 2", "Friday 2", "Sun 2"] => "Monday 1, Monday 2, Friday 2, Friday 1"
}
