import ./test_helpers/fixtures { school_of, three_sciences }

// Takes each lesson with its start. Lessons 0 to 2 need the lab (0), and 3 to 5 don't.
fn is_too_large(starts: [(Size, Size)], rooms: [Size]) -> Bool {
  choices = starts.map(((lesson, start)) => Choice { lesson, start, or_twin: true })
  Jam { choices, period: 1, rooms }.is_too_large(Facts(school_of(three_sciences)))
}

test is_too_large {
  [(0, 1), (1, 1)], [0]    => true
  [(0, 1), (1, 1)], [0, 1] => false
  [(0, 1), (1, 0)], [0]    => false
  [(0, 1), (4, 1)], [0]    => false
  [(0, 1), (0, 1)], [0]    => false
}
