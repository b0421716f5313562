import ./fixtures { school_of, small_school }

test "a block is one meeting, which can only start when all of its lessons can" {
  puzzle = Puzzle(school_of(small_school))
  expect puzzle.meetings == [
    Meeting { leader: 0, lessons: [0], length: 2, starts: [0], rivals: [1] },
    Meeting { leader: 1, lessons: [1, 2], length: 1, starts: [0, 1, 2], rivals: [0] },
  ]

  expect puzzle.meeting_of == [0, 1, 1]
}

test "people with the same meetings are one group, even if they pick different electives" {
  expect Puzzle(school_of(small_school)).groups
    == [Group { people: [0, 2, 3], meetings: [0, 1] }, Group { people: [1], meetings: [1] }]
}

test "a lesson that can use any room tries the lab last" {
  expect Puzzle(school_of(small_school)).rooms_for == [[0], [1, 0], [1]]
}
