import ./test_helpers/fixtures { school_of, small_school }

test "a block is one meeting, which can only start when all of its lessons can" {
  puzzle = Puzzle(school_of(small_school))
  expect puzzle.meetings == [
    Meeting { leader: 0, lessons: [0], length: 2, rivals: [1] },
    Meeting { leader: 1, lessons: [1, 2], length: 1, rivals: [0] },
  ]

  expect puzzle.meeting_of == [0, 1, 1]
  expect puzzle.starts.meeting_ignoring_pins == [[0], [0, 1, 2]]
}

test "people with the same meetings are one group, even if they pick different electives" {
  expect Puzzle(school_of(small_school)).groups
    == [Group { people: [0, 2, 3], meetings: [0, 1] }, Group { people: [1], meetings: [1] }]
}

test "a lesson that can use any room tries the lab last" {
  expect Puzzle(school_of(small_school)).rooms_for == [[0], [1, 0], [1]]
}

test "a block's singles and doubles meet apart, and each is led by its most varied elective" {
  puzzle = Puzzle(school_of("""
    {small_school}
    lessons Polish, French; doubles 1
    lessons Polish; singles 1
    lessons French; singles 1; needs lab
    """))

  expect puzzle.blocks == [[1, 3], [2]]
  expect puzzle.meetings.map(meeting => meeting.lessons) == [[0], [1, 2], [3, 4], [5, 6]]
  expect puzzle.meetings.map(meeting => meeting.leader) == [0, 2, 3, 6]
  expect puzzle.swaps_for == [[], [], [2, 6], [], [], [], [2, 6]]
}
