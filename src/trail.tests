import ./crowd { Share }
import ./test_helpers/fixtures { school_of, small_school }

// Meeting 0 is Physics, a double at 0 that needs the lab. Meeting 1 is lessons 1 and 2, at 0 to 2.
test "choices close starts and rooms, and taking them back opens those again" {
  puzzle = Puzzle(school_of(small_school))
  var trail = Trail(puzzle)
  trail.push(puzzle, Choice { lesson: 0, start: 0 })
  expect trail.open_starts(puzzle, 1) == [2] and trail.open_count[1] == 1
  expect trail.closer_of(puzzle, Choice { lesson: 1, start: 1 }) == 0

  trail.push(puzzle, Choice { lesson: 0, start: 0, room: 0 })
  expect trail.closer_of(puzzle, Choice { lesson: 1, start: 1, room: 0 }) == 1
  expect trail.closer_of(puzzle, Choice { lesson: 1, start: 1, room: 1 }) is none

  trail.pop(puzzle)
  trail.pop(puzzle)
  expect trail == Trail(puzzle)
}

test "a crowd is blamed only on the choices that keep its lessons from going elsewhere" {
  puzzle = Puzzle(school_of(small_school))
  var trail = Trail(puzzle)
  trail.push(puzzle, Choice { lesson: 0, start: 0 })
  shares = [Share { lesson: 1, periods: 1 }]
  expect trail.causes_of(puzzle, Crowd { shares, periods: [2], rooms: none }).keys() == [0]
  expect trail.causes_of(puzzle, Crowd { shares, periods: [0, 1, 2], rooms: none }).is_empty()
}
