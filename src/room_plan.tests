import ./test_helpers/fixtures { school_of, three_sciences }

// Lessons 0 and 1 are singles that can use either room, and lesson 2 is a double that needs the
// lab.
fn two_rooms() -> Puzzle {
  Puzzle(school_of("""
    day Mon; periods 1, 2
    room Lab; seats 9; has lab
    room Hall; seats 9
    teacher Curie
    class 7A; students Ada
    course Physics; teacher Curie; students 7A
    lessons Physics; singles 2
    lessons Physics; doubles 1; needs lab
    """))
}

fn RoomPlan.rooms(self) -> List<Size?> { @timetable().map(place => place?.room) }

test "a double clears its room in both periods, and that can be undone" {
  puzzle = two_rooms()
  var plan = RoomPlan(puzzle)
  plan.move(puzzle, 0, Placement { start: 0, room: 0 })
  plan.move(puzzle, 1, Placement { start: 1, room: 0 })
  plan.commit()
  before = copy plan

  expect plan.seat(puzzle, 2, 0)
  expect plan.rooms() == [1, 1, 0]

  plan.undo(puzzle)
  expect plan.timetable() == before.timetable() and plan.occupants == before.occupants
}

test "when there's no room, nothing moves, and the lessons in the way are named" {
  puzzle = two_rooms()
  var plan = RoomPlan(puzzle)
  expect plan.seat(puzzle, 0, 1) and plan.seat(puzzle, 1, 1)
  expect not plan.seat(puzzle, 2, 0)
  expect plan.rooms() == [1, 0, none] and plan.in_the_way == [1, 0]
}

// In three_sciences, one meeting has lessons 0 to 2, which need the lab, and the other has 3 to 5.
test "a lesson that has no room gives its place to one that's waiting, and that can be undone" {
  puzzle = Puzzle(school_of(three_sciences))
  var plan = RoomPlan(puzzle)
  expect plan.seat(puzzle, 0, 0) and plan.seat(puzzle, 1, 0)
  expect plan.timetable().count(place => place is not none) == 2
  expect plan.rooms()[..3].filter(room => room is not none) == [0]

  plan.undo(puzzle)
  expect plan.taught == [0, 1, 2, 3, 4, 5]
}

test "a lesson that has a room isn't swapped, but is named as being in the way" {
  puzzle = Puzzle(school_of(three_sciences))
  var plan = RoomPlan(puzzle)
  expect plan.seat(puzzle, 3, 1) and plan.seat(puzzle, 4, 1) and plan.seat(puzzle, 0, 0)
  expect not plan.seat(puzzle, 1, 0)
  expect plan.in_the_way == [0, 3, 4] and plan.taught == [0, 1, 2, 3, 4, 5]
}
