import ./fixtures { school_of }

// Lessons 0 and 1 are singles that can use either room, and lesson 2 is a double that needs the
// lab.
fn two_rooms() -> Puzzle {
  Puzzle(school_of("""
    day Mon; periods 1, 2
    room Lab; seats 9; has lab
    room Hall; seats 9
    teacher Curie
    class 7A; students Ada
    course Physics; teacher Curie; students 7A
    lessons Physics; singles 2
    lessons Physics; doubles 1; needs lab
    """))
}

fn RoomPlan.rooms(self) -> List<Size?> { @timetable.map(place => place?.room) }

test "a double clears its room in both periods, and that can be undone" {
  puzzle = two_rooms()
  var plan = RoomPlan(puzzle)
  plan.move(puzzle, 0, Placement { start: 0, room: 0 })
  plan.move(puzzle, 1, Placement { start: 1, room: 0 })
  plan.commit()
  before = copy plan

  expect plan.seat(puzzle, 2, 0)
  expect plan.rooms() == [1, 1, 0]

  plan.undo(puzzle)
  expect plan.timetable == before.timetable and plan.occupants == before.occupants
}

test "when there's no room, nothing moves, and the lessons in the way are named" {
  puzzle = two_rooms()
  var plan = RoomPlan(puzzle)
  expect plan.seat(puzzle, 0, 1) and plan.seat(puzzle, 1, 1)
  expect not plan.seat(puzzle, 2, 0)
  expect plan.rooms() == [1, 0, none] and plan.in_the_way == [1, 0]
}
