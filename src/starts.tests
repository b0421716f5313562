import ./puzzle { Puzzle }
import ./test_helpers/fixtures { school_of }

test "each answer allows for just the rooms and pins that it says" {
  // Art (0) and Music (1) are one meeting. Art is pinned to a room, and Music to a period.
  school = school_of("""
    day Mon; periods 1, 2, 3, 4, 5
    room Studio; seats 1; away Mon 2, Mon 3
    room Hall; seats 1; away Mon 2
    room Hut; seats 1
    teacher Monet
    teacher Bach; away Mon 1
    class 7A; students Ada, Ben
    course Art; teacher Monet; students Ada
    course Music; teacher Bach; students Ben
    lessons Art, Music; singles 1
    block Options; electives Art, Music
    pin Art #1; in Studio
    pin Music #1; at Mon 5
    """)

  expect starts_ignoring_rooms_and_pins(school, 0) == [1, 2, 3, 4]
  expect Puzzle(school).starts == Starts {
    meeting_ignoring_pins: [[2, 3, 4]],
    meeting_keeping_pins: [[4]],
    lesson_ignoring_pin: [[2, 3, 4], [2, 3, 4]],
    lesson_keeping_pin: [[3, 4], [4]],
  }
}
