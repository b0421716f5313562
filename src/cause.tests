import ./test_helpers/fixtures { school_of, small_school }

// In small_school, Curie (0) teaches Physics (0) and Polish (1), and Hugo (1) teaches French (2).
fn is_confirmed_with(old_text: Str, new_text: Str, cause: Cause) -> Bool {
  cause.is_confirmed(Refutation(school_of(small_school.replace(old_text, new_text))))
}

fn crowd_of(shares: [(Size, u8)], periods: [Size], rooms: List<Size>? = none) -> Crowd {
  Crowd {
    shares: shares.map(((lesson, share)) => Share { lesson, periods: share }),
    periods,
    rooms,
  }
}

test "a cause has to name the lessons that can't be held" {
  expect is_confirmed_with("needs lab", "needs kiln", :no_room(0))
  expect not is_confirmed_with("needs lab", "needs kiln", :no_room(1))

  expect is_confirmed_with("Hugo\n", "Hugo; away Mon\n", :no_time([1, 2]))
  expect not is_confirmed_with("Hugo\n", "Hugo; away Mon\n", :no_time([2]))
  expect not is_confirmed_with("Hugo\n", "Hugo; away Mon\n", :no_time([0]))

  expect is_confirmed_with("students Ben", "students 7A", :double_booked(1, 2))
  expect not is_confirmed_with("students Ben", "students 7A", :double_booked(0, 1))
}

fn overloads(people: List<Size>, crowd: Crowd) -> Bool {
  is_confirmed_with("away Tue", "away Tue, Mon 3", :people_overloaded(people, crowd))
}

test "an overload has to have the right people, lessons and periods" {
  expect overloads([0, 2, 3], crowd_of([(0, 2), (1, 1)], [0, 1]))
  expect not overloads([0, 1], crowd_of([(0, 2), (1, 1)], [0, 1]))
  expect not overloads([0], crowd_of([(0, 2), (1, 1), (2, 1)], [0, 1]))
  expect not overloads([0], crowd_of([(0, 2), (1, 2)], [0, 1]))
  expect not overloads([0], crowd_of([(0, 2), (1, 1)], [1, 2]))
}

test "a block that lacks rooms has to name the rooms that it can use" {
  room = each(0..2)
  cause = Cause.too_few_turns(Turns { lessons: [1, 2], rooms: [room] })
  expect is_confirmed_with("Polish; singles 1", "Polish; singles 1; seats 3", cause) == (room == 1)
}

test "rooms that are overloaded have to suit the lessons" {
  rooms: List<Size> = each([0], [0, 1])
  cause = Cause.rooms_overloaded(crowd_of([(0, 2), (1, 2), (2, 2)], [0, 1], rooms))
  expect is_confirmed_with("Physics; doubles 1", "Physics; doubles 3", cause) == (rooms == [0])
}

test "lessons are only called exhausted after an argument about them" {
  expect not is_confirmed_with("needs lab", "needs kiln", :exhausted([0]))
}
