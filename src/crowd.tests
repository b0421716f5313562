import ./test_helpers/fixtures { school_of, small_school }

// Takes each lesson with its share. Physics (0) needs the lab (0), and French (2) needs the hall.
fn is_too_large(shares: [(Size, u8)], periods: [Size], rooms: List<Size>?) -> Bool {
  crowd = Crowd {
    shares: shares.map(((lesson, share)) => Share { lesson, periods: share }),
    periods,
    rooms,
  }

  crowd.is_too_large(Facts(school_of(small_school)))
}

test "lessons that can't overlap need a period for each share" {
  expect is_too_large([(0, 2), (1, 1)], [0, 1], none)
  expect not is_too_large([(0, 2), (1, 1)], [0, 1, 2], none)
  expect not is_too_large([(1, 1), (2, 1)], [0], none)
}

test "lessons that are confined to some rooms need a room for each share" {
  expect is_too_large([(0, 1), (1, 1), (2, 1)], [0], [0, 1])
  expect not is_too_large([(0, 1), (1, 1)], [0], [0, 1])
  expect not is_too_large([(0, 1), (1, 1)], [0], [0])
}

test "a lesson can't be counted twice" {
  expect not is_too_large([(0, 1), (0, 1)], [0], none)
  expect not is_too_large([(0, 1), (0, 1)], [0], [0])
}
