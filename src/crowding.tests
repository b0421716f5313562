import ./test_helpers/fixtures { school_of }

// Lessons 0 and 1 are singles that need the lab, and 2 to 4 are doubles.
fn one_class() -> Puzzle {
  Puzzle(school_of("""
    day Mon; periods 1, 2, 3 | 4, 5, 6
    room Lab; seats 1; has lab
    room Hall; seats 1
    teacher Curie
    class 7A; students Ada
    course Physics; teacher Curie; students 7A
    lessons Physics; singles 2; needs lab
    lessons Physics; doubles 3
    """))
}

fn crowd_among(lessons: [(Size, List<Size>)]) -> (List<Size>, List<Size>)? {
  pending = lessons.map(((lesson, starts)) => Pending { lesson, starts })
  crowd = try in_week(one_class(), pending, none, :narrow)
  (crowd.shares.map(share => share.lesson), crowd.periods)
}

test "a double needs two of the periods that are open to it" {
  expect crowd_among([(0, [0, 1]), (1, [5]), (2, [0])]) == ([0, 2], [0, 1])
  expect crowd_among([(0, [0, 2]), (1, [5]), (2, [0])]) is none
}

test "two runs of three periods hold two doubles, and not three" {
  starts: List<Size> = [0, 1, 3, 4]
  expect crowd_among([(2, starts), (3, starts)]) is none
  expect crowd_among([(2, starts), (3, starts), (4, starts)]) == ([2, 3, 4], [1, 4])
}

test "the lessons of one period need a room each" {
  [a, b, c] = [0, 1, 2].map(lesson => Choice { lesson, start: 3 }) else panic("there are three")
  expect in_period(one_class(), [a, c], 3) is none
  expect in_period(one_class(), [a, b, c], 3) == Jam { choices: [a, b], period: 3, rooms: [0] }
}
