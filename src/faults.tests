import ./school { Period, Person, Pin }

// Monday has two periods, a break and a third, and Tuesday has one. Curie is away on Tuesday.
fn small_school() -> School {
  School {
    periods: [("Mon", "1", 0), ("Mon", "2", 0), ("Mon", "3", 1), ("Tue", "1", 1)].map(
      ((day, name, session)) => Period { day, name, session: Size(session) }
    ),
    rooms: [
      Room { name: "Lab", seats: 2, features: ["lab"] },
      Room { name: "Hall", seats: 9 },
      Room { name: "Office", seats: 1, features: ["lab"] },
    ],
    people: [
      Person { name: "Curie", role: :teacher, away: [3] },
      Person { name: "Hugo", role: :teacher },
      Person { name: "Ada", role: :student },
      Person { name: "Ben", role: :student },
    ],
    lessons: [
      Lesson { course: "Physics", number: 1, length: 2, people: [0, 2, 3], needs: ["lab"] },
      Lesson { course: "Polish", number: 1, length: 1, people: [0, 2], block: "B" },
      Lesson { course: "French", number: 1, length: 1, people: [1, 3], seats: 2, block: "B" },
    ],
    pins: List.filled(3, Pin {}),
  }
}

// Takes a start and a room for each lesson.
fn faults_of(places: [(Size, Size)]) -> List<Fault> {
  find(small_school(), places.map(((start, room)) => some(Placement { start, room })))
}

test "a valid timetable has no faults" { expect faults_of([(0, 0), (2, 0), (2, 1)]) == [] }

test "a lesson can't be left out" {
  expect find(small_school(), [Placement { start: 0, room: 0 }, none, none])
    == [:left_out(1), :left_out(2)]
}

test "a double can't span a break, a night or the end of the week" {
  expect faults_of([(1, 0), (0, 0), (0, 1)]) == [:broken(0, 1)]
  expect faults_of([(2, 0), (0, 0), (0, 1)]) == [:broken(0, 2), :away(0, 3, 0)]
  expect faults_of([(3, 0), (0, 0), (0, 1)]) == [:broken(0, 3), :away(0, 3, 0)]
}

test "a room has to have the features, and seat both the class and the number asked for" {
  expect faults_of([(0, 1), (2, 0), (2, 1)]) == [:lacks(0, 1, "lab")]
  expect faults_of([(0, 2), (2, 0), (2, 2)]) == [:too_small(0, 2), :too_small(2, 2)]
}

// Physics is a double in the lab, in periods 0 and 1.
fn faults_with_lab_away(away: [Size]) -> List<Fault> {
  var school = small_school()
  school.rooms[0].away = away
  find(school, [
    Placement { start: 0, room: 0 },
    Placement { start: 2, room: 2 },
    Placement { start: 2, room: 1 },
  ])
}

test faults_with_lab_away {
  [2, 3] => []
  [0]    => [:room_away(0, 0, 0)]
  [1]    => [:room_away(0, 1, 0)]
  [1, 0] => [:room_away(0, 0, 0)]
}

fn split_of(lesson: Size, start: Size, idle: Str) -> Fault {
  :block_split(Split { lessons: [lesson], idle: [idle], block: "B", length: 1, start })
}

test "a block can't be split" {
  expect faults_of([(0, 0), (2, 0), (3, 1)]) == [split_of(1, 2, "French"), split_of(2, 3, "Polish")]
}

test "an elective that's left out splits its block" {
  expect find(small_school(), [
    Placement { start: 0, room: 0 },
    none,
    Placement { start: 2, room: 1 },
  ]) == [:left_out(1), split_of(2, 2, "Polish")]
}

test "the second half of a double can clash" {
  expect faults_of([(0, 0), (1, 0), (1, 1)])
    == [:room_clash(0, 1, 1, 0), :people_clash(0, 1, 1), :people_clash(0, 2, 1)]
}
