// What a school asks for. People, rooms, periods and lessons are known by their positions in the
// School's lists.

// A session is a run of periods with no break between them. Sessions are counted within each day.
pub data Period { day: Text, name: Text, session: Size }

pub data Room {
  name: Text,
  seats: Size,
  features: List<Text> = [],
  away: List<Size> = [],  // the periods in which it can't be used
}

pub type Role = teacher | student

pub data Person {
  name: Text,
  role: Role,
  class: Text? = none,    // a student's class
  away: List<Size> = [],  // the periods in which this person is unavailable
}

// How many periods a lesson fills.
pub type Length = Int where 1 <= it <= 2

pub data Lesson {
  course: Text,
  number: Size,  // counted from 1 within the course
  length: Length,
  people: List<Size>,      // its teachers and its students
  seats: Size = 0,         // the smallest room that it asks for, whatever the size of the class
  needs: List<Text> = [],  // the features that its room has to have
  block: Text? = none,
}

// The period in which a lesson has to start, and the room that it has to be in.
pub data Pin { start: Size? = none, room: Size? = none }

pub data School {
  periods: List<Period>,  // in the order of the week
  rooms: List<Room>,
  people: List<Person>,
  lessons: List<Lesson>,
  pins: List<Pin>,  // for each lesson
}
  where pins.size == lessons.size and courses_agree(lessons) and every lesson in lessons {
    lesson.people.size > 0 and every person in lesson.people { person < people.size }
  }

// A course's lessons all have the same people and block, so any of them can take another's turn.
fn courses_agree(lessons: [Lesson]) -> Bool {
  claim if result {
    every a in lessons {
      every b in lessons {
        if a.course == b.course { a.people == b.people and a.block == b.block }
      }
    }
  }

  var firsts = Map<Text, Size>()
  for id, lesson in lessons {
    invariant every earlier in lessons[..id] {
      firsts.get(earlier.course) is some(at)
        and earlier.people == lessons[at].people
        and earlier.block == lessons[at].block
    }

    first = lessons[firsts.get_or_insert(lesson.course, id)]
    if lesson.people != first.people or lesson.block != first.block { return false }
  }

  true
}

// A double has one placement, so it can't change rooms. Its second half is in the next period.
pub data Placement { start: Size, room: Size }

// A timetable has an entry for each lesson, which is none if the lesson was left out.
pub type Timetable = List<Placement?>

pub fn Period.label(self) -> Text { "{@day} {@name}" }

pub fn Pin.allows_start(self, start: Size) -> Bool { @start is none or @start == start }

pub fn Lesson.label(self) -> Text { "{@course} #{@number}" }

// Says whether both are singles of one course, or both are doubles.
pub fn Lesson.is_sibling_of(self, other: Lesson) -> Bool {
  @length == other.length and @course == other.course
}

// Says whether both are singles of one block, or both are doubles.
pub fn Lesson.is_in_step_with(self, other: Lesson) -> Bool {
  @length == other.length and @block is not none and @block == other.block
}

pub fn Lesson.kind(self) -> Str {
  if @length == 1 { "single" } else { "double" }
}
