// The terms that the counts about a block share. Each count is about the block's singles or else
// its doubles, and holds however those are paired.
//
// A block can be short of rooms in four ways, and a cause of the same name reports each:
// - `rooms_away`: it has no start left. shutout.stet looks at one start at a time, and rules out
//   those at which the electives can't have a room each.
// - `too_few_turns`: a room seats one lesson at each meeting, and more lessons need some rooms
//   than that allows. turns.stet adds this up room by room.
// - `too_few_together`: each room has turns to spare, but too few of them are in at the same
//   time. together.stet adds this up start by start.
// - `rooms_too_seldom_in`: the starts that shutout.stet leaves don't hold its singles and doubles.
//   That's an ordinary count of periods, which crowd.stet checks.
//
// It can also have too few meetings for its pins, which is the count in pinned_apart.stet.
import ./school { Lesson, Placement, School }

// How often the lesson's block meets for a lesson of this length.
pub spec fn meeting_count(school: School, lesson: Lesson) -> Int {
  school.lessons.count(other => other.course == lesson.course and other.length == lesson.length)
}

// The lessons of the same course and length. A block has one of them at each meeting.
pub spec fn siblings(school: School, lesson: Lesson) -> [Int] {
  opaque

  claim result.size == meeting_count(school, lesson)
  claim every id, other in school.lessons {
    if other.course == lesson.course and other.length == lesson.length { result.has(id) }
  }

  range_list(0, school.lessons.size).filter(id => {
    school.lessons.get(id) is some(other)
      and other.course == lesson.course
      and other.length == lesson.length
  })
}

pub spec fn room_of(timetable: [Placement?], id: Int) -> Size {
  if timetable.get(id) is some(some(placed)) { placed.room } else { 0 }
}

pub spec fn start_of(timetable: [Placement?], id: Int) -> Int {
  if timetable.get(id) is some(some(placed)) { placed.start } else { 0 }
}
