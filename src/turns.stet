// The counting arguments about a block. However its lessons are paired, it doesn't meet often
// enough for them to take turns in the few rooms that they can use, or to keep their pins.
import ./facts { Facts, are_in_step, partner }
import ./rules
import ./school { Lesson, Placement, School }

// Some of a block's singles, or some of its doubles, and the only rooms that they can use.
pub data Turns { lessons: List<Size>, rooms: List<Size> }

// How often the lesson's block meets for a lesson of this length.
pub spec fn meeting_count(school: School, lesson: Lesson) -> Int {
  school.lessons.count(other => other.course == lesson.course and other.length == lesson.length)
}

// The lessons are of one block and length, and are more than one for each room and meeting.
pub spec fn are_too_few(school: School, turns: Turns) -> Bool {
  turns.lessons.size > 0
    and (every id in turns.lessons { id < school.lessons.size })
    and (every id in turns.lessons {
      rules.share_a_block(school.lessons[id], school.lessons[turns.lessons[0]])
        and school.lessons[id].length == school.lessons[turns.lessons[0]].length
    })
    and turns.lessons.size
      > turns.rooms.size * meeting_count(school, school.lessons[turns.lessons[0]])
}

pub fn Turns.meetings(self, school: School) -> Size {
  require @lessons.size > 0, @lessons[0] < school.lessons.size
  claim result == meeting_count(school, school.lessons[@lessons[0]])

  first = school.lessons[@lessons[0]]
  school.lessons.count(other => other.is_sibling_of(first))
}

// Returns true only if no valid timetable has all of the lessons.
pub fn Turns.run_out(self, facts: Facts) -> Bool {
  require every id in @lessons { id < facts.school.lessons.size }
  claim if result { are_too_few(facts.school, self) }
  claim every timetable: List<Placement?> {
    if result and rules.is_valid_so_far(facts.school, timetable) {
      any id in @lessons { timetable[id] is none }
    }
  }

  first = facts.school.lessons[@lessons.first() else return false]
  for at, id in @lessons {
    invariant every done in @lessons[..at] {
      facts.school.lessons[done].is_in_step_with(first)
        and every room in facts.good_rooms[done] { @rooms.has(room) }
    }

    invariant every a in 0..at {
      every b in 0..a { @lessons[b] < @lessons[a] }
    }

    if not facts.school.lessons[id].is_in_step_with(first) { return false }
    if at > 0 and @lessons[at - 1] >= id { return false }
    if not facts.good_rooms[id].all(room => @rooms.has(room)) { return false }
  }

  prove every timetable: List<Placement?> {
    if rules.is_valid_so_far(facts.school, timetable)
        and every id in @lessons { timetable[id] is not none } {
      @lessons.size <= @rooms.size * meeting_count(facts.school, first)
    }
  } by {
    each_has_a_turn(facts.school, timetable, self, @lessons[0])
  }

  @lessons.size > @rooms.size * @meetings(facts.school)
}

// The lessons are of one block and length, and are pinned to more periods than it has meetings.
pub spec fn are_pinned_apart(school: School, lessons: [Size]) -> Bool {
  lessons.size > 0
    and (every id in lessons {
      are_in_step(school, id, lessons[0]) and school.pins[id].start is not none
    })
    and (every a in 0..lessons.size {
      every b in 0..a {
        school.pins[lessons[a]].start != school.pins[lessons[b]].start
      }
    })
    and lessons.size > meeting_count(school, school.lessons[lessons[0]])
}

// Returns true only if no valid timetable has all of the lessons.
pub fn check_pinned_apart(school: School, lessons: [Size]) -> Bool {
  require every id in lessons { id < school.lessons.size }
  claim if result { are_pinned_apart(school, lessons) }
  claim every timetable: List<Placement?> {
    if result and rules.is_valid_so_far(school, timetable) {
      any id in lessons { timetable[id] is none }
    }
  }

  first = school.lessons[lessons.first() else return false]
  for at, id in lessons {
    start = school.pins[id].start
    if start is none or not school.lessons[id].is_in_step_with(first) { return false }
    if lessons[..at].any(other => school.pins[other].start == start) { return false }
  }

  if lessons.size <= school.lessons.count(other => other.is_sibling_of(first)) { return false }
  prove every timetable: List<Placement?> {
    if rules.is_valid_so_far(school, timetable) {
      any id in lessons { timetable[id] is none }
    }
  } by {
    each_needs_a_meeting(school, timetable, lessons)
  }

  true
}

// The rest is the proof. The siblings of any one of the lessons mark the block's meetings. Each of
// the lessons runs with one of those, and each of those with at most one lesson for each room.

spec fn room_of(timetable: [Placement?], id: Int) -> Size {
  if timetable.get(id) is some(some(placed)) { placed.room } else { 0 }
}

spec fn start_together(timetable: [Placement?], a: Int, b: Int) -> Bool {
  timetable.get(a) is some(some(placed)) and rules.starts_at(timetable, b, placed.start)
}

spec fn are_seated(school: School, timetable: [Placement?], turns: Turns, first: Size) -> Bool {
  (every id in turns.lessons {
    are_in_step(school, id, first)
      and timetable.get(id) is some(some(placed))
      and turns.rooms.has(placed.room)
  }) and turns.lessons.all_distinct(id => id)
}

proof fn meeting_holds_few(
  school: School,
  timetable: [Placement?],
  turns: Turns,
  first: Size,
  meeting: Int,
) {
  require rules.is_valid_so_far(school, timetable), are_seated(school, timetable, turns, first)
  claim turns.lessons.count(id => start_together(timetable, id, meeting)) <= turns.rooms.size

  present = turns.lessons.filter(id => start_together(timetable, id, meeting))
  pigeonhole(present, id => room_of(timetable, id), turns.rooms)
}

proof fn each_has_a_turn(school: School, timetable: [Placement?], turns: Turns, first: Size) {
  require rules.is_valid_so_far(school, timetable), are_seated(school, timetable, turns, first)
  require first < school.lessons.size
  claim turns.lessons.size <= turns.rooms.size * meeting_count(school, school.lessons[first])

  meetings = siblings(school, school.lessons[first])
  sum_by_rows_or_columns(
    turns.lessons,
    meetings,
    (id, meeting) => Int(start_together(timetable, id, meeting)),
    id => meetings.count(meeting => start_together(timetable, id, meeting)),
    meeting => turns.lessons.count(id => start_together(timetable, id, meeting)),
  )

  prove every meeting in meetings {
    turns.lessons.count(id => start_together(timetable, id, meeting)) <= turns.rooms.size
  } by {
    meeting_holds_few(school, timetable, turns, first, meeting)
  }

  sum_bounds(
    meetings,
    meeting => turns.lessons.count(id => start_together(timetable, id, meeting)),
    0,
    turns.rooms.size,
  )

  prove every id in turns.lessons {
    meetings.count(meeting => start_together(timetable, id, meeting)) >= 1
  } by {
    prove meetings.has(partner(school, timetable, id, first))
  }
}

proof fn each_needs_a_meeting(school: School, timetable: [Placement?], lessons: [Size]) {
  require rules.is_valid_so_far(school, timetable), are_pinned_apart(school, lessons)
  claim any id in lessons { timetable[id] is none }

  if every id in lessons { timetable[id] is not none } {
    meetings = siblings(school, school.lessons[lessons[0]])
    pigeonhole(lessons, id => partner(school, timetable, id, lessons[0]), meetings)
  }
}

spec fn siblings(school: School, lesson: Lesson) -> [Int] {
  opaque

  claim result.size == meeting_count(school, lesson)
  claim every id, other in school.lessons {
    if other.course == lesson.course and other.length == lesson.length { result.has(id) }
  }

  range_list(0, school.lessons.size).filter(id => {
    school.lessons.get(id) is some(other)
      and other.course == lesson.course
      and other.length == lesson.length
  })
}
