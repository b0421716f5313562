// The count of a block's pins. However its lessons are paired, it doesn't meet often enough to be
// in all the periods that they're pinned to.
import ./block_counts { meeting_count, siblings }
import ./facts { are_in_step, partner }
import ./rules
import ./school { Placement, School }

// The lessons are of one block and length, and are pinned to more periods than it has meetings.
pub spec fn are_pinned_apart(school: School, lessons: [Size]) -> Bool {
  lessons.size > 0
    and (every id in lessons {
      are_in_step(school, id, lessons[0]) and school.pins[id].start is not none
    })
    and (every a in 0..lessons.size {
      every b in 0..a {
        school.pins[lessons[a]].start != school.pins[lessons[b]].start
      }
    })
    and lessons.size > meeting_count(school, school.lessons[lessons[0]])
}

// Returns true only if no valid timetable has all of the lessons.
pub fn check_pinned_apart(school: School, lessons: [Size]) -> Bool {
  require every id in lessons { id < school.lessons.size }
  claim if result { are_pinned_apart(school, lessons) }
  claim every timetable: List<Placement?> {
    if result and rules.is_valid_so_far(school, timetable) {
      any id in lessons { timetable[id] is none }
    }
  }

  first = school.lessons[lessons.first() else return false]
  for at, id in lessons {
    start = school.pins[id].start
    if start is none or not school.lessons[id].is_in_step_with(first) { return false }
    if lessons[..at].any(other => school.pins[other].start == start) { return false }
  }

  if lessons.size <= school.lessons.count(other => other.is_sibling_of(first)) { return false }
  prove every timetable: List<Placement?> {
    if rules.is_valid_so_far(school, timetable) {
      any id in lessons { timetable[id] is none }
    }
  } by {
    each_needs_a_meeting(school, timetable, lessons)
  }

  true
}

// The rest is the proof. Lessons that start apart each run with a different sibling of the first.

proof fn each_needs_a_meeting(school: School, timetable: [Placement?], lessons: [Size]) {
  require rules.is_valid_so_far(school, timetable), are_pinned_apart(school, lessons)
  claim any id in lessons { timetable[id] is none }

  if every id in lessons { timetable[id] is not none } {
    meetings = siblings(school, school.lessons[lessons[0]])
    pigeonhole(lessons, id => partner(school, timetable, id, lessons[0]), meetings)
  }
}
