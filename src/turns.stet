// The counting argument about a block: some of its lessons can only use a few rooms, and it doesn't
// meet often enough for them to take turns there, however they're paired.
import ./facts { Facts }
import ./rules
import ./school { Lesson, Placement, School }

// Some of a block's singles, or some of its doubles, and the only rooms that they can use.
pub data Turns { lessons: List<Size>, rooms: List<Size> }

// How often the lesson's block meets for a lesson of this length.
pub spec fn meeting_count(school: School, lesson: Lesson) -> Int {
  school.lessons.count(other => other.course == lesson.course and other.length == lesson.length)
}

// The lessons are of one block and length, and are more than one for each room and meeting.
pub spec fn are_too_few(school: School, turns: Turns) -> Bool {
  turns.lessons.size > 0
    and (every id in turns.lessons { id < school.lessons.size })
    and (every id in turns.lessons {
      rules.share_a_block(school.lessons[id], school.lessons[turns.lessons[0]])
        and school.lessons[id].length == school.lessons[turns.lessons[0]].length
    })
    and turns.lessons.size
      > turns.rooms.size * meeting_count(school, school.lessons[turns.lessons[0]])
}

pub fn Turns.meetings(self, school: School) -> Size {
  require @lessons.size > 0, @lessons[0] < school.lessons.size
  claim result == meeting_count(school, school.lessons[@lessons[0]])

  first = school.lessons[@lessons[0]]
  school.lessons.count(other => other.is_sibling_of(first))
}

// Returns true only if no valid timetable has all of the lessons.
pub fn Turns.run_out(self, facts: Facts) -> Bool {
  require every id in @lessons { id < facts.school.lessons.size }
  claim if result { are_too_few(facts.school, self) }
  claim every timetable: List<Placement?> {
    if result and rules.is_valid_so_far(facts.school, timetable) {
      any id in @lessons { timetable[id] is none }
    }
  }

  first = facts.school.lessons[@lessons.first() else return false]
  for at, id in @lessons {
    if not facts.school.lessons[id].is_in_step_with(first) { return false }
    if at > 0 and @lessons[at - 1] >= id { return false }
    if not facts.good_rooms[id].all(room => @rooms.has(room)) { return false }
  }

  @lessons.size > @rooms.size * @meetings(facts.school)
}
