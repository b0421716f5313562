// The starts that a lesson is shut out of, because rooms are away.
import ./faults
import ./rules
import ./school { School }

// The lesson would have no room then, or one of its block's electives wouldn't.
pub spec fn is_shut_out(school: School, lesson: Int, start: Int) -> Bool {
  has_no_room(school, lesson, start) or is_block_shut_out(school, lesson, start)
}

pub spec fn has_no_room(school: School, lesson: Int, start: Int) -> Bool {
  every id, room in school.rooms {
    if rules.can_use(school, lesson, id) {
      not rules.is_room_available(room, school.lessons[lesson], start)
    }
  }
}

pub spec fn is_block_shut_out(school: School, lesson: Int, start: Int) -> Bool {
  school.lessons.get(lesson) is some(own) and any other in school.lessons {
    rules.share_a_block(own, other)
      and is_elective_shut_out(school, other.course, own.length, start)
  }
}

// Even with no pins, none of the elective's lessons of that length would have a room then.
pub spec fn is_elective_shut_out(school: School, course: Str, length: Int, start: Int) -> Bool {
  every lesson in school.lessons {
    every room in school.rooms {
      if lesson.course == course
          and lesson.length == length
          and rules.is_good_room(school, lesson, room) {
        not rules.is_room_available(room, lesson, start)
      }
    }
  }
}

// Returns the starts that each elective is shut out of, by its course and the length of lesson.
pub fn by_elective(school: School) -> Map<(Text, Int), List<Size>> {
  claim every key, starts in result {
    every start in starts { is_elective_shut_out(school, key.0, key.1, start) }
  }

  var found = Map<(Text, Int), List<Size>>()
  for lesson in school.lessons {
    if lesson.block is none or found.has((lesson.course, lesson.length)) { continue }
    found[(lesson.course, lesson.length)] = of_elective(school, lesson.course, lesson.length)
  }

  found
}

fn of_elective(school: School, course: Str, length: Int) -> List<Size> {
  claim every start in result { is_elective_shut_out(school, course, length, start) }

  var starts = List.filled_by(school.periods.size, start => Size(start))
  for lesson in school.lessons {
    if lesson.course != course or lesson.length != length { continue }
    rooms = faults.good_rooms(school, lesson)
    starts.retain(start => {
      rooms.all(room => not faults.is_room_available(school.rooms[room], lesson, start))
    })

    if starts.is_empty() { break }
  }

  starts
}
