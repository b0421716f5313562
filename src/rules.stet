// What makes a timetable valid. These definitions never run. They are what the claims in the rest
// of the program mean by "valid" and "impossible", so read them against SPEC.md.
import ./school { Lesson, Placement, Room, School }

// The lesson ends within the week, and has no break or night in it.
pub spec fn is_unbroken(school: School, lesson: Lesson, start: Int) -> Bool {
  0 <= start
    and start + lesson.length <= school.periods.size
    and every period in start..start + lesson.length {
      school.periods[period].day == school.periods[start].day
        and school.periods[period].session == school.periods[start].session
    }
}

pub spec fn is_everyone_available(school: School, lesson: Lesson, start: Int) -> Bool {
  every id in lesson.people {
    id < school.people.size
      and every period in school.people[id].away { not start <= period < start + lesson.length }
  }
}

pub spec fn is_good_time(school: School, lesson: Lesson, start: Int) -> Bool {
  is_unbroken(school, lesson, start) and is_everyone_available(school, lesson, start)
}

pub spec fn student_count(school: School, lesson: Lesson) -> Int {
  lesson.people.count(id => id < school.people.size and school.people[id].role is :student)
}

pub spec fn is_good_room(school: School, lesson: Lesson, room: Room) -> Bool {
  room.seats >= lesson.seats
    and room.seats >= student_count(school, lesson)
    and every need in lesson.needs { room.features.has(need) }
}

pub spec fn is_room_available(room: Room, lesson: Lesson, start: Int) -> Bool {
  every period in room.away { not start <= period < start + lesson.length }
}

pub spec fn is_well_placed(school: School, lesson: Lesson, placed: Placement) -> Bool {
  is_good_time(school, lesson, placed.start)
    and placed.room < school.rooms.size
    and is_good_room(school, lesson, school.rooms[placed.room])
    and is_room_available(school.rooms[placed.room], lesson, placed.start)
}

pub spec fn pin_allows_start(school: School, lesson: Int, start: Int) -> Bool {
  if school.pins.get(lesson) is some(pin) and pin.start is some(pinned) { start == pinned }
}

pub spec fn pin_allows_room(school: School, lesson: Int, room: Int) -> Bool {
  if school.pins.get(lesson) is some(pin) and pin.room is some(pinned) { room == pinned }
}

pub spec fn keeps_pin(school: School, lesson: Int, placed: Placement) -> Bool {
  pin_allows_start(school, lesson, placed.start) and pin_allows_room(school, lesson, placed.room)
}

// The room suits the lesson, which isn't pinned in another.
pub spec fn can_use(school: School, lesson: Int, room: Int) -> Bool {
  0 <= lesson < school.lessons.size
    and 0 <= room < school.rooms.size
    and is_good_room(school, school.lessons[lesson], school.rooms[room])
    and pin_allows_room(school, lesson, room)
}

pub spec fn overlap(a: Lesson, a_start: Int, b: Lesson, b_start: Int) -> Bool {
  a_start < b_start + b.length and b_start < a_start + a.length
}

pub spec fn share_a_person(a: Lesson, b: Lesson) -> Bool {
  any id in a.people { b.people.has(id) }
}

// The rules about two different lessons.
pub spec fn go_together(a: Lesson, a_at: Placement, b: Lesson, b_at: Placement) -> Bool {
  if overlap(a, a_at.start, b, b_at.start) { a_at.room != b_at.room and not share_a_person(a, b) }
}

pub spec fn share_a_block(a: Lesson, b: Lesson) -> Bool {
  a.block is not none and a.block == b.block
}

pub spec fn starts_at(timetable: [Placement?], lesson: Int, start: Int) -> Bool {
  timetable.get(lesson) is some(some(placed)) and placed.start == start
}

// One of the course's singles starts then, or one of its doubles. It doesn't matter which.
pub spec fn starts_one(
  school: School,
  timetable: [Placement?],
  course: Str,
  length: Int,
  start: Int,
) -> Bool {
  any id, lesson in school.lessons {
    lesson.course == course and lesson.length == length and starts_at(timetable, id, start)
  }
}

// If this lesson is in a block, every elective starts one of the same length when it does.
pub spec fn has_partners(
  school: School,
  timetable: [Placement?],
  lesson: Lesson,
  start: Int,
) -> Bool {
  opaque
  every other in school.lessons {
    if share_a_block(lesson, other) {
      starts_one(school, timetable, other.course, lesson.length, start)
    }
  }
}

pub spec fn is_valid(school: School, timetable: [Placement?]) -> Bool {
  is_valid_so_far(school, timetable) and every a in 0..timetable.size { timetable[a] is not none }
}

pub spec fn is_impossible(school: School) -> Bool {
  every timetable: List<Placement?> { not is_valid(school, timetable) }
}

// The timetable may leave lessons out, but breaks no other rule. So it splits no block.
pub spec fn is_valid_so_far(school: School, timetable: [Placement?]) -> Bool {
  timetable.size == school.lessons.size
    and (every a, lesson in school.lessons {
      if timetable[a] is some(placed) {
        is_well_placed(school, lesson, placed)
          and keeps_pin(school, a, placed)
          and has_partners(school, timetable, lesson, placed.start)
      }
    })
    and every a in 0..timetable.size {
      every b in 0..a {
        if timetable[a] is some(a_at) and timetable[b] is some(b_at) {
          go_together(school.lessons[a], a_at, school.lessons[b], b_at)
        }
      }
    }
}

// These lessons can't all be placed, even with no others in the week but those that run with them.
pub spec fn cannot_place(school: School, lessons: [Size]) -> Bool {
  every timetable: List<Placement?> {
    not (is_valid_so_far(school, timetable) and every id in 0..timetable.size {
      if lessons.has(id) { timetable[id] is not none }
    })
  }
}

// The lemmas below say what a valid timetable means to those who follow it, a period at a time.

pub spec fn is_taught_in(lesson: Lesson, placed: Placement?, period: Int) -> Bool {
  placed is some(at) and (period == at.start or (lesson.length == 2 and period == at.start + 1))
}

// No teacher, room or student is in two places at once.
pub proof fn nobody_is_in_two_places(
  school: School,
  timetable: [Placement?],
  a: Size,
  b: Size,
  period: Size,
) {
  require is_valid(school, timetable), a < timetable.size, b < timetable.size, a != b
  require is_taught_in(school.lessons[a], timetable[a], period)
  require is_taught_in(school.lessons[b], timetable[b], period)

  claim every id in school.lessons[a].people { not school.lessons[b].people.has(id) }
  claim timetable[a]?.room != timetable[b]?.room
}

// Whenever one elective of a block is being taught, so is each of the others.
pub proof fn blocks_run_together(
  school: School,
  timetable: [Placement?],
  a: Size,
  b: Size,
  period: Size,
) {
  require is_valid(school, timetable), a < timetable.size, b < timetable.size
  require share_a_block(school.lessons[a], school.lessons[b])
  require is_taught_in(school.lessons[a], timetable[a], period)

  claim any partner, lesson in school.lessons {
    lesson.course == school.lessons[b].course and is_taught_in(lesson, timetable[partner], period)
  }
}

// Any two periods of a lesson are in the same session of the same day, and nobody in it is away.
pub proof fn lessons_can_be_attended(
  school: School,
  timetable: [Placement?],
  lesson: Size,
  first: Size,
  second: Size,
) {
  require is_valid(school, timetable), lesson < timetable.size
  require is_taught_in(school.lessons[lesson], timetable[lesson], first)
  require is_taught_in(school.lessons[lesson], timetable[lesson], second)

  claim first < school.periods.size and second < school.periods.size
  claim school.periods[first].day == school.periods[second].day
  claim school.periods[first].session == school.periods[second].session
  claim every id in school.lessons[lesson].people { not school.people[id].away.has(first) }
}

// No lesson is in a room while that room is away, even for half of a double.
pub proof fn rooms_are_empty_while_away(
  school: School,
  timetable: [Placement?],
  lesson: Size,
  room: Size,
  period: Size,
) {
  require is_valid(school, timetable), lesson < timetable.size
  require room < school.rooms.size, school.rooms[room].away.has(period)
  require is_taught_in(school.lessons[lesson], timetable[lesson], period)

  claim timetable[lesson]?.room != room
}

// A pinned lesson is where it's pinned.
pub proof fn pins_are_kept(school: School, timetable: [Placement?], lesson: Size) {
  require is_valid(school, timetable), lesson < timetable.size

  claim if school.pins[lesson].start is some(start) { timetable[lesson]?.start == start }
  claim if school.pins[lesson].room is some(room) { timetable[lesson]?.room == room }
}
