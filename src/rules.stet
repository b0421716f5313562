// What makes a timetable valid. These definitions never run. They are what the claims in the rest
// of the program mean by "valid" and "impossible", so read them against SPEC.md.
import ./school { Lesson, Placement, Room, School }

// The lesson ends within the week, and has no break or night in it.
pub spec fn is_unbroken(school: School, lesson: Lesson, start: Int) -> Bool {
  0 <= start
    and start + lesson.length <= school.periods.size
    and every period in start..start + lesson.length {
      school.periods[period].day == school.periods[start].day
        and school.periods[period].session == school.periods[start].session
    }
}

pub spec fn is_everyone_available(school: School, lesson: Lesson, start: Int) -> Bool {
  every id in lesson.people {
    id < school.people.size
      and every period in school.people[id].away { not start <= period < start + lesson.length }
  }
}

pub spec fn is_good_time(school: School, lesson: Lesson, start: Int) -> Bool {
  is_unbroken(school, lesson, start) and is_everyone_available(school, lesson, start)
}

pub spec fn student_count(school: School, lesson: Lesson) -> Int {
  lesson.people.count(id => id < school.people.size and school.people[id].role is :student)
}

pub spec fn is_good_room(school: School, lesson: Lesson, room: Room) -> Bool {
  room.seats >= lesson.seats
    and room.seats >= student_count(school, lesson)
    and every need in lesson.needs { room.features.has(need) }
}

pub spec fn is_well_placed(school: School, lesson: Lesson, placed: Placement) -> Bool {
  is_good_time(school, lesson, placed.start)
    and placed.room < school.rooms.size
    and is_good_room(school, lesson, school.rooms[placed.room])
}

pub spec fn overlap(a: Lesson, a_start: Int, b: Lesson, b_start: Int) -> Bool {
  a_start < b_start + b.length and b_start < a_start + a.length
}

pub spec fn share_a_person(a: Lesson, b: Lesson) -> Bool {
  any id in a.people { b.people.has(id) }
}

// The rules about two different lessons.
pub spec fn go_together(a: Lesson, a_at: Placement, b: Lesson, b_at: Placement) -> Bool {
  (a.leader != b.leader or a_at.start == b_at.start)
    and if overlap(a, a_at.start, b, b_at.start) {
      a_at.room != b_at.room and not share_a_person(a, b)
    }
}

pub spec fn is_valid(school: School, timetable: [Placement?]) -> Bool {
  timetable.size == school.lessons.size
    and (every a in 0..timetable.size {
      timetable[a] is some(placed) and is_well_placed(school, school.lessons[a], placed)
    })
    and every a in 0..timetable.size {
      every b in 0..a {
        if timetable[a] is some(a_at) and timetable[b] is some(b_at) {
          go_together(school.lessons[a], a_at, school.lessons[b], b_at)
        }
      }
    }
}

pub spec fn is_impossible(school: School) -> Bool {
  every timetable: List<Placement?> { not is_valid(school, timetable) }
}

// The timetable may leave lessons out, along with all that run with them, but breaks no other rule.
pub spec fn is_valid_so_far(school: School, timetable: [Placement?]) -> Bool {
  timetable.size == school.lessons.size
    and (every a, lesson in school.lessons {
      (timetable[a] is none) == (timetable[lesson.leader] is none)
        and if timetable[a] is some(placed) { is_well_placed(school, lesson, placed) }
    })
    and every a in 0..timetable.size {
      every b in 0..a {
        if timetable[a] is some(a_at) and timetable[b] is some(b_at) {
          go_together(school.lessons[a], a_at, school.lessons[b], b_at)
        }
      }
    }
}

// These lessons can't all be placed, even with no others in the week but those that run with them.
pub spec fn cannot_place(school: School, lessons: [Size]) -> Bool {
  every timetable: List<Placement?> {
    not (is_valid_so_far(school, timetable) and every id in 0..timetable.size {
      if lessons.has(id) { timetable[id] is not none }
    })
  }
}

// The lemmas below say what a valid timetable means to those who follow it, a period at a time.

pub spec fn is_taught_in(lesson: Lesson, placed: Placement?, period: Int) -> Bool {
  placed is some(at) and (period == at.start or (lesson.length == 2 and period == at.start + 1))
}

// No teacher, room or student is in two places at once.
pub proof fn nobody_is_in_two_places(
  school: School,
  timetable: [Placement?],
  a: Size,
  b: Size,
  period: Size,
) {
  require is_valid(school, timetable), a < timetable.size, b < timetable.size, a != b
  require is_taught_in(school.lessons[a], timetable[a], period)
  require is_taught_in(school.lessons[b], timetable[b], period)

  claim every id in school.lessons[a].people { not school.lessons[b].people.has(id) }
  claim timetable[a]?.room != timetable[b]?.room
}

// Whenever one lesson of a block is being taught, so are those that it runs with.
pub proof fn blocks_run_together(
  school: School,
  timetable: [Placement?],
  a: Size,
  b: Size,
  period: Size,
) {
  require is_valid(school, timetable), a < timetable.size, b < timetable.size
  require school.lessons[a].leader == school.lessons[b].leader

  claim is_taught_in(school.lessons[a], timetable[a], period)
    == is_taught_in(school.lessons[b], timetable[b], period)
}

// Any two periods of a lesson are in the same session of the same day, and nobody in it is away.
pub proof fn lessons_can_be_attended(
  school: School,
  timetable: [Placement?],
  lesson: Size,
  first: Size,
  second: Size,
) {
  require is_valid(school, timetable), lesson < timetable.size
  require is_taught_in(school.lessons[lesson], timetable[lesson], first)
  require is_taught_in(school.lessons[lesson], timetable[lesson], second)

  claim first < school.periods.size and second < school.periods.size
  claim school.periods[first].day == school.periods[second].day
  claim school.periods[first].session == school.periods[second].session
  claim every id in school.lessons[lesson].people { not school.people[id].away.has(first) }
}
