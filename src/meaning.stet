// What the lines of a school's files mean. These definitions never run. The reader is proved to
// follow them, so read them against the format in README.md.
import ./records { Record, names_in }
import ./rules
import ./school { Lesson, Period, Person, Pin, Placement, Room, School }

// The school has all that the lines say, and nothing else.
pub spec fn describes(lines: [Record], school: School) -> Bool {
  has_week(of_kind(lines, "day"), school.periods)
    and has_rooms(of_kind(lines, "room"), school.periods, school.rooms)
    and has_teachers(of_kind(lines, "teacher"), school.periods, school.people)
    and has_students(of_kind(lines, "class"), school.people)
    and are_distinct(school.people)
    and has_courses(of_kind(lines, "course"), school.people, school.lessons)
    and has_lessons(of_kind(lines, "lessons"), school.lessons)
    and are_numbered(school.lessons)
    and have_distinct_names(of_kind(lines, "block"))
    and has_blocks(of_kind(lines, "block"), school.lessons)
    and has_pins(of_kind(lines, "pin"), school.periods, school.rooms, school.lessons, school.pins)
}

pub spec fn of_kind(lines: [Record], kind: Str) -> [Record] {
  lines.filter(line => line.kind == kind)
}

pub spec data Time { day: List<u8>, name: List<u8>, session: Int }

pub spec fn times_of(periods: [Period]) -> [Time] {
  periods.map(period => Time {
    day: period.day.bytes,
    name: period.name.bytes,
    session: period.session,
  })
}

// A bar begins a new session.
pub spec fn times_in(line: Record, day: [u8], session: Int) -> [Time] {
  names = line.field("periods").parts('|').get(session) else []
  names_in(names).map(name => Time { day, name, session })
}

pub spec fn times_on(line: Record, day: [u8]) -> [Time] {
  range_list(0, line.field("periods").parts('|').size)
    .flat_map(session => times_in(line, day, session))
}

pub spec fn times_from(line: Record) -> [Time] { line.named().flat_map(day => times_on(line, day)) }

// The week has each day's periods, in the order that they're listed.
pub spec fn has_week(lines: [Record], periods: [Period]) -> Bool {
  times_of(periods) == lines.flat_map(line => times_from(line))
}

pub spec fn gives_room(line: Record, periods: [Period], room: Room) -> Bool {
  line.named().has(room.name.bytes)
    and room.seats == line.amount("seats")
    and room.features == line.listed("has")
    and gives_away(line, periods, room.away)
}

// The rooms are those that are listed, each once.
pub spec fn has_rooms(lines: [Record], periods: [Period], rooms: [Room]) -> Bool {
  (every room in rooms {
    any line in lines { gives_room(line, periods, room) }
  })
    and (every line in lines {
      every name in line.named() {
        any room in rooms { room.name == name }
      }
    })
    and every a in 0..rooms.size {
      every b in 0..a { rooms[a].name != rooms[b].name }
    }
}

// A teacher or a room is away in the periods that are named, and all through the days that are.
pub spec fn gives_away(line: Record, periods: [Period], away: [Size]) -> Bool {
  every id, period in periods {
    away.has(id) == any time in line.listed("away") {
      time == period.day or time == "{period.day} {period.name}"
    }
  }
}

pub spec fn gives_teacher(line: Record, periods: [Period], person: Person) -> Bool {
  person.role is :teacher
    and line.named().has(person.name.bytes)
    and gives_away(line, periods, person.away)
}

pub spec fn gives_student(line: Record, person: Person) -> Bool {
  person.role is :student
    and line.listed("students").has(person.name.bytes)
    and person.class is some(class)
    and line.named() == [class.bytes]
    and person.away.size == 0
}

pub spec fn has_teachers(lines: [Record], periods: [Period], people: [Person]) -> Bool {
  (every person in people {
    person.role is :student or any line in lines { gives_teacher(line, periods, person) }
  })
    and every line in lines {
      every name in line.named() {
        any person in people { person.name == name and gives_teacher(line, periods, person) }
      }
    }
}

pub spec fn has_students(lines: [Record], people: [Person]) -> Bool {
  (every person in people {
    person.role is :teacher or any line in lines { gives_student(line, person) }
  })
    and every line in lines {
      every name in line.listed("students") {
        any person in people { person.name == name and gives_student(line, person) }
      }
    }
}

// A student who was read twice would take two seats.
pub spec fn are_distinct(people: [Person]) -> Bool {
  every a in 0..people.size {
    every b in 0..a {
      people[a].role != people[b].role or people[a].name != people[b].name
    }
  }
}

spec fn is_on_course(line: Record, person: Person) -> Bool {
  match person.role {
    :teacher => line.listed("teacher").has(person.name.bytes)
    :student => line.listed("students").has(person.name.bytes)
      or (person.class is some(class) and line.listed("students").has(class.bytes))
  }
}

// Someone who is named twice, or also by their class, still takes one seat.
pub spec fn gives_people(line: Record, people: [Person], ids: [Size]) -> Bool {
  opaque
  (every id, person in people { ids.has(id) == is_on_course(line, person) })
    and every a in 0..ids.size {
      every b in 0..a { ids[a] != ids[b] }
    }
}

pub spec fn is_course(lines: [Record], people: [Person], course: [u8], ids: [Size]) -> Bool {
  (any line in lines { line.named().has(course) }) and every line in lines {
    if line.named().has(course) { gives_people(line, people, ids) }
  }
}

// Each lesson has its course's teachers and students, and nobody else.
pub spec fn has_courses(lines: [Record], people: [Person], lessons: [Lesson]) -> Bool {
  every lesson in lessons { is_course(lines, people, lesson.course, lesson.people) }
}

pub spec data Request { course: List<u8>, length: Int, seats: Int, needs: List<List<u8>> }

pub spec fn request_of(lesson: Lesson) -> Request {
  needs = lesson.needs.map(need => need.bytes)
  Request { course: lesson.course.bytes, length: lesson.length, seats: lesson.seats, needs }
}

pub spec fn requests_of(lessons: [Lesson]) -> [Request] {
  lessons.map(lesson => request_of(lesson))
}

pub spec fn requests_for(line: Record, course: [u8]) -> [Request] {
  opaque
  range_list(0, line.amount("singles") + line.amount("doubles")).map(at => Request {
    course,
    length: if at < line.amount("singles") { 1 } else { 2 },
    seats: line.amount("seats"),
    needs: line.listed("needs"),
  })
}

pub spec fn requests_from(line: Record) -> [Request] {
  line.named().flat_map(course => requests_for(line, course))
}

// The lessons are those that are asked for, in that order.
pub spec fn has_lessons(lines: [Record], lessons: [Lesson]) -> Bool {
  requests_of(lessons) == lines.flat_map(line => requests_from(line))
}

pub spec fn are_numbered(lessons: [Lesson]) -> Bool {
  every id, lesson in lessons {
    lesson.number == 1 + lessons[..id].count(other => other.course == lesson.course)
  }
}

// The positions of a course's singles, or of its doubles.
pub spec fn lessons_of(lessons: [Lesson], course: [u8], length: Int) -> [Int] {
  opaque

  claim every a in 0..result.size {
    every b in 0..a { result[b] < result[a] }
  }

  claim every id in result {
    0 <= id < lessons.size and lessons[id].course == course and lessons[id].length == length
  }

  claim every id, lesson in lessons {
    if lesson.course == course and lesson.length == length { result.has(id) }
  }

  range_list(0, lessons.size)
    .filter(id => lessons.get(id) is some(lesson) and lesson.course == course)
    .filter(id => lessons.get(id)?.length == length)
}

// How many singles the block's first elective has, or how many doubles.
pub spec fn lesson_count(line: Record, lessons: [Lesson], length: Int) -> Int {
  lessons_of(lessons, line.listed("electives").first() else [], length).size
}

// The elective has as many singles, or doubles, as the first one, and they're in the line's block.
pub spec fn is_in_block(line: Record, lessons: [Lesson], elective: [u8], length: Int) -> Bool {
  own = lessons_of(lessons, elective, length)
  own.size == lesson_count(line, lessons, length) and every id in own {
    lessons[id].block is some(block) and line.named() == [block.bytes]
  }
}

pub spec fn have_distinct_names(lines: [Record]) -> Bool {
  every a in 0..lines.size {
    every b in 0..a { lines[a].named() != lines[b].named() }
  }
}

pub spec fn is_elective(lines: [Record], course: [u8]) -> Bool {
  any line in lines { line.listed("electives").has(course) }
}

pub spec fn has_blocks(lines: [Record], lessons: [Lesson]) -> Bool {
  (every line in lines {
    every elective in line.listed("electives") {
      every length in 1..3 { is_in_block(line, lessons, elective, length) }
    }
  }) and every lesson in lessons { is_elective(lines, lesson.course) or lesson.block is none }
}

pub spec fn gives_pin(
  line: Record,
  periods: [Period],
  rooms: [Room],
  lesson: Lesson,
  pin: Pin,
) -> Bool {
  line.field(line.kind) == "{lesson.course} #{lesson.number}"
    and line.has("at") == (pin.start is not none)
    and line.has("in") == (pin.room is not none)
    and pin != Pin {}
    and (if pin.start is some(start) {
      periods.get(start) is some(period) and line.field("at") == "{period.day} {period.name}"
    })
    and if pin.room is some(id) {
      rooms.get(id) is some(room) and line.field("in") == room.name
    }
}

// Each line's lesson is pinned as the line says, and no other lesson is pinned.
pub spec fn has_pins(
  lines: [Record],
  periods: [Period],
  rooms: [Room],
  lessons: [Lesson],
  pins: [Pin],
) -> Bool {
  pins.size == lessons.size
    and (every line in lines {
      any id, lesson in lessons { gives_pin(line, periods, rooms, lesson, pins[id]) }
    })
    and every id, lesson in lessons {
      pins[id] == Pin {} or any line in lines { gives_pin(line, periods, rooms, lesson, pins[id]) }
    }
}

// The lemmas below say what a block line means to those who follow the timetable.

// Whenever one elective is being taught, so is each of the others, so no student is left without
// one.
pub proof fn electives_run_together(
  lines: [Record],
  school: School,
  timetable: [Placement?],
  block: Record,
  id: Size,
  other: Str,
  period: Size,
) {
  require describes(lines, school), rules.is_valid(school, timetable), id < school.lessons.size
  require block.kind == "block", any line in lines { identical(line, block) }
  require block.listed("electives").has(school.lessons[id].course.bytes)
  require block.listed("electives").has(other.bytes)
  require rules.is_taught_in(school.lessons[id], timetable[id], period)

  claim any partner, lesson in school.lessons {
    lesson.course == other and rules.is_taught_in(lesson, timetable[partner], period)
  }

  Lesson { course, length, .. } = school.lessons[id]
  prove is_in_block(block, school.lessons, course, length)
  prove is_in_block(block, school.lessons, other, length)
  if lessons_of(school.lessons, other, length).first() is some(partner) {
    rules.blocks_run_together(school, timetable, id, partner, period)
  }
}

// Only the electives of one block line ever have to run together. If any other lessons did, a
// school that has a timetable could be called impossible.
pub proof fn only_electives_are_tied(lines: [Record], school: School, a: Size, b: Size) {
  require describes(lines, school), a < b < school.lessons.size
  require rules.share_a_block(school.lessons[a], school.lessons[b])

  claim any line in lines {
    line.kind == "block"
      and line.listed("electives").has(school.lessons[a].course.bytes)
      and line.listed("electives").has(school.lessons[b].course.bytes)
  }

  blocks = of_kind(lines, "block")
  block_is_named_by_its_line(blocks, school.lessons, a)
  block_is_named_by_its_line(blocks, school.lessons, b)
}

spec fn block_of(blocks: [Record], lesson: Lesson) -> Int? {
  blocks.find_where(line => line.listed("electives").has(lesson.course.bytes))
}

proof fn block_is_named_by_its_line(blocks: [Record], lessons: [Lesson], id: Size) {
  require has_blocks(blocks, lessons), id < lessons.size
  claim if block_of(blocks, lessons[id]) is some(at) {
    lessons[id].block is some(name) and blocks[at].named() == [name.bytes]
  } else {
    lessons[id].block is none
  }

  if block_of(blocks, lessons[id]) is some(at) {
    prove is_in_block(blocks[at], lessons, lessons[id].course, lessons[id].length)
  }
}
