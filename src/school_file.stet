// Reads a school from the files that describe it. README.md gives their format.
import ./blocks
import ./line_kinds
import ./meaning
import ./places { Places }
import ./records { Directory, Groups, InputError, Record, Source }
import ./school { Length, Lesson, Period, Person, Pin, Room, School }

// This catches a slip of the finger before it fills the memory. A course may have many such lines.
const max_lessons_on_a_line = 1000

pub fn parse(sources: [Source]) -> School {
  var lines = List<Record>()
  for source in sources {
    for record in records.parse(source) {
      line_kinds.check_outline(record)
      lines.push(record)
    }
  }

  school = from_lines(lines)
  if school.lessons.is_empty() {
    fail InputError {
      place: sources.map(source => source.name).join(", "),
      message: "no course is listed",
    }
  }

  school
}

// Each kind of line refers only to those that are read before it, so files can mix them freely.
fn from_lines(lines: [Record]) -> School {
  claim if succeeds { meaning.describes(lines, result) }

  periods = read_week(of_kind(lines, "day"))
  rooms = read_rooms(of_kind(lines, "room"), periods)
  teachers = read_teachers(of_kind(lines, "teacher"), periods)
  people = teachers + read_students(of_kind(lines, "class"))
  course_lines = of_kind(lines, "course")
  unnumbered = read_lessons(of_kind(lines, "lessons"), read_courses(course_lines, people))
  refuse_idle_courses(course_lines, unnumbered)
  lessons = blocks.with_blocks(of_kind(lines, "block"), unnumbered)
  pins = read_pins(of_kind(lines, "pin"), periods, rooms, lessons)
  School { periods, rooms, people, lessons, pins }
}

fn of_kind(lines: [Record], kind: Str) -> List<Record> { lines.filter(line => line.kind == kind) }

fn read_week(lines: [Record]) -> List<Period> {
  claim if succeeds { meaning.has_week(lines, result) }

  var periods = List<Period>(), taken = Directory.new<()>("day or period")
  for record in lines {
    line_kinds.check_fields(record)
    spec earlier = meaning.times_of(periods)
    days = record.names()
    for at, day in days {
      invariant meaning.times_of(periods)
        == earlier + record.named()[..at].flat_map(name => meaning.times_on(record, name))

      found = read_day(record, day)
      for period in found { taken.add(record, period.label(), ()) }
      taken.add(record, day, ())
      periods.append(found)
    }
  }

  periods
}

fn read_day(record: Record, day: Str) -> List<Period> {
  claim if succeeds { meaning.times_of(result) == meaning.times_on(record, day) }

  var periods = List<Period>()
  for session, names in record.text("periods").split('|').list() {
    invariant meaning.times_of(periods)
      == range_list(0, session).flat_map(each => meaning.times_in(record, day, each))

    periods.append(record.split_values(names).map(name => Period { day, name, session }))
  }

  periods
}

fn read_rooms(lines: [Record], periods: [Period]) -> List<Room> {
  claim if succeeds { meaning.has_rooms(lines, periods, result) }

  var rooms = List<Room>(), taken = Directory.new<()>("room")
  for record in lines {
    line_kinds.check_fields(record)
    spec earlier = rooms
    for at, name in record.names() {
      invariant earlier.is_prefix_of(rooms) and rooms.size == earlier.size + at
      invariant every i in 0..at {
        meaning.gives_room(record, periods, rooms[earlier.size + i])
          and rooms[earlier.size + i].name == record.named()[i]
      }

      invariant every room in rooms { taken.entries.has(room.name) }
      invariant every a in 0..rooms.size {
        every b in 0..a { rooms[a].name != rooms[b].name }
      }

      taken.add(record, name, ())
      rooms.push(read_room(record, periods, name))
    }
  }

  rooms
}

fn read_room(record: Record, periods: [Period], name: Str) -> Room {
  claim if succeeds and record.named().has(name.bytes) {
    meaning.gives_room(record, periods, result) and result.name == name
  }

  Room {
    name,
    seats: record.number("seats"),
    features: record.optional_values("has"),
    away: read_away(record, periods),
  }
}

fn read_away(record: Record, periods: [Period]) -> List<Size> {
  claim if succeeds { meaning.gives_away(record, periods, result) }

  if not record.has("away") { return [] }
  times = Groups("day or period", periods.map(names_of_period))
  times.find_all(record, record.values("away"))
}

fn read_teachers(lines: [Record], periods: [Period]) -> List<Person> {
  claim if succeeds {
    meaning.has_teachers(lines, periods, result) and meaning.are_distinct(result)
  }

  claim if succeeds {
    every person in result { person.role is :teacher }
  }

  var teachers = List<Person>(), taken = Directory.new<()>("teacher")
  for record in lines {
    line_kinds.check_fields(record)
    away = read_away(record, periods)
    for name in record.names() {
      invariant every person in teachers { taken.entries.has(person.name) }

      taken.add(record, name, ())
      teachers.push(Person { name, role: :teacher, away })
    }
  }

  teachers
}

fn read_students(lines: [Record]) -> List<Person> {
  claim if succeeds {
    meaning.has_students(lines, result) and meaning.are_distinct(result)
  }

  claim if succeeds {
    every person in result { person.role is :student }
  }

  var students = List<Person>(), taken = Directory.new<()>("class or student")
  for record in lines {
    invariant every person in students { taken.entries.has(person.name) }

    students.append(read_class(record, edit taken))
  }

  students
}

fn read_class(record: Record, edit taken: Directory<()>) -> List<Person> {
  claim if succeeds {
    result.map(person => person.name) == record.listed("students")
  }

  claim if succeeds {
    every person in result { meaning.gives_student(record, person) }
  }

  claim if succeeds { meaning.are_distinct(result) }
  claim if succeeds {
    every person in result {
      taken.entries.has(person.name) and not (old taken.entries).has(person.name)
    }
  }

  claim every name, _ in old taken.entries { taken.entries.has(name) }

  line_kinds.check_fields(record)
  class = record.only_name()
  names = record.values("students")
  for at, name in names {
    invariant every key: Text {
      taken.entries.has(key) == ((old taken.entries).has(key) or names[..at].has(key))
    }

    invariant every a in 0..at {
      not (old taken.entries).has(names[a]) and every b in 0..a { names[a] != names[b] }
    }

    taken.add(record, name, ())
  }

  taken.add(record, class, ())
  names.map(name => Person { name, role: :student, class })
}

fn names_of_period(period: Period) -> List<Text> { [period.day, period.label()] }

fn names_as_teacher(person: Person) -> List<Text> {
  if person.role is :teacher { [person.name] } else { [] }
}

fn names_as_student(person: Person) -> List<Text> {
  if person.role is not :student { return [] }
  if person.class is some(class) { [person.name, class] } else { [person.name] }
}

// Returns each course's teachers and students.
fn read_courses(lines: [Record], people: [Person]) -> Directory<List<Size>> {
  claim if succeeds {
    every course, ids in result.entries { meaning.is_course(lines, people, course, ids) }
  }

  teacher_names = Groups("teacher", people.map(names_as_teacher))
  student_names = Groups("class or student", people.map(names_as_student))
  var courses = Directory.new<List<Size>>("course")
  for line, record in lines {
    invariant every course, ids in courses.entries {
      meaning.is_course(lines[..line], people, course, ids)
    }

    invariant every earlier in lines[..line] {
      every name: Text {
        if earlier.named().has(name.bytes) { courses.entries.has(name) }
      }
    }

    line_kinds.check_fields(record)
    teachers = teacher_names.find_all(record, record.values("teacher"))
    students = student_names.find_all(record, record.values("students"))
    ids = teachers + students
    prove meaning.gives_people(record, people, ids)
    spec before = courses.entries
    names = record.names()
    for at, name in names {
      invariant every key: Text {
        if names[..at].has(key) {
          courses.entries.get(key) == ids and not before.has(key)
        } else {
          courses.entries.get(key) == before.get(key)
        }
      }

      courses.add(record, name, ids)
    }
  }

  courses
}

// Returns the lessons that a line asks of one course, with its singles first. Their numbers and
// blocks depend on other lines, and are left for `blocks.with_blocks`.
fn asked_for(record: Record, course: Str, people: [Size]) -> List<Lesson> {
  claim if succeeds {
    meaning.requests_of(result) == meaning.requests_for(record, course)
  }

  claim if succeeds {
    every lesson in result { lesson.course == course and lesson.people == people }
  }

  singles = record.optional_number("singles")
  doubles = record.optional_number("doubles")
  if not 1 <= singles + doubles <= max_lessons_on_a_line {
    fail record.error("a lessons line needs from 1 to {max_lessons_on_a_line} singles or doubles")
  }

  seats = record.optional_number("seats")
  needs = record.optional_values("needs")
  single = Lesson { course, number: 0, length: 1, people, seats, needs }
  List.filled(singles, single) + List.filled(doubles, Lesson { ..single, length: 2 })
}

fn read_lessons(lines: [Record], courses: Directory<List<Size>>) -> List<Lesson> {
  claim if succeeds { meaning.has_lessons(lines, result) }
  claim if succeeds {
    every lesson in result { courses.entries.get(lesson.course) == lesson.people }
  }

  var lessons = List<Lesson>()
  for line, record in lines {
    // The lessons so far are just those of the earlier lines.
    invariant meaning.has_lessons(lines[..line], lessons)

    line_kinds.check_fields(record)
    spec earlier = meaning.requests_of(lessons)
    for at, course in record.distinct_values(record.kind) {
      invariant meaning.requests_of(lessons)
        == earlier + record.named()[..at].flat_map(name => meaning.requests_for(record, name))

      lessons.append(asked_for(record, course, courses.find(record, course)))
    }
  }

  lessons
}

fn refuse_idle_courses(lines: [Record], lessons: [Lesson]) {
  taught = Set.of(lessons.map(lesson => lesson.course))
  for record in lines {
    if record.names().first_where(name => not taught.has(name)) is some(name) {
      fail record.error("the course \"{name}\" has no lessons line")
    }
  }
}

fn read_pins(lines: [Record], periods: [Period], rooms: [Room], lessons: [Lesson]) -> List<Pin> {
  claim if succeeds { meaning.has_pins(lines, periods, rooms, lessons, result) }

  lesson_ids = records.positions("lesson", lessons.map(lesson => lesson.label()))
  places = Places(periods, rooms)
  var pins = List.filled(lessons.size, Pin {})
  for record in lines {
    line_kinds.check_fields(record)
    name = record.text(record.kind)
    id = lesson_ids.find(record, name)
    if pins[id] != Pin {} { fail record.error("\"{name}\" is already pinned") }

    var pin = Pin {}
    if record.has("at") { pin.start = places.periods.find(record, record.text("at")) }
    if record.has("in") { pin.room = places.rooms.find(record, record.text("in")) }
    if pin == Pin {} { fail record.error("a pin line needs \"at\", \"in\" or both") }
    pins[id] = pin
  }

  pins
}
