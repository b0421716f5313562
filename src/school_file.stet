// Reads a school from the files that describe it. README.md gives their format.
import ./records { Directory, InputError, Record, Source }
import ./school { Length, Lesson, Period, Person, Room, School }

// This catches a slip of the finger before it fills the memory. A course may have many such lines.
const max_lessons_on_a_line = 1000

// The kinds of line, in the order that they're read. Each refers only to the kinds before it, so
// the files can have them in any order.
type Kind = day | room | teacher | class | course | lessons | block

// `lessons` are positions in the school's list, and `record` is the line that declared the course.
type Course { name: Text, people: List<Size>, lessons: List<Size> = [], record: Record }

type Builder {
  periods: List<Period> = [],
  rooms: List<Room> = [],
  people: List<Person> = [],
  lessons: List<Lesson> = [],
  courses: List<Course> = [],
  time_names: Directory<List<Size>> = Directory.new("day or period"),
  room_names: Directory<()> = Directory.new("room"),
  teacher_names: Directory<Size> = Directory.new("teacher"),
  student_names: Directory<List<Size>> = Directory.new("class or student"),
  course_names: Directory<Size> = Directory.new("course"),
  block_names: Directory<()> = Directory.new("block"),
}

pub fn parse(sources: [Source]) -> School {
  var lines = List<(Kind, Record)>()
  for source in sources {
    for record in records.parse(source) { lines.push((kind_of(record), record)) }
  }

  lines.sort_by_int(((kind, _)) => Int(kind))
  var builder = Builder {}
  for (kind, record) in lines {
    match kind {
      :day => builder.add_days(record)
      :room => builder.add_rooms(record)
      :teacher => builder.add_teachers(record)
      :class => builder.add_class(record)
      :course => builder.add_courses(record)
      :lessons => builder.add_lessons(record)
      :block => builder.add_block(record)
    }
  }

  if builder.courses.is_empty() {
    fail InputError {
      place: sources.map(source => source.name).join(", "),
      message: "no course is listed",
    }
  }

  if builder.courses.first_where(course => course.lessons.is_empty()) is some(course) {
    fail course.record.error("the course \"{course.name}\" has no lessons line")
  }

  Builder { periods, rooms, people, lessons, .. } = take builder
  School { periods, rooms, people, lessons }
}

fn kind_of(record: Record) -> Kind {
  Kind.from_name(record.kind) else {
    kinds = Kind.all.map(kind => kind.name).join(", ")
    fail record.error("a line can't begin with \"{record.kind}\", only with {kinds}")
  }
}

fn only_name(record: Record) -> Text {
  [name] = record.names() else fail record.error("a {record.kind} line takes just one name")
  name
}

fn Builder.add_days(edit self, record: Record) {
  record.allow_only(["periods"])
  for day in record.names() {
    first = @periods.size
    for session, names in record.text("periods").split('|').list() {
      for name in record.split_values(names) {
        period = Period { day, name, session }
        @time_names.add(record, period.label(), [@periods.size])
        @periods.push(period)
      }
    }

    @time_names.add(record, day, List.filled_by(@periods.size - first, at => Size(first + at)))
  }
}

fn Builder.add_rooms(edit self, record: Record) {
  record.allow_only(["seats", "has"])
  for name in record.names() {
    @room_names.add(record, name, ())
    @rooms.push(Room {
      name,
      seats: record.number("seats"),
      features: record.optional_values("has"),
    })
  }
}

fn Builder.add_teachers(edit self, record: Record) {
  record.allow_only(["away"])
  var away = Set<Size>()
  for time in record.optional_values("away") { away.extend(@time_names.find(record, time)) }
  for name in record.names() {
    @teacher_names.add(record, name, @people.size)
    @people.push(Person { name, role: :teacher, away: away.keys() })
  }
}

fn Builder.add_class(edit self, record: Record) {
  record.allow_only(["students"])
  var members = List<Size>()
  for name in record.values("students") {
    @student_names.add(record, name, [@people.size])
    members.push(@people.size)
    @people.push(Person { name, role: :student })
  }

  @student_names.add(record, only_name(record), members)
}

fn Builder.add_courses(edit self, record: Record) {
  record.allow_only(["teacher", "students"])
  var people = Set<Size>()
  for name in record.values("teacher") { people.add(@teacher_names.find(record, name)) }
  for name in record.values("students") { people.extend(@student_names.find(record, name)) }
  for name in record.names() {
    @course_names.add(record, name, @courses.size)
    @courses.push(Course { name, people: people.keys(), record })
  }
}

// Returns the lengths of the lessons that a line asks for, with its singles first.
fn lesson_lengths(record: Record) -> List<Length> {
  singles = record.optional_number("singles")
  doubles = record.optional_number("doubles")
  if not 1 <= singles + doubles <= max_lessons_on_a_line {
    fail record.error("a lessons line needs from 1 to {max_lessons_on_a_line} singles or doubles")
  }

  List.filled(singles, Length(1)) + List.filled(doubles, Length(2))
}

// Returns the positions of the courses that a field names.
fn Builder.named_courses(self, record: Record, keyword: Str) -> List<Size> {
  var found = List<Size>()
  for name in record.values(keyword) {
    id = @course_names.find(record, name)
    if found.has(id) { fail record.error("\"{name}\" is named twice") }
    found.push(id)
  }

  found
}

fn Builder.add_lessons(edit self, record: Record) {
  record.allow_only(["singles", "doubles", "needs", "seats"])
  for id in @named_courses(record, "lessons") {
    edit course = @courses[id]
    for length in lesson_lengths(record) {
      leader = @lessons.size
      course.lessons.push(leader)
      @lessons.push(Lesson {
        course: course.name,
        number: course.lessons.size,
        length,
        people: course.people,
        seats: record.optional_number("seats"),
        needs: record.optional_values("needs"),
        leader,
      })
    }
  }
}

fn Builder.lessons_of_length(self, course: Size, length: Length) -> List<Size> {
  @courses[course].lessons.filter(id => @lessons[id].length == length)
}

// Each elective's nth single runs with the first elective's nth single, and likewise its doubles.
fn Builder.add_block(edit self, record: Record) {
  record.allow_only(["electives"])
  name = only_name(record)
  @block_names.add(record, name, ())
  electives = @named_courses(record, "electives")
  for elective in electives {
    for length in [Length(1), Length(2)] {
      leaders = @lessons_of_length(electives[0], length)
      followers = @lessons_of_length(elective, length)
      if followers.size != leaders.size {
        pair = "\"{@courses[electives[0]].name}\" and \"{@courses[elective].name}\""
        fail record.error("{pair} need the same singles and doubles to run together")
      }

      for at, id in followers {
        edit lesson = @lessons[id]
        if lesson.block is some(other) {
          fail record.error("\"{lesson.course}\" is already in the block \"{other}\"")
        }

        lesson.block = name
        lesson.leader = leaders[at]
      }
    }
  }
}
