// The file that holds a timetable, which is meant to be edited by hand. It has a line for each
// lesson:
//
//     double 7A Science #3; at Mon 3; in Lab 1
import ./places { Places }
import ./records { Record, Source }
import ./school { Lesson, Placement, School, Timetable }

const heading = "# One line for each lesson. A double is listed at its first period, and fills the next one too.\n"

pub fn format(school: School, timetable: [Placement?]) -> Text {
  var text = "{heading}"
  for id, lesson in school.lessons {
    placed = timetable[id] else continue
    time = school.periods[placed.start].label()
    text.add("{lesson.kind()} {lesson.label()}; at {time}; in {school.rooms[placed.room].name}\n")
  }

  text
}

// Fails if the file can't be understood. Whether its timetable keeps the rules is another question.
pub fn parse(school: School, source: Source) -> Timetable {
  from_lines(school, lines_of(school, source))
}

pub fn lines_of(school: School, source: Source) -> List<Record> {
  // A school can list "Hall,#B", and then the line that `format` writes ends with "in #B".
  names = school.lessons.map(lesson => lesson.label())
    + school.periods.map(period => period.label())
    + school.rooms.map(room => room.name)

  records.parse(source, names)
}

// Fails if the line has a kind or a field that a timetable's lines don't.
pub fn lesson_name(record: Record) -> Text {
  claim if succeeds { result == record.field(record.kind) }

  if record.kind != "single" and record.kind != "double" {
    fail record.error("a line can't begin with \"{record.kind}\", only with single or double")
  }

  record.allow_only(["at", "in"])
  record.text(record.kind)
}

spec fn says(record: Record, school: School, lesson: Lesson, placed: Placement?) -> Bool {
  placed is some(at)
    and record.kind == (if lesson.length == 1 { "single" } else { "double" })
    and record.field(record.kind) == "{lesson.course} #{lesson.number}"
    and school.periods.get(at.start) is some(period)
    and record.field("at") == "{period.day} {period.name}"
    and school.rooms.get(at.room) is some(room)
    and record.field("in") == room.name
}

// Each line's lesson is where the line says, and no other lesson is placed.
pub spec fn describes(lines: [Record], school: School, timetable: [Placement?]) -> Bool {
  timetable.size == school.lessons.size
    and (every record in lines {
      any id, lesson in school.lessons { says(record, school, lesson, timetable[id]) }
    })
    and every id, lesson in school.lessons {
      timetable[id] is none or any record in lines { says(record, school, lesson, timetable[id]) }
    }
}

fn from_lines(school: School, lines: [Record]) -> Timetable {
  claim if succeeds { describes(lines, school, result) }

  lessons = records.positions("lesson", school.lessons.map(lesson => lesson.label()))
  places = Places(school.periods, school.rooms)
  var timetable: Timetable = List.filled(school.lessons.size, none)
  for record in lines {
    name = lesson_name(record)
    id = lessons.find(record, name)
    kind = school.lessons[id].kind()
    if record.kind != kind { fail record.error("\"{name}\" is a {kind}") }
    if timetable[id] is not none { fail record.error("\"{name}\" is listed twice") }

    timetable[id] = Placement {
      start: places.periods.find(record, record.text("at")),
      room: places.rooms.find(record, record.text("in")),
    }
  }

  timetable
}
