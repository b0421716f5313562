// The timetable that a revision starts from. The school may have changed since its file was
// written, so that can name lessons, periods and rooms that are gone.
import ./places { Places }
import ./records { Record, Source }
import ./school { Lesson, Placement, School, Timetable }
import ./timetable_file

// A line of the file. `start` and `room` are none if the school no longer has them.
pub data Line { lesson: Text, time: Text, room_name: Text, start: Size?, room: Size? }

pub data Earlier {
  lines: List<Line?>,   // for each lesson
  dropped: List<Line>,  // those that match no lesson, in the file's order
}

pub fn Line.placement(self) -> Placement? { Placement { start: try @start, room: try @room } }

// A lesson is left out if it had no line, or if its period or room is gone.
pub fn Earlier.timetable(self) -> Timetable { @lines.map(line => (try line).placement()) }

pub fn parse(school: School, source: Source) -> Earlier {
  from_lines(school, timetable_file.lines_of(school, source))
}

spec fn matches(record: Record, lesson: Lesson) -> Bool {
  record.kind == (if lesson.length == 1 { "single" } else { "double" })
    and record.field(record.kind) == "{lesson.course} #{lesson.number}"
}

spec fn gives(record: Record, school: School, line: Line) -> Bool {
  line.lesson == record.field(record.kind)
    and line.time == record.field("at")
    and line.room_name == record.field("in")
    and (if line.start is some(start) {
      school.periods.get(start) is some(period) and line.time == "{period.day} {period.name}"
    } else {
      every period in school.periods { line.time != "{period.day} {period.name}" }
    })
    and if line.room is some(id) {
      school.rooms.get(id) is some(room) and line.room_name == room.name
    } else {
      every room in school.rooms { line.room_name != room.name }
    }
}

// Each lesson has the line with its kind, course and number, if there is one.
pub spec fn describes(lines: [Record], school: School, earlier: Earlier) -> Bool {
  earlier.lines.size == school.lessons.size and every id, lesson in school.lessons {
    if earlier.lines[id] is some(line) {
      any record in lines { matches(record, lesson) and gives(record, school, line) }
    } else {
      every record in lines { not matches(record, lesson) }
    }
  }
}

fn from_lines(school: School, lines: [Record]) -> Earlier {
  claim if succeeds { describes(lines, school, result) }

  places = Places(school.periods, school.rooms)
  var listed = Map<(Text, Text), Line>()
  for at, record in lines {
    invariant every key, line in listed {
      any done in lines[..at] {
        done.kind == key.0 and line.lesson == key.1 and gives(done, school, line)
      }
    }

    invariant every done in lines[..at] {
      every name: Text {
        if done.field(done.kind) == name { listed.has((done.kind, name)) }
      }
    }

    lesson = timetable_file.lesson_name(record)
    if not has_number(lesson) { fail record.error("\"{lesson}\" needs a number, such as #1") }
    if listed.has((record.kind, lesson)) { fail record.error("\"{lesson}\" is listed twice") }

    (time, room_name) = (record.text("at"), record.text("in"))
    (start, room) = (places.periods.entries.get(time), places.rooms.entries.get(room_name))
    listed[(record.kind, lesson)] = Line { lesson, time, room_name, start, room }
  }

  keys: List<(Text, Text)> = school.lessons.map(lesson => ("{lesson.kind()}", lesson.label()))
  known = Set.of(keys)
  Earlier {
    lines: keys.map(key => listed.get(key)),
    dropped: listed.filter_map((key, line) => if known.has(key) { none } else { line }),
  }
}

fn has_number(lesson: Str) -> Bool {
  (course, number) = lesson.cut_last('#')
  course.ends_with(" ") and number is some(digits) and digits.parse_digits(10) is not none
}
