// The file that holds a timetable, which is meant to be edited by hand. It has a line for each
// lesson:
//
//     double 7A Science #3; at Mon 3; in Lab 1
import ./records { Source }
import ./school { Placement, School, Timetable }

const heading = "# One line for each lesson. A double is listed at its first period, and fills the next one too.\n"

pub fn format(school: School, timetable: [Placement?]) -> Text {
  var text = "{heading}"
  for id, lesson in school.lessons {
    placed = timetable[id] else continue
    time = school.periods[placed.start].label()
    text.add("{lesson.kind()} {lesson.label()}; at {time}; in {school.rooms[placed.room].name}\n")
  }

  text
}

// Fails if the file can't be understood. Whether its timetable keeps the rules is another question.
pub fn parse(school: School, source: Source) -> Timetable {
  lessons = records.positions("lesson", school.lessons.map(lesson => lesson.label()))
  periods = records.positions("period", school.periods.map(period => period.label()))
  rooms = records.positions("room", school.rooms.map(room => room.name))
  var timetable: Timetable = List.filled(school.lessons.size, none)
  for record in records.parse(source) {
    if record.kind != "single" and record.kind != "double" {
      fail record.error("a line can't begin with \"{record.kind}\", only with single or double")
    }

    record.allow_only(["at", "in"])
    name = record.text(record.kind)
    id = lessons.find(record, name)
    kind = school.lessons[id].kind()
    if record.kind != kind { fail record.error("\"{name}\" is a {kind}") }
    if timetable[id] is not none { fail record.error("\"{name}\" is listed twice") }

    timetable[id] = Placement {
      start: periods.find(record, record.text("at")),
      room: rooms.find(record, record.text("in")),
    }
  }

  timetable
}
