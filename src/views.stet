// Lays out the week of each teacher, room or student as a grid, with a column for each day.
import unicode
import ./rules
import ./school { Lesson, Period, Placement, Role, School }

// More days than this would be too wide for a terminal or a page.
const max_columns = 5

pub type View = teacher | room | student

// What one period shows: the course, and under it where or by whom it's taught.
type Cell { title: Text, detail: Text = "" }

// A day's periods are those from `first` on.
type Day { name: Text, first: Size, periods: List<Period> }

// Returns a grid for each teacher, room or student, or only for the one with the given name.
// The timetable has to be valid, since a cell has room for only one lesson.
pub fn grids(school: School, timetable: [Placement?], view: View, name: Str?) -> List<Text> {
  proved require rules.is_valid(school, timetable)

  var found = List<Text>()
  role: Role? = match view {
    :teacher => :teacher
    :student => :student
    :room => none
  }

  if view is :room {
    for id, room in school.rooms {
      if name is some(wanted) and wanted != room.name { continue }
      found.push("Room {room.name}\n{draw_week(school, room_week(school, timetable, id))}")
    }
  }

  for id, person in school.people {
    if person.role != role or (name is some(wanted) and wanted != person.name) { continue }
    title = if person.role is :teacher { "Teacher" } else { "Student" }
    found.push("{title} {person.name}\n{draw_week(school, person_week(school, timetable, id))}")
  }

  found
}

fn empty_week(school: School, away: [Size]) -> List<Cell> {
  var week = List.filled(school.periods.size, Cell { title: "-" })
  for period in away { week[period] = Cell { title: "(away)" } }
  week
}

fn book(edit week: [Cell], lesson: Lesson, placed: Placement, detail: Str) {
  for period in placed.start..placed.start + lesson.length {
    week[period] = Cell { title: lesson.course, detail }
  }
}

fn person_week(school: School, timetable: [Placement?], person: Size) -> List<Cell> {
  require person < school.people.size
  proved require rules.is_valid(school, timetable)
  claim result.size == school.periods.size

  // Each period of each of the person's lessons shows its course and its room.
  claim every period, cell in result {
    every id, lesson in school.lessons {
      if lesson.people.has(person) and rules.is_taught_in(lesson, timetable[id], period) {
        cell.title == lesson.course
          and timetable[id] is some(placed)
          and cell.detail == school.rooms[placed.room].name
      }
    }
  }

  // Any other period shows that they're away or free.
  claim every period, cell in result {
    (any id, lesson in school.lessons {
      lesson.people.has(person) and rules.is_taught_in(lesson, timetable[id], period)
    })
      or (cell.detail == ""
        and cell.title == if school.people[person].away.has(period) { "(away)" } else { "-" })
  }

  var week = empty_week(school, school.people[person].away)
  for id, lesson in school.lessons {
    if lesson.people.has(person) and timetable[id] is some(placed) {
      book(edit week, lesson, placed, school.rooms[placed.room].name)
    }
  }

  week
}

fn room_week(school: School, timetable: [Placement?], room: Size) -> List<Cell> {
  require room < school.rooms.size
  proved require rules.is_valid(school, timetable)
  claim result.size == school.periods.size

  // Each period of each lesson in the room shows its course.
  claim every period, cell in result {
    every id, lesson in school.lessons {
      if timetable[id]?.room == room and rules.is_taught_in(lesson, timetable[id], period) {
        cell.title == lesson.course
      }
    }
  }

  // Each period in which it's away says so.
  claim every period, cell in result {
    if school.rooms[room].away.has(period) { cell.title == "(away)" and cell.detail == "" }
  }

  // Any other period shows that it's free.
  claim every period, cell in result {
    (any id, lesson in school.lessons {
      timetable[id]?.room == room and rules.is_taught_in(lesson, timetable[id], period)
    })
      or school.rooms[room].away.has(period)
      or (cell.title == "-" and cell.detail == "")
  }

  var week = empty_week(school, school.rooms[room].away)
  for id, lesson in school.lessons {
    if timetable[id] is some(placed) and placed.room == room {
      teachers = lesson.people.filter(person => school.people[person].role is :teacher)
      book(edit week, lesson, placed, teachers.map(person => school.people[person].name).join(", "))
    }
  }

  week
}

fn days_of(school: School) -> List<Day> {
  var days = List<Day>()
  for at, period in school.periods {
    if days.last()?.name != period.day {
      days.push(Day { name: period.day, first: at, periods: [] })
    }

    days[days.size - 1].periods.push(period)
  }

  days
}

// Days can share a grid's rows if they only differ in when they end.
fn have_same_rows(a: Day, b: Day) -> Bool {
  every at in 0..min(a.periods.size, b.periods.size) {
    a.periods[at].name == b.periods[at].name and a.periods[at].session == b.periods[at].session
  }
}

fn draw_week(school: School, week: [Cell]) -> Text {
  var text = "", columns = List<Day>()
  for day in days_of(school) {
    if columns.size == max_columns or not columns.all(other => have_same_rows(day, other)) {
      text.add("{draw_days(columns, week)}\n")
      columns.clear()
    }

    columns.push(day)
  }

  text + draw_days(columns, week)
}

fn draw_days(days: [Day], week: [Cell]) -> Text {
  longest = days.max_by(day => day.periods.size) else return ""
  var rows: List<List<Text>> = [[""] + days.map(day => day.name)]
  for at, period in longest.periods {
    if at > 0 and period.session != longest.periods[at - 1].session { rows.push([]) }
    cells =
      days.map(day => if at < day.periods.size { week[day.first + at] } else { Cell { title: "" } })
    rows.push([period.name] + cells.map(cell => cell.title))
    if cells.any(cell => not cell.detail.is_empty()) {
      rows.push([""] + cells.map(cell => " {cell.detail}"))
    }
  }

  unicode.format_table(rows, []).lines().map(line => "{line.trim_end()}\n").join("")
}
