import random
import ./budget { Budget }
import ./records { Source }
import ./solver
import ./test_helpers/drawn { draw }
import ./test_helpers/fixtures { school_of, small_school, small_timetable }
import ./test_helpers/model { Model, Slot }
import ./timetable_file

fn shown(view: View, name: Str?, more_days: Str = "") -> Text {
  school = school_of("{small_school}\n{more_days}")
  timetable = timetable_file.parse(school, Source { name: "t", text: small_timetable })
  grids(school, timetable, view, name).join("\n")
}

test "a teacher's week has both halves of a double, the breaks and the time away" {
  expect shown(:teacher, "Curie") == """
    Teacher Curie
       Mon      Tue
    1  Physics  (away)
        Lab
    2  Physics
        Lab

    3  Polish
        Lab

    """
}

test "a room's week says who teaches there" {
  expect shown(:room, "Hall") == """
    Room Hall
       Mon     Tue
    1  -       -
    2  -

    3  French
        Hugo

    """
}

test "each student sees only the elective that they picked" {
  expect shown(:student, "Ada").contains("Polish") and not shown(:student, "Ada").contains("French")
  expect shown(:student, none) == "{shown(:student, "Ada")}\n{shown(:student, "Ben")}"
  expect shown(:student, "Curie") == ""
}

test "a day with other breaks, or a sixth day, starts a new grid" {
  expect shown(:room, "Hall", "day Wed; periods 1 | 2").ends_with("\n\n   Wed\n1  -\n\n2  -\n")
  expect shown(:room, "Hall", "day Wed, Thu, Fri, Sat; periods 1").ends_with("\n\n   Sat\n1  -\n")
}

// One cell as a reader finds it, by its column's heading and its row's.
data Seen { period: Text, title: Text, detail: Text = "", follows_break: Bool }

// Returns the text of a line between each two of the columns' edges.
fn cut_columns(line: Str, edges: [Size]) -> List<Text> {
  List.filled_by(edges.size, at => {
    "{line[min(edges[at], line.size)..min(edges.get(at + 1) else line.size, line.size)].trim()}"
  })
}

// Reads a printed grid back, and returns its title and all of its cells.
fn read_grid(model: Model, grid: Str) -> (Text, List<Seen>) {
  lines = grid.lines()
  var cells = List<Seen>(), days = List<Str>(), edges = List<Size>()
  for at in 1..lines.size {
    line = lines[at]
    if line.is_empty() { continue }
    if model.week.any(period => line.words().has(period.day)) {
      days = line.words().list()
      edges = days.map(day => line.find_bytes(day) else panic("the day is on this line"))
    } else if not line.starts_with(" ") {
      next = lines.get(at + 1) else ""
      details = cut_columns(if next.starts_with(" ") { next } else { "" }, edges)
      for column, title in cut_columns(line, edges) {
        if title.is_empty() and details[column].is_empty() { continue }
        period = "{days[column]} {line[..edges[0]].trim()}"
        cells.push(Seen {
          period,
          title,
          detail: details[column],
          follows_break: lines[at - 1].is_empty(),
        })
      }
    }
  }

  (lines[0], cells.sorted_by(cell => cell.period))
}

fn expected_grid(model: Model, slots: [Slot], heading: Str, name: Str) -> (Text, List<Seen>) {
  var cells = List<Seen>()
  for at, period in model.week {
    var cell = Seen {
      period: period.label(),
      title: if model.is_away(name, at) { "(away)" } else { "-" },
      follows_break: model.week.get(at - 1) is some(last)
        and last.day == period.day
        and last.run != period.run,
    }

    for slot in slots.filter(slot => model.fills(slot, at)) {
      (lesson, room) = (model.lessons[slot.lesson], model.rooms[slot.room].name)
      if lesson.has(name) { (cell.title, cell.detail) = (lesson.course, room) }
      if room == name {
        (cell.title, cell.detail) = (lesson.course, lesson.teachers.join(", "))
      }
    }

    cells.push(cell)
  }

  ("{heading} {name}", cells.sorted_by(cell => cell.period))
}

test "on drawn schools, every cell of every grid says what the timetable file does" {
  are_rooms_away = each(false, true)
  var rng = random.new(1), timetables = 0, long_weeks = 0
  for _ in 0..500 {
    var drawn = draw(edit rng, :roomy)
    if are_rooms_away { drawn.draw_rooms_away(edit rng) }
    (school, model) = (drawn.parsed(), Model(drawn))
    var budget = Budget(1h, 10_000)
    :solved(timetable) = solver.solve(school, edit budget, 1) else continue
    slots = model.slots_in(timetable_file.format(school, timetable))
    for (view, heading, names) in [
      (View.teacher, "Teacher", model.teachers),
      (View.room, "Room", model.rooms.map(room => room.name)),
      (View.student, "Student", model.students),
    ] {
      expect grids(school, timetable, view, none).map(grid => read_grid(model, grid))
        == names.map(name => expected_grid(model, slots, heading, name))

      chosen = names[rng.below(names.size)]
      expect grids(school, timetable, view, chosen).map(grid => read_grid(model, grid))
        == [expected_grid(model, slots, heading, chosen)]
    }

    timetables += 1
    long_weeks += Int(drawn.days.sum(line => line.names.size) > max_columns)
  }

  expect timetables > 100 and long_weeks > 50
}
