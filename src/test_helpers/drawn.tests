// Draws small schools that use every part of the file format, and writes their files. Each record
// below is one line of a file.
import random { Rng }
import ../budget { Budget }
import ../records { Source }
import ../school { School }
import ../school_file
import ../solver { Verdict }
import ./model { Model }

pub data Days { names: List<Text>, sessions: List<List<Text>> }
pub data Rooms { names: List<Text>, seats: Int, features: List<Text>, away: List<Text> = [] }
pub data Teachers { names: List<Text>, away: List<Text> }
pub data Class { name: Text, students: List<Text> }
pub data Courses { names: List<Text>, teachers: List<Text>, students: List<Text> }
pub data Lessons { courses: List<Text>, singles: Int, doubles: Int, needs: List<Text>, seats: Int }
pub data Block { name: Text, electives: List<Text> }
pub data Pinned { lesson: Text, time: Text?, room: Text? }

pub data DrawnSchool {
  days: List<Days> = [],
  rooms: List<Rooms> = [],
  teachers: List<Teachers> = [],
  classes: List<Class> = [],
  courses: List<Courses> = [],
  lessons: List<Lessons> = [],
  blocks: List<Block> = [],
  pins: List<Pinned> = [],
  files: List<Source> = [],
}

// The model can try every timetable of a tight school. A roomy one usually has a timetable.
pub table Scale | min_periods: Int | max_periods: Int | max_lessons: Int {
  tight         | 4                | 6                | 7
  roomy         | 10               | 26               | 12
}

const teacher_names: List<Text> = ["T0", "T1", "T2", "T3", "T4"]
const student_names: List<Text> = ["S0", "S1", "S2", "S3", "S4"]
const feature_names: List<Text> = ["lab", "gas"]

pub fn draw(edit rng: Rng, scale: Scale) -> DrawnSchool {
  var drawn = DrawnSchool {}
  drawn.draw_week(edit rng, rng.between(scale.min_periods, scale.max_periods))
  drawn.draw_rooms(edit rng)
  drawn.draw_people(edit rng)

  var lessons_left = rng.between(4, scale.max_lessons)
  while lessons_left > 0 { lessons_left -= drawn.draw_courses(edit rng, lessons_left) }
  rng.shuffle(edit drawn.lessons)
  drawn.files = scatter(edit rng, drawn.lines_by_kind())
  drawn
}

// Draws a school that's short of rooms: each lesson has its own needs, and few rooms meet them. Its
// first two courses are a block, and no two courses share a person.
pub fn draw_short_of_rooms(edit rng: Rng) -> DrawnSchool {
  var drawn = DrawnSchool {}
  drawn.draw_week(edit rng, rng.between(2, 3))
  drawn.draw_people(edit rng)
  for name in numbered("R", 1, rng.between(3, 4)) {
    features = some_of(edit rng, feature_names, 0.6)
    drawn.rooms.push(Rooms { names: [name], seats: rng.between(1, 2), features })
  }

  names = numbered("C", 0, rng.between(3, 4))
  drawn.blocks.push(Block { name: "B0", electives: names[..2] })
  for at, name in names {
    drawn.courses.push(Courses {
      names: [name],
      teachers: [teacher_names[at]],
      students: [student_names[at]],
    })

    for _ in 0..if at < 2 { 2 } else { 1 } {
      needs = some_of(edit rng, feature_names, 0.4)
      seats = rng.between(0, 2)
      drawn.lessons.push(Lessons { courses: [name], singles: 1, doubles: 0, needs, seats })
    }
  }

  drawn.files = scatter(edit rng, drawn.lines_by_kind())
  drawn
}

// Draws a school whose electives have to take turns in a lab, and have several lessons that are
// alike. Its other courses want the lab too, at the few times when their teachers are in.
pub fn draw_taking_turns(edit rng: Rng) -> DrawnSchool {
  periods = numbered("", 1, rng.between(3, 4))
  var drawn = DrawnSchool {
    days: [Days { names: ["D0"], sessions: [periods] }],
    classes: [Class { name: "Year 7", students: student_names }],
  }

  for at, name in numbered("R", 1, rng.between(3, 4)) {
    features = if at == 0 { feature_names } else { some_of(edit rng, feature_names, 0.3) }
    drawn.rooms.push(Rooms { names: [name], seats: 1, features })
  }

  names = numbered("C", 0, 5)
  electives = names[..rng.between(2, 3)]
  drawn.blocks.push(Block { name: "B0", electives })
  lengths: List<Int> = if periods.size == 4 and rng.chance(0.3) { [2, 2] } else { [1, 1, 1] }
  for at, name in names {
    is_elective = at < electives.size
    away =
      some_of(edit rng, periods.map(period => "D0 {period}"), if is_elective { 0.0 } else { 0.3 })
    drawn.teachers.push(Teachers { names: [teacher_names[at]], away })
    drawn.courses.push(Courses {
      names: [name],
      teachers: [teacher_names[at]],
      students: [student_names[at]],
    })

    for length in if is_elective { lengths } else { [Int(one_or_two(edit rng, 0.3))] } {
      needs = some_of(edit rng, feature_names, 0.25)
      line = Lessons { courses: [name], singles: 2 - length, doubles: length - 1, needs, seats: 0 }
      drawn.lessons.push(line)
    }
  }

  drawn.files = scatter(edit rng, drawn.lines_by_kind())
  drawn
}

// Gives most of the rooms some time away. This writes the files again, so pins have to come after.
pub fn DrawnSchool.draw_rooms_away(edit self, edit rng: Rng) {
  for at in 0..@rooms.size { @rooms[at].away = @some_times(edit rng, 0.08, 0.2) }
  @files = scatter(edit rng, @lines_by_kind())
}

// Pins some of the lessons, in a file of their own. Most pins could be kept by themselves.
pub fn DrawnSchool.draw_pins(edit self, edit rng: Rng) {
  model = Model(self)
  for lesson in rng.sample(model.lessons, rng.between(1, 4)) {
    rooms = model.rooms.filter(room => lesson.fits(room) or rng.chance(0.05))
    starts = List
      .filled_by(model.week.size, start => start)
      .filter(start => model.can_start(lesson, start) or rng.chance(0.05))

    var pin = Pinned { lesson: lesson.label, time: none, room: none }
    if rng.chance(0.75) {
      pin.time = rng.choice(starts).map(start => model.week[start].label())
    }

    if rng.chance(0.4) { pin.room = rng.choice(rooms)?.name }
    if pin.time is not none or pin.room is not none { @pins.push(pin) }
  }

  lines = @pins.map(pin => {
    line_of([("pin", [pin.lesson]), ("at", list_of(pin.time)), ("in", list_of(pin.room))])
  })

  @files.push(Source { name: "pins", text: lines.join("\n") })
}

// Draws any of the kinds of school whose timetables the model can all try.
pub fn draw_small(edit rng: Rng) -> DrawnSchool {
  match rng.below(8) {
    0 => draw_taking_turns(edit rng)
    1 | 2 => draw_short_of_rooms(edit rng)
    else => draw(edit rng, :tight)
  }
}

pub fn draw_pinned(edit rng: Rng) -> DrawnSchool {
  var drawn = draw_small(edit rng)
  drawn.draw_pins(edit rng)
  drawn
}

// Half of these schools have pins too.
pub fn draw_with_rooms_away(edit rng: Rng) -> DrawnSchool {
  var drawn = draw_small(edit rng)
  drawn.draw_rooms_away(edit rng)
  if rng.chance(0.5) { drawn.draw_pins(edit rng) }
  drawn
}

fn list_of(name: Text?) -> List<Text> {
  if name is some(only) { [only] } else { [] }
}

// Returns what the program makes of the files.
pub fn DrawnSchool.parsed(self) -> School { school_file.parse(@files) }

// Returns the program's verdict, with a budget that's ample for a drawn school.
pub fn DrawnSchool.verdict(self, seed: u64) -> Verdict {
  var budget = Budget(1h, 1_000_000)
  solver.solve(@parsed(), edit budget, seed)
}

// Returns 1, or with the given probability 2.
fn one_or_two(edit rng: Rng, probability: F64) -> Size {
  if rng.chance(probability) { 2 } else { 1 }
}

fn some_of(edit rng: Rng, names: [Text], probability: F64) -> List<Text> {
  var chosen = names.filter(_ => rng.chance(probability))
  rng.shuffle(edit chosen)
  chosen
}

fn numbered(prefix: Str, first: Int, count: Int) -> List<Text> {
  List.filled_by(count, at => "{prefix}{first + at}")
}

fn DrawnSchool.draw_week(edit self, edit rng: Rng, period_count: Int) {
  var left = period_count
  while left > 0 {
    length = min(rng.between(if @days.is_empty() { 2 } else { 1 }, 4), left)
    count = min(one_or_two(edit rng, 0.4), left / length)
    var sessions = List<List<Text>>()
    for name in numbered(if rng.chance(0.2) { "Hour " } else { "" }, 1, length) {
      if sessions.is_empty() or rng.chance(0.2) { sessions.push([]) }
      sessions[sessions.size - 1].push(name)
    }

    @days.push(Days { names: numbered("D", @days.sum(line => line.names.size), count), sessions })
    left -= length * count
  }
}

// The first room suits most lessons, or few schools would have a timetable.
fn DrawnSchool.draw_rooms(edit self, edit rng: Rng) {
  @rooms.push(Rooms {
    names: ["Main Hall"],
    seats: rng.between(4, 5),
    features: some_of(edit rng, feature_names, 0.95),
  })

  @rooms.push(Rooms {
    names: numbered("R", 1, one_or_two(edit rng, 0.3)),
    seats: rng.between(1, 3),
    features: some_of(edit rng, feature_names, 0.6),
  })

  rng.shuffle(edit @rooms)
}

// Returns some of the days and some of the periods, which may overlap.
fn DrawnSchool.some_times(self, edit rng: Rng, day_odds: F64, period_odds: F64) -> List<Text> {
  days = @days.flat_map(line => line.names)
  var periods = List<Text>()
  for line in @days {
    for day in line.names {
      for session in line.sessions { periods.append(session.map(name => "{day} {name}")) }
    }
  }

  some_of(edit rng, days, day_odds) + some_of(edit rng, periods, period_odds)
}

fn DrawnSchool.draw_people(edit self, edit rng: Rng) {
  for names in teacher_names.chunks(one_or_two(edit rng, 0.2)) {
    @teachers.push(Teachers { names, away: @some_times(edit rng, 0.05, 0.12) })
  }

  @classes.push(Class { name: "Year 7", students: student_names[..2] })
  @classes.push(Class { name: "Year 8", students: student_names[2..] })
}

// Adds one course, or several that have the same singles and doubles and are usually a block.
// Returns how many lessons that makes.
fn DrawnSchool.draw_courses(edit self, edit rng: Rng, max_lessons: Int) -> Int {
  count = min(if rng.chance(0.2) { 1 + one_or_two(edit rng, 0.2) } else { 1 }, max_lessons)
  lessons_each =
    min(if count > 1 or rng.chance(0.2) { rng.between(1, 3) } else { 1 }, max_lessons / count)
  doubles = List.filled_by(lessons_each, _ => rng.chance(0.25)).count(is_double => is_double)
  names = numbered("C", @courses.sum(line => line.names.size), count)
  is_block = rng.chance(if count > 1 { 0.8 } else { 0.05 })
  if is_block {
    @blocks.push(Block { name: "B{@blocks.size}", electives: some_of(edit rng, names, 1.0) })
  }

  // Electives begin with different people, so that a block is only sometimes double-booked.
  teachers = some_of(edit rng, teacher_names, 1.0)
  students = some_of(edit rng, student_names, 1.0)
  for at, on_line in names.chunks(if is_block { 1 } else { 2 }).list() {
    classes = some_of(edit rng, @classes.map(class => class.name), 0.05)
    @courses.push(Courses {
      names: on_line,
      teachers: [teachers[at]] + some_of(edit rng, teacher_names, 0.04),
      students: [students[at]] + some_of(edit rng, student_names, 0.08) + classes,
    })

    if not classes.is_empty() and rng.chance(0.5) { @courses[@courses.size - 1].students = classes }
  }

  for on_line in names.chunks(one_or_two(edit rng, 0.3)) {
    @draw_lessons(edit rng, on_line, lessons_each - doubles, doubles)
  }

  count * lessons_each
}

// Spreads the lessons over one line or several, each with its own needs.
fn DrawnSchool.draw_lessons(edit self, edit rng: Rng, courses: [Text], singles: Int, doubles: Int) {
  var singles_left = singles, doubles_left = doubles
  while singles_left + doubles_left > 0 {
    line = Lessons {
      courses,
      singles: rng.between(0, singles_left),
      doubles: rng.between(0, doubles_left),
      needs: if rng.chance(0.3) { some_of(edit rng, feature_names, 0.7) } else { [] },
      seats: if rng.chance(0.1) { rng.between(1, 4) } else { 0 },
    }

    singles_left -= line.singles
    doubles_left -= line.doubles
    if line.singles + line.doubles > 0 { @lessons.push(line) }
  }
}

// A field is left out if it has no values, or is 0.
fn line_of(fields: [(Str, List<Text>)], numbers: [(Str, Int)] = []) -> Text {
  lists =
    fields.filter(field => not field.1.is_empty()).map(field => "{field.0} {field.1.join(", ")}")
  (lists + numbers.filter(field => field.1 > 0).map(field => "{field.0} {field.1}")).join("; ")
}

fn DrawnSchool.lines_by_kind(self) -> List<List<Text>> {
  [
    @days.map(line => {
      periods = line.sessions.map(session => session.join(", ")).join(" | ")
      line_of([("day", line.names), ("periods", [periods])])
    }),
    @rooms.map(
      line => line_of(
        [("room", line.names), ("has", line.features), ("away", line.away)],
        [("seats", line.seats)],
      )
    ),
    @teachers.map(line => line_of([("teacher", line.names), ("away", line.away)])),
    @classes.map(line => line_of([("class", [line.name]), ("students", line.students)])),
    @courses.map(line => {
      line_of([("course", line.names), ("teacher", line.teachers), ("students", line.students)])
    }),
    @lessons.map(line => {
      numbers = [("doubles", line.doubles), ("singles", line.singles), ("seats", line.seats)]
      line_of([("lessons", line.courses), ("needs", line.needs)], numbers)
    }),
    @blocks.map(line => line_of([("block", [line.name]), ("electives", line.electives)])),
  ]
}

// Mixes the lines and splits them between two files. Only those of one kind stay in their order.
fn scatter(edit rng: Rng, take kinds: List<List<Text>>) -> List<Source> {
  var lines = List<Text>()
  while kinds.any(kind => not kind.is_empty()) {
    edit kind = kinds[rng.below(kinds.size)]
    if not kind.is_empty() { lines.push(kind.remove(0)) }
  }

  split = rng.below(lines.size)
  [
    Source { name: "first", text: lines[..split].join("\n") },
    Source { name: "second", text: lines[split..].join("\n") },
  ]
}
