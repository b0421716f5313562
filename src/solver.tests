// Compares the solver and the check with a slow model, on small schools. The model is written from
// SPEC.md and uses none of the program's code, so it also covers reading and writing the files.
import ./explanation
import ./fixtures { school_of }
import ./records { Source }
import ./timetable_file

// Each period has a name, and a session that's counted through the week.
const week: [(Str, Int); 5] = [("Mon 1", 0), ("Mon 2", 0), ("Mon 3", 0), ("Mon 4", 1), ("Tue 1", 2)]

type ModelRoom { seats: Int, is_lab: Bool }

type ModelLesson {
  teacher: Int,
  students: List<Int>,
  length: Int,
  needs_lab: Bool,
  min_seats: Int,
  joins_block: Bool,  // it runs with the lesson before it
}

type Model { rooms: List<ModelRoom>, away: List<List<Int>>, lessons: List<ModelLesson> }

type Slot { start: Int, room: Int }

fn Model.draw(edit rng: random.Rng) -> Model {
  var model = Model {
    rooms: [ModelRoom { seats: 2, is_lab: rng.chance(0.5) }],
    away: [],
    lessons: [],
  }

  model.rooms.push(ModelRoom { seats: rng.between(1, 2), is_lab: true })
  if rng.chance(0.3) { model.rooms.push(ModelRoom { seats: 1, is_lab: false }) }
  for _ in 0..4 {
    model.away.push(rng.sample([0, 1, 2, 3, 4], Size(rng.below(3))))
  }

  for _ in 0..rng.between(3, 6) {
    joins_block = model.lessons.size > 0 and rng.chance(0.1)
    length = if joins_block {
      model.lessons[model.lessons.size - 1].length
    } else {
      1 + Int(rng.chance(0.25))
    }

    model.lessons.push(ModelLesson {
      teacher: rng.below(4),
      students: rng.sample([0, 1, 2, 3, 4], Size(rng.between(1, 2))),
      length,
      needs_lab: rng.chance(0.2),
      min_seats: if rng.chance(0.1) { 2 } else { 0 },
      joins_block,
    })
  }

  model
}

fn Model.school_text(self) -> Text {
  var text =
    "day Mon; periods 1, 2, 3 | 4\nday Tue; periods 1\nclass All; students S0, S1, S2, S3, S4"
  for id, room in @rooms {
    text.add("\nroom R{id}; seats {room.seats}{if room.is_lab { "; has lab" } else { "" }}")
  }

  for id, away in @away {
    text.add("\nteacher T{id}")
    if not away.is_empty() {
      text.add("; away {away.map(period => week[period].0).join(", ")}")
    }
  }

  var blocks = List<List<Text>>()
  for id, lesson in @lessons {
    students = lesson.students.map(student => "S{student}").join(", ")
    text.add("\ncourse C{id}; teacher T{lesson.teacher}; students {students}")
    text.add("\nlessons C{id}; {lesson.kind()}s 1; seats {lesson.min_seats}")
    if lesson.needs_lab { text.add("; needs lab") }
    if lesson.joins_block { blocks[blocks.size - 1].push("C{id}") } else { blocks.push(["C{id}"]) }
  }

  for id, block in blocks {
    if block.size > 1 { text.add("\nblock B{id}; electives {block.join(", ")}") }
  }

  text
}

fn ModelLesson.kind(self) -> Str {
  if @length == 2 { "double" } else { "single" }
}

fn Model.line(self, id: Int, slot: Slot) -> Text {
  "{@lessons[id].kind()} C{id} #1; at {week[slot.start].0}; in R{slot.room}"
}

fn Model.slots(self) -> List<Slot> {
  List.filled_by(week.size * @rooms.size, at => Slot {
    start: at / @rooms.size,
    room: at % @rooms.size,
  })
}

// Says whether the slots keep every rule, for as many of the lessons as have slots.
fn Model.allows(self, slots: [Slot]) -> Bool {
  var busy = Set<(Str, Int, Int)>()
  for id, slot in slots {
    lesson = @lessons[id]
    room = @rooms[slot.room]
    if room.seats < max(lesson.min_seats, lesson.students.size) { return false }
    if lesson.needs_lab and not room.is_lab { return false }
    if lesson.joins_block and slots[id - 1].start != slot.start { return false }
    for period in slot.start..slot.start + lesson.length {
      if period >= week.size or week[period].1 != week[slot.start].1 { return false }
      if @away[lesson.teacher].has(period) { return false }
      if not busy.add(("teacher", lesson.teacher, period)) { return false }
      if not busy.add(("room", slot.room, period)) { return false }
      for student in lesson.students {
        if not busy.add(("student", student, period)) { return false }
      }
    }
  }

  true
}

fn Model.can_finish(self, slots: [Slot]) -> Bool {
  @allows(slots)
    and (slots.size == @lessons.size or @slots().any(slot => @can_finish(slots + [slot])))
}

// Reads a timetable file, by looking for the line that each slot would have.
fn Model.slots_in(self, text: Str) -> List<Slot> {
  List.filled_by(@lessons.size, id => {
    @slots().first_where(slot => text.lines().has(@line(id, slot)))
      else panic("a lesson is missing")
  })
}

fn verdict_on(model: Model, seed: u64) -> Verdict {
  var budget = Budget(1h, 1_000_000)
  solve(school_of(model.school_text()), edit budget, seed)
}

fn expect_right_verdict(model: Model, verdict: Verdict) {
  school = school_of(model.school_text())
  match verdict {
    :solved(timetable) =>
      expect model.allows(model.slots_in(timetable_file.format(school, timetable)))
    :impossible(cause) => {
      expect not model.can_finish([])
      expect explanation.of_impossible(school, cause).starts_with("Impossible")
      if cause is :exhausted(ids) {
        expect not Model { ..model, lessons: ids.map(id => model.lessons[id]) }.can_finish([])
      }
    }
    :open(_) => panic("a small school wasn't settled")
  }
}

test "a small school is settled, and as the model says" (seed: u64) {
  var rng = random.new(seed)
  model = Model.draw(edit rng)
  expect_right_verdict(model, verdict_on(model, seed))
}

test "the drawn schools have timetables, and are impossible in many ways" {
  var rng = random.new(1), kinds = Set<Text>()
  for _ in 0..1000 {
    model = Model.draw(edit rng)
    verdict = verdict_on(model, 1)
    expect_right_verdict(model, verdict)
    kinds.add(match verdict {
      :impossible(cause) => "{cause}".cut('(').0
      else => "solved"
    })
  }

  expect kinds.keys().sorted() == [
    "block_lacks_rooms", "double_booked", "exhausted", "no_room", "no_time", "people_overloaded",
    "rivals_overloaded", "rooms_overloaded", "solved",
  ]
}

// The other searches usually get there first, so this one is also tried by itself.
test "the exhaustive search alone agrees with the model" (seed: u64) {
  var rng = random.new(seed)
  model = Model.draw(edit rng)
  school = school_of(model.school_text())
  puzzle = Puzzle(school)

  // It leaves a clash within one meeting to the counting arguments, which always run first.
  var budget = Budget(1h, none)
  if counting.find_argument(school, puzzle, edit budget)?.cause is some(:double_booked(_, _)) {
    return
  }

  var search = Exhaustive(puzzle, puzzle.meetings.map(_ => rng.below(5)))
  var refutation = Refutation(school)
  loop {
    match search.step(puzzle) {
      :searching => {}
      :dead_end(step) => accept(edit refutation, step)
      :solved(timetable) => return expect_right_verdict(model, :solved(timetable))
      :refuted(step, lessons) => {
        argument = Argument { cause: :exhausted(lessons), steps: [step] }
        return expect_right_verdict(model, impossible(edit refutation, argument))
      }
    }
  }
}

test "a smaller budget gives the same verdict or leaves it open" (seed: u64, steps: u8) {
  var rng = random.new(seed), budget = Budget(1h, steps)
  model = Model.draw(edit rng)
  verdict = solve(school_of(model.school_text()), edit budget, seed)
  expect budget.steps <= steps
  if verdict is :open(_) {
    expect budget.steps == steps
  } else {
    expect verdict == verdict_on(model, seed)
  }
}

test "the check agrees with the model on every way to move one lesson" (seed: u64) {
  var rng = random.new(seed)
  model = Model.draw(edit rng)
  school = school_of(model.school_text())
  :solved(timetable) = verdict_on(model, seed) else return
  var slots = model.slots_in(timetable_file.format(school, timetable))
  moved = rng.below(slots.size)
  for slot in model.slots() {
    slots[moved] = slot
    text = List.filled_by(slots.size, id => model.line(id, slots[id])).join("\n")
    edited = timetable_file.parse(school, Source { name: "edited", text })
    expect faults.find(school, edited).is_empty() == model.allows(slots)
  }
}
