// A slow model of what a drawn school allows. It's written from SPEC.md and README.md, knows
// everything by its name and uses none of the program's code, so it also covers the files.
import ./drawn { DrawnSchool, Lessons, Pinned }

// `run` is the same for periods that have no break or night between them.
pub data ModelPeriod { day: Text, name: Text, run: Int }

pub data ModelRoom { name: Text, seats: Int, features: List<Text> }

pub data ModelLesson {
  course: Text,
  label: Text,
  length: Int,
  teachers: List<Text>,
  students: List<Text>,
  seats: Int,
  needs: List<Text>,
  block: Text?,
  meeting: Text,  // the same for lessons that run together in one pairing, at first the listed one
}

pub data Model {
  week: List<ModelPeriod> = [],
  rooms: List<ModelRoom> = [],
  teachers: List<Text> = [],
  students: List<Text> = [],
  away: Map<Text, List<Text>> = Map(),  // days and periods, for each teacher and room
  lessons: List<ModelLesson> = [],
  pins: List<Pinned> = [],
}

// These are positions in the Model's lists.
pub data Slot { lesson: Int, start: Int, room: Int }

pub fn ModelPeriod.label(self) -> Text { "{@day} {@name}" }

pub fn ModelLesson.kind(self) -> Str {
  if @length == 2 { "double" } else { "single" }
}

pub fn ModelLesson.has(self, person: Str) -> Bool { @teachers.has(person) or @students.has(person) }

pub fn ModelLesson.fits(self, room: ModelRoom) -> Bool {
  room.seats >= max(@seats, @students.size) and @needs.all(need => room.features.has(need))
}

pub fn Model.new(drawn: DrawnSchool) -> Model {
  var model = Model { students: drawn.classes.flat_map(class => class.students), pins: drawn.pins }
  for line in drawn.days {
    for day in line.names {
      for session in line.sessions {
        run = model.week.size
        model.week.append(session.map(name => ModelPeriod { day, name, run }))
      }
    }
  }

  for line in drawn.rooms {
    for name in line.names {
      model.rooms.push(ModelRoom { name, seats: line.seats, features: line.features })
      model.away[name] = line.away
    }
  }

  for line in drawn.teachers {
    model.teachers.extend(line.names)
    for name in line.names { model.away[name] = line.away }
  }

  for line in drawn.lessons {
    for course in line.courses {
      for _ in 0..line.singles { model.add_lesson(drawn, line, course, 1) }
      for _ in 0..line.doubles { model.add_lesson(drawn, line, course, 2) }
    }
  }

  model
}

fn Model.add_lesson(edit self, drawn: DrawnSchool, line: Lessons, course: Str, length: Int) {
  named = drawn.courses.first_where(courses => courses.names.has(course)) else panic("no course")
  students = named.students.flat_map(name => {
    drawn.classes.first_where(class => class.name == name)?.students else [name]
  })

  earlier = @lessons.filter(lesson => lesson.course == course)
  label = "{course} #{earlier.size + 1}"
  block = drawn.blocks.first_where(block => block.electives.has(course))?.name
  nth = earlier.count(lesson => lesson.length == length)
  @lessons.push(ModelLesson {
    course,
    label,
    length,
    teachers: Set.of(named.teachers).keys(),
    students: Set.of(students).keys(),
    seats: line.seats,
    needs: line.needs,
    block,
    meeting: if block is some(name) { "{name} {length} {nth}" } else { label },
  })
}

pub fn Model.is_away(self, name: Str, period: Int) -> Bool {
  times = @away.get(name) else return false
  times.has(@week[period].day) or times.has(@week[period].label())
}

pub fn Model.is_unbroken(self, lesson: ModelLesson, start: Int) -> Bool {
  @week.get(start + lesson.length - 1)?.run == @week[start].run
}

pub fn Model.can_start(self, lesson: ModelLesson, start: Int) -> Bool {
  @is_unbroken(lesson, start) and every period in start..start + lesson.length {
    not lesson.teachers.any(teacher => @is_away(teacher, period))
  }
}

pub fn Model.fills(self, slot: Slot, period: Int) -> Bool {
  period == slot.start or (period == slot.start + 1 and @lessons[slot.lesson].length == 2)
}

pub fn Model.pin_of(self, lesson: ModelLesson) -> Pinned? {
  @pins.first_where(pin => pin.lesson == lesson.label)
}

// Returns a sentence for each part of its pin that the slot breaks.
pub fn Model.pin_faults(self, slot: Slot) -> List<Text> {
  pin = @pin_of(@lessons[slot.lesson]) else return []
  var found = List<Text>()
  for (word, pinned, actual) in [
    ("at", pin.time, @week[slot.start].label()),
    ("in", pin.room, @rooms[slot.room].name),
  ] {
    if pinned is some(wanted) and wanted != actual {
      found.push("{pin.lesson} is pinned {word} {wanted}, but is {word} {actual}.")
    }
  }

  found
}

// Returns the sentence for a slot whose room is away, which has the first period when it is.
pub fn Model.room_away_fault(self, slot: Slot) -> Text? {
  (lesson, room) = (@lessons[slot.lesson].label, @rooms[slot.room].name)
  for at, period in @week {
    if @fills(slot, at) and @is_away(room, at) {
      return "{room} is away during {lesson} at {period.label()}."
    }
  }

  none
}

pub fn Model.allows_alone(self, slot: Slot) -> Bool {
  @can_start(@lessons[slot.lesson], slot.start)
    and @lessons[slot.lesson].fits(@rooms[slot.room])
    and @room_away_fault(slot) is none
    and @pin_faults(slot).is_empty()
}

pub fn Model.allows_both(self, a: Slot, b: Slot) -> Bool {
  first = @lessons[a.lesson]
  second = @lessons[b.lesson]
  if not @fills(a, b.start) and not @fills(b, a.start) { return true }
  a.room != b.room
    and not first.teachers.any(name => second.has(name))
    and not first.students.any(name => second.has(name))
}

pub fn Model.keeps_pairing(self, a: Slot, b: Slot) -> Bool {
  a.start == b.start or @lessons[a.lesson].meeting != @lessons[b.lesson].meeting
}

pub fn joined(names: [Text], word: Str = "and") -> Text {
  text = names.join(", ")
  (others, last) = text.cut_last(',')
  if last is some(name) { "{others} {word}{name}" } else { text }
}

// Returns a sentence for each period, block and length at which only some electives start a lesson.
pub fn Model.splits(self, slots: [Slot]) -> List<Text> {
  var found = List<Text>()
  for start, period in @week {
    ids = slots.filter(slot => slot.start == start).map(slot => slot.lesson).sorted()
    for block in Set.of(@lessons.filter_map(lesson => lesson.block)) {
      electives =
        Set.of(@lessons.filter(lesson => lesson.block == block).map(lesson => lesson.course))
      for kind in ["single", "double"] {
        here = ids
          .map(id => @lessons[id])
          .filter(lesson => lesson.block == block and lesson.kind() == kind)
        idle = electives.keys().filter(course => not here.any(lesson => lesson.course == course))
        if here.is_empty() or idle.is_empty() { continue }
        starting = "{joined(here.map(lesson => lesson.label))} would start"
        place = "The block {block} is split at {period.label()}"
        found.push("{place}: {starting}, but no {kind} of {joined(idle, "or")}.")
      }
    }
  }

  found
}

// Says whether a timetable, which has at most one slot for each lesson, keeps every rule.
pub fn Model.allows(self, slots: [Slot]) -> Bool {
  slots.size == @lessons.size and @splits(slots).is_empty() and every at, slot in slots {
    @allows_alone(slot) and slots[..at].all(other => @allows_both(slot, other))
  }
}

// Returns every start and room for the lesson, whether or not it keeps the rules.
pub fn Model.slots(self, lesson: Int) -> List<Slot> {
  List.filled_by(@week.size * @rooms.size, at => {
    Slot { lesson, start: at / @rooms.size, room: at % @rooms.size }
  })
}

// Says whether these lessons could all be placed, with no others in the week but their partners.
pub fn Model.can_place(self, lessons: [Size]) -> Bool {
  @pairings().any(model => {
    meetings = lessons.map(id => model.lessons[id].meeting)
    needed = model.ids().filter(id => meetings.has(model.lessons[id].meeting))
    model.can_choose(needed.map(id => model.slots(id).filter(slot => model.allows_alone(slot))))
  })
}

pub fn Model.ids(self) -> List<Size> { List.filled_by(@lessons.size, lesson => Size(lesson)) }

pub fn Model.has_timetable(self) -> Bool { @can_place(@ids()) }

// Says whether it has a timetable with its blocks' lessons paired as they're listed.
pub fn Model.works_as_listed(self) -> Bool {
  @can_choose(@ids().map(id => @slots(id).filter(slot => @allows_alone(slot))))
}

// Returns the school with its blocks' lessons paired in each possible way.
pub fn Model.pairings(self) -> List<Model> {
  var found: List<Model> = [self]
  for at, lesson in @lessons {
    // One elective can stay as it is, since that only names the meetings.
    first = @lessons.first_where(other => other.block == lesson.block)?.course
    if lesson.block is none or lesson.course == first { continue }
    for model in copy found {
      for earlier, other in @lessons[..at] {
        if other.course != lesson.course or other.length != lesson.length { continue }
        var swapped = model
        swapped.lessons[at].meeting = model.lessons[earlier].meeting
        swapped.lessons[earlier].meeting = model.lessons[at].meeting
        found.push(swapped)
      }
    }
  }

  found
}

// Takes the slots that are left to each lesson, and tries those of the lesson that has the fewest.
fn Model.can_choose(self, take options: List<List<Slot>>) -> Bool {
  fewest = options.find_min_by(slots => slots.size) else return true
  options.remove(fewest).any(chosen => {
    @can_choose(options.map(slots => {
      slots.filter(slot => @keeps_pairing(chosen, slot) and @allows_both(chosen, slot))
    }))
  })
}

// Returns the slot's line in a timetable file.
pub fn Model.line(self, slot: Slot) -> Text {
  lesson = @lessons[slot.lesson]
  "{lesson.kind()} {lesson.label}; at {@week[slot.start].label()}; in {@rooms[slot.room].name}"
}

// Reads a timetable file, by looking for the line that each slot would have.
pub fn Model.slots_in(self, text: Str) -> List<Slot> {
  lines = text.lines().filter(line => not line.starts_with("#"))
  expect lines.size == @lessons.size
  List.filled_by(@lessons.size, lesson => {
    @slots(lesson).first_where(slot => lines.has(@line(slot))) else panic("a lesson is missing")
  })
}
