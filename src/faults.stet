// Finds every way in which a timetable breaks the rules.
import ./rules
import ./school { Length, Lesson, Placement, Room, School }

// Each case begins with the lessons that are at fault.
pub type Fault =
  | off_pinned_start(lesson: Size, pinned: Size, start: Size)
  | off_pinned_room(lesson: Size, pinned: Size, room: Size)
  | left_out(lesson: Size)
  | broken(lesson: Size, start: Size)
  | away(lesson: Size, period: Size, person: Size)
  | room_away(lesson: Size, period: Size, room: Size)
  | too_small(lesson: Size, room: Size)
  | lacks(lesson: Size, room: Size, feature: Text)
  | room_clash(first: Size, second: Size, period: Size, room: Size)
  | people_clash(first: Size, second: Size, period: Size)
  | block_split(Split)

// Some of a block's electives start a lesson of one length in one period, and the others don't.
pub data Split {
  lessons: List<Size>,  // all those that start
  idle: List<Text>,     // all the electives that have none
  block: Text,
  length: Length,
  start: Size,
}

// What each fault says about the timetable. Read this against the sentences in wording.stet.
pub spec fn is_real(school: School, timetable: [Placement?], fault: Fault) -> Bool {
  lessons = school.lessons
  timetable.size == lessons.size and match fault {
    :off_pinned_start(id, pinned, start) => place_of(timetable, id)?.start == start
      and school.pins[id].start == pinned
      and start != pinned
    :off_pinned_room(id, pinned, room) =>
      place_of(timetable, id)?.room == room and school.pins[id].room == pinned and room != pinned
    :left_out(id) => timetable.get(id) is some(none)
    :broken(id, start) =>
      place_of(timetable, id)?.start == start and not rules.is_unbroken(school, lessons[id], start)
    :away(id, period, person) => place_of(timetable, id) is some(at)
      and rules.is_taught_in(lessons[id], at, period)
      and is_absent(school, lessons[id], period, person)
    :room_away(id, period, room) => place_of(timetable, id) is some(at)
      and at.room == room
      and room < school.rooms.size
      and rules.is_taught_in(lessons[id], at, period)
      and school.rooms[room].away.has(period)
      and (period == at.start or not school.rooms[room].away.has(at.start))
    :too_small(id, room) => place_of(timetable, id)?.room == room
      and room < school.rooms.size
      and school.rooms[room].seats
        < max(lessons[id].seats, rules.student_count(school, lessons[id]))
    :lacks(id, room, feature) => place_of(timetable, id)?.room == room
      and room < school.rooms.size
      and lessons[id].needs.has(feature)
      and not school.rooms[room].features.has(feature)
    :room_clash(a, b, period, room) => are_both_in(school, timetable, a, b, period)
      and timetable[a]?.room == room
      and timetable[b]?.room == room
    :people_clash(a, b, period) =>
      are_both_in(school, timetable, a, b, period) and rules.share_a_person(lessons[a], lessons[b])
    :block_split(split) => is_split(school, timetable, split)
  }
}

spec fn is_split(school: School, timetable: [Placement?], split: Split) -> Bool {
  split.lessons.size > 0
    and has_all_that_start(school, timetable, split)
    and split.idle.size > 0
    and every course: Text {
      split.idle.has(course)
        == (is_elective(school, split.block, course)
          and not rules.starts_one(school, timetable, course, split.length, split.start))
    }
}

spec fn has_all_that_start(school: School, timetable: [Placement?], split: Split) -> Bool {
  every id: Size {
    split.lessons.has(id)
      == starts_in(school, timetable, split.block, split.length, split.start, id)
  }
}

spec fn starts_in(
  school: School,
  timetable: [Placement?],
  block: Str,
  length: Int,
  start: Int,
  id: Int,
) -> Bool {
  school.lessons.get(id) is some(lesson)
    and lesson.block == block
    and lesson.length == length
    and rules.starts_at(timetable, id, start)
}

spec fn is_elective(school: School, block: Str, course: Str) -> Bool {
  any lesson in school.lessons { lesson.block == block and lesson.course == course }
}

spec fn place_of(timetable: [Placement?], lesson: Int) -> Placement? { try timetable.get(lesson) }

spec fn is_absent(school: School, lesson: Lesson, period: Size, person: Size) -> Bool {
  lesson.people.has(person)
    and person < school.people.size
    and school.people[person].away.has(period)
}

spec fn are_both_in(
  school: School,
  timetable: [Placement?],
  a: Size,
  b: Size,
  period: Size,
) -> Bool {
  a < b < min(timetable.size, school.lessons.size)
    and rules.is_taught_in(school.lessons[a], timetable[a], period)
    and rules.is_taught_in(school.lessons[b], timetable[b], period)
}

pub fn is_unbroken(school: School, lesson: Lesson, start: Size) -> Bool {
  claim result == rules.is_unbroken(school, lesson, start)

  first = school.periods.get(start) else return false
  last = school.periods.get(start + lesson.length - 1) else return false
  first.day == last.day and first.session == last.session
}

// Returns one of the lesson's people who is away during it, and the period in which they are.
fn first_absence(school: School, lesson: Lesson, start: Size) -> (Size, Size)? {
  claim (result is none) == rules.is_everyone_available(school, lesson, start)
  claim if result is some((person, period)) {
    start <= period < start + lesson.length and is_absent(school, lesson, period, person)
  }

  for id in lesson.people {
    missed = school.people[id].away.first_where(period => start <= period < start + lesson.length)
    if missed is some(period) { return (id, period) }
  }

  none
}

pub fn is_good_time(school: School, lesson: Lesson, start: Size) -> Bool {
  claim result == rules.is_good_time(school, lesson, start)

  is_unbroken(school, lesson, start) and first_absence(school, lesson, start) is none
}

// Returns the first of the lesson's periods in which the room is away.
fn first_period_away(room: Room, lesson: Lesson, start: Size) -> Size? {
  claim (result is none) == rules.is_room_available(room, lesson, start)

  if room.away.has(start) { return start }
  if lesson.length == 2 and room.away.has(Size(start + 1)) { start + 1 } else { none }
}

pub fn is_room_available(room: Room, lesson: Lesson, start: Size) -> Bool {
  claim result == rules.is_room_available(room, lesson, start)

  first_period_away(room, lesson, start) is none
}

pub fn seats_needed(school: School, lesson: Lesson) -> Size {
  claim result == max(lesson.seats, rules.student_count(school, lesson))

  max(lesson.seats, lesson.people.count(id => school.people[id].role is :student))
}

fn first_missing_feature(lesson: Lesson, room: Room) -> Text? {
  claim (result is none) == every need in lesson.needs { room.features.has(need) }
  claim if result is some(need) { lesson.needs.has(need) and not room.features.has(need) }

  lesson.needs.first_where(need => not room.features.has(need))
}

// Returns the rooms that suit the lesson.
pub fn good_rooms(school: School, lesson: Lesson) -> List<Size> {
  claim every id, room in school.rooms {
    result.has(id) == rules.is_good_room(school, lesson, room)
  }

  seats = seats_needed(school, lesson)
  var found = List<Size>()
  for id, room in school.rooms {
    if room.seats >= seats and first_missing_feature(lesson, room) is none { found.push(id) }
  }

  found
}

// Like `good_rooms`, but a pin leaves the lesson at most one.
pub fn usable_rooms(school: School, lesson: Size) -> List<Size> {
  require lesson < school.lessons.size
  claim every room in 0..school.rooms.size {
    result.has(room) == rules.can_use(school, lesson, room)
  }

  rooms = good_rooms(school, school.lessons[lesson])
  if school.pins[lesson].room is some(pinned) {
    rooms.filter(room => room == pinned)
  } else {
    rooms
  }
}

pub fn share_a_person(a: Lesson, b: Lesson) -> Bool {
  claim result == rules.share_a_person(a, b)

  a.people.any(id => b.people.has(id))
}

fn pin_faults(school: School, timetable: [Placement?]) -> List<Fault> {
  require timetable.size == school.lessons.size
  claim every fault in result { is_real(school, timetable, fault) }
  claim result.is_empty() == every id in 0..timetable.size {
    if timetable[id] is some(placed) { rules.keeps_pin(school, id, placed) }
  }

  var found = List<Fault>()
  for id, pin in school.pins {
    placed = timetable[id] else continue
    if pin.start is some(start) and start != placed.start {
      found.push(:off_pinned_start(id, start, placed.start))
    }

    if pin.room is some(room) and room != placed.room {
      found.push(:off_pinned_room(id, room, placed.room))
    }
  }

  found
}

fn placement_faults(school: School, id: Size, placed: Placement) -> List<Fault> {
  require id < school.lessons.size
  claim result.is_empty() == rules.is_well_placed(school, school.lessons[id], placed)

  lesson = school.lessons[id]
  room = school.rooms[placed.room]
  var found = List<Fault>()
  if not is_unbroken(school, lesson, placed.start) { found.push(:broken(id, placed.start)) }
  if first_absence(school, lesson, placed.start) is some((person, period)) {
    found.push(:away(id, period, person))
  }

  if first_period_away(room, lesson, placed.start) is some(period) {
    found.push(:room_away(id, period, placed.room))
  }

  if room.seats < seats_needed(school, lesson) { found.push(:too_small(id, placed.room)) }
  if first_missing_feature(lesson, room) is some(need) { found.push(:lacks(id, placed.room, need)) }
  found
}

fn pair_faults(school: School, a: Size, a_at: Placement, b: Size, b_at: Placement) -> List<Fault> {
  require a < school.lessons.size, b < school.lessons.size
  claim result.is_empty() == rules.go_together(school.lessons[a], a_at, school.lessons[b], b_at)

  first = school.lessons[b]
  second = school.lessons[a]
  var found = List<Fault>()
  period = max(a_at.start, b_at.start)
  if period < b_at.start + first.length and period < a_at.start + second.length {
    if a_at.room == b_at.room { found.push(:room_clash(b, a, period, a_at.room)) }
    if share_a_person(second, first) { found.push(:people_clash(b, a, period)) }
  }

  found
}

spec fn is_faultless(school: School, timetable: [Placement?], a: Int) -> Bool {
  timetable.size == school.lessons.size
    and timetable.get(a) is some(some(a_at))
    and rules.is_well_placed(school, school.lessons[a], a_at)
    and every b in 0..a {
      if timetable[b] is some(b_at) {
        rules.go_together(school.lessons[a], a_at, school.lessons[b], b_at)
      }
    }
}

// Returns one lesson's own faults, and those that it shares with the lessons before it.
fn lesson_faults(school: School, timetable: [Placement?], a: Size) -> List<Fault> {
  require a < timetable.size, timetable.size == school.lessons.size
  claim result.is_empty() == is_faultless(school, timetable, a)
  claim every fault in result { is_real(school, timetable, fault) }

  placed = timetable[a] else return [:left_out(a)]
  var found = placement_faults(school, a, placed)
  for other in 0..a {
    invariant found.is_empty()
      == (rules.is_well_placed(school, school.lessons[a], placed) and every b in 0..other {
        if timetable[b] is some(b_at) {
          rules.go_together(school.lessons[a], placed, school.lessons[b], b_at)
        }
      })

    if timetable[other] is some(other_at) {
      found.append(pair_faults(school, a, placed, other, other_at))
    }
  }

  found
}

// Returns the split that the lesson is in, if it has a block and some elective doesn't join it.
fn split_around(school: School, timetable: [Placement?], lesson: Lesson, start: Size) -> Split? {
  require timetable.size == school.lessons.size
  claim (result is none) == rules.has_partners(school, timetable, lesson, start)
  claim if result is some(split) {
    lesson.block == split.block and split.length == lesson.length and split.start == start
  }

  claim if result is some(split) and split.lessons.size > 0 { is_split(school, timetable, split) }
  claim if result is some(split) { has_all_that_start(school, timetable, split) }

  block = try lesson.block
  var lessons = List<Size>(), busy = Set<Text>(), electives = Set<Text>()
  for id, other in school.lessons {
    invariant every each: Size {
      lessons.has(each)
        == (each < id and starts_in(school, timetable, block, lesson.length, start, each))
    }

    invariant every course: Text {
      busy.has(course) == any each in lessons { school.lessons.get(each)?.course == course }
    }

    invariant every course: Text {
      electives.has(course)
        == any each in school.lessons[..id] { each.block == block and each.course == course }
    }

    if other.block != block { continue }
    electives.add(other.course)
    if other.length == lesson.length and timetable[id]?.start == start {
      lessons.push(id)
      busy.add(other.course)
    }
  }

  prove every course: Text { electives.has(course) == is_elective(school, block, course) }
  prove every course: Text {
    if electives.has(course) {
      busy.has(course) == rules.starts_one(school, timetable, course, lesson.length, start)
    }
  }

  idle = electives.keys().filter(course => not busy.has(course))
  if idle.is_empty() { return none }
  Split { lessons, idle, block, length: lesson.length, start }
}

// Returns each split once, in the week's order, and then by block with the singles first.
fn splits(school: School, timetable: [Placement?]) -> List<Split> {
  require timetable.size == school.lessons.size
  claim every split in result { is_split(school, timetable, split) }
  claim result.is_empty() == every id, lesson in school.lessons {
    if timetable[id] is some(placed) { rules.has_partners(school, timetable, lesson, placed.start) }
  }

  // Lessons that start together have the same split, so only the first of them looks for it.
  var found = List<Split>(), seen = Set<(Text, Int, Int)>()
  for id, lesson in school.lessons {
    invariant found.is_empty() == every earlier in 0..id {
      if timetable[earlier] is some(at) {
        rules.has_partners(school, timetable, school.lessons[earlier], at.start)
      }
    }

    invariant every key in seen {
      any earlier in 0..id { starts_in(school, timetable, key.0, key.1, key.2, earlier) }
    }

    placed = timetable[id] else continue
    block = lesson.block else continue
    if not seen.add((block, lesson.length, placed.start)) { continue }
    if split_around(school, timetable, lesson, placed.start) is some(split) { found.push(split) }
  }

  blocks = Set.of(school.lessons.filter_map(lesson => lesson.block)).keys()
  found.sorted_by(split => {
    (split.start, blocks.find(split.block) else panic("a lesson has this block"), split.length)
  })
}

pub fn find(school: School, timetable: [Placement?]) -> List<Fault> {
  require timetable.size == school.lessons.size

  // A valid timetable has no faults, and any other has at least one.
  claim result.is_empty() == rules.is_valid(school, timetable)

  // No fault blames the wrong lesson, person, room or period.
  claim every fault in result { is_real(school, timetable, fault) }

  var found = List<Fault>()
  for lesson in 0..timetable.size {
    invariant found.is_empty() == every a in 0..lesson { is_faultless(school, timetable, a) }

    found.append(lesson_faults(school, timetable, lesson))
  }

  pin_faults(school, timetable)
    + found
    + splits(school, timetable).map(split => Fault.block_split(split))
}

// Says whether some fault involves the lesson, which is much quicker than finding them all.
pub fn involve(school: School, timetable: [Placement?], id: Size) -> Bool {
  require timetable.size == school.lessons.size, id < timetable.size
  claim if result { not rules.is_valid(school, timetable) }

  placed = timetable[id] else return true
  pin = school.pins[id]
  if not pin.allows_start(placed.start) or (pin.room is some(room) and room != placed.room) {
    return true
  }

  if not placement_faults(school, id, placed).is_empty() { return true }
  if split_around(school, timetable, school.lessons[id], placed.start) is not none { return true }
  for other, place in timetable {
    if other != id
        and place is some(at)
        and not pair_faults(school, id, placed, other, at).is_empty() {
      return true
    }
  }

  false
}
