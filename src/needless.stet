// Finds a revision's needless changes, and takes them back.
import ./earlier { Earlier }
import ./faults
import ./rules
import ./school { Placement, School, Timetable }

// Taking back any one change would break a rule or a pin.
pub spec fn has_none(school: School, earlier: Earlier, timetable: [Placement?]) -> Bool {
  every id in 0..timetable.size { is_needed(school, earlier, timetable, id) }
}

spec fn is_needed(school: School, earlier: Earlier, timetable: [Placement?], id: Int) -> Bool {
  every other: List<Placement?> {
    if has_period_back(earlier, timetable, id, other)
        or has_room_back(earlier, timetable, id, other)
        or has_block_back(school, earlier, timetable, id, other)
        or any partner in 0..timetable.size {
          has_rooms_swapped(earlier, timetable, id, partner, other)
        } {
      not rules.is_valid(school, other)
    }
  }
}

// In `other`, the lesson has gone back to its old period, in any room.
spec fn has_period_back(
  earlier: Earlier,
  timetable: [Placement?],
  id: Int,
  other: [Placement?],
) -> Bool {
  is_moved(earlier, timetable, id)
    and only_differs_in(timetable, other, id)
    and other[id]?.start == earlier.lines[id]?.start
}

// In `other`, the lesson has its old room back, whether or not it has its old period.
spec fn has_room_back(
  earlier: Earlier,
  timetable: [Placement?],
  id: Int,
  other: [Placement?],
) -> Bool {
  earlier.lines.get(id) is some(some(line))
    and timetable.get(id) is some(some(now))
    and other.get(id) is some(some(then))
    and only_differs_in(timetable, other, id)
    and line.room != now.room
    and line.room == then.room
    and then.start == now.start
}

// In `other`, the lesson is in its old place, and so are those of its block that moved with it.
spec fn has_block_back(
  school: School,
  earlier: Earlier,
  timetable: [Placement?],
  id: Int,
  other: [Placement?],
) -> Bool {
  is_moved(earlier, timetable, id)
    and school.lessons.get(id)?.block is not none
    and other.size == timetable.size
    and every each in 0..timetable.size {
      if is_moved_with(school, earlier, timetable, id, each) {
        other[each]?.start == earlier.lines[each]?.start
          and other[each]?.room == earlier.lines[each]?.room
      } else {
        other[each] == timetable[each]
      }
    }
}

// In `other`, two lessons that start together have swapped rooms, and more are in their old ones.
spec fn has_rooms_swapped(
  earlier: Earlier,
  timetable: [Placement?],
  a: Int,
  b: Int,
  other: [Placement?],
) -> Bool {
  timetable.get(a) is some(some(a_at))
    and timetable.get(b) is some(some(b_at))
    and a_at.start == b_at.start
    and is_swap(timetable, other, a, b)
    and old_rooms(earlier, a, b_at) + old_rooms(earlier, b, a_at)
      > old_rooms(earlier, a, a_at) + old_rooms(earlier, b, b_at)
}

// This is 1 if the lesson would be in its old room there, and otherwise 0.
spec fn old_rooms(earlier: Earlier, id: Int, place: Placement) -> Int {
  Int(earlier.lines.get(id) is some(some(line)) and line.room == place.room)
}

spec fn is_swap(timetable: [Placement?], other: [Placement?], a: Int, b: Int) -> Bool {
  other.size == timetable.size
    and other.get(a) == timetable.get(b)
    and other.get(b) == timetable.get(a)
    and every each in 0..timetable.size { each == a or each == b or other[each] == timetable[each] }
}

spec fn is_moved(earlier: Earlier, timetable: [Placement?], id: Int) -> Bool {
  earlier.lines.get(id) is some(some(line))
    and timetable.get(id) is some(some(placed))
    and line.start != placed.start
}

spec fn is_moved_with(
  school: School,
  earlier: Earlier,
  timetable: [Placement?],
  id: Int,
  each: Int,
) -> Bool {
  is_moved(earlier, timetable, each)
    and school.lessons.get(id) is some(lesson)
    and school.lessons.get(each)?.block == lesson.block
    and timetable.get(id) is some(some(placed))
    and rules.starts_at(timetable, each, placed.start)
}

spec fn only_differs_in(timetable: [Placement?], other: [Placement?], id: Int) -> Bool {
  other.size == timetable.size
    and every each in 0..timetable.size { each == id or other[each] == timetable[each] }
}

// This ends, since each change that's taken back leaves fewer lessons moved, or else as many moved
// and more in their old rooms.
pub fn take_back(school: School, earlier: Earlier, edit timetable: Timetable) {
  require timetable.size == school.lessons.size, earlier.lines.size == school.lessons.size
  claim has_none(school, earlier, timetable)

  loop {
    var is_changed = false
    for id in 0..school.lessons.size {
      invariant is_changed or every done in 0..id { is_needed(school, earlier, timetable, done) }

      timetable = with_period_back(school, earlier, timetable, id)
        else with_block_back(school, earlier, timetable, id)
        else with_room_back(school, earlier, timetable, id)
        else with_rooms_swapped(school, earlier, timetable, id)
        else continue
      is_changed = true
    }

    if not is_changed { return }
  }
}

// Returns the timetable with the lesson moved, unless that gives it a fault.
fn with_lesson_at(
  school: School,
  timetable: [Placement?],
  id: Size,
  place: Placement,
) -> Timetable? {
  require timetable.size == school.lessons.size, id < timetable.size
  claim if result is some(other) { other.size == timetable.size }
  claim every other: List<Placement?> {
    if result is none and only_differs_in(timetable, other, id) and other[id] == place {
      not rules.is_valid(school, other)
    }
  }

  var changed = copy timetable
  changed[id] = place
  if faults.involve(school, changed, id) { none } else { changed }
}

fn with_period_back(
  school: School,
  earlier: Earlier,
  timetable: [Placement?],
  id: Size,
) -> Timetable? {
  require timetable.size == school.lessons.size,
    earlier.lines.size == timetable.size,
    id < timetable.size
  claim if result is some(other) { other.size == timetable.size }
  claim every other: List<Placement?> {
    if result is none and has_period_back(earlier, timetable, id, other) {
      not rules.is_valid(school, other)
    }
  }

  line = try earlier.lines[id]
  start = try line.start
  if timetable[id]?.start == start or not is_free_then(school, timetable, id, start) { return none }
  for room in faults.usable_rooms(school, id) {
    if with_lesson_at(school, timetable, id, Placement { start, room }) is some(changed) {
      return changed
    }
  }

  none
}

// A quick test, which saves trying each room.
fn is_free_then(school: School, timetable: [Placement?], id: Size, start: Size) -> Bool {
  require timetable.size == school.lessons.size, id < timetable.size
  claim every other: List<Placement?> {
    if only_differs_in(timetable, other, id)
        and other[id]?.start == start
        and rules.is_valid(school, other) {
      result
    }
  }

  lesson = school.lessons[id]
  if not faults.is_good_time(school, lesson, start) { return false }
  for each, rival in school.lessons {
    at = timetable[each]?.start else continue
    if each == id or at >= start + lesson.length or start >= at + rival.length { continue }
    if faults.share_a_person(lesson, rival) { return false }
  }

  true
}

fn with_room_back(
  school: School,
  earlier: Earlier,
  timetable: [Placement?],
  id: Size,
) -> Timetable? {
  require timetable.size == school.lessons.size,
    earlier.lines.size == timetable.size,
    id < timetable.size
  claim if result is some(other) { other.size == timetable.size }
  claim every other: List<Placement?> {
    if result is none and has_room_back(earlier, timetable, id, other) {
      not rules.is_valid(school, other)
    }
  }

  (room, placed) = (try earlier.lines[id]?.room, try timetable[id])
  if room == placed.room { return none }
  with_lesson_at(school, timetable, id, Placement { ..placed, room })
}

fn with_rooms_swapped(
  school: School,
  earlier: Earlier,
  timetable: [Placement?],
  id: Size,
) -> Timetable? {
  require timetable.size == school.lessons.size,
    earlier.lines.size == timetable.size,
    id < timetable.size
  claim if result is some(other) { other.size == timetable.size }
  claim every other: List<Placement?> {
    every partner in 0..timetable.size {
      if result is none and has_rooms_swapped(earlier, timetable, id, partner, other) {
        not rules.is_valid(school, other)
      }
    }
  }

  // A swap only gains if neither lesson has its old room to lose.
  (wanted, own) = (earlier.lines[id]?.room, try timetable[id])
  if wanted == own.room { return none }
  for partner, place in timetable {
    theirs = place else continue
    if theirs.start != own.start { continue }
    they_want = earlier.lines[partner]?.room
    if they_want == theirs.room or (wanted != theirs.room and they_want != own.room) { continue }

    var changed = copy timetable
    changed.swap(id, partner)
    if not faults.involve(school, changed, id) and not faults.involve(school, changed, partner) {
      return changed
    }
  }

  none
}

fn with_block_back(
  school: School,
  earlier: Earlier,
  timetable: [Placement?],
  id: Size,
) -> Timetable? {
  require timetable.size == school.lessons.size,
    earlier.lines.size == timetable.size,
    id < timetable.size
  claim if result is some(other) { other.size == timetable.size }
  claim every other: List<Placement?> {
    if result is none and has_block_back(school, earlier, timetable, id, other) {
      not rules.is_valid(school, other)
    }
  }

  (block, start) = (try school.lessons[id].block, try timetable[id]?.start)
  if (try earlier.lines[id]).start == start { return none }

  var changed = copy timetable, moved = List<Size>()
  for each, lesson in school.lessons {
    line = earlier.lines[each] else continue
    if timetable[each]?.start != start or line.start == start or lesson.block != block { continue }
    changed[each] = line.placement()
    moved.push(each)
  }

  for each in moved {
    if faults.involve(school, changed, each) { return none }
  }

  changed
}
