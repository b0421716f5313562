// The count of a block's turns in its rooms. However its lessons are paired, it doesn't meet often
// enough for them to take turns in the few rooms that they can use. block_counts.stet compares this
// with the other counts.
import ./block_counts { meeting_count, room_of, siblings, start_of }
import ./facts { Facts, are_in_step, is_bad_start, partner }
import ./faults
import ./rules
import ./school { Placement, School }
import ./starts { starts_ignoring_rooms_and_pins, times_for }

// Some of a block's singles, or some of its doubles, and the only rooms that they can use.
pub data Turns { lessons: List<Size>, rooms: List<Size> }

spec fn times_in(school: School, lesson: Int, room: Int) -> [Int] {
  times_for(school, lesson).filter(start => {
    school.rooms.get(room) is some(found)
      and school.lessons.get(lesson) is some(own)
      and rules.is_room_available(found, own, start)
  })
}

// A room gives the lesson's block a turn at each meeting, unless it's away too often for that.
pub spec fn turns_in(school: School, lesson: Int, room: Int) -> Int {
  own = school.lessons.get(lesson) else return 0
  meetings = meeting_count(school, own)
  open = times_in(school, lesson, room).size
  if open < times_for(school, lesson).size { min(open, meetings) } else { meetings }
}

// The lessons are of one block and length, and are more than the rooms have turns for.
pub spec fn has_too_few_turns(school: School, turns: Turns) -> Bool {
  turns.lessons.size > 0
    and (every id in turns.lessons { id < school.lessons.size })
    and (every id in turns.lessons {
      rules.share_a_block(school.lessons[id], school.lessons[turns.lessons[0]])
        and school.lessons[id].length == school.lessons[turns.lessons[0]].length
    })
    and turns.lessons.size > turns.rooms.sum(room => turns_in(school, turns.lessons[0], room))
}

pub fn Turns.meetings(self, school: School) -> Size {
  require @lessons.size > 0, @lessons[0] < school.lessons.size
  claim result == meeting_count(school, school.lessons[@lessons[0]])

  first = school.lessons[@lessons[0]]
  school.lessons.count(other => other.is_sibling_of(first))
}

// Returns how many turns each room gives the lesson's block.
pub fn turns_by_room(school: School, lesson: Size) -> List<Size> {
  require lesson < school.lessons.size
  claim result.size == school.rooms.size
  claim every room, count in result { count == turns_in(school, lesson, room) }

  own = school.lessons[lesson]
  meetings = school.lessons.count(other => other.is_sibling_of(own))
  if school.rooms.all(room => room.away.is_empty()) {
    return List.filled(school.rooms.size, meetings)
  }

  times = starts_ignoring_rooms_and_pins(school, lesson)
  school.rooms.map(room => {
    open = times.count(start => faults.is_room_available(room, own, start))
    if open < times.size { min(open, meetings) } else { meetings }
  })
}

// Returns how many turns the rooms have between them.
pub fn Turns.space(self, school: School) -> Int {
  require @lessons.size > 0, @lessons[0] < school.lessons.size
  claim result == @rooms.sum(room => turns_in(school, @lessons[0], room))

  counts = turns_by_room(school, @lessons[0])
  @rooms.sum(room => counts[room])
}

// Checks that these are different lessons of one block and length, which can only use the rooms.
pub fn Turns.are_confined(self, facts: Facts) -> Bool {
  require every id in @lessons { id < facts.school.lessons.size }
  claim if result {
    @lessons.size > 0 and @lessons.all_distinct(id => id) and every id in @lessons {
      facts.school.lessons[id].is_in_step_with(facts.school.lessons[@lessons[0]])
        and every room in facts.good_rooms[id] { @rooms.has(room) }
    }
  }

  first = facts.school.lessons[@lessons.first() else return false]
  for at, id in @lessons {
    invariant every a in 0..at {
      every b in 0..a { @lessons[b] < @lessons[a] }
    }

    if not facts.school.lessons[id].is_in_step_with(first) { return false }
    if at > 0 and @lessons[at - 1] >= id { return false }
    if not facts.good_rooms[id].all(room => @rooms.has(room)) { return false }
  }

  true
}

// Returns true only if no valid timetable has all of the lessons.
pub fn check_too_few_turns(facts: Facts, turns: Turns) -> Bool {
  require every id in turns.lessons { id < facts.school.lessons.size }
  claim if result { has_too_few_turns(facts.school, turns) }
  claim every timetable: List<Placement?> {
    if result and rules.is_valid_so_far(facts.school, timetable) {
      any id in turns.lessons { timetable[id] is none }
    }
  }

  if not turns.are_confined(facts) { return false }
  prove every timetable: List<Placement?> {
    if rules.is_valid_so_far(facts.school, timetable)
        and every id in turns.lessons { timetable[id] is not none } {
      turns.lessons.size <= turns.rooms.sum(room => turns_in(facts.school, turns.lessons[0], room))
    }
  } by {
    each_has_a_turn(facts.school, timetable, turns, turns.lessons[0])
  }

  turns.lessons.size > turns.space(facts.school)
}

// The rest is the proof. The siblings of any one of the lessons mark the block's meetings. The
// lessons in one room each run with a different one of those, and each have a different start.

pub spec fn are_seated(school: School, timetable: [Placement?], turns: Turns, first: Size) -> Bool {
  (every id in turns.lessons {
    are_in_step(school, id, first)
      and timetable.get(id) is some(some(placed))
      and turns.rooms.has(placed.room)
  }) and turns.lessons.all_distinct(id => id)
}

pub proof fn starts_while_open(school: School, timetable: [Placement?], first: Size, id: Size) {
  require rules.is_valid_so_far(school, timetable), are_in_step(school, id, first)
  claim if timetable[id] is some(placed) { times_in(school, first, placed.room).has(placed.start) }

  if timetable[id] is some(placed) { prove not is_bad_start(school, first, placed.start) }
}

proof fn room_holds_few(
  school: School,
  timetable: [Placement?],
  turns: Turns,
  first: Size,
  room: Size,
) {
  require rules.is_valid_so_far(school, timetable), are_seated(school, timetable, turns, first)
  require first < school.lessons.size
  claim turns.lessons.count(id => room_of(timetable, id) == room) <= turns_in(school, first, room)

  present = turns.lessons.filter(id => room_of(timetable, id) == room)
  pigeonhole(
    present,
    id => partner(school, timetable, id, first),
    siblings(school, school.lessons[first]),
  )
  prove every id in present { times_in(school, first, room).has(start_of(timetable, id)) } by {
    starts_while_open(school, timetable, first, id)
  }

  pigeonhole(present, id => start_of(timetable, id), times_in(school, first, room))
}

proof fn each_has_a_turn(school: School, timetable: [Placement?], turns: Turns, first: Size) {
  require rules.is_valid_so_far(school, timetable), are_seated(school, timetable, turns, first)
  require first < school.lessons.size
  claim turns.lessons.size <= turns.rooms.sum(room => turns_in(school, first, room))

  sum_by_rows_or_columns(
    turns.lessons,
    turns.rooms,
    (id, room) => Int(room_of(timetable, id) == room),
    id => turns.rooms.count(room => room_of(timetable, id) == room),
    room => turns.lessons.count(id => room_of(timetable, id) == room),
  )

  prove every room in turns.rooms {
    turns.lessons.count(id => room_of(timetable, id) == room) <= turns_in(school, first, room)
  } by {
    room_holds_few(school, timetable, turns, first, room)
  }

  sum_le(
    turns.rooms,
    room => turns.lessons.count(id => room_of(timetable, id) == room),
    room => turns_in(school, first, room),
  )
}
