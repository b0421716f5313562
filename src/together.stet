// The count of a block's rooms that are in together. Each room may have turns to spare, but even
// the block's best starts leave too few rooms at once, however its lessons are paired.
// block_counts.stet compares this with the other counts.
import ./block_counts { meeting_count, room_of, siblings, start_of }
import ./facts { Facts, are_in_step, partner }
import ./faults
import ./rules
import ./school { Placement, School }
import ./starts { starts_ignoring_rooms_and_pins, times_for }
import ./turns { Turns }

pub data Together {
  turns: Turns,
  electives: List<Text>,  // those that the lessons are of
  // The count gives every meeting this many of the rooms. It adds more just for the starts at which
  // more are in.
  rooms_per_meeting: Size,
}

spec fn open_rooms(school: School, together: Together, first: Int, start: Int) -> [Size] {
  together.turns.rooms.filter(room => {
    school.rooms.get(room) is some(found)
      and school.lessons.get(first) is some(lesson)
      and rules.is_room_available(found, lesson, start)
  })
}

// How many of the lessons could start then, beyond `rooms_per_meeting`.
spec fn extra_at(school: School, together: Together, first: Int, start: Int) -> Int {
  most = min(together.electives.size, open_rooms(school, together, first, start).size)
  max(most - together.rooms_per_meeting, 0)
}

// This supposes that the block meets at every start that has extra space.
spec fn space_for(school: School, together: Together, first: Int) -> Int {
  own = school.lessons.get(first) else return 0
  together.rooms_per_meeting * meeting_count(school, own)
    + times_for(school, first).sum(start => extra_at(school, together, first, start))
}

// The lessons are of one block and length, and are more than its meetings have space for.
pub spec fn has_too_few_together(school: School, together: Together) -> Bool {
  lessons = together.turns.lessons
  lessons.size > 0
    and (every id in lessons {
      are_in_step(school, id, lessons[0]) and together.electives.has(school.lessons[id].course)
    })
    and lessons.size > space_for(school, together, lessons[0])
}

// Returns how many of the lessons could start then.
pub fn Together.width_at(self, school: School, start: Size) -> Size {
  require @turns.lessons.size > 0, @turns.lessons[0] < school.lessons.size
  claim result == min(@electives.size, open_rooms(school, self, @turns.lessons[0], start).size)

  first = school.lessons[@turns.lessons[0]]
  open = @turns.rooms.count(room => faults.is_room_available(school.rooms[room], first, start))
  min(@electives.size, open)
}

pub fn Together.space(self, school: School) -> Int {
  require @turns.lessons.size > 0, @turns.lessons[0] < school.lessons.size
  claim result == space_for(school, self, @turns.lessons[0])

  extra = starts_ignoring_rooms_and_pins(school, @turns.lessons[0])
    .sum(start => max(@width_at(school, start) - @rooms_per_meeting, 0))
  @rooms_per_meeting * @turns.meetings(school) + extra
}

// Returns true only if no valid timetable has all of the lessons.
pub fn check_too_few_together(facts: Facts, together: Together) -> Bool {
  require every id in together.turns.lessons { id < facts.school.lessons.size }
  claim if result { has_too_few_together(facts.school, together) }
  claim every timetable: List<Placement?> {
    if result and rules.is_valid_so_far(facts.school, timetable) {
      any id in together.turns.lessons { timetable[id] is none }
    }
  }

  if not together.turns.are_confined(facts) { return false }
  for id in together.turns.lessons {
    if not together.electives.has(facts.school.lessons[id].course) { return false }
  }

  prove every timetable: List<Placement?> {
    if rules.is_valid_so_far(facts.school, timetable)
        and every id in together.turns.lessons { timetable[id] is not none } {
      together.turns.lessons.size <= space_for(facts.school, together, together.turns.lessons[0])
    }
  } by {
    each_has_a_start(facts.school, timetable, together, together.turns.lessons[0])
  }

  together.turns.lessons.size > together.space(facts.school)
}

// The rest is the proof. The lessons that start together each have their own room and elective, and
// they have no more starts between them than the block has meetings.

spec fn are_seated(
  school: School,
  timetable: [Placement?],
  together: Together,
  first: Size,
) -> Bool {
  first < school.lessons.size
    and turns.are_seated(school, timetable, together.turns, first)
    and every id in together.turns.lessons { together.electives.has(school.lessons[id].course) }
}

spec fn count_at(timetable: [Placement?], together: Together, start: Int) -> Int {
  together.turns.lessons.count(id => start_of(timetable, id) == start)
}

proof fn start_holds_few(
  school: School,
  timetable: [Placement?],
  together: Together,
  first: Size,
  start: Int,
) {
  require rules.is_valid_so_far(school, timetable), are_seated(school, timetable, together, first)
  claim count_at(timetable, together, start)
    <= together.rooms_per_meeting + extra_at(school, together, first, start)

  present = together.turns.lessons.filter(id => start_of(timetable, id) == start)
  pigeonhole(present, id => room_of(timetable, id), open_rooms(school, together, first, start))

  // Two lessons of one course would share its first person.
  prove every id in present { school.lessons[id].people.has(school.lessons[id].people[0]) }

  pigeonhole(present, id => school.lessons[id].course, together.electives)
}

// The sibling of `first` that marks the meeting which starts then.
spec fn marker(
  school: School,
  timetable: [Placement?],
  together: Together,
  first: Size,
  start: Int,
) -> Int {
  id = together.turns.lessons.first_where(id => start_of(timetable, id) == start) else return -1
  partner(school, timetable, id, first)
}

proof fn starts_are_few(school: School, timetable: [Placement?], together: Together, first: Size) {
  require rules.is_valid_so_far(school, timetable), are_seated(school, timetable, together, first)
  claim times_for(school, first).count(start => count_at(timetable, together, start) > 0)
    <= meeting_count(school, school.lessons[first])

  pigeonhole(
    times_for(school, first).filter(start => count_at(timetable, together, start) > 0),
    start => marker(school, timetable, together, first, start),
    siblings(school, school.lessons[first]),
  )
}

proof fn each_has_a_start(
  school: School,
  timetable: [Placement?],
  together: Together,
  first: Size,
) {
  require rules.is_valid_so_far(school, timetable), are_seated(school, timetable, together, first)
  claim together.turns.lessons.size <= space_for(school, together, first)

  times = times_for(school, first)
  prove every id in together.turns.lessons { times.has(start_of(timetable, id)) } by {
    turns.starts_while_open(school, timetable, first, id)
  }

  sum_by_rows_or_columns(
    together.turns.lessons,
    times,
    (id, start) => Int(start_of(timetable, id) == start),
    id => times.count(start => start_of(timetable, id) == start),
    start => count_at(timetable, together, start),
  )

  prove every start in times {
    count_at(timetable, together, start)
      <= together.rooms_per_meeting + extra_at(school, together, first, start)
  } by {
    start_holds_few(school, timetable, together, first, start)
  }

  sum_with_few_starts(
    times,
    start => count_at(timetable, together, start),
    start => extra_at(school, together, first, start),
    together.rooms_per_meeting,
  )

  starts_are_few(school, timetable, together, first)
}

proof fn sum_with_few_starts(
  times: [Int],
  count: fn(Int) -> Int,
  extra: fn(Int) -> Int,
  rooms_per_meeting: Int,
) {
  require every start in times {
    count(start) <= rooms_per_meeting + extra(start) and extra(start) >= 0
  }

  claim times.sum(count)
    <= rooms_per_meeting * times.count(start => count(start) > 0) + times.sum(extra)

  if times.size > 0 {
    sum_with_few_starts(times[..times.size - 1], count, extra, rooms_per_meeting)
  }
}
