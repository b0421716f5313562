// Finds the rooms whose time away has a part in a cause.
import bitset { BitSet }
import ./cause { Cause }
import ./crowd { Crowd, can_hold }
import ./facts { Facts }
import ./puzzle { ids_below }
import ./school { Pin, School }
import ./shutout
import ./starts { starts_ignoring_rooms_and_pins }
import ./turns { turns_by_room }

// `pinned` has the lessons whose pins the cause rests on. It holds without the other pins, so those
// are left out here.
pub fn for_cause(school: School, cause: Cause, pinned: [Size]) -> List<Size> {
  if school.rooms.all(room => room.away.is_empty()) { return [] }
  var pins = List.filled(school.lessons.size, Pin {})
  for lesson in pinned { pins[lesson] = school.pins[lesson] }
  facts = Facts(School { ..school, pins })

  match cause {
    :rooms_away(lesson) => for_starts(facts, [(lesson, ids_below(school.periods.size))]).list()
    :people_overloaded(_, crowd)
      | :rivals_overloaded(crowd)
      | :rooms_overloaded(crowd)
      | :rooms_too_seldom_in(crowd) => for_crowd(facts, crowd)
    :too_few_turns(turns) => {
      counts = turns_by_room(school, turns.lessons[0])
      turns.rooms.filter(room => counts[room] < turns.meetings(school))
    }
    :too_few_together(together) => {
      first = together.turns.lessons[0]
      short = starts_ignoring_rooms_and_pins(school, first)
        .filter(start => together.width_at(school, start) < together.electives.size)
      together.turns.rooms.filter(
        room => short.any(start => facts.is_away_during(room, first, start))
      )
    }
    else => []
  }
}

// Returns the rooms that keep the lessons within the crowd's periods, or leave those less space.
fn for_crowd(facts: Facts, crowd: Crowd) -> List<Size> {
  school = facts.school
  week = ids_below(school.periods.size)
  var rooms = for_starts(facts, crowd.shares.map(share => {
    lesson = school.lessons[share.lesson]
    (share.lesson, week.filter(start => crowd.filled_by(lesson, start) < share.periods))
  }))

  length = crowd.min_length(school)
  for room in crowd.rooms else [] {
    if not crowd.periods.all(period => can_hold(school, room, length, period)) { rooms.add(room) }
  }

  rooms.list()
}

// Takes lessons with starts that they can't have. Returns the rooms that shut them out of any of
// those, where nothing else would.
fn for_starts(facts: Facts, lost: [(Size, List<Size>)]) -> BitSet {
  school = facts.school
  var rooms = BitSet.new(), lost_by_block = Map<(Text, Int), (Size, BitSet)>()
  for (id, all) in lost {
    starts =
      all.filter(start => not facts.cannot_start(id, start) and school.pins[id].allows_start(start))
    if starts.any(start => facts.has_no_room(id, start)) {
      rooms.add_all(BitSet.of(facts.good_rooms[id]))
    }

    block = school.lessons[id].block else continue
    lost_by_block.get_or_insert((block, school.lessons[id].length), (id, BitSet.new())).1
      .add_all(BitSet.of(starts))
  }

  for _, (own, starts) in lost_by_block {
    for shut in shutout.of_block(school, own).filter(shut => starts.has(shut.start)) {
      for id, lesson in school.lessons {
        if lesson.is_in_step_with(school.lessons[own]) and shut.electives.has(lesson.course) {
          rooms.add_all(BitSet.of(facts.good_rooms[id].filter(room => not shut.rooms.has(room))))
        }
      }
    }
  }

  rooms
}
