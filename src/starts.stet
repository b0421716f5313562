// All the answers to when a lesson can start. Each allows for breaks, and for the teachers of the
// lesson and of its block's other electives. They differ in what they make of rooms and pins.
import bitset { BitSet }
import ./facts { is_bad_start }
import ./faults
import ./puzzle { Meeting, ids_below }
import ./school { Length, School }
import ./shutout

// What `starts_ignoring_rooms_and_pins` returns, for the claims about counts.
pub spec fn times_for(school: School, lesson: Int) -> [Int] {
  claim every start in 0..school.periods.size {
    if not is_bad_start(school, lesson, start) { result.has(start) }
  }

  range_list(0, school.periods.size).filter(start => not is_bad_start(school, lesson, start))
}

pub fn starts_ignoring_rooms_and_pins(school: School, lesson: Size) -> List<Size> {
  require lesson < school.lessons.size
  claim result == times_for(school, lesson)

  own = school.lessons[lesson]
  List.filled_by(school.periods.size, start => Size(start)).filter(start => {
    faults.is_good_time(school, own, start)
      and school.lessons.all(
        other => not other.is_in_step_with(own) or faults.is_good_time(school, other, start)
      )
  })
}

// The searches' answers, each in ascending order. These all allow for rooms that are away: a block
// can only start when its electives could have a room each.
pub data Starts {
  // For each meeting. These don't ask whether any one lesson has a room that it can use.
  meeting_ignoring_pins: List<List<Size>>,
  // The same, but a lesson that's pinned to a period pins its whole meeting. That only holds for a
  // search that keeps each such lesson in the meeting where the puzzle has it.
  meeting_keeping_pins: List<List<Size>>,
  // For each lesson, those of its meeting's starts at which some room that suits it is in.
  lesson_ignoring_pin: List<List<Size>>,
  // The same, but in the period and the room that it's pinned to. Other lessons' pins are left
  // aside, so this holds whichever lessons it's paired with.
  lesson_keeping_pin: List<List<Size>>,
}

// The parameters are the Puzzle's fields of the same names.
pub fn Starts.new(
  school: School,
  meetings: [Meeting],
  rooms_for: [List<Size>],
  barred_rooms: Map<Size, List<Size>>,
  away: [BitSet],
) -> Starts {
  meeting_ignoring_pins = starts_of_meetings(school, meetings)
  var meeting_keeping_pins = List<List<Size>>()
  var lesson_ignoring_pin = List.filled(school.lessons.size, List<Size>())
  var lesson_keeping_pin = List.filled(school.lessons.size, List<Size>())
  for at, meeting in meetings {
    starts = meeting_ignoring_pins[at]
    meeting_keeping_pins.push(keeping_pins(school, starts, meeting.lessons))
    for id in meeting.lessons {
      in_own_rooms = with_a_room(starts, meeting.length, rooms_for[id], away)
      lesson_keeping_pin[id] = keeping_pins(school, in_own_rooms, [id])
      lesson_ignoring_pin[id] = if barred_rooms.get(id) is some(barred) {
        with_a_room(starts, meeting.length, rooms_for[id] + barred, away)
      } else {
        in_own_rooms
      }
    }
  }

  Starts { meeting_ignoring_pins, meeting_keeping_pins, lesson_ignoring_pin, lesson_keeping_pin }
}

fn starts_of_meetings(school: School, meetings: [Meeting]) -> List<List<Size>> {
  var shut_by_block = Map<(Text, Int), List<Size>>()
  meetings.map(meeting => {
    var starts = ids_below(school.periods.size)
    for id in meeting.lessons {
      starts.retain(start => faults.is_good_time(school, school.lessons[id], start))
    }

    block = school.lessons[meeting.leader].block else return starts
    shut = shut_by_block.get_or_insert_by((block, meeting.length), () => {
      shutout.of_block(school, meeting.leader).map(found => found.start)
    })

    starts.filter(start => not shut.has(start))
  })
}

fn keeping_pins(school: School, take starts: List<Size>, lessons: [Size]) -> List<Size> {
  for id in lessons {
    if school.pins[id].start is some(pinned) { starts.retain(start => start == pinned) }
  }

  starts
}

fn with_a_room(starts: [Size], length: Length, rooms: [Size], away: [BitSet]) -> List<Size> {
  if rooms.any(room => away[room].is_empty()) { return starts }
  starts.filter(start => rooms.any(room => not fills_any(start, length, away[room])))
}

// Says whether a lesson that starts then would be in any of the periods.
pub fn fills_any(start: Size, length: Length, periods: BitSet) -> Bool {
  periods.has(start) or periods.has(start + length - 1)
}
