// The starts that a lesson is shut out of, because rooms are away. block_counts.stet says how the
// counts about a block differ from this.
import bitset { BitSet }
import ./block_counts { room_of }
import ./faults
import ./rules
import ./school { Lesson, Placement, School }
import ./shortage { Demand, Shortage }

// Even with no pins, these electives could only use these rooms at this start, and they're too few.
pub data Shutout { start: Size, electives: List<Text>, rooms: List<Size> }

// The lesson would have no room then, or its block's electives couldn't have one each.
pub spec fn is_shut_out(school: School, lesson: Int, start: Int) -> Bool {
  has_no_room(school, lesson, start) or is_block_shut_out(school, lesson, start)
}

pub spec fn has_no_room(school: School, lesson: Int, start: Int) -> Bool {
  every id, room in school.rooms {
    if rules.can_use(school, lesson, id) {
      not rules.is_room_available(room, school.lessons[lesson], start)
    }
  }
}

pub spec fn is_block_shut_out(school: School, lesson: Int, start: Int) -> Bool {
  school.lessons.get(lesson) is some(own)
    and own.block is some(block)
    and has_shutout(school, block, own.length, start)
}

spec fn has_shutout(school: School, block: Str, length: Int, start: Int) -> Bool {
  any shutout: Shutout {
    shutout.start == start and has_too_few_rooms(school, block, length, shutout)
  }
}

spec fn has_too_few_rooms(school: School, block: Str, length: Int, shutout: Shutout) -> Bool {
  shutout.rooms.size < shutout.electives.size
    and shutout.electives.all_distinct(course => course)
    and every course in shutout.electives {
      (any lesson in school.lessons { lesson.block == block and lesson.course == course })
        and every lesson in school.lessons {
          if lesson.course == course and lesson.length == length {
            has_no_other_room_then(school, lesson, shutout.start, shutout.rooms)
          }
        }
    }
}

spec fn has_no_other_room_then(school: School, lesson: Lesson, start: Int, rooms: [Size]) -> Bool {
  every id, room in school.rooms {
    if rules.is_good_room(school, lesson, room) and rules.is_room_available(room, lesson, start) {
      rooms.has(id)
    }
  }
}

// Returns a shutout for each start at which the lesson's block has one. But if it would be short of
// rooms even with none away, that's left to the count of its turns.
pub fn of_block(school: School, lesson: Size) -> List<Shutout> {
  require lesson < school.lessons.size
  claim every shutout in result { is_block_shut_out(school, lesson, shutout.start) }

  own = school.lessons[lesson]
  block = own.block else return []
  if school.rooms.all(room => room.away.is_empty()) { return [] }

  suitable = rooms_by_elective(school, block, own.length)
  if too_many_for(suitable, school.rooms.map(_ => true)) is not none { return [] }

  var found = List<Shutout>()
  for start in 0..school.periods.size {
    is_in = school.rooms.map(room => faults.is_room_available(room, own, start))
    short = too_many_for(suitable, is_in) else continue
    electives = short.demands.map(at => suitable.keys()[at])
    shutout = Shutout { start, electives, rooms: short.options }
    if not check_too_few_rooms(school, own, suitable, shutout) {
      panic("a shutout has enough rooms")
    }

    found.push(shutout)
  }

  found
}

spec fn are_suitable(school: School, block: Str, length: Int, rooms: Map<Text, BitSet>) -> Bool {
  every course, ids in rooms {
    (any lesson in school.lessons { lesson.block == block and lesson.course == course })
      and every lesson in school.lessons {
        if lesson.course == course and lesson.length == length { has_all_for(school, lesson, ids) }
      }
  }
}

spec fn has_all_for(school: School, lesson: Lesson, rooms: BitSet) -> Bool {
  every id, room in school.rooms {
    if rules.is_good_room(school, lesson, room) { rooms.has(id) }
  }
}

// Returns the rooms that suit any of each elective's lessons of that length.
fn rooms_by_elective(school: School, block: Str, length: Int) -> Map<Text, BitSet> {
  claim are_suitable(school, block, length, result)

  var found = Map<Text, BitSet>()
  for at, lesson in school.lessons {
    invariant every course, _ in found {
      any other in school.lessons { other.block == block and other.course == course }
    }

    invariant every done in school.lessons[..at] {
      if done.block == block and done.length == length {
        found.get(done.course) is some(rooms) and has_all_for(school, done, rooms)
      }
    }

    if lesson.block != block or lesson.length != length { continue }
    found.get_or_insert(lesson.course, BitSet.new())
      .add_all(BitSet.of(faults.good_rooms(school, lesson)))
  }

  found
}

// Finds all the electives that have no room, or else some that can't have one each.
fn too_many_for(suitable: Map<Text, BitSet>, is_in: [Bool]) -> Shortage? {
  demands = suitable.map((_, rooms) => Demand {
    need: 1,
    options: rooms.list().filter(room => is_in[room]),
  })

  var short = try shortage.find(demands, List.filled(is_in.size, 1))
  if demands.any(demand => demand.options.is_empty()) {
    short.options.clear()
    short.widen(demands)
  }

  short
}

fn check_too_few_rooms(
  school: School,
  own: Lesson,
  suitable: Map<Text, BitSet>,
  shutout: Shutout,
) -> Bool {
  claim if result
      and own.block is some(block)
      and are_suitable(school, block, own.length, suitable) {
    has_too_few_rooms(school, block, own.length, shutout)
  }

  for at, course in shutout.electives {
    rooms = suitable.get(course) else return false
    if shutout.electives[..at].has(course) { return false }
    for id, room in school.rooms {
      if rooms.has(id)
          and faults.is_room_available(room, own, shutout.start)
          and not shutout.rooms.has(id) {
        return false
      }
    }
  }

  shutout.rooms.size < shutout.electives.size
}

// The rest is the proof. Each elective starts a lesson when the block does, in a room of its own.

pub proof fn never_starts_shut_out(school: School, timetable: [Placement?], lesson: Int) {
  require rules.is_valid_so_far(school, timetable)
  claim if timetable.get(lesson) is some(some(placed)) {
    not is_block_shut_out(school, lesson, placed.start)
  }

  if timetable.get(lesson) is some(some(placed)) and school.lessons[lesson].block is some(block) {
    length = school.lessons[lesson].length
    prove every shutout: Shutout {
      not (shutout.start == placed.start and has_too_few_rooms(school, block, length, shutout))
    } by {
      if shutout.start == placed.start and has_too_few_rooms(school, block, length, shutout) {
        each_has_a_room(school, timetable, block, length, shutout)
      }
    }
  }
}

spec fn starter(
  school: School,
  timetable: [Placement?],
  course: Str,
  length: Int,
  start: Int,
) -> Int {
  opaque

  claim if rules.starts_one(school, timetable, course, length, start) {
    school.lessons.get(result) is some(lesson)
      and lesson.course == course
      and lesson.length == length
      and rules.starts_at(timetable, result, start)
  }

  range_list(0, school.lessons.size).first_where(id => {
    school.lessons.get(id) is some(lesson)
      and lesson.course == course
      and lesson.length == length
      and rules.starts_at(timetable, id, start)
  }) else -1
}

proof fn each_has_a_room(
  school: School,
  timetable: [Placement?],
  block: Str,
  length: Int,
  shutout: Shutout,
) {
  require rules.is_valid_so_far(school, timetable),
    has_too_few_rooms(school, block, length, shutout)
  require every course in shutout.electives {
    rules.starts_one(school, timetable, course, length, shutout.start)
  }

  claim shutout.electives.size <= shutout.rooms.size

  pigeonhole(
    shutout.electives,
    course => room_of(timetable, starter(school, timetable, course, length, shutout.start)),
    shutout.rooms,
  )
}
