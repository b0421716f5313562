// What can be told about one or two choices without knowing the rest of the timetable. These are
// the smallest parts of an argument that a school is impossible. Here a "valid" timetable may be
// just a part of one.
import bitset { BitSet }
import ./faults
import ./rules
import ./school { Placement, School }

// That a lesson starts in a period and, if there's a room, that it's taught there.
pub data Choice { lesson: Size, start: Size, room: Size? = none }

pub spec fn holds(choice: Choice, timetable: [Placement?]) -> Bool {
  choice.lesson < timetable.size
    and timetable[choice.lesson] is some(placed)
    and placed.start == choice.start
    and (choice.room is none or choice.room == placed.room)
}

// The person attends one of the lessons that run with this leader.
pub spec fn is_busy_with(school: School, leader: Int, person: Int) -> Bool {
  any lesson in school.lessons {
    lesson.leader == leader and any id in lesson.people { id == person }
  }
}

// Someone attends both a lesson that runs with the one leader, and one that runs with the other.
pub spec fn are_rivals(school: School, a: Int, b: Int) -> Bool {
  a != b and any person: Int {
    is_busy_with(school, a, person) and is_busy_with(school, b, person)
  }
}

// One of the lessons that run with this leader can't start then.
pub spec fn is_bad_start(school: School, leader: Int, start: Int) -> Bool {
  any lesson in school.lessons {
    lesson.leader == leader and not rules.is_good_time(school, lesson, start)
  }
}

// A school, with tables that make the questions below quick to answer.
pub type Facts {
  pub readonly school: School,
  people: List<BitSet>,                       // for each leader
  bad_starts: List<BitSet>,                   // for each leader
  pub readonly good_rooms: List<List<Size>>,  // for each lesson
}
  claim @people.size == @school.lessons.size and @bad_starts.size == @school.lessons.size
  claim @good_rooms.size == @school.lessons.size
  claim every leader, people in @people {
    every person: Int {
      if people.has(person) { is_busy_with(@school, leader, person) }
    }
  }
  claim every leader, starts in @bad_starts {
    every start: Int {
      if starts.has(start) { is_bad_start(@school, leader, start) }
    }
  }
  claim every lesson, rooms in @good_rooms {
    every id, room in @school.rooms {
      rooms.has(id) == rules.is_good_room(@school, @school.lessons[lesson], room)
    }
  }

pub fn Facts.new(school: School) -> Facts {
  claim result.school == school

  Facts {
    school,
    people: people_by_leader(school),
    bad_starts: bad_starts_by_leader(school),
    good_rooms: school.lessons.map(lesson => faults.good_rooms(school, lesson)),
  }
}

fn people_by_leader(school: School) -> List<BitSet> {
  claim result.size == school.lessons.size
  claim every leader, people in result {
    every person: Int {
      if people.has(person) { is_busy_with(school, leader, person) }
    }
  }

  var found = List.filled(school.lessons.size, BitSet.new())
  for lesson in school.lessons { found[lesson.leader].add_all(BitSet.of(lesson.people)) }
  found
}

fn bad_starts_by_leader(school: School) -> List<BitSet> {
  claim result.size == school.lessons.size
  claim every leader, starts in result {
    every start: Int {
      if starts.has(start) { is_bad_start(school, leader, start) }
    }
  }

  var found = List.filled(school.lessons.size, BitSet.new())
  for lesson in school.lessons {
    for start in 0..school.periods.size {
      if not faults.is_good_time(school, lesson, start) { found[lesson.leader].add(start) }
    }
  }

  found
}

pub fn Facts.attends(self, person: Size, lesson: Size) -> Bool {
  require lesson < @school.lessons.size
  claim if result {
    is_busy_with(@school, @school.lessons[lesson].leader, person)
  }

  @people[@school.lessons[lesson].leader].has(person)
}

pub fn Facts.cannot_start(self, lesson: Size, start: Size) -> Bool {
  require lesson < @school.lessons.size
  claim if result { is_bad_start(@school, @school.lessons[lesson].leader, start) }

  @bad_starts[@school.lessons[lesson].leader].has(start)
}

// Returns true only if no valid timetable has this choice.
pub fn Facts.bars(self, choice: Choice) -> Bool {
  require choice.lesson < @school.lessons.size
  claim every timetable: List<Placement?> {
    if result and rules.is_valid_so_far(@school, timetable) { not holds(choice, timetable) }
  }

  @cannot_start(choice.lesson, choice.start)
    or (choice.room is some(room) and not @good_rooms[choice.lesson].has(room))
}

// Returns true only if no valid timetable has the two lessons overlap. That's so if they share a
// person, or if any of the lessons that they run with do.
pub fn Facts.keeps_apart(self, a: Size, b: Size) -> Bool {
  require a < @school.lessons.size, b < @school.lessons.size
  claim if result {
    are_rivals(@school, @school.lessons[a].leader, @school.lessons[b].leader)
  }

  claim every timetable: List<Placement?> {
    if result
        and rules.is_valid_so_far(@school, timetable)
        and timetable[a] is some(a_at)
        and timetable[b] is some(b_at) {
      not rules.overlap(@school.lessons[a], a_at.start, @school.lessons[b], b_at.start)
    }
  }

  a_leader = @school.lessons[a].leader
  b_leader = @school.lessons[b].leader
  a_leader != b_leader and @people[a_leader].has_any(@people[b_leader])
}

// Returns true only if no valid timetable has both choices.
pub fn Facts.are_in_conflict(self, a: Choice, b: Choice) -> Bool {
  require a.lesson < @school.lessons.size, b.lesson < @school.lessons.size
  claim every timetable: List<Placement?> {
    if result and rules.is_valid_so_far(@school, timetable) {
      not (holds(a, timetable) and holds(b, timetable))
    }
  }

  first = @school.lessons[a.lesson]
  second = @school.lessons[b.lesson]
  if first.leader == second.leader and a.start != b.start { return true }
  if a.start >= b.start + second.length or b.start >= a.start + first.length { return false }
  (a.lesson != b.lesson and a.room is not none and a.room == b.room)
    or @keeps_apart(a.lesson, b.lesson)
}
