// A school in the form that the searches work on. Nothing here is trusted: whatever the searches
// find is checked against the School itself.
import bitset { BitSet }
import ./crowd
import ./faults
import ./school { Length, Pin, School }
import ./starts { Starts, fills_any }

// Lessons that start together: one of each elective in a block, or else a single lesson. A block's
// are paired as they're pinned or else as they're listed, but each only holds a place, which a
// search may give to another.
pub data Meeting {
  // Arguments know the meeting by this lesson. All of a block's singles are led by one elective,
  // and so are its doubles.
  leader: Size,
  lessons: List<Size>,
  length: Length,
  rivals: List<Size>,  // the other meetings that share a person with it
}

// People who attend exactly the same meetings, as most of a class does.
pub data Group { people: List<Size>, meetings: List<Size> }

// A lesson's siblings are the lessons of the same course and length.
pub type Siblings { sets: List<List<Size>>, set_of: List<Size> }

pub data Puzzle {
  period_count: Size,
  room_count: Size,
  meetings: List<Meeting>,
  blocks: List<List<Size>>,  // the meetings of a block's singles, or of its doubles
  groups: List<Group>,
  siblings: Siblings,
  pins: List<Pin>,  // for each lesson
  meeting_of: List<Size>,  // for each lesson
  rooms_for: List<List<Size>>,  // the rooms that each lesson can use, with the least wanted first
  barred_rooms: Map<Size, List<Size>>,  // those that would suit a lesson, but for its pin
  away: List<BitSet>,  // for each room, the periods in which it's away
  no_doubles: List<BitSet>,  // for each room, the periods that no double could fill there
  starts: Starts,
  // For each lesson, the first of its siblings that has the same rooms and the same pinned period.
  kind_of: List<Size>,
  // For each lesson, those that could take its place in its meeting: all of its elective's lessons
  // of that length. It's empty if they can all use the same rooms and none is pinned to a period,
  // since a swap would change nothing.
  swaps_for: List<List<Size>>,
}

pub fn Puzzle.new(school: School) -> Puzzle {
  rooms_for = suitable_rooms(school)
  barred_rooms = rooms_barred_by_pins(school)
  away = school.rooms.map(room => BitSet.of(room.away))

  siblings = Siblings(school)
  kind_of = kinds_of(school, siblings, rooms_for)
  swaps_for = swaps_of(school, siblings, kind_of)

  (lessons_in, meeting_of) = gather(school, pair_up(school, siblings))
  groups = groups_of(school, lessons_in)
  blocks = blocks_of(school, lessons_in)
  leaders = leaders_of(school, lessons_in, blocks, swaps_for, kind_of)
  rivals = rivals_of(groups, lessons_in.size)
  meetings = List.filled_by(lessons_in.size, at => Meeting {
    leader: leaders[at],
    lessons: lessons_in[at],
    length: school.lessons[leaders[at]].length,
    rivals: rivals[at].list(),
  })

  Puzzle {
    period_count: school.periods.size,
    room_count: school.rooms.size,
    starts: Starts(school, meetings, rooms_for, barred_rooms, away),
    meetings,
    blocks,
    groups,
    siblings,
    pins: school.pins,
    meeting_of,
    rooms_for,
    barred_rooms,
    away,
    no_doubles: no_doubles(school),
    kind_of,
    swaps_for,
  }
}

// The lesson itself is one of these.
pub fn Siblings.of_lesson(self, lesson: Size) -> [Size] { @sets[@set_of[lesson]] }

pub fn Puzzle.length_of(self, lesson: Size) -> Length { @meetings[@meeting_of[lesson]].length }

// Says whether the room is away during any of the lesson, if that starts then.
pub fn Puzzle.is_away_during(self, room: Size, lesson: Size, start: Size) -> Bool {
  fills_any(start, @length_of(lesson), @away[room])
}

// Returns the rooms that the lesson can use if it starts then.
pub fn Puzzle.rooms_at(self, lesson: Size, start: Size) -> List<Size> {
  @rooms_for[lesson].filter(room => not @is_away_during(room, lesson, start))
}

// Says whether two lessons of one elective and length could swap without moving any other.
pub fn Puzzle.are_alike(self, a: Size, b: Size) -> Bool { @kind_of[a] == @kind_of[b] }

pub fn Puzzle.leader_starts(self, meeting: Size) -> [Size] {
  @starts.lesson_keeping_pin[@meetings[meeting].leader]
}

// Like `swaps_for`, but with only the first of those that are alike.
pub fn Puzzle.kinds_for(self, lesson: Size) -> List<Size> {
  first_of_each_kind(@swaps_for[lesson], @kind_of)
}

pub fn Puzzle.is_leader(self, lesson: Size) -> Bool {
  @meetings[@meeting_of[lesson]].leader == lesson
}

// Says whether it matters which of its elective's lessons joins the leader in this one's place.
pub fn Puzzle.needs_pick(self, lesson: Size) -> Bool {
  not @swaps_for[lesson].is_empty() and not @is_leader(lesson)
}

pub fn ids_below(count: Size) -> List<Size> { List.filled_by(count, id => Size(id)) }

fn Siblings.new(school: School) -> Siblings {
  var sets = List<List<Size>>(), set_of = List<Size>(), known = Map<(Text, Int), Size>()
  for id, lesson in school.lessons {
    at = known.get_or_insert((lesson.course, lesson.length), sets.size)
    if at == sets.size { sets.push([]) }
    sets[at].push(id)
    set_of.push(at)
  }

  Siblings { sets, set_of }
}

fn kinds_of(school: School, siblings: Siblings, rooms_for: [List<Size>]) -> List<Size> {
  ids_below(school.lessons.size).map(id => {
    siblings.of_lesson(id).first_where(other => {
      school.pins[other].start == school.pins[id].start and rooms_for[other] == rooms_for[id]
    }) else panic("a lesson is one of its own siblings")
  })
}

fn first_of_each_kind(siblings: [Size], kind_of: [Size]) -> List<Size> {
  siblings.filter(id => kind_of[id] == id)
}

fn swaps_of(school: School, siblings: Siblings, kind_of: [Size]) -> List<List<Size>> {
  var swaps = List.filled(school.lessons.size, List<Size>())
  for lessons in siblings.sets {
    if school.lessons[lessons[0]].block is none { continue }
    if lessons.all(id => kind_of[id] == lessons[0] and school.pins[id].start is none) { continue }
    for id in lessons { swaps[id] = lessons }
  }

  swaps
}

// Returns which of its block's meetings each lesson is in. Those that are pinned to one period get
// a meeting that no other pinned lesson is in, unless the pins are at odds.
fn pair_up(school: School, siblings: Siblings) -> List<Int> {
  var nths = List.filled(school.lessons.size, 0)
  for set in siblings.sets {
    for nth, id in set { nths[id] = nth }
  }

  var nth_at = Map<(Text, Int, Int), Int>(), taken = Set<(Text, Int, Int)>()
  for id, lesson in school.lessons {
    block = lesson.block else continue
    start = school.pins[id].start else continue
    wanted = nth_at.get((block, lesson.length, start))
    other = ([Size(id)] + siblings.of_lesson(id)).first_where(each => {
      if wanted is some(nth) {
        nths[each] == nth
      } else {
        not taken.has((block, lesson.length, nths[each]))
      }
    }) else continue

    nths.swap(id, other)
    nth_at[(block, lesson.length, start)] = nths[id]
    taken.add((block, lesson.length, nths[id]))
  }

  nths
}

// Takes the result of `pair_up`. Returns each meeting's lessons, and each lesson's meeting.
fn gather(school: School, nths: [Int]) -> (List<List<Size>>, List<Size>) {
  var lessons_in = List<List<Size>>(), meeting_of = List<Size>()
  var nth_meetings = Map<(Text, Int, Int), Size>()
  for id, lesson in school.lessons {
    var at = lessons_in.size
    if lesson.block is some(block) {
      at = nth_meetings.get_or_insert((block, lesson.length, nths[id]), at)
    }

    if at == lessons_in.size { lessons_in.push([]) }
    lessons_in[at].push(id)
    meeting_of.push(at)
  }

  (lessons_in, meeting_of)
}

fn blocks_of(school: School, lessons_in: [List<Size>]) -> List<List<Size>> {
  var found = Map<(Text, Int), List<Size>>()
  for at, lessons in lessons_in {
    lesson = school.lessons[lessons[0]]
    block = lesson.block else continue
    found.get_or_insert((block, lesson.length), []).push(at)
  }

  found.values()
}

// Only the other electives' lessons have to be paired with the leaders, so the most varied one
// leads.
fn leaders_of(
  school: School,
  lessons_in: [List<Size>],
  blocks: [List<Size>],
  swaps_for: [List<Size>],
  kind_of: [Size],
) -> List<Size> {
  var leaders = lessons_in.map(lessons => lessons[0])
  for block in blocks {
    first = lessons_in[block[0]].min_by(id => -first_of_each_kind(swaps_for[id], kind_of).size)
      else panic("no lessons")
    for at in block {
      leaders[at] = lessons_in[at].first_where(
        id => school.lessons[id].is_sibling_of(school.lessons[first])
      ) else panic("a meeting has a lesson of each elective")
    }
  }

  leaders
}

fn groups_of(school: School, lessons_in: [List<Size>]) -> List<Group> {
  var attends = List.filled(school.people.size, List<Size>())
  for at, lessons in lessons_in {
    for lesson in lessons {
      for person in school.lessons[lesson].people {
        if attends[person].last() != at { attends[person].push(at) }
      }
    }
  }

  var members = Map<List<Size>, List<Size>>()
  for person, attended in attends {
    if not attended.is_empty() { members.get_or_insert(attended, []).push(person) }
  }

  members.map((attended, people) => Group { people, meetings: attended })
}

fn rivals_of(groups: [Group], meeting_count: Size) -> List<BitSet> {
  var rivals = List.filled(meeting_count, BitSet.new())
  for group in groups {
    members = BitSet.of(group.meetings)
    for meeting in group.meetings { rivals[meeting].add_all(members) }
  }

  for meeting in 0..meeting_count { rivals[meeting].remove(meeting) }
  rivals
}

// A lesson that takes the least wanted room leaves the labs and the halls to those that need them.
fn suitable_rooms(school: School) -> List<List<Size>> {
  var rooms_for = List<List<Size>>(), demand = List.filled(school.rooms.size, 0.0)
  for id, lesson in school.lessons {
    rooms = faults.usable_rooms(school, id)
    for room in rooms { demand[room] += F64(lesson.length) / F64(rooms.size) }
    rooms_for.push(rooms)
  }

  for edit rooms in rooms_for { rooms.sort_by(room => demand[room]) }
  rooms_for
}

fn rooms_barred_by_pins(school: School) -> Map<Size, List<Size>> {
  var barred = Map<Size, List<Size>>()
  for id, lesson in school.lessons {
    pinned = school.pins[id].room else continue
    barred[id] = faults.good_rooms(school, lesson).filter(room => room != pinned)
  }

  barred
}

fn no_doubles(school: School) -> List<BitSet> {
  week = ids_below(school.periods.size)
  ids_below(school.rooms.size)
    .map(room => BitSet.of(week.filter(period => not crowd.can_hold(school, room, 2, period))))
}
