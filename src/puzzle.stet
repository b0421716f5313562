// A school in the form that the searches work on. Nothing here is trusted: whatever the searches
// find is checked against the School itself.
import bitset { BitSet }
import ./faults
import ./school { Length, School }

// Lessons that start together: one of each elective in a block, or else a single lesson. A block's
// are paired as they're listed, but each only holds a place, which a search may give to another.
pub data Meeting {
  // Arguments know the meeting by this lesson. All of a block's singles are led by one elective,
  // and so are its doubles.
  leader: Size,
  lessons: List<Size> = [],
  length: Length,
  starts: List<Size> = [],  // the periods in which all of its lessons could start
  rivals: List<Size> = [],  // the other meetings that share a person with it
}

// People who attend exactly the same meetings, as most of a class does.
pub data Group { people: List<Size>, meetings: List<Size> }

pub data Puzzle {
  period_count: Size,
  room_count: Size,
  meetings: List<Meeting>,
  blocks: List<List<Size>>,  // the meetings of a block's singles, or of its doubles
  groups: List<Group>,
  meeting_of: List<Size>,       // for each lesson
  rooms_for: List<List<Size>>,  // the rooms that each lesson can use, with the least wanted first
  // For each lesson, those that could take its place in its meeting: all of its elective's lessons
  // of that length. It's empty if they all suit the same rooms, since a swap would change nothing.
  swaps_for: List<List<Size>>,
}

pub fn Puzzle.new(school: School) -> Puzzle {
  var meetings = List<Meeting>(), meeting_of = List<Size>()
  var counts = Map<(Text, Int), Int>(), nth_meetings = Map<(Text, Int, Int), Size>()
  for id, lesson in school.lessons {
    var at = meetings.size
    if lesson.block is some(block) {
      counts.increment((lesson.course, lesson.length))
      nth = counts[(lesson.course, lesson.length)]
      at = nth_meetings.get_or_insert((block, lesson.length, nth), at)
    }

    if at == meetings.size {
      starts = ids_below(school.periods.size)
      meetings.push(Meeting { leader: id, length: lesson.length, starts })
    }

    meetings[at].lessons.push(id)
    meetings[at].starts.retain(start => faults.is_good_time(school, lesson, start))
    meeting_of.push(at)
  }

  groups = groups_of(school, meetings)
  for at, rivals in rivals_of(groups, meetings.size) { meetings[at].rivals = rivals }

  rooms_for = suitable_rooms(school)
  var puzzle = Puzzle {
    period_count: school.periods.size,
    room_count: school.rooms.size,
    blocks: blocks_of(school, meetings),
    meetings,
    groups,
    meeting_of,
    swaps_for: swaps_of(school, rooms_for),
    rooms_for,
  }

  for block in copy puzzle.blocks { puzzle.choose_leaders(school, block) }
  puzzle
}

// Only the other electives' lessons have to be paired with the leaders, so the most varied one
// leads.
fn Puzzle.choose_leaders(edit self, school: School, block: [Size]) {
  first = @meetings[block[0]].lessons.min_by(id => -@kinds_for(id).size) else panic("no lessons")
  for at in block {
    @meetings[at].leader = @meetings[at].lessons.first_where(
      id => school.lessons[id].is_sibling_of(school.lessons[first])
    ) else panic("a meeting has a lesson of each elective")
  }
}

pub fn Puzzle.length_of(self, lesson: Size) -> Length { @meetings[@meeting_of[lesson]].length }

// Says whether two lessons of one elective and length could swap without moving any other.
pub fn Puzzle.are_alike(self, a: Size, b: Size) -> Bool { @rooms_for[a] == @rooms_for[b] }

// Like `swaps_for`, but with only the first of those that are alike.
pub fn Puzzle.kinds_for(self, lesson: Size) -> List<Size> {
  var kinds = List<Size>()
  for other in @swaps_for[lesson] {
    if not kinds.any(kind => @are_alike(kind, other)) { kinds.push(other) }
  }

  kinds
}

pub fn Puzzle.is_leader(self, lesson: Size) -> Bool {
  @meetings[@meeting_of[lesson]].leader == lesson
}

// Says whether it matters which of its elective's lessons joins the leader in this one's place.
pub fn Puzzle.needs_pick(self, lesson: Size) -> Bool {
  not @swaps_for[lesson].is_empty() and not @is_leader(lesson)
}

pub fn ids_below(count: Size) -> List<Size> { List.filled_by(count, id => Size(id)) }

fn blocks_of(school: School, meetings: [Meeting]) -> List<List<Size>> {
  var found = Map<(Text, Int), List<Size>>()
  for at, meeting in meetings {
    block = school.lessons[meeting.leader].block else continue
    found.get_or_insert((block, meeting.length), []).push(at)
  }

  found.values()
}

fn swaps_of(school: School, rooms_for: [List<Size>]) -> List<List<Size>> {
  var electives = Map<(Text, Int), List<Size>>()
  for id, lesson in school.lessons {
    if lesson.block is none { continue }
    electives.get_or_insert((lesson.course, lesson.length), []).push(id)
  }

  var swaps = List.filled(school.lessons.size, List<Size>())
  for _, lessons in electives {
    if lessons.all(id => rooms_for[id] == rooms_for[lessons[0]]) { continue }
    for id in lessons { swaps[id] = lessons }
  }

  swaps
}

fn groups_of(school: School, meetings: [Meeting]) -> List<Group> {
  var attends = List.filled(school.people.size, List<Size>())
  for at, meeting in meetings {
    for lesson in meeting.lessons {
      for person in school.lessons[lesson].people {
        if attends[person].last() != at { attends[person].push(at) }
      }
    }
  }

  var members = Map<List<Size>, List<Size>>()
  for person, attended in attends {
    if not attended.is_empty() { members.get_or_insert(attended, []).push(person) }
  }

  members.map((attended, people) => Group { people, meetings: attended })
}

fn rivals_of(groups: [Group], meeting_count: Size) -> List<List<Size>> {
  var rivals = List.filled(meeting_count, BitSet.new())
  for group in groups {
    members = BitSet.of(group.meetings)
    for meeting in group.meetings { rivals[meeting].add_all(members) }
  }

  for meeting in 0..meeting_count { rivals[meeting].remove(meeting) }
  rivals.map(set => set.list())
}

// A lesson that takes the least wanted room leaves the labs and the halls to those that need them.
fn suitable_rooms(school: School) -> List<List<Size>> {
  var rooms_for = List<List<Size>>(), demand = List.filled(school.rooms.size, 0.0)
  for id, lesson in school.lessons {
    rooms = faults.usable_rooms(school, id)
    for room in rooms { demand[room] += F64(lesson.length) / F64(rooms.size) }
    rooms_for.push(rooms)
  }

  for edit rooms in rooms_for { rooms.sort_by(room => demand[room]) }
  rooms_for
}
