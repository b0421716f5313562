// Finds counts: lessons that need more periods, rooms or meetings than are open to them. A count
// needs no search and is easy to explain. blame.stet chooses which to try, and whom to blame.
import bitset { BitSet }
import ./crowd { Crowd }
import ./crowding { Pending }
import ./puzzle { Puzzle }
import ./school { School }
import ./shortage { Demand }
import ./starts { starts_ignoring_rooms_and_pins }
import ./together { Together }
import ./turns { Turns, turns_by_room }

// Takes lessons that are confined to `rooms`, or if that's none, can't overlap.
pub fn crowd_among(puzzle: Puzzle, lessons: [Size], rooms: List<Size>?) -> Crowd? {
  pending =
    lessons.map(lesson => Pending { lesson, starts: puzzle.starts.lesson_keeping_pin[lesson] })
  crowding.in_week(puzzle, pending, rooms, :wide)
    else crowding.of_singles_and_doubles(puzzle, pending, rooms)
}

// Takes meetings that can't overlap.
pub fn crowd_of_meetings(puzzle: Puzzle, meetings: [Size]) -> Crowd? {
  crowd_among(puzzle, meetings.map(id => puzzle.meetings[id].leader), none)
}

// Looks in the leaders' meetings for lessons that are too many for rooms that are sometimes away,
// whoever attends. `people_in` is the puzzle with nobody away.
pub fn crowd_for_rooms_away(puzzle: Puzzle, people_in: Puzzle, leaders: [Size]) -> Crowd? {
  lessons = leaders.flat_map(leader => puzzle.meetings[puzzle.meeting_of[leader]].lessons)
  users = RoomUsers(puzzle, lessons)
  for rooms in users.sets_to_count(puzzle) {
    if rooms.all(room => puzzle.away[room].is_empty()) { continue }
    return crowd_whoever_attends(puzzle, people_in, users.confined_to(rooms), rooms) else continue
  }

  none
}

// Like `crowd_for_rooms_away`, for the leaders of one block. A block can't overlap itself, whoever
// attends, so it may be short even with rooms to spare.
pub fn crowd_within_a_block(
  school: School,
  puzzle: Puzzle,
  people_in: Puzzle,
  leaders: [Size],
) -> Crowd? {
  for block, own in leaders.group_by(leader => school.lessons[leader].block) {
    if block is none { continue }
    return crowd_whoever_attends(puzzle, people_in, own, none) else continue
  }

  none
}

// The lessons are caught with nobody away, and then counted again, so that the crowd only has the
// periods that really are open to them.
fn crowd_whoever_attends(
  puzzle: Puzzle,
  people_in: Puzzle,
  lessons: [Size],
  rooms: List<Size>?,
) -> Crowd? {
  caught = try crowd_among(people_in, lessons, rooms)
  crowd_among(puzzle, caught.shares.map(share => share.lesson), rooms)
}

// Looks for lessons that can't all have a turn in their rooms, in the meetings of one block. If
// there are none and no room is away, then by Kőnig's theorem some pairing seats every meeting in
// an empty week.
pub fn too_few_turns(school: School, puzzle: Puzzle, block: [Size]) -> Turns? {
  lessons = lessons_of(puzzle, block)
  demands = lessons.map(lesson => Demand { need: 1, options: puzzle.rooms_for[lesson] })
  var found = try shortage.find(demands, turns_by_room(school, lessons[0]))

  // The lessons of one meeting are named, but those of several are counted, and in full.
  if block.size > 1 { found.widen(demands) }
  Turns { lessons: found.demands.map(at => lessons[at]), rooms: found.options }
}

// Looks among a block's lessons for some that have too few rooms in together. It tries each set of
// rooms that one is confined to, by itself and along with all the smaller sets.
pub fn too_few_together(school: School, puzzle: Puzzle, block: [Size]) -> Together? {
  if puzzle.away.all(away => away.is_empty()) { return none }
  lessons = lessons_of(puzzle, block)
  times = starts_ignoring_rooms_and_pins(school, lessons[0])
  users = RoomUsers(puzzle, lessons)
  var sets = users.smallest_sets_first(), so_far = BitSet.new()
  for rooms in copy sets {
    so_far.add_all(BitSet.of(rooms))
    sets.push_unique(so_far.list())
  }

  for rooms in sets {
    turns = Turns { lessons: users.confined_to(rooms), rooms }
    electives = Set.of(turns.lessons.map(id => school.lessons[id].course)).keys()
    var together = Together { turns, electives, rooms_per_meeting: 0 }
    widths = times.map(start => together.width_at(school, start)).sorted().reversed()

    // If too few starts have any room at all, that's left to the counts of a whole week.
    together.rooms_per_meeting = try widths.get(block.size - 1)
    if together.rooms_per_meeting > 0 and widths[..block.size].sum() < turns.lessons.size {
      return together
    }
  }

  none
}

// Returns a lesson for each period that a block is pinned to, if it has fewer meetings than that.
pub fn pinned_apart(puzzle: Puzzle, block: [Size]) -> List<Size>? {
  var first_at = Map<Size, Size>()
  for lesson in lessons_of(puzzle, block) {
    if puzzle.pins[lesson].start is some(start) and not first_at.has(start) {
      first_at[start] = lesson
    }
  }

  if first_at.size > block.size { first_at.values() } else { none }
}

fn lessons_of(puzzle: Puzzle, meetings: [Size]) -> List<Size> {
  meetings.flat_map(id => puzzle.meetings[id].lessons).sorted()
}

// For each meeting, those that it can't overlap.
pub type Rivalries { of_meeting: List<BitSet> }

pub fn Rivalries.new(puzzle: Puzzle) -> Rivalries {
  Rivalries { of_meeting: puzzle.meetings.map(meeting => BitSet.of(meeting.rivals)) }
}

// Returns meetings that are all rivals. It keeps adding the one that leaves the most others to add.
pub fn Rivalries.clique_around(self, meeting: Size) -> List<Size> {
  var clique: List<Size> = [meeting], candidates = copy @of_meeting[meeting]
  while candidates.list().max_by(id => @of_meeting[id].count_shared(candidates)) is some(best) {
    clique.push(best)
    candidates.retain_all(@of_meeting[best])
  }

  clique.sorted()
}

// Some lessons, by the set of rooms that each can use.
pub type RoomUsers { by_rooms: Map<List<Size>, List<Size>> }

pub fn RoomUsers.new(puzzle: Puzzle, lessons: [Size]) -> RoomUsers {
  RoomUsers { by_rooms: lessons.group_by(lesson => puzzle.rooms_for[lesson].sorted()) }
}

fn RoomUsers.smallest_sets_first(self) -> List<List<Size>> {
  @by_rooms.keys().sorted_by(rooms => rooms.size)
}

// Returns the sets of rooms that are worth counting: those that some lesson is confined to, any
// that has too many lessons for the whole week, and all the rooms that are of any use.
pub fn RoomUsers.sets_to_count(self, puzzle: Puzzle) -> List<List<Size>> {
  var sets = @smallest_sets_first()
  useful = Set.of(sets.flat_map(rooms => rooms)).keys().sorted()
  demands = @by_rooms.map((rooms, lessons) => {
    Demand { need: lessons.sum(lesson => Int(puzzle.length_of(lesson))), options: rooms }
  })

  capacities = puzzle.away.map(away => Size(puzzle.period_count - away.count()))
  if shortage.find(demands, capacities) is some(found) { sets.push_unique(found.options) }

  sets.push_unique(useful)
  sets
}

// Returns the lessons that can use no other room.
pub fn RoomUsers.confined_to(self, rooms: [Size]) -> List<Size> {
  allowed = Set.of(rooms)
  var confined = List<Size>()
  for wanted, lessons in @by_rooms {
    if wanted.all(room => allowed.has(room)) { confined.extend(lessons) }
  }

  confined.sorted()
}
