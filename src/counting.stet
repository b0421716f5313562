// Quick arguments that a school is impossible, which need no search and are easy to explain.
import bitset { BitSet }
import ./budget { Budget }
import ./cause { Cause }
import ./crowd { Crowd }
import ./crowding { Pending }
import ./faults
import ./puzzle { Meeting, Puzzle, ids_below }
import ./school { Person, Room, School }
import ./shortage { Demand }
import ./shutout
import ./together { Together }
import ./turns { Turns, turns_by_room, good_times }

// Tries the simplest arguments first. Each count of a whole week costs one step of the budget.
pub fn find_cause(school: School, puzzle: Puzzle, edit budget: Budget) -> Cause? {
  claim budget.steps >= old budget.steps

  for meeting in puzzle.meetings {
    if about_meeting(school, puzzle, meeting) is some(cause) { return cause }
  }

  for lesson in 0..school.lessons.size {
    if about_rooms_away(school, puzzle, lesson) is some(cause) { return cause }
  }

  for lesson in 0..school.lessons.size {
    if about_pinned_start(school, puzzle, lesson) is some(cause) { return cause }
  }

  for meetings in puzzle.blocks {
    if about_block(school, puzzle, meetings) is some(cause) { return cause }
    if about_block_pins(puzzle, meetings) is some(cause) { return cause }
  }

  for group in puzzle.groups {
    if not budget.spend() { return none }
    leaders = group.meetings.map(id => puzzle.meetings[id].leader)
    if crowd_among(puzzle, leaders, none) is some(crowd) {
      return from_rivals(school, puzzle, :people_overloaded(group.people, crowd), crowd)
    }
  }

  lessons_by_rooms = by_rooms(puzzle, ids_below(school.lessons.size))
  for rooms in room_sets(puzzle, lessons_by_rooms) {
    if not budget.spend() { return none }
    if crowd_among(puzzle, confined_to(rooms, lessons_by_rooms), rooms) is some(crowd) {
      return :rooms_overloaded(crowd)
    }
  }

  none
}

// Looks for too many meetings that all clash with each other, around each of the suspects. That's
// how a teacher's lessons with one year can be squeezed out by that year's blocks.
pub fn find_cause_near(
  school: School,
  puzzle: Puzzle,
  suspects: [Size],
  edit budget: Budget,
) -> Cause? {
  claim budget.steps >= old budget.steps

  rivals = puzzle.meetings.map(meeting => BitSet.of(meeting.rivals))
  for suspect in suspects {
    if not budget.spend() { return none }
    leaders = clique_around(rivals, suspect).map(id => puzzle.meetings[id].leader)
    if crowd_among(puzzle, leaders, none) is some(crowd) {
      return from_rivals(school, puzzle, :rivals_overloaded(crowd), crowd)
    }
  }

  none
}

// Keeps adding the meeting that leaves the most others to add.
fn clique_around(rivals: [BitSet], meeting: Size) -> List<Size> {
  var clique: List<Size> = [meeting], candidates = copy rivals[meeting]
  while candidates.list().max_by(id => rivals[id].count_shared(candidates)) is some(best) {
    clique.push(best)
    candidates.retain_all(rivals[best])
  }

  clique.sorted()
}

// Takes a crowd of lessons that share people, and blames their rooms instead if those are at fault.
fn from_rivals(school: School, puzzle: Puzzle, cause: Cause, crowd: Crowd) -> Cause {
  about_rooms_instead(school, puzzle, crowd.shares.map(share => share.lesson)) else cause
}

// If the leaders' people would have time with no room away, this looks among their meetings for
// lessons that are too many for those rooms, whoever attends. The reason still only lists the
// periods that really are open to them.
fn about_rooms_instead(school: School, puzzle: Puzzle, leaders: [Size]) -> Cause? {
  if puzzle.away.all(away => away.is_empty()) { return none }
  rooms_in = Puzzle(School { ..school, rooms: school.rooms.map(room => Room { ..room, away: [] }) })
  if crowd_among(rooms_in, leaders, none) is not none { return none }

  people = school.people.map(person => Person { ..person, away: [] })
  people_in = Puzzle(School { ..school, people })
  lessons = leaders.flat_map(leader => puzzle.meetings[puzzle.meeting_of[leader]].lessons)
  lessons_by_rooms = by_rooms(puzzle, lessons)
  for rooms in room_sets(puzzle, lessons_by_rooms) {
    if rooms.all(room => puzzle.away[room].is_empty()) { continue }
    caught = crowd_among(people_in, confined_to(rooms, lessons_by_rooms), rooms) else continue
    crowd = crowd_among(puzzle, caught.shares.map(share => share.lesson), rooms) else continue
    return :rooms_overloaded(crowd)
  }

  // A block can't overlap itself, whoever attends, so it may be short even with rooms to spare.
  for block, own in leaders.group_by(leader => school.lessons[leader].block) {
    if block is none { continue }
    caught = crowd_among(people_in, own, none) else continue
    crowd = crowd_among(puzzle, caught.shares.map(share => share.lesson), none) else continue
    return :rooms_too_seldom_in(crowd)
  }

  none
}

fn crowd_among(puzzle: Puzzle, lessons: [Size], rooms: List<Size>?) -> Crowd? {
  pending = lessons.map(lesson => Pending { lesson, starts: puzzle.starts_for(lesson) })
  crowding.in_week(puzzle, pending, rooms, :wide)
    else crowding.of_singles_and_doubles(puzzle, pending, rooms)
}

// Looks for a reason why the meeting couldn't be held even in an empty week.
fn about_meeting(school: School, puzzle: Puzzle, meeting: Meeting) -> Cause? {
  for at, lesson in meeting.lessons {
    if puzzle.rooms_for[lesson].is_empty() { return why_no_room(school, lesson) }

    for other in meeting.lessons[..at] {
      if faults.share_a_person(school.lessons[other], school.lessons[lesson]) {
        return :double_booked(other, lesson)
      }
    }
  }

  if not meeting.starts.is_empty() or not good_times(school, meeting.leader).is_empty() {
    return none
  }

  :no_time(meeting.lessons)
}

// A pin is only to blame if another room would do.
fn why_no_room(school: School, lesson: Size) -> Cause {
  room = school.pins[lesson].room else return :no_room(lesson)
  if faults.good_rooms(school, school.lessons[lesson]).is_empty() { return :no_room(lesson) }
  :bad_pinned_room(lesson, room)
}

// Rooms are only to blame for a lesson with no start if it would otherwise have one.
fn about_rooms_away(school: School, puzzle: Puzzle, lesson: Size) -> Cause? {
  if not puzzle.starts_for(lesson).is_empty() { return none }
  times = good_times(school, lesson)
  if not times.any(start => school.pins[lesson].allows_start(start)) { return none }

  // If a block has rooms but too few, a count says more.
  if shutout.of_block(school, lesson).any(shut => not shut.rooms.is_empty())
      and puzzle.blocks.first_where(block => block.has(puzzle.meeting_of[lesson])) is some(block)
      and about_block(school, puzzle, block) is some(cause) {
    return cause
  }

  :rooms_away(lesson)
}

// Looks for a reason why the lesson's course couldn't keep its pin even in an empty week.
fn about_pinned_start(school: School, puzzle: Puzzle, lesson: Size) -> Cause? {
  start = try school.pins[lesson].start
  if puzzle.starts_for(lesson).is_empty() { return :bad_pinned_start(lesson, start) }

  together = puzzle.siblings.of_lesson(lesson).filter(id => school.pins[id].start == start)
  crowd = try crowd_among(puzzle, together, none)
  :people_overloaded(school.lessons[lesson].people, crowd)
}

// Looks for lessons that can't all have a turn in their rooms, in the meetings of one block. If
// there are none and no room is away, then by Kőnig's theorem some pairing seats every meeting in
// an empty week.
fn about_block(school: School, puzzle: Puzzle, meetings: [Size]) -> Cause? {
  lessons = meetings.flat_map(id => puzzle.meetings[id].lessons).sorted()
  demands = lessons.map(lesson => Demand { need: 1, options: puzzle.rooms_for[lesson] })
  var found = shortage.find(demands, turns_by_room(school, lessons[0]))
    else return about_rooms_together(school, puzzle, lessons, meetings.size)

  // The lessons of one meeting are named, but those of several are counted, and in full.
  if meetings.size > 1 { found.widen(demands) }
  turns = Turns { lessons: found.demands.map(at => lessons[at]), rooms: found.options }
  :too_few_turns(turns)
}

// Looks among a block's lessons for some that have too few rooms in together. It tries each set
// of rooms that one is confined to, by itself and along with all the smaller sets.
fn about_rooms_together(school: School, puzzle: Puzzle, lessons: [Size], meetings: Size) -> Cause? {
  if puzzle.away.all(away => away.is_empty()) { return none }
  times = good_times(school, lessons[0])
  lessons_by_rooms = by_rooms(puzzle, lessons)
  var sets = lessons_by_rooms.keys().sorted_by(rooms => rooms.size), so_far = BitSet.new()
  for rooms in copy sets {
    so_far.add_all(BitSet.of(rooms))
    sets.push_unique(so_far.list())
  }

  for rooms in sets {
    turns = Turns { lessons: confined_to(rooms, lessons_by_rooms), rooms }
    electives = Set.of(turns.lessons.map(id => school.lessons[id].course)).keys()
    var together = Together { turns, electives, rooms_per_meeting: 0 }
    widths = times.map(start => together.width_at(school, start)).sorted().reversed()

    // If too few starts have any room at all, that's left to the counts of a whole week.
    together.rooms_per_meeting = widths.get(meetings - 1) else return none
    if together.rooms_per_meeting == 0 or widths[..meetings].sum() >= turns.lessons.size {
      continue
    }

    return :too_few_together(together)
  }

  none
}

fn about_block_pins(puzzle: Puzzle, meetings: [Size]) -> Cause? {
  var first_at = Map<Size, Size>()
  for lesson in meetings.flat_map(id => puzzle.meetings[id].lessons).sorted() {
    if puzzle.pins[lesson].start is some(start) and not first_at.has(start) {
      first_at[start] = lesson
    }
  }

  if first_at.size <= meetings.size { return none }
  :pinned_apart(first_at.values())
}

fn by_rooms(puzzle: Puzzle, lessons: [Size]) -> Map<List<Size>, List<Size>> {
  lessons.group_by(lesson => puzzle.rooms_for[lesson].sorted())
}

// Returns the sets of rooms that are worth counting: those that some lesson is confined to, any
// that has too many lessons for the whole week, and all the rooms that are of any use.
fn room_sets(puzzle: Puzzle, lessons_by_rooms: Map<List<Size>, List<Size>>) -> List<List<Size>> {
  var sets = lessons_by_rooms.keys().sorted_by(rooms => rooms.size)
  useful = Set.of(sets.flat_map(rooms => rooms)).keys().sorted()
  demands = lessons_by_rooms.map((rooms, lessons) => {
    Demand { need: lessons.sum(lesson => Int(puzzle.length_of(lesson))), options: rooms }
  })

  capacities = puzzle.away.map(away => Size(puzzle.period_count - away.count()))
  if shortage.find(demands, capacities) is some(found) { sets.push_unique(found.options) }

  sets.push_unique(useful)
  sets
}

fn confined_to(rooms: [Size], lessons_by_rooms: Map<List<Size>, List<Size>>) -> List<Size> {
  allowed = Set.of(rooms)
  var confined = List<Size>()
  for wanted, lessons in lessons_by_rooms {
    if wanted.all(room => allowed.has(room)) { confined.extend(lessons) }
  }

  confined.sorted()
}
