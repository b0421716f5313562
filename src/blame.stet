// Chooses the cause to give for a school that's impossible for a simple reason. Several may be true
// at once, and the order here decides which one wins. The counts themselves are in counting.stet.
import ./budget { Budget }
import ./cause { Cause }
import ./counting { Rivalries, RoomUsers }
import ./crowd { Crowd }
import ./faults
import ./puzzle { Puzzle, ids_below }
import ./school { Person, Room, School }
import ./shutout
import ./starts { starts_ignoring_rooms_and_pins }

// This was chosen by trying generated schools.
const max_suspects = 20

// Tries the simplest causes first. Each count of a whole week costs one step of the budget.
pub fn find_cause(school: School, puzzle: Puzzle, edit budget: Budget) -> Cause? {
  claim budget.steps >= old budget.steps

  lessons = ids_below(school.lessons.size)
  for meeting in 0..puzzle.meetings.size {
    if why_never_held(school, puzzle, meeting) is some(cause) { return cause }
  }

  // If the lesson's block has rooms but too few, a count says more than that they're away.
  if lessons.first_where(id => is_shut_out_all_week(school, puzzle, id)) is some(lesson) {
    block = block_with_some_rooms(school, puzzle, lesson) else return :rooms_away(lesson)
    return why_block_lacks_rooms(school, puzzle, block) else :rooms_away(lesson)
  }

  for lesson in lessons {
    if why_pinned_start_fails(school, puzzle, lesson) is some(cause) { return cause }
  }

  for block in puzzle.blocks {
    if why_block_lacks_rooms(school, puzzle, block) is some(cause) { return cause }
    if counting.pinned_apart(puzzle, block) is some(pinned) { return :pinned_apart(pinned) }
  }

  for group in puzzle.groups {
    if not budget.spend() { return none }
    crowd = counting.crowd_of_meetings(puzzle, group.meetings) else continue
    return rooms_in_place_of_people(school, puzzle, crowd)
      else :people_overloaded(group.people, crowd)
  }

  users = RoomUsers(puzzle, lessons)
  for rooms in users.sets_to_count(puzzle) {
    if not budget.spend() { return none }
    crowd = counting.crowd_among(puzzle, users.confined_to(rooms), rooms) else continue
    return :rooms_overloaded(crowd)
  }

  none
}

// Looks for too many meetings that all clash with each other, around the worst suspects, which come
// first. That's how a teacher's lessons with one year can be squeezed out by that year's blocks.
pub fn find_cause_near(
  school: School,
  puzzle: Puzzle,
  suspects: [Size],
  edit budget: Budget,
) -> Cause? {
  claim budget.steps >= old budget.steps

  rivalries = Rivalries(puzzle)
  for suspect in suspects.first_items(max_suspects) {
    if not budget.spend() { return none }
    crowd = counting.crowd_of_meetings(puzzle, rivalries.clique_around(suspect)) else continue
    return rooms_in_place_of_people(school, puzzle, crowd) else :rivals_overloaded(crowd)
  }

  none
}

// Looks for a reason why the meeting couldn't be held even in an empty week.
fn why_never_held(school: School, puzzle: Puzzle, meeting: Size) -> Cause? {
  lessons = puzzle.meetings[meeting].lessons
  for at, lesson in lessons {
    if puzzle.rooms_for[lesson].is_empty() { return why_no_room(school, lesson) }
    for other in lessons[..at] {
      if faults.share_a_person(school.lessons[other], school.lessons[lesson]) {
        return :double_booked(other, lesson)
      }
    }
  }

  // The first test is only the quick way to pass most meetings.
  has_no_time = puzzle.starts.meeting_ignoring_pins[meeting].is_empty()
    and starts_ignoring_rooms_and_pins(school, lessons[0]).is_empty()
  if has_no_time { :no_time(lessons) } else { none }
}

// A pin is only to blame if another room would do.
fn why_no_room(school: School, lesson: Size) -> Cause {
  room = school.pins[lesson].room else return :no_room(lesson)
  if faults.good_rooms(school, school.lessons[lesson]).is_empty() { return :no_room(lesson) }
  :bad_pinned_room(lesson, room)
}

// Says whether the lesson has no start, but would have one if no room were away.
fn is_shut_out_all_week(school: School, puzzle: Puzzle, lesson: Size) -> Bool {
  puzzle.starts.lesson_keeping_pin[lesson].is_empty()
    and starts_ignoring_rooms_and_pins(school, lesson)
      .any(start => school.pins[lesson].allows_start(start))
}

// Returns the meetings of the lesson's block, if there's a start at which it has rooms but too few.
fn block_with_some_rooms(school: School, puzzle: Puzzle, lesson: Size) -> List<Size>? {
  if shutout.of_block(school, lesson).all(shut => shut.rooms.is_empty()) { return none }
  puzzle.blocks.first_where(block => block.has(puzzle.meeting_of[lesson]))
}

// Looks for a reason why the lesson's course couldn't keep its pin even in an empty week.
fn why_pinned_start_fails(school: School, puzzle: Puzzle, lesson: Size) -> Cause? {
  start = try school.pins[lesson].start
  if puzzle.starts.lesson_keeping_pin[lesson].is_empty() { return :bad_pinned_start(lesson, start) }

  pinned_then = puzzle.siblings.of_lesson(lesson).filter(id => school.pins[id].start == start)
  crowd = try counting.crowd_among(puzzle, pinned_then, none)
  :people_overloaded(school.lessons[lesson].people, crowd)
}

fn why_block_lacks_rooms(school: School, puzzle: Puzzle, block: [Size]) -> Cause? {
  if counting.too_few_turns(school, puzzle, block) is some(turns) { return :too_few_turns(turns) }
  :too_few_together(try counting.too_few_together(school, puzzle, block))
}

// Takes a crowd of lessons that share people. If those would have time with no room away, and the
// lessons wouldn't fit whoever attended, it's the rooms that are to blame. This is slow, since it
// builds a puzzle for each of those suppositions, but it runs at most once.
fn rooms_in_place_of_people(school: School, puzzle: Puzzle, crowd: Crowd) -> Cause? {
  if puzzle.away.all(away => away.is_empty()) { return none }
  leaders = crowd.shares.map(share => share.lesson)
  rooms = school.rooms.map(room => Room { ..room, away: [] })
  if counting.crowd_among(Puzzle(School { ..school, rooms }), leaders, none) is not none {
    return none
  }

  people = school.people.map(person => Person { ..person, away: [] })
  people_in = Puzzle(School { ..school, people })
  if counting.crowd_for_rooms_away(puzzle, people_in, leaders) is some(found) {
    return :rooms_overloaded(found)
  }

  :rooms_too_seldom_in(try counting.crowd_within_a_block(school, puzzle, people_in, leaders))
}
