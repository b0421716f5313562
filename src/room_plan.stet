// Which lesson is in which room, with a way to make room for one more and to undo an attempt.
import ./puzzle { Puzzle }
import ./school { Placement, Timetable }

pub type RoomPlan {
  pub readonly timetable: Timetable,
  occupants: List<Size?>,  // for each period, the lesson in each room
  journal: List<(Size, Placement?)> = [],  // where each lesson was before it was moved
  is_tried: List<Bool>,  // the rooms that the current call of `seat` has tried to clear
  // After `seat` has failed, these are the lessons that it tried to move.
  pub readonly in_the_way: List<Size> = [],
}

pub fn RoomPlan.new(puzzle: Puzzle) -> RoomPlan {
  RoomPlan {
    timetable: List.filled(puzzle.meeting_of.size, none),
    occupants: List.filled(puzzle.period_count * puzzle.room_count, none),
    is_tried: List.filled(puzzle.room_count, false),
  }
}

fn RoomPlan.write(edit self, puzzle: Puzzle, placed: Placement, length: Size, lesson: Size?) {
  for period in placed.start..placed.start + length {
    @occupants[period * puzzle.room_count + placed.room] = lesson
  }
}

fn RoomPlan.set(edit self, puzzle: Puzzle, lesson: Size, place: Placement?) {
  length = puzzle.length_of(lesson)
  if @timetable[lesson] is some(placed) { @write(puzzle, placed, length, none) }
  if place is some(placed) { @write(puzzle, placed, length, lesson) }
  @timetable[lesson] = place
}

fn RoomPlan.move(edit self, puzzle: Puzzle, lesson: Size, place: Placement?) {
  @journal.push((lesson, @timetable[lesson]))
  @set(puzzle, lesson, place)
}

fn RoomPlan.rewind(edit self, puzzle: Puzzle, journal_size: Size) {
  while @journal.size > journal_size and @journal.pop() is some((lesson, place)) {
    @set(puzzle, lesson, place)
  }
}

// Undoes every change since the last `commit`.
pub fn RoomPlan.undo(edit self, puzzle: Puzzle) { @rewind(puzzle, 0) }

pub fn RoomPlan.commit(edit self) { @journal.clear() }

pub fn RoomPlan.remove(edit self, puzzle: Puzzle, lesson: Size) { @move(puzzle, lesson, none) }

// Finds the lesson a room, which may move other lessons to other rooms but never to other times.
// If it returns false, nothing has moved.
pub fn RoomPlan.seat(edit self, puzzle: Puzzle, lesson: Size, start: Size) -> Bool {
  @is_tried.fill(false)
  @in_the_way.clear()
  @seat_by_moving(puzzle, lesson, start)
}

// Returns who is in the room during the lesson's first and last periods.
fn RoomPlan.blockers(self, puzzle: Puzzle, start: Size, last: Size, room: Size) -> [Size?; 2] {
  early = @occupants[start * puzzle.room_count + room]
  late = @occupants[last * puzzle.room_count + room]
  [early, if late == early { none } else { late }]
}

// This is the search for an augmenting path in a matching. Doubles can make it miss a way that
// exists.
fn RoomPlan.seat_by_moving(edit self, puzzle: Puzzle, lesson: Size, start: Size) -> Bool {
  last = start + puzzle.length_of(lesson) - 1
  for room in puzzle.rooms_for[lesson] {
    if @blockers(puzzle, start, last, room) is [none, none] {
      @move(puzzle, lesson, Placement { start, room })
      return true
    }
  }

  for room in puzzle.rooms_for[lesson] {
    if @is_tried[room] { continue }
    @is_tried[room] = true
    journal_size = @journal.size
    if @take_room(puzzle, lesson, Placement { start, room }) { return true }
    @rewind(puzzle, journal_size)
  }

  false
}

// Puts the lesson in the room, and looks for other rooms for those that were there.
fn RoomPlan.take_room(edit self, puzzle: Puzzle, lesson: Size, place: Placement) -> Bool {
  last = place.start + puzzle.length_of(lesson) - 1
  var displaced: [(Size, Size)?; 2] = [none, none]
  for at, blocker in @blockers(puzzle, place.start, last, place.room) {
    other = blocker else continue
    placed = @timetable[other] else panic("a room's occupant has a placement")
    displaced[at] = (other, placed.start)
    @in_the_way.push(other)
    @remove(puzzle, other)
  }

  @move(puzzle, lesson, place)
  for entry in displaced {
    if entry is some((other, start)) and not @seat_by_moving(puzzle, other, start) { return false }
  }

  true
}
