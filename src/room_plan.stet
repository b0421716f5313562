// Which lesson is in which room, with a way to make room for one more and to undo an attempt.
//
// Lessons are known here by their places in the Puzzle's meetings. Two places of one elective can
// swap what's taught in them, which pairs the block in another way. A lesson that's pinned to a
// period stays in its own place.
import ./puzzle { Puzzle, ids_below }
import ./school { Placement, Timetable }

type Change = moved(lesson: Size, from: Placement?) | swapped(Size, Size)

pub type RoomPlan {
  may_swap: Bool,
  placements: List<Placement?>,
  taught: List<Size>,      // the lesson that's really taught in each one's place
  occupants: List<Size?>,  // for each period, the lesson in each room
  journal: List<Change> = [],
  is_tried: List<Bool>,  // the rooms that the current call of `seat` has tried to clear
  meeting: Size = 0,     // the one that the current call of `seat` is for
  // After `seat` has failed, these are the lessons that it tried to move, or wanted to swap with.
  pub readonly in_the_way: List<Size> = [],
}

pub fn RoomPlan.new(puzzle: Puzzle, may_swap: Bool = true) -> RoomPlan {
  RoomPlan {
    may_swap,
    placements: List.filled(puzzle.meeting_of.size, none),
    taught: ids_below(puzzle.meeting_of.size),
    occupants: List.filled(puzzle.period_count * puzzle.room_count, none),
    is_tried: List.filled(puzzle.room_count, false),
  }
}

pub fn RoomPlan.timetable(self) -> Timetable {
  var timetable: Timetable = List.filled(@taught.size, none)
  for place, lesson in @taught { timetable[lesson] = @placements[place] }
  timetable
}

fn RoomPlan.write(edit self, puzzle: Puzzle, placed: Placement, length: Size, lesson: Size?) {
  for period in placed.start..placed.start + length {
    @occupants[period * puzzle.room_count + placed.room] = lesson
  }
}

fn RoomPlan.set(edit self, puzzle: Puzzle, lesson: Size, place: Placement?) {
  length = puzzle.length_of(lesson)
  if @placements[lesson] is some(placed) { @write(puzzle, placed, length, none) }
  if place is some(placed) { @write(puzzle, placed, length, lesson) }
  @placements[lesson] = place
}

fn RoomPlan.move(edit self, puzzle: Puzzle, lesson: Size, place: Placement?) {
  @journal.push(:moved(lesson, @placements[lesson]))
  @set(puzzle, lesson, place)
}

fn RoomPlan.rewind(edit self, puzzle: Puzzle, journal_size: Size) {
  while @journal.size > journal_size and @journal.pop() is some(change) {
    match change {
      :moved(lesson, from) => @set(puzzle, lesson, from)
      :swapped(a, b) => @taught.swap(a, b)
    }
  }
}

// Undoes every change since the last `commit`.
pub fn RoomPlan.undo(edit self, puzzle: Puzzle) { @rewind(puzzle, 0) }

pub fn RoomPlan.commit(edit self) { @journal.clear() }

pub fn RoomPlan.remove(edit self, puzzle: Puzzle, lesson: Size) { @move(puzzle, lesson, none) }

// Finds the lesson a room, which may move other lessons to other rooms but never to other times.
// It may also swap its meeting's lessons for some that are waiting for a room. If it returns false,
// nothing has changed.
pub fn RoomPlan.seat(edit self, puzzle: Puzzle, lesson: Size, start: Size) -> Bool {
  @is_tried.fill(false)
  @in_the_way.clear()
  @meeting = puzzle.meeting_of[lesson]
  @seat_by_swapping(puzzle, lesson, start)
}

fn RoomPlan.seat_by_swapping(edit self, puzzle: Puzzle, lesson: Size, start: Size) -> Bool {
  if @seat_by_moving(puzzle, lesson, start) { return true }
  if not @may_swap or puzzle.meeting_of[lesson] != @meeting { return false }
  if puzzle.pins[lesson].start is not none { return false }

  var tried: List<Size> = [@taught[lesson]]
  for other in puzzle.swaps_for[lesson] {
    if puzzle.pins[other].start is not none { continue }
    if tried.any(earlier => puzzle.are_alike(earlier, @taught[other])) { continue }
    if @placements[other] is not none {
      @in_the_way.push(other)
      continue
    }

    tried.push(@taught[other])
    journal_size = @journal.size
    @journal.push(:swapped(lesson, other))
    @taught.swap(lesson, other)
    if @seat_by_moving(puzzle, lesson, start) { return true }
    @rewind(puzzle, journal_size)
  }

  false
}

// Returns who is in the room during the lesson's first and last periods.
fn RoomPlan.blockers(self, puzzle: Puzzle, start: Size, last: Size, room: Size) -> [Size?; 2] {
  early = @occupants[start * puzzle.room_count + room]
  late = @occupants[last * puzzle.room_count + room]
  [early, if late == early { none } else { late }]
}

// This is the search for an augmenting path in a matching. Doubles can make it miss a way that
// exists.
fn RoomPlan.seat_by_moving(edit self, puzzle: Puzzle, lesson: Size, start: Size) -> Bool {
  last = start + puzzle.length_of(lesson) - 1
  for room in puzzle.rooms_for[@taught[lesson]] {
    if @blockers(puzzle, start, last, room) is [none, none] {
      @move(puzzle, lesson, Placement { start, room })
      return true
    }
  }

  for room in puzzle.rooms_for[@taught[lesson]] {
    if @is_tried[room] { continue }
    @is_tried[room] = true
    journal_size = @journal.size
    if @take_room(puzzle, lesson, Placement { start, room }) { return true }
    @rewind(puzzle, journal_size)
  }

  false
}

// Puts the lesson in the room, and looks for other rooms for those that were there.
fn RoomPlan.take_room(edit self, puzzle: Puzzle, lesson: Size, place: Placement) -> Bool {
  last = place.start + puzzle.length_of(lesson) - 1
  var displaced: [(Size, Size)?; 2] = [none, none]
  for at, blocker in @blockers(puzzle, place.start, last, place.room) {
    other = blocker else continue
    placed = @placements[other] else panic("a room's occupant has a placement")
    displaced[at] = (other, placed.start)
    @in_the_way.push(other)
    @remove(puzzle, other)
  }

  @move(puzzle, lesson, place)
  for entry in displaced {
    if entry is some((other, start)) and not @seat_by_swapping(puzzle, other, start) {
      return false
    }
  }

  true
}
