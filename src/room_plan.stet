// Which lesson is in which room, with a way to make room for one more and to undo an attempt.
//
// Lessons are known here by their places in the Puzzle's meetings. Two places of one elective can
// swap what's taught in them, which pairs the block in another way. A lesson that's pinned to a
// period stays in its own place.
import random { Rng }
import ./earlier { Home }
import ./puzzle { Puzzle, ids_below }
import ./school { Placement, Timetable }

// A search for a room has a reach. It may put one lesson fewer than that out of its home, one after
// another. The full reach has no limit, and may also swap lessons.
const full_reach: u8 = 255
const longer_reaches: [u8; 5] = [2, 3, 4, 8, full_reach]

// How many lessons have their old periods, how many of those have their old rooms too, and how many
// strays have their old rooms. A stray is a lesson whose old period is gone.
pub data Kept { periods: Int = 0, rooms: Int = 0, stray_rooms: Int = 0 }

pub Kept is Ordered

type Change = moved(lesson: Size, from: Placement?) | swapped(Size, Size)

pub type RoomPlan {
  may_swap: Bool,
  placements: List<Placement?>,
  taught: List<Size>,      // the lesson that's really taught in each one's place
  occupants: List<Size?>,  // for each period, the lesson in each room
  journal: List<Change> = [],
  homes: List<Home> = [],  // for each lesson, if this is a revision
  pub readonly kept: Kept = Kept {},
  pub readonly lost_stray_rooms: Int = 0,  // how many strays are in other rooms than their old ones
  tried_reach: List<u8>,  // for each room, how hard the current search has tried to clear it
  meeting: Size = 0,  // the one that the current call of `seat` is for
  // After `seat` has failed, these are the lessons that it tried to move, or wanted to swap with.
  pub readonly in_the_way: List<Size> = [],
}

pub fn RoomPlan.new(puzzle: Puzzle, may_swap: Bool = true) -> RoomPlan {
  RoomPlan {
    may_swap,
    placements: List.filled(puzzle.meeting_of.size, none),
    taught: ids_below(puzzle.meeting_of.size),
    occupants: List.filled(puzzle.period_count * puzzle.room_count, none),
    tried_reach: List.filled(puzzle.room_count, 0),
  }
}

pub fn RoomPlan.timetable(self) -> Timetable {
  var timetable: Timetable = List.filled(@taught.size, none)
  for place, lesson in @taught { timetable[lesson] = @placements[place] }
  timetable
}

pub fn RoomPlan.set_homes(edit self, take homes: List<Home>) {
  (@homes, @kept, @lost_stray_rooms) = (homes, Kept {}, 0)
  for lesson in 0..@placements.size { @count_kept(lesson, 1) }
}

pub fn RoomPlan.has_old_period(self, lesson: Size) -> Bool {
  @homes.get(@taught[lesson]) is some(home)
    and @placements[lesson] is some(placed)
    and home.start == placed.start
}

pub fn RoomPlan.is_at_home(self, lesson: Size) -> Bool {
  @has_old_period(lesson) and @homes[@taught[lesson]].room == @placements[lesson]?.room
}

// Returns the lesson's old room, if it's a stray.
fn RoomPlan.stray_room(self, lesson: Size) -> Size? {
  home = try @homes.get(@taught[lesson])
  if home.start is none { home.room } else { none }
}

pub fn RoomPlan.changed_rooms(self) -> Int { @kept.periods - @kept.rooms }

fn RoomPlan.count_kept(edit self, lesson: Size, change: Int) {
  if @stray_room(lesson) is some(room) and @placements[lesson] is some(placed) {
    if placed.room == room { @kept.stray_rooms += change } else { @lost_stray_rooms += change }
  }

  if not @has_old_period(lesson) { return }
  @kept.periods += change
  if @is_at_home(lesson) { @kept.rooms += change }
}

// Returns the lessons that could be taught in this one's place now, beginning with itself.
fn RoomPlan.stand_ins(self, puzzle: Puzzle, lesson: Size) -> List<Size> {
  is_alone = puzzle.meetings[puzzle.meeting_of[lesson]].lessons.size == 1
  if is_alone or puzzle.pins[lesson].start is not none { return [lesson] }
  [lesson] + puzzle.siblings.of_lesson(lesson).filter(other => {
    other != lesson and @placements[other] is none and puzzle.pins[other].start is none
  })
}

// Returns the starts at which some lesson could have its old period in this one's place.
pub fn RoomPlan.home_starts(self, puzzle: Puzzle, lesson: Size) -> List<Size> {
  if @homes.is_empty() { return [] }
  var starts = @stand_ins(puzzle, lesson).filter_map(other => @homes[@taught[other]].start).sorted()
  starts.dedup()
  starts
}

// Gives the lesson's place to one that had this start, so that a block is paired as it was.
pub fn RoomPlan.pair_as_before(edit self, puzzle: Puzzle, lesson: Size, start: Size) {
  if @homes.is_empty() { return }
  other =
    @stand_ins(puzzle, lesson).first_where(each => @homes[@taught[each]].start == start) else return
  @swap(lesson, other)
}

pub fn RoomPlan.pair_at_random(edit self, puzzle: Puzzle, lesson: Size, edit rng: Rng) {
  others = @stand_ins(puzzle, lesson)
  @swap(lesson, others[rng.below(others.size)])
}

fn RoomPlan.swap(edit self, a: Size, b: Size) {
  @journal.push(:swapped(a, b))
  @taught.swap(a, b)
}

fn RoomPlan.write(edit self, puzzle: Puzzle, placed: Placement, length: Size, lesson: Size?) {
  for period in placed.start..placed.start + length {
    @occupants[period * puzzle.room_count + placed.room] = lesson
  }
}

fn RoomPlan.set(edit self, puzzle: Puzzle, lesson: Size, place: Placement?) {
  length = puzzle.length_of(lesson)
  if @placements[lesson] is some(placed) { @write(puzzle, placed, length, none) }
  if place is some(placed) { @write(puzzle, placed, length, lesson) }
  @count_kept(lesson, -1)
  @placements[lesson] = place
  @count_kept(lesson, 1)
}

fn RoomPlan.move(edit self, puzzle: Puzzle, lesson: Size, place: Placement?) {
  @journal.push(:moved(lesson, @placements[lesson]))
  @set(puzzle, lesson, place)
}

fn RoomPlan.rewind(edit self, puzzle: Puzzle, journal_size: Size) {
  while @journal.size > journal_size and @journal.pop() is some(change) {
    match change {
      :moved(lesson, from) => @set(puzzle, lesson, from)
      :swapped(a, b) => @taught.swap(a, b)
    }
  }
}

// Undoes every change since the last `commit`.
pub fn RoomPlan.undo(edit self, puzzle: Puzzle) { @rewind(puzzle, 0) }

pub fn RoomPlan.commit(edit self) { @journal.clear() }

pub fn RoomPlan.remove(edit self, puzzle: Puzzle, lesson: Size) { @move(puzzle, lesson, none) }

// Finds the lesson a room, which may move other lessons to other rooms but never to other times.
// It may also swap its meeting's lessons for some that are waiting for a room. If it returns false,
// nothing has changed.
pub fn RoomPlan.seat(edit self, puzzle: Puzzle, lesson: Size, start: Size) -> Bool {
  if @homes.is_empty() { return @seat_within(puzzle, lesson, start, full_reach) }
  if @seat_within(puzzle, lesson, start, 1) { return true }

  // A revision looks for the shortest reach that will do, once it knows that there is one.
  journal_size = @journal.size
  if not @seat_within(puzzle, lesson, start, full_reach) { return false }
  @rewind(puzzle, journal_size)
  for reach in longer_reaches {
    if @seat_within(puzzle, lesson, start, reach) { break }
  }

  true
}

fn RoomPlan.seat_within(edit self, puzzle: Puzzle, lesson: Size, start: Size, reach: u8) -> Bool {
  @tried_reach.fill(0)
  @in_the_way.clear()
  @meeting = puzzle.meeting_of[lesson]
  @seat_by_swapping(puzzle, lesson, start, reach)
}

fn RoomPlan.seat_by_swapping(
  edit self,
  puzzle: Puzzle,
  lesson: Size,
  start: Size,
  reach: u8,
) -> Bool {
  if @seat_by_moving(puzzle, lesson, start, reach) { return true }
  if not @may_swap or reach < full_reach or puzzle.meeting_of[lesson] != @meeting { return false }
  if puzzle.pins[lesson].start is not none { return false }

  var tried: List<Size> = [@taught[lesson]]
  for other in puzzle.swaps_for[lesson] {
    if puzzle.pins[other].start is not none { continue }
    if tried.any(earlier => puzzle.are_alike(earlier, @taught[other])) { continue }
    if @placements[other] is not none {
      @in_the_way.push(other)
      continue
    }

    tried.push(@taught[other])
    journal_size = @journal.size
    @swap(lesson, other)
    if @seat_by_moving(puzzle, lesson, start, reach) { return true }
    @rewind(puzzle, journal_size)
  }

  false
}

// Returns who is in the room during the lesson's first and last periods.
fn RoomPlan.blockers(self, puzzle: Puzzle, start: Size, last: Size, room: Size) -> [Size?; 2] {
  early = @occupants[start * puzzle.room_count + room]
  late = @occupants[last * puzzle.room_count + room]
  [early, if late == early { none } else { late }]
}

// This is the search for an augmenting path in a matching. Doubles can make it miss a way that
// exists.
fn RoomPlan.seat_by_moving(
  edit self,
  puzzle: Puzzle,
  lesson: Size,
  start: Size,
  reach: u8,
) -> Bool {
  if @homes.get(@taught[lesson]) is some(home)
      and (home.start is none or home.start == start)
      and home.room is some(room)
      and puzzle.rooms_for[@taught[lesson]].has(room) {
    // A stray's room isn't worth putting another lesson out of its home.
    home_reach: u8 = if home.start is none { 1 } else { reach }
    if @try_room(puzzle, lesson, Placement { start, room }, home_reach) { return true }
  }

  last = start + puzzle.length_of(lesson) - 1
  for room in puzzle.rooms_for[@taught[lesson]] {
    if @blockers(puzzle, start, last, room) is [none, none]
        and not puzzle.is_away_during(room, lesson, start) {
      @move(puzzle, lesson, Placement { start, room })
      return true
    }
  }

  for room in puzzle.rooms_for[@taught[lesson]] {
    if @try_room(puzzle, lesson, Placement { start, room }, reach) { return true }
  }

  false
}

inline fn RoomPlan.try_room(
  edit self,
  puzzle: Puzzle,
  lesson: Size,
  place: Placement,
  reach: u8,
) -> Bool {
  if @tried_reach[place.room] >= reach { return false }
  if puzzle.is_away_during(place.room, lesson, place.start) { return false }
  @tried_reach[place.room] = reach
  journal_size = @journal.size
  if @take_room(puzzle, lesson, place, reach) { return true }
  @rewind(puzzle, journal_size)
  false
}

// Puts the lesson in the room, and looks for other rooms for those that were there.
fn RoomPlan.take_room(
  edit self,
  puzzle: Puzzle,
  lesson: Size,
  place: Placement,
  reach: u8,
) -> Bool {
  last = place.start + puzzle.length_of(lesson) - 1
  var displaced: [(Size, Size, u8)?; 2] = [none, none]
  for at, blocker in @blockers(puzzle, place.start, last, place.room) {
    other = blocker else continue
    placed = @placements[other] else panic("a room's occupant has a placement")
    reach_left = if reach < full_reach and @is_at_home(other) { reach - 1 } else { reach }
    if reach_left == 0 { return false }
    displaced[at] = (other, placed.start, reach_left)
    @in_the_way.push(other)
    @remove(puzzle, other)
  }

  @move(puzzle, lesson, place)
  for entry in displaced {
    if entry is some((other, start, reach_left))
        and not @seat_by_swapping(puzzle, other, start, reach_left) {
      return false
    }
  }

  true
}
