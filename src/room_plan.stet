// Which lesson is in which room, with a way to make room for one more and to undo an attempt.
//
// It works on places. A meeting has a place for each of its lessons, which has the number of the
// lesson that the Puzzle put there. Two places of one elective can swap what's taught in them,
// which pairs the block in another way. A lesson that's pinned to a period stays in its own place.
import random { Rng }
import ./puzzle { Puzzle, ids_below }
import ./school { Placement, Timetable }
import ./target { Misses, Target }

// A search for a room has a reach. It may put one lesson fewer than that off its target, one after
// another. The full reach has no limit, and may also swap lessons.
const full_reach: u8 = 255
const longer_reaches: [u8; 5] = [2, 3, 4, 8, full_reach]

type Change = moved(place: Size, from: Placement?) | swapped(Size, Size)

pub type RoomPlan {
  may_swap: Bool,
  placements: List<Placement?>,  // for each place
  taught: List<Size>,            // for each place, the lesson that's taught in it now
  occupants: List<Size?>,        // for each period, the place that has each room
  journal: List<Change> = [],
  targets: List<Target> = [],  // for each lesson, if this is a revision
  pub readonly misses: Misses = Misses {},  // of the lessons that have rooms
  tried_reach: List<u8>,  // for each room, how hard the current search has tried to clear it
  meeting: Size = 0,  // the one that the current call of `seat` is for
  // After `seat` has failed, these are the places that it tried to move, or wanted to swap with.
  pub readonly in_the_way: List<Size> = [],
}

pub fn RoomPlan.new(puzzle: Puzzle, may_swap: Bool = true) -> RoomPlan {
  RoomPlan {
    may_swap,
    placements: List.filled(puzzle.meeting_of.size, none),
    taught: ids_below(puzzle.meeting_of.size),
    occupants: List.filled(puzzle.period_count * puzzle.room_count, none),
    tried_reach: List.filled(puzzle.room_count, 0),
  }
}

pub fn RoomPlan.timetable(self) -> Timetable {
  var timetable: Timetable = List.filled(@taught.size, none)
  for place, lesson in @taught { timetable[lesson] = @placements[place] }
  timetable
}

// Leaves the lessons where they are.
pub fn RoomPlan.set_targets(edit self, take targets: List<Target>) {
  (@targets, @misses) = (targets, Misses {})
  for place in 0..@placements.size { @count_misses(place, 1) }
}

pub fn RoomPlan.is_revision(self) -> Bool { not @targets.is_empty() }

pub fn RoomPlan.has_target_period(self, place: Size) -> Bool {
  @targets.get(@taught[place]) is some(target)
    and @placements[place] is some(placed)
    and target.start == placed.start
}

pub fn RoomPlan.is_on_target(self, place: Size) -> Bool {
  @has_target_period(place) and @targets[@taught[place]].room == @placements[place]?.room
}

fn RoomPlan.count_misses(edit self, place: Size, change: Int) {
  if @targets.get(@taught[place]) is some(target) and @placements[place] is some(placed) {
    @misses.count(target, placed, change)
  }
}

// Returns the places whose lessons could be taught in this one now, beginning with itself.
fn RoomPlan.stand_ins(self, puzzle: Puzzle, place: Size) -> List<Size> {
  is_alone = puzzle.meetings[puzzle.meeting_of[place]].lessons.size == 1
  if is_alone or puzzle.pins[place].start is not none { return [place] }
  [place] + puzzle.siblings.of_lesson(place).filter(other => {
    other != place and @placements[other] is none and puzzle.pins[other].start is none
  })
}

// Returns the starts at which some lesson could have its target period in this place.
pub fn RoomPlan.target_starts(self, puzzle: Puzzle, place: Size) -> List<Size> {
  if not @is_revision() { return [] }
  var starts =
    @stand_ins(puzzle, place).filter_map(other => @targets[@taught[other]].start).sorted()
  starts.dedup()
  starts
}

// Gives the place to a lesson whose target has this start, so that a block is paired as it was.
pub fn RoomPlan.pair_by_targets(edit self, puzzle: Puzzle, place: Size, start: Size) {
  if not @is_revision() { return }
  other = @stand_ins(puzzle, place).first_where(each => @targets[@taught[each]].start == start)
    else return
  @swap(place, other)
}

pub fn RoomPlan.pair_at_random(edit self, puzzle: Puzzle, place: Size, edit rng: Rng) {
  others = @stand_ins(puzzle, place)
  @swap(place, others[rng.below(others.size)])
}

fn RoomPlan.swap(edit self, a: Size, b: Size) {
  @journal.push(:swapped(a, b))
  @taught.swap(a, b)
}

fn RoomPlan.write(edit self, puzzle: Puzzle, placed: Placement, length: Size, place: Size?) {
  for period in placed.start..placed.start + length {
    @occupants[period * puzzle.room_count + placed.room] = place
  }
}

fn RoomPlan.set(edit self, puzzle: Puzzle, place: Size, to: Placement?) {
  length = puzzle.length_of(place)
  if @placements[place] is some(placed) { @write(puzzle, placed, length, none) }
  if to is some(placed) { @write(puzzle, placed, length, place) }
  @count_misses(place, -1)
  @placements[place] = to
  @count_misses(place, 1)
}

fn RoomPlan.move(edit self, puzzle: Puzzle, place: Size, to: Placement?) {
  @journal.push(:moved(place, @placements[place]))
  @set(puzzle, place, to)
}

fn RoomPlan.rewind(edit self, puzzle: Puzzle, journal_size: Size) {
  while @journal.size > journal_size and @journal.pop() is some(change) {
    match change {
      :moved(place, from) => @set(puzzle, place, from)
      :swapped(a, b) => @taught.swap(a, b)
    }
  }
}

// Undoes every change since the last `commit`.
pub fn RoomPlan.undo(edit self, puzzle: Puzzle) { @rewind(puzzle, 0) }

pub fn RoomPlan.commit(edit self) { @journal.clear() }

pub fn RoomPlan.remove(edit self, puzzle: Puzzle, place: Size) { @move(puzzle, place, none) }

// Finds a room for the place's lesson, which may move other lessons to other rooms but never to
// other times. It may also swap its meeting's lessons for some that are waiting for a room. If it
// returns false, nothing has changed.
pub fn RoomPlan.seat(edit self, puzzle: Puzzle, place: Size, start: Size) -> Bool {
  if not @is_revision() { return @seat_within(puzzle, place, start, full_reach) }
  if @seat_within(puzzle, place, start, 1) { return true }

  // A revision looks for the shortest reach that will do, once it knows that there is one.
  journal_size = @journal.size
  if not @seat_within(puzzle, place, start, full_reach) { return false }
  @rewind(puzzle, journal_size)
  for reach in longer_reaches {
    if @seat_within(puzzle, place, start, reach) { break }
  }

  true
}

fn RoomPlan.seat_within(edit self, puzzle: Puzzle, place: Size, start: Size, reach: u8) -> Bool {
  @tried_reach.fill(0)
  @in_the_way.clear()
  @meeting = puzzle.meeting_of[place]
  @seat_by_swapping(puzzle, place, start, reach)
}

fn RoomPlan.seat_by_swapping(
  edit self,
  puzzle: Puzzle,
  place: Size,
  start: Size,
  reach: u8,
) -> Bool {
  if @seat_by_moving(puzzle, place, start, reach) { return true }
  if not @may_swap or reach < full_reach or puzzle.meeting_of[place] != @meeting { return false }
  if puzzle.pins[place].start is not none { return false }

  var tried: List<Size> = [@taught[place]]
  for other in puzzle.swaps_for[place] {
    if puzzle.pins[other].start is not none { continue }
    if tried.any(earlier => puzzle.are_alike(earlier, @taught[other])) { continue }
    if @placements[other] is not none {
      @in_the_way.push(other)
      continue
    }

    tried.push(@taught[other])
    journal_size = @journal.size
    @swap(place, other)
    if @seat_by_moving(puzzle, place, start, reach) { return true }
    @rewind(puzzle, journal_size)
  }

  false
}

// Returns the places that have the room in a lesson's first and last periods.
fn RoomPlan.blockers(self, puzzle: Puzzle, start: Size, last: Size, room: Size) -> [Size?; 2] {
  early = @occupants[start * puzzle.room_count + room]
  late = @occupants[last * puzzle.room_count + room]
  [early, if late == early { none } else { late }]
}

// This is the search for an augmenting path in a matching. Doubles can make it miss a way that
// exists.
fn RoomPlan.seat_by_moving(edit self, puzzle: Puzzle, place: Size, start: Size, reach: u8) -> Bool {
  if @targets.get(@taught[place]) is some(target)
      and (target.start is none or target.start == start)
      and target.room is some(room)
      and puzzle.rooms_for[@taught[place]].has(room) {
    // A stray's room isn't worth putting another lesson off its target.
    target_reach: u8 = if target.start is none { 1 } else { reach }
    if @try_room(puzzle, place, Placement { start, room }, target_reach) { return true }
  }

  last = start + puzzle.length_of(place) - 1
  for room in puzzle.rooms_for[@taught[place]] {
    if @blockers(puzzle, start, last, room) is [none, none]
        and not puzzle.is_away_during(room, place, start) {
      @move(puzzle, place, Placement { start, room })
      return true
    }
  }

  for room in puzzle.rooms_for[@taught[place]] {
    if @try_room(puzzle, place, Placement { start, room }, reach) { return true }
  }

  false
}

inline fn RoomPlan.try_room(
  edit self,
  puzzle: Puzzle,
  place: Size,
  to: Placement,
  reach: u8,
) -> Bool {
  if @tried_reach[to.room] >= reach { return false }
  if puzzle.is_away_during(to.room, place, to.start) { return false }
  @tried_reach[to.room] = reach
  journal_size = @journal.size
  if @take_room(puzzle, place, to, reach) { return true }
  @rewind(puzzle, journal_size)
  false
}

// Gives the place the room, and looks for other rooms for those that were there.
fn RoomPlan.take_room(edit self, puzzle: Puzzle, place: Size, to: Placement, reach: u8) -> Bool {
  last = to.start + puzzle.length_of(place) - 1
  var displaced: [(Size, Size, u8)?; 2] = [none, none]
  for at, blocker in @blockers(puzzle, to.start, last, to.room) {
    other = blocker else continue
    placed = @placements[other] else panic("a room's occupant has a placement")
    reach_left = if reach < full_reach and @is_on_target(other) { reach - 1 } else { reach }
    if reach_left == 0 { return false }
    displaced[at] = (other, placed.start, reach_left)
    @in_the_way.push(other)
    @remove(puzzle, other)
  }

  @move(puzzle, place, to)
  for entry in displaced {
    if entry is some((other, start, reach_left))
        and not @seat_by_swapping(puzzle, other, start, reach_left) {
      return false
    }
  }

  true
}
