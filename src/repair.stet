// The search that finds most timetables. It keeps a timetable that has no clashes but leaves some
// meetings out. Each step places one of those, and evicts whichever meetings are in its way. It can
// never show that no timetable exists.
import random
import ./budget { Budget }
import ./puzzle { Meeting, Puzzle, ids_below }
import ./room_plan { RoomPlan }
import ./school { School, Timetable }
import ./target { Target }

// A meeting that keeps being evicted gets a random start once in this many times, to break a cycle.
const random_move_odds = 100
const struggling_tries = 10

pub data Style {
  // An insistent attempt makes a meeting harder to evict each time that it has to be placed again,
  // so the hard ones come to stay put while the easy ones move round them. That suits most schools.
  // Just evicting as little as possible does better when nobody is ever free.
  is_insistent: Bool,
  same_day_cost: u8,  // what it costs to have a course twice on one day, in the units of `weights`
  move_cost: u8 = 0,  // what it costs to take a lesson from its target period, in a revision
  eviction_cost: u8 = 0,  // what any eviction costs, on top of the meeting's weight
  may_swap: Bool = true,  // whether it may pair a block's lessons other than as they're listed
}

pub type Repair {
  rng: random.Rng,
  pub readonly rooms: RoomPlan,
  starts: List<Size?>,  // for each meeting
  waiting: List<Size>,  // the meetings that have no start
  style: Style,
  weights: List<Int>,             // what it costs to evict each meeting
  unmoved: List<Int>,             // how many of each meeting's lessons have their target periods
  pub readonly tries: List<Int>,  // how often each meeting has had to be placed
  first_seated: Size = 0,         // which of a meeting's lessons has the first choice of rooms
  day_of: List<Size>,             // for each period
  // For each meeting, all the meetings of its course or block, which are best on different days.
  same_subject: Frozen<List<List<Size>>>,
}

pub fn Repair.new(school: School, puzzle: Puzzle, style: Style, seed: u64) -> Repair {
  var rng = random.new(seed), waiting = ids_below(puzzle.meetings.size)
  rng.shuffle(edit waiting)

  var days = Map<Text, Size>(), subjects = Map<(Bool, Text), List<Size>>()
  day_of = school.periods.map(period => days.get_or_insert(period.day, days.size))
  names = puzzle.meetings.map(meeting => {
    lesson = school.lessons[meeting.leader]
    (lesson.block is none, lesson.block else lesson.course)
  })

  for id, name in names { subjects.get_or_insert(name, []).push(id) }

  Repair {
    rng,
    rooms: RoomPlan(puzzle, style.may_swap),
    starts: List.filled(puzzle.meetings.size, none),
    waiting,
    style,
    weights: puzzle.meetings.map(size_of),
    unmoved: List.filled(puzzle.meetings.size, 0),
    tries: List.filled(puzzle.meetings.size, 0),
    day_of,
    same_subject: Frozen.of(names.map(name => subjects[name])),
  }
}

fn size_of(meeting: Meeting) -> Int { meeting.length * meeting.lessons.size }

// Begins a search that tries to keep lessons on their `targets`. It starts with as many as it can
// where `layout` has them, which costs a step for each meeting.
pub fn Repair.for_revision(
  school: School,
  puzzle: Puzzle,
  style: Style,
  seed: u64,
  layout: [Target],
  targets: [Target],
  edit budget: Budget,
) -> Repair {
  claim budget.steps >= old budget.steps

  var repair = Repair(school, puzzle, style, seed)
  repair.lay_out(puzzle, layout, edit budget)
  repair.rooms.set_targets(targets)
  for meeting in 0..puzzle.meetings.size { repair.count_unmoved(puzzle, meeting) }
  repair
}

// Puts each meeting where the layout has it, if nothing's in its way. The room plan pairs and seats
// lessons by their targets, so the layout stands in for those meanwhile.
fn Repair.lay_out(edit self, puzzle: Puzzle, layout: [Target], edit budget: Budget) {
  claim budget.steps >= old budget.steps

  @rooms.set_targets(layout)

  // A pinned meeting goes first, or another of its block could take its period.
  meetings = replace(edit @waiting, []).sorted_by(id => {
    (puzzle.starts.meeting_keeping_pins[id].size > 1, -puzzle.meetings[id].lessons.size)
  })

  for meeting in meetings {
    if budget.spend() and @free_target_start(puzzle, meeting) is some(start) {
      @place(puzzle, meeting, start)
    } else {
      @waiting.push(meeting)
    }
  }
}

fn Repair.count_unmoved(edit self, puzzle: Puzzle, meeting: Size) {
  @unmoved[meeting] =
    puzzle.meetings[meeting].lessons.count(place => @rooms.has_target_period(place))
}

// Takes meetings out of a finished search, which forgets their pairing and what it found hard.
pub fn Repair.reopen(edit self, puzzle: Puzzle, meetings: [Size], style: Style, seed: u64) {
  (@style, @rng, @weights) = (style, random.new(seed), puzzle.meetings.map(size_of))
  @tries.fill(0)
  @first_seated = @rng.below(puzzle.meeting_of.size)
  for meeting in meetings {
    @vacate(puzzle, meeting)
    @starts[meeting] = none
    @waiting.push(meeting)
    for place in puzzle.meetings[meeting].lessons {
      @rooms.pair_at_random(puzzle, place, edit @rng)
    }
  }

  @rooms.commit()
}

// Returns the start that gives the most of the meeting's lessons their target periods, and evicts
// none.
fn Repair.free_target_start(edit self, puzzle: Puzzle, meeting: Size) -> Size? {
  counts = @target_starts(puzzle, meeting)
  starts = puzzle.starts.meeting_keeping_pins[meeting].filter(start => counts.has(start))
  for start in starts.sorted_by(start => -counts[start]) {
    is_free = @evict_rivals(puzzle, meeting, start).is_empty()
      and @find_rooms(puzzle, meeting, start) is some([])
    @rooms.undo(puzzle)
    if is_free { return start }
  }

  none
}

// Returns how many of the meeting's lessons could have their target periods, for each start that
// has any.
fn Repair.target_starts(self, puzzle: Puzzle, meeting: Size) -> Map<Size, Int> {
  var counts = Map<Size, Int>()
  for place in puzzle.meetings[meeting].lessons {
    for start in @rooms.target_starts(puzzle, place) { counts.increment(start) }
  }

  counts
}

// Returns the timetable, if it's completed within these steps and the budget.
pub fn Repair.run(edit self, puzzle: Puzzle, steps: Size, edit budget: Budget) -> Timetable? {
  claim Repair.place_one.calls.size <= budget.steps - old budget.steps

  for _ in 0..steps {
    if @waiting.is_empty() or not budget.spend() { break }
    @place_one(puzzle)
  }

  if @waiting.is_empty() { @rooms.timetable() } else { none }
}

fn Repair.place_one(edit self, puzzle: Puzzle) {
  at = @rng.below(@waiting.size)
  meeting = @waiting[at]
  @tries[meeting] += 1
  if @style.is_insistent {
    // A block that has to move is up against the target periods of many lessons, so it gains
    // faster.
    @weights[meeting] += if @rooms.is_revision() { size_of(puzzle.meetings[meeting]) } else { 1 }
  }

  if @choose_start(puzzle, meeting) is some(start) {
    _ = @waiting.swap_remove(at)
    @place(puzzle, meeting, start)
  }
}

// Returns the meetings that have been placed again and again, the worst first.
pub fn Repair.hardest_meetings(self) -> List<Size> {
  ids_below(@tries.size).filter(id => @is_struggling(id)).sorted_by(id => -@tries[id])
}

pub fn Repair.overlap(self, puzzle: Puzzle, a: Size, b: Size) -> Bool {
  (some(a_start), some(b_start)) = (@starts[a], @starts[b]) else return false
  a_start < b_start + puzzle.meetings[b].length and b_start < a_start + puzzle.meetings[a].length
}

fn Repair.is_struggling(self, meeting: Size) -> Bool { @tries[meeting] > struggling_tries }

fn Repair.eviction_cost(self, meeting: Size) -> Int {
  @style.eviction_cost + @weights[meeting] + @unmoved[meeting] * @style.move_cost
}

// Returns what it would cost to start the meeting in each period, leaving rooms aside.
fn Repair.start_costs(self, puzzle: Puzzle, meeting: Size) -> List<Int> {
  var costs = List.filled(puzzle.period_count, 0)
  for other in @same_subject[meeting] {
    at = @starts[other] else continue
    for start, day in @day_of {
      if day == @day_of[at] { costs[start] += @style.same_day_cost }
    }
  }

  // A target period is worth keeping whatever else is on that day.
  for start, count in @target_starts(puzzle, meeting) { costs[start] = -count * @style.move_cost }

  length = puzzle.meetings[meeting].length
  for rival in puzzle.meetings[meeting].rivals {
    at = @starts[rival] else continue
    for start in max(at - length + 1, 0)..at + puzzle.meetings[rival].length {
      costs[start] += @eviction_cost(rival)
    }
  }

  costs
}

fn Repair.choose_start(edit self, puzzle: Puzzle, meeting: Size) -> Size? {
  var starts = copy puzzle.starts.meeting_keeping_pins[meeting]
  @rng.shuffle(edit starts)
  if @is_struggling(meeting) and @rng.below(random_move_odds) == 0 { starts.truncate(1) }
  costs = @start_costs(puzzle, meeting)
  starts.sort_by(start => costs[start])

  // Rooms are slow to try and only add to the cost, so stop once no start can beat the best.
  // The rooms of strays only settle a tie.
  var best: Size? = none, least = (Int.max_value(), 0)
  for start in starts {
    if (costs[start], 0) >= least { break }
    _ = @evict_rivals(puzzle, meeting, start)
    before = @rooms.misses
    if @find_rooms(puzzle, meeting, start) is some(evicted) {
      cost = costs[start]
        + evicted.sum(other => @eviction_cost(other))
        + (@rooms.misses.rooms - before.rooms)
      score = (cost, @rooms.misses.stray_rooms - before.stray_rooms)
      if score < least { (best, least) = (start, score) }
    }

    @rooms.undo(puzzle)
  }

  best
}

fn Repair.place(edit self, puzzle: Puzzle, meeting: Size, start: Size) {
  rivals = @evict_rivals(puzzle, meeting, start)
  others = @find_rooms(puzzle, meeting, start) else panic("choose_start found these rooms")
  @rooms.commit()
  @starts[meeting] = start
  @count_unmoved(puzzle, meeting)
  for evicted in rivals + others {
    @starts[evicted] = none
    @waiting.push(evicted)
  }
}

fn Repair.vacate(edit self, puzzle: Puzzle, meeting: Size) {
  for place in puzzle.meetings[meeting].lessons { @rooms.remove(puzzle, place) }
}

// Takes the rivals that would overlap the meeting out of their rooms, and returns them.
fn Repair.evict_rivals(edit self, puzzle: Puzzle, meeting: Size, start: Size) -> List<Size> {
  end = start + puzzle.meetings[meeting].length
  rivals = puzzle.meetings[meeting].rivals.filter(rival => {
    @starts[rival] is some(at) and at < end and start < at + puzzle.meetings[rival].length
  })

  for rival in rivals { @vacate(puzzle, rival) }
  rivals
}

// Gives each of the meeting's lessons a room, and returns the meetings that lost theirs to it.
// Those may be of its own block, if it needs their lessons. Returns none if its own lessons are in
// each other's way, however it's paired.
fn Repair.find_rooms(edit self, puzzle: Puzzle, meeting: Size, start: Size) -> List<Size>? {
  var evicted = List<Size>()
  places = puzzle.meetings[meeting].lessons
  for at in @first_seated..@first_seated + places.size {
    place = places[at % places.size]
    @rooms.pair_by_targets(puzzle, place, start)
    while not @rooms.seat(puzzle, place, start) {
      others = @rooms.in_the_way.map(other => puzzle.meeting_of[other]).filter(id => id != meeting)
      cheapest = try others.min_by(other => @eviction_cost(other))
      @vacate(puzzle, cheapest)
      evicted.push(cheapest)
    }
  }

  evicted
}
