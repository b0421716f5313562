// Looks for crowds: lessons that need more periods, or more rooms, than are open to them.
import bitset { BitSet }
import ./crowd { Crowd, Share }
import ./facts { Choice }
import ./jam { Jam }
import ./puzzle { Puzzle, ids_below }
import ./school { Length }
import ./shortage { Demand }

// A lesson, and the periods in which it could still start, in ascending order.
pub data Pending { lesson: Size, starts: List<Size> }

// Whether a crowd should have few lessons, or all those that are caught in it.
pub type Extent = narrow | wide

// Looks for a crowd among lessons that are confined to `rooms`, or if that's none, can't overlap.
pub fn in_week(puzzle: Puzzle, lessons: [Pending], rooms: List<Size>?, extent: Extent) -> Crowd? {
  whole = lessons.map(pending => {
    length = puzzle.length_of(pending.lesson)
    Demand { need: length, options: filled_periods(pending.starts, length) }
  })

  if crowd_of(puzzle, lessons, whole, 1, rooms, extent) is some(crowd) { return crowd }

  doubles = lessons.filter(pending => puzzle.length_of(pending.lesson) == 2)
  pivots = pivots_of(starts_of(doubles), List.filled(puzzle.period_count, 1))
  crowd_of(puzzle, doubles, one_each(puzzle, doubles, pivots), 2, rooms, extent)
}

// Like `in_week`, for singles that take periods which the doubles can't do without.
pub fn of_singles_and_doubles(puzzle: Puzzle, all: [Pending], rooms: List<Size>?) -> Crowd? {
  space = widths(puzzle, rooms, 1)
  lessons = without_roomy_singles(puzzle, all, space)
  singles = lessons.filter(pending => puzzle.length_of(pending.lesson) == 1)
  doubles = lessons.filter(pending => puzzle.length_of(pending.lesson) == 2)
  if singles.is_empty() or doubles.is_empty() { return none }

  starts = starts_of(doubles)
  for pivots in Set.of(
    costs_to_try(singles, starts, space).map(costs => pivots_of(starts, costs))
  ) {
    demands = one_each(puzzle, lessons, pivots)
    if crowd_of(puzzle, lessons, demands, 1, rooms, :wide) is some(crowd) { return crowd }
  }

  none
}

// A shortage only shows if the doubles are counted in the periods that the singles take. So a
// period costs the space that's left by those that have no choice. Then each other kind of single
// has a turn at filling its periods, and is joined by any that bring more lessons to the count than
// space.
fn costs_to_try(singles: [Pending], double_starts: BitSet, space: [Size]) -> List<List<Int>> {
  var left = space.map(width => Int(width)), counts = Map<List<Size>, Int>()
  for single in singles {
    if single.starts is [only] { left[only] -= 1 } else { counts.increment(single.starts) }
  }

  kinds = counts.keys().sorted_by(periods => -counts[periods])
  [left] + kinds.map(first => {
    var costs = with_filled(left, first)
    for periods in kinds {
      joined = with_filled(costs, periods)
      saved = price(double_starts, costs) - price(double_starts, joined)
      if periods.sum(period => costs[period]) - saved < counts[periods] { costs = joined }
    }

    costs
  })
}

fn with_filled(take costs: List<Int>, periods: [Size]) -> List<Int> {
  for period in periods { costs[period] = 0 }
  costs
}

// Returns what the cheapest pivots cost.
fn price(starts: BitSet, costs: [Int]) -> Int {
  pivots = pivots_of(starts, costs)
  BitSet.of(starts.list().map(start => pivots[start])).list().sum(pivot => costs[pivot])
}

// Leaves out each single whose own periods have space for all the lessons, as most singles' do.
fn without_roomy_singles(puzzle: Puzzle, all: [Pending], space: [Size]) -> List<Pending> {
  var lessons = copy all
  loop {
    count = lessons.size
    lessons.retain(pending => {
      puzzle.length_of(pending.lesson) == 2 or pending.starts.sum(start => space[start]) < count
    })

    if lessons.size == count { return lessons }
  }
}

// Asks for one period for each lesson, which for a double is its pivot.
fn one_each(puzzle: Puzzle, lessons: [Pending], pivots: [Size]) -> List<Demand> {
  lessons.map(pending => {
    is_double = puzzle.length_of(pending.lesson) == 2
    var options = pending.starts.map(start => if is_double { pivots[start] } else { start })
    options.dedup()
    Demand { need: 1, options }
  })
}

// Looks among choices that all fill one period for some that have too few rooms between them.
pub fn in_period(puzzle: Puzzle, choices: [Choice], period: Size) -> Jam? {
  demands =
    choices.map(choice => Demand { need: 1, options: puzzle.rooms_at(choice.lesson, choice.start) })
  found = try shortage.find(demands, List.filled(puzzle.room_count, 1))
  Jam { choices: found.demands.map(at => choices[at]), period, rooms: found.options }
}

fn filled_periods(starts: [Size], length: Size) -> List<Size> {
  var periods = List<Size>()
  for start in starts {
    if periods.last() != start { periods.push(start) }
    if length == 2 { periods.push(start + 1) }
  }

  periods
}

fn starts_of(lessons: [Pending]) -> BitSet {
  var starts = BitSet.new()
  for pending in lessons {
    for start in pending.starts { starts.add(start) }
  }

  starts
}

// Three periods in a row hold only one double, because it has to fill the middle one. This picks
// the cheapest set of such periods, and returns the one that a double fills for each of these
// starts.
fn pivots_of(starts: BitSet, costs: [Int]) -> List<Size> {
  // What it adds to pick each period, given that the one before can then be left out.
  var extra = copy costs
  for period in 1..costs.size {
    if starts.has(period - 1) { extra[period] -= max(extra[period - 1], 0) }
  }

  var pivots = ids_below(costs.size), is_next_picked = false
  for start in reverse 0..costs.size {
    is_picked = extra[start] <= 0 or (starts.has(start) and not is_next_picked)
    if is_next_picked and (not is_picked or costs[start + 1] < costs[start]) { pivots[start] += 1 }
    is_next_picked = is_picked
  }

  pivots
}

// Returns how many lessons each period can hold.
fn widths(puzzle: Puzzle, rooms: List<Size>?, min_length: Length) -> List<Size> {
  only = rooms else return List.filled(puzzle.period_count, 1)
  closed = if min_length == 1 { puzzle.away[..] } else { puzzle.no_doubles[..] }
  List.filled_by(puzzle.period_count, period => only.count(room => not closed[room].has(period)))
}

fn crowd_of(
  puzzle: Puzzle,
  lessons: [Pending],
  demands: [Demand],
  min_length: Length,
  rooms: List<Size>?,
  extent: Extent,
) -> Crowd? {
  var found = try shortage.find(demands, widths(puzzle, rooms, min_length))
  if extent is :wide { found.widen(demands) }
  shares =
    found.demands.map(at => Share { lesson: lessons[at].lesson, periods: u8(demands[at].need) })

  // The lessons that are caught may be confined to fewer rooms than the others were.
  usable = rooms.map(all => all.filter(room => {
    shares.any(share => puzzle.rooms_for[share.lesson].has(room))
  }))

  Crowd { shares, periods: found.options, rooms: usable }
}
