// Looks for crowds: lessons that need more periods, or more rooms, than are open to them.
import ./crowd { Crowd, Share }
import ./facts { Choice }
import ./jam { Jam }
import ./puzzle { Puzzle }
import ./school { Length }
import ./shortage { Demand }

// A lesson, and the periods in which it could still start, in ascending order.
pub data Pending { lesson: Size, starts: List<Size> }

// Whether a crowd should have few lessons, or all those that are caught in it.
pub type Extent = narrow | wide

// Looks for a crowd among lessons that are confined to `rooms`, or if that's none, can't overlap.
pub fn in_week(puzzle: Puzzle, lessons: [Pending], rooms: List<Size>?, extent: Extent) -> Crowd? {
  whole = lessons.map(pending => {
    length = puzzle.length_of(pending.lesson)
    Demand { need: length, options: filled_periods(pending.starts, length) }
  })

  if crowd_of(puzzle, lessons, whole, 1, rooms, extent) is some(crowd) { return crowd }

  doubles = lessons.filter(pending => puzzle.length_of(pending.lesson) == 2)
  pivots = pivots_of(puzzle, doubles)
  halves = doubles.map(pending => {
    var options = pending.starts.map(start => pivots[start])
    options.dedup()
    Demand { need: 1, options }
  })

  crowd_of(puzzle, doubles, halves, 2, rooms, extent)
}

// Looks among choices that all fill one period for some that have too few rooms between them.
pub fn in_period(puzzle: Puzzle, choices: [Choice], period: Size) -> Jam? {
  demands =
    choices.map(choice => Demand { need: 1, options: puzzle.rooms_at(choice.lesson, choice.start) })
  found = try shortage.find(demands, List.filled(puzzle.room_count, 1))
  Jam { choices: found.demands.map(at => choices[at]), period, rooms: found.options }
}

fn filled_periods(starts: [Size], length: Size) -> List<Size> {
  var periods = List<Size>()
  for start in starts {
    if periods.last() != start { periods.push(start) }
    if length == 2 { periods.push(start + 1) }
  }

  periods
}

// Three periods in a row hold only one double, because it has to fill the middle one. This picks as
// few such periods as it can, and returns the one that a double fills for each start.
fn pivots_of(puzzle: Puzzle, doubles: [Pending]) -> List<Size> {
  var is_start = List.filled(puzzle.period_count, false)
  for pending in doubles {
    for start in pending.starts { is_start[start] = true }
  }

  var pivots = List<Size>()
  for start in 0..puzzle.period_count {
    is_pivot = start > 0 and is_start[start - 1] and pivots[start - 1] == start
    pivots.push(if is_pivot { start } else { start + 1 })
  }

  pivots
}

// Returns how many lessons each period can hold.
fn widths(puzzle: Puzzle, rooms: List<Size>?, min_length: Length) -> List<Size> {
  only = rooms else return List.filled(puzzle.period_count, 1)
  closed = if min_length == 1 { puzzle.away[..] } else { puzzle.no_doubles[..] }
  List.filled_by(puzzle.period_count, period => only.count(room => not closed[room].has(period)))
}

fn crowd_of(
  puzzle: Puzzle,
  lessons: [Pending],
  demands: [Demand],
  min_length: Length,
  rooms: List<Size>?,
  extent: Extent,
) -> Crowd? {
  var found = try shortage.find(demands, widths(puzzle, rooms, min_length))
  if extent is :wide { found.widen(demands) }
  shares =
    found.demands.map(at => Share { lesson: lessons[at].lesson, periods: u8(demands[at].need) })

  // The lessons that are caught may be confined to fewer rooms than the others were.
  usable = rooms.map(all => all.filter(room => {
    shares.any(share => puzzle.rooms_for[share.lesson].has(room))
  }))

  Crowd { shares, periods: found.options, rooms: usable }
}
