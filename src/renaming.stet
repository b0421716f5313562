// Guesses what a period that's gone is called now. Its lessons fitted together before, so a
// revision that starts with them all in that period usually has nothing left to do.
import ./earlier { Earlier }
import ./puzzle { Puzzle, ids_below }
import ./school { Period, School }
import ./target { Target }

// Returns the lessons' old periods and rooms, with each period that's gone replaced by one that no
// line names, for as long as there are any. The pairs that suit the most lessons go first, and then
// those whose names are most alike.
pub fn likely_layout(school: School, puzzle: Puzzle, earlier: Earlier) -> List<Target> {
  var layout = target.from_earlier(earlier), gone = Map<Text, List<Size>>()
  var unnamed = Set.of(ids_below(school.periods.size))
  for lesson, entry in earlier.lines {
    line = entry else continue
    if line.start is some(start) {
      unnamed.swap_remove(start)
    } else {
      gone.get_or_insert(line.time, []).push(lesson)
    }
  }

  // Ties go in order, with "Mon 9" before "Mon 10".
  times = gone.keys().sorted_by(time => (time.size, time))
  var pairs = List<(Int, Int, Size, Size)>()
  for at, time in times {
    for start in unnamed {
      misfits = gone[time].count(lesson => not puzzle.starts.lesson_keeping_pin[lesson].has(start))
      pairs.push((misfits, -likeness(time, school.periods[start]), at, start))
    }
  }

  for (_, _, at, start) in pairs.sorted() {
    if not unnamed.has(start) { continue }
    for lesson in gone.swap_remove(times[at]) else continue { layout[lesson].start = start }
    unnamed.swap_remove(start)
  }

  layout
}

// Counts the day's pairs of letters that the time has too, and one more if it ends with the
// period's own name.
fn likeness(time: Str, period: Period) -> Int {
  day = period.day.bytes
  pairs = ids_below(day.size).count(at => at > 0 and time.bytes.contains(day[at - 1..at + 1]))
  pairs + Int(time.ends_with(" {period.name}"))
}
