// Finds the lessons whose pins a part of an argument rests on.
import ./cause { Cause }
import ./crowd { Crowd }
import ./facts { Choice }
import ./puzzle { Puzzle }
import ./school { Pin }

// Takes a cause that was found without a search. One that names its own pins has no others.
pub fn for_cause(puzzle: Puzzle, cause: Cause) -> List<Size> {
  match cause {
    :rooms_away(lesson) => for_starts(puzzle, lesson)
    :too_few_turns(turns) => for_rooms(puzzle, turns.lessons, turns.rooms)
    :too_few_together(together) => for_rooms(puzzle, together.turns.lessons, together.turns.rooms)
    :people_overloaded(_, crowd)
      | :rivals_overloaded(crowd)
      | :rooms_overloaded(crowd)
      | :rooms_too_seldom_in(crowd) => for_crowd(puzzle, crowd)
    else => []
  }
}

// A pin in a room only keeps a lesson from the starts at which that room is away.
fn starts_behind_pin(puzzle: Puzzle, lesson: Size) -> List<Size> {
  starts = puzzle.starts.lesson_ignoring_pin[lesson]
  Pin { start: none, room: some(room) } = puzzle.pins[lesson] else return starts
  starts.filter(start => puzzle.is_away_during(room, lesson, start))
}

// Without its pin, the lesson would have other starts.
pub fn for_starts(puzzle: Puzzle, lesson: Size) -> List<Size> {
  if puzzle.pins[lesson] == Pin {} { return [] }
  unpinned = puzzle.starts.lesson_ignoring_pin[lesson]
  if puzzle.starts.lesson_keeping_pin[lesson].size < unpinned.size { [lesson] } else { [] }
}

// Without their pins, these lessons could start then.
pub fn for_start(puzzle: Puzzle, lessons: [Size], start: Size) -> List<Size> {
  lessons.filter(lesson => {
    not puzzle.pins[lesson].allows_start(start)
      or (puzzle.barred_rooms.get(lesson) is some(barred)
        and puzzle.rooms_at(lesson, start).is_empty()
        and barred.any(room => not puzzle.is_away_during(room, lesson, start)))
  })
}

// Without their pins, these lessons wouldn't be confined to the rooms.
fn for_rooms(puzzle: Puzzle, lessons: [Size], rooms: [Size]) -> List<Size> {
  lessons.filter(lesson => {
    puzzle.barred_rooms.get(lesson) is some(barred) and barred.any(room => not rooms.has(room))
  })
}

// Like `for_rooms`, for each lesson that could make one of the choices.
pub fn for_choices(puzzle: Puzzle, choices: [Choice], rooms: [Size]) -> List<Size> {
  if puzzle.barred_rooms.is_empty() { return [] }
  for_rooms(puzzle, choices.flat_map(choice => makers(puzzle, choice)), rooms)
}

// Returns the lessons that could make the choice.
pub fn makers(puzzle: Puzzle, choice: Choice) -> List<Size> {
  if not choice.or_twin { return [choice.lesson] }
  puzzle.siblings.of_lesson(choice.lesson).filter(id => puzzle.are_alike(id, choice.lesson))
}

// Without their pins, these lessons could leave the crowd's periods or its rooms.
pub fn for_crowd(puzzle: Puzzle, crowd: Crowd) -> List<Size> {
  var pinned = List<Size>()
  for share in crowd.shares {
    if puzzle.pins[share.lesson] == Pin {} { continue }
    length = puzzle.length_of(share.lesson)
    could_leave = starts_behind_pin(puzzle, share.lesson).any(start => {
      crowd.periods.count(period => start <= period < start + length) < share.periods
    })

    if could_leave { pinned.push(share.lesson) }
  }

  rooms = crowd.rooms else return pinned
  pinned + for_rooms(puzzle, crowd.shares.map(share => share.lesson), rooms)
}
