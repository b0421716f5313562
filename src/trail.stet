// The choices that the exhaustive search has made so far, and the options that they close. A choice
// is known by its depth, which is its position in the trail.
import ./crowd { Crowd }
import ./facts { Choice }
import ./puzzle { Puzzle }
import ./school { Placement, Timetable }

// `closed` has the meetings and starts that were open until this choice was made.
type Entry { choice: Choice, closed: List<(Size, Size)> = [] }

pub type Trail {
  entries: List<Entry> = [],
  pub readonly start_depth: List<Size?>,  // for each meeting, the choice of its start
  pub readonly open_count: List<Size>,  // for each meeting, how many starts it has left
  start_closer: List<List<Size?>>,  // for each meeting and start, the first choice to close it
  room_closer: List<List<Size?>>,  // for each room and period, the choice that has taken it
  pub readonly timetable: Timetable,  // the lessons that have rooms
}

pub fn Trail.new(puzzle: Puzzle) -> Trail {
  week: List<Size?> = List.filled(puzzle.period_count, none)
  Trail {
    start_depth: List.filled(puzzle.meetings.size, none),
    open_count: puzzle.meetings.map(meeting => meeting.starts.size),
    start_closer: List.filled(puzzle.meetings.size, week),
    room_closer: List.filled(puzzle.room_count, week),
    timetable: List.filled(puzzle.meeting_of.size, none),
  }
}

pub fn Trail.depth(self) -> Size { @entries.size }

pub fn Trail.choice(self, depth: Size) -> Choice { @entries[depth].choice }

pub fn Trail.start_of(self, meeting: Size) -> Size? { @choice(try @start_depth[meeting]).start }

// Returns the meetings that lost a start to the latest choice.
pub fn Trail.just_narrowed(self) -> List<Size> {
  @entries[@entries.size - 1].closed.map(((meeting, _)) => meeting)
}

pub fn Trail.push(edit self, puzzle: Puzzle, choice: Choice) {
  depth = @entries.size
  end = choice.start + puzzle.length_of(choice.lesson)
  var entry = Entry { choice }
  if choice.room is some(room) {
    for period in choice.start..end { @room_closer[room][period] = depth }
    @timetable[choice.lesson] = Placement { start: choice.start, room }
  } else {
    meeting = puzzle.meeting_of[choice.lesson]
    @start_depth[meeting] = depth
    for rival in puzzle.meetings[meeting].rivals {
      if @start_depth[rival] is not none { continue }
      for start in max(choice.start - puzzle.meetings[rival].length + 1, 0)..end {
        if @start_closer[rival][start] is none and puzzle.meetings[rival].starts.has(start) {
          @start_closer[rival][start] = depth
          @open_count[rival] -= 1
          entry.closed.push((rival, start))
        }
      }
    }
  }

  @entries.push(entry)
}

pub fn Trail.pop(edit self, puzzle: Puzzle) {
  Entry { choice, closed } = @entries.pop() else panic("there's no choice to take back")
  for (meeting, start) in closed {
    @start_closer[meeting][start] = none
    @open_count[meeting] += 1
  }

  if choice.room is some(room) {
    for period in choice.start..choice.start + puzzle.length_of(choice.lesson) {
      @room_closer[room][period] = none
    }

    @timetable[choice.lesson] = none
  } else {
    @start_depth[puzzle.meeting_of[choice.lesson]] = none
  }
}

pub fn Trail.open_starts(self, puzzle: Puzzle, meeting: Size) -> List<Size> {
  puzzle.meetings[meeting].starts.filter(start => @start_closer[meeting][start] is none)
}

// Returns the choice that rules this one out, if there is one.
pub fn Trail.closer_of(self, puzzle: Puzzle, option: Choice) -> Size? {
  room = option.room else return @start_closer[puzzle.meeting_of[option.lesson]][option.start]
  last = option.start + puzzle.length_of(option.lesson) - 1
  @room_closer[room][option.start] else @room_closer[room][last]
}

// Returns the choices that keep the crowd's lessons from starting outside its periods.
pub fn Trail.causes_of(self, puzzle: Puzzle, crowd: Crowd) -> Set<Size> {
  var depths = Set<Size>()
  for share in crowd.shares {
    id = puzzle.meeting_of[share.lesson]
    meeting = puzzle.meetings[id]
    for start in meeting.starts {
      filled = crowd.periods.count(period => start <= period < start + meeting.length)
      if filled >= share.periods { continue }
      if (@start_depth[id] else @start_closer[id][start]) is some(depth) { depths.add(depth) }
    }
  }

  depths
}
