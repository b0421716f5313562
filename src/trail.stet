// The choices that the exhaustive search has made so far, and the options that they close. A choice
// is known by its depth, which is its position in the trail.
//
// A choice is a meeting's start, a pick or a room. A pick says which kind of an elective's lessons
// joins the meeting's leader. Choices about any lesson but a leader stand for its twins too.
import ./crowd { Crowd }
import ./facts { Choice }
import ./puzzle { Puzzle }
import ./school { Placement, Timetable }

// `closed` has the meetings and starts that were open until this choice was made.
type Entry { choice: Choice, closed: List<(Size, Size)> = [] }

pub type Trail {
  entries: List<Entry> = [],
  pub readonly start_depth: List<Size?>,  // for each meeting, the choice of its start
  pub readonly open_count: List<Size>,  // for each meeting, how many starts it has left
  start_closer: List<List<Size?>>,  // for each meeting and start, the first choice to close it
  room_closer: List<List<Size?>>,  // for each room and period, the choice that has taken it
  pick_depth: List<Size?>,  // for each lesson, the pick of what's taught in its place
}

pub fn Trail.new(puzzle: Puzzle) -> Trail {
  week: List<Size?> = List.filled(puzzle.period_count, none)
  Trail {
    start_depth: List.filled(puzzle.meetings.size, none),
    open_count: puzzle.meetings.map(
      meeting => puzzle.starts.lesson_keeping_pin[meeting.leader].size
    ),
    start_closer: List.filled(puzzle.meetings.size, week),
    room_closer: List.filled(puzzle.room_count, week),
    pick_depth: List.filled(puzzle.meeting_of.size, none),
  }
}

pub fn Trail.depth(self) -> Size { @entries.size }

pub fn Trail.choice(self, depth: Size) -> Choice { @entries[depth].choice }

pub fn Trail.start_of(self, meeting: Size) -> Size? { @choice(try @start_depth[meeting]).start }

// Returns the lesson whose place the choice is about. Its meeting has to have its start.
pub fn Trail.place_of(self, puzzle: Puzzle, choice: Choice) -> Size {
  if not puzzle.needs_pick(choice.lesson) { return choice.lesson }
  puzzle.swaps_for[choice.lesson].first_where(
    id => @start_of(puzzle.meeting_of[id]) == choice.start
  ) else panic("starts come before picks")
}

// Returns the choice that settled what's taught in the lesson's place, and when.
pub fn Trail.settler_of(self, puzzle: Puzzle, lesson: Size) -> Size? {
  if puzzle.needs_pick(lesson) {
    @pick_depth[lesson]
  } else {
    @start_depth[puzzle.meeting_of[lesson]]
  }
}

// Returns what's taught in the lesson's place, and when, if that's settled.
pub fn Trail.taught_for(self, puzzle: Puzzle, lesson: Size) -> Choice? {
  settler = @choice(try @settler_of(puzzle, lesson))
  if puzzle.needs_pick(lesson) or puzzle.is_leader(lesson) { return settler }
  Choice { lesson, start: settler.start, or_twin: true }
}

// Returns the picks that have taken all the lessons of this kind, if there's none left.
pub fn Trail.takers_of(self, puzzle: Puzzle, kind: Size) -> List<Size>? {
  places = puzzle.swaps_for[kind]
  takers = places.filter_map(id => @pick_depth[id]).filter(depth => @choice(depth).lesson == kind)
  if takers.size < places.count(id => puzzle.are_alike(id, kind)) { none } else { takers }
}

// Returns the lessons that have rooms. Twins take the picks of their kind in turn.
pub fn Trail.timetable(self, puzzle: Puzzle) -> Timetable {
  var timetable: Timetable = List.filled(puzzle.meeting_of.size, none)
  for entry in @entries {
    Choice { lesson: kind, start, room: some(room), .. } = entry.choice else continue
    lesson = if puzzle.needs_pick(kind) {
      puzzle.swaps_for[kind].first_where(id => timetable[id] is none and puzzle.are_alike(id, kind))
        else panic("no kind is picked more often than it has lessons")
    } else {
      kind
    }

    timetable[lesson] = Placement { start, room }
  }

  timetable
}

// Returns the meetings that lost a start to the latest choice.
pub fn Trail.just_narrowed(self) -> List<Size> {
  @entries[@entries.size - 1].closed.map(((meeting, _)) => meeting)
}

pub fn Trail.push(edit self, puzzle: Puzzle, choice: Choice) {
  depth = @entries.size
  end = choice.start + puzzle.length_of(choice.lesson)
  var entry = Entry { choice }
  if choice.room is some(room) {
    for period in choice.start..end { @room_closer[room][period] = depth }
  } else if choice.or_twin {
    @pick_depth[@place_of(puzzle, choice)] = depth
  } else {
    meeting = puzzle.meeting_of[choice.lesson]
    @start_depth[meeting] = depth
    for rival in puzzle.meetings[meeting].rivals {
      if @start_depth[rival] is not none { continue }
      for start in max(choice.start - puzzle.meetings[rival].length + 1, 0)..end {
        if @start_closer[rival][start] is none and puzzle.leader_starts(rival).has(start) {
          @start_closer[rival][start] = depth
          @open_count[rival] -= 1
          entry.closed.push((rival, start))
        }
      }
    }
  }

  @entries.push(entry)
}

pub fn Trail.pop(edit self, puzzle: Puzzle) {
  Entry { choice, closed } = @entries.pop() else panic("there's no choice to take back")
  for (meeting, start) in closed {
    @start_closer[meeting][start] = none
    @open_count[meeting] += 1
  }

  if choice.room is some(room) {
    for period in choice.start..choice.start + puzzle.length_of(choice.lesson) {
      @room_closer[room][period] = none
    }
  } else if choice.or_twin {
    @pick_depth[@place_of(puzzle, choice)] = none
  } else {
    @start_depth[puzzle.meeting_of[choice.lesson]] = none
  }
}

pub fn Trail.open_starts(self, puzzle: Puzzle, meeting: Size) -> List<Size> {
  puzzle.leader_starts(meeting).filter(start => @start_closer[meeting][start] is none)
}

// Returns the choice that rules this start or room out, if there is one.
pub fn Trail.closer_of(self, puzzle: Puzzle, option: Choice) -> Size? {
  room = option.room else return @start_closer[puzzle.meeting_of[option.lesson]][option.start]
  last = option.start + puzzle.length_of(option.lesson) - 1
  @room_closer[room][option.start] else @room_closer[room][last]
}

// Returns the choices that keep the crowd's lessons, which have no starts yet, within its periods.
pub fn Trail.causes_of(self, puzzle: Puzzle, crowd: Crowd) -> Set<Size> {
  var depths = Set<Size>()
  for share in crowd.shares {
    id = puzzle.meeting_of[share.lesson]
    meeting = puzzle.meetings[id]
    for start in puzzle.leader_starts(id) {
      filled = crowd.periods.count(period => start <= period < start + meeting.length)
      if filled >= share.periods { continue }
      if @start_closer[id][start] is some(depth) { depths.add(depth) }
    }
  }

  depths
}
