// The search that tries everything, so that with enough steps it settles any school. It chooses
// every meeting's start and then every lesson's room. At a dead end it works out which choices are
// to blame, jumps back to the latest of them, and proposes that as a step of a refutation.
import ./crowd { Crowd }
import ./crowding { Pending }
import ./facts { Choice }
import ./puzzle { Puzzle, ids_below }
import ./refutation { Reason, Step }
import ./school { Timetable }
import ./trail { Trail }

pub type Progress =
  | searching
  | dead_end(Step)
  | solved(Timetable)
  | refuted(Step, lessons: List<Size>)  // the last step, and lessons that can't all be placed

// What a dead end depends on: some choices, by their depths, and some meetings.
type Blame { depths: Set<Size> = Set(), meetings: Set<Size> = Set() }

// The decision about one meeting's start or one lesson's room.
type Level {
  lesson: Size,
  untried: List<Choice>,
  blame: Blame,          // for the options that have been ruled out
  dead_end_count: Size,  // how many dead ends the refutation holds for this level and those before
}

pub type Exhaustive {
  trail: Trail,  // has a choice for each level, except that the last may be waiting for one
  levels: List<Level> = [],
  weights: List<Int>,           // how much trouble each meeting has caused
  room_order: List<Size>,       // the lessons, with the hardest to seat first
  groups_of: List<List<Size>>,  // for each meeting
}

// A small impossible part of a large school is only found if it's tried first, so `weights` should
// be high for the meetings that are suspected.
pub fn Exhaustive.new(puzzle: Puzzle, take weights: List<Int>) -> Exhaustive {
  var groups_of = List.filled(puzzle.meetings.size, List<Size>())
  for id, group in puzzle.groups {
    for meeting in group.meetings { groups_of[meeting].push(id) }
  }

  room_order = ids_below(puzzle.meeting_of.size)
    .sorted_by(lesson => (-puzzle.length_of(lesson), puzzle.rooms_for[lesson].size))

  Exhaustive { trail: Trail(puzzle), weights, room_order, groups_of }
}

// Tries one option, or gives up on a level that has none left.
pub fn Exhaustive.step(edit self, puzzle: Puzzle) -> Progress {
  if @levels.size == @trail.depth() {
    @levels.push(@next_level(puzzle) else return :solved(@trail.timetable))
  }

  edit level = @levels[@levels.size - 1]
  choice = level.untried.pop() else {
    (lesson, blame) = (level.lesson, copy level.blame)
    @weights[puzzle.meeting_of[lesson]] += 1
    return @jump_back(puzzle, :nowhere(lesson), blame)
  }

  @trail.push(puzzle, choice)
  crowd = @find_crowd(puzzle, choice) else return :searching
  meetings = Set.of(crowd.shares.map(share => puzzle.meeting_of[share.lesson]))
  for meeting in meetings { @weights[meeting] += 1 }
  @jump_back(puzzle, :crowded(crowd), Blame { depths: @trail.causes_of(puzzle, crowd), meetings })
}

fn Exhaustive.next_level(self, puzzle: Puzzle) -> Level? {
  if @most_urgent_meeting() is some(id) {
    meeting = puzzle.meetings[id]
    return @level_for(puzzle, meeting.leader, meeting.starts.map(start => Choice {
      lesson: meeting.leader,
      start,
    }))
  }

  lesson = try @room_order.get(@levels.size - puzzle.meetings.size)
  depth = @trail.start_depth[puzzle.meeting_of[lesson]] else panic("starts come before rooms")
  start = @trail.choice(depth).start
  var level =
    @level_for(puzzle, lesson, puzzle.rooms_for[lesson].map(room => Choice { lesson, start, room }))
  level.blame.depths.add(depth)
  level
}

// Returns the meeting that has the fewest starts left for the trouble that it has caused.
fn Exhaustive.most_urgent_meeting(self) -> Size? {
  var best: Size? = none, least = F64.infinity()
  for id, depth in @trail.start_depth {
    if depth is not none { continue }
    slack = F64(@trail.open_count[id]) / F64(@weights[id] + 1)
    if slack < least { (best, least) = (id, slack) }
  }

  best
}

fn Exhaustive.level_for(self, puzzle: Puzzle, lesson: Size, options: [Choice]) -> Level {
  var untried = List<Choice>(), blame = Blame { meetings: Set.of([puzzle.meeting_of[lesson]]) }
  for option in reverse options {
    if @trail.closer_of(puzzle, option) is some(depth) {
      blame.depths.add(depth)
    } else {
      untried.push(option)
    }
  }

  Level { lesson, untried, blame, dead_end_count: @levels.last()?.dead_end_count else 0 }
}

// Looks for a crowd that the latest choice has made, in its periods' rooms or in someone's week.
fn Exhaustive.find_crowd(self, puzzle: Puzzle, choice: Choice) -> Crowd? {
  if choice.room is not none { return none }
  for period in choice.start..choice.start + puzzle.length_of(choice.lesson) {
    var lessons = List<Size>()
    for id, meeting in puzzle.meetings {
      if @trail.start_of(id) is some(start) and start <= period < start + meeting.length {
        lessons.extend(meeting.lessons)
      }
    }

    if crowding.in_period(puzzle, lessons, period) is some(crowd) { return crowd }
  }

  for group in Set.of(@trail.just_narrowed().flat_map(meeting => @groups_of[meeting])) {
    pending = puzzle.groups[group].meetings
      .filter(id => @trail.start_depth[id] is none)
      .map(id => Pending {
        lesson: puzzle.meetings[id].leader,
        starts: @trail.open_starts(puzzle, id),
      })

    if crowding.in_week(puzzle, pending, none, :narrow) is some(crowd) { return crowd }
  }

  none
}

// Takes back the latest choice that's to blame, and all that came after it.
fn Exhaustive.jump_back(
  edit self,
  puzzle: Puzzle,
  take reason: Reason,
  take blame: Blame,
) -> Progress {
  var depths = blame.depths.keys().sorted()
  choices = depths.map(depth => @trail.choice(depth))
  blame.meetings.extend(choices.map(choice => puzzle.meeting_of[choice.lesson]))
  latest = depths.pop() else {
    lessons = blame.meetings.keys().flat_map(id => puzzle.meetings[id].lessons).sorted()
    return :refuted(Step { reason }, lessons)
  }

  while @trail.depth() > latest { @trail.pop(puzzle) }
  @levels.truncate(latest + 1)

  edit level = @levels[latest]
  level.blame.depths.extend(depths)
  level.blame.meetings.add_all(blame.meetings)
  level.dead_end_count += 1
  :dead_end(Step { choices, reason, keep: level.dead_end_count - 1 })
}
