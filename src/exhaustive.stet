// The search that tries everything, so that with enough steps it settles any school. It chooses
// each meeting's start and which lessons are paired in it, and then every lesson's room. At a dead
// end it works out which choices are to blame, jumps back to the latest of them, and proposes that
// as a step of a refutation.
import bitset { BitSet }
import ./crowd { Crowd, Share }
import ./crowding { Pending }
import ./facts { Choice }
import ./pin_blame
import ./puzzle { Puzzle, ids_below }
import ./refutation { Reason, Step }
import ./school { Timetable }
import ./trail { Trail }

pub type Progress =
  | searching
  | dead_end(Step)
  | solved(Timetable)
  // The last step, lessons that can't all be placed, and those whose pins had a part in that.
  | refuted(Step, lessons: List<Size>, pinned: List<Size>)

// What a dead end depends on: some choices, by their depths, some meetings and some lessons' pins.
type Blame { depths: Set<Size> = Set(), meetings: Set<Size> = Set(), pinned: Set<Size> = Set() }

// The decision about one meeting's start, one pick, one lesson's room, or which meeting fills a
// gap.
type Level {
  reason: Reason,  // why it's a dead end if every option is ruled out
  untried: List<Choice>,
  blame: Blame,          // for the options that have been ruled out
  dead_end_count: Size,  // how many dead ends the refutation holds for this level and those before
}

// A period that one of a group's meetings has to fill, because the group has none to spare. With
// few teachers in at that time, it has fewer options than any meeting does. `slack` is as for a
// meeting.
type Gap { group: Size, period: Size, slack: F64 }

// A lesson that's pinned to a start, and isn't one of its block's leaders.
type PinnedPick { lesson: Size, start: Size, block: Size }

pub type Exhaustive {
  trail: Trail,  // has a choice for each level, except that the last may be waiting for one
  levels: List<Level> = [],
  weights: List<Int>,           // how much trouble each meeting has caused
  pick_order: List<Size>,       // the lessons whose places need a pick
  room_order: List<Size>,       // the lessons, with the hardest to seat first
  groups_of: List<List<Size>>,  // for each meeting
  pinned_picks: List<PinnedPick>,
}

// A small impossible part of a large school is only found if it's tried first, so `weights` should
// be high for the meetings that are suspected.
pub fn Exhaustive.new(puzzle: Puzzle, take weights: List<Int>) -> Exhaustive {
  var groups_of = List.filled(puzzle.meetings.size, List<Size>())
  for id, group in puzzle.groups {
    for meeting in group.meetings { groups_of[meeting].push(id) }
  }

  room_order = ids_below(puzzle.meeting_of.size)
    .sorted_by(lesson => (-puzzle.length_of(lesson), puzzle.rooms_for[lesson].size))

  pick_order = room_order.filter(lesson => puzzle.needs_pick(lesson))
  Exhaustive {
    trail: Trail(puzzle),
    weights,
    pick_order,
    room_order,
    groups_of,
    pinned_picks: pinned_picks(puzzle),
  }
}

fn pinned_picks(puzzle: Puzzle) -> List<PinnedPick> {
  var found = List<PinnedPick>()
  for block, meetings in puzzle.blocks {
    for lesson in meetings.flat_map(id => puzzle.meetings[id].lessons) {
      start = puzzle.pins[lesson].start else continue
      if not puzzle.is_leader(lesson) { found.push(PinnedPick { lesson, start, block }) }
    }
  }

  found
}

// Tries one option, or gives up on a level that has none left.
pub fn Exhaustive.step(edit self, puzzle: Puzzle) -> Progress {
  if @levels.size == @trail.depth() {
    @levels.push(@next_level(puzzle) else return :solved(@trail.timetable(puzzle)))
  }

  edit level = @levels[@levels.size - 1]
  choice = level.untried.pop() else {
    (reason, blame) = (copy level.reason, copy level.blame)
    if reason is :nowhere(lesson) { @weights[puzzle.meeting_of[lesson]] += 1 }
    if reason is :no_partner(stuck) { @weights[@meeting_for(puzzle, stuck)] += 1 }
    return @jump_back(puzzle, reason, blame)
  }

  @trail.push(puzzle, choice)
  (reason, blame) = @find_shortage(puzzle, choice) else return :searching
  for meeting in blame.meetings { @weights[meeting] += 1 }
  @jump_back(puzzle, reason, blame)
}

fn Exhaustive.meeting_for(self, puzzle: Puzzle, choice: Choice) -> Size {
  puzzle.meeting_of[@trail.place_of(puzzle, choice)]
}

fn Exhaustive.next_level(self, puzzle: Puzzle) -> Level? {
  for lesson in @pick_order {
    depth = @trail.start_depth[puzzle.meeting_of[lesson]] else continue
    if @trail.settler_of(puzzle, lesson) is none { return @level_for_pick(puzzle, lesson, depth) }
  }

  if @level_for_pins(puzzle) is some(level) { return level }
  if @most_urgent_meeting() is some(id) {
    gaps = @groups_of[id].filter_map(group => @tightest_gap(puzzle, group))
    if gaps.min_by(gap => gap.slack) is some(gap) and gap.slack < @slack(id) {
      return @level_for_gap(puzzle, gap)
    }

    meeting = puzzle.meetings[id]
    starts = puzzle.leader_starts(id).map(start => Choice { lesson: meeting.leader, start })
    var level = @level_for(puzzle, id, :nowhere(meeting.leader), starts)
    level.blame.pinned.extend(pin_blame.for_starts(puzzle, meeting.leader))
    return level
  }

  lesson = try @room_order.get(@levels.size - puzzle.meetings.size - @pick_order.size)
  taught = @trail.taught_for(puzzle, lesson) else panic("starts and picks come before rooms")
  reason: Reason = if taught.or_twin { :no_partner(taught) } else { :nowhere(lesson) }
  rooms = puzzle.rooms_at(taught.lesson, taught.start).map(room => Choice { ..taught, room })
  var level = @level_for(puzzle, puzzle.meeting_of[lesson], reason, rooms)
  level.blame.depths.add(@settler_of(puzzle, taught))
  level.blame.pinned.extend(
    pin_blame.for_choices(puzzle, [taught], puzzle.rooms_for[taught.lesson])
  )
  level
}

fn Exhaustive.settler_of(self, puzzle: Puzzle, taught: Choice) -> Size {
  @trail.settler_of(puzzle, @trail.place_of(puzzle, taught))
    else panic("the trail has settled this")
}

// A block has to meet whenever one of its lessons is pinned, so one of its leaders has to start
// then.
fn Exhaustive.level_for_pins(self, puzzle: Puzzle) -> Level? {
  for PinnedPick { lesson, start, block } in @pinned_picks {
    meetings = puzzle.blocks[block]
    if meetings.any(id => @trail.start_of(id) == start) { continue }
    leaders =
      meetings.filter(id => @trail.start_depth[id] is none).map(id => puzzle.meetings[id].leader)
    options = leaders
      .filter(leader => puzzle.starts.lesson_keeping_pin[leader].has(start))
      .sorted_by(leader => puzzle.starts.lesson_keeping_pin[leader].size)
      .map(leader => Choice { lesson: leader, start })

    reason: Reason = :left_alone(lesson, puzzle.meetings[meetings[0]].leader)
    var level = @level_for(puzzle, puzzle.meeting_of[lesson], reason, options)
    level.blame.depths.extend(meetings.filter_map(id => @trail.start_depth[id]))
    level.blame.pinned.add(lesson)
    level.blame.pinned.extend(pin_blame.for_start(puzzle, leaders, start))
    return level
  }

  none
}

// The kind that suits the fewest rooms is tried first, so that the easy ones are left for last.
fn Exhaustive.level_for_pick(self, puzzle: Puzzle, lesson: Size, start_depth: Size) -> Level {
  start = @trail.choice(start_depth).start
  picks = puzzle.kinds_for(lesson).map(kind => Choice { lesson: kind, start, or_twin: true })
  var untried = List<Choice>()
  var blame = Blame { depths: Set.of([start_depth]), meetings: Set.of([puzzle.meeting_of[lesson]]) }

  // A lesson that's pinned to this start is the only one that can be picked.
  pinned = picks.first_where(pick => puzzle.pins[pick.lesson].start == start)?.lesson
  if pinned is some(only) { blame.meetings.add(puzzle.meeting_of[only]) }
  for pick in picks.sorted_by(pick => -puzzle.rooms_for[pick.lesson].size) {
    if pinned is some(only) and pick.lesson != only {
      blame.pinned.add(only)
    } else if not puzzle.pins[pick.lesson].allows_start(start) {
      blame.pinned.extend(pin_blame.makers(puzzle, pick))
    } else if @trail.takers_of(puzzle, pick.lesson) is some(depths) {
      blame.depths.extend(depths)
    } else {
      untried.push(pick)
    }
  }

  Level { reason: :no_partner(picks[0]), untried, blame, dead_end_count: @dead_end_count() }
}

// How many starts a meeting has left, for the trouble that it has caused. The least goes first.
fn Exhaustive.slack(self, meeting: Size) -> F64 {
  F64(@trail.open_count[meeting]) / F64(@weights[meeting] + 1)
}

fn Exhaustive.most_urgent_meeting(self) -> Size? {
  var best: Size? = none, least = F64.infinity()
  for id, depth in @trail.start_depth {
    if depth is not none { continue }
    slack = @slack(id)
    if slack < least { (best, least) = (id, slack) }
  }

  best
}

fn Exhaustive.level_for(
  self,
  puzzle: Puzzle,
  meeting: Size,
  reason: Reason,
  options: [Choice],
) -> Level {
  var untried = List<Choice>(), blame = Blame { meetings: Set.of([meeting]) }
  for option in reverse options {
    if @trail.closer_of(puzzle, option) is some(depth) {
      blame.depths.add(depth)
    } else {
      untried.push(option)
    }
  }

  Level { reason, untried, blame, dead_end_count: @dead_end_count() }
}

fn Exhaustive.dead_end_count(self) -> Size { @levels.last()?.dead_end_count else 0 }

// Returns the group's meetings that have no start yet.
fn Exhaustive.pending(self, puzzle: Puzzle, group: Size) -> List<Pending> {
  puzzle.groups[group].meetings.filter(id => @trail.start_depth[id] is none).map(id => {
    Pending { lesson: puzzle.meetings[id].leader, starts: @trail.open_starts(puzzle, id) }
  })
}

// Returns how many ways there are to fill each period.
fn fillers(puzzle: Puzzle, lessons: [Pending]) -> List<Int> {
  var counts = List.filled(puzzle.period_count, 0)
  for pending in lessons {
    for start in pending.starts {
      for period in start..start + puzzle.length_of(pending.lesson) { counts[period] += 1 }
    }
  }

  counts
}

fn Exhaustive.tightest_gap(self, puzzle: Puzzle, group: Size) -> Gap? {
  lessons = @pending(puzzle, group)
  counts = fillers(puzzle, lessons)
  periods = ids_below(puzzle.period_count).filter(period => counts[period] > 0)
  if lessons.sum(pending => Int(puzzle.length_of(pending.lesson))) < periods.size { return none }

  period = try periods.min_by(period => counts[period])
  weight = try lessons.map(pending => @weights[puzzle.meeting_of[pending.lesson]]).max()
  Gap { group, period, slack: F64(counts[period]) / F64(weight + 1) }
}

// If nothing can fill the gap, the group's meetings are a crowd in its other periods.
fn Exhaustive.level_for_gap(self, puzzle: Puzzle, gap: Gap) -> Level {
  lessons = @pending(puzzle, gap.group)
  counts = fillers(puzzle, lessons)
  var untried = List<Choice>(), shares = List<Share>()
  for pending in lessons {
    length = puzzle.length_of(pending.lesson)
    shares.push(Share { lesson: pending.lesson, periods: u8(length) })
    for start in pending.starts {
      if start <= gap.period < start + length {
        untried.push(Choice { lesson: pending.lesson, start })
      }
    }
  }

  periods =
    ids_below(puzzle.period_count).filter(period => counts[period] > 0 and period != gap.period)
  crowd = Crowd { shares, periods, rooms: none }
  Level {
    reason: :crowded(crowd),
    untried,
    blame: @blame_for(puzzle, crowd),
    dead_end_count: @dead_end_count(),
  }
}

fn Exhaustive.blame_for(self, puzzle: Puzzle, crowd: Crowd) -> Blame {
  meetings = Set.of(crowd.shares.map(share => puzzle.meeting_of[share.lesson]))
  pinned = Set.of(pin_blame.for_crowd(puzzle, crowd))
  Blame { depths: @trail.causes_of(puzzle, crowd), meetings, pinned }
}

// Returns what's known to be taught in the period.
fn Exhaustive.taught_in(self, puzzle: Puzzle, period: Size) -> List<Choice> {
  var taught = List<Choice>()
  for id, meeting in puzzle.meetings {
    if @trail.start_of(id) is some(start) and start <= period < start + meeting.length {
      taught.append(meeting.lessons.filter_map(lesson => @trail.taught_for(puzzle, lesson)))
    }
  }

  taught
}

// Looks for a shortage that the latest choice has made, in its periods' rooms or in someone's week.
fn Exhaustive.find_shortage(self, puzzle: Puzzle, choice: Choice) -> (Reason, Blame)? {
  if choice.room is not none { return none }
  for period in choice.start..choice.start + puzzle.length_of(choice.lesson) {
    jam = crowding.in_period(puzzle, @taught_in(puzzle, period), period) else continue
    depths = Set.of(jam.choices.map(taught => @settler_of(puzzle, taught)))
    meetings = Set.of(jam.choices.map(taught => @meeting_for(puzzle, taught)))
    pinned = Set.of(pin_blame.for_choices(puzzle, jam.choices, jam.rooms))
    return (:jammed(jam), Blame { depths, meetings, pinned })
  }

  for group in Set.of(@trail.just_narrowed().flat_map(meeting => @groups_of[meeting])) {
    crowd = crowding.in_week(puzzle, @pending(puzzle, group), none, :narrow) else continue
    return (:crowded(crowd), @blame_for(puzzle, crowd))
  }

  none
}

// Takes back the latest choice that's to blame, and all that came after it.
fn Exhaustive.jump_back(
  edit self,
  puzzle: Puzzle,
  take reason: Reason,
  take blame: Blame,
) -> Progress {
  var depths = blame.depths.keys().sorted()
  choices = depths.map(depth => @trail.choice(depth))
  blame.meetings.extend(choices.map(choice => @meeting_for(puzzle, choice)))
  var scope = BitSet.new()
  for meeting in blame.meetings {
    for lesson in puzzle.meetings[meeting].lessons { scope.add(lesson) }
  }

  latest =
    depths.pop() else return :refuted(Step { scope, reason }, scope.list(), blame.pinned.keys())
  while @trail.depth() > latest { @trail.pop(puzzle) }
  @levels.truncate(latest + 1)

  edit level = @levels[latest]
  level.blame.depths.extend(depths)
  level.blame.meetings.add_all(blame.meetings)
  level.blame.pinned.add_all(blame.pinned)
  level.dead_end_count += 1
  :dead_end(Step { choices, scope, reason, keep: level.dead_end_count - 1 })
}
