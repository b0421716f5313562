// Checks an argument that a school has no timetable, a step at a time. The searches only propose
// steps, so a mistake in one of them can't lead to a false "impossible".
import ./crowd { Crowd, Share, has_share }
import ./facts { Choice, Facts, holds }
import ./faults
import ./rules
import ./school { Placement, School }

// Why some choices can't all be made.
pub type Reason =
  | nowhere(lesson: Size)  // every start and room of this lesson is ruled out
  | crowded(Crowd)  // these lessons would each have their share, and can't
  | double_booked(first: Size, second: Size)  // these run together and share a person

// Shows that `choices` are a dead end. Dead ends are kept on a stack. A step leaves the first
// `keep` of them alone, may rely on the rest, and replaces those with its own.
pub data Step { choices: List<Choice> = [], reason: Reason, keep: Size = 0 }

spec fn all_hold(choices: [Choice], timetable: [Placement?]) -> Bool {
  every choice in choices { holds(choice, timetable) }
}

spec fn is_dead_end(school: School, choices: [Choice]) -> Bool {
  every timetable: List<Placement?> {
    not (rules.is_valid(school, timetable) and all_hold(choices, timetable))
  }
}

pub type Refutation { pub readonly facts: Facts, dead_ends: List<List<Choice>> = [] }
  // No valid timetable makes all the choices of a dead end.
  claim every choices in @dead_ends { is_dead_end(@facts.school, choices) }

pub fn Refutation.new(school: School) -> Refutation {
  claim result.facts.school == school

  Refutation { facts: Facts(school) }
}

// Adds the step if it follows from the earlier ones, and otherwise returns false.
pub fn Refutation.accept(edit self, step: Step) -> Bool {
  claim @facts.school == old @facts.school

  if step.keep > @dead_ends.size or not @follows(step) { return false }
  @dead_ends.truncate(step.keep)
  @dead_ends.push(step.choices)
  true
}

// The argument is complete when it reaches a dead end without making any choice.
pub fn Refutation.is_complete(self) -> Bool {
  claim if result { rules.is_impossible(@facts.school) }

  @dead_ends.last() is some(choices) and choices.is_empty()
}

fn Refutation.follows(self, step: Step) -> Bool {
  require step.keep <= @dead_ends.size
  claim if result { is_dead_end(@facts.school, step.choices) }

  match step.reason {
    :nowhere(lesson) => @has_nowhere_to_go(step, lesson)
    :crowded(crowd) => @is_crowded(step, crowd)
    :double_booked(first, second) => is_double_booked(@facts.school, first, second)
  }
}

// Returns true only if no valid timetable makes both the step's choices and this one.
fn Refutation.rules_out(self, step: Step, candidate: Choice) -> Bool {
  require step.keep <= @dead_ends.size
  claim every timetable: List<Placement?> {
    if result and rules.is_valid(@facts.school, timetable) and all_hold(step.choices, timetable) {
      not holds(candidate, timetable)
    }
  }

  if @facts.bars(candidate) { return true }
  for choice in step.choices {
    if @facts.are_in_conflict(choice, candidate) { return true }
  }

  for dead_end in @dead_ends[step.keep..] {
    // Most dead ends don't mention the candidate, and the first test is the quick way to skip them.
    if dead_end.has(candidate)
        and dead_end.all(choice => choice == candidate or step.choices.has(choice)) {
      return true
    }
  }

  false
}

// Like `rules_out`, but a start is also ruled out if every room is.
fn Refutation.rules_out_start(self, step: Step, lesson: Size, start: Size) -> Bool {
  require step.keep <= @dead_ends.size, lesson < @facts.school.lessons.size
  claim every timetable: List<Placement?> {
    if result and rules.is_valid(@facts.school, timetable) and all_hold(step.choices, timetable) {
      timetable[lesson] is some(placed) and placed.start != start
    }
  }

  if @rules_out(step, Choice { lesson, start }) { return true }
  for room in @facts.good_rooms[lesson] {
    if not @rules_out(step, Choice { lesson, start, room }) { return false }
  }

  true
}

fn Refutation.has_nowhere_to_go(self, step: Step, lesson: Size) -> Bool {
  require step.keep <= @dead_ends.size, lesson < @facts.school.lessons.size
  claim if result { is_dead_end(@facts.school, step.choices) }

  for start in 0..@facts.school.periods.size {
    invariant every timetable: List<Placement?> {
      if rules.is_valid(@facts.school, timetable) and all_hold(step.choices, timetable) {
        timetable[lesson] is some(placed) and placed.start >= start
      }
    }

    if not @rules_out_start(step, lesson, start) { return false }
  }

  true
}

// Returns true only if every start that's left to the lesson gives it its share.
fn Refutation.is_forced(self, step: Step, crowd: Crowd, share: Share) -> Bool {
  require step.keep <= @dead_ends.size, share.lesson < @facts.school.lessons.size
  claim every timetable: List<Placement?> {
    if result and rules.is_valid(@facts.school, timetable) and all_hold(step.choices, timetable) {
      has_share(@facts.school, timetable, crowd.periods, share)
    }
  }

  for start in 0..@facts.school.periods.size {
    if crowd.filled_by(@facts.school.lessons[share.lesson], start) >= share.periods { continue }
    if not @rules_out(step, Choice { lesson: share.lesson, start }) { return false }
  }

  true
}

fn Refutation.is_crowded(self, step: Step, crowd: Crowd) -> Bool {
  require step.keep <= @dead_ends.size
  claim if result { is_dead_end(@facts.school, step.choices) }

  for share in crowd.shares {
    if not @is_forced(step, crowd, share) { return false }
  }

  crowd.is_too_large(@facts)
}

fn is_double_booked(school: School, first: Size, second: Size) -> Bool {
  require first < school.lessons.size, second < school.lessons.size
  claim if result { rules.is_impossible(school) }

  first != second
    and school.lessons[first].leader == school.lessons[second].leader
    and faults.share_a_person(school.lessons[first], school.lessons[second])
}
