// Checks an argument that a school has no timetable, a step at a time. The searches only propose
// steps, so a mistake in one of them can't lead to a false "impossible".
import bitset { BitSet }
import ./crowd { Crowd, Share, has_share }
import ./facts { Choice, Facts }
import ./faults
import ./jam { Jam }
import ./pinned_apart { check_pinned_apart }
import ./rules
import ./school { Placement, School }
import ./together { Together, check_too_few_together }
import ./turns { Turns, check_too_few_turns }

// Why some choices can't all be made.
pub type Reason =
  | nowhere(lesson: Size)  // every start and room of this lesson is ruled out
  | no_partner(Choice)     // this choice would have to be made too, and is ruled out in every room
  // the other's elective has no lesson to run with this one
  | left_alone(pinned: Size, other: Size)
  | jammed(Jam)  // these choices would all have to be made, and have too few rooms
  | crowded(Crowd)  // these lessons would each have their share, and can't
  | too_few_turns(Turns)  // a block's lessons don't all fit in the rooms that they need
  | too_few_together(Together)  // too few of those rooms are in together
  | pinned_apart(lessons: List<Size>)  // their block doesn't meet often enough for their pins
  | double_booked(first: Size, second: Size)  // their electives share a block and a person

// What a step supposes: that the choices are made, and that the lessons in `scope` are placed. With
// no scope, that's all of the school's lessons.
data Case { choices: List<Choice>, scope: BitSet? }

// Shows that a case is a dead end. Dead ends are kept on a stack. A step leaves the first `keep` of
// them alone, may rely on the rest, and replaces those with its own.
pub data Step { choices: List<Choice> = [], scope: BitSet? = none, reason: Reason, keep: Size = 0 }

spec fn meets(facts: Facts, timetable: [Placement?], choices: [Choice], scope: BitSet?) -> Bool {
  rules.is_valid_so_far(facts.school, timetable)
    and (every choice in choices { facts.holds(choice, timetable) })
    and every id in 0..timetable.size {
      timetable[id] is not none or (scope is some(lessons) and not lessons.has(id))
    }
}

spec fn is_dead_end(facts: Facts, choices: [Choice], scope: BitSet?) -> Bool {
  every timetable: List<Placement?> { not meets(facts, timetable, choices, scope) }
}

fn Step.is_about(self, lesson: Size) -> Bool { @scope?.has(lesson) else true }

fn Step.is_about_all(self, scope: BitSet?) -> Bool {
  own = @scope else return true
  scope is some(lessons) and own.has_all(lessons)
}

pub type Refutation { pub readonly facts: Facts, dead_ends: List<Case> = [] }
  // No way to place a dead end's lessons makes all of its choices and keeps the rules.
  claim every case in @dead_ends { is_dead_end(@facts, case.choices, case.scope) }

pub fn Refutation.new(school: School) -> Refutation {
  claim result.facts.school == school

  Refutation { facts: Facts(school) }
}

// Adds the step if it follows from the earlier ones, and otherwise returns false.
pub fn Refutation.accept(edit self, step: Step) -> Bool {
  claim @facts.school == old @facts.school

  if step.keep > @dead_ends.size or not @follows(step) { return false }
  @dead_ends.truncate(step.keep)
  @dead_ends.push(Case { choices: step.choices, scope: step.scope })
  true
}

// The argument is complete when it reaches a dead end without making any choice.
pub fn Refutation.is_complete(self) -> Bool {
  claim if result { rules.is_impossible(@facts.school) }

  @dead_ends.last() is some(case) and case.choices.is_empty()
}

// Says whether the argument is complete, and needed no lessons but these.
pub fn Refutation.rests_on(self, lessons: [Size]) -> Bool {
  claim if result { rules.cannot_place(@facts.school, lessons) }

  case = @dead_ends.last() else return false
  case.choices.is_empty() and case.scope is some(scope) and BitSet.of(lessons).has_all(scope)
}

fn Refutation.follows(self, step: Step) -> Bool {
  require step.keep <= @dead_ends.size
  claim if result { is_dead_end(@facts, step.choices, step.scope) }

  match step.reason {
    :nowhere(lesson) => @has_nowhere_to_go(step, lesson)
    :no_partner(choice) => @is_implied(step, choice) and @rules_out_start(step, choice)
    :left_alone(pinned, other) => @is_left_alone(step, pinned, other)
    :jammed(jam) =>
      jam.choices.all(choice => @is_implied(step, choice)) and jam.is_too_large(@facts)
    :crowded(crowd) => @is_crowded(step, crowd)
    :too_few_turns(turns) =>
      turns.lessons.all(id => step.is_about(id)) and check_too_few_turns(@facts, turns)
    :too_few_together(together) => together.turns.lessons.all(id => step.is_about(id))
      and check_too_few_together(@facts, together)
    :pinned_apart(lessons) =>
      lessons.all(id => step.is_about(id)) and check_pinned_apart(@facts.school, lessons)
    :double_booked(first, second) =>
      step.is_about(first) and is_double_booked(@facts, first, second)
  }
}

// Returns true only if no valid timetable makes both the step's choices and this one.
fn Refutation.rules_out(self, step: Step, candidate: Choice) -> Bool {
  require step.keep <= @dead_ends.size
  claim every timetable: List<Placement?> {
    if result and meets(@facts, timetable, step.choices, step.scope) {
      not @facts.holds(candidate, timetable)
    }
  }

  if @facts.bars(candidate) or @is_used_up(step, candidate) { return true }
  for choice in step.choices {
    if @facts.are_in_conflict(choice, candidate) { return true }
  }

  for dead_end in @dead_ends[step.keep..] {
    // Most dead ends don't mention the candidate, and the first test is the quick way to skip them.
    if dead_end.choices.has(candidate)
        and dead_end.choices.all(choice => choice == candidate or step.choices.has(choice))
        and step.is_about_all(dead_end.scope) {
      return true
    }
  }

  // Only a pick needs this, since a leader's rivals are kept apart by their own choices.
  if not candidate.or_twin { return false }
  for pinned in @facts.pinned {
    if @facts.is_crowded_out(candidate, pinned) and step.is_about(pinned) { return true }
  }

  false
}

// Returns true only if the step's choices have put all of the candidate's twins elsewhere.
fn Refutation.is_used_up(self, step: Step, candidate: Choice) -> Bool {
  require candidate.lesson < @facts.school.lessons.size
  claim every timetable: List<Placement?> {
    if result and meets(@facts, timetable, step.choices, step.scope) {
      not @facts.holds(candidate, timetable)
    }
  }

  if not candidate.or_twin { return false }
  var starts = Set.of([candidate.start])
  for choice in step.choices {
    invariant every start in starts {
      start == candidate.start
        or any made in step.choices { made.lesson == candidate.lesson and made.start == start }
    }

    if choice.lesson == candidate.lesson { starts.add(choice.start) }
  }

  starts.size > 1 and @facts.has_too_few_twins(candidate.lesson, starts)
}

// Like `rules_out`, but a start is also ruled out if every room is.
fn Refutation.rules_out_start(self, step: Step, candidate: Choice) -> Bool {
  require step.keep <= @dead_ends.size, candidate.lesson < @facts.school.lessons.size
  claim every timetable: List<Placement?> {
    if result and meets(@facts, timetable, step.choices, step.scope) {
      not @facts.holds(candidate, timetable)
    }
  }

  if @rules_out(step, candidate) { return true }
  for room in @facts.good_rooms[candidate.lesson] {
    if not @rules_out(step, Choice { ..candidate, room }) { return false }
  }

  true
}

// Returns true only if the step's choices lead to this one. That's so if its block starts then, and
// its elective has nothing left to start but the lesson and its twins.
fn Refutation.is_implied(self, step: Step, choice: Choice) -> Bool {
  require step.keep <= @dead_ends.size, choice.lesson < @facts.school.lessons.size
  claim every timetable: List<Placement?> {
    if result and meets(@facts, timetable, step.choices, step.scope) {
      @facts.holds(choice, timetable)
    }
  }

  if step.choices.has(choice) { return true }
  if not choice.or_twin or choice.room is not none { return false }

  lessons = @facts.school.lessons
  lesson = lessons[choice.lesson]
  has_block_then = step.choices.any(made => {
    made.start == choice.start and lessons[made.lesson].is_in_step_with(lesson)
  })

  if not has_block_then { return false }
  var seen: List<Size> = [choice.lesson]
  for id, other in lessons {
    invariant every twin in seen { twin < lessons.size }
    invariant every timetable: List<Placement?> {
      if meets(@facts, timetable, step.choices, step.scope)
          and not @facts.holds(choice, timetable) {
        every twin in seen {
          not @facts.holds(Choice { ..choice, lesson: twin }, timetable)
        }
      }
    }

    invariant every earlier in 0..id {
      if lessons[earlier].is_sibling_of(lesson) {
        any twin in seen { @facts.is_twin(earlier, twin) }
      }
    }

    if not other.is_sibling_of(lesson) or seen.any(twin => @facts.are_twins(id, twin)) { continue }
    if not @rules_out(step, Choice { ..choice, lesson: id }) { return false }
    seen.push(id)
  }

  prove every timetable: List<Placement?> {
    if meets(@facts, timetable, step.choices, step.scope) {
      rules.starts_one(@facts.school, timetable, lesson.course, lesson.length, choice.start)
    }
  }

  true
}

fn Refutation.has_nowhere_to_go(self, step: Step, lesson: Size) -> Bool {
  require step.keep <= @dead_ends.size, lesson < @facts.school.lessons.size
  claim if result { is_dead_end(@facts, step.choices, step.scope) }

  if not step.is_about(lesson) { return false }
  for start in 0..@facts.school.periods.size {
    invariant every timetable: List<Placement?> {
      if meets(@facts, timetable, step.choices, step.scope) {
        timetable[lesson] is some(placed) and placed.start >= start
      }
    }

    if not @rules_out_start(step, Choice { lesson, start }) { return false }
  }

  true
}

fn Refutation.is_left_alone(self, step: Step, pinned: Size, other: Size) -> Bool {
  require step.keep <= @dead_ends.size
  require pinned < @facts.school.lessons.size, other < @facts.school.lessons.size
  claim if result { is_dead_end(@facts, step.choices, step.scope) }

  start = @facts.school.pins[pinned].start else return false
  if not step.is_about(pinned) or not @facts.can_pair(pinned, other) { return false }
  lessons = @facts.school.lessons
  for id, lesson in lessons {
    if lesson.is_sibling_of(lessons[other]) and not @rules_out(step, Choice { lesson: id, start }) {
      return false
    }
  }

  true
}

// Returns true only if every start that's left to the lesson gives it its share.
fn Refutation.is_forced(self, step: Step, crowd: Crowd, share: Share) -> Bool {
  require step.keep <= @dead_ends.size, share.lesson < @facts.school.lessons.size
  claim every timetable: List<Placement?> {
    if result and meets(@facts, timetable, step.choices, step.scope) {
      has_share(@facts.school, timetable, crowd.periods, share)
    }
  }

  if not step.is_about(share.lesson) { return false }
  for start in 0..@facts.school.periods.size {
    if crowd.filled_by(@facts.school.lessons[share.lesson], start) >= share.periods { continue }
    if not @rules_out(step, Choice { lesson: share.lesson, start }) { return false }
  }

  true
}

fn Refutation.is_crowded(self, step: Step, crowd: Crowd) -> Bool {
  require step.keep <= @dead_ends.size
  claim if result { is_dead_end(@facts, step.choices, step.scope) }

  for share in crowd.shares {
    if not @is_forced(step, crowd, share) { return false }
  }

  crowd.is_too_large(@facts)
}

fn is_double_booked(facts: Facts, first: Size, second: Size) -> Bool {
  require first < facts.school.lessons.size, second < facts.school.lessons.size
  claim every timetable: List<Placement?> {
    if result and rules.is_valid_so_far(facts.school, timetable) { timetable[first] is none }
  }

  facts.can_pair(first, second)
    and faults.share_a_person(facts.school.lessons[first], facts.school.lessons[second])
}
