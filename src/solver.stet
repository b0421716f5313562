// Runs the searches in turn, and checks what they find. No verdict rests on a search being right.
import random
import ./argument { Argument }
import ./blame
import ./budget { Budget }
import ./cause { Cause, is_true }
import ./earlier { Earlier }
import ./exhaustive { Exhaustive }
import ./faults
import ./needless
import ./puzzle { Puzzle }
import ./refutation { Refutation, Step }
import ./repair { Repair }
import ./revision
import ./round { Round }
import ./rules
import ./school { School, Timetable }

pub type Verdict =
  | solved(Timetable)
  | impossible(Cause, pinned: List<Size>)  // with the lessons whose pins the cause rests on
  | open(hardest: List<Size>)              // the lessons that were the hardest to place

// The same school and seed always take the same steps. The budget only decides when they stop.
pub fn solve(school: School, edit budget: Budget, seed: u64, earlier: Earlier? = none) -> Verdict {
  claim if result is :solved(timetable) { rules.is_valid(school, timetable) }
  claim if result is :impossible(cause, _) {
    rules.is_impossible(school) and is_true(school, cause)
  }

  claim if result is :open(_) { budget.is_spent }

  claim if earlier is some(from) and result is :solved(timetable) {
    needless.has_none(school, from, timetable)
  }

  // A valid timetable stays as it is, whatever the seed or budget.
  claim if earlier is some(from) and rules.is_valid(school, from.timetable()) {
    result is :solved(timetable) and timetable == from.timetable()
  }

  // Each step of either search is paid for, from the budget that was given.
  claim Repair.place_one.calls.size + Exhaustive.step.calls.size <= budget.steps - old budget.steps
  claim budget.max_steps == old budget.max_steps

  if earlier?.timetable() is some(timetable) and faults.find(school, timetable).is_empty() {
    return :solved(timetable)
  }

  puzzle = Puzzle(school)
  verdict = search(school, puzzle, earlier, edit budget, seed)
  :solved(found) = verdict else return verdict
  from = earlier else return solved(school, found)

  var rng = random.stream(seed, 2)
  var timetable =
    revision.improve(school, puzzle, from, found, edit budget, edit rng) else return :open([])
  needless.take_back(school, from, edit timetable)
  solved(school, timetable)
}

// Stops at the first timetable, which it leaves for `solve` to check.
fn search(
  school: School,
  puzzle: Puzzle,
  earlier: Earlier?,
  edit budget: Budget,
  seed: u64,
) -> Verdict {
  claim if result is :impossible(cause, _) {
    rules.is_impossible(school) and is_true(school, cause)
  }

  claim if result is :open(_) { budget.is_spent }
  claim Repair.place_one.calls.size + Exhaustive.step.calls.size <= budget.steps - old budget.steps
  claim budget.max_steps == old budget.max_steps

  var refutation = Refutation(school)
  if blame.find_cause(school, puzzle, edit budget) is some(cause) {
    return impossible(edit refutation, Argument.from_cause(puzzle, cause))
  }

  var rng = random.new(seed), revising_rng = random.stream(seed, 1)
  var round = Round.first(puzzle), hardest = List<Size>()
  while not budget.is_spent {
    if earlier is some(from)
        and revision.attempt(school, puzzle, from, round, edit budget, edit revising_rng)
          is some(timetable) {
      return :solved(timetable)
    }

    stuck = match take round.repair(school, puzzle, rng.next(), edit budget) {
      :solved(timetable) => return :solved(timetable)
      :stuck(repair) => repair
    }

    // An attempt that the budget cut short may not have reached the hard part.
    if round.number == 0 or not budget.is_spent { hardest = stuck.hardest_meetings() }
    if blame.find_cause_near(school, puzzle, hardest, edit budget) is some(cause) {
      return impossible(edit refutation, Argument.from_cause(puzzle, cause))
    }

    steps = round.exhaustive_steps()
    if exhaust(puzzle, stuck.tries, steps, edit refutation, edit budget) is some(verdict) {
      return verdict
    }

    round = round.next()
  }

  :open(hardest.map(id => puzzle.meetings[id].leader))
}

// Runs a new exhaustive search, and checks each step of its argument as that comes. Returns none if
// these steps or the budget run out first.
fn exhaust(
  puzzle: Puzzle,
  weights: [Int],
  steps: Size,
  edit refutation: Refutation,
  edit budget: Budget,
) -> Verdict? {
  claim refutation.facts.school == old refutation.facts.school
  claim if result is some(:impossible(cause, _)) {
    rules.is_impossible(refutation.facts.school) and is_true(refutation.facts.school, cause)
  }

  claim result is not some(:open(_))
  claim Exhaustive.step.calls.size <= budget.steps - old budget.steps
  claim budget.max_steps == old budget.max_steps

  var exhaustive = Exhaustive(puzzle, weights)
  for _ in 0..steps {
    if not budget.spend() { break }
    match exhaustive.step(puzzle) {
      :searching => {}
      :dead_end(step) => accept(edit refutation, step)
      :solved(timetable) => return :solved(timetable)
      :refuted(last_step, lessons, pinned) => {
        argument = Argument { cause: :exhausted(lessons), last_step, pinned }
        return impossible(edit refutation, argument)
      }
    }
  }

  none
}

fn solved(school: School, timetable: Timetable) -> Verdict {
  if not faults.find(school, timetable).is_empty() { panic("a search made an invalid timetable") }
  :solved(timetable)
}

fn accept(edit refutation: Refutation, step: Step) {
  if not refutation.accept(step) { panic("an argument has a step that doesn't follow") }
}

fn impossible(edit refutation: Refutation, argument: Argument) -> Verdict {
  accept(edit refutation, argument.last_step)
  if not refutation.is_complete() { panic("an argument is incomplete") }
  if not argument.cause.is_confirmed(refutation) { panic("an argument has the wrong cause") }
  :impossible(argument.cause, Set.of(argument.pinned).keys().sorted())
}
