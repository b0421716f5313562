// Runs the searches in turn, and checks what they find. No verdict rests on a search being right.
import random
import ./argument { Argument }
import ./blame
import ./budget { Budget }
import ./cause { Cause, is_true }
import ./earlier { Earlier }
import ./exhaustive { Exhaustive }
import ./faults
import ./needless
import ./puzzle { Puzzle }
import ./refutation { Refutation, Step }
import ./repair { Repair, Style }
import ./revision
import ./rules
import ./school { School, Timetable }
import ./shortage { Demand }

// These were chosen by trying generated schools. They affect how soon a verdict comes, not which.
const first_steps_per_meeting = 30
const repair_steps_per_exhaustive_step = 50
const max_suspects = 20
const same_day_costs: [u8; 4] = [16, 8, 4, 2]

pub type Verdict =
  | solved(Timetable)
  | impossible(Cause, pinned: List<Size>)  // with the lessons whose pins the cause rests on
  | open(hardest: List<Size>)              // the lessons that were the hardest to place

// The same school and seed always take the same steps. The budget only decides when they stop.
pub fn solve(school: School, edit budget: Budget, seed: u64, earlier: Earlier? = none) -> Verdict {
  claim if result is :solved(timetable) { rules.is_valid(school, timetable) }
  claim if result is :impossible(cause, _) {
    rules.is_impossible(school) and is_true(school, cause)
  }

  claim if result is :open(_) { budget.is_spent }

  claim if earlier is some(from) and result is :solved(timetable) {
    needless.has_none(school, from, timetable)
  }

  // A valid timetable stays as it is, whatever the seed or budget.
  claim if earlier is some(from) and rules.is_valid(school, from.timetable()) {
    result is :solved(timetable) and timetable == from.timetable()
  }

  // Each step of either search is paid for, from the budget that was given.
  claim Repair.place_one.calls.size + Exhaustive.step.calls.size <= budget.steps - old budget.steps
  claim budget.max_steps == old budget.max_steps

  if earlier?.timetable() is some(timetable) and faults.find(school, timetable).is_empty() {
    return :solved(timetable)
  }

  puzzle = Puzzle(school)
  verdict = search(school, puzzle, earlier, edit budget, seed)
  :solved(found) = verdict else return verdict
  from = earlier else return solved(school, found)

  var rng = random.stream(seed, 2)
  var timetable =
    revision.improve(school, puzzle, from, found, edit budget, edit rng) else return :open([])
  needless.take_back(school, from, edit timetable)
  solved(school, timetable)
}

// Stops at the first timetable, which it leaves for `solve` to check.
fn search(
  school: School,
  puzzle: Puzzle,
  earlier: Earlier?,
  edit budget: Budget,
  seed: u64,
) -> Verdict {
  claim if result is :impossible(cause, _) {
    rules.is_impossible(school) and is_true(school, cause)
  }

  claim if result is :open(_) { budget.is_spent }
  claim Repair.place_one.calls.size + Exhaustive.step.calls.size <= budget.steps - old budget.steps
  claim budget.max_steps == old budget.max_steps

  var refutation = Refutation(school)
  if blame.find_cause(school, puzzle, edit budget) is some(cause) {
    return impossible(edit refutation, Argument.from_cause(puzzle, cause))
  }

  // A search can get stuck on its early choices, so each round starts afresh and runs for longer.
  var rng = random.new(seed), round = 0, steps = first_steps_per_meeting * puzzle.meetings.size
  var revising_rng = random.stream(seed, 1)
  var hardest = List<Size>()
  tries_listed_first = is_listed_pairing_worth_a_try(puzzle)
  while not budget.is_spent {
    invariant Repair.place_one.calls.size + Exhaustive.step.calls.size
      <= budget.steps - old budget.steps

    if earlier is some(from)
        and revision.attempt(school, puzzle, from, round, steps, edit budget, edit revising_rng)
          is some(timetable) {
      return :solved(timetable)
    }

    (style, round_seed) = (style_of(round), rng.next())
    if tries_listed_first {
      var listed = Repair(school, puzzle, Style { ..style, may_swap: false }, round_seed)
      if listed.run(puzzle, steps, edit budget) is some(timetable) { return :solved(timetable) }
    }

    var repair = Repair(school, puzzle, style, round_seed)
    if repair.run(puzzle, steps, edit budget) is some(timetable) { return :solved(timetable) }

    // An attempt that the budget cut short may not have reached the hard part.
    if round == 0 or not budget.is_spent { hardest = repair.hardest_meetings() }
    suspects = hardest.first_items(max_suspects)
    if blame.find_cause_near(school, puzzle, suspects, edit budget) is some(cause) {
      return impossible(edit refutation, Argument.from_cause(puzzle, cause))
    }

    var exhaustive = Exhaustive(puzzle, repair.tries)
    repair_steps = if tries_listed_first { 2 * steps } else { steps }
    for _ in 0..repair_steps / repair_steps_per_exhaustive_step {
      invariant Repair.place_one.calls.size + Exhaustive.step.calls.size
        <= budget.steps - old budget.steps

      if not budget.spend() { break }
      match exhaustive.step(puzzle) {
        :searching => {}
        :dead_end(step) => accept(edit refutation, step)
        :solved(timetable) => return :solved(timetable)
        :refuted(step, lessons, pinned) => {
          argument = Argument { cause: :exhausted(lessons), last_step: step, pinned }
          return impossible(edit refutation, argument)
        }
      }
    }

    steps += steps / 8
    round += 1
  }

  :open(hardest.map(id => puzzle.meetings[id].leader))
}

// A tight school's lessons may have been listed in an order that works, which swaps would only
// undo. So that gets attempts of its own, if there's anything to swap and each meeting fits in the
// rooms.
fn is_listed_pairing_worth_a_try(puzzle: Puzzle) -> Bool {
  puzzle.swaps_for.any(swaps => not swaps.is_empty()) and puzzle.meetings.all(meeting => {
    demands = meeting.lessons.map(lesson => Demand { need: 1, options: puzzle.rooms_for[lesson] })
    shortage.find(demands, List.filled(puzzle.room_count, 1)) is none
  })
}

// The first rounds try to spread each course over the days. The spec doesn't ask for that, so the
// later ones give it up.
fn style_of(round: Size) -> Style {
  if same_day_costs.get(round) is some(cost) {
    return Style { is_insistent: true, same_day_cost: cost }
  }

  Style { is_insistent: round % 2 == 1, same_day_cost: 0 }
}

fn solved(school: School, timetable: Timetable) -> Verdict {
  if not faults.find(school, timetable).is_empty() { panic("a search made an invalid timetable") }
  :solved(timetable)
}

fn accept(edit refutation: Refutation, step: Step) {
  if not refutation.accept(step) { panic("an argument has a step that doesn't follow") }
}

fn impossible(edit refutation: Refutation, argument: Argument) -> Verdict {
  accept(edit refutation, argument.last_step)
  if not refutation.is_complete() { panic("an argument is incomplete") }
  if not argument.cause.is_confirmed(refutation) { panic("an argument has the wrong cause") }
  :impossible(argument.cause, Set.of(argument.pinned).keys().sorted())
}
