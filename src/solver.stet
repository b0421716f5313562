// Runs the searches, and checks what they find.
import random
import ./budget { Budget }
import ./counting { Argument, Cause }
import ./faults
import ./puzzle { Puzzle }
import ./refutation { Refutation }
import ./repair { Repair, Style }
import ./rules
import ./school { School, Timetable }

const first_steps_per_meeting = 30
const max_suspects = 20
const same_day_costs: [u8; 4] = [16, 8, 4, 2]

pub type Verdict =
  | solved(Timetable)
  | impossible(Cause)
  | open(hardest: List<Size>)  // the lessons that were the hardest to place

// The same school and seed always take the same steps. The budget only decides when they stop.
pub fn solve(school: School, edit budget: Budget, seed: u64) -> Verdict {
  claim if result is :solved(timetable) { rules.is_valid(school, timetable) }
  claim if result is :impossible(_) { rules.is_impossible(school) }
  claim if result is :open(_) { budget.is_spent }

  puzzle = Puzzle(school)
  if counting.find_argument(school, puzzle, edit budget) is some(argument) {
    return impossible(school, argument)
  }

  var rng = random.new(seed), hardest = List<Size>()

  // An attempt can get stuck on its early choices, so the search starts afresh, each time for
  // longer.
  var steps = first_steps_per_meeting * puzzle.meetings.size
  var attempt = 0
  loop {
    var repair = Repair(school, puzzle, style_of(attempt), rng.next())
    for _ in 0..steps {
      if not budget.spend() { return :open(hardest.map(id => puzzle.meetings[id].leader)) }
      if repair.step(puzzle) is some(timetable) { return solved(school, timetable) }
    }

    hardest = repair.hardest_meetings()
    if counting.find_argument_near(puzzle, hardest.first_items(max_suspects), edit budget)
        is some(argument) {
      return impossible(school, argument)
    }

    steps += steps / 8 + 1
    attempt += 1
  }
}

// The first attempts try to spread each course over the days. The spec doesn't ask for that, so the
// later ones give it up.
fn style_of(attempt: Size) -> Style {
  if same_day_costs.get(attempt) is some(cost) {
    return Style { is_insistent: true, same_day_cost: cost }
  }

  Style { is_insistent: attempt % 2 == 1, same_day_cost: 0 }
}

fn solved(school: School, timetable: Timetable) -> Verdict {
  if not faults.find(school, timetable).is_empty() { panic("a search made an invalid timetable") }
  :solved(timetable)
}

fn impossible(school: School, argument: Argument) -> Verdict {
  var refutation = Refutation(school)
  for step in argument.steps {
    if not refutation.accept(step) { panic("an argument has a step that doesn't follow") }
  }

  if not refutation.is_complete() { panic("an argument is incomplete") }
  :impossible(argument.cause)
}
