// How long each search runs for, and in what style. A search can get stuck on its early choices, so
// each round starts afresh and runs for longer.
import ./budget { Budget }
import ./puzzle { Puzzle }
import ./repair { Repair, Style }
import ./school { School, Timetable }
import ./shortage { Demand }

// These were chosen by trying generated schools. They affect how soon a verdict comes, not which.
const first_steps_per_meeting = 30
const repair_steps_per_exhaustive_step = 50
const same_day_costs: [u8; 4] = [16, 8, 4, 2]

pub type Round {
  pub readonly number: Size,  // counted from 0
  pub readonly steps: Size,   // for each repair
  tries_listed_first: Bool,
}

pub type Outcome = solved(Timetable) | stuck(Repair)

pub fn Round.first(puzzle: Puzzle) -> Round {
  Round {
    number: 0,
    steps: first_steps_per_meeting * puzzle.meetings.size,
    tries_listed_first: is_listed_pairing_worth_a_try(puzzle),
  }
}

pub fn Round.next(self) -> Round {
  Round { ..self, number: @number + 1, steps: @steps + @steps / 8 }
}

// Builds a timetable from nothing, or returns the search that failed to.
pub fn Round.repair(
  self,
  school: School,
  puzzle: Puzzle,
  seed: u64,
  edit budget: Budget,
) -> Outcome {
  claim Repair.place_one.calls.size <= budget.steps - old budget.steps

  if @tries_listed_first {
    var listed = Repair(school, puzzle, Style { ..@style(), may_swap: false }, seed)
    if listed.run(puzzle, @steps, edit budget) is some(timetable) { return :solved(timetable) }
  }

  var repair = Repair(school, puzzle, @style(), seed)
  if repair.run(puzzle, @steps, edit budget) is some(timetable) { return :solved(timetable) }
  :stuck(repair)
}

pub fn Round.exhaustive_steps(self) -> Size {
  repair_steps = if @tries_listed_first { 2 * @steps } else { @steps }
  repair_steps / repair_steps_per_exhaustive_step
}

// The first rounds try to spread each course over the days. The spec doesn't ask for that, so the
// later ones give it up.
fn Round.style(self) -> Style {
  if same_day_costs.get(@number) is some(cost) {
    return Style { is_insistent: true, same_day_cost: cost }
  }

  Style { is_insistent: @number % 2 == 1, same_day_cost: 0 }
}

// A tight school's lessons may have been listed in an order that works, which swaps would only
// undo. So that gets attempts of its own, if there's anything to swap and each meeting fits in the
// rooms.
fn is_listed_pairing_worth_a_try(puzzle: Puzzle) -> Bool {
  puzzle.swaps_for.any(swaps => not swaps.is_empty()) and puzzle.meetings.all(meeting => {
    demands = meeting.lessons.map(lesson => Demand { need: 1, options: puzzle.rooms_for[lesson] })
    shortage.find(demands, List.filled(puzzle.room_count, 1)) is none
  })
}
