// Looks for a timetable that's close to an earlier one.
import random { Rng }
import ./budget { Budget }
import ./earlier { Earlier }
import ./puzzle { Puzzle }
import ./repair { Repair, Style }
import ./school { School, Timetable }

// The more that a move costs, the closer a search stays, and the longer it takes to find its way.
const styles: [Style; 3] = [
  Style { is_insistent: true, same_day_cost: 8, move_cost: 32 },
  Style { is_insistent: true, same_day_cost: 2, move_cost: 8 },
  Style { is_insistent: false, same_day_cost: 0, move_cost: 1 },
]

// Repairs the earlier timetable in each style in turn, for this many steps, until one succeeds.
pub fn attempt(
  school: School,
  puzzle: Puzzle,
  earlier: Earlier,
  steps: Size,
  edit budget: Budget,
  edit rng: Rng,
) -> Timetable? {
  claim Repair.place_one.calls.size <= budget.steps - old budget.steps

  for style in styles {
    var repair = Repair(school, puzzle, style, rng.next())
    repair.start_from(puzzle, earlier.homes(), edit budget)
    if repair.run(puzzle, steps, edit budget) is some(timetable) { return timetable }
  }

  none
}
