// Runs the searches, and checks what they find.
import ./budget { Budget }
import ./faults
import ./puzzle { Puzzle }
import ./repair { Repair }
import ./rules
import ./school { School, Timetable }

pub type Verdict =
  | solved(Timetable)
  | open(hardest: List<Size>)  // the lessons that were the hardest to place

// The same school and seed always take the same steps. The budget only decides when they stop.
pub fn solve(school: School, edit budget: Budget, seed: u64) -> Verdict {
  claim if result is :solved(timetable) { rules.is_valid(school, timetable) }
  claim if result is :open(_) { budget.is_spent }

  puzzle = Puzzle(school)
  var repair = Repair(school, puzzle, seed)
  while budget.spend() {
    if repair.step(puzzle) is some(timetable) { return solved(school, timetable) }
  }

  :open(repair.hardest_lessons(puzzle))
}

fn solved(school: School, timetable: Timetable) -> Verdict {
  if not faults.find(school, timetable).is_empty() { panic("a search made an invalid timetable") }
  :solved(timetable)
}
