// Looks for a timetable that's close to an earlier one.
import bitset { BitSet }
import random { Rng }
import ./budget { Budget }
import ./earlier { Earlier }
import ./puzzle { Puzzle, ids_below }
import ./renaming
import ./repair { Repair, Style }
import ./round { Round }
import ./school { Placement, School, Timetable }
import ./target { Misses, Target }

// These were chosen by trying generated schools. The more that a move costs, the closer a search
// stays, and the longer it takes to find its way.
const styles: [Style; 4] = [
  Style { is_insistent: true, same_day_cost: 4, move_cost: 32, eviction_cost: 16 },
  Style { is_insistent: true, same_day_cost: 0, move_cost: 8, eviction_cost: 32 },
  Style { is_insistent: true, same_day_cost: 0, move_cost: 4, eviction_cost: 32 },
  Style { is_insistent: false, same_day_cost: 0, move_cost: 1, eviction_cost: 4 },
]

const max_fresh_starts = 8
const fresh_steps_per_meeting = 30
const max_reopened = 4
const retry_steps: [Size; 4] = [20, 20, 50, 200]
const retries_per_change = 100  // it stops after this many in a row have gained nothing

// Fresh starts stop after about this many steps, and so do retries. That's a second or so for each.
const max_improving_steps = 120_000

// Repairs the earlier timetable for one round. The first round tries every style, since a
// search from nothing comes next. Later ones try one each, so as not to hold up a refutation.
pub fn attempt(
  school: School,
  puzzle: Puzzle,
  earlier: Earlier,
  round: Round,
  edit budget: Budget,
  edit rng: Rng,
) -> Timetable? {
  claim Repair.place_one.calls.size <= budget.steps - old budget.steps

  for at, style in styles {
    if budget.is_spent or (round.number > 0 and at != round.number % styles.size) { continue }
    var repair = fresh_start(school, puzzle, earlier, style, rng.next(), edit budget)
    if repair.run(puzzle, round.steps, edit budget) is some(timetable) { return timetable }
  }

  none
}

// Starts from the earlier timetable, with a guess at each period that's gone. The guess is only
// somewhere to begin. It isn't a target, since those lessons count as moved wherever they go.
fn fresh_start(
  school: School,
  puzzle: Puzzle,
  earlier: Earlier,
  style: Style,
  seed: u64,
  edit budget: Budget,
) -> Repair {
  claim budget.steps >= old budget.steps

  layout = renaming.likely_layout(school, puzzle, earlier)
  targets = target.from_earlier(earlier)
  Repair.for_revision(school, puzzle, style, seed, layout, targets, edit budget)
}

// Returns a timetable that changes no more than this one does. It's none if the budget ends first,
// since the best so far would depend on the machine's speed.
pub fn improve(
  school: School,
  puzzle: Puzzle,
  earlier: Earlier,
  timetable: [Placement?],
  edit budget: Budget,
  edit rng: Rng,
) -> Timetable? {
  claim Repair.place_one.calls.size <= budget.steps - old budget.steps
  claim if result is none { budget.is_spent }

  // Any search may have found the timetable, so it has to be laid out in one that can revise it.
  (layout, targets) = (target.from_timetable(timetable), target.from_earlier(earlier))
  var best =
    Repair.for_revision(school, puzzle, styles[0], rng.next(), layout, targets, edit budget)
  if budget.is_spent { return none }

  // An early choice, such as where a block goes, can cost more than retries could win back.
  (ideal, first_step) = (fewest_misses(puzzle, targets), budget.steps)
  for at in 0..max_fresh_starts {
    if best.rooms.misses == ideal or budget.steps - first_step >= max_improving_steps { break }
    style = styles[at % styles.size]
    var fresh = fresh_start(school, puzzle, earlier, style, rng.next(), edit budget)
    found = fresh.run(
      puzzle,
      min(fresh_steps_per_meeting * puzzle.meetings.size, max_improving_steps / 4),
      edit budget,
    )
    if budget.is_spent { return none }
    if found is not none and fresh.rooms.misses < best.rooms.misses { best = fresh }
  }

  retry_changes(puzzle, best, ideal, edit budget, edit rng)
}

// Keeps placing a few of a finished search's changed meetings again, for as long as that may pay.
fn retry_changes(
  puzzle: Puzzle,
  take current: Repair,
  ideal: Misses,
  edit budget: Budget,
  edit rng: Rng,
) -> Timetable? {
  claim Repair.place_one.calls.size <= budget.steps - old budget.steps
  claim if result is none { budget.is_spent }

  first_step = budget.steps
  var best = current.rooms.timetable(), changed = changed_meetings(puzzle, current), failures = 0
  while current.rooms.misses > ideal
      and failures < retries_per_change * changed.size
      and budget.steps - first_step < max_improving_steps {
    var retry = copy current
    meetings = some_related(puzzle, current, changed, edit rng)
    retry.reopen(puzzle, meetings, retry_style(edit rng), rng.next())
    found = retry.run(puzzle, retry_steps[rng.below(retry_steps.size)], edit budget)
    if budget.is_spent { return none }

    // It goes on from one that's just as good, which may open the way to a better one.
    failures += 1
    if found is some(timetable) and retry.rooms.misses <= current.rooms.misses {
      if retry.rooms.misses < current.rooms.misses { (best, failures) = (timetable, 0) }
      current = retry
      changed = changed_meetings(puzzle, current)
    }
  }

  best
}

fn retry_style(edit rng: Rng) -> Style {
  style = Style { ..styles[rng.below(styles.size)], is_insistent: true, same_day_cost: 0 }
  if rng.chance(0.5) { style } else { Style { ..style, eviction_cost: 0 } }
}

// No timetable misses less than this.
fn fewest_misses(puzzle: Puzzle, targets: [Target]) -> Misses {
  var fewest = Misses {}
  for lesson, Target { start: wanted, room } in targets {
    starts = puzzle.starts.lesson_keeping_pin[lesson]
    if wanted is some(start) {
      if not starts.has(start) {
        fewest.periods += 1
      } else if not could_have(puzzle, lesson, start, room) {
        fewest.rooms += 1
      }
    } else if room is not none
        and not starts.any(start => could_have(puzzle, lesson, start, room)) {
      fewest.stray_rooms += 1
    }
  }

  fewest
}

fn could_have(puzzle: Puzzle, lesson: Size, start: Size, wanted: Size?) -> Bool {
  wanted is some(room) and puzzle.rooms_at(lesson, start).has(room)
}

fn changed_meetings(puzzle: Puzzle, repair: Repair) -> List<Size> {
  ids_below(puzzle.meetings.size)
    .filter(id => puzzle.meetings[id].lessons.any(place => not repair.rooms.is_on_target(place)))
}

// Picks one of the meetings, then one of them that competes with it for people or rooms, and so on.
fn some_related(puzzle: Puzzle, repair: Repair, meetings: [Size], edit rng: Rng) -> List<Size> {
  var latest = meetings[rng.below(meetings.size)]
  var picked: List<Size> = [latest]
  for _ in 0..rng.below(max_reopened) {
    rivals = BitSet.of(puzzle.meetings[latest].rivals)
    latest = rng.choice(meetings.filter(id => rivals.has(id) or repair.overlap(puzzle, id, latest)))
      else break
    picked.push_unique(latest)
  }

  picked
}
