// Compares revisions of drawn schools with the slow model.
import random
import ./changes
import ./needless
import ./records { Source }
import ./solver
import ./test_helpers/drawn { DrawnSchool, Scale, draw, draw_small }
import ./test_helpers/model { Model, Slot }
import ./test_helpers/revision_model { OldWeek, draw_old_week }
import ./timetable_file

fn OldWeek.parsed(self, school: School) -> Earlier {
  earlier.parse(school, Source { name: "earlier", text: @text })
}

// Draws a school and an earlier timetable for it, which was made before its pins were, and
// before any room was away.
fn draw_revision(
  edit rng: Rng,
  scale: Scale,
  are_rooms_away: Bool = false,
) -> (DrawnSchool, OldWeek) {
  var drawn = if scale is :tight { draw_small(edit rng) } else { draw(edit rng, scale) }
  model = Model(drawn)
  slots = match drawn.verdict(rng.next()) {
    :solved(timetable) => model.slots_in(timetable_file.format(drawn.parsed(), timetable))
    else => model.ids().map(lesson => Slot { lesson, start: 0, room: 0 })
  }

  if are_rooms_away { drawn.draw_rooms_away(edit rng) }
  if rng.chance(0.5) { drawn.draw_pins(edit rng) }
  (drawn, draw_old_week(model, slots, edit rng))
}

// Returns the revised timetable, if the school has one.
fn expect_right_revision(drawn: DrawnSchool, week: OldWeek, seed: u64) -> List<Slot>? {
  (school, model) = (drawn.parsed(), Model(drawn))
  var budget = Budget(1h, 1_000_000)
  verdict = solver.solve(school, edit budget, seed, week.parsed(school))
  :solved(timetable) = verdict else {
    expect verdict is :impossible(_, _) and verdict == drawn.verdict(seed)
    return none
  }

  slots = model.slots_in(timetable_file.format(school, timetable))
  expect model.allows(slots) and not week.has_needless_change(model, slots)
  expect changes.report(school, week.parsed(school), timetable) == week.report(model, slots)
  slots
}

test "a revision has the same verdict, makes no needless change and lists those that it makes" {
  set_time_limit(120s)
  scale = each(Scale.all)
  var rng = random.new(10), solved_count = 0
  for _ in 0..400 {
    (drawn, week) = draw_revision(edit rng, scale)
    solved_count += Int(expect_right_revision(drawn, week, rng.next()) is not none)
  }

  expect solved_count > 80
}

// The search leaves few needless changes, so this starts from a timetable that was solved afresh.
test "taking back needless changes keeps a timetable valid, and leaves none" {
  set_time_limit(120s)
  var rng = random.new(11), needless_count = 0
  for at in 0..1000 {
    (drawn, week) = draw_revision(edit rng, Scale.all[at % 2])
    (school, model) = (drawn.parsed(), Model(drawn))
    :solved(fresh) = drawn.verdict(1) else continue
    var timetable = copy fresh
    needless.take_back(school, week.parsed(school), edit timetable)
    before = model.slots_in(timetable_file.format(school, fresh))
    after = model.slots_in(timetable_file.format(school, timetable))
    expect model.allows(after) and not week.has_needless_change(model, after)
    expect (after != before) == week.has_needless_change(model, before)
    needless_count += Int(after != before)
  }

  expect needless_count > 100
}

// The fewest changes are only an aim, and some of these files have nearly every line spoiled. So
// one revision in 100 may miss. Returns how many of the schools had a timetable.
fn expect_nearly_always_least(count: Int, draw_one: fn() -> (DrawnSchool, OldWeek)) -> Int {
  var solved_count = 0, misses = 0
  for _ in 0..count {
    (drawn, week) = draw_one()
    slots = expect_right_revision(drawn, week, 1) else {
      expect not Model(drawn).has_timetable()
      continue
    }

    solved_count += 1
    misses += Int(week.can_change_less(Model(drawn), slots))
  }

  expect misses <= solved_count / 100
  solved_count
}

test "a small school's revision nearly always changes as little as any could" {
  set_time_limit(120s)
  var rng = random.new(12)
  solved_count = expect_nearly_always_least(1500, () => draw_revision(edit rng, :tight))
  expect solved_count > 400
}

test "a revision takes lessons out of rooms that are away, and nearly always changes the least" {
  set_time_limit(120s)
  var rng = random.new(15)
  solved_count =
    expect_nearly_always_least(2000, () => draw_revision(edit rng, :tight, are_rooms_away: true))
  expect solved_count > 300
}

test "lessons whose period is gone nearly always keep as many rooms as any could" {
  set_time_limit(120s)
  var rng = random.new(17)
  solved_count = expect_nearly_always_least(1500, () => {
    var (drawn, week) = draw_revision(edit rng, :tight)
    week.lose_periods(Model(drawn), edit rng)
    (drawn, week)
  })

  expect solved_count > 400
}

test "a smaller budget gives the same revision or leaves it open" (seed: u64) {
  set_time_limit(120s)
  var rng = random.new(seed), ample = Budget(1h, 1_000_000)
  (drawn, week) = draw_revision(edit rng, :roomy)
  school = drawn.parsed()
  verdict = solver.solve(school, edit ample, seed, week.parsed(school))
  for steps in [ample.steps, rng.between(0, ample.steps)] {
    var budget = Budget(1h, steps)
    again = solver.solve(school, edit budget, seed, week.parsed(school))
    expect budget.steps == steps
    expect if steps == ample.steps { again == verdict } else { again is :open(_) }
  }
}
