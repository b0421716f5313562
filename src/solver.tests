// Compares the solver with the slow model, on drawn schools.
import ./explanation
import ./test_helpers/drawn {
  DrawnSchool, Rooms, draw, draw_pinned, draw_short_of_rooms, draw_taking_turns,
  draw_with_rooms_away,
}
import ./test_helpers/model { Model }
import ./timetable_file

fn kind_of(cause: Cause) -> Text { "{cause}".cut('(').0 }

fn expect_right_verdict(drawn: DrawnSchool, verdict: Verdict) {
  (school, model) = (drawn.parsed(), Model(drawn))
  expect school.lessons.map(lesson => lesson.label()) == model.lessons.map(lesson => lesson.label)
  match verdict {
    :solved(timetable) =>
      expect model.allows(model.slots_in(timetable_file.format(school, timetable)))
    :impossible(cause, pinned) => {
      why = explanation.of_impossible(school, cause, pinned)
      expect why.starts_with("Impossible: no timetable exists.")

      // It's impossible even without the pins that aren't named.
      about_pins = why.lines().filter(line => line.contains("pinned")).join("")
      named = Model { ..model, pins: model.pins.filter(pin => about_pins.contains(pin.lesson)) }
      expect not named.has_timetable()
      if cause is :exhausted(lessons) {
        expect not named.can_place(lessons)
      } else if drawn.rooms.any(line => not line.away.is_empty()) {
        // And even if the rooms that aren't said to be away never were.
        about_away = why.lines().filter(line => line.contains("away")).join("")
        var freed = copy named
        for room in model.rooms {
          if not about_away.contains(room.name) { freed.away[room.name] = [] }
        }

        expect not freed.has_timetable()
      }
    }
    :open(_) => panic("a small school wasn't settled")
  }
}

test "a small school is settled, and as the model says" (seed: u64) {
  var rng = random.new(seed)
  drawn = draw(edit rng, :tight)
  expect_right_verdict(drawn, drawn.verdict(seed))
}

// Says which of the less common parts of the format the school uses.
fn parts_used(drawn: DrawnSchool) -> List<(Text, Bool)> {
  model = Model(drawn)
  [
    ("a block with two singles", model.lessons.count(lesson => lesson.meeting == "B0 1 1") > 1),
    ("a block with a double", model.lessons.count(lesson => lesson.meeting == "B0 2 0") > 1),
    ("three electives", drawn.blocks.any(block => block.electives.size > 2)),
    ("two blocks", drawn.blocks.size > 1),
    ("several lessons lines", drawn.lessons.count(line => line.courses.has("C0")) > 1),
    ("several courses on a line", drawn.courses.any(line => line.names.size > 1)),
    ("a whole class", drawn.courses.any(line => line.students.has("Year 7"))),
    ("two teachers", model.lessons.any(lesson => lesson.teachers.size > 1)),
    ("a whole day away", model.lessons.any(lesson => model.away[lesson.teachers[0]].has("D0"))),
    ("two needs", model.lessons.any(lesson => lesson.needs.size > 1)),
  ]
}

test "the drawn schools use the whole format, have timetables, and are impossible in many ways" {
  set_time_limit(120s)
  var rng = random.new(1), kinds = Map<Text, Int>(), uses = Map<(Text, Bool), Int>()
  for _ in 0..5000 {
    drawn = draw(edit rng, :tight)
    verdict = drawn.verdict(1)
    expect_right_verdict(drawn, verdict)
    kinds.increment(match verdict {
      :impossible(cause, _) => kind_of(cause)
      else => "solved"
    })

    for (part, is_used) in parts_used(drawn) {
      uses.get_or_insert((part, verdict is :solved(_)), 0) += Int(is_used)
    }
  }

  // Each part is in some schools that have a timetable, and in some that don't.
  expect uses.filter((_, count) => count == 0).is_empty()
  expect kinds.keys().sorted() == [
    "double_booked", "exhausted", "no_room", "no_time", "people_overloaded", "rivals_overloaded",
    "rooms_overloaded", "solved", "too_few_turns",
  ]
}

test "a school is only called impossible if no pairing of its blocks' lessons has a timetable" {
  set_time_limit(120s)
  var rng = random.new(3), paired_again = 0
  for _ in 0..3000 {
    for drawn in [draw(edit rng, :tight), draw_short_of_rooms(edit rng)] {
      verdict = drawn.verdict(1)
      expect_right_verdict(drawn, verdict)
      paired_again += Int(verdict is :solved(_) and not Model(drawn).works_as_listed())
    }
  }

  expect paired_again > 50
}

test "electives that take turns are settled as the model says, by either search" {
  set_time_limit(120s)
  var rng = random.new(6), outcomes = Map<Text, Int>()
  for _ in 0..300 {
    drawn = draw_taking_turns(edit rng)
    verdict = drawn.verdict(1)
    expect_right_verdict(drawn, verdict)
    expect_exhaustive_is_right(drawn, edit rng)
    outcomes.increment(match verdict {
      :impossible(cause, _) => kind_of(cause)
      else => if Model(drawn).works_as_listed() { "solved" } else { "paired again" }
    })
  }

  expect ["too_few_turns", "exhausted", "paired again"].all(kind => outcomes.has(kind))
}

// The other searches usually get there first, so this one is also tried by itself.
fn expect_exhaustive_is_right(drawn: DrawnSchool, edit rng: random.Rng) {
  school = drawn.parsed()
  puzzle = Puzzle(school)

  // It leaves a clash within one meeting to `blame.find_cause`, which always runs first.
  var budget = Budget(1h, none)
  if blame.find_cause(school, puzzle, edit budget) is some(:double_booked(_, _)) { return }

  var refutation = Refutation(school)
  weights = puzzle.meetings.map(_ => Int(rng.below(5)))
  verdict = exhaust(puzzle, weights, Size.largest(), edit refutation, edit budget)
  expect_right_verdict(drawn, verdict else panic("a small school wasn't settled"))
}

test "the exhaustive search alone agrees with the model" (seed: u64) {
  var rng = random.new(seed)
  expect_exhaustive_is_right(draw(edit rng, :tight), edit rng)
}

test "the exhaustive search alone tries every pairing" {
  set_time_limit(120s)
  var rng = random.new(5)
  for _ in 0..2000 {
    expect_exhaustive_is_right(draw_short_of_rooms(edit rng), edit rng)
  }
}

test "a school with pins is settled as the model says, by either search" {
  set_time_limit(120s)
  var rng = random.new(each(7, 8)), solved_count = 0, pinned_out_count = 0
  for _ in 0..1500 {
    drawn = draw_pinned(edit rng)
    verdict = drawn.verdict(1)
    expect_right_verdict(drawn, verdict)
    expect_exhaustive_is_right(drawn, edit rng)
    if verdict is :solved(_) {
      solved_count += 1
    } else {
      pinned_out_count += Int(Model { ..Model(drawn), pins: [] }.has_timetable())
    }
  }

  expect solved_count > 100 and pinned_out_count > 100
}

test "a school whose rooms are away is settled as the model says, by either search" {
  set_time_limit(120s)
  var rng = random.new(each(13, 14)), solved_count = 0, shut_out_count = 0
  for _ in 0..1500 {
    drawn = draw_with_rooms_away(edit rng)
    verdict = drawn.verdict(1)
    expect_right_verdict(drawn, verdict)
    expect_exhaustive_is_right(drawn, edit rng)
    if verdict is :solved(_) {
      solved_count += 1
    } else {
      rooms = drawn.rooms.map(line => Rooms { ..line, away: [] })
      shut_out_count += Int(Model(DrawnSchool { ..drawn, rooms }).has_timetable())
    }
  }

  expect solved_count > 100 and shut_out_count > 100
}

test "a smaller budget gives the same verdict or leaves it open" (seed: u64, steps: u8) {
  var rng = random.new(seed), budget = Budget(1h, steps)
  drawn = draw(edit rng, :tight)
  verdict = solve(drawn.parsed(), edit budget, seed)
  expect budget.steps <= steps
  if verdict is :open(_) {
    expect budget.steps == steps
  } else {
    expect verdict == drawn.verdict(seed)
  }
}
