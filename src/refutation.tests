import ./test_helpers/fixtures { school_of, small_school, three_sciences }

// Three lessons of one class, and two periods.
const too_full = """
  day Mon; periods 1, 2
  room Hall; seats 1
  teacher Hugo
  class 7A; students Ada
  course French; teacher Hugo; students 7A
  lessons French; singles 3
  """

fn at(lesson: Size, start: Size) -> Choice { Choice { lesson, start } }

test "an argument by cases is only complete once every case is done" {
  var refutation = Refutation(school_of(too_full))
  for start in 0..2 {
    expect not refutation.accept(Step { reason: :nowhere(0) })
    both = [at(0, start), at(1, 1 - start)]
    expect refutation.accept(Step { choices: both, reason: :nowhere(2), keep: start })
    expect refutation.accept(Step { choices: [at(0, start)], reason: :nowhere(1), keep: start })
    expect not refutation.is_complete()
  }

  expect not refutation.accept(Step { reason: :nowhere(0), keep: 1 })
  expect refutation.accept(Step { reason: :nowhere(0) }) and refutation.is_complete()
}

test "a crowd only counts if its lessons can't go elsewhere" {
  var refutation = Refutation(school_of(too_full))
  shares = [0, 1, 2].map(lesson => Share { lesson, periods: 1 })
  expect not refutation.accept(Step {
    reason: :crowded(Crowd { shares, periods: [0], rooms: none }),
  })

  expect refutation.accept(Step {
    reason: :crowded(Crowd { shares, periods: [0, 1], rooms: none }),
  })

  expect refutation.is_complete()
}

test "two electives are only double-booked if they run together and share a person" {
  var refutation = Refutation(school_of(small_school))
  expect not refutation.accept(Step { reason: :double_booked(each(0..3), each(0..3)) })

  refutation = Refutation(school_of(small_school.replace("students Ben", "students 7A")))
  expect refutation.accept(Step { reason: :double_booked(1, 2) }) and refutation.is_complete()
}

test "a step can't rely on a lesson outside its scope" {
  shares = [0, 1, 2].map(lesson => Share { lesson, periods: 1 })
  step = each(
    Step { reason: :crowded(Crowd { shares, periods: [0, 1], rooms: none }) },
    Step { choices: [at(0, 0), at(1, 1)], reason: :nowhere(2) },
  )

  var refutation = Refutation(school_of(too_full))
  expect not refutation.accept(Step { ..step, scope: BitSet.of([0, 1]) })
  expect refutation.accept(Step { ..step, scope: BitSet.of([0, 1, 2]) })
}

test "an argument rests on every lesson that any of its cases needed" {
  var refutation = Refutation(school_of(too_full))
  scope = BitSet.of([0, 1, 2])
  for start in 0..2 {
    both = [at(0, start), at(1, 1 - start)]
    expect refutation.accept(Step { choices: both, scope, reason: :nowhere(2), keep: start })
    expect refutation.accept(Step {
      choices: [at(0, start)],
      scope,
      reason: :nowhere(1),
      keep: start,
    })

    expect not refutation.rests_on([0, 1, 2])
  }

  expect not refutation.accept(Step { scope: BitSet.of([0, 1]), reason: :nowhere(0) })
  expect refutation.accept(Step { scope, reason: :nowhere(0) })
  expect refutation.rests_on([0, 1, 2]) and not refutation.rests_on([0, 1])
}

fn twin_at(lesson: Size, start: Size) -> Choice { Choice { lesson, start, or_twin: true } }

// In three_sciences, Bio (0), Chem (1) and Physics (2) need the lab, and lessons 3 to 5 don't.
fn is_jammed(text: Str, choices: [Choice]) -> Bool {
  var refutation = Refutation(school_of(text))
  jam = Jam { choices: [at(0, 0), twin_at(1, 0)], period: 0, rooms: [0] }
  refutation.accept(Step { choices, reason: :jammed(jam) })
}

test "a lesson only has to join its block if its elective has no other kind left" {
  expect is_jammed(three_sciences, [at(0, 0), twin_at(1, 0)])
  expect not is_jammed(three_sciences, [at(0, 0)])
  expect is_jammed(three_sciences, [at(0, 0), twin_at(4, 1)])
  expect not is_jammed(three_sciences, [twin_at(1, 0), twin_at(3, 1)])

  // Now Chem has two lessons that don't need the lab.
  longer = "{three_sciences}\nlessons Bio, Chem, Physics; singles 1"
  expect not is_jammed(longer, [at(0, 0), twin_at(4, 1)])
  expect is_jammed(longer, [at(0, 0), twin_at(4, 1), twin_at(4, 2)])
}

test "an elective only has no partner for its block once each kind of its lessons is ruled out" {
  var refutation = Refutation(school_of(three_sciences))
  choices = [at(0, 0), twin_at(4, 1)]
  no_partner = Step { choices, reason: :no_partner(twin_at(1, 0)) }
  expect not refutation.accept(no_partner)

  jam = Jam { choices: [at(0, 0), twin_at(1, 0)], period: 0, rooms: [0] }
  expect refutation.accept(Step { choices: jam.choices, reason: :jammed(jam) })
  expect not refutation.accept(Step { ..no_partner, choices: [at(0, 0)] })
  expect refutation.accept(no_partner)
}
