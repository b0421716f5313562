// The claims say that these answers are never wrongly true. The tests show that they're ever true.
import ./test_helpers/fixtures { school_of, small_school, three_sciences }

// Its lessons are Physics, a double, and then Polish and French, which are a block. Hugo teaches
// French, and also lesson 3, which has a class of its own.
fn small_facts() -> Facts {
  Facts(school_of("""
    {small_school}
    class 7B; students Cy
    course Latin; teacher Hugo; students 7B
    lessons Latin; singles 1
    """))
}

test "a start is barred by a break, or by the absence of any teacher in the block" {
  facts = small_facts()
  expect [0, 1, 2, 3].map(start => facts.bars(Choice { lesson: 0, start }))
    == [false, true, true, true]
  expect [0, 1, 2, 3].map(start => facts.bars(Choice { lesson: 2, start }))
    == [false, false, false, true]
}

test "a room is barred if it doesn't suit" {
  expect small_facts().bars(Choice { lesson: 0, start: 0, room: 1 })
  expect not small_facts().bars(Choice { lesson: 0, start: 0, room: 0 })
}

test "lessons are kept apart by the people of the lessons that they run with" {
  facts = small_facts()
  expect facts.keeps_apart(1, 3) and not facts.keeps_apart(0, 3) and not facts.keeps_apart(1, 2)
}

test "choices conflict over a lesson's start, a person or a room" {
  facts = small_facts()
  physics = Choice { lesson: 0, start: 0, room: 0 }
  expect facts.are_in_conflict(Choice { lesson: 1, start: 0 }, Choice { lesson: 1, start: 1 })
  expect facts.are_in_conflict(physics, Choice { lesson: 1, start: 1 })
  expect facts.are_in_conflict(physics, Choice { lesson: 3, start: 1, room: 0 })
  expect not facts.are_in_conflict(physics, Choice { lesson: 3, start: 1, room: 1 })
  expect not facts.are_in_conflict(physics, Choice { lesson: 1, start: 2, room: 0 })
}

// In three_sciences, Bio has lessons 0 and 3, and Chem has 1 and 4.
test "any two electives' lessons may run together, or apart" {
  facts = Facts(school_of(three_sciences))
  chem = Choice { lesson: each(1, 4), start: each(0, 1) }
  expect not facts.are_in_conflict(Choice { lesson: 0, start: 0 }, chem)
  expect facts.keeps_apart(0, 3) and not facts.keeps_apart(0, chem.lesson)
}
