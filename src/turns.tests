import ./test_helpers/fixtures { school_of, three_sciences }

// Lessons 0 to 2 are the block's singles that need the lab (0), and 3 to 5 are its other singles.
// Lessons 6 to 8 are its doubles, and lesson 9 isn't in it. Those need the lab too.
fn are_too_few_turns(lessons: [Size], rooms: [Size]) -> Bool {
  facts = Facts(school_of("""
    {three_sciences}
    lessons Bio, Chem, Physics; doubles 1; needs lab
    course Geology; teacher Darwin; students Ada
    lessons Geology; singles 1; needs lab
    """))

  check_too_few_turns(facts, Turns { lessons, rooms })
}

test are_too_few_turns {
  [0, 1, 2], [0]    => true
  [6, 7], [0]       => true
  [0, 1], [0]       => false
  [0, 1, 2], [0, 1] => false
  [0, 1, 2], [1]    => false
  [0, 1, 1], [0]    => false
  [0, 1, 3], [0]    => false
  [0, 1, 6], [0]    => false
  [0, 1, 9], [0]    => false
  [], []            => false
}
