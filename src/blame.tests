import random
import ./argument { Argument }
import ./refutation { Refutation }
import ./test_helpers/borderline {
  Borderline, draw_labs_apart, draw_pinned_singles, draw_singles_apart, draw_turns_in_labs_apart,
}
import ./test_helpers/fixtures { school_of, small_school, three_sciences }
import ./turns { Turns }

// Returns the cause, having checked the argument for it.
fn cause_of(text: Str) -> Cause? {
  school = school_of(text)
  var budget = Budget(1h, none), refutation = Refutation(school)
  puzzle = Puzzle(school)
  argument = Argument.from_cause(puzzle, try find_cause(school, puzzle, edit budget))
  expect refutation.accept(argument.last_step)
  expect refutation.is_complete() and argument.cause.is_confirmed(refutation)
  argument.cause
}

fn cause_with(old_text: Str, new_text: Str) -> Cause? {
  cause_of(small_school.replace(old_text, new_text))
}

test "a school that has a timetable has no argument against it" {
  expect cause_of(small_school) is none
}

test "a meeting that couldn't be held in an empty week" {
  expect cause_with("needs lab", "needs kiln") == :no_room(0)
  expect cause_with("teacher Hugo\n", "teacher Hugo; away Mon\n") == :no_time([1, 2])
  expect cause_with("students Ben", "students 7A") == :double_booked(1, 2)
  expect cause_with("Polish; singles 1", "Polish; singles 1; seats 3")
    == :too_few_turns(Turns { lessons: [1, 2], rooms: [1] })
}

test "a block's lessons are counted against all of its meetings" {
  expect cause_of(three_sciences) == :too_few_turns(Turns { lessons: [0, 1, 2], rooms: [0] })
  expect cause_of("{three_sciences}\nlessons Bio, Chem, Physics; singles 1") is none
}

test "people with too much to attend" {
  expect cause_with("away Tue", "away Tue, Mon 3") is some(:people_overloaded(people, crowd))
    and people == [0, 2, 3]
    and crowd.periods == [0, 1]
}

test "rooms that are only overloaded when they're taken together" {
  var text = """
    day Mon; periods 1
    room A; seats 1; has x
    room B; seats 1; has x, y
    room C; seats 1; has y
    room D, E; seats 1
    """

  for at, need in ["x", "x", "y", "y", ""] {
    text.add(
      "\nteacher T{at}\nclass C{at}; students S{at}\ncourse K{at}; teacher T{at}; students C{at}"
    )
    text.add("\nlessons K{at}; singles 1{if need == "" { "" } else { "; needs {need}" }}")
  }

  expect cause_of(text) is some(:rooms_overloaded(crowd)) and crowd.rooms == [0, 1, 2]
}

fn expect_exact_count(school: Borderline) -> ignorable Cause {
  expect cause_of(school.possible) is none
  cause_of(school.impossible) else panic("no count shows that it's impossible")
}

test "a count shows when singles leave one place too few for doubles" (seed: u64) {
  set_time_limit(120s)
  var rng = random.new(seed)
  expect_exact_count(draw_pinned_singles(edit rng))
  expect_exact_count(draw_singles_apart(edit rng))
}

test "a count shows when a block has one period too few with its rooms in together" (seed: u64) {
  set_time_limit(120s)
  var rng = random.new(seed)
  expect expect_exact_count(draw_labs_apart(edit rng)) is not :people_overloaded(_, _)
}

test "a count shows when too few rooms are in together for electives to take turns" (seed: u64) {
  set_time_limit(120s)
  var rng = random.new(seed)
  expect_exact_count(draw_turns_in_labs_apart(edit rng))
}
