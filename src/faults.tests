import random { Rng }
import ./records { Source }
import ./school { Period, Person, Pin }
import ./test_helpers/drawn { DrawnSchool, Scale, draw }
import ./test_helpers/model { Model, Slot }
import ./timetable_file
import ./wording

// Monday has two periods, a break and a third, and Tuesday has one. Curie is away on Tuesday.
fn small_school() -> School {
  School {
    periods: [("Mon", "1", 0), ("Mon", "2", 0), ("Mon", "3", 1), ("Tue", "1", 1)].map(
      ((day, name, session)) => Period { day, name, session: Size(session) }
    ),
    rooms: [
      Room { name: "Lab", seats: 2, features: ["lab"] },
      Room { name: "Hall", seats: 9 },
      Room { name: "Office", seats: 1, features: ["lab"] },
    ],
    people: [
      Person { name: "Curie", role: :teacher, away: [3] },
      Person { name: "Hugo", role: :teacher },
      Person { name: "Ada", role: :student },
      Person { name: "Ben", role: :student },
    ],
    lessons: [
      Lesson { course: "Physics", number: 1, length: 2, people: [0, 2, 3], needs: ["lab"] },
      Lesson { course: "Polish", number: 1, length: 1, people: [0, 2], block: "B" },
      Lesson { course: "French", number: 1, length: 1, people: [1, 3], seats: 2, block: "B" },
    ],
    pins: List.filled(3, Pin {}),
  }
}

// Takes a start and a room for each lesson.
fn faults_of(places: [(Size, Size)]) -> List<Fault> {
  find(small_school(), places.map(((start, room)) => some(Placement { start, room })))
}

test "a valid timetable has no faults" { expect faults_of([(0, 0), (2, 0), (2, 1)]) == [] }

test "a lesson can't be left out" {
  expect find(small_school(), [Placement { start: 0, room: 0 }, none, none])
    == [:left_out(1), :left_out(2)]
}

test "a double can't span a break, a night or the end of the week" {
  expect faults_of([(1, 0), (0, 0), (0, 1)]) == [:broken(0, 1)]
  expect faults_of([(2, 0), (0, 0), (0, 1)]) == [:broken(0, 2), :away(0, 3, 0)]
  expect faults_of([(3, 0), (0, 0), (0, 1)]) == [:broken(0, 3), :away(0, 3, 0)]
}

test "a room has to have the features, and seat both the class and the number asked for" {
  expect faults_of([(0, 1), (2, 0), (2, 1)]) == [:lacks(0, 1, "lab")]
  expect faults_of([(0, 2), (2, 0), (2, 2)]) == [:too_small(0, 2), :too_small(2, 2)]
}

// Physics is a double in the lab, in periods 0 and 1.
fn faults_with_lab_away(away: [Size]) -> List<Fault> {
  var school = small_school()
  school.rooms[0].away = away
  find(school, [
    Placement { start: 0, room: 0 },
    Placement { start: 2, room: 2 },
    Placement { start: 2, room: 1 },
  ])
}

test faults_with_lab_away {
  [2, 3] => []
  [0]    => [:room_away(0, 0, 0)]
  [1]    => [:room_away(0, 1, 0)]
  [1, 0] => [:room_away(0, 0, 0)]
}

fn split_of(lesson: Size, start: Size, idle: Str) -> Fault {
  :block_split(Split { lessons: [lesson], idle: [idle], block: "B", length: 1, start })
}

test "a block can't be split" {
  expect faults_of([(0, 0), (2, 0), (3, 1)]) == [split_of(1, 2, "French"), split_of(2, 3, "Polish")]
}

test "an elective that's left out splits its block" {
  expect find(small_school(), [
    Placement { start: 0, room: 0 },
    none,
    Placement { start: 2, room: 1 },
  ]) == [:left_out(1), split_of(2, 2, "Polish")]
}

test "the second half of a double can clash" {
  expect faults_of([(0, 0), (1, 0), (1, 1)])
    == [:room_clash(0, 1, 1, 0), :people_clash(0, 1, 1), :people_clash(0, 2, 1)]
}

// The rest compares the check with the slow model, on drawn schools.

// Checks a file that lists the slots in their order, and returns whether it's valid.
fn expect_right_faults(school: School, model: Model, slots: [Slot]) -> ignorable Bool {
  text = slots.map(slot => model.line(slot)).join("\n")
  found = find(school, timetable_file.parse(school, Source { name: "edited", text }))
  expect found.is_empty() == model.allows(slots)

  // Broken pins come first, and split blocks last.
  sentences = found.map(fault => wording.describe_fault(school, fault))
  by_lesson = slots.sorted_by(slot => slot.lesson)
  others = sentences.filter(line => not line.contains("pinned") and not line.contains("block"))
  expect sentences
    == by_lesson.flat_map(slot => model.pin_faults(slot)) + others + model.splits(slots)
  expect others.filter(line => model.rooms.any(room => line.starts_with(room.name)))
    == by_lesson.filter_map(slot => model.room_away_fault(slot))
  found.is_empty()
}

// Moves one of the timetable's lessons to every start and room.
fn try_every_move(drawn: DrawnSchool, timetable: [Placement?], edit rng: Rng) {
  (school, model) = (drawn.parsed(), Model(drawn))
  var slots = model.slots_in(timetable_file.format(school, timetable))
  rng.shuffle(edit slots)
  for slot in model.slots(slots[0].lesson) {
    slots[0] = slot
    expect_right_faults(school, model, slots)
  }
}

test "the check agrees with the model on every way to move one lesson" (seed: u64, scale: Scale) {
  var rng = random.new(seed)
  drawn = draw(edit rng, scale)
  :solved(timetable) = drawn.verdict(seed) else return
  try_every_move(drawn, timetable, edit rng)
}

test "the check agrees with the model about pins, and lists the broken ones first" (seed: u64) {
  var rng = random.new(seed), drawn = draw(edit rng, :roomy)
  :solved(timetable) = drawn.verdict(seed) else return
  drawn.draw_pins(edit rng)
  try_every_move(drawn, timetable, edit rng)
}

test "the check agrees with the model about rooms that are away" (seed: u64) {
  var rng = random.new(seed), drawn = draw(edit rng, :roomy)
  drawn.draw_rooms_away(edit rng)
  :solved(timetable) = drawn.verdict(seed) else return
  try_every_move(drawn, timetable, edit rng)
}

test "the check agrees with the model, whichever of a block's lessons are put together" {
  set_time_limit(120s)
  var rng = random.new(4), all_text = "", valid_count = 0
  for _ in 0..1500 {
    drawn = draw(edit rng, :roomy)
    (school, model) = (drawn.parsed(), Model(drawn))
    if drawn.blocks.is_empty() { continue }
    :solved(timetable) = drawn.verdict(1) else continue
    var slots = model.slots_in(timetable_file.format(school, timetable))

    // Two lessons of an elective trade places, and then some lessons are moved or left out.
    for edits in 0..8 {
      at = rng.below(slots.size)
      lesson = model.lessons[slots[at].lesson]
      other =
        slots.find_last_where(slot => model.lessons[slot.lesson].course == lesson.course) else at
      if edits < 4 {
        (slots[at].lesson, slots[other].lesson) = (slots[other].lesson, slots[at].lesson)
      } else if rng.chance(0.25) and slots.size > 1 {
        _ = slots.remove(at)
      } else {
        slots[at].start = slots[rng.below(slots.size)].start
      }

      is_valid = expect_right_faults(school, model, slots)
      all_text.add(model.splits(slots).join("\n"))
      valid_count += Int(is_valid and at != other and lesson.block is not none)
    }
  }

  expect valid_count > 20
  for words in ["no single of", "no double of", " and ", " or "] { expect all_text.contains(words) }
}
