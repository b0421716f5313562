// What can be told about one or two choices without knowing the rest of the timetable. These are
// the smallest parts of an argument that a school is impossible. Here a "valid" timetable may be
// just a part of one.
import bitset { BitSet }
import ./faults
import ./rules
import ./school { Placement, School }
import ./shutout

// That a lesson starts in a period and, if there's a room, that it's taught there. With `or_twin`,
// it may be any of the lesson's twins, so that an argument needn't go through each order of those.
pub data Choice { lesson: Size, start: Size, room: Size? = none, or_twin: Bool = false }

// Twins are lessons of one course and length that can use the same rooms and starts.
pub spec fn Facts.is_twin(self, a: Int, b: Int) -> Bool {
  0 <= a < @school.lessons.size
    and 0 <= b < @school.lessons.size
    and @school.lessons[a].course == @school.lessons[b].course
    and @school.lessons[a].length == @school.lessons[b].length
    and @good_rooms[a] == @good_rooms[b]
    and @school.pins[a].start == @school.pins[b].start
}

pub spec fn Facts.is_made_by(self, choice: Choice, timetable: [Placement?], id: Int) -> Bool {
  (id == choice.lesson or (choice.or_twin and @is_twin(id, choice.lesson)))
    and timetable.get(id) is some(some(placed))
    and placed.start == choice.start
    and (choice.room is none or choice.room == placed.room)
}

pub spec fn Facts.holds(self, choice: Choice, timetable: [Placement?]) -> Bool {
  any id in 0..timetable.size { @is_made_by(choice, timetable, id) }
}

// The lesson that makes a choice which holds.
pub spec fn Facts.maker(self, choice: Choice, timetable: [Placement?]) -> Int {
  opaque

  claim if @holds(choice, timetable) { @is_made_by(choice, timetable, result) }

  range_list(0, timetable.size).first_where(id => @is_made_by(choice, timetable, id)) else -1
}

// However a block is paired, its singles all have the same people and the same times open to them,
// and so do its doubles. This says that two lessons are alike in that way.
pub spec fn are_in_step(school: School, a: Int, b: Int) -> Bool {
  0 <= a < school.lessons.size
    and 0 <= b < school.lessons.size
    and school.lessons[a].length == school.lessons[b].length
    and (a == b or rules.share_a_block(school.lessons[a], school.lessons[b]))
}

// Some pairing of a block has these two lessons run together.
pub spec fn can_be_paired(school: School, a: Int, b: Int) -> Bool {
  are_in_step(school, a, b) and school.lessons[a].course != school.lessons[b].course
}

// The person attends this lesson, or an elective that runs with it.
pub spec fn is_busy_with(school: School, lesson: Int, person: Int) -> Bool {
  any id, other in school.lessons {
    are_in_step(school, lesson, id) and any each in other.people { each == person }
  }
}

// The two lessons never run together, and someone is busy with both.
pub spec fn are_rivals(school: School, a: Int, b: Int) -> Bool {
  a != b and not can_be_paired(school, a, b) and any person: Int {
    is_busy_with(school, a, person) and is_busy_with(school, b, person)
  }
}

// Pins aside, this lesson can't start then, or an elective that runs with it can't.
pub spec fn is_bad_start(school: School, lesson: Int, start: Int) -> Bool {
  any id, other in school.lessons {
    are_in_step(school, lesson, id) and not rules.is_good_time(school, other, start)
  }
}

// A school, with tables that make the questions below quick to answer.
pub type Facts {
  pub readonly school: School,
  heads: List<Size>,                          // for each lesson, the first that's in step with it
  people: List<BitSet>,                       // for each head
  bad_starts: List<BitSet>,                   // for each head
  shut_starts: List<BitSet>,                  // for each head, those that its block is shut out of
  pub readonly good_rooms: List<List<Size>>,  // for each lesson
  pub readonly pinned: List<Size>,            // the lessons of blocks that are pinned to a period
}
  claim are_heads(@school, @heads)
  claim @people.size == @school.lessons.size and @bad_starts.size == @school.lessons.size
  claim @shut_starts.size == @school.lessons.size and @good_rooms.size == @school.lessons.size
  claim every head, people in @people {
    every person: Int {
      if people.has(person) { is_busy_with(@school, head, person) }
    }
  }
  claim every head, starts in @bad_starts {
    every start: Int {
      if starts.has(start) { is_bad_start(@school, head, start) }
    }
  }
  claim every head, starts in @shut_starts {
    every start: Int {
      if starts.has(start) { shutout.is_block_shut_out(@school, head, start) }
    }
  }
  claim every lesson, rooms in @good_rooms {
    every room in 0..@school.rooms.size { rooms.has(room) == rules.can_use(@school, lesson, room) }
  }

spec fn are_heads(school: School, heads: [Size]) -> Bool {
  heads.size == school.lessons.size and every id, head in heads { are_in_step(school, head, id) }
}

pub fn Facts.new(school: School) -> Facts {
  claim result.school == school

  heads = heads_of(school)
  Facts {
    school,
    people: people_by_head(school, heads),
    bad_starts: bad_starts_by_head(school, heads),
    shut_starts: shut_starts_by_head(school, heads),
    heads,
    pinned: List
      .filled_by(school.lessons.size, id => Size(id))
      .filter(id => school.pins[id].start is not none and school.lessons[id].block is not none),
    good_rooms: List.filled_by(school.lessons.size, id => faults.usable_rooms(school, id)),
  }
}

fn heads_of(school: School) -> List<Size> {
  claim are_heads(school, result)

  var heads = List<Size>(), firsts = Map<(Text, Int), Size>()
  for id, lesson in school.lessons {
    invariant heads.size == id and every at, head in heads { are_in_step(school, head, at) }
    invariant every key, at in firsts {
      at < id and school.lessons[at].block == key.0 and school.lessons[at].length == key.1
    }

    if lesson.block is some(block) {
      heads.push(firsts.get_or_insert((block, lesson.length), id))
    } else {
      heads.push(id)
    }
  }

  heads
}

fn people_by_head(school: School, heads: [Size]) -> List<BitSet> {
  proved require are_heads(school, heads)
  claim result.size == school.lessons.size
  claim every head, people in result {
    every person: Int {
      if people.has(person) { is_busy_with(school, head, person) }
    }
  }

  var found = List.filled(school.lessons.size, BitSet.new())
  for id, lesson in school.lessons { found[heads[id]].add_all(BitSet.of(lesson.people)) }
  found
}

fn bad_starts_by_head(school: School, heads: [Size]) -> List<BitSet> {
  proved require are_heads(school, heads)
  claim result.size == school.lessons.size
  claim every head, starts in result {
    every start: Int {
      if starts.has(start) { is_bad_start(school, head, start) }
    }
  }

  var found = List.filled(school.lessons.size, BitSet.new())
  for id, lesson in school.lessons {
    for start in 0..school.periods.size {
      if not faults.is_good_time(school, lesson, start) { found[heads[id]].add(start) }
    }
  }

  found
}

fn shut_starts_by_head(school: School, heads: [Size]) -> List<BitSet> {
  proved require are_heads(school, heads)
  claim result.size == school.lessons.size
  claim every head, starts in result {
    every start: Int {
      if starts.has(start) { shutout.is_block_shut_out(school, head, start) }
    }
  }

  var found = List.filled(school.lessons.size, BitSet.new())
  for id, head in heads {
    if id == head {
      found[id] = BitSet.of(shutout.of_block(school, id).map(shut => shut.start))
    }
  }

  found
}

pub fn Facts.attends(self, person: Size, lesson: Size) -> Bool {
  require lesson < @school.lessons.size
  claim if result { is_busy_with(@school, lesson, person) }

  @people[@heads[lesson]].has(person)
}

pub fn Facts.cannot_start(self, lesson: Size, start: Size) -> Bool {
  require lesson < @school.lessons.size
  claim if result { is_bad_start(@school, lesson, start) }

  @bad_starts[@heads[lesson]].has(start)
}

// Says whether the room is away during any of the lesson, if that starts then.
pub fn Facts.is_away_during(self, room: Size, lesson: Size, start: Size) -> Bool {
  require room < @school.rooms.size, lesson < @school.lessons.size
  claim result != rules.is_room_available(@school.rooms[room], @school.lessons[lesson], start)

  not faults.is_room_available(@school.rooms[room], @school.lessons[lesson], start)
}

pub fn Facts.has_no_room(self, lesson: Size, start: Size) -> Bool {
  require lesson < @school.lessons.size
  claim if result { shutout.has_no_room(@school, lesson, start) }

  @good_rooms[lesson].all(room => @is_away_during(room, lesson, start))
}

pub fn Facts.is_shut_out(self, lesson: Size, start: Size) -> Bool {
  require lesson < @school.lessons.size
  claim if result { shutout.is_shut_out(@school, lesson, start) }

  @has_no_room(lesson, start) or @shut_starts[@heads[lesson]].has(start)
}

pub fn Facts.can_pair(self, a: Size, b: Size) -> Bool {
  require a < @school.lessons.size, b < @school.lessons.size
  claim result == can_be_paired(@school, a, b)

  @school.lessons[a].is_in_step_with(@school.lessons[b])
    and @school.lessons[a].course != @school.lessons[b].course
}

pub fn Facts.are_twins(self, a: Size, b: Size) -> Bool {
  require a < @school.lessons.size, b < @school.lessons.size
  claim result == @is_twin(a, b)

  @school.lessons[a].is_sibling_of(@school.lessons[b])
    and @good_rooms[a] == @good_rooms[b]
    and @school.pins[a].start == @school.pins[b].start
}

// Returns true only if no valid timetable starts a twin of the lesson in each of these periods.
pub fn Facts.has_too_few_twins(self, lesson: Size, starts: Set<Size>) -> Bool {
  require lesson < @school.lessons.size
  claim every timetable: List<Placement?> {
    if result {
      not every start in starts { @holds(Choice { lesson, start, or_twin: true }, timetable) }
    }
  }

  var twins = List<Int>()
  for id in 0..@school.lessons.size {
    invariant every earlier in 0..id { twins.has(earlier) == @is_twin(earlier, lesson) }

    if @are_twins(id, lesson) { twins.push(id) }
  }

  prove every timetable: List<Placement?> {
    if every start in starts { @holds(Choice { lesson, start, or_twin: true }, timetable) } {
      starts.size <= twins.size
    }
  } by {
    pigeonhole(
      starts.keys(),
      start => @maker(Choice { lesson, start, or_twin: true }, timetable),
      twins,
    )
  }

  twins.size < starts.size
}

// Returns true only if no valid timetable has this choice.
pub fn Facts.bars(self, choice: Choice) -> Bool {
  require choice.lesson < @school.lessons.size
  claim every timetable: List<Placement?> {
    if result and rules.is_valid_so_far(@school, timetable) { not @holds(choice, timetable) }
  }

  prove every timetable: List<Placement?> {
    if rules.is_valid_so_far(@school, timetable) and @holds(choice, timetable) {
      not shutout.is_block_shut_out(@school, choice.lesson, choice.start)
    }
  } by {
    shutout.never_starts_shut_out(@school, timetable, @maker(choice, timetable))
  }

  @cannot_start(choice.lesson, choice.start)
    or @is_shut_out(choice.lesson, choice.start)
    or not @school.pins[choice.lesson].allows_start(choice.start)
    or (choice.room is some(room) and not @good_rooms[choice.lesson].has(room))
    or (choice.room is some(room) and @is_away_during(room, choice.lesson, choice.start))
}

// Returns true only if the pinned lesson leaves its course no way to make the choice as well.
pub fn Facts.is_crowded_out(self, choice: Choice, pinned: Size) -> Bool {
  require choice.lesson < @school.lessons.size, pinned < @school.lessons.size
  claim every timetable: List<Placement?> {
    if result and rules.is_valid_so_far(@school, timetable) and timetable[pinned] is not none {
      not @holds(choice, timetable)
    }
  }

  @school.pins[pinned].start == choice.start
    and @school.lessons[pinned].is_sibling_of(@school.lessons[choice.lesson])
    and not @are_twins(pinned, choice.lesson)
}

// Returns true only if no valid timetable has the two lessons overlap. That's so if they share a
// person, or if any of the lessons that they run with do.
pub fn Facts.keeps_apart(self, a: Size, b: Size) -> Bool {
  require a < @school.lessons.size, b < @school.lessons.size
  claim if result { are_rivals(@school, a, b) }
  claim every timetable: List<Placement?> {
    if result
        and rules.is_valid_so_far(@school, timetable)
        and timetable[a] is some(a_at)
        and timetable[b] is some(b_at) {
      not rules.overlap(@school.lessons[a], a_at.start, @school.lessons[b], b_at.start)
    }
  }

  if a == b or @can_pair(a, b) or not @people[@heads[a]].has_any(@people[@heads[b]]) {
    return false
  }

  prove are_rivals(@school, a, b)
  prove every timetable: List<Placement?> {
    if rules.is_valid_so_far(@school, timetable)
        and timetable[a] is some(a_at)
        and timetable[b] is some(b_at) {
      not rules.overlap(@school.lessons[a], a_at.start, @school.lessons[b], b_at.start)
    }
  } by {
    rivals_never_overlap(@school, timetable, a, b)
  }

  true
}

// Returns true only if no valid timetable has both choices.
pub fn Facts.are_in_conflict(self, a: Choice, b: Choice) -> Bool {
  require a.lesson < @school.lessons.size, b.lesson < @school.lessons.size
  claim every timetable: List<Placement?> {
    if result and rules.is_valid_so_far(@school, timetable) {
      not (@holds(a, timetable) and @holds(b, timetable))
    }
  }

  first = @school.lessons[a.lesson]
  second = @school.lessons[b.lesson]
  are_exact = not a.or_twin and not b.or_twin
  if are_exact and a.lesson == b.lesson and a.start != b.start { return true }
  if a.start >= b.start + second.length or b.start >= a.start + first.length { return false }
  (first.course != second.course and a.room is not none and a.room == b.room)
    or (are_exact and @keeps_apart(a.lesson, b.lesson))
}

// The rest is the proof.

// The lesson of the other's course that runs with this one.
pub spec fn partner(school: School, timetable: [Placement?], lesson: Size, other: Size) -> Int {
  opaque

  claim if rules.is_valid_so_far(school, timetable)
      and are_in_step(school, lesson, other)
      and timetable[lesson] is some(placed) {
    are_in_step(school, lesson, result)
      and school.lessons[result].course == school.lessons[other].course
      and rules.starts_at(timetable, result, placed.start)
  }

  if lesson == other or not are_in_step(school, lesson, other) { return lesson }
  some(some(at)) = timetable.get(lesson) else return lesson
  range_list(0, school.lessons.size).first_where(id => {
    school.lessons.get(id) is some(found)
      and found.course == school.lessons[other].course
      and found.length == school.lessons[other].length
      and rules.starts_at(timetable, id, at.start)
  }) else lesson
}

proof fn different_lessons_go_together(school: School, timetable: [Placement?], a: Int, b: Int) {
  require rules.is_valid_so_far(school, timetable), 0 <= a < timetable.size, 0 <= b < timetable.size
  claim if a != b
      and timetable[a] is some(a_at)
      and timetable[b] is some(b_at)
      and rules.overlap(school.lessons[a], a_at.start, school.lessons[b], b_at.start) {
    every person in school.lessons[a].people { not school.lessons[b].people.has(person) }
  }
}

proof fn rivals_never_overlap(school: School, timetable: [Placement?], a: Size, b: Size) {
  require rules.is_valid_so_far(school, timetable), are_rivals(school, a, b)
  claim if timetable[a] is some(a_at) and timetable[b] is some(b_at) {
    not rules.overlap(school.lessons[a], a_at.start, school.lessons[b], b_at.start)
  }

  prove every x in 0..school.lessons.size {
    every y in 0..school.lessons.size {
      if are_in_step(school, a, x)
          and are_in_step(school, b, y)
          and rules.share_a_person(school.lessons[x], school.lessons[y])
          and timetable[a] is some(a_at)
          and timetable[b] is some(b_at) {
        not rules.overlap(school.lessons[a], a_at.start, school.lessons[b], b_at.start)
      }
    }
  } by {
    different_lessons_go_together(
      school,
      timetable,
      partner(school, timetable, a, x),
      partner(school, timetable, b, y),
    )

    prove school.lessons[a].people.has(school.lessons[a].people[0])
  }
}
