// Reads the block lines, and works out which lessons run together.
import ./meaning
import ./records { Directory, Groups, Record }
import ./school { Lesson }

// A lesson's place in a block.
type Pairing { block: Text, leader: Size }

// Returns the same lessons, with their numbers, blocks and leaders filled in.
pub fn with_blocks(lines: [Record], lessons: [Lesson]) -> List<Lesson> {
  claim if succeeds {
    meaning.has_blocks(lines, result) and meaning.are_numbered(result)
  }

  claim if succeeds { meaning.have_distinct_names(lines) }
  claim if succeeds { meaning.requests_of(result) == meaning.requests_of(lessons) }
  claim if succeeds {
    result.size == lessons.size and every id, lesson in result {
      lesson.course == lessons[id].course and lesson.people == lessons[id].people
    }
  }

  pairings = read_blocks(lines, lessons)
  done = completed(lessons, pairings)
  proof completion_has_blocks(lines, lessons, pairings, done)
  done
}

fn names_of_lesson(lesson: Lesson) -> List<Text> { [lesson.course] }

fn lessons_of(
  lessons: [Lesson],
  courses: Groups,
  record: Record,
  course: Str,
  length: Int,
) -> List<Size> {
  proved require is_index_of(lessons, courses)
  claim if succeeds { result == meaning.lessons_of(lessons, course, length) }

  courses.find(record, course).filter(id => lessons[id].length == length)
}

fn pair_up(
  edit pairings: [Pairing?],
  record: Record,
  elective: Str,
  followers: [Size],
  leaders: [Size],
) {
  require followers.size == leaders.size
  claim if succeeds {
    every at, id in followers {
      pairings.get(id) is some(some(pairing))
        and pairing.leader == leaders[at]
        and record.named() == [pairing.block.bytes]
    }
  }

  claim every id, was in old pairings { pairings[id] == was or (was is none and followers.has(id)) }

  block = record.only_name()
  for at, id in followers {
    if pairings[id] is some(other) {
      fail record.error("\"{elective}\" is already in the block \"{other.block}\"")
    }

    pairings[id] = Pairing { block, leader: leaders[at] }
  }
}

fn add_elective(
  edit pairings: [Pairing?],
  lessons: [Lesson],
  courses: Groups,
  record: Record,
  elective: Str,
  length: Int,
) {
  proved require is_index_of(lessons, courses), pairings.size == lessons.size
  claim if succeeds { is_paired(record, lessons, pairings, elective, length) }
  claim if succeeds { only_adds(old pairings, pairings, lessons, [elective.bytes]) }

  first = record.values("electives")[0]
  leaders = lessons_of(lessons, courses, record, first, length)
  followers = lessons_of(lessons, courses, record, elective, length)
  if followers.size != leaders.size {
    both = "\"{first}\" and \"{elective}\""
    fail record.error("{both} need the same singles and doubles to run together")
  }

  pair_up(edit pairings, record, elective, followers, leaders)
}

fn add_block(edit pairings: [Pairing?], lessons: [Lesson], courses: Groups, record: Record) {
  proved require is_index_of(lessons, courses), pairings.size == lessons.size
  claim if succeeds { has_block(record, lessons, pairings) }
  claim if succeeds {
    only_adds(old pairings, pairings, lessons, record.listed("electives"))
  }

  for at, elective in record.distinct_values("electives") {
    invariant every done in record.listed("electives")[..at] {
      every length in 1..3 { is_paired(record, lessons, pairings, done, length) }
    }

    add_elective(edit pairings, lessons, courses, record, elective, 1)
    add_elective(edit pairings, lessons, courses, record, elective, 2)
  }
}

// Returns each lesson's place in a block, if it has one.
fn read_blocks(lines: [Record], lessons: [Lesson]) -> List<Pairing?> {
  claim if succeeds { has_blocks(lines, lessons, result) }
  claim if succeeds { meaning.have_distinct_names(lines) }

  courses = Groups("course", lessons.map(names_of_lesson))
  var pairings: List<Pairing?> = List.filled(lessons.size, none)
  var taken = Directory.new<()>("block")
  for line, record in lines {
    invariant has_blocks(lines[..line], lessons, pairings)
    invariant meaning.have_distinct_names(lines[..line])
    invariant every earlier in lines[..line] {
      every name: Text {
        if earlier.named() == [name.bytes] { taken.entries.has(name) }
      }
    }

    record.allow_only(["electives"])
    taken.add(record, record.only_name(), ())
    add_block(edit pairings, lessons, courses, record)
  }

  pairings
}

// Gives each lesson its number, its block and its leader, which one line alone can't tell.
fn completed(lessons: [Lesson], pairings: [Pairing?]) -> List<Lesson> {
  claim is_completion(lessons, pairings, result)
  claim meaning.are_numbered(result)

  var done = List<Lesson>(), counts = Map<Text, Size>()
  for id, lesson in lessons {
    invariant is_completion(lessons[..id], pairings, done)
    invariant meaning.are_numbered(done)
    invariant every course: Text {
      (counts.get(course) else 0) == done.count(other => other.course == course)
    }

    counts.get_or_insert(lesson.course, 0) += 1
    done.push(Lesson {
      ..lesson,
      number: counts[lesson.course],
      block: pairings[id]?.block,
      leader: pairings[id]?.leader else id,
    })
  }

  done
}

// The rest is the proof.

spec fn is_index_of(lessons: [Lesson], courses: Groups) -> Bool {
  courses.names_of.size == lessons.size
    and every id, lesson in lessons { courses.names_of[id] == [lesson.course] }
}

// Like `meaning.is_paired`, before the pairings have been written into the lessons.
spec fn is_paired(
  line: Record,
  lessons: [Lesson],
  pairings: [Pairing?],
  elective: [u8],
  length: Int,
) -> Bool {
  own = meaning.lessons_of(lessons, elective, length)
  leaders = meaning.leaders_of(line, lessons, length)
  own.size == leaders.size and every at, id in own {
    pairings.get(id) is some(some(pairing))
      and pairing.leader == leaders[at]
      and line.named() == [pairing.block.bytes]
  }
}

spec fn has_block(line: Record, lessons: [Lesson], pairings: [Pairing?]) -> Bool {
  every elective in line.listed("electives") {
    every length in 1..3 { is_paired(line, lessons, pairings, elective, length) }
  }
}

spec fn has_blocks(lines: [Record], lessons: [Lesson], pairings: [Pairing?]) -> Bool {
  pairings.size == lessons.size
    and (every line in lines { has_block(line, lessons, pairings) })
    and every id, lesson in lessons {
      pairings[id] is none or meaning.is_elective(lines, lesson.course)
    }
}

// Only unpaired lessons of these courses have changed.
spec fn only_adds(
  before: [Pairing?],
  after: [Pairing?],
  lessons: [Lesson],
  courses: [List<u8>],
) -> Bool {
  before.size == lessons.size and after.size == lessons.size and every id, lesson in lessons {
    after[id] == before[id] or (before[id] is none and courses.has(lesson.course.bytes))
  }
}

spec fn is_completion(lessons: [Lesson], pairings: [Pairing?], done: [Lesson]) -> Bool {
  done.size == lessons.size and lessons.size <= pairings.size and every id, lesson in done {
    lesson == Lesson {
      ..lessons[id],
      number: lesson.number,
      block: lesson.block,
      leader: lesson.leader,
    }
      and lesson.block == pairings[id]?.block
      and lesson.leader == (pairings[id]?.leader else id)
  }
}

proof fn completion_keeps_courses(
  lessons: [Lesson],
  pairings: [Pairing?],
  done: [Lesson],
  course: [u8],
  length: Int,
) {
  require is_completion(lessons, pairings, done)
  claim meaning.lessons_of(done, course, length) == meaning.lessons_of(lessons, course, length)

  ids = range_list(0, lessons.size)
  filter_same(
    ids,
    id => done.get(id) is some(lesson) and lesson.course == course,
    id => lessons.get(id) is some(lesson) and lesson.course == course,
  )
  filter_same(
    ids.filter(id => lessons.get(id) is some(lesson) and lesson.course == course),
    id => done.get(id)?.length == length,
    id => lessons.get(id)?.length == length,
  )
}

proof fn completion_is_paired(
  line: Record,
  lessons: [Lesson],
  pairings: [Pairing?],
  done: [Lesson],
  elective: [u8],
  length: Int,
) {
  require is_completion(lessons, pairings, done),
    is_paired(line, lessons, pairings, elective, length)
  claim meaning.is_paired(line, done, elective, length)

  completion_keeps_courses(lessons, pairings, done, elective, length)
}

proof fn completion_has_blocks(
  lines: [Record],
  lessons: [Lesson],
  pairings: [Pairing?],
  done: [Lesson],
) {
  require is_completion(lessons, pairings, done), has_blocks(lines, lessons, pairings)
  claim meaning.has_blocks(lines, done)
  claim meaning.requests_of(done) == meaning.requests_of(lessons)

  prove every line in lines {
    every elective in line.listed("electives") {
      every length in 1..3 { meaning.is_paired(line, done, elective, length) }
    }
  } by {
    completion_is_paired(line, lessons, pairings, done, elective, length)
  }
}
