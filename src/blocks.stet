// Reads the block lines, and says which block each lesson is in.
import ./line_kinds
import ./meaning
import ./records { Directory, Groups, Record }
import ./school { Lesson }

// Returns the same lessons, with their numbers and blocks filled in.
pub fn with_blocks(lines: [Record], lessons: [Lesson]) -> List<Lesson> {
  claim if succeeds {
    meaning.has_blocks(lines, result) and meaning.are_numbered(result)
  }

  claim if succeeds { meaning.have_distinct_names(lines) }
  claim if succeeds { meaning.requests_of(result) == meaning.requests_of(lessons) }
  claim if succeeds {
    result.size == lessons.size and every id, lesson in result {
      lesson.course == lessons[id].course and lesson.people == lessons[id].people
    }
  }

  blocks = read_blocks(lines, lessons)
  done = completed(lessons, blocks)
  proof completion_has_blocks(lines, lessons, blocks, done)
  done
}

fn names_of_lesson(lesson: Lesson) -> List<Text> { [lesson.course] }

fn lessons_of(
  lessons: [Lesson],
  courses: Groups,
  record: Record,
  course: Str,
  length: Int,
) -> List<Size> {
  proved require is_index_of(lessons, courses)
  claim if succeeds { result == meaning.lessons_of(lessons, course, length) }

  courses.find(record, course).filter(id => lessons[id].length == length)
}

fn enter(edit blocks: [Text?], record: Record, elective: Str, own: [Size]) {
  claim if succeeds {
    every id in own {
      blocks.get(id) is some(some(block)) and record.named() == [block.bytes]
    }
  }

  claim every id, was in old blocks { blocks[id] == was or (was is none and own.has(id)) }

  block = record.only_name()
  for id in own {
    if blocks[id] is some(other) {
      fail record.error("\"{elective}\" is already in the block \"{other}\"")
    }

    blocks[id] = block
  }
}

fn add_elective(
  edit blocks: [Text?],
  lessons: [Lesson],
  courses: Groups,
  record: Record,
  elective: Str,
  length: Int,
) {
  proved require is_index_of(lessons, courses), blocks.size == lessons.size
  claim if succeeds { is_in_block(record, lessons, blocks, elective, length) }
  claim if succeeds { only_adds(old blocks, blocks, lessons, [elective.bytes]) }

  first = record.values("electives")[0]
  wanted = lessons_of(lessons, courses, record, first, length).size
  own = lessons_of(lessons, courses, record, elective, length)
  if own.size != wanted {
    both = "\"{first}\" and \"{elective}\""
    fail record.error("{both} need the same singles and doubles to run together")
  }

  enter(edit blocks, record, elective, own)
}

fn add_block(edit blocks: [Text?], lessons: [Lesson], courses: Groups, record: Record) {
  proved require is_index_of(lessons, courses), blocks.size == lessons.size
  claim if succeeds { has_block(record, lessons, blocks) }
  claim if succeeds {
    only_adds(old blocks, blocks, lessons, record.listed("electives"))
  }

  for at, elective in record.distinct_values("electives") {
    invariant every done in record.listed("electives")[..at] {
      every length in 1..3 { is_in_block(record, lessons, blocks, done, length) }
    }

    add_elective(edit blocks, lessons, courses, record, elective, 1)
    add_elective(edit blocks, lessons, courses, record, elective, 2)
  }
}

// Returns each lesson's block, if it has one.
fn read_blocks(lines: [Record], lessons: [Lesson]) -> List<Text?> {
  claim if succeeds { has_blocks(lines, lessons, result) }
  claim if succeeds { meaning.have_distinct_names(lines) }

  courses = Groups("course", lessons.map(names_of_lesson))
  var blocks: List<Text?> = List.filled(lessons.size, none)
  var taken = Directory.new<()>("block")
  for line, record in lines {
    invariant has_blocks(lines[..line], lessons, blocks)
    invariant meaning.have_distinct_names(lines[..line])
    invariant every earlier in lines[..line] {
      every name: Text {
        if earlier.named() == [name.bytes] { taken.entries.has(name) }
      }
    }

    line_kinds.check_fields(record)
    taken.add(record, record.only_name(), ())
    add_block(edit blocks, lessons, courses, record)
  }

  blocks
}

// Gives each lesson its number and its block, which one line alone can't tell.
fn completed(lessons: [Lesson], blocks: [Text?]) -> List<Lesson> {
  claim is_completion(lessons, blocks, result)
  claim meaning.are_numbered(result)

  var done = List<Lesson>(), counts = Map<Text, Size>()
  for id, lesson in lessons {
    invariant is_completion(lessons[..id], blocks, done)
    invariant meaning.are_numbered(done)
    invariant every course: Text {
      (counts.get(course) else 0) == done.count(other => other.course == course)
    }

    counts.get_or_insert(lesson.course, 0) += 1
    done.push(Lesson { ..lesson, number: counts[lesson.course], block: blocks[id] })
  }

  done
}

// The rest is the proof.

spec fn is_index_of(lessons: [Lesson], courses: Groups) -> Bool {
  courses.names_of.size == lessons.size
    and every id, lesson in lessons { courses.names_of[id] == [lesson.course] }
}

// Like `meaning.is_in_block`, before the blocks have been written into the lessons.
spec fn is_in_block(
  line: Record,
  lessons: [Lesson],
  blocks: [Text?],
  elective: [u8],
  length: Int,
) -> Bool {
  own = meaning.lessons_of(lessons, elective, length)
  own.size == meaning.lesson_count(line, lessons, length) and every id in own {
    blocks.get(id) is some(some(block)) and line.named() == [block.bytes]
  }
}

spec fn has_block(line: Record, lessons: [Lesson], blocks: [Text?]) -> Bool {
  every elective in line.listed("electives") {
    every length in 1..3 { is_in_block(line, lessons, blocks, elective, length) }
  }
}

spec fn has_blocks(lines: [Record], lessons: [Lesson], blocks: [Text?]) -> Bool {
  blocks.size == lessons.size
    and (every line in lines { has_block(line, lessons, blocks) })
    and every id, lesson in lessons {
      blocks[id] is none or meaning.is_elective(lines, lesson.course)
    }
}

// Only lessons of these courses have changed, which had no block.
spec fn only_adds(before: [Text?], after: [Text?], lessons: [Lesson], courses: [List<u8>]) -> Bool {
  before.size == lessons.size and after.size == lessons.size and every id, lesson in lessons {
    after[id] == before[id] or (before[id] is none and courses.has(lesson.course.bytes))
  }
}

spec fn is_completion(lessons: [Lesson], blocks: [Text?], done: [Lesson]) -> Bool {
  done.size == lessons.size and lessons.size <= blocks.size and every id, lesson in done {
    lesson == Lesson { ..lessons[id], number: lesson.number, block: lesson.block }
      and lesson.block == blocks[id]
  }
}

proof fn completion_keeps_courses(
  lessons: [Lesson],
  blocks: [Text?],
  done: [Lesson],
  course: [u8],
  length: Int,
) {
  require is_completion(lessons, blocks, done)
  claim meaning.lessons_of(done, course, length) == meaning.lessons_of(lessons, course, length)

  ids = range_list(0, lessons.size)
  filter_same(
    ids,
    id => done.get(id) is some(lesson) and lesson.course == course,
    id => lessons.get(id) is some(lesson) and lesson.course == course,
  )
  filter_same(
    ids.filter(id => lessons.get(id) is some(lesson) and lesson.course == course),
    id => done.get(id)?.length == length,
    id => lessons.get(id)?.length == length,
  )
}

proof fn completion_is_in_block(
  line: Record,
  lessons: [Lesson],
  blocks: [Text?],
  done: [Lesson],
  elective: [u8],
  length: Int,
) {
  require is_completion(lessons, blocks, done), is_in_block(line, lessons, blocks, elective, length)
  claim meaning.is_in_block(line, done, elective, length)

  completion_keeps_courses(lessons, blocks, done, elective, length)
}

proof fn completion_has_blocks(
  lines: [Record],
  lessons: [Lesson],
  blocks: [Text?],
  done: [Lesson],
) {
  require is_completion(lessons, blocks, done), has_blocks(lines, lessons, blocks)
  claim meaning.has_blocks(lines, done)
  claim meaning.requests_of(done) == meaning.requests_of(lessons)

  prove every line in lines {
    every elective in line.listed("electives") {
      every length in 1..3 { meaning.is_in_block(line, done, elective, length) }
    }
  } by {
    completion_is_in_block(line, lessons, blocks, done, elective, length)
  }
}
