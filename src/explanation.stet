// Tells the scheduler why no timetable was made.
import ./cause { Cause, is_overload, is_true }
import ./crowd { Crowd, Share, space_for }
import ./faults
import ./room_blame
import ./school { Length, School }
import ./starts { starts_ignoring_rooms_and_pins }
import ./together { Together }
import ./turns { Turns }
import ./wording { series, short_series }

// A longer list of courses than this wouldn't be read.
const max_courses = 30

type Totals { counts_lessons: Bool, needed: Int, available: Int }

pub fn of_open(school: School, steps: Size, hardest: [Size]) -> Text {
  var text = "Still open: the budget ran out after {steps.with_noun("step", "steps")}.\n"
  text.add("A timetable may or may not exist. Try a larger budget or another --seed.")
  if not hardest.is_empty() {
    names = Set.of(hardest.map(id => meeting_name(school, id))).keys()
    text.add("\nThe hardest to place: {series(names.first_items(5))}.")
  }

  text
}

pub fn of_impossible(school: School, cause: Cause, pinned: [Size]) -> Text {
  proved require is_true(school, cause)

  away = room_blame.for_cause(school, cause, pinned)
  var why = match cause {
    :no_room(id) => "{room_needed(school, id)}, and there's none."
    :bad_pinned_room(id, room) =>
      "{room_needed(school, id)}, but is pinned in {school.rooms[room].name}."
    :no_time(lessons) => no_time(school, lessons)
    :bad_pinned_start(id, start) => bad_pinned_start(school, id, start)
    :rooms_away(id) => {
      rooms =
        "the rooms that {meeting_name(school, id)} needs are away: see {room_names(school, away)}"
      "Whenever {school.lessons[id].label()} could be held, {rooms}."
    }
    :double_booked(first, second) => {
      people = short_series(wording.shared_people(school, first, second))
      courses = "{school.lessons[first].course} and {school.lessons[second].course}"
      "{people} would be in both {courses}, which run together in {meeting_name(school, first)}."
    }
    :too_few_turns(turns) => too_few_turns(school, turns)
    :too_few_together(together) => too_few_together(school, together)
    :pinned_apart(lessons) => pinned_apart(school, lessons)
    :people_overloaded(people, crowd) => {
      names = short_series(people.map(id => school.people[id].name))
      "There's too much for {names} to attend.\n{shortfall(school, crowd)}"
    }
    :rivals_overloaded(crowd) => {
      rule = "No two of these lessons can overlap, since any two share a teacher or a student."
      "{rule}\n{shortfall(school, crowd)}"
    }
    :rooms_too_seldom_in(crowd) => {
      block = meeting_name(school, crowd.shares[0].lesson)
      "The rooms that {block} needs are too seldom in.\n{shortfall(school, crowd)}"
    }
    :exhausted(lessons) => {
      names = tally(lessons.map(id => school.lessons[id].course))
      "Every way to place these lessons breaks a rule, even with no others in the week:\n  {names}"
    }
    :rooms_overloaded(crowd) => {
      rooms = room_names(school, crowd.rooms else panic("this crowd is about rooms"))
      "Too many lessons can only use {rooms}.\n{shortfall(school, crowd)}"
    }
  }

  if not away.is_empty() and cause is not :rooms_away(_) {
    verb = if away.size == 1 { "is" } else { "are" }
    why.add("\nThat allows for the times when {room_names(school, away)} {verb} away.")
  }

  "Impossible: no timetable exists.\n{why}{pins_behind(school, pinned)}"
}

fn pins_behind(school: School, pinned: [Size]) -> Text {
  if pinned.is_empty() { return "" }
  labels = series(pinned.map(id => school.lessons[id].label()))
  "\nThat rests on where {labels} {if pinned.size == 1 { "is" } else { "are" }} pinned."
}

fn room_needed(school: School, id: Size) -> Text {
  lesson = school.lessons[id]
  seats = faults.seats_needed(school, lesson).with_noun("seat", "seats")
  needs = series([seats] + lesson.needs.map(need => "\"{need}\""))
  "{lesson.label()} needs a room with {needs}"
}

fn no_time(school: School, lessons: [Size]) -> Text {
  first = school.lessons[lessons[0]]
  if not any start in 0..school.periods.size { faults.is_unbroken(school, first, start) } {
    lacking = if first.length == 1 { "periods" } else { "two periods in a row" }
    return "{first.label()} is a {first.kind()}, but the week has no {lacking}."
  }

  teachers = Set.of(lessons.flat_map(id => absentees(school, id))).keys()
  absent = teachers.map(id => school.people[id].name)
  labels = series(lessons.map(id => school.lessons[id].label()))
  "Whenever {labels} could be held, a teacher is away: see {series(absent)}."
}

fn bad_pinned_start(school: School, id: Size, start: Size) -> Text {
  lesson = school.lessons[id]
  pinned = "{lesson.label()} is pinned at {school.periods[start].label()}"
  if not faults.is_unbroken(school, lesson, start) {
    return "{pinned}, but it's a double, and a break or the end of the day follows."
  }

  partners = school.lessons.filter(other => other.is_in_step_with(lesson))
  absent = Set.of(lesson.people + partners.flat_map(other => other.people))
    .keys()
    .filter(
      person => school.people[person].away.any(period => start <= period < start + lesson.length)
    )
    .map(person => school.people[person].name)

  "{pinned}, but a teacher of {meeting_name(school, id)} is away during it: see {series(absent)}."
}

// Returns those of the lesson's people who are away at a time when it could otherwise be held.
fn absentees(school: School, id: Size) -> List<Size> {
  lesson = school.lessons[id]
  lesson.people.filter(person => {
    any start in 0..school.periods.size {
      faults.is_unbroken(school, lesson, start)
        and school.people[person].away.any(period => start <= period < start + lesson.length)
    }
  })
}

// Names the lesson's block if it has one, or else its course.
fn meeting_name(school: School, id: Size) -> Text {
  lesson = school.lessons[id]
  if lesson.block is some(block) { "the block {block}" } else { lesson.course }
}

fn room_names(school: School, rooms: [Size]) -> Text {
  series(rooms.map(id => school.rooms[id].name))
}

// Lessons can only be said to run together if their block meets just once for that length.
fn too_many_lessons(school: School, turns: Turns, available: Int) -> Text {
  lessons = turns.lessons.map(id => school.lessons[id])
  rooms = room_names(school, turns.rooms)
  meetings = turns.meetings(school)
  if meetings == 1 {
    labels = series(lessons.map(lesson => lesson.label()))
    return "{labels} run together and need a room each, but can only use {rooms}."
  }

  kind = "{lessons[0].kind()}s"
  space = "there's only space for {available}"
  """
    Too many {kind} of {meeting_name(school, turns.lessons[0])} can only use {rooms}.
    There are {lessons.size}, but each elective has {meetings} {kind} and they run together, so {space}.
      The {kind}: {tally(lessons.map(lesson => lesson.course))}
    """
}

fn too_few_turns(school: School, turns: Turns) -> Text {
  too_many_lessons(school, turns, turns.space(school))
}

fn too_few_together(school: School, together: Together) -> Text {
  starts = starts_ignoring_rooms_and_pins(school, together.turns.lessons[0])
    .filter(start => together.width_at(school, start) > together.rooms_per_meeting)
  listed = if starts.is_empty() { "none" } else { "{starts.size} ({period_names(school, starts)})" }
  """
    {too_many_lessons(school, together.turns, together.space(school))}
      The starts at which {together.rooms_per_meeting + 1} of those rooms are in: {listed}
    """
}

fn pinned_apart(school: School, lessons: [Size]) -> Text {
  first = school.lessons[lessons[0]]
  labels = series(lessons.map(id => school.lessons[id].label()))
  count = school.lessons
    .count(other => other.is_sibling_of(first))
    .with_noun(first.kind(), "{first.kind()}s")
  """
    {labels} are pinned at {lessons.size} different periods.
    But each elective of {meeting_name(school, lessons[0])} has {count}, and they run together.
    """
}

// Returns what a crowd needs and what it has, which is counted in lessons or else in periods.
fn totals(school: School, crowd: Crowd) -> Totals {
  proved require is_overload(school, crowd)
  claim result.needed > result.available
  claim result.available == space_for(school, crowd)
  claim if result.counts_lessons {
    result.needed == crowd.shares.size
  } else {
    result.needed == crowd.shares.sum(share => school.lessons.get(share.lesson)?.length else 0)
  }

  Totals {
    counts_lessons: crowd.shares.any(share => share.periods < school.lessons[share.lesson].length),
    needed: crowd.shares.sum(share => Int(share.periods)),
    available: crowd.space(school),
  }
}

// Gives the sum that doesn't work out, and what went into it.
fn shortfall(school: School, crowd: Crowd) -> Text {
  proved require is_overload(school, crowd)

  Totals { counts_lessons, needed, available } = totals(school, crowd)
  periods = period_names(school, crowd.periods)
  (singles, doubles) = (of_length(school, crowd, 1), of_length(school, crowd, 2))
  if not counts_lessons {
    return """
      The lessons need {needed} periods, but there's only space for {available}.
        The lessons: {tally_shares(school, crowd, crowd.shares)}
        The periods open to them: {periods}
      """
  }

  if singles.is_empty() {
    return """
      There are {needed} doubles, but there's only space for {available}.
        The doubles: {tally_shares(school, crowd, doubles)}
        Each would have to fill one of: {periods}
      """
  }

  """
    There are {needed} lessons, but there's only space for {available}.
      The {singles.size.with_noun("single", "singles")}: {tally_shares(school, crowd, singles)}
      The {doubles.size.with_noun("double", "doubles")}: {tally_shares(school, crowd, doubles)}
      Each would have to fill one of: {periods}
    """
}

fn of_length(school: School, crowd: Crowd, length: Length) -> List<Share> {
  claim result.is_empty()
    == every share in crowd.shares { school.lessons[share.lesson].length != length }

  crowd.shares.filter(share => school.lessons[share.lesson].length == length)
}

fn tally_shares(school: School, crowd: Crowd, shares: [Share]) -> Text {
  tally(shares.map(share => {
    if crowd.rooms is none {
      meeting_name(school, share.lesson)
    } else {
      school.lessons[share.lesson].course
    }
  }))
}

// Lists each name once, with how often it appears.
fn tally(names: [Text]) -> Text {
  var counts = Map<Text, Int>()
  for name in names { counts.increment(name) }
  short_series(counts.map((name, count) => "{name} ({count})"), max_courses)
}

// Names a whole day as one.
fn period_names(school: School, periods: [Size]) -> Text {
  var names = List<Text>()
  for run in periods.chunks_by(id => school.periods[id].day) {
    day = school.periods[run[0]].day
    if run.size == school.periods.count(period => period.day == day) {
      names.push(day)
    } else {
      names.append(run.map(id => school.periods[id].label()))
    }
  }

  names.join(", ")
}
