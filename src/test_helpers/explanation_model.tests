// A slow model of the explanation for an impossible school. It takes from a cause only which
// lessons, people and periods to blame, tests those, and works out every name and number by itself.
import ../cause { Cause }
import ../crowd { Crowd, Share }
import ./model { Model, ModelLesson, ModelRoom, Slot, joined }

// Returns all that the program should say, having tested the cause and the pins that it rests on.
pub fn expected_text(model: Model, cause: Cause, pinned: [Size]) -> Text {
  if cause is not :exhausted(_) { expect pinned == model.counted_for_pins(cause) }

  pins = pinned.map(id => model.pin_of(model.lessons[id]) else panic("it has no pin"))
  away = Model { ..model, pins }.counted_as_away(cause)
  var expected = "Impossible: no timetable exists.\n{model.expected_explanation(cause, away)}"
  if cause is not :rooms_away(_) {
    if away is [room] {
      expected.add("\nThat allows for the times when {room} is away.")
    }

    if away.size > 1 {
      expected.add("\nThat allows for the times when {joined(away)} are away.")
    }
  }

  labels = pins.map(pin => pin.lesson)
  if labels is [label] { expected.add("\nThat rests on where {label} is pinned.") }
  if labels.size > 1 {
    expected.add("\nThat rests on where {joined(labels)} are pinned.")
  }

  expected
}

fn abridged(people: [Text]) -> Text {
  if people.size > 4 { joined(people[..3] + ["{people.size - 3} others"]) } else { joined(people) }
}

fn counted(names: [Text]) -> Text {
  joined(Set.of(names).keys().map(name => "{name} ({names.count(other => other == name)})"))
}

fn subsets<T: Copy>(items: [T]) -> List<List<T>> {
  var found: List<List<T>> = [[]]
  for item in items { found.append(found.map(set => set + [item])) }
  found
}

fn Model.running_with(self, lesson: ModelLesson) -> List<ModelLesson> {
  @lessons.filter(other => other.meeting == lesson.meeting)
}

// Pins can pair a block's lessons other than as they're listed.
fn Model.are_paired(self, a: ModelLesson, b: ModelLesson) -> Bool {
  if @pins.is_empty() { return a.meeting == b.meeting }
  a.length == b.length and @running_with(a).any(other => other.course == b.course)
}

fn Model.people_of(self, lesson: ModelLesson) -> List<Text> {
  @running_with(lesson).flat_map(other => other.teachers + other.students)
}

fn Model.periods(self) -> List<Size> { List.filled_by(@week.size, period => Size(period)) }

// Returns the starts that the lesson could have if no room were ever away.
fn Model.times_for(self, lesson: ModelLesson) -> List<Size> {
  @periods()
    .filter(start => @running_with(lesson).all(other => @can_start(other, start)))
    .filter(start => (@pin_of(lesson)?.time else @week[start].label()) == @week[start].label())
}

fn Model.is_away_during(self, name: Str, lesson: ModelLesson, start: Int) -> Bool {
  @is_away(name, start) or @is_away(name, start + lesson.length - 1)
}

// Returns the lessons of the electives that would have no room then, even with no pins. If there
// are none, it's those of the first set of electives that would have fewer rooms than one each.
fn Model.short_of_rooms(self, lesson: ModelLesson, start: Size) -> List<ModelLesson> {
  in_step = @lessons.filter(other => {
    other.block is not none and (other.block, other.length) == (lesson.block, lesson.length)
  })

  var roomless = List<ModelLesson>(), first = List<ModelLesson>()
  for set in subsets(Set.of(in_step.map(other => other.course)).keys()) {
    own = in_step.filter(other => set.has(other.course))
    suitable = @rooms.filter(room => own.any(other => other.fits(room)))
    if suitable.size < set.size { return [] }  // The rooms' time away isn't to blame.

    open = suitable.count(room => not @is_away_during(room.name, lesson, start))
    if open < set.size and set.size == 1 { roomless.extend(own) }
    if open < set.size and first.is_empty() { first = own }
  }

  if roomless.is_empty() { first } else { roomless }
}

// Returns the lesson's rooms if they're all away, and those whose absence leaves its block short.
fn Model.rooms_shutting_out(self, lesson: ModelLesson, start: Size) -> List<Text> {
  own = @rooms_for([lesson])
  has_none = own.all(room => @is_away_during(room, lesson, start))
  @rooms_for(@short_of_rooms(lesson, start) + if has_none { [lesson] } else { [] })
    .filter(room => @is_away_during(room, lesson, start))
}

fn Model.starts_of(self, lesson: ModelLesson) -> List<Size> {
  @times_for(lesson).filter(start => {
    @short_of_rooms(lesson, start).is_empty()
      and @rooms_for([lesson]).any(room => not @is_away_during(room, lesson, start))
  })
}

fn Model.can_use(self, lesson: ModelLesson, room: ModelRoom) -> Bool {
  lesson.fits(room) and (@pin_of(lesson)?.room else room.name) == room.name
}

fn Model.rooms_for(self, lessons: [ModelLesson]) -> List<Text> {
  @rooms.filter(room => lessons.any(lesson => @can_use(lesson, room))).map(room => room.name)
}

fn Model.lessons_in(self, crowd: Crowd) -> List<ModelLesson> {
  expect Set.of(crowd.shares.map(share => share.lesson)).size == crowd.shares.size
  crowd.shares.map(share => @lessons[share.lesson])
}

fn Model.times(self, periods: [Size]) -> Text {
  Set.of(periods.map(id => {
    is_whole_day = @periods().all(other => @week[other].day != @week[id].day or periods.has(other))
    if is_whole_day { @week[id].day } else { @week[id].label() }
  }))
    .keys()
    .join(", ")
}

// Counts the crowd's periods that a lesson as long as one of its own could fill in the room.
fn Model.space_in(self, room: Str, crowd: Crowd) -> Int {
  crowd.periods.count(period => @lessons_in(crowd).any(lesson => {
    any start in max(period - lesson.length + 1, 0)..period + 1 {
      @is_unbroken(lesson, start) and not @is_away_during(room, lesson, start)
    }
  }))
}

fn Model.open_to(self, lessons: [ModelLesson]) -> List<Size> {
  @periods().filter(period => {
    lessons.any(lesson => @starts_of(lesson).any(start => start <= period < start + lesson.length))
  })
}

fn Model.expected_sum(self, crowd: Crowd, names: [Text], space: Int) -> Text {
  lessons = @lessons_in(crowd)
  open = @open_to(lessons)
  if open == crowd.periods {
    needed = lessons.sum(lesson => lesson.length)
    expect needed > space
    return """
      The lessons need {needed} periods, but there's only space for {space}.
        The lessons: {counted(names)}
        The periods open to them: {@times(open)}
      """
  }

  expect lessons.size > space
  var singles = List<Text>(), doubles = List<Text>()
  for at, lesson in lessons {
    expect @starts_of(lesson)
      .all(start => crowd.periods.has(start) or crowd.periods.has(start + lesson.length - 1))
    if lesson.length == 1 { singles.push(names[at]) } else { doubles.push(names[at]) }
  }

  expect not doubles.is_empty()
  if not singles.is_empty() {
    return """
      There are {lessons.size} lessons, but there's only space for {space}.
        The {singles.size} single{if singles.size > 1 { "s" } else { "" }}: {counted(singles)}
        The {doubles.size} double{if doubles.size > 1 { "s" } else { "" }}: {counted(doubles)}
        Each would have to fill one of: {@times(crowd.periods)}
      """
  }

  """
    There are {lessons.size} doubles, but there's only space for {space}.
      The doubles: {counted(names)}
      Each would have to fill one of: {@times(crowd.periods)}
    """
}

// Says whether the lessons could each have a time to itself, if no room were ever away.
fn Model.have_time(self, lessons: [ModelLesson], taken: [Int] = []) -> Bool {
  lesson = lessons.first() else return true
  @times_for(lesson).any(start => {
    periods: List<Int> = [start, start + lesson.length - 1]
    not periods.any(period => taken.has(period)) and @have_time(lessons[1..], taken + periods)
  })
}

// Says whether some of the lessons have a room that's away, and need more periods than their rooms
// have left, whoever attends.
fn Model.are_too_many_for_rooms(self, lessons: [ModelLesson]) -> Bool {
  anyone = Model { ..self, lessons: @lessons.map(lesson => ModelLesson { ..lesson, teachers: [] }) }
  subsets(lessons).any(some_lessons => {
    rooms = @rooms_for(some_lessons)
    space =
      anyone.open_to(some_lessons).sum(period => rooms.count(room => not @is_away(room, period)))
    rooms.any(room => not @away[room].is_empty())
      and some_lessons.sum(lesson => lesson.length) > space
  })
}

fn Model.expected_sum_of_rivals(self, crowd: Crowd) -> Text {
  lessons = @lessons_in(crowd)

  // People aren't blamed for what only the rooms lack. Pins may pair a block in another way.
  held = if @pins.is_empty() { lessons.flat_map(lesson => @running_with(lesson)) } else { lessons }
  expect not (@have_time(lessons) and @are_too_many_for_rooms(held))

  for at, lesson in lessons {
    for other in lessons[..at] {
      expect lesson.meeting != other.meeting
      expect @people_of(lesson).any(name => @people_of(other).has(name))
    }
  }

  names = lessons.map(lesson => lesson.block.map(block => "the block {block}") else lesson.course)
  @expected_sum(crowd, names, crowd.periods.size)
}

fn Model.expected_no_time(self, meeting: [ModelLesson]) -> Text {
  lesson = meeting[0]
  expect Set.of(meeting.map(other => other.course)).size == @running_with(lesson).size
  expect meeting.size == @running_with(lesson).size
    and meeting.all(other => @are_paired(lesson, other))
  expect Model { ..self, pins: [] }.times_for(lesson).is_empty()
  starts = @periods().filter(start => @is_unbroken(lesson, start))
  if starts.is_empty() {
    return "{lesson.label} is a double, but the week has no two periods in a row."
  }

  absent = Set.of(meeting.flat_map(other => other.teachers)).keys().filter(teacher => {
    starts.any(start => @is_away(teacher, start) or @is_away(teacher, start + lesson.length - 1))
  })

  labels = joined(meeting.map(other => other.label))
  "Whenever {labels} could be held, a teacher is away: see {joined(absent)}."
}

fn Model.expected_bad_start(self, lesson: ModelLesson, start: Size) -> Text {
  expect @pin_of(lesson)?.time == @week[start].label() and @times_for(lesson).is_empty()
  pinned = "{lesson.label} is pinned at {@week[start].label()}"
  if not @is_unbroken(lesson, start) {
    return "{pinned}, but it's a double, and a break or the end of the day follows."
  }

  in_step = @lessons.filter(
    other => other.block is not none
      and (other.block, other.length) == (lesson.block, lesson.length)
  )
  absent = Set.of(lesson.teachers + in_step.flat_map(other => other.teachers))
    .keys()
    .filter(teacher => @is_away(teacher, start) or @is_away(teacher, start + lesson.length - 1))

  whose = lesson.block.map(block => "the block {block}") else lesson.course
  "{pinned}, but a teacher of {whose} is away during it: see {joined(absent)}."
}

// Returns how many of the meetings of the lesson's block the room has to miss by being away.
fn Model.turns_lost(self, room: Str, lesson: ModelLesson) -> Int {
  meetings = @lessons.count(other => (other.course, other.length) == (lesson.course, lesson.length))
  times = Model { ..self, pins: [] }.times_for(lesson)
  open = times.filter(start => not @is_away_during(room, lesson, start))
  if open == times { 0 } else { max(meetings - open.size, 0) }
}

// Returns each start of the lessons' block, with how many of them could have their rooms then.
fn Model.widths(self, lessons: [ModelLesson]) -> List<(Size, Int)> {
  electives = Set.of(lessons.map(lesson => lesson.course)).size
  Model { ..self, pins: [] }.times_for(lessons[0]).map(start => {
    open = @rooms_for(lessons).count(room => not @is_away_during(room, lessons[0], start))
    (start, Int(min(open, electives)))
  })
}

fn Model.expected_together(self, ids: [Size]) -> Text {
  lessons = ids.map(id => @lessons[id])
  meetings =
    @lessons.count(other => (other.course, other.length) == (lessons[0].course, lessons[0].length))
  best = @widths(lessons).sorted_by(((_, width)) => -width)[..meetings]
  least = best[meetings - 1].1
  starts = best.filter(((_, width)) => width > least).map(((start, _)) => start).sorted()
  listing = if starts.is_empty() { "none" } else { "{starts.size} ({@times(starts)})" }
  turns = @expected_turns(ids, best.sum(((_, width)) => width))
  "{turns}\n  The starts at which {least + 1} of those rooms are in: {listing}"
}

// Unless the space is given, each room has a turn at each meeting that it isn't away for.
fn Model.expected_turns(self, ids: [Size], given_space: Int? = none) -> Text {
  lessons = Set.of(ids).keys().map(id => @lessons[id])
  (block, kind) = (lessons[0].block else panic("they're in no block"), lessons[0].kind())
  expect lessons.all(lesson => lesson.block == block and lesson.kind() == kind)
  rooms = @rooms_for(lessons)
  in_block = @lessons.filter(lesson => lesson.block == block and lesson.kind() == kind)
  meetings = Set.of(in_block.map(lesson => lesson.meeting)).size
  space =
    given_space else (meetings * rooms.size - rooms.sum(room => @turns_lost(room, lessons[0])))
  expect lessons.size > space
  if meetings == 1 {
    labels = joined(lessons.map(lesson => lesson.label))
    return "{labels} run together and need a room each, but can only use {joined(rooms)}."
  }

  """
    Too many {kind}s of the block {block} can only use {joined(rooms)}.
    There are {lessons.size}, but each elective has {meetings} {kind}s and they run together, so there's only space for {space}.
      The {kind}s: {counted(lessons.map(lesson => lesson.course))}
    """
}

fn Model.expected_pinned_apart(self, lessons: [ModelLesson]) -> Text {
  (block, kind) = (lessons[0].block else panic("they're in no block"), lessons[0].kind())
  expect lessons.all(lesson => lesson.block == block and lesson.kind() == kind)
  times = Set.of(lessons.filter_map(lesson => @pin_of(lesson)?.time)).size
  count = @lessons.count(other => other.course == lessons[0].course and other.kind() == kind)
  expect times == lessons.size and times > count
  """
    {joined(lessons.map(lesson => lesson.label))} are pinned at {times} different periods.
    But each elective of the block {block} has {count} {kind}{if count > 1 { "s" } else { "" }}, and they run together.
    """
}

fn expected_need(lesson: ModelLesson) -> Text {
  seats = max(lesson.seats, lesson.students.size).with_noun("seat", "seats")
  needs = joined([seats] + lesson.needs.map(need => "\"{need}\""))
  "{lesson.label} needs a room with {needs}"
}

// `away` has the rooms whose time away has a part in the cause.
fn Model.expected_explanation(self, cause: Cause, away: [Text]) -> Text {
  match cause {
    :no_room(id) => {
      expect not @rooms.any(room => @lessons[id].fits(room))
      "{expected_need(@lessons[id])}, and there's none."
    }
    :bad_pinned_room(id, _) => {
      lesson = @lessons[id]
      expect @rooms_for([lesson]).is_empty() and @rooms.any(room => lesson.fits(room))
      "{expected_need(lesson)}, but is pinned in {@pin_of(lesson)?.room else panic("no pin")}."
    }
    :no_time(lessons) => @expected_no_time(lessons.map(id => @lessons[id]))
    :bad_pinned_start(id, start) => @expected_bad_start(@lessons[id], start)
    :rooms_away(id) => {
      lesson = @lessons[id]
      expect @starts_of(lesson).is_empty() and not @times_for(lesson).is_empty()
      whose = lesson.block.map(block => "the block {block}") else lesson.course
      "Whenever {lesson.label} could be held, the rooms that {whose} needs are away: see {joined(away)}."
    }
    :double_booked(a, b) => {
      (first, second) = (@lessons[a], @lessons[b])
      both = (first.teachers + first.students).filter(name => second.has(name))
      expect a != b and @are_paired(first, second) and not both.is_empty()
      block = first.block else panic("only a block's lessons run together")
      courses = "{first.course} and {second.course}"
      "{abridged(both)} would be in both {courses}, which run together in the block {block}."
    }
    :too_few_turns(turns) => @expected_turns(turns.lessons)
    :too_few_together(together) => @expected_together(together.turns.lessons)
    :pinned_apart(lessons) => @expected_pinned_apart(lessons.map(id => @lessons[id]))
    :people_overloaded(people, crowd) => {
      everyone = @teachers + @students
      names = people.map(id => everyone[id])
      for lesson in @lessons_in(crowd) { expect names.all(name => @people_of(lesson).has(name)) }
      "There's too much for {abridged(names)} to attend.\n{@expected_sum_of_rivals(crowd)}"
    }
    :rivals_overloaded(crowd) => {
      rule = "No two of these lessons can overlap, since any two share a teacher or a student."
      "{rule}\n{@expected_sum_of_rivals(crowd)}"
    }
    :rooms_overloaded(crowd) => {
      lessons = @lessons_in(crowd)
      rooms = @rooms_for(lessons)
      space = rooms.sum(room => @space_in(room, crowd))
      sum = @expected_sum(crowd, lessons.map(lesson => lesson.course), space)
      "Too many lessons can only use {joined(rooms)}.\n{sum}"
    }
    :rooms_too_seldom_in(crowd) => {
      lessons = @lessons_in(crowd)
      block = lessons[0].block else panic("they're in no block")
      expect lessons.all(lesson => lesson.block == block) and not away.is_empty()
      sum = @expected_sum(crowd, lessons.map(_ => "the block {block}"), crowd.periods.size)
      "The rooms that the block {block} needs are too seldom in.\n{sum}"
    }
    :exhausted(lessons) => {
      expect not @can_place(lessons)
      names = counted(lessons.map(id => @lessons[id].course))
      "Every way to place these lessons breaks a rule, even with no others in the week:\n  {names}"
    }
  }
}

// Returns the lessons that a count would lose if they weren't pinned.
fn Model.counted_for_pins(self, cause: Cause) -> List<Size> {
  free = Model { ..self, pins: [] }
  (ids, shares, periods, rooms): (List<Size>, List<Share>, List<Size>, List<Size>?) = match cause {
    :people_overloaded(_, crowd)
      | :rivals_overloaded(crowd)
      | :rooms_overloaded(crowd)
      | :rooms_too_seldom_in(crowd) =>
        (crowd.shares.map(share => share.lesson), crowd.shares, crowd.periods, crowd.rooms)
    :too_few_turns(turns) => (turns.lessons, [], [], turns.rooms)
    :too_few_together(together) => (together.turns.lessons, [], [], together.turns.rooms)
    :rooms_away(id) => return if free.starts_of(@lessons[id]).is_empty() { [] } else { [id] }
    else => return []
  }

  in_time = shares.filter(share => free.starts_of(@lessons[share.lesson]).any(start => {
    periods.count(period => @fills(Slot { lesson: share.lesson, start, room: 0 }, period))
      < share.periods
  }))

  counted_rooms = @rooms_for(ids.map(id => @lessons[id]))
  ids.sorted().filter(id => {
    in_time.any(share => share.lesson == id)
      or (rooms is not none
        and free.rooms_for([@lessons[id]]).any(room => not counted_rooms.has(room)))
  })
}

// Returns the rooms whose time away takes something from a count.
fn Model.counted_as_away(self, cause: Cause) -> List<Text> {
  (shares, periods): (List<Share>, List<Size>) = match cause {
    :people_overloaded(_, crowd)
      | :rivals_overloaded(crowd)
      | :rooms_overloaded(crowd)
      | :rooms_too_seldom_in(crowd) => (crowd.shares, crowd.periods)
    :rooms_away(lesson) => ([Share { lesson, periods: 1 }], [])
    else => ([], [])
  }

  var names = List<Text>()
  for share in shares {
    lesson = @lessons[share.lesson]
    for start in @times_for(lesson) {
      filled = periods.count(period => start <= period < start + lesson.length)
      if filled < share.periods { names.append(@rooms_shutting_out(lesson, start)) }
    }
  }

  if cause is :rooms_overloaded(crowd) {
    names.append(
      @rooms_for(@lessons_in(crowd)).filter(room => @space_in(room, crowd) < periods.size)
    )
  }

  if cause is :too_few_turns(turns) {
    lessons = turns.lessons.map(id => @lessons[id])
    names.append(@rooms_for(lessons).filter(room => @turns_lost(room, lessons[0]) > 0))
  }

  if cause is :too_few_together(together) {
    lessons = together.turns.lessons.map(id => @lessons[id])
    for (start, width) in @widths(lessons) {
      if width == Set.of(lessons.map(lesson => lesson.course)).size { continue }
      names.append(@rooms_for(lessons).filter(room => @is_away_during(room, lessons[0], start)))
    }
  }

  @rooms.map(room => room.name).filter(name => names.has(name))
}
