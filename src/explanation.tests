import random
import ./budget { Budget }
import ./solver
import ./test_helpers/drawn { DrawnSchool, draw, draw_pinned, draw_with_rooms_away }
import ./test_helpers/fixtures { school_of, small_school, three_sciences }
import ./test_helpers/model { Model, ModelLesson, ModelRoom, Slot }

fn why(text: Str) -> Text {
  school = school_of(text)
  var budget = Budget(1h, 100_000)
  :impossible(cause, pinned) = solver.solve(school, edit budget, 1) else return "not impossible"
  of_impossible(school, cause, pinned).trim_prefix("Impossible: no timetable exists.\n")
}

fn why_with(old_text: Str, new_text: Str) -> Text { why(small_school.replace(old_text, new_text)) }

test why_with {
  "needs lab", "needs lab, kiln"                    => `Physics #1 needs a room with 2 seats, "lab" and "kiln", and there's none.`
  "1, 2 | 3", "1 | 2 | 3"                           => "Physics #1 is a double, but the week has no two periods in a row."
  "teacher Hugo\n", "teacher Hugo; away Mon\n"      => "Whenever Polish #1 and French #1 could be held, a teacher is away: see Curie and Hugo."
  "students Ben", "students 7A"                     => "Ada would be in both Polish and French, which run together in the block Languages."
  "Polish; singles 1", "Polish; singles 1; seats 3" => "Polish #1 and French #1 run together and need a room each, but can only use Hall."
}

test "a teacher isn't blamed for being away when the lesson couldn't be held anyway" {
  text = small_school
    .replace("Hugo\n", "Hugo; away Mon 2\n")
    .replace("Curie; students 7A", "Curie, Hugo; students 7A")
  expect why(text) == "Whenever Physics #1 could be held, a teacher is away: see Hugo."
}

fn why_pinned(pins: Str) -> Text { why("{small_school}\n{pins}") }

test why_pinned {
  "pin Physics #1; in Lab"   => "not impossible"
  "pin Physics #1; in Hall"  => `Physics #1 needs a room with 2 seats and "lab", but is pinned in Hall.`
  "pin Physics #1; at Mon 2" => "Physics #1 is pinned at Mon 2, but it's a double, and a break or the end of the day follows."
  "pin French #1; at Tue 1"  => "French #1 is pinned at Tue 1, but a teacher of the block Languages is away during it: see Curie."
}

test "a reason names the pins that it rests on, and no others" {
  expect why_pinned("pin Polish #1; at Mon 2\npin Physics #1; at Mon 1\npin French #1; in Hall")
    == """
      There's too much for Curie, Ada and Ben to attend.
      The lessons need 3 periods, but there's only space for 2.
        The lessons: Physics (1) and the block Languages (1)
        The periods open to them: Mon 1, Mon 2
      That rests on where Polish #1 is pinned.
      """

  expect why_pinned("pin Polish #1; in Hall\npin French #1; in Hall") == """
    Polish #1 and French #1 run together and need a room each, but can only use Hall.
    That rests on where Polish #1 is pinned.
    """
}

fn why_away(lab: Str, hall: Str, pins: Str = "") -> Text {
  why(
    "{small_school}\n{pins}"
      .replace("has lab", "has lab; away {lab}")
      .replace("seats 9", "seats 9; away {hall}")
  )
}

test why_away {
  "Tue", "Mon 1, Tue", "" => "not impossible"
  "Mon 2", "Tue", ""      => "Whenever Physics #1 could be held, the rooms that Physics needs are away: see Lab."
  "Tue", "Mon, Tue", ""   => "Whenever Polish #1 could be held, the rooms that the block Languages needs are away: see Hall."
}

test "a lesson that's pinned in a room while it's away" {
  expect why_away("Mon 3", "Tue", "pin Polish #1; at Mon 3; in Lab") == """
    Whenever Polish #1 could be held, the rooms that the block Languages needs are away: see Lab.
    That rests on where Polish #1 is pinned.
    """
}

test "a count leaves out the periods in which an elective has no room, and says so" {
  expect why_away("Tue", "Mon 3") == """
    There's too much for Curie, Ada and Ben to attend.
    The lessons need 3 periods, but there's only space for 2.
      The lessons: Physics (1) and the block Languages (1)
      The periods open to them: Mon 1, Mon 2
    That allows for the times when Hall is away.
    """
}

test "a school with no week" {
  text = """
    room Hall; seats 1
    teacher Hugo
    class 7A; students Ada
    course French; teacher Hugo; students Ada
    lessons French; singles 1
    """

  expect why(text) == "French #1 is a single, but the week has no periods."
}

test "people with too many lessons" {
  expect why_with("Physics; doubles 1", "Physics; singles 3; doubles 1") == """
    There's too much for Curie, Ada and Ben to attend.
    The lessons need 6 periods, but there's only space for 3.
      The lessons: Physics (4) and the block Languages (1)
      The periods open to them: Mon
    """
}

test "a room with too many doubles" {
  text = """
    day Mon; periods 1, 2, 3 | 4, 5, 6
    room Lab; seats 1; has lab
    teacher Curie, Bohr
    class 7A; students Ada, Ben
    course Chemistry; teacher Curie; students Ada
    course Physics; teacher Bohr; students Ben
    lessons Physics; doubles 2
    lessons Chemistry; doubles 1
    """

  expect why(text) == """
    Too many lessons can only use Lab.
    There are 3 doubles, but there's only space for 2.
      The doubles: Physics (2) and Chemistry (1)
      Each would have to fill one of: Mon 2, Mon 5
    """
}

const two_labs = """
  day Mon, Tue; periods 1, 2 | 3, 4
  room Lab 1; seats 1
  room Lab 2; seats 1; away Tue, Mon 1
  teacher Curie, Bohr
  class 7A; students Ada, Ben
  course Chemistry; teacher Curie; students Ada
  course Physics; teacher Bohr; students Ben
  """

test "a room has no space while it's away" {
  expect why("{two_labs}\nlessons Chemistry, Physics; singles 6") == """
    Too many lessons can only use Lab 1 and Lab 2.
    The lessons need 12 periods, but there's only space for 11.
      The lessons: Chemistry (6) and Physics (6)
      The periods open to them: Mon, Tue
    That allows for the times when Lab 2 is away.
    """
}

test "a room has no space for a double if it's away for either half" {
  expect why(
    "{two_labs}\nlessons Chemistry, Physics; doubles 3".replace("Tue, Mon 1", "Mon 1, Mon 4, Tue 1")
  ) == """
    Too many lessons can only use Lab 1 and Lab 2.
    There are 6 doubles, but there's only space for 5.
      The doubles: Chemistry (3) and Physics (3)
      Each would have to fill one of: Mon 2, Mon 4, Tue 2, Tue 4
    That allows for the times when Lab 2 is away.
    """
}

// Curie has Drama and Dance, which need the hall, and Maths, which doesn't. Returns who's blamed.
fn blamed(hall_away: Str, curie: Str, more: Str) -> Text {
  why("""
    day Mon, Tue; periods 1, 2
    room Hall; seats 9; has stage; away {hall_away}
    room R1; seats 9
    teacher Curie{curie}
    class 9A; students Ada, Ben, Cy
    course Drama; teacher Curie; students Ada
    course Dance; teacher Curie; students Ben
    course Maths; teacher Curie; students Cy
    lessons Drama, Dance; singles 1; needs stage
    lessons Maths; singles 1
    {more}
    """)
    .cut('\n').0
}

test blamed {
  "Tue, Mon 2", "", ""                  => "Too many lessons can only use Hall."
  "Tue, Mon 2", "; away Tue 2", "pin Maths #1; at Mon 1" => "Too many lessons can only use Hall."
  "Tue, Mon 2", "; away Tue, Mon 2", "" => "There's too much for Curie to attend."
  "Mon 2", "; away Tue", ""             => "There's too much for Curie to attend."
  "Tue", "", "pin Maths #1; at Mon 1"   => "There's too much for Curie to attend."
  "Tue", "", ""                         => "not impossible"
}

test "a room isn't blamed, or counted, if none of the lessons could use it" {
  var text = """
    day Mon, Tue; periods 1
    room R1; seats 1; has a
    room R2; seats 1; has a, b
    room R3; seats 1; has b, c
    room R4; seats 1; has c
    room Gym; seats 1; has gym
    """

  for at, need in ["a", "a", "b", "b", "c", "c", "gym"] {
    text.add("\nteacher T{at}; away {if need == "gym" { "Mon" } else { "Tue" }}")
    text.add("\nclass K{at}; students S{at}\ncourse C{at}; teacher T{at}; students S{at}")
    text.add("\nlessons C{at}; singles 1; needs {need}")
  }

  expect why(text) == """
    Too many lessons can only use R1, R2, R3 and R4.
    The lessons need 6 periods, but there's only space for 4.
      The lessons: C0 (1), C1 (1), C2 (1), C3 (1), C4 (1) and C5 (1)
      The periods open to them: Mon
    """
}

test "lessons that all clash, though nobody has more than two of them" {
  text = """
    day Mon; periods 1, 2
    room R1, R2, R3; seats 2
    teacher T1, T2, T3
    class 7A; students Ada, Ben, Cy
    course Art; teacher T1; students Ada, Ben
    course Drama; teacher T2; students Ben, Cy
    course Music; teacher T3; students Cy, Ada
    lessons Art, Drama, Music; singles 1
    """

  expect why(text) == """
    No two of these lessons can overlap, since any two share a teacher or a student.
    The lessons need 3 periods, but there's only space for 2.
      The lessons: Art (1), Drama (1) and Music (1)
      The periods open to them: Mon
    """
}

test "lessons that only a search shows to be impossible" {
  text = """
    day Mon; periods 1, 2
    room R1, R2; seats 1
    teacher Curie; away Mon 2
    teacher Bohr; away Mon 2
    teacher Hugo
    class 7A; students Ada, Ben
    course Physics; teacher Curie; students Ada
    course Chemistry; teacher Bohr; students Ben
    course French; teacher Hugo; students Ada
    course Latin; teacher Hugo; students Ben
    lessons Physics, Chemistry, French, Latin; singles 1
    """

  expect why(text) == """
    Every way to place these lessons breaks a rule, even with no others in the week:
      Physics (1), Chemistry (1), French (1) and Latin (1)
    """

  expect why("{text}\npin French #1; in R1\npin Physics #1; at Mon 1") == why(text)
}

test "a block isn't impossible for the order in which its lessons are listed" {
  text = """
    day Mon; periods 1, 2
    room Lab; seats 1; has lab
    room Hall; seats 1
    teacher Curie, Darwin
    class 7A; students Ada, Ben
    course Chemistry; teacher Curie; students Ada
    course Biology; teacher Darwin; students Ben
    block Science; electives Chemistry, Biology
    lessons Chemistry; singles 1; needs lab
    lessons Chemistry; singles 1
    """

  in_lab = "\nlessons Biology; singles 1; needs lab"
  anywhere = "\nlessons Biology; singles 1"
  expect why(text + anywhere + in_lab) == "not impossible"
  expect why(text + in_lab + anywhere) == "not impossible"
}

test "a block has no turns in a room while it's away" {
  text = "{three_sciences}\nroom Annex; seats 30; has lab; away Mon 1, Mon 2, Mon 3"
  expect why(text) == "not impossible"
  expect why("{text}, Mon 4") == """
    Too many singles of the block Sciences can only use Lab and Annex.
    There are 3, but each elective has 2 singles and they run together, so there's only space for 2.
      The singles: Bio (1), Chem (1) and Physics (1)
    That allows for the times when Annex is away.
    """
}

test "a block's people aren't blamed if it has a room to spare whenever it has enough" {
  text = """
    day Mon, Tue; periods 1, 2, 3
    room Lab 1; seats 1
    room Lab 2, Lab 3; seats 1; away Mon
    teacher Darwin, Curie
    class 10A; students Ada, Ben
    course Bio; teacher Darwin; students Ada
    course Chem; teacher Curie; students Ben
    lessons Bio, Chem; singles 2; doubles 1
    block Sciences; electives Bio, Chem
    """

  expect why(text) == """
    The rooms that the block Sciences needs are too seldom in.
    The lessons need 4 periods, but there's only space for 3.
      The lessons: the block Sciences (3)
      The periods open to them: Tue
    That allows for the times when Lab 2 and Lab 3 are away.
    """
}

test "an open question names the hardest courses and blocks" {
  expect of_open(school_of(small_school), 2000, [1, 2, 0]) == """
    Still open: the budget ran out after 2,000 steps.
    A timetable may or may not exist. Try a larger budget or another --seed.
    The hardest to place: the block Languages and Physics.
    """
}

// The rest compares explanations with the model. It takes from a cause only which lessons, people
// and periods to blame, tests those, and works out every name and number by itself.

fn listed(names: [Text], max_named: Size = 99) -> Text {
  if names.size > max_named + 1 {
    return "{names[..max_named].join(", ")} and {names.size - max_named} others"
  }

  text = names.join(", ")
  (others, last) = text.cut_last(',')
  if last is some(name) { "{others} and{name}" } else { text }
}

fn counted(names: [Text]) -> Text {
  listed(Set.of(names).keys().map(name => "{name} ({names.count(other => other == name)})"))
}

fn subsets<T: Copy>(items: [T]) -> List<List<T>> {
  var found: List<List<T>> = [[]]
  for item in items { found.append(found.map(set => set + [item])) }
  found
}

fn Model.running_with(self, lesson: ModelLesson) -> List<ModelLesson> {
  @lessons.filter(other => other.meeting == lesson.meeting)
}

// Pins can pair a block's lessons other than as they're listed.
fn Model.are_paired(self, a: ModelLesson, b: ModelLesson) -> Bool {
  if @pins.is_empty() { return a.meeting == b.meeting }
  a.length == b.length and @running_with(a).any(other => other.course == b.course)
}

fn Model.people_of(self, lesson: ModelLesson) -> List<Text> {
  @running_with(lesson).flat_map(other => other.teachers + other.students)
}

fn Model.periods(self) -> List<Size> { List.filled_by(@week.size, period => Size(period)) }

// Returns the starts that the lesson could have if no room were ever away.
fn Model.times_for(self, lesson: ModelLesson) -> List<Size> {
  @periods()
    .filter(start => @running_with(lesson).all(other => @can_start(other, start)))
    .filter(start => (@pin_of(lesson)?.time else @week[start].label()) == @week[start].label())
}

fn Model.is_away_during(self, name: Str, lesson: ModelLesson, start: Int) -> Bool {
  @is_away(name, start) or @is_away(name, start + lesson.length - 1)
}

// Returns the lessons of the electives that would have no room then, even with no pins. If there
// are none, it's those of the first set of electives that would have fewer rooms than one each.
fn Model.short_of_rooms(self, lesson: ModelLesson, start: Size) -> List<ModelLesson> {
  in_step = @lessons.filter(other => {
    other.block is not none and (other.block, other.length) == (lesson.block, lesson.length)
  })

  var roomless = List<ModelLesson>(), first = List<ModelLesson>()
  for set in subsets(Set.of(in_step.map(other => other.course)).keys()) {
    own = in_step.filter(other => set.has(other.course))
    suitable = @rooms.filter(room => own.any(other => other.fits(room)))
    if suitable.size < set.size { return [] }  // The rooms' time away isn't to blame.

    open = suitable.count(room => not @is_away_during(room.name, lesson, start))
    if open < set.size and set.size == 1 { roomless.extend(own) }
    if open < set.size and first.is_empty() { first = own }
  }

  if roomless.is_empty() { first } else { roomless }
}

// Returns the lesson's rooms if they're all away, and those whose absence leaves its block short.
fn Model.rooms_shutting_out(self, lesson: ModelLesson, start: Size) -> List<Text> {
  own = @rooms_for([lesson])
  has_none = own.all(room => @is_away_during(room, lesson, start))
  @rooms_for(@short_of_rooms(lesson, start) + if has_none { [lesson] } else { [] })
    .filter(room => @is_away_during(room, lesson, start))
}

fn Model.starts_of(self, lesson: ModelLesson) -> List<Size> {
  @times_for(lesson).filter(start => {
    @short_of_rooms(lesson, start).is_empty()
      and @rooms_for([lesson]).any(room => not @is_away_during(room, lesson, start))
  })
}

fn Model.can_use(self, lesson: ModelLesson, room: ModelRoom) -> Bool {
  lesson.fits(room) and (@pin_of(lesson)?.room else room.name) == room.name
}

fn Model.rooms_for(self, lessons: [ModelLesson]) -> List<Text> {
  @rooms.filter(room => lessons.any(lesson => @can_use(lesson, room))).map(room => room.name)
}

fn Model.lessons_in(self, crowd: Crowd) -> List<ModelLesson> {
  expect Set.of(crowd.shares.map(share => share.lesson)).size == crowd.shares.size
  crowd.shares.map(share => @lessons[share.lesson])
}

fn Model.times(self, periods: [Size]) -> Text {
  Set.of(periods.map(id => {
    is_whole_day = @periods().all(other => @week[other].day != @week[id].day or periods.has(other))
    if is_whole_day { @week[id].day } else { @week[id].label() }
  }))
    .keys()
    .join(", ")
}

// Counts the crowd's periods that a lesson as long as one of its own could fill in the room.
fn Model.space_in(self, room: Str, crowd: Crowd) -> Int {
  crowd.periods.count(period => @lessons_in(crowd).any(lesson => {
    any start in max(period - lesson.length + 1, 0)..period + 1 {
      @is_unbroken(lesson, start) and not @is_away_during(room, lesson, start)
    }
  }))
}

fn Model.open_to(self, lessons: [ModelLesson]) -> List<Size> {
  @periods().filter(period => {
    lessons.any(lesson => @starts_of(lesson).any(start => start <= period < start + lesson.length))
  })
}

fn Model.expected_sum(self, crowd: Crowd, names: [Text], space: Int) -> Text {
  lessons = @lessons_in(crowd)
  open = @open_to(lessons)
  if open == crowd.periods {
    needed = lessons.sum(lesson => lesson.length)
    expect needed > space
    return """
      The lessons need {needed} periods, but there's only space for {space}.
        The lessons: {counted(names)}
        The periods open to them: {@times(open)}
      """
  }

  expect lessons.size > space
  var singles = List<Text>(), doubles = List<Text>()
  for at, lesson in lessons {
    expect @starts_of(lesson)
      .all(start => crowd.periods.has(start) or crowd.periods.has(start + lesson.length - 1))
    if lesson.length == 1 { singles.push(names[at]) } else { doubles.push(names[at]) }
  }

  expect not doubles.is_empty()
  if not singles.is_empty() {
    return """
      There are {lessons.size} lessons, but there's only space for {space}.
        The {singles.size} single{if singles.size > 1 { "s" } else { "" }}: {counted(singles)}
        The {doubles.size} double{if doubles.size > 1 { "s" } else { "" }}: {counted(doubles)}
        Each would have to fill one of: {@times(crowd.periods)}
      """
  }

  """
    There are {lessons.size} doubles, but there's only space for {space}.
      The doubles: {counted(names)}
      Each would have to fill one of: {@times(crowd.periods)}
    """
}

// Says whether the lessons could each have a time to itself, if no room were ever away.
fn Model.have_time(self, lessons: [ModelLesson], taken: [Int] = []) -> Bool {
  lesson = lessons.first() else return true
  @times_for(lesson).any(start => {
    periods: List<Int> = [start, start + lesson.length - 1]
    not periods.any(period => taken.has(period)) and @have_time(lessons[1..], taken + periods)
  })
}

// Says whether some of the lessons have a room that's away, and need more periods than their rooms
// have left, whoever attends.
fn Model.are_too_many_for_rooms(self, lessons: [ModelLesson]) -> Bool {
  anyone = Model { ..self, lessons: @lessons.map(lesson => ModelLesson { ..lesson, teachers: [] }) }
  subsets(lessons).any(some_lessons => {
    rooms = @rooms_for(some_lessons)
    space =
      anyone.open_to(some_lessons).sum(period => rooms.count(room => not @is_away(room, period)))
    rooms.any(room => not @away[room].is_empty())
      and some_lessons.sum(lesson => lesson.length) > space
  })
}

fn Model.expected_sum_of_rivals(self, crowd: Crowd) -> Text {
  lessons = @lessons_in(crowd)

  // People aren't blamed for what only the rooms lack. Pins may pair a block in another way.
  held = if @pins.is_empty() { lessons.flat_map(lesson => @running_with(lesson)) } else { lessons }
  expect not (@have_time(lessons) and @are_too_many_for_rooms(held))

  for at, lesson in lessons {
    for other in lessons[..at] {
      expect lesson.meeting != other.meeting
      expect @people_of(lesson).any(name => @people_of(other).has(name))
    }
  }

  names = lessons.map(lesson => lesson.block.map(block => "the block {block}") else lesson.course)
  @expected_sum(crowd, names, crowd.periods.size)
}

fn Model.expected_no_time(self, meeting: [ModelLesson]) -> Text {
  lesson = meeting[0]
  expect Set.of(meeting.map(other => other.course)).size == @running_with(lesson).size
  expect meeting.size == @running_with(lesson).size
    and meeting.all(other => @are_paired(lesson, other))
  expect Model { ..self, pins: [] }.times_for(lesson).is_empty()
  starts = @periods().filter(start => @is_unbroken(lesson, start))
  if starts.is_empty() {
    return "{lesson.label} is a double, but the week has no two periods in a row."
  }

  absent = Set.of(meeting.flat_map(other => other.teachers)).keys().filter(teacher => {
    starts.any(start => @is_away(teacher, start) or @is_away(teacher, start + lesson.length - 1))
  })

  labels = listed(meeting.map(other => other.label))
  "Whenever {labels} could be held, a teacher is away: see {listed(absent)}."
}

fn Model.expected_bad_start(self, lesson: ModelLesson, start: Size) -> Text {
  expect @pin_of(lesson)?.time == @week[start].label() and @times_for(lesson).is_empty()
  pinned = "{lesson.label} is pinned at {@week[start].label()}"
  if not @is_unbroken(lesson, start) {
    return "{pinned}, but it's a double, and a break or the end of the day follows."
  }

  in_step = @lessons.filter(
    other => other.block is not none
      and (other.block, other.length) == (lesson.block, lesson.length)
  )
  absent = Set.of(lesson.teachers + in_step.flat_map(other => other.teachers))
    .keys()
    .filter(teacher => @is_away(teacher, start) or @is_away(teacher, start + lesson.length - 1))

  whose = lesson.block.map(block => "the block {block}") else lesson.course
  "{pinned}, but a teacher of {whose} is away during it: see {listed(absent)}."
}

// Returns how many of the meetings of the lesson's block the room has to miss by being away.
fn Model.turns_lost(self, room: Str, lesson: ModelLesson) -> Int {
  meetings = @lessons.count(other => (other.course, other.length) == (lesson.course, lesson.length))
  times = Model { ..self, pins: [] }.times_for(lesson)
  open = times.filter(start => not @is_away_during(room, lesson, start))
  if open == times { 0 } else { max(meetings - open.size, 0) }
}

// Returns each start of the lessons' block, with how many of them could have their rooms then.
fn Model.widths(self, lessons: [ModelLesson]) -> List<(Size, Int)> {
  electives = Set.of(lessons.map(lesson => lesson.course)).size
  Model { ..self, pins: [] }.times_for(lessons[0]).map(start => {
    open = @rooms_for(lessons).count(room => not @is_away_during(room, lessons[0], start))
    (start, Int(min(open, electives)))
  })
}

fn Model.expected_together(self, ids: [Size]) -> Text {
  lessons = ids.map(id => @lessons[id])
  meetings =
    @lessons.count(other => (other.course, other.length) == (lessons[0].course, lessons[0].length))
  best = @widths(lessons).sorted_by(((_, width)) => -width)[..meetings]
  least = best[meetings - 1].1
  starts = best.filter(((_, width)) => width > least).map(((start, _)) => start).sorted()
  listing = if starts.is_empty() { "none" } else { "{starts.size} ({@times(starts)})" }
  turns = @expected_turns(ids, best.sum(((_, width)) => width))
  "{turns}\n  The starts at which {least + 1} of those rooms are in: {listing}"
}

// Unless the space is given, each room has a turn at each meeting that it isn't away for.
fn Model.expected_turns(self, ids: [Size], given_space: Int? = none) -> Text {
  lessons = Set.of(ids).keys().map(id => @lessons[id])
  (block, kind) = (lessons[0].block else panic("they're in no block"), lessons[0].kind())
  expect lessons.all(lesson => lesson.block == block and lesson.kind() == kind)
  rooms = @rooms_for(lessons)
  in_block = @lessons.filter(lesson => lesson.block == block and lesson.kind() == kind)
  meetings = Set.of(in_block.map(lesson => lesson.meeting)).size
  space =
    given_space else (meetings * rooms.size - rooms.sum(room => @turns_lost(room, lessons[0])))
  expect lessons.size > space
  if meetings == 1 {
    labels = listed(lessons.map(lesson => lesson.label))
    return "{labels} run together and need a room each, but can only use {listed(rooms)}."
  }

  """
    Too many {kind}s of the block {block} can only use {listed(rooms)}.
    There are {lessons.size}, but each elective has {meetings} {kind}s and they run together, so there's only space for {space}.
      The {kind}s: {counted(lessons.map(lesson => lesson.course))}
    """
}

fn Model.expected_pinned_apart(self, lessons: [ModelLesson]) -> Text {
  (block, kind) = (lessons[0].block else panic("they're in no block"), lessons[0].kind())
  expect lessons.all(lesson => lesson.block == block and lesson.kind() == kind)
  times = Set.of(lessons.filter_map(lesson => @pin_of(lesson)?.time)).size
  count = @lessons.count(other => other.course == lessons[0].course and other.kind() == kind)
  expect times == lessons.size and times > count
  """
    {listed(lessons.map(lesson => lesson.label))} are pinned at {times} different periods.
    But each elective of the block {block} has {count} {kind}{if count > 1 { "s" } else { "" }}, and they run together.
    """
}

fn expected_need(lesson: ModelLesson) -> Text {
  seats = max(lesson.seats, lesson.students.size).with_noun("seat", "seats")
  needs = listed([seats] + lesson.needs.map(need => "\"{need}\""))
  "{lesson.label} needs a room with {needs}"
}

// `away` has the rooms whose time away has a part in the cause.
fn Model.expected_explanation(self, cause: Cause, away: [Text] = []) -> Text {
  match cause {
    :no_room(id) => {
      expect not @rooms.any(room => @lessons[id].fits(room))
      "{expected_need(@lessons[id])}, and there's none."
    }
    :bad_pinned_room(id, _) => {
      lesson = @lessons[id]
      expect @rooms_for([lesson]).is_empty() and @rooms.any(room => lesson.fits(room))
      "{expected_need(lesson)}, but is pinned in {@pin_of(lesson)?.room else panic("no pin")}."
    }
    :no_time(lessons) => @expected_no_time(lessons.map(id => @lessons[id]))
    :bad_pinned_start(id, start) => @expected_bad_start(@lessons[id], start)
    :rooms_away(id) => {
      lesson = @lessons[id]
      expect @starts_of(lesson).is_empty() and not @times_for(lesson).is_empty()
      whose = lesson.block.map(block => "the block {block}") else lesson.course
      "Whenever {lesson.label} could be held, the rooms that {whose} needs are away: see {listed(away)}."
    }
    :double_booked(a, b) => {
      (first, second) = (@lessons[a], @lessons[b])
      both = (first.teachers + first.students).filter(name => second.has(name))
      expect a != b and @are_paired(first, second) and not both.is_empty()
      block = first.block else panic("only a block's lessons run together")
      courses = "{first.course} and {second.course}"
      "{listed(both, 3)} would be in both {courses}, which run together in the block {block}."
    }
    :too_few_turns(turns) => @expected_turns(turns.lessons)
    :too_few_together(together) => @expected_together(together.turns.lessons)
    :pinned_apart(lessons) => @expected_pinned_apart(lessons.map(id => @lessons[id]))
    :people_overloaded(people, crowd) => {
      everyone = @teachers + @students
      names = people.map(id => everyone[id])
      for lesson in @lessons_in(crowd) { expect names.all(name => @people_of(lesson).has(name)) }
      "There's too much for {listed(names, 3)} to attend.\n{@expected_sum_of_rivals(crowd)}"
    }
    :rivals_overloaded(crowd) => {
      rule = "No two of these lessons can overlap, since any two share a teacher or a student."
      "{rule}\n{@expected_sum_of_rivals(crowd)}"
    }
    :rooms_overloaded(crowd) => {
      lessons = @lessons_in(crowd)
      rooms = @rooms_for(lessons)
      space = rooms.sum(room => @space_in(room, crowd))
      sum = @expected_sum(crowd, lessons.map(lesson => lesson.course), space)
      "Too many lessons can only use {listed(rooms)}.\n{sum}"
    }
    :rooms_too_seldom_in(crowd) => {
      lessons = @lessons_in(crowd)
      block = lessons[0].block else panic("they're in no block")
      expect lessons.all(lesson => lesson.block == block) and not away.is_empty()
      sum = @expected_sum(crowd, lessons.map(_ => "the block {block}"), crowd.periods.size)
      "The rooms that the block {block} needs are too seldom in.\n{sum}"
    }
    :exhausted(lessons) => {
      expect not @can_place(lessons)
      names = counted(lessons.map(id => @lessons[id].course))
      "Every way to place these lessons breaks a rule, even with no others in the week:\n  {names}"
    }
  }
}

test "on drawn schools, every name and number in an explanation is as the model says" {
  var rng = random.new(2), all_text = ""
  for _ in 0..5000 {
    drawn = draw(edit rng, :tight)
    school = drawn.parsed()
    var budget = Budget(1h, 1_000_000)
    :impossible(cause, pinned) = solver.solve(school, edit budget, 1) else continue
    expected = "Impossible: no timetable exists.\n{Model(drawn).expected_explanation(cause)}"
    expect of_impossible(school, cause, pinned) == expected
    all_text.add(expected)
  }

  for words in [
    "there's none", "in a row", "is away", "in both", "a room each", "to attend", "No two",
    "Too many", "Every way", "The doubles", "The lessons", "each elective has",
  ] {
    expect all_text.contains(words)
  }
}

// Returns the lessons that a count would lose if they weren't pinned.
fn Model.counted_for_pins(self, cause: Cause) -> List<Size> {
  free = Model { ..self, pins: [] }
  (ids, shares, periods, rooms): (List<Size>, List<Share>, List<Size>, List<Size>?) = match cause {
    :people_overloaded(_, crowd)
      | :rivals_overloaded(crowd)
      | :rooms_overloaded(crowd)
      | :rooms_too_seldom_in(crowd) =>
        (crowd.shares.map(share => share.lesson), crowd.shares, crowd.periods, crowd.rooms)
    :too_few_turns(turns) => (turns.lessons, [], [], turns.rooms)
    :too_few_together(together) => (together.turns.lessons, [], [], together.turns.rooms)
    :rooms_away(id) => return if free.starts_of(@lessons[id]).is_empty() { [] } else { [id] }
    else => return []
  }

  in_time = shares.filter(share => free.starts_of(@lessons[share.lesson]).any(start => {
    periods.count(period => @fills(Slot { lesson: share.lesson, start, room: 0 }, period))
      < share.periods
  }))

  counted_rooms = @rooms_for(ids.map(id => @lessons[id]))
  ids.sorted().filter(id => {
    in_time.any(share => share.lesson == id)
      or (rooms is not none
        and free.rooms_for([@lessons[id]]).any(room => not counted_rooms.has(room)))
  })
}

// Returns the rooms whose time away takes something from a count.
fn Model.counted_as_away(self, cause: Cause) -> List<Text> {
  (shares, periods): (List<Share>, List<Size>) = match cause {
    :people_overloaded(_, crowd)
      | :rivals_overloaded(crowd)
      | :rooms_overloaded(crowd)
      | :rooms_too_seldom_in(crowd) => (crowd.shares, crowd.periods)
    :rooms_away(lesson) => ([Share { lesson, periods: 1 }], [])
    else => ([], [])
  }

  var names = List<Text>()
  for share in shares {
    lesson = @lessons[share.lesson]
    for start in @times_for(lesson) {
      filled = periods.count(period => start <= period < start + lesson.length)
      if filled < share.periods { names.append(@rooms_shutting_out(lesson, start)) }
    }
  }

  if cause is :rooms_overloaded(crowd) {
    names.append(
      @rooms_for(@lessons_in(crowd)).filter(room => @space_in(room, crowd) < periods.size)
    )
  }

  if cause is :too_few_turns(turns) {
    lessons = turns.lessons.map(id => @lessons[id])
    names.append(@rooms_for(lessons).filter(room => @turns_lost(room, lessons[0]) > 0))
  }

  if cause is :too_few_together(together) {
    lessons = together.turns.lessons.map(id => @lessons[id])
    for (start, width) in @widths(lessons) {
      if width == Set.of(lessons.map(lesson => lesson.course)).size { continue }
      names.append(@rooms_for(lessons).filter(room => @is_away_during(room, lessons[0], start)))
    }
  }

  @rooms.map(room => room.name).filter(name => names.has(name))
}

// Returns the explanation, if the school is impossible.
fn expect_right_explanation(drawn: DrawnSchool) -> Text? {
  (school, model) = (drawn.parsed(), Model(drawn))
  var budget = Budget(1h, 1_000_000)
  :impossible(cause, pinned) = solver.solve(school, edit budget, 1) else return none
  if cause is not :exhausted(_) { expect pinned == model.counted_for_pins(cause) }

  pins = pinned.map(id => model.pin_of(model.lessons[id]) else panic("it has no pin"))
  away = Model { ..model, pins }.counted_as_away(cause)
  var expected = "Impossible: no timetable exists.\n{model.expected_explanation(cause, away)}"
  if cause is not :rooms_away(_) {
    if away is [room] {
      expected.add("\nThat allows for the times when {room} is away.")
    }

    if away.size > 1 {
      expected.add("\nThat allows for the times when {listed(away)} are away.")
    }
  }

  labels = pins.map(pin => pin.lesson)
  if labels is [label] { expected.add("\nThat rests on where {label} is pinned.") }
  if labels.size > 1 {
    expected.add("\nThat rests on where {listed(labels)} are pinned.")
  }

  expect of_impossible(school, cause, pinned) == expected
  expected
}

test "with pins too, an explanation is as the model says, and names the pins that it needs" {
  set_time_limit(120s)
  var rng = random.new(9), all_text = ""
  for _ in 0..3000 {
    all_text.add(expect_right_explanation(draw_pinned(edit rng)) else continue)
  }

  for words in [
    "but is pinned in", "but it's a double", "away during it", "different periods", "is pinned.",
    "are pinned.", "The 1 single",
  ] {
    expect all_text.contains(words)
  }
}

test "an explanation names just the rooms whose time away has a part in it" {
  set_time_limit(120s)
  var rng = random.new(16), all_text = ""
  for _ in 0..3000 {
    all_text.add(expect_right_explanation(draw_with_rooms_away(edit rng)) else continue)
  }

  for words in [
    "needs are away",
    "is away.",
    "are away.",
    "away.\nThat rests on",
    "are in: none",
    "are in: 1",
  ] {
    expect all_text.contains(words)
  }
}
