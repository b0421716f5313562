// Draws schools that are too large to search, each around a timetable that only just fits. So it's
// known that each has a timetable, and that with one more lesson it has none.
import random { Rng }

pub data Borderline { possible: Text, impossible: Text }

// `sessions` has the names of the periods in each run that has no break.
data Week { text: Text, sessions: List<List<Text>> }

fn draw_week(edit rng: Rng, min_run: Int, max_run: Int) -> Week {
  var week = Week { text: "", sessions: [] }
  for day in 0..rng.between(4, 6) {
    var runs = List<Text>(), next = 1
    for _ in 0..rng.between(2, 3) {
      names = List.filled_by(rng.between(min_run, max_run), at => "{next + at}")
      next += names.size
      runs.push(names.join(", "))
      week.sessions.push(names.map(name => "D{day} {name}"))
    }

    week.text.add("day D{day}; periods {runs.join(" | ")}\n")
  }

  week
}

fn Week.periods(self) -> List<Text> { @sessions.flat_map(session => session) }

// Returns the field that leaves a teacher or a room just these periods.
fn Week.only_in(self, periods: [Text]) -> Text {
  away = @periods().filter(period => not periods.has(period))
  if away.is_empty() { "" } else { "; away {away.join(", ")}" }
}

// The courses compete for one class, or else for one hall.
data Contest { week: Week, is_for_hall: Bool }

fn Contest.course(self, name: Str, lessons: Str, periods: [Text]) -> Text {
  (students, needs) = if @is_for_hall { ("{name} set", "; needs floor") } else { ("9A", "") }
  """
    teacher {name} teacher{@week.only_in(periods)}
    class {name} set; students {name} student
    course {name}; teacher {name} teacher; students {students}
    lessons {name}; {lessons}{needs}

    """
}

// The singles leave space for `places` doubles and then for other singles, in the `spare` periods.
fn Contest.beside(self, singles: Str, places: Int, spare: [Text], edit rng: Rng) -> Borderline {
  var text = "{@week.text}room Hall; seats 9; has floor\nroom R1; seats 9\nclass 9A; students Ada\n"
  text.add(singles)
  for at, period in rng.sample(spare, rng.between(0, spare.size)) {
    odds = [0.1, 0.5, 1.0][rng.below(3)]
    open = @week.periods().filter(other => other == period or rng.chance(odds))
    text.add(@course("Other {at}", "singles 1", open))
  }

  if places > 0 {
    text.add(@course("Sport", "doubles {places}", @week.periods()))
  }

  Borderline { possible: text, impossible: text + @course("Dance", "doubles 1", @week.periods()) }
}

// Pinned singles cut the sessions into runs, which hold a double for every two periods.
pub fn draw_pinned_singles(edit rng: Rng) -> Borderline {
  contest = Contest { week: draw_week(edit rng, 2, 6), is_for_hall: rng.chance(0.5) }
  pinned = rng.sample(contest.week.periods(), rng.between(1, 10))
  var text = contest.course("Assembly", "singles {pinned.size}", contest.week.periods())
  for at, period in pinned { text.add("pin Assembly #{at + 1}; at {period}\n") }

  var places = 0, spare = List<Text>()
  for session in contest.week.sessions {
    for run in session.split_where(period => pinned.has(period)) {
      places += run.size / 2
      if run.size % 2 == 1 { spare.push(run[0]) }
    }
  }

  contest.beside(text, places, spare, edit rng)
}

// The week is in pairs of periods, and the singles' teachers are in for at most one half of each.
pub fn draw_singles_apart(edit rng: Rng) -> Borderline {
  contest = Contest { week: draw_week(edit rng, 2, 2), is_for_hall: rng.chance(0.5) }
  var pairs = copy contest.week.sessions, text = "", spare = List<Text>()
  rng.shuffle(edit pairs)
  for edit pair in pairs { rng.shuffle(edit pair) }
  for course in 0..rng.between(1, 2) {
    own = pairs[spare.size..spare.size + rng.between(1, 4)]
    odds = [0.3, 1.0][rng.below(2)]
    open = pairs.filter(pair => own.has(pair) or rng.chance(odds)).map(pair => pair[0])
    text.add(contest.course("French {course}", "singles {own.size}", open))
    spare.append(own.map(pair => pair[1]))
  }

  contest.beside(text, pairs.size - spare.size, spare, edit rng)
}

// Returns a school whose electives need a lab each for the lessons that are yet to be added, and
// the sessions in which there are enough labs for that. In any other, there's one too few.
fn draw_sciences(edit rng: Rng, electives: [Text]) -> (Text, Week, List<List<Text>>) {
  week = draw_week(edit rng, 2, 4)
  together = rng.sample(week.sessions, rng.between(0, 3))
  var labs = List.filled(electives.size + rng.below(3), List<Text>())
  for session in week.sessions {
    rng.shuffle(edit labs)
    count = if together.has(session) {
      rng.between(electives.size, labs.size)
    } else {
      electives.size - 1
    }

    for edit periods in labs[..count] { periods.extend(session) }
  }

  var text =
    "{week.text}room R1, R2, R3, R4; seats 9\nblock Sciences; electives {electives.join(", ")}\n"
  for at, periods in labs {
    text.add("room Lab {at}; seats 9; has lab{week.only_in(periods)}\n")
  }

  for name in electives {
    text.add("teacher {name} teacher\nclass {name} set; students {name} student\n")
    text.add("course {name}; teacher {name} teacher; students {name} set\n")
  }

  (text, week, together)
}

fn lessons(courses: [Text], singles: Int, doubles: Int, needs: Str = "; needs lab") -> Text {
  if singles + doubles == 0 { return "" }
  "lessons {courses.join(", ")}; singles {singles}; doubles {doubles}{needs}\n"
}

// The block's singles and doubles fill the sessions in which it has enough labs.
pub fn draw_labs_apart(edit rng: Rng) -> Borderline {
  electives = List.filled_by(rng.between(2, 4), at => "Science {at}")
  var (text, week, together) = draw_sciences(edit rng, electives)
  while together.is_empty() { (text, week, together) = draw_sciences(edit rng, electives) }

  (periods, places) = (together.sum(run => run.size), together.sum(run => run.size / 2))
  if rng.chance(0.3) {
    possible = text + lessons(electives, 0, places)
    return Borderline { possible, impossible: possible + lessons(electives, 0, 1) }
  }

  doubles = rng.between(0, places)
  possible = text + lessons(electives, periods - 2 * doubles, doubles)
  Borderline { possible, impossible: possible + lessons(electives, 1, 0) }
}

// Each lesson that needs no lab lets the block meet once while there's a lab too few.
pub fn draw_turns_in_labs_apart(edit rng: Rng) -> Borderline {
  electives = List.filled_by(rng.between(2, 3), at => "Science {at}")
  (text, week, together) = draw_sciences(edit rng, electives)
  periods = together.sum(run => run.size)
  theory = rng.between(1, min(3, (week.periods().size - periods) / electives.size))
  possible = text
    + lessons(electives, periods + theory * (electives.size - 1), 0)
    + lessons(electives, theory, 0, "")

  Borderline { possible, impossible: possible + lessons(electives, 1, 0) }
}
