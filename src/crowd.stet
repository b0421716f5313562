// The counting argument: some lessons can't all have their share of some periods, because those
// periods don't hold that much.
import ./facts { Facts }
import ./rules
import ./school { Length, Lesson, Placement, School }

// That a lesson fills at least this many of a crowd's periods.
pub data Share { lesson: Size, periods: u8 }

pub data Crowd {
  shares: List<Share>,
  periods: List<Size>,
  // The only rooms that the lessons can use. If this is none, no two of the lessons may overlap.
  rooms: List<Size>?,
}

pub spec fn filled(lesson: Lesson, start: Int, periods: [Size]) -> Int {
  periods.count(period => start <= period < start + lesson.length)
}

pub spec fn has_share(
  school: School,
  timetable: [Placement?],
  periods: [Size],
  share: Share,
) -> Bool {
  share.lesson < school.lessons.size
    and share.lesson < timetable.size
    and timetable[share.lesson] is some(placed)
    and filled(school.lessons[share.lesson], placed.start, periods) >= share.periods
}

// Returns how many of the crowd's periods a lesson fills if it starts then.
pub fn Crowd.filled_by(self, lesson: Lesson, start: Size) -> Size {
  claim result == filled(lesson, start, @periods)

  @periods.count(period => start <= period < start + lesson.length)
}

spec fn is_open(school: School, room: Int, period: Int) -> Bool {
  school.rooms.get(room) is some(found) and every away in found.away { away != period }
}

spec fn is_open_beside(school: School, room: Int, period: Int, other: Int) -> Bool {
  school.periods.get(period) is some(a)
    and school.periods.get(other) is some(b)
    and a.day == b.day
    and a.session == b.session
    and is_open(school, room, other)
}

// The room isn't away in the period, nor for a double's other half.
pub spec fn holds(school: School, room: Int, length: Int, period: Int) -> Bool {
  is_open(school, room, period)
    and (length == 1
      or is_open_beside(school, room, period, period - 1)
      or is_open_beside(school, room, period, period + 1))
}

pub spec fn shortest(school: School, crowd: Crowd) -> Int {
  has_only_doubles = every share in crowd.shares { school.lessons.get(share.lesson)?.length == 2 }
  if has_only_doubles { 2 } else { 1 }
}

// How many of the crowd's lessons the period can hold.
spec fn width(school: School, crowd: Crowd, period: Int) -> Int {
  rooms = crowd.rooms else return 1
  rooms.count(room => holds(school, room, shortest(school, crowd), period))
}

pub spec fn space_for(school: School, crowd: Crowd) -> Int {
  crowd.periods.sum(period => width(school, crowd, period))
}

pub fn can_hold(school: School, room: Size, length: Length, period: Size) -> Bool {
  claim result == holds(school, room, length, period)

  (away, now) = (school.rooms[room].away[..], school.periods[period])
  not away.has(period)
    and (length == 1 or [period - 1, period + 1].any(other => {
      school.periods.get(other) is some(then)
        and then.day == now.day
        and then.session == now.session
        and not away.has(other)
    }))
}

pub fn Crowd.min_length(self, school: School) -> Length {
  claim result == shortest(school, self)

  if @shares.all(share => school.lessons[share.lesson].length == 2) { 2 } else { 1 }
}

// Returns how many shares the crowd's periods hold between them.
pub fn Crowd.space(self, school: School) -> Int {
  claim result == space_for(school, self)

  rooms = @rooms else return @periods.size
  length = @min_length(school)
  @periods.sum(period => rooms.count(room => can_hold(school, room, length, period)))
}

// Returns true only if no valid timetable gives each of the lessons its share.
pub fn Crowd.is_too_large(self, facts: Facts) -> Bool {
  require every share in @shares { share.lesson < facts.school.lessons.size }
  claim every timetable: List<Placement?> {
    if result and rules.is_valid_so_far(facts.school, timetable) {
      not every share in @shares { has_share(facts.school, timetable, @periods, share) }
    }
  }

  if @shares.sum(share => Int(share.periods)) <= @space(facts.school) { return false }
  if not @is_confined(facts) { return false }

  prove every timetable: List<Placement?> {
    if rules.is_valid_so_far(facts.school, timetable) {
      not every share in @shares { has_share(facts.school, timetable, @periods, share) }
    }
  } by {
    if every share in @shares { has_share(facts.school, timetable, @periods, share) } {
      shares_fit(facts.school, timetable, self)
    }
  }

  true
}

// Checks that the lessons really compete: for the rooms, or for each other's people.
fn Crowd.is_confined(self, facts: Facts) -> Bool {
  require every share in @shares { share.lesson < facts.school.lessons.size }
  claim every timetable: List<Placement?> {
    if result
        and rules.is_valid_so_far(facts.school, timetable)
        and (every share in @shares { timetable[share.lesson] is not none }) {
      competes(facts.school, timetable, self)
    }
  }

  for at, share in @shares {
    if @rooms is some(rooms) {
      if @shares[..at].any(other => other.lesson == share.lesson) { return false }
      if not facts.good_rooms[share.lesson].all(room => rooms.has(room)) { return false }
    } else {
      for other in @shares[..at] {
        if not facts.keeps_apart(share.lesson, other.lesson) { return false }
      }
    }
  }

  true
}

// The rest is the proof. Each lesson has a lane, which is its room, or 0 if the crowd has no rooms.
// No lane holds two lessons in one period, so a period holds at most as many as it has open lanes.

spec fn is_in(school: School, timetable: [Placement?], share: Share, period: Int) -> Bool {
  share.lesson < school.lessons.size
    and share.lesson < timetable.size
    and timetable[share.lesson] is some(placed)
    and placed.start <= period < placed.start + school.lessons[share.lesson].length
}

spec fn lanes(crowd: Crowd) -> [Size] { crowd.rooms else [0] }

spec fn lane(timetable: [Placement?], crowd: Crowd, share: Share) -> Size {
  if crowd.rooms is not none and timetable.get(share.lesson) is some(some(placed)) {
    placed.room
  } else {
    0
  }
}

spec fn compete(school: School, timetable: [Placement?], crowd: Crowd, a: Share, b: Share) -> Bool {
  every period: Size {
    if is_in(school, timetable, a, period) and is_in(school, timetable, b, period) {
      lane(timetable, crowd, a) != lane(timetable, crowd, b)
    }
  }
}

spec fn competes(school: School, timetable: [Placement?], crowd: Crowd) -> Bool {
  every j in 0..crowd.shares.size {
    lanes(crowd).has(lane(timetable, crowd, crowd.shares[j])) and every i in 0..j {
      compete(school, timetable, crowd, crowd.shares[j], crowd.shares[i])
    }
  }
}

proof fn period_holds_few(school: School, timetable: [Placement?], crowd: Crowd, period: Size) {
  require rules.is_valid_so_far(school, timetable), competes(school, timetable, crowd)
  claim crowd.shares.count(share => is_in(school, timetable, share, period))
    <= width(school, crowd, period)

  present = crowd.shares.filter(share => is_in(school, timetable, share, period))
  open = lanes(crowd)
    .filter(room => crowd.rooms is none or holds(school, room, shortest(school, crowd), period))
  pigeonhole(present, share => lane(timetable, crowd, share), open)
}

// The table of lessons against periods has the same total by rows as by columns.
proof fn shares_fit(school: School, timetable: [Placement?], crowd: Crowd) {
  require rules.is_valid_so_far(school, timetable), competes(school, timetable, crowd)
  claim if every share in crowd.shares { has_share(school, timetable, crowd.periods, share) } {
    crowd.shares.sum(share => Int(share.periods)) <= space_for(school, crowd)
  }

  sum_by_rows_or_columns(
    crowd.shares,
    crowd.periods,
    (share, period) => Int(is_in(school, timetable, share, period)),
    share => crowd.periods.count(period => is_in(school, timetable, share, period)),
    period => crowd.shares.count(share => is_in(school, timetable, share, period)),
  )

  prove every period in crowd.periods {
    crowd.shares.count(share => is_in(school, timetable, share, period))
      <= width(school, crowd, period)
  } by {
    period_holds_few(school, timetable, crowd, period)
  }
}
