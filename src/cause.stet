// Why a school is impossible, in terms that a scheduler can act on. The searches only propose a
// cause. It's checked here, so that the explanation can't blame the wrong people, lessons or rooms.
import ./crowd { Crowd, Share, filled, space_for }
import ./facts { Facts, can_be_paired, is_bad_start, is_busy_with }
import ./faults
import ./pinned_apart { are_pinned_apart, check_pinned_apart }
import ./refutation { Refutation }
import ./rules
import ./school { School }
import ./shutout { is_shut_out }
import ./together { Together, check_too_few_together, has_too_few_together }
import ./turns { Turns, check_too_few_turns, has_too_few_turns }

pub type Cause =
  | no_room(lesson: Size)
  | bad_pinned_room(lesson: Size, room: Size)
  | no_time(lessons: List<Size>)  // one lesson, or one of each elective in a block
  | bad_pinned_start(lesson: Size, start: Size)
  | rooms_away(lesson: Size)  // it's shut out of every start that it could otherwise have
  | double_booked(first: Size, second: Size)
  | too_few_turns(Turns)  // block_counts.stet compares the ways that a block can lack rooms
  | too_few_together(Together)
  | pinned_apart(lessons: List<Size>)
  | people_overloaded(people: List<Size>, Crowd)
  | rooms_overloaded(Crowd)
  | rivals_overloaded(Crowd)  // no one person has all of these lessons, but any two share someone
  | rooms_too_seldom_in(Crowd)  // a block doesn't fit in the periods when it has rooms
  | exhausted(lessons: List<Size>)  // every way to place just these was tried

// What each cause says about the school. Read this against the sentences in explanation.stet.
pub spec fn is_true(school: School, cause: Cause) -> Bool {
  match cause {
    :no_room(id) => id < school.lessons.size
      and every room in school.rooms { not rules.is_good_room(school, school.lessons[id], room) }
    :bad_pinned_room(id, room) => school.pins.get(id)?.room == room and can_only_use(school, id, [])
    :no_time(lessons) => is_one_meeting(school, lessons)
      and every start in 0..school.periods.size { is_bad_start(school, lessons[0], start) }
    :bad_pinned_start(id, start) =>
      school.pins.get(id)?.start == start and is_bad_start(school, id, start)
    :rooms_away(id) => id < school.lessons.size and every start in 0..school.periods.size {
      if could_start(school, id, start) { is_shut_out(school, id, start) }
    }
    :double_booked(first, second) => first < second < school.lessons.size
      and can_be_paired(school, first, second)
      and rules.share_a_person(school.lessons[first], school.lessons[second])
    :too_few_turns(turns) =>
      has_too_few_turns(school, turns) and share_their_rooms(school, turns.lessons, turns.rooms)
    :too_few_together(together) => has_too_few_together(school, together)
      and share_their_rooms(school, together.turns.lessons, together.turns.rooms)
    :pinned_apart(lessons) => are_pinned_apart(school, lessons)
    :people_overloaded(people, crowd) => is_overload(school, crowd)
      and are_rivals(school, crowd)
      and people.size > 0
      and every person in people {
        every share in crowd.shares { is_busy_with(school, share.lesson, person) }
      }
    :rooms_overloaded(crowd) => is_overload(school, crowd)
      and crowd.rooms is some(rooms)
      and share_their_rooms(school, crowd.shares.map(share => share.lesson), rooms)
    :rivals_overloaded(crowd) => is_overload(school, crowd) and are_rivals(school, crowd)
    :rooms_too_seldom_in(crowd) => is_overload(school, crowd)
      and are_rivals(school, crowd)
      and every share in crowd.shares {
        rules.share_a_block(school.lessons[share.lesson], school.lessons[crowd.shares[0].lesson])
      }
    :exhausted(lessons) =>
      are_whole_meetings(school, lessons) and rules.cannot_place(school, lessons)
  }
}

// Rooms aside, nothing stops the lesson from starting then.
spec fn could_start(school: School, lesson: Int, start: Int) -> Bool {
  not is_bad_start(school, lesson, start) and rules.pin_allows_start(school, lesson, start)
}

// With each lesson of a block, the list has one of the same length from each of the other
// electives.
spec fn are_whole_meetings(school: School, lessons: [Size]) -> Bool {
  (every id in lessons { id < school.lessons.size })
    and is_ascending(lessons)
    and every id in lessons {
      every other, partner in school.lessons {
        if can_be_paired(school, id, other) {
          any listed in lessons { school.lessons[listed].is_sibling_of(partner) }
        }
      }
    }
}

spec fn is_one_meeting(school: School, lessons: [Size]) -> Bool {
  lessons.size > 0 and are_whole_meetings(school, lessons) and every at, id in lessons {
    every other in lessons[..at] { can_be_paired(school, id, other) }
  }
}

// So nothing is counted twice.
spec fn is_ascending(ids: [Size]) -> Bool {
  every at in 1..ids.size { ids[at - 1] < ids[at] }
}

spec fn can_only_use(school: School, lesson: Int, rooms: [Size]) -> Bool {
  0 <= lesson < school.lessons.size and every room in 0..school.rooms.size {
    if rules.can_use(school, lesson, room) { rooms.has(room) }
  }
}

// The lessons are all different, and the rooms are exactly those that one of them can use.
spec fn share_their_rooms(school: School, lessons: [Size], rooms: [Size]) -> Bool {
  is_ascending(lessons)
    and is_ascending(rooms)
    and (every id in lessons { can_only_use(school, id, rooms) })
    and every room in rooms {
      any id in lessons { rules.can_use(school, id, room) }
    }
}

// No two of the crowd's lessons run together, and any two share a person, if only through a block.
spec fn are_rivals(school: School, crowd: Crowd) -> Bool {
  crowd.rooms is none and every at, share in crowd.shares {
    every other in crowd.shares[..at] { facts.are_rivals(school, share.lesson, other.lesson) }
  }
}

// Wherever a lesson can start, it fills its share of the periods, and they don't hold all the
// shares. Either each share is a whole lesson, or each is one period.
pub spec fn is_overload(school: School, crowd: Crowd) -> Bool {
  (every share in crowd.shares { always_fills(school, crowd.periods, share) })
    and is_ascending(crowd.periods)
    and crowd.shares.sum(share => Int(share.periods)) > space_for(school, crowd)
    and ((every share in crowd.shares { share.periods == school.lessons[share.lesson].length })
      or every share in crowd.shares { share.periods == 1 })
}

spec fn always_fills(school: School, periods: [Size], share: Share) -> Bool {
  share.lesson < school.lessons.size and every start in 0..school.periods.size {
    not could_start(school, share.lesson, start)
      or is_shut_out(school, share.lesson, start)
      or filled(school.lessons[share.lesson], start, periods) >= share.periods
  }
}

// Checks the cause against the school, or against the argument if only a search could show it.
pub fn Cause.is_confirmed(self, refutation: Refutation) -> Bool {
  claim if result { is_true(refutation.facts.school, self) }

  known = refutation.facts
  school = known.school
  match self {
    :no_room(id) => faults.good_rooms(school, school.lessons[id]).is_empty()
    :bad_pinned_room(id, room) => school.pins[id].room == room and known.good_rooms[id].is_empty()
    :no_time(lessons) => not lessons.is_empty()
      and check_whole_meetings(known, lessons)
      and (every at, id in lessons { lessons[..at].all(other => known.can_pair(id, other)) })
      and every start in 0..school.periods.size { known.cannot_start(lessons[0], start) }
    :bad_pinned_start(id, start) => school.pins[id].start == start and known.cannot_start(id, start)
    :rooms_away(id) => id < school.lessons.size
      and every start in 0..school.periods.size { is_ruled_out(known, id, start) }
    :double_booked(first, second) => first < second
      and known.can_pair(first, second)
      and faults.share_a_person(school.lessons[first], school.lessons[second])
    :too_few_turns(turns) =>
      check_too_few_turns(known, turns) and check_rooms(known, turns.lessons, turns.rooms)
    :too_few_together(together) => check_too_few_together(known, together)
      and check_rooms(known, together.turns.lessons, together.turns.rooms)
    :pinned_apart(lessons) => check_pinned_apart(school, lessons)
    :people_overloaded(people, crowd) => check_overload(known, crowd)
      and check_rivals(known, crowd)
      and not people.is_empty()
      and people.all(person => crowd.shares.all(share => known.attends(person, share.lesson)))
    :rooms_overloaded(crowd) => check_overload(known, crowd)
      and crowd.rooms is some(rooms)
      and check_rooms(known, crowd.shares.map(share => share.lesson), rooms)
    :rivals_overloaded(crowd) => check_overload(known, crowd) and check_rivals(known, crowd)
    :rooms_too_seldom_in(crowd) => check_overload(known, crowd)
      and check_rivals(known, crowd)
      and crowd.shares.all(share => {
        block = school.lessons[share.lesson].block
        block is not none and block == school.lessons[crowd.shares[0].lesson].block
      })
    :exhausted(lessons) => check_whole_meetings(known, lessons) and refutation.rests_on(lessons)
  }
}

fn is_ruled_out(known: Facts, lesson: Size, start: Size) -> Bool {
  known.cannot_start(lesson, start)
    or not known.school.pins[lesson].allows_start(start)
    or known.is_shut_out(lesson, start)
}

fn check_ascending(ids: [Size]) -> Bool {
  claim result == is_ascending(ids)

  every at in 1..ids.size { ids[at - 1] < ids[at] }
}

fn check_whole_meetings(known: Facts, lessons: [Size]) -> Bool {
  claim if result { are_whole_meetings(known.school, lessons) }

  all = known.school.lessons
  if not lessons.all(id => id < all.size) or not check_ascending(lessons) { return false }
  for other, partner in all {
    if not lessons.any(id => known.can_pair(id, other)) { continue }
    if not lessons.any(id => all[id].is_sibling_of(partner)) { return false }
  }

  true
}

fn check_rooms(known: Facts, lessons: [Size], rooms: [Size]) -> Bool {
  claim if result { share_their_rooms(known.school, lessons, rooms) }

  for id in lessons {
    if not known.good_rooms[id].all(room => rooms.has(room)) { return false }
  }

  check_ascending(lessons) and check_ascending(rooms) and rooms.all(room => {
    room < known.school.rooms.size and lessons.any(id => known.good_rooms[id].has(room))
  })
}

fn check_rivals(known: Facts, crowd: Crowd) -> Bool {
  claim if result { are_rivals(known.school, crowd) }

  for at, share in crowd.shares {
    for other in crowd.shares[..at] {
      if not known.keeps_apart(share.lesson, other.lesson) { return false }
    }
  }

  crowd.rooms is none
}

fn check_overload(known: Facts, crowd: Crowd) -> Bool {
  claim if result { is_overload(known.school, crowd) }

  lessons = known.school.lessons
  for share in crowd.shares {
    if not check_share(known, crowd, share) { return false }
  }

  check_ascending(crowd.periods)
    and crowd.shares.sum(share => Int(share.periods)) > crowd.space(known.school)
    and (crowd.shares.all(share => share.periods == lessons[share.lesson].length)
      or crowd.shares.all(share => share.periods == 1))
}

fn check_share(known: Facts, crowd: Crowd, share: Share) -> Bool {
  claim if result { always_fills(known.school, crowd.periods, share) }

  lesson = known.school.lessons[share.lesson]
  every start in 0..known.school.periods.size {
    is_ruled_out(known, share.lesson, start) or crowd.filled_by(lesson, start) >= share.periods
  }
}
