// The counting argument about one period: the lessons in it need more rooms than suit them.
import ./facts { Choice, Facts }
import ./rules
import ./school { Placement }

// Choices of different courses that all fill the period, and the only rooms that they can use then.
pub data Jam { choices: List<Choice>, period: Size, rooms: List<Size> }

// Returns true only if no valid timetable has all of the choices.
pub fn Jam.is_too_large(self, facts: Facts) -> Bool {
  require every choice in @choices { choice.lesson < facts.school.lessons.size }
  claim every timetable: List<Placement?> {
    if result and rules.is_valid_so_far(facts.school, timetable) {
      not every choice in @choices { facts.holds(choice, timetable) }
    }
  }

  lessons = facts.school.lessons
  for at, choice in @choices {
    lesson = lessons[choice.lesson]
    if not choice.start <= @period < choice.start + lesson.length { return false }
    has_no_other_room = facts.good_rooms[choice.lesson].all(room => {
      @rooms.has(room) or facts.is_away_during(room, choice.lesson, choice.start)
    })

    if not has_no_other_room { return false }
    if @choices[..at].any(other => lessons[other.lesson].course == lesson.course) { return false }
  }

  prove every timetable: List<Placement?> {
    if rules.is_valid_so_far(facts.school, timetable)
        and every choice in @choices { facts.holds(choice, timetable) } {
      @choices.size <= @rooms.size
    }
  } by {
    each_has_a_room(facts, timetable, self)
  }

  @choices.size > @rooms.size
}

// The rest is the proof.

spec fn is_confined(facts: Facts, jam: Jam, choice: Choice) -> Bool {
  facts.school.lessons.get(choice.lesson) is some(lesson)
    and choice.start <= jam.period < choice.start + lesson.length
    and every room in facts.good_rooms[choice.lesson] {
      jam.rooms.has(room)
        or (facts.school.rooms.get(room) is some(other)
          and not rules.is_room_available(other, lesson, choice.start))
    }
}

spec fn room_of(facts: Facts, timetable: [Placement?], choice: Choice) -> Size {
  if timetable.get(facts.maker(choice, timetable)) is some(some(placed)) { placed.room } else { 0 }
}

proof fn each_has_a_room(facts: Facts, timetable: [Placement?], jam: Jam) {
  require rules.is_valid_so_far(facts.school, timetable)
  require every choice in jam.choices {
    is_confined(facts, jam, choice) and facts.holds(choice, timetable)
  }

  require every at, choice in jam.choices {
    every other in jam.choices[..at] {
      facts.school.lessons[other.lesson].course != facts.school.lessons[choice.lesson].course
    }
  }

  claim jam.choices.size <= jam.rooms.size

  pigeonhole(jam.choices, choice => room_of(facts, timetable, choice), jam.rooms)
}
