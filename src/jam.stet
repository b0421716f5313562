// The counting argument about one period: the lessons in it need more rooms than suit them.
import ./facts { Choice, Facts }
import ./rules
import ./school { Placement }

// Choices of different courses that all fill the period, and the only rooms that they can use.
pub data Jam { choices: List<Choice>, period: Size, rooms: List<Size> }

// Returns true only if no valid timetable has all of the choices.
pub fn Jam.is_too_large(self, facts: Facts) -> Bool {
  require every choice in @choices { choice.lesson < facts.school.lessons.size }
  claim every timetable: List<Placement?> {
    if result and rules.is_valid_so_far(facts.school, timetable) {
      not every choice in @choices { facts.holds(choice, timetable) }
    }
  }

  lessons = facts.school.lessons
  for at, choice in @choices {
    lesson = lessons[choice.lesson]
    if not choice.start <= @period < choice.start + lesson.length { return false }
    if not facts.good_rooms[choice.lesson].all(room => @rooms.has(room)) { return false }
    if @choices[..at].any(other => lessons[other.lesson].course == lesson.course) { return false }
  }

  @choices.size > @rooms.size
}
