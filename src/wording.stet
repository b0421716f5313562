// Puts faults and verdicts into words.
import ./faults { Fault }
import ./school { School }

// Joins names as in "a, b and c".
pub fn series(names: [Text]) -> Text {
  last = names.last() else return ""
  if names.size == 1 { return last }
  "{names[..names.size - 1].join(", ")} and {last}"
}

// Like `series`, but shortens a long list, such as a whole class.
pub fn short_series(names: [Text]) -> Text {
  if names.size <= 4 { return series(names) }
  "{names[..3].join(", ")} and {names.size - 3} others"
}

fn both(school: School, first: Size, second: Size) -> Text {
  "{school.lessons[first].label()} and {school.lessons[second].label()}"
}

pub fn describe_fault(school: School, fault: Fault) -> Text {
  match fault {
    :left_out(id) => "{school.lessons[id].label()} isn't in the timetable."
    :broken(id, start) => {
      time = school.periods[start].label()
      "{school.lessons[id].label()} is a double, but a break or the end of the day follows {time}."
    }
    :away(id, start, person) => {
      time = school.periods[start].label()
      "{school.people[person].name} is away during {school.lessons[id].label()} at {time}."
    }
    :too_small(id, room) => {
      lesson = school.lessons[id]
      needed = faults.seats_needed(school, lesson).with_noun("seat", "seats")
      "{lesson.label()} needs {needed}, but {school.rooms[room].name} has {school.rooms[room].seats}."
    }
    :lacks(id, room, feature) => "{school.lessons[id].label()} needs \"{feature}\", which {school.rooms[room].name} doesn't have."
    :block_split(first, second) => {
      block = school.lessons[first].block else panic("only a block's lessons share a leader")
      "{both(school, first, second)} are in the block {block}, but don't run together."
    }
    :room_clash(first, second, period, room) => {
      time = school.periods[period].label()
      "{both(school, first, second)} are both in {school.rooms[room].name} at {time}."
    }
    :people_clash(first, second, period) => {
      names = school.lessons[first].people
        .filter(id => school.lessons[second].people.has(id))
        .map(id => school.people[id].name)

      time = school.periods[period].label()
      "{short_series(names)} would be in both {both(school, first, second)} at {time}."
    }
  }
}

// Names each lesson's block if it has one, or else its course, without repeats.
fn course_names(school: School, lessons: [Size]) -> List<Text> {
  var names = Set<Text>()
  for id in lessons {
    lesson = school.lessons[id]
    names.add(if lesson.block is some(block) { "the block {block}" } else { lesson.course })
  }

  names.keys()
}

pub fn describe_open(school: School, steps: Size, hardest: [Size]) -> Text {
  var text = "Still open: the budget ran out after {steps.with_noun("step", "steps")}.\n"
  text.add("A timetable may or may not exist. Try a larger budget or another --seed.")
  if not hardest.is_empty() {
    text.add("\nThe hardest to place: {series(course_names(school, hardest).first_items(5))}.")
  }

  text
}
