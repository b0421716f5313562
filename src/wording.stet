// Puts faults into words.
import ./faults { Fault }
import ./school { School }

// Joins names as in "a, b and c".
pub fn series(names: [Text], conjunction: Str = "and") -> Text {
  last = names.last() else return ""
  if names.size == 1 { return last }
  "{names[..names.size - 1].join(", ")} {conjunction} {last}"
}

// Like `series`, but shortens a long list, such as a whole class.
pub fn short_series(names: [Text], max_named: Size = 3) -> Text {
  if names.size <= max_named + 1 { return series(names) }
  "{names[..max_named].join(", ")} and {names.size - max_named} others"
}

pub fn shared_people(school: School, first: Size, second: Size) -> List<Text> {
  school.lessons[first].people
    .filter(id => school.lessons[second].people.has(id))
    .map(id => school.people[id].name)
}

fn both(school: School, first: Size, second: Size) -> Text {
  "{school.lessons[first].label()} and {school.lessons[second].label()}"
}

pub fn describe_fault(school: School, fault: Fault) -> Text {
  match fault {
    :off_pinned_start(id, pinned, start) => {
      (wanted, time) = (school.periods[pinned].label(), school.periods[start].label())
      "{school.lessons[id].label()} is pinned at {wanted}, but is at {time}."
    }
    :off_pinned_room(id, pinned, room) => {
      wanted = school.rooms[pinned].name
      "{school.lessons[id].label()} is pinned in {wanted}, but is in {school.rooms[room].name}."
    }
    :left_out(id) => "{school.lessons[id].label()} isn't in the timetable."
    :broken(id, start) => {
      time = school.periods[start].label()
      "{school.lessons[id].label()} is a double, but a break or the end of the day follows {time}."
    }
    :away(id, period, person) => {
      time = school.periods[period].label()
      "{school.people[person].name} is away during {school.lessons[id].label()} at {time}."
    }
    :room_away(id, period, room) => {
      time = school.periods[period].label()
      "{school.rooms[room].name} is away during {school.lessons[id].label()} at {time}."
    }
    :too_small(id, room) => {
      lesson = school.lessons[id]
      needed = faults.seats_needed(school, lesson).with_noun("seat", "seats")
      "{lesson.label()} needs {needed}, but {school.rooms[room].name} has {school.rooms[room].seats}."
    }
    :lacks(id, room, feature) => "{school.lessons[id].label()} needs \"{feature}\", which {school.rooms[room].name} doesn't have."
    :room_clash(first, second, period, room) => {
      time = school.periods[period].label()
      "{both(school, first, second)} are both in {school.rooms[room].name} at {time}."
    }
    :people_clash(first, second, period) => {
      names = shared_people(school, first, second)
      time = school.periods[period].label()
      "{short_series(names)} would be in both {both(school, first, second)} at {time}."
    }
    :block_split(split) => {
      place = "The block {split.block} is split at {school.periods[split.start].label()}"
      starting = series(split.lessons.map(id => school.lessons[id].label()))
      kind = school.lessons[split.lessons[0]].kind()
      "{place}: {starting} would start, but no {kind} of {series(split.idle, "or")}."
    }
  }
}
