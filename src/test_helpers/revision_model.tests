// Draws earlier timetables, and has the model's rules for a revision, from README.md's words.
import random { Rng }
import ./model { Model, Slot }

// A lesson's line in the earlier file. Its period or its room is none if that's gone.
pub data OldSlot { start: Int?, room: Int?, lost_time: Text = "Sun 1" }

pub data OldWeek {
  slots: List<OldSlot?>,     // for each lesson
  dropped: List<Text> = [],  // how the lines that match no lesson should be listed
  text: Text = "",
}

fn Model.old_place(self, was: OldSlot) -> (Text, Text) {
  (
    was.start.map(at => @week[at].label()) else was.lost_time,
    was.room.map(at => @rooms[at].name) else "Hut",
  )
}

// Takes a slot for each lesson, and spoils few of them, many or all.
pub fn draw_old_week(model: Model, slots: [Slot], edit rng: Rng) -> OldWeek {
  odds = [0.15, 0.4, 1.0][rng.below(3)]
  var week = OldWeek { slots: slots.map(_ => none) }
  for slot in rng.sample(slots, slots.size) {
    var was = OldSlot { start: slot.start, room: slot.room }
    if rng.chance(odds) {
      was.start = if rng.chance(0.1) { none } else { rng.below(model.week.size) }
    }

    if rng.chance(odds) {
      was.room = if rng.chance(0.1) { none } else { rng.below(model.rooms.size) }
    }

    if rng.chance(0.05) { continue }

    lesson = model.lessons[slot.lesson]
    kind = if rng.chance(0.05) { "double" } else { lesson.kind() }
    (time, room) = model.old_place(was)
    week.text.add("{kind} {lesson.label}; at {time}; in {room}\n")
    if kind == lesson.kind() {
      week.slots[slot.lesson] = was
    } else {
      week.dropped.push("  {lesson.label}: {time} in {room} -> dropped")
    }
  }

  week
}

// Gives about half of the periods a name that the school doesn't have.
pub fn OldWeek.lose_periods(edit self, model: Model, edit rng: Rng) {
  for start, period in model.week {
    if rng.chance(0.5) { continue }
    @text = @text.replace("at {period.label()};", "at Old {start};")
    for edit line in @dropped {
      line = line.replace(": {period.label()} in", ": Old {start} in")
    }

    for edit slot in @slots {
      if slot is some(was) and was.start == start {
        slot = OldSlot { start: none, room: was.room, lost_time: "Old {start}" }
      }
    }
  }
}

fn OldWeek.is_moved(self, slot: Slot) -> Bool {
  @slots[slot.lesson] is some(was) and was.start != slot.start
}

fn OldWeek.is_kept(self, slot: Slot) -> Bool {
  @slots[slot.lesson] == OldSlot { start: slot.start, room: slot.room }
}

fn OldWeek.has_old_room(self, slot: Slot) -> Bool { @slots[slot.lesson]?.room == slot.room }

// Returns how many lessons changed period, and how many only changed room.
pub fn OldWeek.cost(self, slots: [Slot]) -> (Int, Int) {
  changed = slots.filter(slot => @slots[slot.lesson] is not none and not @is_kept(slot))
  (changed.count(slot => @is_moved(slot)), changed.count(slot => not @is_moved(slot)))
}

pub fn OldWeek.report(self, model: Model, slots: [Slot]) -> Text {
  (moved, changed_room) = @cost(slots)
  (kept, added) = (slots.count(slot => @is_kept(slot)), @slots.count(was => was is none))
  lines = slots.filter(slot => not @is_kept(slot)).map(slot => {
    from =
      @slots[slot.lesson].map(was => model.old_place(was)).map(((time, room)) => "{time} in {room}")
    to = "{model.week[slot.start].label()} in {model.rooms[slot.room].name}"
    "  {model.lessons[slot.lesson].label}: {from else "new"} -> {to}"
  })

  counts = "Kept {kept}, moved {moved}, changed room {changed_room}, added {added}"
  (["{counts}, dropped {@dropped.size}."] + lines + @dropped).join("\n")
}

pub fn OldWeek.has_needless_change(self, model: Model, slots: [Slot]) -> Bool {
  var undoings = List<List<Slot>>()
  for slot in slots {
    was = @slots[slot.lesson] else continue
    if was.room is some(room) and room != slot.room { undoings.push([Slot { ..slot, room }]) }
    for other in slots.filter(other => other.start == slot.start) {
      swapped = [Slot { ..slot, room: other.room }, Slot { ..other, room: slot.room }]
      if swapped.count(each => @has_old_room(each))
          > [slot, other].count(each => @has_old_room(each)) {
        undoings.push(swapped)
      }
    }

    if not @is_moved(slot) { continue }
    for other in model.slots(slot.lesson) {
      if other.start == was.start { undoings.push([other]) }
    }

    block = model.lessons[slot.lesson].block else continue
    together = slots.filter(other => {
      @is_moved(other) and other.start == slot.start and model.lessons[other.lesson].block == block
    })

    back = together.filter_map(other => {
      place = try @slots[other.lesson]
      Slot { lesson: other.lesson, start: try place.start, room: try place.room }
    })

    if back.size == together.size { undoings.push(back) }
  }

  undoings.any(back => {
    model.allows(
      slots.map(slot => back.first_where(other => other.lesson == slot.lesson) else slot)
    )
  })
}

// Says whether some timetable changes less than this one, by trying all that might.
pub fn OldWeek.can_change_less(self, model: Model, slots: [Slot]) -> Bool {
  options = model.ids().map(id => model.slots(id).filter(slot => model.allows_alone(slot)))
  model.pairings()
    .any(paired => @can_choose_below(paired, options, slots.sum(slot => @price(slot))))
}

// Periods come first, then the rooms of the lessons that keep theirs, and then the rooms of those
// whose period is gone. A drawn school has so few lessons that 100 outweighs all of them.
fn OldWeek.price(self, slot: Slot) -> Int {
  was = @slots[slot.lesson] else return 0
  if @is_kept(slot) { return 0 }
  if not @is_moved(slot) { return 100 }
  10_000 + Int(was.start is none and not @has_old_room(slot))
}

fn OldWeek.can_choose_below(
  self,
  model: Model,
  take options: List<List<Slot>>,
  limit: Int,
) -> Bool {
  if options.sum(slots => slots.map(slot => @price(slot)).min() else limit) >= limit {
    return false
  }

  fewest = options.find_min_by(slots => slots.size) else return true
  options.remove(fewest).any(chosen => {
    left = options.map(slots => {
      slots.filter(slot => model.keeps_pairing(chosen, slot) and model.allows_both(chosen, slot))
    })

    @price(chosen) < limit and @can_choose_below(model, left, limit - @price(chosen))
  })
}
