// Lists what a revision has changed.
import ./earlier { Earlier, Line }
import ./school { Placement, School }

table Fate     | words: Str {
  kept         | "Kept"
  moved        | "moved"
  changed_room | "changed room"
  added        | "added"
}

fn fate_of(was: Line?, placed: Placement) -> Fate {
  // Only a lesson that's just where it was goes unlisted.
  claim (result is :kept) == (was is some(line) and line.placement() == placed)

  line = was else return :added
  if line.start != placed.start { return :moved }
  if line.room != placed.room { :changed_room } else { :kept }
}

fn old_place(line: Line) -> Text { "{line.time} in {line.room_name}" }

pub fn report(school: School, earlier: Earlier, timetable: [Placement?]) -> Text {
  var fates = List<Fate>(), listing = ""
  for id, lesson in school.lessons {
    placed = timetable[id] else panic("a revision has every lesson")
    fates.push(fate_of(earlier.lines[id], placed))
    if fates[id] is :kept { continue }
    from = earlier.lines[id].map(line => old_place(line)) else "new"
    to = "{school.periods[placed.start].label()} in {school.rooms[placed.room].name}"
    listing.add("\n  {lesson.label()}: {from} -> {to}")
  }

  for line in earlier.dropped {
    listing.add("\n  {line.lesson}: {old_place(line)} -> dropped")
  }

  counts = Fate.all.map(fate => "{fate.words} {fates.count(each => each == fate)}")
  "{counts.join(", ")}, dropped {earlier.dropped.size}.{listing}"
}
