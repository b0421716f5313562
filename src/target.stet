// Where a revision would like its lessons to be, and how far a timetable falls short of that.
import ./earlier { Earlier }
import ./school { Placement }

// A lesson whose target has a room but no start is a stray. Its old period is gone.
pub data Target { start: Size?, room: Size? }

// Returns what's left of each lesson's old period and room.
pub fn from_earlier(earlier: Earlier) -> List<Target> {
  earlier.lines.map(line => Target { start: line?.start, room: line?.room })
}

pub fn from_timetable(timetable: [Placement?]) -> List<Target> {
  timetable.map(placed => Target { start: placed?.start, room: placed?.room })
}

// Fewer misses are better, and each field outranks those below it.
pub data Misses {
  periods: Int = 0,      // lessons that have a target period, and are in another
  rooms: Int = 0,        // lessons that are in their target periods, but not in their target rooms
  stray_rooms: Int = 0,  // strays that aren't in their target rooms
}

pub Misses is Ordered

// `change` is 1 for a lesson that has been placed, and -1 for one that's being taken out.
pub fn Misses.count(edit self, target: Target, placed: Placement, change: Int) {
  if target.start is none {
    if target.room is some(room) and room != placed.room { @stray_rooms += change }
  } else if target.start != placed.start {
    @periods += change
  } else if target.room != placed.room {
    @rooms += change
  }
}
