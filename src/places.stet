// Finds periods and rooms by the names that follow `at` and `in`, on a pin's line or a timetable's.
import ./records { Directory }
import ./school { Period, Room }

pub data Places { periods: Directory<Size>, rooms: Directory<Size> }

pub fn Places.new(periods: [Period], rooms: [Room]) -> Places {
  claim every name, id in result.periods.entries { periods.get(id)?.label() == name }
  claim every period in periods { result.periods.entries.has(period.label()) }
  claim every name, id in result.rooms.entries { rooms.get(id)?.name == name }
  claim every room in rooms { result.rooms.entries.has(room.name) }

  Places {
    periods: records.positions("period", periods.map(period => period.label())),
    rooms: records.positions("room", rooms.map(room => room.name)),
  }
}
