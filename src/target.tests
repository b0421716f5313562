// Takes a target for a lesson that's in period 1 and room 1.
fn misses_of(start: Size?, room: Size?) -> (Int, Int, Int) {
  var misses = Misses {}
  misses.count(Target { start, room }, Placement { start: 1, room: 1 }, 1)
  (misses.periods, misses.rooms, misses.stray_rooms)
}

test misses_of {
  1, 1       => (0, 0, 0)
  1, 2       => (0, 1, 0)
  1, none    => (0, 1, 0)
  2, 1       => (1, 0, 0)
  2, 2       => (1, 0, 0)
  none, 1    => (0, 0, 0)
  none, 2    => (0, 0, 1)
  none, none => (0, 0, 0)
}
