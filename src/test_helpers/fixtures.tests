// What the tests of several modules share.
import ../records { Source }
import ../school { School }
import ../school_file

pub const small_school = """
  day Mon; periods 1, 2 | 3
  day Tue; periods 1
  room Lab; seats 2; has lab
  room Hall; seats 9
  teacher Curie; away Tue
  teacher Hugo
  class 7A; students Ada, Ben
  course Physics; teacher Curie; students 7A
  course Polish; teacher Curie; students Ada
  course French; teacher Hugo; students Ben
  lessons Physics; doubles 1; needs lab
  lessons Polish; singles 1
  lessons French; singles 1; seats 3
  block Languages; electives Polish, French
  """

// This is the only valid timetable for small_school.
pub const small_timetable = """
  double Physics #1; at Mon 1; in Lab
  single Polish #1; at Mon 3; in Lab
  single French #1; at Mon 3; in Hall

  """

// Three lessons need the lab, and their block only meets twice.
pub const three_sciences = """
  day Mon; periods 1, 2, 3, 4
  room Lab; seats 30; has lab
  room R1, R2, R3; seats 30
  teacher Darwin, Curie, Newton
  class 10A; students Ada, Ben, Cy
  course Bio; teacher Darwin; students Ada
  course Chem; teacher Curie; students Ben
  course Physics; teacher Newton; students Cy
  lessons Bio, Chem, Physics; singles 1; needs lab
  lessons Bio, Chem, Physics; singles 1
  block Sciences; electives Bio, Chem, Physics
  """

pub fn school_of(text: Str) -> School { school_file.parse([Source { name: "school", text }]) }

// Assembly is pinned to a period and a room, and one Maths lesson to a room.
pub const assembly = """
  day Mon, Tue; periods 1, 2
  room Hall, Gym; seats 60
  teacher Austen, Noether
  class 9A; students Ada, Ben
  course Maths; teacher Noether; students 9A
  course Assembly; teacher Austen; students 9A
  lessons Maths; singles 2
  lessons Assembly; singles 1
  pin Assembly #1; at Mon 1; in Hall
  pin Maths #2; in Gym
  """

// The hall is only in at Mon 2.
pub const busy_hall = """
  day Mon; periods 1, 2
  day Tue; periods 1, 2
  room Hall; seats 200; away Tue, Mon 1
  teacher Curie
  class 9A; students Ada, Ben
  course Assembly; teacher Curie; students 9A
  lessons Assembly; singles 1
  """

pub const heading = "# One line for each lesson. A double is listed at its first period, and fills the next one too.\n"
