import ./fixtures { school_of, small_school, small_timetable }
import ./records { Source }
import ./timetable_file

fn shown(view: View, name: Str?, more_days: Str = "") -> Text {
  school = school_of("{small_school}\n{more_days}")
  timetable = timetable_file.parse(school, Source { name: "t", text: small_timetable })
  grids(school, timetable, view, name).join("\n")
}

test "a teacher's week has both halves of a double, the breaks and the time away" {
  expect shown(:teacher, "Curie") == """
    Teacher Curie
       Mon      Tue
    1  Physics  (away)
        Lab
    2  Physics
        Lab

    3  Polish
        Lab

    """
}

test "a room's week says who teaches there" {
  expect shown(:room, "Hall") == """
    Room Hall
       Mon     Tue
    1  -       -
    2  -

    3  French
        Hugo

    """
}

test "each student sees only the elective that they picked" {
  expect shown(:student, "Ada").contains("Polish") and not shown(:student, "Ada").contains("French")
  expect shown(:student, none) == "{shown(:student, "Ada")}\n{shown(:student, "Ben")}"
  expect shown(:student, "Curie") == ""
}

test "a day with other breaks, or a sixth day, starts a new grid" {
  expect shown(:room, "Hall", "day Wed; periods 1 | 2").ends_with("\n\n   Wed\n1  -\n\n2  -\n")
  expect shown(:room, "Hall", "day Wed, Thu, Fri, Sat; periods 1").ends_with("\n\n   Sat\n1  -\n")
}
