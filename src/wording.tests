import ./test_helpers/fixtures { school_of, small_school }

test short_series {
  ["a"]                     => "a"
  ["a", "b"]                => "a and b"
  ["a", "b", "c", "d"]      => "a, b, c and d"
  ["a", "b", "c", "d", "e"] => "a, b, c and 2 others"
}

fn described(fault: Fault) -> Text { describe_fault(school_of(small_school), fault) }

test described {
  :left_out(1)            => "Polish #1 isn't in the timetable."
  :broken(0, 1)           => "Physics #1 is a double, but a break or the end of the day follows Mon 2."
  :away(1, 3, 0)          => "Curie is away during Polish #1 at Tue 1."
  :too_small(2, 0)        => "French #1 needs 3 seats, but Lab has 2."
  :lacks(0, 1, "lab")     => `Physics #1 needs "lab", which Hall doesn't have.`
  :room_clash(0, 1, 1, 0) => "Physics #1 and Polish #1 are both in Lab at Mon 2."
  :people_clash(0, 1, 1)  => "Curie and Ada would be in both Physics #1 and Polish #1 at Mon 2."
}

test "a split names every lesson that would start, and every elective that wouldn't" {
  idle: List<Text> = ["Art", "Drama", "Greek", "Latin", "Music"]
  split = faults.Split { lessons: [1, 2], idle, block: "Languages", length: 1, start: 2 }
  expect described(:block_split(split))
    == "The block Languages is split at Mon 3: Polish #1 and French #1 would start, but no single of Art, Drama, Greek, Latin or Music."
}
