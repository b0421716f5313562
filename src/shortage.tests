test "earlier demands move along to make room" {
  demands =
    [[0, 1], [1, 2], [0, 0]].map(options => Demand { need: 1, options: options.map(o => Size(o)) })
  expect find(demands, [1, 1, 1]) is none
}

test "a shortage leaves out the demands that have other options, until it's widened" {
  demands = [
    Demand { need: 1, options: [1, 2] },
    Demand { need: 2, options: [0] },
    Demand { need: 1, options: [0] },
    Demand { need: 1, options: [0] },
  ]

  var shortage = find(demands, [2, 2, 2]) else panic("no shortage")
  expect shortage == Shortage { demands: [1, 2], options: [0] }
  shortage.widen(demands)
  expect shortage.demands == [1, 2, 3]
}

type Few = Int where 1 <= it <= 2
type Capacity = Int where 0 <= it <= 2
type Wishes = List<(Few, [Bool; 4])> where it.size <= 7

test "agrees with trying every set of options" (wishes: Wishes, capacities: [Capacity; 4]) {
  all: List<Size> = [0, 1, 2, 3]
  demands =
    wishes.map(((need, wants)) => Demand { need, options: all.filter(option => wants[option]) })
  is_short = any set in 0..16 {
    demands
        .filter(demand => demand.options.all(option => (set >> option) % 2 == 1))
        .sum(demand => demand.need)
      > all.filter(option => (set >> option) % 2 == 1).sum(option => Int(capacities[option]))
  }

  found = find(demands, capacities.map(capacity => Size(capacity)))
  expect (found is not none) == is_short
  if found is some(shortage) {
    expect shortage.demands.sum(id => demands[id].need)
      > shortage.options.sum(option => Int(capacities[option]))
    expect shortage.demands.all(
      id => demands[id].options.all(option => shortage.options.has(option))
    )
  }
}
