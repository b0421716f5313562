// Finds demands that ask for more than all their options can give. By Hall's theorem there are such
// demands exactly when no matching meets them all, so this builds a matching until it gets stuck.

// `need` units, each of which can come from any of the options.
pub data Demand { need: Size, options: List<Size> }

// Some demands, by their positions, and all the options that they have. Both are in ascending
// order.
pub data Shortage { demands: List<Size>, options: List<Size> }

type Matching {
  capacities: List<Size>,     // how many units each option can give
  holders: List<List<Size>>,  // for each option, the demand that has each of its units
}

// How a search reached an option: a demand wants it, and would then give up a unit of `from`.
type Link { demand: Size, from: Size? }

pub fn find(demands: [Demand], take capacities: List<Size>) -> Shortage? {
  var matching = Matching { holders: List.filled(capacities.size, []), capacities }
  for id, demand in demands {
    for _ in 0..demand.need {
      if matching.add_unit(demands, id) is some(shortage) { return shortage }
    }
  }

  none
}

// Adds every other demand that's confined to the same options, to show the full size of the
// shortage.
pub fn Shortage.widen(edit self, demands: [Demand]) {
  options = Set.of(@options)
  @demands.clear()
  for id, demand in demands {
    if demand.options.all(option => options.has(option)) { @demands.push(id) }
  }
}

fn Matching.add_unit(edit self, demands: [Demand], id: Size) -> Shortage? {
  emptiest = demands[id].options.min_by(option => @holders[option].size - @capacities[option])
  if emptiest is some(option) and @holders[option].size < @capacities[option] {
    @holders[option].push(id)
    return none
  }

  // Search breadth first for a chain of demands that can each move on to another option.
  var links: List<Link?> = List.filled(@holders.size, none)
  var queue: List<Link> = [Link { demand: id, from: none }], seen = Set.of([id]), next = 0
  while queue.get(next) is some(link) {
    next += 1
    for option in demands[link.demand].options {
      if links[option] is not none { continue }
      links[option] = link
      if @holders[option].size < @capacities[option] {
        @shift(links, option)
        return none
      }

      for holder in @holders[option] {
        if seen.add(holder) { queue.push(Link { demand: holder, from: option }) }
      }
    }
  }

  options =
    List.filled_by(links.size, option => Size(option)).filter(option => links[option] is not none)
  Shortage { demands: seen.keys().sorted(), options }
}

fn Matching.shift(edit self, links: [Link?], free: Size) {
  var option = free
  loop {
    link = links[option] else panic("the search reached this option")
    @holders[option].push(link.demand)
    option = link.from else return
    at = @holders[option].find(link.demand) else panic("the demand was found among these holders")
    _ = @holders[option].swap_remove(at)
  }
}
