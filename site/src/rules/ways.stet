// How a party is shared out. A way has a different place in line for each member, from among that
// member's options, which are the places of those who could take them, in the line's order.

spec fn is_way(way: [Size], options: [List<Size>]) -> Bool {
  way.size == options.size and every member, place in way {
    options[member].has(place) and every earlier in 0..member { way[earlier] != place }
  }
}

pub spec fn is_ascending(places: [Size]) -> Bool {
  every later, place in places {
    every earlier in 0..later { places[earlier] < place }
  }
}

// The way with the therapists earliest in line. Of those, it's the one whose first member has the
// earliest, then its second, and so on.
pub fn earliest_way(options: [List<Size>]) -> List<Size>? {
  proved require every places in options { is_ascending(places) }
  claim if result is some(way) {
    is_way(way, options)
  } else {
    every way: List<Size> { not is_way(way, options) }
  }

  // The others can't use up a member's first few options, so a later one is never the earliest.
  few = options.map(places => places.first_items(options.size).list())
  ways = all_ways(few)
  prove every way: List<Size> {
    if is_way(way, options) { not ways.is_empty() }
  } by {
    few_are_enough(way, options, few, 0)
  }

  ways.min_by(way => (way.sorted(), way.list()))
}

fn all_ways(options: [List<Size>]) -> List<List<Size>> {
  claim every way in result { is_way(way, options) }
  claim every way: List<Size> {
    if is_way(way, options) { result.has(way) }
  }

  var ways: List<List<Size>> = [[]]
  for member, places in options {
    invariant every way in ways { is_way(way, options[..member]) }
    invariant every way: List<Size> {
      if is_way(way, options[..member]) { ways.has(way) }
    }

    spec shorter = ways
    ways = ways.flat_map(way => places.filter(it => not way.has(it)).map(it => way + [it]))
    prove every way: List<Size> {
      if is_way(way, options[..member + 1]) { ways.has(way) }
    } by {
      prove is_way(way[..member], options[..member])
      prove shorter.has(way[..member])
      prove places.filter(it => not way[..member].has(it)).has(way[member])
      prove way == way[..member] + [way[member]]
    }
  }

  ways
}

// Each member in turn can be moved to one of their first few options that nobody else has.
proof fn few_are_enough(way: [Size], options: [List<Size>], few: [List<Size>], moved: Int) {
  require is_way(way, options) and 0 <= moved <= way.size and few.size == options.size
  require every member, places in options {
    is_ascending(places) and few[member] == places[..min(places.size, options.size)]
  }

  require every member in 0..moved { few[member].has(way[member]) }
  claim any other: List<Size> { is_way(other, few) }

  if moved == way.size {
    // Everyone has been moved, so this is the way.
    prove is_way(way, few)
  } else if few[moved].has(way[moved]) {
    few_are_enough(way, options, few, moved + 1)
  } else if few[moved].first_where(it => not way.has(it)) is some(free) {
    few_are_enough(way[..moved] + [free] + way[moved + 1..], options, few, moved + 1)
  } else {
    // The others are too few to have taken them all.
    pigeonhole(few[moved], it => it, way)
  }
}
