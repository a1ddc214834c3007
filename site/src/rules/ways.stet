// How a party is shared out. A way has a different place in line for each member, from among that
// member's options, which are the places of those who could take them, in the line's order.

pub spec fn is_way(way: [Size], options: [List<Size>]) -> Bool {
  way.size == options.size and every member, place in way {
    options[member].has(place) and every earlier in 0..member { way[earlier] != place }
  }
}

// The way with the therapists earliest in line. Of those, it's the one whose first member has the
// earliest, then its second, and so on.
pub fn earliest_way(options: [List<Size>]) -> List<Size>? {
  claim if result is some(way) { is_way(way, options) }

  // The others can't use up a member's first few options, so a later one is never the earliest.
  few = options.map(places => places.first_items(options.size).list())
  all_ways(few).min_by(way => (way.sorted(), way.list()))
}

fn all_ways(options: [List<Size>]) -> List<List<Size>> {
  claim every way in result { is_way(way, options) }

  var ways: List<List<Size>> = [[]]
  for places in options {
    ways = ways.flat_map(way => places.filter(it => not way.has(it)).map(it => way + [it]))
  }

  ways
}
