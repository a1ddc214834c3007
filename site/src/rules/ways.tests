test "the earliest therapists are used, even if the first member has to make way" {
  expect earliest_way([[0, 5], [0]]) == [5, 0]
  expect earliest_way([[0, 1, 5], [0, 5]]) == [1, 0]
  expect earliest_way([[0, 1, 5], [0, 1, 5]]) == [0, 1]
  expect earliest_way([[2, 6], [2, 6], [2, 6]]) is none
  expect earliest_way([[0, 1], []]) is none
}

const places = 7

// For each member, whether each in line could take them.
type Table = List<[Bool; 7]> where it.size <= 4

// Counts through every choice of therapists, so among equals the first that's found is kept.
fn plain_way(table: Table) -> List<Size>? {
  var best: List<Size>? = none
  for number in 0..places.pow(table.size) {
    way = List.filled_by(table.size, at => Size(number / places.pow(table.size - 1 - at) % places))
    if Set.of(way).size < way.size or any at in 0..way.size { not table[at][way[at]] } { continue }
    if best is some(other) and other.sorted() <= way.sorted() { continue }
    best = way
  }

  best
}

test "the way is the one that trying them all would find" (table: Table) {
  options = table.map(row => List.filled_by(places, at => Size(at)).filter(at => row[at]))
  expect earliest_way(options) == plain_way(table)
}
