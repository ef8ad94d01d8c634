// A slow, plain model of the spec, which lists every subset of a small fleet. It calls none of the
// program's code. A subset is a bit mask, with the servers numbered zone by zone.
import big { Integer }

// Returns a mask of the first `counts[i]` servers of each zone.
pub fn first_servers(zones: [Int], counts: [Int]) -> u64 {
  var mask: u64 = 0, first = 0
  for at, servers in zones {
    for server in first..first + counts[at] { mask |= u64(1) << server }
    first += servers
  }

  mask
}

pub fn size_of(subset: u64) -> Int { Int(subset.count_ones()) }

// Returns how many servers the subset has in each zone.
pub fn per_zone(zones: [Int], subset: u64) -> List<Int> {
  var counts = List<Int>(), rest = subset
  for servers in zones {
    counts.push(size_of(rest & ((u64(1) << servers) - 1)))
    rest >>= servers
  }

  counts
}

pub fn all_subsets(zones: [Int]) -> List<u64> {
  List.filled_by(1 << zones.sum(), mask => u64(mask))
}

pub fn spanning_subsets(zones: [Int], size: Int) -> List<u64> {
  all_subsets(zones)
    .filter(subset => size_of(subset) == size and not per_zone(zones, subset).has(0))
}

pub fn small(number: Integer) -> Int { number.to_int() else panic("the model's counts fit an Int") }

// Every fleet of one to three zones of one to three servers, and some with other shapes.
pub fn small_topologies() -> List<List<Int>> {
  var topologies: List<List<Int>> = [
    [7],
    [1, 6],
    [5, 3],
    [2, 2, 2, 2],
    [2, 1, 2, 1, 2],
    [1, 4, 2, 1],
  ]
  for a in 1..=3 {
    topologies.push([a])
    for b in 1..=3 {
      topologies.push([a, b])
      for c in 1..=3 { topologies.push([a, b, c]) }
    }
  }

  topologies
}
