import ./brute_force { all_subsets, per_zone, size_of, small, small_topologies, spanning_subsets }

expect Topology.of([4, 4, 2])?.servers == 10
expect Topology.of([]) is none
expect Topology.of([Int.max_value(), 1]) is none

test "equal zones share a layout" {
  topology = Topology.of([2, 1, 2]) else panic("it's a topology")
  var whole = List<Text>(), layout = topology.empty_layout()
  while topology.advance(edit layout, 4) {
    if layout.sum() == 4 { whole.push("{layout}") }
  }

  expect whole == ["[2, 1, 1]"]
}

// Pairs each zone's size with its number of servers, in a way that forgets the order of the zones.
fn unordered(zones: [Int], counts: [Int]) -> List<(Int, Int)> {
  List.filled_by(zones.size, at => (zones[at], counts[at])).sorted()
}

test "the layouts stand for each part of a spanning subset once" {
  var binomials = Binomials.new()
  for zones in small_topologies() {
    topology = Topology.of(zones.map(servers => Positive(servers))) else panic("it's a topology")
    for size in zones.size..=zones.sum() {
      subsets = spanning_subsets(zones, size)
      var expected = Map<List<(Int, Int)>, Int>(), found = Map<List<(Int, Int)>, Int>()
      for part in all_subsets(zones) {
        if subsets.any(subset => (subset & part) == part) {
          expected.increment(unordered(zones, per_zone(zones, part)))
        }
      }

      var layout = topology.empty_layout()
      loop {
        key = unordered(zones, layout.map(count => Int(count)))
        expect not found.has(key)
        found[key] = small(topology.count_sets(layout, edit binomials))
        if not topology.advance(edit layout, size) { break }
      }

      expect found == expected
    }
  }
}
