import ./brute_force { first_servers, size_of, small, small_topologies, spanning_subsets }

fn spanning(zones: [Count], spare: Count, size: Count) -> Text {
  var binomials = Binomials.new()
  count_spanning(zones, spare, size, edit binomials).decimal()
}

expect spanning([8], 0, 2) == "28"
expect spanning([4, 4, 4], 0, 3) == "64"
expect spanning([4, 4, 4], 0, 2) == "0"
expect spanning([4, 0, 4], 0, 3) == "0"

// Of the 10 pairs of five servers, 3 stay among the three spare ones.
expect spanning([2], 3, 2) == "7"

// One server from each of 100 zones of two is 2^100. Without merging, so would the pools be.
expect spanning(List<Count>.filled(100, 2), 0, 100) == "1267650600228229401496703205376"

test "the counts by overlap match a list of every subset" {
  var binomials = Binomials.new()
  for zones in small_topologies() {
    for size in 0..=zones.sum() + 1 {
      subsets = spanning_subsets(zones, size)
      expect spanning(zones.map(servers => Count(servers)), 0, size) == "{subsets.size}"
      for turn in 0..4 {
        held = List.filled_by(zones.size, at => (at + turn) % (zones[at] + 1))
        tenant = first_servers(zones, held)
        splits =
          List.filled_by(zones.size, at => Split { held: held[at], others: zones[at] - held[at] })
        expected = List.filled_by(
          size + 1,
          overlap => subsets.count(subset => size_of(subset & tenant) == overlap),
        )
        least = min(turn, size)
        expect count_by_overlap(splits, size, least, edit binomials).map(small) == expected[least..]
      }
    }
  }
}
