import ./risks { Noisy }
import ./topologies { Topology }

// Returns the sizes that were weighed, and the one that's recommended.
fn sizes(zones: [Positive], ranges: [(Positive, Positive)], need: Positive, noisy: Noisy) -> Text {
  topology = Topology.of(zones) else panic("it's a topology")
  plan = make_plan(Scenario { topology, need, noisy }, ranges.map(((first, last)) => SizeRange {
    first,
    last,
  })) else return "no plan"

  "{plan.candidates.map(candidate => candidate.size)} {plan.recommended.size}"
}

// The risk is 1 in C(8, size), which is lowest in the middle.
expect sizes([8], [(1, 8)], 1, 1) == "[1, 2, 3, 4, 5, 6, 7, 8] 4"

// More noisy tenants swamp more of a small fleet, and so a smaller subset is safer.
expect sizes([8], [(1, 8)], 1, 3) == "[1, 2, 3, 4, 5, 6, 7, 8] 2"

// 3 and 5 tie, in whatever order they're given.
expect sizes([8], [(5, 5), (3, 3), (5, 6)], 1, 1) == "[3, 5, 6] 3"

// Sizes that miss a zone, are below the need or are above the fleet are left out.
expect sizes([2, 2, 2], [(1, Int.max_value())], 1, 1) == "[3, 4, 5, 6] 4"
expect sizes([2, 2, 2], [(1, 6)], 5, 1) == "[5, 6] 5"
expect sizes([2, 2, 2], [(1, 2), (7, 9)], 1, 1) == "no plan"
expect sizes([2, 2, 2], [(1, 9)], 7, 1) == "no plan"
expect sizes([2, 2, 2], [], 1, 1) == "no plan"
