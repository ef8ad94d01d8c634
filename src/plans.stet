// Weighs the candidate sizes, and recommends one.
import ./chances { Chance }
import ./fleets { Positive }
import ./risks { Blast, Scenario, outage_chance, worst_blast }
import ./subsets { Count }

// Both ends are included.
pub data SizeRange { first: Positive, last: Positive } where first <= last

pub data Candidate { size: Count, outage: Chance, blast: Blast }

pub data Plan { candidates: List<Candidate>, recommended: Candidate }

// Returns none if the scenario allows none of the sizes.
pub fn make_plan(scenario: Scenario, ranges: [SizeRange]) -> Plan? {
  candidates = allowed_sizes(scenario, ranges).map(size => Candidate {
    size,
    outage: outage_chance(scenario, size),
    blast: worst_blast(scenario, size),
  })

  recommended = try safest(candidates)
  Plan { candidates, recommended }
}

// Lists each size once, in rising order.
fn allowed_sizes(scenario: Scenario, ranges: [SizeRange]) -> List<Count> {
  var sizes = List<Count>()
  for range in ranges {
    first = max(range.first, scenario.smallest_size())
    last = min(range.last, scenario.fleet.servers)
    for size in first..=last { sizes.push_unique(size) }
  }

  sizes.sort()
  sizes
}

// A tie goes to the earlier candidate, which is the smaller size.
fn safest(candidates: [Candidate]) -> Candidate? {
  if candidates.is_empty() { return none }
  var best = 0
  for at, candidate in candidates {
    if candidate.outage.is_below(candidates[best].outage) { best = at }
  }

  candidates[best]
}
