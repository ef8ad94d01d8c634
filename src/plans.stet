// Weighs the candidate sizes, and recommends one.
import ./chances { Chance, is_at_most }
import ./numbers { Positive }
import ./risks { Blast, Scenario, is_outage_chance, is_worst, outage_chance, worst_blast }
import ./subsets { Count }

// Both ends are included.
pub data SizeRange { first: Positive, last: Positive } where first <= last

pub data Candidate { size: Count, outage: Chance, blast: Blast }

pub data Plan { candidates: List<Candidate>, recommended: Candidate }

// The engineer asked about this size, and it spans the zones, meets the need and fits the fleet.
pub spec fn is_eligible(scenario: Scenario, ranges: [SizeRange], size: Int) -> Bool {
  (any range in ranges { range.first <= size <= range.last })
    and size >= scenario.topology.zones.size
    and size >= scenario.need
    and size <= scenario.topology.servers
}

// Returns none if the scenario allows none of the sizes.
pub fn make_plan(scenario: Scenario, ranges: [SizeRange]) -> Plan? {
  // Only eligible sizes are weighed, and one of those is recommended. So nobody is told to hand out
  // subsets that can't span the zones, or that are down from the start.
  claim every size: Count {
    is_eligible(scenario, ranges, size)
      == (result is some(plan) and plan.candidates.any(candidate => candidate.size == size))
  }

  claim if result is some(plan) {
    plan.candidates.has(plan.recommended) and every candidate in plan.candidates {
      is_at_most(plan.recommended.outage, candidate.outage)
    }
  }

  claim if result is some(plan) {
    every candidate in plan.candidates {
      is_outage_chance(candidate.outage, scenario, candidate.size)
        and is_worst(candidate.blast, scenario.topology.zones, candidate.size, scenario.need)
    }
  }

  // Each size comes once, in rising order, and a tie goes to the smaller one.
  claim if result is some(plan) {
    every at in 1..plan.candidates.size { plan.candidates[at - 1].size < plan.candidates[at].size }
  }

  claim if result is some(plan) {
    every candidate in plan.candidates {
      if candidate.size < plan.recommended.size {
        not is_at_most(candidate.outage, plan.recommended.outage)
      }
    }
  }

  candidates = allowed_sizes(scenario, ranges).map(size => Candidate {
    size,
    outage: outage_chance(scenario, size),
    blast: worst_blast(scenario, size),
  })

  recommended = try safest(candidates)
  Plan { candidates, recommended }
}

// Lists each size once, in rising order.
fn allowed_sizes(scenario: Scenario, ranges: [SizeRange]) -> List<Count> {
  claim every size: Count { result.has(size) == is_eligible(scenario, ranges, size) }
  claim every at, size in result {
    every earlier in 0..at { result[earlier] < size }
  }

  var sizes = List<Count>()
  for at, range in ranges {
    invariant sizes.all_distinct(size => size)

    first = max(range.first, scenario.smallest_size())
    last = min(range.last, scenario.topology.servers)
    for added in first..=last {
      invariant every size: Count {
        sizes.has(size) == (is_eligible(scenario, ranges[..at], size) or first <= size < added)
      }

      sizes.push_unique(added)
    }
  }

  sizes.sort()
  sizes
}

// A tie goes to the earlier candidate, which is the smaller size.
fn safest(candidates: [Candidate]) -> Candidate? {
  proved require every at, candidate in candidates {
    every earlier in 0..at { candidates[earlier].size < candidate.size }
  }

  claim (result is none) == candidates.is_empty()
  claim if result is some(best) {
    candidates.has(best) and every other in candidates { is_at_most(best.outage, other.outage) }
  }

  claim if result is some(best) {
    every other in candidates {
      if other.size < best.size { not is_at_most(other.outage, best.outage) }
    }
  }

  if candidates.is_empty() { return none }
  var best = 0
  for at, candidate in candidates {
    invariant every earlier in 0..at {
      is_at_most(candidates[best].outage, candidates[earlier].outage)
    }

    invariant every earlier in 0..best {
      not is_at_most(candidates[earlier].outage, candidates[best].outage)
    }

    if candidate.outage.is_below(candidates[best].outage) { best = at }
  }

  candidates[best]
}
