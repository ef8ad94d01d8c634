// Counts the subsets of servers that obey the zone rule: at least one server in every zone.
//
// The counts are by inclusion and exclusion. The subsets that reach a zone are all the subsets,
// less those that stay out of it. Doing that for each zone leaves a signed sum over pools of
// servers, in which any choice is allowed and so a binomial coefficient does the counting.
part proofs/subsets

import big { Integer }
import ./binomials { Binomials, binomial, is_symmetric }

pub type Count = Int where it >= 0

// A zone's servers, split into those that one tenant holds and the others.
pub data Split { held: Count, others: Count }

// What's meant by the number of subsets of `size` servers that span the zones. It goes through the
// servers one by one, taking each or leaving it. `left` are still to come in the present zone, and
// `is_reached` says whether one has been taken from it.
pub spec fn spanning(zones: [Count], left: Int, is_reached: Bool, size: Int) -> Int {
  decreases (zones.size, max(left, 0))

  if left > 0 {
    return spanning(zones, left - 1, is_reached, size) + spanning(zones, left - 1, true, size - 1)
  }

  if not is_reached { return 0 }
  next = zones.last() else return Int(size == 0)
  spanning(zones[..zones.size - 1], next, false, size)
}

// The same, for just the subsets that have `overlap` held servers.
pub spec fn overlapping(
  zones: [Split],
  held: Int,
  others: Int,
  is_reached: Bool,
  size: Int,
  overlap: Int,
) -> Int {
  decreases (zones.size, max(held, 0) + max(others, 0))

  if held > 0 {
    return overlapping(zones, held - 1, others, is_reached, size, overlap)
      + overlapping(zones, held - 1, others, true, size - 1, overlap - 1)
  }

  if others > 0 {
    return overlapping(zones, held, others - 1, is_reached, size, overlap)
      + overlapping(zones, held, others - 1, true, size - 1, overlap)
  }

  if not is_reached { return 0 }
  next = zones.last() else return Int(size == 0 and overlap == 0)
  overlapping(zones[..zones.size - 1], next.held, next.others, false, size, overlap)
}

// Some zones' servers taken together, and how many times their subsets count in the sum.
data Pool { held: Count, others: Count, weight: Integer }

// Counts the subsets of `size` servers that have a server in each of `zones`. They may also use
// `spare` more servers, which the zone rule says nothing about.
pub fn count_spanning(
  zones: [Count],
  spare: Count,
  size: Count,
  edit binomials: Binomials,
) -> Integer {
  claim result.value() == spanning(zones, spare, true, size)

  splits = zones.map(servers => Split { held: 0, others: servers })
  proof sharing_none(zones, splits, 0, spare, true, size)
  proof inclusion_and_exclusion(splits, 0, spare, size, 0)
  count_in_pools(pools_of(splits, spare), size, 0, edit binomials)
}

// Counts the subsets of `size` servers that span the zones, by how many held servers they have. The
// list begins at the overlap `least`, and ends at `size`.
pub fn count_by_overlap(
  zones: [Split],
  size: Count,
  least: Count,
  edit binomials: Binomials,
) -> List<Integer> {
  require least <= size
  claim result.size == size + 1 - least
  claim every at, count in result {
    count.value() == overlapping(zones, 0, 0, true, size, least + at)
  }

  pools = pools_of(zones, 0)
  var counts = List<Integer>()
  for overlap in least..size + 1 {
    invariant counts.size == overlap - least

    proof inclusion_and_exclusion(zones, 0, 0, size, overlap)
    counts.push(count_in_pools(pools, size, overlap, edit binomials))
  }

  counts
}

pub spec fn are_splits_of(splits: [Split], zones: [Count]) -> Bool {
  splits.size == zones.size and every at, split in splits { split.held + split.others == zones[at] }
}

// Whichever servers are held, the counts by overlap add up to the number of spanning subsets.
pub proof fn overlaps_add_up(counts: [Integer], splits: [Split], zones: [Count], size: Int) {
  require are_splits_of(splits, zones), counts.size == size + 1
  require every overlap, count in counts {
    count.value() == overlapping(splits, 0, 0, true, size, overlap)
  }

  claim counts.sum(count => count.value()) == spanning(zones, 0, true, size)

  each_subset_has_one_overlap(zones, splits, 0, 0, true, size, size + 1)
}

fn count_in_pools(
  pools: [Pool],
  size: Count,
  overlap: Count,
  edit binomials: Binomials,
) -> Integer {
  claim result.value() == pooled(pools, [], size, overlap)

  var count = Integer.from_int(0)
  for at, pool in pools {
    invariant count.value() == pooled(pools[..at], [], size, overlap)

    from_held = binomials.choose(pool.held, overlap)
    from_others = binomials.choose(pool.others, size - overlap)
    count = count.add(pool.weight.mul(from_held.mul(from_others)))
  }

  count
}

fn pools_of(zones: [Split], spare: Count) -> List<Pool> {
  claim every size: Int, overlap: Int {
    pooled(result, [], size, overlap) == signed_sum(zones, 0, spare, size, overlap)
  }

  var pools: List<Pool> = [Pool { held: 0, others: spare, weight: Integer.from_int(1) }]
  for at, zone in reverse zones {
    invariant every size: Int, overlap: Int {
      pooled(pools, zones[..at], size, overlap) == signed_sum(zones, 0, spare, size, overlap)
    }

    prove every size: Int, overlap: Int {
      pooled(pools, zones[..at + 1], size, overlap)
        == pooled_with(pools, zone, zones[..at], size, overlap)
          - pooled(pools, zones[..at], size, overlap)
    } by {
      adds_zone(pools, zones[..at + 1], size, overlap)
    }

    pools = reaching(pools, zone)
  }

  pools
}

// Returns each pool with the zone added, less each pool without it. Pools are kept in order, so
// that equal ones meet and are merged. Otherwise the list would double with every zone.
fn reaching(pools: [Pool], zone: Split) -> List<Pool> {
  claim if ends_with_largest(pools) { ends_with_largest(result) }
  claim if ends_with_largest(pools) {
    every rest: [Split], size: Int, overlap: Int {
      pooled(result, rest, size, overlap)
        == pooled_with(pools, zone, rest, size, overlap) - pooled(pools, rest, size, overlap)
    }
  }

  var merged = List<Pool>(), next_without = 0
  for at, pool in pools {
    invariant if ends_with_largest(pools) { all_within(merged, pools, zone) }

    // The last pool with the zone is the largest of all, so no pool without it is left over.
    invariant if ends_with_largest(pools) and at == pools.size { next_without == pools.size }
    invariant every rest: [Split], size: Int, overlap: Int {
      pooled(merged, rest, size, overlap)
        == pooled_with(pools[..at], zone, rest, size, overlap)
          - pooled(pools[..next_without], rest, size, overlap)
    }

    held = pool.held + zone.held
    others = pool.others + zone.others
    var weight = pool.weight
    while next_without < pools.size {
      invariant 0 <= next_without <= pools.size
      invariant if ends_with_largest(pools) { all_within(merged, pools, zone) }
      invariant every rest: [Split], size: Int, overlap: Int {
        pooled(merged, rest, size, overlap)
            + weight.value() * signed_sum(rest, held, others, size, overlap)
          == pooled_with(pools[..at + 1], zone, rest, size, overlap)
            - pooled(pools[..next_without], rest, size, overlap)
      }

      without = pools[next_without]
      if (without.held, without.others) > (held, others) { break }
      if without.held == held and without.others == others {
        weight = weight.sub(without.weight)
      } else {
        merged.push(Pool { ..without, weight: without.weight.neg() })
      }

      next_without += 1
    }

    merged.push(Pool { held, others, weight })
  }

  merged
}
