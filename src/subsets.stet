// Counts the subsets of servers that obey the zone rule: at least one server in every zone.
//
// The counts are by inclusion and exclusion. The subsets that reach a zone are all the subsets,
// less those that stay out of it. Doing that for each zone leaves a signed sum over pools of
// servers, in which any choice is allowed and so a binomial coefficient does the counting.
import big { Integer }
import ./binomials { Binomials }

pub type Count = Int where it >= 0

// A zone's servers, split into those that one tenant holds and the others.
pub data Split { held: Count, others: Count }

// Some zones' servers taken together, and how many times their subsets count in the sum.
data Pool { held: Count, others: Count, weight: Integer }

// Counts the subsets of `size` servers that have a server in each of `zones`. They may also use
// `spare` more servers, which the zone rule says nothing about.
pub fn count_spanning(
  zones: [Count],
  spare: Count,
  size: Count,
  edit binomials: Binomials,
) -> Integer {
  splits = zones.map(servers => Split { held: 0, others: servers })
  count_in_pools(pools_of(splits, spare), size, 0, edit binomials)
}

// Counts the subsets of `size` servers that span the zones, by how many held servers they have. The
// list begins at the overlap `least`, and ends at `size`.
pub fn count_by_overlap(
  zones: [Split],
  size: Count,
  least: Count,
  edit binomials: Binomials,
) -> List<Integer> {
  require least <= size

  pools = pools_of(zones, 0)
  var counts = List<Integer>()
  for overlap in least..size + 1 {
    counts.push(count_in_pools(pools, size, overlap, edit binomials))
  }

  counts
}

fn count_in_pools(
  pools: [Pool],
  size: Count,
  overlap: Count,
  edit binomials: Binomials,
) -> Integer {
  var count = Integer.from_int(0)
  for pool in pools {
    from_held = binomials.choose(pool.held, overlap)
    from_others = binomials.choose(pool.others, size - overlap)
    count = count.add(pool.weight.mul(from_held.mul(from_others)))
  }

  count
}

fn pools_of(zones: [Split], spare: Count) -> List<Pool> {
  var pools: List<Pool> = [Pool { held: 0, others: spare, weight: Integer.from_int(1) }]
  for zone in zones { pools = reaching(pools, zone) }
  pools
}

// Returns each pool with the zone added, less each pool without it. Pools are kept in order, so
// that equal ones meet and are merged. Otherwise the list would double with every zone.
fn reaching(pools: [Pool], zone: Split) -> List<Pool> {
  var merged = List<Pool>(), next_without = 0
  for pool in pools {
    held = pool.held + zone.held
    others = pool.others + zone.others
    var weight = pool.weight
    while next_without < pools.size {
      without = pools[next_without]
      if (without.held, without.others) > (held, others) { break }
      if without.held == held and without.others == others {
        weight = weight.sub(without.weight)
      } else {
        merged.push(Pool { ..without, weight: without.weight.neg() })
      }

      next_without += 1
    }

    merged.push(Pool { held, others, weight })
  }

  merged
}
