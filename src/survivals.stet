// Why a signed sum over sets of servers counts the draws in which a bystander stays up. Only proofs
// use this.
part proofs/survivals

import big { power }
import ./binomials { binomial, none_beyond_the_row }
import ./draws {
  all_sets, drawable, outages, shared_by, sharing, size_of, spread, spread_adds_up,
  spread_decides_overlaps, still_working, tenant_has_its_layout, tenant_with, ways_to_lose,
}
import ./subsets { Count, Split, held_in, sharing_all, spare_in, too_small_to_span, unreached_in }
import ./symmetry {
  alike_share_as_much, has_standard_layout, layout_of, sets_like, standard_layout,
  standard_set_is_alike,
}
import ./topologies { is_standard, is_visited, precedes, spanning_size }

// How many times a set of `count` working servers counts toward having at least `need`.
pub spec fn weight(count: Int, need: Int) -> Int {
  if need <= 0 { return Int(count == 0) }
  if count < need { return 0 }
  ways = binomial(count - 1, need - 1)
  if (count - need) % 2 == 0 { ways } else { -ways }
}

// The draws in which a set is all working, times its weight.
pub spec fn term(zones: [Count], size: Int, noisy: Int, need: Int, set: [Bool]) -> Int {
  weight(size_of(set), need) * sharing(zones, size, set, size_of(set))
    * power(sharing(zones, size, set, 0), noisy)
}

pub proof fn terms_count_survivals(zones: [Count], size: Int, noisy: Int, need: Int) {
  require noisy >= 0

  spec subsets = drawable(zones, size)
  claim outages(zones, size, noisy, need)
      + all_sets(zones.sum()).sum(set => term(zones, size, noisy, need, set))
    == power(subsets.size, noisy + 1)

  sets = all_sets(zones.sum())
  prove every bystander in subsets {
    power(subsets.size, noisy) - ways_to_lose(subsets, bystander, noisy, need)
      == sets.sum(set => part_of(subsets, bystander, noisy, need, set))
  } by {
    one_bystander(subsets, bystander, noisy, need)
  }

  prove every set in sets {
    term(zones, size, noisy, need, set)
      == subsets.sum(bystander => part_of(subsets, bystander, noisy, need, set))
  } by {
    sum_scaled(
      subsets,
      weighted(subsets, noisy, need, set),
      bystander => Int(contains(bystander, set)),
      bystander => part_of(subsets, bystander, noisy, need, set),
    )
    prove subsets.sum(bystander => Int(contains(bystander, set)))
      == sharing(zones, size, set, size_of(set))
  }

  sum_by_rows_or_columns(
    subsets,
    sets,
    (bystander, set) => part_of(subsets, bystander, noisy, need, set),
    bystander => power(subsets.size, noisy) - ways_to_lose(subsets, bystander, noisy, need),
    set => term(zones, size, noisy, need, set),
  )
}

spec fn contains(whole: [Bool], set: [Bool]) -> Bool { shared_by(whole, set) == size_of(set) }

spec fn avoiding(subsets: [List<Bool>], set: [Bool]) -> Int {
  subsets.count(subset => shared_by(subset, set) == 0)
}

spec fn weighted(subsets: [List<Bool>], noisy: Int, need: Int, set: [Bool]) -> Int {
  weight(size_of(set), need) * power(avoiding(subsets, set), noisy)
}

// One bystander's part of a set's term.
spec fn part_of(subsets: [List<Bool>], working: [Bool], noisy: Int, need: Int, set: [Bool]) -> Int {
  if contains(working, set) { weighted(subsets, noisy, need, set) } else { 0 }
}

spec fn weight_within(working: [Bool], need: Int, set: [Bool]) -> Int {
  if contains(working, set) { weight(size_of(set), need) } else { 0 }
}

// This is why the weights are what they are: one more working server lowers the need by one.
proof fn weights_follow_pascal(count: Int, need: Int) {
  require count >= 0
  claim weight(count, need) + weight(count + 1, need) == weight(count, need - 1)
}

// The weights of all the sets of working servers add up to 1 if there are enough, and else to 0.
proof fn weights_add_up(working: [Bool], need: Int) {
  claim all_sets(working.size).sum(set => weight_within(working, need, set))
    == Int(size_of(working) >= need)
  decreases working.size

  last = working.last() else return
  rest = working[..working.size - 1]
  weights_add_up(rest, need - Int(last))
  prove every set in all_sets(rest.size) {
    weight_within(working, need, set + [false]) + weight_within(working, need, set + [true])
      == weight_within(rest, need - Int(last), set)
  } by {
    // If the last server works, each set comes once without it and once with it.
    weights_follow_pascal(size_of(set), need)
  }

  prove all_sets(working.size).sum(set => weight_within(working, need, set))
    == all_sets(rest.size).sum(set => weight_within(working, need, set + [false]))
      + all_sets(rest.size).sum(set => weight_within(working, need, set + [true]))
  sum_same(
    all_sets(rest.size),
    set => weight_within(working, need, set + [false]) + weight_within(working, need, set + [true]),
    set => weight_within(rest, need - Int(last), set),
  )
  prove size_of(working) == size_of(rest) + Int(last)
}

proof fn works_if_avoided(working: [Bool], swamped: [Bool], set: [Bool]) {
  require working.size == set.size, swamped.size == set.size
  claim contains(still_working(working, swamped), set)
    == (contains(working, set) and shared_by(swamped, set) == 0)
  decreases set.size

  if set.size > 0 {
    last = set.size - 1
    works_if_avoided(working[..last], swamped[..last], set[..last])
  }
}

proof fn one_more_tenant(
  subsets: [List<Bool>],
  working: [Bool],
  noisy: Int,
  need: Int,
  set: [Bool],
) {
  require noisy > 0,
    set.size == working.size,
    every subset in subsets { subset.size == working.size }
  claim part_of(subsets, working, noisy, need, set) == subsets.sum(
    swamped => part_of(subsets, still_working(working, swamped), noisy - 1, need, set)
  )

  each = part_of(subsets, working, noisy - 1, need, set)
  prove every swamped in subsets {
    part_of(subsets, still_working(working, swamped), noisy - 1, need, set)
      == each * Int(shared_by(swamped, set) == 0)
  } by {
    works_if_avoided(working, swamped, set)
  }

  sum_scaled(
    subsets,
    each,
    swamped => Int(shared_by(swamped, set) == 0),
    swamped => part_of(subsets, still_working(working, swamped), noisy - 1, need, set),
  )
}

proof fn one_bystander(subsets: [List<Bool>], working: [Bool], noisy: Int, need: Int) {
  require noisy >= 0, every subset in subsets { subset.size == working.size }
  claim power(subsets.size, noisy) - ways_to_lose(subsets, working, noisy, need)
    == all_sets(working.size).sum(set => part_of(subsets, working, noisy, need, set))
  decreases noisy

  sets = all_sets(working.size)
  if noisy == 0 {
    weights_add_up(working, need)
    sum_same(
      sets,
      set => part_of(subsets, working, noisy, need, set),
      set => weight_within(working, need, set),
    )
    return
  }

  prove every swamped in subsets {
    power(subsets.size, noisy - 1)
        - ways_to_lose(subsets, still_working(working, swamped), noisy - 1, need)
      == sets.sum(set => part_of(subsets, still_working(working, swamped), noisy - 1, need, set))
  } by {
    one_bystander(subsets, still_working(working, swamped), noisy - 1, need)
  }

  prove every set in sets {
    part_of(subsets, working, noisy, need, set) == subsets.sum(
      swamped => part_of(subsets, still_working(working, swamped), noisy - 1, need, set)
    )
  } by {
    one_more_tenant(subsets, working, noisy, need, set)
  }

  sum_by_rows_or_columns(
    subsets,
    sets,
    (swamped, set) => part_of(subsets, still_working(working, swamped), noisy - 1, need, set),
    swamped => power(subsets.size, noisy - 1)
      - ways_to_lose(subsets, still_working(working, swamped), noisy - 1, need),
    set => part_of(subsets, working, noisy, need, set),
  )
}
