// Why a standard layout can stand for every set of servers that's like it. Only proofs use this.
part proofs/symmetry

import ./binomials { binomial }
import ./draws {
  all_sets, count_by_last_server, drawable, one_more_overlap, sharing, size_of, spread,
  spread_adds_up, spread_decides_overlaps, tenant_has_its_layout, tenant_with, victims,
}
import ./subsets { Count, Split, are_splits_of, overlaps_ignore_order, removed_from_both }
import ./topologies { is_standard, is_visited, spanning_size }

pub spec fn layout_of(splits: [Split]) -> List<Count> { splits.map(split => split.held) }

spec fn servers_in(split: Split) -> Int { split.held + split.others }

spec fn is_in_order(splits: [Split]) -> Bool {
  every at, split in splits {
    every earlier in 0..at {
      if servers_in(splits[earlier]) == servers_in(split) { splits[earlier].held >= split.held }
    }
  }
}

spec fn are_same_zones(a: [Split], b: [Split]) -> Bool {
  a.size == b.size and every at, split in a { servers_in(split) == servers_in(b[at]) }
}

// Of the zones from `start` on that are as large as the last, the one with the fewest held servers.
spec fn emptiest(splits: [Split], start: Int) -> Int {
  require 0 <= start < splits.size
  claim start <= result < splits.size
    and servers_in(splits[result]) == servers_in(splits[splits.size - 1])
  claim every at in start..splits.size {
    if servers_in(splits[at]) == servers_in(splits[result]) {
      splits[result].held <= splits[at].held
    }
  }

  decreases splits.size - start

  if start == splits.size - 1 { return start }
  later = emptiest(splits, start + 1)
  if servers_in(splits[start]) == servers_in(splits[later])
      and splits[start].held < splits[later].held {
    start
  } else {
    later
  }
}

// A selection sort, which only swaps equal zones.
spec fn in_order(splits: [Split]) -> List<Split> {
  claim result.size == splits.size
  decreases splits.size

  if splits.is_empty() { return [] }
  swapped = splits.swapped(emptiest(splits, 0), splits.size - 1)
  in_order(swapped[..splits.size - 1]) + [swapped[splits.size - 1]]
}

proof fn sorts(splits: [Split]) {
  claim is_permutation(in_order(splits), splits)
  claim are_same_zones(in_order(splits), splits)
  claim is_in_order(in_order(splits))
  decreases splits.size

  if splits.size > 0 {
    last = splits.size - 1
    swapped = splits.swapped(emptiest(splits, 0), last)
    sorts(swapped[..last])

    // The swap only reorders the splits.
    permutation_swapped(splits, emptiest(splits, 0), last)
  }
}

proof fn has_one_order(a: [Split], b: [Split]) {
  require is_permutation(a, b), are_same_zones(a, b), is_in_order(a), is_in_order(b)
  claim a == b
  decreases a.size

  if a.size > 0 {
    last = a.size - 1
    prove a[last].held >= b[last].held
    has_one_order(a[..last], b[..last])
  }
}

pub spec fn standard_layout(zones: [Count], set: [Bool]) -> List<Count> {
  claim result.size == zones.size

  layout_of(in_order(spread(zones, set)))
}

// How many sets of servers a standard layout stands for.
pub spec fn sets_like(zones: [Count], layout: [Count]) -> Int {
  all_sets(zones.sum()).count(set => standard_layout(zones, set) == layout)
}

pub proof fn has_standard_layout(zones: [Count], set: [Bool]) {
  require set.size == zones.sum()
  claim is_standard(zones, standard_layout(zones, set))
  claim standard_layout(zones, set).sum() == size_of(set)
  claim spanning_size(standard_layout(zones, set)) == spanning_size(layout_of(spread(zones, set)))

  splits = spread(zones, set)
  sorts(splits)
  spread_adds_up(zones, set)
  permutation_sum(in_order(splits), splits, split => split.held)
  permutation_sum(in_order(splits), splits, split => max(split.held, 1))
}

// A set has a standard layout just if swapping equal zones turns its spread into that.
pub proof fn stands_for(zones: [Count], splits: [Split], set: [Bool]) {
  require are_splits_of(splits, zones), is_standard(zones, layout_of(splits))
  claim (standard_layout(zones, set) == layout_of(splits))
    == is_permutation(spread(zones, set), splits)

  sorted = in_order(spread(zones, set))
  sorts(spread(zones, set))
  if is_permutation(spread(zones, set), splits) {
    has_one_order(sorted, splits)
  } else if layout_of(sorted) == layout_of(splits) {
    prove sorted == splits
  }
}

// A set overlaps the subsets just as one with its standard layout does.
pub proof fn standard_set_is_alike(zones: [Count], set: [Bool]) {
  require set.size == zones.sum()

  spec standard = tenant_with(zones, standard_layout(zones, set))
  claim is_permutation(spread(zones, set), spread(zones, standard))
    and size_of(standard) == size_of(set)

  has_standard_layout(zones, set)
  tenant_has_its_layout(zones, standard_layout(zones, set))
  stands_for(zones, spread(zones, standard), set)
}

pub proof fn alike_share_as_much(zones: [Count], size: Int, a: [Bool], b: [Bool], overlap: Int) {
  require a.size == zones.sum(),
    b.size == zones.sum(),
    is_permutation(spread(zones, a), spread(zones, b))
  claim sharing(zones, size, a, overlap) == sharing(zones, size, b, overlap)

  // Each count depends only on the set's spread.
  spread_decides_overlaps(zones, size, a, overlap)
  spread_decides_overlaps(zones, size, b, overlap)
  overlaps_ignore_order(spread(zones, a), spread(zones, b), size, overlap)
}

proof fn alike_have_as_many_victims(zones: [Count], size: Int, a: [Bool], b: [Bool], need: Int) {
  require a.size == zones.sum(),
    b.size == zones.sum(),
    is_permutation(spread(zones, a), spread(zones, b))
  claim victims(zones, size, a, need) == victims(zones, size, b, need)
  decreases max(need, 0)

  // Each tenant's victims are added up one overlap at a time.
  one_more_overlap(zones, size, a, need)
  one_more_overlap(zones, size, b, need)
  if need > 0 {
    alike_have_as_many_victims(zones, size, a, b, need - 1)
    alike_share_as_much(zones, size, a, b, size + 1 - need)
  }
}

pub proof fn standard_tenant_is_as_bad(zones: [Count], size: Int, tenant: [Bool], need: Int) {
  require drawable(zones, size).has(tenant)

  spec layout = standard_layout(zones, tenant)
  claim is_visited(zones, size, layout) and layout.sum() == size
  claim victims(zones, size, tenant, need) == victims(zones, size, tenant_with(zones, layout), need)

  has_standard_layout(zones, tenant)
  spread_adds_up(zones, tenant)
  standard_set_is_alike(zones, tenant)
  alike_have_as_many_victims(zones, size, tenant, tenant_with(zones, layout), need)
}
