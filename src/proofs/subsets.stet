// Why the signed sum over pools counts the subsets that span the zones.
part of subsets

// The count by inclusion and exclusion, with `held` and `others` more servers that are free to use.
spec fn signed_sum(zones: [Split], held: Int, others: Int, size: Int, overlap: Int) -> Int {
  zone = zones.last() else return binomial(held, overlap) * binomial(others, size - overlap)
  rest = zones[..zones.size - 1]
  signed_sum(rest, held + zone.held, others + zone.others, size, overlap)
    - signed_sum(rest, held, others, size, overlap)
}

// What some pools count, when `zones` have yet to be added to them.
spec fn pooled(pools: [Pool], zones: [Split], size: Int, overlap: Int) -> Int {
  pools.sum(pool => pool.weight.value() * signed_sum(zones, pool.held, pool.others, size, overlap))
}

spec fn ends_with_largest(pools: [Pool]) -> Bool {
  pools.size > 0 and every pool in pools {
    pool.held <= pools[pools.size - 1].held and pool.others <= pools[pools.size - 1].others
  }
}

spec fn all_within(merged: [Pool], pools: [Pool], zone: Split) -> Bool {
  largest = pools.last() else return false
  every pool in merged {
    pool.held <= largest.held + zone.held and pool.others <= largest.others + zone.others
  }
}

// What the pools would count with the servers of `zone` in each.
spec fn pooled_with(pools: [Pool], zone: Split, zones: [Split], size: Int, overlap: Int) -> Int {
  pools.sum(
    pool => pool.weight.value()
      * signed_sum(zones, pool.held + zone.held, pool.others + zone.others, size, overlap)
  )
}

proof fn adds_zone(pools: [Pool], zones: [Split], size: Int, overlap: Int) {
  require zones.size > 0
  claim pooled(pools, zones, size, overlap)
    == pooled_with(pools, zones[zones.size - 1], zones[..zones.size - 1], size, overlap)
      - pooled(pools, zones[..zones.size - 1], size, overlap)
  decreases pools.size

  if pools.size > 0 { adds_zone(pools[..pools.size - 1], zones, size, overlap) }
}

// Pascal's rule carries over to the signed sum.
proof fn one_more_server(zones: [Split], held: Int, others: Int, size: Int, overlap: Int) {
  require held >= 0, others >= 0
  claim signed_sum(zones, held + 1, others, size, overlap)
    == signed_sum(zones, held, others, size, overlap)
      + signed_sum(zones, held, others, size - 1, overlap - 1)
  claim signed_sum(zones, held, others + 1, size, overlap)
    == signed_sum(zones, held, others, size, overlap)
      + signed_sum(zones, held, others, size - 1, overlap)
  decreases zones.size

  if zones.last() is some(zone) {
    one_more_server(zones[..zones.size - 1], held + zone.held, others + zone.others, size, overlap)
    one_more_server(zones[..zones.size - 1], held, others, size, overlap)
  }
}

// The subsets that reach a zone are all the subsets, less those that stay out of it.
proof fn reaches_or_stays_out(zones: [Split], held: Int, others: Int, size: Int, overlap: Int) {
  require held >= 0, others >= 0
  claim overlapping(zones, held, others, false, size, overlap)
    == overlapping(zones, held, others, true, size, overlap)
      - overlapping(zones, 0, 0, true, size, overlap)
  decreases held + others

  if held > 0 {
    reaches_or_stays_out(zones, held - 1, others, size, overlap)
  } else if others > 0 {
    reaches_or_stays_out(zones, held, others - 1, size, overlap)
  }
}

proof fn inclusion_and_exclusion(zones: [Split], held: Int, others: Int, size: Int, overlap: Int) {
  require held >= 0, others >= 0
  claim overlapping(zones, held, others, true, size, overlap)
    == signed_sum(zones, held, others, size, overlap)
  decreases (zones.size, held + others)

  if held > 0 {
    one_more_server(zones, held - 1, others, size, overlap)
    inclusion_and_exclusion(zones, held - 1, others, size, overlap)
    inclusion_and_exclusion(zones, held - 1, others, size - 1, overlap - 1)
  } else if others > 0 {
    one_more_server(zones, held, others - 1, size, overlap)
    inclusion_and_exclusion(zones, held, others - 1, size, overlap)
    inclusion_and_exclusion(zones, held, others - 1, size - 1, overlap)
  } else if zones.last() is some(zone) {
    rest = zones[..zones.size - 1]
    reaches_or_stays_out(rest, zone.held, zone.others, size, overlap)
    inclusion_and_exclusion(rest, zone.held, zone.others, size, overlap)
    inclusion_and_exclusion(rest, 0, 0, size, overlap)
  }
}

// The subsets whose overlap is below `end`.
spec fn overlapping_below(
  zones: [Split],
  held: Int,
  others: Int,
  is_reached: Bool,
  size: Int,
  end: Int,
) -> Int {
  decreases max(end, 0)

  if end <= 0 { return 0 }
  overlapping_below(zones, held, others, is_reached, size, end - 1)
    + overlapping(zones, held, others, is_reached, size, end - 1)
}

proof fn no_negative_overlap(
  zones: [Split],
  held: Int,
  others: Int,
  is_reached: Bool,
  size: Int,
  overlap: Int,
) {
  require held >= 0, others >= 0, overlap < 0
  claim overlapping(zones, held, others, is_reached, size, overlap) == 0
  decreases (zones.size, held + others)

  if held > 0 {
    no_negative_overlap(zones, held - 1, others, is_reached, size, overlap)
    no_negative_overlap(zones, held - 1, others, true, size - 1, overlap - 1)
  } else if others > 0 {
    no_negative_overlap(zones, held, others - 1, is_reached, size, overlap)
    no_negative_overlap(zones, held, others - 1, true, size - 1, overlap)
  } else if zones.last() is some(next) {
    no_negative_overlap(zones[..zones.size - 1], next.held, next.others, false, size, overlap)
  }
}

// A sum over overlaps takes or leaves the next server just as each of its terms does.
proof fn next_server(
  zones: [Split],
  held: Int,
  others: Int,
  is_reached: Bool,
  size: Int,
  end: Int,
) {
  require held >= 0, others >= 0
  claim overlapping_below(zones, held, others, is_reached, size, end)
    == if held > 0 {
      overlapping_below(zones, held - 1, others, is_reached, size, end)
        + overlapping_below(zones, held - 1, others, true, size - 1, end - 1)
    } else if others > 0 {
      overlapping_below(zones, held, others - 1, is_reached, size, end)
        + overlapping_below(zones, held, others - 1, true, size - 1, end)
    } else if not is_reached {
      0
    } else if zones.last() is some(next) {
      overlapping_below(zones[..zones.size - 1], next.held, next.others, false, size, end)
    } else {
      Int(size == 0 and end > 0)
    }

  decreases max(end, 0)

  if end > 0 { next_server(zones, held, others, is_reached, size, end - 1) }
  if held > 0 {
    no_negative_overlap(zones, held - 1, others, true, size - 1, -1)
  }
}

proof fn each_subset_has_one_overlap(
  zones: [Count],
  splits: [Split],
  held: Int,
  others: Int,
  is_reached: Bool,
  size: Int,
  end: Int,
) {
  require held >= 0, others >= 0, end > size, are_splits_of(splits, zones)
  claim overlapping_below(splits, held, others, is_reached, size, end)
    == spanning(zones, held + others, is_reached, size)
  decreases (zones.size, held + others)

  next_server(splits, held, others, is_reached, size, end)
  if held > 0 {
    each_subset_has_one_overlap(zones, splits, held - 1, others, is_reached, size, end)
    each_subset_has_one_overlap(zones, splits, held - 1, others, true, size - 1, end - 1)
  } else if others > 0 {
    each_subset_has_one_overlap(zones, splits, held, others - 1, is_reached, size, end)
    each_subset_has_one_overlap(zones, splits, held, others - 1, true, size - 1, end)
  } else if splits.last() is some(next) {
    each_subset_has_one_overlap(
      zones[..zones.size - 1],
      splits[..splits.size - 1],
      next.held,
      next.others,
      false,
      size,
      end,
    )
  }
}

// It makes no difference if a zone's other servers are gone through before its held ones.
pub proof fn next_other_server(
  zones: [Split],
  held: Int,
  others: Int,
  is_reached: Bool,
  size: Int,
  overlap: Int,
) {
  require held >= 0, others > 0
  claim overlapping(zones, held, others, is_reached, size, overlap)
    == overlapping(zones, held, others - 1, is_reached, size, overlap)
      + overlapping(zones, held, others - 1, true, size - 1, overlap)
  decreases held

  if held > 0 {
    next_other_server(zones, held - 1, others, is_reached, size, overlap)
    next_other_server(zones, held - 1, others, true, size - 1, overlap - 1)
  }
}

// Inclusion and exclusion can begin with any zone.
proof fn any_zone_first(zones: [Split], at: Int, held: Int, others: Int, size: Int, overlap: Int) {
  require 0 <= at < zones.size
  claim signed_sum(zones, held, others, size, overlap)
    == signed_sum(
      zones.without(at),
      held + zones[at].held,
      others + zones[at].others,
      size,
      overlap,
    ) - signed_sum(zones.without(at), held, others, size, overlap)
  decreases zones.size

  rest = zones[..zones.size - 1]
  last = zones[zones.size - 1]
  if at < rest.size {
    any_zone_first(rest, at, held + last.held, others + last.others, size, overlap)
    any_zone_first(rest, at, held, others, size, overlap)
  }
}

// Two lists are rearrangements of each other just if they are once an item is taken from each.
pub proof fn removed_from_both(rest: [Split], all: [Split], at: Int) {
  require 0 <= at < all.size
  claim is_permutation(rest + [all[at]], all) == is_permutation(rest, all.without(at))
}

proof fn signed_sum_ignores_order(
  a: [Split],
  b: [Split],
  held: Int,
  others: Int,
  size: Int,
  overlap: Int,
) {
  require is_permutation(a, b)
  claim signed_sum(a, held, others, size, overlap) == signed_sum(b, held, others, size, overlap)
  decreases a.size

  if a.last() is some(last) and b.find(last) is some(at) {
    rest = a[..a.size - 1]
    any_zone_first(b, at, held, others, size, overlap)
    signed_sum_ignores_order(
      rest,
      b.without(at),
      held + last.held,
      others + last.others,
      size,
      overlap,
    )
    signed_sum_ignores_order(rest, b.without(at), held, others, size, overlap)
  }
}

pub proof fn overlaps_ignore_order(a: [Split], b: [Split], size: Int, overlap: Int) {
  require is_permutation(a, b)
  claim overlapping(a, 0, 0, true, size, overlap) == overlapping(b, 0, 0, true, size, overlap)

  // Both counts are signed sums.
  inclusion_and_exclusion(a, 0, 0, size, overlap)
  inclusion_and_exclusion(b, 0, 0, size, overlap)
  signed_sum_ignores_order(a, b, 0, 0, size, overlap)
}

// The subsets with no held server are the subsets of the other servers.
pub proof fn sharing_none(
  zones: [Count],
  splits: [Split],
  held: Int,
  others: Int,
  is_reached: Bool,
  size: Int,
) {
  require held >= 0, others >= 0, zones.size == splits.size
  require every at, split in splits { split.others == zones[at] }
  claim overlapping(splits, held, others, is_reached, size, 0)
    == spanning(zones, others, is_reached, size)
  decreases (zones.size, held + others)

  if held > 0 {
    sharing_none(zones, splits, held - 1, others, is_reached, size)
    no_negative_overlap(splits, held - 1, others, true, size - 1, -1)
  } else if others > 0 {
    sharing_none(zones, splits, held, others - 1, is_reached, size)
    sharing_none(zones, splits, held, others - 1, true, size - 1)
  } else if splits.last() is some(next) {
    sharing_none(
      zones[..zones.size - 1],
      splits[..splits.size - 1],
      next.held,
      next.others,
      false,
      size,
    )
  }
}

pub spec fn held_in(splits: [Split]) -> Int { splits.sum(split => split.held) }

// The sizes of the zones that have no held server.
pub spec fn unreached_in(splits: [Split]) -> List<Count> {
  last = splits.last() else return []
  earlier = unreached_in(splits[..splits.size - 1])
  if last.held == 0 { earlier + [last.others] } else { earlier }
}

// The other servers of the zones that have a held one.
pub spec fn spare_in(splits: [Split]) -> Int {
  splits.sum(split => if split.held == 0 { 0 } else { split.others })
}

proof fn no_overlap_beyond(splits: [Split], held: Int, others: Int, size: Int, overlap: Int) {
  require held >= 0, overlap > held + held_in(splits)
  claim signed_sum(splits, held, others, size, overlap) == 0
  decreases splits.size

  if splits.last() is some(last) {
    no_overlap_beyond(
      splits[..splits.size - 1],
      held + last.held,
      others + last.others,
      size,
      overlap,
    )
    no_overlap_beyond(splits[..splits.size - 1], held, others, size, overlap)
  }
}

proof fn spans_as_signed_sum(zones: [Count], spare: Int, size: Int) {
  require spare >= 0

  spec splits = zones.map(servers => Split { held: 0, others: servers })
  claim spanning(zones, spare, true, size) == signed_sum(splits, 0, spare, size, 0)

  sharing_none(zones, splits, 0, spare, true, size)
  inclusion_and_exclusion(splits, 0, spare, size, 0)
}

proof fn spans_one_more_zone(zones: [Count], zone: Count, spare: Int, size: Int) {
  require spare >= 0
  claim spanning(zones + [zone], spare, true, size)
    == spanning(zones, spare + zone, true, size) - spanning(zones, spare, true, size)
}

proof fn all_held_are_taken(splits: [Split], held: Int, others: Int, size: Int) {
  require held >= 0, others >= 0

  spec overlap = held + held_in(splits)
  claim signed_sum(splits, held, others, size, overlap)
    == spanning(unreached_in(splits), others + spare_in(splits), true, size - overlap)

  decreases splits.size

  if splits.last() is some(last) {
    rest = splits[..splits.size - 1]
    all_held_are_taken(rest, held + last.held, others + last.others, size)
    if last.held == 0 {
      all_held_are_taken(rest, held, others, size)
      spans_one_more_zone(unreached_in(rest), last.others, others + spare_in(rest), size - overlap)
    } else {
      no_overlap_beyond(rest, held, others, size, overlap)
    }
  } else {
    is_symmetric(held, held)
    spans_as_signed_sum([], others, size - overlap)
  }
}

// A subset with every held server has only to reach the zones that have none.
pub proof fn sharing_all(splits: [Split], size: Int) {
  claim overlapping(splits, 0, 0, true, size, held_in(splits))
    == spanning(unreached_in(splits), spare_in(splits), true, size - held_in(splits))

  inclusion_and_exclusion(splits, 0, 0, size, held_in(splits))
  all_held_are_taken(splits, 0, 0, size)
}

pub proof fn too_small_to_span(zones: [Count], left: Int, is_reached: Bool, size: Int) {
  require left >= 0, size < zones.size + Int(not is_reached)
  claim spanning(zones, left, is_reached, size) == 0
  decreases (zones.size, left)

  if left > 0 {
    too_small_to_span(zones, left - 1, is_reached, size)
    too_small_to_span(zones, left - 1, true, size - 1)
  } else if is_reached and zones.last() is some(next) {
    too_small_to_span(zones[..zones.size - 1], next, false, size)
  }
}
