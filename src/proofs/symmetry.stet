// Why the sets that are alike number: the ways to choose each zone's servers, times the orders of
// equal zones, over the orders of equal splits.
part of symmetry

spec fn choices(splits: [Split]) -> Int {
  last = splits.last() else return 1
  choices(splits[..splits.size - 1]) * binomial(servers_in(last), last.held)
}

// The ways to reorder a list that leave it as it was.
spec fn swaps<T: Exact>(items: [T]) -> Int {
  claim result >= 1

  last = items.last() else return 1
  swaps(items[..items.size - 1]) * items.count_of(last)
}

pub spec fn alike(zones: [Count], splits: [Split]) -> Int {
  all_sets(zones.sum()).count(set => is_permutation(spread(zones, set), splits))
}

spec fn less(splits: [Split], split: Split) -> List<Split> {
  at = splits.find(split) else return splits
  splits.without(at)
}

proof fn any_factor_first(splits: [Split], at: Int) {
  require 0 <= at < splits.size
  claim choices(splits)
    == choices(splits.without(at)) * binomial(servers_in(splits[at]), splits[at].held)
  claim swaps(splits) == swaps(splits.without(at)) * splits.count_of(splits[at])
  decreases splits.size

  rest = splits[..splits.size - 1]
  last = splits[splits.size - 1]
  if at < rest.size {
    any_factor_first(rest, at)
    prove splits.without(at) == rest.without(at) + [last]
    prove swaps(splits.without(at)) == swaps(rest.without(at)) * splits.without(at).count_of(last)
  }
}

// The set is like `splits` in `zones`, and has `held` of the servers that come after them.
spec fn is_alike_then(set: [Bool], zones: [Count], splits: [Split], held: Int) -> Bool {
  start = zones.sum()
  0 <= start <= set.size
    and is_permutation(spread(zones, set[..start]), splits)
    and size_of(set[start..]) == held
}

proof fn zones_multiply(zones: [Count], splits: [Split], servers: Int, held: Int) {
  require servers >= 0
  claim all_sets(zones.sum() + servers).count(set => is_alike_then(set, zones, splits, held))
    == alike(zones, splits) * binomial(servers, held)
  decreases servers

  if servers > 0 {
    zones_multiply(zones, splits, servers - 1, held)
    zones_multiply(zones, splits, servers - 1, held - 1)
    count_by_last_server(
      zones.sum() + servers,
      set => is_alike_then(set, zones, splits, held),
      set => is_alike_then(set, zones, splits, held),
      set => is_alike_then(set, zones, splits, held - 1),
    )
  } else {
    prove every set in all_sets(zones.sum()) {
      is_alike_then(set, zones, splits, held)
        == (held == 0 and is_permutation(spread(zones, set), splits))
    } by {
      prove set[..zones.sum()] == set
    }
  }
}

// What one of `splits` counts for, if it's the one that this set has in its last zone.
spec fn share(set: [Bool], zones: [Count], zone: Count, splits: [Split], last: Split) -> Int {
  if servers_in(last) == zone and is_alike_then(set, zones, less(splits, last), last.held) {
    swaps(less(splits, last))
  } else {
    0
  }
}

proof fn shares_of_a_set(set: [Bool], zones: [Count], zone: Count, splits: [Split]) {
  require set.size == zones.sum() + zone
  claim splits.sum(last => share(set, zones, zone, splits, last))
    == if is_permutation(spread(zones + [zone], set), splits) { swaps(splits) } else { 0 }

  whole = spread(zones + [zone], set)
  rest = spread(zones, set[..zones.sum()])
  own = whole[zones.size]
  prove whole == rest + [own]
    and own.held == size_of(set[zones.sum()..])
    and servers_in(own) == zone
  each = share(set, zones, zone, splits, own)
  prove splits.sum(last => share(set, zones, zone, splits, last))
      == each * splits.count_of(own) by {
    sum_scaled(
      splits,
      each,
      last => Int(last == own),
      last => share(set, zones, zone, splits, last),
    )
  }

  if splits.find(own) is some(at) {
    removed_from_both(rest, splits, at)
    any_factor_first(splits, at)
  } else {
    prove not is_permutation(whole, splits)
  }
}

proof fn shares_of_a_split(zones: [Count], zone: Count, splits: [Split], last: Split) {
  require splits.has(last), servers_in(last) == zone
  require alike(zones, less(splits, last)) * swaps(less(splits, last))
    == choices(less(splits, last)) * swaps(zones)
  claim all_sets(zones.sum() + zone).sum(set => share(set, zones, zone, splits, last))
    == choices(splits) * swaps(zones)

  others = less(splits, last)
  zones_multiply(zones, others, zone, last.held)
  sum_scaled(
    all_sets(zones.sum() + zone),
    swaps(others),
    set => Int(is_alike_then(set, zones, others, last.held)),
    set => share(set, zones, zone, splits, last),
  )
  if splits.find(last) is some(at) { any_factor_first(splits, at) }
}

// The splits are of these zones, in some order.
spec fn are_splits_among(splits: [Split], zones: [Count]) -> Bool {
  splits.size == zones.size and every zone in zones {
    splits.count(split => servers_in(split) == zone) == zones.count_of(zone)
  }
}

proof fn counts_alike_in_any_order(zones: [Count], splits: [Split]) {
  require are_splits_among(splits, zones)
  claim alike(zones, splits) * swaps(splits) == choices(splits) * swaps(zones)
  decreases zones.size

  zone = zones.last() else return
  rest = zones[..zones.size - 1]
  prove rest + [zone] == zones
  sets = all_sets(rest.sum() + zone)
  each = choices(splits) * swaps(rest)
  prove every last in splits {
    sets.sum(set => share(set, rest, zone, splits, last)) == each * Int(servers_in(last) == zone)
  } by {
    if servers_in(last) == zone {
      counts_alike_in_any_order(rest, less(splits, last))
      shares_of_a_split(rest, zone, splits, last)
    }
  }

  prove every set in sets {
    splits.sum(last => share(set, rest, zone, splits, last))
      == swaps(splits) * Int(is_permutation(spread(zones, set), splits))
  } by {
    shares_of_a_set(set, rest, zone, splits)
  }

  sum_by_rows_or_columns(
    sets,
    splits,
    (set, last) => share(set, rest, zone, splits, last),
    set => swaps(splits) * Int(is_permutation(spread(zones, set), splits)),
    last => each * Int(servers_in(last) == zone),
  )
  sum_scaled(
    sets,
    swaps(splits),
    set => Int(is_permutation(spread(zones, set), splits)),
    set => swaps(splits) * Int(is_permutation(spread(zones, set), splits)),
  )
  sum_scaled(
    splits,
    each,
    last => Int(servers_in(last) == zone),
    last => each * Int(servers_in(last) == zone),
  )
}

proof fn counts_alike(zones: [Count], splits: [Split]) {
  require are_splits_of(splits, zones)
  claim alike(zones, splits) * swaps(splits) == choices(splits) * swaps(zones)

  counts_alike_in_any_order(zones, splits)
}

// How many of the items up to this one are equal to it.
pub spec fn rank<T: Exact>(items: [T], at: Int) -> Int {
  if 0 <= at < items.size { items[..at].count_of(items[at]) + 1 } else { 1 }
}

pub proof fn alike_with_next_zone(zones: [Count], splits: [Split], at: Int) {
  require are_splits_of(splits, zones), 0 <= at < zones.size
  claim alike(zones[..at + 1], splits[..at + 1]) * rank(splits, at)
    == alike(zones[..at], splits[..at]) * binomial(zones[at], splits[at].held) * rank(zones, at)

  counts_alike(zones[..at], splits[..at])
  counts_alike(zones[..at + 1], splits[..at + 1])
  prove swaps(zones[..at + 1]) == swaps(zones[..at]) * rank(zones, at)
  prove swaps(splits[..at + 1]) == swaps(splits[..at]) * rank(splits, at)
  prove choices(splits[..at + 1]) == choices(splits[..at]) * binomial(zones[at], splits[at].held)
}

pub proof fn alike_have_its_layout(zones: [Count], splits: [Split]) {
  require are_splits_of(splits, zones), is_standard(zones, layout_of(splits))
  claim alike(zones, splits) == sets_like(zones, layout_of(splits))

  prove every set in all_sets(zones.sum()) {
    (standard_layout(zones, set) == layout_of(splits)) == is_permutation(spread(zones, set), splits)
  } by {
    stands_for(zones, splits, set)
  }
}
