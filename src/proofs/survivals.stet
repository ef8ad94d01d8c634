// Why going through the standard layouts adds up every set's term.
part of survivals

spec fn term_if_passed(
  zones: [Count],
  size: Int,
  noisy: Int,
  need: Int,
  layout: [Count],
  set: [Bool],
) -> Int {
  if precedes(layout, standard_layout(zones, set)) {
    0
  } else {
    term(zones, size, noisy, need, set)
  }
}

// The terms of the sets whose standard layout is this one, or an earlier one.
pub spec fn terms_up_to(zones: [Count], size: Int, noisy: Int, need: Int, layout: [Count]) -> Int {
  all_sets(zones.sum()).sum(set => term_if_passed(zones, size, noisy, need, layout, set))
}

proof fn spanning_size_of(splits: [Split]) {
  claim spanning_size(layout_of(splits)) == held_in(splits) + unreached_in(splits).size
  decreases splits.size

  if splits.size > 0 { spanning_size_of(splits[..splits.size - 1]) }
}

// A set whose layout is never reached is in no subset, and so has no term.
proof fn term_by_layout(zones: [Count], size: Int, noisy: Int, need: Int, set: [Bool]) {
  require set.size == zones.sum()

  spec layout = standard_layout(zones, set)
  claim term(zones, size, noisy, need, set)
    == term(zones, size, noisy, need, tenant_with(zones, layout))
  claim is_visited(zones, size, layout) or term(zones, size, noisy, need, set) == 0

  has_standard_layout(zones, set)
  standard_set_is_alike(zones, set)

  // As many subsets avoid the two sets, and as many contain them.
  alike_share_as_much(zones, size, set, tenant_with(zones, layout), 0)
  alike_share_as_much(zones, size, set, tenant_with(zones, layout), size_of(set))
  if spanning_size(layout) > size {
    splits = spread(zones, set)
    spanning_size_of(splits)
    spread_adds_up(zones, set)
    spread_decides_overlaps(zones, size, set, size_of(set))
    sharing_all(splits, size)
    too_small_to_span(unreached_in(splits), spare_in(splits), true, size - held_in(splits))
  }
}

pub proof fn begins_with_no_terms(
  zones: [Count],
  size: Int,
  noisy: Int,
  need: Int,
  first: [Count],
) {
  require need >= 1, first.sum() == 0
  require every other: [Count] {
    if other.size == zones.size { precedes(first, other) == (other != first) }
  }

  claim terms_up_to(zones, size, noisy, need, first) == 0

  prove every set in all_sets(zones.sum()) {
    term_if_passed(zones, size, noisy, need, first, set) == 0
  } by {
    has_standard_layout(zones, set)
  }
}

pub proof fn adds_next_terms(
  zones: [Count],
  size: Int,
  noisy: Int,
  need: Int,
  previous: [Count],
  next: [Count],
) {
  require is_standard(zones, next), need >= 1
  require every other: [Count] {
    if is_visited(zones, size, other) {
      precedes(previous, other) == (other == next or precedes(next, other))
    }
  }

  spec each = term(zones, size, noisy, need, tenant_with(zones, next))
  claim terms_up_to(zones, size, noisy, need, next)
    == terms_up_to(zones, size, noisy, need, previous) + sets_like(zones, next) * each
  claim if next.sum() < need { each == 0 }

  tenant_has_its_layout(zones, next)
  sets = all_sets(zones.sum())
  added = term(zones, size, noisy, need, tenant_with(zones, next))
  prove every set in sets {
    term_if_passed(zones, size, noisy, need, next, set)
        - term_if_passed(zones, size, noisy, need, previous, set)
      == added * Int(standard_layout(zones, set) == next)
  } by {
    term_by_layout(zones, size, noisy, need, set)
  }

  sum_scaled(
    sets,
    added,
    set => Int(standard_layout(zones, set) == next),
    set => term_if_passed(zones, size, noisy, need, next, set)
      - term_if_passed(zones, size, noisy, need, previous, set),
  )
}

pub proof fn ends_with_all_terms(zones: [Count], size: Int, noisy: Int, need: Int, last: [Count]) {
  require every other: [Count] {
    if is_visited(zones, size, other) { not precedes(last, other) }
  }

  claim terms_up_to(zones, size, noisy, need, last)
    == all_sets(zones.sum()).sum(set => term(zones, size, noisy, need, set))

  prove every set in all_sets(zones.sum()) {
    term_if_passed(zones, size, noisy, need, last, set) == term(zones, size, noisy, need, set)
  } by {
    term_by_layout(zones, size, noisy, need, set)
  }
}
