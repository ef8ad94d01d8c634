// Why counting server by server agrees with the list of subsets.
part of draws

// A count over all sets splits into those without the last server, and those with it.
pub proof fn count_by_last_server(
  servers: Int,
  test: fn([Bool]) -> Bool,
  if_left: fn([Bool]) -> Bool,
  if_taken: fn([Bool]) -> Bool,
) {
  require servers > 0
  require every set in all_sets(servers - 1) { test(set + [false]) == if_left(set) }
  require every set in all_sets(servers - 1) { test(set + [true]) == if_taken(set) }
  claim all_sets(servers).count(set => test(set))
    == all_sets(servers - 1).count(set => if_left(set))
      + all_sets(servers - 1).count(set => if_taken(set))
}

// The set has `left` servers of one more zone after those of `zones`, as in `overlapping`.
spec fn is_counted(
  set: [Bool],
  zones: [Count],
  left: Int,
  is_reached: Bool,
  size: Int,
  tenant: [Bool],
  overlap: Int,
) -> Bool {
  start = set.size - left
  0 <= start <= set.size
    and spans(zones, set[..start])
    and (is_reached or size_of(set[start..]) > 0)
    and size_of(set) == size
    and shared_by(set, tenant) == overlap
}

spec fn counted(
  zones: [Count],
  left: Int,
  is_reached: Bool,
  size: Int,
  tenant: [Bool],
  overlap: Int,
) -> Int {
  all_sets(tenant.size)
    .count(set => is_counted(set, zones, left, is_reached, size, tenant, overlap))
}

proof fn counts_next_server(
  zones: [Count],
  left: Int,
  is_reached: Bool,
  size: Int,
  tenant: [Bool],
  is_held: Bool,
  overlap: Int,
) {
  require 0 < left <= tenant.size + 1
  claim counted(zones, left, is_reached, size, tenant + [is_held], overlap)
    == counted(zones, left - 1, is_reached, size, tenant, overlap)
      + counted(zones, left - 1, true, size - 1, tenant, overlap - Int(is_held))

  count_by_last_server(
    tenant.size + 1,
    set => is_counted(set, zones, left, is_reached, size, tenant + [is_held], overlap),
    set => is_counted(set, zones, left - 1, is_reached, size, tenant, overlap),
    set => is_counted(set, zones, left - 1, true, size - 1, tenant, overlap - Int(is_held)),
  )
}

proof fn counts_next_zone(zones: [Count], size: Int, tenant: [Bool], overlap: Int) {
  require zones.size > 0, zones[zones.size - 1] <= tenant.size
  claim counted(zones, 0, true, size, tenant, overlap)
    == counted(zones[..zones.size - 1], zones[zones.size - 1], false, size, tenant, overlap)

  rest = zones[..zones.size - 1]
  zone = zones[zones.size - 1]
  prove every set in all_sets(tenant.size) {
    is_counted(set, zones, 0, true, size, tenant, overlap)
      == is_counted(set, rest, zone, false, size, tenant, overlap)
  }
}

proof fn counts_as_overlapping(
  zones: [Count],
  left: Int,
  is_reached: Bool,
  size: Int,
  tenant: [Bool],
  overlap: Int,
) {
  require left >= 0, tenant.size == zones.sum() + left

  spec start = tenant.size - left
  spec held = size_of(tenant[start..])
  claim counted(zones, left, is_reached, size, tenant, overlap)
    == overlapping(spread(zones, tenant[..start]), held, left - held, is_reached, size, overlap)

  decreases (zones.size, left)

  if left > 0 {
    rest = tenant[..tenant.size - 1]
    is_held = tenant[tenant.size - 1]
    counts_next_server(zones, left, is_reached, size, rest, is_held, overlap)
    counts_as_overlapping(zones, left - 1, is_reached, size, rest, overlap)
    counts_as_overlapping(zones, left - 1, true, size - 1, rest, overlap - Int(is_held))
    if not is_held {
      next_other_server(
        spread(zones, tenant[..start]),
        held,
        left - held,
        is_reached,
        size,
        overlap,
      )
    }
  } else if is_reached and zones.last() is some(zone) {
    counts_next_zone(zones, size, tenant, overlap)
    counts_as_overlapping(zones[..zones.size - 1], zone, false, size, tenant, overlap)
  }
}

// Which of a zone's servers a tenant holds makes no difference, but only how many.
pub proof fn spread_decides_overlaps(zones: [Count], size: Int, tenant: [Bool], overlap: Int) {
  require tenant.size == zones.sum()
  claim sharing(zones, size, tenant, overlap)
    == overlapping(spread(zones, tenant), 0, 0, true, size, overlap)

  counts_as_overlapping(zones, 0, true, size, tenant, overlap)
}

pub proof fn spread_adds_up(zones: [Count], set: [Bool]) {
  require set.size == zones.sum()
  claim spread(zones, set).sum(split => split.held) == size_of(set)
  decreases zones.size

  if zones.last() is some(zone) {
    spread_adds_up(zones[..zones.size - 1], set[..set.size - zone])
  }
}

// Every subset shares nothing with a tenant that has no servers.
pub proof fn spanning_counts_the_list(zones: [Count], size: Int) {
  claim spanning(zones, 0, true, size) == drawable(zones, size).size

  nobody = range_list(0, zones.sum()).map(_ => false)
  prove size_of(nobody) == 0
  spread_adds_up(zones, nobody)
  spread_decides_overlaps(zones, size, nobody, 0)
  sharing_none(zones, spread(zones, nobody), 0, 0, true, size)
}

proof fn every_set_is_listed(set: [Bool]) {
  claim all_sets(set.size).has(set)
  decreases set.size

  if set.last() is some(last) {
    rest = set[..set.size - 1]
    every_set_is_listed(rest)
  }
}

proof fn first_servers_count(zone: Int, held: Int) {
  require zone >= 0, held >= 0
  claim size_of(range_list(0, zone).map(server => server < held)) == min(zone, held)
  decreases zone

  if zone > 0 { first_servers_count(zone - 1, held) }
}

pub proof fn tenant_has_its_layout(zones: [Count], layout: [Count]) {
  require layout.size == zones.size, every at, count in layout { count <= zones[at] }
  claim every at, split in spread(zones, tenant_with(zones, layout)) { split.held == layout[at] }
  claim size_of(tenant_with(zones, layout)) == layout.sum()
  decreases zones.size

  if zones.last() is some(zone) {
    last = zones.size - 1
    tenant_has_its_layout(zones[..last], layout[..last])
    first_servers_count(zone, layout[last])
  }
}

pub proof fn tenant_is_drawable(zones: [Count], layout: [Count]) {
  require layout.size == zones.size, every at, count in layout { 1 <= count <= zones[at] }
  claim drawable(zones, layout.sum()).has(tenant_with(zones, layout))

  tenant_has_its_layout(zones, layout)
  every_set_is_listed(tenant_with(zones, layout))
}

// One server in each zone, and the rest in the last zones that have room.
spec fn some_layout(zones: [Count], size: Int) -> List<Count> {
  claim result.size == zones.size
  claim if zones.size <= size <= zones.sum() and every zone in zones { zone >= 1 } {
    result.sum() == size and every at, count in result { 1 <= count <= zones[at] }
  }

  zone = zones.last() else return []
  held = min(zone, max(size - zones.size + 1, 0))
  some_layout(zones[..zones.size - 1], size - held) + [held]
}

// Some subset can be drawn.
pub proof fn can_draw(zones: [Count], size: Int) {
  require zones.size <= size <= zones.sum(), every zone in zones { zone >= 1 }
  claim drawable(zones, size).size > 0

  tenant_is_drawable(zones, some_layout(zones, size))
}

pub proof fn takes_down_its_twin(zones: [Count], size: Int, tenant: [Bool], need: Int) {
  require drawable(zones, size).has(tenant), need >= 1
  claim victims(zones, size, tenant, need) >= 1

  prove shared_by(tenant, tenant) == size_of(tenant)
}

// The victims are the subsets that share more than `size - need` servers.
pub proof fn victims_by_overlap(counts: [Integer], zones: [Count], size: Int, tenant: [Bool]) {
  require tenant.size == zones.sum()
  require every at, count in counts {
    count.value()
      == overlapping(spread(zones, tenant), 0, 0, true, size, size + 1 - counts.size + at)
  }

  claim counts.sum(count => count.value()) == victims(zones, size, tenant, counts.size)
  decreases counts.size

  if counts.size > 0 {
    victims_by_overlap(counts[1..], zones, size, tenant)
    spread_decides_overlaps(zones, size, tenant, size + 1 - counts.size)
  }

  one_more_overlap(zones, size, tenant, counts.size)
}

pub proof fn one_more_overlap(zones: [Count], size: Int, tenant: [Bool], need: Int) {
  claim victims(zones, size, tenant, need)
    == if need <= 0 {
      0
    } else {
      victims(zones, size, tenant, need - 1) + sharing(zones, size, tenant, size + 1 - need)
    }
}

proof fn swamped_by_its_twin(working: [Bool]) {
  claim size_of(still_working(working, working)) == 0
  decreases working.size

  if working.size > 0 { swamped_by_its_twin(working[..working.size - 1]) }
}

proof fn stays_down(subsets: [List<Bool>], working: [Bool], noisy: Int, need: Int) {
  claim ways_to_lose(subsets, working, noisy, need)
    >= Int(subsets.size > 0 and size_of(working) < need)
  decreases max(noisy, 0)

  if noisy > 0 {
    prove every swamped in subsets {
      ways_to_lose(subsets, still_working(working, swamped), noisy - 1, need)
        >= Int(size_of(working) < need)
    } by {
      prove size_of(still_working(working, swamped)) <= size_of(working)
      stays_down(subsets, still_working(working, swamped), noisy - 1, need)
    }
  }
}

pub proof fn can_go_down(zones: [Count], size: Int, noisy: Int, need: Int) {
  require drawable(zones, size).size > 0, noisy >= 1, need >= 1
  claim outages(zones, size, noisy, need) > 0

  subsets = drawable(zones, size)
  prove every bystander in subsets { ways_to_lose(subsets, bystander, noisy, need) >= 1 } by {
    swamped_by_its_twin(bystander)
    prove every swamped in subsets {
      ways_to_lose(subsets, still_working(bystander, swamped), noisy - 1, need)
        >= Int(swamped == bystander)
    } by {
      stays_down(subsets, still_working(bystander, swamped), noisy - 1, need)
    }
  }
}
