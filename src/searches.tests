import ./small_fleets {
  Need, are_safe_together, expect_equal_chances, inventory_of, servers_in, spanning_subsets,
  tenant_on,
}

// Settles each of the tenants that it can.
fn crowd_of(zones: [Int], need: Int, others: [List<Size>], drained: [Size] = []) -> Crowd {
  tenants = others.map(servers => tenant_on(servers))
  var crowd = Crowd.new(inventory_of(zones), Set.of(drained), need, tenants, 1)
  for position, tenant in tenants {
    if crowd.admits(tenant.servers) { crowd.settle(position, tenant) }
  }

  crowd
}

fn find(crowd: Crowd, size: Int, had: [Size], edit rng: Rng) -> List<Size>? {
  lineup = Lineup.of(crowd.inventory, crowd.drained)
  var lottery = Lottery.new(lineup.servers, lineup.zones)
  find_subset(crowd, lineup, size, had, min(had.size, size), edit lottery, edit rng)
}

// Tries every subset, and returns the safe ones that keep the most.
fn best_subsets(zones: [Int], crowd: Crowd, size: Int, had: [Size]) -> List<List<Size>> {
  settled = crowd.index.tenants.filter(tenant => not tenant.servers.is_empty())
  safe = spanning_subsets(zones, size)
    .filter(servers => not servers.any(server => crowd.drained.has(server)))
    .filter(servers => settled.all(other => are_safe_together(servers, other.servers, crowd.need)))

  most = safe.map(servers => servers.count(server => had.has(server))).max()
  safe.filter(servers => servers.count(server => had.has(server)) == most)
}

// Generated holdings are mostly small numbers, so each test makes its own from a seed.
test "a subset is found just if one is safe, and keeps as much as any" (seed: u32, need: Need) {
  var rng = random.new(seed)
  zones = List.filled_by(rng.between(1, 3), _ => rng.between(1, 3))
  all = 1 << zones.sum()
  others = List.filled_by(rng.below(30), _ => servers_in(rng.below(all)))
  drained = each(0, rng.below(all) & rng.below(all))
  crowd = crowd_of(zones, need, others, servers_in(drained))
  had = servers_in(rng.below(all) & ~drained)
  for size in max(need, zones.size)..=zones.sum() {
    best = best_subsets(zones, crowd, size, had)
    match find(crowd, size, had, edit rng) {
      some(servers) => expect best.has(servers.sorted())
      none => expect best.is_empty()
    }
  }
}

// With a few subsets left, a draw and the search each come first a good part of the time.
test "the subsets that remain are equally likely, however few they are" {
  set_time_limit(120s)
  zones = [4, 3]
  free = each(3, 6, 15)
  had = servers_in(each(0, 0b000_1011))
  var rng = random.new(free), taken = spanning_subsets(zones, 3)
  rng.shuffle(edit taken)
  crowd = crowd_of(zones, 1, taken[free..])
  expect_equal_chances(best_subsets(zones, crowd, 3, had), () => find(crowd, 3, had, edit rng))
}

test "the subsets with no drained server are equally likely" {
  zones = [4, 2, 3]
  had = servers_in(each(0, 0b001_00_1001))
  crowd = crowd_of(zones, 1, [[0, 2, 5, 6]], drained: [1, 4])
  var rng = random.new(0)
  expect_equal_chances(best_subsets(zones, crowd, 4, had), () => find(crowd, 4, had, edit rng))
}

test "trillions of subsets are ruled out at once" {
  var rng = random.new(0)
  zones = List.filled(40, 2)
  everything = List<Size>.filled_by(80, server => server)
  expect find(crowd_of(zones, 1, [everything]), 40, [], edit rng) is none

  // A twin has to change twelve servers, and needs to change no more.
  evens = everything.filter(server => server % 2 == 0)
  moved = try find(crowd_of(zones, 12, [evens]), 40, evens, edit rng)
  expect moved.count(server => evens.has(server)) == 28

  // One that has both servers of twenty zones can keep only half.
  spread = try find(crowd_of(zones, 1, []), 40, everything[..40], edit rng)
  expect spread.count(server => server < 40) == 20

  // Every subset has the last zone's one server.
  expect find(crowd_of([500, 500, 1], 6, [[0, 1, 2, 3, 500, 1000]]), 6, [], edit rng) is none

  // None reaches a zone whose servers are all drained.
  expect find(crowd_of(zones, 1, [], drained: [78, 79]), 40, evens[..39], edit rng) is none
}

test "the one safe subset among a trillion is found" {
  var rng = random.new(0)
  evens = List<Size>.filled_by(40, zone => 2 * zone)
  expect find(crowd_of(List.filled(40, 2), 40, [evens]), 40, [], edit rng)?.sorted()
    == evens.map(server => Size(server + 1))
}
