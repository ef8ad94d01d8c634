import ./placing_helpers {
  Need, are_safe_together, crowd_of, expect_equal_chances, servers_in, spanning_subsets,
}

fn find(crowd: Crowd, size: Int, had: [Size], edit rng: Rng) -> List<Size>? {
  lineup = Lineup.of(crowd.inventory, crowd.drained)
  var lottery = Lottery.new(lineup.servers, lineup.zones)
  find_subset(crowd, lineup, size, had, min(had.size, size), edit lottery, edit rng)
}

// Tries every subset, and returns the safe ones that keep the most.
fn best_subsets(zones: [Int], crowd: Crowd, size: Int, had: [Size]) -> List<List<Size>> {
  settled = crowd.index.tenants.filter(tenant => not tenant.servers.is_empty())
  safe = spanning_subsets(zones, size)
    .filter(servers => not servers.any(server => crowd.drained.has(server)))
    .filter(servers => settled.all(other => are_safe_together(servers, other.servers, crowd.need)))

  most = safe.map(servers => servers.count(server => had.has(server))).max()
  safe.filter(servers => servers.count(server => had.has(server)) == most)
}

// Generated holdings are mostly small numbers, so each test makes its own from a seed.
test "a subset is found just if one is safe, and keeps as much as any" (seed: u32, need: Need) {
  var rng = random.new(seed)
  zones = List.filled_by(rng.between(1, 3), _ => rng.between(1, 3))
  all = 1 << zones.sum()
  others = List.filled_by(rng.below(30), _ => servers_in(rng.below(all)))
  drained = each(0, rng.below(all) & rng.below(all))
  crowd = crowd_of(zones, need, others, servers_in(drained))
  had = servers_in(rng.below(all) & ~drained)
  for size in max(need, zones.size)..=zones.sum() {
    best = best_subsets(zones, crowd, size, had)
    match find(crowd, size, had, edit rng) {
      some(servers) => expect best.has(servers.sorted())
      none => expect best.is_empty()
    }
  }
}

// With a few subsets left, a draw and the search each come first a good part of the time.
test "the subsets that remain are equally likely, however few they are" {
  set_time_limit(120s)
  zones = [4, 3]
  free = each(3, 6, 15)
  had = servers_in(each(0, 0b000_1011))
  var rng = random.new(free), taken = spanning_subsets(zones, 3)
  rng.shuffle(edit taken)
  crowd = crowd_of(zones, 1, taken[free..])
  expect_equal_chances(best_subsets(zones, crowd, 3, had), () => find(crowd, 3, had, edit rng))
}

test "the subsets are equally likely when some old servers have to be kept, and others may go" {
  set_time_limit(120s)

  // Each neighbor can spare one server, so it keeps one of each three, and all of 6, 7 and 8.
  zones = [11]
  had = servers_in(0b00_111_111_111)
  crowd = crowd_of(zones, 2, [[0, 1, 2], [3, 4, 5]])
  best = best_subsets(zones, crowd, 6, had)
  var rng = random.new(0)
  expect best.size == 3 * 3 * 2
  expect_equal_chances(best, () => find(crowd, 6, had, edit rng))

  // So small a search is over before it narrows its draws.
  lineup = Lineup.of(crowd.inventory, crowd.drained)
  search = Search { crowd, lineup, size: 6, had, kept: 5 }
  var lottery = Lottery.new(lineup.servers, lineup.zones)
  search.narrow(edit lottery, 1_000_000)
  expect_equal_chances(best, () => {
    loop {
      if search.draw_safe(edit lottery, edit rng) is some(servers) { return servers }
    }
  })
}

test "the subsets with no drained server are equally likely" {
  zones = [4, 2, 3]
  had = servers_in(each(0, 0b001_00_1001))
  crowd = crowd_of(zones, 1, [[0, 2, 5, 6]], drained: [1, 4])
  var rng = random.new(0)
  expect_equal_chances(best_subsets(zones, crowd, 4, had), () => find(crowd, 4, had, edit rng))
}

test "trillions of subsets are ruled out at once" {
  var rng = random.new(0)
  zones = List.filled(40, 2)
  everything = List<Size>.filled_by(80, server => server)
  expect find(crowd_of(zones, 1, [everything]), 40, [], edit rng) is none

  // A twin has to change twelve servers, and needs to change no more.
  evens = everything.filter(server => server % 2 == 0)
  moved = try find(crowd_of(zones, 12, [evens]), 40, evens, edit rng)
  expect moved.count(server => evens.has(server)) == 28

  // One that has both servers of twenty zones can keep only half.
  spread = try find(crowd_of(zones, 1, []), 40, everything[..40], edit rng)
  expect spread.count(server => server < 40) == 20

  // Every subset has the last zone's one server.
  expect find(crowd_of([500, 500, 1], 6, [[0, 1, 2, 3, 500, 1000]]), 6, [], edit rng) is none

  // None reaches a zone whose servers are all drained.
  expect find(crowd_of(zones, 1, [], drained: [78, 79]), 40, evens[..39], edit rng) is none
}

test "the one safe subset among a trillion is found" {
  var rng = random.new(0)
  evens = List<Size>.filled_by(40, zone => 2 * zone)
  expect find(crowd_of(List.filled(40, 2), 40, [evens]), 40, [], edit rng)?.sorted()
    == evens.map(server => Size(server + 1))
}

// The most that a tenant can keep if nobody uses the servers from 6 to 32 and from 39 to 65. Those
// are as safe as any others of their zones, so only the old servers and the last zone need be
// tried.
fn most_kept(zones: [Int], crowd: Crowd, size: Int, had: [Size]) -> Int? {
  settled = crowd.index.tenants.filter(tenant => not tenant.servers.is_empty())
  var counts = List<Int>()
  for bits in 0..1 << had.size {
    for last in 66..66 + min(zones[2], 7) {
      var servers = servers_in(bits).map(at => had[at])
      servers.push_unique(last)
      if not servers.any(server => 33 <= server < 66) { servers.push(65) }
      if not servers.any(server => server < 33) { servers.push(32) }
      if servers.size > size { continue }
      servers += List<Size>.filled_by(size - servers.size, at => 6 + at)
      if settled.all(other => are_safe_together(servers, other.servers, crowd.need)) {
        counts.push(servers.count(server => had.has(server)))
      }
    }
  }

  counts.max()
}

// There are far too many subsets to go through, so this only finishes if the search doesn't.
test "with plenty of room, a tenant keeps all it can beside several neighbors" (seed: u32) {
  set_time_limit(120s)
  var rng = random.new(seed)
  zones = [33, 33, each(33, 2)]
  busy = [0, 33, 66]
    .flat_map(first => List<Size>.filled_by(6, at => first + at))
    .filter(server => server < zones.sum())
  need = rng.between(2, 5)
  others = List.filled_by(12, _ => rng.sample(busy, need + rng.between(1, 3)))
  crowd = crowd_of(zones, need, others)
  had = rng.sample(busy, rng.between(4, 9))
  size = rng.between(2 * need, 16)
  servers = try find(crowd, size, had, edit rng)
  expect servers.count(server => had.has(server)) == most_kept(zones, crowd, size, had)
}

test "a large tenant keeps what each of its neighbors can spare, and all its other servers" {
  var rng = random.new(0)
  (neighbors, spare, own) = each((2, 2, 0), (2, 8, 0), (5, 2, 0), (3, 3, 3), (3, 2, 42))
  row = List<Size>.filled_by(999, at => at % 3 * 333 + at / 3)
  others = row.chunks(4 + spare).list().first_items(neighbors).map(servers => copy servers)
  had = row[..neighbors * (4 + spare) + own]
  servers = try find(crowd_of([333, 333, 333], 4, others), had.size, had, edit rng)
  expect servers.count(server => had.has(server)) == neighbors * spare + own
}

// Every neighbor sets a quota here, and drawing is far quicker than weighing them all.
test "a tenant that has nearly the whole fleet is cut down at once" {
  var rng = random.new(0)
  everything = List<Size>.filled_by(60, server => server)
  others = List.filled_by(200, _ => rng.sample(everything, 20))
  crowd = crowd_of([20, 20, 20], 7, others)
  for _ in 0..20 {
    expect find(crowd, 30, everything[1..], edit rng)?.has(0) == false
  }
}
