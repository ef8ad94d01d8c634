import ./placing_helpers {
  Holding, Need, are_safe_together, crowd_of, inventory_of, servers_in, spans_zones, tenant_on,
}

// A crowd in a fleet of 3 + 2 + 1 servers.
fn small_crowd(holdings: [Holding], need: Need, drained: Holding = 0) -> Crowd {
  crowd_of([3, 2, 1], need, holdings.map(holding => servers_in(holding)), servers_in(drained))
}

fn Crowd.settled(self) -> List<List<Size>> {
  @index.tenants.map(tenant => tenant.servers).filter(servers => not servers.is_empty())
}

test "the danger may run either way" {
  // A larger tenant would take the settled one down, and the settled one would take a smaller.
  crowd = small_crowd([0b101_011], 1)
  expect not crowd.admits([0, 1, 2, 3, 5])
  expect not crowd.admits([0, 3, 5])
  expect crowd.admits([2, 3, 5])
}

test "nobody is settled on a drained server" {
  // Had the first been settled, the second would take it down.
  crowd = small_crowd([0b101_011, 0b101_001], 1, drained: 0b000_010)
  expect crowd.settled() == [[0, 3, 5]]
  expect not crowd.admits([1, 4, 5])
  expect crowd.admits([2, 4, 5])
}

test "a subset is admitted just if it's safe" (holdings: List<Holding>, need: Need) {
  crowd = small_crowd(holdings.map(holding => holding | 0b100_000), need)
  for holding in 0..64 {
    servers = servers_in(holding)
    expect crowd.admits(servers)
      == (servers.size >= need
        and spans_zones([3, 2, 1], servers)
        and crowd.settled().all(other => are_safe_together(servers, other, need)))
  }
}

test "subsets are ruled out just if one tenant clashes with them all" (
  holdings: List<Holding>,
  need: Need,
  chosen: Holding,
  others: Holding,
) {
  crowd = small_crowd(holdings.map(holding => holding | 0b100_000), need)
  pool = others & ~chosen
  for count in 0..=pool.count_ones() {
    size = chosen.count_ones() + count
    if size < need { continue }
    subsets = List
      .filled_by(64, bits => u8(bits))
      .filter(bits => (bits & ~pool) == 0 and bits.count_ones() == count)
      .map(bits => servers_in(chosen | bits))
    is_ruled_out = crowd.rules_out(size, servers_in(chosen), [], 0)
      or crowd.rules_out(size, servers_in(chosen), servers_in(pool), count)
    expect is_ruled_out == crowd.settled()
      .any(other => subsets.all(servers => not are_safe_together(servers, other, need)))
  }
}

test "a subset is within its quotas just if it's in no dangerous pair" (
  holdings: List<Holding>,
  need: Need,
  chosen: Holding,
  others: Holding,
) {
  crowd = small_crowd(holdings.map(holding => holding | 0b100_000), need)
  pool = others & ~chosen
  for bits in 0..64 {
    servers = servers_in(chosen | (u8(bits) & pool))
    if servers.size < need { continue }
    quotas = crowd.quotas(servers.size, servers_in(chosen), servers_in(pool))
    expect quotas.all(quota => servers.count(server => quota.servers.has(server)) <= quota.most)
      == crowd.settled().all(other => are_safe_together(servers, other, need))
  }
}

// These have wide sketches of several words, and servers that share a bit in them.
test "one server makes the difference between large tenants" {
  first = List<Size>.filled_by(100, at => at * 16)
  var crowd = Crowd.new(inventory_of([4000]), Set(), 30, [tenant_on(first)], 100)
  crowd.settle(0, tenant_on(first))
  for extra in 0..=40 {
    for shared in 60..=80 {
      servers = first[..shared] + List<Size>.filled_by(extra + 10, at => 1600 + at * 32)
      expect crowd.admits(servers) == (extra + 10 >= 30 and 100 - shared >= 30)
    }
  }
}
