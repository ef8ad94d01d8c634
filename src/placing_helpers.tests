// Helpers for the tests of finding threats and placing tenants. They make fleets, whose servers are
// numbered zone by zone, and tenants, and check subsets the slow way.
import ./assignments { Tenant }
import ./crowds { Crowd }
import ./inventories { Inventory }
import ./words { Line }

// A bit for each of six servers.
pub type Holding = u8 where it < 64
pub type Need = Int where 1 <= it <= 3

pub fn servers_in(bits: Int) -> List<Size> {
  List<Size>.filled_by(16, server => server).filter(server => ((bits >> server) & 1) == 1)
}

pub fn inventory_of(zones: [Int]) -> Inventory {
  var inventory = Inventory.new()
  for zone, servers in zones {
    for server in 0..servers { inventory.add_line(Line.of("z{zone}/{server}")) }
  }

  inventory
}

pub fn tenant_on(servers: [Size]) -> Tenant {
  var tenant = Tenant.new("")
  for server in servers { _ = tenant.add_server(server) }
  tenant
}

// Settles each of the tenants that it can.
pub fn crowd_of(zones: [Int], need: Int, others: [List<Size>], drained: [Size] = []) -> Crowd {
  tenants = others.map(servers => tenant_on(servers))
  var crowd = Crowd.new(inventory_of(zones), Set.of(drained), need, tenants, 1)
  for position, tenant in tenants {
    if crowd.admits(tenant.servers) { crowd.settle(position, tenant) }
  }

  crowd
}

pub fn spans_zones(zones: [Int], servers: [Size]) -> Bool {
  var start = 0
  for size in zones {
    if not servers.any(server => start <= server < start + size) { return false }
    start += size
  }

  true
}

pub fn are_safe_together(first: [Size], second: [Size], need: Int) -> Bool {
  first.count(server => not second.has(server)) >= need
    and second.count(server => not first.has(server)) >= need
}

pub fn servers_by_zone(zones: [Int]) -> List<List<Size>> {
  List.filled_by(
    zones.size,
    zone => List<Size>.filled_by(zones[zone], at => zones[..zone].sum() + at),
  )
}

pub fn spanning_subsets(zones: [Int], size: Int) -> List<List<Size>> {
  List.filled_by(1 << zones.sum(), servers_in)
    .filter(servers => servers.size == size and spans_zones(zones, servers))
}

// Makes 200 draws for each of the subsets. No other may come up, and Pearson's chi-squared has to
// be within five standard deviations of what equal chances give.
pub fn expect_equal_chances(subsets: [List<Size>], draw: fn() -> List<Size>?) {
  var counts = Map.of(subsets, servers => (servers, 0))
  for _ in 0..200 * subsets.size {
    servers = draw() else panic("nothing was drawn")
    edit count = counts.get(servers.sorted()) else panic("{servers} was drawn")
    count += 1
  }

  freedom = F64(subsets.size - 1)
  chi_squared = F64(counts.values().sum(count => (count - 200).pow(2))) / 200.0
  expect chi_squared <= freedom + 5.0 * (2.0 * freedom).sqrt()
}
