// Helpers for tests that try every subset of a small fleet. Its servers are numbered zone by zone.
import ./assignments { Inventory, Tenant }

// A bit for each of six servers.
pub type Holding = u8 where it < 64
pub type Need = Int where 1 <= it <= 3

pub fn servers_in(bits: Int) -> List<Size> {
  List<Size>.filled_by(16, server => server).filter(server => ((bits >> server) & 1) == 1)
}

pub fn inventory_of(zones: [Int]) -> Inventory {
  var inventory = Inventory.new()
  for zone, servers in zones {
    for server in 0..servers { inventory.add_line("z{zone}/{server}") }
  }

  inventory
}

pub fn tenant_on(servers: [Size]) -> Tenant {
  var tenant = Tenant.new("")
  for server in servers { _ = tenant.add_server(server) }
  tenant
}

pub fn spans_zones(zones: [Int], servers: [Size]) -> Bool {
  var start = 0
  for size in zones {
    if not servers.any(server => start <= server < start + size) { return false }
    start += size
  }

  true
}

pub fn are_safe_together(first: [Size], second: [Size], need: Int) -> Bool {
  first.count(server => not second.has(server)) >= need
    and second.count(server => not first.has(server)) >= need
}
