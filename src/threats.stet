// Finds the dangerous pairs, in which one tenant's overload alone takes the other down.
import ./assignments { Tenant }
import ./fleets { Positive }

// How many of the victim's servers still work while the noisy tenant overloads.
pub fn servers_left(victim: Tenant, noisy: Tenant) -> Size {
  victim.servers.count(server => not noisy.servers.has(server))
}

// The tenants, and for each server the positions of those that hold it.
pub type Index { pub readonly tenants: List<Tenant>, holders: Map<Size, List<Size>> }

pub fn Index.of(take tenants: List<Tenant>) -> Index {
  var holders = Map<Size, List<Size>>()
  for position, tenant in tenants {
    for server in tenant.servers { holders.get_or_insert(server, []).push(position) }
  }

  Index { tenants, holders }
}

// Returns the positions of the other tenants that would take the victim down, in rising order. A
// victim that has too few servers is down already, and so nobody takes it down.
pub fn Index.threats_to(self, victim: Size, need: Positive) -> List<Size> {
  require victim < @tenants.size

  servers = @tenants[victim].servers
  if servers.size < need { return [] }

  // Of any `need` of the victim's servers, a threat holds at least one. So it's enough to try the
  // holders of those that have the fewest.
  quietest = servers.sorted_by(server => @holders_of(server).size)
  var threats = Set<Size>()
  for server in quietest[..need] {
    for noisy in @holders_of(server) {
      if noisy != victim and not survives(servers, @tenants[noisy].servers, need) {
        threats.add(noisy)
      }
    }
  }

  threats.keys().sorted()
}

fn Index.holders_of(self, server: Size) -> [Size] {
  @holders.get(server) else panic("a tenant's server has a holder")
}

// Most pairs are safe, and this stops as soon as it knows that.
fn survives(servers: [Size], swamped: [Size], need: Positive) -> Bool {
  var working = 0
  for server in servers {
    if not swamped.has(server) { working += 1 }
    if working == need { return true }
  }

  false
}
