// Finds the dangerous pairs, in which one tenant's overload alone takes the other down.
import ./assignments { Tenant }
import ./fleets { Positive }

// How many of the victim's servers still work while the noisy tenant overloads.
pub fn servers_left(victim: Tenant, noisy: Tenant) -> Size {
  victim.servers.count(server => not noisy.servers.has(server))
}

// A sketch has one of 64 bits set for each of a tenant's servers, so a clear bit rules a server
// out.
fn bit_of(server: Size) -> u64 { u64(1) << (server % 64) }

fn sketch_of(servers: [Size]) -> u64 {
  var sketch: u64 = 0
  for server in servers { sketch |= bit_of(server) }
  sketch
}

// With its sketch here, most tenants can be ruled out without fetching their servers from memory.
data Holder { position: Size, sketch: u64 }

// The tenants, and for each server those that hold it.
pub type Index { pub readonly tenants: List<Tenant>, holders: Map<Size, List<Holder>> }

pub fn Index.of(take tenants: List<Tenant>) -> Index {
  var holders = Map<Size, List<Holder>>()
  for position, tenant in tenants {
    holder = Holder { position, sketch: sketch_of(tenant.servers) }
    for server in tenant.servers { holders.get_or_insert(server, []).push(holder) }
  }

  Index { tenants, holders }
}

// Returns the positions of the other tenants that would take the victim down, in rising order. A
// victim that has too few servers is down already, and so nobody takes it down.
pub fn Index.threats_to(self, victim: Size, need: Positive) -> List<Size> {
  require victim < @tenants.size

  servers = @tenants[victim].servers
  if servers.size < need { return [] }

  // Of any `need` of the victim's servers, a threat holds at least one. So it's enough to try the
  // holders of those that have the fewest.
  quietest = servers.sorted_by(server => @holders_of(server).size)
  sketch = sketch_of(servers)
  var threats = Set<Size>()
  for server in quietest[..need] {
    for noisy in @holders_of(server) {
      surely_left = (sketch & ~noisy.sketch).count_ones()
      if surely_left >= need or noisy.position == victim { continue }
      if servers_left(@tenants[victim], @tenants[noisy.position]) < need {
        threats.add(noisy.position)
      }
    }
  }

  threats.keys().sorted()
}

fn Index.holders_of(self, server: Size) -> [Holder] {
  @holders.get(server) else panic("a tenant's server has a holder")
}
