// The tenants whose servers are settled, and what's safe beside them.
import ./assignments { Inventory, Tenant }
import ./fleets { Positive }
import ./threats { Index }

// Each tenant is in its place in the file, and has no servers until it's settled.
pub type Crowd {
  pub readonly inventory: Inventory,
  pub readonly need: Positive,
  pub readonly index: Index,
  smallest: Int,  // the fewest servers that a settled tenant has
  largest: Int,   // and the most
}

// Nobody is settled yet. Those that are placed will get `size` servers.
pub fn Crowd.new(
  take inventory: Inventory,
  need: Positive,
  tenants: [Tenant],
  size: Size,
) -> Crowd {
  held = tenants.sum(tenant => if tenant.servers.is_empty() { size } else { tenant.servers.size })
  index = Index.vacant(tenants, held / max(tenants.size, 1))
  smallest = max(inventory.server_names.size, need)
  Crowd { inventory, need, index, smallest, largest: 0 }
}

pub fn Crowd.spans(self, servers: [Size]) -> Bool {
  for zone in 0..@inventory.zones.size {
    if not servers.any(server => @inventory.zone_of_server[server] == zone) { return false }
  }

  true
}

// Says whether a tenant could be settled on these servers.
pub fn Crowd.admits(self, servers: [Size]) -> Bool {
  servers.size >= @need and @spans(servers) and not @rules_out(servers.size, servers, [], 0)
}

pub fn Crowd.settle(edit self, position: Size, take tenant: Tenant) {
  @smallest = min(@smallest, tenant.servers.size)
  @largest = max(@largest, tenant.servers.size)
  @index.put(position, tenant)
}

// Looks for a settled tenant that's in a dangerous pair with every subset of `size` that has all of
// `chosen` and at least `count` of `pool`. It may miss one that `chosen` rules out with no pool.
pub fn Crowd.rules_out(self, size: Int, chosen: [Size], pool: [Size], count: Int) -> Bool {
  // At best, each server that's left out is one that the settled tenant holds.
  margin = @need - (pool.size - count)

  // No tenant is large enough then, and a long pool needn't be looked at.
  if margin <= min(size - @largest, 0) { return false }

  servers = chosen + pool
  @index.has_clash(servers, servers.size + margin - size, margin, @smallest)
}
