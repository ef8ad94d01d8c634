// The tenants whose servers are settled, and what's safe beside them.
import ./assignments { Tenant }
import ./counting { no_more_than, sharing_is_mutual, working, working_by_way_of }
import ./inventories { Inventory }
import ./numbers { Positive }
import ./quotas { Quota, is_within }
import ./threats { Index, clashes }

// Neither one's overload would take the other down.
pub spec fn are_apart(a: [Size], b: [Size], need: Int) -> Bool {
  working(a, b) >= need and working(b, a) >= need
}

pub spec fn are_servers(inventory: Inventory, servers: [Size]) -> Bool {
  servers.all_distinct(server => server)
    and every server in servers { server < inventory.server_names.size }
}

pub spec fn reaches(inventory: Inventory, servers: [Size], zone: Int) -> Bool {
  any server in servers {
    inventory.zone_of_server.get(server) is some(its) and its == zone
  }
}

// What a tenant needs even if it has no neighbors.
pub spec fn is_enough(inventory: Inventory, servers: [Size], need: Int) -> Bool {
  are_servers(inventory, servers)
    and servers.size >= need
    and every zone in 0..inventory.zones.size { reaches(inventory, servers, zone) }
}

pub spec fn avoids(servers: [Size], drained: Set<Size>) -> Bool {
  every server in servers { not drained.has(server) }
}

// Each tenant is in its place in the file, and has no servers until it's settled.
pub type Crowd {
  pub readonly inventory: Inventory,
  pub readonly drained: Set<Size>,  // the servers that nobody may be settled on
  pub readonly need: Positive,
  pub readonly index: Index,
  smallest: Int,  // the fewest servers that a settled tenant has
  largest: Int,   // and the most
}
  claim @need <= @smallest
  claim every tenant in @index.tenants { avoids(tenant.servers, @drained) }
  claim every tenant in @index.tenants {
    tenant.servers.is_empty()
      or (is_enough(@inventory, tenant.servers, @need) and tenant.servers.size >= @smallest)
  }
  claim every position, tenant in @index.tenants {
    every earlier in @index.tenants[..position] {
      tenant.servers.is_empty()
        or earlier.servers.is_empty()
        or are_apart(tenant.servers, earlier.servers, @need)
    }
  }

pub spec fn Crowd.is_clear(self, servers: [Size]) -> Bool {
  every tenant in @index.tenants {
    tenant.servers.is_empty() or are_apart(servers, tenant.servers, @need)
  }
}

pub spec fn Crowd.is_safe(self, servers: [Size]) -> Bool {
  is_enough(@inventory, servers, @need) and avoids(servers, @drained) and @is_clear(servers)
}

// Nobody is settled yet. Those that are placed will get `size` servers.
pub fn Crowd.new(
  take inventory: Inventory,
  take drained: Set<Size>,
  need: Positive,
  tenants: [Tenant],
  size: Size,
) -> Crowd {
  claim identical(result.inventory, old inventory) and result.need == need
  claim identical(result.drained, old drained)
  claim result.index.tenants.size == tenants.size
  claim every tenant in result.index.tenants { tenant.servers.is_empty() }

  held = tenants.sum(tenant => if tenant.servers.is_empty() { size } else { tenant.servers.size })
  index = Index.vacant(tenants, held / max(tenants.size, 1))
  smallest = max(inventory.server_names.size, need)
  Crowd { inventory, drained, need, index, smallest, largest: 0 }
}

pub fn Crowd.spans(self, servers: [Size]) -> Bool {
  claim result == every zone in 0..@inventory.zones.size { reaches(@inventory, servers, zone) }

  for zone in 0..@inventory.zones.size {
    if not servers.any(server => @inventory.zone_of_server[server] == zone) { return false }
  }

  true
}

// Says whether a tenant could be settled on these servers.
pub fn Crowd.admits(self, servers: [Size]) -> Bool {
  proved require are_servers(@inventory, servers)
  claim result == @is_safe(servers)

  servers.size >= @need
    and not servers.any(server => @drained.has(server))
    and @spans(servers)
    and not @rules_out(servers.size, servers, [], 0)
}

pub fn Crowd.settle(edit self, position: Size, take tenant: Tenant) {
  proved require @is_safe(tenant.servers)
  claim position < (old @index.tenants).size
    and @index.tenants == (old @index.tenants).with_item_at(position, old tenant)
  claim identical(@inventory, old @inventory) and @need == old @need
  claim identical(@drained, old @drained)

  @smallest = min(@smallest, tenant.servers.size)
  @largest = max(@largest, tenant.servers.size)
  @index.put(position, tenant)
}

// Looks for a settled tenant that's in a dangerous pair with every subset of `size` that has all of
// `chosen` and at least `count` of `pool`. It may miss one that `chosen` rules out with no pool.
pub fn Crowd.rules_out(self, size: Int, chosen: [Size], pool: [Size], count: Int) -> Bool {
  proved require (chosen + pool).all_distinct(server => server)
  proved require size >= @need and count <= pool.size
  claim every subset: [Size] {
    if result
        and subset.size == size
        and subset.all_distinct(server => server)
        and working(chosen + pool, subset) <= pool.size - count {
      not @is_clear(subset)
    }
  } by {
    prove every tenant in @index.tenants {
      if clashes(
        chosen + pool,
        tenant.servers,
        chosen.size + count + @need - size,
        @need - (pool.size - count),
      ) {
        not are_apart(subset, tenant.servers, @need)
      }
    } by {
      sharing_is_mutual(subset, chosen + pool)

      // The settled tenant may take the subset down.
      working_by_way_of(subset, chosen + pool, tenant.servers)

      // The danger may also run the other way.
      working_by_way_of(tenant.servers, chosen + pool, subset)
    }
  }

  claim if pool.is_empty() and count == 0 and chosen.size == size {
    result == not @is_clear(chosen)
  }

  // At best, each server that's left out is one that the settled tenant holds.
  margin = @need - (pool.size - count)

  // No tenant is large enough then, and a long pool needn't be looked at.
  if margin <= min(size - @largest, 0) { return false }

  servers = chosen + pool
  @index.has_clash(servers, servers.size + margin - size, margin, @smallest)
}

// What the settled tenants allow of `pool` to a subset of `size` that has all of `chosen`. Those
// that would allow all of it are left out.
pub fn Crowd.quotas(self, size: Int, chosen: [Size], pool: [Size]) -> List<Quota> {
  proved require (chosen + pool).all_distinct(server => server)
  claim every subset: [Size] {
    if subset.size == size
        and subset.all_distinct(server => server)
        and (every server in chosen { subset.has(server) })
        and @is_clear(subset) {
      is_within(pool.filter(server => subset.has(server)), pool, result)
    }
  }

  var quotas = List<Quota>()
  for position in @index.sharers(chosen + pool, min(size, @smallest) - @need + 1) {
    // Besides the servers that a pair shares, the smaller of the two has to have all that it needs.
    theirs = @index.tenants[position].servers
    most = min(size, theirs.size) - @need - chosen.count(server => theirs.has(server))
    quota = Quota { servers: Set.of(pool.filter(server => theirs.has(server))), most }
    prove every subset: [Size] {
      if subset.size == size
          and subset.all_distinct(server => server)
          and (every server in chosen { subset.has(server) })
          and @is_clear(subset) {
        pool.filter(server => subset.has(server)).count(server => quota.servers.has(server)) <= most
      }
    } by {
      shares_no_more(subset, theirs, chosen, pool, quota.servers)
      sharing_is_mutual(subset, theirs)
    }

    if quota.servers.size > most { quotas.push(quota) }
  }

  quotas
}

// What a subset shares with a tenant includes what it takes of theirs from `chosen` and `pool`.
proof fn shares_no_more(
  subset: [Size],
  theirs: [Size],
  chosen: [Size],
  pool: [Size],
  held: Set<Size>,
) {
  require (chosen + pool).all_distinct(server => server)
  require every server in chosen { subset.has(server) }
  require every server in pool {
    if held.has(server) { theirs.has(server) }
  }

  claim chosen.count(server => theirs.has(server))
      + pool.filter(server => subset.has(server)).count(server => held.has(server))
    <= subset.size - working(subset, theirs)

  no_more_than(
    chosen + pool.filter(server => subset.has(server) and held.has(server)),
    subset,
    server => theirs.has(server),
    server => theirs.has(server),
  )
}
