// How many servers can be taken from a pool, when several neighbors each allow only so many of
// theirs. The pool is one tenant's old servers, so this is a far smaller search than the fleet's.

// At most `most` of these servers may be taken.
pub data Quota { servers: Set<Size>, most: Int }

// How many servers it has to leave in the pool.
fn Quota.excess(self, pool: [Size]) -> Int { pool.count(server => @servers.has(server)) - @most }

fn Quota.after_taking(self, server: Size) -> Quota {
  Quota { servers: @servers, most: @most - Int(@servers.has(server)) }
}

// Says whether `count` of the pool's servers can be taken within all the quotas at once.
pub fn can_take(pool: [Size], count: Int, quotas: [Quota]) -> Bool {
  tight = quotas.filter(quota => quota.excess(pool) > 0)
  if count > pool.size { return false }
  if tight.any(quota => quota.most < 0 or count > pool.size - quota.excess(pool)) { return false }
  if count <= 0 or tight.size <= 1 { return true }

  next = pool.min_by(server => tight.count(quota => quota.servers.has(server)))
    else panic("the pool has enough servers")
  rest = pool.filter(server => server != next)
  if can_take(rest, count - 1, tight.map(quota => quota.after_taking(next))) { return true }

  // If a server that's in all of the same quotas would do, `next` would have done in its place.
  different = rest.filter(server => {
    tight.any(quota => quota.servers.has(next) and not quota.servers.has(server))
  })

  can_take(different, count, tight)
}

// The servers without which `count` can't be taken.
pub fn indispensable(pool: [Size], count: Int, quotas: [Quota]) -> List<Size> {
  pool.filter(server => not can_take(pool.filter(other => other != server), count, quotas))
}
