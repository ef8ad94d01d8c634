// How many servers can be taken from a pool, when several neighbors each allow only so many of
// theirs. The pool is one tenant's old servers, so this is a far smaller search than the fleet's.
part proofs/quotas

import ./counting { no_more_than }

// At most `most` of these servers may be taken.
pub data Quota { servers: Set<Size>, most: Int }

// How many servers it has to leave in the pool.
fn Quota.excess(self, pool: [Size]) -> Int { pool.count(server => @servers.has(server)) - @most }

fn Quota.after_taking(self, server: Size) -> Quota {
  Quota { servers: @servers, most: @most - Int(@servers.has(server)) }
}

// Says whether `count` of the pool's servers can be taken within all the quotas at once. That can
// be hard to tell, so it also says yes once its effort is spent, at one for each server in each
// quota.
pub fn can_take(pool: [Size], count: Int, quotas: [Quota], edit effort: Int) -> Bool {
  claim result or is_too_many(pool, count, quotas)

  if effort <= 0 { return true }
  effort -= pool.size * quotas.size

  tight = quotas.filter(quota => quota.excess(pool) > 0)
  prove every part: [Size] {
    if is_within(part, pool, quotas) { part.size <= pool.size and is_within(part, pool, tight) }
  } by {
    no_more_than(part, pool, _ => true, _ => true)
  }

  prove every part: [Size] {
    if is_within(part, pool, tight) {
      every quota in tight { part.size <= pool.size - quota.excess(pool) }
    }
  } by {
    prove every quota in tight { part.size <= pool.size - quota.excess(pool) } by {
      leaves_the_excess(part, pool, quota)
    }
  }

  if count > pool.size { return false }
  if tight.any(quota => quota.most < 0 or count > pool.size - quota.excess(pool)) { return false }
  if count <= 0 or tight.size <= 1 { return true }

  next = pool.min_by(server => tight.count(quota => quota.servers.has(server)))
    else panic("the pool has enough servers")
  rest = pool.filter(server => server != next)
  reduced = tight.map(quota => quota.after_taking(next))
  if can_take(rest, count - 1, reduced, edit effort) { return true }

  // If a server that's in all of the same quotas would do, `next` would have done in its place.
  different = rest.filter(server => {
    tight.any(quota => quota.servers.has(next) and not quota.servers.has(server))
  })

  proof taken_or_left(pool, count, tight, next, rest, reduced, different)
  can_take(different, count, tight, edit effort)
}

// The servers without which `count` can't be taken, or those that this much effort shows to be so.
pub fn indispensable(pool: [Size], count: Int, quotas: [Quota], effort: Int) -> List<Size> {
  pool.filter(server => {
    var share = effort / pool.size
    not can_take(pool.filter(other => other != server), count, quotas, edit share)
  })
}
