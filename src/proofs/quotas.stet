// Why `can_take` never passes over a way to take the servers.
part of quotas

pub spec fn is_within(part: [Size], pool: [Size], quotas: [Quota]) -> Bool {
  part.all_distinct(server => server)
    and (every server in part { pool.has(server) })
    and every quota in quotas {
      part.count(server => quota.servers.has(server)) <= quota.most
    }
}

pub spec fn is_too_many(pool: [Size], count: Int, quotas: [Quota]) -> Bool {
  every part: [Size] {
    if is_within(part, pool, quotas) { part.size < count }
  }
}

proof fn leaves_the_excess(part: [Size], pool: [Size], quota: Quota) {
  require part.all_distinct(server => server), every server in part { pool.has(server) }
  claim part.size <= pool.size
  claim part.size - part.count(server => quota.servers.has(server))
    <= pool.size - pool.count(server => quota.servers.has(server))

  no_more_than(part, pool, _ => true, _ => true)
  no_more_than(
    part,
    pool,
    server => not quota.servers.has(server),
    server => not quota.servers.has(server),
  )
}

// `next` could be taken in place of `other`, which is in all of its quotas and may be `next`
// itself.
proof fn stands_in(
  part: [Size],
  pool: [Size],
  quotas: [Quota],
  next: Size,
  other: Size,
  rest: [Size],
  reduced: [Quota],
) {
  require is_within(part, pool, quotas), part.has(other), other == next or not part.has(next)
  require every quota in quotas {
    if quota.servers.has(next) { quota.servers.has(other) }
  }

  require rest == pool.filter(server => server != next)
  require is_after_taking(reduced, quotas, next)

  spec others = part.filter(server => server != other)
  claim others.size == part.size - 1 and is_within(others, rest, reduced)
}

spec fn is_after_taking(reduced: [Quota], quotas: [Quota], next: Size) -> Bool {
  reduced.size == quotas.size and every at, quota in quotas {
    identical(reduced[at].servers, quota.servers)
      and reduced[at].most == quota.most - Int(quota.servers.has(next))
  }
}

proof fn taken_or_left(
  pool: [Size],
  count: Int,
  quotas: [Quota],
  next: Size,
  rest: [Size],
  reduced: [Quota],
  different: [Size],
) {
  require rest == pool.filter(server => server != next)
  require is_after_taking(reduced, quotas, next)
  require every server in rest {
    if any quota in quotas { quota.servers.has(next) and not quota.servers.has(server) } {
      different.has(server)
    }
  }

  claim if is_too_many(rest, count - 1, reduced) and is_too_many(different, count, quotas) {
    is_too_many(pool, count, quotas)
  }

  prove every part: [Size] {
    if is_within(part, pool, quotas) and is_too_many(rest, count - 1, reduced) {
      part.size < count or is_within(part, different, quotas)
    }
  } by {
    if part.has(next) {
      stands_in(part, pool, quotas, next, next, rest, reduced)
    } else if part.find_where(server => not different.has(server)) is some(at) {
      stands_in(part, pool, quotas, next, part[at], rest, reduced)
    }
  }
}
