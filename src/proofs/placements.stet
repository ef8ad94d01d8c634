// What's true of the crowd as tenants are settled, one after another.
part of placements

spec fn has_just_the_kept(crowd: Crowd, tenants: [Tenant], fates: [Fate]) -> Bool {
  crowd.index.tenants.size == tenants.size and every position, settled in crowd.index.tenants {
    if position < fates.size and fates[position] == :kept {
      settled == tenants[position]
    } else {
      settled.servers.is_empty()
    }
  }
}

// The tenant at this turn kept as much as any subset that was safe beside those settled before it.
spec fn kept_the_most(
  crowd: Crowd,
  tenants: [Tenant],
  queue: [Size],
  turn: Int,
  size: Int,
) -> Bool {
  position = queue.get(turn) else return false
  had = tenants.get(position) else return false
  got = crowd.index.tenants.get(position) else return false
  every subset: [Size] {
    if subset.size == size
        and avoids(subset, crowd.drained)
        and is_enough(crowd.inventory, subset, crowd.need)
        and (every at, other in crowd.index.tenants {
          queue[turn..].has(at)
            or other.servers.is_empty()
            or are_apart(subset, other.servers, crowd.need)
        }) {
      kept_by(subset, had.servers) <= kept_by(got.servers, had.servers)
    }
  }
}

// The tenants at these positions have been placed, and nothing else has changed.
spec fn has_placed(
  crowd: Crowd,
  before: Crowd,
  tenants: [Tenant],
  placed: [Size],
  size: Int,
) -> Bool {
  identical(crowd.inventory, before.inventory)
    and identical(crowd.drained, before.drained)
    and crowd.need == before.need
    and crowd.index.tenants.size == before.index.tenants.size == tenants.size
    and every position, settled in crowd.index.tenants {
      if placed.has(position) {
        settled.name == tenants[position].name and settled.servers.size == size
      } else {
        settled == before.index.tenants[position]
      }
    }
}

proof fn still_kept_the_most(
  before: Crowd,
  after: Crowd,
  tenants: [Tenant],
  queue: [Size],
  earlier: Int,
  turn: Int,
  size: Int,
) {
  require 0 <= earlier <= turn < queue.size, queue.all_distinct(position => position)
  require identical(after.inventory, before.inventory), after.need == before.need
  require identical(after.drained, before.drained)
  require after.index.tenants.size == before.index.tenants.size == tenants.size
  require every position in queue { position < tenants.size }
  require every position in queue[turn..] { before.index.tenants[position].servers.is_empty() }
  require every position, tenant in after.index.tenants {
    position == queue[turn] or tenant == before.index.tenants[position]
  }

  require earlier == turn or kept_the_most(before, tenants, queue, earlier, size)
  require keeps_at_most(
    before,
    size,
    tenants[queue[turn]].servers,
    kept_by(after.index.tenants[queue[turn]].servers, tenants[queue[turn]].servers),
  )
  claim kept_the_most(after, tenants, queue, earlier, size) by { cases earlier == turn }

  prove queue[earlier..].has(queue[turn])
}

proof fn keeps_no_more_than_it_can(crowd: Crowd, size: Int, had: [Size]) {
  require had.all_distinct(server => server)
  claim keeps_at_most(crowd, size, had, min(had.size, size))

  prove every subset: [Size] { kept_by(subset, had) <= min(had.size, subset.size) } by {
    no_more_than(had, subset, server => subset.has(server), _ => true)
  }
}
