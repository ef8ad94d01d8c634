import random
import ./placing_helpers { servers_in }

fn quota_on(servers: [Size], most: Int) -> Quota { Quota { servers: Set.of(servers), most } }

fn can_surely_take(pool: [Size], count: Int, quotas: [Quota]) -> Bool {
  var effort = Int.max_value()
  can_take(pool, count, quotas, edit effort)
}

// Tries every part of the pool, which is some of eight servers.
fn parts_within(pool: [Size], quotas: [Quota]) -> List<List<Size>> {
  List.filled_by(256, servers_in).filter(part => {
    part.all(server => pool.has(server))
      and quotas.all(quota => part.count(server => quota.servers.has(server)) <= quota.most)
  })
}

test "servers can be taken just if some part of the pool is within every quota" (seed: u32) {
  var rng = random.new(seed)
  pool = servers_in(rng.below(256) | rng.below(256))
  quotas = List.filled_by(rng.below(7), _ => quota_on(servers_in(rng.below(256)), rng.below(4)))
  parts = parts_within(pool, quotas)
  for count in 0..=9 {
    ways = parts.filter(part => part.size == count)
    expect can_surely_take(pool, count, quotas) == not ways.is_empty()

    // Too little effort may leave a doubt, but never rules out what's possible.
    var effort = rng.below(100)
    expect can_take(pool, count, quotas, edit effort) or ways.is_empty()
    expect indispensable(pool, count, quotas, Int.max_value())
      == pool.filter(server => ways.all(part => part.has(server)))
  }
}

// A quota that's been passed already allows nothing.
expect not can_surely_take([1, 2], 0, [quota_on([3], -1)])

test "servers that are in the same quotas aren't each tried" {
  // Each server is in two of the three quotas, so those allow half of their 60 in all.
  pool = List<Size>.filled_by(90, server => server)
  quotas = List.filled_by(3, third => quota_on(pool.filter(server => server % 3 != third), 20))
  expect can_surely_take(pool, 30, quotas) and not can_surely_take(pool, 31, quotas)
}
