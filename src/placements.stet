// Decides which tenants stay, and gives the others their servers.
part proofs/placements

import random
import xxh
import ./assignments { Tenant }
import ./counting { no_more_than }
import ./crowds { Crowd, are_apart, are_servers, avoids, is_enough }
import ./inventories { Inventory }
import ./lotteries { Lottery }
import ./numbers { Positive }
import ./searches { Lineup, find_subset, has_room, keeps_at_most, kept_by }
import ./threats { takes_down }

pub data Request { size: Size, need: Positive, seed: u64, may_move: Bool, drained: Set<Size> }

pub type Fate = kept | moved | added

// The tenants and their fates are in the file's order.
pub data Placement { inventory: Inventory, tenants: List<Tenant>, fates: List<Fate> }

pub fn Placement.counts(self) -> Text {
  "Kept {@count(:kept)}, moved {@count(:moved)}, added {@count(:added)}."
}

fn Placement.count(self, fate: Fate) -> Text { @fates.count(each => each == fate).with_commas() }

pub type Stuck =
  | has_to_move(name: Text)
  | has_to_leave(name: Text, drained_server: Text)
  | no_room(name: Text)

pub fn Stuck.message(self) -> Text {
  match self {
    :has_to_move(name) => "{name} has to move, and only --mend allows that. An audit shows why"
    :has_to_leave(name, server) => "{name} has to move off {server}, and only --mend allows that"
    :no_room(name) => "there's no room for {name}"
  }
}

// Every tenant spans the zones and has the servers that it needs, and there's no dangerous pair.
pub spec fn passes_audit(inventory: Inventory, tenants: [Tenant], need: Int) -> Bool {
  every victim, tenant in tenants {
    is_enough(inventory, tenant.servers, need)
      and every noisy in 0..tenants.size { not takes_down(tenants, noisy, victim, need) }
  }
}

// The rule for who stays, for the first `fates.size` tenants.
spec fn are_fates(
  fates: [Fate],
  inventory: Inventory,
  tenants: [Tenant],
  need: Int,
  drained: Set<Size>,
) -> Bool {
  fates.size <= tenants.size and every position, fate in fates {
    servers = tenants[position].servers
    (fate == :added) == servers.is_empty()
      and (fate == :kept)
        == (avoids(servers, drained)
          and is_enough(inventory, servers, need)
          and every earlier in 0..position {
            fates[earlier] != :kept or are_apart(servers, tenants[earlier].servers, need)
          })
  }
}

// The inventory has the whole fleet, numbered as the tenants' servers are.
pub fn assign(inventory: Inventory, tenants: [Tenant], request: Request) -> Placement {
  require request.need <= request.size
  proved require every tenant in tenants { are_servers(inventory, tenant.servers) }
  claim if succeeds {
    identical(result.inventory, inventory) and passes_audit(inventory, result.tenants, request.need)
  }

  claim if succeeds {
    every tenant in result.tenants { avoids(tenant.servers, request.drained) }
  }

  claim if succeeds {
    result.tenants.size == result.fates.size == tenants.size
      and are_fates(result.fates, inventory, tenants, request.need, request.drained)
      and every position, tenant in result.tenants {
        tenant.name == tenants[position].name
          and if result.fates[position] == :kept {
            tenant.servers == tenants[position].servers
          } else {
            tenant.servers.size == request.size
          }
      }
  }

  claim if succeeds and not request.may_move {
    every position, tenant in tenants {
      tenant.servers.is_empty() or result.tenants[position].servers == tenant.servers
    }
  }

  // Room is looked for beside just those that stay, and only its lack stops a run that may move.
  claim before place_in_turn(crowd, all, _, asked) {
    identical(crowd.inventory, inventory)
      and identical(crowd.drained, request.drained)
      and crowd.need == request.need
      and all == tenants
      and asked == request
      and any settle_those_that_stay returned fates { has_just_the_kept(crowd, tenants, fates) }
  }

  claim if fails Stuck.no_room(name) {
    any place_in_turn(_, _, queue, _) returned stuck {
      stuck is some(turn) and name == tenants[queue[turn]].name
    }
  }

  claim if fails Stuck.has_to_move(_) or fails Stuck.has_to_leave(_, _) {
    not request.may_move and any settle_those_that_stay returned fates { fates.has(:moved) }
  }

  var crowd = Crowd.new(inventory, request.drained, request.need, tenants, request.size)
  fates = settle_those_that_stay(edit crowd, tenants)
  if not request.may_move and fates.find(:moved) is some(position) {
    tenant = tenants[position]
    if tenant.servers.first_where(server => request.drained.has(server)) is some(server) {
      fail Stuck.has_to_leave(tenant.name, inventory.server_names[server])
    }

    fail Stuck.has_to_move(tenant.name)
  }

  queue = queue_for(fates)
  if place_in_turn(edit crowd, tenants, queue, request) is some(turn) {
    fail Stuck.no_room(tenants[queue[turn]].name)
  }

  Placement { inventory: crowd.inventory, tenants: crowd.index.tenants, fates }
}

fn settle_those_that_stay(edit crowd: Crowd, tenants: [Tenant]) -> List<Fate> {
  proved require crowd.index.tenants.size == tenants.size
  proved require every tenant in crowd.index.tenants { tenant.servers.is_empty() }
  proved require every tenant in tenants { are_servers(crowd.inventory, tenant.servers) }
  claim identical(crowd.inventory, old crowd.inventory) and crowd.need == old crowd.need
  claim identical(crowd.drained, old crowd.drained)
  claim result.size == tenants.size
    and are_fates(result, crowd.inventory, tenants, crowd.need, crowd.drained)
  claim has_just_the_kept(crowd, tenants, result)

  var fates = List<Fate>()
  for position, tenant in tenants {
    invariant fates.size == position and has_just_the_kept(crowd, tenants, fates)

    if tenant.servers.is_empty() {
      fates.push(:added)
    } else if crowd.admits(tenant.servers) {
      crowd.settle(position, tenant)
      fates.push(:kept)
    } else {
      fates.push(:moved)
    }
  }

  fates
}

// The positions of those that move, and then of the new ones.
fn queue_for(fates: [Fate]) -> List<Size> {
  claim result.all_distinct(position => position)
  claim every position: Size {
    result.has(position) == (position < fates.size and fates[position] != :kept)
  }

  all = List<Size>.filled_by(fates.size, position => position)
  all.filter(position => fates[position] == :moved)
    + all.filter(position => fates[position] == :added)
}

// Returns the turn of the first tenant that there's no room for, or none if all were placed.
fn place_in_turn(edit crowd: Crowd, tenants: [Tenant], queue: [Size], request: Request) -> Size? {
  proved require crowd.index.tenants.size == tenants.size and request.size >= crowd.need
  proved require every tenant in tenants { are_servers(crowd.inventory, tenant.servers) }
  proved require queue.all_distinct(position => position) and every position in queue {
    position < tenants.size and crowd.index.tenants[position].servers.is_empty()
  }

  claim if result is some(turn) { turn < queue.size and not has_room(crowd, request.size) }
  claim has_placed(crowd, old crowd, tenants, queue[..result else queue.size], request.size)
  claim every turn in 0..(result else queue.size) {
    kept_the_most(crowd, tenants, queue, turn, request.size)
  }

  size = request.size
  lineup = Lineup.of(crowd.inventory, crowd.drained)
  var lottery = Lottery.new(lineup.servers, lineup.zones)
  var rng = random.new(seed_for(crowd.inventory, tenants, request))

  // Room only shrinks, so a tenant can't keep more than the last one that had the same servers.
  // Finding that out again would be slow if a line has been copied many times.
  var most_kept = Map<List<Size>, Size>()
  for turn, position in queue {
    invariant has_placed(crowd, old crowd, tenants, queue[..turn], size)
    invariant every had, most in most_kept { keeps_at_most(crowd, size, had, most) }
    invariant every earlier in 0..turn { kept_the_most(crowd, tenants, queue, earlier, size) }

    had = tenants[position].servers.filter(server => not crowd.drained.has(server)).sorted()
    proof keeps_no_more_than_it_can(crowd, size, had)
    most = most_kept.get(had) else min(had.size, size)
    servers = find_subset(crowd, lineup, size, had, most, edit lottery, edit rng) else return turn
    most_kept[had] = had.count(server => servers.has(server))
    spec before = crowd
    prove keeps_at_most(
      crowd,
      size,
      tenants[position].servers,
      kept_by(servers, tenants[position].servers),
    ) by {
      prove every subset: [Size] {
        if avoids(subset, crowd.drained) {
          kept_by(subset, had) == kept_by(subset, tenants[position].servers)
        }
      }
    }

    crowd.settle(position, tenant_on(tenants[position].name, servers))
    prove every subset: [Size] {
      if crowd.is_safe(subset) { before.is_safe(subset) }
    }

    prove every earlier in 0..turn + 1 { kept_the_most(crowd, tenants, queue, earlier, size) } by {
      still_kept_the_most(before, crowd, tenants, queue, earlier, turn, size)
    }
  }

  none
}

// Runs that began with the same random numbers would favor the same servers. So the seed is mixed
// with all that the run is asked, which differs as soon as a tenant or a server does.
fn seed_for(inventory: Inventory, tenants: [Tenant], request: Request) -> u64 {
  var hash = xxh.Xxh64.new(request.seed)
  hash.add("{request.size} {request.need} {request.drained.keys().sorted()}\n")
  hash.add(inventory.server_names.join(" "))
  for tenant in tenants { hash.add("\n{tenant.name} {tenant.servers}") }

  hash.digest()
}

fn tenant_on(name: Str, servers: [Size]) -> Tenant {
  claim result.name == name and result.servers == servers

  var tenant = Tenant.new(name)
  for server in servers {
    if not tenant.add_server(server) { panic("a subset has no server twice") }
  }

  tenant
}
