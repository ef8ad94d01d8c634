// Decides which tenants stay, and gives the others their servers.
import random
import ./assignments { Inventory, Tenant }
import ./crowds { Crowd }
import ./fleets { Positive }
import ./lotteries { Lottery }
import ./searches { Lineup, find_subset }

pub data Request { size: Size, need: Positive, seed: u64, may_move: Bool }

pub type Fate = kept | moved | added

// The tenants and their fates are in the file's order.
pub data Placement { inventory: Inventory, tenants: List<Tenant>, fates: List<Fate> }

pub fn Placement.counts(self) -> Text {
  "Kept {@count(:kept)}, moved {@count(:moved)}, added {@count(:added)}."
}

fn Placement.count(self, fate: Fate) -> Text { @fates.count(each => each == fate).with_commas() }

// Each has the tenant's name.
pub type Stuck = has_to_move(Text) | no_room(Text)

pub fn Stuck.message(self) -> Text {
  match self {
    :has_to_move(name) => "{name} has to move, and only --mend allows that. An audit shows why"
    :no_room(name) => "there's no room for {name}"
  }
}

// The inventory has the whole fleet, numbered as the tenants' servers are.
pub fn assign(take inventory: Inventory, tenants: [Tenant], request: Request) -> Placement {
  require request.need <= request.size

  var crowd = Crowd.new(inventory, request.need, tenants, request.size)
  fates = settle_those_that_stay(edit crowd, tenants)
  if not request.may_move and fates.find(:moved) is some(position) {
    fail Stuck.has_to_move(tenants[position].name)
  }

  lineup = Lineup.of(crowd.inventory)
  var lottery = Lottery.new(lineup.servers, lineup.zones), rng = random.new(request.seed)

  // Room only shrinks, so a tenant can't keep more than the last one that had the same servers.
  // Finding that out again would be slow if a line has been copied many times.
  var most_kept = Map<List<Size>, Size>()
  for position in positions_of(fates, :moved) + positions_of(fates, :added) {
    tenant = tenants[position]
    had = tenant.servers.sorted()
    most = most_kept.get(had) else min(had.size, request.size)
    servers = find_subset(crowd, lineup, request.size, had, most, edit lottery, edit rng)
      else fail Stuck.no_room(tenant.name)
    most_kept[had] = servers.count(server => had.has(server))
    crowd.settle(position, tenant_on(tenant.name, servers))
  }

  Placement { inventory: crowd.inventory, tenants: crowd.index.tenants, fates }
}

fn settle_those_that_stay(edit crowd: Crowd, tenants: [Tenant]) -> List<Fate> {
  var fates = List<Fate>()
  for position, tenant in tenants {
    if tenant.servers.is_empty() {
      fates.push(:added)
    } else if crowd.admits(tenant.servers) {
      crowd.settle(position, tenant)
      fates.push(:kept)
    } else {
      fates.push(:moved)
    }
  }

  fates
}

fn positions_of(fates: [Fate], fate: Fate) -> List<Size> {
  List<Size>.filled_by(fates.size, position => position).filter(position => fates[position] == fate)
}

fn tenant_on(name: Str, servers: [Size]) -> Tenant {
  var tenant = Tenant.new(name)
  for server in servers {
    if not tenant.add_server(server) { panic("a subset has no server twice") }
  }

  tenant
}
