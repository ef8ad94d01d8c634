// Finds a safe subset for one tenant, or shows that there's none.
//
// Drawing until a subset is safe is quick while there's room, but never ends if there's none. Going
// through all the subsets always ends, but there may be trillions. So the two take turns, and the
// first to finish gives the answer. Each gives every safe subset the same chance, and which of them
// finishes first doesn't depend on the subset that it picks.
import random { Rng }
import ./assignments { Inventory }
import ./crowds { Crowd }
import ./lotteries { Lottery }

// The fleet's servers in the order that they're tried. That's zone by zone, and the small zones
// come first, since they leave the least choice.
pub type Lineup {
  pub readonly servers: List<Size>,
  pub readonly zones: List<List<Size>>,
  zone_ends: List<Size>,  // for each zone, the place after its last server
}

pub fn Lineup.of(inventory: Inventory) -> Lineup {
  var zones = List.filled(inventory.zones.size, List<Size>())
  for server, zone in inventory.zone_of_server { zones[zone].push(server) }

  servers = zones.sorted_by(zone => zone.size).flatten()
  var zone_ends = List<Size>.filled(zones.size, 0)
  for place, server in servers { zone_ends[inventory.zone_of_server[server]] = place + 1 }

  Lineup { servers, zones, zone_ends }
}

// Returns one of the safe subsets that keep the most of `had`, or none if no subset is safe. None
// of them may keep more than `most`.
pub fn find_subset(
  crowd: Crowd,
  lineup: Lineup,
  size: Size,
  had: [Size],
  most: Size,
  edit lottery: Lottery,
  edit rng: Rng,
) -> List<Size>? {
  search = Search { crowd, lineup, size }
  missing = List<Size>.filled_by(crowd.inventory.zones.size, zone => zone)
  for kept in reverse 0..most + 1 {
    // No safe subset keeps more, so those that keep at least this many keep exactly this many.
    lottery.aim(had, kept, size - kept)
    var pick = Pick {}
    root = Branch { chosen: [], start: 0, had: copy had, to_keep: kept, missing }
    search.visit(root, edit pick, edit lottery, edit rng)
    if pick.servers is not none { return pick.servers }
  }

  none
}

data Search { crowd: read Crowd, lineup: read Lineup, size: Size }

// The subsets that have the chosen servers, and take the rest from `start` on in the lineup.
data Branch {
  chosen: List<Size>,
  start: Size,
  had: List<Size>,      // the tenant's old servers that are still to come
  to_keep: Size,        // the fewest of those that the subset has to take
  missing: List<Size>,  // the zones that it hasn't reached
}

// The answer so far. It's final if it was drawn, and otherwise it's one of the safe subsets seen.
data Pick { servers: List<Size>? = none, is_drawn: Bool = false, seen: Size = 0 }

fn Search.visit(self, take branch: Branch, edit pick: Pick, edit lottery: Lottery, edit rng: Rng) {
  if not @can_finish(branch) or @is_ruled_out(branch) { return }
  if branch.chosen.size == @size {
    // Replacing the pick this often leaves each subset that's been seen with the same chance.
    pick.seen += 1
    if rng.below(pick.seen) == 0 { pick.servers = branch.chosen }
    return
  }

  while not pick.is_drawn and @can_finish(branch) {
    drawn = lottery.draw(edit rng, servers => @crowd.spans(servers))
    if drawn is some(servers) and @crowd.admits(servers) {
      pick = Pick { servers, is_drawn: true }
      return
    }

    @visit(@taking_next(branch), edit pick, edit lottery, edit rng)
    branch.had.retain(server => server != @lineup.servers[branch.start])
    branch.start += 1
  }
}

fn Search.taking_next(self, branch: Branch) -> Branch {
  next = @lineup.servers[branch.start]
  Branch {
    chosen: branch.chosen + [next],
    start: branch.start + 1,
    had: branch.had.filter(server => server != next),
    to_keep: max(branch.to_keep - Int(branch.had.has(next)), 0),
    missing: branch.missing.filter(zone => zone != @crowd.inventory.zone_of_server[next]),
  }
}

// Says whether the branch has a subset that spans the zones and keeps enough, safe or not.
fn Search.can_finish(self, branch: Branch) -> Bool {
  left = @size - branch.chosen.size
  zone_of_server = @crowd.inventory.zone_of_server
  needing_others =
    branch.missing.count(zone => not branch.had.any(server => zone_of_server[server] == zone))

  branch.missing.size <= left <= @lineup.servers.size - branch.start
    and branch.to_keep <= min(branch.had.size, left - needing_others)
    and branch.missing.all(zone => @lineup.zone_ends[zone] > branch.start)
}

fn Search.is_ruled_out(self, branch: Branch) -> Bool {
  chosen = branch.chosen
  left = @size - chosen.size
  @crowd.rules_out(@size, chosen, [], 0)
    or (branch.to_keep > 0 and @crowd.rules_out(@size, chosen, branch.had, branch.to_keep))
    or (left > 0 and @crowd.rules_out(@size, chosen, @lineup.servers[branch.start..], left))
}
