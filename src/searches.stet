// Finds a safe subset for one tenant, or shows that there's none.
//
// Drawing until a subset is safe is quick while there's room, but never ends if there's none.
// Walking through all the subsets always ends, but there may be trillions. So the two take turns,
// and the first to finish gives the answer.
//
// Each neighbor sets a quota on the old servers that a tenant can keep, and weighing those together
// speeds up both. The walk skips a branch that can't keep enough, and the draws are narrowed to the
// subsets that have every old server which has to be kept.
//
// Every safe subset has the same chance:
// - The walk meets each of them once and picks evenly. The quotas only skip branches that have
//   none.
// - A draw is even among subsets that include all the safe ones. Narrowing only drops unsafe ones.
// - Which of the two finishes first doesn't depend on the subset that it picks. Nor does the time
//   when the quotas are weighed, since the budget goes by the number of steps alone.
part proofs/searches

import random { Rng }
import ./budgets { Budget }
import ./counting { no_more_than, sharing_is_mutual, working }
import ./crowds { Crowd, are_servers, avoids, reaches }
import ./inventories { Inventory }
import ./lotteries { Lottery }
import ./quotas { can_take, indispensable }

// The servers that aren't drained, in the order that they're tried. That's zone by zone, and the
// small zones come first, since they leave the least choice.
pub type Lineup {
  pub readonly servers: List<Size>,
  pub readonly zones: List<List<Size>>,
  zone_ends: List<Size>,  // for each zone, the place after its last server
}

pub fn Lineup.of(inventory: Inventory, drained: Set<Size>) -> Lineup {
  claim result.lists(inventory, drained)

  all = List<Size>.filled_by(inventory.server_names.size, server => server)
  usable = all.filter(server => not drained.has(server))
  var zones = List.filled(inventory.zones.size, List<Size>())
  for server in usable { zones[inventory.zone_of_server[server]].push(server) }

  servers = usable.sorted_by(server => {
    zone = inventory.zone_of_server[server]
    (zones[zone].size, zone)
  })

  var zone_ends = List<Size>.filled(zones.size, 0)
  for place, server in servers { zone_ends[inventory.zone_of_server[server]] = place + 1 }

  Lineup { servers, zones, zone_ends }
}

pub spec fn kept_by(subset: [Size], had: [Size]) -> Int { had.count(server => subset.has(server)) }

pub spec fn is_choice(crowd: Crowd, size: Int, subset: [Size]) -> Bool {
  subset.size == size and crowd.is_safe(subset)
}

// No safe subset of this size keeps more than `most` of `had`.
pub spec fn keeps_at_most(crowd: Crowd, size: Int, had: [Size], most: Int) -> Bool {
  every subset: [Size] {
    if is_choice(crowd, size, subset) { kept_by(subset, had) <= most }
  }
}

pub spec fn has_room(crowd: Crowd, size: Int) -> Bool {
  any subset: [Size] { is_choice(crowd, size, subset) }
}

// Returns one of the safe subsets that keep the most of `had`, or none if no subset is safe.
pub fn find_subset(
  crowd: Crowd,
  lineup: Lineup,
  size: Size,
  had: [Size],
  most: Size,
  edit lottery: Lottery,
  edit rng: Rng,
) -> List<Size>? {
  proved require lineup.lists(crowd.inventory, crowd.drained)
  proved require are_servers(crowd.inventory, had) and avoids(had, crowd.drained)
  proved require size >= crowd.need and keeps_at_most(crowd, size, had, most)
  claim if result is none { not has_room(crowd, size) }
  claim if result is some(subset) {
    is_choice(crowd, size, subset) and keeps_at_most(crowd, size, had, kept_by(subset, had))
  }

  missing = List<Size>.filled_by(crowd.inventory.zones.size, zone => zone)
  for kept in reverse 0..most + 1 {
    invariant keeps_at_most(crowd, size, had, kept - 1)

    // No safe subset keeps more, so those that keep at least this many keep exactly this many.
    search = Search { crowd, lineup, size, had, kept }
    lottery.aim(had, kept, size - kept)
    var pick = Pick {}, budget = Budget.new(had.size)
    root = Branch { chosen: [], start: 0, keepable: copy had, to_keep: kept, missing }
    search.visit(root, edit pick, edit budget, edit lottery, edit rng)
    if pick.servers is not none { return pick.servers }
  }

  none
}

// Looks for the safe subsets of `size` that keep at least `kept` of `had`.
data Search { crowd: read Crowd, lineup: read Lineup, size: Size, had: [Size], kept: Size }

// The subsets that have the chosen servers, and take the rest from `start` on in the lineup.
data Branch {
  chosen: List<Size>,
  start: Size,
  keepable: List<Size>,  // the tenant's old servers that are still to come
  to_keep: Size,         // the fewest of those that the subset has to take
  missing: List<Size>,   // the zones that it hasn't reached
}

// The answer so far. It's final if it was drawn, and otherwise it's one of the safe subsets seen.
type Pick { servers: List<Size>? = none, is_drawn: Bool = false, seen: Size = 0 }
  claim if @servers is none { @seen == 0 and not @is_drawn }

// Replacing the pick this often leaves each subset that's been seen with the same chance.
fn Pick.offer(edit self, take servers: List<Size>, edit rng: Rng) {
  claim @servers is not none and (@servers == old servers or @servers == old @servers)

  if rng.below(@seen + 1) == 0 { @servers = servers }
  @seen += 1
}

// Walks through a branch's subsets, and gives the draws a turn before each step.
fn Search.visit(
  self,
  take branch: Branch,
  edit pick: Pick,
  edit budget: Budget,
  edit lottery: Lottery,
  edit rng: Rng,
) {
  proved require @is_ready() and @is_consistent(branch)
  proved require if pick.servers is some(subset) { @accepts(subset) }
  claim if pick.servers is some(subset) { @accepts(subset) }
  claim if pick.servers is none { old pick.servers is none and @is_barren(old branch) }

  if not @can_finish(branch) or @is_ruled_out(branch) { return }
  if branch.chosen.size == @size {
    pick.offer(branch.chosen, edit rng)
    return
  }

  var account = budget.open_account()
  while not pick.is_drawn and @can_finish(branch) {
    invariant if pick.servers is none and @is_barren(branch) { @is_barren(old branch) }

    if @draw_in_turn(edit budget, edit lottery, edit rng) is some(servers) {
      pick = Pick { servers, is_drawn: true }
      return
    }

    if budget.for_branch(edit account) is some(effort) and not @can_keep_enough(branch, effort) {
      return
    }

    spec before = branch
    taking = @taking_next(branch)
    spec taken = taking
    @visit(taking, edit pick, edit budget, edit lottery, edit rng)
    @skip_next(edit branch)
    proof taken_or_skipped(self, before, taken, branch)
  }
}

// Returns a safe draw, or else counts the step and narrows the later draws if that's due.
fn Search.draw_in_turn(
  self,
  edit budget: Budget,
  edit lottery: Lottery,
  edit rng: Rng,
) -> List<Size>? {
  proved require @is_ready()
  claim if result is some(subset) { @accepts(subset) }

  if @draw_safe(edit lottery, edit rng) is some(servers) { return servers }

  budget.count_step()
  if budget.for_narrowing() is some(effort) { @narrow(edit lottery, effort) }
  none
}

// Makes one draw, and returns it if it's safe. The lottery isn't proved, so each draw is checked.
fn Search.draw_safe(self, edit lottery: Lottery, edit rng: Rng) -> List<Size>? {
  claim if result is some(subset) {
    is_choice(@crowd, @size, subset) and kept_by(subset, @had) == @kept
  }

  subset = (try lottery.draw(edit rng, servers => @crowd.spans(servers))).sorted()
  is_as_asked = subset.size == @size
    and (every at in 1..subset.size { subset[at - 1] < subset[at] })
    and subset.all(server => server < @crowd.inventory.server_names.size)
    and @had.count(server => subset.has(server)) == @kept
  if not is_as_asked { panic("a lottery draws what it's aimed at") }
  if @crowd.admits(subset) { subset } else { none }
}

// Few draws are safe if most of them drop an old server that every safe subset has.
fn Search.narrow(self, edit lottery: Lottery, effort: Int) {
  proved require @is_ready()

  if @kept == 0 or @kept == @had.size { return }
  sure = indispensable(@had, @kept, @crowd.quotas(@size, [], @had), effort)
  lottery.aim(@had, @kept, @size - @kept, sure)
}

fn Search.skip_next(self, edit branch: Branch) {
  proved require @is_ready() and @is_consistent(branch)
  claim @is_consistent(branch)
  claim branch.chosen == old branch.chosen and branch.start == old branch.start + 1

  next = @lineup.servers[branch.start]
  branch.keepable.retain(server => server != next)
  branch.start += 1
}

fn Search.taking_next(self, branch: Branch) -> Branch {
  proved require @is_ready() and @is_consistent(branch) and branch.start < @lineup.servers.size
  claim @is_consistent(result)
  claim result.chosen == branch.chosen + [@lineup.servers[branch.start]]
    and result.start == branch.start + 1

  next = @lineup.servers[branch.start]
  proof keeping_one_more(branch.chosen, next, @had)
  Branch {
    chosen: branch.chosen + [next],
    start: branch.start + 1,
    keepable: branch.keepable.filter(server => server != next),
    to_keep: max(branch.to_keep - Int(branch.keepable.has(next)), 0),
    missing: branch.missing.filter(zone => zone != @crowd.inventory.zone_of_server[next]),
  }
}

// Says whether the branch has a subset that spans the zones and keeps enough, safe or not.
fn Search.can_finish(self, branch: Branch) -> Bool {
  proved require @is_ready() and @is_consistent(branch)
  claim result == @has_enough_left(branch)
  claim if not result { @is_barren(branch) } by { barren_without_enough(self, branch) }

  left = @size - branch.chosen.size
  zone_of_server = @crowd.inventory.zone_of_server
  needing_others =
    branch.missing.count(zone => not branch.keepable.any(server => zone_of_server[server] == zone))

  branch.missing.size <= left <= @lineup.servers.size - branch.start
    and branch.to_keep <= min(branch.keepable.size, left - needing_others)
    and branch.missing.all(zone => @lineup.zone_ends[zone] > branch.start)
}

fn Search.is_ruled_out(self, branch: Branch) -> Bool {
  proved require @has_enough_left(branch)
  proved require @is_ready() and @is_consistent(branch)
  claim if result { @is_barren(branch) }
  claim if not result and branch.chosen.size == @size { @crowd.is_clear(branch.chosen) }

  proof leaves_out_no_more(self, branch)
  chosen = branch.chosen
  left = @size - chosen.size
  @crowd.rules_out(@size, chosen, [], 0)
    or (branch.to_keep > 0 and @crowd.rules_out(@size, chosen, branch.keepable, branch.to_keep))
    or (left > 0 and @crowd.rules_out(@size, chosen, @lineup.servers[branch.start..], left))
}

// Several neighbors together may rule out a branch that no one of them does. Without this, the
// search would find that out again for every choice of the servers that aren't old.
fn Search.can_keep_enough(self, branch: Branch, take effort: Int) -> Bool {
  proved require @is_ready() and @is_consistent(branch)
  claim result or @is_barren(branch)

  // With no choice among the old servers, one neighbor at a time is enough to go by.
  if branch.to_keep == 0 or branch.to_keep == branch.keepable.size { return true }
  prove every subset: [Size] {
    if @is_on(branch, subset) and @accepts(subset) {
      kept_by(subset, branch.keepable) >= branch.to_keep
    }
  } by {
    takes_the_rest(self, branch, subset)
  }

  can_take(
    branch.keepable,
    branch.to_keep,
    @crowd.quotas(@size, branch.chosen, branch.keepable),
    edit effort,
  )
}
