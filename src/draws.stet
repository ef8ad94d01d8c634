// What the program's numbers mean, said by listing every subset that a tenant could draw. Only
// claims use this module, and it shares no formula with the code.
//
// A *set* of servers has a Bool for each server of the fleet, zone by zone.
part proofs/draws

import big { Integer }
import ./subsets {
  Count, Split, are_splits_of, next_other_server, overlapping, sharing_none, spanning,
}

pub spec fn all_sets(servers: Int) -> List<List<Bool>> {
  claim every set in result { set.size == max(servers, 0) }
  decreases max(servers, 0)

  if servers <= 0 { return [[]] }
  fewer = all_sets(servers - 1)
  fewer.map(set => set + [false]) + fewer.map(set => set + [true])
}

pub spec fn size_of(set: [Bool]) -> Int { set.count(is_in => is_in) }

// How many servers are in both sets.
pub spec fn shared_by(a: [Bool], b: [Bool]) -> Int {
  claim 0 <= result <= min(size_of(a), size_of(b))

  if a.is_empty() or b.is_empty() { return 0 }
  shared_by(a[..a.size - 1], b[..b.size - 1]) + Int(a[a.size - 1] and b[b.size - 1])
}

// For each zone, how many of its servers are in the set, and how many aren't.
pub spec fn spread(zones: [Count], set: [Bool]) -> List<Split> {
  claim are_splits_of(result, zones)

  zone = zones.last() else return []
  start = max(set.size - zone, 0)
  held = size_of(set[start..])
  spread(zones[..zones.size - 1], set[..start]) + [Split { held, others: zone - held }]
}

// The zone rule.
pub spec fn spans(zones: [Count], set: [Bool]) -> Bool {
  every split in spread(zones, set) { split.held >= 1 }
}

// Every subset that a tenant could be given.
pub spec fn drawable(zones: [Count], size: Int) -> List<List<Bool>> {
  all_sets(zones.sum()).filter(set => size_of(set) == size and spans(zones, set))
}

// How many of those have just `overlap` of a tenant's servers.
pub spec fn sharing(zones: [Count], size: Int, tenant: [Bool], overlap: Int) -> Int {
  drawable(zones, size).count(set => shared_by(set, tenant) == overlap)
}

// How many subsets have fewer than `need` servers that this tenant doesn't hold.
pub spec fn victims(zones: [Count], size: Int, tenant: [Bool], need: Int) -> Int {
  drawable(zones, size).count(set => size_of(set) - shared_by(set, tenant) < need)
}

// A tenant that has the first `layout[i]` servers of each zone.
pub spec fn tenant_with(zones: [Count], layout: [Count]) -> List<Bool> {
  claim result.size == zones.sum()

  zone = zones.last() else return []
  held = layout.get(zones.size - 1) else 0
  tenant_with(zones[..zones.size - 1], layout[..min(zones.size - 1, layout.size)])
    + range_list(0, zone).map(server => server < held)
}

// The servers that still work once a tenant has swamped its own. One that was lost stays lost, and
// so can't be lost twice.
pub spec fn still_working(working: [Bool], swamped: [Bool]) -> List<Bool> {
  claim result.size == min(working.size, swamped.size)

  if working.is_empty() or swamped.is_empty() { return [] }
  still_working(working[..working.size - 1], swamped[..swamped.size - 1])
    + [working[working.size - 1] and not swamped[swamped.size - 1]]
}

// Of the ways that `noisy` tenants can each draw one of `subsets`, those that leave fewer than
// `need` of the `working` servers.
pub spec fn ways_to_lose(subsets: [List<Bool>], working: [Bool], noisy: Int, need: Int) -> Int {
  decreases max(noisy, 0)

  if noisy <= 0 { return Int(size_of(working) < need) }
  subsets.sum(swamped => ways_to_lose(subsets, still_working(working, swamped), noisy - 1, need))
}

// Of the ways that a bystander and the noisy tenants can all draw, those in which it goes down.
pub spec fn outages(zones: [Count], size: Int, noisy: Int, need: Int) -> Int {
  subsets = drawable(zones, size)
  subsets.sum(bystander => ways_to_lose(subsets, bystander, noisy, need))
}
