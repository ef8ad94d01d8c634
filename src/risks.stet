// What overloaded tenants do to the others, when every tenant's subset is drawn independently from
// those that span the zones, each as likely as any other.
import big { Integer, power }
import ./binomials { Binomials }
import ./chances { Chance }
import ./draws {
  can_draw, can_go_down, drawable, outages, sharing, spanning_counts_the_list, spread,
  spread_adds_up, spread_decides_overlaps, takes_down_its_twin, tenant_has_its_layout,
  tenant_is_drawable, tenant_with, victims, victims_by_overlap,
}
import ./numbers { Positive }
import ./subsets {
  Count, Split, are_splits_of, count_by_overlap, count_spanning, overlapping, overlaps_add_up,
  sharing_all, sharing_none, spanning, spare_in, unreached_in,
}
import ./survivals {
  adds_next_terms, begins_with_no_terms, ends_with_all_terms, term, terms_count_survivals,
  terms_up_to,
}
import ./symmetry { sets_like, standard_layout, standard_tenant_is_as_bad }
import ./topologies { Topology, is_standard, is_visited, no_zone_is_missed, precedes }

// This is an exponent, and `pow` takes a Size.
pub type Noisy = Int where 1 <= it <= 1 << 56, "has to be from 1 to 2^56"

pub data Scenario {
  topology: Topology,
  need: Positive,  // working servers that a tenant needs
  noisy: Noisy,    // tenants that overload at once
}

// A smaller subset would miss a zone, or leave its tenant down even when nobody overloads.
pub fn Scenario.smallest_size(self) -> Positive { max(@topology.zones.size, @need) }

pub fn Scenario.allows(self, size: Int) -> Bool { @smallest_size() <= size <= @topology.servers }

// Its cases are the ways that a bystander and the noisy tenants can all draw a subset, and its hits
// are those in which the bystander goes down.
pub spec fn is_outage_chance(chance: Chance, scenario: Scenario, size: Int) -> Bool {
  zones = scenario.topology.zones
  chance.cases.value() == power(drawable(zones, size).size, scenario.noisy + 1)
    and chance.hits.value() == outages(zones, size, scenario.noisy, scenario.need)
}

// The chance that a bystander has fewer than `need` servers that none of the noisy tenants hold.
//
// Take any set of servers. It's all working for the bystander if the bystander's subset contains it
// and each noisy tenant's subset avoids it, and those are independent. Asking who avoids a server,
// and not who hits it, is what makes a server that's swamped twice count as lost once. With S(j)
// the number of such cases over all sets of j servers, inclusion and exclusion gives those in which
// at least r servers work as the sum, for j from r up, of (-1)^(j - r) C(j - 1, r - 1) S(j).
pub fn outage_chance(scenario: Scenario, size: Count) -> Chance {
  require scenario.allows(size)
  claim is_outage_chance(result, scenario, size)

  // Nobody is promised that they're safe, since a noisy tenant may draw the bystander's very
  // subset.
  claim result.hits.value() > 0 by {
    can_draw(scenario.topology.zones, size)
    can_go_down(scenario.topology.zones, size, scenario.noisy, scenario.need)
  }

  topology = scenario.topology
  var binomials = Binomials.new()
  var survivals = Integer.from_int(0)
  var working = topology.empty_layout()
  spec var previous = working
  proof begins_with_no_terms(topology.zones, size, scenario.noisy, scenario.need, working)
  while topology.advance(edit working, size) {
    invariant is_visited(topology.zones, size, working) and previous == working
    invariant survivals.value()
      == terms_up_to(topology.zones, size, scenario.noisy, scenario.need, working)

    proof adds_next_terms(topology.zones, size, scenario.noisy, scenario.need, previous, working)
    spec previous = working
    if working.sum() < scenario.need { continue }
    survivals = survivals.add(survival_terms(scenario, size, working, edit binomials))
  }

  proof ends_with_all_terms(topology.zones, size, scenario.noisy, scenario.need, previous)
  proof terms_count_survivals(topology.zones, size, scenario.noisy, scenario.need)
  proof spanning_counts_the_list(topology.zones, size)
  subsets = count_spanning(topology.zones, 0, size, edit binomials)
  cases = subsets.mul(subsets.pow(scenario.noisy))

  // allow(slow-guard): One comparison for each size checks that the signed sum is a probability.
  Chance { hits: cases.sub(survivals), cases }
}

// What the sets of working servers with this layout add to the signed sum.
fn survival_terms(
  scenario: Scenario,
  size: Count,
  working: [Count],
  edit binomials: Binomials,
) -> Integer {
  spec zones = scenario.topology.zones
  proved require is_standard(zones, working) and working.sum() >= scenario.need
  claim result.value()
    == sets_like(zones, working)
      * term(zones, size, scenario.noisy, scenario.need, tenant_with(zones, working))

  topology = scenario.topology
  count = working.sum()
  proof tenant_has_its_layout(zones, working)
  terms = topology.count_sets(working, edit binomials)
    .mul(count_containing(topology, working, size, edit binomials))
    .mul(binomials.choose(count - 1, scenario.need - 1))
    .mul(count_avoiding(topology, working, size, edit binomials).pow(scenario.noisy))
  if (count - scenario.need) % 2 == 0 { terms } else { terms.neg() }
}

// Counts the spanning subsets that contain a given set of servers, which has this layout.
fn count_containing(
  topology: Topology,
  layout: [Count],
  size: Count,
  edit binomials: Binomials,
) -> Integer {
  proved require is_standard(topology.zones, layout)
  claim result.value()
    == sharing(topology.zones, size, tenant_with(topology.zones, layout), layout.sum())

  spec set = tenant_with(topology.zones, layout)
  spec held = spread(topology.zones, set)
  proof tenant_has_its_layout(topology.zones, layout)
  var unreached = List<Count>(), spare = 0
  for at, servers in topology.zones {
    invariant unreached == unreached_in(held[..at]) and spare == spare_in(held[..at])

    if layout[at] == 0 { unreached.push(servers) } else { spare += servers - layout[at] }
  }

  proof spread_adds_up(topology.zones, set)
  proof spread_decides_overlaps(topology.zones, size, set, layout.sum())
  proof sharing_all(held, size)
  count_spanning(unreached, spare, size - layout.sum(), edit binomials)
}

// Counts the spanning subsets that have none of a given set of servers, which has this layout.
fn count_avoiding(
  topology: Topology,
  layout: [Count],
  size: Count,
  edit binomials: Binomials,
) -> Integer {
  proved require is_standard(topology.zones, layout)
  claim result.value() == sharing(topology.zones, size, tenant_with(topology.zones, layout), 0)

  remaining = List<Count>.filled_by(layout.size, at => topology.zones[at] - layout[at])
  spec set = tenant_with(topology.zones, layout)
  proof tenant_has_its_layout(topology.zones, layout)
  proof spread_decides_overlaps(topology.zones, size, set, 0)
  proof sharing_none(remaining, spread(topology.zones, set), 0, 0, true, size)
  count_spanning(remaining, 0, size, edit binomials)
}

// How the spanning subsets overlap one tenant's, which is among them.
pub data Blast {
  layout: List<Count>,        // the tenant's servers in each zone
  by_overlap: List<Integer>,  // how many subsets share 0 of them, 1, and so on
  taken_down: Chance,         // the subsets that go down if this tenant alone overloads, out of all
}

// The fewest servers that a neighbor has to share with an overloaded tenant to go down.
pub fn Scenario.fatal_overlap(self, size: Count) -> Int { size - @need + 1 }

// The blast is that of a tenant that could be drawn, and no such tenant takes down more.
pub spec fn is_worst(blast: Blast, zones: [Count], size: Int, need: Int) -> Bool {
  tenant = tenant_with(zones, blast.layout)
  is_whole(blast.layout, zones, size)
    and drawable(zones, size).has(tenant)
    and blast.by_overlap.size == size + 1
    and (every overlap, count in blast.by_overlap {
      count.value() == sharing(zones, size, tenant, overlap)
    })
    and blast.taken_down.cases.value() == drawable(zones, size).size
    and blast.taken_down.hits.value() == victims(zones, size, tenant, need)
    and every other in drawable(zones, size) {
      victims(zones, size, other, need) <= blast.taken_down.hits.value()
    }
}

// A tenant with this layout has `size` servers, and from one to all of each zone's.
pub spec fn is_whole(layout: [Count], zones: [Count], size: Int) -> Bool {
  layout.size == zones.size
    and layout.sum() == size
    and every at, count in layout { 1 <= count <= zones[at] }
}

// The overlaps with the tenant whose overload takes down the most subsets.
pub fn worst_blast(scenario: Scenario, size: Count) -> Blast {
  require scenario.allows(size)
  claim result.taken_down.cases.value() == spanning(scenario.topology.zones, 0, true, size)
  claim every overlap, count in result.by_overlap {
    count.value()
      == overlapping(splits(scenario.topology, result.layout), 0, 0, true, size, overlap)
  }

  claim is_worst(result, scenario.topology.zones, size, scenario.need)
  claim result.by_overlap.sum(count => count.value()) == result.taken_down.cases.value()
  claim result.taken_down.hits.value()
    == result.by_overlap[size - scenario.need + 1..].sum(count => count.value())

  topology = scenario.topology
  var binomials = Binomials.new()
  layout = worst_layout(scenario, size, edit binomials)
  zones = splits(topology, layout)
  by_overlap = count_by_overlap(zones, size, 0, edit binomials)
  proof overlaps_add_up(by_overlap, zones, topology.zones, size)
  proof spanning_counts_the_list(topology.zones, size)
  spec tenant = tenant_with(topology.zones, layout)
  proof tenant_is_drawable(topology.zones, layout)
  proof victims_by_overlap(by_overlap[size - scenario.need + 1..], topology.zones, size, tenant)
  hits = total(by_overlap[scenario.fatal_overlap(size)..])
  cases = count_spanning(topology.zones, 0, size, edit binomials)

  // allow(slow-guard): It's one comparison for each size.
  Blast { layout, by_overlap, taken_down: Chance { hits, cases } }
}

// The overlaps depend on how a tenant's servers are spread, so this tries each way.
fn worst_layout(scenario: Scenario, size: Count, edit binomials: Binomials) -> List<Count> {
  require scenario.allows(size)
  spec zones = scenario.topology.zones
  spec need = scenario.need
  claim is_whole(result, zones, size)
  claim every other in drawable(zones, size) {
    victims(zones, size, other, need) <= victims(zones, size, tenant_with(zones, result), need)
  }

  topology = scenario.topology
  fatal = scenario.fatal_overlap(size)
  var worst = List<Count>(), most = Integer.from_int(0)
  var layout = topology.empty_layout()
  prove every other in drawable(zones, size) {
    spec standard = standard_layout(zones, other)
    is_visited(zones, size, standard)
      and standard.sum() == size
      and victims(zones, size, other, need)
        == victims(zones, size, tenant_with(zones, standard), need)
  } by {
    standard_tenant_is_as_bad(zones, size, other, need)
  }

  while topology.advance(edit layout, size) {
    invariant is_visited(zones, size, layout)
    invariant most.value() == 0
      or (is_whole(worst, zones, size)
        and most.value() == victims(zones, size, tenant_with(zones, worst), need))
    invariant every other in drawable(zones, size) {
      precedes(layout, standard_layout(zones, other))
        or victims(zones, size, other, need) <= most.value()
    }

    if layout.sum() < size { continue }
    proof no_zone_is_missed(layout)
    counts = count_by_overlap(splits(topology, layout), size, fatal, edit binomials)
    proof victims_by_overlap(counts, zones, size, tenant_with(zones, layout))
    taken_down = total(counts)
    if taken_down.compare(most) > 0 {
      worst = copy layout
      most = taken_down
    }
  }

  proof can_draw(zones, size)
  proof takes_down_its_twin(zones, size, drawable(zones, size)[0], need)
  worst
}

pub fn splits(topology: Topology, layout: [Count]) -> List<Split> {
  require layout.size == topology.zones.size
  claim are_splits_of(result, topology.zones)
  claim every at, split in result { split.held == layout[at] }
  claim result == spread(topology.zones, tenant_with(topology.zones, layout)) by {
    tenant_has_its_layout(topology.zones, layout)
  }

  List.filled_by(layout.size, at => Split {
    held: layout[at],
    others: topology.zones[at] - layout[at],
  })
}

fn total(counts: [Integer]) -> Integer {
  claim result.value() == counts.sum(count => count.value())

  var sum = Integer.from_int(0)
  for count in counts { sum = sum.add(count) }
  sum
}
