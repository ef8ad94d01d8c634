// What an audit finds about each tenant, and its totals.
import ./assignments { Assignment, Tenant }
import ./counting { working }
import ./inventories { Inventory, zone_in }
import ./numbers { Positive }
import ./threats { Index, servers_left, takes_down }

// A tenant whose overload takes another down, and how many servers it leaves that one.
pub data Threat { position: Size, servers_left: Size }

pub data Findings { zones_missed: List<Text>, is_too_small: Bool, threats: List<Threat> }

pub spec fn misses(assignment: Assignment, tenant: Tenant, zone: Text) -> Bool {
  not tenant.servers.any(
    server => assignment.inventory.server_names.get(server) is some(name) and zone_in(name) == zone
  )
}

// These are all that's wrong with the tenant at `victim`, and each threat comes once.
pub spec fn are_findings(
  findings: Findings,
  assignment: Assignment,
  victim: Int,
  need: Int,
) -> Bool {
  tenants = assignment.tenants
  tenant = tenants.get(victim) else return false
  findings.zones_missed == assignment.known().zones.filter(zone => misses(assignment, tenant, zone))
    and findings.is_too_small == (tenant.servers.size < need)
    and findings.threats.all_distinct(threat => threat.position)
    and (every noisy in 0..tenants.size {
      takes_down(tenants, noisy, victim, need)
        == findings.threats.any(threat => threat.position == noisy)
    })
    and every threat in findings.threats {
      threat.position < tenants.size
        and threat.servers_left == working(tenant.servers, tenants[threat.position].servers)
    }
}

pub fn findings_of(assignment: Assignment, index: Index, victim: Size, need: Positive) -> Findings {
  proved require index.tenants == assignment.tenants and victim < assignment.tenants.size
  claim are_findings(result, assignment, victim, need)

  tenant = assignment.tenants[victim]
  Findings {
    zones_missed: zones_missed(assignment, tenant),
    is_too_small: tenant.servers.size < need,
    threats: index.threats_to(victim, need).map(position => Threat {
      position,
      servers_left: servers_left(tenant.servers, assignment.tenants[position].servers),
    }),
  }
}

fn zones_missed(assignment: Assignment, tenant: Tenant) -> List<Text> {
  claim result == assignment.known().zones.filter(zone => misses(assignment, tenant, zone))

  used = assignment.inventory
  assignment.known().zones.filter(
    zone => not tenant.servers.any(server => used.zones[used.zone_of_server[server]] == zone)
  )
}

pub data Totals {
  victim_counts: List<Int>,  // for each tenant, how many others it takes down
  off_rule: Int,             // tenants that miss a zone
  too_small: Int,            // tenants with too few servers
}

// These are the totals for the first `end` tenants' findings.
pub spec fn are_totals(totals: Totals, assignment: Assignment, end: Int, need: Int) -> Bool {
  tenants = assignment.tenants
  0 <= end <= tenants.size
    and totals.off_rule == tenants[..end].count(
      tenant => assignment.known().zones.any(zone => misses(assignment, tenant, zone))
    )
    and totals.too_small == tenants[..end].count(tenant => tenant.servers.size < need)
    and totals.victim_counts.size == tenants.size
    and every noisy, count in totals.victim_counts {
      count == range_list(0, end).count(victim => takes_down(tenants, noisy, victim, need))
    }
}

pub fn Totals.new(tenants: Size) -> Totals {
  Totals { victim_counts: List.filled(tenants, 0), off_rule: 0, too_small: 0 }
}

pub fn Totals.add(edit self, findings: Findings) {
  proved require findings.threats.all_distinct(threat => threat.position)
  claim @off_rule == old @off_rule + Int(not findings.zones_missed.is_empty())
  claim @too_small == old @too_small + Int(findings.is_too_small)
  claim @victim_counts.size == (old @victim_counts).size and every noisy, count in @victim_counts {
    count
      == (old @victim_counts)[noisy] + Int(findings.threats.any(threat => threat.position == noisy))
  }

  if not findings.zones_missed.is_empty() { @off_rule += 1 }
  if findings.is_too_small { @too_small += 1 }
  for threat in findings.threats { @victim_counts[threat.position] += 1 }
}

pub fn Totals.pairs(self) -> Int { @victim_counts.sum() }

pub fn Totals.is_clean(self) -> Bool { @pairs() == 0 and @off_rule == 0 and @too_small == 0 }

pub spec fn names_of(assignment: Assignment, tenant: Tenant) -> List<Text> {
  tenant.servers.map(server => assignment.inventory.server_names.get(server) else "")
}

// What a passed audit promises, by the names in the file. Every tenant has a server in every zone,
// and has enough servers that work, even while any one other tenant overloads.
pub spec fn is_safe(assignment: Assignment, need: Int) -> Bool {
  every position, tenant in assignment.tenants {
    tenant.servers.size >= need
      and (every zone in assignment.known().zones { not misses(assignment, tenant, zone) })
      and every other, noisy in assignment.tenants {
        other == position
          or names_of(assignment, tenant).count(name => not names_of(assignment, noisy).has(name))
            >= need
      }
  }
}

// What a passed audit also promises if it's given a fleet. Every tenant's servers are real, and it
// has one in the zone of each real server.
pub spec fn fits_fleet(assignment: Assignment, fleet: Inventory) -> Bool {
  every tenant in assignment.tenants {
    names_of(assignment, tenant).all(name => fleet.server_names.has(name))
      and every real in fleet.server_names {
        names_of(assignment, tenant).any(name => zone_in(name) == zone_in(real))
      }
  }
}

pub proof fn safe_means_fit(assignment: Assignment, need: Int) {
  claim if is_safe(assignment, need) and assignment.fleet is some(fleet) {
    fits_fleet(assignment, fleet)
  }
}

proof fn numbers_stand_for_names(assignment: Assignment, tenant: Tenant, noisy: Tenant) {
  require assignment.tenants.has(tenant), assignment.tenants.has(noisy)
  claim names_of(assignment, tenant).count(name => not names_of(assignment, noisy).has(name))
    == working(tenant.servers, noisy.servers)
}

// Whatever their fleets, two assignments whose tenants name the same servers have the same pairs.
pub proof fn pairs_depend_only_on_names(
  first: Assignment,
  second: Assignment,
  noisy: Int,
  victim: Int,
  need: Int,
) {
  require first.tenants.size == second.tenants.size
  require every position, tenant in first.tenants {
    names_of(first, tenant) == names_of(second, second.tenants[position])
  }

  claim takes_down(first.tenants, noisy, victim, need)
    == takes_down(second.tenants, noisy, victim, need)

  if 0 <= noisy < first.tenants.size and 0 <= victim < first.tenants.size {
    numbers_stand_for_names(first, first.tenants[victim], first.tenants[noisy])
    numbers_stand_for_names(second, second.tenants[victim], second.tenants[noisy])
  }
}

pub proof fn clean_means_safe(totals: Totals, assignment: Assignment, need: Int) {
  require are_totals(totals, assignment, assignment.tenants.size, need)
  claim (totals.victim_counts.sum() == 0 and totals.off_rule == 0 and totals.too_small == 0)
    == is_safe(assignment, need)

  tenants = assignment.tenants
  prove every tenant in tenants {
    every noisy in tenants {
      names_of(assignment, tenant).count(name => not names_of(assignment, noisy).has(name))
        == working(tenant.servers, noisy.servers)
    }
  } by {
    numbers_stand_for_names(assignment, tenant, noisy)
  }

  prove every noisy, count in totals.victim_counts {
    count >= 0
      and (count == 0)
        == every victim in 0..tenants.size { not takes_down(tenants, noisy, victim, need) }
  }

  prove (totals.victim_counts.sum() == 0) == every count in totals.victim_counts { count == 0 }
}
