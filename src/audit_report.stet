// Writes the audit of an assignment. There may be far more pairs than tenants, so each line is
// passed on as it's found.
import unicode
import ./assignments { Assignment, Tenant }
import ./fleets { Positive }
import ./threats { Index, servers_left }

// Returns true if there was nothing wrong.
pub fn write_audit<E>(assignment: Assignment, need: Positive, add: fn([u8]) fails E) -> Bool {
  add(overview(assignment, need))

  tenants = assignment.tenants
  index = Index.of(tenants)
  var victim_counts = List.filled(tenants.size, 0), off_rule = 0, too_small = 0
  for position, tenant in tenants {
    name = tenant.name
    missed = zones_missed(assignment, tenant)
    if not missed.is_empty() {
      off_rule += 1
      add("zone rule: {name} has no server in {missed.join(", ")}\n")
    }

    held = tenant.servers.size
    if held < need {
      too_small += 1
      add("too few servers: {name} has {held}, so it's down already\n")
    }

    for threat in index.threats_to(position, need) {
      victim_counts[threat] += 1
      noisy = tenants[threat]
      left = servers_left(tenant, noisy)
      add("dangerous pair: {noisy.name} takes down {name}, leaving it {left} of {held} servers\n")
    }
  }

  pairs = victim_counts.sum()
  is_clean = pairs == 0 and off_rule == 0 and too_small == 0
  if not is_clean { add("\n") }
  if pairs > 0 { add(ranking(tenants, victim_counts) + "\n") }
  add("Dangerous pairs: {pairs.with_commas()}\n")
  add("Tenants that miss a zone: {off_rule.with_commas()}\n")
  add("Tenants with too few servers: {too_small.with_commas()}\n")
  is_clean
}

// The fleet is whatever the file names, so it's shown for the reader to check.
fn overview(assignment: Assignment, need: Positive) -> Text {
  var per_zone = List.filled(assignment.zones.size, 0)
  for zone in assignment.zone_of_server { per_zone[zone] += 1 }
  listed = List.filled_by(per_zone.size, zone => "{assignment.zones[zone]}: {per_zone[zone]}")

  tenants = assignment.tenants.size.with_noun("tenant", "tenants")
  servers = assignment.zone_of_server.size.with_noun("server", "servers")
  zones = assignment.zones.size.with_noun("zone", "zones")
  "Assignment: {tenants} on {servers} in {zones} ({listed.join(", ")}).\n"
    + "A tenant needs {need.with_noun("working server", "working servers")}.\n\n"
}

fn zones_missed(assignment: Assignment, tenant: Tenant) -> List<Text> {
  var missed = List<Text>()
  for zone, name in assignment.zones {
    if not tenant.servers.any(server => assignment.zone_of_server[server] == zone) {
      missed.push(name)
    }
  }

  missed
}

// Lists the tenants that take anyone down, the worst first.
fn ranking(tenants: [Tenant], victim_counts: [Int]) -> Text {
  var rows: List<List<Text>> = [["neighbors down", "if this tenant overloads"]]
  positions = List.filled_by(tenants.size, position => position)
  for position in positions.sorted_by(each => -victim_counts[each]) {
    victims = victim_counts[position]
    if victims > 0 { rows.push([victims.with_commas(), tenants[position].name]) }
  }

  unicode.format_table(rows, [:right, :left])
}
