// Writes the audit of an assignment. There may be far more pairs than tenants, so each line is
// passed on as it's found.
import unicode
import ./assignments { Assignment, Tenant }
import ./audits {
  Findings, Totals, are_findings, are_totals, clean_means_safe, findings_of, is_safe,
}
import ./numbers { Positive }
import ./threats { Index }

// Returns true if there was nothing wrong.
pub fn write_audit<E>(assignment: Assignment, need: Positive, add: fn([u8]) fails E) -> Bool {
  claim if succeeds { result == is_safe(assignment, need) }

  // Each tenant's findings are written once and in order, and then the totals.
  claim before write_findings(tenants, position, findings, _) {
    tenants == assignment.tenants
      and position == write_findings.calls.size
      and are_findings(findings, assignment, position, need)
  }

  claim before write_totals(tenants, totals, _) {
    tenants == assignment.tenants
      and write_findings.calls.size == tenants.size
      and are_totals(totals, assignment, tenants.size, need)
  }

  claim if succeeds { write_totals.calls.size == 1 }

  add(overview(assignment, need))

  index = Index.of(assignment.tenants)
  var totals = Totals.new(assignment.tenants.size)
  for position in 0..assignment.tenants.size {
    invariant write_findings.calls.size == position
    invariant are_totals(totals, assignment, position, need)

    findings = findings_of(assignment, index, position, need)
    totals.add(findings)
    write_findings(assignment.tenants, position, findings, add)
  }

  write_totals(assignment.tenants, totals, add)
  proof clean_means_safe(totals, assignment, need)
  totals.is_clean()
}

fn write_findings<E>(tenants: [Tenant], position: Size, findings: Findings, add: fn([u8]) fails E) {
  name = tenants[position].name
  held = tenants[position].servers.size
  if not findings.zones_missed.is_empty() {
    add("zone rule: {name} has no server in {findings.zones_missed.join(", ")}\n")
  }

  if findings.is_too_small {
    add("too few servers: {name} has {held}, so it's down already\n")
  }

  for threat in findings.threats {
    noisy = tenants[threat.position].name
    left = threat.servers_left
    add("dangerous pair: {noisy} takes down {name}, leaving it {left} of {held} servers\n")
  }
}

fn write_totals<E>(tenants: [Tenant], totals: Totals, add: fn([u8]) fails E) {
  pairs = totals.pairs()
  if not totals.is_clean() { add("\n") }
  if pairs > 0 { add(ranking(tenants, totals.victim_counts) + "\n") }
  add("Dangerous pairs: {pairs.with_commas()}\n")
  add("Tenants that miss a zone: {totals.off_rule.with_commas()}\n")
  add("Tenants with too few servers: {totals.too_small.with_commas()}\n")
}

// Without a fleet, the servers are whatever the file names, so they're counted for the reader to
// check.
fn overview(assignment: Assignment, need: Positive) -> Text {
  inventory = assignment.known()
  var per_zone = List.filled(inventory.zones.size, 0)
  for zone in inventory.zone_of_server { per_zone[zone] += 1 }
  listed = List.filled_by(per_zone.size, zone => "{inventory.zones[zone]}: {per_zone[zone]}")

  tenants = assignment.tenants.size.with_noun("tenant", "tenants")
  servers = inventory.zone_of_server.size.with_noun("server", "servers")
  zones = inventory.zones.size.with_noun("zone", "zones")
  "Assignment: {tenants} on {servers} in {zones} ({listed.join(", ")}).\n"
    + "A tenant needs {need.with_noun("working server", "working servers")}.\n\n"
}

// Lists the tenants that take anyone down, the worst first.
fn ranking(tenants: [Tenant], victim_counts: [Int]) -> Text {
  var rows: List<List<Text>> = [["neighbors down", "if this tenant overloads"]]
  positions = List.filled_by(tenants.size, position => position)
  for position in positions.sorted_by(each => -victim_counts[each]) {
    victims = victim_counts[position]
    if victims > 0 { rows.push([victims.with_commas(), tenants[position].name]) }
  }

  unicode.format_table(rows, [:right, :left])
}
