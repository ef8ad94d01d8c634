// A slow, plain model of the audit, from the names in a file to all that's printed. It calls none
// of the program's code.
import server/scenarios { CommandResult }

// A generated tenant's servers. There are few, so that they overlap, and some names begin others.
pub table Server | word: Str | zone: Str {
  east_1         | "east/1"  | "east"
  east_10        | "east/10" | "east"
  east_2         | "east/2"  | "east"
  west_1         | "west/1"  | "west"
  west_a         | "west/a"  | "west"
  west_capital   | "west/A"  | "west"
  other_east     | "east2/1" | "east2"
}

// `comment` has the words that follow the servers.
pub data Line { number: Int, name: Text, servers: List<Server>, comment: List<Text> }

fn counted(count: Int, noun: Str) -> Text {
  if count == 1 { "1 {noun}" } else { "{count} {noun}s" }
}

fn left_by(noisy: Line, victim: Line) -> Int {
  victim.servers.count(server => not noisy.servers.has(server))
}

fn takes_down(noisy: Line, victim: Line, need: Int) -> Bool {
  noisy.name != victim.name and left_by(noisy, victim) < need <= victim.servers.size
}

fn ranking(lines: [Line], need: Int) -> Text {
  var text = "neighbors down  if this tenant overloads\n"
  for victims in reverse 1..lines.size {
    for noisy in lines {
      if lines.count(victim => takes_down(noisy, victim, need)) == victims {
        text += "{victims}".pad_start(14) + "  {noisy.name}\n"
      }
    }
  }

  text
}

fn refusal(message: Str) -> CommandResult {
  CommandResult { exit_code: 2, stderr: "overlap: {message}\n" }
}

pub fn expected_audit(lines: [Line], need: Int, fleet: List<Server>?) -> CommandResult {
  used = Set.of(lines.flat_map(line => line.servers)).keys()
  if fleet?.size == 0 { return refusal("the fleet's file: it has no servers in it") }

  servers = fleet else used
  zones = Set.of(servers.map(server => "{server.zone}")).keys()
  for line in lines {
    if line.servers.first_where(server => not servers.has(server)) is some(unknown) {
      return refusal("line {line.number}: the server {unknown.word} isn't in the fleet")
    }

    if line.servers.is_empty()
        and line.comment is [word, next, ..]
        and word != "#"
        and next.has('/') {
      return refusal(
        "line {line.number}: {word} looks like part of the tenant's name, which has to be one word. "
          + "A space after the # makes it a comment"
      )
    }
  }

  if used.is_empty() { return refusal("the assignment has no servers in it") }

  var findings = "", pairs = 0, off_rule = 0, too_small = 0
  for line in lines {
    held = line.servers.size
    missed = zones.filter(zone => line.servers.all(server => server.zone != zone))
    if missed.size > 0 {
      off_rule += 1
      findings += "zone rule: {line.name} has no server in {missed.join(", ")}\n"
    }

    if held < need {
      too_small += 1
      findings += "too few servers: {line.name} has {held}, so it's down already\n"
    }

    for noisy in lines.filter(other => takes_down(other, line, need)) {
      pairs += 1
      findings += "dangerous pair: {noisy.name} takes down {line.name}, "
        + "leaving it {left_by(noisy, line)} of {held} servers\n"
    }
  }

  per_zone = zones.map(zone => "{zone}: {servers.count(server => server.zone == zone)}")
  var stdout = "Assignment: {counted(lines.size, "tenant")} on {counted(servers.size, "server")} "
    + "in {counted(zones.size, "zone")} ({per_zone.join(", ")}).\n"
    + "A tenant needs {counted(need, "working server")}.\n\n"
  if findings != "" { stdout += findings + "\n" }
  if pairs > 0 { stdout += ranking(lines, need) + "\n" }
  stdout += "Dangerous pairs: {pairs}\nTenants that miss a zone: {off_rule}\n"
    + "Tenants with too few servers: {too_small}\n"
  CommandResult { exit_code: if findings == "" { 0 } else { 1 }, stdout }
}
