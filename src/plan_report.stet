// Writes a plan for a person to read.
import big { Integer }
import unicode
import ./numbers { Positive }
import ./plans { Candidate, Plan, SizeRange }
import ./risks { Scenario }
import ./subsets { Count }

pub fn report(scenario: Scenario, ranges: [SizeRange], plan: Plan, tenants: Positive?) -> Text {
  var sections: List<Text> = [assumptions(scenario)]
  if ranges.any(range => not scenario.allows(range.first) or not scenario.allows(range.last)) {
    sections.push("Some candidates were left out. {size_limits(scenario)}\n")
  }

  for candidate in plan.candidates { sections.push(details(scenario, candidate)) }
  sections.push(comparison(plan))
  if tenants is some(count) { sections.push(neighbors_down(plan, count)) }
  sections.push(recommendation(plan))
  sections.join("\n")
}

pub fn size_limits(scenario: Scenario) -> Text {
  least = scenario.smallest_size()
  reason = if least == scenario.need { "what a tenant needs" } else { "one for each zone" }
  "A size has to be from {least} ({reason}) to {scenario.topology.servers} (every server)."
}

fn assumptions(scenario: Scenario) -> Text {
  topology = scenario.topology
  servers = topology.servers.with_noun("server", "servers")
  zones = topology.zones.size.with_noun("zone", "zones")
  needed = scenario.need.with_noun("working server", "working servers")
  "Fleet: {servers} in {zones} ({per_zone(topology.zones)}).\n"
    + "A tenant has a server in every zone, and needs {needed}.\n"
    + "Overloaded at once: {scenario.noisy.with_noun("tenant", "tenants")}.\n"
}

fn per_zone(counts: [Count]) -> Text { counts.map(count => count.with_commas()).join(" + ") }

fn with_commas(count: Integer) -> Text { count.decimal().with_commas() }

fn details(scenario: Scenario, candidate: Candidate) -> Text {
  blast = candidate.blast
  victims = with_commas(blast.taken_down.hits)
  subsets = with_commas(blast.taken_down.cases)
  var rows: List<List<Text>> = [["overlap", "subsets", "neighbor"]]
  for overlap, count in blast.by_overlap {
    state = if overlap >= scenario.fatal_overlap(candidate.size) { "down" } else { "up" }
    rows.push(["{overlap}", with_commas(count), state])
  }

  rows.push(["total", subsets])
  "Size {candidate.size}\n"
    + "A bystander's outage chance is exactly {candidate.outage.fraction()}.\n"
    + "The worst single tenant ({per_zone(blast.layout)}) takes down {victims} of {subsets} subsets:\n"
    + unicode.format_table(rows, [:right, :right, :left])
}

fn comparison(plan: Plan) -> Text {
  var rows: List<List<Text>> = [["size", "subsets", "outage chance", "odds"]]
  for candidate in plan.candidates {
    rows.push([
      "{candidate.size}",
      with_commas(candidate.blast.taken_down.cases),
      candidate.outage.percent(),
      candidate.outage.odds(),
    ])
  }

  unicode.format_table(rows, [:right, :right, :right, :left])
}

// Each neighbor is as likely to go down as a subset is, so the average is that share of them.
fn neighbors_down(plan: Plan, tenants: Positive) -> Text {
  var rows: List<List<Text>> = [["size", "neighbors down"]]
  for candidate in plan.candidates {
    rows.push(["{candidate.size}", candidate.blast.taken_down.expected_in(tenants - 1)])
  }

  among = tenants.with_noun("tenant", "tenants")
  "Among {among}, a given one with the worst spread takes down on average:\n"
    + unicode.format_table(rows, [:right, :right])
    + "That's not the most that any of them takes down, which can be far higher.\n"
}

fn recommendation(plan: Plan) -> Text {
  best = plan.recommended
  var text =
    "Recommended size: {best.size}, with a bystander's outage chance of {best.outage.percent()}.\n"
  if best.outage.is_certain() { text.add("No candidate protects a bystander at all.\n") }
  text
}
