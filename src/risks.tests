import ./brute_force { first_servers, size_of, small, small_fleets, spanning_subsets }

fn scenario_of(zones: [Int], need: Positive, noisy: Noisy) -> Scenario {
  fleet = Fleet.of(zones.map(servers => Positive(servers))) else panic("it's a fleet")
  Scenario { fleet, need, noisy }
}

fn outage(zones: [Int], size: Count, need: Positive, noisy: Noisy) -> Text {
  outage_chance(scenario_of(zones, need, noisy), size).fraction()
}

// With one zone and one noisy tenant, the two subsets have to be the same.
expect outage([8], 2, 1, 1) == "1/28"
expect outage([2048], 4, 1, 1) == "1/730862190080"

// With one server in each zone, the zones are independent. Two tenants swamp a server with chance
// 1 - (3/4)^2 = 7/16. Counting it twice would give 8/16.
expect outage([4], 1, 1, 2) == "7/16"
expect outage([4, 4, 4], 3, 1, 2) == "343/4096"
expect outage([4, 4, 4], 3, 3, 2) == "3367/4096"

// If everyone has every server, any overload takes everyone down.
expect outage([2, 3], 5, 1, 1) == "1/1"

// For each set of servers, counts the ways that one more tenant can leave just that set swamped.
fn with_another_tenant(swamped: Map<u64, Int>, subsets: [u64]) -> Map<u64, Int> {
  var next = Map<u64, Int>()
  for lost, ways in swamped {
    for subset in subsets { next.get_or_insert(lost | subset, 0) += ways }
  }

  next
}

test "the outage chance matches trying every draw of subsets" {
  for zones in small_fleets() {
    for size in zones.size..=zones.sum() {
      subsets = spanning_subsets(zones, size)
      var swamped = Map.of_pairs([(u64(0), 1)])
      for noisy in 1..=4 {
        swamped = with_another_tenant(swamped, subsets)
        var by_working = List.filled(size + 1, 0)
        for lost, ways in swamped {
          for bystander in subsets { by_working[size_of(bystander & ~lost)] += ways }
        }

        for need in 1..=size {
          chance = outage_chance(scenario_of(zones, need, noisy), size)
          expect (small(chance.hits), small(chance.cases))
            == (by_working[..need].sum(), by_working.sum())
        }
      }
    }
  }
}

test "no tenant takes down more subsets than the worst one" {
  for zones in small_fleets() {
    for size in zones.size..=zones.sum() {
      subsets = spanning_subsets(zones, size)
      for need in 1..=size {
        blast = worst_blast(scenario_of(zones, need, 1), size)
        worst = first_servers(zones, blast.layout.map(count => Int(count)))
        victims = subsets.map(tenant => subsets.count(other => size_of(other & ~tenant) < need))
        position = subsets.find(worst) else panic("the worst tenant breaks the zone rule")
        expect victims[position] == victims.max()
        expect small(blast.taken_down.hits) == victims[position]
        expect small(blast.taken_down.cases) == subsets.size
        expect blast.by_overlap.map(small) == List.filled_by(
          size + 1,
          overlap => subsets.count(other => size_of(other & worst) == overlap),
        )
      }
    }
  }
}

// This fleet is too large to list, but with one noisy tenant there's a second way to the answer.
test "on a large fleet, the overlaps agree with the outage chance" {
  need = each(1..13)
  var binomials = Binomials.new(), outages = Integer.from_int(0)
  scenario = scenario_of([700, 3, 700, 90], need, 1)
  fleet = scenario.fleet
  var layout = fleet.empty_layout()
  while fleet.advance(edit layout, 12) {
    if layout.sum() < 12 { continue }
    counts = count_by_overlap(splits(fleet, layout), 12, 0, edit binomials)
    expect total(counts) == count_spanning(fleet.zones, 0, 12, edit binomials)
    outages = outages.add(fleet.count_sets(layout, edit binomials).mul(total(counts[13 - need..])))
  }

  expect outage_chance(scenario, 12).hits == outages
}
