import ./brute_force { first_servers, size_of, small, small_topologies, spanning_subsets }

fn scenario_of(zones: [Int], need: Positive, noisy: Noisy) -> Scenario {
  topology = Topology.of(zones.map(servers => Positive(servers))) else panic("it's a topology")
  Scenario { topology, need, noisy }
}

fn outage(zones: [Int], size: Count, need: Positive, noisy: Noisy) -> Text {
  outage_chance(scenario_of(zones, need, noisy), size).fraction()
}

// With one zone and one noisy tenant, the two subsets have to be the same.
expect outage([8], 2, 1, 1) == "1/28"
expect outage([2048], 4, 1, 1) == "1/730862190080"

// With one server in each zone, the zones are independent. Two tenants swamp a server with chance
// 1 - (3/4)^2 = 7/16. Counting it twice would give 8/16.
expect outage([4], 1, 1, 2) == "7/16"
expect outage([4, 4, 4], 3, 1, 2) == "343/4096"
expect outage([4, 4, 4], 3, 3, 2) == "3367/4096"

// If everyone has every server, any overload takes everyone down.
expect outage([2, 3], 5, 1, 1) == "1/1"

// For each set of servers, counts the ways that one more tenant can leave just that set swamped.
fn with_another_tenant(swamped: Map<u64, Int>, subsets: [u64]) -> Map<u64, Int> {
  var next = Map<u64, Int>()
  for lost, ways in swamped {
    for subset in subsets { next.get_or_insert(lost | subset, 0) += ways }
  }

  next
}

test "the outage chance matches trying every draw of subsets" {
  for zones in small_topologies() {
    for size in zones.size..=zones.sum() {
      subsets = spanning_subsets(zones, size)
      var swamped = Map.of_pairs([(u64(0), 1)])
      for noisy in 1..=4 {
        swamped = with_another_tenant(swamped, subsets)
        var by_working = List.filled(size + 1, 0)
        for lost, ways in swamped {
          for bystander in subsets { by_working[size_of(bystander & ~lost)] += ways }
        }

        for need in 1..=size {
          chance = outage_chance(scenario_of(zones, need, noisy), size)
          expect (small(chance.hits), small(chance.cases))
            == (by_working[..need].sum(), by_working.sum())
        }
      }
    }
  }
}

// A second model, for fleets too large to list. It follows how many of the bystander's servers work
// in each zone, as one noisy tenant after another draws. It has no signed sum and no symmetry.
fn ways_to_choose(n: Int, k: Int) -> i128 {
  var ways: i128 = 1
  for chosen in 0..k { ways = ways * (n - chosen) / (chosen + 1) }
  ways
}

// Counts the spanning subsets of `size`, by how many `working` servers they leave in each zone.
fn draws_by_left(zones: [Int], working: [Int], size: Int) -> Map<List<Int>, i128> {
  var draws = Map<List<Int>, i128>()
  zone = zones.first() else {
    if size == 0 { draws[[]] = 1 }
    return draws
  }

  for taken in 1..=min(zone, size) {
    for rest, ways in draws_by_left(zones[1..], working[1..], size - taken) {
      for hit in 0..=min(taken, working[0]) {
        here = ways_to_choose(working[0], hit) * ways_to_choose(zone - working[0], taken - hit)
        left: List<Int> = [working[0] - hit]
        draws.get_or_insert(left + rest, 0) += ways * here
      }
    }
  }

  draws
}

test "on large fleets, the outage chance matches following the working servers" {
  topologies: List<List<Int>> = [[40], [12, 20, 12], [9, 2, 30], [5, 8, 5, 5]]
  zones = topologies[each(0..4)]
  size = 6

  // What a subset leaves of the whole fleet tells how many servers it has in each zone.
  var bystanders = Map<List<Int>, i128>()
  for left, ways in draws_by_left(zones, zones, size) {
    bystanders[List.filled_by(zones.size, at => zones[at] - left[at])] = ways
  }

  for noisy in 1..=4 {
    var next = Map<List<Int>, i128>()
    for working, earlier in bystanders {
      for left, ways in draws_by_left(zones, working, size) {
        next.get_or_insert(left, 0) += earlier * ways
      }
    }

    bystanders = next
    for need in 1..=size {
      var hits: i128 = 0, cases: i128 = 0
      for working, ways in bystanders {
        cases += ways
        if working.sum() < need { hits += ways }
      }

      chance = outage_chance(scenario_of(zones, need, noisy), size)
      expect (chance.hits, chance.cases) == (Integer.from_i128(hits), Integer.from_i128(cases))
    }
  }
}

test "no tenant takes down more subsets than the worst one" {
  for zones in small_topologies() {
    for size in zones.size..=zones.sum() {
      subsets = spanning_subsets(zones, size)
      for need in 1..=size {
        blast = worst_blast(scenario_of(zones, need, 1), size)
        worst = first_servers(zones, blast.layout.map(count => Int(count)))
        victims = subsets.map(tenant => subsets.count(other => size_of(other & ~tenant) < need))
        position = subsets.find(worst) else panic("the worst tenant breaks the zone rule")
        expect victims[position] == victims.max()
        expect small(blast.taken_down.hits) == victims[position]
        expect small(blast.taken_down.cases) == subsets.size
        expect blast.by_overlap.map(small) == List.filled_by(
          size + 1,
          overlap => subsets.count(other => size_of(other & worst) == overlap),
        )
      }
    }
  }
}

// This fleet is too large to list, but with one noisy tenant there's a second way to the answer.
test "on a large fleet, the overlaps agree with the outage chance" {
  need = each(1..13)
  var binomials = Binomials.new(), outages = Integer.from_int(0)
  scenario = scenario_of([700, 3, 700, 90], need, 1)
  topology = scenario.topology
  var layout = topology.empty_layout()
  while topology.advance(edit layout, 12) {
    if layout.sum() < 12 { continue }
    counts = count_by_overlap(splits(topology, layout), 12, 0, edit binomials)
    expect total(counts) == count_spanning(topology.zones, 0, 12, edit binomials)
    outages =
      outages.add(topology.count_sets(layout, edit binomials).mul(total(counts[13 - need..])))
  }

  expect outage_chance(scenario, 12).hits == outages
}
