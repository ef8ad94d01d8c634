// Runs `plan`, on fixed examples and against a plain model.
import server/scenarios { CommandResult, run_command }
import ../chances { chance }
import ../main { refusal, with_tool }
import ../plan_model { expected_for, without_padding }

test "a plan compares the sizes that fit" with scenarios {
  with_tool(() => {
    report = run_command("plan --zones 4,4,4 --sizes 2-5 --need 1 --noisy 2").stdout
    expect report.starts_with("""
      Fleet: 12 servers in 3 zones (4 + 4 + 4).
      A tenant has a server in every zone, and needs 1 working server.
      Overloaded at once: 2 tenants.

      Some candidates were left out. A size has to be from 3 (one for each zone) to 12 (every server).
      """)
    expect report.ends_with("""
      size  subsets  outage chance  odds
         3       64         8.374%  1 in 11.94
         4      288          7.17%  1 in 13.95
         5      624         8.545%  1 in 11.7

      Recommended size: 4, with a bystander's outage chance of 7.17%.

      """)
  })
}

test "a plan gives each size's exact chance and overlaps" with scenarios {
  with_tool(() => {
    // Of the 10 triples, the 4 without the lone server miss its zone.
    expected = """
      Fleet: 5 servers in 2 zones (1 + 4).
      A tenant has a server in every zone, and needs 2 working servers.
      Overloaded at once: 1 tenant.

      Size 3
      A bystander's outage chance is exactly 5/6.
      The worst single tenant (1 + 2) takes down 5 of 6 subsets:
      overlap  subsets  neighbor
            0        0  up
            1        1  up
            2        4  down
            3        1  down
        total        6

      size  subsets  outage chance  odds
         3        6         83.33%  1 in 1.2

      Recommended size: 3, with a bystander's outage chance of 83.33%.

      """
    expect run_command("plan --zones 1,4 --sizes 3 --need 2 --noisy 1")
      == CommandResult { stdout: expected }
  })
}

test "a plan counts neighbors if it knows how many tenants there are" with scenarios {
  with_tool(() => {
    // One in 8 and one in 28 of the 56 neighbors have the same subset.
    expect run_command("plan --zones 8 --sizes 1-2 --need 1 --noisy 1 --tenants 57").stdout
      .contains("""
        Among 57 tenants, a given one with the worst spread takes down on average:
        size  neighbors down
           1               7
           2               2

        """)
    expect run_command("plan --zones 8 --sizes 2 --need 1 --noisy 2 --tenants 2")
      == refusal("--tenants has to be above --noisy, or nobody is a bystander")
  })
}

test "a plan doesn't give one tenant's average as the most that any takes down" with scenarios {
  with_tool(() => {
    expect run_command("plan --zones 33,33,33 --sizes 6 --need 2 --noisy 1 --tenants 5000").stdout
      .ends_with("""
        Among 5,000 tenants, a given one with the worst spread takes down on average:
        size  neighbors down
           6        0.003283
        That's not the most that any of them takes down, which can be far higher.

        Recommended size: 6, with a bystander's outage chance of 5.861e-5%.

        """)
    expect run_command("plan --zones 2 --sizes 1-2 --need 1 --noisy 1 --tenants 3").stdout
      .ends_with("""
        Among 3 tenants, a given one with the worst spread takes down on average:
        size  neighbors down
           1               1
           2               2
        That's not the most that any of them takes down, which can be far higher.

        Recommended size: 1, with a bystander's outage chance of 50%.

        """)
  })
}

test "a plan says when no size helps" with scenarios {
  with_tool(() => {
    report = run_command("plan --zones 1,4 --sizes 2-3 --need 2 --noisy 1").stdout
    expect report.ends_with("Recommended size: 3, with a bystander's outage chance of 83.33%.\n")
    hopeless = run_command("plan --zones 1,4 --sizes 2 --need 2 --noisy 1").stdout
    expect hopeless.ends_with("chance of 100%.\nNo candidate protects a bystander at all.\n")
  })
}

test "a plan warns if every bystander goes down" with scenarios {
  with_tool(() => {
    expected = """
      Fleet: 4 servers in 2 zones (1 + 3).
      A tenant has a server in every zone, and needs 2 working servers.
      Overloaded at once: 3 tenants.

      Size 2
      A bystander's outage chance is exactly 1/1.
      The worst single tenant (1 + 1) takes down 3 of 3 subsets:
      overlap  subsets  neighbor
            0        0  up
            1        2  down
            2        1  down
        total        3

      size  subsets  outage chance  odds
         2        3           100%  always

      Recommended size: 2, with a bystander's outage chance of 100%.
      No candidate protects a bystander at all.

      """
    expect run_command("plan --zones 1,3 --sizes 2 --need 2 --noisy 3")
      == CommandResult { stdout: expected }
  })
}

test "a plan lists its sizes in rising order, and a tie goes to the smaller" with scenarios {
  with_tool(() => {
    expected = """
      Fleet: 8 servers in 1 zone (8).
      A tenant has a server in every zone, and needs 1 working server.
      Overloaded at once: 1 tenant.

      Some candidates were left out. A size has to be from 1 (what a tenant needs) to 8 (every server).

      Size 3
      A bystander's outage chance is exactly 1/56.
      The worst single tenant (3) takes down 1 of 56 subsets:
      overlap  subsets  neighbor
            0       10  up
            1       30  up
            2       15  up
            3        1  down
        total       56

      Size 5
      A bystander's outage chance is exactly 1/56.
      The worst single tenant (5) takes down 1 of 56 subsets:
      overlap  subsets  neighbor
            0        0  up
            1        0  up
            2       10  up
            3       30  up
            4       15  up
            5        1  down
        total       56

      size  subsets  outage chance  odds
         3       56         1.786%  1 in 56
         5       56         1.786%  1 in 56

      Recommended size: 3, with a bystander's outage chance of 1.786%.

      """
    expect run_command("plan --zones 8 --sizes 9,5,3 --need 1 --noisy 1")
      == CommandResult { stdout: expected }
  })
}

test "a plan refuses input that makes no sense" with scenarios {
  with_tool(() => {
    expect run_command("plan --zones 4,0 --sizes 3 --need 1 --noisy 1")
      == refusal("--zones has to give each zone's number of servers, such as 4,4,4")
    expect run_command("plan --zones 4,4 --sizes 6-3 --need 1 --noisy 1")
      == refusal("--sizes has to give sizes or rising ranges, such as 3-6,9")
    expect run_command("plan --zones 4,4 --sizes 3 --need 9 --noisy 1")
      == refusal("--need is above the fleet's number of servers, 8")
    expect run_command("plan --zones 4,4 --sizes 2,9 --need 3 --noisy 1") == refusal(
      "no candidate fits. A size has to be from 3 (what a tenant needs) to 8 (every server)."
    )
    expect run_command("plan --zones 4,4 --sizes 3 --need 0 --noisy 1").exit_code == 2
    expect run_command("plan --zones 4,4 --sizes 3 --need 1 --noisy 0").exit_code == 2
    expect run_command("plan --zones 4,4 --sizes 3 --need 1 --noisy -1")
      == refusal("--noisy: has to be from 1 to 2^56 (see --help)")
    expect run_command("plan --zones 4 --sizes 3 --need 1 --noisy {Int.max_value()}").exit_code == 2
    expect run_command("plan --zones 4,4 --sizes 3 --sizes 4 --need 1 --noisy 1").exit_code == 2
  })
}

type Few = Int where 1 <= it <= 3
type Zones = List<Few> where 1 <= it.size <= 3
type Wanted = Int where 1 <= it <= 7
type Sizes = List<(Wanted, Few)> where 1 <= it.size <= 3
type OneOrTwo = Int where 1 <= it <= 2

test "a plan prints a plain model's numbers" (
  zones: Zones,
  sizes: Sizes,
  need: Few,
  noisy: OneOrTwo,
) with scenarios {
  with_tool(() => {
    servers = zones.map(count => Int(count))
    asked = sizes.flat_map(((first, count)) => List.filled_by(count, step => first + step))
    ranges = sizes.map(((first, count)) => if count == 1 {
      "{first}"
    } else {
      "{first}-{first + count - 1}"
    })

    run = run_command(
      "plan --zones {servers.map(count => "{count}").join(",")} --sizes {ranges.join(",")} "
        + "--need {need} --noisy {noisy} --tenants 50"
    )

    fitting = asked.filter(size => max(zones.size, need) <= size <= servers.sum())
    candidates =
      Set.of(fitting).keys().sorted().map(size => expected_for(servers, size, need, noisy))
    var best = candidates.first() else {
      expect (run.exit_code, run.stdout) == (2, "")
      return
    }

    report = without_padding(run.stdout)
    expect (run.exit_code, run.stderr) == (0, "")
    expect report.contains("Some candidates were left out.") == (fitting != asked)
    expect report.count("\nSize ") == candidates.size

    var comparison = "size subsets outage chance odds\n", averages = "size neighbors down\n"
    for candidate in candidates {
      common = candidate.hits.gcd(candidate.cases)
      heading = "Size {candidate.size}\nA bystander's outage chance is exactly {candidate.hits / common}/{candidate.cases / common}.\n"
      expect candidate.tables.any(overlaps => report.contains(heading + overlaps))

      // The rounding has its own tests, and here it only has to be given the right numbers.
      outage = chance(candidate.hits, candidate.cases)
      comparison += "{candidate.size} {candidate.subsets} {outage.percent()} {outage.odds()}\n"
      averages += "{candidate.size} {chance(candidate.worst, candidate.subsets).expected_in(49)}\n"
      if candidate.hits * best.cases < best.hits * candidate.cases { best = candidate }
    }

    percent = chance(best.hits, best.cases).percent()
    expect report.contains(comparison + "\n")

    // The model picks its tenant before the 49 neighbors draw, and the words have to say so.
    expect report.contains(
      "\nAmong 50 tenants, a given one with the worst spread takes down on average:\n{averages}"
        + "That's not the most that any of them takes down, which can be far higher.\n\n"
    )
    expect report.contains(
      "\nRecommended size: {best.size}, with a bystander's outage chance of {percent}.\n"
    )
    expect report.contains("No candidate protects") == (best.hits == best.cases)
  })
}
