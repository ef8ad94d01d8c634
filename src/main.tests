// These tests run the real main on a simulated machine.
import server/scenarios { CommandResult, run_command }

fn with_tool(scene: fn()) { scenarios.run(main, autostart: false, scene) }

fn refusal(message: Str) -> CommandResult {
  CommandResult { exit_code: 2, stderr: "overlap: {message}\n" }
}

test "a plan compares the sizes that fit" with scenarios {
  with_tool(() => {
    report = run_command("plan --zones 4,4,4 --sizes 2-5 --need 1 --noisy 2").stdout
    expect report.starts_with("""
      Fleet: 12 servers in 3 zones (4 + 4 + 4).
      A tenant has a server in every zone, and needs 1 working server.
      Overloaded at once: 2 tenants.

      Some candidates were left out. A size has to be from 3 (one for each zone) to 12 (every server).
      """)
    expect report.ends_with("""
      size  subsets  outage chance  odds
         3       64         8.374%  1 in 11.94
         4      288          7.17%  1 in 13.95
         5      624         8.545%  1 in 11.7

      Recommended size: 4, with a bystander's outage chance of 7.17%.

      """)
  })
}

test "a plan gives each size's exact chance and overlaps" with scenarios {
  with_tool(() => {
    // Of the 10 triples, the 4 without the lone server miss its zone.
    expected = """
      Fleet: 5 servers in 2 zones (1 + 4).
      A tenant has a server in every zone, and needs 2 working servers.
      Overloaded at once: 1 tenant.

      Size 3
      A bystander's outage chance is exactly 5/6.
      The worst single tenant (1 + 2) takes down 5 of 6 subsets:
      overlap  subsets  neighbor
            0        0  up
            1        1  up
            2        4  down
            3        1  down
        total        6

      size  subsets  outage chance  odds
         3        6         83.33%  1 in 1.2

      Recommended size: 3, with a bystander's outage chance of 83.33%.

      """
    expect run_command("plan --zones 1,4 --sizes 3 --need 2 --noisy 1")
      == CommandResult { stdout: expected }
  })
}

test "a plan counts neighbors if it knows how many tenants there are" with scenarios {
  with_tool(() => {
    // One in 8 and one in 28 of the 56 neighbors have the same subset.
    expect run_command("plan --zones 8 --sizes 1-2 --need 1 --noisy 1 --tenants 57").stdout
      .contains("""
        Among 57 tenants, the worst single one takes down on average:
        size  neighbors down
           1               7
           2               2

        """)
    expect run_command("plan --zones 8 --sizes 2 --need 1 --noisy 2 --tenants 2")
      == refusal("--tenants has to be above --noisy, or nobody is a bystander")
  })
}

test "a plan says when no size helps" with scenarios {
  with_tool(() => {
    report = run_command("plan --zones 1,4 --sizes 2-3 --need 2 --noisy 1").stdout
    expect report.ends_with("Recommended size: 3, with a bystander's outage chance of 83.33%.\n")
    hopeless = run_command("plan --zones 1,4 --sizes 2 --need 2 --noisy 1").stdout
    expect hopeless.ends_with("chance of 100%.\nNo candidate protects a bystander at all.\n")
  })
}

test "a plan refuses input that makes no sense" with scenarios {
  with_tool(() => {
    expect run_command("plan --zones 4,0 --sizes 3 --need 1 --noisy 1")
      == refusal("--zones has to give each zone's number of servers, such as 4,4,4")
    expect run_command("plan --zones 4,4 --sizes 6-3 --need 1 --noisy 1")
      == refusal("--sizes has to give sizes or rising ranges, such as 3-6,9")
    expect run_command("plan --zones 4,4 --sizes 3 --need 9 --noisy 1")
      == refusal("--need is above the fleet's number of servers, 8")
    expect run_command("plan --zones 4,4 --sizes 2,9 --need 3 --noisy 1") == refusal(
      "no candidate fits. A size has to be from 3 (what a tenant needs) to 8 (every server)."
    )
    expect run_command("plan --zones 4,4 --sizes 3 --need 0 --noisy 1").exit_code == 2
    expect run_command("plan --zones 4,4 --sizes 3 --need 1 --noisy 0").exit_code == 2
    expect run_command("plan --zones 4 --sizes 3 --need 1 --noisy {Int.max_value()}").exit_code == 2
    expect run_command("plan --zones 4,4 --sizes 3 --sizes 4 --need 1 --noisy 1").exit_code == 2
  })
}
