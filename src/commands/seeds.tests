// What decides the servers that `assign` draws, and that each safe subset has the same chance.
import random
import server/scenarios
import ../main { assign_with, servers_on, three_zones, with_tool }

test "the seed decides the draws, and is any whole number from 0" with scenarios {
  with_tool(() => {
    fleet = List.filled_by(30, server => "z{server % 3}/{server}").join(" ")
    runs = [
      "",
      "--seed 0",
      "--seed 1",
      "--seed 1",
      "--seed {u64.max_value()}",
      "--seed {"9".repeat(30)}",
    ].map(seed => assign_with(fleet, "a\nb\nc\n", "--size 6 --need 2 {seed}"))
    expect runs.all(run => run.exit_code == 0) and runs[0] == runs[1] and runs[2] == runs[3]
    expect Set.of(runs.map(run => run.stdout)).size == 4

    for seed in ["-1", "1.5", "x", "1 --seed 1"] {
      run = assign_with(fleet, "a\n", "--size 6 --need 2 --seed {seed}")
      expect (run.exit_code, run.stdout) == (2, "")
    }
  })
}

test "comments, spacing, an idle --mend and the order of --drain don't change the draws"
    with scenarios {
  with_tool(() => {
    fleet = three_zones(33)
    options = "--size 6 --need 2 --drain"
    plain = assign_with(fleet.join(" "), "a\n", "{options} east/1,west/1")
    expect plain.exit_code == 0
    expect assign_with(
      fleet.join(",\n"),
      "# all\r\n a\r\n",
      "{options} west/1,east/1 --mend",
    ).stdout == "# all\n{plain.stdout}"
  })
}

test "over many seeds, a tenant that moves gets each of its subsets equally often" with scenarios {
  with_tool(() => {
    // It keeps e/1 and either of the others, and adds one of the three in the west.
    var counts = Map<Text, Int>()
    for seed in 0..300 {
      options = "--size 3 --need 1 --mend --seed {seed}"
      input = "a e/2 e/3 w/1 w/2 w/3\nb e/1 e/2 e/3\n"
      counts.increment(assign_with("e/1 e/2 e/3 w/1 w/2 w/3", input, options).stdout)
    }

    expect counts.size == 6 and counts.all((_, count) => 30 <= count <= 70)
  })
}

test "over many seeds, a drained server is replaced by each other one equally often"
    with scenarios {
  with_tool(() => {
    var counts = Map<Text, Int>()
    for seed in 0..200 {
      options = "--size 3 --need 1 --mend --drain e/2,w/3 --seed {seed}"
      counts.increment(
        assign_with("e/1 e/2 e/3 e/4 e/5 w/1 w/2 w/3", "a e/1 e/2 w/1\n", options).stdout
      )
    }

    expect counts.keys().sorted()
      == ["a e/1 e/3 w/1\n", "a e/1 e/4 w/1\n", "a e/1 e/5 w/1\n", "a e/1 w/1 w/2\n"]
    expect counts.all((_, count) => 30 <= count <= 70)
  })
}

test "tenants that are added one per run don't pile onto the same servers" with scenarios {
  with_tool(() => {
    fleet = three_zones(33)
    var file = ""
    for tenant in 1..=22 {
      file = assign_with(fleet.join(" "), "{file}t{tenant}\n", "--size 6 --need 2").stdout
    }

    // A thousand runs that each added all 22 never put more than eight on a server.
    held = file.lines().flat_map(servers_on)
    expect held.size == 22 * 6
    for server in fleet { expect held.count(each => each == server) <= 8 }
  })
}

// What's done to a file of tenants before each run.
type Step = add_last | add_first | add_anywhere | add_five | replace_one | drain_one

// Starts with this many tenants, takes the step in each of 60 runs, and counts how often a server
// that's handed out had been handed out before.
fn repeats_after(step: Step, tenants: Size, seed_for: fn(Int) -> Int) -> Int {
  var rng = random.new(0), fleet = three_zones(100)
  var lines = List.filled_by(
    tenants,
    at => "old{at} east/{1 + at % 100} west/{1 + at / 3} north/{1 + at * 7 % 100}",
  )
  var handed_out = Map<Text, Int>(), repeats = 0
  for run in 0..60 {
    var options = "--size 3 --need 1 --seed {seed_for(run)}"
    listed = fleet.join(" ")
    match step {
      :add_last => lines.push("t{run}")
      :add_first => lines.insert(0, "t{run}")
      :add_anywhere => lines.insert(rng.below(lines.size), "t{run}")
      :add_five => lines += List.filled_by(5, at => "t{run}-{at}")
      :replace_one => lines[tenants / 2] = "t{run}"
      :drain_one => options += " --mend --drain {fleet.remove(rng.below(fleet.size))}"
    }

    after = assign_with(listed, lines.join("\n"), options).stdout.lines().map(line => "{line}")
    expect after.size == lines.size
    for at, line in after {
      for server in servers_on(line).filter(server => not servers_on(lines[at]).has(server)) {
        repeats += handed_out.get(server) else 0
        handed_out.increment(server)
      }
    }

    lines = after
  }

  repeats
}

test "runs that share a seed spread tenants as well as runs with a fresh seed each" with scenarios {
  set_time_limit(120s)
  (step, tenants) = (each(Step.all), each(1, 300))
  with_tool(() => {
    // Each count varies by about its square root, and this allows their difference four times that.
    fresh = repeats_after(step, tenants, run => run)
    expect repeats_after(step, tenants, _ => 0) <= fresh + 4 * (2 * fresh).isqrt()
  })
}

// Whatever number is put for the N, the last tenant is placed, and six subsets are allowed for it.
table Variation  | input: Str          | drained: Str {
  its_name       | "a e/1 w/1\ntN"     | "e/2"
  another_name   | "aN e/1 w/1\nt"     | "e/2"
  one_that_moves | "a e/1 w/1\ntN e/2" | "e/2"
  its_old_server | "a e/1 w/1\nt e/sN" | "e/sN"
  a_spare_server | "a e/1 w/1\nt"      | "e/sN"
}

test "over runs that share a seed, each allowed subset comes up equally often" with scenarios {
  set_time_limit(120s)
  variation = each(Variation.all)
  with_tool(() => {
    var counts = Map<List<Text>, Int>()
    for run in 0..300 {
      drained = variation.drained.replace("N", "{run}")
      output = assign_with(
        "e/1 {drained} w/1 w/2 w/3 w/4 w/5 w/6 w/7",
        variation.input.replace("N", "{run}"),
        "--size 2 --need 1 --mend --drain {drained}",
      ).stdout
      counts.increment(servers_on(output.lines()[1]))
    }

    expect counts.size == 6 and counts.all((_, count) => 25 <= count <= 75)
  })
}
