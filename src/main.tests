// These tests run the real main on a simulated machine.
import random { Rng }
import server/scenarios { CommandResult, read_file, run_command, write_file }
import ./assign_model { Entry, Job }
import ./audit_model { Server }

pub fn with_tool(scene: fn()) { scenarios.run(main, autostart: false, scene) }

pub fn refusal(message: Str) -> CommandResult {
  CommandResult { exit_code: 2, stderr: "overlap: {message}\n" }
}

pub fn fleet_refusal(message: Str) -> CommandResult { refusal("the fleet's file: {message}") }

pub fn assigned(stdout: Str, counts: Str) -> CommandResult {
  CommandResult { stdout, stderr: "{counts}\n" }
}

pub fn stuck(message: Str) -> CommandResult {
  CommandResult { exit_code: 1, stderr: "overlap: {message}\n" }
}

pub fn audit_with(fleet: [u8], input: Str, need: Int = 1) -> CommandResult {
  write_file("fleet", fleet)
  run_command("audit - --need {need} --fleet fleet", input: input)
}

pub fn assign_with(fleet: Str, input: [u8], options: Str) -> CommandResult {
  write_file("fleet", fleet)
  write_file("tenants", input)
  run_command("assign tenants --fleet fleet {options}")
}

pub const two_by_two = "east/1 east/2 west/1 west/2\n"

const three_and_two = "east/1 east/2 east/3\nwest/1 west/2\n"

pub fn drain(servers: Str, input: Str, options: Str = "--size 2 --mend") -> CommandResult {
  assign_with(three_and_two, input, "--need 1 --drain {servers} {options}")
}

test "assigning changes only a new tenant's line, and no file" with scenarios {
  with_tool(() => {
    before = "# Customers\nacme,  east/1,west/1   # since May\n\n"
    after = "birch\teast/1 west/2\ncedar east/2 west/1\n"
    input = "{before}  delta\t#  signed today\n{after}"
    expect assign_with("west/2 west/1\neast/1 east/2\n", input, "--size 2 --need 1") == assigned(
      "{before}delta west/2 east/2 #  signed today\n{after}",
      "Kept 3, moved 0, added 1.",
    )
    expect read_file("tenants") == input
  })
}

test "an assignment with no servers can be assigned, and its lines end with LF" with scenarios {
  with_tool(() => {
    write_file("fleet", two_by_two)
    expect run_command(
      "assign - --fleet fleet --size 4 --need 2 --seed 7",
      input: "# first\r\nacme",
    ) == assigned("# first\nacme east/1 east/2 west/1 west/2\n", "Kept 0, moved 0, added 1.")
  })
}

test "a new tenant is safe beside smaller and larger ones" with scenarios {
  with_tool(() => {
    kept = "acme east/1 west/1\nbirch east/2 west/1\ncedar east/1 east/2 east/3 west/2\n"
    fleet = "east/1 east/2 east/3\nwest/1 west/2\n"
    expect assign_with(fleet, kept + "delta\n", "--size 3 --need 1 --seed 42")
      == assigned(kept + "delta east/3 west/1 west/2\n", "Kept 3, moved 0, added 1.")
  })
}

test "assigning names the first tenant that there's no room for" with scenarios {
  with_tool(() => {
    input = "acme east/1 west/1\nbirch east/1 west/2\ncedar east/2 west/1\ndelta\nelm\nfir\n"
    expect assign_with(two_by_two, input, "--size 2 --need 1") == stuck("there's no room for elm")
  })
}

test "a tenant only moves with --mend, and then keeps what it can" with scenarios {
  with_tool(() => {
    fleet = "east/1 east/2 east/3\nwest/1 west/2 west/3\n"
    (acme, cedar) = ("acme east/1 east/3 west/1\n", "cedar east/1 west/2 west/3\n")
    input = "{acme}birch east/1 west/1 west/2\n{cedar}"
    expect assign_with(fleet, input, "--size 3 --need 2")
      == stuck("birch has to move, and only --mend allows that. An audit shows why")
    expect assign_with(fleet, input, "--size 3 --need 2 --mend")
      == assigned("{acme}birch east/2 west/1 west/2\n{cedar}", "Kept 2, moved 1, added 0.")
  })
}

test "a tenant that moves chooses before a new one" with scenarios {
  with_tool(() => {
    kept = "acme east/1 west/1\ncedar east/1 west/2\n"
    input = "delta\nbirch west/1 # one zone\n{kept}"
    expect assign_with(two_by_two, input, "--size 2 --need 1 --mend --seed 3") == assigned(
      "delta east/2 west/2\nbirch east/2 west/1 # one zone\n{kept}",
      "Kept 2, moved 1, added 1.",
    )
  })
}

test "assigning refuses a size that can't work, even if nobody has to be placed" with scenarios {
  with_tool(() => {
    input = "acme east/1 east/2 west/1\n"
    expect assign_with(two_by_two, input, "--size 2 --need 3") == refusal("--size is below --need")
    expect assign_with(two_by_two, input, "--size 1 --need 1")
      == refusal("--size is below the fleet's number of zones, 2")
    for size in [5, Int.max_value()] {
      expect assign_with(two_by_two, input, "--size {size} --need 1")
        == refusal("--size is above the fleet's number of servers, 4")
    }

    for options in ["--size 2", "--need 1", "--size 2 --need 0", "--size 2 --size 2 --need 1"] {
      expect assign_with(two_by_two, input, options).exit_code == 2
    }

    expect run_command("assign tenants --size 2 --need 1").exit_code == 2
  })
}

test "the seed decides the draws, and is any whole number from 0" with scenarios {
  with_tool(() => {
    fleet = List.filled_by(30, server => "z{server % 3}/{server}").join(" ")
    runs = [
      "",
      "--seed 0",
      "--seed 1",
      "--seed 1",
      "--seed {u64.max_value()}",
      "--seed {"9".repeat(30)}",
    ].map(seed => assign_with(fleet, "a\nb\nc\n", "--size 6 --need 2 {seed}"))
    expect runs.all(run => run.exit_code == 0) and runs[0] == runs[1] and runs[2] == runs[3]
    expect Set.of(runs.map(run => run.stdout)).size == 4

    for seed in ["-1", "1.5", "x", "1 --seed 1"] {
      run = assign_with(fleet, "a\n", "--size 6 --need 2 --seed {seed}")
      expect (run.exit_code, run.stdout) == (2, "")
    }
  })
}

test "a tenant only leaves a drained server with --mend, and keeps its others" with scenarios {
  with_tool(() => {
    (before, after) = ("# Customers\nacme  east/1 west/1\n", "cedar east/1 west/2\n")
    input = "{before}birch east/3,west/1  # since May\n{after}"
    expect drain("east/3", input)
      == assigned("{before}birch east/2 west/1 # since May\n{after}", "Kept 2, moved 1, added 0.")
    expect drain("east/3", input, "--size 2")
      == stuck("birch has to move off east/3, and only --mend allows that")
  })
}

test "the drained server that's named is the first on the tenant's line" with scenarios {
  with_tool(() => {
    expect drain(each("east/1,west/2", "west/2,east/1"), "a east/2 west/2 east/1\n", "--size 2")
      == stuck("a has to move off west/2, and only --mend allows that")
  })
}

test "servers that nobody uses may be drained, and no new tenant gets one" with scenarios {
  with_tool(() => {
    fleet = "east/1 east/2 east/3\nwest/1 west/2 west/3\n"
    kept = "acme east/1 west/1\nbirch east/1 west/2\ncedar east/2 west/1\n"
    expect assign_with(fleet, kept + "delta\n", "--size 2 --need 1 --drain west/3,east/3")
      == assigned(kept + "delta east/2 west/2\n", "Kept 3, moved 0, added 1.")
  })
}

test "a tenant on a drained server never makes a later one move" with scenarios {
  with_tool(() => {
    kept = "birch east/2 west/1\ncedar east/3 west/1\n"
    expect drain("east/1", "acme east/1 east/2 west/1\n{kept}")
      == assigned("acme east/2 west/2\n{kept}", "Kept 2, moved 1, added 0.")
  })
}

test "there's no room if every safe subset has a drained server" with scenarios {
  with_tool(() => {
    full = "acme east/1 west/1\nbirch east/1 west/2\ncedar east/2 west/1\ndelta east/2 west/2\n"
    expect drain("east/3", "{full}elm east/3 west/1\n") == stuck("there's no room for elm")
    expect drain("west/1,west/2", full) == stuck("there's no room for acme")
  })
}

test "--drain takes one list of the fleet's servers, each of them once" with scenarios {
  with_tool(() => {
    input = "acme east/1 west/1\n"
    for name in ["east/9", "East/1", "east", "east/1;"] {
      expect drain("east/3,{name}", input)
        == refusal("--drain: the server {name} isn't in the fleet")
    }

    expect drain("'east/1 east/2'", input)
      == refusal("--drain: the server east/1 east/2 isn't in the fleet")
    expect drain(system.decode_file_name(concat(["east/1", [u8(0xa0)]])), input)
      == refusal(`--drain: the word east/1\x{a0} isn't printable UTF-8 text`)

    for servers in ["west/2,west/2", "west/2,east/3,west/2"] {
      expect drain(servers, input) == refusal("--drain: the server west/2 is listed twice")
    }

    for servers in ["''", ",", "east/3,", ",east/3", "east/3,,west/2"] {
      expect drain(servers, input)
        == refusal("--drain has to give servers joined by commas, such as east/3,west/1")
    }

    run = drain("east/3 --drain west/2", input)
    expect (run.exit_code, run.stdout) == (2, "")
  })
}

test "the size can't be above the number of servers that aren't drained" with scenarios {
  with_tool(() => {
    expect drain("east/3", "acme east/1 west/1\n", "--size 5 --mend")
      == refusal("--size is above the fleet's number of servers that aren't drained, 4")
    expect drain("east/1,east/2,east/3,west/1,west/2", "acme\n")
      == refusal("--size is above the fleet's number of servers that aren't drained, 0")
    expect drain("east/3", "acme\n", "--size 4")
      == assigned("acme east/1 east/2 west/1 west/2\n", "Kept 0, moved 0, added 1.")
  })
}

// A few tenants of every kind in a small fleet, with a size and a need that aren't refused.
fn random_job(edit rng: Rng) -> Job {
  fleet = rng.sample(Server.all, rng.between(3, 6))
  zones = Set.of(fleet.map(server => "{server.zone}")).size
  size = rng.between(zones, max(zones, fleet.size - 1))
  var entries = List<Entry>()
  for at in 0..rng.between(1, 5) {
    servers = rng.sample(fleet, rng.choice([0, 0, 1, size - 1, size, size, size + 1]) else 0)
    gap = rng.choice([" ", "\t", " , "]) else ""
    comment = rng.choice(["", "# was  west/9, east/9 "]) else ""
    words = ["", "t{at}"] + servers.map(server => "{server.word}") + [comment]
    entries.push(Entry {
      name: "t{at}",
      servers,
      text: words.join(gap),
      comment: if comment == "" { "" } else { " {comment}" },
    })
  }

  Job { entries, fleet, size, need: rng.between(1, min(size, 2)), may_move: rng.below(4) > 0 }
}

fn expect_assign(job: Job, seed: u32) {
  fleet = job.fleet.map(server => "{server.word}").join(" ")
  input = job.entries.map(entry => entry.text).join("\r\n")
  drained = job.drained.map(server => "{server.word}")
  var options = "--size {job.size} --need {job.need} --seed {seed}"
  if job.may_move { options.add(" --mend") }
  if not drained.is_empty() { options.add(" --drain {drained.join(",")}") }

  run = assign_with(fleet, input, options)
  expect job.allows(run)
  if run.exit_code == 0 {
    expect audit_with(fleet, run.stdout, job.need).exit_code == 0

    // The audit refuses any server that has left the fleet.
    rest = job.fleet.filter(server => not job.drained.has(server)).map(server => "{server.word}")
    if not drained.is_empty() {
      expect audit_with(rest.join(" "), run.stdout, job.need).exit_code == 0
    }
  }
}

test "assigning does what a plain model allows, and passes its audit" (seed: u32) with scenarios {
  with_tool(() => {
    var rng = random.new(seed)
    for _ in 0..10 { expect_assign(random_job(edit rng), seed) }
  })
}

test "draining does what the model allows, and its servers can go" (seed: u32) with scenarios {
  with_tool(() => {
    var rng = random.new(seed)
    for _ in 0..10 {
      job = random_job(edit rng)
      spare = job.fleet.size - job.size
      drained = rng.sample(job.fleet, rng.between(min(spare, 1), spare))
      expect_assign(Job { ..job, drained }, seed)
    }
  })
}

test "over many seeds, a tenant that moves gets each of its subsets equally often" with scenarios {
  with_tool(() => {
    // It keeps e/1 and either of the others, and adds one of the three in the west.
    var counts = Map<Text, Int>()
    for seed in 0..300 {
      options = "--size 3 --need 1 --mend --seed {seed}"
      input = "a e/2 e/3 w/1 w/2 w/3\nb e/1 e/2 e/3\n"
      counts.increment(assign_with("e/1 e/2 e/3 w/1 w/2 w/3", input, options).stdout)
    }

    expect counts.size == 6 and counts.all((_, count) => 30 <= count <= 70)
  })
}

test "over many seeds, a drained server is replaced by each other one equally often"
    with scenarios {
  with_tool(() => {
    var counts = Map<Text, Int>()
    for seed in 0..200 {
      options = "--size 3 --need 1 --mend --drain e/2,w/3 --seed {seed}"
      counts.increment(
        assign_with("e/1 e/2 e/3 e/4 e/5 w/1 w/2 w/3", "a e/1 e/2 w/1\n", options).stdout
      )
    }

    expect counts.keys().sorted()
      == ["a e/1 e/3 w/1\n", "a e/1 e/4 w/1\n", "a e/1 e/5 w/1\n", "a e/1 w/1 w/2\n"]
    expect counts.all((_, count) => 30 <= count <= 70)
  })
}

// Three zones, each with this many servers.
fn three_zones(servers: Size) -> List<Text> {
  ["east", "west", "north"].flat_map(zone => List.filled_by(servers, at => "{zone}/{at + 1}"))
}

fn servers_on(line: Str) -> List<Text> { line.words().map(word => "{word}").split_off(1) }

test "tenants that are added one per run don't pile onto the same servers" with scenarios {
  with_tool(() => {
    fleet = three_zones(33)
    var file = ""
    for tenant in 1..=22 {
      file = assign_with(fleet.join(" "), "{file}t{tenant}\n", "--size 6 --need 2").stdout
    }

    // A thousand runs that each added all 22 never put more than eight on a server.
    held = file.lines().flat_map(servers_on)
    expect held.size == 22 * 6
    for server in fleet { expect held.count(each => each == server) <= 8 }
  })
}

// What's done to a file of tenants before each run.
type Step = add_last | add_first | add_anywhere | add_five | replace_one | drain_one

// Starts with this many tenants, takes the step in each of 60 runs, and counts how often a server
// that's handed out had been handed out before.
fn repeats_after(step: Step, tenants: Size, seed_for: fn(Int) -> Int) -> Int {
  var rng = random.new(0), fleet = three_zones(100)
  var lines = List.filled_by(
    tenants,
    at => "old{at} east/{1 + at % 100} west/{1 + at / 3} north/{1 + at * 7 % 100}",
  )
  var handed_out = Map<Text, Int>(), repeats = 0
  for run in 0..60 {
    var options = "--size 3 --need 1 --seed {seed_for(run)}"
    listed = fleet.join(" ")
    match step {
      :add_last => lines.push("t{run}")
      :add_first => lines.insert(0, "t{run}")
      :add_anywhere => lines.insert(rng.below(lines.size), "t{run}")
      :add_five => lines += List.filled_by(5, at => "t{run}-{at}")
      :replace_one => lines[tenants / 2] = "t{run}"
      :drain_one => options += " --mend --drain {fleet.remove(rng.below(fleet.size))}"
    }

    after = assign_with(listed, lines.join("\n"), options).stdout.lines().map(line => "{line}")
    expect after.size == lines.size
    for at, line in after {
      for server in servers_on(line).filter(server => not servers_on(lines[at]).has(server)) {
        repeats += handed_out.get(server) else 0
        handed_out.increment(server)
      }
    }

    lines = after
  }

  repeats
}

test "runs that share a seed spread tenants as well as runs with a fresh seed each" with scenarios {
  set_time_limit(120s)
  (step, tenants) = (each(Step.all), each(1, 300))
  with_tool(() => {
    // Each count varies by about its square root, and this allows their difference four times that.
    fresh = repeats_after(step, tenants, run => run)
    expect repeats_after(step, tenants, _ => 0) <= fresh + 4 * (2 * fresh).isqrt()
  })
}

// Whatever number is put for the N, the last tenant is placed, and six subsets are allowed for it.
table Variation  | input: Str          | drained: Str {
  its_name       | "a e/1 w/1\ntN"     | "e/2"
  another_name   | "aN e/1 w/1\nt"     | "e/2"
  one_that_moves | "a e/1 w/1\ntN e/2" | "e/2"
  its_old_server | "a e/1 w/1\nt e/sN" | "e/sN"
  a_spare_server | "a e/1 w/1\nt"      | "e/sN"
}

test "over runs that share a seed, each allowed subset comes up equally often" with scenarios {
  set_time_limit(120s)
  variation = each(Variation.all)
  with_tool(() => {
    var counts = Map<List<Text>, Int>()
    for run in 0..300 {
      drained = variation.drained.replace("N", "{run}")
      output = assign_with(
        "e/1 {drained} w/1 w/2 w/3 w/4 w/5 w/6 w/7",
        variation.input.replace("N", "{run}"),
        "--size 2 --need 1 --mend --drain {drained}",
      ).stdout
      counts.increment(servers_on(output.lines()[1]))
    }

    expect counts.size == 6 and counts.all((_, count) => 25 <= count <= 75)
  })
}

test "comments, spacing, an idle --mend and the order of --drain don't change the draws"
    with scenarios {
  with_tool(() => {
    fleet = three_zones(33)
    options = "--size 6 --need 2 --drain"
    plain = assign_with(fleet.join(" "), "a\n", "{options} east/1,west/1")
    expect plain.exit_code == 0
    expect assign_with(
      fleet.join(",\n"),
      "# all\r\n a\r\n",
      "{options} west/1,east/1 --mend",
    ).stdout == "# all\n{plain.stdout}"
  })
}

test "the help offers standard input for the fleet, and never standard output" with scenarios {
  command = each("audit", "assign")
  with_tool(() => {
    help = run_command("{command} --help").stdout
    expect help.contains("(- for standard input)") and not help.contains("output")
  })
}

test "a tenant with two neighbors to get away from is mended at once" with scenarios {
  with_tool(() => {
    acme = "acme  east/1 west/1 north/1 east/3 west/3 north/3"
    birch = "birch east/2 west/2 north/2 east/4 west/4 north/4"
    cedar = "cedar east/1 west/1 north/1 east/2 west/2 north/2"
    input = "{acme}\n{birch}\n{cedar}\n"
    run = assign_with(three_zones(33).join(" "), input, "--size 12 --need 4 --mend")
    expect run.stderr == "Kept 2, moved 1, added 0.\n"

    // It keeps two of each neighbor's servers, and gets eight that nobody uses.
    servers = servers_on(run.stdout.lines()[2])
    shared = [acme, birch, cedar].map(line => servers_on(line).count(server => servers.has(server)))
    expect servers.size == 12 and shared == [2, 2, 4]
  })
}
