// These tests run the real main on a simulated machine.
import random { Rng }
import server/scenarios { CommandResult, read_file, run_command, write_file }
import ./assign_model { Entry, Job }
import ./audit_model { Server }

pub fn with_tool(scene: fn()) { scenarios.run(main, autostart: false, scene) }

pub fn refusal(message: Str) -> CommandResult {
  CommandResult { exit_code: 2, stderr: "overlap: {message}\n" }
}

pub fn fleet_refusal(message: Str) -> CommandResult { refusal("the fleet's file: {message}") }

pub fn assigned(stdout: Str, counts: Str) -> CommandResult {
  CommandResult { stdout, stderr: "{counts}\n" }
}

pub fn stuck(message: Str) -> CommandResult {
  CommandResult { exit_code: 1, stderr: "overlap: {message}\n" }
}

pub fn audit_with(fleet: [u8], input: Str, need: Int = 1) -> CommandResult {
  write_file("fleet", fleet)
  run_command("audit - --need {need} --fleet fleet", input: input)
}

pub fn assign_with(fleet: Str, input: [u8], options: Str) -> CommandResult {
  write_file("fleet", fleet)
  write_file("tenants", input)
  run_command("assign tenants --fleet fleet {options}")
}

pub const two_by_two = "east/1 east/2 west/1 west/2\n"

const three_and_two = "east/1 east/2 east/3\nwest/1 west/2\n"

pub fn drain(servers: Str, input: Str, options: Str = "--size 2 --mend") -> CommandResult {
  assign_with(three_and_two, input, "--need 1 --drain {servers} {options}")
}

// Three zones, each with this many servers.
pub fn three_zones(servers: Size) -> List<Text> {
  ["east", "west", "north"].flat_map(zone => List.filled_by(servers, at => "{zone}/{at + 1}"))
}

pub fn servers_on(line: Str) -> List<Text> { line.words().map(word => "{word}").split_off(1) }

test "assigning changes only a new tenant's line, and no file" with scenarios {
  with_tool(() => {
    before = "# Customers\nacme,  east/1,west/1   # since May\n\n"
    after = "birch\teast/1 west/2\ncedar east/2 west/1\n"
    input = "{before}  delta\t#  signed today\n{after}"
    expect assign_with("west/2 west/1\neast/1 east/2\n", input, "--size 2 --need 1") == assigned(
      "{before}delta west/2 east/2 #  signed today\n{after}",
      "Kept 3, moved 0, added 1.",
    )
    expect read_file("tenants") == input
  })
}

test "an assignment with no servers can be assigned, and its lines end with LF" with scenarios {
  with_tool(() => {
    write_file("fleet", two_by_two)
    expect run_command(
      "assign - --fleet fleet --size 4 --need 2 --seed 7",
      input: "# first\r\nacme",
    ) == assigned("# first\nacme east/1 east/2 west/1 west/2\n", "Kept 0, moved 0, added 1.")
  })
}

test "a new tenant is safe beside smaller and larger ones" with scenarios {
  with_tool(() => {
    kept = "acme east/1 west/1\nbirch east/2 west/1\ncedar east/1 east/2 east/3 west/2\n"
    fleet = "east/1 east/2 east/3\nwest/1 west/2\n"
    expect assign_with(fleet, kept + "delta\n", "--size 3 --need 1 --seed 42")
      == assigned(kept + "delta east/3 west/1 west/2\n", "Kept 3, moved 0, added 1.")
  })
}

test "assigning names the first tenant that there's no room for" with scenarios {
  with_tool(() => {
    input = "acme east/1 west/1\nbirch east/1 west/2\ncedar east/2 west/1\ndelta\nelm\nfir\n"
    expect assign_with(two_by_two, input, "--size 2 --need 1") == stuck("there's no room for elm")
  })
}

test "a tenant only moves with --mend, and then keeps what it can" with scenarios {
  with_tool(() => {
    fleet = "east/1 east/2 east/3\nwest/1 west/2 west/3\n"
    (acme, cedar) = ("acme east/1 east/3 west/1\n", "cedar east/1 west/2 west/3\n")
    input = "{acme}birch east/1 west/1 west/2\n{cedar}"
    expect assign_with(fleet, input, "--size 3 --need 2")
      == stuck("birch has to move, and only --mend allows that. An audit shows why")
    expect assign_with(fleet, input, "--size 3 --need 2 --mend")
      == assigned("{acme}birch east/2 west/1 west/2\n{cedar}", "Kept 2, moved 1, added 0.")
  })
}

test "a tenant that moves chooses before a new one" with scenarios {
  with_tool(() => {
    kept = "acme east/1 west/1\ncedar east/1 west/2\n"
    input = "delta\nbirch west/1 # one zone\n{kept}"
    expect assign_with(two_by_two, input, "--size 2 --need 1 --mend --seed 3") == assigned(
      "delta east/2 west/2\nbirch east/2 west/1 # one zone\n{kept}",
      "Kept 2, moved 1, added 1.",
    )
  })
}

test "assigning refuses a size that can't work, even if nobody has to be placed" with scenarios {
  with_tool(() => {
    input = "acme east/1 east/2 west/1\n"
    expect assign_with(two_by_two, input, "--size 2 --need 3") == refusal("--size is below --need")
    expect assign_with(two_by_two, input, "--size 1 --need 1")
      == refusal("--size is below the fleet's number of zones, 2")
    for size in [5, Int.max_value()] {
      expect assign_with(two_by_two, input, "--size {size} --need 1")
        == refusal("--size is above the fleet's number of servers, 4")
    }

    for options in ["--size 2", "--need 1", "--size 2 --need 0", "--size 2 --size 2 --need 1"] {
      expect assign_with(two_by_two, input, options).exit_code == 2
    }

    expect run_command("assign tenants --size 2 --need 1").exit_code == 2
  })
}

test "a tenant only leaves a drained server with --mend, and keeps its others" with scenarios {
  with_tool(() => {
    (before, after) = ("# Customers\nacme  east/1 west/1\n", "cedar east/1 west/2\n")
    input = "{before}birch east/3,west/1  # since May\n{after}"
    expect drain("east/3", input)
      == assigned("{before}birch east/2 west/1 # since May\n{after}", "Kept 2, moved 1, added 0.")
    expect drain("east/3", input, "--size 2")
      == stuck("birch has to move off east/3, and only --mend allows that")
  })
}

test "the drained server that's named is the first on the tenant's line" with scenarios {
  with_tool(() => {
    expect drain(each("east/1,west/2", "west/2,east/1"), "a east/2 west/2 east/1\n", "--size 2")
      == stuck("a has to move off west/2, and only --mend allows that")
  })
}

test "servers that nobody uses may be drained, and no new tenant gets one" with scenarios {
  with_tool(() => {
    fleet = "east/1 east/2 east/3\nwest/1 west/2 west/3\n"
    kept = "acme east/1 west/1\nbirch east/1 west/2\ncedar east/2 west/1\n"
    expect assign_with(fleet, kept + "delta\n", "--size 2 --need 1 --drain west/3,east/3")
      == assigned(kept + "delta east/2 west/2\n", "Kept 3, moved 0, added 1.")
  })
}

test "a tenant on a drained server never makes a later one move" with scenarios {
  with_tool(() => {
    kept = "birch east/2 west/1\ncedar east/3 west/1\n"
    expect drain("east/1", "acme east/1 east/2 west/1\n{kept}")
      == assigned("acme east/2 west/2\n{kept}", "Kept 2, moved 1, added 0.")
  })
}

test "there's no room if every safe subset has a drained server" with scenarios {
  with_tool(() => {
    full = "acme east/1 west/1\nbirch east/1 west/2\ncedar east/2 west/1\ndelta east/2 west/2\n"
    expect drain("east/3", "{full}elm east/3 west/1\n") == stuck("there's no room for elm")
    expect drain("west/1,west/2", full) == stuck("there's no room for acme")
  })
}

test "--drain takes one list of the fleet's servers, each of them once" with scenarios {
  with_tool(() => {
    input = "acme east/1 west/1\n"
    for name in ["east/9", "East/1", "east", "east/1;"] {
      expect drain("east/3,{name}", input)
        == refusal("--drain: the server {name} isn't in the fleet")
    }

    expect drain("'east/1 east/2'", input)
      == refusal("--drain: the server east/1 east/2 isn't in the fleet")
    expect drain(system.decode_file_name(concat(["east/1", [u8(0xa0)]])), input)
      == refusal(`--drain: the word east/1\x{a0} isn't printable UTF-8 text`)

    for servers in ["west/2,west/2", "west/2,east/3,west/2"] {
      expect drain(servers, input) == refusal("--drain: the server west/2 is listed twice")
    }

    for servers in ["''", ",", "east/3,", ",east/3", "east/3,,west/2"] {
      expect drain(servers, input)
        == refusal("--drain has to give servers joined by commas, such as east/3,west/1")
    }

    run = drain("east/3 --drain west/2", input)
    expect (run.exit_code, run.stdout) == (2, "")
  })
}

test "the size can't be above the number of servers that aren't drained" with scenarios {
  with_tool(() => {
    expect drain("east/3", "acme east/1 west/1\n", "--size 5 --mend")
      == refusal("--size is above the fleet's number of servers that aren't drained, 4")
    expect drain("east/1,east/2,east/3,west/1,west/2", "acme\n")
      == refusal("--size is above the fleet's number of servers that aren't drained, 0")
    expect drain("east/3", "acme\n", "--size 4")
      == assigned("acme east/1 east/2 west/1 west/2\n", "Kept 0, moved 0, added 1.")
  })
}

// A few tenants of every kind in a small fleet, with a size and a need that aren't refused.
fn random_job(edit rng: Rng) -> Job {
  fleet = rng.sample(Server.all, rng.between(3, 6))
  zones = Set.of(fleet.map(server => "{server.zone}")).size
  size = rng.between(zones, max(zones, fleet.size - 1))
  var entries = List<Entry>()
  for at in 0..rng.between(1, 5) {
    servers = rng.sample(fleet, rng.choice([0, 0, 1, size - 1, size, size, size + 1]) else 0)
    gap = rng.choice([" ", "\t", " , "]) else ""
    comment = rng.choice(["", "# was  west/9, east/9 "]) else ""
    words = ["", "t{at}"] + servers.map(server => "{server.word}") + [comment]
    entries.push(Entry {
      name: "t{at}",
      servers,
      text: words.join(gap),
      comment: if comment == "" { "" } else { " {comment}" },
    })
  }

  Job { entries, fleet, size, need: rng.between(1, min(size, 2)), may_move: rng.below(4) > 0 }
}

fn expect_assign(job: Job, seed: u32) {
  fleet = job.fleet.map(server => "{server.word}").join(" ")
  input = job.entries.map(entry => entry.text).join("\r\n")
  drained = job.drained.map(server => "{server.word}")
  var options = "--size {job.size} --need {job.need} --seed {seed}"
  if job.may_move { options.add(" --mend") }
  if not drained.is_empty() { options.add(" --drain {drained.join(",")}") }

  run = assign_with(fleet, input, options)
  expect job.allows(run)
  if run.exit_code == 0 {
    expect audit_with(fleet, run.stdout, job.need).exit_code == 0

    // The audit refuses any server that has left the fleet.
    rest = job.fleet.filter(server => not job.drained.has(server)).map(server => "{server.word}")
    if not drained.is_empty() {
      expect audit_with(rest.join(" "), run.stdout, job.need).exit_code == 0
    }
  }
}

test "assigning does what a plain model allows, and passes its audit" (seed: u32) with scenarios {
  with_tool(() => {
    var rng = random.new(seed)
    for _ in 0..10 { expect_assign(random_job(edit rng), seed) }
  })
}

test "draining does what the model allows, and its servers can go" (seed: u32) with scenarios {
  with_tool(() => {
    var rng = random.new(seed)
    for _ in 0..10 {
      job = random_job(edit rng)
      spare = job.fleet.size - job.size
      drained = rng.sample(job.fleet, rng.between(min(spare, 1), spare))
      expect_assign(Job { ..job, drained }, seed)
    }
  })
}

test "the help offers standard input for the fleet, and never standard output" with scenarios {
  command = each("audit", "assign")
  with_tool(() => {
    help = run_command("{command} --help").stdout
    expect help.contains("(- for standard input)") and not help.contains("output")
  })
}

test "a tenant with two neighbors to get away from is mended at once" with scenarios {
  with_tool(() => {
    acme = "acme  east/1 west/1 north/1 east/3 west/3 north/3"
    birch = "birch east/2 west/2 north/2 east/4 west/4 north/4"
    cedar = "cedar east/1 west/1 north/1 east/2 west/2 north/2"
    input = "{acme}\n{birch}\n{cedar}\n"
    run = assign_with(three_zones(33).join(" "), input, "--size 12 --need 4 --mend")
    expect run.stderr == "Kept 2, moved 1, added 0.\n"

    // It keeps two of each neighbor's servers, and gets eight that nobody uses.
    servers = servers_on(run.stdout.lines()[2])
    shared = [acme, birch, cedar].map(line => servers_on(line).count(server => servers.has(server)))
    expect servers.size == 12 and shared == [2, 2, 4]
  })
}
