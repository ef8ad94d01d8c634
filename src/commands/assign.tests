// Runs `assign`, on fixed examples and against a plain model.
import random { Rng }
import server/scenarios { read_file, run_command, write_file }
import ../assign_model { Entry, Job }
import ../audit_model { Server }
import ../main {
  assign_with, assigned, audit_with, refusal, servers_on, stuck, three_zones, two_by_two, with_tool,
}

test "assigning changes only a new tenant's line, and no file" with scenarios {
  with_tool(() => {
    before = "# Customers\nacme,  east/1,west/1   # since May\n\n"
    after = "birch\teast/1 west/2\ncedar east/2 west/1\n"
    input = "{before}  delta\t#  signed today\n{after}"
    expect assign_with("west/2 west/1\neast/1 east/2\n", input, "--size 2 --need 1") == assigned(
      "{before}delta west/2 east/2 #  signed today\n{after}",
      "Kept 3, moved 0, added 1.",
    )
    expect read_file("tenants") == input
  })
}

test "an assignment with no servers can be assigned, and its lines end with LF" with scenarios {
  with_tool(() => {
    write_file("fleet", two_by_two)
    expect run_command(
      "assign - --fleet fleet --size 4 --need 2 --seed 7",
      input: "# first\r\nacme",
    ) == assigned("# first\nacme east/1 east/2 west/1 west/2\n", "Kept 0, moved 0, added 1.")
  })
}

test "a new tenant is safe beside smaller and larger ones" with scenarios {
  with_tool(() => {
    kept = "acme east/1 west/1\nbirch east/2 west/1\ncedar east/1 east/2 east/3 west/2\n"
    fleet = "east/1 east/2 east/3\nwest/1 west/2\n"
    expect assign_with(fleet, kept + "delta\n", "--size 3 --need 1 --seed 42")
      == assigned(kept + "delta east/3 west/1 west/2\n", "Kept 3, moved 0, added 1.")
  })
}

test "assigning names the first tenant that there's no room for" with scenarios {
  with_tool(() => {
    input = "acme east/1 west/1\nbirch east/1 west/2\ncedar east/2 west/1\ndelta\nelm\nfir\n"
    expect assign_with(two_by_two, input, "--size 2 --need 1") == stuck("there's no room for elm")
  })
}

test "there may be no room for the size that a plan recommends" with scenarios {
  with_tool(() => {
    expect run_command("plan --zones 4,4,4 --sizes 3-6 --need 1 --noisy 2 --tenants 300").stdout
      .contains("Recommended size: 4,")
    fleet = three_zones(4).join(" ")
    input = List.filled_by(300, at => "t{at + 1}\n").join("")
    expect assign_with(fleet, input, "--size 4 --need 1") == stuck("there's no room for t289")
    expect assign_with(fleet, input, "--size 5 --need 1").exit_code == 0
  })
}

test "a tenant only moves with --mend, and then keeps what it can" with scenarios {
  with_tool(() => {
    fleet = "east/1 east/2 east/3\nwest/1 west/2 west/3\n"
    (acme, cedar) = ("acme east/1 east/3 west/1\n", "cedar east/1 west/2 west/3\n")
    input = "{acme}birch east/1 west/1 west/2\n{cedar}"
    expect assign_with(fleet, input, "--size 3 --need 2")
      == stuck("birch has to move, and only --mend allows that. An audit shows why")
    expect assign_with(fleet, input, "--size 3 --need 2 --mend")
      == assigned("{acme}birch east/2 west/1 west/2\n{cedar}", "Kept 2, moved 1, added 0.")
  })
}

test "a tenant that moves chooses before a new one" with scenarios {
  with_tool(() => {
    kept = "acme east/1 west/1\ncedar east/1 west/2\n"
    input = "delta\nbirch west/1 # one zone\n{kept}"
    expect assign_with(two_by_two, input, "--size 2 --need 1 --mend --seed 3") == assigned(
      "delta east/2 west/2\nbirch east/2 west/1 # one zone\n{kept}",
      "Kept 2, moved 1, added 1.",
    )
  })
}

test "a misspelled zone is a zone of its own, and --mend moves every tenant onto it"
    with scenarios {
  with_tool(() => {
    input = "acme east/1 west/1\nbirch east/2 west/2\n"
    expect assign_with(two_by_two + "esat/3\n", input, "--size 3 --need 1 --mend") == assigned(
      "acme east/1 west/1 esat/3\nbirch east/2 west/2 esat/3\n",
      "Kept 0, moved 2, added 0.",
    )
  })
}

test "a tenant with two neighbors to get away from is mended at once" with scenarios {
  with_tool(() => {
    acme = "acme  east/1 west/1 north/1 east/3 west/3 north/3"
    birch = "birch east/2 west/2 north/2 east/4 west/4 north/4"
    cedar = "cedar east/1 west/1 north/1 east/2 west/2 north/2"
    input = "{acme}\n{birch}\n{cedar}\n"
    run = assign_with(three_zones(33).join(" "), input, "--size 12 --need 4 --mend")
    expect run.stderr == "Kept 2, moved 1, added 0.\n"

    // It keeps two of each neighbor's servers, and gets eight that nobody uses.
    servers = servers_on(run.stdout.lines()[2])
    shared = [acme, birch, cedar].map(line => servers_on(line).count(server => servers.has(server)))
    expect servers.size == 12 and shared == [2, 2, 4]
  })
}

test "assigning refuses a size that can't work, even if nobody has to be placed" with scenarios {
  with_tool(() => {
    input = "acme east/1 east/2 west/1\n"
    expect assign_with(two_by_two, input, "--size 2 --need 3") == refusal("--size is below --need")
    expect assign_with(two_by_two, input, "--size 1 --need 1")
      == refusal("--size is below the fleet's number of zones, 2")
    for size in [5, Int.max_value()] {
      expect assign_with(two_by_two, input, "--size {size} --need 1")
        == refusal("--size is above the fleet's number of servers, 4")
    }

    for options in ["--size 2", "--need 1", "--size 2 --need 0", "--size 2 --size 2 --need 1"] {
      expect assign_with(two_by_two, input, options).exit_code == 2
    }

    expect run_command("assign tenants --size 2 --need 1").exit_code == 2
  })
}

// A few tenants of every kind in a small fleet, with a size and a need that aren't refused.
fn random_job(edit rng: Rng) -> Job {
  fleet = rng.sample(Server.all, rng.between(3, 6))
  zones = Set.of(fleet.map(server => "{server.zone}")).size
  size = rng.between(zones, max(zones, fleet.size - 1))
  var entries = List<Entry>()
  for at in 0..rng.between(1, 5) {
    servers = rng.sample(fleet, rng.choice([0, 0, 1, size - 1, size, size, size + 1]) else 0)
    gap = rng.choice([" ", "\t", " , "]) else ""
    comment = rng.choice(["", "# was  west/9, east/9 "]) else ""
    words = ["", "t{at}"] + servers.map(server => "{server.word}") + [comment]
    entries.push(Entry {
      name: "t{at}",
      servers,
      text: words.join(gap),
      comment: if comment == "" { "" } else { " {comment}" },
    })
  }

  Job { entries, fleet, size, need: rng.between(1, min(size, 2)), may_move: rng.below(4) > 0 }
}

fn expect_assign(job: Job, seed: u32) {
  fleet = job.fleet.map(server => "{server.word}").join(" ")
  input = job.entries.map(entry => entry.text).join("\r\n")
  drained = job.drained.map(server => "{server.word}")
  var options = "--size {job.size} --need {job.need} --seed {seed}"
  if job.may_move { options.add(" --mend") }
  if not drained.is_empty() { options.add(" --drain {drained.join(",")}") }

  run = assign_with(fleet, input, options)
  expect job.allows(run)
  if run.exit_code == 0 {
    expect audit_with(fleet, run.stdout, job.need).exit_code == 0

    // The audit refuses any server that has left the fleet.
    rest = job.fleet.filter(server => not job.drained.has(server)).map(server => "{server.word}")
    if not drained.is_empty() {
      expect audit_with(rest.join(" "), run.stdout, job.need).exit_code == 0
    }
  }
}

test "assigning does what a plain model allows, and passes its audit" (seed: u32) with scenarios {
  with_tool(() => {
    var rng = random.new(seed)
    for _ in 0..10 { expect_assign(random_job(edit rng), seed) }
  })
}

test "draining does what the model allows, and its servers can go" (seed: u32) with scenarios {
  with_tool(() => {
    var rng = random.new(seed)
    for _ in 0..10 {
      job = random_job(edit rng)
      spare = job.fleet.size - job.size
      drained = rng.sample(job.fleet, rng.between(min(spare, 1), spare))
      expect_assign(Job { ..job, drained }, seed)
    }
  })
}
