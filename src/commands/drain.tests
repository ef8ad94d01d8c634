// Runs `assign --drain` on fixed examples. assign.tests also compares it with a plain model.
import system
import server/scenarios
import ../main { assign_with, assigned, drain, refusal, stuck, with_tool }

test "a tenant only leaves a drained server with --mend, and keeps its others" with scenarios {
  with_tool(() => {
    (before, after) = ("# Customers\nacme  east/1 west/1\n", "cedar east/1 west/2\n")
    input = "{before}birch east/3,west/1  # since May\n{after}"
    expect drain("east/3", input)
      == assigned("{before}birch east/2 west/1 # since May\n{after}", "Kept 2, moved 1, added 0.")
    expect drain("east/3", input, "--size 2")
      == stuck("birch has to move off east/3, and only --mend allows that")
  })
}

test "a larger tenant is cut to the size when it leaves a drained server" with scenarios {
  with_tool(() => {
    expect drain("east/3", "acme east/1 east/2 east/3 west/1\nbirch east/1 west/1\n")
      == assigned("acme east/2 west/1\nbirch east/1 west/1\n", "Kept 1, moved 1, added 0.")
  })
}

test "the drained server that's named is the first on the tenant's line" with scenarios {
  with_tool(() => {
    expect drain(each("east/1,west/2", "west/2,east/1"), "a east/2 west/2 east/1\n", "--size 2")
      == stuck("a has to move off west/2, and only --mend allows that")
  })
}

test "servers that nobody uses may be drained, and no new tenant gets one" with scenarios {
  with_tool(() => {
    fleet = "east/1 east/2 east/3\nwest/1 west/2 west/3\n"
    kept = "acme east/1 west/1\nbirch east/1 west/2\ncedar east/2 west/1\n"
    expect assign_with(fleet, kept + "delta\n", "--size 2 --need 1 --drain west/3,east/3")
      == assigned(kept + "delta east/2 west/2\n", "Kept 3, moved 0, added 1.")
  })
}

test "a tenant on a drained server never makes a later one move" with scenarios {
  with_tool(() => {
    kept = "birch east/2 west/1\ncedar east/3 west/1\n"
    expect drain("east/1", "acme east/1 east/2 west/1\n{kept}")
      == assigned("acme east/2 west/2\n{kept}", "Kept 2, moved 1, added 0.")
  })
}

test "there's no room if every safe subset has a drained server" with scenarios {
  with_tool(() => {
    full = "acme east/1 west/1\nbirch east/1 west/2\ncedar east/2 west/1\ndelta east/2 west/2\n"
    expect drain("east/3", "{full}elm east/3 west/1\n") == stuck("there's no room for elm")
    expect drain("west/1,west/2", full) == stuck("there's no room for acme")
    expect drain("west/1,west/2", "acme east/1 west/1\n") == stuck("there's no room for acme")
  })
}

test "--drain takes one list of the fleet's servers, each of them once" with scenarios {
  with_tool(() => {
    input = "acme east/1 west/1\n"
    for name in ["east/9", "East/1", "east", "east/1;"] {
      expect drain("east/3,{name}", input)
        == refusal("--drain: the server {name} isn't in the fleet")
    }

    expect drain("'east/1 east/2'", input)
      == refusal("--drain: the server east/1 east/2 isn't in the fleet")
    expect drain(system.decode_file_name(concat(["east/1", [u8(0xa0)]])), input)
      == refusal(`--drain: the word east/1\x{a0} isn't printable UTF-8 text`)

    for servers in ["west/2,west/2", "west/2,east/3,west/2"] {
      expect drain(servers, input) == refusal("--drain: the server west/2 is listed twice")
    }

    for servers in ["''", ",", "east/3,", ",east/3", "east/3,,west/2"] {
      expect drain(servers, input)
        == refusal("--drain has to give servers joined by commas, such as east/3,west/1")
    }

    run = drain("east/3 --drain west/2", input)
    expect (run.exit_code, run.stdout) == (2, "")
  })
}

test "the size can't be above the number of servers that aren't drained" with scenarios {
  with_tool(() => {
    expect drain("east/3", "acme east/1 west/1\n", "--size 5 --mend")
      == refusal("--size is above the fleet's number of servers that aren't drained, 4")
    expect drain("east/1,east/2,east/3,west/1,west/2", "acme\n")
      == refusal("--size is above the fleet's number of servers that aren't drained, 0")
    expect drain("east/3", "acme\n", "--size 4")
      == assigned("acme east/1 east/2 west/1 west/2\n", "Kept 0, moved 0, added 1.")
  })
}
