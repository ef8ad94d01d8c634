// Gives `audit` and `assign` files that they have to refuse.
import server/scenarios { run_command }
import ../main { assign_with, audit_with, fleet_refusal, refusal, two_by_two, with_tool }

test "an audit refuses a file that it can't trust" with scenarios {
  with_tool(() => {
    expect run_command("audit gone --need 1") == refusal("\"gone\": no such file or folder")
    expect run_command("audit - --need 1", input: "# nobody\n")
      == refusal("the assignment has no servers in it")
    expect run_command("audit - --need 1", input: "acme\nbirch # signed today\n")
      == refusal("the assignment has no servers in it")
    expect run_command("audit - --need 1", input: "x a/1\n\ny a1\n")
      == refusal("line 3: expected a server as ZONE/NAME, but found a1")
  })
}

test "an audit says which line it refuses, and why" with scenarios {
  with_tool(() => {
    expect run_command("audit - --need 1", input: "x a/1\n# x a/2\nx a/3\n")
      == refusal("line 3: the tenant x already has a line")
    expect run_command("audit - --need 2", input: "x a/1 b/1,a/1\n")
      == refusal("line 1: the server a/1 is listed twice")
    expect run_command("audit - --need 1", input: "x a/1\na/1 b/1\n")
      == refusal("line 2: expected a tenant's name, with no slash, but found a/1")
  })
}

test "a byte-order mark isn't part of the first name" with scenarios {
  with_tool(() => {
    expect run_command("audit - --need 1", input: "\u{feff}x a/1\nx a/2\n")
      == refusal("line 2: the tenant x already has a line")
  })
}

test "an audit refuses a fleet that it can't trust, and says that it's the fleet" with scenarios {
  with_tool(() => {
    input = "acme east/1 west/1\n"
    expect run_command("audit - --need 1 --fleet gone", input: input)
      == fleet_refusal("\"gone\": no such file or folder")
    for empty in ["", "\n, \n#east/1 west/1\n"] {
      expect audit_with(empty, input) == fleet_refusal("it has no servers in it")
    }

    expect audit_with("east/1 west/1\neast/2 west/1\n", input)
      == fleet_refusal("line 2: the server west/1 is listed twice")
    expect audit_with("east/1 west/1,east/1\n", input)
      == fleet_refusal("line 1: the server east/1 is listed twice")
    for word in ["east", "east/", "/1", "east/1/2"] {
      expect audit_with("east/1 west/1\n\n{word} east/2\n", input)
        == fleet_refusal("line 3: expected a server as ZONE/NAME, but found {word}")
    }

    expect audit_with("east/1 west/1\neast/1;\n", input)
      == fleet_refusal("the server east/1; is also written as east/1")
    expect audit_with("east/1 west/1 east/\u{e9} east/e\u{301}\n", input)
      == fleet_refusal("the server east/e\u{301} is written in two ways that look the same")
  })
}

test "a fleet and an assignment can't both be standard input" with scenarios {
  with_tool(() => {
    expect run_command("audit - --need 1 --fleet -", input: "east/1 west/1\n")
      == refusal("the assignment and the fleet can't both be standard input")
  })
}

test "with a fleet, a misspelled server can't hide a dangerous pair" with scenarios {
  with_tool(() => {
    fleet = "east/web1 east/web2\nwest/web1 west/web2\n"
    expect audit_with(fleet, "acme east/web1 west/web1\nbirch east/Web1 west/web1\n")
      == refusal("line 2: the server east/Web1 isn't in the fleet")
  })
}

test "with a fleet, an assignment's names are compared exactly and checked as ever" with scenarios {
  with_tool(() => {
    fleet = "e/1 e/caf\u{e9}\n"
    for word in ["E/1", "e/01", "e/1#note", "e/1;", "\u{435}/1", "e/\u{ff11}", "e/cafe\u{301}"] {
      expect audit_with(fleet, "a e/1\n\nb e/1 {word} e/8\nc e/9\n")
        == refusal("line 3: the server {word} isn't in the fleet")
    }

    for input in ["", "a\n", "a e1\n", "a e/1 e/1\n", "a e/1\na: e/1\n", "a e/1\n#42 e/9\n"] {
      run = audit_with(fleet, input)
      expect run.exit_code == 2 and run == run_command("audit - --need 1", input: input)
    }
  })
}

test "assigning refuses the files that an audit does, even with --mend" with scenarios {
  with_tool(() => {
    options = "--size 2 --need 1 --mend"
    expect assign_with(two_by_two, "acme east/1 west/1\nbirch east/9 west/2\ncedar\n", options)
      == refusal("line 2: the server east/9 isn't in the fleet")
    for fleet in [two_by_two, "", "east/1 east/1", "east/1 west/1 west/1;"] {
      for input in ["a e1", "a east/1 east/1", "a\na", "a east/1\na:", "#42 east/1", "a\rb"] {
        run = assign_with(fleet, input, options)
        expect run.exit_code == 2 and run == audit_with(fleet, input)
      }
    }

    for empty in ["", "# nobody\n"] {
      expect assign_with(two_by_two, empty, options)
        == refusal("the assignment has no tenants in it")
    }

    expect assign_with(two_by_two, "a\na:\n", options)
      == refusal("the tenant a: is also written as a")
    expect assign_with(two_by_two, "acme east/1 west/1\nacme:\n", "--size 2 --need 1")
      == refusal("the tenant acme: is also written as acme")
    expect run_command("assign gone --fleet fleet {options}")
      == refusal("\"gone\": no such file or folder")
    expect run_command("assign - --fleet - {options}", input: two_by_two)
      == refusal("the assignment and the fleet can't both be standard input")
  })
}
