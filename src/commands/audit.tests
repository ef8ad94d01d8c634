// Runs `audit`, on fixed examples and against a plain model.
import server/scenarios { CommandResult, run_command, write_file }
import ../audit_model { Line, Server, expected_audit }
import ../main { audit_with, with_tool }

test "an audit lists each kind of finding, and exits with 1" with scenarios {
  with_tool(() => {
    write_file(
      "tenants",
      """
        acme   a/1 b/1 c/1
        birch  a/1 b/1 c/2 c/3
        cedar  a/2 b/1 c/1
        delta  a/2 a/3 c/3
        elm    b/2
        """,
    )
    expected = """
      Assignment: 5 tenants on 8 servers in 3 zones (a: 3, b: 2, c: 3).
      A tenant needs 2 working servers.

      dangerous pair: birch takes down acme, leaving it 1 of 3 servers
      dangerous pair: cedar takes down acme, leaving it 1 of 3 servers
      dangerous pair: acme takes down cedar, leaving it 1 of 3 servers
      zone rule: delta has no server in b
      zone rule: elm has no server in a, c
      too few servers: elm has 1, so it's down already

      neighbors down  if this tenant overloads
                   1  acme
                   1  birch
                   1  cedar

      Dangerous pairs: 3
      Tenants that miss a zone: 2
      Tenants with too few servers: 1

      """
    expect run_command("audit tenants --need 2") == CommandResult { exit_code: 1, stdout: expected }
  })
}

test "a tenant that's down already is nobody's victim, but can take another down" with scenarios {
  with_tool(() => {
    input = """
      acme east/1 west/1
      birch east/1
      cedar east/1 east/2 west/1 west/2
      delta east/2 west/3

      """
    expected = """
      Assignment: 4 tenants on 5 servers in 2 zones (east: 2, west: 3).
      A tenant needs 2 working servers.

      dangerous pair: birch takes down acme, leaving it 1 of 2 servers
      dangerous pair: cedar takes down acme, leaving it 0 of 2 servers
      zone rule: birch has no server in west
      too few servers: birch has 1, so it's down already
      dangerous pair: cedar takes down delta, leaving it 1 of 2 servers

      neighbors down  if this tenant overloads
                   2  cedar
                   1  birch

      Dangerous pairs: 3
      Tenants that miss a zone: 1
      Tenants with too few servers: 1

      """
    expect run_command("audit - --need 2", input: input)
      == CommandResult { exit_code: 1, stdout: expected }
  })
}

test "the tenant that takes down the most is ranked first" with scenarios {
  with_tool(() => {
    report = run_command("audit - --need 1", input: "x a/1\ny a/1 a/2\nz a/1 a/2 a/3\n").stdout
    expect report.contains("overloads\n             2  z\n             1  y\n\n")
  })
}

test "an audit exits with 0 only if it finds nothing" with scenarios {
  with_tool(() => {
    safe = "x a/1 b/1\r\ny a/1 b/2\r\n"
    expected = """
      Assignment: 2 tenants on 3 servers in 2 zones (a: 1, b: 2).
      A tenant needs 1 working server.

      Dangerous pairs: 0
      Tenants that miss a zone: 0
      Tenants with too few servers: 0

      """
    expect run_command("audit - --need 1", input: safe) == CommandResult { stdout: expected }
    expect run_command("audit - --need 2", input: safe).exit_code == 1
    expect run_command("audit - --need 3", input: safe).exit_code == 1
    expect run_command("audit - --need 1", input: safe + "z a/2").exit_code == 1
  })
}

test "with a fleet, a zone that nobody uses is missed by everybody" with scenarios {
  with_tool(() => {
    fleet = "east/1\neast/2\nwest/1\nwest/2\nnorth/1\n"
    expected = """
      Assignment: 2 tenants on 5 servers in 3 zones (east: 2, west: 2, north: 1).
      A tenant needs 1 working server.

      zone rule: acme has no server in north
      zone rule: birch has no server in north

      Dangerous pairs: 0
      Tenants that miss a zone: 2
      Tenants with too few servers: 0

      """
    expect audit_with(fleet, "acme east/1 west/1\nbirch east/2 west/2\n")
      == CommandResult { exit_code: 1, stdout: expected }
  })
}

test "the report counts the fleet's servers, and lists zones in the fleet's order" with scenarios {
  with_tool(() => {
    write_file(
      "fleet.txt",
      "# our servers\r\nnorth/1,west/1, west/2\r\n\r\neast/1\teast/2 east/3 east/4  # rack 7\r\n"
        + "#south/1 south/2\r\nwest/3 north/2 east/5",
    )
    write_file(
      "tenants.txt",
      """
        acme east/1 west/1 west/2 north/1
        birch east/1 east/2 west/1 west/3 north/1
        cedar east/3 east/4

        """,
    )
    expected = """
      Assignment: 3 tenants on 10 servers in 3 zones (north: 2, west: 3, east: 5).
      A tenant needs 2 working servers.

      dangerous pair: birch takes down acme, leaving it 1 of 4 servers
      zone rule: cedar has no server in north, west

      neighbors down  if this tenant overloads
                   1  birch

      Dangerous pairs: 1
      Tenants that miss a zone: 1
      Tenants with too few servers: 0

      """
    expect run_command("audit tenants.txt --need 2 --fleet fleet.txt")
      == CommandResult { exit_code: 1, stdout: expected }
  })
}

test "a fleet may be standard input, and may have servers that nobody uses" with scenarios {
  with_tool(() => {
    write_file("tenants.txt", "acme east/1 west/1\nbirch east/1 west/2\n")
    expected = """
      Assignment: 2 tenants on 5 servers in 2 zones (west: 3, east: 2).
      A tenant needs 1 working server.

      Dangerous pairs: 0
      Tenants that miss a zone: 0
      Tenants with too few servers: 0

      """
    fleet = "west/1 west/2 west/3\neast/1 east/2\n"
    expect run_command("audit tenants.txt --need 1 --fleet -", input: fleet)
      == CommandResult { stdout: expected }
  })
}

// None of these ways to write a line changes what it says, but `#west/9` can't follow a bare name.
table Style | start: Str        | gap: Str | end: Str {
  plain     | ""                | " "      | "\n"
  commas    | ""                | ","      | ",\r\n"
  indented  | "\n \t"           | "\t"     | " \n"
  commented | "# gone east/1\n" | " ,  "   | " #west/9 north/1\n"
  spaced    | "# gone east/1\n" | " ,  "   | " # west/9 north/1\n"
}

data Written { servers: List<Server>, style: Style }
type AuditFile = List<Written> where it.size <= 12
type Need = Int where 1 <= it <= 4

fn expect_audit(file: [Written], need: Need, fleet: Written? = none) {
  var lines = List<Line>(), input = ""
  for at, written in file {
    style = written.style
    input += "{style.start}t{at}"
    line = Line {
      number: input.count("\n") + 1,
      name: "t{at}",
      servers: distinct(written.servers),
      comment: style.end.words().map(word => "{word}"),
    }

    for server in line.servers { input += "{style.gap}{server.word}" }
    input += style.end
    lines.push(line)
  }

  run = match fleet {
    some(listed) => audit_with(fleet_file(listed), input, need)
    none => run_command("audit - --need {need}", input: input)
  }

  expect run == expected_audit(lines, need, fleet.map(listed => distinct(listed.servers)))
}

fn distinct(servers: [Server]) -> List<Server> { Set.of(servers).keys() }

fn fleet_file(fleet: Written) -> Text {
  style = fleet.style
  lines = distinct(fleet.servers).chunks(3).map(servers => servers.map(server => "{server.word}"))
  lines.map(words => "{style.start}{words.join(style.gap)}{style.end}").join("")
}

fn subsets_of(servers: [Server]) -> List<List<Server>> {
  var subsets: List<List<Server>> = [[]]
  for server in servers { subsets += subsets.map(subset => subset + [server]) }
  subsets
}

test "an audit prints what a plain model does" (file: AuditFile, need: Need) with scenarios {
  with_tool(() => expect_audit(file, need))
}

// A generated file seldom passes its audit, and some of these do.
test "an audit of any two tenants on four servers matches the model" with scenarios {
  style = each(Style.commented, Style.spaced)
  with_tool(() => {
    choices = subsets_of([:west_a, :east_1, :west_capital, :east_10])
    for first in choices {
      for second in choices {
        file = [Written { servers: first, style: :commas }, Written { servers: second, style }]
        for need in 1..=2 { expect_audit(file, need) }
      }
    }
  })
}

test "an audit with a fleet prints what a plain model does" (
  file: AuditFile,
  need: Need,
  fleet: Written,
) with scenarios {
  with_tool(() => {
    expect_audit(file, need, fleet)

    // A generated fleet seldom lists all of a file's servers, and this one does.
    servers = fleet.servers + file.flat_map(written => written.servers)
    expect_audit(file, need, Written { ..fleet, servers })
  })
}

fn pairs_in(report: Str) -> List<Text> {
  report.lines().filter(line => line.contains("angerous pair")).map(line => "{line}")
}

test "a fleet that lists an assignment's servers never changes its dangerous pairs" (
  file: AuditFile,
  need: Need,
  spare: List<Server>,
) with scenarios {
  with_tool(() => {
    tenants = file.map(written => written.servers)
    var input = ""
    for at, servers in tenants {
      input += "t{at} {distinct(servers).map(server => "{server.word}").join(" ")}\n"
    }

    fleet = fleet_file(Written { servers: spare + tenants.flatten().reversed(), style: :plain })
    expect pairs_in(audit_with(fleet + "north/1\n", input, need).stdout)
      == pairs_in(run_command("audit - --need {need}", input: input).stdout)
  })
}

test "an audit of any two tenants in any small fleet matches the model" with scenarios {
  servers = each(subsets_of([:east_1, :other_east, :west_capital, :west_a]))
  with_tool(() => {
    choices = subsets_of([:west_a, :east_1, :west_capital])
    for first in choices {
      for second in choices {
        file = [
          Written { servers: first, style: :plain },
          Written { servers: second, style: :plain },
        ]
        expect_audit(file, 1, Written { servers, style: :commented })
      }
    }
  })
}
