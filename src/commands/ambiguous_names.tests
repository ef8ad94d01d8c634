// Gives an audit files in which one name is written in two ways.
import unicode
import server/scenarios { run_command }
import ../main { audit_with, fleet_refusal, refusal, with_tool }

test "two ways to write an accent can't hide a dangerous pair" with scenarios {
  with_tool(() => {
    (joined, apart) = ("caf\u{e9}/1", "cafe\u{301}/1")
    expect run_command("audit - --need 1", input: "a {joined}\nb {apart}\n")
      == refusal("the server {apart} is written in two ways that look the same")

    // Either way will do if the file keeps to it.
    for name in [joined, apart] {
      expect run_command("audit - --need 1", input: "a {name}\nb {name}\n").stdout
        .contains("Dangerous pairs: 2\n")
    }
  })
}

test "two ways to write an accent can't split a tenant in two" with scenarios {
  with_tool(() => {
    // With all four of its servers, the café would take b down.
    input = "caf\u{e9} e/1 e/2\ncafe\u{301} e/3 e/4\nb e/2 e/3\n"
    expect run_command("audit - --need 1", input: input)
      == refusal("the tenant cafe\u{301} is written in two ways that look the same")
  })
}

test "two ways to write an accent can't split a zone in two" with scenarios {
  with_tool(() => {
    expect run_command("audit - --need 1", input: "a caf\u{e9}/1\nb cafe\u{301}/2\n")
      == refusal("the zone cafe\u{301} is written in two ways that look the same")
  })
}

// Each of a tenant, a zone and a server is the first line's, in either encoding, or another one.
test "how a name is encoded never changes an audit's answer" with scenarios {
  with_tool(() => {
    names: List<Text> = ["caf\u{e9}", "cafe\u{301}", "other"]
    for first in names {
      for tenant in names {
        for server in names.flat_map(zone => names.map(name => "{zone}/{name}")) {
          input = "{first} {first}/{first}\n{tenant} {server}\n"
          expected = run_command("audit - --need 1", input: unicode.nfc(input))
          run = run_command("audit - --need 1", input: input)

          // Only a file that mixes the two encodings may be refused for it.
          is_mixed = input.contains(names[0]) and input.contains(names[1])
          if is_mixed and (run.exit_code, run.stdout) == (2, "") { continue }
          expect (run.exit_code, unicode.nfc(run.stdout)) == (expected.exit_code, expected.stdout)
        }
      }
    }
  })
}

test "a spreadsheet's quotes can't hide a dangerous pair" with scenarios {
  with_tool(() => {
    // The two tenants have the same three servers.
    input = "acme,\"e/1,w/1,w/2\"\nbirch,\"e/1,w/2,w/1\"\n"
    expect run_command("audit - --need 1", input: input)
      == refusal("the server w/2 is also written as w/2\"")
  })
}

// The ways that other programs write a list.
table Export | start: Str | gap: Str | end: Str {
  csv        | ",\""      | ","      | "\""
  json       | ": [\""    | "\", \"" | "\"],"
  python     | " ('"      | "', '"   | "')"
  postgres   | "\t\{"     | ","      | "}"
  semicolons | " "        | "; "     | ""
  prose      | " “"       | ", "     | "”."
}

test "a list's punctuation never changes an audit's answer" with scenarios {
  export = each(Export.all)
  with_tool(() => {
    servers: List<Text> = ["e/1", "e/2", "w/1"]
    var lists = List<List<Text>>()
    for first in servers {
      for second in servers.filter(server => server != first) {
        lists.push([first, second])
        lists.push([first, second] + servers.filter(server => server != first and server != second))
      }
    }

    for a in lists {
      for b in lists {
        expected = run_command("audit - --need 1", input: "a {a.join(" ")}\nb {b.join(" ")}\n")
        listed = [a, b].map(list => "{export.start}{list.join(export.gap)}{export.end}")
        run = run_command("audit - --need 1", input: "a{listed[0]}\nb{listed[1]}\n")

        // Equal lists that name each zone once write every name in one way, and aren't refused.
        is_consistent = a == b and a.count(server => server.starts_with("e/")) == 1
        if not is_consistent and (run.exit_code, run.stdout) == (2, "") { continue }
        expect (run.exit_code, run.stdout.lines().last_items(3))
          == (expected.exit_code, expected.stdout.lines().last_items(3))
      }
    }
  })
}

test "an error in a fleet names the word whose zone is written in two ways" with scenarios {
  with_tool(() => {
    expect audit_with("e/1 [e/2 e/3]\n", "acme e/1\n")
      == fleet_refusal("at [e/2, the zone [e is also written as e")
  })
}
