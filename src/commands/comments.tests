// Which comments `audit` and `assign` skip, which they refuse, and how `assign` writes them back.
import server/scenarios { CommandResult, run_command }
import ../main { assign_with, assigned, refusal, two_by_two, with_tool }

test "comments that don't look like tenants are skipped" with scenarios {
  with_tool(() => {
    input = """
      #tenants and their servers
      #####
      # 42 east/1 west/1
      #see ops/wiki/shards
      acme east/1 west/1 #was east/2

      """
    expected = """
      Assignment: 1 tenant on 2 servers in 2 zones (east: 1, west: 1).
      A tenant needs 1 working server.

      Dangerous pairs: 0
      Tenants that miss a zone: 0
      Tenants with too few servers: 0

      """
    expect run_command("audit - --need 1", input: input) == CommandResult { stdout: expected }
  })
}

test "a comment may name servers if it follows a server, or its # stands alone" with scenarios {
  with_tool(() => {
    kept = "acme east/1 west/1 #1 east/2\nbirch east/1 west/2\ncedar east/2 west/1\n"
    expect assign_with(two_by_two, "{kept}delta # 1 east/1 west/1\n", "--size 2 --need 1")
      == assigned("{kept}delta east/2 west/2 # 1 east/1 west/1\n", "Kept 3, moved 0, added 1.")
  })
}

test "a comment keeps its spaces and commas, and a byte-order mark stays" with scenarios {
  with_tool(() => {
    expect assign_with(
      "e/a#1",
      "\u{feff},no#1,#a, b #c\t \r\n \t,\r\n\n",
      "--size 1 --need 1",
    ).stdout == "\u{feff}no#1 e/a#1 #a, b #c\t \n \t,\n\n"
    expect assign_with("e/1", "\u{feff}# all\na  e/1 \n", "--size 1 --need 1")
      == assigned("\u{feff}# all\na  e/1 \n", "Kept 1, moved 0, added 0.")
  })
}

test "a line that begins with a lone # is a comment, whatever its other words" with scenarios {
  with_tool(() => {
    expect assign_with(two_by_two, "\u{feff}# #1 east/1\r\nno#1,#a,  b\r\n", "--size 4 --need 1")
      == assigned(
        "\u{feff}# #1 east/1\nno#1 east/1 east/2 west/1 west/2 #a,  b\n",
        "Kept 0, moved 0, added 1.",
      )
  })
}

test "a # begins a comment even in a name, if the next word isn't a server" with scenarios {
  with_tool(() => {
    expect assign_with(two_by_two, "#42\nStore #1 Main east/1\n", "--size 4 --need 1") == assigned(
      "#42\nStore east/1 east/2 west/1 west/2 #1 Main east/1\n",
      "Kept 0, moved 0, added 1.",
    )
  })
}

test "a tenant whose name begins with # can't pass as a comment" with scenarios {
  with_tool(() => {
    expect run_command("audit - --need 1", input: "acme east/1 west/1\n#42 east/1 west/1\n")
      == refusal(
        "line 2: #42 looks like a tenant, but a name can't begin with #. "
          + "A space after the # makes it a comment"
      )
  })
}

test "a # in a tenant's name can't turn its servers into a comment" with scenarios {
  with_tool(() => {
    advice = "looks like part of the tenant's name, which has to be one word. "
      + "A space after the # makes it a comment"
    expect assign_with(
      two_by_two,
      "acme east/1 west/1\nStore #1 east/1 west/1\n",
      "--size 2 --need 1",
    ) == refusal("line 2: #1 {advice}")
    expect run_command("audit - --need 1", input: "acme east/1 west/1\nStore,#12b,east/2,west/2\n")
      == refusal("line 2: #12b {advice}")
  })
}
