// Runs README.md's examples of `assign` and `audit`. If these change, so must that page.
import server/scenarios { CommandResult }
import ../main { assign_with, assigned, audit_with, with_tool }

const fleet = "east/1 east/2 east/3 east/4 east/5\nwest/1 west/2 west/3\n"

test "the README's tenants get the servers that it shows, and leave the drained one"
    with scenarios {
  with_tool(() => {
    acme = "acme   east/1 west/1 west/2  # since May\n"
    birch = "birch east/1 east/3 east/5 west/3\n"
    placed = "{acme}{birch}cedar east/3 east/4 west/2 west/3 # signed today\n"
    expect assign_with(fleet, "{acme}birch\ncedar  # signed today\n", "--size 4 --need 2")
      == assigned(placed, "Kept 1, moved 0, added 2.")

    drained = "{acme}{birch}cedar east/2 east/3 west/2 west/3 # signed today\n"
    expect assign_with(fleet, placed, "--size 4 --need 2 --mend --drain east/4")
      == assigned(drained, "Kept 2, moved 1, added 0.")
  })
}

test "the README's audit prints what it shows" with scenarios {
  with_tool(() => {
    input = "acme east/1 west/1 west/2\nbirch east/1 east/2 west/1 west/3\ncedar east/3 east/4\n"
    expected = """
      Assignment: 3 tenants on 8 servers in 2 zones (east: 5, west: 3).
      A tenant needs 2 working servers.

      dangerous pair: birch takes down acme, leaving it 1 of 3 servers
      zone rule: cedar has no server in west

      neighbors down  if this tenant overloads
                   1  birch

      Dangerous pairs: 1
      Tenants that miss a zone: 1
      Tenants with too few servers: 0

      """
    expect audit_with(fleet, input, 2) == CommandResult { exit_code: 1, stdout: expected }
  })
}
