import ./assignments { Assignment }

// Gives each tenant's fate and its servers in order of their names.
fn assigned(servers: Str, lines: [Str], size: Size, need: Positive, may_move: Bool) -> List<Text> {
  var fleet = Inventory.new()
  fleet.add_line(servers)
  var assignment = Assignment.new(fleet)
  for line in lines { assignment.add_line(line) }

  request = Request { size, need, seed: 0, may_move }
  placement = assign(assignment.inventory.completed_by(fleet), assignment.tenants, request)
  List.filled_by(lines.size, at => {
    tenant = placement.tenants[at]
    names = tenant.servers.map(server => placement.inventory.server_names[server])
    "{placement.fates[at].name} {tenant.name} {names.sorted().join(" ")}"
  })
}

test "a tenant that moves doesn't count against a later one" {
  // b would take both of the others down.
  expect assigned("e/1 e/2 e/3 e/4", ["a e/1", "b e/1 e/2 e/3", "c e/2"], 1, 1, true)
    == ["kept a e/1", "moved b e/3", "kept c e/2"]
}

test "those that move are placed before new ones, and after all that stay" {
  lines: List<Str> = ["new", "a e/1", "b e/1", "c e/2"]
  expect assigned("e/1 e/2 e/3", lines, 1, 1, true) fails :no_room("new")
  expect assigned("e/1 e/2", lines, 1, 1, true) fails :no_room("b")
}

test "nobody moves without leave, even if there's no room for an earlier tenant" {
  expect assigned("e/1", ["new", "a e/1", "b e/1", "c e/1"], 1, 1, false) fails :has_to_move("b")
}

test "a tenant has to move if it misses a zone that nobody uses, or has too few servers" {
  expect assigned("e/1 w/1", ["a e/1"], 2, 1, true) == ["moved a e/1 w/1"]
  expect assigned("e/1 e/2", ["a e/1"], 2, 2, true) == ["moved a e/1 e/2"]
}
