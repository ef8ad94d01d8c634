import ./assignments { Assignment }
import ./words { Line }

// Gives each tenant's fate and its servers in order of their names.
fn assigned(
  servers: Str,
  lines: [Str],
  size: Size,
  need: Positive,
  may_move: Bool,
  drain: [Str] = [],
) -> List<Text> {
  var fleet = Inventory.new()
  fleet.add_line(Line.of(servers))
  var assignment = Assignment.new(fleet)
  for line in lines { assignment.add_line(Line.of(line)) }

  inventory = assignment.inventory.completed_by(fleet)
  drained = Set.of(drain.filter_map(name => inventory.number_of(name)))
  request = Request { size, need, seed: 0, may_move, drained }
  placement = assign(inventory, assignment.tenants, request)
  List.filled_by(lines.size, at => {
    tenant = placement.tenants[at]
    names = tenant.servers.map(server => placement.inventory.server_names[server])
    "{placement.fates[at].name} {tenant.name} {names.sorted().join(" ")}"
  })
}

test "a tenant that moves doesn't count against a later one" {
  // b would take both of the others down.
  expect assigned("e/1 e/2 e/3 e/4", ["a e/1", "b e/1 e/2 e/3", "c e/2"], 1, 1, true)
    == ["kept a e/1", "moved b e/3", "kept c e/2"]
}

test "those that move are placed before new ones, and after all that stay" {
  lines: List<Str> = ["new", "a e/1", "b e/1", "c e/2"]
  expect assigned("e/1 e/2 e/3", lines, 1, 1, true) fails :no_room("new")
  expect assigned("e/1 e/2", lines, 1, 1, true) fails :no_room("b")
}

test "nobody moves without leave, even if there's no room for an earlier tenant" {
  expect assigned("e/1", ["new", "a e/1", "b e/1", "c e/1"], 1, 1, false) fails :has_to_move("b")
}

test "a tenant has to move if it misses a zone that nobody uses, or has too few servers" {
  expect assigned("e/1 w/1", ["a e/1"], 2, 1, true) == ["moved a e/1 w/1"]
  expect assigned("e/1 e/2", ["a e/1"], 2, 2, true) == ["moved a e/1 e/2"]
}

test "a tenant leaves its drained servers, and keeps the rest" {
  expect assigned("e/1 e/2 e/3 e/4 e/5", ["a e/1 e/2 e/3"], 2, 1, true, drain: ["e/2"])
    == ["moved a e/1 e/3"]
  expect assigned("e/1 e/2 e/3 e/4", ["a e/1 e/2"], 2, 1, true, drain: ["e/1", "e/2"])
    == ["moved a e/3 e/4"]
}

test "a tenant on a drained server doesn't make its twin move" {
  expect assigned("e/1 e/2 e/3", ["a e/1 e/2", "b e/2"], 1, 1, true, drain: ["e/1"])
    == ["moved a e/3", "kept b e/2"]
}

test "a drained server is only named if the first tenant that has to move has one" {
  fleet = "e/1 e/2 e/3 e/4"
  expect assigned(fleet, ["a e/1", "b e/1 e/3 e/2", "c e/1"], 1, 1, false, drain: [
    "e/2", "e/3",
  ]) fails :has_to_leave("b", "e/3")
  expect assigned(fleet, ["a e/1", "b e/1", "c e/2"], 1, 1, false, drain: [
    "e/2",
  ]) fails :has_to_move("b")
}

test "a zone whose servers are all drained still has to be spanned" {
  expect assigned("e/1 e/2 w/1", ["a e/1 w/1"], 2, 1, true, drain: ["w/1"]) fails :no_room("a")
}
