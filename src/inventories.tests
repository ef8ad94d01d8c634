pub fn parse_fleet(text: Str) -> Inventory {
  var fleet = Inventory.new()
  for line in text.lines() { fleet.add_line(Line.of(line)) }
  fleet
}

test "a fleet has any number of servers to a line, and every comment in it is skipped" {
  fleet = parse_fleet("# ours\nw/1,e/1,\te/2 # e/3\n\n#42 n/1\n#s/1 s/2\n w/2")
  expect fleet.server_names == ["w/1", "e/1", "e/2", "w/2"]
  expect fleet.zones == ["w", "e"]
}

test "any bytes are read as a fleet or refused, without a panic" (lines: List<List<u8>>) {
  var fleet = Inventory.new()
  for line in lines {
    fleet.add_line(Line.of(line)) catch _ { return }
  }
}
