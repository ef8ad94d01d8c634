fn parse(text: Str) -> Assignment {
  var assignment = Assignment.new()
  for line in text.lines() { assignment.add_line(line) }
  assignment
}

test "servers are told apart by zone and name" {
  assignment = parse("# as of May\nacme a/1 b/1 # the first\n\n  café,\tb/1, a/2\nidle\n")
  expect assignment.tenants == [
    Tenant { name: "acme", servers: [0, 1] },
    Tenant { name: "café", servers: [1, 2] },
    Tenant { name: "idle", servers: [] },
  ]
  expect assignment.zones == ["a", "b"]
  expect assignment.zone_of_server == [0, 1, 0]
}

expect parse("acme a/web#1 a/web#2").tenants[0].servers == [0, 1]
expect parse("a/1 b/1") fails :no_name("a/1")
expect parse("acme " + each("a1", "/1", "a/", "a/1;b/1")) fails :bad_server(_)
expect parse("acme a/1 a/1") fails :repeated_server("a/1")
expect parse("acme a/1\nacme a/2") fails :repeated_tenant("acme")
expect parse("acme\u{1b}[2J a/1") fails :not_text

test "any bytes are read or refused, without a panic" (lines: List<List<u8>>) {
  var assignment = Assignment.new()
  for line in lines {
    assignment.add_line(line) catch _ { return }
  }
}
