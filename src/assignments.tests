import ./inventories { parse_fleet }

pub fn parse(text: Str) -> Assignment {
  var assignment = Assignment.new()
  for line in text.lines() { assignment.add_line(Line.of(line)) }
  assignment
}

test "servers are told apart by zone and name" {
  assignment = parse("# as of May\nacme a/1 b/1 # the first\n\n  café,\tb/1, a/2\nidle\n")
  expect assignment.tenants == [
    Tenant { name: "acme", servers: [0, 1] },
    Tenant { name: "café", servers: [1, 2] },
    Tenant { name: "idle", servers: [] },
  ]
  expect assignment.inventory.zones == ["a", "b"]
  expect assignment.inventory.zone_of_server == [0, 1, 0]
}

expect parse("acme a/web#1 a/web#2").tenants[0].servers == [0, 1]
expect parse("a/1 b/1") fails :no_name("a/1")
expect parse("acme " + each("a1", "/1", "a/", "a/1;b/1")) fails :bad_server(_)
expect parse("acme a/1 a/1") fails :repeated_server("a/1")
expect parse("acme a/1\nacme a/2") fails :repeated_tenant("acme")
expect parse("acme\u{1b}[2J a/1") fails :hidden(_, _)

const blanks = ascii_set(" \t,")

fn is_skipped(line: Str) -> Bool {
  var assignment = Assignment.new()
  assignment.add_line(Line.of(line)) catch _ { return false }
  assignment.tenants.is_empty()
}

test "a name and a server are read or refused, and never skipped, whatever the name" {
  (start, end) = each(("", ""), ("", "42"), ("#", ""))
  for code in 0..=0x10ffff {
    c = Char.of(u32(code)) else continue
    name = "{start}{c}{end}"

    // Only a # that stands alone says that this is a comment.
    expect is_skipped("{name} e/1") == (name.trim_chars(blanks) == "#")
  }
}

test "a line that begins with # is skipped just if it doesn't go on like a tenant's" {
  (indent, gap) = each(("", " "), (" \t", "\t"), (",", ", "))
  for first in ["#42", "##", "#e/1", "#caf\u{e9}"] {
    for server in ["e/1", "e/1{gap}and more", "\"e/1\"", "e/1\u{200b}", "#e/1"] {
      expect not is_skipped("{indent}{first}{gap}{server}")
      expect is_skipped("{indent}#{gap}{first}{gap}{server}")
    }

    for remark in ["", "e", "e/", "/1", "e/1/2", "e//1", "was{gap}e/1", "#{gap}e/1"] {
      expect is_skipped("{indent}{first}{gap}{remark}")
    }
  }
}

// Returns how many servers the line's tenant has, or none if the line is refused.
fn servers_read(line: Str) -> Size? {
  parse(line).tenants.sum(tenant => tenant.servers.size) catch _ { none }
}

test "servers after a name of two words are never lost to a comment, whatever the second word" {
  (start, end) = each(("", ""), ("", "42"), ("#", ""))
  for code in 0..=0x10ffff {
    c = Char.of(u32(code)) else continue
    word = "{start}{c}{end}"

    // Only a # that stands alone says that the rest is a comment.
    expect (servers_read("Store {word} e/1") == 0) == (word.trim_chars(blanks) == "#")
  }
}

test "a comment is refused just if it may hide a name's end and its servers" {
  gap = each(" ", "\t", " , ")
  for word in ["#1", "##", "#e/1", "#caf\u{e9}"] {
    for rest in ["e/1", "e/1{gap}and more", "\"e/1\"", "e/1\u{200b}", "#e/1"] {
      comment = "{gap}{word}{gap}{rest}"
      for start in ["Store", "{gap}Store", "#Store"] {
        expect servers_read(start + comment) is none
      }

      for start in ["Store{gap}#", "#", "#{gap}Store"] { expect servers_read(start + comment) == 0 }
      expect servers_read("Store{gap}w/1{comment}") == 1
      expect parse("w/1{comment}") fails :no_name("w/1")
      expect parse_fleet("w/1{comment}").server_names == ["w/1"]
    }

    for rest in ["", "e", "e/", "/1", "e/1/2", "was{gap}e/1", "#{gap}e/1"] {
      expect servers_read("Store{gap}{word}{gap}{rest}") == 0
    }
  }
}

expect parse("株式会社 東京/一 zürich/№1 दिल्ली/१").inventory.zones == ["東京", "zürich", "दिल्ली"]

test "any bytes are read or refused, without a panic" (lines: List<List<u8>>) {
  var assignment = Assignment.new()
  for line in lines {
    assignment.add_line(Line.of(line)) catch _ { return }
  }
}
