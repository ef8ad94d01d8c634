// The lists that the command line takes.
import ./numbers { Positive }
import ./plans { SizeRange }
import ./topologies { Topology }

fn parse_positive(text: Str) -> Positive? { Positive.of(try text.trim().to_int()) }

// Reads each zone's number of servers, as in "4,4,3".
pub fn parse_zones(text: Str) -> Topology? {
  var zones = List<Positive>()
  for part in text.split(',') { zones.push(try parse_positive(part)) }
  Topology.of(zones)
}

// Reads sizes and ranges of them, as in "3-6,9".
pub fn parse_sizes(text: Str) -> List<SizeRange>? {
  var ranges = List<SizeRange>()
  for part in text.split(',') {
    (start, end) = part.cut('-')
    first = try parse_positive(start)
    last = try parse_positive(end else start)
    if first > last { return none }
    ranges.push(SizeRange { first, last })
  }

  ranges
}

// Reads servers' names, as in "east/3,west/1".
pub fn parse_servers(text: Str) -> List<Text>? {
  var names = List<Text>()
  for part in text.split(',') {
    name = part.trim()
    if name.is_empty() { return none }
    names.push(name)
  }

  names
}

expect parse_zones("4, 4,3")?.servers == 11
expect parse_zones(each("", "4,", "4,0", "4,-1", "4.5", "9223372036854775807,1")) is none

expect parse_sizes("3-6,9") == [SizeRange { first: 3, last: 6 }, SizeRange { first: 9, last: 9 }]
expect parse_sizes(each("", "0", "-3", "3-", "6-3", "1-2-3", "3,,4", "x")) is none

expect parse_servers("w/1, e/3,e/1") == ["w/1", "e/3", "e/1"]
expect parse_servers(each("", " ", ",", "e/1,", ",e/1", "e/1, ,e/2")) is none
