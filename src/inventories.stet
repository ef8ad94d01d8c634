// Numbers the servers that a file names, and their zones, in the order that they first appear. A
// fleet's file has nothing else, and lists the real servers.
import ./words { BadWord, Line, check_argument }

pub type Inventory {
  pub readonly zones: List<Text> = [],
  pub readonly server_names: List<Text> = [],
  pub readonly zone_of_server: List<Size> = [],
  server_numbers: Map<Text, Size> = Map(),
}
  // No name has two numbers, which could hide an overlap.
  claim @server_names.all_distinct(name => name) and @zones.all_distinct(name => name)

  // The zones are just those that the servers' names give.
  claim @zone_of_server.size == @server_names.size and every server, zone in @zone_of_server {
    zone < @zones.size
      and is_server_name(@server_names[server])
      and @zones[zone] == zone_in(@server_names[server])
  }
  claim every zone in 0..@zones.size { @zone_of_server.has(zone) }

  claim every server, name in @server_names { @server_numbers.get(name) == server }
  claim every name, server in @server_numbers {
    server < @server_names.size and @server_names[server] == name
  }

pub spec fn zone_in(name: [u8]) -> [u8] { name[..name.find('/') else name.size] }

// It's ZONE/NAME, with one slash and something on each side.
pub spec fn is_server_name(word: [u8]) -> Bool {
  word.find('/') is some(slash) and 0 < slash < word.size - 1 and not word[slash + 1..].has('/')
}

// Returns none if the word isn't ZONE/NAME.
pub fn zone_of(word: Str) -> Str? {
  (zone, some(name)) = word.cut('/') else return none
  if zone.is_empty() or name.is_empty() or name.has('/') { return none }
  zone
}

pub fn Inventory.new() -> Inventory { Inventory {} }

// Adds a line of a fleet's file.
pub fn Inventory.add_line(edit self, line: Line) {
  claim if succeeds {
    @server_names == old @server_names + line.names.map(name => "{name}")
  }

  for name in line.names {
    if @server_numbers.has(name) { fail BadWord.repeated_server(name) }
    _ = @number_server(name)
  }
}

// These servers with the same numbers, and then the rest of the fleet's.
pub fn Inventory.completed_by(self, fleet: Inventory) -> Inventory {
  claim @server_names.is_prefix_of(result.server_names)
  claim every name in fleet.server_names { result.server_names.has(name) }
  claim every name in result.server_names {
    @server_names.has(name) or fleet.server_names.has(name)
  }

  var all = copy self
  for name in fleet.server_names {
    _ = all.number_server(name) catch _ { panic("a fleet's servers are all ZONE/NAME") }
  }

  all
}

pub fn Inventory.number_of(self, name: Str) -> Size? { @server_numbers.get(name) }

// Returns the numbers of the servers that the command line names, each of which it may name once.
pub fn Inventory.look_up(self, names: [Text]) -> Set<Size> {
  claim if succeeds {
    every server, name in @server_names { result.has(server) == names.has(name) }
  }

  var servers = Set<Size>()
  for at, name in names {
    invariant every server, known in @server_names { servers.has(server) == names[..at].has(known) }

    check_argument(name)
    server = @number_of(name) else fail BadWord.unknown_server(name)
    if not servers.add(server) { fail BadWord.repeated_server(name) }
  }

  servers
}

pub fn Inventory.check_listed(self, word: Str) {
  claim succeeds == @server_names.any(name => name == word)

  if @server_numbers.has(word) { return }
  if zone_of(word) is none { fail BadWord.bad_server(word) }
  fail BadWord.unknown_server(word)
}

// Returns the server's number, and gives it one if it's new.
pub fn Inventory.number_server(edit self, word: Str) -> Size {
  claim succeeds == is_server_name(word)
  claim if succeeds {
    result < @server_names.size and @server_names[result] == word
  }

  claim (old @server_names).is_prefix_of(@server_names)
  claim every known in @server_names[(old @server_names).size..] { known == word }

  if @server_numbers.get(word) is some(server) { return server }
  zone = zone_of(word) else fail BadWord.bad_server(word)

  zone_number = @zones.find_where(known => known == zone) else @zones.size
  if zone_number == @zones.size { @zones.push(zone) }
  server = @server_names.size
  @server_names.push(word)
  @zone_of_server.push(zone_number)
  @server_numbers[word] = server
  server
}
