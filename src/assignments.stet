// Reads an existing assignment, which has a line such as `acme east/1 west/3` for each tenant, and
// a fleet's file, which lists the real servers.
import ./words { BadWord, Line }

// Servers are numbered in the order that they first appear, and so are zones.
pub type Tenant { pub readonly name: Text, pub readonly servers: List<Size> }
  // A server that was here twice would count as two that work.
  claim @servers.all_distinct(server => server)

pub fn Tenant.new(name: Str) -> Tenant { Tenant { name, servers: [] } }

// Returns false if the tenant has that server already.
pub fn Tenant.add_server(edit self, server: Size) -> Bool {
  claim result == not (old @servers).has(server)
  claim @name == old @name
    and @servers == if result { old @servers + [server] } else { old @servers }

  if @servers.has(server) { return false }
  @servers.push(server)
  true
}

// The servers that a file names, and their zones.
pub type Inventory {
  pub readonly zones: List<Text> = [],
  pub readonly server_names: List<Text> = [],
  pub readonly zone_of_server: List<Size> = [],
  server_numbers: Map<Text, Size> = Map(),
}
  // No name has two numbers, which could hide an overlap.
  claim @server_names.all_distinct(name => name) and @zones.all_distinct(name => name)

  // The zones are just those that the servers' names give.
  claim @zone_of_server.size == @server_names.size and every server, zone in @zone_of_server {
    zone < @zones.size
      and is_server_name(@server_names[server])
      and @zones[zone] == zone_in(@server_names[server])
  }
  claim every zone in 0..@zones.size { @zone_of_server.has(zone) }

  claim every server, name in @server_names { @server_numbers.get(name) == server }
  claim every name, server in @server_numbers {
    server < @server_names.size and @server_names[server] == name
  }

// The tenants' servers aren't numbered by the fleet, so a fleet can't change the search for
// dangerous pairs. That search would be slow if, say, only every 64th number were used.
pub type Assignment {
  pub readonly tenants: List<Tenant> = [],
  pub readonly inventory: Inventory = Inventory {},
  pub readonly fleet: Inventory?,
  tenant_names: Set<Text> = Set(),
}
  claim if @fleet is some(fleet) {
    every name in @inventory.server_names { fleet.server_names.has(name) }
  }

  claim @tenants.all_distinct(tenant => tenant.name)
  claim every tenant in @tenants {
    every server in tenant.servers { server < @inventory.server_names.size }
  }

  claim every tenant in @tenants { @tenant_names.has(tenant.name) }
  claim every name in @tenant_names {
    any tenant in @tenants { tenant.name == name }
  }

pub spec fn zone_in(name: [u8]) -> [u8] { name[..name.find('/') else name.size] }

// It's ZONE/NAME, with one slash and something on each side.
pub spec fn is_server_name(word: [u8]) -> Bool {
  word.find('/') is some(slash) and 0 < slash < word.size - 1 and not word[slash + 1..].has('/')
}

// Returns none if the word isn't ZONE/NAME.
fn zone_of(word: Str) -> Str? {
  (zone, some(name)) = word.cut('/') else return none
  if zone.is_empty() or name.is_empty() or name.has('/') { return none }
  zone
}

// The tenant has the servers that these words name, and no others.
pub spec fn Assignment.has_servers(self, tenant: Tenant, words: [Str]) -> Bool {
  tenant.servers.size == words.size and every at, server in tenant.servers {
    @inventory.server_names.get(server) is some(name) and name == words[at]
  }
}

pub fn Assignment.new(take fleet: Inventory? = none) -> Assignment { Assignment { fleet } }

// Without a fleet, all that's known is what the tenants name.
pub fn Assignment.known(self) -> read Inventory { @fleet else @inventory }

pub fn Assignment.add_line(edit self, line: Line) {
  // A line's first name is its tenant, and all the others are that tenant's servers.
  claim if succeeds {
    if line.names.is_empty() {
      @tenants == old @tenants
    } else {
      @tenants.last() is some(added)
        and @tenants == old @tenants + [added]
        and added.name == line.names[0]
        and @has_servers(added, line.names[1..])
    }
  }

  claim (old @inventory.server_names).is_prefix_of(@inventory.server_names)

  check_comment(line)
  if line.names.first() is some(name) { @add_tenant(name, line.names[1..]) }
}

// Skipping `#42 east/1` could lose a tenant, and skipping the end of `Store #1 east/1` its servers.
fn check_comment(line: Line) {
  if line.comment.is_empty() or line.names.size > 1 { return }

  words = line.names + line.comment_words()
  if may_hide_servers(words) { fail BadWord.tenant_or_comment(words[0]) }
  if words[0] != "#" and not words[0].has('/') and may_hide_servers(words[1..]) {
    fail BadWord.name_or_comment(words[1])
  }
}

// They begin with a # that has something joined to it, and then a server.
fn may_hide_servers(words: [Str]) -> Bool {
  [first, second, ..] = words else return false
  first.starts_with("#") and first != "#" and zone_of(second) is not none
}

spec fn Assignment.allows(self, word: Str) -> Bool {
  if @fleet is some(fleet) { fleet.server_names.any(name => name == word) } else { true }
}

fn Assignment.add_tenant(edit self, name: Str, words: [Str]) {
  claim succeeds
    == (not name.has('/')
      and not (old @tenants).any(tenant => tenant.name == name)
      and (every word in words { is_server_name(word) })
      and words.all_distinct(word => word)
      and every word in words { @allows(word) })

  claim if succeeds {
    @tenants.last() is some(added)
      and @tenants == old @tenants + [added]
      and added.name == name
      and @has_servers(added, words)
  }

  // The earlier tenants' numbers go on meaning the same servers.
  claim (old @inventory.server_names).is_prefix_of(@inventory.server_names)

  // A server that nobody named could add a zone, which every tenant would then miss.
  claim every known in @inventory.server_names[(old @inventory.server_names).size..] {
    words.any(word => word == known)
  }

  if name.has('/') { fail BadWord.no_name(name) }
  if @tenant_names.has(name) { fail BadWord.repeated_tenant(name) }

  var tenant = Tenant.new(name)
  for at, word in words {
    invariant tenant.name == name and @has_servers(tenant, words[..at])

    if @fleet is some(fleet) { fleet.check_listed(word) }
    if not tenant.add_server(@inventory.number_server(word)) { fail BadWord.repeated_server(word) }
  }

  @tenant_names.add(name)
  @tenants.push(tenant)
}

pub fn Inventory.new() -> Inventory { Inventory {} }

// Adds a line of a fleet's file.
pub fn Inventory.add_line(edit self, line: Line) {
  claim if succeeds {
    @server_names == old @server_names + line.names.map(name => "{name}")
  }

  for name in line.names {
    if @server_numbers.has(name) { fail BadWord.repeated_server(name) }
    _ = @number_server(name)
  }
}

// These servers with the same numbers, and then the rest of the fleet's.
pub fn Inventory.completed_by(self, fleet: Inventory) -> Inventory {
  claim @server_names.is_prefix_of(result.server_names)
  claim every name in fleet.server_names { result.server_names.has(name) }
  claim every name in result.server_names {
    @server_names.has(name) or fleet.server_names.has(name)
  }

  var all = copy self
  for name in fleet.server_names {
    _ = all.number_server(name) catch _ { panic("a fleet's servers are all ZONE/NAME") }
  }

  all
}

pub fn Inventory.number_of(self, name: Str) -> Size? { @server_numbers.get(name) }

fn Inventory.check_listed(self, word: Str) {
  claim succeeds == @server_names.any(name => name == word)

  if @server_numbers.has(word) { return }
  if zone_of(word) is none { fail BadWord.bad_server(word) }
  fail BadWord.unknown_server(word)
}

fn Inventory.number_server(edit self, word: Str) -> Size {
  claim succeeds == is_server_name(word)
  claim if succeeds {
    result < @server_names.size and @server_names[result] == word
  }

  claim (old @server_names).is_prefix_of(@server_names)
  claim every known in @server_names[(old @server_names).size..] { known == word }

  if @server_numbers.get(word) is some(server) { return server }
  zone = zone_of(word) else fail BadWord.bad_server(word)

  zone_number = @zones.find_where(known => known == zone) else @zones.size
  if zone_number == @zones.size { @zones.push(zone) }
  server = @server_names.size
  @server_names.push(word)
  @zone_of_server.push(zone_number)
  @server_numbers[word] = server
  server
}
