// Reads an assignment, which has a line such as `acme east/1 west/3` for each tenant.
import ./inventories { Inventory, is_server_name, zone_of }
import ./words { BadWord, Line }

// Its servers are given by their numbers in an inventory.
pub type Tenant { pub readonly name: Text, pub readonly servers: List<Size> }
  // A server that was here twice would count as two that work.
  claim @servers.all_distinct(server => server)

pub fn Tenant.new(name: Str) -> Tenant { Tenant { name, servers: [] } }

// Returns false if the tenant has that server already.
pub fn Tenant.add_server(edit self, server: Size) -> Bool {
  claim result == not (old @servers).has(server)
  claim @name == old @name
    and @servers == if result { old @servers + [server] } else { old @servers }

  if @servers.has(server) { return false }
  @servers.push(server)
  true
}

// The tenants' servers aren't numbered by the fleet, so a fleet can't change the search for
// dangerous pairs. That search would be slow if, say, only every 64th number were used.
pub type Assignment {
  pub readonly tenants: List<Tenant> = [],
  pub readonly inventory: Inventory = Inventory.new(),
  pub readonly fleet: Inventory?,
  tenant_names: Set<Text> = Set(),
}
  claim if @fleet is some(fleet) {
    every name in @inventory.server_names { fleet.server_names.has(name) }
  }

  claim @tenants.all_distinct(tenant => tenant.name)
  claim every tenant in @tenants {
    every server in tenant.servers { server < @inventory.server_names.size }
  }

  claim every tenant in @tenants { @tenant_names.has(tenant.name) }
  claim every name in @tenant_names {
    any tenant in @tenants { tenant.name == name }
  }

// The tenant has the servers that these words name, and no others.
pub spec fn Assignment.has_servers(self, tenant: Tenant, words: [Str]) -> Bool {
  tenant.servers.size == words.size and every at, server in tenant.servers {
    @inventory.server_names.get(server) is some(name) and name == words[at]
  }
}

pub fn Assignment.new(take fleet: Inventory? = none) -> Assignment { Assignment { fleet } }

// Without a fleet, all that's known is what the tenants name.
pub fn Assignment.known(self) -> read Inventory { @fleet else @inventory }

pub fn Assignment.add_line(edit self, line: Line) {
  // A line's first name is its tenant, and all the others are that tenant's servers.
  claim if succeeds {
    if line.names.is_empty() {
      @tenants == old @tenants
    } else {
      @tenants.last() is some(added)
        and @tenants == old @tenants + [added]
        and added.name == line.names[0]
        and @has_servers(added, line.names[1..])
    }
  }

  claim (old @inventory.server_names).is_prefix_of(@inventory.server_names)

  check_comment(line)
  if line.names.first() is some(name) { @add_tenant(name, line.names[1..]) }
}

// Skipping `#42 east/1` could lose a tenant, and skipping the end of `Store #1 east/1` its servers.
fn check_comment(line: Line) {
  if line.comment.is_empty() or line.names.size > 1 { return }

  words = line.names + line.comment_words()
  if may_hide_servers(words) { fail BadWord.tenant_or_comment(words[0]) }
  if words[0] != "#" and not words[0].has('/') and may_hide_servers(words[1..]) {
    fail BadWord.name_or_comment(words[1])
  }
}

// They begin with a # that has something joined to it, and then a server.
fn may_hide_servers(words: [Str]) -> Bool {
  [first, second, ..] = words else return false
  first.starts_with("#") and first != "#" and zone_of(second) is not none
}

spec fn Assignment.allows(self, word: Str) -> Bool {
  if @fleet is some(fleet) { fleet.server_names.any(name => name == word) } else { true }
}

fn Assignment.add_tenant(edit self, name: Str, words: [Str]) {
  claim succeeds
    == (not name.has('/')
      and not (old @tenants).any(tenant => tenant.name == name)
      and (every word in words { is_server_name(word) })
      and words.all_distinct(word => word)
      and every word in words { @allows(word) })

  claim if succeeds {
    @tenants.last() is some(added)
      and @tenants == old @tenants + [added]
      and added.name == name
      and @has_servers(added, words)
  }

  // The earlier tenants' numbers go on meaning the same servers.
  claim (old @inventory.server_names).is_prefix_of(@inventory.server_names)

  // A server that nobody named could add a zone, which every tenant would then miss.
  claim every known in @inventory.server_names[(old @inventory.server_names).size..] {
    words.any(word => word == known)
  }

  if name.has('/') { fail BadWord.no_name(name) }
  if @tenant_names.has(name) { fail BadWord.repeated_tenant(name) }

  var tenant = Tenant.new(name)
  for at, word in words {
    invariant tenant.name == name and @has_servers(tenant, words[..at])

    if @fleet is some(fleet) { fleet.check_listed(word) }
    if not tenant.add_server(@inventory.number_server(word)) { fail BadWord.repeated_server(word) }
  }

  @tenant_names.add(name)
  @tenants.push(tenant)
}
