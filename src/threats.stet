// Finds the dangerous pairs, in which one tenant's overload alone takes the other down.
part proofs/threats

import ./assignments { Tenant }
import ./counting { sharing_is_mutual, working }
import ./numbers { Positive }

// The victim has enough servers, but not while the other tenant overloads.
pub spec fn takes_down(tenants: [Tenant], noisy: Int, victim: Int, need: Int) -> Bool {
  0 <= noisy < tenants.size
    and 0 <= victim < tenants.size
    and noisy != victim
    and working(tenants[victim].servers, tenants[noisy].servers)
      < need
      <= tenants[victim].servers.size
}

// How many of the servers still work while the swamped ones are overloaded.
pub fn servers_left(servers: [Size], swamped: [Size]) -> Size {
  claim result == working(servers, swamped)

  servers.count(server => not swamped.has(server))
}

// A sketch has one of 64 bits set for each of a tenant's servers, so a clear bit rules a server
// out.
fn bit_of(server: Size) -> u64 { u64(1) << (server % 64) }

fn sketch_of(servers: [Size]) -> u64 {
  claim result == sketched(servers)

  var sketch: u64 = 0
  for server in servers { sketch |= bit_of(server) }

  sketch
}

// How many servers the sketches show to be working, which may be fewer than really are.
fn bits_left(sketch: u64, swamped: u64) -> Int { (sketch & ~swamped).count_ones() }

// Many servers would set nearly all of 64 bits, so a wide sketch deals them out to several words.
type Width = Size where it >= 1

// With about eight bits for each server of an average tenant, most bits stay clear.
fn width_for(average_size: Int) -> Width { Width(1 + average_size / 8) }

fn word_of(server: Size, width: Width) -> Size { server / 64 % width }

fn wide_sketch_of(servers: [Size], width: Width) -> List<u64> {
  claim is_wide_sketch(result, servers, width)

  var words = List<u64>.filled(width, 0)
  for server in servers { words[word_of(server, width)] |= bit_of(server) }

  words
}

fn wide_bits_left(words: [u64], swamped_words: [u64]) -> Int {
  proved require words.size == swamped_words.size
  claim result == bits_left_before(words, swamped_words, words.size)

  var left = 0
  for word, bits in words { left += bits_left(bits, swamped_words[word]) }

  left
}

// With its sketch here, most tenants can be ruled out without fetching their servers from memory.
data Holder { position: Size, sketch: u64 }

// The tenants with their wide sketches, and for each server those that hold it.
pub type Index {
  pub readonly tenants: List<Tenant>,
  holders: Map<Size, List<Holder>>,
  width: Width,
  wide_sketches: List<List<u64>>,  // empty for a tenant that has no servers
}
  claim lists_holders(@holders, @tenants) and lists_only_holders(@holders, @tenants)
  claim @wide_sketches.size == @tenants.size and every position, words in @wide_sketches {
    @tenants[position].servers.is_empty()
      or is_wide_sketch(words, @tenants[position].servers, @width)
  }

spec fn is_listed(
  holders: Map<Size, List<Holder>>,
  server: Size,
  position: Int,
  sketch: u64,
) -> Bool {
  holders.get(server) is some(listed)
    and any holder in listed { holder.position == position and holder.sketch == sketch }
}

spec fn lists_holders(holders: Map<Size, List<Holder>>, tenants: [Tenant]) -> Bool {
  every position, tenant in tenants {
    every server in tenant.servers {
      is_listed(holders, server, position, sketched(tenant.servers))
    }
  }
}

spec fn lists_only_holders(holders: Map<Size, List<Holder>>, tenants: [Tenant]) -> Bool {
  every _, listed in holders {
    every holder in listed {
      holder.position < tenants.size and not tenants[holder.position].servers.is_empty()
    }
  }
}

pub fn Index.of(tenants: [Tenant]) -> Index {
  claim result.tenants == tenants

  held = tenants.sum(tenant => tenant.servers.size)
  var index = Index.vacant(tenants, held / max(tenants.size, 1))
  for position, tenant in tenants {
    if not tenant.servers.is_empty() { index.put(position, tenant) }
  }

  index
}

// These tenants without their servers, which `put` then gives them, about `typical_size` each.
pub fn Index.vacant(tenants: [Tenant], typical_size: Size) -> Index {
  claim result.tenants.size == tenants.size
  claim every position, tenant in result.tenants {
    tenant.name == tenants[position].name and tenant.servers.is_empty()
  }

  width = width_for(typical_size)
  Index {
    tenants: tenants.map(tenant => Tenant.new(tenant.name)),
    holders: Map(),
    width,
    wide_sketches: List.filled(tenants.size, List<u64>()),
  }
}

pub fn Index.put(edit self, position: Size, take tenant: Tenant) {
  require position < @tenants.size, not tenant.servers.is_empty()
  claim @tenants == (old @tenants).with_item_at(position, old tenant)

  holder = Holder { position, sketch: sketch_of(tenant.servers) }
  for at, server in tenant.servers {
    invariant lists_holders(@holders, @tenants)
    invariant lists_only_holders(@holders, @tenants.with_item_at(position, tenant))
    invariant every earlier in tenant.servers[..at] {
      is_listed(@holders, earlier, position, holder.sketch)
    }

    add_holder(edit @holders, server, holder)
  }

  @wide_sketches[position] = wide_sketch_of(tenant.servers, @width)
  @tenants[position] = tenant
}

fn add_holder(edit holders: Map<Size, List<Holder>>, server: Size, holder: Holder) {
  claim is_listed(holders, server, holder.position, holder.sketch)
  claim every other: Size, position: Int, sketch: u64 {
    if is_listed(old holders, other, position, sketch) {
      is_listed(holders, other, position, sketch)
    }
  }

  claim every key, listed in holders {
    every each in listed {
      each == holder or ((old holders).get(key) is some(had) and had.has(each))
    }
  }

  holders.get_or_insert(server, []).push(holder)
}

// Their overload would leave fewer than `need` of these servers working, or they would be left with
// fewer than `their_need`.
pub spec fn clashes(servers: [Size], theirs: [Size], need: Int, their_need: Int) -> Bool {
  not theirs.is_empty()
    and (working(servers, theirs) < need or working(theirs, servers) < their_need)
}

// A search for the tenants that clash with these servers, whose wide sketch is `words`.
data Query {
  servers: [Size],
  words: [u64],
  need: Int,
  their_need: Int = 0,
  skipped: Size? = none,  // the position of a tenant to leave out
}

spec fn Query.asks_for(self, tenants: [Tenant], position: Int) -> Bool {
  tenants.get(position) is some(tenant)
    and not (@skipped is some(skipped) and skipped == position)
    and clashes(@servers, tenant.servers, @need, @their_need)
}

type Wanted = first | all

// A server with its holders, so that sorting doesn't look them up again.
data Load { server: Size, holders: [Holder] }

// Returns the positions of the tenants that the query asks for. Each of them leaves fewer than
// `enough` of the servers working, and so holds at least one of any `enough`. That's why it will do
// to try the holders of that many of the quietest.
inline fn Index.find(self, query: Query, enough: Size, wanted: Wanted) -> List<Size> {
  spec servers = query.servers
  proved require enough <= servers.size and is_wide_sketch(query.words, servers, @width)
  proved require every position, tenant in @tenants {
    if query.asks_for(@tenants, position) { working(servers, tenant.servers) < enough }
  }

  claim result.all_distinct(position => position)
  claim every position in result { query.asks_for(@tenants, position) }
  claim every position in 0..@tenants.size {
    if query.asks_for(@tenants, position) {
      if wanted == :all { result.has(position) } else { not result.is_empty() }
    }
  }

  var quietest = query.servers.map(server => Load { server, holders: @holders_of(server) })
  quietest.sort_by_int(load => load.holders.size)
  sketch = sketch_of(query.servers)
  var found = Set<Size>()
  for at, load in quietest[..enough] {
    invariant every position in found { query.asks_for(@tenants, position) }
    invariant every position, tenant in @tenants {
      if query.asks_for(@tenants, position) and not found.has(position) {
        every tried in quietest[..at] { not tenant.servers.has(tried.server) }
      }
    }

    for next, holder in load.holders {
      invariant every position in found { query.asks_for(@tenants, position) }
      invariant every position, tenant in @tenants {
        if query.asks_for(@tenants, position) and not found.has(position) {
          (every tried in quietest[..at] { not tenant.servers.has(tried.server) })
            and every tried in load.holders[..next] {
              tried.position != position or tried.sketch != sketched(tenant.servers)
            }
        }
      }

      proof sketches_undercount(servers, @tenants[holder.position].servers)
      proof sketches_undercount(@tenants[holder.position].servers, servers)

      // Nearly all holders stop here, so this test decides how long a search takes.
      if bits_left(sketch, holder.sketch) >= query.need
          and bits_left(holder.sketch, sketch) >= query.their_need {
        continue
      }

      if @is_new_match(query, holder.position, found) {
        if wanted == :first { return [holder.position] }
        found.add(holder.position)
      }
    }
  }

  prove every position, tenant in @tenants {
    if query.asks_for(@tenants, position) { found.has(position) }
  } by {
    a_threat_holds_one(servers, quietest.map(load => load.server), tenant.servers, enough)
  }

  found.keys()
}

// The wide sketches nearly always settle this. Comparing the servers is slow, so it comes last.
inline fn Index.is_new_match(self, query: Query, position: Size, found: Set<Size>) -> Bool {
  proved require position < @tenants.size and not @tenants[position].servers.is_empty()
  proved require is_wide_sketch(query.words, query.servers, @width)
  claim result == (query.asks_for(@tenants, position) and not found.has(position))

  if query.skipped == position { return false }

  words = query.words
  their_words = @wide_sketches[position]
  spec held = @tenants[position].servers
  proof wide_sketches_undercount(query.servers, words, held, their_words, @width)
  proof wide_sketches_undercount(held, their_words, query.servers, words, @width)
  may_fall = wide_bits_left(words, their_words) < query.need
  they_may_fall = query.their_need > 0 and wide_bits_left(their_words, words) < query.their_need
  if not (may_fall or they_may_fall) or found.has(position) { return false }

  theirs = @tenants[position].servers
  (may_fall and servers_left(query.servers, theirs) < query.need)
    or (they_may_fall and servers_left(theirs, query.servers) < query.their_need)
}

fn Index.holders_of(self, server: Size) -> [Holder] { @holders.get(server) else [] }

// Returns the positions of the other tenants that would take the victim down, in rising order. A
// victim that has too few servers is down already, and so nobody takes it down.
pub fn Index.threats_to(self, victim: Size, need: Positive) -> List<Size> {
  require victim < @tenants.size
  claim every noisy: Size {
    result.has(noisy) == takes_down(@tenants, noisy, victim, need)
  }

  claim result.all_distinct(noisy => noisy)

  servers = @tenants[victim].servers
  if servers.size < need { return [] }

  query = Query { servers, words: @wide_sketches[victim], need, skipped: victim }
  @find(query, need, :all).sorted()
}

pub fn Index.has_clash(self, servers: [Size], need: Int, their_need: Int, smallest: Int) -> Bool {
  proved require servers.all_distinct(server => server)
  proved require need <= servers.size and their_need <= smallest
  proved require every tenant in @tenants {
    tenant.servers.is_empty() or tenant.servers.size >= smallest
  }

  claim result == any tenant in @tenants { clashes(servers, tenant.servers, need, their_need) }

  // A tenant that clashes leaves fewer than `enough` of the servers working.
  enough = max(need, servers.size + their_need - smallest)
  prove every tenant in @tenants {
    if clashes(servers, tenant.servers, need, their_need) {
      working(servers, tenant.servers) < enough
    }
  } by {
    sharing_is_mutual(servers, tenant.servers)
  }

  if enough <= 0 { return false }

  words = wide_sketch_of(servers, @width)
  not @find(Query { servers, words, need, their_need }, enough, :first).is_empty()
}

// Returns the positions of the tenants that hold at least `least` of the servers.
pub fn Index.sharers(self, servers: [Size], least: Positive) -> List<Size> {
  claim every position in result {
    position < @tenants.size and not @tenants[position].servers.is_empty()
  }

  // Such a tenant leaves fewer than `need` of the servers working.
  need = servers.size - least + 1
  if need <= 0 { return [] }

  words = wide_sketch_of(servers, @width)
  @find(Query { servers, words, need }, need, :all)
}
