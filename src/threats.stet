// Finds the dangerous pairs, in which one tenant's overload alone takes the other down.
part proofs/threats

import ./assignments { Tenant }
import ./counting { sharing_is_mutual, working }
import ./numbers { Positive }

// The victim has enough servers, but not while the other tenant overloads.
pub spec fn takes_down(tenants: [Tenant], noisy: Int, victim: Int, need: Int) -> Bool {
  0 <= noisy < tenants.size
    and 0 <= victim < tenants.size
    and noisy != victim
    and working(tenants[victim].servers, tenants[noisy].servers)
      < need
      <= tenants[victim].servers.size
}

// How many of the victim's servers still work while the noisy tenant overloads.
pub fn servers_left(victim: Tenant, noisy: Tenant) -> Size {
  claim result == working(victim.servers, noisy.servers)

  victim.servers.count(server => not noisy.servers.has(server))
}

// A sketch has one of 64 bits set for each of a tenant's servers, so a clear bit rules a server
// out.
fn bit_of(server: Size) -> u64 { u64(1) << (server % 64) }

fn sketch_of(servers: [Size]) -> u64 {
  claim result == sketched(servers)

  var sketch: u64 = 0
  for server in servers { sketch |= bit_of(server) }

  sketch
}

// How many servers the sketches show to be working, which may be fewer than really are.
fn bits_left(sketch: u64, swamped: u64) -> Int { (sketch & ~swamped).count_ones() }

// Many servers would set nearly all of 64 bits, so a wide sketch deals them out to several words.
type Width = Size where it >= 1

// With about eight bits for each server of an average tenant, most bits stay clear.
fn width_for(average_size: Int) -> Width { Width(1 + average_size / 8) }

fn word_of(server: Size, width: Width) -> Size { server / 64 % width }

fn wide_sketch_of(servers: [Size], width: Width) -> List<u64> {
  claim is_wide_sketch(result, servers, width)

  var words = List<u64>.filled(width, 0)
  for server in servers { words[word_of(server, width)] |= bit_of(server) }

  words
}

fn wide_bits_left(words: [u64], swamped_words: [u64]) -> Int {
  proved require words.size == swamped_words.size
  claim result == bits_left_before(words, swamped_words, words.size)

  var left = 0
  for word, bits in words {
    invariant left == bits_left_before(words, swamped_words, word)

    left += bits_left(bits, swamped_words[word])
  }

  left
}

// With its sketch here, most tenants can be ruled out without fetching their servers from memory.
data Holder { position: Size, sketch: u64 }

// The tenants with their wide sketches, and for each server those that hold it.
pub type Index {
  pub readonly tenants: List<Tenant>,
  holders: Map<Size, List<Holder>>,
  width: Width,
  wide_sketches: List<List<u64>>,
}
  claim lists_holders(@holders, @tenants) and lists_only_holders(@holders, @tenants)
  claim @wide_sketches.size == @tenants.size and every position, words in @wide_sketches {
    is_wide_sketch(words, @tenants[position].servers, @width)
  }

spec fn is_listed(
  holders: Map<Size, List<Holder>>,
  server: Size,
  position: Int,
  sketch: u64,
) -> Bool {
  holders.get(server) is some(listed)
    and any holder in listed { holder.position == position and holder.sketch == sketch }
}

spec fn lists_holders(holders: Map<Size, List<Holder>>, tenants: [Tenant]) -> Bool {
  every position, tenant in tenants {
    every server in tenant.servers {
      is_listed(holders, server, position, sketched(tenant.servers))
    }
  }
}

spec fn lists_only_holders(holders: Map<Size, List<Holder>>, tenants: [Tenant]) -> Bool {
  every _, listed in holders {
    every holder in listed {
      holder.position < tenants.size and not tenants[holder.position].servers.is_empty()
    }
  }
}

pub fn Index.of(tenants: [Tenant]) -> Index {
  claim result.tenants == tenants

  held = tenants.sum(tenant => tenant.servers.size)
  var index = Index.vacant(tenants, held / max(tenants.size, 1))
  for position, tenant in tenants {
    if not tenant.servers.is_empty() { index.put(position, tenant) }
  }

  index
}

// These tenants without their servers, which `put` then gives them, about `typical_size` each.
pub fn Index.vacant(tenants: [Tenant], typical_size: Size) -> Index {
  claim result.tenants.size == tenants.size
  claim every position, tenant in result.tenants {
    tenant.name == tenants[position].name and tenant.servers.is_empty()
  }

  width = width_for(typical_size)
  Index {
    tenants: tenants.map(tenant => Tenant.new(tenant.name)),
    holders: Map(),
    width,
    wide_sketches: List.filled(tenants.size, wide_sketch_of([], width)),
  }
}

pub fn Index.put(edit self, position: Size, take tenant: Tenant) {
  require position < @tenants.size, not tenant.servers.is_empty()
  claim @tenants == (old @tenants).with_item_at(position, old tenant)

  holder = Holder { position, sketch: sketch_of(tenant.servers) }
  for at, server in tenant.servers {
    invariant lists_holders(@holders, @tenants)
    invariant lists_only_holders(@holders, @tenants.with_item_at(position, tenant))
    invariant every earlier in tenant.servers[..at] {
      is_listed(@holders, earlier, position, holder.sketch)
    }

    add_holder(edit @holders, server, holder)
  }

  @wide_sketches[position] = wide_sketch_of(tenant.servers, @width)
  @tenants[position] = tenant
}

fn add_holder(edit holders: Map<Size, List<Holder>>, server: Size, holder: Holder) {
  claim is_listed(holders, server, holder.position, holder.sketch)
  claim every other: Size, position: Int, sketch: u64 {
    if is_listed(old holders, other, position, sketch) {
      is_listed(holders, other, position, sketch)
    }
  }

  claim every key, listed in holders {
    every each in listed {
      each == holder or ((old holders).get(key) is some(had) and had.has(each))
    }
  }

  holders.get_or_insert(server, []).push(holder)
}

// Returns the positions of the other tenants that would take the victim down, in rising order. A
// victim that has too few servers is down already, and so nobody takes it down.
pub fn Index.threats_to(self, victim: Size, need: Positive) -> List<Size> {
  require victim < @tenants.size
  claim every noisy: Size {
    result.has(noisy) == takes_down(@tenants, noisy, victim, need)
  }

  claim result.all_distinct(noisy => noisy)

  servers = @tenants[victim].servers
  if servers.size < need { return [] }

  // Of any `need` of the victim's servers, a threat holds at least one. So it's enough to try the
  // holders of those that have the fewest.
  quietest = servers.sorted_by(server => @holders_of(server).size)
  sketch = sketch_of(servers)
  words = @wide_sketches[victim]
  var threats = Set<Size>()
  for at, server in quietest[..need] {
    invariant every other in threats { takes_down(@tenants, other, victim, need) }
    invariant every other: Size {
      if takes_down(@tenants, other, victim, need) and not threats.has(other) {
        every tried in quietest[..at] { not @tenants[other].servers.has(tried) }
      }
    }

    holders = @holders_of(server)
    for next, noisy in holders {
      invariant every other in threats { takes_down(@tenants, other, victim, need) }
      invariant every other: Size {
        if takes_down(@tenants, other, victim, need) and not threats.has(other) {
          (every tried in quietest[..at] { not @tenants[other].servers.has(tried) })
            and every holder in holders[..next] {
              holder.position != other or holder.sketch != sketched(@tenants[other].servers)
            }
        }
      }

      proof if noisy.position < @tenants.size {
        spec swamped = @tenants[noisy.position].servers
        sketches_undercount(servers, swamped)
        wide_sketches_undercount(servers, words, swamped, @wide_sketches[noisy.position], @width)
      }

      if bits_left(sketch, noisy.sketch) >= need or noisy.position == victim { continue }
      if wide_bits_left(words, @wide_sketches[noisy.position]) >= need { continue }
      if threats.has(noisy.position) { continue }
      if servers_left(@tenants[victim], @tenants[noisy.position]) < need {
        threats.add(noisy.position)
      }
    }
  }

  prove every other: Size {
    if takes_down(@tenants, other, victim, need) { threats.has(other) }
  } by {
    a_threat_holds_one(servers, quietest, @tenants[other].servers, need)
  }

  threats.keys().sorted()
}

// Their overload would leave fewer than `need` of these servers working, or they would be left with
// fewer than `their_need`.
pub spec fn clashes(servers: [Size], theirs: [Size], need: Int, their_need: Int) -> Bool {
  not theirs.is_empty()
    and (working(servers, theirs) < need or working(theirs, servers) < their_need)
}

pub fn Index.has_clash(self, servers: [Size], need: Int, their_need: Int, smallest: Int) -> Bool {
  proved require servers.all_distinct(server => server)
  proved require need <= servers.size and their_need <= smallest
  proved require every tenant in @tenants {
    tenant.servers.is_empty() or tenant.servers.size >= smallest
  }

  claim result == any tenant in @tenants { clashes(servers, tenant.servers, need, their_need) }

  // Of any `enough` of the servers, a tenant that clashes holds at least one.
  enough = max(need, servers.size + their_need - smallest)
  prove every tenant in @tenants {
    if clashes(servers, tenant.servers, need, their_need) {
      working(servers, tenant.servers) < enough
    }
  } by {
    sharing_is_mutual(servers, tenant.servers)
  }

  if enough <= 0 { return false }

  quietest = servers.sorted_by(server => @holders_of(server).size)
  sketch = sketch_of(servers)
  words = wide_sketch_of(servers, @width)
  for at, server in quietest[..enough] {
    invariant every tenant in @tenants {
      if clashes(servers, tenant.servers, need, their_need) {
        every tried in quietest[..at] { not tenant.servers.has(tried) }
      }
    }

    holders = @holders_of(server)
    for next, holder in holders {
      invariant every position, tenant in @tenants {
        if clashes(servers, tenant.servers, need, their_need) {
          every tried in holders[..next] {
            tried.position != position or tried.sketch != sketched(tenant.servers)
          }
        }
      }

      proof sketches_undercount(servers, @tenants[holder.position].servers)
      proof sketches_undercount(@tenants[holder.position].servers, servers)
      if bits_left(sketch, holder.sketch) >= need
          and bits_left(holder.sketch, sketch) >= their_need {
        continue
      }

      theirs = @tenants[holder.position].servers
      their_words = @wide_sketches[holder.position]
      if leaves_fewer(need, servers, words, theirs, their_words) { return true }
      if leaves_fewer(their_need, theirs, their_words, servers, words) { return true }
    }
  }

  prove every tenant in @tenants { not clashes(servers, tenant.servers, need, their_need) } by {
    a_threat_holds_one(servers, quietest, tenant.servers, enough)
  }

  false
}

// Returns the positions of the tenants that hold at least `least` of the servers, and perhaps of a
// few that hold fewer.
pub fn Index.sharers(self, servers: [Size], least: Int) -> List<Size> {
  claim every position in result {
    position < @tenants.size and not @tenants[position].servers.is_empty()
  }

  // Of any `spare + 1` of the servers, such a tenant holds at least one.
  spare = servers.size - least
  quietest = servers.sorted_by(server => @holders_of(server).size)
  sketch = sketch_of(servers)
  var sharers = Set<Size>()
  for server in quietest.first_items(max(spare + 1, 0)) {
    for holder in @holders_of(server) {
      if bits_left(sketch, holder.sketch) <= spare { sharers.add(holder.position) }
    }
  }

  sharers.keys()
}

// The wide sketches nearly always settle this, without comparing the servers.
fn leaves_fewer(
  need: Int,
  servers: [Size],
  words: [u64],
  swamped: [Size],
  swamped_words: [u64],
) -> Bool {
  proved require words.size >= 1
  proved require is_wide_sketch(words, servers, words.size)
  proved require is_wide_sketch(swamped_words, swamped, words.size)
  claim result == (working(servers, swamped) < need)

  proof wide_sketches_undercount(servers, words, swamped, swamped_words, words.size)
  wide_bits_left(words, swamped_words) < need
    and servers.count(server => not swamped.has(server)) < need
}

fn Index.holders_of(self, server: Size) -> [Holder] { @holders.get(server) else [] }
