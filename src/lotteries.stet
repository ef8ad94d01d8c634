// Draws subsets that span the zones and keep a given number of a tenant's old servers, each with
// the same chance.
import big { Integer, Nat }
import random { Rng }
import ./binomials { Binomials }

// How many old servers a subset keeps, and how many others it adds.
type Share = (Int, Int)

// The fleet's servers or one zone's, those of them that the tenant had, and those of these that
// it's sure to keep.
data Urn { servers: [Size], had: List<Size>, sure: List<Size> }

// If this many draws in a row miss a zone, counting the subsets is likely to be quicker.
const blind_draws = 16

pub type Lottery {
  fleet: Urn,
  zones: [List<Size>],
  share: Share = (0, 0),
  // These are empty until they're needed.
  urns: List<Urn> = [],
  ways: List<Map<Share, Integer>> = [],  // to span the first n zones with each share
  binomials: Binomials = Binomials.new(),
}

// `zones` has the same servers as `fleet`, zone by zone.
pub fn Lottery.new(fleet: [Size], zones: [List<Size>]) -> Lottery {
  Lottery { fleet: Urn { servers: fleet, had: [], sure: [] }, zones }
}

// From now on, a subset has `kept` of the servers in `had`, including all of `sure`, and `added`
// others.
pub fn Lottery.aim(edit self, had: [Size], kept: Int, added: Int, sure: [Size] = []) {
  // All the new tenants can use the same counts.
  if @fleet.had == had and @fleet.sure == sure and @share == (kept, added) { return }

  @fleet.had = copy had
  @fleet.sure = copy sure
  @share = (kept, added)
  @urns.clear()
  @ways.clear()
}

// Returns none if there's no such subset. `spans` is the zone rule.
pub fn Lottery.draw(edit self, edit rng: Rng, spans: fn([Size]) -> Bool) -> List<Size>? {
  if @ways.is_empty() {
    if not @fleet.holds(@share) { return none }
    for _ in 0..blind_draws {
      servers = @fleet.draw(@share, edit rng)
      if spans(servers) { return servers }
    }

    @count_ways()
  }

  @draw_by_zone(edit rng)
}

fn Urn.others(self) -> Int { @servers.size - @had.size }

fn Urn.holds(self, share: Share) -> Bool {
  @sure.size <= share.0 <= @had.size and share.1 <= @others()
}

fn Urn.draw(self, share: Share, edit rng: Rng) -> List<Size> {
  (kept, added) = share

  // A sample is in a random order, so those of it that aren't old are a fair sample too.
  var servers = rng.sample(@servers, added + @had.size)
  servers.retain(server => not @had.has(server))
  servers.truncate(added)
  servers + @sure + rng.sample(@had.filter(server => not @sure.has(server)), kept - @sure.size)
}

// Each part of `most` that this zone could give, which is at least one server and at most `limit`.
fn Urn.parts_of(self, most: Share, limit: Int) -> List<Share> {
  var parts = List<Share>()
  for kept in @sure.size..=min(min(most.0, @had.size), limit) {
    for added in Int(kept == 0)..=min(min(most.1, @others()), limit - kept) {
      parts.push((kept, added))
    }
  }

  parts
}

fn Urn.ways(self, part: Share, edit binomials: Binomials) -> Integer {
  binomials.choose(@had.size - @sure.size, part.0 - @sure.size)
    .mul(binomials.choose(@others(), part.1))
}

fn less(share: Share, part: Share) -> Share { (share.0 - part.0, share.1 - part.1) }

fn Lottery.count_ways(edit self) {
  @ways = [Map.of_pairs([((0, 0), Integer.from_int(1))])]
  for zone, servers in @zones {
    had = @fleet.had.filter(server => servers.has(server))
    urn = Urn { servers, had, sure: @fleet.sure.filter(server => had.has(server)) }
    var next = Map<Share, Integer>()
    for earlier, ways in @ways[zone] {
      // Each later zone is owed a server.
      rest = less(@share, earlier)
      for part in urn.parts_of(rest, rest.0 + rest.1 - (@zones.size - 1 - zone)) {
        edit total = next.get_or_insert((earlier.0 + part.0, earlier.1 + part.1), zero())
        total = total.add(ways.mul(urn.ways(part, edit @binomials)))
      }
    }

    @urns.push(urn)
    @ways.push(next)
  }
}

// From the last zone back, each gives a part with the chance that it has among all the subsets.
fn Lottery.draw_by_zone(edit self, edit rng: Rng) -> List<Size>? {
  var servers = List<Size>(), rest = @share
  for zone, urn in reverse @urns {
    var ticket = random_below(try @ways[zone + 1].get(rest), edit rng)
    for part in urn.parts_of(rest, rest.0 + rest.1 - zone) {
      earlier = @ways[zone].get(less(rest, part)) else continue
      ticket = ticket.sub(earlier.mul(urn.ways(part, edit @binomials)))
      if ticket.negative {
        servers += urn.draw(part, edit rng)
        rest = less(rest, part)
        break
      }
    }
  }

  servers
}

fn zero() -> Integer { Integer.from_int(0) }

fn random_below(limit: Integer, edit rng: Rng) -> Integer {
  require limit.sign() > 0

  if limit.to_int() is some(small) { return Integer.from_int(rng.below(small)) }
  bits = limit.magnitude.bit_length()
  loop {
    number = Nat.from_bytes(rng.bytes(bits.ceil_div(8))).low_bits(bits).to_integer()
    if number.compare(limit) < 0 { return number }
  }
}
