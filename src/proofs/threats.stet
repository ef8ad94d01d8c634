// Why the two shortcuts in `threats_to` never skip a threat.
part of threats

spec fn sketched(servers: [Size]) -> u64 {
  last = servers.last() else return 0
  sketched(servers[..servers.size - 1]) | bit_of(last)
}

proof fn bit_is_kept(sketch: u64, added: Size, server: Size) {
  claim if (sketch & bit_of(server)) != 0 or server == added {
    ((sketch | bit_of(added)) & bit_of(server)) != 0
  } by bits
}

proof fn held_bit_is_set(servers: [Size], server: Size) {
  claim if servers.has(server) { (sketched(servers) & bit_of(server)) != 0 }
  decreases servers.size

  if servers.last() is some(last) {
    held_bit_is_set(servers[..servers.size - 1], server)
    bit_is_kept(sketched(servers[..servers.size - 1]), last, server)
  }
}

proof fn one_more_bit(sketch: u64, swamped: u64, server: Size) {
  claim if (swamped & bit_of(server)) != 0 {
    ((sketch | bit_of(server)) & ~swamped) == (sketch & ~swamped)
  } by bits

  claim ((sketch | bit_of(server)) & ~swamped).count_ones()
    <= (sketch & ~swamped).count_ones() + 1 by bits
}

proof fn sketches_undercount(servers: [Size], swamped: [Size]) {
  claim (sketched(servers) & ~sketched(swamped)).count_ones() <= working(servers, swamped)
  decreases servers.size

  if servers.last() is some(last) {
    sketches_undercount(servers[..servers.size - 1], swamped)
    held_bit_is_set(swamped, last)
    one_more_bit(sketched(servers[..servers.size - 1]), sketched(swamped), last)
  }
}

proof fn a_threat_holds_one(servers: [Size], reordered: [Size], swamped: [Size], need: Int) {
  require is_permutation(servers, reordered), 0 <= need <= servers.size
  claim if working(servers, swamped) < need {
    any server in reordered[..need] { swamped.has(server) }
  }

  prove working(servers, swamped) == working(reordered, swamped)

  count_join(reordered[..need], reordered[need..], server => not swamped.has(server))
  prove reordered[..need] + reordered[need..] == reordered
}
