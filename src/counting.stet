// Facts about counting the servers in lists, which the proofs of several modules use.

// How many of the servers aren't among the swamped ones.
pub spec fn working(servers: [Size], swamped: [Size]) -> Int {
  servers.count(server => not swamped.has(server))
}

// Counting by `f` in one list finds no more than counting by `g` in another that has all it finds.
pub proof fn no_more_than(part: [Size], whole: [Size], f: fn(Size) -> Bool, g: fn(Size) -> Bool) {
  require part.all_distinct(server => server)
  require every server in part {
    if f(server) { whole.has(server) and g(server) }
  }

  claim part.count(f) <= whole.count(g)

  pigeonhole(part.filter(f), server => server, whole.filter(g))
}

pub proof fn sharing_is_mutual(a: [Size], b: [Size]) {
  require a.all_distinct(server => server), b.all_distinct(server => server)
  claim a.size - working(a, b) == b.size - working(b, a)

  no_more_than(a, b, server => b.has(server), server => a.has(server))
  no_more_than(b, a, server => a.has(server), server => b.has(server))
}

// What `a` has and `c` doesn't is either missing from `b` too, or is what `b` has and `c` doesn't.
pub proof fn working_by_way_of(a: [Size], b: [Size], c: [Size]) {
  require a.all_distinct(server => server)
  claim working(a, c) <= working(a, b) + working(b, c)

  no_more_than(a, b, server => b.has(server) and not c.has(server), server => not c.has(server))
}
