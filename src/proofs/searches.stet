// Why the search never passes over a safe subset.
part of searches

pub spec fn Lineup.lists(self, inventory: Inventory, drained: Set<Size>) -> Bool {
  are_servers(inventory, @servers)
    and (every server: Size {
      if server < inventory.server_names.size { @servers.has(server) == not drained.has(server) }
    })
    and @zone_ends.size == inventory.zones.size
    and every place, server in @servers { place < @zone_ends[inventory.zone_of_server[server]] }
}

spec fn Search.is_ready(self) -> Bool {
  @lineup.lists(@crowd.inventory, @crowd.drained)
    and are_servers(@crowd.inventory, @had)
    and @size >= @crowd.need
}

spec fn Search.accepts(self, subset: [Size]) -> Bool {
  is_choice(@crowd, @size, subset) and kept_by(subset, @had) >= @kept
}

spec fn Search.to_come(self, branch: Branch) -> [Size] {
  @lineup.servers[min(branch.start, @lineup.servers.size)..]
}

// The branch's other fields follow from what's chosen and what's to come.
spec fn Search.is_consistent(self, branch: Branch) -> Bool {
  inventory = @crowd.inventory
  branch.start <= @lineup.servers.size
    and are_servers(inventory, branch.chosen)
    and avoids(branch.chosen, @crowd.drained)
    and (every server in branch.chosen { not @to_come(branch).has(server) })
    and branch.keepable.all_distinct(server => server)
    and (every server in branch.keepable { @had.has(server) and @to_come(branch).has(server) })
    and (every server in @had {
      if @to_come(branch).has(server) { branch.keepable.has(server) }
    })
    and branch.to_keep == max(@kept - kept_by(branch.chosen, @had), 0)
    and branch.missing.all_distinct(zone => zone)
    and (every zone in branch.missing {
      zone < inventory.zones.size and not reaches(inventory, branch.chosen, zone)
    })
    and every zone in 0..inventory.zones.size {
      reaches(inventory, branch.chosen, zone) or any missing in branch.missing { missing == zone }
    }
}

spec fn Search.is_on(self, branch: Branch, subset: [Size]) -> Bool {
  (every server in branch.chosen { subset.has(server) })
    and every server in subset { branch.chosen.has(server) or @to_come(branch).has(server) }
}

spec fn Search.is_barren(self, branch: Branch) -> Bool {
  every subset: [Size] { not (@is_on(branch, subset) and @accepts(subset)) }
}

spec fn Search.has_enough_left(self, branch: Branch) -> Bool {
  left = @size - branch.chosen.size
  needing_others =
    branch.missing.count(zone => not reaches(@crowd.inventory, branch.keepable, zone))
  branch.missing.size <= left <= @lineup.servers.size - branch.start
    and branch.to_keep <= min(branch.keepable.size, left - needing_others)
    and every zone in branch.missing { (@lineup.zone_ends.get(zone) else 0) > branch.start }
}

proof fn taken_or_skipped(search: Search, branch: Branch, taking: Branch, skipping: Branch) {
  require branch.start < search.lineup.servers.size
  require taking.chosen == branch.chosen + [search.lineup.servers[branch.start]]
  require skipping.chosen == branch.chosen
  require taking.start == branch.start + 1, skipping.start == branch.start + 1
  claim if search.is_barren(taking) and search.is_barren(skipping) { search.is_barren(branch) }
}

proof fn keeping_one_more(chosen: [Size], next: Size, had: [Size]) {
  require had.all_distinct(server => server), not chosen.has(next)
  claim kept_by(chosen + [next], had) == kept_by(chosen, had) + Int(had.has(next))
}

// What a subset on a branch takes from the servers that are to come.
proof fn takes_the_rest(search: Search, branch: Branch, subset: [Size]) {
  require search.is_ready(), search.is_consistent(branch)
  require search.is_on(branch, subset), search.accepts(subset)
  claim working(subset, branch.chosen) == search.size - branch.chosen.size
  claim kept_by(subset, branch.keepable) >= branch.to_keep
  claim kept_by(subset, search.to_come(branch)) >= search.size - branch.chosen.size

  sharing_is_mutual(subset, branch.chosen)
  no_more_than(
    search.had,
    branch.keepable,
    server => subset.has(server) and not branch.chosen.has(server),
    server => subset.has(server),
  )
  no_more_than(
    subset,
    search.to_come(branch),
    server => not branch.chosen.has(server),
    server => subset.has(server),
  )
}

// Each of the zones needs a server of its own.
proof fn one_for_each_zone(inventory: Inventory, zones: [Size], servers: [Size]) {
  require zones.all_distinct(zone => zone)
  require every zone in zones { reaches(inventory, servers, zone) }
  claim zones.size <= servers.size

  pigeonhole(
    zones,
    zone => zone,
    servers.map(server => inventory.zone_of_server.get(server) else 0),
  )
}

proof fn needs_enough_left(search: Search, branch: Branch, subset: [Size]) {
  require search.is_ready(), search.is_consistent(branch)
  require search.is_on(branch, subset), search.accepts(subset)
  claim search.has_enough_left(branch)

  inventory = search.crowd.inventory
  takes_the_rest(search, branch, subset)
  rest = subset.filter(server => not branch.chosen.has(server))
  prove every zone in branch.missing { reaches(inventory, rest, zone) }
  one_for_each_zone(inventory, branch.missing, rest)
  one_for_each_zone(
    inventory,
    branch.missing.filter(zone => not reaches(inventory, branch.keepable, zone)),
    rest.filter(server => not branch.keepable.has(server)),
  )
  no_more_than(
    branch.keepable,
    rest,
    server => subset.has(server),
    server => branch.keepable.has(server),
  )
}

proof fn barren_without_enough(search: Search, branch: Branch) {
  require search.is_ready(), search.is_consistent(branch)
  claim search.has_enough_left(branch) or search.is_barren(branch)

  prove every subset: [Size] {
    if search.is_on(branch, subset) and search.accepts(subset) { search.has_enough_left(branch) }
  } by {
    needs_enough_left(search, branch, subset)
  }
}

// A subset on a branch meets the conditions of each way that the branch may be ruled out.
proof fn leaves_out_no_more(search: Search, branch: Branch) {
  require search.is_ready(), search.is_consistent(branch)

  spec chosen = branch.chosen
  spec to_come = search.to_come(branch)
  claim every subset: [Size] {
    if search.is_on(branch, subset) and search.accepts(subset) {
      working(chosen, subset) == 0
        and working(chosen + branch.keepable, subset) <= branch.keepable.size - branch.to_keep
        and working(chosen + to_come, subset) <= to_come.size - (search.size - chosen.size)
    }
  } by {
    takes_the_rest(search, branch, subset)
  }
}
