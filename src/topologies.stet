// How many servers each zone has, which is all that a plan knows of them, and the ways that some of
// them can be spread over the zones.
//
// A *layout* is a number of servers for each zone. Servers in one zone are interchangeable, and so
// are zones of one size, so a single layout stands for a great many sets of servers.
part proofs/topologies

import big { Integer }
import ./binomials { Binomials }
import ./draws { spread, tenant_has_its_layout, tenant_with }
import ./numbers { Positive }
import ./subsets { Count, Split, are_splits_of }
import ./symmetry { alike, alike_have_its_layout, alike_with_next_zone, layout_of, rank, sets_like }

pub type Topology {
  pub readonly zones: List<Count>,
  pub readonly servers: Count,
  twins: List<Int?>,  // For each zone, the nearest earlier one of the same size.
}
  claim @zones.size > 0 and @servers == @zones.sum()
  claim every zone in @zones { zone >= 1 }
  claim are_twins(@twins, @zones)

spec fn is_twin(twin: Int?, zones: [Count], at: Int) -> Bool {
  nearest = twin else -1
  0 <= at < zones.size
    and (twin is none or (0 <= nearest < at and zones[nearest] == zones[at]))
    and every between in nearest + 1..at { zones[between] != zones[at] }
}

spec fn are_twins(twins: [Int?], zones: [Count]) -> Bool {
  twins.size == zones.size and every at, twin in twins { is_twin(twin, zones, at) }
}

// Returns none if there's no zone, or if the servers add up to more than an Int holds.
pub fn Topology.of(zones: [Positive]) -> Topology? {
  claim (result is none) == (zones.is_empty() or zones.sum() > Int.max_value())
  claim if result is some(topology) { topology.zones == zones }

  if zones.is_empty() { return none }
  var servers = 0, twins = List<Int?>(), latest = Map<Int, Int>()
  for at, zone in zones {
    invariant every earlier in 0..at {
      latest.get(zones[earlier]) is some(last) and earlier <= last
    }

    invariant every size, last in latest { 0 <= last < at and zones[last] == size }

    servers = try servers.checked_add(zone)
    twins.push(if latest.get(zone) is some(twin) { twin } else { none })
    latest[zone] = at
  }

  Topology { zones: zones.map(zone => Count(zone)), servers, twins }
}

// Of the layouts that differ only by swapping equal zones, the *standard* one has its larger
// numbers first.
pub spec fn is_standard(zones: [Count], layout: [Count]) -> Bool {
  layout.size == zones.size and every at, count in layout {
    count <= zones[at] and every earlier in 0..at {
      if zones[earlier] == zones[at] { layout[earlier] >= count }
    }
  }
}

// The size of the smallest spanning subset that contains a set with this layout.
pub spec fn spanning_size(layout: [Count]) -> Int { layout.sum(count => max(count, 1)) }

pub spec fn is_visited(zones: [Count], size: Int, layout: [Count]) -> Bool {
  is_standard(zones, layout) and spanning_size(layout) <= size
}

// The order of a dictionary, for two layouts of one topology.
pub spec fn precedes(a: [Count], b: [Count]) -> Bool {
  claim if a == b { not result }

  if a.is_empty() or b.is_empty() { return false }
  precedes(a[..a.size - 1], b[..b.size - 1])
    or (a[..a.size - 1] == b[..b.size - 1] and a[a.size - 1] < b[b.size - 1])
}

// The layout that has no servers, from which `advance` reaches all the others.
pub fn Topology.empty_layout(self) -> List<Count> {
  claim is_visited(@zones, @zones.size, result) and result.sum() == 0
  claim every other: [Count] {
    if other.size == result.size { precedes(result, other) == (other != result) }
  } by {
    zeros_come_first(result, other, 0)
  }

  List<Count>.filled(@zones.size, 0)
}

// Steps to the next standard layout of a set of servers that's part of a spanning subset of `size`.
// Returns false if there are no more.
pub fn Topology.advance(self, edit layout: [Count], size: Count) -> Bool {
  proved require is_visited(@zones, size, layout)
  claim is_visited(@zones, size, layout)

  // None is skipped, and none comes twice.
  claim every other: [Count] {
    if is_visited(@zones, size, other) {
      precedes(old layout, other) == (result and (other == layout or precedes(layout, other)))
    }
  }

  // Every zone is owed one server, so only a zone's second and later ones use up the slack.
  var slack = size - layout.sum(count => max(count, 1))

  // This counts up like an odometer, where a wheel that can't go higher is reset.
  for at in reverse 0..layout.size {
    invariant is_visited(@zones, size, layout) and slack == size - spanning_size(layout)
    invariant layout[..at] == (old layout)[..at]
      and every later in at..layout.size { layout[later] == 0 }
    invariant is_last_with(@zones, size, old layout, at)

    most = if @twins[at] is some(twin) { layout[twin] } else { @zones[at] }
    if layout[at] < most and (layout[at] == 0 or slack > 0) {
      layout[at] += 1
      proof turns_to_the_next(@zones, size, old layout, layout, at)
      return true
    }

    proof cannot_turn(@zones, size, old layout, layout, at)
    if layout[at] > 0 { slack += layout[at] - 1 }
    layout[at] = 0
  }

  false
}

// Counts the sets of servers that a layout from `advance` stands for.
pub fn Topology.count_sets(self, layout: [Count], edit binomials: Binomials) -> Integer {
  proved require is_standard(@zones, layout)
  claim result.value() == sets_like(@zones, layout)

  spec splits = spread(@zones, tenant_with(@zones, layout))
  proof tenant_has_its_layout(@zones, layout)
  prove layout_of(splits) == layout
  proof alike_have_its_layout(@zones, splits)

  // Equal zones can be ordered in n! ways, less those that only swap equal numbers. A zone's rank
  // among its twins, and its place in a run of equal numbers, are the factors of those factorials.
  var ranks = List.filled(layout.size, 1), runs = List.filled(layout.size, 1)
  var sets = Integer.from_int(1)
  for at, count in layout {
    invariant sets.value() == alike(@zones[..at], splits[..at])
    invariant every zone, each in ranks {
      each == if zone < at { rank(@zones, zone) } else { 1 }
    }

    invariant every zone, each in runs {
      each == if zone < at { rank(splits, zone) } else { 1 }
    }

    proof alike_with_next_zone(@zones, splits, at)
    proof ranks_follow_twins(@zones, splits, at, @twins[at])
    sets = sets.mul(binomials.choose(@zones[at], count))
    twin = @twins[at] else continue
    ranks[at] = ranks[twin] + 1
    if layout[twin] == count { runs[at] = runs[twin] + 1 }
    sets = sets.mul_int(ranks[at]).div_rounded(Integer.from_int(runs[at]), :floor)
      else panic("a run is at least 1 long")
  }

  sets
}
