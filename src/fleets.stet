// The vendor's servers, and the ways that some of them can be spread over the zones.
//
// A *layout* is a number of servers for each zone. Servers in one zone are interchangeable, and so
// are zones of one size, so a single layout stands for a great many sets of servers.
import big { Integer }
import ./binomials { Binomials }
import ./subsets { Count }

pub type Positive = Int where it >= 1, "has to be at least 1"

pub type Fleet {
  pub readonly zones: List<Count>,
  pub readonly servers: Count,
  twins: List<Int?>,  // For each zone, the nearest earlier one of the same size.
}

// Returns none if there's no zone, or if the servers add up to more than an Int holds.
pub fn Fleet.of(zones: [Positive]) -> Fleet? {
  if zones.is_empty() { return none }
  var servers = 0, twins = List<Int?>(), latest = Map<Int, Int>()
  for at, zone in zones {
    servers = try servers.checked_add(zone)
    twins.push(if latest.get(zone) is some(twin) { twin } else { none })
    latest[zone] = at
  }

  Fleet { zones: zones.map(zone => Count(zone)), servers, twins }
}

// Visits the layout of each set of servers that's part of a spanning subset of `size`. Of layouts
// that differ only by swapping equal zones, it visits the one with its larger numbers first.
pub fn Fleet.each_layout(self, size: Count, visit: fn([Count])) {
  require @zones.size <= size <= @servers

  // Every zone is owed one server, so only a zone's second and later ones use up the slack.
  var layout = List<Count>.filled(@zones.size, 0), slack = size - @zones.size
  visit(layout)

  // This counts up like an odometer, where a wheel that can't go higher is reset.
  var at = layout.size - 1
  while at >= 0 {
    most = if @twins[at] is some(twin) { layout[twin] } else { @zones[at] }
    if layout[at] < most and (layout[at] == 0 or slack > 0) {
      if layout[at] > 0 { slack -= 1 }
      layout[at] += 1
      visit(layout)
      at = layout.size - 1
    } else {
      if layout[at] > 0 { slack += layout[at] - 1 }
      layout[at] = 0
      at -= 1
    }
  }
}

// Counts the sets of servers that a layout from `each_layout` stands for.
pub fn Fleet.count_sets(self, layout: [Count], edit binomials: Binomials) -> Integer {
  require layout.size == @zones.size

  // Equal zones can be ordered in n! ways, less those that only swap equal numbers. A zone's rank
  // among its twins, and its place in a run of equal numbers, are the factors of those factorials.
  var ranks = List.filled(layout.size, 1), runs = List.filled(layout.size, 1)
  var sets = Integer.from_int(1)
  for at, count in layout {
    sets = sets.mul(binomials.choose(@zones[at], count))
    twin = @twins[at] else continue
    ranks[at] = ranks[twin] + 1
    if layout[twin] == count { runs[at] = runs[twin] + 1 }
    sets = sets.mul_int(ranks[at]).div_rounded(Integer.from_int(runs[at]), :floor)
      else panic("a run is at least 1 long")
  }

  sets
}
