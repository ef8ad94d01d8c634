// Why `advance` reaches each standard layout once, and why `count_sets` can go by twins.
part of topologies

// Every later layout differs from this one in its first `end` zones.
spec fn is_last_with(zones: [Count], size: Int, layout: [Count], end: Int) -> Bool {
  0 <= end <= layout.size == zones.size and every other: [Count] {
    if is_visited(zones, size, other) {
      precedes(layout, other) == precedes(layout[..end], other[..end])
    }
  }
}

proof fn zeros_come_first(layout: [Count], other: [Count], end: Int) {
  require 0 <= end <= layout.size == other.size
  require every later in end..layout.size { layout[later] == 0 }
  claim (other == layout or precedes(layout, other))
    == (other[..end] == layout[..end] or precedes(layout[..end], other[..end]))
  decreases layout.size

  if end < layout.size {
    zeros_come_first(layout[..layout.size - 1], other[..other.size - 1], end)
  }
}

proof fn turns_to_the_next(zones: [Count], size: Int, before: [Count], after: [Count], at: Int) {
  require 0 <= at < after.size == zones.size, is_last_with(zones, size, before, at + 1)
  require after[..at] == before[..at], after[at] == before[at] + 1
  require every later in at + 1..after.size { after[later] == 0 }
  claim every other: [Count] {
    if is_visited(zones, size, other) {
      precedes(before, other) == (other == after or precedes(after, other))
    }
  } by {
    zeros_come_first(after, other, at + 1)
  }
}

proof fn cannot_turn(zones: [Count], size: Int, before: [Count], reset: [Count], at: Int) {
  require 0 <= at < reset.size == zones.size, is_last_with(zones, size, before, at + 1)
  require reset[..at + 1] == before[..at + 1]
  require every later in at + 1..reset.size { reset[later] == 0 }
  require reset[at] >= zones[at]
    or (reset[at] > 0 and spanning_size(reset) >= size)
    or any twin in 0..at { zones[twin] == zones[at] and reset[at] >= reset[twin] }
  claim is_last_with(zones, size, before, at)
}

pub proof fn no_zone_is_missed(layout: [Count]) {
  claim layout.sum() <= spanning_size(layout)
  claim if layout.sum() == spanning_size(layout) {
    every count in layout { count >= 1 }
  }
}

proof fn ranks_follow_twins(zones: [Count], splits: [Split], at: Int, twin: Int?) {
  require are_splits_of(splits, zones),
    is_standard(zones, layout_of(splits)),
    is_twin(twin, zones, at)
  claim rank(zones, at) == if twin is some(nearest) { rank(zones, nearest) + 1 } else { 1 }
  claim rank(splits, at)
    == if twin is some(nearest) and splits[nearest].held == splits[at].held {
      rank(splits, nearest) + 1
    } else {
      1
    }

  if twin is some(nearest) {
    rank_after(zones, nearest, at)
    if splits[nearest].held == splits[at].held { rank_after(splits, nearest, at) }
  }
}

proof fn rank_after<T: Exact>(items: [T], nearest: Int, at: Int) {
  require 0 <= nearest < at < items.size, identical(items[nearest], items[at])
  require every between in nearest + 1..at { not identical(items[between], items[at]) }
  claim rank(items, at) == rank(items, nearest) + 1

  prove items[..at] == items[..nearest + 1] + items[nearest + 1..at]
}
