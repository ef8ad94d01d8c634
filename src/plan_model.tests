// A slow, plain model of the numbers in a plan's report, for one or two noisy tenants. It calls
// none of the program's code.
import ./brute_force { per_zone, size_of, spanning_subsets }

pub data Expected {
  size: Int,
  hits: Int,   // draws in which the bystander goes down
  cases: Int,  // all draws
  subsets: Int,
  worst: Int,          // the subsets that the worst tenant takes down
  tables: List<Text>,  // what may be printed about it, since several tenants may be the worst
}

// Columns are padded to their widest cell, which this model leaves to the fixed examples.
pub fn without_padding(text: Str) -> Text {
  text.lines().map(line => line.words().list().join(" ") + "\n").join("")
}

pub fn expected_for(zones: [Int], size: Int, need: Int, noisy: Int) -> Expected {
  require 1 <= noisy <= 2

  subsets = spanning_subsets(zones, size)
  swamped = if noisy == 1 { subsets } else { subsets.flat_map(a => subsets.map(b => a | b)) }
  hits = swamped.sum(lost => victims(subsets, lost, need))
  worst = subsets.map(tenant => victims(subsets, tenant, need)).max() else panic("the size fits")
  tables = subsets
    .filter(tenant => victims(subsets, tenant, need) == worst)
    .map(tenant => table_for(zones, subsets, tenant, need))
  Expected { size, hits, cases: swamped.size * subsets.size, subsets: subsets.size, worst, tables }
}

fn victims(subsets: [u64], lost: u64, need: Int) -> Int {
  subsets.count(subset => size_of(subset & ~lost) < need)
}

fn table_for(zones: [Int], subsets: [u64], tenant: u64, need: Int) -> Text {
  layout = per_zone(zones, tenant).map(count => "{count}").join(" + ")
  var text = "The worst single tenant ({layout}) takes down {victims(subsets, tenant, need)} "
    + "of {subsets.size} subsets:\noverlap subsets neighbor\n"
  for overlap in 0..=size_of(tenant) {
    count = subsets.count(subset => size_of(subset & tenant) == overlap)
    text += "{overlap} {count} {if size_of(tenant) - overlap < need { "down" } else { "up" }}\n"
  }

  text + "total {subsets.size}\n"
}
