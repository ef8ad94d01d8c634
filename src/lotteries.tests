import ./placing_helpers {
  expect_equal_chances, servers_by_zone, servers_in, spanning_subsets, spans_zones,
}

type ZoneSize = Int where 1 <= it <= 3
type Zones = List<ZoneSize> where 1 <= it.size <= 3

fn keeping(subsets: [List<Size>], had: [Size], kept: Int, sure: [Size]) -> List<List<Size>> {
  subsets.filter(
    servers => servers.count(server => had.has(server)) == kept
      and sure.all(server => servers.has(server))
  )
}

test "the subsets are counted exactly, and one is drawn just if there is one" (
  sizes: Zones,
  holding: u16,
  certain: u16,
) {
  zones = sizes.map(size => Int(size))
  by_zone = servers_by_zone(zones)
  fleet = by_zone.flatten()
  had = servers_in(holding % (1 << fleet.size))
  sure = servers_in(each(0, certain)).filter(server => had.has(server))
  var lottery = Lottery.new(fleet, by_zone), rng = random.new(holding)
  for size in 1..=fleet.size {
    spanning = spanning_subsets(zones, size)
    for kept in 0..=size {
      subsets = keeping(spanning, had, kept, sure)
      lottery.aim(had, kept, size - kept, sure)
      expect (lottery.draw(edit rng, servers => spans_zones(zones, servers)) is none)
        == subsets.is_empty()

      if lottery.ways.is_empty() { lottery.count_ways() }
      expect (lottery.ways[zones.size].get(lottery.share)?.to_int() else 0) == subsets.size
      if lottery.draw_by_zone(edit rng) is some(servers) { expect subsets.has(servers.sorted()) }
    }
  }
}

test "each subset is equally likely, whether it's drawn blindly or by zone" {
  zones = [4, 1, 3]
  (holding, kept, certain) =
    each((0, 0, 0), (0b001_0_0011, 1, 0), (0b011_1_0110, 3, 0), (0b011_0_0111, 3, 0b000_0_0010))
  is_counted = each(false, true)
  by_zone = servers_by_zone(zones)
  fleet = by_zone.flatten()
  (had, sure) = (servers_in(holding), servers_in(certain))
  var rng = random.new(1)
  expect_equal_chances(keeping(spanning_subsets(zones, 5), had, kept, sure), () => {
    var lottery = Lottery.new(fleet, by_zone)
    lottery.aim(had, kept, 5 - kept, sure)
    if is_counted { lottery.count_ways() }
    lottery.draw(edit rng, servers => spans_zones(zones, servers))
  })
}

test "a number beyond 64 bits is drawn evenly" {
  third = Integer.from_int(1).shl(70)
  var rng = random.new(2)
  expect_equal_chances([[0], [1], [2]], () => {
    number = random_below(third.mul_int(3), edit rng)
    drawn: List<Size> = [try number.shr(70).to_int()]
    drawn
  })
}

test "a subset is drawn where hardly any span the zones" {
  zones = List.filled(100, 2)
  by_zone = servers_by_zone(zones)
  fleet = by_zone.flatten()
  var lottery = Lottery.new(fleet, by_zone), rng = random.new(3)
  lottery.aim([], 0, 103)
  servers = try lottery.draw(edit rng, drawn => spans_zones(zones, drawn))
  expect Set.of(servers).size == 103 and spans_zones(zones, servers)
}
