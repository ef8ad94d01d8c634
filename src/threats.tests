import ./placing_helpers { servers_in, tenant_on }

// With five servers, generated tenants often overlap.
type Holding = u8 where it < 32
type Need = Int where 1 <= it <= 5

fn tenant_with(holding: Holding) -> Tenant {
  // Some of these share a bit in a sketch.
  servers: List<Size> = [64, 0, 63, 1, 129]
  tenant_on(servers_in(holding).map(bit => servers[bit]))
}

fn threats(holdings: [Holding], need: Need) -> Text {
  index = Index.of(holdings.map(tenant_with))
  "{List.filled_by(holdings.size, victim => index.threats_to(victim, need))}"
}

// Twins take each other down, but nobody is a threat to itself.
expect threats([0b011, 0b011, 0b110], 1) == "[[1], [0], []]"

// The danger can run just one way.
expect threats([0b011, 0b111], 1) == "[[1], []]"

// A tenant with too few servers is no victim, but it's still a threat.
expect threats([0b001, 0b011], 2) == "[[], [0]]"

test "the threats match trying every pair" (holdings: List<Holding>, need: Need) {
  index = Index.of(holdings.map(tenant_with))
  for victim, held in holdings {
    var expected = List<Size>()
    for noisy, swamped in holdings {
      left = (held & ~swamped).count_ones()
      expect servers_left(index.tenants[victim].servers, index.tenants[noisy].servers) == left
      if noisy != victim and left < need <= held.count_ones() { expected.push(noisy) }
    }

    expect index.threats_to(victim, need) == expected
  }
}

// Each bit of a holding is now 40 servers, so a wide sketch has several words, with shared bits.
fn large_tenant_with(holding: Holding) -> Tenant {
  held = List.filled_by(200, at => at).filter(at => ((holding >> (at % 5)) & 1) == 1)
  tenant_on(held.map(at => Size(at * 37)))
}

test "the threats to large tenants match trying every pair" (holdings: List<Holding>, need: Need) {
  index = Index.of(holdings.map(large_tenant_with))
  for victim, held in holdings {
    expected = List<Size>
      .filled_by(holdings.size, noisy => noisy)
      .filter(
        noisy => noisy != victim
          and (held & ~holdings[noisy]).count_ones() < need <= held.count_ones()
      )

    // One server fewer or more makes the difference at these two needs.
    expect index.threats_to(victim, need * 40 - 39) == expected
    expect index.threats_to(victim, need * 40) == expected
  }
}
