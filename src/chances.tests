pub fn chance(hits: Int, cases: Int) -> Chance {
  Chance { hits: Integer.from_int(hits), cases: Integer.from_int(cases) }
}

expect chance(28, 784).fraction() == "1/28"
expect chance(5, 5).fraction() == "1/1"

expect chance(1, 28).percent() == "3.571%"
expect chance(2, 3).percent() == "66.67%"
expect chance(1, 8).percent() == "12.5%"
expect chance(99_996, 1_000_000).percent() == "10%"
expect chance(1, 1_000_000).percent() == "0.0001%"
expect chance(1, 3_000_000).percent() == "3.333e-5%"
expect chance(0, 7).percent() == "0%"
expect chance(7, 7).percent() == "100%"
expect chance(999_999, 1_000_000).percent() == ">99.99%"

expect chance(1, 28).odds() == "1 in 28"
expect chance(3, 200).odds() == "1 in 66.67"
expect chance(100, 99_999).odds() == "1 in 1,000"
expect chance(1, 730_862_190_080).odds() == "1 in 730,862,190,080"
expect chance(1, 7_308_621_900_800).odds() == "1 in 7.309e12"
expect chance(0, 7).odds() == "never"
expect chance(7, 7).odds() == "always"
expect chance(999_999, 1_000_000).odds() == "almost always"

expect chance(1, 64).expected_in(499) == "7.797"
expect chance(1, 64).expected_in(0) == "0"

test "chances that no float could hold or tell apart" {
  cases = Integer.from_int(10).pow(400)
  least = Chance { hits: Integer.from_int(1), cases }
  expect least.percent() == "1e-398%"
  expect least.odds() == "1 in 1e400"
  expect least.is_below(Chance { ..least, cases: cases.sub_int(1) })
  expect not least.is_below(least)
}

test "a percentage is right to four digits, and never claims too much" (hits: u64, misses: u64) {
  cases = Integer.from_i128(i128(hits) + misses)
  if cases.is_zero() { return }
  percent = Chance { hits: Integer.from_i128(hits), cases }.percent()
  expect (percent == "0%") == (hits == 0)
  expect (percent == "100%") == (misses == 0)

  shown = percent.trim_prefix(">").trim_suffix("%").to_float() else panic("it's a number")
  exact = 100.0 * F64(hits) / (F64(hits) + F64(misses))
  expect (shown - exact).abs() <= exact * 0.0005
}

fn number_in(text: Str) -> F64 { text.replace(",", "").to_float() else panic("it's a number") }

// The misses are scaled up, so that every size of odds is tried.
test "odds and averages are right to four digits" (
  hits: u32,
  misses: u32,
  scale: u16,
  trials: u32,
) {
  cases = Int(hits) + Int(misses) * scale
  if hits == 0 or hits == cases { return }
  odds = chance(hits, cases).odds()
  shown = if odds == "almost always" { 1.0 } else { number_in(odds.trim_prefix("1 in ")) }
  exact = F64(cases) / F64(hits)
  expect odds != "1 in 1" and (shown - exact).abs() <= exact * 0.0005

  average = F64(trials) / exact
  expect (number_in(chance(hits, cases).expected_in(trials)) - average).abs() <= average * 0.0005
}

test "no risk is too small or too large to show" {
  for digits in 1..60 {
    cases = Integer.from_int(10).pow(digits)
    expect number_in(Chance { hits: Integer.from_int(1), cases }.percent().trim_suffix("%"))
      == number_in("1e{2 - digits}")
    if digits > 4 {
      expect Chance { hits: cases.sub_int(1), cases }.percent() == ">99.99%"
    }
  }
}

test "a fraction is exact, and in lowest terms" (hits: u16, misses: u16, factor: u64) {
  cases = Int(hits) + misses
  if cases == 0 { return }
  scale = Integer.from_i128(i128(factor) + 1).pow(3)
  common = cases.gcd(hits)
  expect Chance { hits: scale.mul_int(hits), cases: scale.mul_int(cases) }.fraction()
    == "{hits / common}/{cases / common}"
}
