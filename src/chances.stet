// Exact probabilities, and how they're written for a person.
import big { Integer }

// `hits` out of `cases` that are all equally likely.
pub data Chance { hits: Integer, cases: Integer }
  where not hits.negative, not cases.is_zero(), hits.compare(cases) <= 0

pub spec fn is_at_most(a: Chance, b: Chance) -> Bool {
  a.hits.value() * b.cases.value() <= b.hits.value() * a.cases.value()
}

pub fn Chance.is_below(self, other: Chance) -> Bool {
  claim result == not is_at_most(other, self)

  @hits.mul(other.cases).compare(other.hits.mul(@cases)) < 0
}

pub fn Chance.is_certain(self) -> Bool { @hits == @cases }

// The exact value in lowest terms, such as "1/28".
pub fn Chance.fraction(self) -> Text {
  common = @hits.magnitude.gcd(@cases.magnitude).to_integer()
  "{divide(@hits, common)}/{divide(@cases, common)}"
}

// Such as "3.571%". Only an impossible event gets 0%, and only a certain one gets 100%.
pub fn Chance.percent(self) -> Text {
  claim if result == "100%" { @hits.value() == @cases.value() }

  number = rounded(@hits.mul_int(100), @cases)
  if number == "100" and not @is_certain() { ">99.99%" } else { "{number}%" }
}

// Such as "1 in 28".
pub fn Chance.odds(self) -> Text {
  claim (result == "never") == (@hits.value() == 0)
  claim (result == "always") == (@hits.value() == @cases.value()) by {
    @hits.equals_by_value(@cases)
  }

  if @hits.is_zero() { return "never" }
  if @is_certain() { return "always" }
  number = rounded(@cases, @hits)
  if number == "1" { "almost always" } else { "1 in {number}" }
}

// How many of `trials` are hits on average.
pub fn Chance.expected_in(self, trials: Int) -> Text {
  require trials >= 0

  rounded(@hits.mul_int(trials), @cases)
}

// Writes a quotient to four significant digits, or as a whole number if that's closer. One that's
// below 0.0001, or a trillion or more, gets an exponent.
fn rounded(dividend: Integer, divisor: Integer) -> Text {
  if dividend.is_zero() { return "0" }

  // The lengths of the two numbers give the quotient's power of ten, or one more than that.
  var exponent = dividend.decimal().size - divisor.decimal().size
  if shifted(dividend, divisor, -exponent, :floor).is_zero() { exponent -= 1 }
  if 3 <= exponent < 12 {
    return shifted(dividend, divisor, 0, :half_up).decimal().with_commas()
  }

  var digits = shifted(dividend, divisor, 3 - exponent, :half_up).decimal()
  if digits == "10000" {
    digits = "1000"
    exponent += 1
  }

  match exponent {
    -4..=-1 => with_point("0", "0".repeat(-exponent - 1) + digits)
    0..=3 => with_point(digits[..exponent + 1].with_commas(), digits[exponent + 1..])
    else => "{with_point(digits[..1], digits[1..])}e{exponent}"
  }
}

fn with_point(whole: Str, decimals: Str) -> Text {
  last = decimals.bytes.find_last_where(digit => digit != '0') else return whole
  "{whole}.{decimals[..last + 1]}"
}

// Returns the quotient times ten to the power `places`.
fn shifted(dividend: Integer, divisor: Integer, places: Int, rounding: Round) -> Integer {
  scale = Integer.from_int(10).pow(places.abs())
  if places >= 0 {
    divide(dividend.mul(scale), divisor, rounding)
  } else {
    divide(dividend, divisor.mul(scale), rounding)
  }
}

fn divide(dividend: Integer, divisor: Integer, rounding: Round = :floor) -> Integer {
  dividend.div_rounded(divisor, rounding) else panic("no caller divides by zero")
}
