// Binomial coefficients of any size.
import big { Integer }

// The number of ways to choose k things from n, by Pascal's rule.
pub spec fn binomial(n: Int, k: Int) -> Int {
  claim result >= 0
  claim if k == 0 { result == 1 }

  if k < 0 {
    0
  } else if n <= 0 {
    if k == 0 { 1 } else { 0 }
  } else {
    binomial(n - 1, k) + binomial(n - 1, k - 1)
  }
}

fn choose(n: Int, k: Int) -> Integer {
  require n >= 0
  claim result.value() == binomial(n, k)

  if k < 0 or k > n { return Integer.from_int(0) }
  steps = min(k, n - k)
  proof is_symmetric(n, k)
  var ways = Integer.from_int(1)
  for chosen in 0..steps {
    invariant ways.value() == binomial(n, chosen)

    proof next_in_row(n, chosen)
    division = ways.mul_int(n - chosen).div_rem_floor(Integer.from_int(chosen + 1))
      else panic("the divisor is at least 1")
    ways = division.quotient
  }

  ways
}

// Remembers each coefficient, since a plan asks for the same few many times over.
pub type Binomials { known: Map<(Int, Int), Integer> }
  claim every key, ways in @known { ways.value() == binomial(key.0, key.1) }

pub fn Binomials.new() -> Binomials { Binomials { known: Map() } }

// Returns 0 if k is negative or above n.
pub fn Binomials.choose(edit self, n: Int, k: Int) -> Integer {
  require n >= 0
  claim result.value() == binomial(n, k)

  if @known.get((n, k)) is some(ways) { return ways }
  ways = choose(n, k)
  @known[(n, k)] = ways
  ways
}

pub proof fn none_beyond_the_row(n: Int, k: Int) {
  about binomial(n, k)
  claim if 0 <= n < k { binomial(n, k) == 0 }

  decreases max(n, 0)

  if n > 0 {
    none_beyond_the_row(n - 1, k)
    none_beyond_the_row(n - 1, k - 1)
  }
}

pub proof fn is_symmetric(n: Int, k: Int) {
  require n >= 0
  claim binomial(n, k) == binomial(n, n - k)
  decreases n

  if n > 0 {
    is_symmetric(n - 1, k)
    is_symmetric(n - 1, k - 1)
  }
}

proof fn next_in_row(n: Int, k: Int) {
  require n >= 0
  claim binomial(n, k + 1) * (k + 1) == binomial(n, k) * (n - k)
  decreases n

  if n > 0 {
    next_in_row(n - 1, k)
    next_in_row(n - 1, k - 1)
  }
}

expect choose(8, 2).decimal() == "28"
expect choose(2048, 4).decimal() == "730862190080"
expect choose(100, 50).decimal() == "100891344545564193334812497256"
expect choose(0, 0).decimal() == "1"
expect choose(3, 4).is_zero() and choose(3, -1).is_zero()

test "a coefficient that's remembered is the same" {
  var binomials = Binomials.new()
  for _ in 0..2 {
    expect binomials.choose(5, 2).decimal() == "10"
    expect binomials.choose(2, 5).is_zero()
  }
}
