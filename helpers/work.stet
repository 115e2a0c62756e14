// Work for the tests and the benchmarks to give a loop.

pub const steps_per_ms = 850_000

// Takes about a nanosecond a step, and is never negative.
pub fn churn(seed: Int, steps: Int) -> Int {
  var state = u64(seed) | 1
  for _ in 0..steps { state = (state *% 6364136223846793005) ^ (state >> 13) }
  Int(state >> 40)
}

pub fn is_prime(number: Int) -> Bool {
  if number % 2 == 0 { return number == 2 }
  for divisor in 3..=number.isqrt() by 2 {
    if number % divisor == 0 { return false }
  }

  number > 1
}

pub fn if_so(is_kept: Bool, value: Int) -> Int? {
  if is_kept { value } else { none }
}

pub fn half(number: Int) -> Int? {
  if number % 2 == 0 { number / 2 } else { none }
}
