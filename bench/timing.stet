// Times calls for the benchmarks, and prints the times in columns. All are in microseconds.

// A comparison times its calls in turns, so that a busy spell on the machine slows them alike.
const round_count = 7
const time_per_turn = 15ms

// The mean time of a call that's repeated for `span`, or made once if it takes longer. Each call
// gets its own number below 100, and the answers are used, so that the compiler can't skip any.
pub fn mean_micros(span: Duration, f: fn(Int) -> Int) -> F64 {
  var answers = 0, calls = 0
  start = Clock.monotonic()
  while Clock.monotonic() - start < span {
    // Reading the clock can take longer than a short call.
    for _ in 0..=calls / 8 {
      answers ^= f(calls % 100)
      calls += 1
    }
  }

  if answers == Int.min_value() { Log.line("what a coincidence") }
  F64((Clock.monotonic() - start).micros()) / F64(calls)
}

pub fn print_row(name: Str, cells: [Text]) {
  Console.print(name.pad_end(52) + cells.map(cell => cell.pad_start(14)).join(""))
}

pub fn print_times(name: Str, micros: [F64]) {
  print_row(name, micros.map(time => time.to_fixed(2)))
}

// Prints the median time of each call.
pub fn compare(name: Str, first: fn(Int) -> Int, second: fn(Int) -> Int) {
  print_medians(name, () => [take_turn(first), take_turn(second)])
}

pub fn compare_three(
  name: Str,
  first: fn(Int) -> Int,
  second: fn(Int) -> Int,
  third: fn(Int) -> Int,
) {
  print_medians(name, () => [take_turn(first), take_turn(second), take_turn(third)])
}

fn take_turn(f: fn(Int) -> Int) -> F64 { mean_micros(time_per_turn, f) }

fn print_medians(name: Str, time_round: fn() -> List<F64>) {
  rounds = List.filled_by(round_count, _ => time_round())
  medians =
    List.filled_by(rounds[0].size, k => rounds.map(round => round[k]).sorted()[round_count / 2])
  print_times(name, medians)
}
