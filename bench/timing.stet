// Times two calls side by side.

// The mean time of a call. Each call gets its own number, and the answers are used, so that the
// compiler can't skip any.
fn mean_micros(f: fn(Int) -> Int) -> F64 {
  var answers = 0, calls = 0
  start = Clock.monotonic()
  while Clock.monotonic() - start < 15ms {
    answers ^= f(calls % 100)
    calls += 1
  }

  if answers == Int.min_value() { Log.line("what a coincidence") }
  F64((Clock.monotonic() - start).micros()) / F64(calls)
}

pub fn print_row(name: Str, cells: [Text]) {
  Console.print(name.pad_end(52) + cells.map(cell => cell.pad_start(12)).join(""))
}

// Times the two in turns, and prints their medians.
pub fn compare(name: Str, first: fn(Int) -> Int, second: fn(Int) -> Int) {
  rounds = List.filled_by(7, _ => [mean_micros(first), mean_micros(second)])
  print_row(name, [0, 1].map(k => rounds.map(round => round[k]).sorted()[3].to_fixed(1)))
}
