// Parses a million temperature readings, and asks some questions about them. It prints the same on
// any number of cores.

import loops

data BadReading { line: Text }

fn parse(line: Str) -> F64 { line.to_float() else fail BadReading { line } }

// Stands in for a sensor's log: a daily cycle around a slow rise.
fn sample_line(minute: Int) -> Text {
  (15.0 + 8.0 * (F64(minute) / 229.0).sin() + F64(minute) / 100_000.0).to_fixed(2)
}

fn report(lines: [Text]) {
  readings = loops.map(lines, line => parse(line)) catch bad {
    Console.print("The first bad reading is \"{bad.line}\"")
    return
  }

  total =
    loops.fold(readings, 0.0, (edit sum, x) => sum += x, (edit sum, take later) => sum += later)
  Console.print("The mean is {total / F64(readings.size)}")

  hot = loops.filter(readings, x => x > 30.0)
  Console.print("{hot.size} readings are over 30")

  if loops.find_where(readings, x => x > 30.0) is some(minute) {
    Console.print("The first is at minute {minute}")
  }
}

fn main() {
  var lines = List.filled_by(1_000_000, sample_line)
  report(lines)

  // The earlier of two errors is reported, whichever a thread meets first.
  lines[400_000] = "unplugged"
  lines[400_500] = "low battery"
  report(lines)
}
