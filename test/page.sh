#!/bin/sh
# Adds the package to a web page, as README.md says, and clicks a button that makes every call.
set -e
. helpers/new_project.sh
new_project web

cat > site/src/app.stet <<'END'
import net { ProcessCounters }
import team/loops
import team/loops/pages

var answers = List<Text>()

fn add(edit sum: Int, take later: Int) { sum += later }

fn is_odd(n: Int) -> Bool { n % 2 == 1 }
fn if_odd(n: Int) -> Int? { if is_odd(n) { 10 * n } else { none } }

data Odd { n: Int }
fn refuse_odd(n: Int) { if is_odd(n) { fail Odd { n } } }
fn refused(f: fn() fails Odd) -> Int {
  f() catch odd { return odd.n }
  -1
}

fn harmonic_sum() -> F64 {
  loops.fold_in(
    loops.Range(1, 1_000_001),
    0.0,
    (edit sum, n) => sum += 1.0 / F64(n),
    (edit sum, take later) => sum += later,
  )
}

fn make_calls() -> List<Text> {
  (xs, range) = ([1, 2, 3], loops.Range(4, 8))
  [
    "{loops.map(xs, n => 2 * n)}",
    "{loops.fold(xs, 0, (edit sum, n) => sum += n, add)}",
    "{loops.find_where(xs, n => n % 2 == 0) else -1}",
    "{loops.filter(xs, is_odd)} {loops.filter_borrowed(xs, is_odd)}",
    "{loops.filter_map(xs, if_odd)} {loops.find_all(xs, is_odd)}",
    "{loops.filter_first(xs, 1, is_odd)} {loops.filter_borrowed_first(xs, 1, is_odd)}",
    "{loops.filter_map_first(xs, 1, if_odd)} {loops.find_first(xs, 1, is_odd)}",
    "{loops.find_map(xs, if_odd) else -1} {refused(() => loops.check_each(xs, refuse_odd))}",
    "{loops.any(xs, is_odd)} {loops.all(xs, is_odd)}",
    "{loops.map_in(range, n => 2 * n)} {loops.fold_in(range, 0, (edit sum, n) => sum += n, add)}",
    "{loops.filter_in(range, is_odd)} {loops.filter_map_in(range, if_odd)}",
    "{loops.filter_first_in(range, 1, is_odd)} {loops.filter_map_first_in(range, 1, if_odd)}",
    "{loops.find_where_in(range, is_odd) else -1} {loops.find_map_in(range, if_odd) else -1}",
    "{refused(() => loops.check_each_in(range, refuse_odd))}",
    "{loops.any_in(range, is_odd)} {loops.all_in(range, is_odd)}",
    "{harmonic_sum()}",
  ]
}

fn run() {
  with ProcessCounters = pages.OneCore {} { @answers = make_calls() }
}

view Page() {
  <main>
    <button on.click={run()}>"Run"</button>
    <p>{@answers.join("; ")}</p>
  </main>
}
END

cat > site/src/app.tests <<'END'
import test_tabs { css, open_tab }

test "the calls give their usual answers" with test_tabs {
  tab = open_tab("/")
  tab.click("Run")
  expect tab.texts(css("p")) == [
    "[2, 4, 6]; 6; 1; [1, 3] [1, 3]; [10, 30] [0, 2]; [1] [1]; [10] [0]; 10 1; true false; "
      + "[8, 10, 12, 14] 22; [5, 7] [50, 70]; [5] [50]; 5 50; 5; true false; "
      + "14.392726722865726"
  ]
}
END

for call in $(sed -n 's/^pub fn \([a-z_]*\).*/\1/p' "$package/loops.stet"); do
  grep -q "loops\.$call(" site/src/app.stet || { echo "the page doesn't call $call"; exit 1; }
done

stet test
stet build
