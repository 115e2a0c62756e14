#!/bin/sh
# Adds the package to a web page, as README.md says, and clicks a button that calls it.
set -e
package=$PWD
folder=$(mktemp -d)
trap 'rm -rf "$folder"' EXIT
cd "$folder"

stet new . web > /dev/null
stet add "$package" team/loops > add.log 2>&1 || grep -q trusted add.log
sed '/^package team\/loops /s/$/ trusted/' package.stet > trusted.txt
mv trusted.txt package.stet

cat > site/src/app.stet <<'END'
import team/loops

var answers = List<Text>()

fn add(edit sum: Int, take later: Int) { sum += later }

fn make_calls() -> List<Text> {
  xs = [1, 2, 3]
  [
    "{loops.map(xs, n => 2 * n)}",
    "{loops.fold(xs, 0, (edit sum, n) => sum += n, add)}",
    "{loops.find_where(xs, n => n % 2 == 0) else -1}",
  ]
}

fn run() { @answers = make_calls() }

view Page() {
  <main>
    <button on.click={run()}>"Run"</button>
    <p>{@answers.join("; ")}</p>
  </main>
}
END

cat > site/src/app.tests <<'END'
import test_tabs { css, open_tab }

test "the calls give their usual answers" with test_tabs {
  tab = open_tab("/")
  tab.click("Run")
  expect tab.texts(css("p")) == [
    "[2, 4, 6]; 6; 1"
  ]
}
END

stet test
stet build
