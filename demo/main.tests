import system { FakeStdout }

fn printed(lines: [Text]) -> Text {
  var stdout = FakeStdout.new()
  with Console = edit stdout { report(lines) }
  stdout.out.utf8_lossy()
}

test "it reports on good readings" {
  expect printed(["10", "31", "20", "39"])
    == "The mean is 25\n2 readings are over 30\nThe first is at minute 1\n"
}

test "it reports the first bad reading" {
  expect printed(["10", "off", "20", "?"]) == "The first bad reading is \"off\"\n"
}
