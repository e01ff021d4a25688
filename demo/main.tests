import system { FakeEnv, FakeLog, FakeStdout }

test "fifty firings of one check send one page, and another alert sends its own" {
  var stdout = FakeStdout.new()
  env = FakeEnv { vars: Map.of_pairs([("FINGERPRINT_KEY", "000102030405060708090a0b0c0d0e0f")]) }
  code = with Console = edit stdout, Env = env, Log = FakeLog.new() { main() }
  expect code == 0
  expect stdout.out.utf8_lossy().lines() == [
    "page 25062af13076fcf2: /var is full on db1",
    "page 3a6f6e82473998ad: db1 is down",
    "51 firings, 2 pages",
  ]
}

test "a missing or malformed key sends no page" {
  var stdout = FakeStdout.new()
  env = FakeEnv { vars: Map.of_pairs([("FINGERPRINT_KEY", each("", "abc"))]) }
  code = with Console = edit stdout, Env = env, Log = FakeLog.new() { main() }
  expect code == 2 and stdout.out.is_empty()
}
