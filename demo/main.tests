import system { FakeEnv, FakeLog, FakeStdout }

test "fifty firings of one check send one page, and another alert sends its own" {
  var stdout = FakeStdout.new()
  env = FakeEnv { vars: Map.of_pairs([("FINGERPRINT_KEY", "000102030405060708090a0b0c0d0e0f")]) }
  code = with Console = edit stdout, Env = env, Log = FakeLog.new() { main() }
  expect code == 0
  expect stdout.out.utf8_lossy().lines() == [
    "page 25062af13076fcf2: /var is full on db1",
    "page 3a6f6e82473998ad: db1 is down",
    "page fd585b0ad6095d41: api-7f9 crashed in eu1",
    "54 firings, 3 pages",
  ]
}

test "a missing or malformed key sends no page" {
  var stdout = FakeStdout.new()
  env = FakeEnv { vars: Map.of_pairs([("FINGERPRINT_KEY", each("", "abc"))]) }
  code = with Console = edit stdout, Env = env, Log = FakeLog.new() { main() }
  expect code == 2 and stdout.out.is_empty()
}

// Returns the exit code and the lines that are printed.
fn run_with_grouping(rules: Str) -> (u8, List<Text>) {
  var stdout = FakeStdout.new(), env = FakeEnv {}
  env.vars["FINGERPRINT_KEY"] = "000102030405060708090a0b0c0d0e0f"
  env.vars["CRASH_GROUPING"] = rules
  code = with Console = edit stdout, Env = env, Log = FakeLog.new() { main() }
  (code, stdout.out.utf8_lossy().lines().map(line => line))
}

test "the configured grouping chooses which crashes send a page" {
  (code, lines) = run_with_grouping("ignore cluster\nonly labels[service]")
  expect code == 0
  expect lines[2..] == ["page 16eaf203849b9d39: api-7f9 crashed in eu1", "54 firings, 3 pages"]
  expect run_with_grouping("# every label counts").1.last() == "54 firings, 5 pages"
}

expect run_with_grouping("ignore lables[pod]") == (2, [])
