// Fingerprints that teams may have stored. These numbers were worked out by a separate program,
// from the format in README.md. If one changes, so do the groups of every alert that's open.
import fingerprint { Fingerprinted }
import ./helpers { key }

type Usd = Decimal(2)
type Cause = unknown | exited(u8)

data Everything {
  host: Text = "db-é",
  port: u16 = 5432,
  offset: Int = -7,
  budget: Usd = 12.5,
  limit: F64 = 0.9,
  is_primary: Bool = true,
  window: Duration = 5m,
  since: Moment = Moment.epoch() + 1s,
  booted: MonotonicTime = MonotonicTime.distant_past(),
  owner: Text? = none,
  note: Text? = "",
  path: List<Text> = ["b", "a"],
  zones: Set<Int> = Set.of([9, 10]),
  labels: Map<Text, Text> = Map.of_pairs([("team", "db"), ("env", "prod")]),
  cause: Cause = :exited(3),
  range: (Int, Int) = (1, 2),
  sample: F64 = 0.97,
}

Everything is Fingerprinted {
  kind = "everything"
  sample as :volatile
}

test "an alert with every sort of value keeps its fingerprint" {
  expect fingerprint.of(Everything {}, key) == 0x3d20e8196ba4ec16
}

data HostDown { host: Text }

// The compiler spells the default kind, so this would also notice if a new version changed that.
test "an alert that gives no kind keeps its fingerprint" {
  expect fingerprint.of(HostDown { host: "db1" }, key) == 0xeedf968f6364387d
}
