// Fields that are left out of a fingerprint.
import fingerprint { Fingerprinted }
import ./helpers { key }

data Slow { fired_at: Moment, host: Text, seconds: F64?, port: u16 }
data SlowWithoutSamples { host: Text, port: u16 }

Slow is Fingerprinted {
  kind = "slow"
  fired_at as :volatile, seconds as :volatile
}

SlowWithoutSamples is Fingerprinted { kind = "slow" }

test "changing only volatile fields keeps the fingerprint" (
  alert: Slow,
  fired_at: Moment,
  seconds: F64?,
) {
  expect fingerprint.of(Slow { ..alert, fired_at, seconds }, key) == fingerprint.of(alert, key)
}

test "the fields beside a volatile one still count" (alert: Slow, host: Text, port: u16) {
  is_grouped = fingerprint.of(Slow { ..alert, host, port }, key) == fingerprint.of(alert, key)
  expect is_grouped == (host == alert.host and port == alert.port)
  expect fingerprint.of(Slow { ..alert, port: alert.port ^ 1 }, key) != fingerprint.of(alert, key)
  expect fingerprint.of(Slow { ..alert, host: alert.host + "x" }, key) != fingerprint.of(alert, key)
}

test "adding a volatile field to a type keeps its fingerprints" (alert: Slow) {
  without = SlowWithoutSamples { host: alert.host, port: alert.port }
  expect fingerprint.of(without, key) == fingerprint.of(alert, key)
}

data Probe { region: Text, attempt: Int }
data Unreachable { probe: Probe? }

Probe is Fingerprinted { attempt as :volatile }

test "a record inside an alert has its own volatile fields" (probe: Probe, attempt: Int) {
  expected = fingerprint.of(Unreachable { probe }, key)
  expect fingerprint.of(Unreachable { probe: Probe { ..probe, attempt } }, key) == expected
  elsewhere = Probe { ..probe, region: probe.region + "x" }
  expect fingerprint.of(Unreachable { probe: elsewhere }, key) != expected
}

data MissedHeartbeat { fired_at: Moment }
data MissedBackup { fired_at: Moment }

MissedHeartbeat is Fingerprinted { fired_at as :volatile }
MissedBackup is Fingerprinted { fired_at as :volatile }

test "alerts with only volatile fields are grouped by their type" (fired_at: Moment) {
  first = fingerprint.of(MissedHeartbeat { fired_at: Moment.epoch() }, key)
  expect fingerprint.of(MissedHeartbeat { fired_at }, key) == first
  expect fingerprint.of(MissedBackup { fired_at }, key) != first
}

// A stored function has no encoding.
data Custom { host: Text, describe: fn(Int) -> Text }

Custom is Fingerprinted { skip describe }

fn as_count(n: Int) -> Text { "{n}" }
fn as_percent(n: Int) -> Text { "{n}%" }

test "a field of any type can be skipped" {
  expect fingerprint.of(Custom { host: "db1", describe: as_count }, key)
    == fingerprint.of(Custom { host: "db1", describe: as_percent }, key)
}

data Saved { host: Text, attempt: Int }

Saved is Fingerprinted { attempt as :volatile }

Saved is StandIn {
  fn stand_in(self) -> (Text, Int) { (@host, @attempt) }
  fn from_stand_in(take value: (Text, Int)) -> Saved? { Saved { host: value.0, attempt: value.1 } }
}

test "a field stays volatile in a type that's saved as another" (alert: Saved, attempt: Int) {
  expect fingerprint.of(Saved { ..alert, attempt }, key) == fingerprint.of(alert, key)
}
