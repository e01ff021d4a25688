// The rules about whole alerts, as a user of the package sees them.
import fingerprint { Fingerprinted, TeamKey }
import siphash
import ./helpers { key }
import ./other_team

data DiskFull { host: Text, mount: Text, note: Text? = none }
data Reordered { note: Text?, mount: Text, host: Text }
data Renamed { host: Text, path: Text, note: Text? = none }

DiskFull is Fingerprinted { kind = "disk_full" }
Reordered is Fingerprinted { kind = "disk_full" }
Renamed is Fingerprinted { kind = "disk_full" }

test "the order of the fields doesn't matter" (alert: DiskFull) {
  reordered = Reordered { note: alert.note, mount: alert.mount, host: alert.host }
  expect fingerprint.of(alert, key) == fingerprint.of(reordered, key)
}

test "the names of the fields matter" (host: Text, mount: Text) {
  renamed = Renamed { host, path: mount }
  expect fingerprint.of(DiskFull { host, mount }, key) != fingerprint.of(renamed, key)
}

test "every way to put a few short texts in the fields has its own fingerprint" {
  texts: List<Text> = ["", "a", "b", "ab", "t", "-", "+t"]
  notes = texts.map(text => some(text)) + [none]
  var seen = Set<u64>()
  for host in texts {
    for mount in texts {
      for note in notes {
        seen.add(fingerprint.of(DiskFull { host, mount, note }, key))
      }
    }
  }

  expect seen.size == texts.size * texts.size * notes.size
}

test "an absent field differs from an empty one" (host: Text, mount: Text) {
  absent = DiskFull { host, mount, note: none }
  expect fingerprint.of(absent, key) != fingerprint.of(DiskFull { host, mount, note: "" }, key)
}

test "every byte of the key matters" {
  var bytes: [u8; 16] = [7; 16]
  alert = DiskFull { host: "db1", mount: "/" }
  before = fingerprint.of(alert, TeamKey.from_bytes(bytes))
  bytes[each(0..16)] = 8
  expect fingerprint.of(alert, TeamKey.from_bytes(bytes)) != before
}

data HostDown { host: Text }
data ClockDrift { host: Text }
data Stalled<Service> { host: Text }

test "different types with the same fields aren't grouped" (host: Text) {
  fingerprints = [
    fingerprint.of(HostDown { host }, key),
    fingerprint.of(other_team.HostDown { host }, key),
    fingerprint.of(ClockDrift { host }, key),
    fingerprint.of(Stalled<HostDown> { host }, key),
    fingerprint.of(Stalled<ClockDrift> { host }, key),
  ]

  expect Set.of(fingerprints).size == fingerprints.size
}

data Envelope<Detail> { detail: Detail }
data Forwarded<Detail> { detail: Detail }

Envelope<Detail: Fingerprinted> is Fingerprinted { kind = "envelope" }
Forwarded<Detail: Fingerprinted> is Fingerprinted { kind = Detail.kind }

// This follows from rule 5 in NOTES.md.
test "a generic alert's kind is for all of its arguments, unless it passes on theirs" (host: Text) {
  down = HostDown { host }
  drift = ClockDrift { host }
  expect fingerprint.of(Envelope { detail: down }, key)
    == fingerprint.of(Envelope { detail: drift }, key)
  expect fingerprint.of(Forwarded { detail: down }, key)
    != fingerprint.of(Forwarded { detail: drift }, key)

  // These two give the same kind.
  expect fingerprint.of(Forwarded { detail: DiskFull { host, mount: "/" } }, key)
    == fingerprint.of(Forwarded { detail: Reordered { note: none, mount: "/", host } }, key)
}

data Firing<T> { alert: T }
data Fixed<T> { alert: T }

Firing<T: Fingerprinted> is Fingerprinted { kind = T.kind.map(inner => "firing/" + inner) }
Fixed<T: Fingerprinted> is Fingerprinted { kind = "firing/disk_full" }

test "a kind that's made from an argument's is hashed as if it were written out" (alert: DiskFull) {
  expect fingerprint.of(Firing { alert }, key) == fingerprint.of(Fixed { alert }, key)
}

test "a fingerprint is SipHash-2-4 of all of the hashed bytes" (key_bytes: [u8; 16], host: Text) {
  alert = DiskFull { host, mount: "/".repeat(each(0, 70_000)) }
  expect fingerprint.of(alert, TeamKey.from_bytes(key_bytes))
    == siphash.siphash(key_bytes, fingerprint.hashed_bytes(alert))
}
