// A proof can only follow the walk over a record's fields for a type that's given, so these laws
// are about sample alerts. Users of the package can't import this file.
import ./encoding { Field }
import ./fingerprint { Fingerprinted, TeamKey }

pub data DiskFull { host: Text, fired_at: Moment, mount: Text?, used_percent: F64 }
pub data Reordered { used_percent: F64, mount: Text?, fired_at: Moment, host: Text }

DiskFull is Fingerprinted {
  kind = "disk_full"
  fired_at as :volatile, used_percent as :volatile
}

Reordered is Fingerprinted {
  kind = "disk_full"
  fired_at as :volatile, used_percent as :volatile
}

pub proof fn volatile_fields_are_ignored(a: DiskFull, b: DiskFull, key: TeamKey) {
  require a.host == b.host, a.mount == b.mount
  claim fingerprint.of(a, key) == fingerprint.of(b, key)
}

pub proof fn declared_order_is_ignored(a: DiskFull, b: Reordered, key: TeamKey) {
  require a.host == b.host, a.mount == b.mount
  claim fingerprint.of(a, key) == fingerprint.of(b, key)
}

pub proof fn different_alerts_have_different_bytes(a: DiskFull, b: DiskFull) {
  require fingerprint.hashed_bytes(a) == fingerprint.hashed_bytes(b)
  claim a.host == b.host and a.mount == b.mount

  encoding.same_bytes_mean_same_alert("disk_full", stable_fields(a), "disk_full", stable_fields(b))
  permutation_has_same_items(stable_fields(a), stable_fields(b))
}

spec fn stable_fields(alert: DiskFull) -> [Field] {
  [
    Field { name: "host", value: alert.host.encoded() },
    Field { name: "mount", value: alert.mount.encoded() },
  ]
}
