#!/bin/sh
# An alert's kind, in a program that has added the package. The fingerprints were worked out by a
# separate program, from the format in README.md.
. test/helpers.sh

# The folder is new on each run, so a default kind doesn't depend on where it's built.
expect_output b2fd580a4f68f986 <<'END'
type Cause = unknown | exited(code: u8) | killed
data Crash { causes: List<Cause>, attempt: Int }
Crash is Fingerprinted { attempt as :volatile }
fn main() { show(fingerprint.of(Crash { causes: [:unknown], attempt: 1 }, key)) }
END

# Two programs' types are grouped if they have the same kind, whether that's given or is a full
# name. This is the fingerprint of the Backup in hidden_fields.sh.
expect_output 277bd5df856460df <<'END'
data Other { job: Int }
Other is Fingerprinted { kind = "./src/main.Backup" }
fn main() { show(fingerprint.of(Other { job: 1 }, key)) }
END

expect_output 0bcb4fbfdaa614dc <<'END'
data Other { job: Int }
fn main() { show(fingerprint.of(Other { job: 1 }, key)) }
END

# A kind that's given is hashed as it's given, with nothing added for a wrapper.
expect_output de404ee01080ac7c <<'END'
data DiskFull { host: Text = "db1" }
data Bare<T> { alert: T }
DiskFull is Fingerprinted { kind = "disk_full" }
Bare<T: Fingerprinted> is Fingerprinted { kind = "disk_full" }
fn main() { show(fingerprint.of(Bare { alert: DiskFull {} }, key)) }
END
