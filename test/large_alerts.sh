#!/bin/sh
# The largest alerts and groupings that are tried. The fingerprints were worked out by a separate
# program, from the format in README.md.
. test/helpers.sh

expect_output 7be73dbf1287e10a <<'END'
data Huge { ids: List<Int> }
fn main() { show(fingerprint.of(Huge { ids: List.filled_by(1_000_000, i => i) }, key)) }
END

expect_output 2d39b606fe7ba2d5 <<END
data Wide { $(seq 300 | sed 's/.*/f&: Int = &/' | paste -sd, -) }
fn main() { show(fingerprint.of(Wide {}, key)) }
END

# A million labels, and a line to ignore each. What's left is the owner's crash with service=api.
expect_output fd585b0ad6095d41 <<'END'
data Crash { cluster: Text, labels: Map<Text, Text> }
Crash is Fingerprinted { kind = "pod_crash" }

fn main() {
  pods = List.filled_by(1_000_000, i => "pod{i}")
  grouping = Grouping<Crash>.read(pods.map(name => "ignore labels[{name}]").join("\n"))
  labels: Map<Text, Text> = Map.of(pods + ["service"], name => (name, "api"))
  show(grouping.of(Crash { cluster: "eu1", labels }, key))
}
END
