#!/bin/sh
# Tries a program that adds both this package and a package of shared alerts, in the ways that
# README.md gives for keeping to one copy. The fingerprints were given by the owner.
set -eu

package=$PWD
top=$(mktemp -d)
trap 'rm -rf "$top"' EXIT
name=$(sed -n 's/^To keep to one copy, add it under exactly the name `\([^`]*\)`.*/\1/p' README.md)

run() { stet "$@" >"$top/log" 2>&1 || { cat "$top/log"; exit 1; }; }

new_project() {
  mkdir "$top/$1"
  cd "$top/$1"
  cp "$package/package.stet" .
}

# The shared alerts come with another version of this package than the program's.
new_project older
cp "$package"/*.stet .
echo '// An older version.' >>rule.stet

new_project alerts
run add ../older "$name"
cat >alerts.stet <<END
pub module

import $name { Fingerprinted }

pub data DiskFull { host: Text = "db1", used: Int }
pub data Down { host: Text = "db1" }

DiskFull is Fingerprinted {
  kind = "disk_full"
  used as :volatile
}
END

# Expects $2 for a full disk at 91 and at 97, in a program that imports this package as $1. However
# many copies there are, a plain record works, and its kind has the name that its package has here.
expect_disks() {
  mkdir -p src
  cat >src/main.stet <<END
import $1 { Fingerprinted, TeamKey }
import team/alerts

data Down { host: Text = "db1" }

Down is Fingerprinted { kind = "team/alerts/alerts.Down" }

fn main() {
  key = TeamKey.from_hex("000102030405060708090a0b0c0d0e0f")
  disks = [91, 97].map(used => fingerprint.of(alerts.DiskFull { used }, key).hex(16))
  Console.print("{disks.join(" ")} {fingerprint.of(alerts.Down {}, key) == fingerprint.of(Down {}, key)}")
}
END
  run build src/main.stet --dev -o main
  printed=$(./main)
  [ "$printed" = "$2 true" ] || { echo "${PWD##*/} printed $printed, and not $2 true"; exit 1; }
}

grouped='f7a6f62d604f338f f7a6f62d604f338f'
marks_lost='af1e68a353f963e1 589b56cc44e33166'

new_project this_first
run add "$package" "$name"
run add ../alerts team/alerts
expect_disks "$name" "$grouped"

new_project alerts_first
run add ../alerts team/alerts
run add "$package" "$name"
expect_disks "$name" "$grouped"

# These two show the limit that README.md gives, and then get back to one copy as it says.
new_project two_names
run add "$package" ops/fingerprint
run add ../alerts team/alerts
expect_disks ops/fingerprint "$marks_lost"
sed -i "s,ops/fingerprint,$name," src/main.stet
run add "$package" "$name"
run remove ops/fingerprint
expect_disks "$name" "$grouped"

new_project with_its
run add "$package" "$name"
run add ../alerts team/alerts --with-its "$name"
expect_disks "$name" "$marks_lost"
run remove "${name}_1"
expect_disks "$name" "$grouped"
