# Scripts read this to try the package from a separate program that has added it. Only there do
# private fields need `may read`, and only a build shows which mistakes are refused.
#
# Each check takes its program on standard input. The program can use `key`, and print a fingerprint
# with `show`.
set -eu

package=$PWD
program=$(mktemp -d)
trap 'rm -rf "$program"' EXIT
cd "$program"
mkdir src
cp "$package/package.stet" .
stet add "$package" monitoring/fingerprint >log 2>&1 || { cat log; exit 1; }

build() {
  cat >src/main.stet <<END
import monitoring/fingerprint { Fingerprinted, Grouping, TeamKey }

const key = TeamKey.from_hex("000102030405060708090a0b0c0d0e0f")

fn show(number: u64) { Console.print(number.hex(16)) }

$(cat)
END
  stet build src/main.stet --dev -o main >log 2>&1
}

give_up() {
  echo "$1"
  cat src/main.stet log
  exit 1
}

expect_output() {
  expected=$1
  build || give_up "This should have been built:"
  printed=$(./main)
  [ "$printed" = "$expected" ] || give_up "This printed $printed, and not $expected:"
}

expect_refusal() {
  message=$1
  if build; then give_up "This should have been refused:"; fi
  grep -qF "$message" log || give_up "This should have been refused with: $message"
}
