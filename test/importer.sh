#!/bin/sh
# Tries the package from a separate program that has added it, since only there do private fields
# need `may read`, and only a build shows which mistakes are refused.
set -eu

package=$PWD
program=$(mktemp -d)
trap 'rm -rf "$program"' EXIT
cd "$program"
mkdir src
cp "$package/package.stet" .
stet add "$package" monitoring/fingerprint >log 2>&1 || { cat log; exit 1; }

# Builds a program that prints the fingerprint of the alert $1, after the declarations $2. If
# there's a $3, it's the function that's called in place of `fingerprint.of`.
build() {
  cat >src/main.stet <<END
import monitoring/fingerprint { Fingerprinted, Grouping, TeamKey }

$2

fn main() {
  key = TeamKey.from_hex("000102030405060708090a0b0c0d0e0f")
  Console.print(${3:-fingerprint.of}($1, key).hex(16))
}
END
  stet build src/main.stet --dev -o main >log 2>&1
}

give_up() {
  echo "$1"
  cat src/main.stet log
  exit 1
}

expect_fingerprint() {
  build "$2" "$3" "${4:-}" || give_up "This should have been built:"
  printed=$(./main)
  [ "$printed" = "$1" ] || give_up "This printed $printed, and not $1:"
}

expect_refusal() {
  if build "$2" "$3" "${4:-}"; then give_up "This should have been refused:"; fi
  grep -qF "$1" log || give_up "This should have been refused with: $1"
}

# These fingerprints were worked out by a separate program, from the format in README.md. The folder
# is new on each run, so they also show that a default kind doesn't depend on where it's built.
crash='Crash { causes: [:unknown], attempt: 1 }'
crash_types='type Cause = unknown | exited(code: u8) | killed
data Crash { causes: List<Cause>, attempt: Int }
Crash is Fingerprinted { attempt as :volatile }'
expect_fingerprint b2fd580a4f68f986 "$crash" "$crash_types"

backup='pub type Backup { job: Int }'
expect_fingerprint 277bd5df856460df 'Backup { job: 1 }' "$backup
Backup is Fingerprinted { may read }"

expect_fingerprint 7be73dbf1287e10a 'Huge { ids: List.filled_by(1_000_000, i => i) }' \
  'data Huge { ids: List<Int> }'
expect_fingerprint 2d39b606fe7ba2d5 'Wide {}' \
  "data Wide { $(seq 300 | sed 's/.*/f&: Int = &/' | paste -sd, -) }"

# Two programs' types are grouped if they have the same kind, whether that's given or is a full name.
expect_fingerprint 277bd5df856460df 'Other { job: 1 }' 'data Other { job: Int }
Other is Fingerprinted { kind = "./src/main.Backup" }'
expect_fingerprint 0bcb4fbfdaa614dc 'Other { job: 1 }' 'data Other { job: Int }'

# README.md's advice on generic alerts, as it's worded there, for the wrapper $1 that's called $2.
wrapper() {
  echo "data $1<T> { alert: T }"
  grep -o '`Alert<T: Fingerprinted> is [^`]*`' "$package/README.md" |
    sed "s/\`//g; s/Alert</$1</; s/\"alert/\"$2/"
}

wrappers="$(wrapper Firing firing)
$(wrapper Resolved resolved)"'
data DiskFull { host: Text = "db1" }
data HostDown { host: Text = "db1" }
data NoKind { host: Text = "db1" }
DiskFull is Fingerprinted { kind = "disk_full" }
HostDown is Fingerprinted { kind = "host_down" }
fn count_groups(bytes: [List<u8>], _key: TeamKey) -> u64 { u64(Set.of(bytes).size) }'

# Expects each of the alerts to be in a group of its own.
expect_apart() {
  expect_fingerprint "$(printf %016x $#)" "[$(printf 'fingerprint.hashed_bytes(%s),' "$@")]" \
    "$wrappers" count_groups
}

expect_apart 'Firing { alert: DiskFull {} }' 'Resolved { alert: DiskFull {} }' \
  'Firing { alert: HostDown {} }' 'Resolved { alert: HostDown {} }' \
  'Firing { alert: NoKind {} }' 'Resolved { alert: NoKind {} }'

# So is every stack of up to three wrappers, around each of these.
set -- 'DiskFull {}' 'HostDown {}' 'NoKind {}' 'Box.of(DiskFull {})' 'Box.of(HostDown {})'
for alert; do
  shift
  for a in Firing Resolved; do
    set -- "$@" "$a { alert: $alert }"
    for b in Firing Resolved; do
      set -- "$@" "$a { alert: $b { alert: $alert } }"
      for c in Firing Resolved; do set -- "$@" "$a { alert: $b { alert: $c { alert: $alert } } }"; done
    done
  done
done

expect_apart "$@"

# A kind that's given is hashed as it's given, with nothing added for the wrapper.
expect_fingerprint de404ee01080ac7c 'Bare { alert: DiskFull {} }' "$wrappers"'
data Bare<T> { alert: T }
Bare<T: Fingerprinted> is Fingerprinted { kind = "disk_full" }'

# A grouping reaches private fields that are lent, and keeps the default kind.
expect_fingerprint 277bd5df856460df 'Backup { job: 1, attempt: 2 }' \
  'pub type Backup { job: Int, attempt: Int }
Backup is Fingerprinted { may read }' 'Grouping<Backup>.read("ignore attempt").of'

# A million labels, and a line to ignore each. What's left is the owner's crash with service=api.
expect_fingerprint fd585b0ad6095d41 'Crash { cluster: "eu1", labels: labels() }' \
  'data Crash { cluster: Text, labels: Map<Text, Text> }
Crash is Fingerprinted { kind = "pod_crash" }
fn pods() -> List<Text> { List.filled_by(1_000_000, i => "pod{i}") }
fn labels() -> Map<Text, Text> { Map.of(pods() + ["service"], name => (name, "api")) }' \
  'Grouping<Crash>.read(pods().map(name => "ignore labels[{name}]").join("\n")).of'

# A mark on a case, or on one of its values, would do nothing. It's refused even if the alert holds
# another case.
for case in unknown exited killed; do
  expect_refusal "Only a record's field can be volatile, and \`$case\` is a case." "$crash" \
    "$crash_types
Cause is Fingerprinted { $case as :volatile }"
done

expect_refusal 'no field or case called `code`' "$crash" "$crash_types
Cause is Fingerprinted { code as :volatile }"

# A former name is checked even if the alert holds no such record or case, and under a grouping too.
renamed='Crash { site: "eu1", attrs: Map.of_pairs([("service", "api")]) }'
renamed_types() {
  echo "data Crash { site: Text, attrs: Map<Text, Text> }
Crash is Fingerprinted {
  kind = \"pod_crash\"
  site as :formerly(\"$1\"), attrs as :formerly(\"labels\")
}"
}

expect_fingerprint fd585b0ad6095d41 "$renamed" "$(renamed_types cluster)"
for former in '' a.b 'a b' café; do
  for call in fingerprint.of 'Grouping<Crash>.read("").of'; do
    expect_refusal 'The former name of `site` must be' "$renamed" "$(renamed_types "$former")" "$call"
  done

  expect_refusal 'The former name of `killed` must be' "$crash" "$crash_types
Cause is Fingerprinted { killed as :formerly(\"$former\") }"
done

expect_refusal 'The former name of `far` must be' 'Link { ends: none }' 'data Ends<T> { far: T }
Ends<T: Fingerprinted> is Fingerprinted { far as :formerly("-1") }
data Link { ends: Ends<Int>? }'

# Two fields or cases under one name would give different alerts the same bytes.
expect_refusal '`site` and `attrs` would both be hashed as `labels`' "$renamed" "$(renamed_types labels)"
expect_refusal '`a` and `b` would both be hashed as `a`' 'Pair { a: 1, b: 2 }' \
  'data Pair { a: Int, b: Int }
Pair is Fingerprinted { b as :formerly("a") }'
expect_refusal '`unknown` and `killed` would both be hashed as `killed`' "$crash" "$crash_types
Cause is Fingerprinted { unknown as :formerly(\"killed\") }"

# A type whose fields can't be read mustn't be hashed as if it had none.
expect_refusal 'write `may read`' 'Backup { job: 1 }' "$backup
Backup is Fingerprinted { kind = \"backup\" }"
expect_refusal 'the part `backup` is a `Backup`' 'Failed { backup: Backup { job: 1 } }' "$backup
data Failed { backup: Backup }"

# A private field, and a secret one, leave a record with only its stand-in, until its line both lends
# the one and skips the other. With no stand-in, the build stops.
denied='Denied { login: Login { user: "ann", port: 22, token: 1 } }'
login='pub type Login { pub user: Text, port: Int, token: secret u64 }
data Denied { login: Login }
Denied is Fingerprinted { kind = "denied" }'
stand_in='pub Login is StandIn {
  fn stand_in(self) -> Text { @user }
  fn from_stand_in(take _user: Text) -> Login? { none }
}'
for given in '' 'may read'; do
  expect_fingerprint 32fe32c3fcc60688 "$denied" "$login
$stand_in
Login is Fingerprinted { $given }"
done

expect_fingerprint 88211d0ea32f87e5 "$denied" "$login
$stand_in
Login is Fingerprinted { may read; skip token }"
expect_refusal 'the part `login` is a `Login`' "$denied" "$login"
