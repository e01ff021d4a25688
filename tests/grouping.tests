// Reading a grouping, and leaving out a record's fields.
import fingerprint { Fingerprinted, Grouping, InvalidGrouping }
import ./helpers { key, refusal }

data Disk { host: Text, mount: Text, sample: Int }
data Copying { from_disk: Disk, to_disk: Disk, range: (Int, Int), last: Disk }

Disk is Fingerprinted { sample as :volatile }

Copying is Fingerprinted {
  kind = "copying"
  last as :volatile
}

data Host { host: Text }
data CopyingLess { from_disk: Host, to_disk: Disk, range: (Int, Int) }

CopyingLess is Fingerprinted {
  kind = "copying"
  range as :volatile
}

test "an ignored field is as if it were volatile, and only on its own path" (alert: Copying) {
  grouping = Grouping<Copying>.read("ignore from_disk.mount\nignore range")
  less = CopyingLess {
    from_disk: Host { host: alert.from_disk.host },
    to_disk: alert.to_disk,
    range: alert.range,
  }

  expect grouping.hashed_bytes(alert) == fingerprint.hashed_bytes(less)
  expect grouping.of(alert, key) == fingerprint.of(less, key)
}

test "a grouping that leaves out nothing more keeps the fingerprint" (alert: Copying) {
  text: Str =
    each("", "# a comment", "\n \r\n", "ignore last", "ignore last.host", "ignore to_disk.sample")
  expect Grouping<Copying>.read(text).of(alert, key) == fingerprint.of(alert, key)
}

test "ignoring a field again, or a part of it, does nothing" (alert: Copying) {
  more: Str = each("ignore range", "ignore range.0")
  text: Text = each("ignore range\n{more}", "{more}\r\nignore range\r\n")
  expect Grouping<Copying>.read(text).of(alert, key)
    == Grouping<Copying>.read("ignore range").of(alert, key)
}

data Wide {
  f01: Int = 1,
  f02: Int = 2,
  f03: Int = 3,
  f04: Int = 4,
  f05: Int = 5,
  f06: Int = 6,
  f07: Int = 7,
  f08: Int = 8,
  f09: Int = 9,
  f10: Int = 10,
  f11: Int = 11,
  f12: Int = 12,
}

Wide is Fingerprinted {
  kind = "wide"
  f11 as :volatile
}

test "a wide record's volatile field is left out, with or without a grouping" {
  alert = Wide { f11: each(11, 99) }
  expect fingerprint.of(alert, key) == 0xe074d069b31453ed
  expect Grouping<Wide>.read("ignore f02").of(alert, key) == 0xefa8d24d42eca0e2
}

test "a path that the type doesn't have is refused" {
  (path, name): (Str, Text) = each(
    ("mount", "mount"),
    ("Range", "Range"),
    ("from_disk.mout", "mout"),
    ("from_disk.0", "0"),
    ("from_disk.host.size", "size"),
    ("range.2", "2"),
    ("range.00", "00"),
    ("last.mout", "mout"),
  )

  expect Grouping<Copying>.read("ignore {path}") fails InvalidGrouping {
    line: 1,
    problem: :no_such_part(name),
  }
}

test "the first bad line is reported, whichever way it's bad" {
  newline: Str = each("\n", "\r\n")
  expect refusal<Copying>(["# why", "", "ignore rnage", "drop range"].join(newline))
    == "line 3: the alert's type has no rnage at that place in the path"
  expect refusal<Copying>(["ignore range", "drop range", "ignore rnage"].join(newline))
    == "line 2: a rule is `ignore PATH`, `ignore PATH[LABELS]` or `only PATH[LABELS]`"
}

expect refusal<Copying>("ignore range[*_id]")
  == `line 1: the label "*_id" is empty, or has whitespace, a bracket or an inner *`

expect refusal<Copying>("ignore range[a]")
  == "line 1: the path doesn't lead to a map with text keys, so it has no labels"

data Stuck { host: Text, describe: fn(Int) -> Text }

Stuck is Fingerprinted { skip describe }

fn as_count(n: Int) -> Text { "{n}" }

test "a skipped field is left out already" {
  alert = Stuck { host: "db1", describe: as_count }
  grouping = Grouping<Stuck>.read(each("ignore describe", "ignore describe.a"))
  expect grouping.of(alert, key) == fingerprint.of(alert, key)
  expect Grouping<Stuck>.read("only describe[a]") fails InvalidGrouping {
    line: 1,
    problem: :only_in_volatile,
  }
}

data HostDown { host: Text }

test "alerts of different kinds stay apart, even with every field ignored" (host: Text) {
  expect Grouping<Host>.read("ignore host").hashed_bytes(Host { host })
    != Grouping<HostDown>.read("ignore host").hashed_bytes(HostDown { host })
}
