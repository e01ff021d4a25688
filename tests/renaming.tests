// Fields and cases that give their former names. The fingerprints in hex were given by the owner.
import fingerprint { Fingerprinted, Grouping, InvalidGrouping }
import sorted
import ./crash { Labels }
import ./helpers { bytes_of, bytes_under, key, problem_with, refusal }

const attrs: Labels = Map.of_pairs([("service", "api"), ("pod", "api-7f9"), ("trace_id", "41")])
const fired_at = Moment.epoch()

data Crash { site: Text, attrs: Labels, fired_at: Moment }
data Reordered { fired_at: Moment, attrs: Labels, site: Text }
data NoFormerNames { site: Text, attrs: Labels, fired_at: Moment }
data OwnNames { site: Text, attrs: Labels, fired_at: Moment }

Crash is Fingerprinted {
  kind = "pod_crash"
  site as :formerly("cluster"), attrs as :formerly("labels"), fired_at as :volatile
}

Reordered is Fingerprinted {
  kind = "pod_crash"
  site as :formerly("cluster"), attrs as :formerly("labels"), fired_at as :volatile
}

NoFormerNames is Fingerprinted {
  kind = "pod_crash"
  fired_at as :volatile
}

OwnNames is Fingerprinted {
  kind = "pod_crash"
  site as :formerly("site"), attrs as :formerly("attrs"), fired_at as :volatile
}

const crash_a = Crash { site: "eu1", attrs, fired_at }

test "a renamed field is hashed under its former name, in any declared order" {
  expect fingerprint.of(crash_a, key) == 0x977fb46c435767c8
  expect fingerprint.of(Reordered { site: "eu1", attrs, fired_at }, key) == 0x977fb46c435767c8
  expect fingerprint.of(Crash { ..crash_a, site: "us2" }, key) == 0xfda3ea66358f782d
}

test "a former name that's the present name changes nothing" {
  alert = OwnNames { site: "eu1", attrs, fired_at }
  expect fingerprint.of(NoFormerNames { site: "eu1", attrs, fired_at }, key) == 0x5ecf8ff9de25a708
  expect fingerprint.of(alert, key) == 0x5ecf8ff9de25a708
  expect Grouping<OwnNames>.read("ignore attrs[node]").of(alert, key) == 0x5ecf8ff9de25a708
}

test "a grouping that names the former names goes on working" {
  expect Grouping<Crash>.read("ignore labels[pod, trace_*]").of(crash_a, key) == 0xfd585b0ad6095d41
  expect Grouping<Crash>.read("ignore cluster\nonly labels[service]").of(crash_a, key)
    == 0x16eaf203849b9d39
}

data Note { attrs: Labels? }

Note is Fingerprinted {
  kind = "note"
  attrs as :formerly("labels")
}

test "a renamed optional that's absent still differs from an empty one" {
  expect fingerprint.of(Note { attrs: none }, key) == 0x48bacf4aa4feb095
  expect fingerprint.of(Note { attrs: Labels() }, key) == 0x53798d88682792f8
  expect fingerprint.of(Note { attrs: Labels.of_pairs([("pod", "a")]) }, key) == 0x8b897482d6d0d3e1
}

data Folder { host: Text, folder: Text }
type Cause = local(Folder) | nfs(Folder)
data Storage { cause: Cause }

Folder is Fingerprinted { folder as :formerly("mount") }
Cause is Fingerprinted { local as :formerly("disk") }
Storage is Fingerprinted { kind = "storage" }

test "a renamed case is hashed under its former name, and a path goes by that" {
  folder = Folder { host: "db1", folder: "/var" }
  expect fingerprint.of(Storage { cause: :local(folder) }, key) == 0x10ee146f70ed5256
  expect fingerprint.of(Storage { cause: :nfs(folder) }, key) == 0x51390e5e4f66369a

  alert = Storage { cause: :local(Folder { ..folder, folder: each("/var", "/tmp") }) }
  expect Grouping<Storage>.read("ignore cause.disk.0.mount").of(alert, key) == 0xc273b7d045e687e5
}

data Ends<T> { near: T, far: T }
data LinkDown<T> { ends: T }

Ends<T: Fingerprinted> is Fingerprinted { near as :formerly("0"), far as :formerly("1") }
LinkDown<T: Fingerprinted> is Fingerprinted { kind = "link_down" }

test "a record can take a tuple's place" {
  expect fingerprint.of(LinkDown { ends: ("db1", "db2") }, key) == 0xc83e0291cc317dc7
  expect fingerprint.of(LinkDown { ends: Ends { near: "db1", far: "db2" } }, key)
    == 0xc83e0291cc317dc7
  expect fingerprint.of(LinkDown { ends: Ends { near: "db2", far: "db1" } }, key)
    == 0x9b1078d269ec73ab
  expect bytes_under("ignore value.0", Ends { near: 1, far: 2 })
    == bytes_under("ignore value.0", (3, 2))
}

Ends is Ordered

// Rule 8 in NOTES.md doesn't cover this. The tuples' own order would put "aa" first.
test "a SortedSet of records that took a tuple's place is still sorted by their bytes" {
  ends: List<Ends<Text>> = [Ends { near: "aa", far: "c" }, Ends { near: "b", far: "c" }]
  expect bytes_of(sorted.SortedSet.of(ends)) == bytes_of([("b", "c"), ("aa", "c")])
}

data Origin { labels: Labels, annotations: Labels }
data Relayed { origin: Origin }

Origin is Fingerprinted { annotations as :volatile }

Relayed is Fingerprinted {
  kind = "relayed"
  origin as :formerly("source")
}

test "a path goes on through a renamed field, whose volatile parts stay so" (annotations: Labels) {
  labels = Labels.of_pairs([("service", "api"), ("pod", "a")])
  alert = Relayed { origin: Origin { labels, annotations } }
  expect fingerprint.of(alert, key) == 0xef180a687733eb6e
  expect Grouping<Relayed>.read("ignore source.labels[pod]").of(alert, key) == 0xa3496ce2b86c9682
  expect Grouping<Relayed>.read("only source.annotations[runbook]") fails InvalidGrouping {
    line: 1,
    problem: :only_in_volatile,
  }
}

test "a path with a new name is refused, and the message gives the name to use" {
  expect refusal<Crash>("ignore cluster\nignore attrs[pod]")
    == "line 2: a path goes by former names, so write labels in place of attrs"
  expect refusal<Storage>("ignore cause.local.0.mount")
    == "line 1: a path goes by former names, so write disk in place of local"
}

test "a new name is found anywhere in a path, and told apart from other mistakes" {
  expect problem_with<Cause>("ignore value.nfs.0.folder") == :renamed("folder", "mount")
  expect problem_with<Cause>("ignore value.local") == :renamed("local", "disk")
  expect problem_with<List<Ends<Labels>?>>("only value.far[a]") == :renamed("far", "1")
  expect problem_with<Cause>("ignore value.disk") == :ends_at_case("disk")
  expect problem_with<Cause>("ignore value.locla.0") == :no_such_part("locla")
  expect problem_with<Crash>("ignore value.sight") == :no_such_part("sight")
}

pub type Backup { job: Text, node: Text }

pub Backup is Fingerprinted {
  may read
  kind = "backup"
  node as :formerly("host")
}

test "a private field that's lent goes by its former name" {
  alert = Backup { job: "nightly", node: "db1" }
  expect fingerprint.of(alert, key) == 0xbabdcaaf9dec35d9
  expect Grouping<Backup>.read("ignore host").of(alert, key) == 0x10fac49b92936f48
  expect refusal<Backup>("ignore node")
    == "line 1: a path goes by former names, so write host in place of node"
}

data Down { port: Int, node: Text }

Down is Fingerprinted {
  kind = "down"
  node as :formerly("hostName")
}

test "a former name keeps its capital letters, in the bytes and in a path" {
  alert = Down { port: 80, node: "db1" }
  expect fingerprint.of(alert, key) == 0xc4b03450c18663ca
  expect Grouping<Down>.read("ignore hostName").of(alert, key) == 0xdbb607eb80413109
  expect Grouping<Down>.read("ignore hostname") fails InvalidGrouping {
    line: 1,
    problem: :no_such_part("hostname"),
  }
}

// In each, the old name has gone to a field that isn't hashed.
data VolatileFirst { labels: Int, attrs: Labels }
data VolatileLast { attrs: Labels, labels: Int }
data Skipped { labels: Int, attrs: Labels }
data Before { labels: Labels }

VolatileFirst is Fingerprinted { labels as :volatile, attrs as :formerly("labels") }
VolatileLast is Fingerprinted { labels as :volatile, attrs as :formerly("labels") }

Skipped is Fingerprinted {
  skip labels
  attrs as :formerly("labels")
}

test "a former name wins over a volatile or skipped field of that name" (labels: Int) {
  rules: Str = each("", "ignore value.labels", "ignore value.labels[pod]", "only value.labels[pod]")
  expected = bytes_under(rules, Before { labels: attrs })
  expect bytes_under(rules, VolatileFirst { labels, attrs }) == expected
  expect bytes_under(rules, VolatileLast { labels, attrs }) == expected
  expect bytes_under(rules, Skipped { labels, attrs }) == expected
}
