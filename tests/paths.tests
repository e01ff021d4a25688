// What a grouping's path passes through, and where it has to stop.
import fingerprint { Fingerprinted, Grouping, InvalidGrouping }
import idmap
import ./containers { Container, Distinct, NonEmpty, held }
import ./helpers {
  bytes_of, bytes_under, holding, holding_case, key, piece, pieces, problem_with, texts,
}

// The first field is what orders these. Marked is what a Probe should be under `ignore pod`.
data Probe { pod: u8, zone: u8 }
data Marked { pod: u8, zone: u8 }

Probe is Ordered
Marked is Ordered
Marked is Fingerprinted { pod as :volatile }

const entered = Container.all.filter(container => container.passes_paths)

fn Probe.marked(self) -> Marked { Marked { pod: @pod, zone: @zone } }

test "a field is ignored in each item, as if it were volatile" (a: Probe, b: Probe) {
  for container in entered {
    expect held(container, a, b, "ignore value.pod") == held(container, a.marked(), b.marked(), "")
  }
}

data Skipping { pod: u8, zone: u8 }

Skipping is Ordered
Skipping is Fingerprinted { skip pod }

test "an `ignore` at or inside each item's skipped field does nothing" (a: Skipping, b: Skipping) {
  rule = "ignore value.pod{each("", ".x.0")}{each("", "[a, b*]")}"
  for container in entered {
    expect held(container, a, b, rule) == held(container, a, b, "")
  }
}

fn without_pods(container: Container, a: (u8, u8), b: (u8, u8)) -> List<u8> {
  held(container, Probe { pod: a.0, zone: a.1 }, Probe { pod: b.0, zone: b.1 }, "ignore value.pod")
}

test "an ignored field doesn't matter when it orders the items, and the others do" {
  container = each(entered)
  expected = without_pods(container, (1, 7), (2, 8))
  expect without_pods(container, (2, 7), (1, 8)) == expected
  expect without_pods(container, (1, 9), (2, 8)) != expected
  expect without_pods(container, (1, 7), (2, 9)) != expected
}

test "items that look alike under a grouping still count one by one" {
  item = texts("r", ["zone", "n7"])
  expect without_pods(:set, (1, 7), (2, 7)) == holding(pieces("s", [item, item]))
  expect without_pods(each(Container.sorted_set, :heap), (1, 7), (2, 7))
    == holding(pieces("l", [item, item]))
}

test "a mistake shows even where an alert might hold nothing" {
  expect problem_with<List<Probe?>>("ignore value.pdo") == :no_such_part("pdo")
  expect problem_with<Probe?>("ignore value.some.0") == :no_such_part("some")
  expect problem_with<[Probe; 2]>("ignore value.0") == :no_such_part("0")
  expect problem_with<idmap.IdMap<Probe>>("ignore value.0") == :no_such_part("0")
}

data Mount { host: Text, mount: Text }
type Cause = disk(Mount) | nfs(Mount)
data Storage { cause: Cause }

Storage is Fingerprinted { kind = "storage" }

test "a rule touches only its own case" {
  grouping = Grouping<Storage>.read("ignore cause.disk.0.mount")
  (cause, expected): (Cause, u64) = each(
    (:disk(Mount { host: "db1", mount: "/var" }), 0xc273b7d045e687e5),
    (:disk(Mount { host: "db1", mount: "/tmp" }), 0xc273b7d045e687e5),
    (:nfs(Mount { host: "db1", mount: "/var" }), 0x51390e5e4f66369a),
    (:nfs(Mount { host: "db1", mount: "/tmp" }), 0xcd7b306225a3706c),
  )

  expect grouping.of(Storage { cause }, key) == expected
  expect Grouping<Storage>.read("ignore cause.disk") fails InvalidGrouping {
    line: 1,
    problem: :ends_at_case("disk"),
  }
}

type Exit = unknown | timed_out(Text, Int) | killed(signal: u8, by_user: Text)

test "a case's part can be ignored, and the others keep their names" {
  rules = "ignore value.timed_out.0\nignore value.killed.by_user"
  expect bytes_under(rules, Exit.timed_out("dns", 5)) == holding_case("timed_out", ["1", "n5"])
  expect bytes_under(rules, Exit.killed(9, "ann")) == holding_case("killed", ["signal", "n9"])
  expect bytes_under(rules, Exit.unknown) == holding_case("unknown", [])
}

test "a path names a case and then one of its parts" {
  expect problem_with<Exit>("ignore value.unknown") == :ends_at_case("unknown")
  expect problem_with<Exit>("ignore value.killed[a]") == :ends_at_case("killed")
  expect problem_with<Exit>("ignore value.signal") == :no_such_part("signal")
  expect problem_with<Exit>("ignore value.killed.0") == :no_such_part("0")
  expect problem_with<Exit>("ignore value.timed_out.signal") == :no_such_part("signal")
}

data Node { name: Text, children: Children }
type Children = distinct List<Node>
type Tree = distinct List<Box<Tree>>

fn chain(a: Str, b: Str, c: Str) -> Node {
  leaf = Node { name: c, children: Children([]) }
  Node { name: a, children: Children([Node { name: b, children: Children([leaf]) }]) }
}

test "in a type that contains itself, a rule touches one level" {
  rules = "ignore value.children.name"
  expected = bytes_under(rules, chain("a", "b", "c"))
  expect bytes_under(rules, chain("a", "x", "c")) == expected
  expect bytes_under(rules, chain("x", "b", "c")) != expected
  expect bytes_under(rules, chain("a", "b", "x")) != expected
  expect problem_with<Node>("ignore value.children.children.children.name") is none
}

data Layered {
  name: Text,
  refined: NonEmpty<NonEmpty<Layered>>?,
  own: Distinct<Distinct<Layered>>,
  frozen: Frozen<List<Frozen<Layered>>>,
}

test "a wrapper inside another of its sort isn't taken for a loop" {
  expect problem_with<Layered>("ignore value.{each("refined", "own", "frozen")}.name") is none
}

test "a path through a type that's only ever itself comes to an end" {
  expect problem_with<Tree>("ignore value") is none
  expect problem_with<Tree>("ignore value.name") == :no_such_part("name")
  expect problem_with<Tree>("ignore value[name]") == :no_labels
}

pub type LentProbe { pod: u8, zone: u8 }
pub type PrintedProbe { pod: u8 }
pub type SavedProbe { pod: u8 }
pub data CustomProbe { pod: u8, zone: u8 }

pub LentProbe is Fingerprinted { may read }

pub PrintedProbe is Shown, FromText {
  fn text(self) -> Text { "{@pod}" }
  fn read(_text: Str) -> PrintedProbe? { none }
}

pub SavedProbe is StandIn {
  fn stand_in(self) -> Probe { Probe { pod: @pod, zone: 0 } }
  fn from_stand_in(take probe: Probe) -> SavedProbe? { SavedProbe { pod: probe.pod } }
}

pub CustomProbe is Fingerprinted {
  fn encoded(self) -> fingerprint.Encoded { Fingerprinted.encoded(Probe { pod: @pod, zone: 0 }) }
}

expect bytes_under("ignore value.pod", LentProbe { pod: 1, zone: 2 })
  == bytes_of(Marked { pod: 1, zone: 2 })

fn is_only_ignored_whole<T: Fingerprinted + Copy>(value: T) -> Bool {
  problem_with<T>("ignore value.pod") == :no_such_part("pod")
    and bytes_under("ignore value", value) == piece("holder") + ['r']
    and bytes_under("", value) == bytes_of(value)
}

test "a type that's hashed by its text, its stand-in or its own encoding can't be entered" {
  expect is_only_ignored_whole(PrintedProbe { pod: 1 })
  expect is_only_ignored_whole(SavedProbe { pod: 1 })
  expect is_only_ignored_whole(CustomProbe { pod: 1, zone: 2 })
}

test "a path can't enter an alert that gives its own encoding" {
  alert = CustomProbe { pod: 1, zone: 2 }
  expect Grouping<CustomProbe>.read("").hashed_bytes(alert) == fingerprint.hashed_bytes(alert)
  expect Grouping<CustomProbe>.read("ignore pod") fails InvalidGrouping { line: 1, .. }
}
