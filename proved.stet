// Laws about how the package reads values, and so gets them to the functions in encoding.stet.
// Those about simple values hold for every value of their types. A proof can only follow the walk
// over a type's parts if that type is given, so the others are about samples. Users of the package
// can't import this file.
import ./encoding { Encoded, Field }
import ./fingerprint { Fingerprinted, Grouping, TeamKey }
import ./selection { Selection }

// Simple values. The `only_equal_…` laws in encoding.stet would still hold if a type's line called
// the wrong function, or trimmed or rounded its value first. These rule that out.

// A lemma sees a Text or a Str parameter as bytes, but a field keeps its type.
pub data Texts { owned: Text, borrowed: Str }

pub proof fn different_texts_have_different_bytes(a: Texts, b: Texts) {
  claim (a.owned.encoded() == b.owned.encoded()) == (a.owned == b.owned)
  claim (a.borrowed.encoded() == b.borrowed.encoded()) == (a.borrowed == b.borrowed)
}

pub proof fn different_bools_have_different_bytes(a: Bool, b: Bool) {
  claim (a.encoded() == b.encoded()) == (a == b)
}

// With `only_equal_integers_have_the_same_bytes`, this says that an integer's bytes identify its
// value, whatever its width.
pub proof fn every_width_of_integer_is_encoded_alike(
  unsigned: (u8, u16, u32, u64),
  signed: (i8, i16, i32, Int, i128),
) {
  claim unsigned.0.encoded() == encoding.integer(unsigned.0)
  claim unsigned.1.encoded() == encoding.integer(unsigned.1)
  claim unsigned.2.encoded() == encoding.integer(unsigned.2)
  claim unsigned.3.encoded() == encoding.integer(unsigned.3)
  claim signed.0.encoded() == encoding.integer(signed.0)
  claim signed.1.encoded() == encoding.integer(signed.1)
  claim signed.2.encoded() == encoding.integer(signed.2)
  claim signed.3.encoded() == encoding.integer(signed.3)
  claim signed.4.encoded() == encoding.integer(signed.4)
}

pub proof fn different_floats_have_different_bytes(a: F64, b: F64) {
  claim (a.encoded() == b.encoded()) == (a == b or (a.is_nan() and b.is_nan()))
}

pub proof fn different_times_have_different_bytes(
  a: (Duration, Moment, MonotonicTime),
  b: (Duration, Moment, MonotonicTime),
) {
  claim (a.0.encoded() == b.0.encoded()) == (a.0 == b.0)
  claim (a.1.encoded() == b.1.encoded()) == (a.1 == b.1)
  claim (a.2.encoded() == b.2.encoded()) == (a.2 == b.2)
}

// A whole alert.

pub data DiskFull { host: Text, fired_at: Moment, mount: Text?, used_percent: F64 }
pub data Reordered { used_percent: F64, mount: Text?, fired_at: Moment, host: Text }

DiskFull is Fingerprinted {
  kind = "disk_full"
  fired_at as :volatile, used_percent as :volatile
}

Reordered is Fingerprinted {
  kind = "disk_full"
  fired_at as :volatile, used_percent as :volatile
}

pub proof fn volatile_fields_are_ignored(a: DiskFull, b: DiskFull, key: TeamKey) {
  require a.host == b.host, a.mount == b.mount
  claim fingerprint.of(a, key) == fingerprint.of(b, key)
}

pub proof fn declared_order_is_ignored(a: DiskFull, b: Reordered, key: TeamKey) {
  require a.host == b.host, a.mount == b.mount
  claim fingerprint.of(a, key) == fingerprint.of(b, key)
}

pub proof fn different_alerts_have_different_bytes(a: DiskFull, b: DiskFull) {
  require fingerprint.hashed_bytes(a) == fingerprint.hashed_bytes(b)
  claim a.host == b.host and a.mount == b.mount

  encoding.same_bytes_mean_same_kind("disk_full", a.encoded(), "disk_full", b.encoded())
  encoding.same_bytes_mean_same_fields(stable_fields(a), stable_fields(b))
}

spec fn stable_fields(alert: DiskFull) -> [Field] {
  [
    Field { name: "host", value: alert.host.encoded() },
    Field { name: "mount", value: alert.mount.encoded() },
  ]
}

// Records and collections inside an alert.

// These two have private fields, in opposite orders.
pub type Probe { attempt: Int, region: Text, port: u16 }
pub type ReorderedProbe { port: u16, region: Text, attempt: Int }

pub Probe is Fingerprinted {
  may read
  attempt as :volatile
}

pub ReorderedProbe is Fingerprinted {
  may read
  attempt as :volatile
}

spec fn is_repeat(a: Probe, b: ReorderedProbe) -> Bool { a.region == b.region and a.port == b.port }

pub proof fn only_stable_fields_of_a_held_record_count(a: Probe, b: ReorderedProbe) {
  claim (a.encoded() == b.encoded()) == is_repeat(a, b)

  in_a = [
    Field { name: "region", value: a.region.encoded() },
    Field { name: "port", value: a.port.encoded() },
  ]

  in_b = [
    Field { name: "port", value: b.port.encoded() },
    Field { name: "region", value: b.region.encoded() },
  ]

  if a.encoded() == b.encoded() { encoding.same_bytes_mean_same_fields(in_a, in_b) }
}

pub data Probes<P> { list: List<P>, deque: Deque<P>, heap: Heap<P> }

pub proof fn lists_of_records_match_only_item_by_item(a: Probes<Probe>, b: Probes<ReorderedProbe>) {
  claim (a.list.encoded() == b.list.encoded())
    == (a.list.size == b.list.size
      and every i in 0..a.list.size { is_repeat(a.list[i], b.list[i]) })

  in_a = a.list.map(probe => probe.encoded())
  in_b = b.list.map(probe => probe.encoded())
  if a.list.size == b.list.size {
    prove every i in 0..a.list.size { (in_a[i] == in_b[i]) == is_repeat(a.list[i], b.list[i]) } by {
      only_stable_fields_of_a_held_record_count(a.list[i], b.list[i])
    }
  }

  if a.list.encoded() == b.list.encoded() { encoding.same_bytes_mean_same_list(in_a, in_b) }
}

pub proof fn a_deque_of_records_is_a_list_of_them(a: Probes<Probe>) {
  require a.deque.size == a.list.size, every i in 0..a.list.size { a.deque[i] == a.list[i] }
  claim a.deque.encoded() == a.list.encoded()
}

pub proof fn the_same_integers_make_the_same_heap(a: Heap<Int>, b: Heap<Int>) {
  require is_permutation(a.unordered(), b.unordered())
  claim a.encoded() == b.encoded()

  in_a = a.unordered().map(item => item.encoded())
  in_b = b.unordered().map(item => item.encoded())
  permutation_map(a.unordered(), b.unordered(), item => item.encoded())
  permutation_sorted(in_a.sorted(), in_b.sorted(), (x, y) => x < y)
}

pub proof fn order_in_a_heap_of_records_is_ignored(a: Probes<Probe>, b: Probes<ReorderedProbe>) {
  spec in_a = a.heap.unordered().map(probe => probe.encoded())
  spec in_b = b.heap.unordered().map(probe => probe.encoded())
  claim (a.heap.encoded() == b.heap.encoded()) == is_permutation(in_a, in_b)

  if is_permutation(in_a, in_b) {
    permutation_sorted(in_a.sorted(), in_b.sorted(), (x, y) => x < y)
  }

  if a.heap.encoded() == b.heap.encoded() {
    encoding.same_bytes_mean_same_list(in_a.sorted(), in_b.sorted())
  }
}

pub type Outcome<P> = passed | failed(P)

pub data Unreachable<P: Owned> {
  first: P,
  last: P?,
  pair: (P, Int),
  outcome: Outcome<P>,
  boxed: Box<P>,
  frozen: Frozen<P>,
}

Unreachable<P: Fingerprinted + Owned> is Fingerprinted { kind = "unreachable" }

fn unreachable<P: Copy + Owned>(probe: P) -> Unreachable<P> {
  Unreachable {
    first: probe,
    last: probe,
    pair: (probe, 1),
    outcome: :failed(probe),
    boxed: Box<P>.of(probe),
    frozen: Frozen<P>.of(probe),
  }
}

pub proof fn a_held_record_keeps_the_fingerprint(a: Probe, b: ReorderedProbe, key: TeamKey) {
  require is_repeat(a, b)
  claim fingerprint.of(unreachable(a), key) == fingerprint.of(unreachable(b), key)

  only_stable_fields_of_a_held_record_count(a, b)
}

// Groupings. Each law holds for every grouping that could be read.

spec fn leaves_in(chosen: Selection, name: Str) -> Bool {
  not (chosen.part(name) is some(part) and part.is_ignored)
}

spec fn field_left_in(chosen: Selection, name: Str, value: Encoded) -> [Field] {
  if leaves_in(chosen, name) { [Field { name, value }] } else { [] }
}

pub proof fn a_grouping_never_splits_repeats(
  grouping: Grouping<DiskFull>,
  a: DiskFull,
  b: DiskFull,
  key: TeamKey,
) {
  require if leaves_in(grouping.selection, "host") { a.host == b.host }
  require if leaves_in(grouping.selection, "mount") { a.mount == b.mount }
  claim grouping.of(a, key) == grouping.of(b, key)
}

pub proof fn a_grouping_never_hides_a_field_that_it_leaves_in(
  grouping: Grouping<DiskFull>,
  a: DiskFull,
  b: DiskFull,
) {
  require grouping.hashed_bytes(a) == grouping.hashed_bytes(b)
  claim if leaves_in(grouping.selection, "host") { a.host == b.host }
  claim if leaves_in(grouping.selection, "mount") { a.mount == b.mount }

  chosen = grouping.selection
  in_a = field_left_in(chosen, "host", a.host.encoded())
    + field_left_in(chosen, "mount", a.mount.encoded())
  in_b = field_left_in(chosen, "host", b.host.encoded())
    + field_left_in(chosen, "mount", b.mount.encoded())
  prove a.encoded_under(chosen) == encoding.record(in_a)
  prove b.encoded_under(chosen) == encoding.record(in_b)
  encoding.same_bytes_mean_same_kind(
    "disk_full",
    a.encoded_under(chosen),
    "disk_full",
    b.encoded_under(chosen),
  )

  // This step makes the proof quicker and steadier.
  prove encoding.record(in_a) == encoding.record(in_b)
  encoding.same_bytes_mean_same_fields(in_a, in_b)
  permutation_has_same_items(in_a, in_b)
  if leaves_in(chosen, "host") {
    prove in_b.has(in_a[0])
    prove a.host.encoded() == b.host.encoded()
  }

  if leaves_in(chosen, "mount") {
    prove in_b.has(in_a[in_a.size - 1])
    prove a.mount.encoded() == b.mount.encoded()
  }
}

pub proof fn declared_order_is_ignored_under_a_grouping(
  for_a: Grouping<DiskFull>,
  for_b: Grouping<Reordered>,
  a: DiskFull,
  b: Reordered,
  key: TeamKey,
) {
  require identical(for_a.selection, for_b.selection), a.host == b.host, a.mount == b.mount
  claim for_a.of(a, key) == for_b.of(b, key)

  host = field_left_in(for_a.selection, "host", a.host.encoded())
  mount = field_left_in(for_a.selection, "mount", a.mount.encoded())
  prove a.encoded_under(for_a.selection) == encoding.record(host + mount)
  prove b.encoded_under(for_b.selection) == encoding.record(mount + host)
  encoding.field_order_is_ignored(host + mount, mount + host)
}

pub data AnyMount { host: Text, mount: Text? }

AnyMount is Fingerprinted {
  kind = "disk_full"
  mount as :volatile
}

pub proof fn an_ignored_field_is_as_if_volatile(
  grouping: Grouping<DiskFull>,
  a: DiskFull,
  marked: AnyMount,
) {
  require leaves_in(grouping.selection, "host"), a.host == marked.host
  claim grouping.hashed_bytes(a)
    == if leaves_in(grouping.selection, "mount") {
      fingerprint.hashed_bytes(a)
    } else {
      fingerprint.hashed_bytes(marked)
    }
}

// This is an ordinary function, since a lemma couldn't suppose that `filter` returns.
pub fn left_out_labels_are_as_if_never_put_in(chosen: Selection, all: Map<Text, Text>) -> Bool {
  claim result

  // The prover only follows a Map's `filter_map` if it's told what list to expect.
  entries = fingerprint.kept_entries(all, chosen)
  prove entries
    == all.entry_list().filter(label => chosen.labels.keeps(label.key)).map(label => entry(label))

  kept = all.filter((name, _) => chosen.labels.keeps(name))
  Fingerprinted.encoded_under(all, chosen) == Fingerprinted.encoded(kept)
}

fn entry(label: MapEntry<Text, Text>) -> Encoded {
  encoding.list([label.key.encoded(), label.value.encoded()])
}

// Former names.

pub data Renamed { node: Text, fired_at: Moment, folder: Text?, used_percent: F64 }

Renamed is Fingerprinted {
  kind = "disk_full"
  node as :formerly("host"), folder as :formerly("mount")
  fired_at as :volatile, used_percent as :volatile
}

pub proof fn renamed_fields_keep_their_bytes(before: DiskFull, after: Renamed) {
  require before.host == after.node, before.mount == after.folder
  claim fingerprint.hashed_bytes(after) == fingerprint.hashed_bytes(before)
}

pub proof fn renamed_fields_keep_their_bytes_under_a_grouping(
  for_before: Grouping<DiskFull>,
  for_after: Grouping<Renamed>,
  before: DiskFull,
  after: Renamed,
) {
  require identical(for_before.selection, for_after.selection)
  require before.host == after.node, before.mount == after.folder
  claim for_after.hashed_bytes(after) == for_before.hashed_bytes(before)
}

// The harm would be a lost page: a new alert that's taken for one from before the renaming.
pub proof fn a_renaming_never_joins_different_alerts(before: DiskFull, after: Renamed) {
  require fingerprint.hashed_bytes(after) == fingerprint.hashed_bytes(before)
  claim before.host == after.node and before.mount == after.folder

  same = DiskFull { ..before, host: after.node, mount: after.folder }

  // The new alert has the bytes that it would have had before, and those were its alone.
  renamed_fields_keep_their_bytes(same, after)
  different_alerts_have_different_bytes(before, same)
}

pub type Cause = disk(Text) | nfs(Text)
pub type RenamedCause = local(Text) | nfs(Text)

RenamedCause is Fingerprinted { local as :formerly("disk") }

spec fn renamed_cause(cause: Cause) -> RenamedCause {
  match cause {
    :disk(mount) => :local(mount)
    :nfs(mount) => :nfs(mount)
  }
}

pub proof fn a_renamed_case_keeps_its_bytes(before: Cause, chosen: Selection) {
  claim renamed_cause(before).encoded() == Fingerprinted.encoded(before)
  claim renamed_cause(before).encoded_under(chosen) == Fingerprinted.encoded_under(before, chosen)
}

pub data Ends { near: Text, far: Text }

Ends is Fingerprinted { near as :formerly("0"), far as :formerly("1") }

pub proof fn a_record_can_take_the_place_of_a_tuple(before: (Text, Text), after: Ends) {
  require before.0 == after.near, before.1 == after.far
  claim after.encoded() == Fingerprinted.encoded(before)
}
