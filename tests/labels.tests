// Leaving labels out of a map. The fingerprints in hex were given by the owner.
import fingerprint { Fingerprinted, Grouping, InvalidGrouping }
import net
import sorted
import ./crash { Crash, Labels, crash_with, labels }
import ./helpers { bytes_of, bytes_under, id_map_of, key, problem_with, sorted_map_of }

const crash_a = "service=api pod=api-7f9 trace_id=41"

test "`ignore` leaves out the labels that it names, byte for byte or by how they begin" {
  grouping = Grouping<Crash>.read("ignore labels[pod, trace_*]")
  expect grouping.of(crash_with(crash_a), key) == 0xfd585b0ad6095d41
  expect grouping.of(crash_with("service=api pod=api-c22 trace_=9"), key) == 0xfd585b0ad6095d41
  expect grouping.of(crash_with("service=api"), key) == 0xfd585b0ad6095d41
  expect fingerprint.of(crash_with("service=api"), key) == 0xfd585b0ad6095d41
  expect grouping.of(crash_with("service=web pod=api-7f9 trace_id=41"), key) == 0x1e934c2ec0320d34
  expect grouping.of(crash_with("service=api Pod=x"), key) == 0x305375726a1c9ac4
  expect grouping.of(crash_with("service=api pods=2"), key) == 0x16b6376d5fb93d36
}

test "`only` lines add up, and `ignore` wins, in any order" {
  var lines: List<Text> = ["only labels[service]", "only labels[t*]", "ignore labels[trace_*]"]
  lines.swap(0, each(0..3))
  lines.swap(1, each(1..3))
  grouping = Grouping<Crash>.read(lines.join("\n"))
  expect grouping.of(crash_with(crash_a), key) == 0xfd585b0ad6095d41
  expect grouping.of(crash_with("{crash_a} team="), key) == 0x7dbd146165ed5694
}

test "a field and labels can be left out together" {
  grouping = Grouping<Crash>.read("ignore cluster\nonly labels[service]")
  expect grouping.of(crash_with(crash_a, each("eu1", "us2")), key) == 0x16eaf203849b9d39
}

test "an alert that no rule touches keeps its fingerprint" {
  text: Str = each("", "# a comment", "ignore fired_at", "ignore labels[node]", "only labels[*]")
  expect Grouping<Crash>.read(text).of(crash_with(crash_a), key) == 0x977fb46c435767c8
  expect fingerprint.of(crash_with(crash_a), key) == 0x977fb46c435767c8
}

data Note { labels: Labels? }

Note is Fingerprinted { kind = "note" }

test "a map with no labels left still differs from an absent one" {
  notes = [Note { labels: labels("pod=a") }, Note { labels: labels("") }, Note { labels: none }]
  no_labels = Grouping<Note>.read("ignore labels[*]")
  expect notes.map(note => no_labels.of(note, key))
    == [0x53798d88682792f8, 0x53798d88682792f8, 0x48bacf4aa4feb095]
  no_map = Grouping<Note>.read(each("ignore labels", "only labels[pod]\nignore labels"))
  expect notes.all(note => no_map.of(note, key) == 0x5eda16963635e602)
}

data Probe { labels: Labels }
data ProbesDown { probes: Heap<Probe> }

ProbesDown is Fingerprinted { kind = "probes_down" }

fn probes_down(probes: [Str]) -> u64 {
  items = probes.map(text => Probe { labels: labels(text) })
  alert = ProbesDown { probes: Heap.of(items, (a, b) => a.labels["pod"] < b.labels["pod"]) }
  Grouping<ProbesDown>.read("ignore probes.labels[pod]").of(alert, key)
}

expect probes_down(["pod=a zone=west", "pod=b zone=east"]) == 0xff676814331d4c9c
expect probes_down(["pod=b zone=west", "pod=a zone=east"]) == 0xff676814331d4c9c
expect probes_down(["pod=a zone=west", "pod=b zone=west"]) == 0xd0a0e27dc25aa755
expect probes_down(["pod=a zone=west"]) == 0x8e200738856f06ed

test "a mistake is reported with its line" {
  expect Grouping<Crash>.read(
    "# pods come and go\n\nignore lables[pod]\nignore clutser"
  ) fails InvalidGrouping { line: 3, problem: :no_such_part("lables") }

  (line, problem): (Str, fingerprint.Problem) = each(
    ("drop cluster", :not_a_rule),
    ("only cluster", :not_a_rule),
    ("ignore cluster labels", :not_a_rule),
    ("ignore cluster[eu1]", :no_labels),
    ("ignore fired_at[a]", :no_labels),
    ("ignore labels.pod", :no_such_part("pod")),
    ("ignore labels[]", :bad_label("")),
    ("ignore labels[pod", :not_a_rule),
    ("ignore labels[*_id]", :bad_label("*_id")),
    ("only labels[service team]", :bad_label("service team")),
  )

  expect Grouping<Crash>.read(line) fails InvalidGrouping { line: 1, problem }
}

data Annotated { annotations: Labels, ports: Map<Int, Text>, last: List<Probe> }

Annotated is Fingerprinted { annotations as :volatile, last as :volatile }

test "a volatile map's labels can be ignored again" (alert: Annotated) {
  grouping = Grouping<Annotated>.read(each("ignore annotations[runbook]", "ignore last.labels[*]"))
  expect grouping.of(alert, key) == fingerprint.of(alert, key)
}

test "`only` can't bring back a volatile map's labels" {
  expect Grouping<Annotated>.read(
    each("only annotations[runbook]", "only last.labels[pod]")
  ) fails InvalidGrouping { line: 1, problem: :only_in_volatile }
}

type Name = Text where it.size > 0
type Tag = distinct Text
pub type Folded = distinct Text

pub Folded is Fingerprinted {
  fn encoded(self) -> fingerprint.Encoded { Fingerprinted.encoded(Text(self).lower_ascii()) }
}

test "a map has labels only if its keys are texts" {
  expect Grouping<Annotated>.read("ignore ports[80]") fails InvalidGrouping {
    line: 1,
    problem: :no_labels,
  }

  rule: Str = each("ignore value[a]", "only value[a]")
  expect problem_with<sorted.SortedMap<Int, Text>>(rule) == :no_labels
  expect problem_with<Map<List<Text>, Int>>(rule) == :no_labels
  expect problem_with<Map<Char, Int>>(rule) == :no_labels
  expect problem_with<Map<net.Host, Int>>(rule) == :no_labels
  expect problem_with<Map<Folded, Int>>(rule) == :no_labels
  expect problem_with<Set<Text>>(rule) == :no_labels
  expect problem_with<Probe>(rule) == :no_labels
}

test "a map with labels may be sorted, and its keys may be borrowed or wrapped" {
  rule: Str = each("ignore value[pod]", "only value[zone]")
  expected = bytes_of(Map<Text, Int>.of_pairs([("zone", 2)]))
  map = Map<Text, Int>.of_pairs([("pod", 1), ("zone", 2)])
  expect bytes_under(rule, sorted_map_of(map)) == expected
  expect bytes_under(rule, Map<Str, Int>.of_pairs([("pod", 1), ("zone", 2)])) == expected
  expect bytes_under(rule, Map<Name, Int>.of_pairs([("pod", 1), ("zone", 2)])) == expected
  expect bytes_under(rule, Map.of_pairs([(Tag("pod"), 1), (Tag("zone"), 2)])) == expected
  expect bytes_under(rule, Map.of_pairs([(Box<Text>.of("pod"), 1), (Box<Text>.of("zone"), 2)]))
    == expected
}

test "labels belong to the first map after the last name" {
  rule = "ignore value[pod]"
  (all, kept) = (labels("pod=a zone=west"), labels("zone=west"))
  expect bytes_under(rule, [Frozen.of(some(all))]) == bytes_of([some(kept)])
  expect bytes_under(rule, id_map_of([all])) == bytes_of(id_map_of([kept]))
  expect bytes_under(rule, Map<Text, Labels>.of_pairs([("pod", all), ("zone", all)]))
    == bytes_of(Map<Text, Labels>.of_pairs([("zone", all)]))
  expect problem_with<Map<Int, Labels>>(rule) == :no_labels
}

test "a path goes on through a map's values, and leaves its keys alone" {
  rule = "ignore value.labels[pod]"
  (all, kept) = (Probe { labels: labels("pod=a zone=west") }, Probe { labels: labels("zone=west") })
  by_name = Map<Text, Probe>.of_pairs([("pod", all)])
  expected = bytes_of(Map<Text, Probe>.of_pairs([("pod", kept)]))
  expect bytes_under(rule, by_name) == expected
    and bytes_under(rule, sorted_map_of(by_name)) == expected

  pairs = Map.of_pairs([((1, 2), (3, each(4, 5)))])
  expect bytes_under("ignore value.1", pairs)
    == bytes_under("ignore value.1", Map.of_pairs([((1, 2), (3, 0))]))
  expect bytes_under("ignore value.1", pairs)
    != bytes_under("ignore value.1", Map.of_pairs([((1, 0), (3, 4))]))
  expect problem_with<Map<(Int, Int), Int>>("ignore value.1") == :no_such_part("1")
}

data Endpoint { host: Text, port: Int }
data Zoned { zones: Map<Text, Map<Text, Endpoint>> }

Zoned is Fingerprinted { kind = "probes" }

test "in a map of maps, labels are the outer map's, while a path goes through both" {
  (port, expected): (Int, u64) = each((80, 0x46fdcfa4a18fbc0e), (443, 0xd3ea3efb25913cf6))
  host: Text = each("db1", "db2")
  zones = Map<Text, Map<Text, Endpoint>>.of_pairs([
    ("pod", Map.of_pairs([("a", Endpoint { host, port: 1 })])),
    ("east", Map.of_pairs([("pod", Endpoint { host, port })])),
  ])

  grouping = Grouping<Zoned>.read("ignore zones[pod]\nignore zones.host")
  expect grouping.of(Zoned { zones }, key) == expected
}

type Nested = distinct Map<Text, Nested>

expect problem_with<Nested>("only value[a]") is none
expect problem_with<Nested>("ignore value.a") == :no_such_part("a")
