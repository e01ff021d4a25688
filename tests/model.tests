// Groupings against a slow model, which shares no code with the package. It writes the format in
// README.md by hand, and asks every rule about every field and label.
import fingerprint { Fingerprinted, Grouping }
import random
import ./helpers { bad_line, piece, pieces }

data Source { host: Int, labels: Map<Text, Int>, notes: Int = 0 }
type Cause = unknown | disk(Source) | nfs(Source, Int)

data Alert {
  labels: Map<Text, Int>,
  source: Source?,
  probes: Heap<Source>,
  zones: Map<Text, Source>,
  cause: Cause,
  last: Source,
  notes: Int = 0,
}

Source is Fingerprinted { skip notes }

Alert is Fingerprinted {
  kind = "alert"
  last as :volatile
  skip notes
}

// A rule with no names leaves out all that's at its path.
data Rule { verb: Text, path: Text, names: List<Text> }

fn Rule.line(self) -> Text {
  if @names.is_empty() { "{@verb} {@path}" } else { "{@verb} {@path}[{@names.join(", ")}]" }
}

fn Rule.has(self, label: Str) -> Bool {
  @names.any(
    name => name == label
      or (name.ends_with("*")
        and name.size - 1 <= label.size
        and name == "{label[..name.size - 1]}*")
  )
}

fn model_record(rules: [Rule], prefix: Str, fields: [(Text, List<u8>)]) -> List<u8> {
  kept = fields.filter(((name, _)) => {
    not rules.any(rule => rule.path == "{prefix}{name}" and rule.names.is_empty())
  })

  pieces("r", kept.sorted().flat_map(((name, value)) => [copy name.bytes, value]))
}

fn model_map(rules: [Rule], path: Str, entries: [(Text, List<u8>)]) -> List<u8> {
  only = rules.filter(rule => rule.path == path and rule.verb == "only")
  ignore = rules.filter(rule => rule.path == path and rule.verb == "ignore")
  var kept = List<List<u8>>()
  for (label, value) in entries {
    if ignore.any(rule => rule.has(label)) { continue }
    if only.size > 0 and only.all(rule => not rule.has(label)) { continue }
    kept.push(pieces("l", [concat(["t", label]), value]))
  }

  pieces("k", kept.sorted())
}

fn model_number(n: Int) -> List<u8> { concat(["n{n}"]) }

fn model_labels(rules: [Rule], path: Str, labels: Map<Text, Int>) -> List<u8> {
  model_map(rules, path, labels.map((label, n) => (label, model_number(n))))
}

fn model_source(rules: [Rule], path: Str, source: Source) -> List<u8> {
  model_record(rules, "{path}.", [
    ("host", model_number(source.host)),
    ("labels", model_labels(rules, "{path}.labels", source.labels)),
  ])
}

fn model_cause(rules: [Rule], cause: Cause) -> List<u8> {
  (case, parts): (Str, List<(Text, List<u8>)>) = match cause {
    :unknown => ("unknown", [])
    :disk(source) => ("disk", [("0", model_source(rules, "cause.disk.0", source))])
    :nfs(source, code) =>
      ("nfs", [("0", model_source(rules, "cause.nfs.0", source)), ("1", model_number(code))])
  }

  concat(["v", piece(case), piece(model_record(rules, "cause.{case}.", parts))])
}

fn model_alert(rules: [Rule], alert: Alert) -> List<u8> {
  source = alert.source.map(present => concat(["+", model_source(rules, "source", present)]))
  probes = alert.probes.unordered().map(probe => model_source(rules, "probes", probe))
  zones = alert.zones.map((name, zone) => (name, model_source(rules, "zones", zone)))
  piece("alert") + model_record(rules, "", [
    ("labels", model_labels(rules, "labels", alert.labels)),
    ("source", source else concat(["-"])),
    ("probes", pieces("l", probes.sorted())),
    ("zones", model_map(rules, "zones", zones)),
    ("cause", model_cause(rules, alert.cause)),
  ])
}

// Few enough that rules and labels often meet. Some are fields' names, and some no rule can spell.
const label_pool: List<Text> = ["", "a", "ab", "abc", "b", "A", "a*", "a b", "host", "labels"]
const name_pool: List<Text> = ["*", "a", "a*", "ab", "ab*", "abcd*", "b", "A*", "host", "labels"]

const source_paths: List<Text> = [
  "source", "probes", "zones", "cause.disk.0", "cause.nfs.0", "last",
]

fn draw_text(edit rng: random.Rng, pool: [Text]) -> Text { pool[rng.below(pool.size)] }

fn draw_labels(edit rng: random.Rng) -> Map<Text, Int> {
  Map.of_pairs(List.filled_by(rng.below(6), _ => (draw_text(edit rng, label_pool), rng.below(3))))
}

fn draw_source(edit rng: random.Rng) -> Source {
  Source { host: rng.below(3), labels: draw_labels(edit rng) }
}

fn draw_alert(edit rng: random.Rng) -> Alert {
  Alert {
    labels: draw_labels(edit rng),
    source: if rng.below(3) == 0 { none } else { draw_source(edit rng) },
    probes: Heap.of(
      List.filled_by(rng.below(4), _ => draw_source(edit rng)),
      (a, b) => a.host < b.host,
    ),
    zones: Map.of(draw_labels(edit rng).keys(), name => (name, draw_source(edit rng))),
    cause: match rng.below(3) {
      0 => :unknown
      1 => :disk(draw_source(edit rng))
      else => :nfs(draw_source(edit rng), rng.below(3))
    },
    last: draw_source(edit rng),
  }
}

// Draws an `ignore` at or inside a skipped field, which may name anything there.
fn draw_skipped_rule(edit rng: random.Rng, source: Str) -> Rule {
  var path = draw_text(edit rng, ["notes", "{source}.notes"])
  for _ in 0..rng.below(3) {
    path.add(draw_text(edit rng, [".labels", ".notes", ".0", ".x"]))
  }

  names = List.filled_by(rng.below(3), _ => draw_text(edit rng, name_pool))
  Rule { verb: "ignore", path, names }
}

fn draw_rule(edit rng: random.Rng) -> Rule {
  source = draw_text(edit rng, source_paths)
  if rng.below(8) == 0 { return draw_skipped_rule(edit rng, source) }
  if rng.below(4) == 0 {
    paths: List<Text> = [
      source,
      "{source}.host",
      "{source}.labels",
      "labels",
      "cause",
      "cause.nfs.1",
    ]
    return Rule { verb: "ignore", path: draw_text(edit rng, paths), names: [] }
  }

  path = draw_text(edit rng, ["labels", "zones", "{source}.labels", "{source}.labels"])
  verb = if path == "last.labels" or rng.below(2) == 0 { "ignore" } else { "only" }
  Rule { verb, path, names: List.filled_by(1 + rng.below(2), _ => draw_text(edit rng, name_pool)) }
}

test "any rules, in any order, give the model's bytes" (seed: u64) {
  var rng = random.new(seed)
  for count in 0..12 {
    rules = List.filled_by(count, _ => draw_rule(edit rng))
    var lines = rules.map(rule => rule.line())
    rng.shuffle(edit lines)
    alert = draw_alert(edit rng)
    expect Grouping<Alert>.read(lines.join("\n")).hashed_bytes(alert) == model_alert(rules, alert)
  }
}

// The same types after a renaming, in which two fields swap their names, and so do two cases.
data Origin { node: Int, attrs: Map<Text, Int>, notes: Int = 0 }
type Reason = other | nfs(Origin) | disk(Origin, Int)

data Renamed {
  zones: Map<Text, Int>,
  origin: Origin?,
  probes: Heap<Origin>,
  labels: Map<Text, Origin>,
  reason: Reason,
  last: Origin,
  notes: Int = 0,
}

Origin is Fingerprinted {
  node as :formerly("host"), attrs as :formerly("labels")
  skip notes
}

Reason is Fingerprinted {
  other as :formerly("unknown"), nfs as :formerly("disk"), disk as :formerly("nfs")
}

Renamed is Fingerprinted {
  kind = "alert"
  zones as :formerly("labels"), labels as :formerly("zones")
  origin as :formerly("source"), reason as :formerly("cause")
  last as :volatile
  skip notes
}

fn Source.renamed(self) -> Origin { Origin { node: @host, attrs: @labels } }

fn Alert.renamed(self) -> Renamed {
  Renamed {
    zones: @labels,
    origin: @source?.renamed(),
    probes: Heap.of(@probes.unordered().map(probe => probe.renamed()), (a, b) => a.node < b.node),
    labels: Map.of_pairs(@zones.map((name, zone) => (name, zone.renamed()))),
    reason: match @cause {
      :unknown => :other
      :disk(source) => :nfs(source.renamed())
      :nfs(source, code) => :disk(source.renamed(), code)
    },
    last: @last.renamed(),
  }
}

test "after a renaming, an alert has the bytes that it had, under the same rules" (seed: u64) {
  var rng = random.new(seed)
  for count in 0..12 {
    rules = List.filled_by(count, _ => draw_rule(edit rng))
    grouping = Grouping<Renamed>.read(rules.map(rule => rule.line()).join("\n"))
    alert = draw_alert(edit rng)
    expect grouping.hashed_bytes(alert.renamed()) == model_alert(rules, alert)
    expect fingerprint.hashed_bytes(alert.renamed()) == model_alert([], alert)
  }
}

const junk_pool: List<Text> = ["", " ", "[", "]", ",", "*", ".", "#", "\r", "é", ".0", "only "]

test "a damaged text fails at the first line that would fail alone" (seed: u64, junk: Text) {
  var rng = random.new(seed)
  lines = List.filled_by(6, _ => {
    var line = draw_rule(edit rng).line()
    if rng.below(3) == 0 {
      line.insert(
        rng.below(line.size + 1),
        draw_text(edit rng, junk_pool + [junk.replace("\n", "")]),
      )
    }

    line
  })

  // A byte order mark is only dropped from the start of a text, so no line is put there.
  first = lines.find_where(line => bad_line<Alert>("\n{line}") is not none)
  expect bad_line<Alert>("\n{lines.join("\n")}") == first.map(index => index + 2)
}
