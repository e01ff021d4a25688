test "a rule has one of three forms" {
  expect parse("ignore mount") == Rule { path: ["mount"], action: :ignore }
  expect parse("ignore labels[pod, trace_*]") == Rule {
    path: ["labels"],
    action: :ignore_labels([:exactly("pod"), :starting_with("trace_")]),
  }

  expect parse("only cause.disk.0[*]")
    == Rule { path: ["cause", "disk", "0"], action: :only_labels([:starting_with("")]) }
}

test "a blank line or a comment has no rule" {
  expect parse(each("", " \t", "\u{a0}", "#", "# ignore mount", "  #[")) is none
}

test "whitespace around words, brackets and commas is ignored" {
  s: Str = each(" ", "\t", " \t ", "\r", "\u{b}", "\u{a0}", "\u{3000}")
  expect parse("{s}only{s}a.b{s}[{s}c{s},{s}d*{s}]{s}") == parse("only a.b[c,d*]")
  expect parse("{s}ignore{s}a.b{s}") == parse("ignore a.b")
}

test "a label's name may have punctuation, capitals or accents, and is kept as it is" {
  name: Text = each("app.kubernetes.io/name", "Pod", "#1", "e\u{301}", "a=b", "(a)", "only")
  expect parse("only m[{name}, {name}*]")
    == Rule { path: ["m"], action: :only_labels([:exactly(name), :starting_with(name)]) }
}

test "a line that has none of the three forms isn't a rule" {
  line: Str = each(
    "drop cluster",
    "drop labels[pod]",
    "Ignore cluster",
    "ignorecluster",
    "ignore",
    "ignore [pod]",
    "only cluster",
    "ignore cluster labels",
    "ignore cluster,labels",
    "ignore cluster # why",
    "ignore labels[pod",
    "ignore labels]",
    "ignore labels[pod] x",
    "ignore labels[pod].x",
    "ignore *",
    "ignore .a",
    "ignore a.",
    "ignore a..b",
    "ignore a . b",
  )

  expect parse(line) fails :not_a_rule
}

test "a bad label name is refused, wherever it is in the list" {
  name: Text = each("", "*_id", "a*b", "**", "a *", "service team", "a\u{a0}b", "a[b", "a]", "a][b")
  list: Text = each(name, "{name}, ok", "ok, {name}")
  expect parse("{each("ignore", "only")} labels[{list}]") fails :bad_label(name)
}
