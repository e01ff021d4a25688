// Which characters a grouping may have in a label's name. The fingerprints were given by the owner.
import fingerprint { Grouping, InvalidGrouping }
import ./crash { Crash, api_and_web }
import ./helpers { bad_line, refusal }

test "a label's name can't have a quotation mark or an invisible character" {
  line: Str = each(
    `only labels["service"]`,
    `only labels['service']`,
    `only labels[“service”]`,
    `ignore labels["pod"]`,
    `ignore labels["trace_"*]`,
    `ignore annotations["runbook"]`,
    "only labels[service\u{200b}]",
    "only labels[service\u{feff}]",
    "only labels[service\0]",
    "only labels[ser\u{ad}vice]",
  )

  expect Grouping<Crash>.read(line) fails InvalidGrouping { line: 1, .. }
}

test "reading fails at the line that has a quoted label" {
  text = "ignore cluster\nonly labels[team, \"service\"]"
  expect Grouping<Crash>.read(text) fails InvalidGrouping { line: 2, .. }
}

test "the message for a bad label says which sort of character it has" {
  expect refusal<Crash>("only labels['trace_*']")
    == `line 1: the label "'trace_*'" has a quotation mark`
  expect refusal<Crash>("only labels[a\u{1b}]").ends_with(" has a control character, U+001B")
  expect refusal<Crash>("only labels[a*\u{200b}]").ends_with(" has an invisible character, U+200B")
  expect refusal<Crash>("only labels[a\tb]")
    .ends_with(" is empty, or has whitespace, a bracket or an inner *")
}

test "a comment may have quotes, a label tabs around it, and a text a byte order mark" {
  text: Str = each(
    "only labels[service, café, app.kubernetes.io/name]",
    "# the \"service\" label\nonly labels[service, café, app.kubernetes.io/name]",
    "only labels[\tservice\u{a0}, café, app.kubernetes.io/name]",
    "\u{feff}only labels[service, café, app.kubernetes.io/name]",
  )

  expect api_and_web(text) == [0xfd585b0ad6095d41, 0x1e934c2ec0320d34]
}

test "the last name of a long list is checked for quotation marks too" {
  others = "service, team, region, namespace, container"
  expect api_and_web("only labels[{others}, zone]")[0] == 0xfd585b0ad6095d41
  expect refusal<Crash>("only labels[{others}, 'zone']")
    == `line 1: the label "'zone'" has a quotation mark`
}

test "a misspelled name isn't noticed, so in an `only` it joins different alerts" {
  expect api_and_web("only labels[servcie]") == [0x99921e12523ead22, 0x99921e12523ead22]
}

// These are written out from Unicode's DerivedCoreProperties.txt, and not asked of a library.
fn is_invisible(code: Int) -> Bool {
  code is 0xad | 0x34f | 0x61c | 0x115f..=0x1160 | 0x17b4..=0x17b5 | 0x180b..=0x180f
    or code is 0x200b..=0x200f | 0x202a..=0x202e | 0x2060..=0x206f | 0x3164 | 0xfe00..=0xfe0f
    or code is 0xfeff | 0xffa0 | 0xfff0..=0xfff8 | 0x1bca0..=0x1bca3 | 0x1d173..=0x1d17a
    or code is 0xe0000..=0xe0fff
}

fn is_control(code: Int) -> Bool { code is 0..=0x1f | 0x7f..=0x9f }

fn is_quotation_mark(c: Char) -> Bool { "\"'`“”‘’".chars.has(c) }

fn misleads(c: Char) -> Bool {
  is_quotation_mark(c) or is_control(Int(c)) or is_invisible(Int(c))
}

fn every_char() -> List<Char> {
  List.filled_by(0x11_0000, code => u32(code)).filter_map(code => Char.of(code))
}

test "only a quote, an unseen character, whitespace, a bracket or an inner * spoils a label" {
  for c in every_char() {
    is_allowed = not (misleads(c) or c.is_space() or c is '[' | ']' | '*')
    expect (bad_line<Crash>("only labels[a{c}b]") is none) == is_allowed
  }
}

test "a quote or an unseen character is refused anywhere in a label, and in any rule" {
  head: Str = each("only labels", "ignore labels", "ignore annotations", "ignore ctx.labels")
  for c in every_char().filter(c => misleads(c) and not c.is_space()) {
    for name in ["{c}", "{c}a", "a{c}", "a{c}b", "{c}*", "a{c}*", "a*{c}", " {c} "] {
      for list in [name, "{name}, ok", "ok,{name}"] {
        expect bad_line<Crash>("ignore cluster\n{head}[{list}]") == 2
      }
    }
  }
}
