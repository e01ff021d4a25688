// Which characters a grouping may have in a label's name. The fingerprints were given by the owner.
import fingerprint { Grouping, InvalidGrouping }
import ./crash { Crash, api_and_web }

test "a label's name can't have a quotation mark or an invisible character" {
  line: Str = each(
    `only labels["service"]`,
    `only labels['service']`,
    `only labels[“service”]`,
    `ignore labels["pod"]`,
    `ignore labels["trace_"*]`,
    `ignore annotations["runbook"]`,
    "only labels[service\u{200b}]",
    "only labels[service\u{feff}]",
    "only labels[service\0]",
    "only labels[ser\u{ad}vice]",
  )

  expect Grouping<Crash>.read(line) fails InvalidGrouping { line: 1, .. }
}

test "reading fails at the line that has such a name" {
  text = "ignore cluster\nonly labels[team, \"service\"]"
  expect Grouping<Crash>.read(text) fails InvalidGrouping { line: 2, .. }
}

test "such characters may be in a comment, around a name as whitespace, or a byte order mark" {
  text: Str = each(
    "only labels[service, café, app.kubernetes.io/name]",
    "# the \"service\" label\nonly labels[service, café, app.kubernetes.io/name]",
    "only labels[\tservice\u{a0}, café, app.kubernetes.io/name]",
    "\u{feff}only labels[service, café, app.kubernetes.io/name]",
  )

  expect api_and_web(text) == [0xfd585b0ad6095d41, 0x1e934c2ec0320d34]
}

test "a misspelled name isn't noticed, so in an `only` it joins different alerts" {
  expect api_and_web("only labels[servcie]") == [0x99921e12523ead22, 0x99921e12523ead22]
}
