// A grouping's rules at or inside a skipped field. The fingerprints were given by the owner.
import fingerprint { Fingerprinted, Grouping, InvalidGrouping }
import ./crash { Crash, api_and_web }
import ./helpers { bytes_of, bytes_under }

test "a skipped field's labels can be ignored, which changes nothing" {
  rule: Str = each(
    "ignore annotations[runbook]",
    "ignore annotations[run*, x]",
    "ignore ctx.labels[pod]",
    "ignore ctx.request.headers.labels[pod]",
  )

  expect api_and_web(rule) == [0xfd585b0ad6095d41, 0x1e934c2ec0320d34]
}

data Hooked { hooks: Map<Text, fn(Int) -> Int>, fired_at: Int }

Hooked is Fingerprinted {
  skip hooks
  fired_at as :volatile
}

test "a skipped map's labels can be ignored, even if it couldn't be hashed" {
  alert = Hooked { hooks: Map(), fired_at: 1 }
  expect bytes_under("ignore value.hooks[retry]", alert) == bytes_of(alert)
}

test "an `only` or a bad label in a skipped field is refused, as are labels of a non-map" {
  (line, problem): (Str, fingerprint.Problem) = each(
    ("only annotations[runbook]", :only_in_volatile),
    ("only ctx.labels[pod]", :only_in_volatile),
    ("only ctx.request.headers.labels[pod]", :only_in_volatile),
    ("ignore annotations[a*b]", :bad_label("a*b")),
    ("ignore cluster[a]", :no_labels),
  )

  expect Grouping<Crash>.read(line) fails InvalidGrouping { line: 1, problem }
  expect Grouping<Hooked>.read("ignore fired_at[a]") fails InvalidGrouping {
    line: 1,
    problem: :no_labels,
  }
}
