#!/bin/sh
# Marks that stop the build, even if the alert holds no such record or case.
. test/helpers.sh

# Prints a program whose variant has the marks.
marked_cause() {
  marks=$1
  cat <<END
type Cause = unknown | exited(code: u8) | killed
data Crash { causes: List<Cause> }
Cause is Fingerprinted { $marks }
fn main() { show(fingerprint.of(Crash { causes: [:unknown] }, key)) }
END
}

# Prints a program that gives the former name of a crash's `site`, and hashes it by that function.
renamed_site() {
  former=$1 function=$2
  cat <<END
data Crash { site: Text, attrs: Map<Text, Text> }

Crash is Fingerprinted {
  kind = "pod_crash"
  site as :formerly("$former"), attrs as :formerly("labels")
}

fn main() {
  show($function(Crash { site: "eu1", attrs: Map.of_pairs([("service", "api")]) }, key))
}
END
}

# A volatile mark on a case, or on one of its values, would do nothing.
for case in unknown exited killed; do
  marked_cause "$case as :volatile" |
    expect_refusal "Only a record's field can be volatile, and \`$case\` is a case."
done

marked_cause 'code as :volatile' | expect_refusal 'no field or case called `code`'

# A former name has to be well formed, with or without a grouping.
renamed_site cluster fingerprint.of | expect_output fd585b0ad6095d41
for name in '' a.b 'a b' café; do
  renamed_site "$name" fingerprint.of | expect_refusal 'The former name of `site` must be'
  renamed_site "$name" 'Grouping<Crash>.read("").of' |
    expect_refusal 'The former name of `site` must be'
  marked_cause "killed as :formerly(\"$name\")" |
    expect_refusal 'The former name of `killed` must be'
done

expect_refusal 'The former name of `far` must be' <<'END'
data Ends<T> { far: T }
data Link { ends: Ends<Int>? }
Ends<T: Fingerprinted> is Fingerprinted { far as :formerly("-1") }
fn main() { show(fingerprint.of(Link { ends: none }, key)) }
END

# Two fields or cases under one name would give different alerts the same bytes.
renamed_site labels fingerprint.of |
  expect_refusal '`site` and `attrs` would both be hashed as `labels`'
marked_cause 'unknown as :formerly("killed")' |
  expect_refusal '`unknown` and `killed` would both be hashed as `killed`'

expect_refusal '`a` and `b` would both be hashed as `a`' <<'END'
data Pair { a: Int, b: Int }
Pair is Fingerprinted { b as :formerly("a") }
fn main() { show(fingerprint.of(Pair { a: 1, b: 2 }, key)) }
END
