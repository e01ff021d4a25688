// What a type's marks do to the names that are hashed, and the checks that stop a build if they're
// wrong.

part of fingerprint

fn hashed_name(name: Str, mark: Mark?) -> Str {
  if mark is :formerly(former) { former } else { name }
}

// The parts of a tuple have no names, nor do most of a case's, so they go by their positions.
fn field_name(name: Str, index: Int) -> Text {
  if name.is_empty() { "{index}" } else { name }
}

// Naming one of these two stops the build if the type's marks are wrong.
const has_valid_field_marks<R: record of Fingerprinted>: Bool = check_field_marks<R>()
const has_valid_case_marks<V: variant of Fingerprinted>: Bool = check_case_marks<V>()

fn check_field_marks<R: record of Fingerprinted>() -> Bool fails Refused {
  var owners = Map<Text, Text>()
  for part in R {
    if part.note is :volatile { continue }
    reserve_name(edit owners, field_name(part.name, part.index), part.note, part.place)
  }

  true
}

fn check_case_marks<V: variant of Fingerprinted>() -> Bool fails Refused {
  var owners = Map<Text, Text>()
  for case in V {
    // This would do nothing, while its author took the case to be left out.
    if case.note is :volatile {
      fail Refused {
        message: "Only a record's field can be volatile, and `{case.name}` is a case.",
        at: case.place,
      }
    }

    reserve_name(edit owners, case.name, case.note, case.place)
  }

  true
}

// `owners` has each hashed name so far, with the present name of the field or case that has it.
fn reserve_name(edit owners: Map<Text, Text>, name: Str, mark: Mark?, at: Place?) fails Refused {
  if mark is :formerly(former) and not is_valid_former_name(former) {
    fail Refused {
      message: "The former name of `{name}` must be one or more ASCII letters, digits or underscores.",
      at,
    }
  }

  // If two fields shared a name, swapping their values would leave the bytes as they were.
  hashed = hashed_name(name, mark)
  if owners.get(hashed) is some(other) {
    fail Refused { message: "`{other}` and `{name}` would both be hashed as `{hashed}`.", at }
  }

  owners[hashed] = name
}

fn is_valid_former_name(name: Str) -> Bool {
  not name.is_empty() and name.bytes.all(c => c is 'a'..='z' | 'A'..='Z' | '0'..='9' | '_')
}
