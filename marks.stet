// Which of a type's fields count, and the names that they and its cases are hashed under. Wrong
// marks stop the build here.

part of fingerprint

// The name that each of a record's fields is hashed under, by its index, or none if it's volatile.
// Building any code that uses this works it out, and so checks the record's marks.
const hashed_field_names<R: record of Fingerprinted>: [Text?] = name_fields<R>()

fn name_fields<R: record of Fingerprinted>() -> List<Text?> fails Refused {
  var names = List<Text?>(), owners = Map<Text, Text>()
  for part in R {
    if part.note is :volatile {
      names.push(none)
      continue
    }

    names.push(reserve_name(edit owners, part_name(part.name, part.index), part.note, part.place))
  }

  names
}

// The same for a variant's cases, all of which count.
const hashed_case_names<V: variant of Fingerprinted>: [Text] = name_cases<V>()

fn name_cases<V: variant of Fingerprinted>() -> List<Text> fails Refused {
  var names = List<Text>(), owners = Map<Text, Text>()
  for case in V {
    // This would do nothing, while its author took the case to be left out.
    if case.note is :volatile {
      fail Refused {
        message: "Only a record's field can be volatile, and `{case.name}` is a case.",
        at: case.place,
      }
    }

    names.push(reserve_name(edit owners, case.name, case.note, case.place))
  }

  names
}

// Returns the name that a field or a case is hashed under. `owners` has each such name so far, with
// the present name of the field or case that has it.
fn reserve_name(edit owners: Map<Text, Text>, name: Str, mark: Mark?, at: Place?) -> Text
    fails Refused {
  if mark is :formerly(former) and not is_valid_former_name(former) {
    fail Refused {
      message: "The former name of `{name}` must be one or more ASCII letters, digits or underscores.",
      at,
    }
  }

  // If two fields shared a name, swapping their values would leave the bytes as they were.
  hashed = hashed_name(name, mark)
  if owners.get(hashed) is some(other) {
    fail Refused { message: "`{other}` and `{name}` would both be hashed as `{hashed}`.", at }
  }

  owners[hashed] = name
  hashed
}

fn is_valid_former_name(name: Str) -> Bool {
  not name.is_empty() and name.bytes.all(c => c is 'a'..='z' | 'A'..='Z' | '0'..='9' | '_')
}

fn hashed_name(name: Str, mark: Mark?) -> Str {
  if mark is :formerly(former) { former } else { name }
}

// The parts of a tuple have no names, nor do most of a case's, so they go by their positions.
fn part_name(name: Str, index: Int) -> Text {
  if name.is_empty() { "{index}" } else { name }
}
