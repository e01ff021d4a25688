// The walks over records, variants and wrappers, and what's done with a type that hides its fields.
// A type gets the first block that fits it, so their order matters. Any use of
// `hashed_field_names` or `hashed_case_names` also stops the build if the type's marks are wrong.

part of fingerprint

every record of Fingerprinted is Fingerprinted {
  sorts_by_bytes = if Self.facts.is_tuple {
    any_part_sorts_by_bytes<Self>()
  } else {
    is_generic_or_outside_std(Self.facts.full_name)
  }

  fn encoded(self) -> Encoded {
    var fields = List<Field>()
    for part in Self {
      // Making the Field's name from a Str is quicker than copying the constant's Text.
      name: Str = hashed_field_names<Self>[part.index] else continue
      fields.push(Field { name, value: self[part].encoded() })
    }

    encoding.record(fields)
  }

  fn path_target(walk: Walk) -> Target fails Problem {
    name = walk.names.first() else return Target {}
    for part<F> in Self {
      if hashed_field_names<Self>[part.index] == name {
        return F.path_target(Walk { names: walk.names[1..] })
      }
    }

    // What's left is a renamed field's new name or a volatile field's, and neither is hashed. They
    // come second, since either may also be another field's former name.
    for part<F> in Self {
      if part.name != name { continue }
      if part.note is :formerly(former) { fail Problem.renamed(name, former) }
      return Target { ..F.path_target(Walk { names: walk.names[1..] }), is_never_hashed: true }
    }

    // A skipped field's type can't be seen, so the rest of the path and any labels are taken on
    // trust.
    if Self.facts.skipped.has(name) {
      return Target { is_never_hashed: true, may_have_labels: true }
    }

    fail Problem.no_such_part(name)
  }

  fn encoded_under(self, chosen: Selection) -> Encoded {
    var fields = List<Field>()
    for part in Self {
      name = hashed_field_names<Self>[part.index] else continue
      push_unless_ignored(edit fields, name, self[part], chosen)
    }

    encoding.record(fields)
  }
}

fn any_part_sorts_by_bytes<R: record of Fingerprinted>() -> Bool {
  for _<F> in R {
    if F.sorts_by_bytes { return true }
  }

  false
}

every variant of Fingerprinted is Fingerprinted {
  fn encoded(self) -> Encoded {
    match self {
      for case(values) => {
        var fields = List<Field>()
        for part in case {
          fields.push(Field {
            name: part_name(part.name, part.index),
            value: values[part].encoded(),
          })
        }

        encoding.variant(hashed_case_names<Self>[case.index], fields)
      }
    }
  }

  // This doesn't use `hashed_case_names`, so it doesn't check the marks. Whatever hashes the
  // variant does, and a program that only reads a grouping isn't stopped by them.
  fn path_target(walk: Walk) -> Target fails Problem {
    case_name = walk.names.first() else return Target {}
    for case in Self {
      if hashed_name(case.name, case.note) != case_name { continue }
      name = walk.names.get(1) else fail Problem.ends_at_case(case_name)
      for part<F> in case {
        if part_name(part.name, part.index) == name {
          return F.path_target(Walk { names: walk.names[2..] })
        }
      }

      fail Problem.no_such_part(name)
    }

    for case in Self {
      if case.name != case_name { continue }
      if case.note is :formerly(former) { fail Problem.renamed(case_name, former) }
    }

    fail Problem.no_such_part(case_name)
  }

  fn encoded_under(self, chosen: Selection) -> Encoded {
    match self {
      for case(values) => {
        inner = chosen.part(hashed_case_names<Self>[case.index]) else return @encoded()
        var fields = List<Field>()
        for part in case {
          push_unless_ignored(edit fields, part_name(part.name, part.index), values[part], inner)
        }

        encoding.variant(hashed_case_names<Self>[case.index], fields)
      }
    }
  }
}

// `chosen` is the selection for the record or the case that has the part.
fn push_unless_ignored<F: Fingerprinted>(
  edit fields: List<Field>,
  name: Str,
  value: F,
  chosen: Selection,
) {
  match chosen.part(name) {
    none => fields.push(Field { name, value: value.encoded() })
    some(inner) if inner.is_ignored => {}
    some(inner) => fields.push(Field { name, value: value.encoded_under(inner) })
  }
}

// A refined or distinct type, a Box or a Frozen is hashed as the value that it holds.
every wrapper of Fingerprinted is Fingerprinted {
  // A type that contains itself can't ask its part, which would ask it in turn.
  sorts_by_bytes = if Self.facts.nests { true } else { wrapped_sorts_by_bytes<Self>() }
  is_text = if Self.facts.nests { false } else { wrapped_is_text<Self>() }

  fn encoded(self) -> Encoded {
    for part in Self { return self[part].encoded() }
    panic("a wrapper has one part")
  }

  fn path_target(walk: Walk) -> Target fails Problem {
    // A type such as `Tree = distinct List<Tree>` leads back to itself without using up a name.
    if walk.wrappers.has(Self.facts.full_name) { return walk.end() }
    var inside = copy walk
    if Self.facts.nests { inside.wrappers.push(Self.facts.full_name) }
    for _<F> in Self { return F.path_target(inside) }
    panic("a wrapper has one part")
  }

  fn encoded_under(self, chosen: Selection) -> Encoded {
    for part in Self { return self[part].encoded_under(chosen) }
    panic("a wrapper has one part")
  }
}

// A wrapper's part can only be reached by a loop, so each of its constants needs a function.
fn wrapped_sorts_by_bytes<W: wrapper of Fingerprinted>() -> Bool {
  for _<F> in W { return F.sorts_by_bytes }
  panic("a wrapper has one part")
}

fn wrapped_is_text<W: wrapper of Fingerprinted>() -> Bool {
  for _<F> in W { return F.is_text }
  panic("a wrapper has one part")
}

// These two are for types that hide a field, such as a BitSet. They come after the blocks above, so
// that how a record is saved or printed can't bring back its volatile fields.
every FromText is Fingerprinted {
  sorts_by_bytes = is_generic_or_outside_std(Self.facts.full_name)

  fn encoded(self) -> Encoded { encoding.text("{self}") }
}

every StandIn of Fingerprinted is Fingerprinted {
  sorts_by_bytes = is_generic_or_outside_std(Self.facts.full_name)

  fn encoded(self) -> Encoded { @stand_in().encoded() }
}

// A generic type of std's may hold a program's record. A type's facts don't say which package it's
// from, or whether it has arguments, so this goes by how its full name is spelled.
fn is_generic_or_outside_std(full_name: Str) -> Bool {
  full_name.has('<') or not full_name.starts_with("std/")
}
