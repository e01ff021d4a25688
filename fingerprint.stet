// Derives a 64-bit fingerprint from an alert's fields, so that repeated alerts can be grouped.

pub module

import idmap
import net
import sorted
import system
import type_parts { Array, Optional, Place, Read, Refused, Slice }
import ./encoding { Field }
import ./rule { Target, Walk }
import ./selection { Selection }
import ./team_key

pub type TeamKey = team_key.TeamKey
pub type InvalidKey = team_key.InvalidKey
pub type Encoded = encoding.Encoded
pub type InvalidGrouping = rule.InvalidGrouping
pub type Problem = rule.Problem

// A volatile field changes on every firing, and is left out of the fingerprint. A field or a case
// that was renamed keeps its groups by giving its former name, which is hashed in its name's place.
pub type Mark = volatile | formerly(Str)

// An alert, or a value in one. A `data` record meets it if its fields do, and needs a line only to
// mark fields or to give its kind:
//
//     DiskFull is Fingerprinted { fired_at as :volatile, node as :formerly("host") }
pub trait Fingerprinted reads {
  note Mark

  // Alerts of different kinds are never grouped. If it's none, the kind is the type's full name.
  const kind: Str? = none

  // Whether the type is or holds a record from outside std. The order that a SortedSet has those in
  // can depend on volatile fields, or on the order of a declaration. Only a type that's Ordered is
  // asked. The default is true for one that gives its own `encoded`.
  internal const has_own_record: Bool = Self.facts.has_line<Fingerprinted>()

  encoded(self) -> Encoded uses nothing

  // Whether it's a Text or a Str, or wraps one, so that a map with such keys has labels.
  internal const is_text: Bool = false

  // These two are for groupings. The defaults are for a type that a path can't enter, such as one
  // that gives its own `encoded`. A type that gives one of them has to give the other.

  // Follows the rest of a path through the type, with no value at hand.
  internal path_target(walk: Walk) -> Target fails Problem uses nothing { walk.end() }

  // Returns what `encoded` would, if all that the selection leaves out were volatile or missing.
  // Inside an alert, it's only called where a rule reaches, and `encoded` does the rest.
  internal encoded_under(self, _selection: Selection) -> Encoded uses nothing { @encoded() }
}

// Returns the number that an alert shares with its repeats.
pub fn of<Alert: Fingerprinted + record of Fingerprinted>(alert: Alert, key: TeamKey) -> u64 {
  key.hash(hashed_bytes(alert))
}

// Returns the bytes that `of` hashes. Compare them to see why two alerts weren't grouped.
pub fn hashed_bytes<Alert: Fingerprinted + record of Fingerprinted>(alert: Alert) -> List<u8> {
  encoding.alert(kind_of<Alert>(), alert.encoded())
}

// A team's rules for what counts in the groups of one type of alert. README.md gives their forms.
pub type Grouping<Alert: Fingerprinted + record of Fingerprinted> { internal selection: Selection }

// Reads a rule from each line, and fails at the first that's malformed or doesn't fit the type.
pub fn Grouping.read(text: Str) -> Grouping<Alert> fails InvalidGrouping {
  var chosen = Selection.everything()
  for index, line in text.lines() {
    add_line<Alert>(edit chosen, line) catch problem {
      fail InvalidGrouping { line: index + 1, problem }
    }
  }

  Grouping { selection: chosen }
}

// Returns the number that an alert shares with its repeats, going by what the grouping leaves in.
pub fn Grouping.of(self, alert: Alert, key: TeamKey) -> u64 { key.hash(@hashed_bytes(alert)) }

// Returns the bytes that the grouping's `of` hashes.
pub fn Grouping.hashed_bytes(self, alert: Alert) -> List<u8> {
  encoding.alert(kind_of<Alert>(), alert.encoded_under(@selection))
}

fn add_line<Alert: Fingerprinted>(edit chosen: Selection, line: Str) fails Problem {
  parsed = rule.parse(line) else return
  target = Alert.path_target(Walk { names: parsed.path })
  parsed.action.check(target)
  if not target.is_volatile { chosen.add(parsed.path, parsed.action) }
}

fn kind_of<Alert: Fingerprinted + record of Fingerprinted>() -> Str {
  Alert.kind else Alert.facts.full_name
}

Text is Fingerprinted {
  is_text = true

  fn encoded(self) -> Encoded { encoding.text(self) }
}

Str is Fingerprinted {
  is_text = true

  fn encoded(self) -> Encoded { encoding.text(self) }
}

Char is Fingerprinted {
  fn encoded(self) -> Encoded { encoding.text("{self}") }
}

Url is Fingerprinted {
  fn encoded(self) -> Encoded { encoding.text(self) }
}

system.Path is Fingerprinted {
  fn encoded(self) -> Encoded { encoding.text(@display()) }
}

net.Host is Fingerprinted {
  fn encoded(self) -> Encoded { encoding.text(self) }
}

Bool is Fingerprinted {
  fn encoded(self) -> Encoded { encoding.boolean(self) }
}

u8 is Fingerprinted {
  fn encoded(self) -> Encoded { encoding.integer(self) }
}

u16 is Fingerprinted {
  fn encoded(self) -> Encoded { encoding.integer(self) }
}

u32 is Fingerprinted {
  fn encoded(self) -> Encoded { encoding.integer(self) }
}

u64 is Fingerprinted {
  fn encoded(self) -> Encoded { encoding.integer(self) }
}

i8 is Fingerprinted {
  fn encoded(self) -> Encoded { encoding.integer(self) }
}

i16 is Fingerprinted {
  fn encoded(self) -> Encoded { encoding.integer(self) }
}

i32 is Fingerprinted {
  fn encoded(self) -> Encoded { encoding.integer(self) }
}

Int is Fingerprinted {
  fn encoded(self) -> Encoded { encoding.integer(self) }
}

i128 is Fingerprinted {
  fn encoded(self) -> Encoded { encoding.integer(self) }
}

F32 is Fingerprinted {
  fn encoded(self) -> Encoded { encoding.float(self) }
}

F64 is Fingerprinted {
  fn encoded(self) -> Encoded { encoding.float(self) }
}

Duration is Fingerprinted {
  fn encoded(self) -> Encoded { encoding.duration(self) }
}

Moment is Fingerprinted {
  fn encoded(self) -> Encoded { encoding.moment(self) }
}

MonotonicTime is Fingerprinted {
  fn encoded(self) -> Encoded { encoding.monotonic(self) }
}

every Decimal is Fingerprinted {
  fn encoded(self) -> Encoded { encoding.decimal(self) }
}

Optional<T: Fingerprinted> is Fingerprinted {
  fn encoded(self) -> Encoded {
    if self is some(value) { encoding.present(value.encoded()) } else { encoding.absent() }
  }

  fn path_target(walk: Walk) -> Target fails Problem { T.path_target(walk) }

  fn encoded_under(self, chosen: Selection) -> Encoded {
    value = self else return encoding.absent()
    encoding.present(value.encoded_under(chosen))
  }
}

Slice<T: Fingerprinted> is Fingerprinted {
  has_own_record = T.has_own_record

  fn encoded(self) -> Encoded { encoding.list(@map(item => item.encoded())) }

  fn path_target(walk: Walk) -> Target fails Problem { T.path_target(walk) }

  fn encoded_under(self, chosen: Selection) -> Encoded {
    encoding.list(@map(item => item.encoded_under(chosen)))
  }
}

List<T: Fingerprinted> is Fingerprinted {
  has_own_record = T.has_own_record

  fn encoded(self) -> Encoded { encoding.list(@map(item => item.encoded())) }

  fn path_target(walk: Walk) -> Target fails Problem { T.path_target(walk) }

  fn encoded_under(self, chosen: Selection) -> Encoded {
    encoding.list(@map(item => item.encoded_under(chosen)))
  }
}

Array<T: Fingerprinted, n> is Fingerprinted {
  has_own_record = T.has_own_record

  fn encoded(self) -> Encoded { encoding.list(@map(item => item.encoded())) }

  fn path_target(walk: Walk) -> Target fails Problem { T.path_target(walk) }

  fn encoded_under(self, chosen: Selection) -> Encoded {
    encoding.list(@map(item => item.encoded_under(chosen)))
  }
}

Deque<T: Fingerprinted> is Fingerprinted {
  fn encoded(self) -> Encoded { encoding.list(@map(item => item.encoded())) }

  fn path_target(walk: Walk) -> Target fails Problem { T.path_target(walk) }

  fn encoded_under(self, chosen: Selection) -> Encoded {
    encoding.list(@map(item => item.encoded_under(chosen)))
  }
}

Set<T: Fingerprinted> is Fingerprinted {
  fn encoded(self) -> Encoded { encoding.set(@map(item => item.encoded())) }

  fn path_target(walk: Walk) -> Target fails Problem { T.path_target(walk) }

  fn encoded_under(self, chosen: Selection) -> Encoded {
    encoding.set(@map(item => item.encoded_under(chosen)))
  }
}

Map<K: Fingerprinted, V: Fingerprinted> is Fingerprinted {
  fn encoded(self) -> Encoded {
    encoding.map(@map((key, value) => encoding.list([key.encoded(), value.encoded()])))
  }

  fn path_target(walk: Walk) -> Target fails Problem {
    if walk.names.is_empty() { Target { has_labels: K.is_text } } else { V.path_target(walk) }
  }

  fn encoded_under(self, chosen: Selection) -> Encoded {
    for_values = chosen.for_map_values()
    encoding.map(@filter_map((key, value) => {
      name = key.encoded()
      if K.is_text and not chosen.labels.keeps(name.contents()) { return none }
      kept = if for_values is some(inner) { value.encoded_under(inner) } else { value.encoded() }
      encoding.list([name, kept])
    }))
  }
}

// Its stand-in is a Map. Without this line, a path couldn't enter it.
sorted.SortedMap<K: Fingerprinted + Key + Ordered + Copy + Owned, V: Fingerprinted + Copy + Owned> is Fingerprinted {
  fn encoded(self) -> Encoded { @stand_in().encoded() }

  fn path_target(walk: Walk) -> Target fails Problem { Map<K, V>.path_target(walk) }

  fn encoded_under(self, chosen: Selection) -> Encoded { @stand_in().encoded_under(chosen) }
}

sorted.SortedSet<T: Fingerprinted + Key + Ordered + Copy> is Fingerprinted {
  // Always sorting by bytes would be simpler, but would change fingerprints that teams already
  // have, as for a SortedSet of ports.
  fn encoded(self) -> Encoded {
    items = @keys().map(item => item.encoded())
    encoding.list(if T.has_own_record { items.sorted() } else { items })
  }

  fn path_target(walk: Walk) -> Target fails Problem { T.path_target(walk) }

  // The set's own order could depend on what's left out, as it could on a volatile field.
  fn encoded_under(self, chosen: Selection) -> Encoded {
    encoding.list(@keys().map(item => item.encoded_under(chosen)).sorted())
  }
}

// The order that it stores its items in depends on the order that they were pushed in.
Heap<T: Fingerprinted> is Fingerprinted {
  fn encoded(self) -> Encoded {
    encoding.list(@unordered().map(item => item.encoded()).sorted())
  }

  fn path_target(walk: Walk) -> Target fails Problem { T.path_target(walk) }

  fn encoded_under(self, chosen: Selection) -> Encoded {
    encoding.list(@unordered().map(item => item.encoded_under(chosen)).sorted())
  }
}

// Its stand-in shows what was removed, and in which order. This is what that would be if nothing
// had been, so the list of free slots is always empty.
idmap.IdMap<T: Fingerprinted> is Fingerprinted {
  fn encoded(self) -> Encoded { encoded_id_map(self, value => value.encoded()) }

  fn path_target(walk: Walk) -> Target fails Problem { T.path_target(walk) }

  fn encoded_under(self, chosen: Selection) -> Encoded {
    encoded_id_map(self, value => value.encoded_under(chosen))
  }
}

fn encoded_id_map<T: Fingerprinted>(map: idmap.IdMap<T>, encode: fn(T) -> Encoded) -> Encoded {
  var entries = List<(u64, Encoded)>()
  for position, value in map.values {
    id = map.id_at(position)
    entries.push((id.number(), pair(Fingerprinted.encoded(id), encode(value))))
  }

  entries.sort_by(((number, _)) => number)
  pair(encoding.list(entries.map(((_, entry)) => entry)), encoding.list([]))
}

every record of Fingerprinted is Fingerprinted {
  has_own_record = if Self.facts.is_tuple {
    any_part_has_own_record<Self>()
  } else {
    may_be_own(Self.facts.full_name)
  }

  fn encoded(self) -> Encoded {
    _ = has_valid_field_marks<Self>
    var fields = List<Field>()
    for part in Self {
      if part.note is :volatile { continue }
      name = field_name(hashed_name(part.name, part.note), part.index)
      fields.push(Field { name, value: self[part].encoded() })
    }

    encoding.record(fields)
  }

  fn path_target(walk: Walk) -> Target fails Problem {
    _ = has_valid_field_marks<Self>
    name = walk.names.first() else return Target {}
    for part<F> in Self {
      if part.note is :volatile { continue }
      if field_name(hashed_name(part.name, part.note), part.index) == name {
        return F.path_target(Walk { names: walk.names[1..] })
      }
    }

    // What's left is a renamed field's new name or a volatile field's, and neither is hashed. They
    // come second, since either may also be another field's former name.
    for part<F> in Self {
      if part.name != name { continue }
      if part.note is :formerly(former) { fail Problem.renamed(name, former) }
      return Target { ..F.path_target(Walk { names: walk.names[1..] }), is_volatile: true }
    }

    // A skipped field's type can't be seen, so the rest of the path and any labels are taken on
    // trust.
    if Self.facts.skipped.has(name) { return Target { is_volatile: true, has_labels: true } }
    fail Problem.no_such_part(name)
  }

  fn encoded_under(self, chosen: Selection) -> Encoded {
    var fields = List<Field>()
    for part in Self {
      if part.note is :volatile { continue }
      name = field_name(hashed_name(part.name, part.note), part.index)
      push_unless_ignored(edit fields, name, self[part], chosen)
    }

    encoding.record(fields)
  }
}

every variant of Fingerprinted is Fingerprinted {
  fn encoded(self) -> Encoded {
    _ = has_valid_case_marks<Self>
    match self {
      for case(values) => {
        var fields = List<Field>()
        for part in case {
          fields.push(Field {
            name: field_name(part.name, part.index),
            value: values[part].encoded(),
          })
        }

        encoding.variant(hashed_name(case.name, case.note), fields)
      }
    }
  }

  fn path_target(walk: Walk) -> Target fails Problem {
    case_name = walk.names.first() else return Target {}
    for case in Self {
      if hashed_name(case.name, case.note) != case_name { continue }
      name = walk.names.get(1) else fail Problem.ends_at_case(case_name)
      for part<F> in case {
        if field_name(part.name, part.index) == name {
          return F.path_target(Walk { names: walk.names[2..] })
        }
      }

      fail Problem.no_such_part(name)
    }

    for case in Self {
      if case.name != case_name { continue }
      if case.note is :formerly(former) { fail Problem.renamed(case_name, former) }
    }

    fail Problem.no_such_part(case_name)
  }

  fn encoded_under(self, chosen: Selection) -> Encoded {
    match self {
      for case(values) => {
        inner = chosen.part(hashed_name(case.name, case.note)) else return @encoded()
        var fields = List<Field>()
        for part in case {
          push_unless_ignored(edit fields, field_name(part.name, part.index), values[part], inner)
        }

        encoding.variant(hashed_name(case.name, case.note), fields)
      }
    }
  }
}

// A refined or distinct type, a Box or a Frozen is hashed as the value that it holds.
every wrapper of Fingerprinted is Fingerprinted {
  // A type that contains itself can't ask its part, which would ask it in turn.
  has_own_record = if Self.facts.nests { true } else { wrapped_has_own_record<Self>() }
  is_text = if Self.facts.nests { false } else { wrapped_is_text<Self>() }

  fn encoded(self) -> Encoded {
    for part in Self { return self[part].encoded() }
    panic("a wrapper has one part")
  }

  fn path_target(walk: Walk) -> Target fails Problem {
    // A type such as `Tree = distinct List<Tree>` leads back to itself without using up a name.
    if walk.wrappers.has(Self.facts.full_name) { return walk.end() }
    var inside = copy walk
    if Self.facts.nests { inside.wrappers.push(Self.facts.full_name) }
    for _<F> in Self { return F.path_target(inside) }
    panic("a wrapper has one part")
  }

  fn encoded_under(self, chosen: Selection) -> Encoded {
    for part in Self { return self[part].encoded_under(chosen) }
    panic("a wrapper has one part")
  }
}

// These two are for types with private fields, such as a BitSet. They come after the
// blocks for shapes, so that how a record is saved or printed can't bring back its volatile fields.
every FromText is Fingerprinted {
  has_own_record = may_be_own(Self.facts.full_name)

  fn encoded(self) -> Encoded { encoding.text("{self}") }
}

every StandIn of Fingerprinted is Fingerprinted {
  has_own_record = may_be_own(Self.facts.full_name)

  fn encoded(self) -> Encoded { @stand_in().encoded() }
}

Read<T: Fingerprinted> is Fingerprinted {
  has_own_record = T.has_own_record
  is_text = T.is_text

  fn encoded(self) -> Encoded { T.encoded(self) }

  fn path_target(walk: Walk) -> Target fails Problem { T.path_target(walk) }

  fn encoded_under(self, chosen: Selection) -> Encoded { T.encoded_under(self, chosen) }
}

// `chosen` is the selection for the record or the case that has the part.
fn push_unless_ignored<F: Fingerprinted>(
  edit fields: List<Field>,
  take name: Text,
  value: F,
  chosen: Selection,
) {
  match chosen.part(name) {
    none => fields.push(Field { name, value: value.encoded() })
    some(inner) if inner.is_ignored => {}
    some(inner) => fields.push(Field { name, value: value.encoded_under(inner) })
  }
}

fn pair(first: Encoded, second: Encoded) -> Encoded {
  encoding.record([Field { name: "0", value: first }, Field { name: "1", value: second }])
}

// A generic type of std's may hold a program's record.
fn may_be_own(type_name: Str) -> Bool { not type_name.starts_with("std/") or type_name.has('<') }

fn any_part_has_own_record<R: record of Fingerprinted>() -> Bool {
  for _<F> in R {
    if F.has_own_record { return true }
  }

  false
}

fn wrapped_has_own_record<W: wrapper of Fingerprinted>() -> Bool {
  for _<F> in W { return F.has_own_record }
  panic("a wrapper has one part")
}

fn wrapped_is_text<W: wrapper of Fingerprinted>() -> Bool {
  for _<F> in W { return F.is_text }
  panic("a wrapper has one part")
}

fn hashed_name(name: Str, mark: Mark?) -> Str {
  if mark is :formerly(former) { former } else { name }
}

// The parts of a tuple have no names, nor do most of a case's, so they go by their positions.
fn field_name(name: Str, index: Int) -> Text {
  if name.is_empty() { "{index}" } else { name }
}

// Naming one of these two stops the build if the type's marks are wrong.
const has_valid_field_marks<R: record of Fingerprinted>: Bool = check_field_marks<R>()
const has_valid_case_marks<V: variant of Fingerprinted>: Bool = check_case_marks<V>()

fn check_field_marks<R: record of Fingerprinted>() -> Bool fails Refused {
  var owners = Map<Text, Text>()
  for part in R {
    if part.note is :volatile { continue }
    reserve_name(edit owners, field_name(part.name, part.index), part.note, part.place)
  }

  true
}

fn check_case_marks<V: variant of Fingerprinted>() -> Bool fails Refused {
  var owners = Map<Text, Text>()
  for case in V {
    // This would do nothing, while its author took the case to be left out.
    if case.note is :volatile {
      fail Refused {
        message: "Only a record's field can be volatile, and `{case.name}` is a case.",
        at: case.place,
      }
    }

    reserve_name(edit owners, case.name, case.note, case.place)
  }

  true
}

// `owners` has each hashed name so far, with the present name of the field or case that has it.
fn reserve_name(edit owners: Map<Text, Text>, name: Str, mark: Mark?, at: Place?) fails Refused {
  if mark is :formerly(former) and not is_valid_former_name(former) {
    fail Refused {
      message: "The former name of `{name}` must be one or more ASCII letters, digits or underscores.",
      at,
    }
  }

  // If two fields shared a name, swapping their values would leave the bytes as they were.
  hashed = hashed_name(name, mark)
  if owners.get(hashed) is some(other) {
    fail Refused { message: "`{other}` and `{name}` would both be hashed as `{hashed}`.", at }
  }

  owners[hashed] = name
}

fn is_valid_former_name(name: Str) -> Bool {
  not name.is_empty() and name.bytes.all(c => c is 'a'..='z' | 'A'..='Z' | '0'..='9' | '_')
}
