// Derives a 64-bit fingerprint from an alert's fields, so that repeated alerts can be grouped.
// This file has the public calls and the trait. Its parts say how each type meets that trait.

pub module

import idmap
import net
import sorted
import system
import type_parts { Array, Optional, Place, Read, Refused, Slice }
import ./encoding { Field }
import ./path_walk { Target, Walk }
import ./rule
import ./selection { Selection }
import ./team_key

part simple_values, containers, shapes, marks

pub type TeamKey = team_key.TeamKey
pub type InvalidKey = team_key.InvalidKey
pub type Encoded = encoding.Encoded
pub type InvalidGrouping = rule.InvalidGrouping
pub type Problem = rule.Problem

// A volatile field changes on every firing, and is left out of the fingerprint. A field or a case
// that was renamed keeps its groups by giving its former name, which is hashed in its name's place.
pub type Mark = volatile | formerly(Str)

// An alert, or a value in one. A `data` record meets it if its fields do, and needs a line only to
// mark fields or to give its kind:
//
//     DiskFull is Fingerprinted { fired_at as :volatile, node as :formerly("host") }
pub trait Fingerprinted reads {
  note Mark

  // Alerts of different kinds are never grouped. If it's none, the kind is the type's full name.
  const kind: Str? = none

  // Whether a SortedSet of this type is hashed in order of its items' bytes, and not in its own
  // order. It's true wherever that order might depend on volatile fields, or on the order of a
  // declaration, and so for some types where it doesn't. Changing it for any type would change
  // fingerprints. Only a type that's Ordered is asked. The default is true for one that gives its
  // own `encoded`.
  internal const sorts_by_bytes: Bool = Self.facts.has_line<Fingerprinted>()

  encoded(self) -> Encoded uses nothing

  // Whether it's a Text or a Str, or wraps one, so that a map with such keys has labels.
  internal const is_text: Bool = false

  // These two are for groupings. The defaults are for a type that a path can't enter, such as one
  // that gives its own `encoded`. A type that gives one of them has to give the other.

  // Follows the rest of a path through the type, with no value at hand.
  internal path_target(walk: Walk) -> Target fails Problem uses nothing { walk.end() }

  // Returns what `encoded` would, if all that the selection leaves out were volatile or missing.
  // Inside an alert, it's only called where a rule reaches, and `encoded` does the rest.
  internal encoded_under(self, _selection: Selection) -> Encoded uses nothing { @encoded() }
}

// Returns the number that an alert shares with its repeats.
pub fn of<Alert: Fingerprinted + record of Fingerprinted>(alert: Alert, key: TeamKey) -> u64 {
  key.hash(hashed_bytes(alert))
}

// Returns the bytes that `of` hashes. Compare them to see why two alerts weren't grouped.
pub fn hashed_bytes<Alert: Fingerprinted + record of Fingerprinted>(alert: Alert) -> List<u8> {
  encoding.alert(kind_of<Alert>(), alert.encoded())
}

// A team's rules for what counts in the groups of one type of alert. README.md gives their forms.
pub type Grouping<Alert: Fingerprinted + record of Fingerprinted> { internal selection: Selection }

// Reads a rule from each line, and fails at the first that's malformed or doesn't fit the type.
pub fn Grouping.read(text: Str) -> Grouping<Alert> fails InvalidGrouping {
  var chosen = Selection.everything()
  for index, line in text.lines() {
    add_line<Alert>(edit chosen, line) catch problem {
      fail InvalidGrouping { line: index + 1, problem }
    }
  }

  Grouping { selection: chosen }
}

// Returns the number that an alert shares with its repeats, going by what the grouping leaves in.
pub fn Grouping.of(self, alert: Alert, key: TeamKey) -> u64 { key.hash(@hashed_bytes(alert)) }

// Returns the bytes that the grouping's `of` hashes.
pub fn Grouping.hashed_bytes(self, alert: Alert) -> List<u8> {
  encoding.alert(kind_of<Alert>(), alert.encoded_under(@selection))
}

fn add_line<Alert: Fingerprinted>(edit chosen: Selection, line: Str) fails Problem {
  parsed = rule.parse(line) else return
  target = Alert.path_target(Walk { names: parsed.path })
  target.check(parsed.action)
  if not target.is_never_hashed { chosen.add(parsed.path, parsed.action) }
}

fn kind_of<Alert: Fingerprinted + record of Fingerprinted>() -> Str {
  Alert.kind else Alert.facts.full_name
}
