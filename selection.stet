// What a grouping leaves out of a value. Its rules are merged into a tree, with a level for each
// name in their paths, so an alert's parts are looked up and the rules' order can't matter.

import ./rule { Action, Pattern }

pub type Selection {
  pub readonly is_ignored: Bool = false,

  // For the first map that's reached from here.
  pub readonly labels: Labels = Labels {},

  // Has only the parts that a rule reaches. It's Frozen so that `for_map_values` needn't copy it.
  parts: Frozen<Map<Text, Selection>> = Frozen.of(Map()),
}

// If `only` is empty, there's no such rule, since each one has at least one name.
pub type Labels { only: Names = Names {}, ignored: Names = Names {} }

type Names { exact: Set<List<u8>> = Set(), prefixes: List<Text> = [] }

pub fn Selection.everything() -> Selection { Selection {} }

pub fn Selection.add(edit self, path: [Text], action: Action) {
  name = path.first() else return @apply(action)

  // allow(may-not-terminate): Each call uses up a name, and only a path that the type has gets here.
  @parts.edit_value(parts => parts.get_or_insert(name, Selection {}).add(path[1..], action))
}

fn Selection.apply(edit self, action: Action) {
  match action {
    :ignore => @is_ignored = true
    :ignore_labels(patterns) => @labels.ignored.add_all(patterns)
    :only_labels(patterns) => @labels.only.add_all(patterns)
  }
}

// Returns none if no rule reaches the field, the case or the unnamed part.
pub fn Selection.part(self, name: Str) -> read Selection? {
  from self

  @parts.get(name)
}

// A path goes on into a map's values, but its labels stop at the map. Returns none if no rule
// reaches the values.
pub fn Selection.for_map_values(self) -> Selection? {
  if @parts.is_empty() { none } else { Selection { parts: @parts } }
}

pub fn Labels.keeps(self, label: [u8]) -> Bool {
  (@only.is_empty() or @only.matches(label)) and not @ignored.matches(label)
}

fn Names.add_all(edit self, patterns: [Pattern]) {
  claim every label: List<u8> {
    @matches(label) == ((old self).matches(label) or is_named(label, patterns))
  }

  claim @is_empty() == ((old self).is_empty() and patterns.is_empty())

  for pattern in patterns {
    match pattern {
      :exactly(name) => @exact.add(copy name.bytes)
      :starting_with(prefix) => @prefixes.push(prefix)
    }
  }
}

fn Names.is_empty(self) -> Bool { @exact.is_empty() and @prefixes.is_empty() }

fn Names.matches(self, label: [u8]) -> Bool {
  @exact.has(label) or @prefixes.any(prefix => label.starts_with(prefix))
}

// The rest is for proofs.

spec fn is_named(label: [u8], patterns: [Pattern]) -> Bool {
  any pattern in patterns {
    match pattern {
      :exactly(name) => label == name.bytes
      :starting_with(prefix) => prefix.size <= label.size and label[..prefix.size] == prefix.bytes
    }
  }
}

fn labels_from(only: List<Pattern>, more: List<Pattern>, ignored: List<Pattern>) -> Labels {
  var chosen = Selection.everything()
  chosen.apply(:only_labels(only))
  chosen.apply(:ignore_labels(ignored))
  chosen.apply(:only_labels(more))
  chosen.labels
}

pub proof fn only_adds_up_and_ignore_wins(
  only: List<Pattern>,
  more: List<Pattern>,
  ignored: List<Pattern>,
  label: List<u8>,
) {
  spec is_chosen = only.size + more.size == 0 or is_named(label, only) or is_named(label, more)
  claim labels_from(only, more, ignored).keeps(label)
    == (is_chosen and not is_named(label, ignored))
}
