// What a grouping leaves out of a value. Its rules are merged into a tree, with a level for each
// name in their paths, so an alert's parts are looked up and the rules' order can't matter.

import ./rule { Action, Pattern }

pub type Selection {
  pub readonly is_ignored: Bool = false,

  // For the first map that's reached from here.
  pub readonly labels: Labels = Labels {},

  // Has only the parts that a rule reaches. It's Frozen so that `for_map_values` needn't copy it.
  parts: Frozen<Map<Text, Selection>> = Frozen.of(Map()),
}

// If `only` is empty, there's no such rule, since each one has at least one name.
pub type Labels { only: Names = Names {}, ignored: Names = Names {} }

type Names { exact: Set<List<u8>> = Set(), prefixes: List<Text> = [] }

pub fn Selection.everything() -> Selection { Selection {} }

pub fn Selection.add(edit self, path: [Text], action: Action) {
  if path.first() is some(name) {
    @parts.edit_value(parts => parts.get_or_insert(name, Selection {}).add(path[1..], action))
    return
  }

  match action {
    :ignore => @is_ignored = true
    :ignore_labels(patterns) => @labels.ignored.add_all(patterns)
    :only_labels(patterns) => @labels.only.add_all(patterns)
  }
}

// Returns none if no rule reaches the field, the case or the unnamed part.
pub fn Selection.part(self, name: Str) -> read Selection? {
  from self

  @parts.get(name)
}

// A path goes on into a map's values, but its labels stop at the map. Returns none if no rule
// reaches the values.
pub fn Selection.for_map_values(self) -> Selection? {
  if @parts.is_empty() { none } else { Selection { parts: @parts } }
}

pub fn Labels.keeps(self, label: [u8]) -> Bool {
  (@only.is_empty() or @only.matches(label)) and not @ignored.matches(label)
}

fn Names.add_all(edit self, patterns: [Pattern]) {
  for pattern in patterns {
    match pattern {
      :exactly(name) => @exact.add(copy name.bytes)
      :starting_with(prefix) => @prefixes.push(prefix)
    }
  }
}

fn Names.is_empty(self) -> Bool { @exact.is_empty() and @prefixes.is_empty() }

fn Names.matches(self, label: [u8]) -> Bool {
  @exact.has(label) or @prefixes.any(prefix => label.starts_with(prefix))
}
