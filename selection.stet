// What a grouping leaves out of a value. Its rules are merged into a tree, with a level for each
// name in their paths, so an alert's parts are looked up and the rules' order can't matter.

import ./rule { Action }

pub type Selection {
  pub readonly is_ignored: Bool = false,

  // Has only the parts that a rule reaches.
  parts: Map<Text, Selection> = Map(),
}

pub fn Selection.everything() -> Selection { Selection {} }

pub fn Selection.add(edit self, path: [Text], action: Action) {
  if path.first() is some(name) {
    @parts.get_or_insert(name, Selection {}).add(path[1..], action)
  } else if action is :ignore {
    @is_ignored = true
  }
}

// Returns none if no rule reaches the field, the case or the unnamed part.
pub fn Selection.part(self, name: Str) -> read Selection? {
  from self

  @parts.get(name)
}
