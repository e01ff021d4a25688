// Following a rule's path through an alert's type, to see whether the rule fits what's there.

import ./rule { Action, Problem }

// How far a path has been followed.
pub data Walk {
  // Those that remain.
  names: [Text],

  // The full names of the self-containing wrappers that were passed since the last name.
  wrappers: List<Text> = [],
}

// Ends the walk at a type that it can't enter.
pub fn Walk.end(self) -> Target fails Problem {
  if @names.first() is some(name) { fail Problem.no_such_part(name) }
  Target {}
}

// What a path leads to.
pub data Target {
  // Whether it's at or inside a volatile or skipped field.
  is_never_hashed: Bool = false,

  // True for a map with text keys, and at or inside a skipped field, whose type can't be seen.
  may_have_labels: Bool = false,
}

// Fails if the action makes no sense here.
pub fn Target.check(self, action: Action) fails Problem {
  if action is :only_labels(_) and @is_never_hashed { fail Problem.only_in_volatile }
  if action is not :ignore and not @may_have_labels { fail Problem.no_labels }
}
