// One line of a grouping's text, and what can be wrong with it.

import unicode

pub data Rule { path: List<Text>, action: Action }

pub type Action = ignore | ignore_labels(List<Pattern>) | only_labels(List<Pattern>)

pub type Pattern = exactly(Text) | starting_with(Text)

pub type Problem = not_a_rule | bad_label(name: Text)

Problem is Shown {
  fn text(self) -> LogLine {
    match self {
      :not_a_rule => "a rule is `ignore PATH`, `ignore PATH[LABELS]` or `only PATH[LABELS]`"
      :bad_label(name) => "{name} isn't a label's name, which can't be empty or have whitespace, a bracket or an inner *"
    }
  }
}

// Returns none for a blank line or a comment. Whitespace is Unicode's, since a pasted no-break
// space would otherwise make a name that silently matches nothing.
pub fn parse(line: Str) -> Rule? fails Problem {
  text = unicode.trim(line)
  if text.is_empty() or text.starts_with("#") { return none }

  (head, labels) = text.cut('[')
  [verb, path] = unicode.words(head) else fail Problem.not_a_rule
  names: List<Text> = path.split('.').map(name => name)
  if names.any(name => name.is_empty() or has_reserved_char(name)) { fail Problem.not_a_rule }

  action: Action = match (verb, labels) {
    ("ignore", none) => :ignore
    ("ignore", some(list)) => :ignore_labels(parse_labels(list))
    ("only", some(list)) => :only_labels(parse_labels(list))
    else => fail Problem.not_a_rule
  }

  Rule { path: names, action }
}

// Reads what follows the opening bracket.
fn parse_labels(text: Str) -> List<Pattern> fails Problem {
  list = text.strip_suffix("]") else fail Problem.not_a_rule
  list.split(',').map(name => parse_pattern(unicode.trim(name)))
}

fn parse_pattern(name: Str) -> Pattern fails Problem {
  prefix = name.strip_suffix("*")
  if name.is_empty() or has_reserved_char(prefix else name) { fail Problem.bad_label(name) }
  if prefix is some(start) { :starting_with(start) } else { :exactly(name) }
}

fn has_reserved_char(name: Str) -> Bool {
  name.chars.any(c => c.is_space() or c is ',' | '[' | ']' | '*')
}
