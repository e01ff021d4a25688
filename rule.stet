// One line of a grouping's text, and what can be wrong with it.

import unicode

pub data Rule { path: List<Text>, action: Action }

pub type Action = ignore | ignore_labels(List<Pattern>) | only_labels(List<Pattern>)

pub type Pattern = exactly(Text) | starting_with(Text)

pub type Problem =
  | not_a_rule
  | bad_label(name: Text)
  | quote_in_label(name: Text)
  | control_in_label(name: Text, found: Char)
  | invisible_in_label(name: Text, found: Char)
  | no_such_part(name: Text)
  | renamed(name: Text, former: Text)
  | ends_at_case(name: Text)
  | no_labels
  | only_in_volatile

Problem is Shown {
  fn text(self) -> LogLine {
    match self {
      :not_a_rule => "a rule is `ignore PATH`, `ignore PATH[LABELS]` or `only PATH[LABELS]`"
      :bad_label(name) => "the label {name} is empty, or has whitespace, a bracket or an inner *"
      :quote_in_label(name) => "the label {name} has a quotation mark"
      :control_in_label(name, c) => "the label {name} has a control character, {code_point(c)}"
      :invisible_in_label(name, c) => "the label {name} has an invisible character, {code_point(c)}"
      :no_such_part(name) => "the alert's type has no {name} at that place in the path"
      :renamed(name, former) => "a path goes by former names, so write {former} in place of {name}"
      :ends_at_case(name) => "the path ends at the case {name}, and not at one of its parts"
      :no_labels => "the path doesn't lead to a map with text keys, so it has no labels"
      :only_in_volatile => "`only` can't bring back the labels of a volatile field"
    }
  }
}

fn code_point(c: Char) -> LogLine { "U+{Int(c).hex(4).upper_ascii()}" }

// Lines are counted from 1, with blank ones and comments.
pub data InvalidGrouping { line: Int, problem: Problem }

InvalidGrouping is Shown {
  fn text(self) -> LogLine { "line {@line}: {@problem}" }
}

// Returns none for a blank line or a comment. Whitespace is Unicode's, since a pasted no-break
// space would otherwise make a name that silently matches nothing.
pub fn parse(line: Str) -> Rule? fails Problem {
  text = unicode.trim(line)
  if text.is_empty() or text.starts_with("#") { return none }

  (head, labels) = text.cut('[')
  [verb, path] = unicode.words(head) else fail Problem.not_a_rule
  names: List<Text> = path.split('.').map(name => name)
  if names.any(name => name.is_empty() or has_reserved_char(name)) { fail Problem.not_a_rule }

  action: Action = match (verb, labels) {
    ("ignore", none) => :ignore
    ("ignore", some(list)) => :ignore_labels(parse_labels(list))
    ("only", some(list)) => :only_labels(parse_labels(list))
    else => fail Problem.not_a_rule
  }

  Rule { path: names, action }
}

// Reads what follows the opening bracket.
fn parse_labels(text: Str) -> List<Pattern> fails Problem {
  list = text.strip_suffix("]") else fail Problem.not_a_rule
  list.split(',').map(name => parse_pattern(unicode.trim(name)))
}

fn parse_pattern(name: Str) -> Pattern fails Problem {
  // A name that isn't what its writer meant matches nothing, so in an `only` it would lose pages.
  claim if succeeds {
    every c in name.char_list() {
      c is not '"' | '\'' | '`' | '“' | '”' | '‘' | '’' | '\0'..='\u{1f}' | '\u{7f}'..='\u{9f}'
        and not unicode.is_default_ignorable(c)
    }
  }

  for c in name.chars {
    if c is '"' | '\'' | '`' | '“' | '”' | '‘' | '’' { fail Problem.quote_in_label(name) }
    if unicode.is_default_ignorable(c) { fail Problem.invisible_in_label(name, c) }

    // A tab is better reported as whitespace, below.
    if c is '\0'..='\u{1f}' | '\u{7f}'..='\u{9f}' and not c.is_space() {
      fail Problem.control_in_label(name, c)
    }
  }

  prefix = name.strip_suffix("*")
  if name.is_empty() or has_reserved_char(prefix else name) { fail Problem.bad_label(name) }
  if prefix is some(start) { :starting_with(start) } else { :exactly(name) }
}

fn has_reserved_char(name: Str) -> Bool {
  name.chars.any(c => c.is_space() or c is ',' | '[' | ']' | '*')
}
