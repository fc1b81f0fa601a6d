// Why rules or a bag are refused. A misspelled name would otherwise just never match.

part of best_pattern

// The pattern is none if the problem is in the attributes.
pub data BadRules { pattern: Text?, problem: Problem }

pub data BadItem { position: Size, problem: Problem }

// A new case would break the programs that match on all of these.
pub type Problem =
  | unknown_attribute(Text)
  | repeated_attribute(Text)
  | no_values(Text)
  // The attribute, and then the value. For a number that's out of range, it has the name of the
  // pattern's field, and then the number.
  | unknown_value(Text, Text)
  | repeated_value(Text, Text)
  | size_below_one(Int)
  | too_few_values(Text)
  | alike_and_different(Text)
  | unknown_group(Int)
  | repeated_group(Int)

BadRules is Shown {
  fn text(self) -> Text {
    if @pattern is some(name) { "in the pattern '{name}', {@problem}" } else { "{@problem}" }
  }
}

BadItem is Shown {
  fn text(self) -> Text { "in the item at position {@position}, {@problem}" }
}

Problem is Shown {
  fn text(self) -> Text {
    match self {
      :unknown_attribute(name) => "there's no attribute '{name}'"
      :repeated_attribute(name) => "the attribute '{name}' is given twice"
      :no_values(name) => "no values are listed for '{name}'"
      :unknown_value(name, value) => "'{value}' isn't a value of '{name}'"
      :repeated_value(name, value) => "'{name}' has the value '{value}' twice"
      :size_below_one(size) => "a group's size is {size}, and has to be at least 1"
      :too_few_values(name) => "a group needs more values of '{name}' than there are"
      :alike_and_different(name) =>
        "the same items have to be alike in '{name}' and to differ in it"
      :unknown_group(number) => "there's no group {number}, counting from 0"
      :repeated_group(number) => "a link has group {number} twice"
    }
  }
}
