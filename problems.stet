// Why rules or a bag are refused. A misspelled name would otherwise just never match.

part of best_pattern

pub type Problem =
  | unknown_attribute(Text)
  | repeated_attribute(Text)
  | no_values(Text)
  | unknown_value(Text, Text)  // The attribute, and then the value.
  | repeated_value(Text, Text)

Problem is Shown {
  fn text(self) -> Text {
    match self {
      :unknown_attribute(name) => "there's no attribute '{name}'"
      :repeated_attribute(name) => "the attribute '{name}' is given twice"
      :no_values(name) => "no values are listed for '{name}'"
      :unknown_value(name, value) => "'{value}' isn't a value of '{name}'"
      :repeated_value(name, value) => "'{name}' has the value '{value}' twice"
    }
  }
}
