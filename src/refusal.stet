// Why a command was refused. A refused command changes nothing.
import ./names

pub type Refusal = unknown_command | usage(Text) | bad_name | name_taken | already_joined

pub fn Refusal.explanation(self) -> Text {
  match self {
    :unknown_command => "that isn't a command. Try: help"
    :usage(form) => "write it as: {form}"
    :bad_name =>
      "a name is up to {names.max_size} letters, digits and dashes, and starts with a letter"
    :name_taken => "someone at the pond has that name"
    :already_joined => "you have joined already"
  }
}
