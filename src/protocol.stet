// Reads a player's line as a command.
import ./names { Name }
import ./refusal { Refusal }

pub type Command = join(Name) | help | quit

table Verb | form: Str   | purpose: Str {
  join     | "join NAME" | "come to the pond, and get a paper boat"
  help     | "help"      | "show this list"
  quit     | "quit"      | "go home"
}

pub fn parse(line: [u8]) -> Command {
  text = line.utf8_lossy().lower_ascii()
  words = text.words().list()
  word = words.first() else fail Refusal.unknown_command
  verb = Verb.from_name(word) else fail Refusal.unknown_command
  match (verb, words[1..]) {
    (:join, [name]) => :join(Name.of(name) else fail Refusal.bad_name)
    (:help, []) => :help
    (:quit, []) => :quit
    else => fail Refusal.usage(verb.form)
  }
}

pub fn help() -> Text {
  Verb.all.map(verb => "{verb.form.pad_end(18)}{verb.purpose}").join("\n")
}

expect parse("  JOIN  Ann ") == :join("ann")
expect parse("join") fails :usage("join NAME")
expect parse("join a\u{1b}[2J") fails :bad_name
expect parse("swim") fails :unknown_command
