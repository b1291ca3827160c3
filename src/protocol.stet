// Reads a player's line as a command.
import ./boat { Order }
import ./board { Ranking }
import ./course { Lane }
import ./hull { Outlet, Units, Width }
import ./names { Name }
import ./refusal { Refusal }

pub const default_rear_dab = 500
const default_side_dab = 50
const default_interval = 2

const introduction = """
  Cleaner water pulls your boat, so soap behind it drives it on, and soap does
  little where the film is thick already. Lap clockwise: S, 1, 2, 3 and S again.
  A dab is {default_rear_dab} units at the rear, or {default_side_dab} at a side, unless you say otherwise.
  """

pub type Interval = Int where 1 <= it <= 60  // In seconds.

pub type Command =
  | join(Name)
  | order(Order)
  | status
  | map
  | watch(Interval)
  | stop_watching
  | board(Ranking)
  | enter(Lane?)
  | withdraw
  | heat
  | help
  | quit

table Verb | form: Str                 | purpose: Str {
  join     | "join NAME"               | "come to the pond, and get a paper boat"
  cut      | "cut left|right|rear 1-3" | "cut a notch. A wider one lets soap out faster"
  fold     | "fold"                    | "start again with an uncut, empty hull"
  load     | "load"                    | "fill up with soap, ashore or beside the dock"
  launch   | "launch [1-6]"            | "put your boat on the water, in that lane"
  rear     | "rear [UNITS]"            | "release soap at the rear, to go forward"
  left     | "left [UNITS]"            | "release soap on the left, to turn RIGHT"
  right    | "right [UNITS]"           | "release soap on the right, to turn LEFT"
  wipe     | "wipe"                    | "take back the soap that's still in your notches"
  tow      | "tow"                     | "go back to the last gate that you passed"
  lift     | "lift"                    | "take your boat out, and carry it to the dock"
  status   | "status"                  | "show your boat and the film around it"
  map      | "map"                     | "show the surface. An empty line does too"
  watch    | "watch [1-60|off]"        | "get the map every so many seconds"
  board    | "board [time|soap]"       | "show the fastest laps, or the thriftiest"
  enter    | "enter [1-6]"             | "take that lane in the next heat, a race of one lap"
  withdraw | "withdraw"                | "give up your lane in the next heat"
  heat     | "heat"                    | "show the places in the heat, and who's in the next"
  help     | "help"                    | "show this list"
  quit     | "quit"                    | "go home"
}

pub fn parse(line: [u8]) -> Command {
  text = line.utf8_lossy().lower_ascii()
  words = text.words().list()
  word = words.first() else return :map
  verb = Verb.from_name(word) else fail Refusal.unknown_command
  parse_arguments(verb, words[1..]) else fail Refusal.usage(verb.form)
}

fn parse_arguments(verb: Verb, arguments: [Str]) -> Command? {
  match (verb, arguments) {
    (:join, [name]) => :join(Name.of(name) else fail Refusal.bad_name)
    (:cut, [outlet, width]) => :order(:cut(try Outlet.from_name(outlet), try parse_width(width)))
    (:fold, []) => :order(:fold)
    (:load, []) => :order(:load)
    (:launch, []) => :order(:launch(none))
    (:launch, [lane]) => :order(:launch(try parse_lane(lane)))
    (:rear, []) => :order(:release(:rear, default_rear_dab))
    (:left, []) => :order(:release(:left, default_side_dab))
    (:right, []) => :order(:release(:right, default_side_dab))
    (:rear, [units]) => :order(:release(:rear, parse_units(units)))
    (:left, [units]) => :order(:release(:left, parse_units(units)))
    (:right, [units]) => :order(:release(:right, parse_units(units)))
    (:wipe, []) => :order(:wipe)
    (:tow, []) => :order(:tow)
    (:lift, []) => :order(:lift)
    (:status, []) => :status
    (:map, []) => :map
    (:watch, []) => :watch(default_interval)
    (:watch, ["off"]) => :stop_watching
    (:watch, [seconds]) => :watch(try Interval.of(try parse_positive(seconds)))
    (:board, []) => :board(:time)
    (:board, [ranking]) => :board(try Ranking.from_name(ranking))
    (:enter, []) => :enter(none)
    (:enter, [lane]) => :enter(try parse_lane(lane))
    (:withdraw, []) => :withdraw
    (:heat, []) => :heat
    (:help, []) => :help
    (:quit, []) => :quit
    else => none
  }
}

fn parse_lane(word: Str) -> Lane? { Lane.of(try parse_positive(word)) }

fn parse_width(word: Str) -> Width? { Width.of(try parse_positive(word)) }

fn parse_units(word: Str) -> Units {
  number = parse_positive(word) else fail Refusal.bad_units
  Units.of(number) else fail Refusal.bad_units
}

fn parse_positive(word: Str) -> Int? {
  number = try word.to_int()
  if number > 0 { number } else { none }
}

pub fn help() -> Text {
  commands = Verb.all.map(verb => "{verb.form.pad_end(25)}{verb.purpose}")
  "{introduction}\n{commands.join("\n")}"
}
