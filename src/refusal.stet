// Why a command was refused. A refused command changes nothing.
import ./course { Lane }
import ./hull { Outlet }
import ./names

pub type Refusal =
  | unknown_command
  | usage(Text)
  | bad_name
  | name_taken
  | already_joined
  | not_joined
  | bad_units
  | cannot_narrow
  | would_tear
  | no_notch(Outlet)
  | too_little_soap(Size)
  | too_little_soap_far_out(Size)
  | far_from_dock
  | afloat
  | ashore
  | not_started
  | already_entered
  | not_entered
  | lane_taken(Lane)
  | heat_full

pub fn Refusal.explanation(self) -> Text {
  match self {
    :unknown_command => "that isn't a command. Try: help"
    :usage(form) => "write it as: {form}"
    :bad_name =>
      "a name is up to {names.max_size} letters, digits and dashes, and starts with a letter"
    :name_taken => "someone at the pond has that name"
    :already_joined => "you have joined already"
    :not_joined => "you have no boat yet. Type: join NAME"
    :bad_units => "soap comes in whole units, from 1 to {hull.capacity}"
    :cannot_narrow => "a notch can't be narrowed. For a new hull, type: fold"
    :would_tear => "the paper would tear. The widths can add up to {hull.max_total_width} at most"
    :no_notch(outlet) => "your hull has no {outlet.name} notch"
    :too_little_soap(spare) => "too little soap, {spare} spare. For more, type: load"
    :too_little_soap_far_out(spare) =>
      "too little soap, {spare} spare. For more, sail to the dock, or type: lift"
    :far_from_dock => "you're too far from the dock. To carry your boat back, type: lift"
    :afloat => "your boat is on the water. To take it out, type: lift"
    :ashore => "your boat is ashore. To put it on the water, type: launch"
    :not_started => "you haven't crossed the start line since your launch"
    :already_entered => "you're in the next heat already. To give up your lane, type: withdraw"
    :not_entered => "you haven't entered the next heat"
    :lane_taken(lane) => "lane {lane} is taken in the next heat"
    :heat_full => "every lane is taken in the next heat"
  }
}
