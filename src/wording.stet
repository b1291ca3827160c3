// What racers are told about their boats, their laps and their heats, in replies and as news.
// Refusals are in refusal.stet, and talk.stet has the greetings and the plainest replies.
import ./boat { Boat, Order, Voyage }
import ./board { Board, Ranking }
import ./course
import ./film { Film }
import ./geometry { Heading, cell_size, degree }
import ./heat { Heat, Starter }
import ./hull { Hull, Outlet }
import ./laps { Event, Lap }
import ./motion { Motion, Side }
import ./names { Name }
import ./protocol { default_rear_dab }
import ./race { Race, ticks_per_second }

const places_shown = 10
const compass_points = ["N", "NE", "E", "SE", "S", "SW", "W", "NW"]

// ## Orders

// `boat` is as the order left it.
pub fn confirmation(order: Order, boat: Boat) -> Text {
  hull = boat.hull
  match order {
    :fold => "you fold a new hull"
    :cut(outlet, width) => "the {outlet.name} notch is {width} wide"
    :load => "you have {hull.aboard()} units of soap aboard"
    :launch(_) => {
      start = boat.position() else panic("a launched boat is ashore")
      "you're afloat in lane {course.lane_of(start)}. {advice_at_launch(hull)}"
    }
    :release(outlet, _) =>
      "{hull.notch(outlet).soap} in the {outlet.name} notch, {hull.spare} spare"
    :wipe => "your notches are clean, {hull.spare} spare"
    :tow => {
      gate = boat.voyage?.progress.last_gate() else panic("a towed boat has passed no gate")
      "you're back at gate {gate.mark}"
    }
    :lift => "your boat is back on the dock"
  }
}

fn advice_at_launch(hull: Hull) -> Str {
  if not hull.has_rear_notch() {
    "Your hull has no rear notch. To go back and cut one, type: lift"
  } else if hull.spare < default_rear_dab {
    "To fill up with soap, type: load"
  } else {
    "To go forward, type: rear"
  }
}

// ## News of a lap

pub fn event(what: Event) -> Text {
  match what {
    :started => "you've crossed the start line, and the clock is running"
    :passed(gate, so_far) => "gate {gate} in {lap(so_far)}"
    :missed(gate) => "that doesn't count, since you haven't been through gate {gate}"
    :finished(whole, _) =>
      "LAP in {lap(whole)}! The next has begun, so load while you're by the dock"
  }
}

pub const lap_not_posted = "that lap isn't posted, since it used too little soap of its own"
pub const lap_not_saved = "your lap isn't saved yet, and will be tried again"
pub const lap_no_better = "that doesn't beat your posted laps"

pub fn lap_posted(name: Name, best: Lap) -> Text { "{name} posted {lap(best)}" }

pub fn lap(measured: Lap) -> Text { "{seconds(measured.ticks)} with {measured.soap} soap" }

fn seconds(ticks: Size) -> Text { "{(F64(ticks) / F64(ticks_per_second)).to_fixed(1)}s" }

// ## The status

pub fn racer_status(race: Race, name: Name) -> Text {
  text = status(race.boat(name), race.film)
  latest = race.heat else return text
  place = latest.place_so_far(name) else return text
  "{text}\nheat: place {place} of {latest.starters.size} at {seconds(latest.ticks)}"
}

pub fn status(boat: Boat, film: Film) -> Text {
  voyage = boat.voyage else return "ashore\n{supply(boat.hull)}"
  "{movement(voyage.motion, film)}\n{supply(boat.hull)}\n{next_gate(voyage)}"
}

fn next_gate(voyage: Voyage) -> Text {
  Voyage { motion, progress } = voyage
  gate = progress.next_gate()
  distance = motion.position.cells_to(gate.middle()).with_noun("cell", "cells")
  turn = motion.position.degrees_to(motion.heading, gate.middle())
  direction: Text = if turn.abs() < 3 {
    "dead ahead"
  } else {
    "{turn.abs()} degrees to your {if turn > 0 { "right" } else { "left" }}"
  }

  clock: Text = if progress.has_started() { lap(progress.so_far) } else { "not started" }
  "gate {gate.mark}: {distance}, {direction} | lap: {clock}"
}

fn movement(motion: Motion, film: Film) -> Text {
  speed = F64(motion.speed * ticks_per_second * 100 / cell_size) / 100.0
  around = Side.all.map(side => "{side.name} {motion.thickness(film, side)}").join(", ")
  "heading {compass(motion.heading)} at {speed.to_fixed(2)} cells/s | film: {around}"
}

fn compass(heading: Heading) -> Text {
  "{heading / degree} ({compass_points[geometry.octant(heading)]})"
}

fn supply(hull: Hull) -> Text {
  notches = Outlet.all.map(outlet => {
    notch = hull.notch(outlet)
    if notch.width == 0 { return "{outlet.name} uncut" }
    "{outlet.name} {notch.soap} (width {notch.width})"
  })

  "soap: {hull.spare} spare | {notches.join(", ")}"
}

// ## The board

// The viewer's own lap comes last, if it isn't among the leaders.
pub fn standings(board: Board, ranking: Ranking, viewer: Name?) -> Text {
  leaders = board.leaders(ranking, places_shown)
  if leaders.is_empty() { return "no laps have been posted yet" }

  var text = "best laps by {ranking.name}"
  for index, leader in leaders {
    text.add(standing_line("{index + 1}.", leader.name, lap(leader.lap)))
  }

  if viewer is some(name) and not leaders.any(leader => leader.name == name) {
    if board.best_of(name, ranking) is some(best) {
      text.add(standing_line("...", name, lap(best)))
    }
  }

  text
}

fn standing_line(place: Str, name: Name, feat: Str) -> Text {
  "\n{place.pad_start(3)} {name.pad_end(names.max_size)} {feat}"
}

// ## Heats

pub const left_out_of_heat = "you're left out of the heat, since your hull has no rear notch"
pub const heat_off = "the heat is off, for want of rivals"
pub const heat_go = "GO! To go forward, type: rear"

pub fn heat_call(seconds_left: Int) -> Text {
  "a heat starts in {seconds_left}s. To race, type: enter"
}

pub fn heat_warning(seconds_left: Int) -> Text { "{seconds_left}s to the heat" }

pub fn heat_places(shown: Heat) -> Text {
  var text: Text = if shown.is_running() { "heat at {seconds(shown.ticks)}" } else { "last heat" }
  for starter in shown.in_order() {
    place = shown.place_of(starter).map(number => "{number}.") else "-"
    text.add(standing_line(place, starter.name, how_far(starter)))
  }

  text
}

fn how_far(starter: Starter) -> Text {
  if starter.has_retired { return "retired" }
  if starter.has_finished() { return "finished in {seconds(starter.time)}" }
  latest = course.last_gate(starter.gates_passed) else return "no gate yet"
  "gate {latest.mark} at {seconds(starter.time)}"
}

pub fn heat_finish(starter: Starter) -> Text {
  "{starter.name} finished the heat in {seconds(starter.time)}"
}

// The reply to `heat`: the latest heat's places, and who's in the next.
pub fn heat_report(race: Race) -> Text {
  latest = race.heat.map(shown => heat_places(shown)) else "no heat yet"
  entrants = race.entries.by_lane.map(entry => " {entry.name} ({entry.lane})").join(",")
  countdown = race.countdown.map(ticks => " in {seconds(ticks)}") else ""
  next = entrants + countdown
  if next.is_empty() { latest } else { "{latest}\nnext:{next}" }
}

test "the standings show ten places, and the viewer" {
  var board = Board()
  for i in 1..=12 {
    _ = board.post("r{i}", Lap { ticks: 400 + i, soap: 900 - i })
  }

  lines = standings(board, :time, "r12").lines().map(line => Text(line))
  expect lines[10..]
    == ["10. r10              82.0s with 890 soap", "... r12              82.4s with 888 soap"]
  expect standings(board, :soap, "r12") == standings(board, :soap, none)
}

expect compass(359 * degree) == "359 (N)"
expect compass(113 * degree) == "113 (SE)"
expect lap(Lap { ticks: 362, soap: 4_100 }) == "72.4s with 4100 soap"
