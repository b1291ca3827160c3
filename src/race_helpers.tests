// What several modules' tests use to run a whole race, a tick at a time.
import ./boat { glide_up_to, stop_at }
import ./course
import ./geometry { Point }
import ./helpers { first_cuts, steer, ticks_per_look }
import ./hull { Units }
import ./names { Name }
import ./race { Race, edit_boat, empty_pond, ticks_per_second }
import ./wording

pub const not_posted = "* that lap isn't posted, since it used too little soap of its own"

// The racers cut their notches, but don't load.
pub fn join_and_cut(edit race: Race, names: [Name]) {
  for name in names {
    race.join(name)
    for order in first_cuts { race.give_order(name, order) }
  }
}

// The racers join in that order, and get ready.
pub fn pond_with(names: [Name]) -> Race {
  var race = empty_pond()
  join_and_cut(edit race, names)
  for name in names { race.give_order(name, :load) }

  race
}

// The racers have launched, and crossed the gates with those marks. Their news has been read.
pub fn pond_after(names: [Name], marks: Str) -> Race {
  var race = pond_with(names)
  for name in names { race.give_order(name, :launch(none)) }
  cross_each(edit race, names, marks)
  for name in names { _ = race.take_outbox(name) }

  race
}

pub fn status_of(race: Race, name: Name) -> Text { wording.status(race.boat(name), race.film) }

pub fn gates_passed(race: Race, name: Name) -> Size {
  race.boat(name).voyage?.progress.gates_passed else panic("the boat is ashore")
}

pub fn take_news(edit race: Race, name: Name) -> List<Text> {
  race.take_outbox(name).text.lines().map(line => Text(line))
}

// Returns the confirmation.
pub fn tow(edit race: Race, name: Name) -> Text {
  race.give_order(name, :tow)
  wording.confirmation(:tow, race.boat(name))
}

pub fn run_for(edit race: Race, time: Duration) {
  for _ in 0..time.ms() / 200 { race.advance() }
}

// Runs the race for that long, with the pilot steering that racer's boat.
pub fn steer_for(edit race: Race, name: Name, time: Duration) {
  for tick in 0..time.seconds() * ticks_per_second {
    if tick % ticks_per_look == 0 { edit_boat(edit race, name, boat => steer(edit boat)) }
    race.advance()
  }
}

// Takes one tick, in which those boats cross the gate with that mark.
pub fn cross(edit race: Race, names: [Name], mark: Char) {
  gate = course.gates.first_where(each => each.mark == mark) else panic("no gate has that mark")
  for name in names {
    edit_boat(edit race, name, boat => glide_up_to(edit boat, gate))
  }

  race.advance()
}

pub fn cross_each(edit race: Race, names: [Name], marks: Str) {
  for mark in marks.chars { cross(edit race, names, mark) }
}

// ann and bo let out that much soap, while he's held that far east and south of her.
pub fn spend_side_by_side(edit race: Race, anns: Units, bos: Units, east: Int, south: Int = 0) {
  race.give_order("ann", :release(:rear, anns))
  race.give_order("bo", :release(:rear, bos))
  (hers, his) = (Point { x: 100_000, y: 30_000 }, Point { x: 100_000 + east, y: 30_000 + south })
  for _ in 0..max(anns, bos).ceil_div(10) {
    edit_boat(edit race, "ann", boat => stop_at(edit boat, hers))
    edit_boat(edit race, "bo", boat => stop_at(edit boat, his))
    race.advance()
  }
}
