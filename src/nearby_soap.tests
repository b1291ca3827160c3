import random
import ./boat { Order, glide_up_to, stop_at }
import ./helpers { motion_of }
import ./hull { Outlet }
import ./race { Race, edit_boat }
import ./race_helpers {
  cross, cross_each, gates_passed, not_posted, pond_after, pond_with, spend_side_by_side, steer_for,
  take_news, tow,
}
import ./wording

// On one spot, her soap moves both boats alike.
test "a boat that another's soap carries round has its lap, but it isn't posted" {
  var race = pond_with(["ann"])
  race.join("idle")
  for name in ["idle", "ann"] { race.give_order(name, :launch(3)) }
  her_spot = motion_of(race.boat("ann")).position
  edit_boat(edit race, "idle", boat => stop_at(edit boat, her_spot))
  steer_for(edit race, "ann", 90s)

  anns = race.take_unposted() else panic("no lap was posted")
  expect anns.name == "ann" and race.take_unposted() is none
  news = take_news(edit race, "idle").last_items(2).map(line => Text(line.cut('!').0))
  expect news == ["* LAP in {wording.lap(Lap { ..anns.lap, soap: 0 })}", not_posted]
  expect not take_news(edit race, "ann").has(not_posted)
}

// The soap of a lap that's under way, as an onlooker would count it.
data Tally { own: Int = 0, nearby: Int = 0 }

// Takes one tick, and returns the soap that was each boat's own, and that was near it.
fn tally_tick(edit race: Race, names: [Name]) -> List<Tally> {
  before = names.map(name => race.boat(name))
  race.advance()
  let_out = List.filled_by(names.size, seat => {
    before[seat].hull.aboard() - race.boat(names[seat]).hull.aboard()
  })

  var tallies = let_out.map(own => Tally { own })
  for seat, edit tally in tallies {
    for other, units in let_out {
      mine = before[seat].position() else continue
      theirs = before[other].position() else continue
      is_near = (mine.x - theirs.x).pow(2) + (mine.y - theirs.y).pow(2) < 20_000 * 20_000
      if other != seat and is_near { tally.nearby += units }
    }
  }

  tallies
}

type Fleet = Int where 1 <= it <= 5

test "whatever racers do, a lap is posted just if its own soap is over half of the soap nearby" (
  fleet: Fleet,
  seed: u64,
) {
  names = List.filled_by(fleet, seat => Name("r{seat}"))
  var race = pond_after(names, "S"), rng = random.new(seed), tallies = names.map(_ => Tally {})
  for _ in 0..200 {
    for name in names {
      match rng.below(40) {
        0..=3 => race.give_order(name, :release(Outlet.all[rng.below(3)], rng.below(30) + 1))
        4..=9 => race.give_order(name, :tow) catch :not_started {}
        10..=22 => {
          gate = race.boat(name).voyage?.progress.next_gate() else panic("the boat is ashore")
          edit_boat(edit race, name, boat => glide_up_to(edit boat, gate))
        }
        23 if rng.below(5) == 0 => {
          for order in [Order.lift, :load, :launch(none)] { race.give_order(name, order) }
        }
        else => {}
      }
    }

    gates = names.map(name => gates_passed(race, name))
    var earned = List<(Name, Int)>(), sent = List<(Name, Int)>()
    for seat, tick in tally_tick(edit race, names) {
      name = names[seat]
      (own, nearby) = (tallies[seat].own + tick.own, tallies[seat].nearby + tick.nearby)
      begins_lap = gates[seat] % 4 == 0 and gates_passed(race, name) > gates[seat]
      ends_lap = begins_lap and gates[seat] > 0
      tallies[seat] = if begins_lap { Tally {} } else { Tally { own, nearby } }
      if ends_lap and 2 * own > nearby { earned.push((name, own)) }
      expect take_news(edit race, name).count(line => line == not_posted)
        == Int(ends_lap and 2 * own <= nearby)
    }

    while race.take_unposted() is some(queued) { sent.push((queued.name, queued.lap.soap)) }

    expect sent.sorted() == earned
  }
}

// Takes ann through those gates, which end her lap, and returns its soap if it's posted.
fn soap_posted_after(edit race: Race, marks: Str) -> Size? {
  cross_each(edit race, ["ann"], marks)
  posted = race.take_unposted()
  news = take_news(edit race, "ann")
  lap_line = news.find_last_where(line => line.starts_with("* LAP")) else panic("no lap ended")
  expect news[lap_line + 1..] == if posted is none { [not_posted] } else { [] }
  expect not take_news(edit race, "bo").has(not_posted)
  posted?.lap.soap
}

test "a lap of 1000 soap is posted with 1999 nearby, but not with 2000, even after a tow" {
  var race = pond_after(["ann", "bo"], "S")
  (nearby, posted) = each((1_999, some(1_000)), (2_000, none))
  spend_side_by_side(edit race, 1_000, nearby, east: 19_999)
  if each(false, true) { _ = tow(edit race, "ann") }
  expect soap_posted_after(edit race, "123S") == posted

  spend_side_by_side(edit race, 1_000, 0, east: 19_999)
  expect soap_posted_after(edit race, "123S") == 1_000
  expect soap_posted_after(edit race, "123S") is none
}

test "soap from before the start line isn't nearby, and nor is soap from exactly two cells away" {
  var race = pond_after(["ann", "bo"], "")
  spend_side_by_side(edit race, 0, 2_000, east: 5_000)
  cross(edit race, ["ann"], 'S')
  (east, south) = each((20_000, 0), (12_000, 16_000))
  spend_side_by_side(edit race, 1_000, 2_000, east, south)
  expect soap_posted_after(edit race, "123S") == 1_000
}
