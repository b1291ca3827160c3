// Whole laps, sailed by the pilot of helpers.tests.
import ./film { Film }
import ./helpers { boat_with, steer, ticks_per_look }
import ./laps { Lap }
import ./race { ticks_per_second }
import ./race_helpers { pond_with, steer_for }

// Returns the laps that are finished in ten minutes.
fn laps_sailed(boat_count: Size, widths: [Int]) -> List<Lap> {
  var film = Film(), sailed = List<Lap>()
  var boats = List.filled_by(boat_count, index => boat_with(widths, (index + 2) % 6 + 1))
  for tick in 0..600 * ticks_per_second {
    for index, edit boat in boats {
      if (tick + index) % ticks_per_look == 0 { steer(edit boat) }
      boat.release_soap(edit film)
    }

    for edit boat in boats {
      if boat.advance(film, nearby_in_tick: 0) is some(:finished(lap, _)) { sailed.push(lap) }
    }

    film.advance(tick)
  }

  sailed
}

fn average(sailed: [Lap]) -> Lap {
  Lap {
    ticks: sailed.sum(lap => lap.ticks) / sailed.size,
    soap: sailed.sum(lap => lap.soap) / sailed.size,
  }
}

test "the first hull that's suggested goes on lapping an empty pond" {
  expect laps_sailed(1, [2, 1, 2]).size == 7
}

test "a wider rear notch is faster, and uses more soap" {
  (narrow, wide) = (average(laps_sailed(1, [2, 1, 1])), average(laps_sailed(1, [2, 1, 2])))
  expect wide.ticks < narrow.ticks and wide.soap > narrow.soap
}

test "four boats spoil the water for each other, but can still lap" {
  (alone, crowded) = (laps_sailed(1, [2, 2, 1]), laps_sailed(4, [2, 2, 1]))
  expect crowded.size >= 12
  expect average(crowded).ticks > average(alone).ticks * 5 / 4
}

// If these changed, new laps couldn't be compared with those that are posted.
test "a lone boat's laps keep their exact times and soap" {
  var race = pond_with(["ann"])
  race.give_order("ann", :launch(none))
  steer_for(edit race, "ann", 300s)

  expect List.filled_by(4, _ => race.take_unposted()).filter_map(sent => sent?.lap) == [
    Lap { ticks: 370, soap: 4_994 },
    Lap { ticks: 385, soap: 5_360 },
    Lap { ticks: 371, soap: 5_650 },
  ]
}
