import ./boat { Boat }
import ./chart
import ./film { Film }
import ./geometry { Heading, degree }
import ./laps { Event }

pub fn even_film(thickness: Size) -> Film {
  var film = Film()
  for cell in chart.water { film.add(cell, thickness) }

  film
}

pub fn launched_boat() -> Boat {
  var boat = Boat()
  boat.obey(:cut(:left, 2))
  boat.obey(:cut(:right, 1))
  boat.obey(:cut(:rear, 2))
  boat.obey(:load)
  boat.obey(:launch(3))
  boat
}

// Both halves of a tick, for a boat that has the film to itself.
pub fn sail_alone(edit boat: Boat, edit film: Film) -> Event? {
  boat.release_soap(edit film)
  boat.advance(film)
}

// The shorter way round, which is positive to the right.
pub fn turn_between(from: Heading, to: Heading) -> Int {
  geometry.turned(to, 180 * degree - from) - 180 * degree
}
