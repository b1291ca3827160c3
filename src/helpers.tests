import ./chart
import ./film { Film }

pub fn even_film(thickness: Size) -> Film {
  var film = Film()
  for cell in chart.water { film.add(cell, thickness) }

  film
}
