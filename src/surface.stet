// Draws the surface map. Each cell is two characters wide, so that it looks square in a terminal.
import ./chart { Cell }
import ./course
import ./current
import ./geometry
import ./names { Name }
import ./race { Race }
import ./skimmers

const legend = """
  soap: . 1  ,, 4  :: 10  ++ 20  ** 50  %% 100 or more   @ you   a-z others
  S start, then gates 1 2 3   == dock   () spring   [] skimmer   VV outflow
  """

// A boat's bow, for each compass point from north.
const bows = ["^", "/", ">", "\\", "v", "/", "<", "\\"]

// A gate's mark covers the first character, so each shade needs a second one of its own.
table shade(units: Size) -> Str {
  0       => "  "
  1..=3   => " ."
  4..=9   => ",,"
  10..=19 => "::"
  20..=49 => "++"
  50..=99 => "**"
  else    => "%%"
}

pub fn draw(race: Race, viewer: Name?) -> Text {
  var cells = List.filled(chart.cell_count, Text("##"))
  for cell in chart.water { cells[cell] = shade(race.film.cells[cell]) }
  for column in course.first_dock_column..=course.last_dock_column {
    cells[chart.cell_at(column, 0)] = "=="
  }

  for gate in course.gates {
    for cell in gate.cells() { cells[cell] = "{gate.mark}{cells[cell][1..]}" }
  }

  for cell in current.springs { cells[cell] = "()" }
  for cell in current.outflow { cells[cell] = "VV" }
  for cell in skimmers.cells_at(race.tick) { cells[cell] = "[]" }
  for name in race.names() { draw_boat(edit cells, race, name, Char(name[0])) }
  if viewer is some(name) { draw_boat(edit cells, race, name, '@') }

  rows = cells.chunks(chart.columns).map(row => row.join(""))
  "{rows.join("\n")}\n{legend}"
}

fn draw_boat(edit cells: List<Text>, race: Race, name: Name, mark: Char) {
  motion = race.boat(name).voyage?.motion else return
  octant = geometry.octant(motion.heading)
  faces_west = octant > 4
  cells[motion.cell()] = if faces_west { "{bows[octant]}{mark}" } else { "{mark}{bows[octant]}" }
}
