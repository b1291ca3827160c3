// A short step through each line, at places that are read off the map.
table Crossing   | x: Int  | y: Int  | east: Int | south: Int {
  start          | 135_000 | 35_000  | 1         | 0
  first          | 300_000 | 85_000  | 0         | 1
  second         | 185_000 | 140_000 | -1        | 0
  third          | 50_000  | 95_000  | 0         | -1
  start_backward | 135_000 | 35_000  | -1        | 0
  first_backward | 300_000 | 85_000  | 0         | -1
  beside_second  | 185_000 | 115_000 | -1        | 0
}

fn Crossing.step(self) -> Step {
  Step {
    from: Point { x: @x - @east, y: @y - @south },
    to: Point { x: @x + @east, y: @y + @south },
    soap: 7,
    nearby_in_tick: 3,
  }
}

fn events_of(route: [Crossing]) -> List<Event> {
  var progress = Progress()
  route.filter_map(crossing => progress.record(crossing.step()))
}

fn laps_of(route: [Crossing]) -> List<Lap> {
  events_of(route).filter_map(event => if event is :finished(lap, _) { lap } else { none })
}

test "each lap is measured from the start line to the start line" {
  route: List<Crossing> = [
    :third,
    :start,
    :first,
    :second,
    :third,
    :start,
    :first,
    :first,
    :second,
    :third,
    :start,
  ]
  expect laps_of(route) == [Lap { ticks: 4, soap: 28 }, Lap { ticks: 5, soap: 35 }]
}

test "no shortcut makes a lap" {
  expect laps_of([:start, :start_backward, :start]) == []
  expect laps_of([:first, :second, :third, :start]) == []
  expect laps_of([:start, :second, :first, :third, :start]) == []
  expect laps_of([:start, :first_backward, :second, :third, :start]) == []
  expect laps_of([:start, :first, :beside_second, :third, :start]) == []
  expect laps_of([:start, :first, :second, :third, :start_backward]) == []
}

test "a racer is told of a missed gate, and can go back for it" {
  expect events_of([:start, :second, :first])
    == [:started, :missed(1), :passed(1, Lap { ticks: 2, soap: 14 })]
}

test "laps match a plain search for the gates in order" (route: List<Crossing>) {
  order: List<Crossing> = [:start, :first, :second, :third]
  repeated = route + route + route + route
  var found = 0
  for crossing in repeated {
    if crossing == order[found % 4] { found += 1 }
  }

  expect laps_of(repeated).size == max(found - 1, 0) / 4
}

test "the count of gates goes up only at the next one, and carries on from lap to lap" (
  route: List<Crossing>,
) {
  order: List<Crossing> = [:start, :first, :second, :third]
  var progress = Progress(), found = 0
  for crossing in route + order + route + order {
    _ = progress.record(crossing.step())
    if crossing == order[found % 4] { found += 1 }
    expect progress.gates_passed == found
  }
}
