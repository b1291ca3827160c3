import ./wording

// The racers take lanes 1, 2 and so on.
fn heat_of(names: [Name]) -> Heat {
  Heat(List.filled_by(names.size, at => Entry { name: names[at], lane: at + 1 }))
}

// Runs the heat up to that second, when just those racers pass a gate.
fn Heat.pass_at(edit self, second: Int, names: [Name]) {
  while @ticks < second * 5 {
    counts = Map.of(@starters, starter => (starter.name, starter.gates_passed))
    is_due = @ticks + 1 == second * 5
    _ = @advance(name => counts[name] + Int(is_due and names.has(name)))
  }
}

test "a heat shows finishers, then the rest by their gates, and then the retired" {
  var heat = heat_of(["zed", "cy", "bo", "ann"])
  heat.pass_at(4, ["ann", "bo", "zed"])
  expect wording.heat_places(heat).lines()[1] == " 1. zed              gate S at 4.0s"
  for second in [30, 47] { heat.pass_at(second, ["ann", "bo", "zed"]) }
  for second in [60, 81] { heat.pass_at(second, ["ann"]) }

  heat.retire("zed")
  heat.pass_at(91, [])
  expect wording.heat_places(heat).lines() == [
    "heat at 91.0s",
    " 1. ann              finished in 81.0s",
    " 2. bo               gate 2 at 47.0s",
    " 3. cy               no gate yet",
    "  - zed              retired",
  ]
}

fn Heat.places(self) -> Text {
  @in_order().map(starter => "{@place_of(starter) else 0} {starter.name}").join(", ")
}

test "equals share a place, and are listed by lane" {
  var heat = heat_of(["zed", "cy", "bo", "ann"])
  expect heat.places() == "1 zed, 1 cy, 1 bo, 1 ann"
  heat.pass_at(1, ["ann", "cy"])
  heat.pass_at(2, ["bo"])
  expect heat.places() == "1 cy, 1 ann, 3 bo, 4 zed"

  // How far the retired had got doesn't matter.
  for name in ["ann", "zed"] { heat.retire(name) }

  expect heat.places() == "1 cy, 2 bo, 0 zed, 0 ann"
}

test "a finish on the last tick counts, and nothing changes the places after it" {
  var heat = heat_of(["bo", "ann"])
  for second in 236..=239 { heat.pass_at(second, ["ann", "bo"]) }

  expect heat.is_running()
  heat.pass_at(240, ["ann"])
  for name in ["ann", "bo"] {
    heat.retire(name)
    heat.mark_as_left(name)
  }

  expect wording.heat_places(heat).lines() == [
    "last heat",
    " 1. ann              finished in 240.0s",
    " 2. bo               gate 3 at 239.0s",
  ]
}
