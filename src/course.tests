test "a gate is crossed on just the cells that it covers, and only once by a boat that stops on it" {
  for gate in gates {
    heading = gate.heading()
    for cell in chart.water {
      center = geometry.center_of(cell)
      expect gate.is_crossed(center.moved(heading, -9), center) == gate.cells().has(cell)
      expect not gate.is_crossed(center, center.moved(heading, 9))
      expect not gate.is_crossed(center.moved(heading, 9), center.moved(heading, -9))
    }
  }
}

// Gate 2's north end is at (185_000, 120_000).
test "going around a gate's end doesn't count, and going through it toward the side does" {
  expect not gates[2].is_crossed(Point { x: 185_100, y: 119_000 }, Point { x: 183_600, y: 120_500 })
  expect gates[2].is_crossed(Point { x: 185_100, y: 121_000 }, Point { x: 183_600, y: 119_500 })
}

test "at any slant, a move counts just inside each end of a gate, and not just outside it" {
  for gate in gates {
    half_width = gate.cells().size * cell_size / 2
    for toward_end in [-90, 90] {
      for beyond_end in [-5, 5] {
        sideways = geometry.turned(gate.heading(), toward_end * degree)
        on_line = gate.middle().moved(sideways, half_width + beyond_end)
        for slant in -85..=85 by 17 {
          heading = geometry.turned(gate.heading(), slant * degree)
          (behind, past) = (on_line.moved(heading, -700), on_line.moved(heading, 1_900))
          expect gate.is_crossed(behind, past) == (beyond_end < 0)
          expect not gate.is_crossed(past, behind)
        }
      }
    }
  }
}

expect not is_by_dock(geometry.center_of(chart.cell_at(11, 12)))
