fn names_by(board: Board, ranking: Ranking) -> List<Text> {
  board.leaders(ranking, 3).map(standing => Text(standing.name))
}

test "a name keeps its fastest lap and its thriftiest" {
  var board = Board {}
  expect board.post("ann", Lap { ticks: 400, soap: 5_000 })
  expect board.post("ann", Lap { ticks: 600, soap: 2_000 })
  expect not board.post("ann", Lap { ticks: 500, soap: 3_000 })
  expect board.post("ann", Lap { ticks: 400, soap: 4_999 })
  expect not board.post("ann", Lap { ticks: 400, soap: 4_999 })
  expect board.best_of("ann", :time) == Lap { ticks: 400, soap: 4_999 }
  expect board.best_of("ann", :soap) == Lap { ticks: 600, soap: 2_000 }
}

test "ties are settled by the other measure, and then by name" {
  var board = Board {}
  expect names_by(board, :time) == []
  for (name, ticks, soap) in [
    ("di", 400, 90),
    ("cy", 400, 90),
    ("bo", 400, 100),
    ("al", 1_000, 90),
  ] {
    _ = board.post(name, Lap { ticks, soap })
  }

  expect names_by(board, :time) == ["cy", "di", "bo"]
  expect names_by(board, :soap) == ["cy", "di", "al"]
}

fn is_allowed(make_edit: fn(edit Board)) -> Bool {
  var before = Board {}
  _ = before.post("ann", Lap { ticks: 400, soap: 50 })
  var after = copy before, tx = saved_state.fake_tx("", Moment.epoch())
  make_edit(edit after)
  saved_state.run_rules(before, after, edit tx)
  tx.broken_rule is none
}

test "the store accepts any post" (lap: Lap) {
  expect is_allowed(board => { _ = board.post("ann", lap) })
}

test "the store refuses to lose or worsen a posted lap" {
  expect not is_allowed(board => board.bests.remove("ann"))
  worse = each(Lap { ticks: 401, soap: 50 }, Lap { ticks: 400, soap: 51 })
  expect not is_allowed(board => board.bests.put("ann", Bests {
    fastest: worse,
    thriftiest: worse,
  }))
}

test "the store refuses a lap that ties in one measure and is worse in the other" {
  held = Lap { ticks: 400, soap: 50 }
  worse = each(
    Bests { fastest: Lap { ticks: 400, soap: 51 }, thriftiest: held },
    Bests { fastest: held, thriftiest: Lap { ticks: 401, soap: 50 } },
  )
  expect not is_allowed(board => board.bests.put("ann", worse))
}
