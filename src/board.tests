fn names_by(board: Board, ranking: Ranking) -> List<Text> {
  board.leaders(ranking, 3).map(standing => Text(standing.name))
}

test "a name keeps its fastest lap and its thriftiest" {
  var board = Board {}
  expect board.post("ann", Lap { ticks: 400, soap: 5_000 })
  expect board.post("ann", Lap { ticks: 600, soap: 2_000 })
  expect not board.post("ann", Lap { ticks: 500, soap: 3_000 })
  expect board.post("ann", Lap { ticks: 400, soap: 4_999 })
  expect not board.post("ann", Lap { ticks: 400, soap: 4_999 })
  expect board.best_of("ann", :time) == Lap { ticks: 400, soap: 4_999 }
  expect board.best_of("ann", :soap) == Lap { ticks: 600, soap: 2_000 }
}

test "ties are settled by the other measure, and then by name" {
  var board = Board {}
  expect names_by(board, :time) == []
  for (name, ticks, soap) in [
    ("di", 400, 90),
    ("cy", 400, 90),
    ("bo", 400, 100),
    ("al", 1_000, 90),
  ] {
    _ = board.post(name, Lap { ticks, soap })
  }

  expect names_by(board, :time) == ["cy", "di", "bo"]
  expect names_by(board, :soap) == ["cy", "di", "al"]
}

fn is_allowed(make_edit: fn(edit Board)) -> Bool {
  var before = Board {}
  _ = before.post("ann", Lap { ticks: 400, soap: 50 })
  var after = copy before, tx = saved_state.fake_tx("", Moment.epoch())
  make_edit(edit after)
  saved_state.run_rules(before, after, edit tx)
  tx.broken_rule is none
}

test "the store accepts any post" (lap: Lap) {
  expect is_allowed(board => { _ = board.post("ann", lap) })
}

test "the store refuses to lose or worsen a posted lap" {
  expect not is_allowed(board => board.bests.remove("ann"))
  worse = each(Lap { ticks: 401, soap: 50 }, Lap { ticks: 400, soap: 51 })
  expect not is_allowed(board => board.bests.put("ann", Bests {
    fastest: worse,
    thriftiest: worse,
  }))
}

test "the store refuses a lap that ties in one measure and is worse in the other" {
  held = Lap { ticks: 400, soap: 50 }
  worse = each(
    Bests { fastest: Lap { ticks: 400, soap: 51 }, thriftiest: held },
    Bests { fastest: held, thriftiest: Lap { ticks: 401, soap: 50 } },
  )
  expect not is_allowed(board => board.bests.put("ann", worse))
}

type Poster = a | a_ | ab | b | c
type Measure = short | middling | long

table measured(measure: Measure) -> Size {
  :short    => 0
  :middling => 255
  :long     => 70_000
}

test "the standings agree with a plain sort of every lap" (
  posts: List<(Poster, Measure, Measure)>,
) {
  var board = Board {}, posted = List<Standing>()
  for (poster, ticks, soap) in posts {
    (name, lap) =
      (poster.name.replace("_", "-"), Lap { ticks: measured(ticks), soap: measured(soap) })
    _ = board.post(name, lap)
    posted.push(Standing { name, lap })
  }

  by_time = posted.sorted_by(each => (each.lap.ticks, each.lap.soap, each.name[..]))
  by_soap = posted.sorted_by(each => (each.lap.soap, each.lap.ticks, each.name[..]))
  expect board.leaders(:time, 4) == first_for_each_name(by_time).first_items(4)
  expect board.leaders(:soap, 4) == first_for_each_name(by_soap).first_items(4)
}

fn first_for_each_name(standings: [Standing]) -> List<Standing> {
  var firsts = List<Standing>()
  for standing in standings {
    if not firsts.any(first => first.name == standing.name) { firsts.push(standing) }
  }

  firsts
}
