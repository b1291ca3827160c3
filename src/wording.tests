import ./helpers { motion_of, order_in, sail_alone }

type Whereabouts = ashore | by_dock | far_away

// A boat with just that much spare soap, and a notch only at that side, if at any.
fn boat_in_state(notch: Outlet?, spare: Size, whereabouts: Whereabouts) -> Boat {
  var boat = Boat(), film = Film()
  if notch is some(outlet) {
    boat.obey(:cut(outlet, 3))
    boat.obey(:load)
    boat.obey(:launch(3))
    boat.obey(:release(outlet, hull.capacity - spare))
    while boat.hull.aboard() > spare { _ = sail_alone(edit boat, edit film) }

    boat.obey(:lift)
  } else if spare > 0 {
    boat.obey(:load)
  }

  if whereabouts is not :ashore { boat.obey(:launch(3)) }
  if whereabouts is :far_away {
    // Soap from elsewhere pushes it out of the dock's reach.
    film = Film()
    while boat.can_load() {
      motion_of(boat).release(edit film, :rear, 10)
      _ = boat.advance(film, nearby_in_tick: 0)
    }
  }

  boat
}

// Returns what its racer would be told.
fn obey_line(edit boat: Boat, line: Str) -> Text {
  order = order_in(line)
  boat.obey(order) catch refusal { return "no: {refusal.explanation()}" }
  "ok: {confirmation(order, boat)}"
}

test "a launch advises loading only if there's less than a dab to spare" {
  (spare, advice) = each((499, "type: load"), (500, "type: rear"))
  var boat = boat_in_state(:rear, spare, :ashore)
  expect obey_line(edit boat, "launch").ends_with(advice)
}

test "whatever state a boat is in, an order that a reply advises is accepted" {
  boat = boat_in_state(
    each(none, some(Outlet.left), some(Outlet.rear)),
    each(0, 499, 500, 8_000),
    each(Whereabouts.all),
  )

  for line in [
    "launch", "lift", "load", "fold", "cut rear 1", "cut right 3", "rear", "left", "wipe", "tow",
  ] {
    var tried = copy boat
    reply = obey_line(edit tried, line)
    advice = reply.cut_text("type: ").1 else continue
    expect obey_line(edit tried, advice).starts_with("ok:")
  }
}
