// One tick of the race.
part of race

pub fn Race.advance(edit self) {
  claim @tick == old @tick + 1

  // The boats sail first, and just once. Heats leave the film and the laps as that left them.
  claim Race.sail.calls.size == 1
  claim before Race.sail(race) { identical(race, old self) }
  claim every Race.sail(sailed) returned _ {
    identical(@film, sailed.film) and identical(@unposted, sailed.unposted)
  }

  // A heat touches a boat only as it starts, and only if the boat's racer entered it.
  claim every name: Name {
    @has_moved_once_since(old self, name, (old self).soaped_film(), (old self).soap_near(name))
      or (old @countdown == 1 and (old @entries).has(name) and @is_racing(name))
  }

  // In a heat, a gate is earned just by this tick's move, through the gate that's next in order.
  claim if (old self).is_in_step() and old @is_heat_running() {
    @has_followed_moves_since(old self)
  }

  // Otherwise the last heat's places stay, unless a new one starts.
  claim if not old @is_heat_running() and not identical(@heat, old @heat) {
    @has_just_started(old self)
  }

  @sail()
  if @is_heat_running() { @follow_heat() } else { @count_down() }
}

// The part of a tick that happens on the water.
fn Race.sail(edit self) {
  claim @tick == old @tick + 1

  // Each boat is moved once, and all by one film, which already has this tick's soap from them all.
  claim every name: Name {
    @has_moved_once_since(old self, name, (old self).soaped_film(), (old self).soap_near(name))
  }

  // The film gains just the soap that the boats lose. It then has its own tick, and that's all.
  claim @film.released
    == old @film.released
      + (old @names()).sum(name => (old self).soap_aboard(name) - @soap_aboard(name))
  claim before Film.advance(film, tick) {
    identical(film, (old self).soaped_film())
      and film.has_lost_nothing_since(old @film)
      and tick == old @tick + 1
  }

  claim Film.advance.calls.size == 1
  claim every Film.advance(film, _) returned _ { identical(@film, film) }

  // The laps that are put in line for the board are just those that were finished with enough soap
  // of their own, once each, and under their own racers' names.
  claim every Race.send_to_board(_, sent) returned _ {
    @has_earned(sent, old self)
      and @has_enough_own_soap(old self, sent.name, (old self).soap_near(sent.name))
  }

  claim every name: Name {
    if @has_finished_since(old self, name)
        and @has_enough_own_soap(old self, name, (old self).soap_near(name)) {
      any Race.send_to_board(_, sent) returned _ { sent.name == name }
    }
  }

  claim before Race.send_to_board(_, next) {
    every Race.send_to_board(_, sent) returned _ { sent.name != next.name }
  }

  // A boat that let out nothing can only have been carried, so it never reaches the board.
  claim every Race.send_to_board(_, sent) returned _ { sent.lap.soap > 0 }

  nearby_in_tick = @soap_near_each()
  @film = @soaped_film()
  @tick += 1
  names = @names()
  for done, name in names {
    invariant every each: Name {
      if names[..done].has(each) {
        @has_moved_once_since(old self, each, @film, (old self).soap_near(each))
          and @soap_aboard(each) == (old self).soap_aboard(each) - (old self).flow_of(each)
      } else {
        @has_same_boat_as(old self, each)
      }
    }

    invariant every Race.send_to_board(_, sent) returned _ {
      names[..done].has(sent.name)
        and @has_earned(sent, old self)
        and @has_enough_own_soap(old self, sent.name, (old self).soap_near(sent.name))
        and sent.lap.soap > 0
    }

    invariant every each in names[..done] {
      if @has_finished_since(old self, each)
          and @has_enough_own_soap(old self, each, (old self).soap_near(each)) {
        any Race.send_to_board(_, sent) returned _ { sent.name == each }
      }
    }

    prove not names[..done].has(name)
    finished = @advance_boat(name, nearby_in_tick[done])
    prove @has_moved_once_since(old self, name, @film, (old self).soap_near(name))
    if finished is some(lap) { @send_to_board(Standing { name, lap }) }
  }

  prove names[..names.size] == names
  prove every name: Name {
    @has_moved_once_since(old self, name, @film, (old self).soap_near(name))
  }

  proof sum_same(
    names,
    name => (old self).flow_of(name),
    name => (old self).soap_aboard(name) - @soap_aboard(name),
  )
  @film.advance(@tick)
}

// The film once every boat has let out its soap for the next tick. No boat moves before that, so
// it doesn't matter which comes first.
fn Race.soaped_film(self) -> Film {
  claim result.released == @film.released + @names().sum(name => @flow_of(name))
  claim result.has_lost_nothing_since(@film)

  var film = @film
  names = @names()
  for done, name in names {
    invariant film.released == @film.released + names[..done].sum(each => @flow_of(each))

    @racers.at(name).boat.release_soap(edit film)
  }

  film
}

// For each racer in the order of `names`, the soap that others let out nearby on the next tick.
fn Race.soap_near_each(self) -> List<Size> {
  claim result.size == @names().size
  claim every at, name in @names() { result[at] == @soap_near(name) }

  spills = @names().map(name => {
    Spill { name, center: @racers.at(name).boat.position(), units: @racers.at(name).boat.flow() }
  })

  nearby_soap.near_each(spills)
}

// Returns the lap that the boat finishes, if it does and the lap may be posted.
fn Race.advance_boat(edit self, name: Name, nearby_in_tick: Size) -> Lap? {
  claim @has_moved_once_since(old self, name, old @film, nearby_in_tick)
  claim every other: Name { other == name or @has_same_boat_as(old self, other) }
  claim identical(@film, old @film)
  claim @soap_aboard(name) == old @soap_aboard(name) - old @flow_of(name)
  claim (result is not none)
    == (@has_finished_since(old self, name)
      and @has_enough_own_soap(old self, name, nearby_in_tick))
  claim if result is some(lap) {
    @has_earned(Standing { name, lap }, old self) and lap.soap > 0
  }

  event = try @racers.at_to_edit(name).boat.advance(@film, nearby_in_tick)
  @tell(name, wording.event(event))
  :finished(lap, nearby_on_lap) = event else return none
  if nearby_soap.allows_posting(lap, nearby_on_lap) { return lap }
  @tell(name, "that lap isn't posted, since it used too little soap of its own")
  none
}

// ## The terms of a tick's claims

spec fn Race.has_moved_once_since(
  self,
  earlier: Race,
  name: Name,
  film: Film,
  nearby_in_tick: Int,
) -> Bool {
  before = earlier.racers.get(name) else return not @racers.has(name)
  @racers.get(name) is some(after)
    and after.boat.is_one_tick_after(before.boat, film, nearby_in_tick)
}

spec fn Race.flow_of(self, name: Name) -> Int { @racers.get(name)?.boat.flow() else 0 }

// What other boats let out on the next tick, from less than two cells away.
spec fn Race.soap_near(self, name: Name) -> Int {
  @names().sum(other => if @is_other_near(other, name) { @flow_of(other) } else { 0 })
}

spec fn Race.is_other_near(self, other: Name, name: Name) -> Bool {
  other != name
    and @position_of(other) is some(theirs)
    and @position_of(name) is some(mine)
    and not theirs.is_apart_from(mine, 2 * cell_size)
}

// Whether the lap that was under way a tick earlier, with this tick's soap added, has more than
// half as much of its own as it has nearby.
spec fn Race.has_enough_own_soap(self, earlier: Race, name: Name, nearby_in_tick: Int) -> Bool {
  before = earlier.racers.get(name)?.boat.voyage?.progress else return false
  own = before.so_far.soap + earlier.soap_aboard(name) - @soap_aboard(name)
  2 * own > before.nearby_on_lap + nearby_in_tick
}

spec fn Race.has_finished_since(self, earlier: Race, name: Name) -> Bool {
  earlier.racers.get(name) is some(before)
    and @racers.get(name) is some(after)
    and after.boat.has_finished_since(before.boat)
}

spec fn Race.has_earned(self, standing: Standing, earlier: Race) -> Bool {
  earlier.racers.get(standing.name) is some(before)
    and @racers.get(standing.name) is some(after)
    and after.boat.has_finished_since(before.boat)
    and after.boat.has_sailed(standing.lap, before.boat)
}
