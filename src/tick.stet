// One tick of the race.
part of race

pub fn Race.advance(edit self) {
  claim @tick == old @tick + 1

  // The boats sail first, and just once. Heats leave the film and the laps as that left them.
  claim Race.sail.calls.size == 1
  claim before Race.sail(race) { identical(race, old self) }
  claim every Race.sail(sailed) returned _ {
    identical(@film, sailed.film) and identical(@unposted, sailed.unposted)
  }

  // A heat touches a boat only as it starts, and only if the boat's racer entered it.
  claim every name: Name {
    @has_moved_once_since(old self, name)
      or (old @countdown == 1 and (old @entries).has(name) and @is_racing(name))
  }

  // In a heat, a gate is earned just by this tick's move, through the gate that's next in order.
  claim if (old self).is_in_step() and old @is_heat_running() {
    @has_followed_moves_since(old self)
  }

  // Otherwise the last heat's places stay, unless a new one starts.
  claim if not old @is_heat_running() and not identical(@heat, old @heat) {
    @has_just_started(old self)
  }

  @sail()
  if @is_heat_running() { @follow_heat() } else { @count_down() }
}

// The part of a tick that happens on the water.
fn Race.sail(edit self) {
  claim @tick == old @tick + 1
  claim every name: Name { @has_moved_once_since(old self, name) }

  // The film gains just the soap that the boats lose. It then has its own tick, and that's all.
  claim @film.released
    == old @film.released
      + (old @names()).sum(name => (old self).soap_aboard(name) - @soap_aboard(name))
  claim before Film.advance(film, tick) {
    identical(film, (old self).soaped_film())
      and film.has_lost_nothing_since(old @film)
      and tick == old @tick + 1
  }

  claim Film.advance.calls.size == 1
  claim every Film.advance(film, _) returned _ { identical(@film, film) }

  // The laps that are put in line for the board are just those that were finished with enough soap
  // of their own, once each, and under their own racers' names.
  claim every Race.send_to_board(_, sent) returned _ {
    @has_earned_posting(old self, sent.name) and @has_sailed(old self, sent.name, sent.lap)
  }

  claim every name: Name {
    if @has_earned_posting(old self, name) {
      any Race.send_to_board(_, sent) returned _ { sent.name == name }
    }
  }

  claim before Race.send_to_board(_, next) {
    every Race.send_to_board(_, sent) returned _ { sent.name != next.name }
  }

  // A boat that let out nothing can only have been carried, so it never reaches the board.
  claim every Race.send_to_board(_, sent) returned _ { sent.lap.soap > 0 }

  finishes = @move_boats()
  spec moved = self
  @judge_laps(finishes)
  proof moves_outlast_judging(old self, moved, self, finishes)
  @tick += 1
  @film.advance(@tick)
}

// ## Moving the boats

// A lap that has just ended, and has yet to be judged.
data Finish { name: Name, lap: Lap, nearby_on_lap: Size }

// Lets out every boat's soap, and then moves them all.
fn Race.move_boats(edit self) -> List<Finish> {
  claim identical(@film, (old self).soaped_film()) and @film.has_lost_nothing_since(old @film)
  claim every name: Name { @has_moved_once_since(old self, name) }
  claim every name: Name { @has_let_out_flow_since(old self, name) }
  claim @are_finishes_of(old self, old @names(), result)

  nearby = @soap_near_each()
  @film = @soaped_film()
  names = @names()
  var finishes = List<Finish>()
  for done, name in names {
    invariant @are_finishes_of(old self, names[..done], finishes)
    invariant every each: Name {
      if names[..done].has(each) {
        @has_moved_once_since(old self, each) and @has_let_out_flow_since(old self, each)
      } else {
        @has_same_boat_as(old self, each)
      }
    }

    prove not names[..done].has(name)
    if @advance_boat(name, nearby[done]) is some(finish) { finishes.push(finish) }
    prove @has_moved_once_since(old self, name)
  }

  prove names[..names.size] == names
  finishes
}

// The film once every boat has let out its soap for the next tick. No boat moves before that, so
// it doesn't matter which comes first.
fn Race.soaped_film(self) -> Film {
  claim result.released == @film.released + @names().sum(name => @flow_of(name))
  claim result.has_lost_nothing_since(@film)

  var film = @film
  names = @names()
  for done, name in names {
    invariant film.released == @film.released + names[..done].sum(each => @flow_of(each))

    @racers.at(name).boat.release_soap(edit film)
  }

  film
}

// For each racer in the order of `names`, the soap that others let out nearby on the next tick.
fn Race.soap_near_each(self) -> List<Size> {
  claim result.size == @names().size
  claim every at, name in @names() { result[at] == @soap_near(name) }

  spills = @names().map(name => {
    Spill { name, center: @racers.at(name).boat.position(), units: @racers.at(name).boat.flow() }
  })

  spills.map(mine => mine.nearby_among(spills))
}

// Moves the boat, and tells its racer of any gate that it crosses.
fn Race.advance_boat(edit self, name: Name, nearby_in_tick: Size) -> Finish? {
  claim @has_moved_on(old self, name, old @film, nearby_in_tick)
  claim @has_let_out_flow_since(old self, name)
  claim every other: Name { other == name or @has_same_boat_as(old self, other) }
  claim identical(@film, old @film)
  claim (result is not none) == @has_finished_since(old self, name)
  claim if result is some(finish) {
    finish.name == name
      and @has_sailed(old self, name, finish.lap)
      and finish.nearby_on_lap == (old self).nearby_on_lap_of(name) + nearby_in_tick
  }

  event = try @racers.at_to_edit(name).boat.advance(@film, nearby_in_tick)
  @tell(name, wording.event(event))
  :finished(lap, nearby_on_lap) = event else return none
  Finish { name, lap, nearby_on_lap }
}

// ## Judging their laps

fn Race.judge_laps(edit self, finishes: [Finish]) {
  claim @has_same_boats_as(old self) and identical(@film, old @film)
  claim every Race.send_to_board(_, sent) returned _ {
    any finish in finishes { finish.is_posted_as(sent) }
  }

  claim every finish in finishes {
    if finish.may_be_posted() {
      any Race.send_to_board(_, sent) returned _ { sent.name == finish.name }
    }
  }

  for finish in finishes {
    if finish.may_be_posted() {
      @send_to_board(QueuedLap { name: finish.name, lap: finish.lap })
    } else {
      @tell(finish.name, wording.lap_not_posted)
    }
  }
}

fn Finish.may_be_posted(self) -> Bool { nearby_soap.allows_posting(@lap, @nearby_on_lap) }

spec fn Finish.is_posted_as(self, sent: QueuedLap) -> Bool {
  @may_be_posted() and sent.name == @name and sent.lap == @lap
}

// Judging changes no boat, so what's known of their moves still holds afterward.
proof fn moves_outlast_judging(earlier: Race, moved: Race, judged: Race, finishes: [Finish]) {
  require judged.has_same_boats_as(moved)
  require every name: Name { moved.has_let_out_flow_since(earlier, name) }
  require moved.are_finishes_of(earlier, earlier.names(), finishes)
  claim judged.are_finishes_of(earlier, earlier.names(), finishes)
  claim earlier.names().sum(name => earlier.flow_of(name))
    == earlier.names().sum(name => earlier.soap_aboard(name) - judged.soap_aboard(name))

  sum_same(
    earlier.names(),
    name => earlier.flow_of(name),
    name => earlier.soap_aboard(name) - judged.soap_aboard(name),
  )
}

// ## The terms of a tick's claims
// In each, `earlier` is the race as the tick began.

// The boat was moved once, by the film that already had this tick's soap from every boat, and its
// lap counts the soap that was let out near it.
spec fn Race.has_moved_once_since(self, earlier: Race, name: Name) -> Bool {
  @has_moved_on(earlier, name, earlier.soaped_film(), earlier.soap_near(name))
}

spec fn Race.has_moved_on(self, earlier: Race, name: Name, film: Film, nearby: Int) -> Bool {
  before = earlier.racers.get(name) else return not @racers.has(name)
  @racers.get(name) is some(after) and after.boat.is_one_tick_after(before.boat, film, nearby)
}

spec fn Race.has_let_out_flow_since(self, earlier: Race, name: Name) -> Bool {
  @soap_aboard(name) == earlier.soap_aboard(name) - earlier.flow_of(name)
}

spec fn Race.flow_of(self, name: Name) -> Int { @racers.get(name)?.boat.flow() else 0 }

// What other boats let out on the next tick, from less than two cells away.
spec fn Race.soap_near(self, name: Name) -> Int {
  @names().sum(other => if @is_other_near(other, name) { @flow_of(other) } else { 0 })
}

spec fn Race.is_other_near(self, other: Name, name: Name) -> Bool {
  other != name
    and @position_of(other) is some(theirs)
    and @position_of(name) is some(mine)
    and not theirs.is_apart_from(mine, 2 * cell_size)
}

spec fn Race.nearby_on_lap_of(self, name: Name) -> Int {
  @racers.get(name)?.boat.voyage?.progress.nearby_on_lap else 0
}

// Whether the boat has finished a lap, which has more than half as much soap of its own as it had
// nearby, counting this tick's.
spec fn Race.has_earned_posting(self, earlier: Race, name: Name) -> Bool {
  before = earlier.racers.get(name)?.boat.voyage?.progress else return false
  own = before.so_far.soap + earlier.soap_aboard(name) - @soap_aboard(name)
  @has_finished_since(earlier, name) and 2 * own > before.nearby_on_lap + earlier.soap_near(name)
}

spec fn Race.has_finished_since(self, earlier: Race, name: Name) -> Bool {
  earlier.racers.get(name) is some(before)
    and @racers.get(name) is some(after)
    and after.boat.has_finished_since(before.boat)
}

spec fn Race.has_sailed(self, earlier: Race, name: Name, lap: Lap) -> Bool {
  earlier.racers.get(name) is some(before)
    and @racers.get(name) is some(after)
    and after.boat.has_sailed(lap, before.boat)
}

// Whether those are just the laps that those racers have finished, once each.
spec fn Race.are_finishes_of(self, earlier: Race, names: [Name], finishes: [Finish]) -> Bool {
  (every name in names {
    if @has_finished_since(earlier, name) {
      any finish in finishes { finish.name == name }
    }
  })
    and every at, finish in finishes {
      name = finish.name
      names.has(name)
        and (every other in 0..at { finishes[other].name != name })
        and @has_finished_since(earlier, name)
        and @has_sailed(earlier, name, finish.lap)
        and finish.nearby_on_lap == earlier.nearby_on_lap_of(name) + earlier.soap_near(name)
    }
}
