// Handles one connection: it reads each line, carries it out, and sends the reply.
import net
import shared_state
import server/listener
import ./boat { Order }
import ./board { database }
import ./names { Name }
import ./officials { ticked }
import ./protocol { Command, Interval }
import ./race { Outbox, Pond, Race, max_racers, ticks_per_second }
import ./refusal { Refusal }
import ./surface
import ./wording

const max_line_size = 1_024
const welcome = "Welcome to the Soap Boat Pond. Type: join NAME, or help"
const first_steps = """
  Here's a paper boat. For a first try, type these lines:
    cut rear 2
    cut left 2
    cut right 1
    load
    launch
  """

pub const options: listener.Options = listener.Options {
  max_connections: max_racers,
  idle_timeout: 30m,
  shutdown_timeout: 4s,
  files_per_connection: 0,
}

// However the connection ends, even in a panic, its Seat is dropped, and that frees the name.
unique type Seat { name: Name } cleanup leave(name)

fn leave(name: Name) { shared_state.change(Pond, (race, _) => race.leave(name)) }

data Watch { interval: Interval, next_tick: Size = 0 }

unique type Session { seat: Seat? = none, watch: Watch? = none, is_over: Bool = false }
  // A connection gives orders only to the boat whose seat it holds.
  claim every method {
    before Race.give_order(_, name, _) { old @seat?.name == name }
  }

  // Nor can it enter anyone else for a heat, or withdraw them.
  claim every method {
    before Race.enter(_, name, _) { old @seat?.name == name }
  }

  claim every method {
    before Race.withdraw(_, name) { old @seat?.name == name }
  }

  // It gets a seat only by joining under that name, which fails if anyone else has it.
  claim every method {
    @seat?.name == old @seat?.name
      or (old @seat is none and any Race.join(_, name) returned _ { @seat?.name == name })
  }

pub fn handle_connection(edit connection: listener.Connection) {
  var session = Session {}
  connection.send("{welcome}\n")
  while not session.is_over {
    outbox = session.take_outbox()
    connection.send(outbox.text)
    if outbox.has_overflowed { return connection.send("* you've fallen too far behind\n") }
    if session.take_due_map() is some(map) { connection.send("{map}\n") }

    connection.mark_idle()  // A shutdown doesn't wait for a connection that is between commands.
    line = session.read_line(edit connection) else continue
    connection.send("{session.respond(line)}\n")
  }
}

// Returns none if there's something to send first.
fn Session.read_line(self, edit connection: listener.Connection) -> List<u8>? {
  connection.read_line_or(max_line_size, ticked, () => {
    @is_map_due() or (@seat is some(seat) and has_notices(seat.name))
  })
}

fn Session.is_map_due(self) -> Bool { @watch is some(watch) and current_tick() >= watch.next_tick }

fn current_tick() -> Size { shared_state.read(Pond, race => race.tick) }

// A watcher who falls behind skips ahead, so maps never pile up.
fn Session.take_due_map(edit self) -> Text? {
  if not @is_map_due() { return none }
  if edit @watch is some(watch) {
    watch.next_tick = current_tick() + watch.interval * ticks_per_second
  }

  @map()
}

fn has_notices(name: Name) -> Bool { shared_state.read(Pond, race => race.has_notices(name)) }

fn Session.take_outbox(self) -> Outbox {
  seat = @seat else return Outbox {}
  if not has_notices(seat.name) { return Outbox {} }  // A change would copy the film.
  shared_state.change(Pond, (race, _) => race.take_outbox(seat.name))
}

fn Session.respond(edit self, line: [u8]) -> Text {
  @run(protocol.parse(line)) catch refusal {
    // A stranger may be speaking another protocol, but a racer has only made a typing mistake.
    if refusal is :unknown_command and @seat is none {
      @is_over = true
      return "* that isn't a command, so goodbye. Connect again, and type: help"
    }

    "no: {refusal.explanation()}"
  }
}

fn Session.run(edit self, command: Command) -> Text {
  // No command that's carried out sends a racer away. Only the end of a connection does that.
  claim if succeeds { Race.leave never called }

  match command {
    :join(name) => @join(name)
    :order(order) => give_order(@name(), order)
    :status => {
      name = @name()
      shared_state.read(Pond, race => wording.racer_status(race, name))
    }
    :map => @map()
    :watch(interval) => {
      @watch = Watch { interval }
      "ok: here's the map every {interval}s, until you type: watch off"
    }
    :stop_watching => {
      @watch = none
      "ok: no more maps"
    }
    :board(ranking) => wording.standings(database.state(), ranking, @seat?.name)
    :enter(named) => {
      name = @name()
      lane = shared_state.change(Pond, (race, _) => race.enter(name, named))
      "ok: you're in the next heat, in lane {lane}"
    }
    :withdraw => {
      name = @name()
      shared_state.change(Pond, (race, _) => race.withdraw(name))
      "ok: you're out of the next heat"
    }
    :heat => shared_state.read(Pond, race => wording.heat_report(race))
    :help => protocol.help()
    :quit => {
      @is_over = true
      "ok: goodbye"
    }
  }
}

fn Session.join(edit self, name: Name) -> Text {
  if @seat is not none { fail Refusal.already_joined }
  shared_state.change(Pond, (race, _) => race.join(name))
  @seat = Seat { name }
  "ok: hello, {name}. {first_steps}"
}

// The only way to name a boat, so a connection can't give orders to any but its own.
fn Session.name(self) -> Name { @seat?.name else fail Refusal.not_joined }

fn Session.map(self) -> Text {
  viewer = @seat?.name
  shared_state.read(Pond, race => {
    picture = surface.draw(race, viewer)
    name = viewer else return picture
    "{picture}\n{wording.racer_status(race, name)}"
  })
}

fn give_order(name: Name, order: Order) -> Text {
  shared_state.change(Pond, (race, _) => {
    race.give_order(name, order)
    "ok: {wording.confirmation(order, race.boat(name))}"
  })
}

pub fn send_goodbye(socket: net.Conn, reason: listener.EndReason) {
  farewell = match reason {
    :full => "the pond is full, so try again later"
    :idle => "you've been quiet for too long"
    :too_long => "that line is too long"
    :draining => "the pond is closing"
    :stopped(_) | :closed | :aborted => return
  }

  _ = Net.write(socket, "* {farewell}\n")
}
