// These tests run the real main on a simulated network, disk and clock.
import shared_state
import tasks
import server/scenarios {
  checkpoint, close, power_loss, send_sigterm, run_command, set_disk_fault, start, wait,
  write_bytes,
}
import ./fake_main { fake_main }

with scenarios

fn with_server(scenario: fn()) {
  scenarios.run(main, settings: ["--listen", "127.0.0.1:8090"], scenario)
}

// Returns what has arrived on the named connection, or arrives within a second.
fn receive(client: Str) -> Text { write_bytes(client, "", 1s).bytes().utf8_lossy().trim_end() }

fn send(client: Str, lines: Str) -> Text {
  write_bytes(client, "{lines}\n", 1s).bytes().utf8_lossy().trim_end()
}

fn connect(client: Str) { expect receive(client).starts_with("Welcome") }

fn join(name: Str) {
  connect(name)
  expect send(name, "join {name}").starts_with("ok: hello, {name}")
}

fn get_ready(name: Str) {
  join(name)
  expect send(name, "cut rear 2\ncut left 2\ncut right 1\nload").count("ok:") == 4
}

fn launch(name: Str, lane: Int = 3) {
  get_ready(name)
  expect send(name, "launch {lane}").starts_with("ok:")
}

test "a name is held until its connection ends" {
  with_server(() => {
    join("ann")
    expect send("ann", "join bo") == "no: you have joined already"
    connect("other")
    expect send("other", "join ANN") == "no: someone at the pond has that name"
    close("ann")
    wait(1s)
    expect send("other", "join ann").starts_with("ok: hello, ann")
  })
}

test "someone who is refused a name can't steer its boat, or free it by leaving" {
  with_server(() => {
    launch("ann")
    status = send("ann", "status")
    connect("other")
    expect send("other", "join ann\nlift\nquit").lines() == [
      "no: someone at the pond has that name",
      "no: you have no boat yet. Type: join NAME",
      "ok: goodbye",
    ]

    wait(10s)
    expect send("ann", "status") == status
  })
}

test "when several ask for a name at once, just one gets it" {
  with_server(() => {
    replies = simulate(only: [], () => tasks.map_index(3, i => send("client-{i}", "join ann")))
    expect replies.count(reply => reply.contains("ok: hello")) == 1
    expect replies.count(reply => reply.contains("no: someone")) == 2
  })
}

test "nonsense disconnects a stranger, but not a racer" {
  with_server(() => {
    connect("stranger")
    reply = write_bytes("stranger", "EHLO there\njoin bo\n", 1s)
    expect reply.bytes() == "* that isn't a command, so goodbye. Connect again, and type: help\n"
    expect reply.is_closed()

    join("ann")
    expect send("ann", "lfet\r\nquit\r") == "no: that isn't a command. Try: help\nok: goodbye"
  })
}

test "a newcomer who is disconnected for a typing mistake is told to connect again" {
  with_server(() => {
    connect("ann")
    expect send("ann", "jion ann").contains("Connect again")
  })
}

type Typed = join | order | misused | nonsense | blank | too_long | quit
type Conversation = List<Typed> where it.size <= 6

table line_for(typed: Typed) -> Text {
  :join     => "join ann"
  :order    => "load"
  :misused  => "cut bow"
  :nonsense => "hello"
  :blank    => ""
  :too_long => "x".repeat(2_000)
  :quit     => "quit"
}

test "whatever is typed, a reply ends with a farewell just when the connection closes" (
  conversation: Conversation,
) {
  with_server(() => {
    connect("ann")
    for typed in conversation {
      reply = write_bytes("ann", "{line_for(typed)}\n", 1s)
      text = reply.bytes().utf8_lossy()
      last = text.lines().last() else panic("there's no reply")
      expect reply.is_closed() == (last == "ok: goodbye" or last.starts_with("* "))
      if reply.is_closed() { break }
    }
  })
}

test "a line that's too long ends the connection" {
  with_server(() => {
    join("ann")
    expect send("ann", "x".repeat(2_000)) == "* that line is too long"
  })
}

test "a line can have 1,024 bytes, and no more" {
  with_server(() => {
    join("ann")
    expect send("ann", "load".pad_end(1_024)) == "ok: you have 8000 units of soap aboard"
    reply = write_bytes("ann", "{"load".pad_end(1_025)}\n", 1s)
    expect reply.bytes() == "* that line is too long\n" and reply.is_closed()
  })
}

test "a racer can be quiet for 30 minutes after their last line, whether or not they're watching" {
  last_line = each("status", "watch 60")
  with_server(() => {
    join("ann")
    wait(20m)
    _ = send("ann", last_line)
    wait(29m + 55s)
    expect not write_bytes("ann", "", 1s).is_closed()

    wait(10s)
    reply = write_bytes("ann", "", 1s)
    expect reply.bytes().ends_with("* you've been quiet for too long\n") and reply.is_closed()
    expect send("other", "join ann").contains("ok: hello, ann")
  })
}

test "on a full pond, a newcomer takes the place of one that has sent nothing for five seconds" {
  farewell = "* the pond is full, so try again later\n"
  with_server(() => {
    names = List.filled_by(499, i => "r{i}")
    for name in names { join(name) }

    connected_at = checkpoint().at
    connect("silent")
    wait(2s - Duration.from_ms(checkpoint().at - connected_at))
    early = write_bytes("early", "", 1s)
    expect early.bytes() == farewell and early.is_closed()

    wait(6s - Duration.from_ms(checkpoint().at - connected_at))
    connect("late")
    evicted = write_bytes("silent", "", 1s)
    expect evicted.bytes() == farewell and evicted.is_closed()
    for name in names { expect send(name, "status").starts_with("ashore") }
  })
}

test "the server won't start without an address, or on a data folder that's in use" {
  with_server(() => {
    bare = run_command("")
    expect bare.exit_code == 2 and bare.stderr.lines().first() == "error: --listen is needed"
    expect run_command("--listen 127.0.0.1:8091").exit_code == 3
    join("ann")
    expect send("ann", "board") == "no laps have been posted yet"
  })
}

test "a shutdown doesn't wait for an idle racer" {
  with_server(() => {
    join("ann")
    since = checkpoint()
    send_sigterm()
    expect since.exit_codes() == [0]
    expect checkpoint().at - since.at < 1000
    expect receive("ann") == "* the pond is closing"
  })
}

test "a racer prepares a boat, and it runs on between commands" {
  with_server(() => {
    join("ann")
    expect send("ann", "cut rear 2") == "ok: the rear notch is 2 wide"
    expect send("ann", "load") == "ok: you have 8000 units of soap aboard"
    expect send("ann", "status")
      == "ashore\nsoap: 8000 spare | left uncut, right uncut, rear 0 (width 2)"
    expect send("ann", "launch").starts_with("ok: you're afloat in lane 3.")
    expect send("ann", "left") == "no: your hull has no left notch"
    expect send("ann", "rear 200") == "ok: 200 in the rear notch, 7800 spare"
    expect send("ann", "rear 7801") == "no: too little soap, 7800 spare. For more, type: load"
    wait(4s)
    expect receive("ann") == "* you've crossed the start line, and the clock is running"
    status = send("ann", "status")
    expect status.contains("(E) at 0.9") and status.contains("rear 0 (width 2)")
  })
}

test "ashore, a wipe keeps the soap, and a new hull has no soap and no notches" {
  with_server(() => {
    join("ann")
    _ = send("ann", "cut rear 2\nload")
    expect send("ann", "wipe") == "ok: your notches are clean, 8000 spare"
    expect send("ann", "fold") == "ok: you fold a new hull"
    expect send("ann", "status") == "ashore\nsoap: 0 spare | left uncut, right uncut, rear uncut"
  })
}

test "a launch says what the boat needs next" {
  with_server(() => {
    join("ann")
    expect send("ann", "launch")
      == "ok: you're afloat in lane 3. Your hull has no rear notch. To go back and cut one, type: lift"
    _ = send("ann", "lift\ncut rear 2")
    expect send("ann", "launch") == "ok: you're afloat in lane 3. To fill up with soap, type: load"
    _ = send("ann", "lift\nload")
    expect send("ann", "launch") == "ok: you're afloat in lane 3. To go forward, type: rear"
  })
}

// Where a racer's own boat is on their map, as a column and a row.
fn cell_of(name: Str) -> (Int, Int) {
  map = send(name, "map")
  for row, line in map.lines() {
    if line.find('@') is some(at) { return (at / 2, row) }
  }

  panic("the map has no boat")
}

fn expect_launch(name: Str, line: Str, lane: Int, column: Int) {
  get_ready(name)
  expect send(name, line) == "ok: you're afloat in lane {lane}. To go forward, type: rear"
  expect cell_of(name) == (column, lane)
}

test "racers who name no lane get the first whose mark is free, or else lane 3" {
  with_server(() => {
    for index, lane in [3, 4, 2, 5, 1, 6] { expect_launch("r{index + 1}", "launch", lane, 11) }

    expect_launch("r7", "launch", 3, 10)
    expect send("r2", "lift") == "ok: your boat is back on the dock"
    expect_launch("r8", "launch", 4, 11)
  })
}

test "racers who name one lane line up behind its mark, and a fifth still gets in" {
  with_server(() => {
    for column in [11, 10, 9, 8] { expect_launch("r{column}", "launch 2", 2, column) }

    get_ready("fifth")
    expect send("fifth", "launch 2").starts_with("ok: you're afloat in lane 2.")
    expect cell_of("fifth") == (12, 2)
    expect send("fifth", "load") == "ok: you have 8000 units of soap aboard"
  })
}

test "racers who launch at once get a lane each" {
  with_server(() => {
    names = ["ann", "bo", "cy"]
    for name in names { get_ready(name) }

    _ = simulate(only: [], () => tasks.map(names, name => send(name, "launch")))
    expect names.map(name => cell_of(name)).sorted() == [(11, 2), (11, 3), (11, 4)]
  })
}

test "racers who give orders at once steer only their own boats" {
  with_server(() => {
    for name in ["ann", "bo"] { launch(name) }
    connect("visitor")
    orders = [("ann", "rear 100"), ("bo", "rear 300"), ("visitor", "rear 500")]
    replies = simulate(only: [], () => tasks.map(orders, ((client, line)) => send(client, line)))
    expect replies == [
      "ok: 100 in the rear notch, 7900 spare",
      "ok: 300 in the rear notch, 7700 spare",
      "no: you have no boat yet. Type: join NAME",
    ]
  })
}

test "the map shows each racer their own boat, and everyone the same film" {
  with_server(() => {
    launch("ann", lane: 1)
    launch("bo", lane: 6)
    mine = send("ann", "map")
    expect mine.lines()[1]
      == "################      @>  S                             ################"
    expect mine.lines()[6].contains("b>  S")
    expect mine.ends_with("gate S: 3 cells, 51 degrees to your right | lap: not started")

    _ = send("bo", "rear 500")
    wait(10s)
    connect("visitor")
    theirs = send("visitor", "")
    expect theirs.lines()[1].contains("a>  S") and theirs.lines()[6].contains("++++")
    expect mine.lines().size <= 23 and mine.lines().all(line => line.size <= 80)
  })
}

test "a watcher gets the map at a steady pace, until they stop it" {
  with_server(() => {
    connect("visitor")
    expect send("visitor", "watch 3").count("outflow") == 1
    wait(10s)
    expect receive("visitor").count("outflow") == 3
    expect send("visitor", "watch off") == "ok: no more maps"
    wait(10s)
    expect receive("visitor") == ""
  })
}

test "watch alone sends the map at once and every two seconds, and anyone can turn it off" {
  with_server(() => {
    connect("visitor")
    expect send("visitor", "watch off") == "ok: no more maps"
    expect send("visitor", "watch 61") == "no: write it as: watch [1-60|off]"

    reply = send("visitor", "watch")
    expect reply.lines().first() == "ok: here's the map every 2s, until you type: watch off"
    expect reply.count("outflow") == 1
    for _ in 0..3 {
      expect receive("visitor") == ""
      expect receive("visitor").count("outflow") == 1
    }

    expect send("visitor", "watch off") == "ok: no more maps"
  })
}

test "a racer who stops reading holds up nobody, and loses their place" {
  with_server(() => {
    join("bo")
    _ = send("bo", "watch 1")
    launch("ann")
    expect sail_until_posted("ann").count("* LAP") == 1
    wait(1m)
    expect send("other", "join bo").contains("ok: hello, bo")
  })
}

// Each is 128 bytes as it's sent, so an outbox holds 512.
fn notice(number: Int) -> Text { "news {number}".pad_end(125, '.') }

// The real server, but after ten seconds that many notices are given out at once.
pub fn serve_with_news(count: Int) {
  _ = tasks.all(
    () => serve(cli.read<Options>("pond").listen),
    () => {
      _ = tasks.sleep(10s)
      shared_state.change(Pond, (race, _) => {
        for number in 0..count { race.tell_everyone(notice(number)) }
      })
    },
  )
}

test "a racer whose news overflows gets what was kept, is told, and loses their place" {
  (count, has_overflowed) = each((512, false), (513, true), (2_000, true))
  scenarios.run(
    () => fake_main(:serve_with_news(count)),
    settings: ["--listen", "127.0.0.1:8090"],
    () => {
      join("bo")
      wait(12s)
      reply = write_bytes("bo", "", 1s)
      kept = List.filled_by(512, number => "* {notice(number)}\n").join("")
      farewell = if has_overflowed { "* you've fallen too far behind\n" } else { "" }
      expect reply.bytes().utf8_lossy() == "{kept}{farewell}"
      expect reply.is_closed() == has_overflowed
      expect send("other", "join bo").contains("ok: hello, bo") == has_overflowed
    },
  )
}

// Steers by the status alone, every three seconds, and returns all that was heard.
fn sail_until(name: Str, is_done: fn(Str) -> Bool) -> Text {
  var heard = ""
  for _ in 0..60 {
    status = send(name, "rear 150\nstatus")
    heard.add("{status}\n")
    if is_done(heard) { return heard }
    if status.cut_text(" degrees to your ") is (before, some(after)) {
      degrees = before.words().last()?.to_int() else panic("the status has no angle")
      side = if after.starts_with("right") { "left" } else { "right" }
      if degrees > 10 { heard.add(send(name, "{side} {min(2 * degrees, 150)}")) }
    }

    wait(2800ms)
  }

  panic("the pilot is lost")
}

fn sail_until_told(name: Str, notice: Str) -> Text {
  sail_until(name, heard => heard.contains(notice))
}

fn sail_until_posted(name: Str) -> Text { sail_until_told(name, "* {name} posted ") }

fn lap_in(heard: Str) -> Text {
  rest = heard.cut_text("* LAP in ").1 else panic("no lap was finished")
  rest.cut('!').0
}

test "a lap goes through each gate, is announced to everyone, and survives a power failure" {
  with_server(() => {
    launch("ann")
    join("bo")
    expect send("bo", "board") == "no laps have been posted yet"
    heard = sail_until_posted("ann")
    gates = heard.split_text("* gate ").list()[1..].map(rest => Text(rest[..1]))
    expect gates == ["1", "2", "3"]
    expect receive("bo") == "* ann posted {lap_in(heard)}"

    power_loss()
    start([])
    connect("later")
    expect send("later", "board soap") == "best laps by soap\n 1. ann              {lap_in(heard)}"
  })
}

test "racers who only launch aren't carried round by one who sails" {
  arrivals = each(["ann", "zed", "bo"], ["bo", "ann", "zed"])
  with_server(() => {
    for name in arrivals {
      if name == "bo" { get_ready(name) } else { join(name) }
      expect send(name, "launch").starts_with("ok:")
    }

    lap = finish_lap("bo")
    wait(10s)
    connect("visitor")
    for ranking in ["time", "soap"] {
      expect send("visitor", "board {ranking}")
        == "best laps by {ranking}\n 1. bo               {lap}"
    }
  })
}

test "a lap's clock keeps real time" {
  with_server(() => {
    launch("ann")
    _ = send("ann", "rear 200")
    wait(5s)
    (began, before) = (checkpoint().at, lap_ms("ann"))
    wait(1m)
    (ended, after) = (checkpoint().at, lap_ms("ann"))
    expect (after - before - (ended - began)).abs() <= 200
  })
}

fn lap_ms(name: Str) -> Int {
  status = send(name, "status")
  clock = status.cut_text("lap: ").1 else panic("the status has no lap")
  tenths = clock.cut('s').0.replace(".", "").to_int() else panic("the lap hasn't started")
  100 * tenths
}

test "while a slow disk saves a lap, the race goes on, and the lap is posted though its racer leaves" {
  with_server(() => {
    launch("ann")
    join("bo")
    set_disk_fault(:slow(6s))
    heard = sail_until_told("ann", "* LAP")
    before = lap_ms("ann")
    wait(1s)
    expect lap_ms("ann") >= before + 1_000
    close("ann")
    expect receive("bo") == ""

    wait(20s)
    expect receive("bo") == "* ann posted {lap_in(heard)}"
    expect send("bo", "board") == "best laps by time\n 1. ann              {lap_in(heard)}"
  })
}

fn finish_lap(name: Str) -> Text { lap_in(sail_until_told(name, "* LAP")) }

test "a lap that's waiting behind another's slow save is posted, though the pond closes" {
  with_server(() => {
    launch("ann")
    set_disk_fault(:slow(2m))
    anns = finish_lap("ann")
    save_began = checkpoint().at - lap_ms("ann")
    _ = send("ann", "lift")
    launch("bo")
    bos = finish_lap("bo")

    // The disk recovers two seconds into the shutdown. That doesn't hurry the save that's under
    // way, so the shutdown begins three seconds before it's due to end.
    wait(117s - Duration.from_ms(checkpoint().at - save_began))
    expect send("bo", "board") == "no laps have been posted yet"
    since = checkpoint()
    _ = tasks.all(
      () => send_sigterm(),
      () => {
        wait(2s)
        set_disk_fault(:ok)
      },
    )
    expect since.exit_codes() == [0]

    start([])
    standings = send("later", "board")
    expect standings.contains("ann              {anns}")
    expect standings.contains("bo               {bos}")
  })
}

test "a disk that hangs holds up a shutdown for five seconds, and the lap is logged" {
  with_server(() => {
    launch("ann")
    set_disk_fault(:slow(10m))
    _ = finish_lap("ann")
    since = checkpoint()
    send_sigterm()
    expect since.exit_codes() == [0] and since.was_logged("can't post a lap")
    expect 5_000 <= checkpoint().at - since.at < 6_000
  })
}

test "a lap that's no better leaves the board alone, and only its racer is told" {
  with_server(() => {
    launch("ann")
    best = lap_in(sail_until_posted("ann"))
    join("bo")

    // The second lap begins with a long stop, and then a wasteful burst.
    _ = send("ann", "lift\nload\nlaunch\nrear 200")
    wait(2m)
    _ = send("ann", "rear 600")
    heard = sail_until_told("ann", "* that doesn't beat your posted laps")
    expect heard.count("* LAP") == 1 and not heard.contains("* ann posted")
    expect send("bo", "board") == "best laps by time\n 1. ann              {best}"
    expect send("bo", "board soap") == "best laps by soap\n 1. ann              {best}"
  })
}

test "if the disk is full, the racer is told so for each lap, and they're settled in order later" {
  with_server(() => {
    launch("ann")
    set_disk_fault(:full)
    lap = lap_in(sail_until_told("ann", not_saved))
    expect send("ann", "board") == "no laps have been posted yet"

    // Her second lap begins with a wasteful spin, and a long stop.
    _ = send("ann", "lift\nload\nlaunch\nrear 200")
    wait(10s)
    _ = send("ann", "left 800")
    wait(2m)
    _ = send("ann", "tow")
    _ = sail_until_told("ann", not_saved)
    _ = send("ann", "lift")
    set_disk_fault(:ok)
    wait(10s)
    expect receive("ann") == "* ann posted {lap}\n* that doesn't beat your posted laps"
  })
}

test "a shutdown gives an unsaved lap one more try, and doesn't wait for the disk to recover" {
  recovers = each(false, true)
  with_server(() => {
    launch("ann")
    set_disk_fault(:full)
    lap = lap_in(sail_until_told("ann", not_saved))
    if recovers { set_disk_fault(:ok) }
    since = checkpoint()
    send_sigterm()
    expect since.exit_codes() == [0] and checkpoint().at - since.at < 1_000
    expect since.was_logged("closing with a lap unsaved") == not recovers

    set_disk_fault(:ok)
    start([])
    expect send("later", "board").contains(lap) == recovers
  })
}

const not_saved = "* your lap isn't saved yet, and will be tried again"

test "laps that the disk refuses are saved once it recovers, even if their racers have left" {
  fault = each(scenarios.DiskFault.full, :error)
  with_server(() => {
    launch("ann")
    wait(1s)
    set_disk_fault(fault)
    anns = sail_until_told("ann", "* LAP") + send("ann", "wipe")
    launch("bo")
    bos = sail_until_told("bo", "* LAP") + send("bo", "wipe")
    expect anns.count(not_saved) == 1 and bos.count(not_saved) == 1

    (began, before) = (checkpoint().at, lap_ms("bo"))
    wait(2m)
    for name in ["ann", "bo"] { expect not receive(name).contains("lap") }
    (ended, after) = (checkpoint().at, lap_ms("bo"))
    expect (after - before - (ended - began)).abs() <= 200
    expect send("ann", "board") == "no laps have been posted yet"

    close("bo")
    set_disk_fault(:ok)
    wait(10s)
    expect receive("ann") == "* ann posted {lap_in(anns)}\n* bo posted {lap_in(bos)}"
    wait(1m)
    expect receive("ann") == ""

    power_loss()
    start([])
    standings = send("later", "board")
    expect standings.contains("ann              {lap_in(anns)}")
    expect standings.contains("bo               {lap_in(bos)}")
  })
}

test "whatever fails at the finish, a lap that's announced as posted is on the board" {
  set_time_limit(120s)
  with_server(() => {
    launch("ann")
    _ = sail_until("ann", heard => {
      heard.cut_text("* gate 3").1 is some(since)
        and [1, 2, 3].any(n => since.contains("gate S: {n} cell"))
    })

    heard = simulate(() => {
      wait(8s)
      receive("ann")
    })

    standings = send("later", "board")
    if heard.contains("* ann posted") { expect standings.contains(lap_in(heard)) }
    expect heard.count("* ann posted") <= 1 and heard.count(not_saved) <= 1
  })
}

const readme: [u8] = embed "../README.md"

test "the example in README.md runs as shown" {
  script: List<(Int, Text)> = [
    (0, "join ann\ncut rear 2\ncut left 2\ncut right 1\nload\nlaunch\nrear 2000"),
    (14_100, "left 300"),
    (26_100, "map\nquit"),
  ]

  with_server(() => {
    began = checkpoint().at
    var heard = List<Text>()
    for (at, lines) in script {
      wait(Duration.from_ms(began + at - checkpoint().at))
      for line in send("ann", lines).lines() { heard.push(line) }
    }

    launched = heard.find_where(line => line.contains("afloat")) else panic("she didn't launch")
    shown = heard[launched..].map(line => "    {line}\n").join("")
    expect readme.contains("Its output ends like this:\n\n{shown}\n")
  })
}

// ## Heats

// Returns the reply, without any news that follows it.
fn reply_to(client: Str, line: Str) -> Text {
  send(client, line).lines().filter(each => not each.starts_with("* ")).join("\n")
}

fn expect_entry(name: Str, line: Str, lane: Int) {
  expect reply_to(name, line) == "ok: you're in the next heat, in lane {lane}"
}

test "a visitor can ask about heats, but can't enter one" {
  with_server(() => {
    connect("visitor")
    expect send("visitor", "heat") == "no heat yet"
    for line in ["enter", "withdraw"] {
      expect send("visitor", line) == "no: you have no boat yet. Type: join NAME"
    }
  })
}

test "a racer with a rear notch can take one lane, if it's open" {
  with_server(() => {
    join("uncut")
    expect send("uncut", "enter") == "no: your hull has no rear notch"

    for name in ["ann", "bo"] { get_ready(name) }
    expect_entry("ann", "enter 5", 5)
    expect reply_to("ann", "enter").starts_with("no: you're in the next heat already")
    expect reply_to("bo", "enter 5") == "no: lane 5 is taken in the next heat"
    expect reply_to("bo", "enter 7") == "no: write it as: enter [1-6]"
    expect reply_to("bo", "withdraw") == "no: you haven't entered the next heat"

    for lane in [3, 4, 2, 1, 6] {
      get_ready("r{lane}")
      expect_entry("r{lane}", "enter", lane)
    }

    expect reply_to("bo", "enter") == "no: every lane is taken in the next heat"
    expect reply_to("ann", "withdraw") == "ok: you're out of the next heat"
    expect_entry("bo", "enter", 5)
    expect reply_to("bo", "heat").contains("\nnext: r1 (1), r2 (2), r3 (3), r4 (4), bo (5), r6 (6)")
  })
}

test "an entrant who refolds keeps her lane, and entering again is refused for want of a notch" {
  with_server(() => {
    get_ready("ann")
    expect_entry("ann", "enter 2", 2)
    expect reply_to("ann", "fold") == "ok: you fold a new hull"
    expect reply_to("ann", "enter") == "no: your hull has no rear notch"
    expect reply_to("ann", "heat").starts_with("no heat yet\nnext: ann (2) in ")
  })
}

test "a racer who disconnects gives up their entry, and the next to take the name has none" {
  with_server(() => {
    for name in ["ann", "bo"] { get_ready(name) }
    expect_entry("ann", "enter", 3)
    close("ann")
    wait(1s)
    get_ready("ann")
    expect reply_to("ann", "withdraw") == "no: you haven't entered the next heat"
    expect_entry("bo", "enter", 3)
  })
}

test "when seven enter at once, six get a lane each" {
  with_server(() => {
    names = List.filled_by(7, i => "r{i}")
    for name in names { get_ready(name) }

    replies = simulate(only: [], () => tasks.map(names, name => reply_to(name, "enter")))
    expect replies.sorted()
      == ["no: every lane is taken in the next heat"]
        + List.filled_by(6, i => "ok: you're in the next heat, in lane {i + 1}")
  })
}

test "friends race a heat and start the next, and a restart forgets all but the lap" {
  with_server(() => {
    for name in ["ann", "bo", "cy"] { get_ready(name) }
    expect send("ann", "enter").lines()
      == ["ok: you're in the next heat, in lane 3", "* a heat starts in 30s. To race, type: enter"]
    expect_entry("bo", "enter", 4)
    wait(30s)
    expect receive("ann") == "* 5s to the heat\n* GO! To go forward, type: rear"
    expect receive("cy") == "* a heat starts in 30s. To race, type: enter"
    for line in ["status", "map"] {
      expect reply_to("bo", line).contains("lap: not started\nheat: place 1 of 2 at ")
    }

    expect_entry("ann", "enter", 3)
    expect_entry("cy", "enter", 4)
    _ = send("bo", "lift")
    expect send("cy", "heat").ends_with("  - bo               retired\nnext: ann (3), cy (4)")

    heard = sail_until_posted("ann")
    after = heard.cut_text("* ann finished the heat in ").1 else panic("ann didn't finish")
    expect receive("cy").lines() == [
      "* last heat",
      "*  1. ann              finished in {after.cut('\n').0}",
      "*   - bo               retired",
      "* a heat starts in 30s. To race, type: enter",
      "* ann posted {lap_in(heard)}",
    ]

    wait(30s)
    expect send("bo", "heat")
      .ends_with("ann              no gate yet\n 1. cy               no gate yet")

    power_loss()
    start([])
    connect("later")
    expect send("later", "heat") == "no heat yet"
    expect send("later", "board") == "best laps by time\n 1. ann              {lap_in(heard)}"
  })
}

test "when a heat's racers all lift or disconnect at once, its result is sent once" {
  with_server(() => {
    names = ["ann", "bo", "cy"]
    for name in names {
      get_ready(name)
      _ = send(name, "enter")
    }

    wait(30s)
    join("onlooker")
    _ = simulate(
      only: [],
      () => tasks.map(names, name => send(name, if name == "ann" { "lift" } else { "quit" })),
    )
    wait(5m)
    expect receive("onlooker").lines() == [
      "* last heat",
      "*   - cy               retired",
      "*   - ann              retired",
      "*   - bo               retired",
    ]
  })
}

// ## Tows

test "a tow is refused until there's a boat that has crossed the start line, and changes nothing" {
  with_server(() => {
    connect("visitor")
    expect send("visitor", "tow") == "no: you have no boat yet. Type: join NAME"

    get_ready("ann")
    ashore = send("ann", "map")
    expect send("ann", "tow") == "no: your boat is ashore. To put it on the water, type: launch"
    expect send("ann", "map") == ashore

    _ = send("ann", "launch")
    afloat = send("ann", "map")
    expect send("ann", "tow") == "no: you haven't crossed the start line since your launch"
    expect send("ann", "tow 2") == "no: write it as: tow"
    expect send("ann", "map") == afloat
  })
}

test "a lap with a tow in it is posted like any other" {
  with_server(() => {
    launch("ann")
    _ = sail_until_told("ann", "* gate 2")
    wait(20s)
    before = lap_ms("ann")
    expect send("ann", "tow") == "ok: you're back at gate 2"
    expect cell_of("ann") == (18, 14) and lap_ms("ann") >= before
    heard = sail_until_posted("ann")
    expect heard.count("* gate") == 1 and heard.contains("* gate 3")
    expect send("ann", "board") == "best laps by time\n 1. ann              {lap_in(heard)}"
  })
}

test "racers who are towed to one gate at once get a place each" {
  with_server(() => {
    names = ["ann", "bo", "cy"]
    for index, name in names {
      launch(name, lane: 2 * index + 1)
      _ = send(name, "rear 500")
    }

    wait(15s)
    replies = simulate(only: [], () => tasks.map(names, name => reply_to(name, "tow")))
    expect replies.all(reply => reply == "ok: you're back at gate S")
    expect names.map(name => cell_of(name)).sorted() == [(13, 3), (13, 4), (13, 5)]
  })
}
