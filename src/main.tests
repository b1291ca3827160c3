// These tests run the real main on a simulated network and clock.
import tasks
import server/scenarios { checkpoint, close, send_sigterm, wait, write_bytes }

with scenarios

fn with_server(scenario: fn()) {
  scenarios.run(main, settings: ["--listen", "127.0.0.1:8090"], scenario)
}

// Returns what has arrived on the named connection, or arrives within a second.
fn receive(client: Str) -> Text { write_bytes(client, "", 1s).bytes().utf8_lossy().trim_end() }

fn send(client: Str, lines: Str) -> Text {
  write_bytes(client, "{lines}\n", 1s).bytes().utf8_lossy().trim_end()
}

fn connect(client: Str) { expect receive(client).starts_with("Welcome") }

fn join(name: Str) {
  connect(name)
  expect send(name, "join {name}").starts_with("ok: hello, {name}")
}

fn launch(name: Str, lane: Int = 3) {
  join(name)
  expect send(name, "cut rear 2\ncut left 2\ncut right 1\nload\nlaunch {lane}").count("ok:") == 5
}

test "a name is held until its connection ends" {
  with_server(() => {
    join("ann")
    expect send("ann", "join bo") == "no: you have joined already"
    connect("other")
    expect send("other", "join ANN") == "no: someone at the pond has that name"
    close("ann")
    wait(1s)
    expect send("other", "join ann").starts_with("ok: hello, ann")
  })
}

test "when several ask for a name at once, just one gets it" {
  with_server(() => {
    replies = simulate(only: [], () => tasks.map_index(3, i => send("client-{i}", "join ann")))
    expect replies.count(reply => reply.contains("ok: hello")) == 1
    expect replies.count(reply => reply.contains("no: someone")) == 2
  })
}

test "nonsense disconnects a stranger, but not a racer" {
  with_server(() => {
    connect("stranger")
    reply = write_bytes("stranger", "EHLO there\njoin bo\n", 1s)
    expect reply.bytes() == "no: that isn't a command. Try: help\n"
    expect reply.is_closed()

    join("ann")
    expect send("ann", "lfet\r\nquit\r") == "no: that isn't a command. Try: help\nok: goodbye"
  })
}

test "a line that's too long ends the connection" {
  with_server(() => {
    join("ann")
    expect send("ann", "x".repeat(2_000)) == "* that line is too long"
  })
}

test "a shutdown doesn't wait for an idle racer" {
  with_server(() => {
    join("ann")
    since = checkpoint()
    send_sigterm()
    expect since.exit_codes() == [0]
    expect checkpoint().at - since.at < 1000
    expect receive("ann") == "* the pond is closing"
  })
}

test "a racer prepares a boat, and it runs on between commands" {
  with_server(() => {
    join("ann")
    expect send("ann", "cut rear 2") == "ok: the rear notch is 2 wide"
    expect send("ann", "load") == "ok: you have 8000 units of soap aboard"
    expect send("ann", "status")
      == "ashore\nsoap: 8000 spare | left uncut, right uncut, rear 0 (width 2)"
    expect send("ann", "launch").starts_with("ok: you're afloat in lane 3.")
    expect send("ann", "left") == "no: your hull has no left notch"
    expect send("ann", "rear 200") == "ok: 200 in the rear notch, 7800 spare"
    expect send("ann", "rear 7801") == "no: too little soap, 7800 spare. For more, type: load"
    wait(4s)
    expect receive("ann") == "* you've crossed the start line, and the clock is running"
    status = send("ann", "status")
    expect status.contains("(E) at 0.9") and status.contains("rear 0 (width 2)")
  })
}

test "racers who give orders at once steer only their own boats" {
  with_server(() => {
    for name in ["ann", "bo"] { launch(name) }
    connect("visitor")
    orders = [("ann", "rear 100"), ("bo", "rear 300"), ("visitor", "rear 500")]
    replies = simulate(only: [], () => tasks.map(orders, ((client, line)) => send(client, line)))
    expect replies == [
      "ok: 100 in the rear notch, 7900 spare",
      "ok: 300 in the rear notch, 7700 spare",
      "no: you have no boat yet. Type: join NAME",
    ]
  })
}

test "the map shows each racer their own boat, and everyone the same film" {
  with_server(() => {
    launch("ann", lane: 1)
    launch("bo", lane: 6)
    mine = send("ann", "map")
    expect mine.lines()[1]
      == "################      @>  S                             ################"
    expect mine.lines()[6].contains("b>  S")
    expect mine.ends_with("gate S: 3 cells, 51 degrees to your right | lap: not started")

    _ = send("bo", "rear 500")
    wait(10s)
    connect("visitor")
    theirs = send("visitor", "")
    expect theirs.lines()[1].contains("a>  S") and theirs.lines()[6].contains("++++")
    expect mine.lines().size <= 23 and mine.lines().all(line => line.size <= 80)
  })
}
