// These tests run the real main on a simulated network and clock.
import tasks
import server/scenarios { checkpoint, close, send_sigterm, wait, write_bytes }

with scenarios

fn with_server(scenario: fn()) {
  scenarios.run(main, settings: ["--listen", "127.0.0.1:8090"], scenario)
}

// Returns what has arrived on the named connection, or arrives within a second.
fn receive(client: Str) -> Text { write_bytes(client, "", 1s).bytes().utf8_lossy().trim_end() }

fn send(client: Str, lines: Str) -> Text {
  write_bytes(client, "{lines}\n", 1s).bytes().utf8_lossy().trim_end()
}

fn connect(client: Str) { expect receive(client).starts_with("Welcome") }

fn join(name: Str) {
  connect(name)
  expect send(name, "join {name}").starts_with("ok: hello, {name}")
}

test "a name is held until its connection ends" {
  with_server(() => {
    join("ann")
    expect send("ann", "join bo") == "no: you have joined already"
    connect("other")
    expect send("other", "join ANN") == "no: someone at the pond has that name"
    close("ann")
    wait(1s)
    expect send("other", "join ann").starts_with("ok: hello, ann")
  })
}

test "when several ask for a name at once, just one gets it" {
  with_server(() => {
    replies = simulate(only: [], () => tasks.map_index(3, i => send("client-{i}", "join ann")))
    expect replies.count(reply => reply.contains("ok: hello")) == 1
    expect replies.count(reply => reply.contains("no: someone")) == 2
  })
}

test "nonsense disconnects a stranger, but not a racer" {
  with_server(() => {
    connect("stranger")
    reply = write_bytes("stranger", "EHLO there\njoin bo\n", 1s)
    expect reply.bytes() == "no: that isn't a command. Try: help\n"
    expect reply.is_closed()

    join("ann")
    expect send("ann", "lfet\r\nquit\r") == "no: that isn't a command. Try: help\nok: goodbye"
  })
}

test "a line that's too long ends the connection" {
  with_server(() => {
    join("ann")
    expect send("ann", "x".repeat(2_000)) == "* that line is too long"
  })
}

test "a shutdown doesn't wait for an idle racer" {
  with_server(() => {
    join("ann")
    since = checkpoint()
    send_sigterm()
    expect since.exit_codes() == [0]
    expect checkpoint().at - since.at < 1000
    expect receive("ann") == "* the pond is closing"
  })
}
