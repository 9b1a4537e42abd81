// Setting up sessions, keeping them alive and ending them.
import server/scenarios { checkpoint, listen_at, send_sigterm, wait, write_bytes }
import ../main { with_hut }
import ../messages { Extension, Init, Message }
import ../neighbors { accept, bring, dial, hear, init, join, join_with, offered, parse_all, tell }
import ../samples { report }
import ../wardens { ask }

with scenarios

test "a session is set up, and ends with a reply to SESS_TERM" {
  with_hut(() => {
    dial("peak")
    expect write_bytes("peak", "dtn", 1s).bytes() == []
    expect write_bytes("peak", ['!', 4, 1], 1s).bytes() == ['d', 't', 'n', '!', 4, 0]
    [:init(theirs)] = tell("peak", [:init(init("peak"))]) else panic("no SESS_INIT")
    expect theirs.node_id == "dtn://col/" and theirs.keepalive_seconds == 30
    expect tell("peak", [:init(init("peak"))]) == [:reject(:unexpected, 7)]
    reply = write_bytes("peak", Message.term(:busy, false).encode(), 1s)
    expect parse_all(reply.bytes()) == [:term(:busy, true)] and reply.is_closed()
  })
}

test "another protocol gets no reply, and another version is told so" {
  with_hut(() => {
    dial("stranger")
    silence = write_bytes("stranger", "SSH-2.0\r\n", 1s)
    expect silence.bytes() == [] and silence.is_closed()

    dial("elder")
    reply = write_bytes("elder", ['d', 't', 'n', '!', 3, 0], 1s)
    expect reply.bytes() == ['d', 't', 'n', '!', 4, 0, 5, 0, 2] and reply.is_closed()
  })
}

test "terms that can't be met end the session" {
  critical = Extension { is_critical: true, kind: 99, value: [] }
  offer =
    each(init("col"), init("a b"), init("peak", 0), Init { ..init("peak"), extensions: [critical] })
  with_hut(() => expect join_with("peak", offer) == [:term(:contact_failure, false)])
}

test "a message of an unknown type is rejected, and closes the connection" {
  with_hut(() => {
    _ = join("peak")
    reply = write_bytes("peak", [99, 4], 1s)
    expect parse_all(reply.bytes()) == [:reject(:type_unknown, 99)] and reply.is_closed()
  })
}

test "keepalives go out at the shorter interval, and silence ends the session" {
  with_hut(() => {
    _ = join_with("peak", Init { ..init("peak"), keepalive_seconds: 10 })
    wait(10s)
    expect tell("peak", [:keepalive]) == [:keepalive]
    wait(18s)
    expect hear("peak") == [:keepalive]
    wait(2s)
    expect hear("peak") == [:keepalive, :term(:idle_timeout, false)]
  })
}

test "a shutdown ends each session with SESS_TERM" {
  with_hut(() => {
    _ = join("peak")
    since = checkpoint()
    send_sigterm()
    expect since.exit_codes() == [0]
    expect hear("peak") == [:term(:unknown, false)]
  })
}

// ## Calling

test "a hut calls until its neighbor answers, speaks first, and says goodbye at a shutdown" {
  with_hut(["--neighbor", "127.0.0.1:9000"], () => {
    expect ask("POST lake 1h Ice") == "OK"
    wait(5m)
    listen_at("lake", 9000)
    expect write_bytes("lake", [], 31s).bytes() == messages.contact_header
    expect parse_all(write_bytes("lake", messages.contact_header, 1s).bytes()) is [:init(_)]
    heard = tell("lake", [:init(init("lake"))])
    expect offered(heard).payload == "Ice" and accept("lake", heard) == []
    expect bring("lake", report("col", "Thanks"))

    since = checkpoint()
    send_sigterm()
    expect since.exit_codes() == [0]
    expect hear("lake") == [:term(:unknown, false)]
  })
}
