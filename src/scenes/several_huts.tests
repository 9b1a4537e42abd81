// Real huts on several machines.
import net
import server/listener
import server/scenarios { host, main_host, TestHost, wait }
import ../main { restart, with_hut }
import ../wardens { ask, listed }

with scenarios

// Sends a command to the desk on another machine, and returns the last of `lines` lines of reply.
fn ask_at(machine: TestHost, command: Str, lines: Size = 1) -> Text {
  machine.run_function(() => {
    socket = net.connect("127.0.0.1", 4557)
    var connection = listener.wrap_outgoing(socket.id(), 10s)
    connection.send("{command}\n")
    for _ in 1..lines { connection.skip_line() }
    connection.read_line(2000).utf8_lossy()
  })
}

// The only way from col, which is the main machine, to lake is through pass.
test "whatever fails, a report crosses two links in fragments and is delivered once" {
  set_time_limit(120s)
  text = "0123456789".repeat(150)
  with_hut(() => {
    lake = host("lake")
    lake.start_service("--node lake --listen 0.0.0.0:4556")
    calls = "--neighbor {lake.address()}:4556 --neighbor {main_host().address()}:4556"
    host("pass").start_service("--node pass --listen 0.0.0.0:4556 --transfer-mru 1024 {calls}")
    wait(1s)
    reply = simulate(() => {
      answer = ask("POST lake 1d {text}")
      wait(1s)
      answer
    })

    // A transfer that was refused for want of disk is tried again after five minutes.
    for _ in 0..20 {
      if ask_at(lake, "INBOX") != "OK 0" { break }
      wait(20s)
    }

    if reply != "OK" and ask_at(lake, "INBOX") == "OK 0" { return }
    expect ask_at(lake, "INBOX") == "OK 1" and ask_at(lake, "READ 1", 2) == text
  })
}

test "a notice goes round a ring once, outlasts restarts, and reaches a hut that comes later" {
  with_hut(() => {
    expect ask("POST all 2d The bridge is out") == "OK"
    for command in ["INBOX", "NOTICES"] {
      expect ask(command) == "OK 1\n1 dtn://col/ 0s 17 The bridge is out"
    }

    (lake, glen, moor) = (host("lake"), host("glen"), host("moor"))
    options = "--listen 0.0.0.0:4556 --neighbor {main_host().address()}:4556"
    lake.start_service("--node lake {options}")
    glen.start_service("--node glen {options} --neighbor {lake.address()}:4556")
    for restarts in [false, true] {
      if restarts {
        for machine in [lake, glen] { machine.kill() }
        restart()
        for machine in [lake, glen] { machine.start() }
      }

      wait(40s)
      expect listed("NOTICES") == ["1 The"] and ask("CARGO").starts_with("OK 1 ")
      for machine in [lake, glen] {
        expect ask_at(machine, "NOTICES") == "OK 1"
          and ask_at(machine, "CARGO").starts_with("OK 1 ")
      }
    }

    moor.start_service("--node moor --listen 0.0.0.0:4556 --neighbor {glen.address()}:4556")
    wait(5s)
    expect ask_at(moor, "NOTICES", 2).ends_with(" 17 The bridge is out")
  })
}
