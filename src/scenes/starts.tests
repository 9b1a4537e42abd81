// Starts that fail, which mustn't count.
import net
import server/scenarios { listen_at, start, wait }
import ../main { arguments, dateless, with_hut }
import ../neighbors { passed_ages }
import ../wardens { are_about, ask, listed, listed_ages }

with scenarios

// Tries to start a hut that's stopped, while something else has one of its ports.
fn fail_to_start(options: [Str], taken_port: net.Port) {
  listen_at("squatter", taken_port)
  wait(10ms)
  expect scenarios.run_command(arguments(options).join(" ")).exit_code == 1
  scenarios.close("squatter")
  wait(10ms)
}

test "a hut whose first start couldn't listen has never been off" {
  with_hut(autostart: false, () => {
    taken_port = each(net.Port(4556), 8090)
    simulate(only: [], () => fail_to_start([], taken_port))
    start(arguments().map(word => "{word}"))
    expect ask("DOWNTIME 5h") == "ERR downtime"
  })
}

type Start = desk_in_use | listen_in_use | killed_at_once
type Starts = List<Start> where it.size <= 4

// Only a start that listens on both ports ends a time off, and so adds an assumed hour.
test "whatever starts are tried, just those that listen count" (starts: Starts) {
  set_time_limit(120s)
  with_hut(dateless, () => {
    expect ask("POST col 2d Soup\nPOST lake 2d Rope") == "OK\nOK"
    scenarios.kill()
    simulate(
      only: [],
      () => for it in starts {
        match it {
          :desk_in_use => fail_to_start(dateless, 8090)
          :listen_in_use => fail_to_start(dateless, 4556)
          :killed_at_once => {
            start([])
            scenarios.kill()
          }
        }
      },
    )

    start([])
    earlier = starts.count(it => it is :killed_at_once)
    expect are_about(listed_ages(), [3600 * (earlier + 1)], earlier + 1)
    expect ask("DOWNTIME 1m") == "OK"
    expect are_about(listed_ages() + passed_ages("lake"), [3600 * earlier + 60; 2], earlier + 1)
  })
}

test "a second hut exits with 3 if its data is in use, and with 2 for a bad option" {
  (options, exit_code) = each(
    ("--node lake --data data", 3),
    ("--node dtn://col/snow --data other", 2),
    ("--node lake --data other --transfer-mru 1023", 2),
  )
  with_hut(() => {
    expect ask("POST col 1h Ice") == "OK"
    second = scenarios.run_command("{options} --desk 8091 --listen 127.0.0.1:4566")
    expect second.exit_code == exit_code and listed("INBOX") == ["1 Ice"]
  })
}
