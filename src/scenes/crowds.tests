// More neighbors than the cargo keeps a record of.
import server/scenarios { wait }
import ../bundle { Bundle }
import ../main { with_hut }
import ../messages { Message }
import ../neighbors { accept, collect, hang_up, init, join, join_with, offered, tell }
import ../samples { texts }
import ../wardens { ask }

with scenarios

test "between contacts, a hut remembers what the latest 64 neighbors have" {
  with_hut(() => {
    expect ask("POST all 1d Ice") == "OK"
    for i in 1..=65 {
      expect texts(collect("hut{i}")) == ["Ice"]
      hang_up("hut{i}")
    }

    expect join("hut2") == [] and texts(collect("hut1")) == ["Ice"]
  })
}

// Lake's side of a session in which it has been offered at most one transfer of one segment.
data Contact { heard: List<Message>, taken: List<Bundle> = [] }

// Returns false if there's nothing to answer.
fn Contact.answer(edit self, refuses: Bool = false) -> Bool {
  [:segment(segment)] = @heard else return false
  piece = offered(@heard)
  expect not @taken.any(it => it.primary == piece.primary)
  if refuses {
    @heard = tell("lake", [:refuse(:no_resources, segment.transfer)])
  } else {
    @taken.push(piece)
    @heard = accept("lake", @heard)
  }

  true
}

fn Contact.wait_for_retry(edit self) {
  wait(5m)
  @heard.append(tell("lake", [:keepalive]))
}

type CrowdStep = lake_takes | lake_refuses | lake_waits | crowd_takes_all
type CrowdSteps = List<CrowdStep> where it.size <= 6

// A crowd is enough to push lake out of the saved record of who has what.
test "whatever crowds come, a connected neighbor is sent each byte once" (steps: CrowdSteps) {
  set_time_limit(300s)
  text = "0123456789".repeat(15)
  with_hut(() => {
    expect ask("UPLOAD all 1d 0\nPOST all 1d {text}\nPOST lake 1d {text}") == "OK\nOK\nOK"
    var lake = Contact { heard: join_with("lake", init("lake", transfer_mru: 200)) }
    for i, step in steps {
      match step {
        :lake_takes | :lake_refuses => _ = lake.answer(step is :lake_refuses)
        :lake_waits => lake.wait_for_retry()
        :crowd_takes_all => for name in List.filled_by(64, n => "hut{i}-{n}") {
          expect collect(name).size >= 2
          scenarios.close(name)
        }
      }
    }

    for _ in 0..2 {
      while lake.answer() {}
      lake.wait_for_retry()
    }

    pieces = lake.taken.sorted_by(it => it.primary.sequence)
    expect pieces[0].payload.is_empty() and pieces.flat_map(it => it.payload) == text + text
    expect lake.heard == [] and ask("CARGO").starts_with("OK 2 ")
  })
}
