// How reports age while a hut runs, and while it's off.
import server/scenarios { move_clock, power_loss, set_disk_fault, start, wait }
import ../main { cut_power_for, with_hut }
import ../wardens { age_of_first_report, ask }

with scenarios

test "a report ages and expires by the time that it's held, whatever the calendar says" {
  with_hut(() => {
    expect ask("POST col 64s x") == "OK"
    move_clock(each(24h, -24h))
    wait(63s)
    expect age_of_first_report() == "63s"
    wait(1s)
    expect ask("READ 1\nINBOX") == "ERR missing\nOK 0"
  })
}

test "time spent powered off counts, and a calendar that makes no sense counts as an hour" {
  (jump, age) = each((0s, "183s"), (-48h, "3670s"), (24h * 365 * 50, "3670s"))
  with_hut(() => {
    expect ask("POST col 1d x") == "OK"
    wait(63s)
    power_loss()
    wait(2m)
    move_clock(jump)
    start([])
    expect age_of_first_report() == age
  })
}

test "a hut that ignores its calendar keeps its reports when that jumps" {
  with_hut(["--ignore-calendar", "--assumed-downtime", "10m"], () => {
    expect ask("POST col 1d x") == "OK"
    wait(3s)
    move_clock(24h * 30)
    cut_power_for(0s)
    expect age_of_first_report() == "610s"
  })
}

test "a restart doesn't make a report younger, even if the calendar loses the last few seconds" {
  with_hut(() => {
    expect ask("POST col 1d x") == "OK"
    wait(64s)
    expect age_of_first_report() == "64s"
    move_clock(-4s)
    cut_power_for(0s)
    expect age_of_first_report() == "70s"
  })
}

test "no age is given out that a restart could take back" {
  with_hut(() => {
    expect ask("POST col 1d x") == "OK"
    set_disk_fault(:full)
    wait(1m)
    expect ask("READ 1") == "ERR disk"
    set_disk_fault(:ok)
    expect age_of_first_report() == "60s"
  })
}
