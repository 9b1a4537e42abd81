expect Life.on_arrival(100, 40, 1000).age_at(1060) == 100
expect Life.on_arrival(100, 40, 1000).age_at(1061) is none
expect Life.on_arrival(0, 0, 5).age_at(5) == 0
expect Life.on_arrival(u64.max_value(), u64.max_value(), 0).age_at(0) == u64.max_value()
expect Life.on_arrival(u64.max_value(), u64.max_value(), 0).has_expired(1)

test "a life keeps the latest run's copies apart from the earlier ones, in any order" {
  arrivals: [(Run, u64); 4] = [(0, 30), (100, 150), (200, 220), (200, 210)]
  lives = arrivals.map(((run, age_ms)) => Life.on_arrival(1000, age_ms, run, run))
  first = each(0..4)
  var life = copy lives[first]
  for i in 1..4 { life.learn_from(lives[(first + i) % 4]) }
  expect life.born == -50
  expect life.copies_in(200) == Copies { run: 200, earlier: -50, during: -20 }
  expect life.copies_in(300) == Copies { run: 300, earlier: -50 }
}

fn resumed_after(gap: Duration) -> HutTime? {
  date = Moment.from_seconds(1_800_000_000)
  Mark { time: 500, date }.resume(date + gap, 1h)
}

expect resumed_after(0s) == 10_500
expect resumed_after(2m) == 120_500
expect resumed_after(24h * 200) == 200 * 86_400_000 + 500
expect resumed_after(-1s) == 3_610_500
expect resumed_after(24h * 365 * 57) == 3_610_500
