// The run began at 1000, and each report lives for 2000 ms.
fn carried(age_ms: Size) -> Life { Life.on_arrival(2000, u64(age_ms), 0) }

fn came_since(age_ms: u64) -> Life { Life.on_arrival(2000, age_ms, 1000, 1000) }

fn shifted(life: Life, ms: Int) -> Life { Shift { run: 1000, ms, latest: 1100 }.apply(life) }

expect shifted(carried(0), 500).age_at(1000) == 1500
expect shifted(carried(0), -500).age_at(1000) == 500
expect shifted(came_since(7), 500) == came_since(7)
expect shifted(came_since(7), -500) == came_since(7)

test "the older of a corrected copy and one that came since counts" {
  (ms, age_ms) = each((900, 1900), (500, 1500), (100, 1500), (-500, 1500))
  var life = carried(0)
  life.learn_from(came_since(1500))
  expect shifted(life, ms).age_at(1000) == u64(age_ms)
  expect shifted(shifted(life, 900), ms - 900) == shifted(life, ms)
}

test "a lower figure leaves alone a report that may have expired" {
  expect shifted(carried(900), -500).age_at(1000) == 1400
  expect shifted(carried(901), -500) == carried(901)
}

test "the oldest report that there can be expires, however often it's shifted" {
  most = u64.max_value()
  life = shifted(Life.on_arrival(most, most, 0), 1 << 40)
  expect life.has_expired(0) and shifted(shifted(life, 1 << 40), -(1 << 40)).has_expired(0)
}

test "a figure replaces the last one for the same run only" {
  (run, ms) = each((1000, 20), (500, 50))
  correction = Correction { run: 1000, added_ms: 50 }
  expect correction.shift_from(Correction { run, added_ms: 30 }, 0).ms == ms
}

test "the store's rule allows no more youth than was taken off, and none past expiry" {
  (ms, was, now, is_allowed) = each(
    (-5, 900, 895, true),
    (-5, 900, 894, false),
    (-5, 901, 900, false),
    (0, 900, 899, false),
    (5, 900, 899, false),
    (0, 900, 901, true),
  )
  expect Shift { run: 1000, ms, latest: 1100 }.allows(carried(now), carried(was)) == is_allowed
}
