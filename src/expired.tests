fn id(sequence: Int) -> ReportId {
  ReportId { source: "dtn://peak/", created: 0, sequence: u64(sequence) }
}

test "past the limit, the reports that expired longest ago are forgotten" (lives: List<Life>) {
  var expired = Expired()
  for i, life in lives { expired.add(id(i), life, 3) }
  ends = lives.map(life => life.born + life.lifetime_ms).sorted()
  kept = expired.lives.all().values().map(life => life.born + life.lifetime_ms)
  expect kept.sorted() == ends.last_items(3)
}

test "100,000 reports are remembered, and no more" {
  set_time_limit(120s)
  var expired = Expired()
  for i in 0..=100_000 {
    expired.add(id(i), Life { born: i - 200_000, lifetime_ms: 1 })
  }

  expect expired.is_full() and not expired.has(id(0)) and expired.has(id(1))
}

test "the store's rules catch a report that's forgotten below the limit" {
  var before = Expired()
  before.add(id(1), Life.on_arrival(1, 9, 0))

  (limit, is_allowed) = each((1, false), (2, true))
  var after = copy before
  after.add(id(2), Life.on_arrival(1, 5, 0), limit)
  expect after.forgets_only_when_full(before) == is_allowed
}

test "a correction keeps the order in which reports expired" {
  shift = Shift { run: 100, ms: 1000, latest: 100 }
  var expired = Expired()
  expired.add(id(1), Life.on_arrival(1, 9, 0))
  expired.correct(Batch { from: id(0), until: none }, shift)
  expired.add(id(2), shift.apply(Life.on_arrival(500, 0, 0)), 1)
  expect expired.has(id(2)) and not expired.has(id(1))
}
