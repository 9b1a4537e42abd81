// The cargo's memory of reports that have expired, so that a younger copy can't bring one back.
import server/store
import ./admission { ReportId }
import ./age { Life }
import ./downtime { Batch, Shift }

const max_remembered = 100_000

data ExpiryIndexes { end: store.Index<(Int, u64)> }

ExpiryIndexes is store.Indexes<ReportId, Life> {
  // `deadline` wouldn't put in order the reports that expired before the hut first ran.
  fn add_keys(edit self, _id: ReportId, life: Life) {
    end = life.born + life.lifetime_ms
    @end.add((Int(end >> 64), u64.wrap(end)))  // An i128 can't be a key, but its halves can.
  }
}

pub type Expired {
  lives: store.Table<ReportId, Life, store.InMemory, ExpiryIndexes> = store.Table(),
}

pub Expired is store.Tables

pub fn Expired.new() -> Expired { Expired {} }

pub fn Expired.has(self, id: ReportId) -> Bool { @lives.has(id) }

pub fn Expired.is_full(self) -> Bool { @lives.size() >= max_remembered }

// Past the limit, it forgets the report that expired longest ago, which may be this one.
pub fn Expired.add(edit self, id: ReportId, life: Life, limit: Size = max_remembered) {
  // Nothing is forgotten below the limit.
  claim if (old @lives).size() < limit {
    every it: ReportId { @has(it) == (it == id or (old self).has(it)) }
  }

  claim every it: ReportId {
    if @has(it) { it == id or (old self).has(it) }
  }

  claim min((old @lives).size(), limit) <= @lives.size() <= max((old @lives).size(), limit)

  @lives.put(id, life)
  if @lives.size() <= limit { return }
  [oldest] = @lives.all_by(it => it.end).limit(1).keys() else panic("there's at least this one")
  @lives.remove(oldest)
}

// This keeps them in order with the reports that the same correction expires.
pub fn Expired.correct(edit self, batch: Batch, shift: Shift) {
  claim every id: ReportId { @has(id) == (old self).has(id) }

  lives = copy @lives
  for row in lives.all().from(batch.from).before(batch.until) {
    @lives.put(row.key(), shift.apply(row.value()))
  }
}

pub fn Expired.ids_from(self, first: ReportId, count: Size) -> List<ReportId> {
  @lives.all().from(first).limit(count).keys()
}

pub fn Expired.forgets_only_when_full(self, before: Expired) -> Bool {
  @is_full() or @lives.all_changes(before.lives, (_, _, now) => now is not none)
}
