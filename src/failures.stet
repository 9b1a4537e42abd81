// Which bundles have failed with each neighbor, and whose turn is next. A restart forgets them.
import ./cargo { Cargo }
import ./endpoint { Endpoint }

// A cargo has at most 100,000 bundles, so one neighbor's always fit.
pub data Limits { standings: Size = 1_000_000, neighbors: Size = 10_000 }

pub shared port Failures = Ledger { line_up, note_start, note_refusal, note_taken, trim }

// Failed parcels are offered in the order of their turns.
type Standing = unanswered | failed(turn: Int)

data Record { standings: Map<Int, Standing> = Map(), last_turn: Int = 0 }

pub type Ledger { records: Map<Endpoint, Record> = Map(), last_turn: Int = 0 }

pub fn Ledger.new() -> Ledger { Ledger {} }

// Returns the parcels that have failed with a neighbor, in turn.
pub fn Ledger.line_up(edit self, neighbor: Endpoint, cargo: Cargo) -> List<Int> {
  edit record = @records.get(neighbor) else return []
  record.drop_gone(cargo)
  var line = List<(Int, Int)>()
  for parcel, standing in record.standings {
    if standing is :failed(turn) { line.push((turn, parcel)) }
  }

  line.sorted().map(((_, parcel)) => parcel)
}

// A transfer counts as broken until it's answered, since a link can be dead for minutes before its
// session ends, and the next contact may have begun by then.
//
// A failed parcel loses its place only if it leads this contact's failed ones. Otherwise one that
// always began just as the link dropped would never get a fair try.
pub fn Ledger.note_start(edit self, neighbor: Endpoint, parcel: Int, leads_failed: Bool) {
  match @records.get(neighbor)?.standings.get(parcel) {
    none => @put(neighbor, parcel, :unanswered)
    some(:unanswered) => @send_to_back(neighbor, parcel)
    some(:failed(_)) => if leads_failed { @send_to_back(neighbor, parcel) }
  }
}

pub fn Ledger.note_refusal(edit self, neighbor: Endpoint, parcel: Int) {
  @send_to_back(neighbor, parcel)
}

// The neighbor has taken the parcel, or a fragment of it.
pub fn Ledger.note_taken(edit self, neighbor: Endpoint, parcel: Int) {
  if edit @records.get(neighbor) is some(record) { record.standings.swap_remove(parcel) }
}

fn Ledger.send_to_back(edit self, neighbor: Endpoint, parcel: Int) {
  @put(neighbor, parcel, :failed(@last_turn))
}

fn Ledger.put(edit self, neighbor: Endpoint, parcel: Int, standing: Standing) {
  edit record = @records.get_or_insert(neighbor, Record {})
  record.standings[parcel] = standing
  record.last_turn = @last_turn
  @last_turn += 1
}

// Past a limit, it forgets the bundles that are gone. If that's not enough, it forgets the
// neighbors that were last offered something longest ago.
pub fn Ledger.trim(edit self, cargo: Cargo, limits: Limits) {
  if @records.size <= limits.neighbors and @standing_count() <= limits.standings { return }
  for _, edit record in @records { record.drop_gone(cargo) }
  @records.retain((_, record) => not record.standings.is_empty())

  var count = @standing_count()
  by_age = @records.map((neighbor, record) => (record.last_turn, neighbor)).sorted_by(it => it.0)
  for (_, neighbor) in by_age {
    if @records.size <= limits.neighbors and count <= limits.standings { return }
    if @records.swap_remove(neighbor) is some(record) { count -= record.standings.size }
  }
}

fn Ledger.standing_count(self) -> Int { @records.map((_, record) => record.standings.size).sum() }

fn Record.drop_gone(edit self, cargo: Cargo) {
  @standings.retain((parcel, _) => cargo.has_bundle(parcel))
}
