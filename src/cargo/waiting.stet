// Notices that wait in the cargo for room in the inbox.
part of cargo

// The whole ones come first, so that one that may never be finished can't take their room.
// Otherwise they're in the order that they came.
pub fn Cargo.waiting_notices(self) -> List<ReportId> {
  var found = Set<ReportId>()
  for number in @parcels.all_by(it => it.waiting).keys().sorted() {
    found.add(@parcels.get(number)?.report else panic("the number came from an index"))
  }

  found.keys().sorted_by(report => {
    if @waybill(report).notice_size == @waiting_size(report) { 0 } else { 1 }
  })
}

// How many of a notice's bytes are waiting.
pub fn Cargo.waiting_size(self, report: ReportId) -> Size {
  @parcels.sum_by(it => it.waiting, report)
}

pub spec fn Cargo.has_waiting(self, report: ReportId) -> Bool {
  any number: Int {
    @parcels.row(number) is some(parcel) and parcel.report == report and parcel.is_waiting
  }
}

// Whether nothing has changed but which parcels wait.
pub spec fn Cargo.carries_the_same(self, before: Cargo) -> Bool {
  identical(self, Cargo { ..before, parcels: @parcels }) and every number: Int {
    @parcels.row(number) == before.parcels.row(number)
      or (before.parcels.row(number) is some(was)
        and @parcels.row(number) == some(Parcel { ..was, is_waiting: false }))
  }
}

// Whether it holds a bundle of a notice for each byte of `arrival`, and at least one.
pub spec fn Cargo.carries(self, arrival: Bundle) -> Bool {
  start = arrival.place().offset
  (any number: Int { @carries_some(number, arrival) })
    and every at in start..start + arrival.payload.size {
      any number: Int { @carries_some(number, arrival) and @covers(number, at) }
    }
}

spec fn Cargo.carries_some(self, number: Int, arrival: Bundle) -> Bool {
  @parcels.row(number) is some(parcel)
    and @bundles.row(number) is some(held)
    and parcel.is_for(held)
    and parcel.has_some_of(arrival)
    and parcel.kind() is :notice
}

pub data Waiting { parcel: Int, bundle: Bundle, life: Life }

pub fn Cargo.first_waiting(self, report: ReportId) -> Waiting? {
  claim if result is some(waiting) {
    @bundles.row(waiting.parcel) == some(waiting.bundle)
      and @remembered_life(report) == waiting.life
      and if @is_valid() { admission.report_id(waiting.bundle.primary) == report }
  }

  claim if result is none { not @has_waiting(report) }

  [number] = @parcels.all_with_key(it => it.waiting, report).limit(1).keys() else return none
  held = @bundles.get(number) else panic("a notice's parcel keeps its bundle")
  Waiting { parcel: number, bundle: held, life: @waybill(report).life }
}

pub fn Cargo.end_wait(edit self, number: Int) {
  claim if (old self).is_valid() { @is_valid() }
  claim @carries_the_same(old self) and @parcels.differs_only_at(old @parcels, number)

  parcel = @parcels.get(number) else panic("it was waiting")
  @parcels.put(number, Parcel { ..parcel, is_waiting: false })
}
