// Brings an earlier build's cargo up to date.
part of cargo

// ## Data from before waybills

pub fn Cargo.needs_upgrade(self) -> Bool { @parcels.count_by(it => it.legacy, 0) > 0 }

// Moves some parcels' own lives to their reports' waybills. Pieces that share no byte weren't
// compared then, so they may disagree about the lifetime too.
pub fn Cargo.upgrade(edit self) {
  claim if (old self).is_valid() { @is_valid() }
  claim identical(@bundles, old @bundles)
  claim @has_ages_of(old self)

  for number in @parcels.all_with_key(it => it.legacy, 0).limit(max_parcels_at_once).keys() {
    parcel = @parcels.get(number) else panic("the number came from an index")
    life = parcel.legacy_life else panic("the index has only parcels with a life")
    var waybill = @waybills.get(parcel.report) else Waybill { life }
    waybill.life.learn_from(life)
    waybill.life.lifetime_ms = min(waybill.life.lifetime_ms, life.lifetime_ms)
    if parcel.stored_size == 0 { waybill.has_delivered = true }
    @waybills.put(parcel.report, waybill)
    @parcels.put(number, Parcel { ..parcel, legacy_life: none })
  }
}

// ## Data from before notices

// Earlier builds took a notice to be for this hut.
const hut_named_all = endpoint.all_huts.node()

// The numbers of the parcels that `upgrade_notice` has yet to mend.
pub fn Cargo.legacy_notices(self) -> List<Int> {
  @bundles.all().keys().filter(number => {
    @bundles.read(number, held => admission.kind(held.primary)) == :notice
      and @parcels.get(number)?.destination == hut_named_all
  })
}

// Makes a parcel wait for the inbox. Any part of its notice that was let go, to a hut named `all`,
// is forgotten, so that a copy can bring those bytes back.
pub fn Cargo.upgrade_notice(edit self, number: Int) {
  claim if (old self).is_valid() { @is_valid() }
  claim identical(@bundles, old @bundles)
  claim @has_ages_of(old self)

  parcel = @parcels.get(number) else panic("a bundle has a parcel")
  some(some(size)) = @bundles.read(number, held => notice_size(held)) else panic("it's a notice")
  @parcels.put(number, Parcel { ..parcel, destination: endpoint.all_huts, is_waiting: true })
  waybill = @waybill(parcel.report)
  if waybill.notice_size is not none { return }
  @waybills.put(parcel.report, Waybill { ..waybill, has_delivered: false, notice_size: size })
  for delivered in @parcels.all_with_key(it => it.delivered, parcel.report).keys() {
    @parcels.remove(delivered)
  }
}
