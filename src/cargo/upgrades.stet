// Brings an earlier build's cargo up to date, a parcel at a time.
part of cargo

// Each is named for the old data that it's for. They have to be made in this order.
pub type Upgrade = from_before_waybills | from_before_notices

// Builds from before notices took one to be for this hut.
const hut_named_all = endpoint.all_huts.node()

// The numbers of the parcels that still need this upgrade.
pub fn Cargo.outdated_parcels(self, upgrade: Upgrade) -> List<Int> {
  match upgrade {
    :from_before_waybills => @parcels.all_with_key(it => it.legacy, 0).keys()
    :from_before_notices => @bundles.all().keys().filter(number => {
      @bundles.read(number, held => admission.kind(held.primary)) == :notice
        and @parcels.get(number)?.destination == hut_named_all
    })
  }
}

pub fn Cargo.upgrade_parcel(edit self, number: Int, upgrade: Upgrade) {
  claim if (old self).is_valid() { @is_valid() }
  claim identical(@bundles, old @bundles)
  claim @has_ages_of(old self)

  match upgrade {
    :from_before_waybills => @move_life_to_waybill(number)
    :from_before_notices => @mark_as_notice(number)
  }
}

// Each parcel used to have a life of its own. Pieces that share no byte weren't compared then, so
// they may disagree about the lifetime too.
fn Cargo.move_life_to_waybill(edit self, number: Int) {
  parcel = @parcels.get(number) else panic("the number came from an index")
  life = parcel.legacy_life else panic("the index has only parcels with a life")
  var waybill = @waybills.get(parcel.report) else Waybill { life }
  waybill.life.learn_from(life)
  waybill.life.lifetime_ms = min(waybill.life.lifetime_ms, life.lifetime_ms)
  if parcel.stored_size == 0 { waybill.has_delivered = true }
  @waybills.put(parcel.report, waybill)
  @parcels.put(number, Parcel { ..parcel, legacy_life: none })
}

// Makes a parcel wait for the inbox. Any part of its notice that was let go, to a hut named `all`,
// is forgotten, so that a copy can bring those bytes back.
fn Cargo.mark_as_notice(edit self, number: Int) {
  parcel = @parcels.get(number) else panic("a bundle has a parcel")
  some(some(size)) = @bundles.read(number, held => notice_size(held)) else panic("it's a notice")
  @parcels.put(number, Parcel { ..parcel, destination: endpoint.all_huts, is_waiting: true })
  waybill = @waybill(parcel.report)
  if waybill.notice_size is not none { return }
  @waybills.put(parcel.report, Waybill { ..waybill, has_delivered: false, notice_size: size })
  for delivered in @parcels.all_with_key(it => it.delivered, parcel.report).keys() {
    @parcels.remove(delivered)
  }
}
