// Applies a warden's figure for the downtime to the reports in the cargo.
part of cargo

// Returns up to `count` of the reports that have a waybill, and as many of the expired ones.
pub fn Cargo.ids_from(self, first: ReportId, count: Size) -> List<ReportId> {
  @waybills.all().from(first).limit(count).keys() + @expired.ids_from(first, count)
}

spec fn Waybill.corrected(self, id: ReportId, batch: Batch, shift: Shift) -> Waybill {
  if batch.has(id) { Waybill { ..self, life: shift.apply(@life) } } else { self }
}

pub fn Cargo.correct(edit self, batch: Batch, shift: Shift) {
  claim identical(self, Cargo { ..old self, waybills: @waybills, expired: @expired })
  claim every id: ReportId { @expired.has(id) == (old @expired).has(id) }
  claim every id: ReportId {
    @waybills.row(id) == (old @waybills).row(id).map(it => it.corrected(id, batch, shift))
  }

  waybills = copy @waybills
  for row in waybills.all().from(batch.from).before(batch.until) {
    invariant every id: ReportId {
      @waybills.row(id)
        == if _rest.rows_left().has(id) {
          waybills.row(id)
        } else {
          waybills.row(id).map(it => it.corrected(id, batch, shift))
        }
    }

    waybill = row.value()
    @waybills.put(row.key(), Waybill { ..waybill, life: shift.apply(waybill.life) })
  }

  @expired.correct(batch, shift)
}

// Whether a correction has changed a parcel's age since its report had the life `was`.
pub fn Cargo.was_corrected(self, number: Int, was: Life, run: Run) -> Bool {
  parcel = @parcels.get(number) else return false
  life = @waybill(parcel.report).life

  // An older copy changes the birth too, but not that of the copies from before this run.
  life.born != was.born and life.copies_in(run).earlier != was.copies_in(run).earlier
}
