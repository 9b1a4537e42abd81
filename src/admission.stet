// What the inbox and the cargo have in common when a bundle arrives.
import ./bundle { Primary }
import ./endpoint

pub const max_report_size = 4 << 20

// The inbox and the cargo each get this much room, so that neither can crowd out the other.
pub data Quota { bytes: Size, rows: Size = 100_000 }

// Enough for the inbox to finish every report that it has begun, if they come in fragments of at
// least 512 bytes, with a shorter one at the end of each.
pub fn Quota.max_pieces(self) -> Int { @rows + @bytes / 512 }

// `:kept` also covers a bundle that the hut already has, or has finished with.
pub type Verdict = kept | expired | unacceptable | no_room

// A notice is for every hut, and an ordinary report for one.
pub type Kind = ordinary | notice

pub fn kind(primary: Primary) -> Kind {
  if primary.destination == endpoint.all_huts { :notice } else { :ordinary }
}

// All of a report's fragments and copies have the same ID.
pub data ReportId { source: Text, created: u64, sequence: u64 }

pub ReportId is Ordered

pub fn report_id(primary: Primary) -> ReportId {
  ReportId { source: "{primary.source}", created: primary.created, sequence: primary.sequence }
}

// **Copies.** Two bundles are of the same report exactly when their source, creation time and
// sequence number are the same.
pub proof fn ids_tell_reports_apart(a: Primary, b: Primary) {
  claim (report_id(a) == report_id(b))
    == (a.source == b.source and a.created == b.created and a.sequence == b.sequence)
}
