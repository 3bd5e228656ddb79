// Who may see and do what. A caller is the Linux user that the kernel names.
import ./court { Court }
import ./filing { FilingId }
import ./protocol { FilingName }
import ./refusal { Refusal }

// Someone else's filing gets the same answer as one that doesn't exist.
pub fn visible_id(court: Court, caller: u32, name: FilingName) -> FilingId {
  claim if succeeds { result.0 == caller or court.is_clerk(caller) }

  filer = name.filer else caller
  if filer != caller and not court.is_clerk(caller) { fail Refusal.no_such_filing }
  (filer, name.reference)
}

// Returns whose filings the caller may list, or none for everyone's.
pub fn listed_filer(court: Court, caller: u32) -> u32? {
  if court.is_clerk(caller) { none } else { caller }
}
