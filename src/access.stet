// Who may see and do what. A caller is the Linux user that the kernel names.
import ./court { Court }
import ./filing { FilingId }
import ./protocol { FilingName, Reply }
import ./refusal { Refusal }

pub spec fn may_see(court: Court, caller: u32, id: FilingId) -> Bool {
  id.0 == caller or court.is_clerk(caller)
}

// A reply names only filings that the caller may see. An arrival is of what the caller just sent,
// and `session.answer` has its own claim about a document.
pub spec fn may_be_told(court: Court, caller: u32, reply: Reply) -> Bool {
  match reply {
    :status(status) => may_see(court, caller, status.id)
    :listing(page) => every summary in page.filings { may_see(court, caller, summary.id) }
      and (if page.next is some(id) { may_see(court, caller, id) } else { true })
    :stored(_) | :document(_) | :vouched(_) | :outages(_) | :pong | :refused(_) => true
  }
}

// Someone else's filing gets the same answer as one that doesn't exist.
pub fn visible_id(court: Court, caller: u32, name: FilingName) -> FilingId {
  spec named = (name.filer else caller, name.reference)
  claim if may_see(court, caller, named) {
    succeeds and result == named
  } else {
    fails :no_such_filing
  }

  id = name.id(caller)
  if id.0 != caller and not court.is_clerk(caller) { fail Refusal.no_such_filing }
  id
}

// Returns whose filings the caller may list, or none for everyone's.
pub fn listed_filer(court: Court, caller: u32) -> u32? {
  if court.is_clerk(caller) { none } else { caller }
}
