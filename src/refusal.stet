import json { Json }

// Why the intake turned a request down.
pub table Refusal   | message: LogLine {
  bad_request       | "the intake didn't understand the request"
  no_such_filing    | "there's no such filing"
  other_cover       | "that reference is in use for another deadline or another list of parts"
  not_a_clerk       | "only a clerk can decide"
  may_not_vouch     | "only a clerk can vouch for the clock"
  may_not_return    | "only a clerk can return a part"
  no_receipt        | "a filing can't be decided until it has its receipt"
  has_receipt       | "the filing already has its receipt"
  no_such_receipt   | "the filing has no such receipt"
  no_such_document  | "none of the filing's receipts names that document"
  document_lost     | "the intake's copy is missing or damaged"
  nothing_to_return | "a part can't be returned until its filing has a receipt"
  already_returned  | "that part is already out for correction"
  unlisted_part     | "the filing doesn't list that part"
  too_many_filings  | "a filer can have only 100,000 filings"
  too_many_uploads  | "the filing has had 1,000 uploads, so start another"
  cut_short         | "the upload broke off"
  not_saved         | "the intake couldn't confirm that it was saved, so send it again"
  not_stored        | "its arrival time is saved, but it wasn't stored, so send the same file again"
}

pub Refusal is Json

pub Refusal is Shown {
  fn text(self) -> LogLine { @message }
}
