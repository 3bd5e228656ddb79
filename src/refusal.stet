// Why the intake turned a request down.
pub table Refusal  | message: LogLine {
  bad_request      | "the intake didn't understand the request"
  unlisted_part    | "the filing doesn't list that part"
  too_many_uploads | "the filing has had 1,000 uploads, so start another"
}
