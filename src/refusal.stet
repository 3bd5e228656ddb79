// Why the intake turned a request down.
pub table Refusal | message: LogLine {
  bad_request     | "the intake didn't understand the request"
}
