// Helpers that build filings for tests. A document's contents stand in for its digest.
import ../filing { Arrival, Cover, Filing, Finding, Upload }
import ../timeliness { Assessment }

pub fn brief_with_exhibit() -> Filing {
  Filing.new(Cover { deadline: "26-cv-0417/answer", parts: ["brief", "exhibit"] })
}

pub fn arrival(contents: Str, at: Moment) -> Arrival {
  Arrival { at, size: contents.size, sha256: contents }
}

pub fn add_upload(edit filing: Filing, upload: Upload) {
  filing.record("upload {filing.uploads.size}", upload)
}

// The upload takes ten seconds, and the intake fails before it has stored the document.
pub fn arrive(edit filing: Filing, part: Str, contents: Str, at: Moment, vouches_before: Size = 0) {
  add_upload(edit filing, Upload {
    part,
    began: at - 10s,
    progress: :arrived(arrival(contents, at)),
    vouches_before,
    round: filing.current_slot(part).round,
  })
}

pub fn deliver(
  edit filing: Filing,
  part: Str,
  contents: Str,
  at: Moment,
  vouches_before: Size = 0,
) {
  arrive(edit filing, part, contents, at, vouches_before)
  filing.note_stored(contents, filing.current_slot(part).round)
}

pub fn pass_checks(edit filing: Filing, part: Str, contents: Str, at: Moment) {
  filing.note_finding(filing.current_slot(part), contents, Finding { at, defect: none })
}

pub fn fail_checks(edit filing: Filing, part: Str, contents: Str, at: Moment) {
  filing.note_finding(filing.current_slot(part), contents, Finding { at, defect: :not_pdf })
}

// The document is stored and checked as soon as it arrives.
pub fn send_sound(edit filing: Filing, part: Str, contents: Str, at: Moment) {
  deliver(edit filing, part, contents, at)
  pass_checks(edit filing, part, contents, at)
}

pub fn send_defective(edit filing: Filing, part: Str, contents: Str, at: Moment) {
  deliver(edit filing, part, contents, at)
  fail_checks(edit filing, part, contents, at)
}

// No later mark depends on the one that this receipt has.
pub fn issue(edit filing: Filing) -> Bool {
  assessment = Assessment { due: none, ground: :in_time }
  filing.issue_receipt(filing.docket.size + 1, Moment.epoch(), assessment)
}

pub fn send_back(edit filing: Filing, part: Str, at: Moment) {
  filing.return_part(part, 0, at, "unsigned")
}
