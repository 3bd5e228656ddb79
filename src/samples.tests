// Helpers that build filings for tests. A document's contents stand in for its digest.
import ./filing { Arrival, Cover, Filing, Finding, Upload }

pub fn brief_with_exhibit() -> Filing {
  Filing.new(Cover { deadline: "26-cv-0417/answer", parts: ["brief", "exhibit"] })
}

pub fn arrival(contents: Str, at: Moment) -> Arrival {
  Arrival { at, size: contents.size, sha256: contents }
}

pub fn add_upload(edit filing: Filing, upload: Upload) {
  filing.record("upload {filing.uploads.size}", upload)
}

// The upload takes ten seconds, and the intake fails before it has stored the document.
pub fn arrive(edit filing: Filing, part: Str, contents: Str, at: Moment, vouches_before: Size = 0) {
  add_upload(edit filing, Upload {
    part,
    began: at - 10s,
    progress: :arrived(arrival(contents, at)),
    vouches_before,
  })
}

pub fn deliver(
  edit filing: Filing,
  part: Str,
  contents: Str,
  at: Moment,
  vouches_before: Size = 0,
) {
  arrive(edit filing, part, contents, at, vouches_before)
  filing.note_stored(contents)
}

pub fn pass_checks(edit filing: Filing, part: Str, contents: Str, at: Moment) {
  filing.note_finding(part, contents, Finding { at, defect: none })
}

pub fn fail_checks(edit filing: Filing, part: Str, contents: Str, at: Moment) {
  filing.note_finding(part, contents, Finding { at, defect: :not_pdf })
}
