// Tells whether a document is complete, from its name and its two ends.
import json { Json }

// PDF readers look this far from each end for the markers.
pub const end_bytes = 1024

pub table Defect | text: Str {
  empty          | "the file is empty"
  not_pdf        | "it isn't a PDF"
  truncated_pdf  | "the PDF's end is missing"
}

pub Defect is Json

pub fn find(name: Str, head: [u8], tail: [u8]) -> Defect? {
  if head.is_empty() { return :empty }
  if not name.lower_ascii().ends_with(".pdf") { return none }
  if not head.contains("%PDF-") { return :not_pdf }
  if tail.contains("%%EOF") { none } else { :truncated_pdf }
}

expect find("call.wav", "", "") == :empty
expect find("call.wav", "RIFF", "RIFF") is none
expect find("BRIEF.PDF", "PK", "%%EOF") == :not_pdf
expect find("brief.pdf", "%PDF-1.7", "endobj") == :truncated_pdf
expect find("brief.pdf", "%PDF-1.7", "%%EOF\n") is none
