// What a client and the intake say to each other. A connection carries one request and its reply,
// each as a line of JSON. The bytes of a part follow its request.
import json { Json }
import ./filing { Arrival, Cover, FilingId, Label, Receipt, Reference, Standing, Upload }
import ./refusal { Refusal }
import ./timeliness { Assessment }
import ./uptime

pub const max_request_bytes = 128 << 10

pub type PartSize = Int where 0 <= it <= 1 << 30

pub type Request = send(PartHeader) | show(FilingName) | outages

// Each part carries the cover, so that it needn't wait for the filing to be opened.
pub data PartHeader { reference: Reference, cover: Cover, part: Label, size: PartSize }

// With no filer, it names one of the caller's own filings.
pub data FilingName { filer: u32? = none, reference: Reference }

pub FilingName is Shown {
  fn text(self) -> Text {
    if @filer is some(filer) { "{filer}/{@reference}" } else { @reference }
  }
}

pub FilingName is FromText {
  fn read(text: Str) -> FilingName? {
    (user, some(reference)) = text.cut('/')
      else return FilingName { reference: try Reference.of(text) }

    FilingName {
      filer: try u32.of(try user.parse_digits(10)),
      reference: try Reference.of(reference),
    }
  }
}

pub type Reply = stored(Arrival) | status(Status) | outages(Outages) | refused(Refusal)

pub data Status {
  id: FilingId,
  time_zone: Text,
  deadline: Label,
  parts: List<PartStatus>,
  uploads: List<Upload>,
  stage: Stage,
}

// An incomplete filing is assessed as if whatever it lacks had just arrived.
pub type Stage = incomplete(Assessment) | processing | receipted(Receipt)

pub fn Status.cover(self) -> Cover {
  Cover { deadline: @deadline, parts: @parts.map(part => part.name) }
}

pub data PartStatus { name: Label, standing: Standing, send_by: Moment? }

pub data Outages { time_zone: Text, record: uptime.Record }

pub Request is Json
pub Reply is Json
