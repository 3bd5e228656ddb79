// What a client and the intake say to each other. A connection carries one request and its reply,
// each as a line of JSON. The bytes of a part follow its request, and those of a fetched document
// follow its reply.
import json { Json }
import ./filing {
  Arrival, Cover, Decision, Digest, Entry, FilingId, Label, Receipt, Reference, Ruling, Standing,
  Upload,
}
import ./refusal { Refusal }
import ./timeliness { Assessment, Mark }
import ./uptime

pub const max_request_bytes = 128 << 10

pub type PartSize = Int where 0 <= it <= 1 << 30

pub type Request =
  | send(PartHeader)
  | show(FilingName)
  | fetch(DocumentName)
  | list(Query)
  | decide(DecisionOrder)
  | return_part(ReturnOrder)
  | vouch(reason: Label)
  | outages
  | ping

// Each part carries the cover, so that it needn't wait for the filing to be opened.
pub data PartHeader { reference: Reference, cover: Cover, part: Label, size: PartSize }

// With no filer, it names one of the caller's own filings.
pub data FilingName { filer: u32? = none, reference: Reference }

pub fn FilingName.id(self, caller: u32) -> FilingId { (@filer else caller, @reference) }

pub FilingName is Shown {
  fn text(self) -> Text {
    if @filer is some(filer) { "{filer}/{@reference}" } else { @reference }
  }
}

pub FilingName is FromText {
  fn read(text: Str) -> FilingName? {
    (user, some(reference)) = text.cut('/')
      else return FilingName { reference: try Reference.of(text) }

    FilingName {
      filer: try u32.of(try user.parse_digits(10)),
      reference: try Reference.of(reference),
    }
  }
}

// A document on one of the filing's receipts. It's sent as the disk has it, so the client has to
// compare it with its SHA-256.
pub data DocumentName { filing: FilingName, sha256: Digest }

// `after` is the previous page's `next`.
pub data Query {
  only_undecided: Bool = false,
  only_returned: Bool = false,
  after: FilingId? = none,
}

pub data DecisionOrder { filing: FilingName, ruling: Ruling, reason: Label }

pub data ReturnOrder { filing: FilingName, part: Label, reason: Label }

pub type Reply =
  | stored(Arrival)
  | status(Status)
  | document(Arrival)
  | listing(Listing)
  | vouched(Vouched)
  | outages(Outages)
  | pong
  | refused(Refusal)

// `decisions` and a `receipted` stage repeat what's on the docket. They're older than it, and other
// clients may still read them, so they stay.
pub data Status {
  id: FilingId,
  time_zone: Text,
  deadline: Label,
  parts: List<PartStatus>,
  uploads: List<Upload>,
  stage: Stage,
  decisions: List<Decision>,
  docket: List<Entry>,
}

// An incomplete filing is assessed as if whatever it lacks had just arrived. A return makes a
// filing incomplete again.
pub type Stage = incomplete(Assessment) | processing | receipted(Receipt)

pub fn Status.cover(self) -> Cover {
  Cover { deadline: @deadline, parts: @parts.map(part => part.name) }
}

// `moved_to` is a later time than `send_by`, if the part is missing, defective or returned and an
// outage has surely moved it.
pub data PartStatus { name: Label, standing: Standing, send_by: Moment?, moved_to: Moment? = none }

pub data Listing { filings: List<Summary>, next: FilingId? }

// A filing has no mark until it has its receipt, or while it's returned for correction.
pub data Summary { id: FilingId, deadline: Label, mark: Mark?, is_returned: Bool = false }

pub data Vouched { time_zone: Text, vouch: uptime.Vouch }

pub data Outages { time_zone: Text, record: uptime.Record }

pub Request is Json
pub Reply is Json
