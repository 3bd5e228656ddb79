// Reads the filings that were saved before there was a docket.
part of filing

type FilingV1 {
  cover: Cover,
  uploads: Map<Text, Upload> = Map(),
  stored: Set<Digest> = Set(),
  findings: Map<(Label, Digest), Finding> = Map(),
  receipt: Receipt? = none,
  decisions: List<Decision> = [],
}
  claim @receipt is not none or @decisions.is_empty()
  claim if @receipt is some(issued) {
    issued.lines.size == @cover.parts.size and every i in 0..issued.lines.size {
      issued.lines[i].part == @cover.parts[i]
        and @stored.has(issued.lines[i].arrival.sha256)
        and @findings.get((@cover.parts[i], issued.lines[i].arrival.sha256)) is some(finding)
        and finding.defect is none
    }
  }
  claim if @receipt is some(issued) {
    every line in issued.lines {
      line.round == 0 and is_first_arrival(@uploads, line.slot(), line.arrival)
    }
  }

pub FilingV1 is store.Row

// All that it holds is from round 0.
fn with_docket(saved: FilingV1) -> Filing {
  var docket = saved.decisions.map(decision => Entry.decided(decision))
  if saved.receipt is some(receipt) { docket.insert(0, :issued(receipt)) }
  Filing {
    cover: saved.cover,
    uploads: saved.uploads,
    stored: stored_at_first(saved.stored),
    findings: found_at_first(saved.findings),
    docket,
  }
}

fn stored_at_first(saved: Set<Digest>) -> Set<(Round, Digest)> {
  claim every sha256: Digest { result.has((0, sha256)) == saved.has(sha256) }

  var stored = Set<(Round, Digest)>()
  for sha256 in saved { stored.add((0, sha256)) }
  stored
}

fn found_at_first(saved: Map<(Label, Digest), Finding>) -> Map<(Slot, Digest), Finding> {
  claim every part: Label {
    every sha256: Digest {
      result.get((Slot { part }, sha256)) == saved.get((part, sha256))
    }
  }

  var findings = Map<(Slot, Digest), Finding>()
  for (part, sha256), finding in saved { findings[(Slot { part }, sha256)] = finding }
  findings
}
