import ./court
import ./filing { Upload }
import ./helpers/courts { example }
import ./helpers/samples { add_upload, brief_with_exhibit, deliver, fail_checks }
import ./helpers/timed { accept, crash, due, stall }
import ./uptime { ClockStep, Record }

type Minutes = Int where -3000 <= it <= 6000

type Event =
  | accepted(is_brief: Bool, at: Minutes)
  | defective(is_brief: Bool, at: Minutes)
  | interrupted(is_brief: Bool, at: Minutes)
  | crashed(at: Minutes, length: u8)
  | stalled(at: Minutes, length: u8)
  | clock_set(at: Minutes, size: i8)

fn name(is_brief: Bool) -> Str {
  if is_brief { "brief" } else { "exhibit" }
}

test "the best history is never worse than the worst" (events: List<Event>) {
  var filing = brief_with_exhibit(), record = Record {}
  for event in events {
    match event {
      :accepted(is_brief, at) => accept(edit filing, name(is_brief), at * 1m)
      :defective(is_brief, at) => {
        deliver(edit filing, name(is_brief), "broken {at}", due() + at * 1m)
        fail_checks(edit filing, name(is_brief), "broken {at}", due() + at * 1m)
      }
      :interrupted(is_brief, at) => {
        add_upload(edit filing, Upload {
          part: name(is_brief),
          began: due() + at * 1m,
          progress: :under_way,
        })
      }
      :crashed(at, length) => record.gaps.append(crash(at * 1m, (at + length) * 1m).gaps)
      :stalled(at, length) => record.gaps.append(stall(at * 1m, (at + length) * 1m).gaps)
      :clock_set(at, size) => {
        record.clock_steps.push(ClockStep {
          before: due() + at * 1m,
          after: due() + (at + size) * 1m,
        })
      }
    }
  }

  rules = court.parse(example)
  basis = Basis.of(filing, rules, record) else panic("the deadline is listed")
  Bounds { best, worst } = Bounds.of(basis, due() + 200h)
  expect timeliness.is_no_worse(best, worst)
}
