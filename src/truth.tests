// Makes up what really happened, leaves the intake only the evidence that it would have, and
// compares its mark and its due times with a plain model of the court's rules. Times are in minutes
// after the deadline.
import random { Rng }
import ./assessment
import ./basis { Basis }
import ./court
import ./due_times { moved_send_by, send_by }
import ./filing { Filing, Upload }
import ./helpers/samples {
  add_upload, arrive, brief_with_exhibit, deliver, fail_checks, issue, pass_checks, send_back,
}
import ./span { Span }
import ./timeliness { Mark }
import ./uptime { ClockStep, Gap, Record, Vouch }

// Every day is a court day, and ends at midnight.
fn court_allowing(longest_wait: Int) -> court.Court {
  court.parse("""
    \{
      "time_zone": "UTC", "closed_weekdays": [], "holidays": [], "clerks": [],
      "correction_days": 1, "exhibit_days": 1, "busy_seconds": {longest_wait * 60},
      "outage": \{ "down_seconds": 600, "within_last_seconds": 1800 },
      "deadlines": \{ "26-cv-0417/answer": "2027-01-19" }
    }
    """)
}

const day = 24 * 60

fn moment(minute: Int) -> Moment { Moment.from_seconds(1_800_403_200) + minute * 1m }
fn between(start: Int, end: Int) -> Span { Span { start: moment(start), end: moment(end) } }

// ## What happened

// `sent` is when a working intake would have had the sound document. A replacement follows the
// file that it replaces, and `returned` is when a clerk sent that one back.
data TrueFile { sent: Int, original: Original?, returned: Int? = none }
data TruePart { due: Int, files: List<TrueFile> }
data Original { sent: Int, found: Int }
data Truth { parts: List<TruePart> = [], down_minutes: Set<Int> = Set() }

fn Truth.extended(self, cutoff: Int) -> Int {
  var end = cutoff
  while @down_minutes.keys().count(minute => end - 30 <= minute < end) >= 10 { end += day }
  end
}

fn Truth.mark(self) -> Mark {
  for part in @parts {
    var is_in_time = false
    for file in part.files {
      is_in_time = (is_in_time and file.returned is some(at) and file.sent <= @end_of_period(at))
        or @is_in_time_alone(file, part.due)
    }

    if not is_in_time { return :late }
  }

  :timely
}

fn Truth.is_in_time_alone(self, file: TrueFile, due: Int) -> Bool {
  if file.sent <= @extended(due) { return true }
  original = file.original else return false
  original.sent <= @extended(due) and file.sent <= @end_of_period(original.found)
}

fn Truth.met_every_period(self) -> Bool {
  @parts.all(part => {
    part.files.all(file => file.returned is not some(at) or file.sent <= @end_of_period(at))
  })
}

fn Truth.end_of_period(self, start: Int) -> Int { @extended((start.floor_div(day) + 2) * day) }

// For each part, whether it's still on a first defective file that came late.
fn Truth.late_originals(self) -> List<Bool> {
  @parts.map(part => {
    part.files is [file] and file.original is some(original) and original.sent > @extended(part.due)
  })
}

// Returns the filing's due time, and then each part's. A late original brings no period.
fn Truth.due_times(self, late_originals: [Bool]) -> List<Moment> {
  var times: List<Moment> = [moment(@extended(0))]
  for i, part in @parts {
    file = part.files.last() else panic("each part has a file")
    deadline = @extended(part.due)
    var ends: List<Int> = [deadline]
    if file.returned is some(at) { ends.push(@end_of_period(at)) }
    if file.original is some(original)
        and not late_originals[i]
        and (file.returned is none or original.sent <= deadline) {
      ends.push(@end_of_period(original.found))
    }

    times.push(moment(ends.max() else deadline))
  }

  times
}

// ## What the intake saw

// With no faults and no waits, the evidence is exact.
type World {
  rng: Rng,
  has_faults: Bool,
  longest_wait: Int,
  clock_error: Int = 0,
  truth: Truth = Truth {},
  filing: Filing = brief_with_exhibit(),
  record: Record = Record {},
}

fn World.pick(edit self, low: Int, high: Int) -> Int { low + @rng.below(high - low + 1) }
fn World.near(edit self, cutoff: Int) -> Int { cutoff + @pick(-8, 8) }
fn World.misread(edit self, minute: Int) -> Int { minute + @pick(-1, 1) * @clock_error }

fn World.set_clock(edit self) {
  size = @pick(-3, 3)
  @record.clock_steps.push(ClockStep { before: moment(-60), after: moment(-60 + size) })
  @clock_error += size.abs()
}

fn World.crash_before(edit self, cutoff: Int) {
  start = cutoff - @pick(10, 35)
  end = start + @pick(5, 20)
  @truth.down_minutes.extend(List.filled_by(end - start, i => start + i))
  seen_start = @misread(start)
  seen_end = @misread(end)
  slack = if @has_faults { @pick(0, 1) } else { 0 }
  @record.gaps.push(Gap {
    cause: :restart,
    possibly: between(seen_start - slack, seen_end + slack),
    surely: between(seen_start + slack, seen_end - slack),
  })
}

// A busy intake or a fault may make the document come later than it would have.
fn World.send(edit self, part: Str, contents: Str, sent: Int) {
  seen = @misread(sent) + @pick(0, @longest_wait)
  fault = if @has_faults { @pick(0, 7) } else { 0 }
  delay = if 1 <= fault <= 4 { @pick(1, 9) } else { 0 }
  if fault is 1 | 2 {
    // The intake may have a crowd to get through before it comes to this upload.
    woke = moment(seen + delay) - @pick(0, 60) * 1s
    possibly = Span { start: moment(seen), end: woke }
    @record.gaps.push(Gap { cause: :stall, possibly, surely: none })
  }

  vouches_before = @record.vouches.size
  round = @filing.current_slot(part).round
  lost = Upload { part, began: moment(seen), progress: :under_way, vouches_before, round }
  match fault {
    2 => add_upload(edit @filing, Upload { ..lost, began: moment(seen + delay) })
    3 => add_upload(edit @filing, lost)
    4 => arrive(edit @filing, part, "a lost draft", moment(seen), vouches_before)
    else => {}
  }

  arrived = moment(seen + delay + if fault == 2 { 5 } else { 0 })
  deliver(edit @filing, part, contents, arrived, vouches_before)
}

fn World.add_part(edit self, part: Str, due: Int) {
  var original: Original? = none
  var sent = @near(due + @pick(-1, 1) * day)
  if @pick(0, 1) == 0 {
    defective = Original { sent: @near(due), found: @near(due + day) }
    @send(part, "broken {part}", defective.sent)
    fail_checks(edit @filing, part, "broken {part}", moment(@misread(defective.found)))
    original = defective
    sent = @near(due + @pick(1, 3) * day)
  }

  @send(part, "sound {part}", sent)
  pass_checks(edit @filing, part, "sound {part}", moment(10 * day))
  @truth.parts.push(TruePart { due, files: [TrueFile { sent, original }] })
}

// The replacement is sent near the end of a day, which is `days_taken` after the one that ends near
// the return. The returned file or a defective one may come first.
fn World.replace_part(edit self, index: Size, days_taken: Int) {
  part = copy @filing.cover.parts[index]
  returned = @near((@truth.parts[index].files.last()?.sent else 0).floor_div(day) * day + day)
  send_back(edit @filing, part, moment(@misread(returned)))
  if @pick(0, 2) == 0 {
    deliver(edit @filing, part, "sound {part}", moment(returned + 10), @record.vouches.size)
  }

  var original: Original? = none
  if @pick(0, 2) == 0 {
    defective = Original { sent: returned + 20, found: @near(returned + day) }
    @send(part, "broken {part}", defective.sent)
    fail_checks(edit @filing, part, "broken {part}", moment(@misread(defective.found)))
    original = defective
  }

  sent = max(@near(returned + days_taken * day), returned + 30)
  contents = "replacement {@filing.docket.size}"
  @send(part, contents, sent)
  pass_checks(edit @filing, part, contents, moment(10 * day))
  @truth.parts[index].files.push(TrueFile { sent, original, returned })
}

fn World.return_parts(edit self, most_days_taken: Int) {
  for _ in 0..@pick(1, 3) {
    expect issue(edit @filing)
    indexes: List<Size> = match @pick(0, 2) {
      0 => [0]
      1 => [1]
      else => [1, 0]
    }

    for index in indexes { @replace_part(index, @pick(0, most_days_taken)) }
  }
}

// Days before the deadline, the clock slipped, and may have shown downtime that never happened.
fn World.slip_then_vouch(edit self) {
  slip = @pick(-400, 400) * day
  @record.clock_steps.push(ClockStep { before: moment(-5 * day), after: moment(-5 * day + slip) })
  @record.clock_steps.push(ClockStep { before: moment(-5 * day + slip), after: moment(-5 * day) })
  shown = between(-5 * day, -5 * day + slip)
  if slip > 0 {
    @record.gaps.push(Gap { cause: :reboot, possibly: shown, surely: shown })
  }

  @vouch(-day - @pick(1, 2000))
}

fn World.vouch(edit self, minute: Int) {
  @record.vouches.push(Vouch {
    clerk: 0,
    at: moment(minute),
    reason: "checked",
    gaps_before: @record.gaps.size,
    clock_steps_before: @record.clock_steps.size,
  })
}

fn make_world(seed: Int, has_faults: Bool, longest_wait: Int) -> World {
  var world = World { rng: random.new(seed), has_faults, longest_wait }
  for _ in 0..world.pick(0, 2) { world.slip_then_vouch() }
  for _ in 0..2 {
    if has_faults and world.pick(0, 1) == 0 { world.set_clock() }
  }

  for cutoff in 0..=3 * day by day {
    if world.pick(0, 1) == 0 { world.crash_before(cutoff) }
  }

  // Neither of these covers the filing. One is too near its deadline, and one came after it began,
  // whatever the clock read.
  if world.pick(0, 1) == 0 { world.vouch(-day + world.pick(0, 1)) }
  world.add_part("brief", 0)
  if world.pick(0, 1) == 0 { world.vouch(-3 * day) }
  world.add_part("exhibit", day)
  world
}

fn World.mark(self, rulebook: court.Court) -> Mark {
  assessment.assess(@filing, rulebook, @record, moment(10 * day)).ground.mark
}

// Returns the true mark and the intake's, in each of many worlds.
fn marks(has_faults: Bool, longest_wait: Int, has_returns: Bool) -> List<(Mark, Mark)> {
  rulebook = court_allowing(longest_wait)
  count = if has_returns { 10_000 } else { 4000 }  // Fewer stay timely through their returns.
  List.filled_by(count, seed => {
    var world = make_world(seed, has_faults, longest_wait)
    if has_returns { world.return_parts(most_days_taken: 2) }
    (world.truth.mark(), world.mark(rulebook))
  })
}

test "exact evidence gets the true mark, and never needs a clerk" {
  found = marks(has_faults: false, longest_wait: 0, has_returns: each(false, true))
  expect found.find_where(((truth, mark)) => mark != truth) is none
  for kind in [Mark.timely, :late] { expect found.count(((_, mark)) => mark == kind) > 400 }
}

test "whatever was hidden from the intake, a sure mark is the true one" {
  (has_faults, longest_wait) = each((true, 0), (false, 4), (true, 4))
  found = marks(has_faults, longest_wait, has_returns: each(false, true))
  expect found.find_where(((truth, mark)) => mark != truth and mark != :needs_clerk) is none
  for kind in Mark.all { expect found.count(((_, mark)) => mark == kind) > 400 }
}

// The proof of this leaves out a gap that comes with a change of the clock.
test "a restart during which the clock was set never makes a filing late" {
  longest_wait = each(0, 4)
  rulebook = court_allowing(longest_wait)
  for seed in 0..2000 {
    var world = make_world(seed, has_faults: true, longest_wait: longest_wait)
    before = world.mark(rulebook)
    world.crash_before(world.pick(0, 3) * day)
    world.set_clock()
    expect world.mark(rulebook) != :late or before == :late
  }
}

test "a timely filing whose returned parts are replaced within their periods is never late" {
  longest_wait = each(0, 4)
  rulebook = court_allowing(longest_wait)
  var tried = 0
  for seed in 0..4000 {
    var world = make_world(seed, has_faults: true, longest_wait: longest_wait)
    if world.mark(rulebook) != :timely { continue }
    world.return_parts(most_days_taken: 1)
    if world.pick(0, 1) == 0 { world.set_clock() }
    if not world.truth.met_every_period() { continue }
    expect world.mark(rulebook) != :late
    tried += 1
  }

  expect tried > 400
}

// ## Due times

// `unmoved` is the true time before any outage has moved it. `granted` is the one that there would
// be if a late original still brought a period. The last two are what the intake shows.
data DueTime { truth: Moment, unmoved: Moment, granted: Moment, shown: Moment?, moved_to: Moment? }

fn World.due_times(self, rulebook: court.Court) -> List<DueTime> {
  outlook = assessment.assess(@filing, rulebook, @record, moment(10 * day))
  var shown: List<(Moment?, Moment?)> = [(outlook.due, outlook.moved_to)]
  basis = Basis.of(@filing, rulebook, @record) else panic("the deadline is listed")
  for part in @filing.cover.parts {
    shown.push((send_by(basis, part), moved_send_by(basis, part)))
  }

  truth = @truth.due_times(@truth.late_originals())
  unmoved = Truth { parts: @truth.parts }.due_times(@truth.late_originals())
  granted = @truth.due_times([false, false])
  List.filled_by(shown.size, i => {
    DueTime {
      truth: truth[i],
      unmoved: unmoved[i],
      granted: granted[i],
      shown: shown[i].0,
      moved_to: shown[i].1,
    }
  })
}

fn all_due_times(has_faults: Bool, longest_wait: Int, has_returns: Bool) -> List<DueTime> {
  rulebook = court_allowing(longest_wait)
  var found = List<DueTime>()
  for seed in 0..4000 {
    var world = make_world(seed, has_faults, longest_wait)
    if has_returns { world.return_parts(most_days_taken: 2) }
    found.append(world.due_times(rulebook))
  }

  expect found.count(due => due.moved_to is none) > 400
    and found.count(due => due.moved_to is not none) > 400
  found
}

test "with exact evidence, a due time is shown as moved just when it has, and by as much" {
  for due in all_due_times(has_faults: false, longest_wait: 0, has_returns: each(false, true)) {
    expect due.shown == due.unmoved
    expect due.moved_to == if due.truth == due.unmoved { none } else { some(due.truth) }
  }
}

test "whatever was hidden from the intake, the filer really has until a moved time" {
  (has_faults, longest_wait) = each((true, 0), (false, 4), (true, 4))
  for due in all_due_times(has_faults, longest_wait, has_returns: each(false, true)) {
    if due.moved_to is some(moved) {
      expect due.shown is some(shown) and shown < moved <= due.granted
    }
  }
}

test "whatever was hidden from the intake, a period is only left out if it can't help" {
  (has_faults, longest_wait) = each((true, 0), (false, 4), (true, 4))
  rulebook = court_allowing(longest_wait)
  var left_out = 0
  for seed in 0..4000 {
    world = make_world(seed, has_faults, longest_wait)
    for i, due in world.due_times(rulebook)[1..] {
      part = world.truth.parts[i]
      if part.files[0].original is not none and due.shown == moment(part.due) {
        expect world.truth.late_originals()[i]
        expect (due.moved_to else moment(part.due)) <= due.truth
        left_out += 1
      }
    }
  }

  expect left_out > 100
}
