// All that the intake saves apart from the documents, and the rules for changing it.
import server/saved_state
import server/store
import ./uptime { ClockStep, Gap, Heartbeat }

pub type State {
  last_heartbeat: Heartbeat? = none,
  gaps: store.Table<Int, Gap> = store.Table(),
  clock_steps: store.Table<Int, ClockStep> = store.Table(),
}

pub State is store.Tables

pub const database = saved_state.Database<State>.new()

pub State is saved_state.Stored {
  fn rules(before: State, after: State, edit tx: saved_state.Tx) {
    history_is_fixed = after.gaps.all_old_rows(before.gaps, _ => false)
      and after.clock_steps.all_old_rows(before.clock_steps, _ => false)
    tx.guard_rule("a gap or a clock step is never changed or removed", history_is_fixed)
  }
}

// ## Uptime

// A gap is saved in the same change as the heartbeat that ends it, so a crash can't lose it.
pub fn State.add_heartbeat(edit self, next: Heartbeat) {
  if @last_heartbeat is some(last) {
    if next.is_older_than(last) { return }
    if uptime.gap_between(last, next) is some(gap) { @gaps.insert(@gaps.size(), gap) }
    if uptime.clock_step_between(last, next) is some(step) {
      @clock_steps.insert(@clock_steps.size(), step)
    }
  } else {
    @gaps.insert(@gaps.size(), uptime.gap_before(next))
  }

  @last_heartbeat = next
}

pub fn State.uptime_record(self) -> uptime.Record {
  uptime.Record { gaps: @gaps.all().values(), clock_steps: @clock_steps.all().values() }
}
