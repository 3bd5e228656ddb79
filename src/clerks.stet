// What only a clerk can do. Each action checks its caller, and then saves one change in their name.
import error
import server/rules
import server/saved_state { Database }
import ./court { Court }
import ./filing { Decision, Filing, FilingId, Label, Ruling }
import ./heartbeat { Heart }
import ./refusal { Refusal }
import ./state { State, database }
import ./uptime { Vouch }

pub fn decide(court: Court, caller: u32, id: FilingId, ruling: Ruling, reason: Label) {
  claim before Filing.decide(_, made) { court.is_clerk(caller) and made.clerk == caller }
  claim if succeeds {
    court.is_clerk(caller) and Database.change returned _ and Filing.decide returned _
  }

  decision = Decision { clerk: caller, at: Clock.now(), ruling, reason }
  save("a decision", (edit state) => {
    // The check is inside the change, so a store that has failed answers first, whoever is calling.
    require_clerk(court, caller, :not_a_clerk)
    state.edit_filing(id, (edit filing) => filing.decide(decision))
  })
}

pub fn return_part(court: Court, caller: u32, id: FilingId, part: Label, reason: Label) {
  claim before Filing.return_part(_, _, clerk, _, _) { court.is_clerk(caller) and clerk == caller }

  // The clerk is only answered once the return is saved.
  claim if succeeds {
    court.is_clerk(caller) and Database.change returned _ and Filing.return_part returned _
  }

  require_clerk(court, caller, :may_not_return)
  now = Clock.now()
  save("a return", (edit state) => {
    state.edit_filing(id, (edit filing) => filing.return_part(part, caller, now, reason))
  })
}

pub fn vouch(court: Court, caller: u32, heart: Heart, reason: Label) -> Vouch {
  claim before State.add_vouch(_, clerk, _) { court.is_clerk(caller) and clerk == caller }

  // A change of the clock is only on record once a heartbeat has noticed it.
  claim before State.add_vouch(_, _, _) { Heart.beat returned _ }

  // The clerk is told of the very vouch that was added.
  claim if succeeds {
    any State.add_vouch(_, _, _) returned added { added == result }
  }

  require_clerk(court, caller, :may_not_vouch)
  heart.beat() catch e { fail unconfirmed("a vouch", "{e}") }
  save("a vouch", (edit state) => state.add_vouch(caller, reason))
}

fn require_clerk(court: Court, caller: u32, refusal: Refusal) {
  if not court.is_clerk(caller) { fail refusal }
}

fn save<T: Copy + Owned>(action: LogLine, change: fn(edit State) -> T fails Refusal) -> T {
  database.change(rules.no_caller(), (state, _) => change(edit state)) catch error.Error(e) {
    fail unconfirmed(action, "{e}")
  }
}

// Logs the cause, and returns what the clerk is told.
fn unconfirmed(action: LogLine, cause: LogLine) -> Refusal {
  Log.line("{action} may not have been saved: {cause}")
  :not_saved
}
