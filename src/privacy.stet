// Proves that nothing a trader can GET depends on another trader's stored nomination, schedule or
// revised flows. Nothing calls this code.
import error
import server/http { SignedIn }
import server/private_rows { Private }
import ./calendar { Day }
import ./reports { TraderReport }
import ./routes { DayResponse, NominationResponse }
import ./state { Nomination, Revision, Schedule, State }

// Every GET that reads the stored data and isn't only for the operator. Add a case for each new
// one.
pub type Get = terms | nomination | schedule

type Outcome =
  | terms(DayResponse)
  | nomination(NominationResponse)
  | schedule(TraderReport)
  | refused(error.Error)

fn reply_to(state: State, caller: SignedIn<Text>, get: Get, day: Day) -> Outcome {
  match get {
    :terms => :terms(routes.describe_day(state, day))
    :nomination => :nomination(routes.own_nomination(state, caller, day))
    :schedule => :schedule(routes.own_schedule(state, caller, day))
  }
}

fn outcome_of(state: State, caller: SignedIn<Text>, get: Get, day: Day) -> Outcome {
  reply_to(state, caller, get, day) catch refusal { :refused(refusal) }
}

// Adds, replaces or removes someone else's rows for any day, and compares the replies or refusals.
pub fn others_rows_change_no_reply(
  edit state: State,
  caller: SignedIn<Text>,
  get: Get,
  day: Day,
  key: (Day, Text),
  nomination: Private<Nomination>?,
  schedule: Private<Schedule>?,
  revision: Private<Revision>?,
) -> ProofOnly<Bool> fails nothing {
  claim result

  if state.traders.get(caller.id)?.name == key.1 { return proof_only(true) }

  before = outcome_of(state, caller, get, day)
  match nomination {
    some(row) => state.nominations.put(key, row)
    none => state.nominations.remove(key)
  }

  match schedule {
    some(row) => state.schedules.put(key, row)
    none => state.schedules.remove(key)
  }

  match revision {
    some(row) => state.revisions.put(key, row)
    none => state.revisions.remove(key)
  }

  after = outcome_of(state, caller, get, day)
  proof_only(identical(before, after))
}
