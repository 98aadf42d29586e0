// The routes for a delivery day.
import error
import json { Json }
import server/http { Request, Response, SignedIn, Staff }
import server/verbs { Verbs }
import ./access
import ./calendar { Day }
import ./clearing
import ./market
import ./outages
import ./period { Flow }
import ./reports { LinkReport, TraderReport }
import ./state { database, Nomination, Revision, Schedule, State, both_schedules }
import ./terms { Reductions, Terms }
import ./wishes

// privacy.stet lists each GET that a trader may call.
pub fn add_routes(edit router: http.Router<Text>) {
  router.read("GET /days/:day", show_day)

  // allow(mass-assignment): the operator is meant to set every field of the terms
  router.write("PUT /days/:day", set_terms)
  router.read("GET /days/:day/nomination", show_nomination)
  router.write("PUT /days/:day/nomination", nominate)
  router.write("POST /days/:day/clear", clear)
  router.write("PUT /days/:day/outages", record_outages)
  router.read("GET /days/:day/link", show_link)
  router.read("GET /days/:day/schedule", show_own_schedule)
  router.read("GET /days/:day/schedules/:trader", show_schedule)
}

pub data DayResponse is Json {
  day: Day,
  starts_at: Moment,
  periods: Int,
  is_cleared: Bool,
  terms: Terms,
  outages: Reductions,
}

pub fn describe_day(state: State, day: Day) -> DayResponse {
  terms = market.terms_for(state, day)
  DayResponse {
    day,
    starts_at: calendar.start_of(day),
    periods: terms.period_count(day),
    is_cleared: state.link.has(day),
    terms,
    outages: state.outages_on(day),
  }
}

fn show_day(_: SignedIn<Text>, request: Request, day: Day) -> DayResponse {
  database.read(request, state => describe_day(state, day))
}

fn set_terms(operator: Staff<Text>, request: Request, day: Day, terms: Terms) -> Response {
  database.write(request, operator, (state, _) => {
    market.set_terms(edit state, day, terms)
    http.json_of(200, describe_day(state, day))
  })
}

data NewNomination is Json { flows: List<Flow> }
pub data NominationResponse is Json { day: Day, trader: Text, flows: List<Flow> }

fn show_nomination(caller: SignedIn<Text>, request: Request, day: Day) -> NominationResponse {
  database.read(request, state => own_nomination(state, caller, day))
}

pub fn own_nomination(state: State, caller: SignedIn<Text>, day: Day) -> NominationResponse {
  trader = access.viewer_for(state, caller)
  stored = error.found(state.nominations.get((day, trader.name())))
  NominationResponse { day, trader: trader.name(), flows: error.found(trader.read(stored)).flows }
}

fn nominate(caller: SignedIn<Text>, request: Request, day: Day, new: NewNomination) -> Response {
  database.write(request, caller, (state, tx) => {
    trader = access.writer_for(state, tx)
    market.nominate(edit state, trader, day, Nomination { flows: new.flows }, tx.now)
    http.json_of(200, NominationResponse { day, trader: trader.name(), flows: new.flows })
  })
}

fn clear(operator: Staff<Text>, request: Request, day: Day) -> Response {
  database.write(request, operator, (state, tx) => {
    clearing.clear(edit state, operator, day, tx.now)
    http.json_of(200, reports.for_link(state, day))
  })
}

data NewOutages is Json { outages: Reductions }

fn record_outages(operator: Staff<Text>, request: Request, day: Day, new: NewOutages) -> Response {
  database.write(request, operator, (state, _) => {
    outages.record(edit state, operator, day, new.outages)
    http.json_of(200, reports.for_link(state, day))
  })
}

fn show_link(_: Staff<Text>, request: Request, day: Day) -> LinkReport {
  database.read(request, state => reports.for_link(state, day))
}

fn show_own_schedule(caller: SignedIn<Text>, request: Request, day: Day) -> TraderReport {
  database.read(request, state => own_schedule(state, caller, day))
}

pub fn own_schedule(state: State, caller: SignedIn<Text>, day: Day) -> TraderReport {
  trader = access.viewer_for(state, caller)
  key = (day, trader.name())
  published = state.schedules.get(key).map(stored => error.found(trader.read(stored)))
  revised = state.revisions.get(key).map(stored => error.found(trader.read(stored)))
  describe_schedule(state, day, trader.name(), both_schedules(published, revised))
}

fn show_schedule(operator: Staff<Text>, request: Request, day: Day, trader: Str) -> TraderReport {
  database.read(request, state => {
    describe_schedule(state, day, trader, wishes.schedules_of(state, operator, day, trader))
  })
}

fn describe_schedule(
  state: State,
  day: Day,
  trader: Str,
  schedules: (Schedule, Revision)?,
) -> TraderReport {
  (link, revised_link) = reports.link_schedules(state, day)
  (schedule, revision) = error.found(schedules)
  terms = market.terms_for(state, day)
  reports.for_trader(day, terms, link, revised_link, trader, schedule, revision)
}
