// The routes for a delivery day.
import json { Json }
import server/http { Request, Response, SignedIn, Staff }
import server/verbs { Verbs }
import ./calendar { Day }
import ./market
import ./state { database, State }
import ./terms { Terms }

pub fn add_routes(edit router: http.Router<Text>) {
  router.read("GET /days/:day", show_day)

  // allow(mass-assignment): the operator is meant to set every field of the terms
  router.write("PUT /days/:day", set_terms)
}

data DayResponse is Json { day: Day, starts_at: Moment, periods: Int, terms: Terms }

fn describe_day(state: State, day: Day) -> DayResponse {
  terms = market.terms_for(state, day)
  DayResponse { day, starts_at: calendar.start_of(day), periods: terms.period_count(day), terms }
}

fn show_day(_: SignedIn<Text>, request: Request, day: Day) -> DayResponse {
  database.read(request, state => describe_day(state, day))
}

fn set_terms(operator: Staff<Text>, request: Request, day: Day, terms: Terms) -> Response {
  database.write(request, operator, (state, _) => {
    market.set_terms(edit state, day, terms)
    http.json_of(200, describe_day(state, day))
  })
}
