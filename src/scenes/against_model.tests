// Plays several days on the server and on a slow model, and compares every answer.
import json { Json }
import random { Rng }
import server/scenarios { TestClient, hour, kill, start, wait }
import ../calendar { PeriodMinutes }
import ../main { with_server }
import ../market_model { Market }
import ../period { Capacity, Flow, Megawatts, Ramp }
import ../sharing { Share }
import ../terms { PeriodNumber, Reduction, Terms }
import ./helpers { add_trader, clear, code_of, log_in, nominate, path_of, tomorrow }

const last_date = 7

// This ramp is wide enough for any flow here.
const easy_terms = Terms {
  period_minutes: 60,
  capacity: Capacity { forward: 9, reverse: 9 },
  ramp: Ramp { up: 100, down: 100 },
  shares: Map.of_pairs([("ann", 3), ("bo", 1)]),
}

fn pick(edit rng: Rng, choices: [Megawatts]) -> Megawatts { choices[rng.below(choices.size)] }

fn random_reductions(edit rng: Rng, count: Size) -> List<Reduction> {
  List.filled_by(rng.below(3), _ => {
    first = 1 + rng.below(count)
    Reduction {
      first_period: PeriodNumber(first),
      last_period: PeriodNumber(min(first + rng.below(6), count)),
      forward: if rng.below(3) == 0 { none } else { pick(edit rng, [0, 5, 35]) },
      reverse: if rng.below(3) == 0 { none } else { pick(edit rng, [0, 6, 35]) },
    }
  })
}

// The ramps are so slow that it can take more than a day to reach a lower capacity.
fn random_terms(edit rng: Rng) -> Terms {
  var terms = Terms {
    period_minutes: PeriodMinutes(pick(edit rng, [15, 30, 60, 60, 60, 60])),
    capacity: Capacity {
      forward: pick(edit rng, [0, 9, 30, 40]),
      reverse: pick(edit rng, [0, 8, 31, 39]),
    },
    ramp: Ramp { up: pick(edit rng, [0, 1, 1, 3, 8]), down: pick(edit rng, [0, 1, 1, 2, 7]) },
    shares: Map(),
  }

  terms.reductions = random_reductions(edit rng, market_model.period_count(terms))
  var listed = market_model.traders.filter(_ => rng.below(5) > 0)
  rng.shuffle(edit listed)
  terms.shares = Map.of(listed, name => (name, Share(pick(edit rng, [0, 1, 1, 3]))))
  terms
}

// A request changes a few times in a day.
fn random_flows(edit rng: Rng, count: Size) -> List<Flow> {
  var flow: Flow = 0
  List.filled_by(count, t => {
    if t == 0 or rng.below(10) == 0 { flow = Flow(rng.below(61) - 30) }
    flow
  })
}

data Outages is Json { outages: List<Reduction> }

// `traders` is in the order of the model's.
data Replay { operator: TestClient, traders: List<TestClient>, model: Market = Market {} }

fn Replay.set_terms(edit self, date: Int, terms: Terms) {
  expect code_of(@operator.put(path_of(date), json.encode(terms))) == @model.set_terms(date, terms)
}

// Sends a day's terms again with a new list, which may lift a suspension too.
fn Replay.change_suspensions(edit self, edit rng: Rng, date: Int) {
  terms = @model.terms.get(date) else return
  @set_terms(date, Terms { ..terms, suspended: terms.shares.keys().filter(_ => rng.below(3) == 0) })
}

// The same for the ceilings. A few are for a trader who isn't listed.
fn Replay.change_ceilings(edit self, edit rng: Rng, date: Int) {
  terms = @model.terms.get(date) else return
  names =
    market_model.traders.filter(name => rng.below(if terms.shares.has(name) { 2 } else { 8 }) == 0)
  ceilings = Map.of(names, name => {
    (
      name,
      Capacity { forward: pick(edit rng, [0, 4, 15, 28]), reverse: pick(edit rng, [0, 3, 16, 29]) },
    )
  })

  @set_terms(date, Terms { ..terms, ceilings })
}

fn Replay.clear(edit self, date: Int) {
  expect code_of(clear(@operator, path_of(date))) == @model.clear(date)
}

fn Replay.record(edit self, date: Int, outages: List<Reduction>) -> Text {
  code = code_of(@operator.put("{path_of(date)}/outages", json.encode(Outages { outages })))
  expect code == @model.record(date, outages)
  for shown in date..=date + 1 { @compare_reports(shown) }
  code
}

// Replaces or adds to the outages of a day near the last cleared one. Many last until about
// midnight, or a period too long.
fn Replay.record_outages(edit self, edit rng: Rng) {
  date = max(@model.last_cleared + 1 - pick(edit rng, [0, 1, 1, 1, 1, 2, 2, 2, 2, 3]), 2)
  count = @model.terms.get(date).map(terms => market_model.period_count(terms)) else 24
  var outages = random_reductions(edit rng, count)
  for edit given in outages {
    if rng.below(3) == 0 { continue }
    last = count + 1 - pick(edit rng, [0, 1, 1, 1, 1, 2, 2, 3])
    given.last_period = PeriodNumber(max(last, given.first_period))
  }

  is_added = rng.below(4) == 0
  if is_added { outages.extend(@model.outages.get(date) else []) }
  code = @record(date, outages)
  if is_added { expect code != "unreachable" }
}

fn Replay.wait_a_day(edit self) {
  wait(24 * hour)
  @model.today += 1
}

fn Replay.take_random_step(edit self, edit rng: Rng) {
  date = (max(@model.last_cleared, 1) + pick(edit rng, [0, 1, 1, 1, 2, 2, 3])).clamp(2, last_date)
  match rng.below(36) {
    0..=7 => @set_terms(date, random_terms(edit rng))
    8..=14 => for i, name in market_model.traders {
      if rng.below(4) == 0 { continue }
      count = @model.terms.get(date).map(terms => market_model.period_count(terms)) else 24
      flows = random_flows(edit rng, count)
      reply = nominate(@traders[i], path_of(date), flows.map(flow => Int(flow)), count)
      expect code_of(reply) == @model.nominate(date, name, flows)
    }
    15..=16 => @clear(date)

    // Time seldom runs ahead of clearing, or most nominations would be too late.
    17..=18 => if @model.today < @model.last_cleared or rng.below(8) == 0 { @wait_a_day() }
    19..=23 => @change_suspensions(edit rng, date)
    24..=28 => @record_outages(edit rng)
    29..=34 => @change_ceilings(edit rng, date)
    else => {
      kill()
      start([])
    }
  }
}

// Whatever terms were accepted, the operator can clear each day in turn.
fn Replay.clear_the_rest(edit self, edit rng: Rng) {
  for date in max(@model.last_cleared + 1, 2)..=last_date {
    if @model.today < date { @wait_a_day() }
    if not @model.terms.has(date) { @set_terms(date, easy_terms) }

    @clear(date)
    expect @model.last_cleared == date
    for _ in 0..3 { @record_outages(edit rng) }
  }
}

fn Replay.compare_reports(self, date: Int) {
  expected = @model.revised.get(date) else return
  link = @operator.get("{path_of(date)}/link")
  expect json.decode<market_model.LinkReport>(link.body) == expected.link
  expect json.decode<Outages>(@operator.get(path_of(date)).body).outages
    == (@model.outages.get(date) else [])
  for i, name in market_model.traders {
    shown = @traders[i].get("{path_of(date)}/schedule")
    expect @operator.get("{path_of(date)}/schedules/{name}").body == shown.body
    match expected.schedules.first_where(report => report.trader == name) {
      some(report) => expect json.decode<market_model.TraderReport>(shown.body) == report
      none => expect shown.status() == 404
    }
  }
}

test "six days agree with the model, whatever order their terms and outages come in" (seed: u32)
    with scenarios {
  set_time_limit(5m)
  with_server(() => {
    operator = log_in("operator")
    traders = market_model.traders.map(name => add_trader(operator, name))
    var replay = Replay { operator, traders }, rng = random.new(seed)
    for _ in 0..216 { replay.take_random_step(edit rng) }
    replay.clear_the_rest(edit rng)
    for date in 2..=last_date { replay.compare_reports(date) }
  })
}

// From 8 MW, the second day could neither ramp down to its published 0 nor share out its outage.
test "the model too refuses a withdrawal that would leave the next day with no revised flows"
    with scenarios {
  with_server(() => {
    operator = log_in("operator")
    traders = market_model.traders.map(name => add_trader(operator, name))
    var replay = Replay { operator, traders }
    terms = Terms {
      ..easy_terms,
      ramp: Ramp { up: 100, down: 0 },
      shares: Map.of_pairs([("ann", 1), ("bo", 1)]),
    }

    for date in 2..=3 { replay.set_terms(date, terms) }
    expect code_of(nominate(traders[0], tomorrow, [8]))
      == replay.model.nominate(2, "ann", List.filled(24, 8))
    replay.wait_a_day()
    for (date, forward) in [(2, 0), (3, 5)] {
      replay.clear(date)
      trip = Reduction { first_period: 24, last_period: 24, forward: Megawatts(forward) }
      expect replay.record(date, [trip]) == "ok"
    }

    expect replay.record(2, []) == "unreachable"
  })
}
