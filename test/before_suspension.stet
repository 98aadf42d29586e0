// Opens data that the last build without suspension wrote, so don't regenerate it. Ann nominated
// 200 for a day that was then cleared, and 250 for the next. Bo nominated 400 for both.
import json
import ./built_server { Day, Link, Nomination, Outages, Reduction, Schedule, Terms, put }
import ./stored_samples

const old_files = embed "data_before_suspension/"
const cleared = "2027-01-09"
const open = "2027-01-10"

// A day has to start with the flows in `first`, and then keep the last of them.
fn check_flows(flows: [Int], first: [Int]) {
  if flows != List.filled_by(24, t => first[min(t, first.size - 1)]) {
    panic("stored flows have changed to {flows}")
  }
}

fn main() {
  stored_samples.unpack(old_files)
  server = built_server.start()
  operator = built_server.log_in("operator")
  (ann, bo) = (built_server.log_in("ann"), built_server.log_in("bo"))
  for day in [cleared, open] {
    suspended = ann.get_json<Day>("/days/{day}").terms.suspended
    if not suspended.is_empty() { panic("old terms suspend someone") }
    if not ann.get_json<Outages>("/days/{day}").outages.is_empty() {
      panic("an old day has outages")
    }
  }

  link = operator.get_json<Link>("/days/{cleared}/link")
  anns = ann.get_json<Schedule>("/days/{cleared}/schedule")
  bos = bo.get_json<Schedule>("/days/{cleared}/schedule")
  check_flows(link.periods.map(line => line.flow), [100, 200, 300, 400, 500, 600])
  check_flows(anns.periods.map(line => line.allowed), [50, 100, 150, 200])
  check_flows(bos.periods.map(line => line.allowed), [50, 100, 150, 200, 300, 400])
  if anns.suspended or bos.suspended { panic("an old schedule shows a suspension") }

  terms = Terms { ..operator.get_json<Day>("/days/{open}").terms, suspended: ["bo"] }
  put(operator, "/days/{open}", json.encode(terms))
  if bo.get_json<Day>("/days/{open}").terms != terms { panic("Bo wasn't suspended") }
  check_flows(bo.get_json<Nomination>("/days/{open}/nomination").flows, [400])

  if link.periods.any(line => line.revised != line.flow) { panic("the old link is revised") }
  for schedule in [anns, bos] {
    if schedule.revised_opening != schedule.opening
        or schedule.periods.any(line => line.revised != line.allowed) {
      panic("an old schedule is revised")
    }
  }

  outage = Reduction { first_period: 4, last_period: 24, forward: 20, reverse: 0 }
  put(operator, "/days/{cleared}/outages", json.encode(Outages { outages: [outage] }))
  curtailed = bo.get_json<Schedule>("/days/{cleared}/schedule")
  check_flows(curtailed.periods.map(line => line.revised), [50, 100, 150, 10])
  built_server.stop(server)
}
