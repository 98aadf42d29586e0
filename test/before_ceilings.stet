// Opens data that the last build without ceilings wrote, and compares the schedules with the ones
// that it showed, so don't regenerate either. Ann nominated 200 for two days, and Bo 400. The first
// was cleared and had an outage, and Ann is suspended for the second.
import io
import json
import ./built_server { Capacity, Day, Nomination, Terms, put }

const old_files = embed "data_before_ceilings/"
const old_schedules = embed "schedules_before_ceilings/"
const cleared = "2027-01-09"
const open = "2027-01-10"

fn main() {
  io.make_folders("data")
  for (name, contents) in old_files { io.save("data/{name}", contents) }

  server = built_server.start()
  (operator, bo) = (built_server.log_in("operator"), built_server.log_in("bo"))
  for day in [cleared, open] {
    if not bo.get("/days/{day}").body.contains(`"ceilings":{}`) { panic("old terms have ceilings") }
  }

  var terms = operator.get_json<Day>("/days/{open}").terms
  if terms.suspended != ["ann"] { panic("a suspension was lost") }
  terms.ceilings["bo"] = Capacity { forward: 150, reverse: 50 }
  put(operator, "/days/{open}", json.encode(terms))
  if bo.get_json<Day>("/days/{open}").terms != terms { panic("Bo has no ceiling") }
  if bo.get_json<Nomination>("/days/{open}/nomination").flows != List.filled(24, 400) {
    panic("Bo's nomination has changed")
  }

  for (file, schedule) in old_schedules {
    trader = built_server.log_in(file.trim_suffix(".json"))
    if trader.get("/days/{cleared}/schedule").body != schedule { panic("a schedule has changed") }
  }

  built_server.stop(server)
}
