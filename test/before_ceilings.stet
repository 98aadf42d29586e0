// Opens data that the last build without ceilings wrote, and compares the schedules with the ones
// that it showed, so don't regenerate either. Ann nominated 200 for two days, and Bo 400. The first
// was cleared and had an outage, and Ann is suspended for the second.
import json
import ./built_server { Capacity, Day, Nomination, Terms, put }
import ./stored_samples

const old_files = embed "data_before_ceilings/"
const old_schedules = embed "schedules_before_ceilings/"
const cleared = "2027-01-09"
const open = "2027-01-10"

fn main() {
  stored_samples.unpack(old_files)
  server = built_server.start()
  (operator, bo) = (built_server.log_in("operator"), built_server.log_in("bo"))
  for day in [cleared, open] {
    if not bo.get("/days/{day}").body.contains(`"ceilings":{}`) { panic("old terms have ceilings") }
  }

  var terms = operator.get_json<Day>("/days/{open}").terms
  if terms.suspended != ["ann"] { panic("a suspension was lost") }
  terms.ceilings["bo"] = Capacity { forward: 150, reverse: 50 }
  put(operator, "/days/{open}", json.encode(terms))
  if bo.get_json<Day>("/days/{open}").terms != terms { panic("Bo has no ceiling") }
  if bo.get_json<Nomination>("/days/{open}/nomination").flows != List.filled(24, 400) {
    panic("Bo's nomination has changed")
  }

  stored_samples.check_schedules(cleared, old_schedules)
  built_server.stop(server)
}
