// Opens data that the last build without returns wrote, and compares Tuesday's schedules with the
// ones that it showed, so don't regenerate either. Its deadline for nominations was lifted, so that
// the days could be in the past.
//
// There are two operators. Ann ends Monday at 200 and Bo at 400. On Tuesday he's suspended, and she
// comes down first. Wednesday is open, and she has nominated 250. One of Tuesday's outages has no
// direction, and neither has Wednesday's reduction.
import json
import web
import ./built_server { Link, Outages, put }
import ./stored_samples

const old_files = embed "data_before_returns/"
const old_schedules = embed "schedules_before_returns/"
const monday = "2027-01-04"
const tuesday = "2027-01-05"
const wednesday = "2027-01-06"

fn check_old_days() {
  stored_samples.check_schedules(tuesday, old_schedules)
  for name in ["ann", "bo"] {
    trader = built_server.log_in(name)
    for day in [tuesday, wednesday] {
      if not trader.get("/days/{day}").body.contains(`{"first_period":10,"last_period":12}`) {
        panic("an entry with no direction was lost")
      }
    }
  }
}

fn main() {
  stored_samples.unpack(old_files)
  var server = built_server.start()
  (first, second) = (built_server.log_in("operator"), built_server.log_in("second"))
  check_old_days()

  // This revises Tuesday too, under the outages that it has.
  put(first, "/days/{monday}/outages", json.encode(Outages { outages: [] }))
  link = second.post_json<Link>("/days/{wednesday}/clear", json.object().finish())
  if link.periods.map(line => line.flow) != [100, 200] + List.filled(22, 250) {
    panic("Wednesday has the wrong flows")
  }

  built_server.stop(server)
  server = built_server.start(operator: "third")
  for replaced in [first, second] {
    status = replaced.send("/days/{wednesday}/link", web.Request {}).status()
    if status != 401 { panic("a replaced operator wasn't shut out") }
  }

  _ = built_server.log_in("third").get("/days/{wednesday}/link")
  check_old_days()
  built_server.stop(server)
}
