// What the before_ scripts share. Each opens a sample that an older build stored.
import io
import ./built_server

// Writes the sample's files where the server looks for its data.
pub fn unpack(files: [(Str, [u8])]) {
  io.make_folders("data")
  for (name, contents) in files { io.save("data/{name}", contents) }
}

// Each file is named after a trader, and has the schedule that the older build showed them.
pub fn check_schedules(day: Str, files: [(Str, [u8])]) {
  for (name, schedule) in files {
    trader = built_server.log_in(name.trim_suffix(".json"))
    if trader.get("/days/{day}/schedule").body != schedule { panic("a schedule has changed") }
  }
}
