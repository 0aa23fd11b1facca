// Fills one area to its quotas in the built server, kills it, and classifies the area over the
// longest period.
import exec
import ./full_area {
  check_area_is_full, check_every_sample_is_there, classify, fill, log_in, retire_every_station,
  start,
}

fn main() {
  var server = start()
  api = log_in()
  fill(api)
  check_area_is_full(api)

  _ = exec.stop(server, :kill, 0s)
  server = start()
  century = classify(api, "1902-01-01", "2001-12-31")
  closure = century.closure else panic("the area is {century.classification}")
  if closure.rule != "r49" { panic("the shortest closure wasn't chosen") }
  check_every_sample_is_there(century.stations, century.retired_stations)
  check_every_sample_is_there(closure.stations, closure.retired_stations)

  // This lists every sample as excluded.
  one_day = classify(api, "2005-01-01", "2005-01-01")
  if one_day.classification != "not_approved" { panic("the area qualified with no samples") }
  check_every_sample_is_there(one_day.stations, one_day.retired_stations)

  retire_every_station(api)
  retired = classify(api, "2005-01-01", "2005-01-01")
  if retired.classification != "not_approved" { panic("the area qualified with no stations") }
  if not retired.stations.is_empty() { panic("a retired station with no results was judged") }
  check_every_sample_is_there(retired.stations, retired.retired_stations)

  if exec.stop(server, :term, 10s) is not :exited(0) { panic("the server didn't stop cleanly") }
}
