// Fills one area to its quotas in the built server, kills it, and classifies the area over the
// longest period. It also adopts a classification for that period, and asks for its last day's
// status, both before and after some lost readings turn up.
import exec
import ./full_area {
  adopt_a_century, check_area_is_full, check_every_sample_is_there, classify, fill, list_adoptions,
  log_in, record_lost_readings, record_storm, retire_every_station, start, status,
  use_all_but_two_adoptions, withdraw_a_decade,
}

fn main() {
  var server = start()
  api = log_in()
  fill(api)
  check_area_is_full(api)
  use_all_but_two_adoptions(api)
  adopt_a_century(api)
  past_gaps = status(api, "2001-12-31")
  if not past_gaps.open { panic("the area didn't reopen") }
  if past_gaps.missing_rainfall.size != 10 { panic("the wrong gaps were listed") }
  check_every_sample_is_there(past_gaps.stations, past_gaps.retired_stations)

  record_lost_readings(api)
  adopt_a_century(api)

  _ = exec.stop(server, :kill, 0s)
  server = start()
  century = classify(api, "1902-01-01", "2001-12-31")
  closure = century.closure else panic("the area is {century.classification}")
  if closure.rule != "r49" { panic("the shortest closure wasn't chosen") }
  check_every_sample_is_there(century.stations, century.retired_stations)
  check_every_sample_is_there(closure.stations, closure.retired_stations)

  if list_adoptions(api).size != 1_000 { panic("an adoption is lost") }
  last_day = status(api, "2001-12-31")
  if not last_day.open { panic("the area is closed") }
  check_every_sample_is_there(last_day.stations, last_day.retired_stations)

  // The storm triggers the rule for 30 days, and the last of those closes the area for 316.
  record_storm(api, "2001-12-31")
  stormy = status(api, "2001-12-31")
  if stormy.open or stormy.earliest_reopening != "2002-12-11" { panic("the storm was misjudged") }

  withdraw_a_decade(api, "1950-01-01")
  [gap] = status(api, "2001-12-31").missing_rainfall else panic("there should be one gap")
  if gap.from != "1950-01-01" or gap.to != "1960-01-08" { panic("the wrong days were withdrawn") }

  // This lists every sample as excluded.
  one_day = classify(api, "2005-01-01", "2005-01-01")
  if one_day.classification != "not_approved" { panic("the area qualified with no samples") }
  check_every_sample_is_there(one_day.stations, one_day.retired_stations)

  retire_every_station(api)
  retired = classify(api, "2005-01-01", "2005-01-01")
  if retired.classification != "not_approved" { panic("the area qualified with no stations") }
  if not retired.stations.is_empty() { panic("a retired station with no results was judged") }
  check_every_sample_is_there(retired.stations, retired.retired_stations)

  if exec.stop(server, :term, 10s) is not :exited(0) { panic("the server didn't stop cleanly") }
}
