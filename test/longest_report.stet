// Asks the built server for the longest report that the quotas allow. A conditional area lists each
// voided sample twice, with its reason, whether its station is judged or left out.
import exec
import web
import ./full_area {
  check_every_sample_is_there, classify, fill, log_in, record_lost_readings, retire_every_station,
  start, void_first_samples, void_the_rest,
}

fn check_report(api: web.Client, left_out_count: Int) {
  report = classify(api, "1902-01-01", "2001-12-31")
  closure = report.closure else panic("the area is {report.classification}")
  if report.retired_stations.size != left_out_count { panic("the wrong stations were left out") }
  check_every_sample_is_there(report.stations, report.retired_stations)
  check_every_sample_is_there(closure.stations, closure.retired_stations)
}

fn main() {
  server = start()
  api = log_in()
  fill(api)
  record_lost_readings(api)
  void_the_rest(api)
  check_report(api, 0)

  void_first_samples(api)
  retire_every_station(api)
  check_report(api, 499)

  if exec.stop(server, :term, 10s) is not :exited(0) { panic("the server didn't stop cleanly") }
}
