// Asks the built server for the longest report that the quotas allow. A conditional area lists each
// voided sample twice, with its reason.
import exec
import ./full_area { check_every_sample_is_there, classify, fill, log_in, start, void_the_rest }

fn main() {
  server = start()
  api = log_in()
  fill(api)
  void_the_rest(api)

  report = classify(api, "1902-01-01", "2001-12-31")
  closure = report.closure else panic("the area is {report.classification}")
  check_every_sample_is_there(report.stations)
  check_every_sample_is_there(closure.stations)

  if exec.stop(server, :term, 10s) is not :exited(0) { panic("the server didn't stop cleanly") }
}
