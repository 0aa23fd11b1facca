import server/scenarios { wait }
import ./bays { set_up, unsampled }
import ./helpers { send_rain, send_sample, with_server }

with scenarios

// Each scene starts just after 09:00 UTC on March 1st.
test "a day can be used from when it begins anywhere, which is 10:00 UTC the day before" {
  with_server(() => {
    olga = set_up(unsampled)
    for (pause, statuses) in [(55m, [400, 400]), (5m, [201, 204])] {
      wait(pause)
      expect send_sample(olga, "a", "2027-03-02", [1, 0, 0]).status() == statuses[0]
      expect send_rain(olga, "2027-03-02", [1]).status() == statuses[1]
    }
  })
}
