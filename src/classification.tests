import ./assessment { SurveyedSample }
import ./closure { Depth, max_lead_days }
import ./fixtures { period_in_may, sampled, station_with }

// May, with 30 mm on the 10th and 15 mm on the 20th, and no other rain.
fn survey_of(samples: [SurveyedSample]) -> Survey {
  var rain = List.filled(max_lead_days + 31, some(Depth(0)))
  rain[max_lead_days + 9] = 30
  rain[max_lead_days + 19] = 15
  Survey { period: period_in_may(1, 31), stations: [station_with(samples)], left_out: [], rain }
}

fn rule(rain_mm: closure.Trigger, close_days: closure.CloseDays) -> Rule {
  Rule { rain_mm, over_days: 1, close_days }
}

fn dirty_after_the_storm() -> Survey {
  survey_of([sampled(1, 2), sampled(12, 920), sampled(21, 2)])
}

test "a clean area needs no rule" {
  expect classify(survey_of([sampled(1, 2), sampled(31, 2)]), [rule(25, 3)]).grade == :approved
}

test "the passing rule with the fewest closed days is chosen, and the first of a tie" {
  rules = [rule(25, 7), rule(25, 2), rule(10, 3), rule(25, 3), rule(30, 3), rule(31, 3)]
  found = classify(dirty_after_the_storm(), rules)
  expect found.grade == :conditional and found.chosen_rule == 3
  expect found.trials.map(trial => trial?.closed_days) == [7, 2, 6, 3, 3, 0]
  expect found.trials.map(trial => trial?.passes) == [true, false, false, true, true, false]
}

test "an area that no rule saves isn't approved" {
  expect classify(dirty_after_the_storm(), []).grade == :not_approved
  expect classify(dirty_after_the_storm(), [rule(25, 2)]).grade == :not_approved
}

test "a rule that closes the whole period leaves no samples, and doesn't pass" {
  var survey = dirty_after_the_storm()
  survey.rain[max_lead_days - 1] = 30
  expect try_rule(survey, rule(25, 365)) == Trial { passes: false, closed_days: 31 }
}

test "a rule isn't tried without each reading that it needs" {
  var survey = dirty_after_the_storm()
  day = each(-3, -2, 0, 30)
  survey.rain[max_lead_days + day] = none
  found = classify(survey, [rule(25, 3)])
  expect (found.trials[0] is none) == (day >= -2)
  expect found.grade == if day >= -2 { :not_approved } else { :conditional }
  expect found.chosen_rule == if day >= -2 { none } else { some(0) }
}
