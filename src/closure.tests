// Draws the period with an x for each closed day.
fn drawn(rain_mm: Trigger, over_days: RainDays, close_days: CloseDays, rain: [Depth]) -> Text {
  closed = closed_days(Rule { rain_mm, over_days, close_days }, rain)
  closed.map(day => if day { "x" } else { "." }).join("")
}

test "rain at the trigger closes that day and those after it" {
  expect drawn(25, 1, 1, [24.99, 25, 0]) == ".x."
  expect drawn(25, 1, 3, [0, 0, 0, 25, 0, 0, 0]) == ".xxx."
}

test "closures that overlap close each day once" {
  expect drawn(25, 1, 3, [0, 0, 30, 30, 0, 0, 0]) == "xxxx."
}

test "rain before the period closes its first days" {
  expect drawn(25, 1, 3, [30, 0, 0, 0]) == "x."
}

test "rain adds up over the rule's days, and no further" {
  expect drawn(25, 2, 1, [0, 15, 10, 0, 15, 0]) == ".x..."
  expect drawn(25, 2, 2, [0, 0, 30, 0, 0, 0]) == "xxx."
}

test "a stricter rule never opens a day" (rain: [Depth; 12], rain_mm: Trigger) {
  lax = closed_days(Rule { rain_mm, over_days: 2, close_days: 2 }, rain[1..])
  for strict in [
    closed_days(Rule { rain_mm, over_days: 3, close_days: 2 }, rain),
    closed_days(Rule { rain_mm, over_days: 2, close_days: 3 }, rain),
    closed_days(Rule { rain_mm: 0.01, over_days: 2, close_days: 2 }, rain[1..]),
  ] {
    for day, closed in lax { expect strict[day] or not closed }
  }
}

test "an area reopens once the last closure that its rain can trigger is over" {
  expect days_until_open(Rule { rain_mm: 25, over_days: 1, close_days: 1 }, [30]) == 1
  expect days_until_open(Rule { rain_mm: 25, over_days: 1, close_days: 3 }, [0, 30, 0]) == 2

  soak = Rule { rain_mm: 25, over_days: 2, close_days: 2 }
  expect days_until_open(soak, [0, 15, 10]) == 2 and days_until_open(soak, [0, 0, 25]) == 3

  longest = Rule { rain_mm: 0.01, over_days: 30, close_days: 365 }
  expect days_until_open(longest, List.filled(394, Depth(10_000))) == 394
}
