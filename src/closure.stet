// Closing an area after rain.
import json { Json }

// Millimetres of rain. The wettest day on record anywhere had 1,825.
pub type Depth = Decimal(2) where 0 <= it <= 10_000

pub type Trigger = Depth where it > 0, "must be more than 0"
pub type RainDays = Int where 1 <= it <= 30
pub type CloseDays = Int where 1 <= it <= 365

// Whenever `over_days` days in a row have `rain_mm` or more between them, the area is closed for
// `close_days` days, beginning with the last of those.
pub data Rule { rain_mm: Trigger, over_days: RainDays, close_days: CloseDays }
pub Rule is Json

// How many days before a period can have rain that closes a day in it.
pub fn Rule.lead_days(self) -> Int {
  claim result == @over_days + @close_days - 2

  (@over_days - 1) + (@close_days - 1)
}

pub const max_lead_days = Rule { rain_mm: 1, over_days: 30, close_days: 365 }.lead_days()

// Here and below, a day is a position in `rain`.
pub spec fn is_triggered(rule: Rule, rain: [Depth], day: Int) -> Bool {
  rule.over_days - 1 <= day < rain.size
    and rain[day + 1 - rule.over_days..day + 1].sum(mm => mm.units) >= rule.rain_mm.units
}

pub spec fn is_closed(rule: Rule, rain: [Depth], day: Int) -> Bool {
  any start in day + 1 - rule.close_days..day + 1 { is_triggered(rule, rain, start) }
}

// Returns whether the area is closed on each day of a period. `rain` has the rule's lead days, and
// then the period's.
pub fn closed_days(rule: Rule, rain: [Depth]) -> List<Bool> {
  require rain.size >= rule.lead_days()
  claim result.size == rain.size - rule.lead_days()
  claim every day, closed in result { closed == is_closed(rule, rain, day + rule.lead_days()) }

  triggered = List.filled_by(rain.size, day => triggers(rule, rain, day))
  List.filled_by(rain.size - rule.lead_days(), offset => {
    day = offset + rule.lead_days()
    triggered[day + 1 - rule.close_days..day + 1].has(true)
  })
}

// Returns how many days after the last one in `rain` the area would first be open, if no more fell.
pub fn days_until_open(rule: Rule, rain: [Depth]) -> Int {
  require rain.size >= rule.lead_days()

  spec then_dry = rain + List.filled(rule.lead_days() + 1, Depth(0))
  spec today = rain.size - 1
  claim 1 <= result <= rule.lead_days() + 1 and not is_closed(rule, then_dry, today + result)
  claim every wait in 1..result { is_closed(rule, then_dry, today + wait) }

  // Rain that has fallen can still trigger the rule on a dry day, if that adds up several.
  dry = List.filled(rule.lead_days() + 1, Depth(0))
  closed = closed_days(rule, rain + dry)
  ahead = closed[closed.size - dry.size..]
  1 + (ahead.find(false) else panic("no rain can close the last of those days"))
}

fn triggers(rule: Rule, rain: [Depth], day: Int) -> Bool {
  require day < rain.size
  claim result == is_triggered(rule, rain, day)

  day >= rule.over_days - 1
    and rain[day + 1 - rule.over_days..day + 1].sum(mm => mm.units) >= rule.rain_mm.units
}

// A day's closure depends only on its own rain and that of its lead days, and more never opens it.
pub proof fn more_rain_still_closes(rule: Rule, less: [Depth], more: [Depth], day: Int) {
  require rule.lead_days() <= day < less.size and less.size == more.size
  require every at in day - rule.lead_days()..day + 1 { less[at] <= more[at] }
  claim if is_closed(rule, less, day) { is_closed(rule, more, day) }
}
