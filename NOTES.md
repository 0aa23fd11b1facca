# Notes

## Open questions
None.

## Rules that must always hold
1. An area is never approved, outright or under a closure rule, while any of its stations fails or
   has too few samples, apart from a retired station that has nothing to judge.
2. A result beyond the test's range keeps that mark, and is never treated as zero. One above the
   range never brings a mean within its limit.
3. Every sample is either counted or listed as excluded with its reason, a retired station's too.
4. The recommended closure rule passes, and no rule that passes closes the area for fewer days.
5. A day with no rainfall record is never taken for a dry one. Past a gap, an area is open or is
   adopted as conditional only if it would pass whatever the missing readings were.
6. A submitted sample is never changed or lost. An officer can only void it, with a reason.
7. Only an officer can change areas, stations, limits or closure rules, or retire a station.
8. A sample's result is the one that its own tubes gave when it was submitted.
9. An area is classified from all of its own stations, samples, rain and rules, and no others. Each
   station is judged by its own limits.
10. Retiring never hides a result. While a station has a sample in the period that isn't void, the
    area can't be approved or conditional unless that station passes.
11. An area is open only on a day when an officer's adoption allows it, its stations pass, and the
    recorded rain shows that the adopted rule, if any, leaves that day open.
12. Only an officer can adopt, and an adoption is never changed or lost.
13. While a conditional adoption is in effect, a status never hides a gap in the readings.
14. Where no reading is missing, no sample is in doubt, and a status or an adoption judges the
    stations just as a trial of its terms does.
15. A recorded reading is lowered or withdrawn only by an officer who asks for a correction.
16. A new adoption never reopens the days of a `not_approved` one that starts later than it does.
17. A withdrawn reading counts everywhere as one that was never recorded.

## Other rules
- Every member can read all of the laboratory's records, and strangers none.
- An admin can change any account but their own. A member is disabled, and never removed.
- A sample's code is unique at its station, even once it's void, so a correction takes a new code.
- A code that isn't allowed gets 400 where it's being entered, even in an unknown area, and 404 where
  a path looks it up. A path that can't be read, as with `..` or a control code, gets 400 with no field.
- The order of a sample's dilutions doesn't affect its result.
- Voiding and retiring can't be undone, and a second try gets 409. New limits leave a station retired.
- A retired station still takes samples, and counts toward the quotas. One with no samples can be
  removed, and a station that's then entered under its code is a new one, which isn't retired.
- A retired station has nothing to judge if each of its samples is void or outside the period. It's
  then listed in `retired_stations`, in order of code. A closure rule has no part in that choice.
- A station that isn't retired has no `retired` field, as a sample that isn't void has no `voided`.
- A reason for voiding, retiring or adopting, or an area's name, needs a letter or a digit. It can't
  have control codes, apart from tabs and line breaks.
- A day is a date in the laboratory's calendar, from 1900 on. A sample, a reading, an adoption's
  `starts` or a request for a status is refused if its day hasn't begun anywhere on Earth.
- A sample that has several reasons for exclusion gets the first of voided, outside the period,
  closed after rain and rainfall missing.
- If the recorded rain is enough to close a day, its samples are `closed_after_rain` and not in doubt,
  even beside a gap. That day's own status is still `rainfall_missing`.
- Samples in doubt are counted, unless their station passes with them all and would miss a limit
  without some. Those that help it meet that limit are then excluded as `rainfall_missing`. Of
  several such limits, it's the first of `min_samples`, the mean and the share of high results.
- A station's excluded samples are listed by day, and then by code.
- A result below the range is high if its number is, as <180 is against a threshold of 43.
- Any member may send the same reading again, or raise one until 12:00 UTC on the next day. Any other
  change is a correction, which takes an officer and `"correct": true`.
- A null in `mm` changes nothing on a day that has no reading. Otherwise it's a correction, and
  withdraws the reading. It's refused like any other if its day hasn't begun.
- An upload of rain is refused for the earliest day that's at fault, and then none of it is saved.
- Of passing rules with equally few closed days, the one whose code sorts first is chosen.
- A rule that lacks a reading is left out of that choice, so a later reading may bring a better one.
- A classification isn't stored. It uses the current limits, rules, readings and retirements,
  whatever its period, and adoptions have no part in it.
- An adoption's `from`, `starts` and `until` are in that order, and span no more than a period may.
  It names a `rule` just when it's `conditional`, and a null `rule` counts as none.
- An adoption that the records don't support gets 409 and takes no number. The code is
  `rainfall_missing` if a missing reading could close its `starts`, and otherwise `fails_limits`.
- A later adoption takes over from the day it starts, even if that's before an earlier one's start.
  Any other than `not_approved` gets 409 with `backdated` if a `not_approved` one starts later, even
  one that has lapsed or been lifted. Stored adoptions keep their effect, whenever they start.
- A status isn't stored. Only the adoption and its terms are fixed, and the rest is judged afresh.
- `earliest_reopening` supposes no rain after the day asked for, even where some is recorded. It
  never opens a day, which takes that day's own reading.
- A test has 1 to 10 dilutions, each of 1 to 100 tubes of 0.000001 to 1,000 mL, and 2 tubes at least.
- A rule adds up rain over at most 30 days, and closes for at most 365. A period is at most 36,525
  days, and one request records at most 3,660 days of rain.
- The quotas are 10,000 areas, and for each 500 stations, 50 rules, 1,000 adoptions, 50,000 days of
  rain and 100,000 samples, of which one station may have 10,000. Void samples count toward those. A
  write that goes over one gets 409.

The owner has settled these, so keep them as they are:
- A request names its period, and a report speaks for that period alone.
- In a mean, a result above the range counts as the next two-figure number, or as just over the
  station's limit if that's more. It's always a high result.
- An unlikely pattern of tubes gets its estimate.
- A sample from a closure's first day is excluded.
- Samples from the same station and day each count.
- An admin sets and resets passwords.
- The quota of adoptions holds for `not_approved` too.
- Each sample in doubt is doubted separately, since that errs toward closing.
- The other limits in README.md that came from REVIEWS.md stay as they are.
