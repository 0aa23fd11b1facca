# Notes

## Open questions
None.

## Rules that must always hold
1. An area is never approved, outright or under a closure rule, while any of its stations fails or
   has too few samples. A retired station is excused only while it has no sample in the period that
   isn't void, so retiring never hides a result.
2. An area is judged from all of its own stations, samples, rain and rules, and no others. Each
   station is judged by its own limits.
3. A result beyond the test's range keeps that mark, and is never treated as zero. One above the
   range never brings a mean within its limit.
4. Every sample is either counted or listed as excluded with its reason, a retired station's too.
5. The recommended closure rule passes, and no rule that passes closes the area for fewer days.
6. An area is open only on a day when an officer's adoption allows it, its stations pass, and the
   recorded rain shows that the adopted rule, if any, leaves that day open.
7. A day whose reading is missing or withdrawn is a gap, and is never taken for a dry one. Past a
   gap, an area is open or is adopted as conditional only if it would pass whatever fell, and its
   status shows the gap while that adoption is in effect. Where there is no gap, a status or an
   adoption judges the stations just as a trial of its terms does.
8. A submitted sample is never changed or lost, and keeps the result that its own tubes gave then.
   It can only be voided, with a reason.
9. An adoption is never changed or lost, and a new one never reopens the days of a `not_approved`
   one that starts later than it does.
10. Only an officer can change areas, stations, limits or closure rules, retire a station, void a
    sample or adopt. A reading is lowered or withdrawn only by an officer who asks for a correction.

## Other rules
These are the ones that SPEC.md and README.md don't give.

### Requests
- An admin can change any account but their own. A member is disabled, and never removed.
- A bad new code gets 400 even in an unknown area, but a bad code that a path looks up gets 404. A
  path that can't be read, as with `..` or a control code, gets 400 with no field.
- A reason for voiding, retiring or adopting, or an area's name, needs a letter or a digit. It can't
  have control codes, apart from tabs and line breaks.
- A day is a date in the laboratory's calendar, from 1900 on. A sample, a reading (even a null), an
  adoption's `starts` or a request for a status is refused if its day hasn't begun anywhere on Earth.
- An upload of rain is refused for the earliest day that's at fault, which the message gives if it
  would be a correction. A `correct` that's null gets 400.

### Samples and stations
- A sample's code is unique at its station, even once it's void, so its replacement takes a new code.
- The order of a sample's dilutions doesn't affect its result.
- A second try at voiding or retiring gets 409, and new limits leave a station retired.
- If a retired station is removed, one that's then entered under its code is new, and isn't retired.
- A station that isn't retired has no `retired` field, and a sample that isn't void has no `voided`.

### Reports
- A sample that has several reasons for exclusion gets the first of `voided`, `outside_period`,
  `closed_after_rain` and `rainfall_missing`.
- If a station would miss several limits without its samples in doubt, they're excluded for the
  first of `min_samples`, the mean and the share of high results.
- Retired stations are listed by code. A station's excluded samples are listed by day, and then by
  code.

### Adoptions
- An adoption's `from`, `starts` and `until` are in that order, and span no more than a period may.
  A `rule` is refused unless it's `conditional`, but a null one counts as none.
- An adoption that the records don't support takes no number. Its code is `rainfall_missing` if a
  missing reading could close its `starts`, and otherwise `fails_limits`.
- An adoption that's already stored keeps its effect, even if it would now be refused as `backdated`.

### Sizes
- A test has 1 to 10 dilutions, each of 1 to 100 tubes of 0.000001 to 1,000 mL, and 2 tubes at least.
- A rule adds up rain over at most 30 days, and closes for at most 365. A period is at most 36,525
  days, and one request records at most 3,660 days of rain.
- The quotas are 10,000 areas, and for each 500 stations, 50 rules, 1,000 adoptions, 50,000 days of
  rain and 100,000 samples, of which one station may have 10,000. Void samples and retired stations
  count toward those. A write that goes over one gets 409.
