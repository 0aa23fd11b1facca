# Notes

## Open questions
- **What is a result above the test's range worth in a geometric mean?** Its true value has no upper
  limit, so any number understates it. It counts as the next two-figure number (>1600 as 1700), or as
  just over the station's limit if that's more, and always as a high result. So nine samples of 7.8
  and one of >1600 pass a limit of 14, though a true 3,000 wouldn't. The stricter reading would fail
  a station for a single such result.
- **Which samples does a classification cover?** The spec gives no period, so each request names its
  first and last day, and the samples outside it are listed as excluded. So any member can get
  `approved` by naming only the clean days, however long ago. The alternative is a period that an
  officer stores, such as each station's latest 30 samples.
- **Can a station be retired?** The spec doesn't say, and dropping a failing station would approve
  its area. So a station that has a sample stays for good. One that was entered by mistake keeps its
  area from qualifying, even once its samples are void. The alternative is to let an officer retire
  it, with a reason that reports show.
- **Should an unlikely pattern of tubes be refused?** Some laboratories repeat a test such as 0-0-5.
  It gets its estimate like any other, and an officer can void it. So 5-5-5 mistyped as 0-5-5 is 19
  and not >1600, with no warning.
- **Should a sample from the day that a closure begins count?** Samples and rain have no time of day,
  so it's excluded even if it was taken before the rain. That can make an area conditional when its
  dirty samples had another cause. The alternative is to begin a closure the day after.
- **Should samples from the same station and day each count?** They do, so one visit can meet
  `min_samples`, or outweigh a dirty day. The alternative is to require that many different days.
- **May an admin know a member's password?** An admin sets the first and can reset it, and so could
  submit or void a sample in anyone's name. The alternative is an invitation by mail.

## Rules that must always hold
1. An area is never approved, outright or under a closure rule, while any of its stations fails or
   has too few samples.
2. A result beyond the test's range keeps that mark, and is never treated as zero. One above the
   range never brings a mean within its limit.
3. Every sample is either counted or listed as excluded, with its reason.
4. The recommended closure rule passes, and no rule that passes closes the area for fewer days.
5. A day with no rainfall record is never taken for a dry one.
6. A submitted sample is never changed or lost. An officer can only void it, with a reason.
7. Only an officer can change areas, stations, limits or closure rules.
8. A sample's result is the one that its own tubes gave when it was submitted.
9. An area is classified from all of its own stations, samples, rain and rules, and no others. Each
   station is judged by its own limits.

## Other rules
- Every member can read all of the laboratory's records, and strangers none.
- An admin can change any account but their own. A member is disabled, and never removed.
- A sample's code is unique at its station, even once it's void, so a correction takes a new code.
- The order of a sample's dilutions doesn't affect its result.
- Voiding can't be undone.
- A reason for voiding, or an area's name, needs a letter or a digit. It can't have control codes,
  apart from tabs and line breaks.
- A day is a date in the laboratory's calendar, from 1900 on. A sample or a reading is refused if its
  day hasn't begun anywhere on Earth.
- A sample that has several reasons for exclusion gets the first of voided, outside the period and
  closed after rain.
- A station's excluded samples are listed by day, and then by code.
- A result below the range is high if its number is, as <180 is against a threshold of 43.
- Only an officer can change a rainfall reading. Anyone may send the same one again. If one reading
  in a request is refused, none is saved. A reading can't be removed.
- Of passing rules with equally few closed days, the one whose code sorts first is chosen.
- A rule that lacks a reading is left out of that choice, so a later reading may bring a better one.
- A classification isn't stored. It uses the current limits, rules and readings, whatever its period.
- A test has 1 to 10 dilutions, each of 1 to 100 tubes of 0.000001 to 1,000 mL, and 2 tubes at least.
- A rule adds up rain over at most 30 days, and closes for at most 365. A period is at most 36,525
  days, and one request records at most 3,660 days of rain.
- The quotas are 10,000 areas, and for each 500 stations, 50 rules, 50,000 days of rain and 100,000
  samples, of which one station may have 10,000. Void samples count toward those. A write that goes
  over one gets 409.
