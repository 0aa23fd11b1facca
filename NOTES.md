# Notes

## Open questions
- **What is a result above the test's range worth in a geometric mean?** Its true value has no upper
  limit, so any number understates it. It counts as the next two-figure number (>1600 as 1700) and
  always as a high result. The stricter reading would fail a station for a single such result.
- **Which samples does a classification cover?** The spec gives no period, so each request names its
  first and last day, and the samples outside it are listed as excluded.
- **Can a station be retired?** The spec doesn't say, and dropping a failing station would approve
  its area. So a station that has a sample stays for good.

## Rules that must always hold
1. An area is never approved, outright or under a closure rule, while any of its stations fails or
   has too few samples.
2. A result beyond the test's range keeps that mark, and is never treated as zero.
3. Every sample is either counted or listed as excluded, with its reason.
4. The recommended closure rule passes, and no rule that passes closes the area for fewer days.
5. A day with no rainfall record is never taken for a dry one.
6. A submitted sample is never changed or lost. An officer can only void it, with a reason.
7. Only an officer can change areas, stations, limits or closure rules.
