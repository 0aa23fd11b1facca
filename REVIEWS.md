# Reviews

Each review describes the commit that it names. The owner has since had each finding fixed or settled
it, and README.md and NOTES.md say what holds today.

## 2027-01-06, at 149bdac

Dates are in 2026 unless given. "The ticket's area" is the fresh area of the ticket on lost readings.
`pier` has `min_samples` 3, `max_geometric_mean` 14, `high_above` 43 and `max_high_percent` 10, with
0-0-0 on 1, 7 and 8 May and 5-5-5 on 4 May (five tubes each of 10, 1 and 0.1 mL). Rain from 29 April to
14 May is 0, but for 30 mm on 3 May and no reading on 9 May. `two-days` (25 mm over 1 day, closing
for 2) is adopted as `conditional` from 1 May, starting on 8 May.

### One bug

**A lost reading keeps a bay closed, though it would be open whatever that reading was.**

- **Input:** the ticket's area, adopted until 31 December, with 0 mm on each day from 15 May to then.
  `pier` also has 0-0-0 on 1, 2, 5, 6, 7 and 9 May, and 5-2-0 (49) on 10 May. Ask for the status on
  11 May, and try a second adoption that starts on 11 May.
- **Right answer:** open, with 9 May in `missing_rainfall`, and 201. If under 25 mm fell on 9 May, 1 of
  10 results is high, which passes. Otherwise 0 of 8 are, which passes too. With 0, 24.99, 25 or
  10,000 mm recorded, the program itself says open. The ticket says that once a gap is behind it, "the
  gap alone no longer closes the area", and is "no longer, by itself, a cause for 409".
- **What it did:** 11 May is `fails_limits`, with `too_many_high`, and so is 31 December. The adoption
  gets 409 with `fails_limits`. It counts 9 samples, excluding 9 May's clean one and keeping 10 May's
  high one, which no reading could do. One more clean sample reopens the bay.

README.md and NOTES.md both disclose this. It's listed as a bug because the ticket rules it out, and the
owner hasn't answered the open question. If the owner accepts the stricter rule, there's nothing to fix.

### For the owner to decide

README.md or NOTES.md allows each of these. Each was tried, and could hurt a user.

1. **Sending an old adoption again undoes a spill closure.** After `not_approved` from 12 May, the
   same body as the first adoption gets 201, and 13 May is open again, with no warning.
2. **A full area can't be closed by adoption.** After 1,000 adoptions, `not_approved` gets 409 and the
   bay stays open. Entering a new station does close it. The owner has settled this.
3. **A day's rain can be recorded before the day.** On 6 January 2027, at about 14:00 UTC, a technician
   recorded 0 mm for the 7th, and the 7th was open. Their correction to 40 mm got 403, so the bay stays
   open until an officer acts.
4. **A lost reading that's entered as 0 can't be marked as lost again.** Doing so for 9 May opens that
   day and empties `missing_rainfall`. An officer can only put another number in its place.
5. **A technician alone can reopen a failing bay by filling a gap.** With 5-5-5 on 10 May, 11 May is
   `fails_limits`. Recording 25 mm for 9 May excludes that sample and opens it. Voiding the sample
   would take an officer and a reason, whereas a reading doesn't show who entered it.
6. **A clean sample in doubt doesn't make up `min_samples`.** If the lost day is 6 May, an adoption that
   starts on 11 May gets 409. A retired station can't be expected to take more samples: one with 0-0-0
   on 7, 8 and 10 May still has the ticket's area at `fails_limits` on 31 December.
7. **An adoption can rest on one chosen day, and needs no later sample.** With 5-5-5 on 13 May and three
   0-0-0 on 14 May, `approved` from 14 May is accepted for 98 years. The bay is open on 6 January 2027.
8. **A test with a low range can pass a bay that a usual one fails.** Nine results of 13 and one of
   >1600 are `not_approved`. If that water is instead put in five tubes of 100 mL, it's >1.6, and the area
   is `approved`. The owner has settled how such a result counts.

The other limits that were tried are as README.md says: 0-5-5 is 19, a sample from a closure's first day
is excluded, and a bay can be open while its classification is `not_approved`.

### What else was tried, with no bug found

- A separate model, against the built server: 400 random areas with gaps, voidings, retirements and
  deleted rules, for 400 classifications, 1,600 adoptions and 11,200 statuses. It followed README.md's
  rule on samples in doubt, by trying every subset of them.
- 3,000 random tests of 0.000001 to 1,000 mL, against a separate search for the likelihood's peak.
- Odd numbers, repeated and unknown fields, the years 1900 and 9999, odd codes and names, and paging.
- A stranger, a technician, and demoted and disabled members. A repeat with an `Idempotency-Key`.
  Sixteen callers racing on adoptions, on one sample's code and on one day's rain.
- Three kills during writes, which lost none of 1,327 acknowledged samples, and data behind a link.
- A data file cut short by hand. The store refuses an empty one. Otherwise it logs the torn line and
  starts from what's left, which lost a `not_approved` and reopened the bay. That's the server
  library's way of starting, so it isn't counted as a bug.
- 100,000 samples over 100 years, with 50 of the longest rules: adopting took 0.2 s, a status 0.3 s,
  twelve statuses at once 1.1 s, and a classification 3 s, in 180 MB.

## 2027-01-06, a second review, at e6d2ebe

**No new bug.** The code is as it was at 149bdac, so the bug above is still open. Dates and "the
ticket's area" are as above.

### For the owner to decide

README.md or NOTES.md allows each of these. Each was tried, and could hurt a user. The first three
leave a bay open.

1. **A long clean record hides a run of dirty results.** A station with `pier`'s limits has 90 weekly
   0-0-0 from 1 January 2024, and `approved` is adopted from then until 31 December 2026. Every week
   from 22 September 2025 is 5-5-5 (>1600). The bay stays open through ten of those, and closes on the
   eleventh, on 1 December. A status counts every sample since the adoption's `from`.
2. **An officer's upload replaces a recorded storm without warning.** In the ticket's area, a
   technician records 40 mm for 15 May, which closes it. An officer then sends 0, 0 and 0 from 14 May,
   as from an old sheet. That gets 204, as a new reading does, and 15 and 16 May are open. No route
   shows the 40 mm any more.
3. **New limits reopen a bay under its old adoption, on past days too.** With 5-5-5 on 13 May, the
   ticket's area is `fails_limits`. Setting `max_high_percent` to 100 opens 13 and 14 May, still under
   adoption 1. That takes no reason, and no route shows the old limits or who changed them. The log
   does name the caller. A rule's terms, by contrast, are fixed when it's adopted.
4. **Recording a past spill closes the bay from then on.** In the ticket's area, `not_approved` for 1 to
   5 March 2025 gets 201. Then 8 and 13 May 2026 are `lapsed`, though the adoption for May 2026 doesn't
   overlap it. An officer has to adopt again.
5. **One late clean result from a retired station closes the bay.** In the ticket's area, `old` is
   retired with no samples, and 14 May is open. A technician submits 0-0-0 for it, from 2 May, and
   14 May is `fails_limits`, with `too_few_samples`.

### What else was tried, with no bug found

- Upgrades. Three earlier builds (41309af, 351890f and 8006b79) each stored 100 random areas and were
  killed. On their data, this build gave the same 9,000 replies, apart from the empty
  `retired_stations` that the first didn't have. The first two refuse to start on newer data, and
  leave it whole.
- "Where no reading is missing, every answer is as before", against the build from before that
  ticket: 5,600 statuses (among those replies) and 400 adoptions all matched.
- Accounts: 33 odd names, and each one that was accepted could sign in and be shut out. Changing and
  resetting passwords, a change that's partly invalid, and wrong guesses. A restart with ADMIN_NAME
  set doesn't bring back a disabled admin.
- An `Idempotency-Key` with another body, from another member, and after a kill and a demotion.
- Codes that begin with one another, another area's cursor, a `null` among readings, other ways to
  write dates and numbers, and README.md's examples as they're written.
- About 17,000 trials during rainfall corrections, none of which saw half an upload.
- 10,000 areas, one with 100,000 samples. While 24 classifications of that one ran (24 s, 520 MB),
  another area's status and `not_approved` took 0.01 s or less. Sixteen reports of 21 MB at once all
  came with STET_MEMORY=512M, and SIGTERM let three running ones finish.
- A limit on file size, in place of a full disk: the upload got 507, and every acknowledged one
  outlasted a kill. A second server on the same folder, or a flipped byte, is refused at the start.
- The data changed by hand while in use. Writes get 503 if its folder is removed or its live file is
  replaced. One write still got 201 after the folder was moved, or the file emptied. With an older
  copy written over the file, writes still got 201, and the next start refused it as damaged.
  `/healthz` said `ok` throughout. That's the server library's store, so it isn't counted as a bug.
