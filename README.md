# Shellfish water classification

An HTTP service for a laboratory that checks oyster waters. Technicians submit tube counts, and it
computes each sample's most probable number (MPN) of bacteria. Officers store each station's limits
and some rainfall closure rules. The service classifies each area, and finds the rule that would let
it pass with the fewest closed days. Once an officer adopts a classification, it says whether the
area is open on each day.

## Running it

    stet build
    ADMIN_NAME=ada ADMIN_PASSWORD='a long password' tmp/main

It listens on 127.0.0.1:8080 and saves its data in data/. HOST, PORT and DATA change those.
One report may use up to 1 GiB of memory, if its area fills the quotas in NOTES.md.

In another shell, this sets up a bay that's dirty the day after a storm:

    token=$(curl -s 127.0.0.1:8080/login --json '{"name":"ada","password":"a long password"}' |
      sed 's/.*"token":"\([^"]*\)".*/\1/')
    api() { curl -s -w '\n' -H "Authorization: Bearer $token" -X "$1" "127.0.0.1:8080$2" ${3:+--json} ${3:+"$3"}; }
    sample() {
      api POST /areas/bay/stations/pier/samples '{"sample":"'$1'","collected_on":"'$2'","dilutions":[
        {"ml":10,"tubes":5,"positive":'$3'},{"ml":1,"tubes":5,"positive":'$4'},{"ml":0.1,"tubes":5,"positive":'$5'}]}'
    }

    api PUT /areas/bay '{"name":"Oyster Bay"}'
    api PUT /areas/bay/stations/pier '{"min_samples":3,"max_geometric_mean":14,"high_above":43,"max_high_percent":10}'
    api PUT /areas/bay/rules/two-days '{"rain_mm":25,"over_days":1,"close_days":2}'
    api PUT /areas/bay/rules/three-days '{"rain_mm":25,"over_days":1,"close_days":3}'
    api POST /areas/bay/rainfall '{"from":"2026-04-29","mm":[0,0,0,0,30,0,0,0,0,0]}'
    sample a 2026-05-01 0 0 0
    sample b 2026-05-04 5 5 5
    sample c 2026-05-07 1 0 0
    sample d 2026-05-08 2 0 0
    api GET '/areas/bay/classification?from=2026-05-01&to=2026-05-08'

The samples come out as <1.8, >1600, 2 and 4.5. The bay is `conditional` under `two-days`, and
sample b is listed as `closed_after_rain`.

## The daily job

An officer adopts the classification once:

    api POST /areas/bay/adoptions '{"classification":"conditional","rule":"two-days",
      "reason":"annual review","from":"2026-05-01","starts":"2026-05-08","until":"2026-05-31"}'

Then each day, a technician records the rain, even if it's 0, and any member asks for the status:

    api POST /areas/bay/rainfall '{"from":"2026-05-09","mm":[0]}'
    api GET '/areas/bay/status?on=2026-05-09'
    api POST /areas/bay/rainfall '{"from":"2026-05-10","mm":[25]}'
    api GET '/areas/bay/status?on=2026-05-10'

On May 9th the bay is `open`. On the 10th it's `closed_after_rain`, and its `earliest_reopening` is
the 12th. To close it after a spill, adopt `not_approved`.

**If a reading is lost,** leave that day out or send null, and carry on. Don't record it as 0. The
bay is `rainfall_missing` on that day and the `over_days + close_days - 2` after it, and can then
reopen with no new adoption. Here the gauge fails on the 11th:

    api POST /areas/bay/rainfall '{"from":"2026-05-12","mm":[0,0]}'
    api GET '/areas/bay/status?on=2026-05-12'
    api GET '/areas/bay/status?on=2026-05-13'

The 12th is `rainfall_missing` and the 13th is `open`. Both list the 11th in `missing_rainfall`, as
does each later day until the adoption ends. If the reading turns up, record it like any other.
Until then, a sample from the 12th is in doubt (see below): it can fail the bay, but can't make it pass.

**If more rain falls,** send the day's new total. Any member may raise a reading until its day has
ended everywhere on Earth, at 12:00 UTC on the next day.

**Any other change to a reading is a correction,** and takes an officer and `"correct": true`. A null
withdraws the reading, which then counts as never recorded:

    api POST /areas/bay/rainfall '{"from":"2026-05-09","mm":[null],"correct":true}'

Without `correct`, an officer gets 409 with `recorded`, and the first such day and its reading. A
technician gets 403 either way. A refused request saves nothing. New and unchanged readings are
accepted from any member.

## Routes

The roles are `technician`, `officer` and `admin`, and each may do all that those before it may.
You choose the codes for areas, stations, samples and rules. Each is 1 to 64 of a-z, 0-9, `-`, `_`
and `.`, and can't begin with `.`. Any other new code gets 400.

| Route | Role | Body or query |
|-|-|-|
| `POST /login` | anyone | `name`, `password`. The reply has a bearer `token` |
| `POST /logout` | technician | |
| `POST /password` | technician | `old_password`, `new_password` |
| `GET /members` | admin | |
| `POST /members` | admin | `name`, `password`, `role` |
| `PATCH /members/:name` | admin | any of `role`, `disabled`, `password` |
| `GET /areas` | technician | |
| `PUT /areas/:area` | officer | `name` |
| `GET /healthz` | anyone | |

These are under `/areas/:area`:

| Route | Role | Body or query |
|-|-|-|
| `GET /stations` | technician | |
| `PUT /stations/:station` | officer | `min_samples`, `max_geometric_mean`, `high_above`, `max_high_percent` |
| `DELETE /stations/:station` | officer | only while it has no samples |
| `POST /stations/:station/retire` | officer | `reason` |
| `POST /stations/:station/samples` | technician | `sample`, `collected_on`, `dilutions` of `ml`, `tubes`, `positive` |
| `GET /stations/:station/samples` | technician | `?limit=`, and `?cursor=` from the last reply's `next` |
| `GET /stations/:station/samples/:sample` | technician | |
| `POST /stations/:station/samples/:sample/void` | officer | `reason` |
| `POST /rainfall` | technician | `from`, and `mm` for that day and those after it, with null for no reading. An officer may add `correct` |
| `GET /rainfall` | technician | `?from=&to=` |
| `GET /rules` | technician | |
| `PUT /rules/:rule` | officer | `rain_mm`, `over_days`, `close_days` |
| `DELETE /rules/:rule` | officer | |
| `GET /classification` | technician | `?from=&to=` |
| `GET /rules/:rule/trial` | technician | `?from=&to=` |
| `POST /adoptions` | officer | `classification`, `rule` if that's `conditional`, `reason`, `from`, `starts`, `until` |
| `GET /adoptions` | technician | |
| `GET /status` | technician | `?on=` |

## How it decides

**A result** is the maximum-likelihood number of bacteria per 100 mL, to two significant figures as
in the published tables. `ml` is how much of the original water went into each tube. With no positive
tube it's `below_range`, and with no negative one `above_range`, and its number is then the lowest or
highest that those tubes could have given. In a mean, <1.8 counts as 1.8 and >1600 as 1700. If the
range ends below the station's limit on the mean, a result above it counts as just over that limit,
so >1.6 counts as 15 against a limit of 14.

**A station passes** with at least `min_samples` counted samples, a geometric mean of at most
`max_geometric_mean`, and at most `max_high_percent` of its results high. A result is high if its
number is over `high_above`, or it's above the range.

**A sample is excluded** if it's `voided`, `outside_period` or, under a rule, `closed_after_rain`. In a
status, one that's in doubt may also be excluded as `rainfall_missing`.

**A retired station** is left out of a report's judgment only if it has nothing to judge: it has no
samples, or each is void or outside the period. It's then in `retired_stations` instead of `stations`,
with its `retired` (`reason`, `by` and `at`) and its `excluded` samples. Otherwise it's judged like any
other, `min_samples` included. A closure rule has no part in that choice. Retiring can't be undone,
and a retired station still takes samples, since results can come in late.

**A rule** closes the area whenever `over_days` days in a row have `rain_mm` or more between them. It
stays closed for `close_days` days, beginning with the last of those. A rule is tried only if every
day that could affect the period has a reading, so record dry days as 0. Otherwise its outcome is
`rainfall_missing`, and `missing_rainfall` lists the days.

**An area** is `approved` if it has stations to judge and all of them pass with no closure. Otherwise
it's `conditional` if they all pass under some rule, and `closure` then has the full trial of the one
with the fewest closed days. Otherwise it's `not_approved`, as is an area with no station to judge.
`rules` sums up every rule, and a rule's `/trial` shows its stations and excluded samples.

**An adoption** is in effect from `starts`, which must have begun, through `until`, and counts samples
from `from` on. The records for `from` to `starts` must support it, or it gets 409. `approved` needs
the area to pass with no closure, and `not_approved` needs nothing. `conditional` needs it to pass
under the rule as in a status, with no reading missing that could close `starts`. An adoption gets
the area's next `number`, and keeps the rule's `terms` even if the rule is later changed or deleted.
It can't be changed, so to replace it, adopt again. But an `approved` or `conditional` one gets 409
with `backdated` if any of the area's `not_approved` adoptions starts later than it does, whatever
the records say. `not_approved` may be backdated.

**A day's status** has the highest-numbered `adoption` that starts on or before it. The area is closed
for the first of these that applies. Otherwise it's `open`, and `reason` is null.

| `reason` | When |
|-|-|
| `not_adopted` | The day has no adoption |
| `lapsed` | The day is after its `until`. An older adoption doesn't come back |
| `not_approved` | That's what was adopted |
| `rainfall_missing` | Under adopted terms, that day or one of the `over_days + close_days - 2` before it has no reading |
| `fails_limits` | The area doesn't pass for `from` to that day, under the adopted terms if there are any |
| `closed_after_rain` | Those terms close that day |

So a late result, a voiding or a new station can close an area, and it opens again once it passes.
`stations` and `retired_stations` are as in a trial, and are empty for the first four reasons. With
`closed_after_rain`, `earliest_reopening` is the first later day that the terms would leave open if
no rain fell after the day asked for. It may be past `until`, and it's no promise.

While a conditional adoption is in effect, `missing_rainfall` lists every day with no reading whose
rain could close a day from `from` to the one asked for, whether or not the area is open. Otherwise
it's empty.

**A sample is in doubt** if a missing reading could have closed its day, and the recorded rain isn't
enough to. Its station has to pass whichever of those samples count. So they're counted, and a dirty
one can fail it. But if it would miss a limit without some of them, the ones that help it meet that
limit are excluded as `rainfall_missing`, and it fails.

## Limits that you should know

- **A conditional area is closed until the day's rain is recorded.**
- **A station can't pass because of a sample in doubt.** Its area stays `fails_limits` after the gap,
  until it has enough other samples. Each is doubted separately, even two from one day, so this can
  hold back a station that's near a limit and would have passed with any reading.
- **Classifications and trials still need every reading,** since they count closed days. So a bay
  can be open while its classification for the same days is `not_approved`.
- **An area has at most 1,000 adoptions, `not_approved` included.** One more gets 409, so a full area
  can't be closed that way after a spill. Entering a new station would still close it.
- **An adoption that starts on a closure's first day, or later, still lifts it.** So an old one
  that's sent again undoes a `not_approved` that starts on or before its own `starts`.
- **Recording a past spill leaves the days after it `lapsed`,** until an officer adopts again.
- **A status counts every sample since `from`,** so a long clean record can outweigh a run of dirty
  results, and nothing notices that sampling has stopped.
- **New limits apply under an old adoption.**
- **Filling a gap can exclude a dirty sample, and a reading doesn't show who entered it.** Raising
  a reading before its day has ended can exclude one too, and a technician may do either.
- **One late result from a retired station can close its area** for too few samples.
- **A past day's status comes from today's records,** so it may differ from what was said then.
- **A report speaks only for the period that its request names.** It isn't the area's official
  standing, which is its status. Any member can get `approved` by naming only the clean days, however
  long ago.
- **A result above the range may be understated in a mean.** Against the usual limits >1600 counts as
  1700, so nine samples of 7.8 and one of >1600 pass a limit of 14, though a true 3,000 wouldn't.
- **An unlikely pattern of tubes gets its estimate,** with no warning. So 5-5-5 mistyped as 0-5-5 is
  19. An officer can void it.
- **A sample from a closure's first day is excluded,** even if it was taken before the rain, since
  the area is closed for all of that day.
- **Samples from the same station and day each count,** so one visit can meet `min_samples`.
- **An admin sets and resets passwords,** and so could act in any member's name.

## What's proved, and what isn't

Proved of the classification and the trial that the routes return, whatever is stored:
- They're worked out from all of that area's stored stations, samples and rain, and no other area's.
  Each station is judged by its own limits. A classification tries just that area's rules.
- A station is left out just when it's retired and has no sample in the period that isn't void. It's
  then in `retired_stations`, with its stored `retired`. Every other station is judged, with no
  closure and under every rule, so retiring never hides a result from that period.
- An area is approved just when it has stations to judge and each meets all three limits, in exact
  arithmetic. It's conditional only if each meets them under the rule in `closure`. No passing rule
  closes fewer days than that one, a tie goes to the code that sorts first, and an area that has a
  passing rule is never left not approved.
- A result above the range never helps a station's mean to pass. If the mean is within its limit, it
  would also be without those results.
- A rule closes just the days described above, and isn't tried if a reading that it needs is missing.
- Each sample is either counted or listed as excluded, with the right reason and its stored result.
  That goes for a retired station's too.
- Each station's `failures` and its counts of results are right, as are each rule's outcome and its
  number of closed days.

Proved of the status that the route returns, whatever is stored:
- An area is open only if the highest-numbered adoption that has started hasn't lapsed, and is
  `approved` or `conditional`. It must also have a station to judge, and each must pass its own
  limits for `from` to that day, apart from a retired one that has nothing to judge.
- Under a rule, an area is open only if every reading that could close that day is stored, and those
  readings don't close it.
- If the stations pass despite a gap in the readings, they would pass whatever rain fell in it. The
  reverse doesn't hold: a gap can keep an area closed that would pass with any reading.
- Where no reading is missing, the stations are judged and listed just as in a trial.
- While a conditional adoption is in effect, `missing_rainfall` has just the days with no reading
  whose rain could close a day from the adoption's `from` to the one asked for. Otherwise it's empty,
  even if readings are missing.
- An area is closed for just the reasons in the table above, and `reason` is the first that applies.
- `earliest_reopening` is the day described above for `closed_after_rain`, and is otherwise null.

It's also proved that the check on a new adoption passes just when the records support it, with gaps
treated as in a status. That the route makes that check, and which code a refusal has, is only tested.

Proved of saving an upload of rain: each day that was sent then has just what was sent for it, and
no other reading changes. So a withdrawn reading leaves nothing behind for a report or a status to
use. Unless an officer asks for a correction, no reading is lowered or withdrawn.

Proved of every route that saves, including any that's added later:
- A new sample is stored with the result that the MPN code gives for its stored tubes. That's marked
  below or above the range just when no tube or every tube is positive, and never counts as zero.
- No route can change or remove a sample, apart from voiding it once, or remove its station.
- No route can undo or reword a station's retirement. One with no samples can still be removed.
- No route can change or remove an adoption.
- No route can add an `approved` or `conditional` adoption that starts before one of its area's stored
  `not_approved` ones. So a new adoption that starts before a closure opens no day.
- Only an officer can lower or withdraw a reading.

The proofs trust the library's store. Those about a report or a status stop at the record that its
handler returns, and don't say that a request is answered.

Checked on every change, and not proved: only an officer changes areas, stations, limits or rules,
retires a station, voids a sample or adopts, and the quotas hold.

Only tested:
- The MPN's number, against published tables and a separate search for the likelihood's peak. That
  >1600 counts as exactly 1700 is tested too, since the proof only says that it counts as more than
  its number and the limit.
- Reading a request, storing what it sent, giving a report the latest saved data, and writing the
  JSON. A plain model checks those through the whole server, with two areas at once.
- Numbering an adoption, giving it its rule's terms, and refusing a day that hasn't begun.
- When a day ends, which uploads of rain are accepted, and how an upload, a backdated adoption or a
  new code is refused. A plain model checks random uploads, hour by hour.
- What's only there for people to read: the `geometric_mean`, the `reported` text, the dates in
  `closed` and in a classification's `missing_rainfall`, the order of stations, excluded samples and
  gaps, how an adoption is shown, and the routes that list or show stored rows.
- Sign-in and roles, simultaneous requests, crashes and disk faults, and an area that fills its quotas.
