# Shellfish water classification

This is an HTTP service for a laboratory that checks whether bays are clean enough for harvesting
oysters. It turns the laboratory's tests into estimates of bacteria, and works out whether each bay
meets its limits, either all the time or only if it's closed for a while after rain. Once an officer
has adopted that finding, the service answers the daily question of whether the bay is open.

## Terms

- An **area** is a bay, or any stretch of water that's opened and closed as a whole.
- A **station** is a place in an area where water is sampled. Each has its own **limits** on how few
  samples it may have, on their geometric mean, and on the share of them that may be high.
- A **sample** is water that was taken at a station on one day. The laboratory puts it into several
  sets of tubes, with less of it in each set. One set is a **dilution**, and a tube is **positive** if
  bacteria grow in it. So 5-2-0 means that five, two and no tubes were positive in three dilutions.
- A sample's **result** is its most probable number (MPN), which is the number of bacteria in 100 mL
  that best explains those tubes.
- A **reading** is an area's rainfall on one day, and a **gap** is a day that has none.
- A **closure rule** closes an area for some days after heavy rain. Its **terms** say how much rain,
  and for how long. A **trial** judges the area without the samples from the days that a rule closes.
- A **classification** says whether an area's samples for a period make it `approved`, `conditional`
  on a closure rule, or `not_approved`.
- An **adoption** is an officer's decision to put a classification into effect for a run of days.
- A **status** says whether an area is open on one day, under its adoption.
- A **member** is anyone who has an account. A **technician** submits samples and readings. An
  **officer** also sets up areas, stations and rules, and adopts. An officer can **void** a sample
  that shouldn't count, and **retire** a station that's no longer visited. An **admin** also manages
  the accounts.

## Running it

Build the server, and start it with the name and password of its first admin:

    stet build
    ADMIN_NAME=ada ADMIN_PASSWORD='a long password' tmp/main

It listens on 127.0.0.1:8080 and saves its data in data/. You can change those with HOST, PORT and
DATA. One request may use up to 1 GiB of memory, if its area fills the quotas in NOTES.md.

### Classifying a bay

In another shell, sign in and define two shorthands. Below, a comment after a request shows the part
of its answer that matters.

    token=$(curl -s 127.0.0.1:8080/login --json '{"name":"ada","password":"a long password"}' |
      sed 's/.*"token":"\([^"]*\)".*/\1/')
    api() { curl -s -w '\n' -H "Authorization: Bearer $token" -X "$1" "127.0.0.1:8080$2" ${3:+--json} ${3:+"$3"}; }
    sample() {
      api POST /areas/bay/stations/pier/samples '{"sample":"'$1'","collected_on":"'$2'","dilutions":[
        {"ml":10,"tubes":5,"positive":'$3'},{"ml":1,"tubes":5,"positive":'$4'},{"ml":0.1,"tubes":5,"positive":'$5'}]}'
    }

Set up a bay with one station, two rules to try, and ten days of rain that include a storm on May 3rd:

    api PUT /areas/bay '{"name":"Oyster Bay"}'
    api PUT /areas/bay/stations/pier '{"min_samples":3,"max_geometric_mean":14,"high_above":43,"max_high_percent":10}'
    api PUT /areas/bay/rules/two-days '{"rain_mm":25,"over_days":1,"close_days":2}'
    api PUT /areas/bay/rules/three-days '{"rain_mm":25,"over_days":1,"close_days":3}'
    api POST /areas/bay/rainfall '{"from":"2026-04-29","mm":[0,0,0,0,30,0,0,0,0,0]}'

Submit four samples. The one from the day after the storm is dirty:

    sample a 2026-05-01 0 0 0
    # "reported":"<1.8","mark":"below_range"
    sample b 2026-05-04 5 5 5
    # "reported":">1600","mark":"above_range"
    sample c 2026-05-07 1 0 0
    # "reported":"2","mark":"in_range"
    sample d 2026-05-08 2 0 0
    # "reported":"4.5","mark":"in_range"

Then ask for the classification:

    api GET '/areas/bay/classification?from=2026-05-01&to=2026-05-08'
    # "classification":"conditional" … "failures":["too_many_high"]
    # "closure":{"rule":"two-days" … "passes":true,"closed_days":2
    # "excluded":[{"sample":"b" … "reason":"closed_after_rain"

The station fails if the bay is always open. Both rules exclude sample b and let it pass, and
`two-days` is chosen because it closes fewer days.

### The daily job

An officer adopts the classification once:

    api POST /areas/bay/adoptions '{"classification":"conditional","rule":"two-days",
      "reason":"annual review","from":"2026-05-01","starts":"2026-05-08","until":"2026-05-31"}'
    # "number":1,"classification":"conditional","rule":"two-days"

Then each day, a technician records the rain, even if it's 0, and any member asks for the status:

    api POST /areas/bay/rainfall '{"from":"2026-05-09","mm":[0]}'
    api GET '/areas/bay/status?on=2026-05-09'
    # "open":true,"reason":null
    api POST /areas/bay/rainfall '{"from":"2026-05-10","mm":[25]}'
    api GET '/areas/bay/status?on=2026-05-10'
    # "open":false,"reason":"closed_after_rain" … "earliest_reopening":"2026-05-12"

To close the bay for another reason, such as a spill, an officer adopts `not_approved`.

**If a reading is lost,** leave that day out or send null, and carry on. Don't record it as 0. The
bay is closed for as long as that day's rain could have closed it, and can then reopen with no new
adoption. Here the gauge fails on the 11th:

    api POST /areas/bay/rainfall '{"from":"2026-05-12","mm":[0,0]}'
    api GET '/areas/bay/status?on=2026-05-12'
    # "open":false,"reason":"rainfall_missing"
    api GET '/areas/bay/status?on=2026-05-13'
    # "open":true … "missing_rainfall":[{"from":"2026-05-11","to":"2026-05-11"}]

Each status lists the gap until the adoption ends. If the reading turns up, record it like any other.

**If more rain falls,** send the day's new total. Any member may send a new or unchanged reading, and
may raise one until its day has ended everywhere on Earth, which is at 12:00 UTC on the next day.

**Any other change to a reading is a correction,** and takes an officer and `"correct": true`. Without
that field an officer gets 409, and a technician gets 403 either way. A refused request saves nothing.
Sending null for a day that has a reading withdraws it, and it then counts as never recorded:

    api POST /areas/bay/rainfall '{"from":"2026-05-09","mm":[null]}'
    # "error":"recorded" … 2026-05-09 already has a reading of 0.00 mm
    api POST /areas/bay/rainfall '{"from":"2026-05-09","mm":[null],"correct":true}'
    api GET '/areas/bay/status?on=2026-05-09'
    # "open":false,"reason":"rainfall_missing"

## Routes

The roles are `technician`, `officer` and `admin`, and each may do all that those before it may. So
every member can read all of the laboratory's records, and strangers can read none. You choose the
codes for areas, stations, samples and rules. Each is 1 to 64 of a-z, 0-9, `-`, `_` and `.`, and can't
begin with `.`. Any other new code gets 400.

| Route | Role | Body or query |
|-|-|-|
| `POST /login` | anyone | `name`, `password`. The reply has a bearer `token` |
| `POST /logout` | technician | |
| `POST /password` | technician | `old_password`, `new_password` |
| `GET /members` | admin | |
| `POST /members` | admin | `name`, `password`, `role` |
| `PATCH /members/:name` | admin | any of `role`, `disabled`, `password` |
| `GET /areas` | technician | |
| `PUT /areas/:area` | officer | `name` |
| `GET /healthz` | anyone | |

These are under `/areas/:area`:

| Route | Role | Body or query |
|-|-|-|
| `GET /stations` | technician | |
| `PUT /stations/:station` | officer | `min_samples`, `max_geometric_mean`, `high_above`, `max_high_percent` |
| `DELETE /stations/:station` | officer | only while it has no samples |
| `POST /stations/:station/retire` | officer | `reason` |
| `POST /stations/:station/samples` | technician | `sample`, `collected_on`, `dilutions` of `ml`, `tubes`, `positive` |
| `GET /stations/:station/samples` | technician | `?limit=`, and `?cursor=` from the last reply's `next` |
| `GET /stations/:station/samples/:sample` | technician | |
| `POST /stations/:station/samples/:sample/void` | officer | `reason` |
| `POST /rainfall` | technician | `from`, and `mm` for that day and those after it, with null for no reading. An officer may add `correct` |
| `GET /rainfall` | technician | `?from=&to=` |
| `GET /rules` | technician | |
| `PUT /rules/:rule` | officer | `rain_mm`, `over_days`, `close_days` |
| `DELETE /rules/:rule` | officer | |
| `GET /classification` | technician | `?from=&to=` |
| `GET /rules/:rule/trial` | technician | `?from=&to=` |
| `POST /adoptions` | officer | `classification`, `rule` if that's `conditional`, `reason`, `from`, `starts`, `until` |
| `GET /adoptions` | technician | |
| `GET /status` | technician | `?on=` |

## How it decides

### Results and stations

**A result** is rounded to two significant figures, as in the published tables. A dilution's `ml` is
how much of the original water went into each tube. A result is `below_range` if no tube is positive,
and `above_range` if they all are. Its number is then the lowest or highest that those tubes could
have given.

In a mean, a result below the range counts as its number, and one above it counts as the next
two-figure number. So <1.8 counts as 1.8, and >1600 as 1700. If the range ends below the station's
limit on the mean, a result above it counts as just over that limit, so >1.6 counts as 15 against a
limit of 14.

**A station passes** if it has at least `min_samples` counted samples, their geometric mean is at most
`max_geometric_mean`, and at most `max_high_percent` of them are high. A result is high if it's above
the range, or its number is over `high_above`, as that of <180 is over 43.

**A sample is excluded** if it's `voided`, `outside_period` or, under a rule, `closed_after_rain`. In a
status, it may also be excluded as `rainfall_missing`, which is explained below.

**A retired station** is left out of the judgment only if it has nothing to judge, because it has no
samples or each is void or outside the period. A closure rule has no part in that choice. The station
is then listed in `retired_stations` instead of `stations`, with its `excluded` samples and a `retired`
field that has the `reason`, `by` and `at`. Otherwise it's judged like any other, `min_samples`
included. Retiring can't be undone, and a retired station still takes samples, since results can come
in late.

### Classifications

**A rule** closes the area whenever `over_days` days in a row have `rain_mm` or more between them. The
area stays closed for `close_days` days, beginning with the last of those. A rule is tried only if
every day that could affect the period has a reading, so record dry days as 0. Otherwise its outcome
is `rainfall_missing`, the days are listed in `missing_rainfall`, and the rule can't be chosen until
they're recorded.

**An area** is `approved` if it has stations to judge and all of them pass with no closure. Otherwise
it's `conditional` if they all pass under some rule. Its `closure` then has the full trial of the
passing rule with the fewest closed days, and a tie goes to the code that sorts first. Any other area
is `not_approved`, including one with no station to judge. The reply's `rules` sums up every rule, and
a rule's `/trial` shows its stations and excluded samples.

A classification isn't stored. Whatever its period, it uses the current limits, rules, readings and
retirements, and adoptions have no part in it.

### Adoptions and statuses

**An adoption** is in effect from `starts`, which must have begun, through `until`, and counts samples
from `from` on. It gets 409 unless the records for `from` to `starts` support it. For `approved`, the
area has to pass with no closure. For `conditional`, it has to pass under the rule as it would in a
status, and no reading that could close `starts` may be missing. For `not_approved`, nothing is needed.

An adoption gets the area's next `number`, and keeps the rule's `terms` even if the rule is later
changed or deleted. It can't be changed, so to replace it, adopt again. But whatever the records say,
an `approved` or `conditional` one gets 409 with `backdated` if any of the area's `not_approved`
adoptions starts later than it does, even one that has lapsed or been replaced. A `not_approved`
adoption may be backdated.

**A status** is under the highest-numbered `adoption` that starts on or before its day. Only that is
stored, and the rest is judged afresh each time. The area is closed for the first of these reasons
that applies. Otherwise it's `open`, and `reason` is null.

| `reason` | When it applies |
|-|-|
| `not_adopted` | The day has no adoption. |
| `lapsed` | The day is after the adoption's `until`. An older adoption doesn't come back. |
| `not_approved` | That's what was adopted. |
| `rainfall_missing` | There are adopted terms, and that day or one of the `over_days + close_days - 2` before it has no reading. |
| `fails_limits` | The area doesn't pass for `from` to that day, under the adopted terms if there are any. |
| `closed_after_rain` | Those terms close that day. |

So a late result, a voiding or a new station can close an area, and it opens again once it passes.
The status has three more parts:
- `stations` and `retired_stations` are as in a trial, and are empty for the first four reasons.
- `earliest_reopening` is null unless the reason is `closed_after_rain`. It's then the first later day
  that the terms would leave open if no rain fell after the day asked for, even where some is
  recorded. It may be past `until`, and it's no promise, since that day needs its own reading.
- `missing_rainfall` is empty unless a conditional adoption is in effect. It then lists every gap whose
  rain could close a day from `from` to the one asked for, whether or not the area is open.

**A sample is in doubt** if a missing reading could have closed its day, and the recorded rain isn't
enough to. Its station has to pass whichever of those samples count. So they're counted, and a dirty
one can fail it. But if it passes with them all and would miss a limit without some, the ones that
help it meet that limit are excluded as `rainfall_missing`, and it fails.

## Limits that you should know

These are known, and the service is meant to keep them.

### Those that can leave a bay open

In adoptions:
- **An area has at most 1,000 adoptions, `not_approved` included.** One more gets 409, so a full area
  can't be closed that way after a spill. Entering a new station would still close it.
- **An adoption replaces a `not_approved` one that starts on the same day or earlier.** So if an old
  one is sent again, it reopens the bay unless the `not_approved` one starts after it does.
- **A status counts every sample since `from`,** so a long clean record can outweigh a run of dirty
  results. An adoption needs no later sample, and nothing notices that sampling has stopped.
- **New limits apply under an old adoption,** so loosening them can open a bay without a new one.

In samples:
- **A result above the range may be understated in a mean.** Since >1600 counts as 1700, nine samples
  of 7.8 and one of >1600 pass a limit of 14, though they wouldn't with a true 3,000.
- **An unlikely pattern of tubes gets its estimate,** with no warning. So 5-5-5 mistyped as 0-5-5 is
  19. An officer can void it.
- **Samples from the same station and day each count,** so one visit can meet `min_samples`.

In rain:
- **Filling a gap can exclude a dirty sample, and a reading doesn't show who entered it.** Raising
  a reading before its day has ended can exclude one too, and a technician may do either.
- **A sample from a closure's first day is excluded,** even if it was taken before the rain, since
  the area is closed for all of that day.

### Those that can keep a bay closed

In rain:
- **A conditional area is closed until the day's rain is recorded.**
- **A station can't pass because of a sample in doubt.** Its area stays `fails_limits` after the gap,
  until it has enough other samples. To err toward closing, each is doubted separately, even two from
  one day. This can hold back a station that's near a limit and would have passed with any reading.

In adoptions and stations:
- **Recording a past spill leaves the days after it `lapsed`,** until an officer adopts again.
- **One late result from a retired station can close its area** for too few samples.

### Those of reports and accounts

- **A classification or a trial speaks only for the period that its request names.** Any member can
  get `approved` by naming only the clean days, however long ago. The official answer is the status.
- **Classifications and trials need every reading,** since they count closed days. So a bay can be
  open while its classification for the same days is `not_approved`.
- **A past day's status comes from today's records,** so it may differ from what was said then.
- **An admin sets and resets passwords,** and so could act in any member's name.

## What's proved, and what's only tested

The proofs follow a record from when it's saved to the answer that a route works out from it, and they
hold whatever else is stored. They trust the library's store. They stop at the record that a handler
returns, and don't say that a request is answered. Run `stet prove` to check them, and
`stet test --scripts` to run the tests.

**The records are kept.** It's proved of every route, including any that's added later, that a sample
is never changed or removed, apart from being voided once, and that its station stays. No route can
undo or reword a retirement, though a station with no samples can still be removed. No route can change
or remove an adoption, or add an `approved` or `conditional` one that starts before one of its area's
`not_approved` ones. So a new adoption opens no day if a `not_approved` one starts later.

Only an officer can lower or withdraw a reading, which is also proved of every route. Saving an upload
is proved to leave each day that was sent with just what was sent for it, and to change no other
reading, so a withdrawn one leaves nothing behind. It lowers or withdraws nothing unless an officer
asks for a correction. When a day ends, and which uploads are accepted, is only tested.

Two things are checked on every change, and not proved. One is that the quotas hold. The other is that
only an officer changes areas, stations, limits or rules, retires a station, voids a sample or adopts.

**A result fits its tubes.** It's proved that a new sample is stored with the result that the MPN code
gives for its tubes. That result is marked below or above the range just when no tube or every tube is
positive, and never counts as zero. Its number is only tested, against published tables and a separate
search for the likelihood's peak. So is the 1700 that >1600 counts as, since the proof only says that
it counts as more than its number and the limit.

**Each station is judged fairly.** It's proved that an area is judged from all of its own stations,
samples and rain, and no other area's. Each station is held to its own limits, in exact arithmetic,
and its `failures` and counts of results are right. Each sample is either counted or listed as
excluded, with the right reason and its stored result. A result above the range never helps a mean to
pass, since a mean that's within its limit would also be without those results.

A station is proved to be left out just when it's retired and has no sample in the period that isn't
void. It's then listed in `retired_stations`, with its stored `retired` and all of its samples. Every
other station is judged, with no closure and under every rule, so retiring never hides a result.

**The classification follows from the stations.** It's proved that an area is approved just when it
has stations to judge and each meets all three limits. It's conditional only if each meets them under
the rule in `closure`. No passing rule closes fewer days than that one, a tie goes to the code that
sorts first, and an area that has a passing rule is never left not approved. Just the area's own rules
are tried. Each closes just the days described above, isn't tried if a reading that it needs is
missing, and is shown with the right outcome and number of closed days.

**A bay is open only when it should be.** It's proved that an area is open only if the highest-numbered
adoption that has started is `approved` or `conditional`, and hasn't lapsed. The area must have a
station to judge, and each must pass for `from` to that day, apart from a retired one that has nothing
to judge. Under a rule, every reading that could close that day must be stored, and those readings
must leave it open. The area is closed for just the reasons in the table above, and `reason`,
`earliest_reopening` and `missing_rainfall` are as described there.

If the stations pass despite a gap, it's proved that they would pass whatever rain fell in it. The
reverse doesn't hold. Where no reading is missing, they're judged and listed just as in a trial.

The check on a new adoption is proved to pass just when the records support it, with gaps treated as
in a status. It's only tested that the route makes that check, numbers the adoption and gives it its
rule's terms.

**The rest is only tested:**
- Tests cover reading a request, storing what it sent, giving a route the latest saved data, and
  writing the JSON. They compare the whole server with a plain model, on two areas at once.
- They cover how a request is refused, and refusing a day that hasn't begun. A
  second plain model checks random uploads of rain, hour by hour.
- They cover what's only there for people to read. That's the `geometric_mean`, the `reported` text,
  the dates in `closed` and in a classification's `missing_rainfall`, the order of stations, excluded
  samples and gaps, how an adoption is shown, and the routes that list or show stored rows.
- They cover sign-in and roles, simultaneous requests, crashes and disk faults, and an area that fills
  its quotas.
