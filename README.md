# Septic Tanker Day Planner

An HTTP service that books septic tank emptying for one contractor. It works out where each
tanker's day has to break for a trip to a treatment plant, within the plant's hours and daily
allowance, and offers the cheapest fit on each day. The office can promise a customer a time window.
Drivers report what they really collected, and get the rest of their day revised. NOTES.md has the
rules.

## Running it

    stet build
    OWNER_NAME=owner OWNER_PASSWORD='a long password' tmp/main

It listens on `HOST` and `PORT` (127.0.0.1:8080), and keeps its data in `DATA` (data/). Dates and
times are Irish local time, and **the server's date mustn't go back.** In another shell:

    field() { python3 -c "import json, sys; print(json.load(sys.stdin)['$1'])"; }
    token=$(curl -s 127.0.0.1:8080/login -d 'name=owner&password=a+long+password' | field token)
    api() { curl -s -X "$1" "127.0.0.1:8080$2" -H "Authorization: Bearer $token" ${3:+--json "$3"}; echo; }
    week='["mon", "tue", "wed", "thu", "fri", "sat", "sun"]'
    today=$(TZ=Europe/Dublin date +%F)

    api PUT /tankers/volvo '{"capacity_liters": 9000, "min_lane_cm": 300, "yard": "yard",
      "shift": {"days": '"$week"', "from": "08:00", "until": "22:00"}}'
    api PUT /plants/ennis '{"place": "ennis", "daily_liters": 30000, "unload_minutes": 20,
      "hours": [{"days": '"$week"', "from": "08:00", "until": "21:00"}]}'
    api PATCH /travel/yard '{"travel_minutes": {"ennis": 10}}'
    job=$(api POST /jobs '{"customer": "Mrs Daly", "address": "Inagh, Co. Clare", "place": "inagh",
      "tank_liters": 4000, "lane_cm": 320, "travel_minutes": {"ennis": 20}}' | field id)

    api GET /jobs/$job/offers
    api PUT /jobs/$job/booking '{"date": "'$today'"}'    # fits until about 19:00
    api GET /days/$today/volvo
    api POST /days/$today/volvo/collections '{"job": "'$job'", "liters": 4600}'
    api POST /days/$today/volvo/deliveries '{"plant": "ennis", "liters": 4600}'
    api GET /ledgers

## Routes

Bodies are JSON, and a field in brackets is optional. An error is `{"error", "message"}`. Send an
`idempotency-key` header with a write that may be retried, such as a delivery.

| For the office | |
|-|-|
| `PUT /tankers/:name`, `GET /tankers` | `capacity_liters`, `min_lane_cm`, `yard`, `shift`, [`days_off`], [`driver`, a member's id] |
| `PUT`, `DELETE /plants/:name`, `GET /plants` | `place`, `hours`, `daily_liters`, `unload_minutes`, [`closed_on`] |
| `PATCH /travel/:place`, `GET /travel` | `travel_minutes`, by the other place. A null removes one |
| `POST /jobs`, `GET`, `PUT`, `DELETE /jobs/:id` | `customer`, `address`, `place`, `tank_liters`, `lane_cm`, [`minutes_on_site`, 30], [`notes`], [`travel_minutes`] |
| `GET /jobs?status=&late=&from=&limit=` | `waiting`, `booked`, `put_off`, `missed` or `done`. `late=true` lists only the late jobs. `from` is the last page's `next` |
| `GET /jobs/:id/offers?from=&to=&window_from=&window_until=` | Each day's cheapest fit, cheapest first. It's two weeks unless you ask, and 31 days at most |
| `PUT`, `DELETE /jobs/:id/booking` | `date`, [`tanker`], [`window`]. It moves a job that's already booked. `DELETE` also makes a job that was put off `waiting` |
| `POST /days/:date/:tanker/handover` | `to`, the spare tanker that takes the rest of the day |
| `GET /ledgers` | Each tanker's liters collected, delivered and aboard |
| `POST`, `GET /members`, `DELETE /members/:id` | `name`, `password`, `role` (`driver` or `office`) |

A change to a tanker, a plant, a travel time or a job replies with `put_off`, the jobs that no longer
fit their day, and `late`, those whose `late_minutes` grew, by date, tanker and order of visit.

A `window` such as `{"from": "10:00", "until": "12:00"}` promises when the visit will begin. A tanker
that's early waits, so `begin` may be after `arrive` in an offer, a booking's reply or a sheet. A job
only fits where its own visit isn't late, and no other on that tanker's day gets more late minutes.
It keeps its window until it's unbooked or goes to another date, or is booked again with a new one.

A booking for today is planned from the present, and from where the tanker last reported. If that
alone would make a visit later for its window, **the booking gets `no_fit` on that tanker until the
driver reports,** even if they're really on time.

A tanker whose sheet for today is `finished` is taken to be at its yard from that sheet's `finish`
on. Offers, bookings, handovers and later changes to that day time it from there, until its reports
change. **The service can't know where it really is.** Before that `finish` it's timed from its last
report, though it may be most of the way home, so a window can be promised that it can't keep. The
same goes for a `stuck` tanker that has gone home.

Every job and every visit shows its `window`, which may be null, and `late_minutes`: how long after
`until` it's planned to begin. When a day slips, a late job stays on it, and the unloadings are
chosen for the fewest late minutes in all. A driver's report can make jobs late too, so look at
`GET /jobs?late=true` to see whom to phone.

A handover gives the spare the same stops in the same order, timed from its own place and shift, and
for today from the present. Each job keeps its window. If the stops can't be made, or a visit's
`late_minutes` would grow, the spare's day is planned again. The reply has `put_off` and `late`, as
for a change to a tanker. The first tanker keeps its reports, its load and the jobs that were done or
put off, and can still be booked. The refusals, in order, are 403 for a driver, 404 for an unknown
tanker, 400 if `to` is unknown or the same tanker, and 409 `past`, `no_jobs` or `not_free` (the spare
has jobs to visit that day, or doesn't work on it).

| For the office, or the tanker's driver | |
|-|-|
| `GET /days/:date`, `GET /days/:date/:tanker` | The day's sheet. Its `status` is `free`, `planned`, `overtime`, `stuck`, `finished` or `past` |
| `POST /days/:date/:tanker/collections` | `job`, `liters`, [`at`, when the driver left] |
| `POST /days/:date/:tanker/deliveries` | `plant`, `liters`, [`at`] |
| `POST /days/:date/:tanker/skips` | `job`, [`at`], for a tank that the driver reached and couldn't empty |
| `DELETE /days/:date/:tanker/reports/:number` | Withdraws the last report. A driver gets 403 for a day before yesterday |

Each of those writes replies with the revised sheet. Everyone also has `POST /login` (`name`,
`password`), `POST /logout` and `PUT /password` (`old_password`, `password`), and there's a
`GET /healthz`.

A day is `stuck` if the plants can't take its whole load. It then has no visits. The tanker unloads
as many liters as they can still take and goes home, by the way that's home soonest and then drives
least, and has no stops if they can take nothing. It uses only allowance that no other plan or
delivery has. It keeps that against new bookings, but gives it up to a load that could then go
whole, or to a job that would otherwise be put off. What's left aboard is planned next morning.
Another tanker's own load isn't sent out of its way to make room.

**A late report for yesterday can plan a stuck tanker from a time that has passed.** If it frees the
allowance that the load needs, the tanker is timed from when its day was last planned, though it may
now be too late for the plant. A job can then be put off for an unloading that can't be made, and
tomorrow's `carried_liters` is 0 when it shouldn't be.

On tomorrow's sheet, `carried_liters` is what today's sheet will leave aboard, and on every other
it's 0. It only warns that the sheet will change: tomorrow's stops, offers and bookings are for an
empty tanker until that day begins.

A driver may also report the collection of a job that the office moved, handed over or unbooked from
that tanker's day, if it did so on that date or later. The office may report the collection of any job
that isn't done, on any tanker's day. The job is then done there, and is taken off any other day.
Withdrawing the report leaves it `put_off` from the reported day. **A job that was removed can't be
reported:** the office should enter it again, and report that one.

The quotas are 50 tankers, 12 plants, 5,000 travel times, 2,000 booked or missed jobs, and for one
tanker's day, 30 jobs to visit and 200 reports.

## What's proved, and what isn't

**Proved of the saved data, for every route** (src/invariants.stet). These hold on a new server, and
no request can make them false:

- No plan for today or later overfills its tanker, uses a lane that's too narrow, or begins a visit
  before the job's window. None that has visits starts before its tanker's shift.
- Each such plan ends empty, or else it has no visits and its day's status is `stuck`.
- Each such plan only unloads while the plant is open. Wherever a tanker is still sent to unload, the
  whole fleet's plans and deliveries for that date are within the plant's allowance.
- Each ledger has the totals of its tanker's reports, and liters collected equal liters delivered
  plus liters aboard.
- A day only has jobs that are booked on it, so no job is on two days, and one that's done is among
  no day's stops.

The rules on plans cover a `stuck` day's unloadings too, and use the tankers, plants and jobs as
they're stored now. A plan supposes that each tank yields its `tank_liters`, and that a tanker starts
any day after today empty. Its times may already have passed. What a sheet shows of a saved plan,
apart from `stuck`, is only tested. The proofs trust the store's library, and the code that finds
today's date and a date's weekday. They suppose that the date never goes back.

**Proved of the check that every plan comes from** (`drive` in src/plan.stet), which times a list
of stops:

- Each arrival is one trip after the last departure, each stop takes its time on site, and `finish`
  is one trip after the last stop. A visit begins on arrival, or when its window opens if that's
  later. A plan with visits is home by the end of the shift.
- It accepts a list of stops just when they can be made within every limit, with each unloading
  being as much as the plant will take, up to any cap that it's given for that stop. No other timing
  of those stops is home sooner. The end of a window isn't one of those limits.

That the check is given the right travel times, starting place and time, end of shift and minutes at
each job is only tested. For a `stuck` day, it's given just the part of the load that's to be unloaded.

**Proved of a handover** (src/handover.stet):

- Only staff can ask for one. That staff means the office and the owner, and no driver, is only tested.
- Each job that was still to be visited is then on the spare's day or in the reply's `put_off`. Which
  of the two, and that the first tanker is left with no visits, are only tested.
- Every job keeps its date and its window.

**Also proved:**

- A ledger accepts liters just when that leaves the load between empty and full. That it's given the
  tanker's own capacity is only tested.
- Once overnight loads are carried over, each tanker's day starts from the load in its ledger. That
  this is done before a sheet is shown is only tested.
- A sheet, including the reply to a report, is only made for the office or the tanker's driver.
- A report of a job that's done is refused.
- A driver can only report a job that's booked on that day, was put off from it, or is recorded as
  moved from it. Which moves are recorded is only tested.

**Checked on every change, before it's saved** (src/rules.stet):

- A day is only `stuck` if no one plant could still take its whole load, even with the other tankers
  giving up their visits but keeping their plants, and the stuck ones giving up their shares. It has
  no visits.
- A booked job is on its day and in its plan, and a job is done just if it has one report of its
  collection.
- A day that's saved for today starts from its ledger's load. If one of its jobs has gone elsewhere,
  it may keep the load that it had, and the next request plans it again.
- No day grows past 30 jobs.
- Only the office removes or alters a report of a day before yesterday.
- A job only has a window for the date of its `day`.
- The load, lane, hours, allowance and ledger rules again, by separate code, and that no visit
  begins before its window.

**Checked on every booking and offer** (src/bookings.stet): in the plan that would be saved, the job
isn't late, and no visit on its tanker's day has more late minutes than before the request.

**Only tested:**

- That a fit is found when there is one and is the cheapest, against trying every way on small
  random days. When several plants' allowances are all nearly used up, the search keeps only the
  most promising plans, so it can miss a fit or the very cheapest one.
- That a revised day has the fewest late minutes, in the same way, and that the search leaves out the
  same jobs whenever their windows end. **With windows, the search can miss the best plan, or a
  booking's fit, even when allowances are ample.** At each stop it keeps at most 256 ways, the least
  late and then the earliest. That falls with more than 8 jobs, to 32 with 25 or more. In a trial
  of random late days with 12 plants, it missed the best plan on 2 of 200 days of 30 jobs, and on
  none of 8 or 15.
- That `late_minutes`, `late` and the list of late jobs are true, and how long a window lasts, after
  each step of random days (src/lateness.tests).
- That a stuck tanker unloads the most liters, and then is home soonest, against trying every round
  of up to five plants. **If more than five plants have room, the search can miss the most liters,**
  or the quickest order, since it keeps only the 256 earliest ways at each stop.
- That a `stuck` load couldn't be shared among several plants either, that no more of it could go,
  and that the sheets' times agree with the stored roads, from the yard for a tanker that has gone
  home. src/audit.tests works those out afresh after each step of random busy days.
- That from the same sheets, the tankers' names make no difference to whether every load can go whole
  (src/names.tests). **When other loads have to move, it only tries so many ways,** from 256 with a
  few tankers and plants down to 2 with 50 and 12, and names can then decide what it finds.
- Who may call what, and that nothing a driver is sent depends on the names or addresses of another
  tanker's customers. A driver's plan can show how much of a shared allowance is left.
- Which jobs a revision puts off. On random tight days, none is lost to a report that keeps to the
  sheet, a cancellation, a bigger allowance or a stuck tanker's share. A withdrawal gives back just
  what its report took. No cut, load or delivery leaves a job put off that fits after the ones before
  it (src/making_room.tests), and work on other days makes no difference to what late reports give
  back (src/late_reports.tests).
- That a withdrawal gets its jobs back whenever the other tankers can make room at their own stops.
  Whether they can, for one choice of the day's plants, is exact (src/shares.tests). **If several
  plants could each offer the same room, it tries at most 100 ways of splitting that,** and can miss
  the one that fits.
- That a spare gets the same stops when it can make them, and a handover's refusals. Over random days
  (src/handed_days.tests), the jobs keep their order, and `put_off` and `late` are exact.
- That an offer is what booking gives, the load on a past day's sheet, `carried_liters`, and what
  survives a crash.

With every quota full and tight allowances, a booking took 0.1 s, revising every plan under 1 s, and
a month of offers 3 to 10 s (slow/all_bookings.sh; the longer time is with its days cut to 13 jobs).
With days of 8 jobs, a month of offers took 25 s (REVIEWS.md).
With a window for every job, a change that made every day late took about 1 s.
A report with 25 tankers stuck took under 0.1 s (test/many_stuck.py), and one with all 50 stuck
and sharing 12 plants took 0.3 s.
With 50 overnight loads and 12 tight plants, a read took 0.3 s, and a write for another day under
0.8 s. That lasts until something is saved for today.
