# Septic Tanker Day Planner

This is an HTTP service that books septic tank emptying for one contractor. A tanker fills up after
only a few houses, and then has to unload at a treatment plant, which has opening hours and a daily
allowance. The service works out where each tanker's day has to break for those trips, and offers the
office the cheapest fit for a job on each day. The office can promise a customer a time window.
Drivers report what they really collected, and get the rest of their day revised.

This page shows how to run it, lists its routes and its limits, and says what's proved and what's
only tested. NOTES.md has its other rules, and AGENTS.md is a guide to the code.

## Running it

Build the server, and start it with a name and a password for its owner:

    stet build
    OWNER_NAME=owner OWNER_PASSWORD='a long password' tmp/main

It listens on `HOST` and `PORT` (127.0.0.1:8080), and keeps its data in `DATA` (data/). Dates and
times are Irish local time.

The example below is for a new server, and works at any hour. It needs curl and Python. In another
shell, sign in:

    field() { python3 -c "import json, sys; print(json.load(sys.stdin)['$1'])"; }
    day() { TZ=Europe/Dublin python3 -c "from datetime import *; print(date.today() + timedelta($1))"; }
    token=$(curl -s 127.0.0.1:8080/login -d 'name=owner&password=a+long+password' | field token)
    api() { curl -s -X "$1" "127.0.0.1:8080$2" -H "Authorization: Bearer $token" ${3:+--json} ${3:+"$3"}; echo; }

Enter a tanker, a plant and the roads to it:

    week='["mon", "tue", "wed", "thu", "fri", "sat", "sun"]'
    api PUT /tankers/volvo '{"capacity_liters": 9000, "min_lane_cm": 300, "yard": "yard",
      "shift": {"days": '"$week"', "from": "08:00", "until": "17:00"}}'
    api PUT /plants/ennis '{"place": "ennis", "daily_liters": 30000, "unload_minutes": 20,
      "hours": [{"days": '"$week"', "from": "08:00", "until": "16:00"}]}'
    api PATCH /travel/ennis '{"travel_minutes": {"yard": 10, "inagh": 20}}'

Enter three jobs of 4,000 liters. For each one, look at tomorrow's offer, and book it:

    add_job() {
      api POST /jobs '{"customer": "'"$1"'", "address": "Inagh, Co. Clare", "place": "inagh",
        "tank_liters": 4000, "lane_cm": 320}' | field id
    }
    for customer in Daly Hehir Considine; do
      job=$(add_job $customer)
      api GET "/jobs/$job/offers?from=$(day 1)&to=$(day 1)"
      api PUT /jobs/$job/booking '{"date": "'$(day 1)'"}'
    done

Print the main columns of the driver's sheet:

    api GET /days/$(day 1)/volvo | python3 -c 'import json, sys
    sheet = json.load(sys.stdin)
    for stop in sheet["stops"]:
        name = stop.get("plant") or stop["details"]["customer"]
        print(stop["begin"], stop["action"], stop["liters"], "at", name, "leaving", stop["aboard_after"])
    print(sheet["finish"], "home")'

The three tanks don't fit in one load, so the sheet has an unloading between the visits:

```
08:30 collect 4000 at Daly leaving 4000
09:00 collect 4000 at Hehir leaving 8000
09:50 unload 8000 at ennis leaving 0
10:30 collect 4000 at Considine leaving 4000
11:20 unload 4000 at ennis leaving 0
11:50 home
```

On the day, the driver reports each stop, and the reply is the revised sheet. The office may report
a job that wasn't booked, so you can try that today:

    job=$(add_job Keane)
    api POST /days/$(day 0)/volvo/collections '{"job": "'$job'", "liters": 4600}'
    api POST /days/$(day 0)/volvo/deliveries '{"plant": "ennis", "liters": 4600}'
    api GET /ledgers

Those two sheets depend on the hour, but the ledger always ends like this:

```
{"ledgers":{"volvo":{"collected_liters":4600,"delivered_liters":4600,"aboard_liters":0}}}
```

## Routes

Bodies are JSON, and a field in brackets is optional. An error is `{"error", "message"}`. Send an
`idempotency-key` header with a write that may be retried, such as a delivery. Everyone has
`POST /login` (`name`, `password`), `POST /logout` and `PUT /password` (`old_password`, `password`),
and there's a `GET /healthz`.

| For the office | |
|-|-|
| `PUT /tankers/:name`, `GET /tankers` | `capacity_liters`, `min_lane_cm`, `yard`, `shift`, [`days_off`], [`driver`, a member's id] |
| `PUT`, `DELETE /plants/:name`, `GET /plants` | `place`, `hours`, `daily_liters`, `unload_minutes`, [`closed_on`] |
| `PATCH /travel/:place`, `GET /travel` | `travel_minutes`, by the other place. A null removes one |
| `POST /jobs`, `GET`, `PUT`, `DELETE /jobs/:id` | `customer`, `address`, `place`, `tank_liters`, `lane_cm`, [`minutes_on_site`, 30], [`notes`], [`travel_minutes`] |
| `GET /jobs?status=&late=&from=&limit=` | `waiting`, `booked`, `put_off`, `missed` or `done`. `late=true` lists only the late jobs. `from` is the last page's `next` |
| `GET /jobs/:id/offers?from=&to=&window_from=&window_until=` | Each day's cheapest fit, cheapest first. It's two weeks unless you ask, and 31 days at most |
| `PUT`, `DELETE /jobs/:id/booking` | `date`, [`tanker`], [`window`]. It moves a job that's already booked. `DELETE` also makes a job that was put off `waiting` |
| `POST /days/:date/:tanker/handover` | `to`, the spare tanker that takes the rest of the day |
| `GET /ledgers` | Each tanker's liters collected, delivered and aboard |
| `POST`, `GET /members`, `DELETE /members/:id` | `name`, `password`, `role` (`driver` or `office`) |

| For the office, or the tanker's driver | |
|-|-|
| `GET /days/:date`, `GET /days/:date/:tanker` | The day's sheet. Its `status` is `free`, `planned`, `overtime`, `stuck`, `finished` or `past` |
| `POST /days/:date/:tanker/collections` | `job`, `liters`, [`at`, when the driver left] |
| `POST /days/:date/:tanker/deliveries` | `plant`, `liters`, [`at`] |
| `POST /days/:date/:tanker/skips` | `job`, [`at`], for a tank that the driver reached and couldn't empty |
| `DELETE /days/:date/:tanker/reports/:number` | Withdraws the last report. A driver gets 403 for a day before yesterday |

A change to a tanker, a plant, a travel time or a job replies with `put_off`, the jobs that no longer
fit their day, and `late`, those whose `late_minutes` grew, by date, tanker and order of visit. A
report or a withdrawal replies with the revised sheet.

### Windows

A `window` such as `{"from": "10:00", "until": "12:00"}` promises when the visit will begin. A tanker
that's early waits, so `begin` may be after `arrive` in an offer, a booking's reply or a sheet. A job
only fits where its own visit isn't late, and no other on that tanker's day gets more late minutes.
It keeps its window until it's unbooked or goes to another date, or is booked again with a new one.

Every job and every visit shows its `window`, which may be null, and `late_minutes`: how long after
`until` it's planned to begin. When a day slips, a late job stays on it, and the unloadings are
chosen for the fewest late minutes in all. A driver's report can make jobs late too, so look at
`GET /jobs?late=true` to see whom to phone.

### When a tanker breaks down

**Hand its day over to a spare first, and give it a day off afterward.** If the day off comes first,
it puts off all of the day's jobs, and the handover then gets 409 `no_jobs`.

A handover gives the spare the same stops in the same order, timed from its own place and shift, and
for today from the present. Each job keeps its window. If the stops can't be made, or a visit's
`late_minutes` would grow, the spare's day is planned again. The reply has `put_off` and `late`, as
for a change to a tanker. The first tanker keeps its reports, its load and the jobs that were done or
put off, and can still be booked. The refusals, in order, are 403 for a driver, 404 for an unknown
tanker, 400 if `to` is unknown or the same tanker, and 409 `past`, `no_jobs` or `not_free` (the spare
has jobs to visit that day, or doesn't work on it).

### Reports

A driver may also report the collection of a job that the office moved, handed over or unbooked from
that tanker's day, if it did so on that date or later. The office may report the collection of any job
that isn't done, on any tanker's day. The job is then done there, and is taken off any other day.
Withdrawing the report leaves it `put_off` from the reported day.

A booking for today is planned from the present, and from where the tanker last reported. A tanker
whose sheet for today is `finished` is taken to be at its yard from that sheet's `finish` on. Offers,
bookings, handovers and later changes to that day time it from there, until its reports change.

### Loads that the plants can't take

A day is `stuck` if the plants can't take its whole load. It then has no visits. The tanker unloads
as many liters as they can still take and goes home, by the way that's home soonest and then drives
least, and has no stops if they can take nothing. It uses only allowance that no other plan or
delivery has. It keeps that against new bookings, but gives it up to a load that could then go
whole, or to a job that would otherwise be put off. What's left aboard is planned next morning.

On tomorrow's sheet, `carried_liters` is what today's sheet will leave aboard, and on every other
it's 0. It only warns that the sheet will change: tomorrow's stops, offers and bookings are for an
empty tanker until that day begins.

## Limits

The quotas are 50 tankers, 12 plants, 5,000 travel times, 2,000 booked or missed jobs, and for one
tanker's day, 30 jobs to visit and 200 reports. At 2,000 bookings, offers are still made but can't be
booked. A withdrawal that would give a job back then gets 409, so its liters stay in the ledger.

The server's date mustn't go back.

### Bookings and offers

- A booking doesn't move another tanker's unloading to a different plant. So two jobs may both fit
  when they're booked in one order, while in the other the second gets `no_fit`.
- If planning from the present would by itself make a visit later for its window, a booking for today
  gets `no_fit` on that tanker until the driver reports, even if they're really on time.
- The service can't know where a tanker really is. Until a `finished` sheet's `finish`, the tanker is
  timed from its last report, though it may be most of the way home, so a window can be promised that
  it can't keep. The same goes for a `stuck` tanker that has gone home.
- A tanker doesn't set out later for a window that's hours away. Its sheet has it wait at the job.
- A misspelled name in a query is ignored, though one in a body is refused. Offers that are asked for
  with `window_form` and `window_till` are for no window at all, with no warning.

### Handovers

- A spare that can do none of the day isn't refused. Every job is put off, handing the day back gets
  `no_jobs`, and the office has to book each job again.
- A broken tanker with a load aboard is still sent to unload it, even on a day off. That holds
  allowance which the spare may need, and tomorrow's `carried_liters` doesn't warn of the load.
- If a day was handed over before its date, the first driver gets `not_on_day` for its jobs. If they
  follow their old sheet after all, the office has to report those collections.
- If the first driver reports one of the spare's jobs by mistake, withdrawing that doesn't give the
  job back to the spare. It's left `put_off`.

### Reports

- A report with an early `at` takes the rest of the day back to that time, even to before a handover.
  A visit that's really late can then look punctual, and drop out of `GET /jobs?late=true`.
  Withdrawing a report that the spare made before a handover does the same.
- A withdrawal takes the day back to where it was before the report. If the stops that were booked
  since can't be made from there, the day is planned again, and the job that comes back can displace
  them.
- A report can put off another tanker's job, and its reply doesn't say so. The office has to look at
  `GET /jobs?status=put_off`.
- Yesterday's reports have to go in before today's. A forgotten delivery gets `out_of_order` until
  today's reports are withdrawn. Meanwhile a true collection may get `impossible_load`, and a job that
  was put off for the load stays put off.
- A job that was removed can't be reported, so the office should enter it again and report that one.
  A delivery to a plant that was removed gets 400, and its liters stay aboard in the ledger, until the
  plant is entered again and the delivery is reported again.
- A late report for yesterday can plan a stuck tanker from a time that has passed. If it frees the
  allowance that the load needs, the tanker is timed from when its day was last planned, though it may
  now be too late for the plant. A job can then be put off for an unloading that can't be made, and
  tomorrow's `carried_liters` is 0 when it shouldn't be.

### The searches

- When several plants' allowances are all nearly used up, the search keeps only the most promising
  plans, so it can miss a fit or the very cheapest one.
- With windows, it can miss the best plan, or a booking's fit, even when allowances are ample. At each
  stop it keeps at most 256 ways, the least late and then the earliest. That falls with more than 8
  jobs, to 32 with 25 or more. In a trial of random late days with 12 plants, it missed the best plan
  on 2 of 200 days of 30 jobs, and on none of 8 or 15.
- If more than five plants have room for a stuck load, it can miss the most liters or the quickest
  order, since it keeps only the 256 earliest ways at each stop. With 12 small plants that closed
  soon, it missed the most on 8 of 25 random days, by up to 1,100 liters.
- When other loads have to move to make room for one, it only tries so many ways, from 256 with a few
  tankers and plants down to 2 with 50 and 12. The tankers' names can then decide what it finds.
- If several plants could each offer the same room to a job that a withdrawal gives back, it tries at
  most 100 ways of splitting that room, and can miss the one that fits.

### Speed

- With every quota full and tight allowances, a booking took 0.1 s, and revising every plan took under
  1 s (slow/all_bookings.sh). With a window for every job, making every day late took about 1 s.
- A month of offers then took 3 s with days of 29 jobs, and 10 s with days of 13. With days of 8 jobs
  it took 25 s, and two weeks took 10 s. Other requests weren't held up.
- A report took under 0.1 s with 25 tankers stuck (test/many_stuck.py), and 0.3 s with all 50 stuck
  and sharing 12 plants.
- With 50 overnight loads and 12 tight plants, a read took 0.3 s, and a write for another day took
  under 0.8 s. That lasts until something is saved for today.

## What's proved, and what isn't

In short, it's proved that the saved plans are safe, and that the ledgers lose no liters. That the
plans are the best ones is only tested.

**These rules are proved of the saved data, for every route** (src/invariants.stet). They hold on a
new server, and no request can make them false:

- No plan for today or later overfills its tanker, uses a lane that's too narrow, or begins a visit
  before the job's window. None that has visits starts before its tanker's shift.
- Each such plan ends empty, or else it has no visits and its day's status is `stuck`.
- Each such plan only unloads while the plant is open. Wherever a tanker is still sent to unload, the
  whole fleet's plans and deliveries for that date are within the plant's allowance.
- Each ledger has the totals of its tanker's reports, and liters collected equal liters delivered
  plus liters aboard.
- A day only has jobs that are booked on it, so no job is on two days, and one that's done is among
  no day's stops.

The rules on plans cover a `stuck` day's unloadings too, and use the tankers, plants and jobs as
they're stored now. A plan supposes that each tank yields its `tank_liters`, and that a tanker starts
any day after today empty. Its times may already have passed. What a sheet shows of a saved plan,
apart from `stuck`, is only tested. The proofs trust the store's library, and the code that finds
today's date and a date's weekday. They suppose that the date never goes back.

**These are proved of the check that every plan comes from** (`drive` in src/plan.stet), which times
a list of stops:

- Each arrival is one trip after the last departure, each stop takes its time on site, and `finish`
  is one trip after the last stop. A visit begins on arrival, or when its window opens if that's
  later. A plan with visits is home by the end of the shift.
- It accepts a list of stops just when they can be made within every limit, with each unloading
  being as much as the plant will take, up to any cap that it's given for that stop. No other timing
  of those stops is home sooner. The end of a window isn't one of those limits.

That the check is given the right travel times, starting place and time, end of shift and minutes at
each job is only tested. For a `stuck` day, it's given just the part of the load that's to be unloaded.

**These are proved of a handover** (src/handover.stet):

- Only staff can ask for one. That staff means the office and the owner, and no driver, is only tested.
- Each job that was still to be visited is then on the spare's day or in the reply's `put_off`. Which
  of the two, and that the first tanker is left with no visits, are only tested.
- Every job keeps its date and its window.

**These are proved too:**

- A ledger accepts liters just when that leaves the load between empty and full. That it's given the
  tanker's own capacity is only tested.
- Once overnight loads are carried over, each tanker's day starts from the load in its ledger. That
  this is done before a sheet is shown is only tested.
- A sheet, including the reply to a report, is only made for the office or the tanker's driver.
- A report of a job that's done is refused.
- A driver can only report a job that's booked on that day, was put off from it, or is recorded as
  moved from it. Which moves are recorded is only tested.

**These are checked on every change, before it's saved** (src/rules.stet):

- A day is only `stuck` if no one plant could still take its whole load, even with the other tankers
  giving up their visits but keeping their plants, and the stuck ones giving up their shares. It has
  no visits.
- A booked job is on its day and in its plan, and a job is done just if it has one report of its
  collection.
- A day that's saved for today starts from its ledger's load. If one of its jobs has gone elsewhere,
  it may keep the load that it had, and the next request plans it again.
- No day grows past 30 jobs.
- Only the office removes or alters a report of a day before yesterday.
- A job only has a window for the date of its `day`.
- Separate code checks the rules on loads, lanes, hours, allowances and ledgers again, and that no
  visit begins before its window.

**Every booking and offer is checked** (src/bookings.stet). In the plan that would be saved, the job
isn't late, and no visit on its tanker's day has more late minutes than before the request.

**These are only tested,** and the limits above say where the searches can fall short:

- A fit is found when there is one, and is the cheapest. A revised day has the fewest late minutes,
  and leaves out the same jobs whenever their windows end. The tests compare the search with trying
  every way on small random days.
- `late_minutes`, `late` and the list of late jobs are true, and a window lasts as long as it should,
  after each step of random days (src/lateness.tests).
- A stuck tanker unloads the most liters, and then is home soonest. The tests try every round of up
  to five plants.
- A `stuck` load couldn't be shared among several plants either, and no more of it could go. The
  sheets' times agree with the stored roads, from the yard for a tanker that has gone home.
  src/audit.tests works those out afresh after each step of random busy days.
- From the same sheets, the tankers' names make no difference to whether every load can go whole
  (src/names.tests).
- Each route refuses those who may not call it, and nothing that a driver is sent depends on the names
  or addresses of another tanker's customers. A driver's plan can show how much of a shared allowance
  is left.
- A revision puts off the right jobs. On random tight days, none is lost to a report that keeps to the
  sheet, a cancellation, a bigger allowance or a stuck tanker's share. A withdrawal gives back just
  what its report took. No cut, load or delivery leaves a job put off that fits after the ones before
  it (src/making_room.tests), and work on other days makes no difference to what late reports give
  back (src/late_reports.tests).
- A withdrawal gets its jobs back whenever the other tankers can make room at their own stops.
  Whether they can, for one choice of the day's plants, is exact (src/shares.tests).
- A spare gets the same stops when it can make them, and a handover is refused when it should be.
  Over random days (src/handed_days.tests), the jobs keep their order, and `put_off` and `late` are
  exact.
- An offer is what booking gives, a past day's sheet has the right load, `carried_liters` is true,
  and what was saved survives a crash.
