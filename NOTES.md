# Notes

There are no open questions about the spec.

## Rules that must always hold
1. A tanker is never planned to carry more than it holds, or sent down a lane that's too narrow for it.
2. Only a `stuck` day is planned to end with a load, and it has no visits. A day is only `stuck`
   while the plants can't take its whole load, whatever the tankers are called. A loaded tanker isn't
   sent out of its way to make room, so room that its own load holds isn't room that the plants have.
3. Liters collected always equal liters delivered plus liters still aboard.
4. A tanker is only sent to unload while the plant is open, and the whole fleet's plans never take a
   plant past its daily allowance.
5. A job is never lost or booked twice: it's on exactly one day, or done, or back with the office.
   It's collected once at most, and once it's done it's among no day's stops. After a handover, each
   job that was still to be visited is on the spare's day or in `put_off`, with the window that it had.
6. Only the office books and moves jobs or hands a day over, and a driver only sees and reports their
   own tanker's days. A driver can't report a job that was never on that day of their tanker, or
   withdraw a report from before yesterday.
7. No visit is planned to begin before its window, and one that's planned after it always shows its
   true `late_minutes`.
8. A booking never adds to any visit's `late_minutes` on the tanker's day that it joins, and its own
   visit isn't late.
9. No sheet with visits starts before the tanker's shift.
10. No job is put off just for being late, and making room for a load never leaves a job put off that
    still fits after the ones before it.

## Other rules that a user would notice
### Tankers, plants, roads and people
- Names of tankers, plants and places are lower-case letters, digits and hyphens.
- A travel time is the same both ways, and is for roads that every tanker can use. A trip takes the
  quickest chain of entered times, and takes no time within one place.
- Only a job has a lane, and one that's exactly a tanker's `min_lane_cm` is wide enough.
- A job that's done can't be changed or removed. A tanker can't be removed: give it a shift with no
  days.
- The owner adds and removes office staff, and either of them adds and removes drivers.

### Plans
- A job is expected to yield its whole `tank_liters`, in one visit. So a tank that's bigger than a
  tanker gets no offer from that tanker, and the office can enter it as two jobs.
- An unloading has to begin and end while the plant is open, and the tanker waits if it's early. It
  unloads as much as the plant will take, so one load may go to two plants. After making room for a
  withdrawal, it may unload less, to save that plant's room for a later stop.
- A day with visits has to be home by the end of the shift. A trip that only gets rid of a load may
  be in overtime, or on a day off. It may also be before the shift, as may a drive home, but only if
  the tanker has a report that day.
- The clock alone never moves a plan, so a sheet can show a stop whose time has passed. After a
  report, the day is planned from the report's time. Neither a withdrawal nor a late report of an
  earlier day brings today's start up to the present.
- A change to the roads doesn't move a `finished` sheet's `finish` once that has passed. Withdrawing
  a report that was made after setting out again from the yard times the day from the yard again.

### Bookings and windows
- The cheapest fit adds the fewest minutes to the tanker's day, waiting included, and then the
  fewest minutes of driving. That's measured against the shortest day without the job in which no
  visit's `late_minutes` grows. Both set out at the same time, so the wait for a shift doesn't count.
- A new job may go anywhere in a day, and the others stay in their order. Only a window is a
  promise, so other times move as jobs are added.
- A window includes both of its ends. A job keeps it even if it's reported on another tanker that
  day. A window that was lost doesn't come back with the job, by a booking or by a withdrawal.
- A job that's booked again for its date with no window, or a null one, has to be on time for the
  window that it has.
- `GET /jobs?late=false` lists every job, and `late=true` can be given with a `status`.

### Changes
- A change to a tanker, a plant, a travel time or a job keeps each plan whose stops can still be
  made. Otherwise the day is planned again, and a job that doesn't fit after the ones before it is
  put off. It isn't booked again until the office does so.
- If such a change would add to a visit's `late_minutes` in a plan that's kept, the day's unloadings
  are chosen afresh, for the same jobs and from the same start. The days whose stops can't be made
  get their allowance first, and so does a stuck load that can now go whole.
- A day that's planned again, other than to book a job on it, gets the plan with the fewest late
  minutes in all, then the soonest home, then the least driving. To be less late, it only uses
  allowance that no other plan has, a stuck tanker's included.
- A job is never put off while what's left of its day's plan can still be done. Taking a job off
  today keeps the other stops until the driver next reports, and a later day is planned afresh.

### Handovers
- The first tanker keeps the unloadings that its own load needs, as when its jobs are taken off one
  by one, and that load gets its allowance before the spare's visits do.
- A spare starts with its own load, and leaves out an unloading at which it would have nothing to
  unload. Its day is planned again if the stops would overfill it, take it down too narrow a lane, go
  over an allowance or leave it loaded.
- A spare that can't get rid of its own load from the present, such as a stuck one, keeps its own
  stops, and every job is put off from its day. Jobs past a day's quota are put off too.

### Loads that compete for an allowance
- A load that's aboard takes a plant's allowance from other tankers' visits, if it has nowhere else
  to go. The plans that can stay whole do, and the other tankers are planned again from the present,
  in the order of their names. If that's too late for one's own load, it keeps its earlier start and
  loses all of its visits.
- For a load that would be stuck, another loaded tanker may unload less at one of its stops and more
  at another. If it gives up its visits, it may also go to a plant that's then quicker.
- When a change upsets several loaded tankers' plans at once, as a cut or a new morning can, any of
  them may go to another plant so that all can end empty. If they can't all, names decide who's stuck.
- A stuck load is tried again whenever today's plans change, and comes before a new booking. A plant
  with no road back to the yard can't take it.
- A stuck tanker keeps its plants and times while it can, and unloads more or less as their room
  changes. It's sent another way, from the present, only if that's better.
- Allowance that comes free goes to the stuck tanker that has just reported, and then to the others
  in the order of their names. A job that's moved within today gets its allowance before they do.
- A day that begins with a load is planned again that morning, which may put off jobs or make them
  late. Late reports can still correct that load and keep the jobs, until a report for today or some
  other write changes today's stops, or one of the late reports takes a job off today while a tanker
  is stuck. A change to a road, a plant, a tanker or a job also ends that, if it alters the plan that
  today would have without the load.

### Reports
- A driver may report stops in any order, and a job that was put off from the day. A delivery is
  recorded even if it's outside the plant's hours or over its allowance.
- For its driver's report, a job also counts as moved from a day if it had been put off from there
  first, or if a report on another day took it away.
- A report is refused if it would leave less than nothing or more than the capacity aboard, or if
  it's earlier than the tanker's last one. Reporting a job that's done gets `done`, or `not_on_day`
  if the caller couldn't report it anyway.
- Withdrawing a report gives the day back the jobs that it lost by it, in their old places, unless
  the office has dealt with them since. They stay put off if they'd go over the day's quota, or if
  they'd displace a job from stops that can still be made. Jobs that other tankers lost stay put off.
- To make room for those jobs, the other tankers unload less at one plant and more at another, but
  only at the stops that are on their sheets. A stop that's left with nothing to unload is dropped.
- A past day's sheet shows the load that the reports up to that date left aboard.
