# Reviews

## 2027-01-08, at f14fc9c

Four bugs, none of which breaks a proved rule. Each was seen in the built program, on the real clock.

**Tried:** about 900 random runs of 150 steps, with bookings, offers, handovers, reports, withdrawals
and changes over several days, against a separate model that tries every plan. Those ran on a scratch
copy whose clock could be set. They led to bugs 1, 3 and 4, and showed no wrong ledger, `put_off`,
`late` or offer, and no panic. On the built program: a stranger, a driver, a removed member, a repeated
handover, eight handovers at once, a kill and restart, odd text, dates from year 0 to 9999, and nearly
2,000 bookings.

In the cases below it's about noon, and everything is for today unless it says otherwise. Each tanker
holds 9,000 liters and works 08:00 to 22:00 from `yard`. Plant `ennis` is open 08:00 to 22:00, allows
12,000 liters, and takes 20 minutes to unload. It's 10 minutes from `yard` and 20 from `inagh`. Jobs are
4,000 liters and 30 minutes at `inagh`. To load a tanker, the office reports collecting a new job on it.

### Bugs, worst first

**1. A spare that has any report is given visits hours before its shift.**
- Input: daf's shift is 18:00 to 23:00. It collected 1,000 liters yesterday, and reports delivering
  them today `at` 08:30. A is booked on volvo. At 12:04, hand volvo's day to daf.
- Right: nothing before 18:00. The ticket has the stops "timed from the spare's own place and shift",
  and NOTES.md says that no tanker sets out before its shift.
- Seen: 200, with empty `put_off` and `late`. daf is `planned`, with A at 12:24 and home at 13:44, so
  nobody is on duty for any of it. A booking does the same: one that named no tanker went to daf for 12:26.

**2. An unrelated write makes a job stay put off, for a load that was never there that morning.**
- Input: ennis allows 8,000, and A and B are booked on volvo. Report collecting 4,000 on volvo's
  yesterday, `at` 15:00. Enter a new job, or book one on daf for next week. Then report yesterday's
  delivery of the 4,000, `at` 15:40.
- Right: A and B are both booked, as they are without the write in between. NOTES.md says that late
  reports keep the jobs "until something else is saved for today", and neither write is for today.
- Seen: B is `put_off`, though volvo is empty and B fits. Entering the job replied `"put_off": []`.

**3. A cut in an allowance puts off a job that fits.**
- Input: ennis allows 30,000. Load daf and a third tanker, man, with 5,000 each. Book A (6,000) and
  then B (5,000) on volvo. Cut ennis to 15,000.
- Right: only A is put off, since the two loads leave 5,000. NOTES.md puts off "a job that doesn't fit
  after the ones before it".
- Seen: both are in `put_off`, volvo is `free`, and 5,000 of the allowance is unused. Booking B on volvo
  again gets 200.

**4. A booked job is put off while a stuck tanker gets the allowance that it needs.**
- Input: ennis allows 4,000. Load daf with 4,000. Add `gort`, like ennis but allowing 3,000, and 15
  minutes from it. Book A (3,000) on volvo, which is sent to gort. Load man with 4,000, so that it's
  stuck. Report that man delivered 1,000 to ennis.
- Right: A stays. daf can no longer unload whole, and ennis and gort have 3,000 each for A and man's
  load. NOTES.md says that "a stuck tanker's share gives way to a job that's already booked".
- Seen: A is put off, and daf is `stuck` with a share of 3,000 at ennis. Booking A again gets `no_fit`.

### For the owner to decide

These are as README.md or NOTES.md describes, apart from the last, but each could hurt.

1. **Should a spare that can do none of the day be refused?** Hand over to one whose shift ended at
   11:00, or that's stuck with 8,300 aboard when ennis allows 8,000. The reply is 200, and every job is
   put off. Handing back gets `no_jobs`, so the office has to book each job again.
2. **Should a tanker that won't start keep an allowance?** volvo has 8,000 aboard from yesterday, and
   hands A over. Even with a day off, it's still sent to ennis. A second job for daf gets `no_fit`, and
   volvo's sheet for tomorrow has `carried_liters` 0, though the load can't have gone.
3. **Should a day that was handed over go back to before the handover?** At 12:06 daf gets A, 38
   minutes late for a window from 10:00. Its driver then sends in a delivery `at` 08:30. A is now planned
   for 10:00, and drops out of `GET /jobs?late=true`, so nobody phones. Withdrawing a report that daf made
   before the handover does the same.
4. **Should the first driver be able to report after a handover the evening before?** If volvo starts
   after all and they follow their printed sheet, the collection gets `not_on_day`, and its delivery
   `impossible_load`. The job stays on the spare's sheet until the office reports it. (Seen on the copy.)
5. **Should withdrawing a report give the spare its job back?** After a handover, volvo's driver reports
   A by mistake and withdraws that. A is left `put_off` from volvo, and daf has lost it.
6. **Should the office be told when a report puts off another tanker's job?** In bug 4, the only reply
   is man's sheet. The office has to keep looking at `GET /jobs?status=put_off`.
7. **Is the search good enough for a stuck load among many plants?** With 20,000 aboard, and 12 plants
   that each allow 200 to 1,500 and close in two to four hours, it missed the most liters on 8 of 25
   random days, by up to 1,100. The other limit didn't show: with windows and ample allowances, 605
   bookings on days of up to 30 jobs missed no fit.
8. **Are 10 s for two weeks of offers, and 25 s for a month, too slow?** That's with 50 tankers, 12
   plants that allow 22,000 each, and 1,992 bookings in days of 8 jobs. Other requests weren't held up.
   README.md gave 3 to 10 s for a month.

## 2027-01-08, second review, at c630d26

Three more bugs, all in how a load that's aboard takes allowance from other tankers' jobs. None breaks
a proved rule, but bug 1 breaks NOTES.md's rule 2. Each was seen in the built program, on the real
clock. The code hasn't changed since the review above, so its four bugs are still open too.

**Tried,** where that review didn't look. Only the first of these led to bugs.
- Three tankers that compete for plants which not all of them can reach, under different names, and
  late reports that come in after some time has passed.
- About 2,600 random runs of 110 steps, with split opening hours, removed plants and roads, trips that
  take no time or a whole day, and yesterday's reports. There was no panic, no refusal by the store's
  rules and no wrong `put_off`. About 600 more began on one of three earlier releases and were upgraded
  half way, which changed no job, ledger, report or stop's time.
- Who can add and remove whom, and a changed password. An `idempotency-key` across drivers, sessions
  and a restart. Twelve copies at once of a collection, a delivery and a withdrawal.
- Paging through 2,000 bookings, a day with 200 reports and 30 jobs with the longest notes, a second
  server on the same data, and a data file cut short. The last two refuse to start, and say why.
- Mornings when up to 50 tankers all have a load, with 12 tight plants. No request took over 2 s.

The cases have the tankers, `ennis` and jobs of the review above, and it's 13:30. In bugs 1 and 2,
there's also a plant `gort`, like ennis but closing at 15:10, and 25 minutes from `inagh`. `kilkee` is
60 minutes from ennis, so a tanker there can't reach gort in time.

### Bugs, worst first

**1. A tanker is left `stuck`, with no stops, though a plant could take its whole load.**
- Input: ennis allows 8,000, and gort 6,000. Book A (8,000) on daf. Load man with 4,000, and book B
  (1,000) on it, so that it's sent to gort. Load scania with 8,000 at kilkee.
- Right: A is put off, scania unloads at ennis, and man carries on to gort. NOTES.md says that a load
  "takes a plant's allowance from other tankers' visits, if it has nowhere else to go". That's what
  happens if daf is called volvo instead.
- Seen: daf keeps A, and scania is `stuck` with 8,000 aboard overnight. README.md lists this rule as
  checked on every change, but the day was saved. Unbooking B then frees scania and puts A off, with a
  bare 204.

**2. Making room for a load puts off a job that still fits.**
- Input: ennis allows 12,000, and gort 5,000. Book A and then C (6,000 each) on daf. Load man with 4,000,
  and book B (1,000) on it, so that it's sent to gort. Load scania with 6,000 at kilkee.
- Right: only C is put off, since scania leaves 6,000 at ennis. Again, that's what happens if daf is
  called volvo.
- Seen: A and C are both put off, daf is `free`, and 6,000 of ennis's allowance is unused. Booking A on
  daf again gets 200. Unlike bug 3 above, only one load needs room, and the names decide the answer.

**3. One tanker's late report puts off a job, for another's unloading that can no longer be made.**
- Input: ennis allows 12,000 and closes at 15:56, and kilkee is 120 minutes from it. Report collecting
  6,000 on daf's yesterday. Book A (6,000) on volvo. At 13:36, load man with 9,000 at kilkee, so that
  it's `stuck` with no stops. At 13:40, with no write in between, report daf's delivery of the 6,000
  yesterday, `at` 15:40.
- Right: man can't now finish unloading before ennis closes, so it stays stuck, and A stays booked.
  That's what happens if the office frees the same 6,000 at 13:40 by raising the allowance. NOTES.md
  sends a stuck tanker another way "from the present". It also says that a late report doesn't bring
  today's start up to the present, but this report isn't man's, and its driver was never sent to ennis.
- Seen: man is `planned`, setting out at 13:36. A is put off, and booking it again gets `no_fit`. On
  tomorrow's sheet, man's `carried_liters` is 0, though the 9,000 will still be aboard.

### For the owner to decide

These are as README.md or NOTES.md describes, or they don't say, but each could hurt.

1. **Should a tanker that has gone home be timed from the yard?** With the yard 60 minutes from ennis,
   volvo delivers at 09:40, and its sheet is `finished` and home at 10:40. At 13:30 a job is booked for
   13:30 to 14:00, to begin at 13:50, as if volvo were still at ennis. It can't be there until 14:50, and
   the job isn't shown as late.
2. **Should a booking move another tanker's unloading to a different plant?** For tomorrow, ennis and
   gort allow 4,000 each, and gort closes at 12:00. A is booked on volvo, and takes ennis. B, for 13:00
   to 14:00 on daf, then gets `no_fit`. Booked in the other order, both fit.
3. **Should yesterday's forgotten delivery be accepted after today's first report?** volvo has A, B and
   C, and yesterday's 4,000 was delivered but not reported. Its driver reports A. C is put off, and B's
   true collection gets `impossible_load`. The delivery gets `out_of_order` until A is withdrawn, and C
   stays put off even then.
4. **Should a delivery to a plant that was just removed be recorded?** The office removes gort while
   volvo is unloading there. The report gets 400, and the empty tanker is sent to ennis with 4,000
   aboard. README.md warns of this for a removed job, but not for a plant.
5. **Should a tanker set out later when its first window is hours away?** If a day's only job is for
   15:00 to 16:00, the sheet has it arrive at 08:30, and wait there for six and a half hours.
6. **Should a withdrawal work at the quota of 2,000 bookings?** If it would give a job back, it gets 409
   "There are too many booked or missed jobs", so the wrong liters stay in the ledger. Offers are still
   made then, though booking one is refused.
7. **Should a misspelled query be refused, as a misspelled field in a body is?** Offers asked for with
   `window_form` and `window_till` are for no window at all, with no warning.

## Since those reviews

The ticket "Fix six faults in today's sheets" mended all of their bugs but the second review's third,
which README.md gives as a limit. It changed the answer to that review's first question, and settled
the other questions as built.
