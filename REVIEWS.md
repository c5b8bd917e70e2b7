# Reviews

## 2027-01-08, at f14fc9c

Four bugs, none of which breaks a proved rule. Each was seen in the built program, on the real clock.

**Tried:** about 900 random runs of 150 steps, with bookings, offers, handovers, reports, withdrawals
and changes over several days, against a separate model that tries every plan. Those ran on a scratch
copy whose clock could be set. They led to bugs 1, 3 and 4, and showed no wrong ledger, `put_off`,
`late` or offer, and no panic. On the built program: a stranger, a driver, a removed member, a repeated
handover, eight handovers at once, a kill and restart, odd text, dates from year 0 to 9999, and nearly
2,000 bookings.

In the cases below it's about noon, and everything is for today unless it says otherwise. Each tanker
holds 9,000 liters and works 08:00 to 22:00 from `yard`. Plant `ennis` is open 08:00 to 22:00, allows
12,000 liters, and takes 20 minutes to unload. It's 10 minutes from `yard` and 20 from `inagh`. Jobs are
4,000 liters and 30 minutes at `inagh`. To load a tanker, the office reports collecting a new job on it.

### Bugs, worst first

**1. A spare that has any report is given visits hours before its shift.**
- Input: daf's shift is 18:00 to 23:00. It collected 1,000 liters yesterday, and reports delivering
  them today `at` 08:30. A is booked on volvo. At 12:04, hand volvo's day to daf.
- Right: nothing before 18:00. The ticket has the stops "timed from the spare's own place and shift",
  and NOTES.md says that no tanker sets out before its shift.
- Seen: 200, with empty `put_off` and `late`. daf is `planned`, with A at 12:24 and home at 13:44, so
  nobody is on duty for any of it. A booking does the same: one that named no tanker went to daf for 12:26.

**2. An unrelated write makes a job stay put off, for a load that was never there that morning.**
- Input: ennis allows 8,000, and A and B are booked on volvo. Report collecting 4,000 on volvo's
  yesterday, `at` 15:00. Enter a new job, or book one on daf for next week. Then report yesterday's
  delivery of the 4,000, `at` 15:40.
- Right: A and B are both booked, as they are without the write in between. NOTES.md says that late
  reports keep the jobs "until something else is saved for today", and neither write is for today.
- Seen: B is `put_off`, though volvo is empty and B fits. Entering the job replied `"put_off": []`.

**3. A cut in an allowance puts off a job that fits.**
- Input: ennis allows 30,000. Load daf and a third tanker, man, with 5,000 each. Book A (6,000) and
  then B (5,000) on volvo. Cut ennis to 15,000.
- Right: only A is put off, since the two loads leave 5,000. NOTES.md puts off "a job that doesn't fit
  after the ones before it".
- Seen: both are in `put_off`, volvo is `free`, and 5,000 of the allowance is unused. Booking B on volvo
  again gets 200.

**4. A booked job is put off while a stuck tanker gets the allowance that it needs.**
- Input: ennis allows 4,000. Load daf with 4,000. Add `gort`, like ennis but allowing 3,000, and 15
  minutes from it. Book A (3,000) on volvo, which is sent to gort. Load man with 4,000, so that it's
  stuck. Report that man delivered 1,000 to ennis.
- Right: A stays. daf can no longer unload whole, and ennis and gort have 3,000 each for A and man's
  load. NOTES.md says that "a stuck tanker's share gives way to a job that's already booked".
- Seen: A is put off, and daf is `stuck` with a share of 3,000 at ennis. Booking A again gets `no_fit`.

### For the owner to decide

These are as README.md or NOTES.md describes, apart from the last, but each could hurt.

1. **Should a spare that can do none of the day be refused?** Hand over to one whose shift ended at
   11:00, or that's stuck with 8,300 aboard when ennis allows 8,000. The reply is 200, and every job is
   put off. Handing back gets `no_jobs`, so the office has to book each job again.
2. **Should a tanker that won't start keep an allowance?** volvo has 8,000 aboard from yesterday, and
   hands A over. Even with a day off, it's still sent to ennis. A second job for daf gets `no_fit`, and
   volvo's sheet for tomorrow has `carried_liters` 0, though the load can't have gone.
3. **Should a day that was handed over go back to before the handover?** At 12:06 daf gets A, 38
   minutes late for a window from 10:00. Its driver then sends in a delivery `at` 08:30. A is now planned
   for 10:00, and drops out of `GET /jobs?late=true`, so nobody phones. Withdrawing a report that daf made
   before the handover does the same.
4. **Should the first driver be able to report after a handover the evening before?** If volvo starts
   after all and they follow their printed sheet, the collection gets `not_on_day`, and its delivery
   `impossible_load`. The job stays on the spare's sheet until the office reports it. (Seen on the copy.)
5. **Should withdrawing a report give the spare its job back?** After a handover, volvo's driver reports
   A by mistake and withdraws that. A is left `put_off` from volvo, and daf has lost it.
6. **Should the office be told when a report puts off another tanker's job?** In bug 4, the only reply
   is man's sheet. The office has to keep looking at `GET /jobs?status=put_off`.
7. **Is the search good enough for a stuck load among many plants?** With 20,000 aboard, and 12 plants
   that each allow 200 to 1,500 and close in two to four hours, it missed the most liters on 8 of 25
   random days, by up to 1,100. The other limit didn't show: with windows and ample allowances, 605
   bookings on days of up to 30 jobs missed no fit.
8. **Are 10 s for two weeks of offers, and 25 s for a month, too slow?** That's with 50 tankers, 12
   plants that allow 22,000 each, and 1,992 bookings in days of 8 jobs. Other requests weren't held up.
   README.md gave 3 to 10 s for a month.
