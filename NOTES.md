# Notes

## Open questions
- **What does "cheapest" count?** The spec gives no prices. Here it's the minutes that a job adds to
  the tanker's working day, waiting included, and then the minutes of driving. Gate fees don't count.
- **What if the actual volumes leave a load that no plant can take that day?** A report is a fact,
  so it's recorded. The day is then shown as `stuck`, with no more visits, and the next day is
  planned from the load that's still aboard. This is the one way that a day can end with a load,
  apart from a driver who doesn't report a delivery.
- **Can one tank be emptied in two visits?** Here it can't, so a tank that's bigger than a tanker
  gets no offer from that tanker. The office can enter it as two jobs.

## Rules that must always hold
1. A tanker is never planned to carry more than it holds.
2. Every planned day ends with the tanker empty.
3. A tanker is never sent down a lane that's too narrow for it.
4. Liters collected always equal liters delivered plus liters still aboard.
5. A tanker is only sent to unload while the plant is open, and the whole fleet's plans never take a
   plant past its daily allowance.
6. A job is never lost or booked twice: it's on exactly one day, or done, or back with the office.
7. Only the office changes the bookings, and a driver only sees and reports their own tanker's days.
