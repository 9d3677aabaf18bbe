# Notes

## Open questions
- **Should whole turns count when explanations are weighed?** Today they only come up once the figures are settled, so a mistake can look more usual than true figures that need a turn. A household that's expected to use 12,000 and 3,000 kWh on four-digit dials, and uses 11,500 and 7,500 from zero, may read them swapped as `7500 1500`. That's proposed as usual with no question. The alternative changes which questions other dialogues get.

## Rules that must always hold
1. My revised months add up to exactly what my meter counted between two actual readings, for day and for night, including any whole turns that I agreed to.
2. None of my months is negative.
3. A correction that the desk suggests is never stored unless the clerk confirms it.
4. Replacing my meter neither adds to my consumption nor loses any of it.
5. The desk never corrects my figures in a way that I haven't agreed to, or that goes against one of my answers.
6. A confirmed reading is never lost, changed or counted twice.
7. No whole turn is counted unless I said yes to it and the clerk confirmed it.
8. If I read out more digits than my dial has, or say that one figure ends in a red digit, nothing is proposed until I've been asked about each figure in doubt.

## Other rules
- A confirmed reading can't be taken back, for now. So after figures that were too high, true ones end in `UNRESOLVED` until the dial catches up.
- Two accounts may have the same serial, since a new tenant gets a new account on the old meter.
- A replacement needs the old meter's final figures, since a guess would create or lose consumption.
- There's one fixed seasonal profile, for a northern winter, scaled to each household's own use.
- The server listens only on the loopback address, and has no sign-in.
- A reading is taken at the start of its date, so one on the 1st completes the month before.
- A reading has to be later than the last. A replacement may be on the same date, and any use between the two goes to that date.
- A date is from 1970 on, and has to have begun somewhere on Earth. So does a month that's estimated.
- Expected use comes from the latest year or so of actual readings, on any meter. The use declared at OPEN stands in for whatever part of a year they don't cover.
- Use is usual if each register's is from a third to three times what's expected, give or take 20 kWh.
- A dial has 4 to 8 digits.
- A figure that isn't a whole number below a billion gets `ERR bad_figure`, before its length is looked at.
- Explanations are weighed without whole turns. If a turn more would be as close to what's expected, an explanation isn't usual.
- If the figures as entered are the only usual explanation, neither is longer than its dial, no dial passed zero and they can't be a removed meter's final figures, they're proposed with no question. So a mistake that looks more usual than the truth can only be caught when the clerk reads it back.
- The serial is asked about first if a rollover is likely, or if no explanation is usual, since an unrecorded replacement looks like either.
- It's also asked about first if the figures could be the final ones of any meter that the account has had, even swapped or with a digit too many, since people read them off a label.
- A reading's use is shared among its months by their days and the season, whatever their estimates were. Each gets its exact share to within 1 kWh.
- Estimates for the days after a reading stay as they were. One that spans the reading's date is divided by days.
- A dialogue belongs to one connection. It's dropped by any new READ or REPLACE, even one that's refused, and when the connection ends, as it does after 30 idle minutes.
- If a reading of the account is stored during a dialogue, CONFIRM gets `ERR stale`. So it's safe to confirm again after `ERR uncertain`.
- There's room for a million accounts. An account takes no more readings once its history has 2,000 readings and fittings.
