# Notes

## Open questions
- **Should an amendment ask about a turn that its two periods only make together?** Today it goes by each period's own old use. On a four-digit dial that read 1000, 7000 and 3000 a year apart, amending the 7000 to 2000 turns 12,000 kWh into 2,000 with no question, unless a turn is expected. The proposal does show the old use, and this is also how a false rollover is taken out.
- **Should withdrawing the latest reading ask about its turns?** Today it doesn't, since no period is recounted: all of that reading's use goes, and its days are estimated. If the date is read again, only the turns that are expected are offered.

## Rules that must always hold
1. My revised months add up to exactly what my meter counted between two actual readings, for day and for night, including any whole turns that I agreed to.
2. None of my months is negative.
3. A correction that the desk suggests is never stored unless the clerk confirms it.
4. Replacing my meter neither adds to my consumption nor loses any of it.
5. The desk never corrects my figures in a way that I haven't agreed to, or that goes against one of my answers.
6. A confirmed reading is never lost or counted twice, and never changes except by AMEND or WITHDRAW.
7. No whole turn is counted unless I said yes to it and the clerk confirmed it.
8. If I read out more digits than my dial has, or say that one figure has a point or ends in a red digit, nothing is proposed until I've been asked about each figure in doubt. A figure with two or more digits too many, counting leading zeros, is refused.
9. After any changes, my actual months are exactly what they'd be had only the right readings been entered, with the same whole turns.
10. No reading of mine is amended or withdrawn unless the clerk confirms it, and my history always shows what it said before.
11. A change never drops a whole turn from a period's stored use without asking me, and counts no rollover or whole turn unless I said yes to it for that period.
12. My use is counted from the whole kWh on my dials, and is never rounded up.
13. Once I have a year's readings, no period that ended before my latest 365 days affects my expected use, and one that's partly in them counts only for that part.
14. After a change alters my expected use, none of my estimates still goes by the old readings.

## Other rules
- Two accounts may have the same serial, since a new tenant gets a new account on the old meter.
- A replacement needs the old meter's final figures, since a guess would create or lose consumption.
- There's one fixed seasonal profile, for a northern winter, scaled to each household's own use.
- The server listens only on the loopback address, and has no sign-in.
- A reading is taken at the start of its date, so one on the 1st completes the month before.
- A reading has to be later than the last. A replacement may be on the same date, and any use between the two goes to that date.
- A date is from 1970 on, and has to have begun somewhere on Earth. So does a month that's estimated.
- Expected use comes from the actual use in the 365 days before the latest reading, on any meter. A period that began before those days counts for its share in them, by the seasonal weights, rounded down. That's scaled to a year, and the use declared at OPEN stands in for whatever part of one the readings don't cover.
- Those 365 days begin at the last reading of their first date. So the use between two readings on that date isn't counted in them, and the use between two on the latest date is.
- Use is usual if each register's is from a third to three times what's expected, give or take 20 kWh.
- A dial has 4 to 8 digits.
- A figure in READ, or a final figure in REPLACE, may end in a point and one to three digits, which are dropped. No other digit is dropped from it, and its own tenths question is never asked.
- Explanations are weighed without whole turns, so a heavy user's mistake can look more usual than true figures that need a turn. If a turn more would be as close to what's expected, an explanation isn't usual.
- If the figures as entered are the only usual explanation, neither is longer than its dial, no dial passed zero and they can't be a removed meter's final figures, they're proposed with no question. So a mistake that looks more usual than the truth can only be caught when the clerk reads it back.
- The serial is asked about first if a rollover is likely, or if no explanation is usual, since an unrecorded replacement looks like either.
- It's also asked about first if the figures could be the final ones of any meter that the account has had, even swapped or with a digit too many, since people read them off a label. A figure with a point has no digit too many.
- A reading's use is shared among its months by their days and the season, whatever their estimates were. Each gets its exact share to within 1 kWh.
- Estimates for the days after a reading stay as they were. One that spans the reading's date is divided by days.
- A dialogue belongs to one connection. It's dropped by any new READ, REPLACE, AMEND or WITHDRAW, even one that's refused, and when the connection ends, as it does after 30 idle minutes.
- If a reading or a change of the account is stored during a dialogue, CONFIRM gets `ERR stale`. So it's safe to confirm again after `ERR uncertain`.
- There's room for a million accounts. An account takes no more readings or replacements once its history has 2,000 readings, fittings and changes, and no more changes once it has 2,100. A withdrawn reading still counts.
- AMEND gives new figures to the last stored reading with that date and serial, and takes them as given. WITHDRAW takes out only what READ stored.
- A change counts the periods next to its reading afresh, earliest first, each by the readings before it as put right. It asks only about rollovers and whole turns. Other periods keep their use.
- A month that was estimated in several parts is shown as their sum. Each part keeps its own amount, until it's read or estimated afresh.
- Confirming a change lists each month whose total changed, actual and estimated together. A month that no longer has any days is listed with no use.
- When READ or REPLACE is unexplained, the latest reading is named as a suspect if it can be withdrawn, and the figures with any agreed corrections would be usual without it, with no dial passing zero.
