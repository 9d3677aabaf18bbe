# Notes

## Rules that must always hold
1. My revised months add up to exactly what my meter counted between two actual readings, for day and for night, including any whole turns that I agreed to.
2. None of my months is negative.
3. No correction that the desk suggests, no whole turn, and no amendment or withdrawal is stored unless the clerk confirms it.
4. Replacing my meter neither adds to my consumption nor loses any of it.
5. The desk never corrects my figures in a way that I haven't agreed to, or that goes against one of my answers.
6. A confirmed reading is never lost or counted twice. It only changes by AMEND or WITHDRAW, and my history always shows what it said before.
7. No rollover or whole turn is counted unless I said yes to it for that period, and a period that's recounted never drops a whole turn from its stored use without asking me.
8. If I read out more digits than my dial has, or say that one figure has a point or ends in a red digit, nothing is proposed until I've been asked about each figure in doubt. A figure with two or more digits too many, counting leading zeros, is refused.
9. After any changes, my actual months are exactly what they'd be had only the right readings been entered, with the same whole turns.
10. My use is counted from the whole kWh on my dials, and is never rounded up.
11. Once I have a year's readings, no period that ended before my latest 365 days affects my expected use, and one that's partly in them counts only for that part.
12. After a change alters my expected use, none of my estimates still goes by the old readings.

## Other rules
### Accounts and dates
- Two accounts may have the same serial, since a new tenant gets a new account on the old meter.
- A replacement needs the old meter's final figures, since a guess would create or lose consumption.
- A reading is taken at the start of its date, so one on the 1st completes the month before.
- A replacement may be on the same date as the last reading, and any use between the two goes to that date.
- A date is from 1970 on, and has to have begun somewhere on Earth. So does a month that's estimated.
- A dial has 4 to 8 digits.
- A history's limits count its readings, fittings and changes. A withdrawn reading still counts.

### Expected use
- There's one fixed seasonal profile, for a northern winter, scaled to each household's own use.
- Expected use comes from actual use on any meter. A period that began before the latest 365 days counts for its share in them, by the seasonal weights, rounded down. That's scaled to a year, and the use declared at OPEN stands in for whatever part of one the readings don't cover.
- Those 365 days begin at the last reading of their first date. So the use between two readings on that date isn't counted in them, and the use between two on the latest date is.
- Use is usual if each register's is from a third to three times what's expected, give or take 20 kWh.

### Questions
- Explanations are weighed without whole turns, so a heavy user's mistake can look more usual than true figures that need a turn. If a turn more would be as close to what's expected, an explanation isn't usual.
- If the figures as entered are the only usual explanation, neither is longer than its dial, no dial passed zero and they can't be a removed meter's final figures, they're proposed with no question.
- The serial is asked about first if a rollover is likely, or if no explanation is usual, since an unrecorded replacement looks like either.
- It's also asked about first if the figures could be the final ones of any meter that the account has had, even swapped or with a digit too many, since people read them off a label. A figure with a point has no digit too many.
- A dialogue belongs to one connection. It's dropped by any new READ, REPLACE, AMEND or WITHDRAW, even one that's refused, and when the connection ends, as it does after 30 idle minutes.
- The latest reading is named as a suspect, when a READ or REPLACE is unexplained, only if it can be withdrawn, and the figures with any agreed corrections would be usual without it, with no dial passing zero.

### Changes
- Periods are recounted earliest first, and each is expected to follow the readings before it as put right. A change is unusual if any period's new use is.
- A NO to a recounted period's rollover ends the dialogue as unexplained.
- A withdrawn reading never matches an AMEND or a WITHDRAW again.

### Months
- A reading's use is shared among its months by their days and the season, whatever their estimates were.
- An estimate that spans a reading's date is divided by days.
- A month that was estimated in several parts is shown as their sum. Each part keeps its own amount, until it's read or estimated afresh.
- If a change leaves a month with no days, it lists that month with no use.
