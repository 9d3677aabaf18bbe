# Reviews

## 2027-01-09, of 80beb8a

### What I tried
All of it was on the built server.
- 4,000 random households, with about 32,000 truthful dialogues, against a model that I wrote for this review. They had points, red digits, swaps, rollovers, turns, replacements, estimates, amendments and withdrawals. The months always added up, the rebilling lists were right, and everything listed the same after a restart. True answers led to wrong figures or use only in the ways under "For the owner to decide".
- Odd figures and points, lines at the size limit, a CONFIRM with no line ending, a repeated CONFIRM, and HTTP.
- Twelve clerks confirming on one account at once, 100 times. Just one was stored each time.
- Eight kills while ten clerks were writing, a second server on the same folder, and the folder through a link. No confirmed reading was lost.
- A journal that was cut short, altered, removed, or replaced while in use. The server refused to start or to save, unless every reading was still there.
- A full history of 56-year periods. HISTORY's 1.3 million lines took about a second.

### Bugs
1. **Leading zeros hide a second red digit, so ten times the use is stored as usual.** The dials show 00123.45 and 00045.67. The clerk runs the digits together, and both answers are true:

       > OPEN A 2026-01-01 M1 5 00000 00000 3000 1500
       > READ A 2026-03-01 0012345 0004567
       ASK day_tenths Is the last digit of 12345 red, or after a decimal point?
       > YES
       ASK night_tenths Is the last digit of 4567 red, or after a decimal point?
       > YES
       PROPOSE usual A 2026-03-01 day 01234 night 00456
       > CONFIRM
       OK stored A 2026-03-01 used day 1234 night 456

   The use was day 123 night 45, and rule 12 in NOTES.md says that it's counted from the whole kWh on the dials. The right answer is those figures, or no proposal, since six digits are left for a five-digit dial. The desk does give `ERR too_many_digits` for `001234.5`, which is what the YES says, and for `2060045`, which has no leading zeros. The next true reading, `READ A 2026-06-01 00843.10 00395.20`, ends in `UNRESOLVED unexplained`.

   This request has no point, so a fix needs an exception to rule 13.

2. **A very long figure with a point gets the wrong refusal.** This one is harmless. On a five-digit dial, `READ A 2026-03-01 1000000000.4 07380.9` gets `ERR bad_figure`. TICKET.md and README.md both give `ERR too_many_digits` for more digits before the point than the dial has. NOTES.md records the program's answer as a rule, so the documents disagree.

### For the owner to decide
These follow the rules as they're written, but could hurt a householder. They're worst first.

1. **Should a change keep use that has already been confirmed?** WITHDRAW can lose a whole turn, with no question. After `OPEN B 2024-01-01 M1 4 1000 2000 3000 1500`, confirm `READ B 2025-01-01 7000 3500`, and then `READ B 2026-01-01 3000 5000` with its rollover. Both are true and usual. `WITHDRAW B 2025-01-01` gives `use day 2000 night 3000 was day 12000 night 3000`, and is proposed as usual. AMEND can't bring the 10,000 kWh back, since it isn't asked about either.
2. **Should a clerk be able to enter a turn that the desk doesn't expect?** After `OPEN T 2025-01-01 M1 4 1000 2000 6000 1500`, the household uses 12,500 kWh by day, which is inside the usual band. `READ T 2026-01-01 3500.2 3500.7` is proposed as usual with day use 2500, and no question.
3. **Should a usual-looking mistake get through with no question?** After `OPEN U 2026-01-01 M1 5 02000 02100 3000 3000`, dials at day 4000.2 and night 2300.1 are read out swapped. `READ U 2026-03-01 2300.1 4000.2` is proposed as usual with use 300 and 1900, where the truth is 2000 and 200. Likewise, on a new five-digit meter that's expected to count 3000 and 1500 a year, 120.4 and 15.3 entered as `1204 153` on 1 March are proposed as they stand. Reading the figures back is the only check.
4. **Should a replacement be possible to undo?** One that's confirmed on the wrong account or date stays for good: WITHDRAW gets `ERR meter_figures`, and any reading before it gets `ERR too_early`. A wrong number of digits can't be amended either, and fitting the same serial again gets `ERR same_serial`.
5. **Should first figures be checked, or always be open to AMEND?** `REPLACE D 2026-03-01 20600 07380 M2 5 124 31`, for a meter at 12.4 and 3.1, is taken as given, so 112 and 28 kWh go uncounted. If M2 is then replaced on that same date, AMEND reaches only its final figures.
6. **Should estimates follow an amendment?** After `OPEN E 2026-01-01 M1 5 20000 07000 3000 1500`, confirm the misheard `READ E 2026-03-01 21600 07380`, send `ESTIMATE E 2026-05`, and amend the day figure to 20600. March to May stay estimated at 971 kWh by day, where the right reading gives about 730, until the next reading.

## 2027-01-09, second review, of 4b79a28

The code hasn't changed since the review above, so its bugs and questions still stand. This one looked where it didn't.

### What I tried
All of it was on the built server.
- Data from each of four earlier releases, after a stop and after a kill. It listed the same, and could be amended and withdrawn. An earlier release either listed newer data the same, or refused it and did it no harm.
- Writes that fail partway, for each kind of CONFIRM, and a full memory. Each got `ERR not_saved` and stored nothing. Once the file could grow again, a second CONFIRM stored it once.
- 24 clerks reading, amending, withdrawing and estimating on 40 accounts, through eight stops and kills and the journal's rewrites. Nothing that was confirmed was lost or doubled.
- 200,000 accounts with a change each, which restart in under two seconds. Also accounts whose names begin alike, with 300 changes each.
- A byte at a time, 1,000 requests followed by a half-close, CRLF, Unicode spaces and digits, and 50 clerks who never read their replies.
- Leap days, the latest dates allowed, several readings and fittings on one date, and a meter that's put back.
- 6,000 households with a misheard reading and then a true one. In every unexplained case, the suspect was named just when the rule says.
- Expected use after long gaps and changes of habit, which found the bug below.

### Bugs
1. **An old gap outweighs the latest year's readings, so a whole turn goes uncounted as usual.** A house is empty for four years, and then uses 12,000 kWh a year by day. Every figure and answer is true. After `OPEN V 2021-01-01 M1 4 1000 2000 3000 1500`, store these with CONFIRM UNUSUAL. `same_meter` and the last one's `day_rollover` get YES, and every other question gets NO.

       READ V 2025-01-02 1000 2000
       READ V 2025-07-01 7000 2750
       READ V 2026-01-01 3000 3500

   The desk now has 12,000 kWh by day on record for the latest 364 days. The household uses the same again:

       > READ V 2027-01-01 5000 4300
       - last 2026-01-01 M1 day 3000 night 3500
       - expected use day 2398 night 299
       - use day 2000 night 800
       PROPOSE usual V 2027-01-01 day 5000 night 4300
       > CONFIRM
       OK stored V 2027-01-01 used day 2000 night 800

   NOTES.md says that expected use comes from the latest year or so of actual readings. So it should be about 12,000, and `day_turns` should be asked. It's the average of five years instead, and 10,000 kWh is lost with no question. If the first READ is dated one day earlier, the desk does expect 12,000, asks `day_turns`, and stores day 12000.

   Estimates go wrong in the same way, on any dial. Before the last READ, `ESTIMATE V 2026-01` gives day 254, where the account with the earlier date gets 1273.

   The test "364 days are too few to go by" expects a two-year average in a like case, so reaching back is deliberate. But nothing limits how far, and NOTES.md doesn't say that it happens.

### For the owner to decide
These follow the rules as they're written, but could hurt a householder. They're worst first.

1. **Should an account's opening date and declared use be possible to put right?** OPEN needs no confirmation, and AMEND reaches only its figures. With 2025 typed for 2026 in `OPEN Y 2025-01-01 M1 5 20000 07000 3000 1500`, the true `READ Y 2026-03-01 20600 07380` is unusual. Once confirmed, it bills twelve months before the household moved in, and March is estimated at 45 kWh by day, not about 275. A second OPEN gets `ERR exists`. Likewise, a declared `30000` for 3000 has March estimated at 2259, even after a true reading of January and February. The only way out is an account with another name.
2. **Should a reading be possible to enter before a later one?** A reading with the wrong date can be withdrawn, but entering it with the right date gets `ERR too_early` unless every later reading is withdrawn first. After a REPLACE that can't be done. So if `READ Z 2026-03-01 20600 07380` was really taken on 1 February, and the meter was replaced in June, January can never be given its 600 kWh.
3. **Should a full history still take a change?** If the 2,000th entry is misheard, AMEND and WITHDRAW both get as far as a proposal, and CONFIRM then gets `ERR full`. So the wrong use stays for good. Daily readings get there in five and a half years.
