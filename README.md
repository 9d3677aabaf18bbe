# Doubtful Meter Reading Desk
This is a TCP server for clerks who take meter readings by phone. It compares a household's day and night figures with its earlier readings, the season and any meter replacement. If a dial may have passed zero, or the figures may be swapped or have a digit too many, it gives the clerk yes-or-no questions to ask. When the clerk confirms the reading, it revises the months that had only been estimated.

## Taking a reading
Build the desk and start it:

    stet build
    tmp/main --port 7000 --data data

Connect with any line-based client, such as `nc 127.0.0.1 7000`. The examples on this page run in order on an empty desk, and the clerk's lines are marked with `>`.

The clerk opens an account, whose five-digit meter shows 20000 by day and 07000 by night, and which should use 3,000 and 1,500 kWh a year. Two months are estimated. Then the householder calls, and reads out the dials in the wrong order, with a red tenths digit on one of them:

    > OPEN ANN 2026-01-01 M1 5 20000 07000 3000 1500
    OK opened ANN
    > ESTIMATE ANN 2026-02
    - 2026-01 day 318 night 203
    - 2026-02 day 276 night 173
    OK estimated ANN
    > READ ANN 2026-03-01 07450 207003
    - last 2026-01-01 M1 day 20000 night 07000
    - expected use day 594 night 376
    ASK swapped Is 7450 on the dial that's marked Night or Low?
    > YES
    ASK night_tenths Is the last digit of 207003 red, or after a decimal point?
    > YES
    ASK day_tenths Is the last digit of 7450 red, or after a decimal point?
    > NO
    - correction: day and night are exchanged
    - correction: the last digit of 207003 is dropped
    - use day 700 night 450
    PROPOSE usual ANN 2026-03-01 day 20700 night 07450
    > CONFIRM
    - 2026-01 day 374 night 243 was day 318 night 203
    - 2026-02 day 326 night 207 was day 276 night 173
    OK stored ANN 2026-03-01 used day 700 night 450

Put each question to the householder, and read the proposal back before you confirm it. Nothing is stored until then.

### Points and red digits
Type each figure as it's said, with its leading zeros. A figure in READ, or a final figure in REPLACE, may end in a point and one to three digits. Those are dropped and never rounded, and that doesn't count as a correction:

    > READ ANN 2026-06-01 22420.4 07800.9
    - last 2026-03-01 M1 day 20700 night 07450
    - expected use day 753 night 383
    - use day 1720 night 350
    PROPOSE usual ANN 2026-06-01 day 22420 night 07800
    > CONFIRM
    - 2026-03 day 649 night 152
    - 2026-04 day 553 night 112
    - 2026-05 day 518 night 86
    OK stored ANN 2026-06-01 used day 1720 night 350

If such a figure has no point and one digit more than its dial, the desk asks whether the last digit is red. After NO the figure stands, if the dial can show it. Once either figure has a point or a red digit, the desk asks about the other too, unless it has a point.

### Whole turns
A four-digit dial looks the same after 2,000 kWh as after 12,000. So the desk finds the number of whole turns that brings each dial nearest to its expected use, and a tie goes to more. If that's one or more, it asks about them last, day first, unless the householder said that the dial hasn't passed zero. YES counts those turns. NO counts none, and makes the proposal unusual.

## Putting a reading right
AMEND gives new figures to a stored reading, which may be a meter's first or final one. In June, 21420 was misheard as 22420:

    > AMEND ANN 2026-06-01 M1 21420 07800
    - 2026-03-01 to 2026-06-01 use day 720 night 350 was day 1720 night 350
    PROPOSE usual ANN 2026-06-01 day 21420 night 07800
    > CONFIRM
    - 2026-03 day 271 night 152 was day 649 night 152
    - 2026-04 day 232 night 112 was day 553 night 112
    - 2026-05 day 217 night 86 was day 518 night 86
    OK amended ANN 2026-06-01

WITHDRAW takes a reading out when nobody knows the true figures. Either one is called a *change*, and gets `ERR no_reading` if nothing matches. Confirming it lists each month whose total changed, actual and estimated together, for rebilling.

A change recounts the periods on either side of its reading, or for a withdrawal the two as one. It forgets the earlier answers, and asks again about any dial that went lower. It then asks about the whole turns in the period's old use, or if there were none, about any that are expected. So amending a reading to the same figures puts right a wrong answer about turns.

Withdrawing the latest reading frees its days to be read again. That, or any change that alters the expected yearly use, estimates afresh every day that was estimated or is freed, as one ESTIMATE would.

## Requests and replies
A request is one line of words, in either case. Amounts are in kWh, a date is YYYY-MM-DD and a month is YYYY-MM.

| Request | What it does |
|-|-|
| `OPEN account date serial digits day night yearly-day yearly-night` | Opens an account with its meter, the digits on each dial, the first figures and the use to expect in a year |
| `ESTIMATE account month` | Estimates whatever is neither read nor estimated, to the end of that month |
| `READ account date day night` | Begins the dialogue about a reading |
| `REPLACE account date final-day final-night serial digits day night` | Does the same for the old meter's final reading. Confirming it also fits the new meter, at the last two figures |
| `AMEND account date serial day night` | Begins the dialogue about giving a stored reading new figures |
| `WITHDRAW account date` | Begins the dialogue about taking out what READ stored for that date |
| `YES`, `NO` | Answers the question |
| `CONFIRM`, `CONFIRM UNUSUAL` | Stores the proposal. Unusual use needs the second form |
| `CANCEL` | Drops the dialogue |
| `MONTHS account` | Lists each month's use as `actual`, `partial` (read up to some day in it) or `estimated` |
| `HISTORY account` | Lists the readings and changes as they were stored, with their corrections, whole turns and months |
| `HELP`, `QUIT` | Lists the requests, or hangs up |

A reply is any number of lines that begin with `- `, and then one of these:

| Last line | What to do |
|-|-|
| `OK …` | Carry on. Whatever was stored is on disk |
| `ASK question …` | Put the rest of the line to the householder. The questions are `same_meter`, `swapped`, `day_tenths`, `night_tenths`, `day_rollover`, `night_rollover`, `day_turns` and `night_turns` |
| `PROPOSE usual …`, `PROPOSE unusual …` | Read the figures back, and then confirm or cancel |
| `UNRESOLVED other_meter …` | Check the account, or record the replacement first |
| `UNRESOLVED unexplained …` | Have the meter read again. If the line before is `- suspect` and a date, the figures would be usual without that reading, so it may need a change |
| `ERR stale …` | A reading or a change was stored during your dialogue, so confirming again won't help. Look at HISTORY, and enter your request again if it's still needed |
| `ERR uncertain …` | The save may or may not have happened. Wait a little, and send the same line again, which can't store it twice. If that's refused, or you've been cut off, look at HISTORY or MONTHS before you start over |
| Any other `ERR reason …` | Nothing was stored, and the rest of the line says why |

## Limits
**The desk can't see the meter,** so these mistakes can get through:
- A mistake that looks more usual than the truth may be proposed with no question.
- First figures and amended ones are taken as given, even if they're swapped or 12.4 is entered as `124`.
- A second red digit can stay in a figure whose leading zeros were left out. So `12345`, for 00123.45, becomes 1234.

**Only the number of turns that's asked about can be counted.**
- A new reading's use of a turn or more is only counted in full if it's within half a turn of what was expected.
- If a recounted period had turns, a change can only keep them all or drop them all.
- An amendment goes by each period's own old use, so it can lose a turn that two periods only make together. If a four-digit dial read 1000, 7000 and 3000, amending the 7000 to 2000 takes 12,000 kWh to 2,000, with no question unless a turn is expected.
- Withdrawing the latest reading recounts no period, and so asks nothing. Its turns go with the rest of its use.

**Some things can't be put right.**
- A replacement can't be undone, and a meter's first or final figures can't be withdrawn (`ERR meter_figures`).
- An opening date or a declared use can't be changed.
- A reading can't be entered before a later one.
- If several readings have the same date and serial, only the last can be amended. So a READ on the day that its meter was replaced can only be withdrawn.

**Some requests are refused for their size or form.**
- A figure gets `ERR bad_figure` if it's a billion or more, or has a comma, or a point where none is allowed.
- Any other figure gets `ERR too_many_digits` if it's longer than its dial, counting leading zeros but not what follows a point. The only exception is one digit that may be red, on a figure with no point in READ or in REPLACE's final figures. So enter `0012345` from a five-digit dial again as `00123.45`.
- There's room for a million accounts. An account takes readings and replacements until its history has 2,000 entries, and changes until it has 2,100. Beyond any of those, the reply is `ERR full`.
- A line of over 1,024 bytes, or an unknown command, also closes the connection.

The desk listens only on 127.0.0.1, and has no sign-in. A release from before whole turns or changes were added can't open data that has one. NOTES.md has the finer rules, such as what counts as usual.

## What's proved
`stet prove` proves these for all figures and answers that a clerk could enter.

**Months and estimates**
- A reading's months add up to exactly what the meter counted since the reading before, with any agreed turns, and none is negative. Each is within 1 kWh of its share by the seasonal weights, and MONTHS adds up each actual month once.
- Estimates run on from the latest reading with no gap or overlap. A reading leaves later ones as they were, and dividing one at its date loses none of it.
- A replacement neither creates nor loses consumption.

**Confirming**
- After OPEN, only CONFIRM stores a reading, a meter or a change, and unusual use takes CONFIRM UNUSUAL. It stores the date and figures that the proposal's last line shows.
- A proposal is never stored once the account's history has grown, and no line is carried out twice.
- Otherwise a proposal is accepted if the history has room, and a new reading always leaves room for a change.

**Questions about a new reading**
- A proposal has just the corrections that got a yes, and goes against no answer. A dial only goes lower if the householder said that it passed zero on the same meter. No question is asked twice.
- A figure with a point is stored as exactly the number before the point. A figure that may end in a red digit is asked about as described above, and one that's too long is refused.
- Nothing is proposed until any expected whole turns have been asked about, unless the dial hasn't passed zero. They count only after a yes.
- A removed meter's final figures are only proposed again if the householder says that they're from the present meter.
- If the use was usual and under a turn, true answers lead to the true figures, despite a swap or one digit too many on a figure with no point. If it was under a turn but unusual, they lead to a proposal, which may be of wrong figures that look more usual.
- Once it's parsed and its account is found, a READ or REPLACE is refused only for an early date, for fitting the meter that's already there, or for a figure that's too long.

**Changes**
- A change alters just one reading, and recounts only the periods next to it.
- A recounted period counts no rollover or turn without a yes, and drops no turn from its old use without a no.
- Actual months are as if only the right readings had been entered, with the same whole turns.
- Estimates are made afresh just when the expected yearly use is altered or the latest reading is withdrawn.
- The history keeps each reading as it was first stored, and every change. Each save checks that again as it runs.
- A first or amended figure that's written longer than its dial is refused.

The proofs assume that Stet's libraries work as they say, including the store. Most of them don't rule out a panic, which ends that clerk's connection and saves nothing of an unfinished request.

## What's only tested
`stet test --scripts` runs the examples on this page, compares the server with plain models, and runs it at its limits. These parts are tested, but not proved:
- the seasonal weights, the expected use, the amounts of estimates and what counts as usual, though several of the proved rules depend on them
- parsing a line, apart from the figures' lengths, and their values in READ and in REPLACE's final figures
- the replies, including the use, months, history and suspect that they list, apart from a question's name and the end of a proposal
- which other changes are refused, which of a date's readings is withdrawn, and how many turns a yes adds to a recounted period that had none
- the numbers in the limits, when a dialogue is dropped, and clerks who work at the same time
- that an accepted reading or change reaches the disk, and survives a crash or a power failure
