# Doubtful Meter Reading Desk
A TCP server for clerks who take meter readings by phone. It compares a household's day and night figures with its earlier readings, the season and any meter replacement. If a dial may have passed zero, or the figures may be swapped or have an extra decimal digit, it asks the householder yes-or-no questions until one explanation is left. It then asks about any whole turns that the dials can't show. When the clerk confirms the reading, it revises the months that had only been estimated. A reading that was stored wrong can be amended or withdrawn.

## Running it

    stet build
    tmp/main --port 7000 --data data

It listens on 127.0.0.1, and has no sign-in. Connect with any line-based client, such as `nc`. Here the clerk's lines are marked with `>`:

    > OPEN ANN 2026-01-01 M1 5 20000 07000 3000 1500
    OK opened ANN
    > ESTIMATE ANN 2026-02
    - 2026-01 day 318 night 203
    - 2026-02 day 276 night 173
    OK estimated ANN
    > READ ANN 2026-03-01 07450 207003
    - last 2026-01-01 M1 day 20000 night 07000
    - expected use day 594 night 376
    ASK swapped Is 7450 on the dial that's marked Night or Low?
    > YES
    ASK night_tenths Is the last digit of 207003 red, or after a decimal point?
    > YES
    ASK day_tenths Is the last digit of 7450 red, or after a decimal point?
    > NO
    - correction: day and night are exchanged
    - correction: the last digit of 207003 is dropped
    - use day 700 night 450
    PROPOSE usual ANN 2026-03-01 day 20700 night 07450
    > CONFIRM
    - 2026-01 day 374 night 243 was day 318 night 203
    - 2026-02 day 326 night 207 was day 276 night 173
    OK stored ANN 2026-03-01 used day 700 night 450

## The protocol
A request is one line of words, in either case. Amounts are whole kWh, though a reading's figures may have a [decimal point](#decimal-points). A date is YYYY-MM-DD and a month is YYYY-MM.

| Request | What it does |
|-|-|
| `OPEN account date serial digits day night yearly-day yearly-night` | Opens an account with its meter, the digits on each dial, the first figures and the use to expect in a year |
| `ESTIMATE account month` | Estimates whatever is neither read nor estimated, to the end of that month |
| `READ account date day night` | Begins the dialogue about a reading |
| `REPLACE account date final-day final-night serial digits day night` | Does the same for the old meter's final reading. Confirming it also fits the new meter, at the last two figures |
| `AMEND account date serial day night` | Begins the dialogue about giving a stored reading new figures |
| `WITHDRAW account date` | Begins the dialogue about taking out what READ stored for that date |
| `YES`, `NO` | Answers the question |
| `CONFIRM`, `CONFIRM UNUSUAL` | Stores the proposal. Unusual use needs the second form |
| `CANCEL` | Drops the dialogue |
| `MONTHS account` | Lists each month's use as `actual`, `partial` (read up to some day in it) or `estimated` |
| `HISTORY account` | Lists the readings, with their corrections, any whole turns (as in `turns day 1 night 0`) and the estimates that they revised, and each amendment or withdrawal, in the order that they were stored |
| `HELP`, `QUIT` | Lists the requests, or hangs up |

A reply is any number of lines that begin with `- `, and then one of these:

| Last line | What it means |
|-|-|
| `OK …` | It's done, and any change is on disk |
| `ASK question …` | Put the rest of the line to the householder. The questions are `same_meter`, `swapped`, `day_tenths`, `night_tenths`, `day_rollover`, `night_rollover`, `day_turns` and `night_turns` |
| `PROPOSE usual …`, `PROPOSE unusual …` | Read the figures back, and then confirm or cancel |
| `UNRESOLVED reason …` | The figures are from another meter, or nothing fits the answers. They can't be confirmed |
| `ERR reason …` | Nothing was stored, unless the reason is `uncertain`. An unknown command, or a line of over 1,024 bytes, also closes the connection |

## Decimal points
Each figure in READ, and each final figure in REPLACE, may end in a point and one to three digits. So the clerk can type what's said:

    > READ ANN 2026-03-01 20600.4 07380.9
    - last 2026-01-01 M1 day 20000 night 07000
    - expected use day 594 night 376
    - use day 600 night 380
    PROPOSE usual ANN 2026-03-01 day 20600 night 07380

The digits after the point are dropped, and never rounded. That isn't a correction, and questions and HISTORY show only the whole kWh. The point settles where its figure ends, so that figure's tenths question isn't asked, and it loses no other digit. If it has more digits before the point than the dial has, counting leading zeros, the request gets `ERR too_many_digits`. The other questions are asked as usual.

Any other point, or a comma, in a figure gets `ERR bad_figure`. That includes OPEN, AMEND and a new meter's first figures. So does a figure of a billion or more, such as `1000000000.4`, before its length is looked at.

## Red digits
If a figure in READ, or a final figure in REPLACE, has no point and is written with one digit more than the dial has, counting leading zeros, its tenths question has to be answered before any proposal. After NO, the figure stands, if the dial can show it. After YES to either tenths question, or if either figure has a point, the other figure's has to be answered too, unless it has a point itself. So `2700.4 453` asks whether 453 is really 45.3.

A figure with two or more digits too many gets `ERR too_many_digits`, since a YES drops only one. So `0012345` from a five-digit dial has to be entered again with its point, as `00123.45`.

OPEN and REPLACE refuse a meter's first figure with `ERR too_many_digits` if it's written with more digits than the dial has, counting leading zeros. **Other first figures are taken as given,** since there's no history to compare them with. So the desk doesn't notice if they're swapped, or if 12.4 is entered as `124`.

## Whole turns
A four-digit dial looks the same after 2,000 kWh as after 12,000. So once the figures and any rollovers are settled, the desk finds the number of whole turns that brings each dial's count nearest to its expected use, and a tie goes to more. If that's one or more, it asks `day_turns` or `night_turns`, day first, giving the use with those turns and without. It doesn't ask about a dial that the householder said hasn't passed zero.

YES counts those turns, and the dial's whole use is judged like any other. NO counts none, and the proposal is unusual. This goes for REPLACE's final figures too.

**No other number of turns can be entered.** So a new reading's use of a turn or more is only counted in full if it's within half a turn of what was expected. An earlier release can't open data that has a whole turn in it.

## Putting a reading right
Here 20600 was misheard as 21600, and confirmed:

    > AMEND ANN 2026-03-01 M1 20600 07380
    - 2026-01-01 to 2026-03-01 use day 600 night 380 was day 1600 night 380
    PROPOSE usual ANN 2026-03-01 day 20600 night 07380
    > CONFIRM
    - 2026-01 day 321 night 205 was day 856 night 205
    - 2026-02 day 279 night 175 was day 744 night 175
    OK amended ANN 2026-03-01

AMEND gives new figures to any stored reading, including a meter's first or final figures. They're taken as given, and one that's written longer than the dial gets `ERR too_many_digits`. They may be the same as before, which puts right a wrong answer about turns.

**If several readings have that date and serial, only the last can be amended.** So a READ on the day that its meter was replaced can't be, though it can be withdrawn.

WITHDRAW is for when nobody knows the true figures. A date that has only first or final figures gets `ERR meter_figures`. Either request gets `ERR no_reading` if nothing matches, and a withdrawn reading never does.

A period runs between neighboring readings of one meter. AMEND recounts those on either side of the reading, and WITHDRAW recounts its two as one. Each is counted afresh, earliest first, and is expected to follow the readings before it as put right. Earlier answers are forgotten. The desk asks `day_rollover` and `night_rollover` if that dial's later figure is lower, and NO ends in `UNRESOLVED unexplained`.

It then asks about whole turns. If the period's old use, shown after `was`, holds one or more turns of a dial, it asks about that many. Otherwise it goes by the expected use, as above. YES counts them and NO counts none, and the resulting use is judged like any other. The proposal is unusual if any period's new use is.

**No other number of turns is offered.** So if a period had turns, a change can only keep them all or drop them all.

If the latest reading is withdrawn, nothing is recounted. Its days are freed, and can be read again. Confirming that, or a change that alters either dial's expected yearly use, estimates afresh every day that's estimated or freed, as one ESTIMATE would from the readings as put right. Any other change leaves the estimates alone.

Confirming lists each month whose total changed, actual and estimated together, for rebilling. HISTORY keeps every line that it had, and adds the change with its periods and months.

When READ or REPLACE ends in `UNRESOLVED unexplained`, the line before may be `- suspect` and the latest reading's date. That means that it can be withdrawn, and that without it the new figures, with any agreed corrections, would be usual with no dial passing zero.

**Some things can't be put right.** A replacement can't be undone, an opening date or declared use can't be changed, and a reading can't be entered before a later one.

Confirming READ or REPLACE gets `ERR full` once the history has 2,000 entries. AMEND and WITHDRAW are accepted until it has 2,100.

Readings that an earlier release stored can be put right too. It can't open data that has a change in it.

## What's proved
The proofs are about the figures and answers that the clerk enters. They can't tell whether those match the meter. So a mistake that looks usual, a wrong first figure or a whole turn that isn't asked about can still give the wrong use.

### Months and estimates
- **Months add up.** A reading's months add up to exactly the use between its figures and those of the reading before, for day and for night. That holds through zero, and includes any whole turns that were counted. No month is negative.
- **They're the right months.** A reading has one amount for each month since the reading before, and none for any other. Each is within 1 kWh of its share by the seasonal weights. MONTHS works out each actual month once and in order, as the sum of the readings' amounts for it.
- **Estimates cover each day once.** They run on from the latest reading with no gap or overlap. A reading leaves those for later days as they were, and dividing one at its date loses none of it. How much is estimated, how much falls on each side of that date, and that MONTHS has one estimated line for a month are only tested.

### READ and REPLACE
- **Only confirmed readings are stored.** After OPEN, no request but CONFIRM adds a reading or a meter, and unusual use takes CONFIRM UNUSUAL. Confirming adds the date and figures that the proposal's last line shows, any new meter that was given, and no other reading. The desk carries out only requests that the clerk sent, and none twice.
- **A proposal is never stale.** A new reading is stored straight after the reading that it was compared with, on the same meter, and never once the history has grown. Otherwise CONFIRM is accepted, unless the history has no room for readings or it needed CONFIRM UNUSUAL.
- **Repeating the latest request stores nothing more.** A READ has to be dated after the latest reading, and a REPLACE can't fit the meter that's already there.
- **Only agreed corrections are proposed.** A dialogue begins with no answers, and each YES or NO is kept under the question that was just asked. A proposal has just the corrections that got a yes, and goes against no answer. A dial only goes lower if the householder said that it passed zero, on the same meter. No question is asked twice.
- **A figure with a point is never rounded.** Exactly the number before the point is stored, on the other dial if a swap was agreed to. Its tenths question is never asked, and it's refused if that number was written longer than the dial. Which uses of a point are accepted is only tested.
- **Red digits are asked about.** If a figure with no point is written longer than its dial, nothing is proposed until its tenths question is answered. Once either figure has a point or gets a yes, the same goes for any figure with no point. A yes drops just one digit, and a figure that would still be longer than its dial is refused. But a second red digit can stay in a figure whose leading zeros were left out: `12345`, for 00123.45, becomes 1234.
- **Whole turns are asked about, and count only after a yes.** If one or more turns would bring a dial nearest to its expected use, nothing is proposed until the householder has answered that question. A yes counts that many, and otherwise none are counted. A dial that's said not to have passed zero isn't asked about, and gets none.
- **True answers lead to the true figures,** if the use was usual and under a whole turn. The mistakes that this covers are a swap, and one digit too many on a figure with no point. If the use was under a turn but unusual, true answers still lead to a proposal, but it may be of wrong figures that look more usual.
- **A reading isn't refused without a reason.** Once a request has been parsed and its account found, it's refused only for an early date, for fitting the meter that's already there, or for a figure that's written too long. That's one with more digits before its point than the dial has, or with no point and two or more digits too many.
- **A replacement neither creates nor loses consumption.** A meter is only fitted straight after the old one's reading of that day, and fitting it adds no use. The next reading counts from the new meter's first figures, as they were given or amended. A removed meter's final figures, as they were stored or amended, are only proposed again if the householder says that they're from the present meter.

### AMEND and WITHDRAW
- **Only confirmed changes are made.** No request but CONFIRM amends or withdraws a reading, and unusual use takes CONFIRM UNUSUAL. Apart from that, a proposal is accepted just if the history has room for a change, and hasn't changed since the dialogue began.
- **There's room for a change** straight after any reading or replacement is stored. The limits of 2,000 and 2,100 entries are only tested.
- **Just one reading changes.** An amendment gives the figures that the proposal's last line shows to the last reading with that date and serial. A withdrawal takes out one reading of that date. Only the periods next to it are recounted. Which requests are refused, and which of a date's readings is withdrawn, are only tested.
- **A change counts no rollover or turn without a yes** for that period. Its dialogue begins with no answers, and each YES or NO is kept under the question and the period that were being asked about. Nothing is proposed while a period has a question left. If the period's old use had no turns, that a yes adds the right number is only tested.
- **A change drops no turn without a no.** If a recounted period's old use held whole turns of a dial, its new use holds just as many, unless the householder said no to them for that period. The old use of a withdrawal's period is that of the two that it joins. Withdrawing the latest reading recounts nothing, so its turns go with the rest of its use.
- **Actual months are as if only the right readings had been entered, with the same whole turns.** A period's use depends on nothing but its two readings and its turns, and a change shares it among the months just as a new reading does. The turns may not be the same, though. If an amendment takes a period's use past a whole turn, that turn is only asked about if the expected use suggests it.
- **Estimates follow a change.** If it alters either dial's expected yearly use, or withdraws the latest reading, just the days that were estimated or are freed are estimated afresh, from the readings as put right. Otherwise the estimates stay as they were. The amounts come from the calculation that ESTIMATE uses, which is only tested.

### Every account
- **No first or amended figure is longer than its dial.** One that's written longer is refused. That shorter ones are accepted is only tested.
- **History only grows.** A stored reading is only altered or removed along with a new record of the change, and the history keeps the reading as it was first stored. Those records are never altered or removed. Each save checks that at run time too. That HISTORY then lists them all is only tested.

The proofs assume that Stet's libraries work as they say, including the store. Most of them don't rule out a panic, which ends that clerk's connection and saves nothing of an unfinished change.

## What's only tested
Besides what's named above:
- The seasonal weights, the expected use and what counts as usual, which several of the rules above depend on. Expected use goes by just the 365 days before the latest reading, and src/forecasts.tests compares it with a model that goes day by day.
- Splitting a line into words, and reading its account, serial, dates and figures, apart from the values of a READ's figures and a REPLACE's final ones.
- Sending replies, and their wording and numbers, apart from a question's name and the account, date and figures that end a proposal. That includes the use, the periods and the months that they list.
- When the latest reading is named as a suspect.
- When a dialogue is dropped, other than by a CONFIRM that succeeds.
- That an accepted reading or change is put in the store, and survives a crash or a power failure.
- Clerks who work at the same time.

src/scenes compares the whole server with a plain model of two households, and compares changes with an account that's given only the right readings. test/largest.py runs it at its limits, which include a million accounts and `ERR busy`.
