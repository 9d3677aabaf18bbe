# Doubtful Meter Reading Desk
A TCP server for clerks who take meter readings by phone. It compares a household's day and night figures with its earlier readings, the season and any meter replacement. If a dial may have passed zero, or the figures may be swapped or have an extra decimal digit, it asks the householder yes-or-no questions until one explanation is left. It then asks about any whole turns that the dials can't show. When the clerk confirms the reading, it revises the months that had only been estimated.

## Running it

    stet build
    tmp/main --port 7000 --data data

It listens on 127.0.0.1, and has no sign-in. Connect with any line-based client, such as `nc`. Here the clerk's lines are marked with `>`:

    > OPEN ANN 2026-01-01 M1 5 20000 07000 3000 1500
    OK opened ANN
    > ESTIMATE ANN 2026-02
    - 2026-01 day 318 night 203
    - 2026-02 day 276 night 173
    OK estimated ANN
    > READ ANN 2026-03-01 07450 207003
    - last 2026-01-01 M1 day 20000 night 07000
    - expected use day 594 night 376
    ASK swapped Is 7450 on the dial that's marked Night or Low?
    > YES
    ASK night_tenths Is the last digit of 207003 red, or after a decimal point?
    > YES
    ASK day_tenths Is the last digit of 7450 red, or after a decimal point?
    > NO
    - correction: day and night are exchanged
    - correction: the last digit of 207003 is dropped
    - use day 700 night 450
    PROPOSE usual ANN 2026-03-01 day 20700 night 07450
    > CONFIRM
    - 2026-01 day 374 night 243 was day 318 night 203
    - 2026-02 day 326 night 207 was day 276 night 173
    OK stored ANN 2026-03-01 used day 700 night 450

## The protocol
A request is one line of words, in either case. Amounts are whole kWh, a date is YYYY-MM-DD and a month is YYYY-MM.

| Request | What it does |
|-|-|
| `OPEN account date serial digits day night yearly-day yearly-night` | Opens an account with its meter, the digits on each dial, the first figures and the use to expect in a year |
| `ESTIMATE account month` | Estimates whatever is neither read nor estimated, to the end of that month |
| `READ account date day night` | Begins the dialogue about a reading |
| `REPLACE account date final-day final-night serial digits day night` | Does the same for the old meter's final reading. Confirming it also fits the new meter, at the last two figures |
| `YES`, `NO` | Answers the question |
| `CONFIRM`, `CONFIRM UNUSUAL` | Stores the proposal. Unusual use needs the second form |
| `CANCEL` | Drops the dialogue |
| `MONTHS account` | Lists each month's use as `actual`, `partial` (read up to some day in it) or `estimated` |
| `HISTORY account` | Lists the readings, with their corrections, any whole turns (as in `turns day 1 night 0`) and the estimates that they revised |
| `HELP`, `QUIT` | Lists the requests, or hangs up |

A reply is any number of lines that begin with `- `, and then one of these:

| Last line | What it means |
|-|-|
| `OK …` | It's done, and any change is on disk |
| `ASK question …` | Put the rest of the line to the householder. The questions are `same_meter`, `swapped`, `day_tenths`, `night_tenths`, `day_rollover`, `night_rollover`, `day_turns` and `night_turns` |
| `PROPOSE usual …`, `PROPOSE unusual …` | Read the figures back, and then confirm or cancel |
| `UNRESOLVED reason …` | The figures are from another meter, or nothing fits the answers. They can't be confirmed |
| `ERR reason …` | Nothing was stored, unless the reason is `uncertain`. An unknown command, or a line of over 1,024 bytes, also closes the connection |

## Red digits
If a figure in READ, or a final figure in REPLACE, is written with more digits than the dial has, counting leading zeros, its tenths question has to be answered before any proposal. After NO, the figure stands, if the dial can show it. After YES to either tenths question, the other has to be answered too.

OPEN and REPLACE refuse a meter's first figure with `ERR too_many_digits` if it's written with more digits than the dial has, counting leading zeros. **Other first figures are taken as given,** since there's no history to compare them with. So the desk doesn't notice if they're swapped, or if 12.4 is entered as `124`.

## Whole turns
A four-digit dial looks the same after 2,000 kWh as after 12,000. So once the figures and any rollovers are settled, the desk finds the number of whole turns that brings each dial's count nearest to its expected use, and a tie goes to more. If that's one or more, it asks `day_turns` or `night_turns`, day first, giving the use with those turns and without. It doesn't ask about a dial that the householder said hasn't passed zero.

YES counts those turns, and the dial's whole use is judged like any other. NO counts none, and the proposal is unusual. This goes for REPLACE's final figures too.

**No other number of turns can be entered.** So use of a turn or more is only counted in full if it's within half a turn of what was expected. An earlier release can't open data that has a whole turn in it.

## What's proved
- **Months add up.** A reading's monthly amounts add up to exactly what the meter counted since the reading before, for day and for night, even through zero, and with any whole turns that were agreed to. None is negative.
- **Whole turns are asked about, and count only after a yes.** If one or more would bring a dial nearest to its expected use, nothing is proposed until the householder has answered that question, or said that the dial hasn't passed zero. A confirmed reading has that many after a yes, unless the dial was said not to have passed zero, and otherwise none. The expected use, and that the question and the proposal give the amounts that are then counted, are only tested.
- **They're the right months.** A reading has one amount for each month since the reading before, and none for any other. Each is within 1 kWh of its share by the seasonal weights. The actual months that MONTHS works out come once each and in order, and each is the sum of the readings' amounts for it. The weights themselves are only tested.
- **Estimates cover each day once.** They run on from the latest reading with no gap or overlap. A reading leaves those for later days as they were, and dividing one at its date loses none of it. How much is estimated, and how much falls on each side of that date, are only tested.
- **Only confirmed readings are stored.** After OPEN, no request but CONFIRM adds a reading or a meter, and unusual use takes CONFIRM UNUSUAL. The desk carries out only requests that it parsed from the clerk's lines, and none twice. Confirming adds the date and figures that the proposal's last line shows, any new meter that was given, and no other reading.
- **A proposal is never stale.** It's stored straight after the reading that it was compared with, on the same meter, and never once the history has grown. Otherwise the desk accepts it, unless the history is full or unusual use wasn't accepted. That it's then put in the store, and reaches the disk, is only tested.
- **Only agreed corrections are proposed.** A dialogue begins with no answers, and each YES or NO is kept as it was sent, under the question that the last `ASK` named. A proposal has just the corrections that got a yes, and goes against no answer. It has a dial pass zero only if the householder said that it did, on the same meter. No question is asked twice. The words that follow a question's name are only tested.
- **Red digits are asked about.** Nothing is proposed until the tenths question has been answered for each figure that was written longer than its dial, and for both figures after a yes for either. A first figure that was written longer than its dial is refused. That shorter ones are accepted is only tested.
- **True answers lead to the true figures,** if the use was usual and under a whole turn, and the only mistakes were a swap or a digit too many. If it was under a turn but unusual, true answers still lead to a proposal, but it may be of wrong figures that look more usual. A well-formed report for an open account is refused only for its date, for fitting the meter that's already there, or for a figure that's too large even with a digit dropped. One with a first figure that's too long isn't well-formed. What counts as usual is only tested.
- **A replacement neither creates nor loses consumption.** A meter is only fitted straight after the old one's reading of that day, and fitting it adds no use. The next reading counts from the new meter's first figures, which are taken as they were given. A removed meter's final figures are only proposed again if the householder says that they're from the present meter.
- **History only grows.** No change to the store alters or removes a stored reading. Each save checks that at run time too. A READ has to be dated after the latest reading, and a REPLACE can't fit the meter that's already there, so repeating the latest one stores nothing more.

The proofs assume that Stet's libraries work as they say, including the store. Most of them don't rule out a panic, which ends that clerk's connection and saves nothing of an unfinished change.

## What's only tested
Besides what's named above:
- Splitting a line into words, and reading its dates and figures.
- Sending replies, and their wording and numbers, apart from a question's name and the end of a proposal.
- When a dialogue is dropped, other than by a CONFIRM that succeeds.
- Clerks who work at the same time, and that a confirmed reading survives a crash or a power failure.

src/main.tests compares the whole server with a plain model of two households, and test/largest.py runs it at its limits, which include a million accounts and `ERR busy`.
