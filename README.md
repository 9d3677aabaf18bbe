# Doubtful Meter Reading Desk
A TCP server for clerks who take meter readings by phone. It compares a household's day and night figures with its earlier readings, the season and any meter replacement. If a dial may have passed zero, or the figures may be swapped or have an extra decimal digit, it asks the householder yes-or-no questions until one explanation is left. When the clerk confirms the reading, it revises the months that had only been estimated.

## Running it

    stet build
    tmp/main --port 7000 --data data

It listens on 127.0.0.1, and has no sign-in. Connect with any line-based client, such as `nc`. Here the clerk's lines are marked with `>`:

    > OPEN ANN 2026-01-01 M1 5 20000 07000 3000 1500
    OK opened ANN
    > ESTIMATE ANN 2026-02
    - 2026-01 day 318 night 203
    - 2026-02 day 276 night 173
    OK estimated ANN
    > READ ANN 2026-03-01 07450 207003
    - last 2026-01-01 M1 day 20000 night 07000
    - expected use day 594 night 376
    ASK swapped Is 7450 on the dial that's marked Night or Low?
    > YES
    ASK night_tenths Is the last digit of 207003 red, or after a decimal point?
    > YES
    - correction: day and night are exchanged
    - correction: the last digit of 207003 is dropped
    - use day 700 night 450
    PROPOSE usual ANN 2026-03-01 day 20700 night 07450
    > CONFIRM
    - 2026-01 day 374 night 243 was day 318 night 203
    - 2026-02 day 326 night 207 was day 276 night 173
    OK stored ANN 2026-03-01 used day 700 night 450

## The protocol
A request is one line of words, in either case. Amounts are whole kWh, a date is YYYY-MM-DD and a month is YYYY-MM.

| Request | What it does |
|-|-|
| `OPEN account date serial digits day night yearly-day yearly-night` | Opens an account with its meter, the digits on each dial, the first figures and the use to expect in a year |
| `ESTIMATE account month` | Estimates whatever is neither read nor estimated, to the end of that month |
| `READ account date day night` | Begins the dialogue about a reading |
| `REPLACE account date final-day final-night serial digits day night` | Does the same for the old meter's final reading. Confirming it also fits the new meter, at the last two figures |
| `YES`, `NO` | Answers the question |
| `CONFIRM`, `CONFIRM UNUSUAL` | Stores the proposal. Unusual use needs the second form |
| `CANCEL` | Drops the dialogue |
| `MONTHS account` | Lists each month's use as `actual`, `partial` (read up to some day in it) or `estimated` |
| `HISTORY account` | Lists the readings, with their corrections and the estimates that they revised |
| `HELP`, `QUIT` | Lists the requests, or hangs up |

A reply is any number of lines that begin with `- `, and then one of these:

| Last line | What it means |
|-|-|
| `OK …` | It's done, and any change is on disk |
| `ASK question …` | Put the rest of the line to the householder. The questions are `same_meter`, `swapped`, `day_tenths`, `night_tenths`, `day_rollover` and `night_rollover` |
| `PROPOSE usual …`, `PROPOSE unusual …` | Read the figures back, and then confirm or cancel |
| `UNRESOLVED reason …` | The figures are from another meter, or nothing fits the answers. They can't be confirmed |
| `ERR reason …` | Nothing was stored, unless the reason is `uncertain`. An unknown command, or a line of over 1,024 bytes, also closes the connection |

## What's proved
- **Months add up.** A reading's monthly amounts add up to exactly what the meter counted since the reading before, for day and for night, even through zero. None is negative. The actual months that MONTHS works out add up to the use of all the readings, and no estimate is left for a day that has been read.
- **Only confirmed readings are stored.** After OPEN, no request but CONFIRM adds a reading or a meter. Confirming adds the proposed figures, any new meter that was given, and no other reading.
- **Only agreed corrections are proposed.** A proposal has just the corrections that got a yes, and goes against no answer. It has a dial pass zero only if the householder said that it did, on the same meter. No question is asked twice.
- **A replacement neither creates nor loses consumption.** A meter is only fitted straight after the old one's reading of that day, and fitting it adds no use. The next reading counts from the new meter's own first figures.

Each save checks at run time that no stored reading is changed or removed.

The rest is only tested. That includes which month gets which amount, the estimates, what counts as usual, and that true answers lead to the true figures when use was usual. It also includes parsing, the wording and numbers in replies, clerks who work at the same time, and that a confirmed reading survives a crash or a power failure.
