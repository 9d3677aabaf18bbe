// Follows a household through years of calls, and compares its account with what it really used.
import ./meters { Reading, Usage }
import ./samples { Dial, days_after, written_as }
import ./statements

type Days = Int where 1 <= it <= 200
data Slips { swaps: Bool, day_tenths: Bool, night_tenths: Bool }

type Happening =
  | estimate(days_ahead: Days)
  | call(after: Days, slips: Slips)
  | replacement(after: Days, slips: Slips, new_day: Dial, new_night: Dial)

// It uses 8 kWh each day and 4 each night, on four-digit dials that soon pass zero.
type Household {
  today: Date = Date { year: 2020, month: 1, day: 15 },
  dials: Figures,
  is_reading_own_meter: Bool = true,
  used: Usage = Usage { day: 0, night: 0 },
}

fn Household.live(edit self, days: Days) {
  @today = days_after(@today, days)
  @dials = Figures {
    day: (@dials.day + 8 * days) % 10_000,
    night: (@dials.night + 4 * days) % 10_000,
  }

  @used = Usage { day: @used.day + 8 * days, night: @used.night + 4 * days }
}

// Reads out the dials with these slips, and then answers each question truthfully.
fn Household.call(self, account: Account, slips: Slips, new_meter: NewMeter?) -> Inquiry {
  (first, second) = if slips.swaps {
    (@dials.night, @dials.day)
  } else {
    (@dials.day, @dials.night)
  }

  written = written_as(
    (
      if slips.day_tenths { first * 10 + 7 } else { first },
      if slips.night_tenths { second * 10 + 2 } else { second },
    )
  )

  var inquiry = Inquiry.begin(Report { id: "ANN", date: @today, written, new_meter }, account)
  while inquiry.step() is :ask(question, _) {
    inquiry.answer(match question {
      :same_meter => @is_reading_own_meter
      :swapped => slips.swaps
      :day_tenths => slips.day_tenths
      :night_tenths => slips.night_tenths
      :day_rollover => @dials.day < account.latest().figures.day
      :night_rollover => @dials.night < account.latest().figures.night
      :day_turns | :night_turns => false
    })
  }

  inquiry
}

fn expect_true_months(account: Account, home: Household) {
  months = statements.actual_months(account)
  expect meters.total(months.map(month => month.usage)) == home.used
  expect months.map(month => month.month) == months[0].month.through(months[months.size - 1].month)

  var next_day = home.today
  for estimate in account.estimates {
    expect estimate.span.from == next_day
    next_day = estimate.span.until
  }
}

test "a household is charged for just what it used, through slips, rollovers and replacements" (
  start: (Dial, Dial),
  happenings: List<Happening>,
) {
  var home = Household { dials: Figures { day: start.0, night: start.1 } }
  opening = Reading {
    date: home.today,
    meter: Meter { serial: "FIRST", digits: 4 },
    figures: home.dials,
  }

  var account = Account.open(opening, Usage { day: 2_920, night: 1_460 })
  for number, happening in happenings {
    match happening {
      :estimate(days_ahead) => {
        until = days_after(home.today, days_ahead).with_day(1)
        _ = account.estimate_until(until) catch :covered { continue }
      }
      :call(days, slips) => {
        home.live(days)
        _ = home.call(account, slips, none).settle(edit account, accepts_unusual: false)
        expect_true_months(account, home)
      }
      :replacement(days, slips, day, night) => {
        home.live(days)
        new_meter = NewMeter {
          meter: Meter { serial: "M{number}", digits: 4 },
          figures: Figures { day, night },
        }

        _ = home.call(account, slips, new_meter).settle(edit account, accepts_unusual: false)
        home.dials = new_meter.figures
        expect_true_months(account, home)
      }
    }
  }
}

data Visit { after: Days, replaces: Bool }
type Visits = List<Visit> where it.size <= 8

// Every meter starts from zero, so an old one's final figures often look usual for its successor.
test "no figures from a removed meter's label are proposed, whatever mistakes are made in them" (
  visits: Visits,
  later: Days,
  slips: Slips,
) {
  zero = Figures { day: 0, night: 0 }
  var home = Household { dials: zero }, labels = List<Figures>()
  opening = Reading { date: home.today, meter: Meter { serial: "FIRST", digits: 4 }, figures: zero }
  var account = Account.open(opening, Usage { day: 2_920, night: 1_460 })
  for number, visit in visits {
    home.live(visit.after)
    fitted = NewMeter { meter: Meter { serial: "M{number}", digits: 4 }, figures: zero }
    inquiry = home.call(account, slips, if visit.replaces { fitted } else { none })
    _ = inquiry.settle(edit account, accepts_unusual: false)
    if visit.replaces {
      labels.push(home.dials)
      home.dials = zero
    }

    for label in labels {
      var mistaken = Household { ..home, dials: label, is_reading_own_meter: false }
      mistaken.today = days_after(home.today, later)
      expect mistaken.call(account, slips, none).step() == :other_meter
    }
  }
}
