// Parses a clerk's line. Every number and date has its range checked here.
import time { Date }
import ./accounts { AccountId }
import ./inquiries { NewMeter, Report }
import ./meters { Digits, Figure, Meter, Reading, Serial, Usage }
import ./refusal { Refusal }
import ./pending_changes { Amendment }
import ./written { WrittenFigure, WrittenFigures }

const earliest_year = 1970
const max_decimal_places = 3

pub table Verb | usage: Str {
  open         | "OPEN account date serial digits day night yearly-day yearly-night"
  estimate     | "ESTIMATE account month"
  read         | "READ account date day night"
  replace      | "REPLACE account date final-day final-night serial digits day night"
  amend        | "AMEND account date serial day night"
  withdraw     | "WITHDRAW account date"
  yes          | "YES"
  no           | "NO"
  confirm      | "CONFIRM [UNUSUAL]"
  cancel       | "CANCEL"
  history      | "HISTORY account"
  months       | "MONTHS account"
  help         | "HELP"
  quit         | "QUIT"
}

pub type Request =
  | open(id: AccountId, opening: Reading, yearly: Usage)
  | estimate(id: AccountId, until: Date)
  | report(Report)
  | amend(Amendment)
  | withdraw(id: AccountId, date: Date)
  | answer(is_yes: Bool)
  | confirm(accepts_unusual: Bool)
  | cancel
  | history(AccountId)
  | months(AccountId)
  | help
  | quit

// The words are in upper case, so that case never matters.
pub data Line { verb: Verb, arguments: List<Text> }

pub fn split_line(bytes: [u8]) -> Line {
  text = (bytes.utf8() else fail Refusal.unknown).upper_ascii()
  words = text.words().list()
  first = words.first() else fail Refusal.unknown
  verb = Verb.from_name(first.lower_ascii()) else fail Refusal.unknown
  Line { verb, arguments: words[1..].map(word => copy word) }
}

pub fn parse(line: Line, today: Date) -> Request {
  // An answer or a confirmation comes only from the word for it.
  claim if succeeds {
    (result is :answer(true)) == (line.verb is :yes)
      and (result is :answer(false)) == (line.verb is :no)
      and (result is :confirm(_)) == (line.verb is :confirm)
      and (result is not :confirm(true) or line.arguments is ["UNUSUAL"])
  }

  // **Never rounded.** A report has just the digits before any point. It says how many were
  // written, leading zeros and all, and whether there was a point.
  claim if succeeds and result is :report(report) {
    line.arguments is [_, _, day, night, ..]
      and is_written_as(day, report.written.day)
      and is_written_as(night, report.written.night)
  }

  // An amendment says how long its figures were too, and only WITHDRAW asks for a withdrawal.
  claim if succeeds and result is :amend(amendment) {
    line.arguments is [_, _, _, day, night]
      and amendment.written.day.length == day.size
      and amendment.written.night.length == night.size
  }

  claim if succeeds and result is :withdraw(_, _) { line.verb is :withdraw }

  // No meter starts from figures that were written longer than its dials, by OPEN or by REPLACE.
  claim if succeeds and result is :open(_, opening, _) {
    line.arguments is [_, _, _, _, day, night, _, _]
      and max(day.size, night.size) <= opening.meter.digits
  }

  claim if succeeds and result is :report(report) and report.new_meter is some(new) {
    line.arguments is [.., day, night] and max(day.size, night.size) <= new.meter.digits
  }

  match (line.verb, line.arguments[..]) {
    (:open, [id, date, serial, digits, day, night, yearly_day, yearly_night]) => {
      NewMeter { meter, figures } = parse_new_meter(serial, digits, day, night)
      :open(
        parse_id(id),
        Reading { date: parse_date(date, today), meter, figures },
        Usage { day: parse_figure(yearly_day), night: parse_figure(yearly_night) },
      )
    }
    (:estimate, [id, month]) => :estimate(parse_id(id), parse_end_of_month(month, today))
    (:read, [id, date, day, night]) =>
      :report(parse_report(parse_id(id), parse_date(date, today), day, night))
    (:replace, [id, date, final_day, final_night, serial, digits, day, night]) => {
      final = parse_report(parse_id(id), parse_date(date, today), final_day, final_night)
      :report(Report { ..final, new_meter: parse_new_meter(serial, digits, day, night) })
    }
    (:amend, [id, date, serial, day, night]) => :amend(Amendment {
      id: parse_id(id),
      date: parse_date(date, today),
      serial: parse_serial(serial),
      written: parse_wholes(day, night),
    })
    (:withdraw, [id, date]) => :withdraw(parse_id(id), parse_date(date, today))
    (:yes, []) => :answer(true)
    (:no, []) => :answer(false)
    (:confirm, []) => :confirm(false)
    (:confirm, ["UNUSUAL"]) => :confirm(true)
    (:cancel, []) => :cancel
    (:history, [id]) => :history(parse_id(id))
    (:months, [id]) => :months(parse_id(id))
    (:help, []) => :help
    (:quit, []) => :quit
    else => fail Refusal.arguments
  }
}

spec fn is_written_as(word: Str, figure: WrittenFigure) -> Bool {
  figure.length == (word.bytes.find('.') else word.size)
    and word.bytes[..figure.length].parse_digits(10) == figure.whole
    and figure.has_point == (figure.length < word.size)
}

fn parse_id(word: Str) -> AccountId { AccountId.of(word) else fail Refusal.bad_label }

fn parse_serial(word: Str) -> Serial { Serial.of(word) else fail Refusal.bad_label }

fn parse_date(word: Str, today: Date) -> Date {
  date = Date.parse(word) else fail Refusal.bad_date
  if date.year < earliest_year { fail Refusal.bad_date }
  if date > today { fail Refusal.future }
  date
}

// Returns the first day of the following month.
fn parse_end_of_month(word: Str, today: Date) -> Date {
  first_day = (time.YearMonth.parse(word) else fail Refusal.bad_month).first_day()
  if first_day > today { fail Refusal.future }
  first_day.plus_months(1) else panic("today is before the calendar's last month")
}

// These are the only figures that may have a point.
fn parse_report(id: AccountId, date: Date, day: Str, night: Str) -> Report {
  written = WrittenFigures { day: parse_decimal(day), night: parse_decimal(night) }
  Report { id, date, written }
}

fn parse_decimal(word: Str) -> WrittenFigure {
  (whole, after_point) = word.cut('.')
  if after_point is some(fraction)
      and (fraction.size > max_decimal_places or fraction.parse_digits(10) is none) {
    fail Refusal.bad_figure
  }

  WrittenFigure { ..parse_whole(whole), has_point: after_point is not none }
}

fn parse_new_meter(serial: Str, digits: Str, day: Str, night: Str) -> NewMeter {
  count = digits.parse_digits(10) else fail Refusal.bad_digits
  meter = Meter {
    serial: parse_serial(serial),
    digits: Digits.of(count) else fail Refusal.bad_digits,
  }

  written = parse_wholes(day, night)
  if written.either(figure => figure.is_longer_than_dial(meter)) { fail Refusal.too_many_digits }
  NewMeter { meter, figures: written.figures() }
}

fn parse_wholes(day: Str, night: Str) -> WrittenFigures {
  WrittenFigures { day: parse_whole(day), night: parse_whole(night) }
}

fn parse_whole(word: Str) -> WrittenFigure {
  WrittenFigure { whole: parse_figure(word), length: word.size, has_point: false }
}

fn parse_figure(word: Str) -> Figure {
  number = word.parse_digits(10) else fail Refusal.bad_figure
  Figure.of(number) else fail Refusal.bad_figure
}
