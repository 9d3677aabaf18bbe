// The dialogue about one reading. It lives in the clerk's connection, and stores nothing.
import time { Date }
import ./accounts { Account, AccountId }
import ./meters { Figures, Reading }
import ./refusal { Refusal }

// What the householder has told the clerk.
pub data Report { id: AccountId, date: Date, entered: Figures }

pub type Inquiry { pub readonly report: Report, pub readonly last: Reading, history_size: Size }

pub fn Inquiry.begin(report: Report, account: Account) -> Inquiry {
  last = account.latest()
  if report.date <= last.date { fail Refusal.too_early }
  if not last.meter.can_show(report.entered) { fail Refusal.too_many_digits }
  Inquiry { report, last, history_size: account.entries.size }
}

// Another clerk may have confirmed a reading since this one was compared with the history.
pub fn Inquiry.is_current(self, account: Account) -> Bool { account.entries.size == @history_size }
