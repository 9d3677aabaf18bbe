// What the history says about a stored reading that was put right.
import time { Date, YearMonth }
import ./accounts { Entry }
import ./meters { Figures, Reading, Usage }

pub type Remedy = amend(figures: Figures) | withdraw

// The time between two neighboring readings of one meter, with its use as it was counted afresh.
pub data Period { from: Date, until: Date, usage: Usage, was: Usage }

// A month's total, actual and estimated together.
pub data MonthChange { month: YearMonth, usage: Usage, was: Usage }

pub data Change {
  // The entries that were stored since the change before, as they stood until this one.
  earlier: List<Entry>,

  reading: Reading,  // This is as it stood before the change.
  remedy: Remedy,
  periods: List<Period>,
  months: List<MonthChange>,
}
