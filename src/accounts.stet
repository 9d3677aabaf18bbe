// One household's history. Other modules can't write its fields.
import time { Date }
import server/store
import ./meters { Figures, Meter, Usage }
import ./refusal { Refusal }

pub type AccountId = Text where meters.is_label(it)

// What a meter showed at the start of a day.
pub data Reading { date: Date, meter: Meter, figures: Figures }

pub type Account {
  pub readonly declared_yearly: Usage,  // What the household was expected to use when it joined.
  pub readonly opening: Reading,
}

pub Account is store.Row

pub fn Account.open(opening: Reading, declared_yearly: Usage) -> Account {
  if not opening.meter.can_show(opening.figures) { fail Refusal.too_many_digits }
  Account { declared_yearly, opening }
}
