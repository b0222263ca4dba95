// What the house has undertaken to pay on one complaint, and what it has paid, as it's saved.
import time
import ../../share/money { Amount, Zloty }
import ./lot { Strike }
import ./stamp { Stamp }

pub type Remedy = refund(Amount) | reduction(Amount) | no_money

pub fn Remedy.award(self) -> Zloty {
  match self {
    :refund(amount) | :reduction(amount) => amount
    :no_money => 0
  }
}

// The latest decision's remedy and day, until the complaint is reopened.
pub data Standing { remedy: Remedy, since: time.Date }

pub data Payment { amount: Amount, day: time.Date, reference: Text = "" }
pub type Entry = returned(time.Date) | paid(Payment)

pub fn Entry.day(self) -> time.Date {
  match self {
    :returned(day) => day
    :paid(payment) => payment.day
  }
}

pub data SavedEntry { entry: Entry, entered: Stamp, struck: Strike? = none }

fn SavedEntry.is_standing_return(self) -> Bool { @struck is none and @entry is :returned(_) }

fn SavedEntry.paid(self) -> Zloty {
  if @struck is none and @entry is :paid(payment) { payment.amount } else { 0 }
}

// The entries are in the order that they were entered, and outlast any decision.
pub data Settlement { standing: Standing? = none, entries: List<SavedEntry> = [] }

pub fn Settlement.awarded(self) -> Zloty { @standing?.remedy.award() else 0 }

pub fn Settlement.paid(self) -> Zloty { @entries.sum(saved => saved.paid()) }
pub fn Settlement.owed(self) -> Zloty { max(@awarded() - @paid(), 0) }

// How much of its lot's price the complaint has taken up.
pub fn Settlement.held(self) -> Zloty { max(@awarded(), @paid()) }

pub fn Settlement.has_standing_entry(self) -> Bool { @entries.any(saved => saved.struck is none) }

// Whether that entry is a return, and a payment that was entered after it stands.
pub fn Settlement.is_relied_on(self, position: Size) -> Bool {
  require position < @entries.size

  @entries[position].entry is :returned(_) and any i in position + 1..@entries.size {
    @entries[i].struck is none and @entries[i].entry is :paid(_)
  }
}

fn Settlement.returned_on(self) -> time.Date? {
  @entries.first_where(saved => saved.is_standing_return()).map(saved => saved.entry.day())
}

pub fn Settlement.awaits_lot(self) -> Bool {
  @standing?.remedy is some(:refund(_)) and @returned_on() is none
}

const days_to_pay = 14

// The last day for paying what's owed. There's none while a refund awaits its lot.
pub fn Settlement.due(self) -> time.Date? {
  Standing { remedy, since } = try @standing
  if @owed() == 0 { return none }
  start = if remedy is :refund(_) { max(since, try @returned_on()) } else { since }
  start.plus_days(days_to_pay) else panic("the year 9999 is far off")
}
