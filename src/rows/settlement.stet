// What the house has undertaken to pay on one complaint, and what it has paid, as it's saved.
import time
import ../../share/money { Amount, Zloty }
import ./stamp { Stamp, Strike }

pub type Remedy = refund(Amount) | reduction(Amount) | no_money

pub fn Remedy.award(self) -> Zloty {
  match self {
    :refund(amount) | :reduction(amount) => amount
    :no_money => 0
  }
}

// The latest decision's remedy and day, until the complaint is reopened.
pub data StandingAward { remedy: Remedy, since: time.Date }

pub data Payment { amount: Amount, day: time.Date, reference: Text = "" }

// The lot's return, or a payment. The page calls each an entry.
pub type SettlementEntry = returned(time.Date) | paid(Payment)

pub fn SettlementEntry.day(self) -> time.Date {
  match self {
    :returned(day) => day
    :paid(payment) => payment.day
  }
}

pub data SavedSettlementEntry { entry: SettlementEntry, entered: Stamp, struck: Strike? = none }

fn SavedSettlementEntry.is_standing_return(self) -> Bool {
  @struck is none and @entry is :returned(_)
}

fn SavedSettlementEntry.paid(self) -> Zloty {
  claim (result > 0) == (@entry is :paid(_) and @struck is none) and result >= 0
  claim if result > 0 { @entry is :paid(payment) and payment.amount == result }

  if @struck is none and @entry is :paid(payment) { payment.amount } else { 0 }
}

// The entries are in the order that they were entered, and outlast any decision.
pub data Settlement { standing: StandingAward? = none, entries: List<SavedSettlementEntry> = [] }

// The store's rules call these as the code does, so only their claims would notice a slip in them.

pub fn Settlement.awarded(self) -> Zloty {
  claim if @standing?.remedy is some(:refund(amount) | :reduction(amount)) {
    result == amount
  } else {
    result == 0
  }

  @standing?.remedy.award() else 0
}

pub fn Settlement.paid(self) -> Zloty { @entries.sum(saved => saved.paid()) }

pub fn Settlement.owed(self) -> Zloty {
  claim if @paid() < @awarded() { result + @paid() == @awarded() } else { result == 0 }

  max(@awarded() - @paid(), 0)
}

// How much of its lot's price the complaint has taken up.
pub fn Settlement.held(self) -> Zloty {
  // That's all that the house has paid on it, and all that it has yet to.
  claim result == @paid() + @owed()

  max(@awarded(), @paid())
}

pub fn Settlement.has_standing_entry(self) -> Bool { @entries.any(saved => saved.struck is none) }

// Whether that entry is a return, and a payment that was entered after it stands.
pub fn Settlement.is_relied_on(self, position: Size) -> Bool {
  require position < @entries.size

  @entries[position].entry is :returned(_) and any i in position + 1..@entries.size {
    @entries[i].struck is none and @entries[i].entry is :paid(_)
  }
}

pub fn Settlement.strike(edit self, position: Size, made: Strike) {
  require position < @entries.size

  // These say all that it does, for the proofs of the store's rules.
  claim @standing == old @standing and @entries.size == (old @entries).size
  claim @entries[position] == SavedSettlementEntry { ..(old @entries)[position], struck: made }
  claim every i in 0..@entries.size { i == position or @entries[i] == (old @entries)[i] }

  @entries[position].struck = made
}

fn Settlement.returned_on(self) -> time.Date? {
  @entries.first_where(saved => saved.is_standing_return()).map(saved => saved.entry.day())
}

pub fn Settlement.awaits_lot(self) -> Bool {
  claim result
    == (@standing?.remedy is some(:refund(_))
      and every saved in @entries { saved.entry is :paid(_) or saved.struck is not none })

  @standing?.remedy is some(:refund(_)) and @returned_on() is none
}

const days_to_pay = 14

// The last day for paying what's owed. There's none while a refund awaits its lot.
pub fn Settlement.due(self) -> time.Date? {
  StandingAward { remedy, since } = try @standing
  if @owed() == 0 { return none }
  start = if remedy is :refund(_) { max(since, try @returned_on()) } else { since }
  start.plus_days(days_to_pay) else panic("the year 9999 is far off")
}
