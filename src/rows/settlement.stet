// What the house has undertaken to pay on one complaint, as it's saved.
import time
import ../../share/money { Amount, Zloty }

pub type Remedy = refund(Amount) | reduction(Amount) | no_money

pub fn Remedy.award(self) -> Zloty {
  match self {
    :refund(amount) | :reduction(amount) => amount
    :no_money => 0
  }
}

// The latest decision's remedy and day, until the complaint is reopened.
pub data Standing { remedy: Remedy, since: time.Date }

pub data Settlement { standing: Standing? = none }

pub fn Settlement.awarded(self) -> Zloty { @standing?.remedy.award() else 0 }

// How much of its lot's price the complaint has taken up.
pub fn Settlement.held(self) -> Zloty { @awarded() }
