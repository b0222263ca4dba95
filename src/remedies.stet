// What a manager may award, and what they choose.
import calls { Seen }
import ../share/money { Amount, TypedAmount, Zloty }
import ../share/statement { Outcome, Status }
import ./account
import ./by_place
import ./rows/complaint { Complaint }
import ./rows/settlement { Remedy }
import ./state { State }

// Another complaint that holds money for the same lot.
pub data Holder {
  key id: Text,
  buyer: Text,
  is_same_buyer: Bool,
  status: Status,
  price: Amount?,
  held: Zloty,
}

// This tells of other buyers' complaints, so it's only for the manager who decides.
pub data Offer { available: Amount?, holders: List<Holder> }

pub fn offer_for(db: State, id: Str, saved: Complaint) -> Offer {
  Offer {
    available: by_place.available_for(db, id, saved),
    holders: by_place.other_holders(db, id, saved).map(((other_id, other)) => Holder {
      id: other_id,
      buyer: account.name_of(db, other.buyer_id),
      is_same_buyer: other.buyer_id == saved.buyer_id,
      status: other.status,
      price: other.price,
      held: other.settlement.held(),
    }),
  }
}

pub type Choice = refund | reduction(TypedAmount) | no_money

pub spec fn is_as_chosen(remedy: Remedy?, choice: Choice?, offered: Amount?) -> Bool {
  match (remedy, choice) {
    (none, none) | (some(:no_money), some(:no_money)) => true
    (some(:refund(award)), some(:refund)) => offered == award
    (some(:reduction(award)), some(:reduction(typed))) => money.parse(typed) == award
    else => false
  }
}

// `offered` is what the manager's screen showed as available, which only a refund depends on.
pub fn remedy_for(
  db: State,
  id: Str,
  saved: Complaint,
  outcome: Outcome,
  choice: Choice?,
  offered: Seen<Amount?>,
) -> Remedy? {
  claim if succeeds {
    is_as_chosen(result, choice, offered.value) and (result is none) == (outcome is :rejected)
  }

  claim if succeeds and result is some(:refund(award)) {
    by_place.available_for(db, id, saved) == award
  }

  claim if succeeds and result is some(:reduction(award)) {
    by_place.available_for(db, id, saved) is some(most) and award < most
  }

  if outcome is :rejected {
    if choice is not none { fail calls.invalid("A rejection has no remedy.") }
    return none
  }

  chosen = choice else fail calls.invalid("Choose a remedy.")
  match chosen {
    :refund => {
      most = available(db, id, saved)
      offered.check_unchanged(most)
      :refund(most)
    }
    :reduction(typed) => {
      (award, most) = (money.amount_of(typed), available(db, id, saved))
      if award >= most {
        fail calls.invalid(
          "A reduction has to be less than the {money.text(most)} that's available."
        )
      }

      :reduction(award)
    }
    :no_money => :no_money
  }
}

fn available(db: State, id: Str, saved: Complaint) -> Amount {
  if saved.price is none {
    fail calls.invalid("No money can be awarded without a price. Send it back to the clerks.")
  }

  by_place.available_for(db, id, saved)
    else fail calls.invalid("No money is available, since other complaints hold this lot's.")
}
