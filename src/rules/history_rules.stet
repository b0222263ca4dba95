// How a complaint's history may change.
import server/private_rows
import server/saved_state { Tx }
import ../../share/money { Amount }
import ../../share/statement { Status }
import ../roles { Role }
import ../rows/complaint { Complaint }
import ../rows/event { Happening }
import ../rows/settlement { SavedSettlementEntry }
import ../state { State }

pub fn changes_are_recorded(before: State, after: State) -> Bool {
  after.complaints.all_changes(before.complaints, (id, _, _) => {
    after.events.count_under(id) > before.events.count_under(id)
  })
}

pub fn history_only_grows(before: State, after: State) -> Bool {
  after.events.all_old_rows(before.events, _ => false)
}

// Who may read a line goes by its owner, so that has to be the complaint's buyer.
pub fn history_is_theirs(before: State, after: State, tx: Tx) -> Bool {
  after.events.all_changes(before.events, (key, _, new_event) => {
    added = new_event else return true
    after.complaints.get(key.0)?.buyer_id == added.owner
      and (added.owner == tx.user_id or tx.role >= Role.clerk.rank())
  })
}

// Each new line tells all that changed, and nothing that didn't. So one change takes a complaint
// only one step. This looks inside private rows, so main.stet lets nothing but `State.rules` call
// it.
pub fn history_says_what_changed(before: State, after: State) -> Bool {
  after.events.all_changes(before.events, (key, _, new_event) => {
    stored = new_event else return true
    line = stored.read(private_rows.read_as(stored.owner)) else return false
    saved = after.complaints.get(key.0) else return false
    was = before.complaints.get(key.0) else return line.happening is :filed
    describes(line.happening, was, saved, after)
  })
}

pub fn describes(line: Happening, was: Complaint, saved: Complaint, after: State) -> Bool {
  // A new field won't compile until it's listed here. Other rules cover those that are left out.
  Complaint {
    status,
    lot_id,
    bid,
    price,
    settlement,
    decision_count,
    buyer_id: _,
    statement: _,
    filed_at: _,
    due: _,
  } = saved

  (keeps_lot, keeps_bid) = (lot_id == was.lot_id, bid == was.bid)
  if not fits_status(line, was.status, status) { return false }
  if not fits_price(line, was.price, price) { return false }
  if not fits_settlement_entries(line, was.settlement.entries, settlement.entries) { return false }
  match line {
    :matched(heading) => not keeps_lot
      and bid is none
      and lot_id is some(id)
      and after.lots.get(id)?.entry.heading == heading
    :bid_entered(entered) => keeps_lot and not keeps_bid and bid == entered
    :submitted => keeps_lot and keeps_bid and lot_id is not none and bid is not none
    :untraced(_) => keeps_lot and bid is none
    :decided(number, _) => keeps_lot and keeps_bid and decision_count == number
    else => keeps_lot and keeps_bid
  }
}

fn fits_status(line: Happening, from: Status, to: Status) -> Bool {
  match line {
    :filed | :bid_recorded(_) => false
    :withdrawn => from.is_open() and to is :withdrawn
    :submitted | :untraced(_) => from is :checking and to is :ready
    :sent_back(_) => from is :ready and to is :checking
    :decided(_, outcome) => from is :ready and to == outcome.status()
    :reopened(_) => from.is_decided() and to is :checking
    :matched(_) | :bid_entered(_) | :price_entered(_) | :wrote(_) | :attached(_, _) => to == from
    :settled(_) | :struck(_, _, _) => to == from
  }
}

fn fits_price(line: Happening, from: Amount?, to: Amount?) -> Bool {
  match line {
    :price_entered(entered) => to != from and to == entered
    :matched(_) | :untraced(_) => to is none
    else => to == from
  }
}

fn fits_settlement_entries(
  line: Happening,
  from: [SavedSettlementEntry],
  to: [SavedSettlementEntry],
) -> Bool {
  match line {
    :settled(entry) =>
      to.size == from.size + 1 and to[..from.size] == from and to[from.size].entry == entry
    :struck(number, entry, reason) => 1 <= number <= from.size
      and to.size == from.size
      and from[number - 1].entry == entry
      and from[number - 1].struck is none
      and to[number - 1].struck?.reason == reason
      and every i in 0..from.size { i == number - 1 or to[i] == from[i] }
    else => to == from
  }
}
