import server/scenarios { TestClient }
import ../share/statement { Statement }
import ./account { joined, signed_in }
import ./case_file
import ./complaints { complaint_by }
import ./lots { clerk_named }
import ./main { play }
import ./notices
import ./people { invited }
import ./samples { about_maker, malczewski, not_malczewski, painting, reading }

with scenarios

pub data Case { buyer: TestClient, clerk: TestClient, id: Text, lot_id: Text }

pub fn seen_by(staff: TestClient, id: Str) -> Seen<Docket> {
  Seen.of(staff.send(Server.case_file.one(id)).docket)
}

pub fn enter_bid(
  staff: TestClient,
  id: Str,
  clock: Str,
  channel: Channel,
  day: Str = "2027-02-18",
) {
  file = staff.send(Server.case_file.one(id))
  typed: TypedBid? = TypedBid { placed: reading(clock, day), channel, source: "Paddle 212" }
  _ = staff.send(
    Server.casework.record_bid(id, file.docket.lot_id else "", Edit.of(file.bid, typed))
  )
}

pub fn enter_price(staff: TestClient, id: Str, typed: TypedAmount) {
  shown = staff.send(Server.case_file.one(id)).docket
  change = Edit.of(shown.price.map(it => money.as_typed(it)), some(typed))
  _ = staff.send(Server.casework.record_price(id, shown.lot_id else "", change))
}

// Basia bid online at 19:10:00. By then the room had heard "Follower", and online bidders "Studio".
pub fn checked_case() -> Case {
  (buyer, clerk) = (joined("basia"), clerk_named("celina"))
  (id, lot_id) = (complaint_by(buyer), clerk.send(Server.lots.add(painting())))
  clerk.send(Server.notices.add(lot_id, about_maker("12:00:00", :online, "Studio")))
  clerk.send(Server.notices.add(lot_id, about_maker("19:05:00", :room, "Follower")))
  clerk.send(Server.casework.match_lot(seen_by(clerk, id), lot_id))
  enter_bid(clerk, id, "19:10:00", :online)
  Case { buyer, clerk, id, lot_id }
}

pub fn ready_case() -> Case {
  case = checked_case()
  case.clerk.send(Server.casework.submit(seen_by(case.clerk, case.id)))
  case
}

// Basia bid online for the Malczewski at 19:30:00 on 10 December 2026, and it has no notices. Her
// complaint is with a manager.
pub fn december_case(said: Statement = not_malczewski(), price: TypedAmount? = none) -> Case {
  (buyer, clerk) = (joined("basia"), clerk_named("celina"))
  (id, lot_id) =
    (buyer.send(Server.complaints.file(said)), clerk.send(Server.lots.add(malczewski())))
  send_on(clerk, id, lot_id, price: price)
  Case { buyer, clerk, id, lot_id }
}

pub fn priced_case() -> Case { december_case(price: "12 400,00") }

// Another complaint about the same lot, which is also with a manager.
pub fn Case.another(self, buyer: TestClient, price: TypedAmount = "12 400,00") -> Text {
  id = buyer.send(Server.complaints.file(not_malczewski()))
  send_on(@clerk, id, @lot_id, price: price)
  id
}

pub fn send_on(clerk: TestClient, id: Str, lot_id: Str, price: TypedAmount? = none) {
  clerk.send(Server.casework.match_lot(seen_by(clerk, id), lot_id))
  enter_bid(clerk, id, "19:30:00", :online, day: "2026-12-10")
  if price is some(typed) { enter_price(clerk, id, typed) }
  clerk.send(Server.casework.submit(seen_by(clerk, id)))
}

fn maker_told(reader: TestClient, id: Str) -> Text {
  reader.send(Server.case_file.one(id)).docket.evidence?.told.maker else "nothing"
}

test "what was told follows the bid and the notices that haven't been struck out" {
  play(() => {
    Case { clerk, id, lot_id, .. } = checked_case()
    expect maker_told(clerk, id) == "Studio"
    enter_bid(clerk, id, "19:10:00", :room)
    expect maker_told(clerk, id) == "Follower"
    clerk.send(Server.notices.strike(lot_id, 2, "Misheard"))
    expect maker_told(clerk, id) == "Wojciech Kossak"
  })
}

test "a buyer sees the timeline only while it's with a manager, and never the clerks' working" {
  play(() => {
    Case { buyer, clerk, id, .. } = checked_case()
    file = buyer.send(Server.case_file.one(id))
    expect file.docket.evidence is none and file.docket.lot_id is none and file.bid is none
    clerk.send(Server.casework.submit(seen_by(clerk, id)))
    expect maker_told(buyer, id) == "Studio"
    clerk.send(Server.casework.send_back(seen_by(clerk, id), "Check the paddle"))
    expect maker_told(buyer, id) == "nothing"
    expect buyer.send(Server.history.of(id)).map(it => it.happening) == [:filed, :submitted]
    expect clerk.send(Server.history.of(id)).size == 5
  })
}

test "a buyer can't match the lot, enter the bid or move their complaint on" {
  play(() => {
    Case { buyer, clerk, id, lot_id } = checked_case()
    seen = seen_by(clerk, id)
    expect buyer.send(Server.casework.match_lot(seen, lot_id)) fails e and e.kind is :forbidden
    expect enter_bid(buyer, id, "11:00", :online) fails e and e.kind is :forbidden
    expect buyer.send(Server.casework.submit(seen)) fails e and e.kind is :forbidden
    expect buyer.send(Server.casework.submit_untraced(seen, "No")) fails e and e.kind is :forbidden
    expect buyer.send(Server.casework.send_back(seen, "No")) fails e and e.kind is :forbidden
  })
}

test "matching another lot clears the bid, and refuses one that was looked up for the first" {
  play(() => {
    Case { clerk, id, lot_id, .. } = checked_case()
    var next = painting()
    next.heading.number = "15"
    clerk.send(Server.casework.match_lot(seen_by(clerk, id), clerk.send(Server.lots.add(next))))
    expect clerk.send(Server.complaints.list())[0].lot.number == "15"
    expect clerk.send(Server.casework.submit(seen_by(clerk, id))) fails e
      and e.message.contains("the bid first")

    late: TypedBid? = TypedBid { placed: reading("19:10"), channel: :online }
    expect clerk.send(Server.casework.record_bid(id, lot_id, Edit.of(none, late))) fails e
      and e.message.contains("isn't matched to that lot")
  })
}

test "a bid can't be in the future, or be changed while a manager has the complaint" {
  play(() => {
    Case { clerk, id, .. } = checked_case()
    expect enter_bid(clerk, id, "19:10", :room, day: "2028-02-18") fails e
      and e.message.contains("hasn't come yet")
    clerk.send(Server.casework.submit(seen_by(clerk, id)))
    expect enter_bid(clerk, id, "19:10", :room) fails e and e.message.contains("with a manager")
  })
}

test "a clerk can't vouch for a timeline that has changed since they looked" {
  play(() => {
    Case { clerk, id, lot_id, .. } = checked_case()
    seen = seen_by(clerk, id)
    clerk_named("cezary").send(Server.notices.add(lot_id, about_maker("13:00", :online, "Circle")))
    expect clerk.send(Server.casework.submit(seen)) fails e and e.code == "changed_elsewhere"
  })
}

test "a buyer who joins the staff can't work on their own complaint, or on its lot" {
  play(() => {
    ((buyer, buyer_id), admin) = (invited("basia"), signed_in("admin"))
    var next = painting()
    next.heading.number = "15"
    (lot_id, other_id) =
      (admin.send(Server.lots.add(painting())), admin.send(Server.lots.add(next)))
    id = complaint_by(buyer)
    admin.send(Server.people.set_role(buyer_id, :manager))
    (promoted, typed) = (signed_in("basia"), about_maker("13:00", :online, "Circle"))

    // Until the complaint is matched, any lot may be the one.
    expect promoted.send(Server.notices.add(other_id, typed)) fails e
      and e.message.contains("of your own")
    expect promoted.send(Server.casework.match_lot(seen_by(admin, id), other_id)) fails e
      and e.message.contains("your own complaint")

    admin.send(Server.casework.match_lot(seen_by(admin, id), lot_id))
    promoted.send(Server.notices.add(other_id, typed))
    expect promoted.send(Server.notices.add(lot_id, typed)) fails e and e.kind is :forbidden
    expect promoted.send(Server.notices.strike(lot_id, 1, "No")) fails e and e.kind is :forbidden
    expect promoted.send(Server.lots.recopy(lot_id, Edit.of(painting(), next), "No")) fails e
      and e.kind is :forbidden
  })
}
