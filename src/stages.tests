// Where scenes start: the desk's staff, and a complaint at each stage.
import server/scenarios { TestClient }
import ../share/catalog { LotNumber }
import ../share/money { TypedAmount }
import ../share/notice { Corrections }
import ../share/statement { Statement }
import ./account { joined, signed_in }
import ./case_file
import ./casework
import ./complaints
import ./lots
import ./notices
import ./people { invited }
import ./remedies { Choice }
import ./samples { about_maker, malczewski, not_malczewski, painting }
import ./steps { complaint_by, enter_bid, paying, seen_by, send_on, uphold, wait_until }

// ## The staff

pub fn clerk_named(name: Str) -> TestClient { invited(name, :clerk).0 }

pub fn manager_named(name: Str) -> TestClient { invited(name, :manager).0 }

// Borys complained of that lot of the Malczewski's sale, withdrew, and was made a manager.
pub fn hired_buyer(number: LotNumber) -> TestClient {
  (borys, borys_id) = invited("borys")
  id = borys.send(Server.complaints.file(not_malczewski(number: number)))
  borys.send(Server.complaints.withdraw(id))
  signed_in("admin").send(Server.people.set_role(borys_id, :manager))
  signed_in("borys")
}

// ## A complaint about the Kossak

pub data Case { buyer: TestClient, clerk: TestClient, id: Text, lot_id: Text }

// Basia bid online at 19:10:00. By then the room had heard "Follower", and online bidders "Studio".
pub fn checked_case() -> Case {
  (buyer, clerk) = (joined("basia"), clerk_named("celina"))
  (id, lot_id) = (complaint_by(buyer), clerk.send(Server.lots.add(painting())))
  clerk.send(Server.notices.add(lot_id, about_maker("12:00:00", :online, "Studio")))
  clerk.send(Server.notices.add(lot_id, about_maker("19:05:00", :room, "Follower")))
  clerk.send(Server.casework.match_lot(seen_by(clerk, id), lot_id))
  enter_bid(clerk, id, "19:10:00", :online)
  Case { buyer, clerk, id, lot_id }
}

pub fn ready_case() -> Case {
  case = checked_case()
  case.clerk.send(Server.casework.submit(seen_by(case.clerk, case.id)))
  case
}

// ## A complaint about the Malczewski

// Basia bid online for the Malczewski at 19:30:00 on 10 December 2026, and it has no notices. Her
// complaint is with a manager.
pub fn december_case(said: Statement = not_malczewski(), price: TypedAmount? = none) -> Case {
  (buyer, clerk) = (joined("basia"), clerk_named("celina"))
  (id, lot_id) =
    (buyer.send(Server.complaints.file(said)), clerk.send(Server.lots.add(malczewski())))
  send_on(clerk, id, lot_id, price: price)
  Case { buyer, clerk, id, lot_id }
}

pub fn priced_case() -> Case { december_case(price: "12 400,00") }

pub fn sent_back_case() -> Case {
  case = priced_case()
  case.clerk.send(Server.casework.send_back(seen_by(case.clerk, case.id), "Check the invoice"))
  case
}

// The admin upholds it on 1 March.
pub fn upheld_case(choice: Choice) -> Case {
  case = priced_case()
  uphold(signed_in("admin"), case.id, choice)
  case
}

// Basia's first complaint, of 1 March, disputes the maker. It has a reduction that's partly paid.
pub fn partly_paid_case() -> Case {
  case = upheld_case(:reduction("3 000,00"))
  case.clerk.send(paying(case.id, "1 000,00"))
  case
}

// Her second, of 3 March, disputes the condition, and is with a manager.
pub fn second_in(case: Case) -> Text {
  wait_until(3)
  said = Statement { ..not_malczewski(), found: Corrections { condition: "Relined" } }
  id = case.buyer.send(Server.complaints.file(said))
  send_on(case.clerk, id, case.lot_id, price: "12 400,00")
  id
}

// Another complaint about the same lot, which is also with a manager.
pub fn Case.another(self, buyer: TestClient, price: TypedAmount = "12 400,00") -> Text {
  id = buyer.send(Server.complaints.file(not_malczewski()))
  send_on(@clerk, id, @lot_id, price: price)
  id
}

// What its buyer is sent, in a line.
pub fn balance(case: Case) -> Text {
  shown = case.buyer.send(Server.case_file.one(case.id)).balance
  var line: Text = "{shown.owed} of {shown.awarded} owed"
  if shown.due is some(day) { line.add(" by {day}") }
  if shown.is_overdue { line.add(", overdue") }
  if shown.awaits_lot { line.add(", awaits the lot") }
  if shown.overpaid != 0 { line.add(", {shown.overpaid} overpaid") }
  line
}
