import server/scenarios { TestClient }
import ./account { signed_in }
import ./case_file
import ./complaints
import ./lots
import ./main { play }
import ./notices
import ./people { invited }
import ./samples { about_maker, painting, reading }
import ./stages { Case, checked_case, clerk_named }
import ./steps { complaint_by, enter_bid, seen_by }

with scenarios

fn maker_told(reader: TestClient, id: Str) -> Text {
  reader.send(Server.case_file.one(id)).docket.evidence?.told.maker else "nothing"
}

test "what was told follows the bid and the notices that haven't been struck out" {
  play(() => {
    Case { clerk, id, lot_id, .. } = checked_case()
    expect maker_told(clerk, id) == "Studio"
    enter_bid(clerk, id, "19:10:00", :room)
    expect maker_told(clerk, id) == "Follower"
    clerk.send(Server.notices.strike(lot_id, 2, "Misheard"))
    expect maker_told(clerk, id) == "Wojciech Kossak"
  })
}

test "a buyer sees the timeline only while it's with a manager, and never the clerks' working" {
  play(() => {
    Case { buyer, clerk, id, .. } = checked_case()
    file = buyer.send(Server.case_file.one(id))
    expect file.docket.evidence is none and file.docket.lot_id is none and file.bid is none
    clerk.send(Server.casework.submit(seen_by(clerk, id)))
    expect maker_told(buyer, id) == "Studio"
    clerk.send(Server.casework.send_back(seen_by(clerk, id), "Check the paddle"))
    expect maker_told(buyer, id) == "nothing"
    expect buyer.send(Server.history.of(id)).map(it => it.happening) == [:filed, :submitted]
    expect clerk.send(Server.history.of(id)).size == 5
  })
}

test "a buyer can't match the lot, enter the bid or move their complaint on" {
  play(() => {
    Case { buyer, clerk, id, lot_id } = checked_case()
    seen = seen_by(clerk, id)
    expect buyer.send(Server.casework.match_lot(seen, lot_id)) fails e and e.kind is :forbidden
    expect enter_bid(buyer, id, "11:00", :online) fails e and e.kind is :forbidden
    expect buyer.send(Server.casework.submit(seen)) fails e and e.kind is :forbidden
    expect buyer.send(Server.casework.submit_untraced(seen, "No")) fails e and e.kind is :forbidden
    expect buyer.send(Server.casework.send_back(seen, "No")) fails e and e.kind is :forbidden
  })
}

test "matching another lot clears the bid, and refuses one that was looked up for the first" {
  play(() => {
    Case { clerk, id, lot_id, .. } = checked_case()
    var next = painting()
    next.heading.number = "15"
    clerk.send(Server.casework.match_lot(seen_by(clerk, id), clerk.send(Server.lots.add(next))))
    expect clerk.send(Server.complaints.list())[0].lot.number == "15"
    expect clerk.send(Server.casework.submit(seen_by(clerk, id))) fails e
      and e.message.contains("the bid first")

    late: TypedBid? = TypedBid { placed: reading("19:10"), channel: :online }
    expect clerk.send(Server.casework.record_bid(id, lot_id, Edit.of(none, late))) fails e
      and e.message.contains("isn't matched to that lot")
  })
}

test "a bid can't be in the future, or be changed while a manager has the complaint" {
  play(() => {
    Case { clerk, id, .. } = checked_case()
    expect enter_bid(clerk, id, "19:10", :room, day: "2028-02-18") fails e
      and e.message.contains("hasn't come yet")
    clerk.send(Server.casework.submit(seen_by(clerk, id)))
    expect enter_bid(clerk, id, "19:10", :room) fails e and e.message.contains("with a manager")
  })
}

test "a clerk can't vouch for a timeline that has changed since they looked" {
  play(() => {
    Case { clerk, id, lot_id, .. } = checked_case()
    seen = seen_by(clerk, id)
    clerk_named("cezary").send(Server.notices.add(lot_id, about_maker("13:00", :online, "Circle")))
    expect clerk.send(Server.casework.submit(seen)) fails e and e.code == "changed_elsewhere"
  })
}

test "a buyer who joins the staff can't work on their own complaint, or on its lot" {
  play(() => {
    ((buyer, buyer_id), admin) = (invited("basia"), signed_in("admin"))
    var next = painting()
    next.heading.number = "15"
    (lot_id, other_id) =
      (admin.send(Server.lots.add(painting())), admin.send(Server.lots.add(next)))
    id = complaint_by(buyer)
    admin.send(Server.people.set_role(buyer_id, :manager))
    (promoted, typed) = (signed_in("basia"), about_maker("13:00", :online, "Circle"))

    // Until the complaint is matched, any lot may be the one.
    expect promoted.send(Server.notices.add(other_id, typed)) fails e
      and e.message.contains("of your own")
    expect promoted.send(Server.casework.match_lot(seen_by(admin, id), other_id)) fails e
      and e.message.contains("your own complaint")

    admin.send(Server.casework.match_lot(seen_by(admin, id), lot_id))
    promoted.send(Server.notices.add(other_id, typed))
    expect promoted.send(Server.notices.add(lot_id, typed)) fails e and e.kind is :forbidden
    expect promoted.send(Server.notices.strike(lot_id, 1, "No")) fails e and e.kind is :forbidden
    expect promoted.send(Server.lots.recopy(lot_id, Edit.of(painting(), next), "No")) fails e
      and e.kind is :forbidden
  })
}
