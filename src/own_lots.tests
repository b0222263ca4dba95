// A buyer who has joined the staff, and other buyers' complaints about their lot.
import calls { CallError }
import test_tabs { css }
import server/scenarios { TestClient }
import ./account { signed_in }
import ./casework
import ./complaints
import ./decisions
import ./history
import ./lots
import ./main { play }
import ./messages
import ./notes
import ./people { id_of }
import ./samples { malczewski, not_malczewski }
import ./settling
import ./stages { Case, december_case, hired_buyer, upheld_case }
import ./steps {
  attaching, decide_as, enter_bid, enter_price, march, paying, reopen_as, seen_by, send_on,
  striking,
}

with scenarios, test_tabs

fn expect_refused(attempt: fn() fails CallError) {
  expect attempt() fails e and e.kind is :forbidden and e.message.contains("of your own")
}

// The labels of all that the reader can press or fill in, on the complaint itself.
fn offered_to(reader: TestClient, id: Str) -> List<Text> {
  reader.open_tab("/complaints/{id}").texts(css("main button, main label"))
}

test "a hired buyer reads another's complaint about their lot as a clerk does, and changes nothing" {
  set_time_limit(2m)
  play(() => {
    (Case { clerk, id, .. }, borys, admin) =
      (december_case(), hired_buyer("014"), signed_in("admin"))
    admin.send(Server.notes.add(id, "Ask the consignor"))
    expect borys.send(Server.notes.of(id)) fails e and e.kind is :forbidden
    expect borys.send(Server.history.of(id)) == clerk.send(Server.history.of(id))
    expect seen_by(borys, id).value == seen_by(clerk, id).value

    expect_refused(() => decide_as(borys, id, :upheld))
    expect_refused(() => borys.send(Server.casework.send_back(seen_by(borys, id), "Why not")))
    expect_refused(() => borys.send(Server.messages.send(id, "Hello")))
    expect_refused(() => borys.send(attaching(id)))
    expect_refused(() => borys.send(Server.notes.add(id, "Pay up")))
    expect offered_to(borys, id).is_empty() and offered_to(admin, id).has("Record the decision")
    tab = borys.open_tab("/complaints/{id}")
    expect tab.is_visible("The bid, online") and not tab.has_text(css("body"), "Private notes")

    clerk.send(Server.casework.send_back(seen_by(clerk, id), "Check the log"))
    next_id = clerk.send(Server.lots.add(malczewski(number: "15")))
    expect_refused(() => enter_bid(borys, id, "11:00:00", :online, day: "2026-12-10"))
    expect_refused(() => borys.send(Server.casework.match_lot(seen_by(borys, id), next_id)))
    expect_refused(() => borys.send(Server.casework.submit(seen_by(borys, id))))
    expect_refused(() => borys.send(Server.casework.submit_untraced(seen_by(borys, id), "No")))
    expect offered_to(borys, id).is_empty()

    clerk.send(Server.casework.submit(seen_by(clerk, id)))
    decide_as(admin, id, :rejected)
    expect_refused(() => borys.send(Server.decisions.reopen(seen_by(borys, id), "Why not")))
    expect offered_to(borys, id).is_empty()
  })
}

test "a hired buyer works on a complaint about another lot, but can't match it to theirs" {
  play(() => {
    (Case { buyer, clerk, lot_id, .. }, borys) = (december_case(), hired_buyer("014"))
    id = buyer.send(Server.complaints.file(not_malczewski(number: "15")))
    expect_refused(() => borys.send(Server.casework.match_lot(seen_by(borys, id), lot_id)))
    send_on(borys, id, clerk.send(Server.lots.add(malczewski(number: "15"))))
    borys.send(Server.notes.add(id, "A clear case"))
    decide_as(borys, id, :upheld)
    expect borys.send(Server.notes.of(id)).size == 1
  })
}

test "nobody prices or settles their own complaint, or another's about their own lot" {
  set_time_limit(2m)
  play(() => {
    (Case { clerk, id, .. }, admin) = (upheld_case(:refund), signed_in("admin"))
    admin.send(Server.people.set_role(id_of(admin, "basia"), :manager))
    hired = if each(true, false) { signed_in("basia") } else { hired_buyer("14") }
    returning = Server.settling.record_return(id, march(1))
    expect hired.send(returning) fails e and e.kind is :forbidden
    expect not offered_to(hired, id).has("Record the lot's return")

    clerk.send(returning)
    clerk.send(paying(id, "400,00"))
    for call in [paying(id, "1"), striking(id, 2)] {
      expect hired.send(call) fails e and e.kind is :forbidden
    }

    for label in ["Record a payment", "Strike out"] {
      expect not offered_to(hired, id).has(label) and offered_to(admin, id).has(label)
    }

    reopen_as(admin, id)
    expect enter_price(hired, id, "50 000") fails e and e.kind is :forbidden
    expect not offered_to(hired, id).has("Change the price")
      and offered_to(admin, id).has("Change the price")
  })
}
