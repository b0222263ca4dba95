import test_tabs { css }
import server/scenarios
import ./account { joined, signed_in }
import ./main { play }
import ./people { invited }
import ./stages { Case, manager_named, ready_case }
import ./steps { complaint_by, decide_as }

with scenarios

test "managers read each other's notes, on that complaint only, and nobody else does"
    with test_tabs {
  play(() => {
    (Case { buyer, clerk, id, .. }, marta) = (ready_case(), manager_named("marta"))
    other_id = complaint_by(joined("borys"))
    tab = marta.open_tab("/complaints/{id}")
    tab.type("Private note", "Ask the consignor")
    tab.click("Add the note")
    expect tab.value("Private note") == ""
    decide_as(marta, id, :upheld)

    marek = manager_named("marek")
    marek.send(Server.notes.add(id, "Refund sent"))
    expect marek.open_tab("/complaints/{id}").texts(css(".private .written"))
      == ["Ask the consignor", "Refund sent"]
    expect marek.send(Server.notes.of(other_id)).is_empty()
    for other in [buyer, clerk] {
      expect not other.open_tab("/complaints/{id}").has_text(css("body"), "Private notes")
      expect other.send(Server.notes.of(id)) fails e and e.kind is :forbidden
      expect other.send(Server.notes.add(id, "Hello")) fails e and e.kind is :forbidden
    }
  })
}

test "a buyer who becomes a manager can't read the notes on their own complaint" {
  play(() => {
    ((buyer, buyer_id), admin) = (invited("basia"), signed_in("admin"))
    id = complaint_by(buyer)
    admin.send(Server.notes.add(id, "A difficult customer"))
    admin.send(Server.people.set_role(buyer_id, :manager))
    expect signed_in("basia").send(Server.notes.of(id)) fails e and e.kind is :forbidden
  })
}
