// The invoice's total, which follows the bid's rules.
import calls { Edit }
import test_tabs { css }
import server/scenarios
import ../share/money { TypedAmount }
import ./case_file
import ./casework
import ./forms { price_field }
import ./history
import ./lots
import ./main { play }
import ./samples { malczewski }
import ./stages { Case, priced_case, sent_back_case }
import ./steps { enter_price, seen_by }

with scenarios, test_tabs

test "a buyer sees the price only while a manager has it, and nobody can change it then" {
  play(() => {
    Case { buyer, clerk, id, .. } = priced_case()
    hers = buyer.open_tab("/complaints/{id}")
    expect hers.texts(css(".price")) == ["The price on the invoice was 12 400,00 zł."]
    expect enter_price(clerk, id, "1") fails e and e.message.contains("with a manager")

    clerk.send(Server.casework.send_back(seen_by(clerk, id), "Check the invoice"))
    expect enter_price(buyer, id, "1") fails e and e.kind is :forbidden
    expect buyer.send(Server.case_file.one(id)).docket.price is none
    expect buyer.send(Server.history.of(id)).map(it => it.happening) == [:filed, :submitted]
    hers.reload()
    paper = clerk.open_tab("/complaints/{id}")
    expect paper.is_visible("celina entered the price: 12 400,00 zł")
    paper.set_printing(true)
    for shown in [hers.screen(), paper.screen()] {
      expect not shown.contains("price") and not shown.contains("zł")
    }
  })
}

test "a price is saved as it was typed, or refused at its field" {
  set_time_limit(2m)
  play(() => {
    Case { clerk, id, .. } = sent_back_case()
    tab = clerk.open_tab("/complaints/{id}")
    for (typed, saved) in [
      ("12 400,5", "12 400,50"),
      ("12400", "12 400,00"),
      ("12400.50", "12 400,50"),
      ("0,01", "0,01"),
      ("100 000 000", "100 000 000,00"),
    ] {
      tab.click("Change the price")
      tab.type(price_field, typed)
      tab.click("Save the price")
      expect tab.is_visible("Invoiced at {saved} zł")
    }

    tab.click("Change the price")
    expect tab.value(price_field) == "100 000 000,00"
    for typed in ["0", "-5", "12.400", "12,400.50", "1e3", "100 000 000,01"] {
      tab.type(price_field, typed)
      tab.click("Save the price")
      expect tab.has_text(css(".field-error"), "Enter an amount from 0,01")
    }

    expect seen_by(clerk, id).value.price == 100_000_000
  })
}

test "matching another lot clears the price, and refuses one that was looked up for the first" {
  play(() => {
    Case { clerk, id, lot_id, .. } = sent_back_case()
    next_id = clerk.send(Server.lots.add(malczewski(number: "15")))
    clerk.send(Server.casework.match_lot(seen_by(clerk, id), next_id))
    expect seen_by(clerk, id).value.price is none
    late: TypedAmount? = "500"
    expect clerk.send(Server.casework.record_price(id, lot_id, Edit.of(none, late))) fails e
      and e.message.contains("isn't matched to that lot")

    tab = clerk.open_tab("/complaints/{id}")
    tab.click(css("button", text: "Enter the price"))
    tab.type(price_field, "900")
    tab.click("Save the price")
    expect tab.is_visible("Invoiced at 900,00 zł")
  })
}

test "a purchase that can't be traced has no price" {
  play(() => {
    Case { buyer, clerk, id, .. } = sent_back_case()
    clerk.send(Server.casework.submit_untraced(seen_by(clerk, id), "No such paddle"))
    expect seen_by(buyer, id).value.price is none
  })
}

test "a clerk can't vouch for a price, or replace one, that has changed since they looked" {
  play(() => {
    Case { clerk, id, lot_id, .. } = sent_back_case()
    (was, typed): (TypedAmount?, TypedAmount?) = ("12 400,00", "500")
    seen = seen_by(clerk, id)
    enter_price(clerk, id, "21 400")
    expect clerk.send(Server.casework.submit(seen)) fails e and e.code == "changed_elsewhere"
    expect clerk.send(Server.casework.record_price(id, lot_id, Edit.of(was, typed))) fails e
      and e.code == "changed_elsewhere"
  })
}
