import test_tabs { css }
import server/scenarios { TestClient }
import ./account { joined }
import ./case_file
import ./casework
import ./forms { begin_upholding, refund_of, remedies_in, terms_of }
import ./main { play }
import ./stages { Case, december_case, manager_named, priced_case }
import ./steps { decide_as, decision_on, enter_price, reopen_as, seen_by, uphold }

with scenarios, test_tabs

fn expect_no_money(manager: TestClient, id: Str, reason: Str) {
  for choice in [Choice.refund, :reduction("0,01")] {
    expect uphold(manager, id, choice) fails e and e.kind is :invalid and e.message.contains(reason)
  }

  expect remedies_in(begin_upholding(manager, id)) == ["No money"]
}

test "a complaint with no price can be rejected, or upheld with no money" {
  play(() => {
    (Case { buyer, id, .. }, manager) = (december_case(), manager_named("marta"))
    expect_no_money(manager, id, "without a price")
    outcome = each(Outcome.all)
    decide_as(manager, id, outcome)
    expect terms_of(buyer, id) == if outcome is :upheld { ["No money"] } else { [] }
  })
}

test "upholding takes a remedy, and rejecting takes none" {
  play(() => {
    (Case { buyer, id, .. }, manager) = (priced_case(), manager_named("marta"))
    expect manager.send(decision_on(manager, id, :upheld, none)) fails e
      and e.message == "Choose a remedy."
    expect manager.send(decision_on(manager, id, :rejected, :refund)) fails e
      and e.message == "A rejection has no remedy."

    tab = begin_upholding(manager, id)
    tab.click(refund_of("12 400,00"))
    tab.click("Reject")
    tab.click("Record the decision")
    expect terms_of(buyer, id) == ["12 400,00 zł"]
  })
}

test "a reduction is less than the price, and its letter keeps both" {
  play(() => {
    (Case { buyer, clerk, id, .. }, manager) = (priced_case(), manager_named("marta"))
    tab = begin_upholding(manager, id)
    tab.click("Reduce the price")
    tab.type("Reduce it by, in zł", "12 400,00")
    tab.click("Record the decision")
    expect tab.is_visible("A reduction has to be less than the 12 400,00 zł that's available.")
    tab.type("Reduce it by, in zł", "3 000,00")
    tab.click("Record the decision")
    kept: List<Text> = ["12 400,00 zł", "A reduction of 3 000,00 zł"]
    expect tab.texts(css(".verdict dd")) == kept and terms_of(buyer, id) == kept

    reopen_as(manager, id)
    enter_price(clerk, id, "9 000")
    clerk.send(Server.casework.submit(seen_by(clerk, id)))
    uphold(manager, id, :refund)
    expect terms_of(buyer, id) == kept
    expect terms_of(buyer, id, number: 2)
      == ["9 000,00 zł", "A refund of 9 000,00 zł, and the lot comes back"]
  })
}

test "one buyer's complaints about a lot share its price, and another buyer's get none of it" {
  set_time_limit(2m)
  play(() => {
    (case, manager, borys) = (priced_case(), manager_named("marta"), joined("borys"))
    uphold(manager, case.id, :reduction("3 000,00"))
    his = case.another(borys, price: "50 000,00")
    expect_no_money(manager, his, "No money is available")

    second = case.another(case.buyer)
    expect uphold(manager, second, :reduction("9 400,00")) fails e
      and e.message.contains("less than")
    tab = begin_upholding(manager, second)
    expect tab.texts(css(".holders small")) == ["Holds 3 000,00 zł of 12 400,00 zł"]
    expect tab.attribute(css(".holders a"), "href") == "/complaints/{case.id}"
    tab.click(refund_of("9 400,00"))
    tab.click("Record the decision")
    expect terms_of(case.buyer, second)[1] == "A refund of 9 400,00 zł, and the lot comes back"

    expect_no_money(manager, case.another(case.buyer), "No money is available")
    expect_no_money(manager, his, "No money is available")
    expect manager.open_tab("/complaints/{his}").texts(css(".holders a")) == ["basia", "basia"]
    for reader in [copy borys, copy case.clerk] {
      expect reader.send(Server.case_file.one(his)).offer is none
    }

    shown = borys.open_tab("/complaints/{his}").screen()
    expect not ["basia", "3 000", "9 400", "12 400"].any(it => shown.contains(it))
  })
}

test "each decision goes by its own complaint's price, and the manager is shown the other's" {
  play(() => {
    (case, manager) = (priced_case(), manager_named("marta"))
    uphold(manager, case.id, :reduction("3 000,00"))
    tab = begin_upholding(manager, case.another(case.buyer, price: "20 000,00"))
    expect remedies_in(tab)[0] == refund_of("17 000,00")
    expect tab.texts(css(".holders small")) == ["Holds 3 000,00 zł of 12 400,00 zł"]
  })
}
