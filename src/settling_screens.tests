// Settling through the page, and reading what's owed.
import test_tabs { BrowserTab, css }
import server/scenarios { kill, start, wait }
import ./account { signed_in }
import ./complaints
import ./main { play }
import ./notices
import ./samples { about_maker }
import ./settling
import ./stages { Case, balance, manager_named, upheld_case }
import ./steps { march, paying, reopen_as, striking, wait_until }

with scenarios, test_tabs

// What's awarded, paid and owed, and the sentence under those.
fn summary_in(tab: BrowserTab) -> Text {
  tab.texts(css(".settlement dd, .settlement .due")).join(" | ")
}

fn begin_paying(tab: BrowserTab, amount: Str) {
  tab.click("Record a payment")
  tab.type("Amount, in zł", amount)
}

test "a clerk records a payment, and the buyer reads what's still owed and by when" {
  set_time_limit(2m)
  play(() => {
    Case { buyer, clerk, id, .. } = upheld_case(:reduction("3 000,00"))
    tab = clerk.open_tab("/complaints/{id}")
    expect tab.texts(css(".settlement button")) == ["Record a payment"]
    begin_paying(tab, "3 000,01")
    tab.type("Reference, if there is one", "Transfer 17")
    tab.click("Save the payment")
    expect tab.texts(css(".field-error")) == ["That's more than the 3 000,00 zł that's owed."]
    tab.type("Amount, in zł", "1 000,10")
    tab.click("Save the payment")

    hers = buyer.open_tab("/complaints/{id}")
    expect summary_in(hers)
      == "3 000,00 zł | 1 000,10 zł | 1 999,90 zł | The money is due by 15 Mar 2027."
    expect hers.texts(css(".entries .stack > *")) == [
      "1 000,10 zł paid on 1 Mar 2027",
      "Reference: Transfer 17",
      "Recorded by celina, 1 Mar 2027, 10:00",
    ]
    expect hers.texts(css(".history p")).last()
      == "celina recorded a payment of 1 000,10 zł on 1 Mar 2027"
    expect hers.count(css(".settlement button")) == 0
  })
}

test "a payment's reference has at most 300 characters" {
  play(() => {
    case = upheld_case(:reduction("3 000,00"))
    tab = case.clerk.open_tab("/complaints/{case.id}")
    begin_paying(tab, "500,00")
    tab.type("Reference, if there is one", "ż".repeat(301))
    tab.click("Save the payment")
    expect tab.texts(css(".field-error")) == ["Keep the reference to 300 characters."]
    expect balance(case) == "3000.00 of 3000.00 owed by 2027-03-15"

    tab.type("Reference, if there is one", "ż".repeat(300))
    tab.click("Save the payment")
    expect tab.texts(css(".entries .written")) == ["Reference: {"ż".repeat(300)}"]
  })
}

test "a refund says that it awaits its lot, then when it's due, and then that it's overdue" {
  set_time_limit(2m)
  play(() => {
    Case { buyer, clerk, id, .. } = upheld_case(:refund)
    wait_until(20)
    tab = clerk.open_tab("/complaints/{id}")
    expect summary_in(tab)
      == "12 400,00 zł | 0,00 zł | 12 400,00 zł | The refund awaits the lot's return."
    expect tab.texts(css(".settlement button")) == ["Record the lot's return"]
    tab.click("Record the lot's return")
    expect tab.value("Day that it came back") == "2027-03-20"
    tab.type("Day that it came back", "2027-03-05")
    tab.click("Save the return")
    expect tab.texts(css(".entries strong")) == ["The lot came back on 5 Mar 2027"]
    expect buyer.open_tab("/complaints/{id}").texts(css(".due.danger"))
      == ["Overdue: the money was due by 19 Mar 2027."]

    begin_paying(tab, "12400")
    tab.click("Save the payment")
    expect summary_in(tab) == "12 400,00 zł | 12 400,00 zł | 0,00 zł | Nothing is owed."
    expect not tab.is_visible("Record a payment")
  })
}

test "a payment whose reply is lost is saved once" {
  play(() => {
    case = upheld_case(:reduction("3 000,00"))
    case.clerk.send(paying(case.id, "2 000,00"))
    tab = case.clerk.open_tab("/complaints/{case.id}")
    begin_paying(tab, "500,00")
    tab.set_network(:lost_reply(1))
    tab.click("Save the payment")
    wait(45s)
    expect not tab.is_visible("Save the payment")
    kill()
    start([])
    expect balance(case) == "500.00 of 3000.00 owed by 2027-03-15"
  })
}

test "a reopened complaint shows its payments, and shows them as overpaid once it's closed" {
  play(() => {
    Case { buyer, clerk, id, .. } = upheld_case(:reduction("3 000,00"))
    clerk.send(paying(id, "2 000,00"))
    reopen_as(signed_in("admin"), id)
    tab = clerk.open_tab("/complaints/{id}")
    expect summary_in(tab).starts_with("0,00 zł | 2 000,00 zł | 0,00 zł | No award stands.")
    expect not tab.is_visible("Record a payment") and not tab.is_visible("Change the lot")

    buyer.send(Server.complaints.withdraw(id))
    tab.reload()
    expect tab.texts(css(".settlement dt")) == ["Awarded", "Paid", "Overpaid"]
    expect summary_in(tab) == "0,00 zł | 2 000,00 zł | 2 000,00 zł | Nothing is owed."
  })
}

test "a manager strikes out a payment that bounced, and only then the return" {
  set_time_limit(2m)
  play(() => {
    Case { buyer, clerk, id, .. } = upheld_case(:refund)
    wait_until(20)
    clerk.send(Server.settling.record_return(id, march(18)))
    clerk.send(paying(id, "12 400,00", day: march(20)))
    expect clerk.send(striking(id, 2)) fails e and e.kind is :forbidden
    expect clerk.open_tab("/complaints/{id}").count(css(".settlement button")) == 0

    admin = signed_in("admin")
    expect admin.send(striking(id, 1)) fails e and e.message.contains("Strike that out first")
    tab = admin.open_tab("/complaints/{id}")
    tab.click("Strike out entry 2")
    tab.type("Reason", "The transfer bounced")
    tab.click("Strike it out")

    hers = buyer.open_tab("/complaints/{id}")
    expect hers.texts(css(".entries del")) == ["12 400,00 zł paid on 20 Mar 2027"]
    expect hers.texts(css(".history p")).last()
      == "Admin struck out a payment of 12 400,00 zł on 20 Mar 2027"
    expect hers.texts(css(".history blockquote")) == ["The transfer bounced"]
    expect summary_in(hers)
      == "12 400,00 zł | 0,00 zł | 12 400,00 zł | The money is due by 1 Apr 2027."

    tab.click("Strike out entry 1")
    tab.type("Reason", "It was another lot")
    tab.click("Strike it out")
    expect tab.texts(css(".due")) == ["The refund awaits the lot's return."]
  })
}

test "a struck notice and a struck payment each say who struck it out, and when" {
  set_time_limit(2m)
  play(() => {
    Case { buyer, clerk, id, lot_id } = upheld_case(:reduction("3 000,00"))
    clerk.send(Server.notices.add(lot_id, about_maker("12:00:00", :room, "Studio")))
    clerk.send(paying(id, "500,00"))
    (marek, marta) = (manager_named("marek"), manager_named("marta"))
    wait_until(2)
    marek.send(Server.notices.strike(lot_id, 1, "Misheard"))
    wait_until(3)
    marta.send(striking(id, 1))
    expect clerk.open_tab("/lots/{lot_id}").texts(css(".struck p, .struck small"))
      == ["Misheard", "Struck out by marek, 2 Mar 2027, 12:00"]
    expect buyer.open_tab("/complaints/{id}").texts(css(".entries .stack > *")) == [
      "500,00 zł paid on 1 Mar 2027",
      "Recorded by celina, 1 Mar 2027, 10:00",
      "A slip",
      "Struck out by marta, 3 Mar 2027, 12:00",
    ]
  })
}
