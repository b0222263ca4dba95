// Deciding through the page, and reading a decision.
import calls { Edit }
import test_tabs { css }
import server/scenarios { wait }
import ./account { signed_in }
import ./casework
import ./decisions
import ./forms { reasons_field }
import ./lots
import ./main { play }
import ./notices
import ./people { id_of }
import ./samples { malczewski }
import ./stages { Case, checked_case, december_case, manager_named, priced_case, ready_case }
import ./steps { decide_as, seen_by }

with scenarios, test_tabs

test "a manager upholds a complaint, once, and the buyer reads why" {
  play(() => {
    Case { buyer, clerk, id, .. } = ready_case()
    expect not clerk.open_tab("/complaints/{id}").is_visible("Record the decision")
    tab = manager_named("marta").open_tab("/complaints/{id}")
    tab.type(reasons_field, "We will repair it.")
    tab.click("Record the decision")
    expect buyer.send(Server.decisions.of(id)).is_empty()

    tab.click("Uphold")
    tab.click("No money")
    tab.set_network(each(:ok, :lost_reply(1)))
    tab.click("Record the decision")
    wait(45s)
    expect tab.is_visible("The complaint is upheld")
      and buyer.send(Server.decisions.of(id)).size == 1

    hers = buyer.open_tab("/complaints/{id}")
    expect hers.is_visible("We will repair it.") and not hers.is_visible("Reopen")
    hers.click("Open as a letter")
    expect hers.is_visible("To basia, about the complaint of 1 Mar 2027")
    expect hers.texts(css(".told mark")) == ["Studio"] and hers.count(css(".alert")) == 0
  })
}

test "a changed timeline is flagged, while the decision and its letter keep their wording" {
  play(() => {
    (Case { buyer, clerk, id, lot_id }, manager) = (ready_case(), manager_named("marta"))
    decide_as(manager, id, :rejected)
    clerk.send(Server.notices.strike(lot_id, 1, "It never went live"))
    tab = manager.open_tab("/")
    expect tab.texts(css(".stats dd")) == ["0", "0", "0", "1", "0,00 zł"]
    tab.click("Changed since (1)")
    expect tab.texts(css(".flags .badge")) == ["Rejected", "Timeline changed"]
    tab.click("Lot 14: Patrol in Winter")
    expect tab.texts(css(".told mark")) == ["Studio"]
    expect tab.texts(css(".drift del")) == ["Studio"]
      and tab.texts(css(".drift ins")) == ["Wojciech Kossak"]
    expect buyer.open_tab("/complaints/{id}").count(css(".drift")) == 0

    tab.click("Reopen")
    tab.type("Reason", "Our notice never went live.")
    tab.click("Reopen it")
    clerk.send(Server.casework.submit(seen_by(clerk, id)))
    decide_as(manager, id, :upheld)

    hers = buyer.open_tab("/complaints/{id}")
    expect hers.is_visible("The complaint is upheld") and hers.count(css(".told mark")) == 0
    hers.click("Read decision 1")
    expect hers.is_visible("The complaint is rejected")
      and hers.texts(css(".told mark")) == ["Studio"]
    expect hers.is_visible("The complaint was reopened after this decision.")
    tab.visit("/complaints/{id}/decisions/1")
    expect tab.texts(css(".told mark")) == ["Studio"]
  })
}

test "a corrected title and sale head the clerk's screen, but not the letter, and flag nothing" {
  play(() => {
    Case { clerk, id, lot_id, .. } = priced_case()
    decide_as(manager_named("marta"), id, :rejected)
    var corrected = malczewski()
    (corrected.heading.title, corrected.heading.sale) = ("Patrol", "Sztuka Dawna II")
    _ = clerk.send(Server.lots.recopy(lot_id, Edit.of(malczewski(), corrected), "A slip"))
    tab = clerk.open_tab("/complaints/{id}")
    expect tab.texts(css("header hgroup.on-screen > *"))
      == ["Lot 14: Patrol", "Sztuka Dawna II, 10 Dec 2026 · The lot's timeline"]
    tab.click("Open as a letter")
    expect tab.texts(css(".letter > hgroup > *"))[..2]
      == ["Decision on Lot 14: Patrol in Winter", "Sztuka Dawna, 10 Dec 2026"]
    tab.visit("/")
    expect tab.is_visible("Changed since (0)")
  })
}

test "a purchase that the clerks can't trace can be rejected, but not upheld" {
  play(() => {
    (Case { buyer, clerk, id, .. }, manager) = (checked_case(), manager_named("marta"))
    desk = clerk.open_tab("/complaints/{id}")
    desk.click("We have no record of this purchase")
    desk.type("Reason", "That paddle was someone else's.")
    desk.click("Send it on")
    expect decide_as(manager, id, :upheld) fails e
      and e.message.contains("until its bid has been found")

    tab = manager.open_tab("/complaints/{id}")
    expect tab.texts(css(".review .choices label")) == ["Reject"]
    tab.click("Reject")
    tab.type(reasons_field, "You didn't buy this lot.")
    tab.click("Record the decision")

    hers = buyer.open_tab("/complaints/{id}")
    expect hers.is_visible("That paddle was someone else's.")
    hers.click("Open as a letter")
    expect hers.is_visible("You didn't buy this lot.") and hers.count(css(".timeline")) == 0
  })
}

test "a decision, its letter and the history keep the manager's name, whatever becomes of them" {
  play(() => {
    (Case { buyer, id, .. }, admin) = (december_case(), signed_in("admin"))
    decide_as(manager_named("marta"), id, :rejected)
    marta_id = id_of(admin, "marta")
    signed = "Decided on the wording below by marta, 1 Mar 2027, 10:00"
    for step in [
      Server.people.set_role(marta_id, :clerk),
      Server.people.set_disabled(marta_id, true),
      Server.people.set_disabled(marta_id, false),
    ] {
      admin.send(step)
      tab = buyer.open_tab("/complaints/{id}")
      expect tab.texts(css(".verdict small")) == [signed]
      expect tab.texts(css(".history p")).last() == "marta rejected the complaint"
      tab.click("Open as a letter")
      expect tab.texts(css(".letter .verdict small")) == [signed]
    }
  })
}
