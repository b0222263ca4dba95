// The lists of complaints, and the form for making one.
import test_tabs { css }
import server/scenarios { wait }
import ./account { joined, signed_in }
import ./casework { ready_case }
import ./complaints { complaint_by }
import ./main { play }

with scenarios, test_tabs

test "a buyer makes a complaint, finds it in their list, and withdraws it" {
  play(() => {
    tab = joined("basia").open_tab("/")
    expect tab.has_text(css(".empty"), "You have no complaints.")
    tab.click("Make a complaint")
    tab.type("Sale", "Sztuka Dawna")
    tab.type("Day of the sale", "2027-02-18")
    tab.type("Lot number", "14")
    tab.type("Title", "Patrol in Winter")
    tab.click("Telephone")
    tab.click("Send the complaint")
    expect tab.is_visible("Say what you found, for at least one of the four details.")
    tab.type("The real date", "1950s")
    tab.type("The real condition", "Relined")
    tab.click("Send the complaint")
    expect tab.texts(css(".statement dd"))
      == ["Lot 14: Patrol in Winter, bidding by telephone", "1950s", "Relined"]

    tab.click("Complaints desk")
    expect tab.texts(css(".tickets p"))
      == ["Sztuka Dawna, 18 Feb 2027", "You disputed: Date, Condition", "Answer due by 15 Mar 2027"]
    tab.click("Lot 14: Patrol in Winter")
    tab.click("Withdraw the complaint")
    tab.click("Withdraw it")
    expect tab.texts(css("header .badge")) == ["Withdrawn"]
      and not tab.is_visible("Withdraw the complaint")
    expect tab.texts(css(".history p"))
      == ["basia made the complaint", "basia withdrew the complaint"]
  })
}

test "the desk counts what's open, and lists the most urgent first" {
  play(() => {
    late = ready_case()
    gave_up = joined("borys")
    gave_up.send(Server.complaints.withdraw(complaint_by(gave_up)))
    wait(15 * 24h)
    newest = [complaint_by(joined("beata")), complaint_by(joined("bogdan"))][1]

    tab = signed_in("celina").open_tab("/")
    expect tab.texts(css(".stats dd")) == ["2", "1", "1", "0"]
    expect tab.texts(css("[role=tab]"))
      == ["To do (3)", "Closed (1)", "Changed since (0)", "All (4)"]
    expect tab.texts(css("td:nth-child(2)")) == ["basia", "beata", "bogdan"]
    expect tab.texts(css("td:nth-child(6)"))
      == ["15 Mar 2027, overdue", "30 Mar 2027", "30 Mar 2027"]
    tab.click("Closed (1)")
    expect tab.texts(css("td:nth-child(2)")) == ["borys"]

    tab.visit("/complaints/{late.id}")
    expect tab.is_visible("Overdue: the answer was due by 15 Mar 2027")
    tab.visit("/complaints/{newest}")
    expect tab.is_visible("Answer due by 30 Mar 2027")
    tab.visit("/lots/{late.lot_id}")
    expect tab.texts(css("aside .list a")) == ["basia"]
  })
}
