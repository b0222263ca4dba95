// The lists of complaints, and the form for making one.
import test_tabs { css }
import server/scenarios { TestClient, wait }
import ../share/catalog { LotNumber }
import ../share/money { TypedAmount }
import ../share/statement { Outcome }
import ./account { joined, signed_in }
import ./casework
import ./complaints
import ./lots
import ./main { play }
import ./samples { malczewski, not_malczewski }
import ./settling
import ./stages { Case, ready_case, upheld_case }
import ./steps {
  complaint_by, decide_as, enter_price, march, paying, reopen_as, seen_by, send_on, uphold,
  wait_until,
}

with scenarios, test_tabs

test "a buyer makes a complaint, finds it in their list, and withdraws it" {
  play(() => {
    tab = joined("basia").open_tab("/")
    expect tab.has_text(css(".empty"), "You have no complaints.")
    tab.click("Make a complaint")
    tab.type("Sale", "Sztuka Dawna")
    tab.type("Day of the sale", "2027-02-18")
    tab.type("Lot number", "14")
    tab.type("Title", "Patrol in Winter")
    tab.click("Telephone")
    tab.click("Send the complaint")
    expect tab.is_visible("Say what you found, for at least one of the four details.")
    tab.type("The real date", "1950s")
    tab.type("The real condition", "Relined")
    tab.click("Send the complaint")
    expect tab.texts(css(".statement dd"))
      == ["Lot 14: Patrol in Winter, bidding by telephone", "1950s", "Relined"]

    tab.click("Complaints desk")
    expect tab.texts(css(".tickets p"))
      == ["Sztuka Dawna, 18 Feb 2027", "You disputed: Date, Condition", "Answer due by 15 Mar 2027"]
    tab.click("Lot 14: Patrol in Winter")
    tab.click("Withdraw the complaint")
    tab.click("Withdraw it")
    expect tab.texts(css("header .badge")) == ["Withdrawn"]
      and not tab.is_visible("Withdraw the complaint")
    expect tab.texts(css(".history p"))
      == ["basia made the complaint", "basia withdrew the complaint"]
  })
}

test "the desk counts what's open, and lists the most urgent first" {
  play(() => {
    late = ready_case()
    gave_up = joined("borys")
    gave_up.send(Server.complaints.withdraw(complaint_by(gave_up)))
    wait(15 * 24h)
    newest = [complaint_by(joined("beata")), complaint_by(joined("bogdan"))][1]

    tab = signed_in("celina").open_tab("/")
    expect tab.texts(css(".stats dd")) == ["2", "1", "1", "0", "0,00 zł"]
    expect tab.texts(css("[role=tab]"))
      == ["To do (3)", "To settle (0)", "Closed (1)", "Changed since (0)", "All (4)"]
    expect tab.texts(css("td:nth-child(2)")) == ["basia", "beata", "bogdan"]
    expect tab.texts(css("td:nth-child(6)"))
      == ["15 Mar 2027, overdue", "30 Mar 2027", "30 Mar 2027"]
    tab.click("Closed (1)")
    expect tab.texts(css("td:nth-child(2)")) == ["borys"]

    tab.visit("/complaints/{late.id}")
    expect tab.is_visible("Overdue: the answer was due by 15 Mar 2027")
    tab.visit("/complaints/{newest}")
    expect tab.is_visible("Answer due by 30 Mar 2027")
    tab.visit("/lots/{late.lot_id}")
    expect tab.texts(css("aside .list a")) == ["basia"]
  })
}

// Another of Basia's complaints, which is with a manager.
fn about_lot(number: LotNumber, case: Case, price: TypedAmount? = "5 000") -> Text {
  id = case.buyer.send(Server.complaints.file(not_malczewski(number: number)))
  send_on(
    case.clerk,
    id,
    case.clerk.send(Server.lots.add(malczewski(number: number))),
    price: price,
  )
  id
}

// The desk's total, and then what each row of To settle owes and by when.
fn to_settle(staff: TestClient) -> List<Text> {
  tab = staff.open_tab("/?tray=to_settle")
  tab.texts(css(".stats .sum, td:nth-child(6), td:nth-child(7)"))
}

test "To settle has the earliest due first and refunds that await their lot last, with their total" {
  set_time_limit(2m)
  play(() => {
    (case, admin) = (upheld_case(:refund), signed_in("admin"))
    (later, sooner) = (about_lot("15", case), about_lot("16", case))
    for (number, outcome) in [("17", Outcome.upheld), ("18", :rejected)] {
      decide_as(admin, about_lot(number, case, price: none), outcome)
    }

    uphold(admin, sooner, :reduction("3 000,00"))
    admin.send(paying(sooner, "1 000,10"))
    wait_until(2)
    uphold(admin, later, :reduction("0,25"))
    wait_until(16)
    expect to_settle(case.clerk) == [
      "14 400,15 zł", "1 999,90 zł", "15 Mar 2027, overdue", "0,25 zł", "16 Mar 2027",
      "12 400,00 zł", "Awaits the lot",
    ]
    expect case.buyer.open_tab("/").texts(css(".tickets p:has(.sum)")) == [
      "We owe you 1 999,90 zł. Overdue: the money was due by 15 Mar 2027.",
      "We owe you 0,25 zł. The money is due by 16 Mar 2027.",
      "We owe you 12 400,00 zł. The refund awaits the lot's return.",
    ]

    admin.send(paying(sooner, "1 999,90"))
    reopen_as(admin, later)
    admin.send(Server.settling.record_return(case.id, march(10)))
    expect to_settle(case.clerk) == ["12 400,00 zł", "12 400,00 zł", "24 Mar 2027"]
  })
}

test "a refund that's already paid isn't in To settle, but still takes its lot's return" {
  play(() => {
    (case, admin) = (upheld_case(:reduction("3 000,00")), signed_in("admin"))
    admin.send(paying(case.id, "3 000,00"))
    reopen_as(admin, case.id)
    enter_price(admin, case.id, "3 000,00")
    admin.send(Server.casework.submit(seen_by(admin, case.id)))
    uphold(admin, case.id, :refund)
    expect to_settle(admin) == ["0,00 zł"]
    tab = admin.open_tab("/complaints/{case.id}")
    expect tab.texts(css(".due")) == ["The refund awaits the lot's return."]
    admin.send(Server.settling.record_return(case.id, march(1)))
  })
}

test "an overpaid complaint is flagged, and takes nothing off the desk's total" {
  play(() => {
    (case, admin) = (upheld_case(:reduction("3 000,00")), signed_in("admin"))
    uphold(admin, about_lot("15", case), :reduction("700"))
    admin.send(paying(case.id, "2 000,00"))
    reopen_as(admin, case.id)
    case.buyer.send(Server.complaints.withdraw(case.id))
    expect to_settle(admin) == ["700,00 zł", "700,00 zł", "15 Mar 2027"]
    expect admin.open_tab("/?tray=closed").texts(css(".flags .danger")) == ["Overpaid"]
  })
}
