// What a complaint's screen prints. The staff may hand that to its buyer.
import test_tabs { BrowserTab, css }
import server/scenarios { TestClient }
import ../share/notice { Corrections }
import ./account { joined }
import ./casework
import ./complaints
import ./decisions
import ./main { play }
import ./messages
import ./notes
import ./notices { NewNotice }
import ./people { id_of }
import ./samples { not_malczewski, reading }
import ./stages { Case, december_case, hired_buyer, manager_named }
import ./steps { attaching, decide_as, paying, seen_by, striking, uphold }

with scenarios, test_tabs

fn printing(reader: TestClient, id: Str) -> BrowserTab {
  tab = reader.open_tab("/complaints/{id}")
  tab.set_printing(true)
  tab
}

// An online notice, 30 seconds before the bid.
fn close_call() -> NewNotice {
  NewNotice {
    given: reading("19:29:30", day: "2026-12-10"),
    channel: :online,
    corrections: Corrections { maker: "Circle of Malczewski" },
  }
}

test "a manager's printout has what the buyer could see then, and none of the desk's working" {
  set_time_limit(3m)
  play(() => {
    (Case { buyer, clerk, id, lot_id }, manager) = (december_case(), manager_named("marta"))
    clerk.send(Server.notices.add(lot_id, close_call()))
    manager.send(Server.notes.add(id, "Ask the consignor"))
    buyer.send(Server.messages.send(id, "Any news?"))
    manager.send(Server.casework.send_back(seen_by(manager, id), "Check the tape"))
    with_clerks = printing(manager, id).screen()
    for working in [
      "The notices and the bid",
      "19:30:00",
      "Circle of Malczewski",
      "Check the tape",
    ] {
      expect not with_clerks.contains(working)
    }

    clerk.send(Server.casework.submit(seen_by(clerk, id)))
    paper = printing(manager, id)
    expect paper.is_visible("The museum's expert examined it.")
    expect paper.texts(css(".timeline h3")) == ["Notice 1, online", "The bid, online"]
    expect paper.texts(css(".told mark")) == ["Circle of Malczewski"]
    expect paper.texts(css(".history blockquote")) == ["Any news?"]
    for working in [
      "Check the tape", "sent it back", "matched it", "entered the bid", "Check both times",
      "Ask the consignor",
    ] {
      expect not paper.screen().contains(working)
    }

    paper.set_printing(false)
    expect paper.is_visible("Check the tape") and paper.count(css(".caution")) == 1

    decide_as(manager, id, :rejected)
    clerk.send(Server.notices.strike(lot_id, 1, "It never went live"))
    decided = printing(manager, id)
    expect decided.texts(css(".told mark")) == ["Circle of Malczewski"]
    expect not decided.screen().contains("The timeline has changed")
  })
}

// A browser prints the title too. The statement's heading is worded for its reader, and links
// count as disabled while a dialog is open.
fn printed_lines(tab: BrowserTab) -> List<Text> {
  paper = tab.screen().replace("What basia says", "What you told us").replace(", disabled]", "]")
  paper.lines().map(it => Text(it)) + [tab.title()]
}

fn expect_only_hers(paper: BrowserTab, hers: [Text]) {
  expect paper.is_visible("History and messages") and paper.is_visible("Any news?")
  expect printed_lines(paper).filter(line => not hers.has(line)) == []
}

type Stage = sent_back | untraced | ready | decided | settling | reopened | withdrawn

// The button that opens a dialog at that stage.
table dialog_at(stage: Stage) -> Str? {
  :sent_back or :reopened => "Change the bid"
  :untraced or :ready     => "Send back to the clerks"
  :decided                => "Reopen"
  :settling               => "Strike out entry 1"
  :withdrawn              => none
}

fn take_to(stage: Stage, case: Case, manager: TestClient) {
  Case { buyer, clerk, id, lot_id } = case
  clerk.send(Server.notices.add(lot_id, close_call()))
  manager.send(Server.notes.add(id, "Ask the consignor"))
  buyer.send(Server.messages.send(id, "Any news?"))
  clerk.send(attaching(id))
  manager.send(Server.casework.send_back(seen_by(manager, id), "Check the tape"))
  match stage {
    :sent_back => {}
    :untraced => clerk.send(Server.casework.submit_untraced(seen_by(clerk, id), "No such paddle"))
    :withdrawn => buyer.send(Server.complaints.withdraw(id))
    :ready | :decided | :settling | :reopened =>
      clerk.send(Server.casework.submit(seen_by(clerk, id)))
  }

  if stage is :settling {
    uphold(manager, id, :reduction("3 000"))
    for amount in ["100", "200"] { clerk.send(paying(id, amount)) }
    manager.send(striking(id, 2))
  }

  if stage is not :decided | :reopened { return }
  decide_as(manager, id, :rejected)
  clerk.send(Server.notices.strike(lot_id, 1, "It never went live"))
  if stage is :reopened {
    manager.send(Server.decisions.reopen(seen_by(manager, id), "Sorry"))
  }
}

test "at every stage, each line that the staff print is on the buyer's own printout" {
  set_time_limit(5m)
  play(() => {
    // Her words for the lot differ from the catalog's, so its heading would give the match away.
    var said = not_malczewski()
    (said.lot.title, said.lot.sale) = ("The winter one", "December sale")
    (case, manager, stage) =
      (december_case(said: said, price: "12 400"), manager_named("marta"), each(Stage.all))
    for buyer in [copy case.buyer, joined("beata")] { _ = case.another(buyer) }
    take_to(stage, case, manager)
    hers = printed_lines(printing(case.buyer, case.id))
    manager.send(Server.people.set_disabled(id_of(manager, "basia"), true))
    for reader in [copy manager, copy case.clerk, hired_buyer("14")] {
      expect_only_hers(printing(reader, case.id), hers)
    }

    opener = dialog_at(stage) else return
    tab = manager.open_tab("/complaints/{case.id}", browser: "laptop")
    tab.click(opener)
    tab.set_printing(true)
    expect_only_hers(tab, hers)
  })
}
