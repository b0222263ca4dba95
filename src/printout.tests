// What a complaint's screen prints. The staff may hand that to its buyer.
import test_tabs { BrowserTab, css }
import server/scenarios { TestClient }
import ../share/notice { Corrections }
import ./casework { Case, december_case, seen_by }
import ./decisions { decide_as, manager_named }
import ./main { play }
import ./messages
import ./notes
import ./notices { NewNotice }
import ./samples { reading }

with scenarios, test_tabs

fn printing(reader: TestClient, id: Str) -> BrowserTab {
  tab = reader.open_tab("/complaints/{id}")
  tab.set_printing(true)
  tab
}

// An online notice, 30 seconds before the bid.
fn close_call() -> NewNotice {
  NewNotice {
    given: reading("19:29:30", day: "2026-12-10"),
    channel: :online,
    corrections: Corrections { maker: "Circle of Malczewski" },
  }
}

test "a manager's printout has what the buyer could see then, and none of the desk's working" {
  set_time_limit(3m)
  play(() => {
    (Case { buyer, clerk, id, lot_id }, manager) = (december_case(), manager_named("marta"))
    clerk.send(Server.notices.add(lot_id, close_call()))
    manager.send(Server.notes.add(id, "Ask the consignor"))
    buyer.send(Server.messages.send(id, "Any news?"))
    manager.send(Server.casework.send_back(seen_by(manager, id), "Check the tape"))
    with_clerks = printing(manager, id).screen()
    for working in [
      "The notices and the bid",
      "19:30:00",
      "Circle of Malczewski",
      "Check the tape",
    ] {
      expect not with_clerks.contains(working)
    }

    clerk.send(Server.casework.submit(seen_by(clerk, id)))
    paper = printing(manager, id)
    expect paper.is_visible("The museum's expert examined it.")
    expect paper.texts(css(".timeline h3")) == ["Notice 1, online", "The bid, online"]
    expect paper.texts(css(".told mark")) == ["Circle of Malczewski"]
    expect paper.texts(css(".history blockquote")) == ["Any news?"]
    for working in [
      "Check the tape", "sent it back", "matched it", "entered the bid", "Check both times",
      "Ask the consignor",
    ] {
      expect not paper.screen().contains(working)
    }

    paper.set_printing(false)
    expect paper.is_visible("Check the tape") and paper.count(css(".caution")) == 1

    decide_as(manager, id, :rejected)
    clerk.send(Server.notices.strike(lot_id, 1, "It never went live"))
    decided = printing(manager, id)
    expect decided.texts(css(".told mark")) == ["Circle of Malczewski"]
    expect not decided.screen().contains("The timeline has changed")
  })
}
