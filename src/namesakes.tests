// The warning that a lot which is being added or corrected may already be on file. lots.tests has
// what the server refuses by itself.
import test_tabs { BrowserTab, css }
import server/scenarios { TestClient }
import ../share/catalog { Heading, LotNumber, Name }
import ./account { signed_in }
import ./case_file
import ./forms { add_lot_by_form, begin_correcting }
import ./lots
import ./main { play }
import ./other_complaints
import ./samples { december, malczewski, painting }
import ./stages { Case, clerk_named, upheld_case }

with scenarios, test_tabs

const first_sales_lot = "Lot 14: Patrol in Winter, Sztuka Dawna, 10 Dec 2026"

// Only lot 14 of 10 December is on file, and the clerk presses Save for another.
fn adding_beside_14(clerk: TestClient, sale: Name, day: Int, number: LotNumber) -> BrowserTab {
  _ = clerk.send(Server.lots.add(malczewski()))
  var entry = painting()
  entry.heading = Heading { sale, held_on: december(day), number, title: "Harvest" }
  tab = clerk.open_tab("/lots")
  add_lot_by_form(tab, entry)
  tab
}

test "a new lot needs a tick beside one of any sale, within seven days and with the same digits" {
  set_time_limit(2m)
  play(() => {
    (day, number) = each(
      (3, "14"),
      (11, "14"),
      (17, "14"),
      (10, "nr 14"),
      (10, "Lot 014"),
      (10, "14A"),
      (10, "14"),
      (10, "014"),
    )

    // In the same sale, the last two would be the lot itself.
    is_same_day_and_number = day == 10 and (number == "14" or number == "014")
    sale: Name = if is_same_day_and_number {
      "Aukcja Sztuki Dawnej"
    } else {
      each("Sztuka Dawna", "Grafika")
    }

    clerk = clerk_named("celina")
    tab = adding_beside_14(clerk, sale, day, number)
    expect clerk.send(Server.lots.list()).size == 1
    expect tab.texts(css(".namesakes a")) == [first_sales_lot]
    tab.click(css(".namesakes input"))
    tab.click("Save the lot")
    expect clerk.send(Server.lots.list()).map(it => it.heading.sale) == ["Sztuka Dawna", sale]
  })
}

test "a lot that's further off or has other digits needs no tick, and the same lot is refused" {
  play(() => {
    (day, number) = each((2, "14"), (18, "14"), (10, "41"), (10, "140"), (10, "014"))
    clerk = clerk_named("celina")
    tab = adding_beside_14(clerk, "Sztuka Dawna", day, number)
    expect tab.count(css(".namesakes")) == 0
    expect tab.is_visible("That lot of that sale is already on file.") == (number == "014")
    expect clerk.send(Server.lots.list()).size == if number == "014" { 1 } else { 2 }
  })
}

test "a corrected number needs a tick beside a namesake, and that lot then has its own money" {
  set_time_limit(2m)
  play(() => {
    (case, admin) = (upheld_case(:refund), signed_in("admin"))
    var other = malczewski(number: "41")
    (other.heading.sale, other.heading.held_on) =
      each(("Sztuka Dawna", december(11)), ("Aukcja Sztuki Dawnej", december(10)))
    lot_id = case.clerk.send(Server.lots.add(other))
    tab = case.clerk.open_tab("/lots/{lot_id}")
    begin_correcting(tab, "Lot number", "14")
    tab.click("Save the entry")
    expect admin.send(Server.lots.one(lot_id)).entry == other
    expect tab.texts(css(".namesakes a")) == [first_sales_lot]
    tab.click(css(".namesakes input"))
    tab.click("Save the entry")

    // Neither its title nor its wording needs another tick.
    for (label, text) in [("Title", "Patrol"), ("Date", "1921")] {
      begin_correcting(tab, label, text)
      expect tab.count(css(".namesakes")) == 0
      tab.click("Save the entry")
    }

    saved = admin.send(Server.lots.one(lot_id)).entry
    expect saved.heading.label() == "Lot 14: Patrol" and saved.wording.date == "1921"

    id = Case { ..case, lot_id }.another(case.buyer)
    expect admin.send(Server.case_file.one(id)).offer?.available == 12_400
    expect admin.send(Server.other_complaints.of(id)).on_screen is none

    // A lot whose day is corrected isn't warned of itself.
    begin_correcting(tab, "Day of the sale", "2026-12-12")
    expect tab.texts(css(".namesakes a")) == [first_sales_lot]
  })
}

test "a new lot needs a tick for each namesake, and a leading zero that's added later needs none" {
  play(() => {
    clerk = clerk_named("celina")
    for (day, number) in [(3, "14"), (17, "14A")] {
      var entry = malczewski(number: number)
      entry.heading.held_on = december(day)
      _ = clerk.send(Server.lots.add(entry))
    }

    tab = clerk.open_tab("/lots")
    add_lot_by_form(tab, malczewski())
    expect tab.texts(css(".namesakes a")) == [
      "Lot 14: Patrol in Winter, Sztuka Dawna, 3 Dec 2026",
      "Lot 14A: Patrol in Winter, Sztuka Dawna, 17 Dec 2026",
    ]
    for lot in clerk.send(Server.lots.list()) {
      expect clerk.send(Server.lots.list()).size == 2
      tab.click(css(".namesakes input[value='{lot.id}']"))
      tab.click("Save the lot")
    }

    begin_correcting(tab, "Lot number", "014")
    expect tab.count(css(".namesakes")) == 0
    tab.click("Save the entry")
    expect clerk.send(Server.lots.list()).map(it => it.heading.number) == ["14", "14A", "014"]
  })
}
