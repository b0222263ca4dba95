// A lot's screen, as a clerk uses it.
import test_tabs { BrowserTab, css }
import server/scenarios { TestClient, wait }
import ../share/catalog { Heading, LotNumber, Name }
import ./account { signed_in }
import ./case_file
import ./forms { add_lot_by_form }
import ./lots
import ./main { play }
import ./samples { about_maker, december, malczewski, painting }
import ./notices
import ./other_complaints
import ./stages { Case, checked_case, clerk_named, priced_case }
import ./steps { uphold }

with scenarios, test_tabs

fn enter_notice(tab: BrowserTab, channel: Str, clock: Str, maker: Str) {
  tab.click("Enter a notice")
  tab.click(channel)
  tab.type("Time in Warsaw", clock)
  tab.type("Maker", maker)
}

test "notices are drawn in the order that they were given, each on its channel's lane" {
  play(() => {
    clerk = clerk_named("celina")
    tab = clerk.open_tab("/lots/{clerk.send(Server.lots.add(painting()))}")
    expect tab.texts(css(".facts dd"))
      == ["Wojciech Kossak", "1912", "Oil on canvas", "Good, unrestored"]
    enter_notice(tab, "Room", "19:05:30", "Studio of Kossak")
    tab.click("Save the notice")
    tab.click("Repeat notice 1")
    tab.click("Online")
    tab.type("Time in Warsaw", "09:00:00")
    tab.type("Date", "1920s")
    tab.click("Save the notice")

    expect tab.texts(css(".notice h3")) == ["Notice 2, online", "Notice 1, in the room"]
    expect tab.texts(css(".notice .when strong")) == ["09:00:00", "19:05:30"]
    expect tab.texts(css(".correction"))
      == ["Maker: Studio of Kossak", "Date: 1920s", "Maker: Studio of Kossak"]
    expect tab.texts(css(".lane-room .dot")) == ["1"]
      and tab.texts(css(".lane-online .dot")) == ["2"]
  })
}

test "a notice is entered once, whatever the network does" {
  play(() => {
    clerk = clerk_named("celina")
    tab = clerk.open_tab("/lots/{clerk.send(Server.lots.add(painting()))}")
    enter_notice(tab, "Room", "19:05:30", "Studio of Kossak")
    tab.set_network(each(:lost_request(1), :lost_reply(1), :repeat(5s)))
    tab.click("Save the notice")
    wait(45s)
    expect tab.count(css(".notice")) == 1 and not tab.is_visible("Save the notice")
  })
}

test "a time in October's repeated hour asks which it was" {
  play(() => {
    clerk = clerk_named("celina")
    tab = clerk.open_tab("/lots/{clerk.send(Server.lots.add(painting()))}")
    enter_notice(tab, "Online", "02:30:00", "Studio of Kossak")
    tab.type("Day", "2026-10-25")
    tab.type("The clocks showed that time twice. Which was it?", "winter")
    tab.click("Save the notice")
    expect tab.texts(css(".notice .when strong")) == ["02:30:00 CET"]
  })
}

test "a struck notice leaves the timeline, and stays on file with its reason" {
  play(() => {
    clerk = clerk_named("celina")
    id = clerk.send(Server.lots.add(painting()))
    clerk.send(Server.notices.add(id, about_maker("19:00", :room, "Studio")))
    clerk.send(Server.notices.add(id, about_maker("18:00", :room, "Follower")))
    tab = clerk.open_tab("/lots/{id}")
    tab.click("Strike out notice 1")
    tab.type("Reason", "That was for lot 15")
    tab.click("Strike it out")
    expect tab.texts(css(".notice h3")) == ["Notice 2, in the room"]
    expect tab.texts(css(".struck del, .struck p")) == ["Maker: Studio", "That was for lot 15"]
  })
}

test "a clerk fixes a copying mistake, and the earlier wording stays" {
  play(() => {
    clerk = clerk_named("celina")
    tab = clerk.open_tab("/lots/{clerk.send(Server.lots.add(painting()))}")
    tab.click("Fix a copying mistake")
    tab.type("Date", "1921")
    tab.type("What was copied wrongly?", "Swapped digits")
    tab.click("Save the entry")
    expect tab.texts(css(".facts dd"))[1] == "1921"
    tab.click("Swapped digits")
    expect tab.texts(css("details del")) == ["1912"] and tab.texts(css("details ins")) == ["1921"]
  })
}

test "the replay shows what each kind of bidder had been told, at each stage" {
  play(() => {
    clerk = clerk_named("celina")
    id = clerk.send(Server.lots.add(painting()))
    clerk.send(Server.notices.add(id, about_maker("19:00:01", :room, "Follower")))
    clerk.send(Server.notices.add(id, about_maker("19:00:00", :room, "Studio")))
    clerk.send(Server.notices.add(id, about_maker("19:00:00", :online, "Circle")))
    clerk.send(Server.notices.add(id, about_maker("18:00:00", :written, "Mistaken")))
    clerk.send(Server.notices.strike(id, 4, "Misheard"))
    tab = clerk.open_tab("/lots/{id}")
    (makers, kossak) = (css(".replay td:nth-child(2)"), "Wojciech Kossak")
    expect tab.texts(css(".replay td:first-child")) == ["Room", "Online", "Telephone", "Written"]
    expect tab.is_visible("For a bid after 18 Feb 2027, 19:00:01")
    expect tab.texts(makers) == ["Follower", "Circle", kossak, kossak]

    tab.type("Time of the bid", "1")
    expect tab.is_visible("For a bid after 18 Feb 2027, 19:00:00, and up to 18 Feb 2027, 19:00:01")
    expect tab.texts(css(".replay mark")) == ["Studio", "Circle"]
    tab.type("Time of the bid", "0")
    expect tab.is_visible("For a bid up to 18 Feb 2027, 19:00:00")
    expect tab.texts(makers) == [kossak, kossak, kossak, kossak]
  })
}

const first_sales_lot = "Lot 14: Patrol in Winter, Sztuka Dawna, 10 Dec 2026"

// Only lot 14 of 10 December is on file, and the clerk presses Save for another.
fn adding_beside_14(clerk: TestClient, sale: Name, day: Int, number: LotNumber) -> BrowserTab {
  _ = clerk.send(Server.lots.add(malczewski()))
  var entry = painting()
  entry.heading = Heading { sale, held_on: december(day), number, title: "Harvest" }
  tab = clerk.open_tab("/lots")
  add_lot_by_form(tab, entry)
  tab
}

test "a clerk is shown another sale's lot of that day and number, and can still add theirs" {
  play(() => {
    clerk = clerk_named("celina")
    tab = adding_beside_14(clerk, "Aukcja Sztuki Dawnej", 10, each("14", "014"))
    expect clerk.send(Server.lots.list()).size == 1
    expect tab.texts(css(".namesakes a")) == [first_sales_lot]

    tab.click(css(".namesakes input"))
    tab.click("Save the lot")
    expect clerk.send(Server.lots.list()).map(it => it.heading.sale)
      == ["Sztuka Dawna", "Aukcja Sztuki Dawnej"]
  })
}

test "so is one who corrects a lot's number to that, but not when they later fix its wording" {
  play(() => {
    clerk = clerk_named("celina")
    var other = malczewski(number: "41")
    other.heading.sale = "Aukcja Sztuki Dawnej"
    (_, id) = (clerk.send(Server.lots.add(malczewski())), clerk.send(Server.lots.add(other)))
    tab = clerk.open_tab("/lots/{id}")
    tab.click("Fix a copying mistake")
    tab.type("Lot number", "14")
    tab.type("What was copied wrongly?", "Swapped digits")
    tab.click("Save the entry")
    expect clerk.send(Server.lots.one(id)).entry == other
    expect tab.texts(css(".namesakes a")) == [first_sales_lot]
    tab.click(css(".namesakes input"))
    tab.click("Save the entry")

    tab.click("Fix a copying mistake")
    tab.type("Date", "1921")
    tab.type("What was copied wrongly?", "More swapped digits")
    tab.click("Save the entry")
    saved = clerk.send(Server.lots.one(id)).entry
    expect saved.heading.number == "14" and saved.wording.date == "1921"
  })
}

test "a clerk is shown a lot within seven days whose number has the same digits, of any sale" {
  set_time_limit(2m)
  play(() => {
    (day, number) =
      each((3, "14"), (11, "14"), (17, "14"), (10, "nr 14"), (10, "Lot 014"), (10, "14A"))
    clerk = clerk_named("celina")
    tab = adding_beside_14(clerk, each("Sztuka Dawna", "Grafika"), day, number)
    expect clerk.send(Server.lots.list()).size == 1
    expect tab.texts(css(".namesakes a")) == [first_sales_lot]
    tab.click(css(".namesakes input"))
    tab.click("Save the lot")
    expect clerk.send(Server.lots.list()).size == 2
  })
}

test "a lot that's further off or has other digits needs no tick, and the same lot is refused" {
  play(() => {
    (day, number) = each((2, "14"), (18, "14"), (10, "41"), (10, "140"), (10, "014"))
    clerk = clerk_named("celina")
    tab = adding_beside_14(clerk, "Sztuka Dawna", day, number)
    expect tab.count(css(".namesakes")) == 0
    expect tab.is_visible("That lot of that sale is already on file.") == (number == "014")
    expect clerk.send(Server.lots.list()).size == if number == "014" { 1 } else { 2 }
  })
}

test "a corrected number is warned of too, and the lot that's ticked as different has its own money" {
  play(() => {
    (case, admin) = (priced_case(), signed_in("admin"))
    uphold(admin, case.id, :refund)
    var other = malczewski(number: "41")
    other.heading.held_on.day = 11
    lot_id = case.clerk.send(Server.lots.add(other))
    tab = case.clerk.open_tab("/lots/{lot_id}")
    tab.click("Fix a copying mistake")
    tab.type("Lot number", "14")
    tab.type("What was copied wrongly?", "Swapped digits")
    tab.click("Save the entry")
    expect admin.send(Server.lots.one(lot_id)).entry == other
    expect tab.texts(css(".namesakes a")) == [first_sales_lot]
    tab.click(css(".namesakes input"))
    tab.click("Save the entry")

    tab.click("Fix a copying mistake")
    tab.type("Title", "Patrol")
    tab.type("What was copied wrongly?", "The title")
    expect tab.count(css(".namesakes")) == 0
    tab.click("Save the entry")
    expect admin.send(Server.lots.one(lot_id)).entry.heading.label() == "Lot 14: Patrol"

    id = Case { ..case, lot_id }.another(case.buyer)
    expect admin.send(Server.case_file.one(id)).offer?.available == 12_400
    expect admin.send(Server.other_complaints.of(id)).on_screen is none

    // A lot whose day is corrected isn't warned of itself.
    tab.click("Fix a copying mistake")
    tab.type("Day of the sale", "2026-12-12")
    expect tab.texts(css(".namesakes a")) == [first_sales_lot]
  })
}

test "each channel's name is level with the wording in its row" {
  play(() => {
    Case { clerk, lot_id, .. } = checked_case()
    tab = clerk.open_tab("/lots/{lot_id}")
    names = tab.bounding_boxes(css(".replay .channel span"))
    dates = tab.bounding_boxes(css(".replay td:nth-child(3) span"))
    expect names.size == 4
    for i, name in names {
      expect (name.y + name.height / 2.0 - dates[i].y - dates[i].height / 2.0).abs() < 1.0
    }
  })
}
