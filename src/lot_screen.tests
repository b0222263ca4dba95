// A lot's screen, as a clerk uses it.
import test_tabs { css }
import server/scenarios { wait }
import ./forms { enter_notice }
import ./lots
import ./main { play }
import ./notices
import ./samples { about_maker, painting }
import ./stages { Case, checked_case, clerk_named }

with scenarios, test_tabs

test "notices are drawn in the order that they were given, each on its channel's lane" {
  play(() => {
    clerk = clerk_named("celina")
    tab = clerk.open_tab("/lots/{clerk.send(Server.lots.add(painting()))}")
    expect tab.texts(css(".facts dd"))
      == ["Wojciech Kossak", "1912", "Oil on canvas", "Good, unrestored"]
    enter_notice(tab, "Room", "19:05:30", "Studio of Kossak")
    tab.click("Save the notice")
    tab.click("Repeat notice 1")
    tab.click("Online")
    tab.type("Time in Warsaw", "09:00:00")
    tab.type("Date", "1920s")
    tab.click("Save the notice")

    expect tab.texts(css(".notice h3")) == ["Notice 2, online", "Notice 1, in the room"]
    expect tab.texts(css(".notice .when strong")) == ["09:00:00", "19:05:30"]
    expect tab.texts(css(".correction"))
      == ["Maker: Studio of Kossak", "Date: 1920s", "Maker: Studio of Kossak"]
    expect tab.texts(css(".lane-room .dot")) == ["1"]
      and tab.texts(css(".lane-online .dot")) == ["2"]
  })
}

test "a notice is entered once, whatever the network does" {
  play(() => {
    clerk = clerk_named("celina")
    tab = clerk.open_tab("/lots/{clerk.send(Server.lots.add(painting()))}")
    enter_notice(tab, "Room", "19:05:30", "Studio of Kossak")
    tab.set_network(each(:lost_request(1), :lost_reply(1), :repeat(5s)))
    tab.click("Save the notice")
    wait(45s)
    expect tab.count(css(".notice")) == 1 and not tab.is_visible("Save the notice")
  })
}

test "a time in October's repeated hour asks which it was" {
  play(() => {
    clerk = clerk_named("celina")
    tab = clerk.open_tab("/lots/{clerk.send(Server.lots.add(painting()))}")
    enter_notice(tab, "Online", "02:30:00", "Studio of Kossak")
    tab.type("Day", "2026-10-25")
    tab.type("The clocks showed that time twice. Which was it?", "winter")
    tab.click("Save the notice")
    expect tab.texts(css(".notice .when strong")) == ["02:30:00 CET"]
  })
}

test "a struck notice leaves the timeline, and stays on file with its reason" {
  play(() => {
    clerk = clerk_named("celina")
    id = clerk.send(Server.lots.add(painting()))
    clerk.send(Server.notices.add(id, about_maker("19:00", :room, "Studio")))
    clerk.send(Server.notices.add(id, about_maker("18:00", :room, "Follower")))
    tab = clerk.open_tab("/lots/{id}")
    tab.click("Strike out notice 1")
    tab.type("Reason", "That was for lot 15")
    tab.click("Strike it out")
    expect tab.texts(css(".notice h3")) == ["Notice 2, in the room"]
    expect tab.texts(css(".struck del, .struck p")) == ["Maker: Studio", "That was for lot 15"]
  })
}

test "a clerk fixes a copying mistake, and the earlier wording stays" {
  play(() => {
    clerk = clerk_named("celina")
    tab = clerk.open_tab("/lots/{clerk.send(Server.lots.add(painting()))}")
    tab.click("Fix a copying mistake")
    tab.type("Date", "1921")
    tab.type("What was copied wrongly?", "Swapped digits")
    tab.click("Save the entry")
    expect tab.texts(css(".facts dd"))[1] == "1921"
    tab.click("Swapped digits")
    expect tab.texts(css("details del")) == ["1912"] and tab.texts(css("details ins")) == ["1921"]
  })
}

test "the replay shows what each kind of bidder had been told, at each stage" {
  play(() => {
    clerk = clerk_named("celina")
    id = clerk.send(Server.lots.add(painting()))
    clerk.send(Server.notices.add(id, about_maker("19:00:01", :room, "Follower")))
    clerk.send(Server.notices.add(id, about_maker("19:00:00", :room, "Studio")))
    clerk.send(Server.notices.add(id, about_maker("19:00:00", :online, "Circle")))
    clerk.send(Server.notices.add(id, about_maker("18:00:00", :written, "Mistaken")))
    clerk.send(Server.notices.strike(id, 4, "Misheard"))
    tab = clerk.open_tab("/lots/{id}")
    (makers, kossak) = (css(".replay td:nth-child(2)"), "Wojciech Kossak")
    expect tab.texts(css(".replay td:first-child")) == ["Room", "Online", "Telephone", "Written"]
    expect tab.is_visible("For a bid after 18 Feb 2027, 19:00:01")
    expect tab.texts(makers) == ["Follower", "Circle", kossak, kossak]

    tab.type("Time of the bid", "1")
    expect tab.is_visible("For a bid after 18 Feb 2027, 19:00:00, and up to 18 Feb 2027, 19:00:01")
    expect tab.texts(css(".replay mark")) == ["Studio", "Circle"]
    tab.type("Time of the bid", "0")
    expect tab.is_visible("For a bid up to 18 Feb 2027, 19:00:00")
    expect tab.texts(makers) == [kossak, kossak, kossak, kossak]
  })
}

test "each channel's name is level with the wording in its row" {
  play(() => {
    Case { clerk, lot_id, .. } = checked_case()
    tab = clerk.open_tab("/lots/{lot_id}")
    names = tab.bounding_boxes(css(".replay .channel span"))
    dates = tab.bounding_boxes(css(".replay td:nth-child(3) span"))
    expect names.size == 4
    for i, name in names {
      expect (name.y + name.height / 2.0 - dates[i].y - dates[i].height / 2.0).abs() < 1.0
    }
  })
}
