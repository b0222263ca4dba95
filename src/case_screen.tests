// A complaint's screen, up to the point where a manager decides.
import test_tabs { css, open_blank_tab }
import server/scenarios { becomes_true }
import ../share/notice { Corrections }
import ./account { joined, sign_in_by_form }
import ./main { play }
import ./notices { NewNotice }
import ./samples { about_maker }
import ./stages { Case, checked_case, clerk_named, ready_case }
import ./steps { complaint_by, enter_bid }

with scenarios, test_tabs

test "a clerk copies the lot, enters the bid and sends it on, while the buyer watches" {
  play(() => {
    buyer = joined("basia")
    address = "/complaints/{complaint_by(buyer)}"
    (tab, buyers_tab) = (clerk_named("celina").open_tab(address), buyer.open_tab(address))
    tab.click("Choose the lot")
    tab.click("It isn't on file: copy it from the catalog")
    expect tab.value("Title") == "Patrol in Winter"
    for label in ["Maker", "Date", "Material", "Condition"] { tab.type(label, "Its {label}") }
    tab.click("Save the lot")
    tab.click(css("button", text: "Enter the bid"))
    tab.click("Online")
    tab.type("Time in Warsaw", "19:10:05")
    tab.click("Save the bid")
    expect tab.is_visible("Placed online, 18 Feb 2027, 19:10:05")
    expect buyers_tab.count(css(".comparison, .checklist")) == 0

    tab.click("Send to a manager")
    expect becomes_true(15s, () => buyers_tab.is_visible("With a manager"))
    expect buyers_tab.texts(css("td.told"))
      == ["Its Maker", "Its Date", "Its Material", "Its Condition"]
    expect not buyers_tab.is_visible("Send back to the clerks")
  })
}

test "the screen says what was told, and why each correction counts or doesn't" {
  play(() => {
    Case { clerk, id, lot_id, .. } = checked_case()
    both = Corrections { maker: "Circle", date: "1920s" }
    clerk.send(Server.notices.add(lot_id, NewNotice {
      ..about_maker("09:00", :online, "-"),
      corrections: both,
    }))

    clerk.send(Server.notices.add(lot_id, about_maker("19:10:00", :online, "Forgery")))
    tab = clerk.open_tab("/complaints/{id}")

    expect tab.texts(css(".comparison td:nth-child(2)"))
      == ["Wojciech Kossak", "1912", "Oil on canvas", "Good, unrestored"]
    expect tab.texts(css(".told .wording"))
      == ["Studio", "1920s", "Oil on canvas", "Good, unrestored"]
    expect tab.texts(css(".told small"))
      == ["Notice 1, 18 Feb 2027, 12:00:00", "Notice 3, 18 Feb 2027, 09:00:00"]
    expect tab.texts(css(".comparison td:nth-child(4)"))
      == ["A pupil's work", "Not disputed", "Not disputed", "Not disputed"]
    expect tab.texts(css(".timeline h3")) == [
      "Notice 3, online",
      "Notice 1, online",
      "Notice 2, in the room",
      "The bid, online",
      "Notice 4, online",
    ]
    expect tab.texts(css(".timeline .badge"))
      == ["Replaced by a later notice", "Counts", "Counts", "Another channel", "Not before the bid"]
    expect tab.texts(css(".idle .dot")) == ["2", "4"]
      and tab.count(css(".bid .lane-online .dot")) == 1
    expect tab.texts(css(".caution"))
      == ["Notice 4 came in the same second as the bid. Check both times."]
  })
}

test "the staff are warned of a close call, a wrong day and a channel that the buyer disputes" {
  play(() => {
    Case { clerk, id, .. } = checked_case()
    tab = clerk.open_tab("/complaints/{id}")
    enter_bid(clerk, id, "19:05:20", :online)  // The room's notice is no close call for this bid.
    tab.reload()
    expect tab.count(css(".caution")) == 0
    enter_bid(clerk, id, "19:05:20", :room)
    tab.reload()
    expect tab.texts(css(".caution")) == [
      "The buyer says that they bid online, but the bid was entered as in the room.",
      "Notice 2 came 20 seconds before the bid. Check both times.",
    ]

    enter_bid(clerk, id, "19:05:20", :room, day: "2026-02-18")
    tab.reload()
    expect tab.texts(css(".caution"))[1..]
      == ["The bid isn't dated on the day of the sale, 18 Feb 2027."]
  })
}

test "a clerk takes a complaint back, and corrects its bid" {
  play(() => {
    Case { clerk, id, .. } = ready_case()
    tab = clerk.open_tab("/complaints/{id}")
    tab.click("Send back to the clerks")
    tab.type("Reason", "I misread the log")
    tab.click("Send it back")
    expect tab.texts(css(".history blockquote")) == ["Source: Paddle 212", "I misread the log"]
    tab.click("Change the bid")
    tab.click("Room")
    tab.click("Save the bid")
    expect tab.is_visible("Placed in the room, 18 Feb 2027, 19:10:00")
    expect tab.texts(css(".told mark")) == ["Follower"]
  })
}

test "times are Warsaw's, wherever the reader is" {
  play(() => {
    (Case { id, .. }, tab) = (ready_case(), open_blank_tab())
    tab.set_time_zone("Asia/Tokyo")
    tab.visit("/complaints/{id}")
    sign_in_by_form(tab, "basia", "a-password")
    expect tab.texts(css(".bid .when > *")) == ["19:10:00", "18 Feb 2027"]
  })
}

test "a reason that's blank or too long is refused at its field, and what was typed stays" {
  set_time_limit(2m)
  play(() => {
    (Case { clerk, id, .. }, typed) = (ready_case(), each(" ", "x".repeat(4_001)))
    tab = clerk.open_tab("/complaints/{id}")
    tab.click("Send back to the clerks")
    tab.type("Reason", typed)
    tab.click("Send it back")
    expect tab.is_visible("Give a reason, in up to 4,000 characters.")
    expect tab.value("Reason") == typed
  })
}

test "a bid's source stays in the history after a clerk has replaced it" {
  play(() => {
    Case { clerk, id, .. } = checked_case()
    tab = clerk.open_tab("/complaints/{id}")
    tab.click("Change the bid")
    tab.type("Source, which the buyer can read", "Paddle 121")
    tab.click("Save the bid")
    expect tab.texts(css(".history blockquote")) == ["Source: Paddle 212", "Source: Paddle 121"]
  })
}

test "on a phone, an undisputed detail takes less room, and still says what was told" {
  play(() => {
    Case { clerk, id, lot_id, .. } = checked_case()
    of_date = Corrections { date: "1920s" }
    clerk.send(Server.notices.add(lot_id, NewNotice {
      ..about_maker("09:00", :online, "-"),
      corrections: of_date,
    }))

    tab = clerk.open_tab("/complaints/{id}")
    tab.resize(390, 800)
    heights = tab.bounding_boxes(css(".comparison tbody tr")).map(it => it.height)
    expect heights[1] < heights[0] and heights[2] < heights[0] / 2.0
    expect tab.texts(css(".comparison .wording")) == [
      "Wojciech Kossak", "Studio", "A pupil's work", "1912", "1920s", "Oil on canvas",
      "Good, unrestored",
    ]
  })
}
