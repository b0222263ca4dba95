import test_tabs { css }
import server/scenarios { becomes_true }
import ./account { joined }
import ./complaints
import ./main { play }
import ./stages { Case, manager_named, ready_case }
import ./steps { complaint_by, decide_as }

with scenarios

test "a buyer's message stays in the desk's tray until it's answered, even after a decision"
    with test_tabs {
  play(() => {
    Case { buyer, clerk, id, .. } = ready_case()
    decide_as(manager_named("marta"), id, :rejected)
    (hers, desk) = (buyer.open_tab("/complaints/{id}"), clerk.open_tab("/"))
    expect desk.is_visible("To do (0)")
    hers.type("Write to the desk", "I bid by telephone.")
    hers.click("Send the message")
    expect becomes_true(15s, () => desk.is_visible("To do (1)")) and desk.is_visible("Buyer wrote")

    desk.click("Lot 14: Patrol in Winter")
    desk.type("Write to basia", "We will check the log.")
    desk.click("Send the message")
    expect becomes_true(15s, () => hers.count(css("blockquote")) == 2)
    expect hers.texts(css("blockquote")) == ["I bid by telephone.", "We will check the log."]
    desk.visit("/")
    expect desk.is_visible("To do (0)")
  })
}

test "a decision answers what the buyer wrote before it" {
  play(() => {
    Case { buyer, clerk, id, .. } = ready_case()
    buyer.send(Server.messages.send(id, "Any news?"))
    expect clerk.send(Server.complaints.list())[0].awaits_reply
    decide_as(manager_named("marta"), id, :upheld)
    expect not clerk.send(Server.complaints.list())[0].awaits_reply
  })
}

test "a stranger can't write in a complaint, and its buyer can't write without end" {
  play(() => {
    buyer = joined("basia")
    writing = Server.messages.send(complaint_by(buyer), "Hello")
    expect joined("borys").send(writing) fails e and e.kind is :not_found
    for _ in 1..100 { buyer.send(writing) }  // Making the complaint was the first line.
    expect buyer.send(writing) fails e and e.message.contains("any more messages")
  })
}
