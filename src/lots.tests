import test_tabs { css }
import server/scenarios { TestClient }
import ./account { joined }
import ./main { play }
import ./people { invited }
import ./samples { painting }

pub fn clerk_named(name: Str) -> TestClient { invited(name, :clerk).0 }

test "a clerk enters a lot from the catalog" with scenarios, test_tabs {
  play(() => {
    tab = clerk_named("celina").open_tab("/lots")
    expect tab.is_visible("No lots are on file yet.")
    tab.click("Add a lot")
    for (label, text) in [
      ("Sale", "Sztuka Dawna"),
      ("Day of the sale", "2027-02-18"),
      ("Lot number", "14"),
      ("Title", "Patrol in Winter"),
      ("Maker", "Wojciech Kossak"),
      ("Date", "1912"),
      ("Material", "Oil on canvas"),
      ("Condition", "Good, unrestored"),
    ] {
      tab.type(label, text)
    }

    tab.click("Save the lot")
    tab.visit("/lots")
    expect tab.texts(css("tbody td"))
      == ["Patrol in Winter", "Wojciech Kossak", "14", "Sztuka Dawna", "18 Feb 2027"]
  })
}

test "a lot is on file only once, however its sale is typed" with scenarios {
  play(() => {
    clerk = clerk_named("celina")
    _ = clerk.send(Server.lots.add(painting()))
    var again = painting()
    again.heading.sale = " SZTUKA dawna"
    expect clerk.send(Server.lots.add(again)) fails e and e.message.contains("already on file")
    again.heading.number = "14A"
    _ = clerk.send(Server.lots.add(again))
  })
}

test "a buyer can't list lots or add one" with scenarios {
  play(() => {
    buyer = joined("basia")
    expect buyer.send(Server.lots.list()) fails e and e.kind is :forbidden
    expect buyer.send(Server.lots.add(painting())) fails e and e.kind is :forbidden
  })
}
