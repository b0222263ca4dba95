// Follows the steps under "Trying it" in README.md, so change the two together.
import test_tabs { css, open_tab }
import server/scenarios { becomes_true }
import ./account { join_by_form, sign_in_by_form }
import ./forms { enter_notice, price_field, reasons_field }
import ./main { play }

with scenarios, test_tabs

test "README.md's example takes a complaint with two notices to its decision" {
  set_time_limit(2m)
  play(() => {
    hers = open_tab("/", browser: "private")
    join_by_form(hers, "Basia")
    hers.click("Make a complaint")
    hers.type("Sale", "Sztuka Dawna")
    hers.type("Day of the sale", "2026-12-10")
    hers.type("Title", "Patrol in Winter")
    hers.type("Lot number", "14")
    hers.click("Online")
    hers.type("The real maker", "A later copyist")
    hers.click("Send the complaint")

    tab = open_tab("/")
    sign_in_by_form(tab, "admin", "a-password")
    tab.click("Lot 14: Patrol in Winter")
    tab.click("Choose the lot")
    tab.click("It isn't on file: copy it from the catalog")
    tab.type("Maker", "Jacek Malczewski")
    tab.type("Date", "1912")
    tab.type("Material", "Oil on canvas")
    tab.type("Condition", "Good")
    tab.click("Save the lot")
    tab.click(css("button", text: "Enter the bid"))
    tab.click("Online")
    tab.type("Time in Warsaw", "19:30:00")
    tab.click("Save the bid")
    tab.click(css("button", text: "Enter the price"))
    tab.type(price_field, "12 400,00")
    tab.click("Save the price")

    tab.click("Open the timeline")
    enter_notice(tab, "Online", "12:00:00", "Studio of Malczewski")
    tab.click("Save the notice")
    enter_notice(tab, "Room", "19:00:00", "After Malczewski")
    tab.click("Save the notice")
    tab.click("Basia")
    expect tab.texts(css(".told mark")) == ["Studio of Malczewski"]
    expect tab.texts(css(".timeline .badge")) == ["Counts", "Another channel"]
    tab.click("Send to a manager")

    tab.click("Uphold")
    tab.click("Reduce the price")
    tab.type("Reduce it by, in zł", "3 000,00")
    tab.type(reasons_field, "You weren't told that it's a copy.")
    tab.click("Record the decision")
    expect becomes_true(15s, () => hers.is_visible("The complaint is upheld"))
    expect hers.texts(css(".settlement dd")) == ["3 000,00 zł", "0,00 zł", "3 000,00 zł"]
    hers.click("Open as a letter")
    expect hers.is_visible("You weren't told that it's a copy.")
    expect hers.texts(css(".told mark")) == ["Studio of Malczewski"]
  })
}
