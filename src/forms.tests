// Filling in the page's forms and reading them back, for the scenes that share one.
import test_tabs { BrowserTab, css }
import server/scenarios { TestClient }
import ../share/catalog { CatalogEntry, Detail }

// ## A lot

// Fills in "Add a lot" from the list of lots, and presses Save.
pub fn add_lot_by_form(tab: BrowserTab, entry: CatalogEntry) {
  tab.click("Add a lot")
  tab.type("Sale", entry.heading.sale)
  tab.type("Day of the sale", "{entry.heading.held_on}")
  tab.type("Lot number", entry.heading.number)
  tab.type("Title", entry.heading.title)
  for detail in Detail.all { tab.type(detail.label, entry.wording.of(detail)) }
  tab.click("Save the lot")
}

// Changes one field of "Fix a copying mistake", on a lot's screen, and leaves it to be saved.
pub fn begin_correcting(tab: BrowserTab, label: Str, text: Str) {
  tab.click("Fix a copying mistake")
  tab.type(label, text)
  tab.type("What was copied wrongly?", "A slip")
}

// Fills in "Enter a notice", on a lot's screen, and leaves it to be saved.
pub fn enter_notice(tab: BrowserTab, channel: Str, clock: Str, maker: Str) {
  tab.click("Enter a notice")
  tab.click(channel)
  tab.type("Time in Warsaw", clock)
  tab.type("Maker", maker)
}

// ## A price

pub const price_field = "The invoice's total, in zł"

// ## A decision

pub const reasons_field = "Reasons, which the buyer will read"

pub fn begin_upholding(manager: TestClient, id: Str) -> BrowserTab {
  tab = manager.open_tab("/complaints/{id}")
  tab.click("Uphold")
  tab.type(reasons_field, "It isn't by him.")
  tab
}

pub fn begin_rejecting(tab: BrowserTab) {
  tab.click("Reject")
  tab.type(reasons_field, "No evidence")
}

pub fn remedies_in(tab: BrowserTab) -> List<Text> { tab.texts(css(".remedies label")) }

pub fn refund_of(sum: Str) -> Text { "Refund {sum} zł, and take the lot back" }

// The price and the remedy, as that decision's letter gives them.
pub fn terms_of(reader: TestClient, id: Str, number: Int = 1) -> List<Text> {
  reader.open_tab("/complaints/{id}/decisions/{number}").texts(css(".verdict dd"))
}
