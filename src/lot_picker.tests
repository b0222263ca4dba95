// The dialog "Choose the lot", in which a clerk matches a complaint.
import test_tabs { BrowserTab, css }
import server/scenarios
import ../share/catalog { CatalogEntry, LotNumber }
import ./account { joined }
import ./complaints
import ./lots
import ./main { play }
import ./samples { malczewski, not_malczewski, painting, reading }
import ./stages { clerk_named }
import ./steps { complaint_by }

with scenarios, test_tabs

test "the picker offers the lot that the buyer named, and the lot links back" {
  play(() => {
    (id, clerk) = (complaint_by(joined("basia")), clerk_named("celina"))
    var other = painting()
    other.heading.number = "141"
    var older = painting()
    (older.heading.title, older.heading.held_on) =
      ("Żniwa", reading("12:00", day: "2026-12-10").day)
    for entry in [older, painting(), other] { _ = clerk.send(Server.lots.add(entry)) }
    tab = clerk.open_tab("/complaints/{id}")
    expect tab.is_visible("basia@example.com")
    tab.click("Choose the lot")
    tab.click("Match this lot")
    expect tab.is_visible("Lot 14: Patrol in Winter, of Sztuka Dawna")
    tab.click("Open the timeline")
    tab.click("basia")
    expect tab.address() == "/complaints/{id}"

    tab.click("Change the lot")
    tab.type("Lot on file", "zniwa 14")
    expect tab.texts(css("[role=option]")) == ["Lot 14: Żniwa, Sztuka Dawna, 10 Dec 2026"]
  })
}

test "the picker finds a lot whose number is typed with a leading zero" {
  play(() => {
    id = joined("basia").send(Server.complaints.file(not_malczewski(number: "014")))
    clerk = clerk_named("celina")
    for number in ["14", "140"] { _ = clerk.send(Server.lots.add(malczewski(number: number))) }
    tab = clerk.open_tab("/complaints/{id}")
    tab.click("Choose the lot")
    tab.click("Match this lot")
    expect tab.is_visible("Lot 14: Patrol in Winter, of Sztuka Dawna")

    tab.click("Change the lot")
    tab.type("Lot on file", "0140")
    expect tab.texts(css("[role=option]"))
      == ["Lot 140: Patrol in Winter, Sztuka Dawna, 10 Dec 2026"]
  })
}

// ## When more lots match than it lists

fn print_numbered(number: LotNumber) -> CatalogEntry {
  var entry = malczewski(number: number)
  (entry.heading.sale, entry.heading.held_on.day) = ("Grafika", 17)
  entry
}

// Puts the lots on file in this order.
fn picker_with(entries: [CatalogEntry]) -> BrowserTab {
  (id, clerk) = (complaint_by(joined("basia")), clerk_named("celina"))
  var ids = List<Text>()
  for entry in entries {
    ids.push(clerk.send(Server.lots.add(entry, distinct_from: ids)))
  }

  tab = clerk.open_tab("/complaints/{id}")
  tab.click("Choose the lot")
  tab
}

fn offered_for(tab: BrowserTab, search: Str) -> List<Text> {
  tab.type("Lot on file", search)
  tab.texts(css("[role=option]"))
}

fn word_of_more(tab: BrowserTab) -> List<Text> { tab.texts(css(".cut-short")) }

test "the picker puts the lot whose number is typed first, and says that more lots match" {
  play(() => {
    tab = picker_with(
      [malczewski(number: "26")] + List.filled_by(50, i => print_numbered("{101 + i}"))
    )
    wanted = "Lot 26: Patrol in Winter, Sztuka Dawna, 10 Dec 2026"
    for search in ["26", "Lot 26"] {
      offered = offered_for(tab, search)
      expect offered[0] == wanted and offered[1].starts_with("Lot 150:") and offered.size == 50
      expect word_of_more(tab) == ["1 more not listed. Narrow the search."]
    }

    expect offered_for(tab, "26 Dawna") == [wanted] and word_of_more(tab) == []
  })
}

// The title of every lot has all of these, so each search matches them all.
table Spelling | on_file: LotNumber | typed: Str {
  plain        | "7"                | "7"
  named        | "7"                | "Lot 7"
  labeled      | "7"                | "Lot 7: Prints"
  zero_on_file | "007"              | "Grafika 7"
  zero_typed   | "7"                | "07 Prints"
  lettered     | "7A"               | "7a"
  spaced       | "7 A"              | "lot 7 A"
}

type Count = Int where 48 <= it <= 53

test "a lot's number brings it to the top of the picker, and no list is cut short unsaid" (
  count: Count,
  position: u8,
  spelling: Spelling,
) {
  set_time_limit(2m)
  play(() => {
    tab = picker_with(List.filled_by(count, i => {
      var entry = print_numbered(if i == position % count { spelling.on_file } else { "{100 + i}" })
      entry.heading.title = "Prints 07: 7A"
      entry
    }))

    offered = offered_for(tab, spelling.typed)
    expect offered[0].starts_with("Lot {spelling.on_file}:")
    expect Set.of(offered).size == offered.size and offered.size == min(count, 50)
    expect word_of_more(tab).is_empty() == (offered.size == count)
  })
}

test "the picker's open list doesn't cover the note that more lots match" {
  play(() => {
    tab = picker_with(List.filled_by(51, i => print_numbered("{101 + i}")))
    tab.resize(each(390, 1280), 800)
    tab.type("Lot on file", "26")
    (note, list) = (tab.bounding_box(css(".cut-short")), tab.bounding_box(css("[role=listbox]")))
    expect note.y >= list.y + list.height or note.y + note.height <= list.y
  })
}
