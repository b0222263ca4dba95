import codec
import test_tabs { css }
import server/scenarios { anonymous, becomes_true }
import ./account { joined }
import ./main { play }
import ./samples { report }
import ./stages { clerk_named }
import ./steps { attaching, complaint_by }

with scenarios

test "a buyer attaches a report, which only they and the staff can fetch" with test_tabs {
  play(() => {
    (buyer, stranger) = (joined("basia"), joined("borys"))
    id = complaint_by(buyer)
    tab = buyer.open_tab("/complaints/{id}")
    tab.add_file("report.pdf", "application/pdf", report.bytes)
    tab.drop_files(css(".composer"), ["report.pdf"])
    expect becomes_true(15s, () => tab.count(css(".history a")) == 1)

    address = tab.attribute("report.pdf", "href") else panic("it's a link")
    for reader in [buyer, clerk_named("celina")] {
      expect reader.get(address).contains("Not by Kossak.")
    }

    expect stranger.get(address).status() == 404 and anonymous().get(address).status() == 401
    expect stranger.get(address.replace(id, complaint_by(stranger))).status() == 404
  })
}

test "a file is refused from a stranger, or if it only claims to be a PDF" {
  play(() => {
    buyer = joined("basia")
    id = complaint_by(buyer)
    expect joined("borys").send(attaching(id)) fails e and e.kind is :not_found
    expect buyer.send(attaching(id, "<script>alert(1)</script>")) fails e
      and e.message.contains("or a PDF")
  })
}

// A PNG of one pixel.
const photo =
  "iVBORw0KGgoAAAANSUhEUgAAAAEAAAABCAYAAAAfFcSJAAAADUlEQVR42mNk+M9QDwADhgGAWjR9awAAAABJRU5ErkJggg=="

test "a photograph opens in a viewer" with test_tabs {
  play(() => {
    buyer = joined("basia")
    tab = buyer.open_tab("/complaints/{complaint_by(buyer)}")
    tab.add_file("crack.png", "image/png", codec.from_base64(photo) else panic("that's base64"))
    tab.drop_files(css(".composer"), ["crack.png"])
    expect becomes_true(15s, () => tab.is_visible("Look at crack.png"))
    tab.click("Look at crack.png")
    address = tab.attribute(css("dialog img"), "src") else panic("a picture has one")
    expect buyer.get(address).status() == 200
  })
}
