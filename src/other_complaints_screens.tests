// The card of a lot's other complaints, on the screen and on paper.
import test_tabs { BrowserTab, css }
import server/scenarios { becomes_true }
import ./account { joined, signed_in }
import ./complaints
import ./forms { begin_upholding, reasons_field, refund_of, remedies_in }
import ./main { play }
import ./stages { manager_named, partly_paid_case, priced_case, second_in }
import ./steps { decide_as, paying, reopen_as, striking, uphold, wait_until }

with scenarios, test_tabs

const title = "Other complaints about this lot"

// Each line, and then the totals.
fn card_in(tab: BrowserTab) -> List<Text> {
  tab.texts(css(".others td, .others dd")).chunks(6).map(cells => cells.join(" | "))
}

const first_line = "1 Mar 2027 | basia | Maker | Upheld | 3 000,00 zł | 1 000,00 zł"
const totals = "3 000,00 zł | 1 000,00 zł"

test "a lot's only complaint has no card, and its second has a line that leads to the first" {
  set_time_limit(2m)
  play(() => {
    (case, manager) = (partly_paid_case(), manager_named("marta"))
    for reader in [copy case.buyer, copy case.clerk] {
      alone = reader.open_tab("/complaints/{case.id}")
      expect alone.is_visible("Settlement") and not alone.is_visible(title)
      alone.close()
    }

    second = second_in(case)
    for reader in [copy case.buyer, copy case.clerk, manager] {
      tab = reader.open_tab("/complaints/{second}")
      expect tab.is_visible(title) and card_in(tab) == [first_line, totals]
      tab.click(css(".others a"))
      expect tab.address() == "/complaints/{case.id}"
      expect tab.texts(css(".settlement dd"))[..2].join(" | ") == totals
    }
  })
}

test "after a refund, both screens add up to the price, and the card is printed but isn't in the letter" {
  set_time_limit(2m)
  play(() => {
    (case, manager) = (partly_paid_case(), manager_named("marta"))
    (second, sums) = (second_in(case), "12 400,00 zł | 1 000,00 zł")
    uphold(manager, second, :refund)
    for reader in [copy case.buyer, manager] {
      tab = reader.open_tab("/complaints/{case.id}")
      expect card_in(tab)
        == ["3 Mar 2027 | basia | Condition | Upheld | 9 400,00 zł | 0,00 zł", sums]
      tab.visit("/complaints/{second}")
      expect card_in(tab) == [first_line, sums]
      tab.resize(390, 800)
      expect not tab.overflows_horizontally(css("html"))
      expect not tab.overflows_horizontally(css(".others"))

      tab.set_printing(true)
      expect card_in(tab) == [first_line, sums]
      tab.visit("/complaints/{second}/decisions/1")
      expect tab.is_visible("The complaint is upheld") and not tab.is_visible(title)
    }
  })
}

test "the card follows a payment, a strike and a reopening, and keeps the manager's reasons" {
  set_time_limit(2m)
  play(() => {
    (case, admin) = (partly_paid_case(), signed_in("admin"))
    tab = manager_named("marta").open_tab("/complaints/{second_in(case)}")
    tab.type(reasons_field, "It was relined.")

    case.clerk.send(paying(case.id, "500,00"))
    expect becomes_true(
      15s,
      () => card_in(tab) == [
        "1 Mar 2027 | basia | Maker | Upheld | 3 000,00 zł | 1 500,00 zł",
        "3 000,00 zł | 1 500,00 zł",
      ],
    )

    expect tab.value(reasons_field) == "It was relined."
    admin.send(striking(case.id, 2))
    expect becomes_true(15s, () => card_in(tab) == [first_line, totals])
    reopen_as(admin, case.id)
    expect becomes_true(
      15s,
      () => card_in(tab) == [
        "1 Mar 2027 | basia | Maker | With the clerks | 0,00 zł | 1 000,00 zł",
        "0,00 zł | 1 000,00 zł",
      ],
    )

    expect tab.value(reasons_field) == "It was relined."
  })
}

test "a manager sees another buyer's complaint on the card, and prints only the buyer's" {
  set_time_limit(2m)
  play(() => {
    (case, manager) = (partly_paid_case(), manager_named("marta"))
    wait_until(2)
    his = case.another(joined("borys"))
    decide_as(manager, his, :rejected)
    tab = manager.open_tab("/complaints/{second_in(case)}")
    expect card_in(tab)
      == [first_line, "2 Mar 2027 | borys | Maker | Rejected | 0,00 zł | 0,00 zł", totals]
    tab.set_printing(true)
    expect card_in(tab) == [first_line, totals] and not tab.screen().contains("borys")

    tab.visit("/complaints/{his}")
    expect tab.is_visible("The complaint is rejected")
    expect not [title, "basia", "3 000", "1 000"].any(it => tab.screen().contains(it))
  })
}

test "the card lists a lot's complaints by age, and the decision's form only those that hold money" {
  set_time_limit(2m)
  play(() => {
    (case, manager) = (priced_case(), manager_named("marta"))
    var ids: List<Text> = [copy case.id]
    for day in 2..=4 {
      wait_until(day)
      ids.push(case.another(case.buyer))
    }

    uphold(manager, ids[2], :reduction("2 000,00"))
    decide_as(manager, ids[1], :rejected)
    uphold(manager, ids[0], :reduction("1 000,00"))
    tab = begin_upholding(manager, ids[3])
    expect tab.texts(css(".others a")) == ["1 Mar 2027", "2 Mar 2027", "3 Mar 2027"]
    expect tab.texts(css(".holders small"))
      == ["Holds 1 000,00 zł of 12 400,00 zł", "Holds 2 000,00 zł of 12 400,00 zł"]
    expect remedies_in(tab)[0] == refund_of("9 400,00")
  })
}

test "a long name pushes no sum out of the card, at any width" {
  set_time_limit(2m)
  play(() => {
    case = partly_paid_case()
    _ = case.another(joined("w".repeat(50)))
    tab = case.clerk.open_tab("/complaints/{case.another(case.buyer)}")
    for width in [390, 700, 1000, 1160, 1280] {
      tab.resize(width, 800)
      (card, sums) = (tab.bounding_box(css(".others")), tab.bounding_boxes(css(".others .sum")))
      expect sums.size == 6 and sums.all(it => it.x + it.width < card.x + card.width)
      expect not tab.overflows_horizontally(css("html"))
    }
  })
}

test "a long card shows every line" {
  set_time_limit(2m)
  play(() => {
    (case, borys) = (partly_paid_case(), joined("borys"))
    for _ in 0..30 { borys.send(Server.complaints.withdraw(case.another(borys))) }
    expect case.clerk.open_tab("/complaints/{case.id}").count(css(".others a")) == 30
  })
}
