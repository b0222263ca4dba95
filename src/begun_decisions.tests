// A manager who has begun a decision, is disturbed, and gets back to it.
import test_tabs { BrowserTab, css }
import server/scenarios { TestClient, wait }
import ../share/notice { Corrections }
import ./account { sign_in_by_form, signed_in }
import ./casework { Case, priced_case }
import ./decisions { manager_named, reopen_as, uphold }
import ./files { attaching }
import ./main { play }
import ./messages
import ./notices { NewNotice }
import ./people { id_of }
import ./remedies { begin_upholding, reasons_field, refund_of, remedies_in }
import ./samples { reading }

with scenarios, test_tabs

// Basia's first complaint has a reduction of 3 000,00. Marta has begun to refund the second, `id`.
data Begun { first: Case, id: Text, admin: TestClient, tab: BrowserTab }

fn begun_refund() -> Begun {
  (first, admin) = (priced_case(), signed_in("admin"))
  uphold(admin, first.id, :reduction("3 000,00"))
  id = first.another(first.buyer)
  tab = begin_upholding(manager_named("marta"), id)
  tab.click(refund_of("9 400,00"))
  Begun { first, id, admin, tab }
}

type Way = reload | back_after_change | back_around_change | sign_in_again | note_in_outage

fn Begun.come_back(self, way: Way, change: fn()) {
  match way {
    :reload => {
      change()
      @tab.reload()
    }
    :back_after_change => {
      change()
      wait(2s)
      @tab.click(css(".others:not(.on-paper) a"))
      @tab.back()
    }
    :back_around_change => {
      @tab.click(css(".others:not(.on-paper) a"))
      change()
      @tab.back()
    }
    :sign_in_again => {
      for is_disabled in [true, false] {
        @admin.send(Server.people.set_disabled(id_of(@admin, "marta"), is_disabled))
      }

      wait(5s)
      change()
      sign_in_by_form(@tab, "marta", "a-password")
    }
    :note_in_outage => {
      @tab.set_network(:offline)
      change()
      @tab.type("Private note", "Ask the consignor")
      @tab.click("Add the note")
      wait(10s)
      @tab.set_network(:ok)
      wait(10s)
    }
  }

  wait(2s)
}

fn Begun.announce(self, maker: Str, clock: Str = "12:00:00") {
  @first.clerk.send(Server.notices.add(@first.lot_id, NewNotice {
    given: reading(clock, day: "2026-12-10"),
    channel: :online,
    corrections: Corrections { maker },
  }))
}

// Each decision's award, and the maker that was told.
fn Begun.saved(self) -> List<Text> {
  @admin.send(Server.decisions.of(@id))
    .map(it => "{it.remedy?.award() else 0}, {it.evidence?.told.maker else ""}")
}

fn Begun.expect_stopped(self, reason: Str) {
  @tab.click("Record the decision")
  expect @saved() == [] and @tab.has_text(css(".review .form-error"), reason)
  expect @tab.value(reasons_field) == "It isn't by him." and @tab.is_checked("Uphold")
}

fn Begun.expect_saved(self, decision: Str) {
  @tab.click("Record the decision")
  expect @saved() == [decision]
}

test "a begun refund is stopped once if its sum has changed, however the manager gets back to it" {
  set_time_limit(2m)
  play(() => {
    begun = begun_refund()
    begun.come_back(each(Way.all), () => reopen_as(begun.admin, begun.first.id))
    begun.expect_stopped("changed")
    expect remedies_in(begun.tab)[0] == refund_of("12 400,00")
    begun.expect_saved("12400.00, Jacek Malczewski")
  })
}

test "so is a decision whose timeline has changed" {
  set_time_limit(2m)
  play(() => {
    begun = begun_refund()
    begun.come_back(each(Way.all), () => begun.announce("Studio"))
    begun.expect_stopped("changed")
    begun.expect_saved("9400.00, Studio")
  })
}

test "so is one whose buyer has added a message or a file" {
  set_time_limit(2m)
  play(() => {
    (begun, added) = (begun_refund(), each("They found titanium white.", "report.pdf"))
    adding = if added == "report.pdf" {
      attaching(begun.id)
    } else {
      Server.messages.send(begun.id, added)
    }

    begun.come_back(each(Way.all), () => begun.first.buyer.send(adding))
    begun.expect_stopped("The buyer has added a message or a file")
    expect begun.tab.is_visible(added)
    begun.expect_saved("9400.00, Jacek Malczewski")
  })
}

test "with no change, or only a clerk's message, the first press saves" {
  set_time_limit(2m)
  play(() => {
    (begun, has_message) = (begun_refund(), each(true, false))
    begun.come_back(each(Way.all), () => {
      if has_message {
        begun.first.clerk.send(Server.messages.send(begun.id, "Soon."))
      }
    })

    begun.expect_saved("9400.00, Jacek Malczewski")
  })
}

test "a second manager, who first opens the complaint after the change, isn't stopped" {
  play(() => {
    begun = begun_refund()
    reopen_as(begun.admin, begun.first.id)
    his = Begun { ..begun, tab: begin_upholding(manager_named("marek"), begun.id) }
    his.tab.click(refund_of("12 400,00"))
    his.expect_saved("12400.00, Jacek Malczewski")
  })
}
