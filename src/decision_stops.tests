// A decision is stopped once for a change that its manager may have missed.
import test_tabs { BrowserTab, css }
import server/scenarios { TestClient, becomes_true, checkpoint, wait }
import ../share/notice { Corrections }
import ./account { sign_in_by_form, signed_in }
import ./casework
import ./complaints
import ./decisions
import ./forms { begin_rejecting, begin_upholding, reasons_field, refund_of, remedies_in, terms_of }
import ./main { play }
import ./messages
import ./notes
import ./notices { NewNotice }
import ./people { id_of }
import ./samples { reading }
import ./stages {
  Case, checked_case, december_case, manager_named, priced_case, ready_case, upheld_case,
}
import ./steps { attaching, decide_as, decision_on, lines_shown_to, reopen_as, seen_by, uphold }

with scenarios, test_tabs

// ## What the server refuses by itself

test "a decision is refused if the timeline has changed, or the buyer has withdrawn" {
  play(() => {
    (Case { buyer, clerk, id, lot_id }, manager) = (ready_case(), manager_named("marta"))
    deciding = Server.decisions.decide(seen_by(manager, id), :rejected, "You were told.")
    clerk.send(Server.notices.strike(lot_id, 1, "It never went live"))
    expect manager.send(deciding) fails e and e.code == "changed_elsewhere"
    buyer.send(Server.complaints.withdraw(id))
    expect decide_as(manager, id, :upheld) fails e and e.message.contains("withdrawn")
    expect buyer.send(Server.decisions.of(id)).is_empty()
  })
}

test "a buyer's message stops a decision, and no other step" {
  play(() => {
    (Case { buyer, clerk, id, .. }, manager) = (checked_case(), manager_named("marta"))
    writing = Server.messages.send(id, "The laboratory found titanium white.")
    sending_on = Server.casework.submit(seen_by(clerk, id))
    buyer.send(writing)
    clerk.send(sending_on)

    (seen, lines) = (seen_by(manager, id), lines_shown_to(manager, id))
    buyer.send(writing)
    expect manager.send(Server.decisions.decide(seen, :rejected, "No.", shown_lines: lines)) fails e
      and e.code == "buyer_wrote"
    manager.send(Server.casework.send_back(seen, "Read her report"))
  })
}

// ## A manager who stays on the screen

test "a decision is stopped once if a notice is struck out meanwhile, and keeps its reasons" {
  play(() => {
    Case { buyer, clerk, id, lot_id } = ready_case()
    tab = manager_named("marta").open_tab("/complaints/{id}")
    tab.click("Reject")
    tab.type(reasons_field, "You were told.")
    clerk.send(Server.notices.strike(lot_id, 1, "It never went live"))
    expect becomes_true(15s, () => tab.count(css(".told mark")) == 0)
    tab.click("Record the decision")
    expect tab.has_text(css("body"), "has changed since")
      and buyer.send(Server.decisions.of(id)).is_empty()
    expect tab.value(reasons_field) == "You were told."

    tab.click("Record the decision")
    expect buyer.send(Server.decisions.of(id))[0].evidence?.told.maker == "Wojciech Kossak"
  })
}

test "a decision is refused once if the buyer has added a message or a file meanwhile" {
  set_time_limit(2m)
  play(() => {
    Case { buyer, clerk, id, .. } = december_case()
    tab = manager_named("marta").open_tab("/complaints/{id}")
    begin_rejecting(tab)

    // It may come while the manager is typing, or while their decision is on its way.
    (since, added) = (checkpoint(), each("The laboratory found titanium white.", "report.pdf"))
    adding = if added == "report.pdf" { attaching(id) } else { Server.messages.send(id, added) }
    if each(true, false) {
      buyer.send(adding)
      expect becomes_true(15s, () => tab.is_visible(added))
      tab.click("Record the decision")
    } else {
      tab.set_network(:late_request(1.5s))
      tab.click("Record the decision")
      buyer.send(adding)
    }

    wait(5s)
    expect buyer.send(Server.decisions.of(id)).is_empty()
      and since.outgoing_calls("MAIL").is_empty()
    expect clerk.open_tab("/").is_visible("To do (1)")
    expect tab.has_text(css(".review"), "The buyer has added a message or a file")
    expect tab.is_visible(added)
    expect tab.is_checked("Reject") and tab.value(reasons_field) == "No evidence"

    tab.click("Record the decision")
    expect buyer.send(Server.decisions.of(id)).map(it => it.reasons) == ["No evidence"]
  })
}

test "a clerk's message or file, or a private note, doesn't stop a decision" {
  play(() => {
    (Case { buyer, clerk, id, .. }, colleague) = (december_case(), manager_named("marek"))
    buyer.send(Server.messages.send(id, "Any news?"))
    tab = manager_named("marta").open_tab("/complaints/{id}")
    begin_rejecting(tab)
    clerk.send(Server.messages.send(id, "Soon."))
    clerk.send(attaching(id))
    colleague.send(Server.notes.add(id, "Ask the consignor"))
    expect becomes_true(15s, () => tab.is_visible("Ask the consignor"))
    tab.click("Record the decision")
    expect buyer.send(Server.decisions.of(id)).size == 1
  })
}

test "a refund is stopped once if what's available has changed since the screen showed it" {
  play(() => {
    (case, manager) = (priced_case(), manager_named("marta"))
    uphold(manager, case.id, :reduction("3 000,00"))
    second = case.another(case.buyer)
    (tab, late) = (begin_upholding(manager, second), decision_on(manager, second, :upheld, :refund))
    tab.click(refund_of("9 400,00"))
    reopen_as(manager_named("marek"), case.id)
    expect manager.send(late) fails e and e.code == "changed_elsewhere"

    // The news may or may not have reached the page.
    if each(true, false) {
      expect becomes_true(15s, () => tab.count(css(".holders")) == 0)
    }

    tab.click("Record the decision")
    expect case.buyer.send(Server.decisions.of(second)).is_empty()
    expect tab.has_text(css(".review"), "changed") and remedies_in(tab)[0] == refund_of("12 400,00")
    tab.click("Record the decision")
    expect terms_of(case.buyer, second)[1] == "A refund of 12 400,00 zł, and the lot comes back"
  })
}

test "another complaint's award doesn't stop a reduction that still fits" {
  play(() => {
    (case, manager) = (priced_case(), manager_named("marta"))
    second = case.another(case.buyer)
    tab = begin_upholding(manager, second)
    tab.click("Reduce the price")
    tab.type("Reduce it by, in zł", "9 399,99")
    uphold(manager_named("marek"), case.id, :reduction("3 000,00"))
    expect becomes_true(15s, () => tab.count(css(".holders")) == 1)
    tab.click("Record the decision")
    expect terms_of(case.buyer, second)[1] == "A reduction of 9 399,99 zł"
  })
}

test "a reduction that no longer fits is refused with what's available, and isn't stopped as well" {
  play(() => {
    (case, manager) = (priced_case(), manager_named("marta"))
    second = case.another(case.buyer)
    tab = begin_upholding(manager, second)
    tab.click("Reduce the price")
    tab.type("Reduce it by, in zł", "10 000,00")
    uphold(manager_named("marek"), case.id, :reduction("3 000,00"))
    tab.click("Record the decision")
    expect tab.texts(css(".review .form-error"))
      == ["A reduction has to be less than the 9 400,00 zł that's available."]
    expect tab.value(reasons_field) == "It isn't by him."

    tab.type("Reduce it by, in zł", "9 000,00")
    tab.click("Record the decision")
    expect terms_of(case.buyer, second)[1] == "A reduction of 9 000,00 zł"
  })
}

test "a refund is stopped for a sum that changed while its manager meant to reject" {
  play(() => {
    case = upheld_case(:reduction("3 000,00"))
    second = case.another(case.buyer)
    tab = manager_named("marta").open_tab("/complaints/{second}")
    begin_rejecting(tab)
    reopen_as(manager_named("marek"), case.id)
    expect becomes_true(15s, () => tab.count(css(".holders")) == 0)
    tab.click("Uphold")
    tab.click(refund_of("12 400,00"))
    tab.click("Record the decision")
    expect case.buyer.send(Server.decisions.of(second)).is_empty()
    expect tab.texts(css(".review .form-error"))
      == ["Nothing was saved. The refund has changed since you began, so check its sum."]

    tab.click("Record the decision")
    expect terms_of(case.buyer, second)[1] == "A refund of 12 400,00 zł, and the lot comes back"
  })
}

// ## A manager who is disturbed, and gets back to it

test "a half-written decision comes back after a reload" {
  play(() => {
    (Case { buyer, id, .. }, manager) = (priced_case(), manager_named("marta"))
    tab = begin_upholding(manager, id)
    tab.click("Reduce the price")
    tab.type("Reduce it by, in zł", "3 000")
    tab.reload()
    expect tab.is_checked("Uphold") and tab.is_checked("Reduce the price")
    tab.click("Record the decision")
    expect terms_of(buyer, id) == ["12 400,00 zł", "A reduction of 3 000,00 zł"]
  })
}

// Basia's first complaint has a reduction of 3 000,00. Marta has begun to refund the second, `id`.
data Begun { first: Case, id: Text, admin: TestClient, tab: BrowserTab }

fn begun_refund() -> Begun {
  (first, admin) = (priced_case(), signed_in("admin"))
  uphold(admin, first.id, :reduction("3 000,00"))
  id = first.another(first.buyer)
  tab = begin_upholding(manager_named("marta"), id)
  tab.click(refund_of("9 400,00"))
  Begun { first, id, admin, tab }
}

// `sum` reopens the first complaint, or gives it its reduction again. `notice` enters one, or
// strikes out the one that stands. So the second of either undoes the first.
type Change = sum | notice | buyers_message | buyers_file | clerks_message

const message = "They found titanium white."

fn Begun.make(self, changes: [Change]) {
  Case { buyer, clerk, id: first_id, lot_id } = @first
  for change in changes {
    match change {
      :sum if seen_by(clerk, first_id).value.status is :upheld => reopen_as(@admin, first_id)
      :sum => {
        clerk.send(Server.casework.submit(seen_by(clerk, first_id)))
        uphold(@admin, first_id, :reduction("3 000,00"))
      }
      :notice if seen_by(clerk, @id).value.evidence?.notices.first() is some(standing) =>
        clerk.send(Server.notices.strike(lot_id, standing.number, "Misheard"))
      :notice => clerk.send(Server.notices.add(lot_id, NewNotice {
        given: reading("12:00:00", day: "2026-12-10"),
        channel: :online,
        corrections: Corrections { maker: "Studio" },
      }))
      :buyers_message => buyer.send(Server.messages.send(@id, message))
      :buyers_file => buyer.send(attaching(@id))
      :clerks_message => clerk.send(Server.messages.send(@id, "Soon."))
    }
  }
}

type Way =
  | reload
  | back_after_change
  | back_around_change
  | sign_in_again
  | note_in_outage
  | sign_in_after_reload
  | link_back
  | new_tab
  | stay

fn Begun.come_back(edit self, way: Way, changes: [Change]) {
  match way {
    :reload => {
      @make(changes)
      @tab.reload()
    }
    :back_after_change => {
      @make(changes)
      wait(2s)
      @tab.click(css(".others:not(.on-paper) a"))
      @tab.back()
    }
    :back_around_change => {
      @tab.click(css(".others:not(.on-paper) a"))
      @make(changes)
      @tab.back()
    }
    :sign_in_again | :sign_in_after_reload => {
      for is_disabled in [true, false] {
        @admin.send(Server.people.set_disabled(id_of(@admin, "marta"), is_disabled))
      }

      wait(5s)
      @make(changes)
      if way is :sign_in_after_reload { @tab.reload() }
      sign_in_by_form(@tab, "marta", "a-password")
    }
    :note_in_outage => {
      @tab.set_network(:offline)
      @make(changes)
      @tab.type("Private note", "Ask the consignor")
      @tab.click("Add the note")
      wait(10s)
      @tab.set_network(:ok)
      wait(10s)
    }
    :link_back => {
      @tab.click(css(".brand"))
      @make(changes)
      @tab.click(css("tbody a[href='/complaints/{@id}']"))
    }
    :new_tab => {
      wait(3s)  // Chromium takes a moment to store the typing, and to find it again.
      @tab.close()
      @make(changes)
      wait(5s)
      @tab = signed_in("marta").open_tab("/complaints/{@id}")
      wait(10s)
    }
    :stay => @make(changes)
  }

  wait(2s)
}

// Each decision's award, and the maker that was told.
fn Begun.saved(self) -> List<Text> {
  @admin.send(Server.decisions.of(@id))
    .map(it => "{it.remedy?.award() else 0}, {it.evidence?.told.maker else ""}")
}

fn Begun.expect_stopped(self, reason: Str) {
  @tab.click("Record the decision")
  expect @saved() == [] and @tab.has_text(css(".review .form-error"), reason)
  expect @tab.value(reasons_field) == "It isn't by him." and @tab.is_checked("Uphold")
}

fn Begun.expect_saved(self, decision: Str) {
  @tab.click("Record the decision")
  expect @saved() == [decision]
}

test "a begun refund is stopped once if its sum has changed, however the manager gets back to it" {
  set_time_limit(2m)
  play(() => {
    var begun = begun_refund()
    begun.come_back(each(Way.all), [:sum])
    begun.expect_stopped("changed")
    expect remedies_in(begun.tab)[0] == refund_of("12 400,00")
    begun.expect_saved("12400.00, Jacek Malczewski")
  })
}

test "a begun decision is stopped once if its timeline has changed, however the manager gets back" {
  set_time_limit(2m)
  play(() => {
    var begun = begun_refund()
    begun.come_back(each(Way.all), [:notice])
    begun.expect_stopped("changed")
    begun.expect_saved("9400.00, Studio")
  })
}

test "a begun decision is stopped once for a buyer's message or file, however the manager gets back" {
  set_time_limit(2m)
  play(() => {
    var begun = begun_refund()
    (change, added) = each((Change.buyers_message, message), (:buyers_file, "report.pdf"))
    begun.come_back(each(Way.all), [change])
    begun.expect_stopped("The buyer has added a message or a file")
    expect begun.tab.is_visible(added)
    begun.expect_saved("9400.00, Jacek Malczewski")
  })
}

test "a begun decision is saved at the first press after no change, or only a clerk's message" {
  set_time_limit(2m)
  play(() => {
    var begun = begun_refund()
    begun.come_back(each(Way.all), if each(true, false) { [:clerks_message] } else { [] })
    begun.expect_saved("9400.00, Jacek Malczewski")
  })
}

test "a second manager's decision isn't stopped for a change from before they opened the complaint" {
  play(() => {
    begun = begun_refund()
    begun.make([:sum])
    his = Begun { ..begun, tab: begin_upholding(manager_named("marek"), begun.id) }
    his.tab.click(refund_of("12 400,00"))
    his.expect_saved("12400.00, Jacek Malczewski")
  })
}

// On getting back, the manager may press, if that's due to be stopped.
data Trip { way: Way, changes: [Change?; 2], presses: Bool }

test "after any changes and any ways back, a decision is stopped just if it has yet to be for a change" (
  trips: [Trip; 4],
  is_refund: Bool,
) {
  set_time_limit(5m)
  play(() => {
    var begun = begun_refund(), made = List<Change>(), is_pending = false
    if not is_refund { begun.tab.click("No money") }
    for Trip { way, changes: drawn, presses } in trips {
      changes = Change.all.filter(it => drawn.has(it))
      begun.come_back(way, changes)
      made.extend(changes)
      is_pending =
        is_pending or changes.any(it => it is not :clerks_message and (it is not :sum or is_refund))
      if is_pending and presses {
        begun.expect_stopped("")
        is_pending = false
      }
    }

    if is_pending { begun.expect_stopped("") }
    award = if made.count(it => it is :sum) % 2 == 1 { "12400.00" } else { "9400.00" }
    maker = if made.count(it => it is :notice) % 2 == 1 { "Studio" } else { "Jacek Malczewski" }
    begun.expect_saved("{if is_refund { award } else { "0.00" }}, {maker}")
  })
}

test "one stop tells of every change, whether or not the screen had them, and a double click is one" {
  play(() => {
    begun = begun_refund()
    changes = [Change.sum, :notice, :buyers_message]
    if each(true, false) {
      begun.make(changes)
      begun.tab.reload()
      begun.tab.double_click("Record the decision")
    } else {
      begun.tab.set_network(:late_request(1.5s))
      begun.tab.click("Record the decision")
      begun.make(changes)
    }

    wait(5s)
    expect begun.saved() == []
    for reason in ["The timeline", "The refund has changed", "The buyer has added"] {
      expect begun.tab.has_text(css(".review .form-error"), reason)
    }

    begun.expect_saved("12400.00, Studio")
  })
}

test "a press that's lost in an outage, or refused at a field, doesn't use up a decision's stop" {
  play(() => {
    var begun = begun_refund()
    begun.come_back(:reload, [:notice])
    begun.tab.type(reasons_field, " ")
    begun.tab.click("Record the decision")
    begun.tab.type(reasons_field, "It isn't by him.")
    begun.tab.set_network(:offline)
    begun.tab.click("Record the decision")
    wait(1m)
    begun.tab.set_network(:ok)
    wait(10s)
    begun.expect_stopped("The timeline")
    begun.expect_saved("9400.00, Studio")
  })
}

test "a change stops the decision once in a browser that can store nothing more" {
  play(() => {
    var begun = begun_refund()
    begun.tab.set_storage_full(true)
    begun.come_back(:back_around_change, [:sum])
    begun.expect_stopped("The refund has changed")
    begun.come_back(:back_around_change, [:buyers_message])
    begun.expect_stopped("The buyer has added")
    begun.expect_saved("12400.00, Jacek Malczewski")
  })
}

test "a change stops the decision after a crash, which loses the texts that were stored last" {
  play(() => {
    var begun = begun_refund()
    expect begun.tab.stored_file("begun decision {begun.id}") is not none
    for key in begun.tab.stored_keys(:local) { begun.tab.store(:local, key, none) }
    begun.come_back(:new_tab, [:sum])
    begun.expect_stopped("The refund has changed")
    begun.expect_saved("12400.00, Jacek Malczewski")
  })
}

test "a decision in a second tab doesn't let the first tab's get past a change" {
  play(() => {
    begun = begun_refund()
    begun.tab.click(css(".others:not(.on-paper) a"))
    begun.make([:notice])
    second = Begun { ..begun, tab: begin_upholding(signed_in("marta"), begun.id) }
    second.tab.click("No money")
    second.expect_stopped("The timeline")
    begun.tab.back()
    begun.expect_stopped("The timeline")
  })
}

test "a decision begins afresh if its manager had only read the complaint, or has sent it back since" {
  play(() => {
    (begun, has_sent_back) = (begun_refund(), each(true, false))
    tab = if has_sent_back { begun.tab } else { begun.admin.open_tab("/complaints/{begun.id}") }
    begun.make([:notice])
    if has_sent_back {
      // The decision's stop is enough for this step too.
      wait(2s)
      begun.expect_stopped("The timeline")
      tab.click("Send back to the clerks")
      tab.type("Reason", "Check the notice")
      tab.click("Send it back")
      begun.make([:buyers_message])
      begun.first.clerk.send(Server.casework.submit(seen_by(begun.admin, begun.id)))
    }

    tab.reload()
    tab.click("Reject")
    tab.type(reasons_field, "You were told.")
    Begun { ..begun, tab }.expect_saved("0.00, Studio")
    expect tab.stored_keys(:session) == [] and tab.stored_file("begun decision {begun.id}") is none
  })
}

test "a decision begins afresh, with a blank form, once its manager has signed out" {
  play(() => {
    Case { buyer, id, .. } = priced_case()
    tab = manager_named("marta").open_tab("/complaints/{id}")
    begin_rejecting(tab)
    tab.click("Sign out")
    buyer.send(Server.messages.send(id, message))
    sign_in_by_form(tab, "marta", "a-password")
    tab.visit("/complaints/{id}")
    expect tab.value(reasons_field) == "" and not tab.is_checked("Reject")

    begin_rejecting(tab)
    tab.click("Record the decision")
    expect buyer.send(Server.decisions.of(id)).size == 1
  })
}

// A release may come while a decision is half written.
test "a begun decision is stopped for the changes that an earlier release's page remembered" {
  play(() => {
    (begun, (change, reason)) = (
      begun_refund(),
      each(
        ("docket", "The timeline"),
        ("refund", "The refund has changed"),
        ("buyers_lines", "The buyer has added"),
      ),
    )
    key = "begun decision {begun.id}"
    kept = begun.tab.stored(:session, key) else panic("it has been begun")
    expect kept.starts_with(`{"last_shown":{"docket_hash":"`)
    expect kept.ends_with(`","available":9400.00,"buyers_lines":1},"untold":[]}`)
    begun.tab.store(:session, key, kept.replace("[]", "[\"{change}\"]"))
    begun.tab.reload()
    begun.expect_stopped(reason)
    begun.expect_saved("9400.00, Jacek Malczewski")
  })
}
