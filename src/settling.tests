import calls { ExportCall }
import server/scenarios { TestClient, checkpoint, kill, start, wait }
import ./account { signed_in }
import ./case_file
import ./casework
import ./complaints
import ./decisions
import ./lots
import ./main { play }
import ./messages
import ./samples { malczewski }
import ./stages { Case, balance, upheld_case }
import ./steps { decide_as, march, paying, reopen_as, seen_by, striking, uphold, wait_until }

with scenarios

fn expect_invalid(staff: TestClient, call: ExportCall<()>, words: Str) {
  expect staff.send(call) fails e and e.kind is :invalid and e.message.contains(words)
}

test "a reduction is paid to the grosz, and is overdue after 14 days" {
  play(() => {
    case = upheld_case(:reduction("3 000,00"))
    (clerk, id) = (case.clerk, case.id)
    expect balance(case) == "3000.00 of 3000.00 owed by 2027-03-15"
    expect_invalid(clerk, Server.settling.record_return(id, march(1)), "only for a refund")
    for day in [time.Date { year: 2027, month: 2, day: 28 }, march(2)] {
      expect_invalid(clerk, paying(id, "1", day: day), "Enter a day from 1 Mar 2027")
    }

    clerk.send(paying(id, "1 000,10"))
    expect_invalid(clerk, paying(id, "1 999,91"), "more than the 1 999,90 zł")
    wait_until(15, clock: "23:59:59")
    expect balance(case) == "1999.90 of 3000.00 owed by 2027-03-15"
    wait(1s)
    expect balance(case) == "1999.90 of 3000.00 owed by 2027-03-15, overdue"

    // It's still the 15th in UTC.
    clerk.send(paying(id, "1 999,90", day: march(16)))
    expect balance(case) == "0.00 of 3000.00 owed"
    expect_invalid(clerk, paying(id, "0,01"), "more than the 0,00 zł")
  })
}

test "a refund awaits its lot, and is due 14 days after that's back" {
  play(() => {
    case = upheld_case(:refund)
    (clerk, id) = (case.clerk, case.id)
    wait_until(20)
    expect balance(case) == "12400.00 of 12400.00 owed, awaits the lot"
    expect_invalid(clerk, paying(id, "1"), "until the lot's return")
    expect_invalid(clerk, Server.settling.record_return(id, march(21)), "Enter a day")
    clerk.send(Server.settling.record_return(id, march(18)))
    expect balance(case) == "12400.00 of 12400.00 owed by 2027-04-01"
    expect_invalid(clerk, Server.settling.record_return(id, march(19)), "only once")
    clerk.send(paying(id, "12 400,00", day: march(20)))
    expect balance(case) == "0.00 of 12400.00 owed"
  })
}

test "a return outlasts its decision, and a later refund is due from its own day" {
  play(() => {
    (case, admin) = (upheld_case(:refund), signed_in("admin"))
    admin.send(Server.settling.record_return(case.id, march(1)))
    wait_until(10)
    reopen_as(admin, case.id)
    next_id = admin.send(Server.lots.add(malczewski(number: "15")))
    expect_invalid(admin, Server.casework.match_lot(seen_by(admin, case.id), next_id), "stands")
    admin.send(Server.casework.submit(seen_by(admin, case.id)))
    uphold(admin, case.id, :refund)
    expect balance(case) == "12400.00 of 12400.00 owed by 2027-03-24"
  })
}

type Ending = more | refund | less | rejected | withdrawn

table balance_after(ending: Ending) -> Str {
  :more                   => "3000.00 of 5000.00 owed by 2027-03-24"
  :refund                 => "10400.00 of 12400.00 owed, awaits the lot"
  :less                   => "0.00 of 1500.00 owed, 500.00 overpaid"
  :rejected or :withdrawn => "0.00 of 0.00 owed, 2000.00 overpaid"
}

test "reopening ends the award, and what was paid counts toward the next decision" {
  play(() => {
    (case, admin) = (upheld_case(:reduction("3 000,00")), signed_in("admin"))
    Case { buyer, clerk, id, .. } = case
    clerk.send(paying(id, "2 000,00"))
    wait_until(10)
    reopen_as(admin, id)
    expect balance(case) == "0.00 of 0.00 owed"
    expect_invalid(clerk, paying(id, "1"), "no standing award")
    next_id = clerk.send(Server.lots.add(malczewski(number: "15")))
    expect_invalid(clerk, Server.casework.match_lot(seen_by(clerk, id), next_id), "stands")

    clerk.send(Server.casework.submit(seen_by(clerk, id)))
    ending = each(Ending.all)
    match ending {
      :more => uphold(admin, id, :reduction("5 000,00"))
      :refund => uphold(admin, id, :refund)
      :less => uphold(admin, id, :reduction("1 500,00"))
      :rejected => decide_as(admin, id, :rejected)
      :withdrawn => buyer.send(Server.complaints.withdraw(id))
    }

    expect balance(case) == balance_after(ending)
    expect buyer.send(Server.decisions.of(id))[0].remedy is some(:reduction(award))
      and award == 3_000
  })
}

test "a complaint that has no award still holds what it has paid" {
  play(() => {
    (case, admin) = (upheld_case(:reduction("3 000,00")), signed_in("admin"))
    case.clerk.send(paying(case.id, "2 000,00"))
    asking = Server.case_file.one(case.another(case.buyer))
    expect admin.send(asking).offer?.available == 9_400
    reopen_as(admin, case.id)
    expect admin.send(asking).offer?.available == 10_400
    case.buyer.send(Server.complaints.withdraw(case.id))
    expect admin.send(asking).offer?.available == 10_400
  })
}

test "a return, a payment and a strike each mail the usual link, and none answers the buyer's message" {
  play(() => {
    Case { buyer, clerk, id, .. } = upheld_case(:refund)
    buyer.send(Server.messages.send(id, "When will I be paid?"))
    wait(1m)
    for (staff, call) in [
      (copy clerk, Server.settling.record_return(id, march(1))),
      (copy clerk, paying(id, "400,00")),
      (signed_in("admin"), striking(id, 2)),
    ] {
      since = checkpoint()
      staff.send(call)
      wait(1m)
      expect since.outgoing_calls("MAIL basia@example.com").map(it => it.body) == [
        "There's news of your complaint. To read it, sign in here:\n\nhttps://app.example/complaints/{id}\n",
      ]
      expect clerk.send(Server.complaints.list())[0].awaits_reply
    }
  })
}

test "a payment is saved once, even if the server crashes or its disk fails" {
  play(() => {
    case = upheld_case(:reduction("1 000,00"))
    wait(1m)  // so that the faults aren't spent on the decision's mail
    same_call = case.clerk.with_header("idempotency-key", "the-payment")
    _ = simulate(() => same_call.post_call(paying(case.id, "500,00")))
    same_call.send(paying(case.id, "500,00"))
    kill()
    start([])
    expect balance(case) == "500.00 of 1000.00 owed by 2027-03-15"
  })
}

test "a return is held only by later payments, and once struck can be recorded again" {
  play(() => {
    (case, admin) = (upheld_case(:reduction("3 000,00")), signed_in("admin"))
    id = case.id
    admin.send(paying(id, "2 000,00"))
    reopen_as(admin, id)
    admin.send(Server.casework.submit(seen_by(admin, id)))
    uphold(admin, id, :refund)
    admin.send(Server.settling.record_return(id, march(1)))
    admin.send(striking(id, 2))
    expect balance(case) == "10400.00 of 12400.00 owed, awaits the lot"
    expect_invalid(admin, striking(id, 2), "already been struck out")
    expect admin.send(striking(id, each(0, 3, Int.min_value()))) fails e and e.kind is :not_found

    wait_until(5)
    admin.send(Server.settling.record_return(id, march(5)))
    expect balance(case) == "10400.00 of 12400.00 owed by 2027-03-19"
  })
}

test "striking a reopened or withdrawn complaint's payment frees its money and its lot" {
  play(() => {
    (case, admin) = (upheld_case(:reduction("3 000,00")), signed_in("admin"))
    admin.send(paying(case.id, "2 000,00"))
    reopen_as(admin, case.id)
    is_withdrawn = each(true, false)
    if is_withdrawn { case.buyer.send(Server.complaints.withdraw(case.id)) }
    admin.send(striking(case.id, 1))
    expect balance(case) == "0.00 of 0.00 owed"
    expect admin.send(Server.case_file.one(case.another(case.buyer))).offer?.available == 12_400
    if is_withdrawn { return }

    next_id = admin.send(Server.lots.add(malczewski(number: "15")))
    admin.send(Server.casework.match_lot(seen_by(admin, case.id), next_id))
  })
}
