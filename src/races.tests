// People who act at the same time. Each generated input holds the calls back by different amounts,
// and runs the server's tasks in another order.
import calls { Edit, Seen }
import tasks
import server/scenarios { Reply, wait }
import ./case_file
import ./casework { TypedBid }
import ./complaints
import ./decisions
import ./lots
import ./main { play }
import ./messages
import ./notices
import ./samples { about_maker, painting, reading }
import ./settling
import ./stages {
  Case, balance, checked_case, clerk_named, manager_named, priced_case, ready_case, upheld_case,
}
import ./steps { decision_on, march, paying, seen_by, striking }

with scenarios

// A change takes about 5 ms, so with these the calls overlap.
type Delay = Int where 0 <= it <= 6

fn race(delays: [Delay], call: concurrent fn(Int) -> Reply) -> List<Reply> {
  simulate(only: [], () => tasks.map_index(delays.size, i => {
    wait(1ms * delays[i])
    call(i)
  }))
}

// Returns the position of the one call that worked. The others have to be refused, and not crash.
fn only_winner(replies: [Reply]) -> Size {
  expect replies.count(reply => reply.status() < 300) == 1
  expect replies.all(reply => reply.status() < 500)
  replies.find_where(reply => reply.status() < 300) else panic("there's one")
}

test "when two managers and the buyer act at once, just one of them closes the complaint" (
  delays: [Delay; 3],
) {
  play(() => {
    Case { buyer, id, .. } = ready_case()
    (marta, marek) = (manager_named("marta"), manager_named("marek"))
    seen = seen_by(marta, id)
    replies = race(delays, i => match i {
      0 => marta.post_call(Server.decisions.decide(seen, :upheld, "Yes.", choice: :no_money))
      1 => marek.post_call(Server.decisions.decide(seen, :rejected, "No."))
      else => buyer.post_call(Server.complaints.withdraw(id))
    })

    winner = only_winner(replies)
    expect buyer.send(Server.case_file.one(id)).docket.status.name
      == ["upheld", "rejected", "withdrawn"][winner]
    expect buyer.send(Server.decisions.of(id)).size == if winner == 2 { 0 } else { 1 }
  })
}

test "of three changes to a complaint's lot, bid and stage, just one is saved" (
  delays: [Delay; 3],
) {
  play(() => {
    (Case { clerk, id, lot_id, .. }, colleague) = (checked_case(), clerk_named("cezary"))
    var next = painting()
    next.heading.number = "15"
    (other_id, was) = (clerk.send(Server.lots.add(next)), clerk.send(Server.case_file.one(id)))
    (seen, in_room) = (Seen.of(was.docket), TypedBid { placed: reading("19:10"), channel: :room })
    replies = race(delays, i => match i {
      0 => clerk.post_call(Server.casework.submit(seen))
      1 => colleague.post_call(Server.casework.match_lot(seen, other_id))
      else =>
        colleague.post_call(Server.casework.record_bid(id, lot_id, Edit.of(was.bid, some(in_room))))
    })

    now = clerk.send(Server.case_file.one(id))
    expect "{now.docket.status.name}, {now.lot.number}, {now.docket.evidence?.told.maker else "no bid"}"
      == ["ready, 14, Studio", "checking, 15, no bid", "checking, 14, Follower"][only_winner(
        replies
      )]
  })
}

test "a decision is saved only if it comes before the clerks' changes to its timeline" (
  delays: [Delay; 3],
) {
  play(() => {
    (Case { buyer, clerk, id, lot_id }, marta) = (ready_case(), manager_named("marta"))
    seen = seen_by(marta, id)
    replies = race(delays, i => match i {
      0 => marta.post_call(Server.decisions.decide(seen, :rejected, "You were told."))
      1 => clerk.post_call(Server.notices.strike(lot_id, 1, "It never went live"))
      else => clerk.post_call(Server.notices.add(lot_id, about_maker("11:00", :online, "Circle")))
    })

    // It takes both of the clerk's changes to give this wording.
    expect clerk.send(Server.case_file.one(id)).docket.evidence?.told.maker == "Circle"
    kept = buyer.send(Server.decisions.of(id)).map(it => it.evidence)
    if replies[0].status() < 300 {
      expect kept == [seen.value.evidence] and clerk.send(Server.complaints.list())[0].has_drifted
    } else {
      expect kept.is_empty() and replies[0].contains("changed_elsewhere")
    }
  })
}

test "a message that races a decision either stops it, or keeps the complaint in To do" (
  delays: [Delay; 2],
) {
  play(() => {
    (Case { buyer, clerk, id, .. }, marta) = (ready_case(), manager_named("marta"))
    seen = seen_by(marta, id)
    replies = race(delays, i => match i {
      0 => marta.post_call(Server.decisions.decide(seen, :rejected, "No evidence"))
      else => buyer.post_call(Server.messages.send(id, "The laboratory found titanium white."))
    })

    listed = copy clerk.send(Server.complaints.list())[0]
    expect listed.awaits_reply
    expect listed.status == if replies[0].contains("buyer_wrote") { :ready } else { :rejected }
  })
}

test "when two clerks each record most of what's owed, just one payment is saved" (
  delays: [Delay; 2],
) {
  play(() => {
    (case, colleague) = (upheld_case(:reduction("3 000,00")), clerk_named("cezary"))
    clerks = [copy case.clerk, colleague]
    _ = only_winner(race(delays, i => clerks[i].post_call(paying(case.id, "2 000,00"))))
    expect balance(case) == "1000.00 of 3000.00 owed by 2027-03-15"
  })
}

test "when two managers each refund a complaint about one lot, just one refund is saved" (
  delays: [Delay; 2],
) {
  play(() => {
    (case, managers) = (priced_case(), [manager_named("marta"), manager_named("marek")])
    ids = [copy case.id, case.another(case.buyer)]
    refunds = ids.map(id => decision_on(managers[0], id, :upheld, :refund))
    winner = only_winner(race(delays, i => managers[i].post_call(refunds[i])))
    owing = case.clerk.send(Server.complaints.list()).filter(it => it.balance.owed > 0)
    expect owing.map(it => "{it.id} {it.balance.owed}") == ["{ids[winner]} 12400.00"]
  })
}

test "of a refund's payment and the striking of its return, just one is saved" (
  delays: [Delay; 2],
) {
  play(() => {
    (case, marta) = (upheld_case(:refund), manager_named("marta"))
    marta.send(Server.settling.record_return(case.id, march(1)))
    replies = race(delays, i => match i {
      0 => case.clerk.post_call(paying(case.id, "400"))
      else => marta.post_call(striking(case.id, 1))
    })

    expect balance(case)
      == [
        "12000.00 of 12400.00 owed by 2027-03-15",
        "12400.00 of 12400.00 owed, awaits the lot",
      ][only_winner(replies)]
  })
}
