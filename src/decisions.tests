import calls { Edit }
import server/scenarios { kill, start, wait }
import ./account { joined, signed_in }
import ./case_file
import ./casework
import ./complaints
import ./lots
import ./main { play }
import ./notices
import ./people { invited }
import ./samples { about_maker, painting }
import ./stages { Case, checked_case, manager_named, ready_case }
import ./steps { complaint_by, decide_as, enter_bid, seen_by }

with scenarios

test "a decision keeps its wording, whatever happens to the timeline, and through a restart" {
  play(() => {
    (Case { buyer, clerk, id, lot_id }, manager) = (ready_case(), manager_named("marta"))
    decide_as(manager, id, :rejected)
    decided = buyer.send(Server.decisions.of(id))
    expect decided.map(it => "{it.outcome.name}, {it.evidence?.told.maker else ""}, {it.by.name}")
      == ["rejected, Studio, marta"]
    expect not clerk.send(Server.complaints.list())[0].has_drifted

    var recopied = painting()
    recopied.wording.date = "1921"
    clerk.send(Server.notices.strike(lot_id, 1, "It never went live"))
    clerk.send(Server.notices.add(lot_id, about_maker("13:00", :online, "Circle")))
    _ = clerk.send(Server.lots.recopy(lot_id, Edit.of(painting(), recopied), "Swapped digits"))
    kill()
    start([])
    expect buyer.send(Server.decisions.of(id)) == decided
    expect clerk.send(Server.complaints.list())[0].has_drifted
    expect not buyer.send(Server.complaints.list())[0].has_drifted
  })
}

test "a later notice that the buyer never heard doesn't flag their decision" {
  play(() => {
    Case { clerk, id, lot_id, .. } = ready_case()
    decide_as(manager_named("marta"), id, :upheld)
    clerk.send(Server.notices.add(lot_id, about_maker("13:00", :room, "Circle")))
    expect not clerk.send(Server.complaints.list())[0].has_drifted
  })
}

test "only a manager decides, and only what the clerks have sent on" {
  play(() => {
    (Case { buyer, clerk, id, .. }, manager) = (checked_case(), manager_named("marta"))
    expect decide_as(manager, id, :upheld) fails e
      and e.message == "This complaint is with the clerks."
    clerk.send(Server.casework.submit(seen_by(clerk, id)))
    expect decide_as(clerk, id, :upheld) fails e and e.message == "Only a manager can do that."
    expect decide_as(buyer, id, :upheld) fails e and e.kind is :forbidden
    decide_as(manager, id, :rejected)

    reopening = Server.decisions.reopen(seen_by(clerk, id), "A new report")
    for other in [copy clerk, copy buyer] {
      expect other.send(reopening) fails e and e.kind is :forbidden
    }

    expect enter_bid(clerk, id, "11:00", :room) fails e
      and e.message.contains("already been decided")
    expect buyer.send(Server.complaints.withdraw(id)) fails e
      and e.message.contains("already been decided")
    expect joined("borys").send(Server.decisions.of(id)) fails e and e.kind is :not_found
  })
}

test "a manager can't decide a complaint that they made as a buyer" {
  play(() => {
    ((buyer, buyer_id), admin) = (invited("basia"), signed_in("admin"))
    id = complaint_by(buyer)
    admin.send(
      Server.casework.match_lot(seen_by(admin, id), admin.send(Server.lots.add(painting())))
    )
    enter_bid(admin, id, "19:10", :online)
    admin.send(Server.casework.submit(seen_by(admin, id)))
    admin.send(Server.people.set_role(buyer_id, :manager))
    expect decide_as(signed_in("basia"), id, :upheld) fails e
      and e.message.contains("your own complaint")
  })
}

test "a decision is saved once, even if the server crashes or its disk fails" {
  play(() => {
    (Case { buyer, id, .. }, manager) = (ready_case(), manager_named("marta"))
    same_call = manager.with_header("idempotency-key", "the-decision")
    deciding = Server.decisions.decide(seen_by(manager, id), :upheld, "Yes.", choice: :no_money)
    _ = simulate(() => same_call.post_call(deciding))
    same_call.send(deciding)
    expect buyer.send(Server.decisions.of(id)).size == 1
    expect buyer.send(Server.case_file.one(id)).docket.status is :upheld
  })
}

test "a reopened complaint gets 14 more days and a second decision, and keeps the first" {
  play(() => {
    (Case { buyer, clerk, id, .. }, manager) = (ready_case(), manager_named("marta"))
    first_round = seen_by(manager, id)
    decide_as(manager, id, :rejected)
    wait(48h)
    manager.send(Server.decisions.reopen(seen_by(manager, id), "You may have bid by telephone."))
    expect "{buyer.send(Server.case_file.one(id)).due}" == "2027-03-17"
    clerk.send(Server.casework.submit(seen_by(clerk, id)))
    expect manager.send(Server.decisions.decide(first_round, :upheld, "A late one.")) fails e
      and e.code == "changed_elsewhere"

    clerk.send(Server.casework.send_back(seen_by(clerk, id), "I forgot the channel"))
    enter_bid(clerk, id, "19:10", :telephone)
    clerk.send(Server.casework.submit(seen_by(clerk, id)))
    decide_as(manager, id, :upheld)
    expect buyer.send(Server.decisions.of(id))
        .map(it => "{it.number} {it.outcome.name} {it.evidence?.told.maker else ""}")
      == ["1 rejected Studio", "2 upheld Wojciech Kossak"]
  })
}

test "a hired buyer can't alter the lot that they named, if it went untraced or was mismatched" {
  play(() => {
    ((buyer, buyer_id), admin) = (invited("basia"), signed_in("admin"))
    var next = painting()
    next.heading.number = "15"
    (id, lot_id) = (complaint_by(buyer), admin.send(Server.lots.add(painting())))
    admin.send(Server.notices.add(lot_id, about_maker("12:00", :online, "Studio")))
    if each(true, false) {
      admin.send(Server.casework.submit_untraced(seen_by(admin, id), "No such paddle"))
      decide_as(admin, id, :rejected)
    } else {
      admin.send(Server.casework.match_lot(seen_by(admin, id), admin.send(Server.lots.add(next))))
    }

    // The desk may yet match the complaint to this lot, and would then go by what she had left.
    admin.send(Server.people.set_role(buyer_id, :clerk))
    striking = Server.notices.strike(lot_id, 1, "It never went live")
    expect signed_in("basia").send(striking) fails e and e.message.contains("of your own")
  })
}
