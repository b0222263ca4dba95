import server/scenarios { TestClient }
import ../share/warsaw
import ./account { joined, signed_in }
import ./casework
import ./complaints
import ./lots
import ./main { play }
import ./people { id_of }
import ./samples { malczewski, not_malczewski }
import ./stages { Case, partly_paid_case, second_in }
import ./steps { decide_as, reopen_as, seen_by, striking, wait_until }

with scenarios

fn summary(card: Card?) -> List<Text> {
  Card { lines, awarded, paid } = card else return []
  lines.map(it => {
    "{warsaw.day_of(it.filed_at).day} {it.buyer}, {it.disputed}, {it.status.name}: {it.awarded} {it.paid}"
  }) + ["{awarded} {paid}"]
}

// Each line begins with its day of March, and the totals come last.
fn card_for(reader: TestClient, id: Str) -> List<Text> {
  summary(reader.send(Server.other_complaints.of(id)).on_screen)
}

const first_line = "1 basia, Maker, upheld: 3000.00 1000.00"
const second_line = "3 basia, Condition, ready: 0.00 0.00"
const totals = "3000.00 1000.00"

test "a complaint is listed only while it's matched to the same lot" {
  play(() => {
    case = partly_paid_case()
    (Case { buyer, clerk, id: first, lot_id }, second) = (copy case, second_in(case))
    wait_until(4)
    third = buyer.send(Server.complaints.file(not_malczewski()))
    expect card_for(clerk, third) == [] and card_for(clerk, second) == [first_line, totals]
    expect card_for(clerk, first) == [second_line, totals]

    clerk.send(Server.casework.match_lot(seen_by(clerk, third), lot_id))
    expect card_for(clerk, third) == [first_line, second_line, totals]
    expect card_for(clerk, second) == [first_line, "4 basia, Maker, checking: 0.00 0.00", totals]

    var print = malczewski()
    print.heading.sale = "Grafika"
    print_id = clerk.send(Server.lots.add(print, distinct_from: [lot_id]))
    clerk.send(Server.casework.match_lot(seen_by(clerk, third), print_id))
    expect card_for(clerk, third) == [] and card_for(clerk, second) == [first_line, totals]
    expect card_for(clerk, first) == [second_line, totals]
  })
}

test "another buyer's closed complaint is listed for the staff, and for neither buyer" {
  play(() => {
    (case, borys, admin) = (partly_paid_case(), joined("borys"), signed_in("admin"))
    wait_until(2)
    (his, ending) = (case.another(borys), each(Status.rejected, :withdrawn))
    if ending is :rejected {
      decide_as(admin, his, :rejected)
    } else {
      borys.send(Server.complaints.withdraw(his))
    }

    second = second_in(case)
    expect card_for(admin, second)
      == [first_line, "2 borys, Maker, {ending.name}: 0.00 0.00", totals]
    expect card_for(case.buyer, second) == [first_line, totals]
    expect borys.send(Server.other_complaints.of(his)) == Cards { on_screen: none, on_paper: none }
    expect card_for(borys, second) fails e and e.kind is :not_found
  })
}

test "another buyer's money is in no total that a buyer is sent, or that the staff print" {
  play(() => {
    (case, borys) = (partly_paid_case(), joined("borys"))
    (his, _) = (case.another(borys), case.another(borys))
    (his_line, his_totals) = ("1 borys, Maker, ready: 0.00 0.00", "0.00 0.00")
    expect card_for(borys, his) == [his_line, his_totals]
    cards = case.clerk.send(Server.other_complaints.of(his))
    expect summary(cards.on_screen) == [first_line, his_line, totals]
    expect summary(cards.on_paper) == [his_line, his_totals]
  })
}

test "a buyer's card doesn't give away a match that the clerks haven't sent on" {
  play(() => {
    Case { buyer, clerk, id: first, lot_id } = partly_paid_case()
    next = buyer.send(Server.complaints.file(not_malczewski()))
    clerk.send(Server.casework.match_lot(seen_by(clerk, next), lot_id))
    if each(true, false) { buyer.send(Server.complaints.withdraw(next)) }
    for id in [first, next] {
      expect card_for(buyer, id) == [] and card_for(clerk, id).size == 2
      expect clerk.send(Server.other_complaints.of(id)).on_paper is none
    }
  })
}

test "a buyer's reopened or withdrawn complaint is listed for as long as it holds their money" {
  play(() => {
    (case, admin) = (partly_paid_case(), signed_in("admin"))
    (second, status) = (second_in(case), each(Status.checking, :withdrawn))
    reopen_as(admin, case.id)
    if status is :withdrawn { case.buyer.send(Server.complaints.withdraw(case.id)) }
    expect card_for(case.buyer, second)
      == ["1 basia, Maker, {status.name}: 0.00 1000.00", "0.00 1000.00"]
    expect card_for(case.buyer, case.id) == [second_line, "0.00 1000.00"]

    admin.send(striking(case.id, 1))
    expect card_for(case.buyer, second) == [] and card_for(case.buyer, case.id) == []
  })
}

test "a hired buyer has a buyer's card on their own complaint, and a clerk's on another's" {
  play(() => {
    (case, admin) = (partly_paid_case(), signed_in("admin"))
    (his, second) = (case.another(joined("borys")), second_in(case))
    third = case.another(case.buyer)
    admin.send(Server.casework.send_back(seen_by(admin, third), "Check the lot"))
    admin.send(Server.people.set_role(id_of(admin, "basia"), :manager))
    hired = signed_in("basia")
    expect card_for(hired, second) == [first_line, totals]

    // She isn't shown the clerks' match of her third there either.
    expect card_for(hired, his) == [first_line, second_line, totals]
    expect card_for(admin, his).size == 4
  })
}
