import server/scenarios { anonymous, kill, start, wait }
import ../share/notice { Corrections }
import ./account { joined, signed_in }
import ./case_file
import ./casework
import ./history
import ./main { play }
import ./samples { not_kossak, reading }
import ./stages { clerk_named }
import ./steps { complaint_by, decide_as, seen_by }

with scenarios

test "a complaint is seen by its buyer and the staff, and by nobody else" {
  play(() => {
    (buyer, stranger, clerk) = (joined("basia"), joined("borys"), clerk_named("celina"))
    id = complaint_by(buyer)
    for reader in [buyer, clerk] {
      expect reader.send(Server.case_file.one(id)).statement == not_kossak()
      expect reader.send(Server.complaints.list()).map(it => it.id) == [id]
    }

    expect stranger.send(Server.complaints.list()).is_empty()
    expect stranger.send(Server.case_file.one(id)) fails e and e.kind is :not_found
    expect stranger.send(Server.history.of(id)) fails e and e.kind is :not_found
    expect anonymous().send(Server.case_file.one(id)) fails e and e.kind is :signed_out
  })
}

test "a complaint has to dispute something, in a sale that has been held, and come from a buyer" {
  play(() => {
    buyer = joined("basia")
    var empty = not_kossak(), early = not_kossak()
    empty.found = Corrections {}
    early.lot.held_on = reading("12:00", day: "2027-03-02").day
    expect buyer.send(Server.complaints.file(empty)) fails e and e.message.contains("at least one")
    expect buyer.send(Server.complaints.file(early)) fails e and e.message.contains("been held yet")
    expect complaint_by(clerk_named("celina")) fails e and e.kind is :forbidden
  })
}

test "a buyer has at most 20 open complaints" {
  play(() => {
    buyer = joined("basia")
    ids = List.filled_by(20, _ => complaint_by(buyer))
    expect complaint_by(buyer) fails e and e.message.contains("20 open complaints")
    buyer.send(Server.complaints.withdraw(ids[0]))
    _ = (complaint_by(buyer), complaint_by(joined("borys")))
  })
}

test "withdrawing each complaint doesn't let a stranger make them without end" {
  play(() => {
    stranger = joined("borys")
    for _ in 0..40 {
      stranger.send(Server.complaints.withdraw(complaint_by(stranger)))
    }

    expect complaint_by(stranger) fails e and e.message.contains("in the last 30 days")
    _ = complaint_by(joined("basia"))
  })
}

test "a dealer can complain of any number of lots, as long as the desk decides them" {
  play(() => {
    (dealer, admin) = (joined("basia"), signed_in("admin"))
    for _ in 0..60 {
      id = complaint_by(dealer)
      admin.send(Server.casework.submit_untraced(seen_by(admin, id), "No such paddle"))
      decide_as(admin, id, :rejected)
    }

    expect dealer.send(Server.complaints.list()).size == 60
  })
}

type Attempts = Int where 15 <= it <= 25
type Days = Int where 0 <= it <= 16

// A buyer waits, keeps their open complaints or withdraws them all, and then tries to complain many
// times.
data Burst { days_later: Days, keeps_them: Bool, attempts: Attempts }

test "whatever a buyer does alone, they get 20 complaints at once and 40 in 30 days" (
  bursts: [Burst; 6],
) {
  set_time_limit(5m)
  play(() => {
    _ = joined("basia")
    var today = 0, days_made = List<Int>(), open = List<Text>()
    for burst in bursts {
      wait(24h * burst.days_later)
      today += burst.days_later
      buyer = signed_in("basia")
      if not burst.keeps_them {
        for id in open { buyer.send(Server.complaints.withdraw(id)) }
        open.clear()
      }

      for _ in 0..burst.attempts {
        if open.size == 20 or days_made.count(day => today - day < 30) == 40 {
          expect complaint_by(buyer) fails e and e.kind is :invalid
        } else {
          open.push(complaint_by(buyer))
          days_made.push(today)
        }
      }
    }
  })
}

test "only its buyer withdraws a complaint, and only once" {
  play(() => {
    buyer = joined("basia")
    id = complaint_by(buyer)
    withdrawing = Server.complaints.withdraw(id)
    expect joined("borys").send(withdrawing) fails e and e.kind is :not_found
    expect signed_in("admin").send(withdrawing) fails e and e.kind is :forbidden
    buyer.send(withdrawing)
    expect buyer.send(withdrawing) fails e and e.message == "This complaint has been withdrawn."
    expect buyer.send(Server.history.of(id)).map(it => it.happening) == [:filed, :withdrawn]
  })
}

test "a complaint is filed once, even if it's sent again after the server is killed" {
  play(() => {
    buyer = joined("basia")
    same_call = buyer.with_header("idempotency-key", "k1")
    id = complaint_by(same_call)
    kill()
    start([])
    expect complaint_by(same_call) == id and buyer.send(Server.complaints.list()).size == 1
  })
}

test "an answer is due in 14 days by Warsaw's calendar, and is overdue from the next midnight" {
  filed_at = reading("00:30", day: "2027-03-01").moment()  // It's still February in UTC.
  var open = Complaint {
    buyer_id: "basia",
    statement: not_kossak(),
    filed_at,
    due: due_from(filed_at),
  }

  midnight = reading("00:00", day: "2027-03-16").moment()
  expect "{open.due}" == "2027-03-15"
  expect not open.is_overdue(midnight - 1s) and open.is_overdue(midnight)
  open.status = each(:upheld, :rejected, :withdrawn)
  expect not open.is_overdue(midnight)
}
