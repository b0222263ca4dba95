import calls { Edit, Seen }
import server/access_test { Customer }
import server/scenarios { TestClient, anonymous }
import server/two_worlds
import ../share/money { TypedAmount }
import ../share/notice { Channel }
import ../share/statement { Statement }
import ../share/warsaw { Reading }
import ./account { joined, signed_in }
import ./casework { TypedBid }
import ./complaints
import ./decisions
import ./docket { Docket }
import ./lots
import ./main { play }
import ./notes
import ./notices { NewNotice }
import ./people { id_of, invited }
import ./samples { about_maker, not_kossak, painting, reading }
import ./settling
import ./stages { Case, clerk_named, manager_named, ready_case }
import ./steps {
  attaching, complaint_by, enter_bid, enter_price, lines_shown_to, march, paying, seen_by, striking,
}

// This fails if a user can see or change what's another's, or use what's only for staff. It finds
// each export by itself.
test "each route keeps users apart" with scenarios {
  set_time_limit(5m)
  access_test.run(play, set_up_users, [
    :shared("/_calls/account/join"),
    :shared("/_calls/reset/*"),
  ])
}

// The test above lets a `:shared` route send anything. This one plays a scene twice, changing only
// a secret, and fails if any route then sends an outsider something different.
test "only staff can tell what a member's email address is" with scenarios {
  set_time_limit(5m)
  two_worlds.run(play, worlds => {
    (admin, (bo, _)) = (signed_in("admin"), invited("bo"))
    try_hard_calls([copy bo, anonymous()], "none", "none")
    _ = worlds.secretly_either(
      owner: admin,
      outsiders: [bo, anonymous()],
      () => admin.post_call(Server.people.invite("Ann", "ann@example.com", :buyer)),
      () => admin.post_call(Server.people.invite("Ann", "amy@example.com", :buyer)),
    )
  })
}

test "a buyer can't tell that a manager has written a note" with scenarios {
  set_time_limit(5m)
  two_worlds.run(play, worlds => {
    (Case { buyer, id, lot_id, .. }, manager) = (ready_case(), manager_named("marta"))
    writing = Server.notes.add(id, "Ask the consignor")
    _ = worlds.secretly(owner: manager, outsiders: [copy buyer], () => manager.post_call(writing))
    try_hard_calls([buyer], id, lot_id)
  })
}

// A clerk is sent far more than a buyer, so this scene is smaller. With a decision it would be too
// large to run, so the clerk's attempts to settle are only refused.
test "a clerk can't tell that a manager has written a note" with scenarios {
  set_time_limit(5m)
  two_worlds.run(play, worlds => {
    (id, clerk, admin) = (complaint_by(joined("basia")), clerk_named("celina"), signed_in("admin"))
    writing = Server.notes.add(id, "Ask the consignor")
    _ = worlds.secretly(owner: admin, outsiders: [copy clerk], () => admin.post_call(writing))
    lot_id = work_on(clerk, id)
    try_hard_calls([clerk], id, lot_id)
  })
}

test "one buyer can't tell that another has complained" with scenarios {
  set_time_limit(5m)
  two_worlds.run(play, worlds => {
    (Case { buyer, id, lot_id, .. }, other) = (ready_case(), joined("borys"))
    _ = worlds.secretly(
      owner: other,
      outsiders: [copy buyer, anonymous()],
      () => other.post_call(Server.complaints.file(not_kossak())),
    )

    try_hard_calls([buyer, anonymous()], id, lot_id)
  })
}

// These calls only work with arguments that agree, which two_worlds can't find. Returns the lot.
fn work_on(clerk: TestClient, id: Str) -> Text {
  lot_id = clerk.send(Server.lots.add(painting()))
  _ = clerk.send(Server.lots.recopy(lot_id, Edit.of(painting(), painting()), "Why not"))
  clerk.send(Server.casework.submit_untraced(seen_by(clerk, id), "No such paddle"))
  clerk.send(Server.casework.send_back(seen_by(clerk, id), "I have found it"))
  clerk.send(Server.casework.match_lot(seen_by(clerk, id), lot_id))
  enter_bid(clerk, id, "19:10", :online)
  enter_price(clerk, id, "12 400")
  clerk.send(Server.casework.submit(seen_by(clerk, id)))
  clerk.send(Server.people.invite("bo", "bo@example.com", :buyer))
  clerk.send(Server.people.withdraw(id_of(clerk, "bo")))
  lot_id
}

// two_worlds can't make up a file, a time of day or a docket, so the scenes send these calls
// themselves.
fn try_hard_calls(outsiders: [TestClient], id: Str, lot_id: Str) {
  typed = about_maker("13:00", :online, "Circle")
  bid: TypedBid? = TypedBid { placed: typed.given, channel: :online }
  price: TypedAmount? = "12 400"
  seen = Seen.of(Docket { id, status: :checking, decision_count: 0, lot_id: none, evidence: none })
  for outsider in outsiders {
    _ = outsider.post_call(attaching(id))
    _ = outsider.post_call(Server.casework.match_lot(seen, lot_id))
    _ = outsider.post_call(Server.casework.submit(seen))
    _ = outsider.post_call(Server.casework.submit_untraced(seen, "Why not"))
    _ = outsider.post_call(Server.casework.send_back(seen, "Why not"))
    _ = outsider.post_call(Server.decisions.decide(seen, :upheld, "Why not"))
    _ = outsider.post_call(Server.decisions.reopen(seen, "Why not"))
    _ = outsider.post_call(Server.settling.record_return(id, march(1)))
    _ = outsider.post_call(paying(id, "1"))
    _ = outsider.post_call(striking(id, 1))
    _ = outsider.post_call(Server.notices.add(lot_id, typed))
    _ = outsider.post_call(Server.casework.record_bid(id, lot_id, Edit.of(none, bid)))
    _ = outsider.post_call(Server.casework.record_price(id, lot_id, Edit.of(none, price)))
  }
}

// Takes a complaint all the way to a decision, so that every route has something to show. The test
// can try a request that only works once if it's the set-up's last, as the decision is.
fn decide_one_for(name: Str, buyer: TestClient, manager: TestClient) {
  var entry = painting(), said = not_kossak()
  (entry.heading.title, entry.heading.number, said.story) =
    ("Portrait of {name}", name, "I am {name}.")
  (id, lot_id) = (buyer.send(Server.complaints.file(said)), manager.send(Server.lots.add(entry)))
  buyer.send(attaching(id, "%PDF-1.4\nA report for {name}"))
  manager.send(Server.notices.add(lot_id, about_maker("12:00", :online, "Studio of {name}")))
  leave_casework_open(name, buyer, manager, lot_id)
  manager.send(Server.casework.match_lot(seen_by(manager, id), lot_id))
  enter_bid(manager, id, "19:10", :online)
  manager.send(Server.casework.submit(seen_by(manager, id)))
  manager.send(Server.notes.add(id, "A note about {name}"))
  (seen, lines) = (seen_by(manager, id), lines_shown_to(manager, id))

  // A price also works only once. On another complaint, it would change a docket that was sent.
  priced = buyer.send(Server.complaints.file(not_kossak()))
  manager.send(Server.casework.match_lot(seen_by(manager, priced), lot_id))
  enter_price(manager, priced, "12 400,00")
  manager.send(
    Server.decisions.decide(seen, :upheld, "Sorry, {name}.", shown_lines: lines, choice: :no_money)
  )
}

// The test copies the set-up's first request to each route. So this leaves a complaint at each
// stage, in which that request works again. The first is left with no lot.
fn leave_casework_open(name: Str, buyer: TestClient, manager: TestClient, lot_id: Str) {
  ids = Channel.all.map(channel => buyer.send(Server.complaints.file(Statement {
    ..not_kossak(),
    channel,
  })))

  (no_bid, checked, ready, other_lot) = (ids[1], ids[2], ids[3], add_odd_lot(name, manager))
  for id in ids[1..] {
    manager.send(Server.casework.match_lot(seen_by(manager, id), lot_id))
    enter_bid(manager, id, "19:10", :online)
  }

  // Matching another lot clears a bid. That can't be repeated, so a match that can goes first.
  manager.send(Server.casework.match_lot(seen_by(manager, checked), lot_id))
  for matched in [other_lot, Text(lot_id)] {
    manager.send(Server.casework.match_lot(seen_by(manager, no_bid), matched))
  }

  for id in [checked, ready] { manager.send(Server.casework.submit(seen_by(manager, id))) }
  for id in [ready, checked] {
    manager.send(Server.casework.send_back(seen_by(manager, id), "Ask {name}"))
  }

  manager.send(Server.casework.submit(seen_by(manager, ready)))
}

// Its notices have what the test doesn't find by itself: two channels, the repeated hour and a
// strike.
fn add_odd_lot(name: Str, manager: TestClient) -> Text {
  var entry = painting()
  entry.heading.number = "{name} B"
  lot_id = manager.send(Server.lots.add(entry))
  given = Reading { ..reading("02:30", day: "2026-10-25"), season: :winter }
  for channel in [Channel.telephone, :written] {
    typed = NewNotice { ..about_maker("12:00", channel, "Circle"), given }
    manager.send(Server.notices.add(lot_id, typed))
  }

  manager.send(Server.notices.strike(lot_id, 1, "Misheard"))
  lot_id
}

const only_for_managers = """
  /_calls/notes/* /_calls/decisions/* /_calls/settling/* except /_calls/decisions/of
  /_calls/settling/record_return /_calls/settling/record_payment
  """

// List what a lower role may use after `except`, so that a route that's added later is refused too.
const only_for_admins = """
  /_calls/people/* except /_calls/people/list /_calls/people/invite /_calls/people/withdraw
  /_calls/people/set_disabled /_calls/people/email_of /_calls/people/is_locked_out
  """

// This is called for each of two users, on one server. If the test can't make an export work, it
// prints a line to add here, and a release waits for that.
fn set_up_users(name: Str) -> Customer {
  (user, signed_out, admin) = (joined(name), joined("old-{name}"), signed_in("admin"))
  expect signed_out.post("/_calls/sign_out", "").status() == 204
  ((clerk, _), (leaver, leaver_id)) =
    (invited("clerk-{name}", :clerk), invited("left-{name}", :clerk))
  decide_one_for(name, user, admin)
  Customer {
    people: [user],
    staff: [copy admin, copy clerk],  // They may see every user's data.
    staff_only: [
      "/_calls/people/*", "/_calls/lots/*", "/_calls/notices/*", "/_calls/casework/*",
      "/_calls/decisions/decide", "/_calls/decisions/reopen", "/_calls/notes/*",
      "/_calls/settling/*",
    ],
    refused: [
      (signed_out, "/_calls/account/me"),
      (copy clerk, only_for_admins),
      (clerk, only_for_managers),
    ],
    leavers: [(leaver, admin.new_call(Server.people.set_disabled(leaver_id, true)))],
  }
}
