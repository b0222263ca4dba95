// The steps that scenes take by calling the server. A name that ends in -ing gives a call, which a
// client has yet to send.
import calls { Edit, ExportCall, Seen, Upload }
import time
import server/scenarios { TestClient, wait }
import ../share/money { TypedAmount }
import ../share/notice { Channel }
import ../share/statement { Outcome }
import ./case_file
import ./casework { TypedBid }
import ./complaints
import ./decisions
import ./docket { Docket }
import ./files
import ./history
import ./remedies { Choice }
import ./samples { not_kossak, reading, report }
import ./settling

// ## Time

pub fn march(day: Int) -> time.Date { time.Date.of(2027, 3, day) else panic("March has that day") }

pub fn wait_until(day: Int, clock: Str = "12:00:00") {
  wait(reading(clock, day: "{march(day)}").moment() - Clock.now())
}

// ## A buyer

pub fn complaint_by(buyer: TestClient) -> Text { buyer.send(Server.complaints.file(not_kossak())) }

pub fn attaching(id: Str, contents: Str = report, name: Str = "report.pdf") -> ExportCall<()> {
  upload: Upload<10_000_000> = Upload {
    client_file_name: name,
    client_content_type: "application/pdf",
    bytes: contents.bytes,
  }

  Server.files.attach(id, upload)
}

// ## A clerk

pub fn seen_by(staff: TestClient, id: Str) -> Seen<Docket> {
  Seen.of(staff.send(Server.case_file.one(id)).docket)
}

pub fn enter_bid(
  staff: TestClient,
  id: Str,
  clock: Str,
  channel: Channel,
  day: Str = "2027-02-18",
) {
  file = staff.send(Server.case_file.one(id))
  typed: TypedBid? = TypedBid { placed: reading(clock, day), channel, source: "Paddle 212" }
  _ = staff.send(
    Server.casework.record_bid(id, file.docket.lot_id else "", Edit.of(file.bid, typed))
  )
}

pub fn enter_price(staff: TestClient, id: Str, typed: TypedAmount) {
  shown = staff.send(Server.case_file.one(id)).docket
  change = Edit.of(shown.price.map(it => money.as_typed(it)), some(typed))
  _ = staff.send(Server.casework.record_price(id, shown.lot_id else "", change))
}

pub fn send_on(clerk: TestClient, id: Str, lot_id: Str, price: TypedAmount? = none) {
  clerk.send(Server.casework.match_lot(seen_by(clerk, id), lot_id))
  enter_bid(clerk, id, "19:30:00", :online, day: "2026-12-10")
  if price is some(typed) { enter_price(clerk, id, typed) }
  clerk.send(Server.casework.submit(seen_by(clerk, id)))
}

// ## A manager

pub fn decide_as(manager: TestClient, id: Str, outcome: Outcome) {
  manager.send(decision_on(manager, id, outcome, if outcome is :upheld { :no_money } else { none }))
}

pub fn uphold(manager: TestClient, id: Str, choice: Choice) {
  manager.send(decision_on(manager, id, :upheld, choice))
}

pub fn reopen_as(manager: TestClient, id: Str) {
  manager.send(Server.decisions.reopen(seen_by(manager, id), "A new report"))
}

pub fn decision_on(
  manager: TestClient,
  id: Str,
  outcome: Outcome,
  choice: Choice?,
) -> ExportCall<()> {
  (seen, lines) = (seen_by(manager, id), lines_shown_to(manager, id))
  offered = Seen.of(manager.send(Server.case_file.one(id)).offer?.available)
  Server.decisions.decide(
    seen,
    outcome,
    "We have looked into it.",
    shown_lines: lines,
    choice: choice,
    offered: offered,
  )
}

pub fn lines_shown_to(manager: TestClient, id: Str) -> List<Text> {
  manager.send(Server.history.of(id)).map(it => it.id)
}

// ## Settling

pub fn paying(id: Str, amount: TypedAmount, day: time.Date = march(1)) -> ExportCall<()> {
  Server.settling.record_payment(id, amount, day)
}

pub fn striking(id: Str, number: Int) -> ExportCall<()> {
  Server.settling.strike(id, number, "A slip")
}
