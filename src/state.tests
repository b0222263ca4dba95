// These tests break each rule in `State.rules` on purpose. The mutations never do, so nothing else
// would notice if a rule were weakened or removed.
import system
import time
import ../share/catalog { Heading, LotNumber }
import ../share/money { Amount }
import ../share/notice { Corrections, Notice }
import ../share/statement { Status }
import ../share/told { Bid }
import ../share/warsaw
import ./matched_lot
import ./rows/complaint { RecordedBid, due_from }
import ./rows/event { Happening }
import ./rows/lot { EarlierCatalogEntry, SavedNotice }
import ./rows/note { NoteText }
import ./rows/settlement { SettlementEntry, Payment, Remedy, SavedSettlementEntry, StandingAward }
import ./rows/stamp { Stamp, Strike }
import ./samples { not_kossak, painting, sale_day }

const now = sale_day.start_of_day() + 240h

table Person | role: Role {
  basia      | :buyer
  beata      | :buyer
  borys      | :buyer
  celina     | :clerk
  marta      | :manager
}

fn stamp_of(person: Person) -> Stamp { Stamp { by: person.name, at: now } }

// The sample's lot has two notices, so a new one is the third.
fn notice_at(at: Moment, number: Int = 3) -> SavedNotice {
  notice = Notice { number, at, channel: :room, corrections: Corrections { maker: "Studio" } }
  SavedNotice { notice, entered: stamp_of(:celina) }
}

fn strike(stamp: Stamp) -> Strike { Strike { reason: "Misheard", stamp } }

fn complaint_of(buyer: Person) -> Complaint {
  Complaint { buyer_id: buyer.name, statement: not_kossak(), filed_at: now, due: due_from(now) }
}

// Adds a line of history too, as a mutation would. What it says is the last thing that the rules
// test, so a change that breaks another rule needn't give it.
fn put_complaint(
  edit db: State,
  person: Person,
  id: Str,
  saved: Complaint,
  line: Happening = :filed,
) {
  db.complaints.put(id, saved)
  added = Event { stamp: stamp_of(person), happening: line }
  db.events.insert((id, "{db.events.size()}"), Private(saved.buyer_id, added))
}

fn sample_state() -> State {
  var sample = State {}
  notices = [
    notice_at(now - 2h, number: 1),
    SavedNotice { ..notice_at(now - 1h, number: 2), struck: strike(stamp_of(:celina)) },
  ]
  sample.lots.insert("lot", Lot { entry: painting(), entered: stamp_of(:celina), notices })
  add_lot(edit sample, :celina, number: "16")
  _ = sample.lots.update("lot 16", it => recopy(edit it, stamp_of(:celina)))
  ready = Complaint { ..complaint_of(:basia), status: :ready, lot_id: "lot", bid: bid_at(now - 1m) }
  put_complaint(edit sample, :celina, "case", ready)
  put_complaint(edit sample, :celina, "closed", ready)
  uphold(edit sample, "closed")
  put_complaint(edit sample, :celina, "checked", Complaint { ..ready, status: :checking })
  put_complaint(edit sample, :celina, "unmatched", complaint_of(:beata))
  sample.notes.insert(("case", "old"), note_about(:basia, stamp_of(:marta)))
  sample
}

// Returns the name of the first rule that the edit breaks, or "" if it's allowed. So does each
// function here that has "breaks" or "broken" in its name.
fn first_broken_rule(before: State, take tx: saved_state.Tx, make_edit: fn(edit State)) -> Text {
  var after = copy before
  make_edit(edit after)
  saved_state.run_rules(before, after, edit tx)
  tx.broken_rule?.text() else ""
}

// `hired_as` is the role that a buyer has been given since.
fn breaks_from(
  before: State,
  person: Person,
  hired_as: Role? = none,
  make_edit: fn(edit State),
) -> Text {
  tx = saved_state.fake_tx(person.name, now, (hired_as else person.role).rank())
  first_broken_rule(before, tx, make_edit)
}

fn broken_by(person: Person, hired_as: Role? = none, make_edit: fn(edit State)) -> Text {
  breaks_from(sample_state(), person, hired_as: hired_as, make_edit)
}

// ## Names

// Hashing one takes an open store.
fn a_password() -> members.PasswordHash {
  with Fs, Disk, FileInfo, FileControl = system.FakeDisk.new() {
    with saved_state.Store = database.open_in("data", store_options) {
      members.hash_password("a-password", database)
    }
  }
}

// `make_edit` is given the id of a member called Ann, who has joined or is only invited.
fn naming_breaks(person: Person, has_joined: Bool, make_edit: fn(edit State, Text)) -> Text {
  var before = State {}, tx = saved_state.fake_tx(person.name, now, person.role.rank())
  password = if has_joined { a_password() } else { members.no_password() }

  id = members.add_account(edit tx, "ann@example.com", password, database).id
  before.names.insert(id, "Ann")
  first_broken_rule(before, tx, db => make_edit(edit db, id))
}

test "only staff can set someone else's name" {
  expect broken_by(:basia, db => db.names.put("basia", "Basia")) == ""
  expect naming_breaks(:celina, false, (db, id) => db.names.put(id, "Anna")) == ""
  expect broken_by(:basia, db => db.names.put("celina", "C")).contains("someone else's name")
}

test "nobody who has joined is renamed by someone else" {
  (rule, staff) = ("nobody who has joined is renamed by someone else", each(Person.celina, :marta))
  expect naming_breaks(staff, true, (db, id) => db.names.put(id, "Former member")) == rule
  expect naming_breaks(staff, true, (db, id) => db.names.remove(id)) == rule
  expect naming_breaks(staff, true, (db, _) => db.names.put("no such member", "Bo")) == rule
}

// ## Lots and their timelines

fn heading_of(number: LotNumber) -> Heading { Heading { ..painting().heading, number } }

fn add_lot(edit db: State, person: Person, number: LotNumber = "15") {
  var entry = painting()
  entry.heading = heading_of(number)
  db.lots.insert("lot {number}", Lot { entry, entered: stamp_of(person) })
}

test "buyers can't alter a timeline" {
  expect broken_by(:celina, db => add_lot(edit db, :celina)) == ""
  expect broken_by(:basia, db => add_lot(edit db, :basia)).contains("buyers can't alter")
}

test "a lot is on file only once" {
  rule = "a lot is on file only once"
  expect broken_by(:celina, db => add_lot(edit db, :celina, number: each("14", "1 4"))) == rule
  expect lot_edit_breaks(:celina, saved => {
    recopy(edit saved, stamp_of(:celina))
    saved.entry.heading = heading_of("16")
  }) == rule
}

fn lot_edit_breaks(person: Person, make_edit: fn(edit Lot)) -> Text {
  broken_by(person, db => { _ = db.lots.update("lot", saved => make_edit(edit saved)) })
}

fn recopy(edit saved: Lot, stamp: Stamp) {
  saved.earlier.push(EarlierCatalogEntry {
    entry: saved.entry,
    entered: saved.entered,
    reason: "Typo",
  })

  (saved.entry.wording.date, saved.entered) = ("1913", stamp)
}

test "nothing vanishes from a timeline" {
  expect lot_edit_breaks(:celina, saved => saved.notices[0].struck = strike(stamp_of(:celina)))
    == ""
  expect lot_edit_breaks(:celina, saved => recopy(edit saved, stamp_of(:celina))) == ""

  rule = "nothing vanishes"
  expect broken_by(:celina, db => db.lots.remove("lot")).contains(rule)
  expect lot_edit_breaks(:celina, saved => saved.notices.truncate(1)).contains(rule)
  expect lot_edit_breaks(:celina, saved => saved.notices[0].notice.at = now).contains(rule)
  expect lot_edit_breaks(:celina, saved => saved.notices[1].struck = none).contains(rule)
  expect lot_edit_breaks(:celina, saved => saved.entry.wording.date = "1913").contains(rule)
}

fn earlier_edit_breaks(make_edit: fn(edit List<EarlierCatalogEntry>)) -> Text {
  broken_by(:celina, db => {
    _ = db.lots.update("lot 16", saved => make_edit(edit saved.earlier))
  })
}

test "an earlier catalog entry is never changed or removed" {
  rule = "nothing vanishes"
  expect earlier_edit_breaks(earlier => earlier.clear()).contains(rule)
  expect earlier_edit_breaks(earlier => earlier[0].entry.wording.maker = "Anon").contains(rule)
  expect earlier_edit_breaks(earlier => earlier[0].reason = "None").contains(rule)
}

test "the name and the time on a timeline are never rewritten" {
  (rule, hers) = ("nothing vanishes", stamp_of(:marta))
  expect lot_edit_breaks(:marta, saved => saved.entered = hers).contains(rule)
  expect lot_edit_breaks(:marta, saved => saved.notices[0].entered = hers).contains(rule)
  expect lot_edit_breaks(:marta, saved => saved.notices[1].struck = strike(hers)).contains(rule)
  expect lot_edit_breaks(:marta, saved => {
    recopy(edit saved, hers)
    saved.earlier[0].entered = hers
  }).contains(rule)
}

test "no notice is dated in the future" {
  expect lot_edit_breaks(:celina, saved => saved.notices.push(notice_at(now))) == ""
  expect lot_edit_breaks(:celina, saved => saved.notices.push(notice_at(now + 1s)))
    .contains("future")
}

fn adding_breaks(added: SavedNotice) -> Text {
  lot_edit_breaks(:celina, saved => saved.notices.push(added))
}

test "no two notices tie" {
  tied = notice_at(now - 2h)
  var online = copy tied, of_date = copy tied, of_both = copy tied
  online.notice.channel = :online
  of_date.notice.corrections = Corrections { date: "1920" }
  of_both.notice.corrections.date = "1920"
  expect adding_breaks(each(tied, of_both)) == "no two notices tie"

  // The last is in the same second as the notice that's struck out.
  expect adding_breaks(each(online, of_date, notice_at(now - 2h + 1s), notice_at(now - 1h))) == ""
}

test "a lot's notices are numbered in order, from 1" {
  expect adding_breaks(notice_at(now, number: each(0, 2, 4))).contains("numbered in order")
}

test "notices and bids are timed to the second" {
  (rule, recorded) = ("timed to the second", bid_at(now - 1ms))
  expect adding_breaks(notice_at(now - 1ms)).contains(rule)
  expect complaint_edit_breaks(
    :celina,
    id: "checked",
    line: :bid_entered(recorded),
    it => it.bid = recorded,
  ).contains(rule)
}

// ## Complaints

fn edit_complaint(
  edit db: State,
  person: Person,
  id: Str,
  line: Happening,
  make_edit: fn(edit Complaint),
) {
  var saved = db.complaints.get(id) else panic("the sample has it")
  make_edit(edit saved)
  put_complaint(edit db, person, id, saved, line: line)
}

fn complaint_edit_breaks(
  person: Person,
  id: Str = "case",
  line: Happening = :filed,
  make_edit: fn(edit Complaint),
) -> Text {
  broken_by(person, db => edit_complaint(edit db, person, id, line, make_edit))
}

test "a complaint stays as its own buyer wrote it" {
  rule = "as its own buyer wrote it"
  expect broken_by(:borys, db => put_complaint(edit db, :borys, "new", complaint_of(:borys))) == ""
  expect broken_by(:borys, db => put_complaint(edit db, :borys, "new", complaint_of(:basia)))
    .contains(rule)
  counted = Complaint { ..complaint_of(:borys), decision_count: 1 }
  backdated = Complaint { ..complaint_of(:borys), filed_at: now - 1s }
  for forged in [counted, backdated] {
    expect broken_by(:borys, db => put_complaint(edit db, :borys, "new", forged)).contains(rule)
  }

  expect broken_by(:celina, db => db.complaints.remove("case")).contains(rule)
  expect complaint_edit_breaks(each(:basia, :celina), it => it.statement.story = "").contains(rule)
}

test "a buyer can only withdraw their complaint, and nobody else can" {
  expect complaint_edit_breaks(:basia, line: :withdrawn, it => it.status = :withdrawn) == ""
  expect complaint_edit_breaks(:basia, it => it.status = :checking).contains("only withdraw")
  expect complaint_edit_breaks(each(:borys, :celina), it => it.status = :withdrawn)
    .contains("only withdraw")
}

test "every change to a complaint is in its history, which is never rewritten" {
  expect broken_by(:basia, db => {
    _ = db.complaints.update("case", it => it.status = :withdrawn)
  }).contains("in its history")

  rewritten = Private("basia", Event { stamp: stamp_of(:celina), happening: :wrote("Hi") })
  expect broken_by(:celina, db => db.events.put(("case", "0"), rewritten))
    .contains("never rewritten")
  expect broken_by(:celina, db => db.events.remove(("case", "0"))).contains("never rewritten")
}

fn bid_at(at: Moment) -> RecordedBid { RecordedBid { bid: Bid { at, channel: :room }, source: "" } }

test "a buyer can't enter their own bid, and nobody dates one in the future" {
  with_bid = Complaint { ..complaint_of(:borys), bid: bid_at(now) }
  expect broken_by(:borys, db => put_complaint(edit db, :borys, "new", with_bid)) != ""
  expect complaint_edit_breaks(:basia, id: "checked", it => it.bid = bid_at(now))
    .contains("only withdraw")
  expect complaint_edit_breaks(
    :celina,
    id: "checked",
    line: :bid_entered(bid_at(now)),
    it => it.bid = bid_at(now),
  ) == ""
  expect complaint_edit_breaks(:celina, id: "checked", it => it.bid = bid_at(now + 1s))
    .contains("future")
}

test "the lot and the bid change only while the clerks have the complaint" {
  (rule, id) = ("only while the clerks have", each("case", "closed"))
  expect complaint_edit_breaks(:marta, id: id, it => it.bid = bid_at(now)).contains(rule)
  expect complaint_edit_breaks(:marta, id: id, it => it.bid = none).contains(rule)
  expect complaint_edit_breaks(:marta, id: id, it => it.lot_id = "lot 16").contains(rule)

  // Nor can they be changed in the act of sending it back or reopening it.
  expect complaint_edit_breaks(:marta, id: id, it => { (it.status, it.bid) = (:checking, none) })
    .contains(rule)
}

fn rematching_breaks(lot_id: Text?, bid: RecordedBid?) -> Text {
  line = Happening.matched(heading_of("16"))
  complaint_edit_breaks(:celina, id: "checked", line: line, it => {
    (it.lot_id, it.bid) = (lot_id, bid)
  })
}

test "a bid belongs to one lot, which is on file" {
  rule = "belongs to one lot"
  expect rematching_breaks("lot 16", none) == ""
  expect rematching_breaks("lot 16", bid_at(each(now - 1m, now))).contains(rule)
  expect rematching_breaks("no such lot", none).contains(rule)
  expect rematching_breaks(none, none).contains(rule)
  expect complaint_edit_breaks(:celina, id: "unmatched", it => it.bid = bid_at(now)).contains(rule)
}

test "a price is for one lot, and changes only while the clerks have the complaint" {
  (rule, line) = ("a price is for one lot", Happening.price_entered(500))
  expect complaint_edit_breaks(
    :celina,
    id: each("case", "closed", "unmatched"),
    it => it.price = 500,
  ).contains(rule)
  expect complaint_edit_breaks(:celina, id: "checked", it => {
    (it.lot_id, it.bid, it.price) = ("lot 16", none, 500)
  }).contains(rule)

  expect complaint_edit_breaks(:basia, id: "checked", line: line, it => it.price = 500)
    .contains("only withdraw")
  with_price = Complaint { ..complaint_of(:borys), price: 500 }
  expect broken_by(:borys, db => put_complaint(edit db, :borys, "new", with_price))
    .contains("as its own buyer wrote it")
}

// ## A hired buyer's timelines

fn add_notice(edit db: State, stamp: Stamp) {
  _ = db.lots.update("lot", it => it.notices.push(SavedNotice { ..notice_at(now), entered: stamp }))
}

test "a buyer who joins the staff still can't alter the timeline" {
  expect broken_by(:basia, hired_as: :manager, db => add_notice(edit db, stamp_of(:basia)))
    .contains("buyers can't alter")
  expect broken_by(:borys, hired_as: :manager, db => add_notice(edit db, stamp_of(:borys))) == ""

  // Beata's complaint has no lot yet.
  expect broken_by(:beata, hired_as: :manager, db => add_lot(edit db, :beata))
    .contains("buyers can't alter")
}

// Borys named lot 14, which is "lot". His complaint has `status`, and isn't matched to that lot.
fn breaks_for_hired_buyer(status: Status, lot_id: Text?, make_edit: fn(edit State)) -> Text {
  var before = sample_state()
  put_complaint(edit before, :borys, "his", Complaint { ..complaint_of(:borys), status, lot_id })
  breaks_from(before, :borys, hired_as: :clerk, make_edit)
}

// Moves a lot to another sale of the same day.
fn move_lot(edit db: State, id: Str, number: LotNumber) {
  _ = db.lots.update(id, saved => {
    recopy(edit saved, stamp_of(:borys))
    saved.entry.heading = Heading { ..heading_of(number), sale: "Aukcja" }
  })
}

test "nobody alters the lot that their complaint names, whatever has become of the complaint" {
  (rule, status) = ("buyers can't alter a timeline", each(Status.all))
  lot_id: Text? = if status.is_open() or each(true, false) { "another lot" } else { none }
  expect breaks_for_hired_buyer(status, lot_id, db => add_notice(edit db, stamp_of(:borys))) == rule
  expect breaks_for_hired_buyer(status, lot_id, db => move_lot(edit db, "lot", "17")) == rule
  expect breaks_for_hired_buyer(status, lot_id, db => move_lot(edit db, "lot 16", "1 4")) == rule
  expect breaks_for_hired_buyer(status, lot_id, db => move_lot(edit db, "lot 16", "17")) == ""
}

// ## Decisions and private notes

fn add_decision(edit db: State, id: Str, number: Int, remedy: Remedy = :no_money) {
  saved = db.complaints.get(id) else panic("the sample has it")
  evidence = matched_lot.evidence_for(db, saved) else panic("it has a lot and a bid")
  db.decisions.insert((id, number), Decision {
    outcome: :upheld,
    reasons: "Yes.",
    evidence,
    stamp: stamp_of(:marta),
    price: saved.price,
    remedy,
  })
}

fn standing(remedy: Remedy) -> StandingAward { StandingAward { remedy, since: warsaw.day_of(now) } }

fn uphold(edit db: State, id: Str, number: Int = 1, remedy: Remedy = :no_money) {
  add_decision(edit db, id, number, remedy: remedy)
  edit_complaint(edit db, :marta, id, :decided(number, :upheld), it => {
    (it.status, it.decision_count) = (:upheld, number)
    it.settlement.standing = standing(remedy)
  })
}

fn reopen(edit saved: Complaint) {
  (saved.status, saved.settlement.standing) = (:checking, none)
}

test "only a manager decides, and never their own complaint" {
  expect broken_by(:marta, db => uphold(edit db, "case")) == ""
  expect broken_by(:celina, db => uphold(edit db, "case")).contains("only a manager decides")
  expect broken_by(:basia, hired_as: :manager, db => uphold(edit db, "case")) != ""
}

test "a complaint is closed only by a decision, and reopened only by a manager" {
  rule = "closed only by a decision"
  expect complaint_edit_breaks(:marta, it => it.status = :upheld).contains(rule)
  expect complaint_edit_breaks(:marta, id: "closed", it => it.status = :rejected).contains(rule)
  expect complaint_edit_breaks(:celina, id: "closed", it => it.status = :checking).contains(rule)
  expect complaint_edit_breaks(:marta, id: "closed", line: :reopened("Why"), it => reopen(edit it))
    == ""
  expect complaint_edit_breaks(:marta, id: "closed", it => it.status = :ready).contains(rule)
  expect complaint_edit_breaks(:marta, it => it.decision_count = 1).contains(rule)
}

test "a decision is only for a complaint that's with a manager, and closes it" {
  rule = "with a manager, and closes it"
  expect broken_by(:marta, db => uphold(edit db, "checked")).contains(rule)
  expect broken_by(:marta, db => uphold(edit db, "closed", number: 2)).contains(rule)
  expect broken_by(:marta, db => uphold(edit db, "case", number: each(0, 2))).contains(rule)
  expect broken_by(:marta, db => add_decision(edit db, "case", 1)).contains(rule)
  expect broken_by(:marta, db => {
    uphold(edit db, "case")
    add_decision(edit db, "case", 2)
  }).contains(rule)
}

test "a decision is based on the timeline as it stood, and is never changed" {
  expect broken_by(:marta, db => {
    uphold(edit db, "case")
    _ = db.decisions.update(("case", 1), it => {
      if edit it.evidence is some(kept) { kept.told.maker = "Wojciech Kossak" }
    })
  }).contains("as it stood")

  expect broken_by(:marta, db => db.decisions.remove(("closed", 1))).contains("never changed")
  expect broken_by(:marta, db => {
    _ = db.decisions.update(("closed", 1), it => it.reasons = "No.")
  }).contains("never changed")
}

fn note_about(about: Person, stamp: Stamp, text: NoteText = "Hm.") -> Private<Note> {
  Private(about.name, Note { text, stamp })
}

fn add_note(edit db: State, about: Person, stamp: Stamp) {
  db.notes.insert(("case", "1"), note_about(about, stamp))
}

test "only a manager adds a private note, and it's filed under the complaint's buyer" {
  (rule, hers, other) = ("private note", stamp_of(:marta), each(Person.celina, :basia))
  expect broken_by(:marta, db => add_note(edit db, :basia, hers)) == ""
  expect broken_by(:marta, db => add_note(edit db, :borys, hers)).contains(rule)
  expect broken_by(other, db => add_note(edit db, :basia, stamp_of(other))).contains(rule)
}

test "a private note is never changed or removed" {
  (rule, rewritten) = ("none is changed", note_about(:basia, stamp_of(:marta), text: "Fine."))
  expect broken_by(:marta, db => db.notes.put(("case", "old"), rewritten)).contains(rule)
  expect broken_by(:marta, db => db.notes.remove(("case", "old"))).contains(rule)
}

// ## History and stamps

fn add_line(edit db: State, owner: Person, stamp: Stamp) {
  db.events.insert(("case", "new"), Private(owner.name, Event { stamp, happening: :wrote("Hi") }))
}

test "only its buyer and the staff add to a complaint's history" {
  writer = each(Person.basia, :celina)
  expect broken_by(writer, db => add_line(edit db, :basia, stamp_of(writer))) == ""
  expect broken_by(:borys, db => add_line(edit db, each(:basia, :borys), stamp_of(:borys)))
    .contains("only its buyer and the staff")
}

type Stamped = new_lot | new_catalog_entry | notice | strike | decision | line | note

fn add_stamped(edit db: State, what: Stamped, stamp: Stamp) {
  match what {
    :new_lot => {
      add_lot(edit db, :marta)
      _ = db.lots.update("lot 15", it => it.entered = stamp)
    }
    :new_catalog_entry => _ = db.lots.update("lot", it => recopy(edit it, stamp))
    :notice => add_notice(edit db, stamp)
    :strike => _ = db.lots.update("lot", it => it.notices[0].struck = strike(stamp))
    :decision => {
      uphold(edit db, "case")
      _ = db.decisions.update(("case", 1), it => it.stamp = stamp)
    }
    :line => add_line(edit db, :basia, stamp)
    :note => add_note(edit db, :basia, stamp)
  }
}

test "whatever is added bears the name and the time of the change that added it" {
  (what, hers) = (each(Stamped.all), stamp_of(:marta))
  expect broken_by(:marta, db => add_stamped(edit db, what, hers)) == ""
  for forged in [
    stamp_of(:celina),
    Stamp { ..hers, at: now - 1s },
    Stamp { ..hers, at: now + 1s },
  ] {
    expect broken_by(:marta, db => add_stamped(edit db, what, forged)).contains("bears the name")
  }
}

test "nobody makes up an earlier catalog entry" {
  expect lot_edit_breaks(:marta, saved => {
    recopy(edit saved, stamp_of(:celina))
    recopy(edit saved, stamp_of(:marta))
  }).contains("bears the name")

  expect broken_by(:marta, db => {
    add_lot(edit db, :celina)
    _ = db.lots.update("lot 15", it => recopy(edit it, stamp_of(:marta)))
  }).contains("bears the name")
}

// Each way that a complaint can change, and a message, which changes nothing.
type Step =
  | file
  | withdraw
  | rematch
  | enter_bid
  | enter_price
  | submit
  | give_up
  | send_back
  | decide
  | reopen
  | write

fn line_for(step: Step) -> Happening {
  match step {
    :file => :filed
    :withdraw => :withdrawn
    :rematch => :matched(heading_of("16"))
    :enter_bid => :bid_entered(bid_at(now))
    :enter_price => :price_entered(500)
    :submit => :submitted
    :give_up => :untraced("Why")
    :send_back => :sent_back("Why")
    :decide => :decided(1, :upheld)
    :reopen => :reopened("Why")
    :write => :wrote("Hi")
  }
}

fn step_breaks(step: Step, line: Happening) -> Text {
  match step {
    :file => broken_by(
      :borys,
      db => put_complaint(edit db, :borys, "new", complaint_of(:borys), line: line),
    )
    :withdraw => complaint_edit_breaks(:basia, line: line, it => it.status = :withdrawn)
    :rematch => complaint_edit_breaks(:celina, id: "checked", line: line, it => {
      (it.lot_id, it.bid) = ("lot 16", none)
    })
    :enter_bid =>
      complaint_edit_breaks(:celina, id: "checked", line: line, it => it.bid = bid_at(now))
    :enter_price => complaint_edit_breaks(:celina, id: "checked", line: line, it => it.price = 500)
    :submit => complaint_edit_breaks(:celina, id: "checked", line: line, it => it.status = :ready)
    :give_up => complaint_edit_breaks(:celina, id: "checked", line: line, it => {
      (it.status, it.bid) = (:ready, none)
    })
    :send_back => complaint_edit_breaks(:celina, line: line, it => it.status = :checking)
    :decide => broken_by(:marta, db => {
      add_decision(edit db, "case", 1)
      edit_complaint(edit db, :marta, "case", line, it => {
        (it.status, it.decision_count) = (:upheld, 1)
        it.settlement.standing = standing(:no_money)
      })
    })
    :reopen => complaint_edit_breaks(:marta, id: "closed", line: line, it => reopen(edit it))
    :write => complaint_edit_breaks(:celina, line: line, _ => {})
  }
}

const wrong_line = "a line of history says just what changed"

test "each step is saved with its own line of history, and with no other step's" {
  (taken, told_of) = (each(Step.all), each(Step.all))
  expect step_breaks(taken, line_for(told_of)) == if taken == told_of { "" } else { wrong_line }
}

test "a line of history gives the lot, the bid and the decision that were saved" {
  expect step_breaks(:rematch, :matched(heading_of("14"))) == wrong_line
  expect step_breaks(:enter_bid, :bid_entered(bid_at(now - 1s))) == wrong_line
  expect step_breaks(:enter_price, :price_entered(501)) == wrong_line
  other_source = RecordedBid { ..bid_at(now), source: "Paddle 121" }
  expect step_breaks(:enter_bid, :bid_entered(other_source)) == wrong_line
  expect step_breaks(:enter_bid, :bid_recorded(bid_at(now).bid)) == wrong_line
  expect step_breaks(:decide, each(:decided(1, :rejected), :decided(2, :upheld))) == wrong_line

  // The purchase wasn't traced, so the line can't say that its timeline was checked.
  expect complaint_edit_breaks(:celina, id: "unmatched", line: :submitted, it => it.status = :ready)
    == wrong_line
}

test "a deadline is set when a complaint is made or reopened, and at no other time" {
  (rule, later) = ("a deadline is set", due_from(now + 24h))
  put_off = Complaint { ..complaint_of(:borys), due: later }
  expect broken_by(:borys, db => put_complaint(edit db, :borys, "new", put_off)).contains(rule)
  expect complaint_edit_breaks(:marta, id: each("case", "checked", "closed"), it => {
    (it.status, it.due) = (:checking, later)
  }).contains(rule)
}

// ## A hired buyer's rivals

// How a complaint is tied to lot 14, which is "lot", and is also on file as "014". Otherwise it
// names, or is matched to, a lot that no other complaint is.
type Tie = names_it | is_matched_to_it | is_matched_to_its_twin | neither

fn tied_complaint(buyer: Person, tie: Tie, own_number: LotNumber) -> Complaint {
  var saved = complaint_of(buyer)
  saved.statement.lot = Heading {
    ..heading_of(if tie is :names_it { "014" } else { own_number }),
    sale: "Aukcja",
  }

  saved.lot_id = match tie {
    :is_matched_to_it => "lot"
    :is_matched_to_its_twin => "lot 014"
    :names_it | :neither => "lot {own_number}"
  }

  saved
}

// Borys, who is now a manager, has one complaint, and edits Beata's.
fn breaks_for_rival(his: Complaint, hers: Complaint, make_edit: fn(edit State)) -> Text {
  var before = sample_state()
  for number in ["014", "20", "21"] { add_lot(edit before, :celina, number: number) }
  put_complaint(edit before, :borys, "his", his)
  put_complaint(edit before, :beata, "hers", hers)
  breaks_from(before, :borys, hired_as: :manager, make_edit)
}

const own_lot = "nobody changes another's complaint about their own lot"

test "nobody changes another's complaint about their own lot, however either is tied to it" {
  (his_tie, her_tie, stamp) = (each(Tie.all), each(Tie.all), stamp_of(:borys))
  his = Complaint { ..tied_complaint(:borys, his_tie, "20"), status: each(Status.all) }
  hers = tied_complaint(:beata, her_tie, "21")
  rule = if his_tie is :neither or her_tie is :neither { "" } else { own_lot }
  expect breaks_for_rival(his, hers, db => {
    edit_complaint(edit db, :borys, "hers", :matched(heading_of("16")), it => it.lot_id = "lot 16")
  }) == rule

  line = Private("beata", Event { stamp, happening: :wrote("Hi") })
  expect breaks_for_rival(his, hers, db => db.events.insert(("hers", "new"), line)) == rule
  expect breaks_for_rival(
    his,
    hers,
    db => db.notes.insert(("hers", "new"), note_about(:beata, stamp)),
  ) == rule
}

test "nobody alters the timeline of their own lot, however they're tied to it" {
  tie = each(Tie.all)
  expect breaks_for_rival(
    tied_complaint(:borys, tie, "20"),
    tied_complaint(:beata, :neither, "21"),
    db => add_notice(edit db, stamp_of(:borys)),
  ) == if tie is :neither { "" } else { "buyers can't alter a timeline" }
}

test "nobody matches another's complaint to their own lot" {
  tie = each(Tie.all)
  expect breaks_for_rival(
    tied_complaint(:borys, tie, "20"),
    tied_complaint(:beata, :neither, "21"),
    db => {
      edit_complaint(edit db, :borys, "hers", :matched(heading_of("14")), it => it.lot_id = "lot")
    },
  ) == if tie is :neither { "" } else { own_lot }
}

// ## Awards

// Basia's "case" and "closed" are both priced at 1 000. The second has a reduction of 300.
fn money_state() -> State {
  var sample = sample_state()
  for id in ["case", "closed"] { _ = sample.complaints.update(id, it => it.price = 1_000) }
  uphold(edit sample, "closed", number: 2, remedy: :reduction(300))
  sample
}

fn award_breaks(before: State, remedy: Remedy) -> Text {
  breaks_from(before, :marta, db => uphold(edit db, "case", remedy: remedy))
}

const too_much = "a decision keeps its price, and awards no more than is available"

test "a decision keeps its price, and awards no more than is available" {
  expect award_breaks(money_state(), each(:refund(700), :reduction(699.99), :no_money)) == ""
  for remedy in [Remedy.refund(700.01), :refund(699.99), :reduction(700)] {
    expect award_breaks(money_state(), remedy) == too_much
  }

  expect award_breaks(sample_state(), :reduction(1)) == too_much
  var borys_holds = money_state()
  _ = borys_holds.complaints.update("closed", it => it.buyer_id = "borys")
  expect award_breaks(borys_holds, :reduction(1)) == too_much

  expect breaks_from(money_state(), :marta, db => {
    uphold(edit db, "case")
    _ = db.decisions.update(("case", 1), it => it.price = 999)
  }) == too_much

  expect breaks_from(money_state(), :marta, db => {
    uphold(edit db, "case")
    _ = db.decisions.update(("case", 1), it => it.remedy = none)
  }) == too_much
}

test "one change can't give two complaints the same money" {
  var before = money_state()
  _ = before.complaints.update("checked", it => { (it.status, it.price) = (:ready, 1_000) })
  expect breaks_from(before, :marta, db => {
    for id in ["case", "checked"] { uphold(edit db, id, remedy: :refund(700)) }
  }) == too_much
}

test "a lot that an earlier release put on file twice has only one price to give" {
  var before = money_state()
  number = each("014", "15")
  add_lot(edit before, :celina, number: number)
  _ = before.complaints.update("closed", it => it.lot_id = "lot {number}")
  expect award_breaks(before, :refund(1_000)) == if number == "15" { "" } else { too_much }
}

test "two lots that are one for money stay one" {
  var before = sample_state(), heading = heading_of(each("14", "014", "15"))
  add_lot(edit before, :celina, number: "014")
  heading.sale = each("SZTUKA DAWNA", "Aukcja")
  heading.held_on.day = each(18, 19)
  (id, is_in_place) = (
    each("lot", "lot 014"),
    heading.number != "15" and heading.sale != "Aukcja" and heading.held_on == sale_day,
  )
  expect breaks_from(before, :celina, db => {
    _ = db.lots.update(id, saved => {
      recopy(edit saved, stamp_of(:celina))
      saved.entry.heading = heading
    })
  }) == if is_in_place { "" } else { "two lots that are one for money stay one" }
}

test "an award stands from its decision until the complaint is reopened" {
  rule = "an award stands"
  next_day = warsaw.day_of(now + 24h)
  for other in [standing(:reduction(2)), StandingAward { remedy: :reduction(1), since: next_day }] {
    expect breaks_from(money_state(), :marta, db => {
      uphold(edit db, "case", remedy: :reduction(1))
      _ = db.complaints.update("case", it => it.settlement.standing = other)
    }).contains(rule)
  }

  expect complaint_edit_breaks(
    :marta,
    id: "closed",
    line: :reopened("Why"),
    it => it.status = :checking,
  ).contains(rule)
  expect complaint_edit_breaks(:marta, line: :wrote("Hi"), it => {
    it.settlement.standing = standing(:refund(5))
  }).contains(rule)
}

// ## Returns and payments

const today = warsaw.day_of(now)

fn paid(amount: Amount, day: time.Date = today) -> SettlementEntry {
  :paid(Payment { amount, day })
}

fn enter(edit db: State, person: Person, entry: SettlementEntry, id: Str = "closed") {
  edit_complaint(edit db, person, id, :settled(entry), it => {
    it.settlement.entries.push(SavedSettlementEntry { entry, entered: stamp_of(person) })
  })
}

// "closed" has this remedy and these entries.
fn settling_state(remedy: Remedy, entries: [SettlementEntry]) -> State {
  var sample = money_state()
  _ = sample.complaints.update("closed", it => it.settlement.standing = standing(remedy))
  for entry in entries { enter(edit sample, :celina, entry) }
  sample
}

fn settling_breaks(remedy: Remedy, earlier: [SettlementEntry], entry: SettlementEntry) -> Text {
  breaks_from(settling_state(remedy, earlier), :celina, db => enter(edit db, :celina, entry))
}

test "a payment is owed, a return is awaited, and each is dated from the complaint's day to today" {
  (rule, back) = ("a payment is owed", SettlementEntry.returned(today))
  expect settling_breaks(:reduction(300), [paid(100)], paid(200)) == ""
  expect settling_breaks(:refund(300), [], back) == ""
    and settling_breaks(:refund(300), [back], paid(300)) == ""

  expect settling_breaks(:reduction(300), [paid(100)], paid(200.01)).contains(rule)
  expect settling_breaks(each(:no_money, :refund(300)), [], paid(0.01)).contains(rule)
  expect settling_breaks(:reduction(300), [], back).contains(rule)
  expect settling_breaks(:refund(300), [back], back).contains(rule)
  other_day = warsaw.day_of(now + each(-24h, 24h))
  expect settling_breaks(:reduction(300), [], paid(1, day: other_day)).contains(rule)
  expect settling_breaks(:refund(300), [], :returned(other_day)).contains(rule)
  expect breaks_from(money_state(), :celina, db => {
    for _ in 0..2 { enter(edit db, :celina, paid(200)) }
  }).contains(rule)
}

// "closed" has a refund of 300, its return, and a payment of 100.
fn settlement_edit_breaks(
  person: Person,
  line: Happening,
  make_edit: fn(edit List<SavedSettlementEntry>),
) -> Text {
  breaks_from(settling_state(:refund(300), [:returned(today), paid(100)]), person, db => {
    edit_complaint(edit db, person, "closed", line, it => make_edit(edit it.settlement.entries))
  })
}

test "no payment or return is rewritten or lost" {
  (rule, line) = ("no payment or return is rewritten or lost", Happening.wrote("Hi"))
  expect settlement_edit_breaks(:marta, line, it => it.truncate(1)) == rule
  expect settlement_edit_breaks(:marta, line, it => it[1].entry = paid(99)) == rule
  expect settlement_edit_breaks(:marta, line, it => it[0].entered = stamp_of(:marta)) == rule
}

test "a payment is signed by whoever records it, is told truly, and is never their own" {
  added = SavedSettlementEntry { entry: paid(5), entered: stamp_of(:celina) }
  expect settlement_edit_breaks(:celina, :settled(paid(5)), it => it.push(added)) == ""
  expect settlement_edit_breaks(:marta, :settled(paid(5)), it => it.push(added))
    .contains("bears the name")
  expect settlement_edit_breaks(
    :celina,
    each(:settled(paid(6)), :wrote("Hi")),
    it => it.push(added),
  ) == wrong_line
  expect settlement_edit_breaks(:celina, :settled(paid(100)), _ => {}) == wrong_line
  expect broken_by(:basia, hired_as: :manager, db => enter(edit db, :basia, paid(5)))
    .contains("only withdraw")
}

test "a complaint keeps its lot while a payment or a return stands" {
  var before = sample_state()
  enter(edit before, :celina, each(paid(1), :returned(today)), id: "checked")
  expect breaks_from(before, :celina, db => {
    edit_complaint(edit db, :celina, "checked", :matched(heading_of("16")), it => {
      (it.lot_id, it.bid) = ("lot 16", none)
    })
  }).contains("keeps its lot")
}

fn strike_breaks(person: Person, number: Int, entry: SettlementEntry, made: Strike) -> Text {
  settlement_edit_breaks(
    person,
    :struck(number, entry, "Misheard"),
    it => it[number - 1].struck = made,
  )
}

test "only a manager strikes out an entry, and no return that a payment relies on" {
  (rule, hers) = ("only a manager strikes", strike(stamp_of(:marta)))
  expect strike_breaks(:marta, 2, paid(100), hers) == ""
  expect strike_breaks(:celina, 2, paid(100), strike(stamp_of(:celina))).contains(rule)
  expect strike_breaks(:marta, 1, :returned(today), hers).contains(rule)
}

test "a strike is signed, is told truly, and is never undone" {
  hers = strike(stamp_of(:marta))
  expect strike_breaks(:marta, 2, paid(100), strike(stamp_of(:celina))).contains("bears the name")
  expect strike_breaks(:marta, 2, paid(99), hers) == wrong_line
  expect strike_breaks(:marta, 2, paid(100), Strike { ..hers, reason: "Bounced" }) == wrong_line

  var before = settling_state(:reduction(300), [paid(100)])
  _ = before.complaints.update("closed", it => it.settlement.entries[0].struck = hers)
  expect breaks_from(before, :marta, db => {
    edit_complaint(
      edit db,
      :marta,
      "closed",
      :wrote("Hi"),
      it => it.settlement.entries[0].struck = none,
    )
  }).contains("rewritten or lost")
}

test "the staff change nothing else in a withdrawn complaint" {
  var before = sample_state()
  _ = before.complaints.update("checked", it => it.status = :withdrawn)
  expect breaks_from(before, :marta, db => {
    edit_complaint(edit db, :marta, "checked", :wrote("Hi"), it => it.status = :checking)
  }).contains("only withdraw")
}
