// These tests break each rule in `State.rules` on purpose. The mutations never do, so nothing else
// would notice if a rule were weakened or removed.
import ../share/notice { Corrections, Notice }
import ./rows/lot { EarlierEntry, SavedNotice, Strike }
import ./rows/stamp { Stamp }
import ./samples { painting, sale_day }

const now = sale_day.start_of_day() + 240h

table Person | role: Role {
  basia      | :buyer
  celina     | :clerk
}

fn stamp_of(person: Person) -> Stamp { Stamp { by: person.name, at: now } }

fn notice_at(at: Moment) -> SavedNotice {
  notice = Notice { number: 1, at, channel: :room, corrections: Corrections { maker: "Studio" } }
  SavedNotice { notice, entered: stamp_of(:celina) }
}

fn strike() -> Strike { Strike { reason: "Misheard", stamp: stamp_of(:celina) } }

fn sample_state() -> State {
  var sample = State {}
  notices = [notice_at(now - 2h), SavedNotice { ..notice_at(now - 1h), struck: strike() }]
  sample.lots.insert("lot", Lot { entry: painting(), entered: stamp_of(:celina), notices })
  sample
}

// Returns the name of the first rule that the edit breaks, or "" if it's allowed.
fn broken_by(person: Person, make_edit: fn(edit State)) -> Text {
  before = sample_state()
  var after = copy before, tx = saved_state.fake_tx(person.name, now, person.role.rank())
  make_edit(edit after)
  saved_state.run_rules(before, after, edit tx)
  tx.broken_rule?.text() else ""
}

test "only staff can set someone else's name" {
  expect broken_by(each(:basia, :celina), db => db.names.put("basia", "Basia")) == ""
  expect broken_by(:basia, db => db.names.put("celina", "C")).contains("someone else's name")
}

fn add_lot(edit db: State, person: Person) {
  var entry = painting()
  entry.heading.number = "15"
  db.lots.insert("another", Lot { entry, entered: stamp_of(person) })
}

test "buyers can't alter a timeline" {
  expect broken_by(:celina, db => add_lot(edit db, :celina)) == ""
  expect broken_by(:basia, db => add_lot(edit db, :basia)).contains("buyers can't alter")
}

fn lot_edit_breaks(person: Person, make_edit: fn(edit Lot)) -> Text {
  broken_by(person, db => { _ = db.lots.update("lot", saved => make_edit(edit saved)) })
}

test "nothing vanishes from a timeline" {
  expect lot_edit_breaks(:celina, saved => saved.notices[0].struck = strike()) == ""
  expect lot_edit_breaks(:celina, saved => {
    saved.earlier.push(EarlierEntry { entry: saved.entry, entered: saved.entered, reason: "Typo" })
    saved.entry.wording.date = "1913"
  }) == ""

  rule = "nothing vanishes"
  expect broken_by(:celina, db => db.lots.remove("lot")).contains(rule)
  expect lot_edit_breaks(:celina, saved => saved.notices.truncate(1)).contains(rule)
  expect lot_edit_breaks(:celina, saved => saved.notices[0].notice.at = now).contains(rule)
  expect lot_edit_breaks(:celina, saved => saved.notices[1].struck = none).contains(rule)
  expect lot_edit_breaks(:celina, saved => saved.entry.wording.date = "1913").contains(rule)
}

test "no notice is dated in the future" {
  expect lot_edit_breaks(:celina, saved => saved.notices.push(notice_at(now))) == ""
  expect lot_edit_breaks(:celina, saved => saved.notices.push(notice_at(now + 1s)))
    .contains("future")
}
