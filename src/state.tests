// These tests break each rule in `State.rules` on purpose. The mutations never do, so nothing else
// would notice if a rule were weakened or removed.
import ./rows/stamp { Stamp }
import ./samples { painting, sale_day }

const now = sale_day.start_of_day() + 240h

table Person | role: Role {
  basia      | :buyer
  celina     | :clerk
}

fn stamp_of(person: Person) -> Stamp { Stamp { by: person.name, at: now } }

fn sample_state() -> State {
  var sample = State {}
  sample.lots.insert("lot", Lot { entry: painting(), entered: stamp_of(:celina) })
  sample
}

// Returns the name of the first rule that the edit breaks, or "" if it's allowed.
fn broken_by(person: Person, make_edit: fn(edit State)) -> Text {
  before = sample_state()
  var after = copy before, tx = saved_state.fake_tx(person.name, now, person.role.rank())
  make_edit(edit after)
  saved_state.run_rules(before, after, edit tx)
  tx.broken_rule?.text() else ""
}

test "only staff can set someone else's name" {
  expect broken_by(each(:basia, :celina), db => db.names.put("basia", "Basia")) == ""
  expect broken_by(:basia, db => db.names.put("celina", "C")).contains("someone else's name")
}

fn add_lot(edit db: State, person: Person) {
  var entry = painting()
  entry.heading.number = "15"
  db.lots.insert("another", Lot { entry, entered: stamp_of(person) })
}

test "buyers can't alter a timeline" {
  expect broken_by(:celina, db => add_lot(edit db, :celina)) == ""
  expect broken_by(:basia, db => add_lot(edit db, :basia)).contains("buyers can't alter")
}
