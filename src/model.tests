// Takes generated steps on the real server, and on a plain model that's written from NOTES.md. It
// shares none of the server's code, so keep it that way.
import calls { Edit }
import server/scenarios { TestClient, kill, start }
import ../share/catalog { Phrase }
import ../share/money { TypedAmount }
import ../share/notice { Corrections }
import ../share/statement { Status }
import ./account { signed_in }
import ./case_file
import ./casework { TypedBid }
import ./complaints
import ./decisions
import ./history
import ./lots
import ./main { play }
import ./messages
import ./notices { NewNotice }
import ./other_complaints { Card }
import ./people { invited }
import ./samples { not_kossak, painting, reading }
import ./settling
import ../share/evidence { Evidence }
import ./stages { clerk_named }
import ./steps { complaint_by, decision_on, enter_bid, enter_price, march, seen_by, send_on }

// The complaint is Basia's, whose earlier one about the first lot was rejected. Borys is another
// buyer, whose complaint was matched to the second lot and withdrawn.
type Person = basia | borys | celina | admin

// There are few of each, so that ties and near misses are common.
type LotIndex = Int where 0 <= it <= 1
type NoticeNumber = Int where 1 <= it <= 4
type Second = Int where 0 <= it <= 3
type Grosze = Int where 1 <= it <= 4
type EntryNumber = Int where 1 <= it <= 3
type Ruling = reject | repair | refund | reduce(Grosze)
data When { second: Second, is_online: Bool }

type Move =
  | announce(lot: LotIndex, when: When, is_maker: Bool)
  | strike(lot: LotIndex, number: NoticeNumber)
  | recopy(lot: LotIndex)
  | match_lot(lot: LotIndex)
  | enter_bid(When)
  | enter_price(Grosze)
  | submit
  | give_up
  | send_back
  | decide(Ruling)
  | take_back
  | pay(Grosze)
  | strike_entry(EntryNumber)
  | reopen
  | withdraw
  | write

// Most steps are by the admin, who may do the most, so that a complaint gets somewhere.
type Step =
  | by_admin(Move)
  | by(Person, Move)
  | move_on(Ruling)
  | hurry(Ruling)
  | hire_basia
  | hire_borys
  | restart

// ## The model

data Said { when: When, is_maker: Bool, text: Text, is_struck: Bool = false }
data ModelLot { maker: Text = "Wojciech Kossak", said: List<Said> = [] }

// A return is an entry of no grosze.
data ModelEntry { grosze: Int, is_struck: Bool = false }

data Model {
  lots: List<ModelLot> = [ModelLot {}, ModelLot {}],
  lot: LotIndex? = none,
  bid: When? = none,
  price: Grosze? = none,
  award: Int = 0,
  is_refund: Bool = false,
  entries: List<ModelEntry> = [],
  status: Status = :checking,
  decisions: List<Text> = [],
  lines: List<Text> = ["basia"],  // who added each line of the history
  is_basia_staff: Bool = false,
  is_borys_staff: Bool = false,
}

// A bidder listens from the start, and corrects their catalog as they go.
fn Model.told(self) -> Text {
  (some(lot), some(bid)) = (@lot, @bid) else return "nothing"
  var maker = copy @lots[lot].maker, date = "1912"
  for second in 0..bid.second {
    for said in @lots[lot].said {
      if said.is_struck or said.when != When { second, is_online: bid.is_online } { continue }
      if said.is_maker { maker = said.text } else { date = said.text }
    }
  }

  "{maker}, {date}"
}

fn Model.paid(self) -> Int { @entries.filter(it => not it.is_struck).sum(it => it.grosze) }

fn Model.awaits_lot(self) -> Bool {
  @is_refund and not @entries.any(it => it.grosze == 0 and not it.is_struck)
}

fn Model.may_rule(self, ruling: Ruling) -> Bool {
  match ruling {
    :reject => true
    :repair => @bid is not none
    :refund => @bid is not none and @price is not none
    :reduce(sum) => @bid is not none and @price is some(price) and sum < price
  }
}

fn Model.may_strike(self, number: EntryNumber) -> Bool {
  entry = @entries.get(number - 1) else return false
  not entry.is_struck
    and (entry.grosze > 0 or @entries[number..].all(it => it.is_struck or it.grosze == 0))
}

fn Model.allows(self, person: Person, move: Move) -> Bool {
  // Borys is a manager once he's hired, except while the complaint is matched to his lot.
  is_manager = person is :admin or (person is :borys and @is_borys_staff and @lot != 1)
  (is_open, is_desk) = (@status is :checking | :ready, is_manager or person is :celina)
  may_prepare = is_desk and @status is :checking
  match move {
    :announce(lot, when, is_maker) => @may_alter(person, lot)
      and not @lots[lot].said.any(
        it => it.when == when and it.is_maker == is_maker and not it.is_struck
      )
    :strike(lot, number) =>
      @may_alter(person, lot) and @lots[lot].said.get(number - 1)?.is_struck == false
    :recopy(lot) => @may_alter(person, lot)
    :match_lot(lot) => may_prepare
      and not (person is :borys and lot == 1)
      and (@lot == lot or @entries.all(it => it.is_struck))
    :give_up => may_prepare
    :enter_bid(_) | :enter_price(_) => may_prepare and @lot is not none
    :submit => may_prepare and @bid is not none
    :send_back => is_desk and @status is :ready
    :decide(ruling) => is_manager and @status is :ready and @may_rule(ruling)
    :take_back => is_desk and @awaits_lot()
    :pay(sum) => is_desk and not @awaits_lot() and @paid() + sum <= @award
    :strike_entry(number) => is_manager and @may_strike(number)
    :reopen => is_manager and @status is :upheld | :rejected
    :withdraw => person is :basia and is_open
    :write => is_desk or person is :basia
  }
}

fn Model.may_alter(self, person: Person, lot: LotIndex) -> Bool {
  if person is :borys { return @is_borys_staff and lot != 1 }
  if person is not :basia { return true }

  // Her complaint names the first lot.
  @is_basia_staff
    and lot != 0
    and @lot != lot
    and (@lot is not none or @status is not :checking | :ready)
}

fn Model.apply(edit self, person: Person, move: Move, text: Str) {
  was = (@lot, @bid, @price, @status, copy @entries)
  match move {
    :announce(lot, when, is_maker) => @lots[lot].said.push(Said { when, is_maker, text })
    :strike(lot, number) => @lots[lot].said[number - 1].is_struck = true
    :recopy(lot) => @lots[lot].maker = text
    :match_lot(lot) => if @lot != lot { (@lot, @bid, @price) = (lot, none, none) }
    :enter_bid(when) => @bid = when
    :enter_price(sum) => @price = sum
    :submit => @status = :ready
    :give_up => (@status, @bid, @price) = (:ready, none, none)
    :send_back => @status = :checking
    :reopen => (@status, @award, @is_refund) = (:checking, 0, false)
    :decide(ruling) => {
      @status = if ruling is :reject { :rejected } else { :upheld }
      if ruling is :refund { (@award, @is_refund) = (@price else 0, true) }
      if ruling is :reduce(sum) { @award = sum }
      @decisions.push("{@status.name}: {@told()}, {@award} of {@price else 0}")
    }
    :take_back => @entries.push(ModelEntry { grosze: 0 })
    :pay(sum) => @entries.push(ModelEntry { grosze: sum })
    :strike_entry(number) => @entries[number - 1].is_struck = true
    :withdraw => @status = :withdrawn
    :write => {}
  }

  if move is :write or was != (@lot, @bid, @price, @status, @entries) { @lines.push(person.name) }
}

// The step that takes the complaint toward a decision, pays half of that, or reopens it.
fn Model.next_move(self, ruling: Ruling) -> Move {
  if @status is :ready { return :decide(ruling) }
  if @awaits_lot() { return :take_back }
  if 2 * @paid() < @award { return :pay(1) }
  if @status is not :checking { return :reopen }
  if @lot is none { return :match_lot(0) }
  if @bid is none { return :enter_bid(When { second: 3, is_online: true }) }
  if @price is none { :enter_price(4) } else { :submit }
}

// The card on the complaint itself, and then those on Basia's earlier one and on Borys's.
fn Model.cards(self, is_for_buyers: Bool) -> List<Text> {
  (sums, lot) = ("{@award} {@paid()}", @lot else return ["", "", ""])
  is_told = @status is :ready | :upheld | :rejected or @entries.any(it => not it.is_struck)
  if is_for_buyers and (lot == 1 or not is_told) { return ["", "", ""] }
  listing_it = "basia {@status.name} {sums}, {sums}"
  if lot == 0 {
    ["basia rejected 0 0, {sums}", listing_it, ""]
  } else {
    ["borys withdrawn 0 0, {sums}", "", listing_it]
  }
}

// ## The server

data Desk { clients: List<TestClient>, id: Text, other_ids: List<Text>, lot_ids: List<Text> }

fn Desk.client(self, person: Person) -> TestClient { @clients[Int(person)] }

fn When.typed(self) -> TypedBid {
  TypedBid {
    placed: reading("19:00:0{@second}"),
    channel: if @is_online { :online } else { :room },
  }
}

fn typed(sum: Grosze) -> TypedAmount { TypedAmount.of("0,0{sum}") else panic("that's an amount") }

fn Desk.make(self, person: Person, move: Move, text: Phrase) {
  (client, admin) = (@client(person), @client(:admin))
  match move {
    :announce(lot, when, is_maker) => client.send(Server.notices.add(@lot_ids[lot], NewNotice {
      given: when.typed().placed,
      channel: when.typed().channel,
      corrections: if is_maker { Corrections { maker: text } } else { Corrections { date: text } },
    }))
    :strike(lot, number) => client.send(Server.notices.strike(@lot_ids[lot], number, text))
    :recopy(lot) => {
      was = admin.send(Server.lots.one(@lot_ids[lot])).entry
      var entry = copy was
      entry.wording.maker = text
      _ = client.send(Server.lots.recopy(@lot_ids[lot], Edit.of(was, entry), text))
    }
    :match_lot(lot) => client.send(Server.casework.match_lot(seen_by(admin, @id), @lot_ids[lot]))
    :enter_bid(when) => {
      file = admin.send(Server.case_file.one(@id))
      change = Edit.of(file.bid, some(when.typed()))
      _ = client.send(Server.casework.record_bid(@id, file.docket.lot_id else "", change))
    }
    :submit => client.send(Server.casework.submit(seen_by(admin, @id)))
    :give_up => client.send(Server.casework.submit_untraced(seen_by(admin, @id), text))
    :send_back => client.send(Server.casework.send_back(seen_by(admin, @id), text))
    :enter_price(sum) => {
      shown = seen_by(admin, @id).value
      change = Edit.of(shown.price.map(it => money.as_typed(it)), some(typed(sum)))
      _ = client.send(Server.casework.record_price(@id, shown.lot_id else "", change))
    }
    :decide(ruling) => client.send(match ruling {
      :reject => decision_on(admin, @id, :rejected, none)
      :repair => decision_on(admin, @id, :upheld, :no_money)
      :refund => decision_on(admin, @id, :upheld, :refund)
      :reduce(sum) => decision_on(admin, @id, :upheld, :reduction(typed(sum)))
    })
    :take_back => client.send(Server.settling.record_return(@id, march(1)))
    :pay(sum) => client.send(Server.settling.record_payment(@id, typed(sum), march(1)))
    :strike_entry(number) => client.send(Server.settling.strike(@id, number, text))
    :reopen => client.send(Server.decisions.reopen(seen_by(admin, @id), text))
    :withdraw => client.send(Server.complaints.withdraw(@id))
    :write => client.send(Server.messages.send(@id, text))
  }
}

fn told_in(shown: Evidence?) -> Text {
  if shown is some(it) { "{it.told.maker}, {it.told.date}" } else { "nothing" }
}

fn card_text(shown: Card?) -> Text {
  card = shown else return ""
  lines = card.lines.map(it => "{it.buyer} {it.status.name} {it.awarded.units} {it.paid.units}")
  "{lines.join(", ")}, {card.awarded.units} {card.paid.units}"
}

fn Desk.expect_same_cards(self, model: Model) {
  for i, id in [copy @id] + @other_ids {
    asking = Server.other_complaints.of(id)
    (buyers, staffs) =
      (@client(if i == 2 { :borys } else { :basia }).send(asking), @client(:celina).send(asking))
    expect card_text(staffs.on_screen) == model.cards(false)[i]
    expect card_text(buyers.on_screen) == model.cards(true)[i]
    expect staffs.on_paper == buyers.on_screen and buyers.on_paper == buyers.on_screen
  }
}

fn Desk.expect_same(self, model: Model) {
  (buyer, clerk) = (@client(:basia), @client(:celina))
  (hers, staffs) = (buyer.send(Server.case_file.one(@id)), clerk.send(Server.case_file.one(@id)))
  expect hers.docket.status == model.status and told_in(staffs.docket.evidence) == model.told()
  expect told_in(hers.docket.evidence)
    == if model.status is :ready { model.told() } else { "nothing" }
  expect buyer.send(Server.decisions.of(@id)).map(it => {
    "{it.outcome.name}: {told_in(it.evidence)}, {it.remedy?.award().units else 0} of {it.price?.units else 0}"
  }) == model.decisions

  expect staffs.docket.price?.units == model.price
  expect hers.docket.price?.units == if model.status is :ready { model.price } else { none }

  (unpaid, is_open) = (model.award - model.paid(), model.status is :checking | :ready)
  expect hers.balance == staffs.balance and hers.balance.awaits_lot == model.awaits_lot()
  expect hers.balance.owed.units == max(unpaid, 0)
  expect hers.balance.overpaid.units == if is_open { 0 } else { max(-unpaid, 0) }
  expect hers.balance.due
    == if unpaid > 0 and not model.awaits_lot() { some(march(15)) } else { none }
  expect hers.entries.map(it => it.struck is not none) == model.entries.map(it => it.is_struck)
  expect clerk.send(Server.history.of(@id)).map(it => it.by.name.lower_ascii()) == model.lines
}

fn take_step(desk: Desk, edit model: Model, person: Person, move: Move, text: Phrase) {
  if model.allows(person, move) {
    desk.make(person, move, text)
    model.apply(person, move, text)
  } else {
    // A 500 would mean that only the store's rules had stopped it.
    expect desk.make(person, move, text) fails e and e.kind is :forbidden | :invalid | :not_found
  }
}

test "the server agrees with a plain model of the desk" (steps: [Step; 40]) with scenarios {
  set_time_limit(5m)
  play(() => {
    ((basia, basia_id), admin) = (invited("basia"), signed_in("admin"))
    var next = painting(), model = Model {}
    next.heading.number = "15"
    (borys, borys_id) = invited("borys")
    var his = not_kossak()
    his.lot.number = "015"
    lot_ids = [painting(), next].map(entry => admin.send(Server.lots.add(entry)))
    other_ids: List<Text> = [complaint_by(basia), borys.send(Server.complaints.file(his))]
    for i, id in other_ids { send_on(admin, id, lot_ids[i]) }
    admin.send(decision_on(admin, other_ids[0], :rejected, none))
    borys.send(Server.complaints.withdraw(other_ids[1]))
    desk = Desk {
      id: complaint_by(basia),
      other_ids,
      lot_ids,
      clients: [basia, borys, clerk_named("celina"), copy admin],
    }

    for i, step in steps {
      text: Phrase = "step {i}"
      match step {
        :by_admin(move) => take_step(desk, edit model, :admin, move, text)
        :by(person, move) => take_step(desk, edit model, person, move, text)
        :move_on(ruling) => take_step(desk, edit model, :admin, model.next_move(ruling), text)
        :hurry(ruling) => for _ in 0..3 {
          take_step(desk, edit model, :admin, model.next_move(ruling), text)
        }
        :hire_basia => {
          admin.send(Server.people.set_role(basia_id, :manager))
          model.is_basia_staff = true
        }
        :hire_borys => {
          admin.send(Server.people.set_role(borys_id, :manager))
          model.is_borys_staff = true
        }
        :restart => {
          kill()
          start([])
        }
      }

      desk.expect_same(model)
      desk.expect_same_cards(model)
    }
  })
}
