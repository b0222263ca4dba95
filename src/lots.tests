import test_tabs { css }
import server/scenarios
import ../share/catalog { LotNumber }
import ./account { joined }
import ./forms { add_lot_by_form }
import ./main { play }
import ./samples { malczewski, painting }
import ./stages { clerk_named }

test "a clerk enters a lot from the catalog" with scenarios, test_tabs {
  play(() => {
    tab = clerk_named("celina").open_tab("/lots")
    expect tab.is_visible("No lots are on file yet.")
    add_lot_by_form(tab, painting())
    tab.visit("/lots")
    expect tab.texts(css("tbody td"))
      == ["Patrol in Winter", "Wojciech Kossak", "14", "Sztuka Dawna", "18 Feb 2027"]
  })
}

test "a lot is on file only once, however its sale is typed" with scenarios {
  play(() => {
    clerk = clerk_named("celina")
    id = clerk.send(Server.lots.add(painting()))
    var again = painting()
    again.heading.sale = " SZTUKA dawna"
    expect clerk.send(Server.lots.add(again)) fails e and e.message.contains("already on file")
    again.heading.number = "14A"
    _ = clerk.send(Server.lots.add(again, distinct_from: [id]))
  })
}

test "a second space, or one that was pasted from a catalog, doesn't make another lot"
    with scenarios {
  play(() => {
    clerk = clerk_named("celina")
    _ = clerk.send(Server.lots.add(painting()))
    var again = painting()
    again.heading.sale = each("Sztuka  Dawna", "Sztuka\u{a0}Dawna", "Sztuka Daw\u{ad}na")
    expect clerk.send(Server.lots.add(again)) fails e and e.message.contains("already on file")
  })
}

test "a leading zero doesn't make another lot, and any other zero does" with scenarios {
  play(() => {
    clerk = clerk_named("celina")
    ids = ["14", "15", "140", "104", "0"].map(
      it => clerk.send(Server.lots.add(malczewski(number: it)))
    )
    for number in ["014", "0 14", "00"] {
      expect clerk.send(Server.lots.add(malczewski(number: number))) fails e
        and e.message.contains("already on file")
    }

    slip = Edit.of(malczewski(number: "15"), malczewski(number: "014"))
    expect clerk.send(Server.lots.recopy(ids[1], slip, "A typo")) fails e
      and e.message.contains("already on file")
  })
}

test "a buyer can't list lots or add one" with scenarios {
  play(() => {
    buyer = joined("basia")
    expect buyer.send(Server.lots.list()) fails e and e.kind is :forbidden
    expect buyer.send(Server.lots.add(painting())) fails e and e.kind is :forbidden
  })
}

test "a corrected entry keeps its earlier wording, and can't undo a colleague's" with scenarios {
  play(() => {
    (celina, cezary) = (clerk_named("celina"), clerk_named("cezary"))
    id = celina.send(Server.lots.add(painting()))
    var hers = painting(), his = painting()
    (hers.wording.date, his.wording.date) = ("1913", "1914")
    _ = cezary.send(Server.lots.recopy(id, Edit.of(painting(), his), "A typo"))
    expect celina.send(Server.lots.recopy(id, Edit.of(painting(), hers), "A slip")) fails e
      and e.code == "changed_elsewhere"

    shown = celina.send(Server.lots.one(id))
    expect shown.entry == his and shown.entered.name == "cezary"
    expect shown.earlier.map(it => "{it.entry.wording.date}, {it.entered.name}, {it.reason}")
      == ["1912, celina, A typo"]
  })
}

test "a correction can't turn one lot into another" with scenarios {
  play(() => {
    clerk = clerk_named("celina")
    var next = painting()
    next.heading.number = "15"
    (id, _) = (clerk.send(Server.lots.add(painting())), clerk.send(Server.lots.add(next)))
    expect clerk.send(Server.lots.recopy(id, Edit.of(painting(), next), "A typo")) fails e
      and e.message.contains("already on file")
  })
}

// Two numbers are the same if they have one `identity`, and alike if they have one `likeness`.
table Number   | typed: LotNumber | identity: Int | likeness: Int {
  plain        | "14"             | 1             | 1
  with_zero    | "014"            | 1             | 1
  with_word    | "nr 014"         | 2             | 1
  with_letter  | "14A"            | 3             | 1
  other        | "140"            | 4             | 2
  letter       | "A"              | 5             | 3
  small_letter | "a"              | 5             | 3
  other_letter | "B"              | 6             | 4
}

// Some are seven days apart and some eight, across the end of a year.
table Day | offset: Int {
  first   | 0
  next    | 1
  eighth  | 8
}

// Where a lot is, with few choices so that two often agree.
data Place { is_other_sale: Bool, day: Day, number: Number }

// It corrects that lot if there is one, and otherwise adds a lot. The first `shown` lots on file
// have been shown to the clerk.
type FewLots = Int where 0 <= it <= 4
data Filing { lot: FewLots, place: Place, shown: FewLots }

fn Place.entry(self) -> CatalogEntry {
  var entry = malczewski(number: @number.typed)
  if @is_other_sale { entry.heading.sale = "Aukcja Sztuki Dawnej" }
  entry.heading.held_on = entry.heading.held_on.plus_days(18 + @day.offset) else panic("it's a day")
  entry
}

fn Place.day_and_number(self) -> (Day, Int) { (@day, @number.identity) }

fn Place.is_same(self, other: Place) -> Bool {
  @day_and_number() == other.day_and_number() and @is_other_sale == other.is_other_sale
}

fn Place.is_alike(self, other: Place) -> Bool {
  (@day.offset - other.day.offset).abs() <= 7 and @number.likeness == other.number.likeness
}

test "a lot never takes another's place, and comes near another only once that has been shown" (
  filings: [Filing; 24],
) with scenarios {
  set_time_limit(2m)
  play(() => {
    clerk = clerk_named("celina")
    var ids = List<Text>(), places = List<Place>()
    for Filing { lot, place, shown } in filings {
      (was, shown_ids) = (copy places.get(lot), copy ids[..min(shown, ids.size)])
      is_moving = was?.day_and_number() != place.day_and_number()
      is_fair = every i in 0..places.size {
        i == lot
          or not places[i].is_alike(place)
          or (not places[i].is_same(place) and (i < shown or not is_moving))
      }

      reply = if was is some(earlier) {
        change = Edit.of(earlier.entry(), place.entry())
        clerk.post_call(Server.lots.recopy(ids[lot], change, "A typo", distinct_from: shown_ids))
      } else {
        clerk.post_call(Server.lots.add(place.entry(), distinct_from: shown_ids))
      }

      expect reply.status() == if is_fair { 200 } else { 400 }
      if not is_fair { continue }
      if was is none { places.push(place) } else { places[lot] = place }
      ids = clerk.send(Server.lots.list()).map(it => it.id)
    }
  })
}
