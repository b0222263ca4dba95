import time
import ../../share/catalog { CatalogEntry, Heading, Wording }
import ../../share/notice { Channel, Corrections, Notice }
import ../../share/told { Bid }
import ../../share/warsaw { Reading }

type Day = Int where 0 <= it <= 365
type DaysBefore = Int where 0 <= it <= 90
type Slip = Int where 1 <= it <= 700_000
type Position = Int where 0 <= it <= 2

// Notices are given just after midnight or just before it, where Warsaw's day isn't UTC's.
data Given { days_before: DaysBefore, is_late: Bool, is_heard: Bool }

fn at(day: time.Date, days_later: Int, clock: Str) -> Moment {
  Reading {
    day: day.plus_days(days_later) else panic("that's a date"),
    clock: time.TimeOfDay.parse(clock) else panic("that's a time"),
  }.moment()
}

fn sale_on(day: Day) -> time.Date {
  time.Date { year: 2026, month: 1, day: 1 }.plus_days(day) else panic("that's a date")
}

fn notice_of(given: Given, position: Int, sale: time.Date, bid: Bid) -> Notice {
  Notice {
    number: position + 1,
    at: at(sale, -given.days_before, if given.is_late { "23:59:59" } else { "00:00:00" }),
    channel: if given.is_heard {
      bid.channel
    } else if bid.channel is :room {
      :online
    } else {
      :room
    },
    corrections: Corrections { maker: "Maker {position}" },
  }
}

fn evidence_of(sale: time.Date, notices: [Notice], bid: Bid) -> Evidence {
  heading = Heading { sale: "Sztuka Dawna", held_on: sale, number: "14", title: "Patrol" }
  wording = Wording { maker: "Malczewski", date: "1912", material: "Oil", condition: "Good" }
  Evidence {
    entry: CatalogEntry { heading, wording },
    notices,
    bid,
    bid_source: "",
    told: told.wording_told(wording, notices, bid),
  }
}

fn warnings(shown: Evidence) -> List<Text> {
  found = Corrections { maker: "A copy" }
  cautions(shown, Statement { lot: shown.entry.heading, channel: shown.bid.channel, found })
}

test "a bid that has slipped past the sale's day always gets one warning" (
  day: Day,
  channel: Channel,
  slip: Slip,
) {
  sale = sale_on(day)
  expect warnings(evidence_of(sale, [], Bid { at: at(sale, 0, "23:59:59"), channel })).is_empty()
  expect warnings(evidence_of(sale, [], Bid { at: at(sale, slip, "00:00:00"), channel })).size == 1
}

test "a bid that has slipped back a season always gets one warning" (
  day: Day,
  channel: Channel,
  days_before: DaysBefore,
  slip: Slip,
) {
  sale = sale_on(day)
  in_advance = Bid { at: at(sale, -days_before, "00:00:00"), channel }
  if channel is :online | :written {
    expect warnings(evidence_of(sale, [], in_advance)).is_empty()
  }

  slipped = Bid { at: at(sale, -90 - slip, "23:59:59"), channel }
  expect warnings(evidence_of(sale, [], slipped)).size == 1
}

// It changes the wording either by counting when it shouldn't, or by losing to an earlier one.
test "a notice that has slipped back a season never changes the wording without a warning" (
  day: Day,
  channel: Channel,
  givens: [Given; 3],
  slipped: Position,
  slip: Slip,
) {
  sale = sale_on(day)
  bid = Bid { at: at(sale, 0, "19:30:00"), channel }
  var notices = List.filled_by(3, i => notice_of(givens[i], i, sale, bid))
  as_given = evidence_of(sale, notices, bid)
  expect warnings(as_given).is_empty()

  notices[slipped].at = at(sale, -90 - slip, "23:59:59")
  as_typed = evidence_of(sale, notices, bid)
  if as_typed.told != as_given.told {
    expect warnings(as_typed).map(it => it.starts_with("Notice {slipped + 1} ")) == [true]
  }

  if not givens[slipped].is_heard { expect warnings(as_typed).is_empty() }
}
