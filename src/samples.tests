// What the tests' auction house sold.
import time
import ../share/catalog { CatalogEntry, Heading, LotNumber, Phrase, Wording }
import ../share/notice { Channel, Corrections }
import ../share/statement { Statement }
import ../share/warsaw { Reading }
import ./notices { NewNotice }

// Scenes start on 1 March 2027, so the sale is over by then.
pub const sale_day = time.Date { year: 2027, month: 2, day: 18 }

pub fn painting() -> CatalogEntry {
  CatalogEntry {
    heading: Heading {
      sale: "Sztuka Dawna",
      held_on: sale_day,
      number: "14",
      title: "Patrol in Winter",
    },
    wording: Wording {
      maker: "Wojciech Kossak",
      date: "1912",
      material: "Oil on canvas",
      condition: "Good, unrestored",
    },
  }
}

pub fn reading(clock: Str, day: Str = "2027-02-18") -> Reading {
  Reading {
    day: time.Date.parse(day) else panic("that's a date"),
    clock: time.TimeOfDay.parse(clock) else panic("that's a time"),
  }
}

// A notice on the day of the sale.
pub fn about_maker(clock: Str, channel: Channel, maker: Phrase) -> NewNotice {
  NewNotice { given: reading(clock), channel, corrections: Corrections { maker } }
}

// A complaint about the painting.
pub fn not_kossak() -> Statement {
  Statement {
    lot: painting().heading,
    channel: :online,
    found: Corrections { maker: "A pupil's work" },
    story: "The museum's expert examined it.",
  }
}

pub fn december(day: Int) -> time.Date {
  time.Date.of(2026, 12, day) else panic("December has that day")
}

// Lot 14 of an earlier sale, whose 90 days before it reach back into summer time.
pub fn malczewski(number: LotNumber = "14") -> CatalogEntry {
  var entry = painting()
  entry.heading.held_on = december(10)
  (entry.heading.number, entry.wording.maker) = (number, "Jacek Malczewski")
  entry
}

pub fn not_malczewski(number: LotNumber = "14") -> Statement {
  Statement { ..not_kossak(), lot: malczewski(number: number).heading }
}

// A PDF that a buyer attaches.
pub const report = "%PDF-1.4\nNot by Kossak."
