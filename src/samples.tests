// What the tests' auction house sold.
import time
import ../share/catalog { CatalogEntry, Heading, Wording }

// Scenes start on 1 March 2027, so the sale is over by then.
pub const sale_day = time.Date { year: 2027, month: 2, day: 18 }

pub fn painting() -> CatalogEntry {
  CatalogEntry {
    heading: Heading {
      sale: "Sztuka Dawna",
      held_on: sale_day,
      number: "14",
      title: "Patrol in Winter",
    },
    wording: Wording {
      maker: "Wojciech Kossak",
      date: "1912",
      material: "Oil on canvas",
      condition: "Good, unrestored",
    },
  }
}
