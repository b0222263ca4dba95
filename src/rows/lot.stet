// A lot as it's saved.
import time
import unicode
import server/store
import ../../share/catalog { CatalogEntry, Heading }
import ./stamp { Stamp }

pub data Lot { entry: CatalogEntry, entered: Stamp }

// A lot is on file once, or its notices could be split between two timelines.
pub data LotIndexes { place: store.Index<(time.Date, Text, Text)> }

pub LotIndexes is store.Indexes<Text, Lot> {
  fn add_keys(edit self, _id: Text, lot: Lot) { @place.add_unique(place_of(lot.entry.heading)) }
}

pub fn place_of(heading: Heading) -> (time.Date, Text, Text) {
  (heading.held_on, unicode.name_key(heading.sale), unicode.name_key(heading.number))
}
