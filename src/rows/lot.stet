// A lot and its timeline, as they're saved.
import time
import server/store
import ../../share/catalog { CatalogEntry }
import ../../share/lot_place { place_of }
import ../../share/notice { Notice }
import ./stamp { Reason, Stamp, Strike }

pub data SavedNotice { notice: Notice, entered: Stamp, struck: Strike? = none }

// A catalog entry that was copied wrongly, and why it was replaced.
pub data EarlierCatalogEntry { entry: CatalogEntry, entered: Stamp, reason: Reason }

pub data Lot {
  entry: CatalogEntry,
  entered: Stamp,
  earlier: List<EarlierCatalogEntry> = [],
  notices: List<SavedNotice> = [],
}

// The notices that haven't been struck out.
pub fn Lot.standing_notices(self) -> List<Notice> {
  claim every given in result {
    any saved in @notices { saved.notice == given and saved.struck is none }
  }

  claim every saved in @notices {
    if saved.struck is none { result.has(saved.notice) }
  }

  claim if @has_no_ties() {
    every one in result {
      every other in result { one == other or not one.ties_with(other) }
    }
  }

  @notices.filter(saved => saved.struck is none).map(saved => saved.notice)
}

pub fn Lot.has_no_ties(self) -> Bool {
  every i in 0..@notices.size {
    @notices[i].struck is not none or every j in 0..i {
      @notices[j].struck is not none or not @notices[i].notice.ties_with(@notices[j].notice)
    }
  }
}

// Whether this still has every notice of `was`. One may have been struck out since.
pub fn Lot.keeps_notices_of(self, was: Lot) -> Bool {
  was.notices.size <= @notices.size and every i in 0..was.notices.size {
    @notices[i].notice == was.notices[i].notice
      and @notices[i].entered == was.notices[i].entered
      and (was.notices[i].struck is none or @notices[i].struck == was.notices[i].struck)
  }
}

// Whether this still has every catalog entry of `was` with its stamp, as its own or as an earlier
// one.
pub fn Lot.keeps_catalog_entries_of(self, was: Lot) -> Bool {
  count = was.earlier.size
  if @earlier.size < count or @earlier[..count] != was.earlier { return false }
  if @earlier.get(count) is some(replaced) {
    replaced.entry == was.entry and replaced.entered == was.entered
  } else {
    @entry == was.entry and @entered == was.entered
  }
}

// Older rows may share a place, and a unique index would keep the server from starting on them. So
// it's a rule of the store that no lot is put in another's.
pub data LotIndexes { place: store.Index<(time.Date, Text, Text)> }

pub LotIndexes is store.Indexes<Text, Lot> {
  fn add_keys(edit self, _id: Text, lot: Lot) { @place.add(place_of(lot.entry.heading)) }
}
