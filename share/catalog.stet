// A lot as the catalog describes it.
import time

// The four things that a buyer can complain about, and that a notice can correct.
pub table Detail | label: Str {
  maker          | "Maker"
  date           | "Date"
  material       | "Material"
  condition      | "Condition"
}

// A form shows the message that follows each `where`.
pub type Phrase = Text
  where not it.is_blank() and it.char_count() <= 2_000,
    "Enter the wording, in up to 2,000 characters."

pub type Name = Text
  where not it.is_blank() and it.char_count() <= 200, "Enter a name of up to 200 characters."

// This is text, since a late entry gets a number such as 14A.
pub type LotNumber = Text
  where not it.is_blank() and it.char_count() <= 10, "Enter a lot number, such as 14 or 14A."

pub data Wording { maker: Phrase, date: Phrase, material: Phrase, condition: Phrase }

pub fn Wording.of(self, detail: Detail) -> Phrase {
  // The claims in told.stet call this as the code does, so only this would notice a slip in it.
  claim if detail is :maker { result == @maker }
  claim if detail is :date { result == @date }
  claim if detail is :material { result == @material }
  claim if detail is :condition { result == @condition }

  match detail {
    :maker => @maker
    :date => @date
    :material => @material
    :condition => @condition
  }
}

// Says which lot is meant.
pub data Heading { sale: Name, held_on: time.Date, number: LotNumber, title: Name }

pub fn Heading.label(self) -> Text { "Lot {@number}: {@title}" }

pub data CatalogEntry { heading: Heading, wording: Wording }
