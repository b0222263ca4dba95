// What a buyer complains of, and how far their complaint has got.
import ./catalog { Heading }
import ./notice { Channel, Corrections }

pub type Story = Text where it.char_count() <= 4_000, "Keep this to 4,000 characters."

// All of this is the buyer's word. The lot and the bid that count are the ones that a clerk finds
// in the house's records.
pub data Statement { lot: Heading, channel: Channel, found: Corrections, story: Story = "" }

// Such as "Maker, Condition".
pub fn Statement.disputed(self) -> Text {
  @found.details().map(detail => Text(detail.label)).join(", ")
}

pub table Status | label: Str {
  checking       | "With the clerks"
  ready          | "With a manager"
  upheld         | "Upheld"
  rejected       | "Rejected"
  withdrawn      | "Withdrawn"
}

pub fn Status.is_open(self) -> Bool { self is :checking | :ready }
pub fn Status.is_decided(self) -> Bool { self is :upheld | :rejected }

pub type Outcome = upheld | rejected

pub table Outcome.status(self) -> Status {
  :upheld   => :upheld
  :rejected => :rejected
}

// The store's rules call this as the code does, so only this claim would notice a slip in it.
claim Outcome.upheld.status() is :upheld and Outcome.rejected.status() is :rejected
