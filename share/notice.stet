// A correction to the catalog, as it was announced.
import ./catalog { Detail, Phrase }

// `way` finishes a sentence such as "They bid …".
pub table Channel | label: Str  | way: Str {
  room            | "Room"      | "in the room"
  online          | "Online"    | "online"
  telephone       | "Telephone" | "by telephone"
  written         | "Written"   | "in writing"
}

// Where a clerk found a notice or a bid, such as a recording or a log.
pub type Source = Text where it.char_count() <= 300, "Keep the source to 300 characters."

// The new wording of each detail that a notice corrects.
pub data Corrections {
  maker: Phrase? = none,
  date: Phrase? = none,
  material: Phrase? = none,
  condition: Phrase? = none,
}

pub fn Corrections.of(self, detail: Detail) -> Phrase? {
  // The claims in told.stet call this as the code does, so only this would notice a slip in it.
  claim if detail is :maker { result == @maker }
  claim if detail is :date { result == @date }
  claim if detail is :material { result == @material }
  claim if detail is :condition { result == @condition }

  match detail {
    :maker => @maker
    :date => @date
    :material => @material
    :condition => @condition
  }
}

pub fn Corrections.details(self) -> List<Detail> {
  Detail.all.filter(detail => @of(detail) is not none)
}

// A lot's notices are numbered from 1, in the order that they were entered. That needn't be the
// order in which they were given.
pub data Notice {
  key number: Int,
  at: Moment,
  channel: Channel,
  corrections: Corrections,
  source: Source = "",
}

// Whether both correct one detail, through one channel, at one time. Neither is then the latest.
pub fn Notice.ties_with(self, other: Notice) -> Bool {
  @at == other.at
    and @channel == other.channel
    and Detail.all.any(
      it => @corrections.of(it) is not none and other.corrections.of(it) is not none
    )
}
