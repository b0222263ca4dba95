import ./notice { Corrections }

const printed = Wording { maker: "Kossak", date: "1912", material: "Oil", condition: "Good" }

fn second(count: Int) -> Moment { Moment.epoch() + 1s * count }

fn about_maker(at: Int, channel: Channel, maker: Phrase) -> Notice {
  Notice { number: 1, at: second(at), channel, corrections: Corrections { maker } }
}

// The bid is online, at second 100.
fn maker_told(notices: [Notice]) -> Text {
  wording_told(printed, notices, Bid { at: second(100), channel: :online }).maker
}

test "with no notices, the catalog stands" {
  expect wording_told(printed, [], Bid { at: second(100), channel: each(Channel.all) }) == printed
}

test "a notice counts a second before the bid, but not in the same second or after" {
  expect maker_told([about_maker(99, :online, "Studio")]) == "Studio"
  expect maker_told([about_maker(each(100, 101, 4_000_000_000), :online, "Studio")]) == "Kossak"
}

test "a notice through another channel doesn't count" {
  expect maker_told([about_maker(50, each(:room, :telephone, :written), "Studio")]) == "Kossak"
}

test "the latest notice wins, whichever was entered first" {
  (early, late) = (about_maker(10, :online, "Studio"), about_maker(20, :online, "Follower"))
  expect maker_told([early, late]) == "Follower" and maker_told([late, early]) == "Follower"
}

test "each detail has its own latest notice, and each correction its own standing" {
  both = Corrections { maker: "Studio", date: "1920s" }
  notices = [
    Notice { number: 1, at: second(10), channel: :online, corrections: both },
    about_maker(20, :online, "Follower"),
    about_maker(30, :room, "Copy"),
    about_maker(100, :online, "Forgery"),
  ]

  bid = Bid { at: second(100), channel: :online }
  expect wording_told(printed, notices, bid)
    == Wording { ..printed, maker: "Follower", date: "1920s" }
  expect effect_of(notices, 0, bid, :date) is :counts
  expect [0, 1, 2, 3].map(position => effect_of(notices, position, bid, :maker))
    == [:replaced, :counts, :other_channel, :too_late]
}

// Few seconds to choose from, so that ties are common.
type Second = Int where 0 <= it <= 5
data Said { at: Second, channel: Channel, detail: Detail }

fn notice_of(number: Int, said: Said) -> Notice {
  var corrections = Corrections {}
  phrase: Phrase = "notice {number}"
  match said.detail {
    :maker => corrections.maker = phrase
    :date => corrections.date = phrase
    :material => corrections.material = phrase
    :condition => corrections.condition = phrase
  }

  Notice { number, at: second(said.at), channel: said.channel, corrections }
}

test "it matches a bidder who listens, and corrects their catalog as they go" (
  all_said: List<Said>,
  bid_at: Second,
  channel: Channel,
) {
  var heard = Map.of(Detail.all, detail => (detail.name, Text(printed.of(detail))))
  for now in 0..bid_at {
    for i, said in all_said {
      if said.at == now and said.channel == channel { heard[said.detail.name] = "notice {i}" }
    }
  }

  notices = List.filled_by(all_said.size, i => notice_of(i, all_said[i]))
  told = wording_told(printed, notices, Bid { at: second(bid_at), channel })
  for detail in Detail.all { expect heard.get(detail.name) == told.of(detail) }
}
