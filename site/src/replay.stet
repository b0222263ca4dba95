// Replays a lot's notices, and shows what each kind of bidder had been told at each stage.
import fields
import extra/data_table
import ../../share/catalog { Detail, Wording }
import ../../share/notice { Channel, Notice }
import ../../share/told { Bid }
import ../../share/warsaw
import ./timeline { ChannelIcon }

data Bidder { channel: Channel, told: Wording }
Bidder is fields.Fields

pub view Replay(printed: Wording, notices: List<Notice>) {
  // The description only changes at these times, so stage n runs from the nth to the next.
  live times = distinct_times(notices)
  var chosen: Size? = none  // Until they choose, it follows the last notice.
  live stage: Size = min(@chosen else @times.size, @times.size)
  live bidders = bidders_at(printed, notices, moment_in(@times, @stage))
  live columns = [data_table.column("channel", "Bidder", sortable: false)] + Detail.all.map(
    detail => data_table.column(
      "told.{detail.name}",
      detail.label,
      sortable: false,
      cell_class: "wrap",
    )
  )
  live table = data_table.table(@bidders, bidder => bidder.channel.name, @columns)

  <section class="replay">
    <hgroup>
      <h2>"Who had been told what"</h2>
      <p role="status">{stage_text(@times, @stage)}</p>
    </hgroup>
    <input
      type="range"
      aria-label="Time of the bid"
      aria-valuetext={stage_text(@times, @stage)}
      min="0"
      max={@times.size}
      value={@stage}
      on.input={@chosen = value}
    />
    <data_table.Table table={@table} label="What each kind of bidder had been told">
      view cell(bidder, field) {
        if Detail.all.first_where(it => field == "told.{it.name}") is some(detail) {
          phrase = bidder.told.of(detail)
          if phrase == printed.of(detail) {
            <span class="muted">{phrase}</span>
          } else {
            <mark>{phrase}</mark>
          }
        } else {
          <span class="channel lane-{bidder.channel.name}">
            <ChannelIcon channel={bidder.channel}/><span>{bidder.channel.label}</span>
          </span>
        }
      }
    </data_table.Table>
  </section>
}

fn distinct_times(notices: [Notice]) -> List<Moment> {
  var times = List<Moment>()
  for given in notices {
    if not times.has(given.at) { times.push(given.at) }
  }

  times.sorted()
}

// Returns the time of a bid in that stage. Times are whole seconds.
fn moment_in(times: [Moment], stage: Size) -> Moment {
  if times.get(stage - 1) is some(start) { start + 1s } else { times.first() else Moment.epoch() }
}

fn bidders_at(printed: Wording, notices: [Notice], at: Moment) -> List<Bidder> {
  Channel.all.map(channel => Bidder {
    channel,
    told: told.wording_told(printed, notices, Bid { at, channel }),
  })
}

fn stage_text(times: [Moment], stage: Size) -> Text {
  after = times.get(stage - 1).map(at => warsaw.exact_text(at))
  until = times.get(stage).map(at => warsaw.exact_text(at))
  match (after, until) {
    (some(start), some(end)) => "For a bid after {start}, and up to {end}"
    (some(start), none) => "For a bid after {start}"
    (none, some(end)) => "For a bid up to {end}"
    (none, none) => "For any bid"
  }
}
