// Draws a lot's notices in the order that they were given, with a lane for each channel.
import icons { Icon }
import ../../share/catalog { Detail }
import ../../share/notice { Channel, Notice }
import ../../share/told { Bid, Effect }
import ../../share/warsaw

pub view ChannelIcon(channel: Channel) {
  match channel {
    :room => <Icon name={icons.megaphone}/>
    :online => <Icon name={icons.globe}/>
    :telephone => <Icon name={icons.phone}/>
    :written => <Icon name={icons.mail}/>
  }
}

// With a `bid`, each correction says whether it counts. `footer` is drawn under each notice.
pub view Timeline(
  notices: List<Notice>,
  bid: Bid? = none,
  bid_source: Str = "",
  footer: view(Notice),
) {
  live in_order = notices.sorted_by(given => given.at)

  fn is_before_bid(given: Notice) -> Bool { bid is some(placed) and given.at < placed.at }

  <ol class="timeline" aria-label="Timeline">
    <li class="start">
      <div class="when"></div>
      <div class="lanes" aria-hidden="true">
        for channel in Channel.all key channel {
          <span class="lane lane-{channel.name}" data-tip={channel.label}>
            <span class="head"><ChannelIcon channel={channel}/></span>
          </span>
        }
      </div>
      <p class="what muted">
        "The catalog went to every bidder."
        if notices.is_empty() { " No notice is on file." }
      </p>
    </li>
    for given in @in_order if is_before_bid(given) {
      <NoticeRow notices={notices} given={given} bid={bid}>footer(given)</NoticeRow>
    }
    if bid is some(placed) { <BidRow bid={placed} source={bid_source}/> }
    for given in @in_order if not is_before_bid(given) {
      <NoticeRow notices={notices} given={given} bid={bid}>footer(given)</NoticeRow>
    }
  </ol>
}

fn effect_on(notices: [Notice], given: Notice, bid: Bid?, detail: Detail) -> Effect? {
  told.effect_of(notices, try notices.find(given), try bid, detail)
}

view NoticeRow(notices: List<Notice>, given: Notice, bid: Bid?, children: view()) {
  details = given.corrections.details()
  is_binding = details.any(detail => effect_on(notices, given, bid, detail) is some(:counts))

  <li class="notice" class.idle={bid is not none and not is_binding}>
    <When at={given.at}/>
    <Lanes channel={given.channel}><span class="dot">{given.number}</span></Lanes>
    <div class="what">
      <h3>"Notice {given.number}, {given.channel.way}"</h3>
      for detail in details key detail {
        <p class="correction">
          <span class="muted">"{detail.label}: "</span>
          <q>{given.corrections.of(detail) else ""}</q>
          if effect_on(notices, given, bid, detail) is some(effect) {
            " " <span class="badge" class.success={effect is :counts}>{effect.label}</span>
          }
        </p>
      }
      if not given.source.is_blank() { <small>"Source: {given.source}"</small> }
      children()
    </div>
  </li>
}

view BidRow(bid: Bid, source: Str) {
  <li class="bid">
    <When at={bid.at}/>
    <Lanes channel={bid.channel}><span class="dot"><Icon name={icons.gavel}/></span></Lanes>
    <div class="what">
      <h3>"The bid, {bid.channel.way}"</h3>
      if not source.is_blank() { <small>"Source: {source}"</small> }
    </div>
  </li>
}

view When(at: Moment) {
  <div class="when">
    <strong>{warsaw.clock_text(at)}</strong>
    <small>{warsaw.day_text_of(at)}</small>
  </div>
}

// The children are drawn on `channel`'s lane.
view Lanes(channel: Channel, children: view()) {
  <div class="lanes" aria-hidden="true">
    for lane in Channel.all key lane {
      <span class="lane lane-{lane.name}">
        if lane == channel { children() }
      </span>
    }
  </div>
}
