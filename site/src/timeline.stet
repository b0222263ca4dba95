// Draws a lot's notices in the order that they were given, with a lane for each channel.
import icons { Icon }
import ../../share/notice { Channel, Notice }
import ../../share/warsaw

pub view ChannelIcon(channel: Channel) {
  match channel {
    :room => <Icon name={icons.megaphone}/>
    :online => <Icon name={icons.globe}/>
    :telephone => <Icon name={icons.phone}/>
    :written => <Icon name={icons.mail}/>
  }
}

// `footer` is drawn under each notice.
pub view Timeline(notices: List<Notice>, footer: view(Notice)) {
  live in_order = notices.sorted_by(given => given.at)

  <ol class="timeline" aria-label="Timeline">
    <li class="start">
      <div class="when"></div>
      <div class="lanes" aria-hidden="true">
        for channel in Channel.all key channel {
          <span class="lane lane-{channel.name}" title={channel.label}>
            <span class="head"><ChannelIcon channel={channel}/></span>
          </span>
        }
      </div>
      <p class="what muted">
        "The catalog went to every bidder."
        if notices.is_empty() { " No notice is on file." }
      </p>
    </li>
    for given in @in_order {
      <li class="notice">
        <When at={given.at}/>
        <Lanes channel={given.channel}><span class="dot">{given.number}</span></Lanes>
        <div class="what">
          <h3>"Notice {given.number}, {given.channel.way}"</h3>
          for detail in given.corrections.details() key detail {
            <p class="correction">
              <span class="muted">"{detail.label}: "</span>
              <q>{given.corrections.of(detail) else ""}</q>
            </p>
          }
          if not given.source.is_blank() { <small>"Source: {given.source}"</small> }
          footer(given)
        </div>
      </li>
    }
  </ol>
}

view When(at: Moment) {
  <div class="when">
    <strong>{warsaw.clock_text(at)}</strong>
    <small>{warsaw.day_text(warsaw.day_of(at))}</small>
  </div>
}

// The children are drawn on `channel`'s lane.
view Lanes(channel: Channel, children: view()) {
  <div class="lanes" aria-hidden="true">
    for lane in Channel.all key lane {
      <span class="lane lane-{lane.name}">
        if lane == channel { children() }
      </span>
    }
  </div>
}
