// One lot, where clerks keep its catalog entry and its notices.
import icons { Icon }
import ../../share/notice { Corrections }
import ../../share/warsaw
import ../../src/complaints { ListedComplaint }
import ../../src/lots { ShownLot, ShownNotice }
import ../../src/notices
import ./catalog_entry { CatalogSection }
import ./form_dialog { ReasonDialog }
import ./layout { Shell }
import ./notice_form { NoticeDialog }
import ./replay { Replay }
import ./signed { Signed }
import ./status_badge { StatusBadge }
import ./texts { sale_text }
import ./timeline { Timeline }

view LotScreen(id: Text) at "/lots/{id}" in Shell {
  live lot = await Server.lots.one(id)
  live listed = await Server.complaints.list()
  live heading = @lot.entry.heading
  var new_words: Corrections? = none  // The notice form is open while this is set.

  <title>{@heading.label()}</title>
  <header>
    <hgroup>
      <h1>{@heading.label()}</h1>
      <p>{sale_text(@heading)}</p>
    </hgroup>
    <button class="primary" on.click={@new_words = Corrections {}}>
      <Icon name={icons.plus}/>"Enter a notice"
    </button>
  </header>
  <div class="with-aside">
    <div class="sections"><NoticesSection lot={@lot} on.repeat={@new_words = value}/></div>
    <aside class="sections">
      <ComplaintsSection listed={@listed.filter(it => it.lot_id == id)}/>
      <CatalogSection lot={@lot}/>
    </aside>
  </div>
  if @new_words is some(words) {
    <NoticeDialog
      lot_id={id}
      sale_day={@heading.held_on}
      words={words}
      on.close={@new_words = none}
    />
  }
}

view ComplaintsSection(listed: List<ListedComplaint>) {
  if listed.is_empty() { return }

  <section class="card">
    <h2>"Complaints about it"</h2>
    <ul class="list">
      for complaint in listed {
        <li>
          <div><a href="/complaints/{complaint.id}">{complaint.buyer}</a></div>
          <StatusBadge status={complaint.status}/>
        </li>
      }
    </ul>
  </section>
}

view NoticesSection(lot: ShownLot, on.repeat: Corrections) {
  live standing = lot.notices.filter(shown => shown.struck is none).map(shown => shown.notice)
  var striking: Int? = none

  <section>
    <hgroup><h2>"Timeline"</h2><p>"All times are Warsaw's."</p></hgroup>
    <Timeline notices={@standing}>
      view footer(given) {
        <div class="row notice-footer">
          if lot.notices.first_where(it => it.notice.number == given.number) is some(shown) {
            <Signed verb="Entered" by={shown.entered}/>
          }
          <button
            class="link"
            aria-label="Repeat notice {given.number}"
            on.click={on.repeat(given.corrections)}
          >
            "Repeat elsewhere"
          </button>
          <button
            class="link"
            aria-label="Strike out notice {given.number}"
            on.click={@striking = given.number}
          >
            "Strike out"
          </button>
        </div>
      }
    </Timeline>
  </section>
  if not @standing.is_empty() {
    <Replay printed={lot.entry.wording} notices={@standing}/>
  }
  if @standing.size < lot.notices.size {
    <section>
      <hgroup>
        <h2>"Struck out"</h2><p>"These were entered by mistake, and count for nobody."</p>
      </hgroup>
      <ul class="list struck">
        for shown in lot.notices key shown.notice.number { <StruckNotice shown={shown}/> }
      </ul>
    </section>
  }
  if @striking is some(number) {
    <ReasonDialog
      title="Strike out notice {number}?"
      detail="Do this only if it was entered by mistake. It stays on file, but counts for nobody. If the house took it back later, enter that as a new notice."
      accept="Strike it out"
      on.accept={await Server.notices.strike(lot.id, number, value)}
      on.close={@striking = none}
    />
  }
}

view StruckNotice(shown: ShownNotice) {
  strike = shown.struck else return
  given = shown.notice

  <li>
    <div class="stack tight">
      <strong>"Notice {given.number}, {given.channel.way}, {warsaw.exact_text(given.at)}"</strong>
      for detail in given.corrections.details() key detail {
        <del>"{detail.label}: {given.corrections.of(detail) else ""}"</del>
      }
      <p class="written">{strike.reason}</p>
      <Signed verb="Struck out" by={strike.by}/>
    </div>
  </li>
}
