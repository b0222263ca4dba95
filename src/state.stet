// What the server saves, and the rules that it follows. Rows are held in memory, and each change is
// synced to a log on disk before the reply is sent.
import server/attachments
import server/members
import server/private_rows { Private }
import server/saved_state
import server/store
import ../share/catalog { Heading }
import ../share/evidence { Evidence }
import ../share/told
import ./roles { Role }
import ./rows/complaint { Complaint, ComplaintIndexes, any_lot }
import ./rows/decision { Decision }
import ./rows/event { Event }
import ./rows/lot { Lot, LotIndexes }
import ./rows/note { Note }

// A form shows the message that follows each `where`.
pub type UserName = Text
  where not it.is_blank() and it.char_count() <= 100, "Enter a name of up to 100 characters."

pub type State {
  // By user id. Show these to others, and not email addresses.
  pub names: store.Table<Text, UserName> = store.Table(),
  pub lots: store.Table<Text, Lot, store.InMemory, LotIndexes> = store.Table(),  // by id
  pub complaints: store.Table<Text, Complaint, store.InMemory, ComplaintIndexes> = store.Table(),

  // By the complaint's id and their number, from 1.
  pub decisions: store.Table<(Text, Int), Decision> = store.Table(),

  // By the complaint's id and their own. These would hurt most to leak, so they're private.
  pub events: store.Table<(Text, Text), Private<Event>> = store.Table(),
  pub notes: store.Table<(Text, Text), Private<Note>> = store.Table(),
}

pub State is store.Tables

// Rebuilds what the buyer had been told, from the timeline as it is now. It's none until a clerk
// has found the lot and the bid.
pub fn State.evidence_for(self, saved: Complaint) -> Evidence? {
  recorded = try saved.bid
  matched = try @lots.get(try saved.lot_id)
  notices = matched.standing_notices()
  Evidence {
    entry: matched.entry,
    told: told.wording_told(matched.entry.wording, notices, recorded.bid),
    notices,
    bid: recorded.bid,
    bid_source: recorded.source,
  }
}

// The lot that a complaint is about. Until a clerk has found it, that's the buyer's word.
pub fn State.heading_for(self, saved: Complaint) -> Heading {
  lot_id = saved.lot_id else return saved.statement.lot
  @lots.get(lot_id)?.entry.heading else saved.statement.lot
}

// Whether this user has a complaint of their own that is, or may be, about this lot.
pub fn State.has_stake(self, user_id: Str, lot_id: Str) -> Bool {
  @complaints.count_by(it => it.stake, (user_id, lot_id)) > 0
    or @complaints.count_by(it => it.stake, (user_id, any_lot)) > 0
}

pub const database = saved_state.Database<State>.new()

// Users sign in with an email address that they've shown is theirs. Their session is in a cookie.
pub const store_options: saved_state.Options = saved_state.Options {
  members: members.Options {
    token_transport: :cookie,
    names: :confirmed_emails,
    // So that an admin who leaves can be removed by another. Any admin can then demote or disable
    // the rest, as README.md says.
    top_role: Role.admin.rank(),
  },

  // Anyone can join and attach files, so each account has a quota.
  files: attachments.Options { max_bytes_per_owner: 500_000_000, max_files_per_owner: 1_000 },
}

pub State is saved_state.Stored {
  keeps_members = true
  keeps_jobs = true
  keeps_files = true
  staff_role = Role.clerk.rank()  // The lowest rank for an export that takes `Staff`.

  // This runs after every change, whichever mutation, job or sign-up made it. If a rule is broken,
  // nothing is saved.
  fn rules(before: State, after: State, edit tx: saved_state.Tx) {
    // A new table won't compile until it's listed here, so that it gets a rule.
    State { names, lots, complaints, decisions, events, notes } = after
    is_staff = tx.role >= Role.clerk.rank()

    only_own_name = names.all_changes(before.names, (member_id, _, _) => member_id == tx.user_id)
    tx.guard_rule("only staff can set someone else's name", only_own_name or is_staff)

    by_staff =
      lots.all_changes(before.lots, (id, _, _) => is_staff and not before.has_stake(tx.user_id, id))
    tx.guard_rule("buyers can't alter a timeline", by_staff)

    only_grows = lots.all_changes(before.lots, (_, old_lot, new_lot) => {
      was = old_lot else return true
      new_lot is some(saved) and saved.keeps_notices_of(was) and saved.keeps_entries_of(was)
    })

    tx.guard_rule("nothing vanishes from a timeline", only_grows)

    notices_are_past = lots.all_changes(before.lots, (_, old_lot, new_lot) => {
      saved = new_lot else return true
      every i in (old_lot?.notices.size else 0)..saved.notices.size {
        saved.notices[i].notice.at <= tx.now
      }
    })

    tx.guard_rule("no notice is dated in the future", notices_are_past)

    in_own_words = complaints.all_changes(before.complaints, (_, old_complaint, new_complaint) => {
      saved = new_complaint else return false
      was = old_complaint
        else return saved.buyer_id == tx.user_id
          and saved.status is :checking
          and saved.lot_id is none
          and saved.bid is none

      saved.buyer_id == was.buyer_id
        and saved.statement == was.statement
        and saved.filed_at == was.filed_at
    })

    tx.guard_rule("a complaint stays as its own buyer wrote it", in_own_words)

    buyer_withdraws = complaints.all_changes(
      before.complaints,
      (_, old_complaint, new_complaint) => {
        (some(was), some(saved)) = (old_complaint, new_complaint) else return true
        if was.buyer_id != tx.user_id {
          return is_staff and (saved.status is :withdrawn) == (was.status is :withdrawn)
        }

        was.status.is_open() and saved == Complaint { ..was, status: :withdrawn }
      },
    )
    tx.guard_rule("a buyer can only withdraw their complaint, and nobody else can", buyer_withdraws)

    bids_are_past = complaints.all_new_values(
      before.complaints,
      saved => saved.bid,
      recorded => {
        recorded is none or (recorded is some(found) and found.bid.at <= tx.now)
      },
    )
    tx.guard_rule("no bid is dated in the future", bids_are_past)

    is_manager = tx.role >= Role.manager.rank()
    closed_by_manager = complaints.all_changes(
      before.complaints,
      (id, old_complaint, new_complaint) => {
        (some(was), some(saved)) = (old_complaint, new_complaint) else return true
        if saved.status.is_decided() {
          key = (Text(id), saved.decision_count)
          return not before.decisions.has(key)
            and decisions.get(key)?.outcome.status() == saved.status
        }

        is_manager or not was.status.is_decided()
      },
    )
    tx.guard_rule(
      "a complaint is closed only by a decision, and reopened only by a manager",
      closed_by_manager,
    )

    by_manager = decisions.all_changes(before.decisions, (key, _, _) => {
      is_manager and before.complaints.get(key.0) is some(was) and was.buyer_id != tx.user_id
    })

    tx.guard_rule("only a manager decides, and never their own complaint", by_manager)
    tx.guard_rule(
      "a decision is never changed",
      decisions.all_old_rows(before.decisions, _ => false),
    )

    on_the_timeline = decisions.all_changes(before.decisions, (key, _, new_decision) => {
      made = new_decision else return true
      before.complaints.get(key.0) is some(was) and before.evidence_for(was) == made.evidence
    })

    tx.guard_rule("a decision is based on the timeline as it stood", on_the_timeline)

    managers_notes = notes.all_changes(before.notes, (key, old_note, new_note) => {
      is_manager
        and old_note is none
        and new_note is some(added)
        and added.owner != tx.user_id
        and complaints.get(key.0)?.buyer_id == added.owner
    })

    tx.guard_rule("only a manager adds a private note, and none is changed", managers_notes)

    is_recorded = complaints.all_changes(before.complaints, (id, _, _) => {
      events.count_under(id) > before.events.count_under(id)
    })

    tx.guard_rule("every change to a complaint is in its history", is_recorded)
    is_own_history = events.all_changes(before.events, (key, _, new_event) => {
      added = new_event else return true
      complaints.get(key.0)?.buyer_id == added.owner and (is_staff or added.owner == tx.user_id)
    })

    tx.guard_rule("only its buyer and the staff add to a complaint's history", is_own_history)
    tx.guard_rule("a history is never rewritten", events.all_old_rows(before.events, _ => false))
  }
}
