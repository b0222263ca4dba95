// Lists the rules that every change has to pass. Each is a function in rules/, which compares the
// start of a change with its end.
//
// **Their order matters.** A rule's proof carries the rules above it, so moving one up, or adding
// one early, can make the later proofs too large to find. Add a new rule at the end of its group,
// or last of all if `stet prove --thorough` then fails. Also, only the first rule that a change
// breaks is named, in the log and in state.tests.
part of state

import ./rules/complaint_rules
import ./rules/decision_rules
import ./rules/history_rules
import ./rules/money_rules
import ./rules/stamp_rules
import ./rules/timeline_rules

pub State is saved_state.Stored {
  keeps_members = true
  keeps_jobs = true
  keeps_files = true
  staff_role = Role.clerk.rank()  // The lowest rank for an export that takes `Staff`.

  // This runs after every change, whichever mutation, job or sign-up made it. If a rule is broken,
  // nothing is saved. `stet prove` shows that no change can break one that has a `proved require`.
  fn rules(before: State, after: State, edit tx: saved_state.Tx) {
    // A new table won't compile until it's listed here, as a reminder to give it a rule.
    State { names, lots: _, complaints: _, decisions: _, events: _, notes: _ } = after

    // ## Names

    only_own_name = names.all_changes(before.names, (member_id, _, _) => member_id == tx.user_id)
    tx.guard_rule(
      "only staff can set someone else's name",
      only_own_name or tx.role >= Role.clerk.rank(),
    )

    tx.guard_rule(
      "nobody who has joined is renamed by someone else",
      stamp_rules.names_are_kept(before, after, tx),
    )

    // ## Lots, and a complaint's lot, bid and price

    tx.guard_rule("a lot is on file only once", timeline_rules.lots_are_on_file_once(before, after))

    only_staff_alter = tx.keeps_rule(
      "buyers can't alter a timeline",
      timeline_rules.only_staff_alter(before, after, tx),
    )
    proved require only_staff_alter

    nothing_vanishes = tx.keeps_rule(
      "nothing vanishes from a timeline",
      timeline_rules.nothing_vanishes(before, after),
    )
    proved require nothing_vanishes

    notices_are_past = tx.keeps_rule(
      "no notice is dated in the future",
      timeline_rules.notices_are_past(before, after, tx),
    )
    proved require notices_are_past

    bids_are_past = tx.keeps_rule(
      "no bid is dated in the future",
      timeline_rules.bids_are_past(before, after, tx),
    )
    proved require bids_are_past

    lot_and_bid_are_settled = tx.keeps_rule(
      "the lot and the bid change only while the clerks have the complaint",
      timeline_rules.lot_and_bid_are_settled(before, after),
    )
    proved require lot_and_bid_are_settled

    bids_stay_with_their_lot = tx.keeps_rule(
      "a bid belongs to one lot, which is on file",
      timeline_rules.bids_stay_with_their_lot(before, after),
    )
    proved require bids_stay_with_their_lot

    prices_stay_with_their_lot = tx.keeps_rule(
      "a price is for one lot, and changes only while the clerks have the complaint",
      timeline_rules.prices_stay_with_their_lot(before, after),
    )
    proved require prices_stay_with_their_lot

    // ## Complaints and their history

    in_buyers_words = tx.keeps_rule(
      "a complaint stays as its own buyer wrote it",
      complaint_rules.in_buyers_words(before, after, tx),
    )
    proved require in_buyers_words

    buyer_only_withdraws = tx.keeps_rule(
      "a buyer can only withdraw their complaint, and nobody else can",
      complaint_rules.buyer_only_withdraws(before, after, tx),
    )
    proved require buyer_only_withdraws

    deadlines_stay = tx.keeps_rule(
      "a deadline is set when a complaint is made or reopened, and at no other time",
      complaint_rules.deadlines_stay(before, after, tx),
    )
    proved require deadlines_stay

    changes_are_recorded = tx.keeps_rule(
      "every change to a complaint is in its history",
      history_rules.changes_are_recorded(before, after),
    )
    proved require changes_are_recorded

    history_only_grows =
      tx.keeps_rule("a history is never rewritten", history_rules.history_only_grows(before, after))
    proved require history_only_grows

    history_is_theirs = tx.keeps_rule(
      "only its buyer and the staff add to a complaint's history",
      history_rules.history_is_theirs(before, after, tx),
    )
    proved require history_is_theirs

    // ## Decisions and private notes

    status_follows_decisions = tx.keeps_rule(
      "a complaint is closed only by a decision, and reopened only by a manager",
      decision_rules.status_follows_decisions(before, after, tx),
    )
    proved require status_follows_decisions

    only_managers_decide = tx.keeps_rule(
      "only a manager decides, and never their own complaint",
      decision_rules.only_managers_decide(before, after, tx),
    )
    proved require only_managers_decide

    decisions_close_complaints = tx.keeps_rule(
      "a decision is only for a complaint that's with a manager, and closes it",
      decision_rules.decisions_close_complaints(before, after),
    )
    proved require decisions_close_complaints

    decisions_are_kept =
      tx.keeps_rule("a decision is never changed", decision_rules.decisions_are_kept(before, after))
    proved require decisions_are_kept

    based_on_the_timeline = tx.keeps_rule(
      "a decision is based on the timeline as it stood",
      decision_rules.based_on_the_timeline(before, after),
    )
    proved require based_on_the_timeline

    only_managers_add_notes = tx.keeps_rule(
      "only a manager adds a private note, and none is changed",
      decision_rules.only_managers_add_notes(before, after, tx),
    )
    proved require only_managers_add_notes

    // ## Money

    awards_are_available = tx.keeps_rule(
      "a decision keeps its price, and awards no more than is available",
      money_rules.awards_are_available(before, after),
    )
    proved require awards_are_available

    awards_follow_decisions = tx.keeps_rule(
      "an award stands from its decision until the complaint is reopened",
      money_rules.awards_follow_decisions(before, after, tx),
    )
    proved require awards_follow_decisions

    settlement_entries_are_kept = tx.keeps_rule(
      "no payment or return is rewritten or lost",
      money_rules.settlement_entries_are_kept(before, after),
    )
    proved require settlement_entries_are_kept

    settlement_entries_are_called_for = tx.keeps_rule(
      "a payment is owed, a return is awaited, and each is dated from the complaint's day to today",
      money_rules.settlement_entries_are_called_for(before, after, tx),
    )
    proved require settlement_entries_are_called_for

    settlement_strikes_are_allowed = tx.keeps_rule(
      "only a manager strikes out an entry, and no return that a payment relies on",
      money_rules.settlement_strikes_are_allowed(before, after, tx),
    )
    proved require settlement_strikes_are_allowed

    settlement_entries_stay_with_their_lot = tx.keeps_rule(
      "a complaint keeps its lot while a payment or a return stands",
      money_rules.settlement_entries_stay_with_their_lot(before, after),
    )
    proved require settlement_entries_stay_with_their_lot

    // ## Stamps

    stamps_are_true = tx.keeps_rule(
      "whatever is added bears the name and the time of the change that added it",
      stamp_rules.catalog_entries_are_stamped(before, after, tx)
        and stamp_rules.notices_are_stamped(before, after, tx)
        and stamp_rules.notice_strikes_are_stamped(before, after, tx)
        and stamp_rules.decisions_are_stamped(before, after, tx)
        and stamp_rules.history_is_stamped(before, after, tx)
        and stamp_rules.notes_are_stamped(before, after, tx),
    )
    proved require stamps_are_true

    settlement_entries_are_stamped = tx.keeps_rule(
      "each return, payment and strike bears the name and the time of its change",
      stamp_rules.settlement_entries_are_stamped(before, after, tx)
        and stamp_rules.settlement_strikes_are_stamped(before, after, tx),
    )
    proved require settlement_entries_are_stamped

    // ## Last, because of the order
    // Nearly any bad change breaks the first of these, so it would hide the rule that's at fault.
    // The other two look across lots, which is costly for another rule's proof to carry.

    history_says_what_changed = tx.keeps_rule(
      "a line of history says just what changed",
      history_rules.history_says_what_changed(before, after),
    )
    proved require history_says_what_changed

    own_lots_are_left_alone = tx.keeps_rule(
      "nobody changes another's complaint about their own lot",
      complaint_rules.own_lots_are_left_alone(before, after, tx),
    )
    proved require own_lots_are_left_alone

    one_lot_stays_one = tx.keeps_rule(
      "two lots that are one for money stay one",
      timeline_rules.one_lot_stays_one(before, after),
    )
    proved require one_lot_stays_one
  }

  // These are true of all the rows. They're proved of every change too, and a release doesn't start
  // on rows that break one.
  fn invariants(before: State, after: State, edit checks: saved_state.Checks) {
    no_notices_tie =
      checks.keeps_rule("no two notices tie", timeline_rules.no_notices_tie(before, after))
    proved require no_notices_tie

    notices_are_numbered = checks.keeps_rule(
      "a lot's notices are numbered in order, from 1",
      timeline_rules.notices_are_numbered(before, after),
    )
    proved require notices_are_numbered

    times_are_whole_seconds = checks.keeps_rule(
      "notices and bids are timed to the second",
      timeline_rules.times_are_whole_seconds(before, after),
    )
    proved require times_are_whole_seconds
  }
}
