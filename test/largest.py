#!/usr/bin/env python3
"""Takes the largest lot that's allowed to a decision and its payment, through the built server, on a busy desk."""
import datetime, time
from desk import expect_refusal, joined, seen, serving

DAY = "2020-02-18"
LONGEST = "\x01" * 2000  # In JSON, no character takes more than this one's six bytes.


def settle(admin, buyer, complaint_id):
    """No limit is set on entries, so this makes far more than any complaint would have."""
    due = datetime.date.fromisoformat(admin("case_file/one", id=complaint_id)["due"])
    entry = dict(id=complaint_id, day=str(due - datetime.timedelta(days=14)))
    admin("settling/record_return", **entry)
    too_long = dict(amount="0,01", reference=LONGEST[:301])
    expect_refusal("300 characters", lambda: admin("settling/record_payment", **entry, **too_long))
    for number in range(2, 302):
        admin("settling/record_payment", **entry, amount="0,01", reference=LONGEST[:300])
        if number % 3 == 0:
            admin("settling/strike", id=complaint_id, number=number, reason=LONGEST * 2)

    expect_refusal("99 999 998,00 zł", lambda: admin("settling/record_payment", **entry, amount="99 999 998,01"))
    started = time.monotonic()
    admin("settling/record_payment", **entry, amount="99 999 998,00")
    print(f"The 302nd entry took {time.monotonic() - started:.3f} s.")
    balance = buyer("case_file/one", id=complaint_id)["balance"]
    assert balance["paid"] == 100_000_000 and balance["owed"] == 0, balance


def run(admin):
    buyer = joined(admin, "basia@example.com")
    heading = dict(sale="Sztuka Dawna", held_on=DAY, number="14", title="Patrol")
    wording = dict(maker=LONGEST, date=LONGEST, material=LONGEST, condition=LONGEST)
    lot_id = admin("lots/add", entry=dict(heading=heading, wording=wording))
    for number in range(25):
        other = joined(admin, f"buyer{number}@example.com")
        for _ in range(40):
            said = dict(lot=heading, channel="room", found=dict(date="1950"), story="")
            other_id = other("complaints/file", statement=said)
            admin("casework/match_lot", seen=seen(admin, other_id), lot_id=lot_id)
            other("complaints/withdraw", id=other_id)

    def add_notice(second):
        given = dict(day=DAY, clock=f"19:00:{second:02}")
        corrections = {**wording, "maker": f"{second:02}{LONGEST[2:]}"}
        typed = dict(given=given, channel="room", corrections=corrections, source=LONGEST[:300])
        admin("notices/add", lot_id=lot_id, typed=typed)

    for second in range(1, 51):
        add_notice(second)
    expect_refusal("at most 50", lambda: add_notice(51))

    said = dict(lot=heading, channel="room", found=wording, story=LONGEST * 2)
    complaint_id = buyer("complaints/file", statement=said)
    admin("casework/match_lot", seen=seen(admin, complaint_id), lot_id=lot_id)
    bid = dict(placed=dict(day=DAY, clock="19:00:30"), channel="room", source=LONGEST[:300])
    admin("casework/record_bid", id=complaint_id, lot_id=lot_id, change=dict(now=bid))
    admin("casework/record_price", id=complaint_id, lot_id=lot_id, change=dict(now="100 000 000" + " " * 2_000_000))
    admin("casework/submit", seen=seen(admin, complaint_id))
    for _ in range(99):
        buyer("messages/send", id=complaint_id, text=LONGEST * 2)
    lines = [line["id"] for line in admin("history/of", id=complaint_id) if line["is_buyers"]]
    decision = dict(seen=seen(admin, complaint_id), outcome="upheld", reasons=LONGEST * 2)
    decision.update(choice="refund", offered=100_000_000)
    expect_refusal("has added a message", lambda: admin("decisions/decide", **decision, shown_lines=lines[:-1]))
    admin("decisions/decide", **decision, shown_lines=lines)
    assert buyer("decisions/of", id=complaint_id)[0]["evidence"]["told"]["maker"] == f"29{LONGEST[2:]}"

    settle(admin, buyer, complaint_id)

    started = time.monotonic()
    card = admin("other_complaints/of", id=other_id)["on_screen"]
    print(f"The card of 1,000 other complaints took {time.monotonic() - started:.3f} s.")
    assert len(card["lines"]) == 1000 and card["lines"][-1]["id"] == complaint_id, len(card["lines"])
    assert card["awarded"] == card["paid"] == 100_000_000, card["lines"][-1]
    assert buyer("other_complaints/of", id=complaint_id) == {}

    started = time.monotonic()
    assert len(admin("complaints/list")) == 1001
    print(f"The desk's list of 1,001 complaints took {time.monotonic() - started:.3f} s.")


with serving() as signed_in:
    run(signed_in)
