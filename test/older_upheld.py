#!/usr/bin/env python3
"""Starts the built server on data from the last release without remedies, which upheld one complaint."""
from desk import expect_refusal, seen, serving, unpack

WORDING = dict(maker="Jacek Malczewski", date="1912", material="Oil on canvas", condition="Good")
HEADING = dict(sale="Sztuka Dawna", held_on="2020-12-10", number="14", title="Patrol")

# That release sent just this.
LETTER = dict(
    number=1,
    outcome="upheld",
    reasons="We will refund you.",
    evidence=dict(
        entry=dict(heading=HEADING, wording=WORDING),
        notices=[],
        bid=dict(at="2020-12-10T18:30:00.000Z", channel="online"),
        bid_source="Paddle 212",
        told=WORDING,
    ),
    by=dict(name="Admin", at="2027-01-09T01:34:25.962Z"),
)

unpack("upheld")
with serving() as admin:
    [listed] = admin("complaints/list")
    id = listed["id"]
    assert listed["status"] == "upheld" and listed["balance"]["owed"] == 0, listed
    assert admin("decisions/of", id=id) == [LETTER]
    expect_refusal("0,00 zł", lambda: admin("settling/record_payment", id=id, amount="1", day="2027-01-09"))

    admin("decisions/reopen", seen=seen(admin, id), reason="To give it a remedy")
    admin("casework/record_price", id=id, lot_id=listed["lot_id"], change=dict(now="12 400,50"))
    admin("casework/submit", seen=seen(admin, id))
    admin("decisions/decide", seen=seen(admin, id), outcome="upheld", reasons="As promised.", choice="refund", offered=12400.5)

with serving() as admin:
    first, second = admin("decisions/of", id=id)
    assert first == LETTER and second["price"] == 12400.5 and second["remedy"] == dict(refund=12400.5), second
    balance = admin("complaints/list")[0]["balance"]
    assert balance["owed"] == 12400.5 and balance["awaits_lot"], balance
