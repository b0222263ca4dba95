#!/usr/bin/env python3
"""Starts the built server on data from the release that told lots "14" and "014" apart.

That release saved both lots, a notice on the first, and a complaint about it that the admin rejected.
"""
from desk import expect_refusal, serving, unpack

unpack("leading_zero")
with serving() as admin:
    lots = admin("lots/list")
    assert [lot["heading"]["number"] for lot in lots] == ["14", "014"], lots
    for lot, notice_count in zip(lots, [2, 1]):
        given = dict(day="2020-12-10", clock="13:00:00")
        typed = dict(given=given, channel="online", corrections=dict(maker="A follower"))
        admin("notices/add", lot_id=lot["id"], typed=typed)
        was = admin("lots/one", id=lot["id"])["entry"]
        entry = {**was, "wording": {**was["wording"], "date": "1921"}}
        admin("lots/recopy", id=lot["id"], change=dict(was=was, now=entry), reason="Swapped digits")
        saved = admin("lots/one", id=lot["id"])
        assert saved["entry"] == entry and len(saved["notices"]) == notice_count, saved

    third = {**entry, "heading": {**entry["heading"], "number": "0014"}}
    expect_refusal("already on file", lambda: admin("lots/add", entry=third))

    [complaint] = admin("complaints/list")
    [decision] = admin("decisions/of", id=complaint["id"])
    assert decision["evidence"]["told"] == dict(
        maker="Circle of Malczewski", date="1912", material="Oil on canvas", condition="Good"
    ), decision
    assert decision["by"] == dict(name="Admin", at="2027-01-09T00:42:34.955Z"), decision
    assert [note["text"] for note in admin("notes/of", id=complaint["id"])] == ["Ask the consignor"]
