#!/usr/bin/env python3
"""Starts the built server on data from the last release that took a reference of any length.

That release was given older_leading_zero.py's data. It upheld a second complaint, about lot "014",
with a reduction of 3 000,00 zł, and paid 1 000,00 zł of that.
"""
from desk import serving, unpack

PAYMENT = dict(paid=dict(amount=1000, day="2027-01-09", reference="Przelew ż " * 100))

unpack("paid")
with serving() as admin:
    upheld, rejected = (listed["id"] for listed in admin("complaints/list"))
    [saved] = admin("case_file/one", id=upheld)["entries"]
    assert saved["entry"] == PAYMENT and "struck" not in saved, saved

    # "14" and "014" are one lot on the card of other complaints, as they are for money.
    for id, other_id in [(upheld, rejected), (rejected, upheld)]:
        card = admin("other_complaints/of", id=id)["on_screen"]
        assert [line["id"] for line in card["lines"]] == [other_id], card
        assert (card["awarded"], card["paid"]) == (3000, 1000), card

    admin("settling/strike", id=upheld, number=1, reason="It bounced")

with serving() as admin:
    file = admin("case_file/one", id=upheld)
    [saved] = file["entries"]
    assert saved["entry"] == PAYMENT and saved["struck"]["reason"] == "It bounced", saved
    assert file["balance"]["paid"] == 0, file
    *_, paid, struck = (line["happening"] for line in admin("history/of", id=upheld))
    assert paid == dict(settled=PAYMENT) and struck == dict(struck=[1, PAYMENT, "It bounced"]), (paid, struck)
