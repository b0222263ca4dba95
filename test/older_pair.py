#!/usr/bin/env python3
"""Starts the built server on older_paid.py's data, where one lot is on file as both "14" and "014".

One buyer's complaint on "014" has a reduction of 3 000,00 zł, and another's on "14" was rejected.
"""
import pathlib, subprocess
from desk import expect_refusal, seen, serving

subprocess.run(["tar", "-xzf", pathlib.Path(__file__).parent / "data/paid.tar.gz"], check=True)


def correct(admin, lot_id, part, **changes):
    was = admin("lots/one", id=lot_id)["entry"]
    entry = {**was, part: {**was[part], **changes}}
    every_lot = [lot["id"] for lot in admin("lots/list")]
    admin("lots/recopy", id=lot_id, change=dict(was=was, now=entry), reason="A slip", distinct_from=every_lot)
    assert admin("lots/one", id=lot_id)["entry"] == entry


def price_and_send_on(admin, id):
    docket = seen(admin, id)
    admin("casework/record_price", id=id, lot_id=docket["lot_id"], change=dict(now="12 400,00"))
    admin("casework/submit", seen=seen(admin, id))


def expect_no_money(admin, id, holder_id):
    offer = admin("case_file/one", id=id)["offer"]
    assert "available" not in offer and [holder["id"] for holder in offer["holders"]] == [holder_id], offer
    assert holder_id in [line["id"] for line in admin("other_complaints/of", id=id)["on_screen"]["lines"]]


def no_correction_parts_them(admin, lot_ids, upheld, rejected):
    for lot_id in lot_ids:
        for change in [dict(sale="Aukcja Sztuki Dawnej"), dict(held_on="2020-12-11"), dict(number="15")]:
            expect_refusal("on file twice", lambda: correct(admin, lot_id, "heading", **change))
        correct(admin, lot_id, "heading", title="A Patrol", sale="SZTUKA DAWNA")
        correct(admin, lot_id, "wording", maker="Rafał Malczewski")

    admin("decisions/reopen", seen=seen(admin, rejected), reason="A new report")
    price_and_send_on(admin, rejected)
    expect_no_money(admin, rejected, upheld)


with serving() as admin:
    lot_ids = [lot["id"] for lot in admin("lots/list")]
    upheld, rejected = (listed["id"] for listed in admin("complaints/list"))
    no_correction_parts_them(admin, lot_ids, upheld, rejected)
