#!/usr/bin/env python3
"""Starts the built server on older_paid.py's data, where one lot is on file as both "14" and "014".

One buyer's complaint on "014" has a reduction of 3 000,00 zł, and another's on "14" was rejected.
"""
import datetime
from desk import expect_refusal, joined, seen, serving, unpack

DAY = "2026-12-10"


def correct(admin, lot_id, part, **changes):
    was = admin("lots/one", id=lot_id)["entry"]
    entry = {**was, part: {**was[part], **changes}}
    every_lot = [lot["id"] for lot in admin("lots/list")]
    admin("lots/recopy", id=lot_id, change=dict(was=was, now=entry), reason="A slip", distinct_from=every_lot)
    assert admin("lots/one", id=lot_id)["entry"] == entry


def price_and_send_on(admin, id):
    docket = seen(admin, id)
    admin("casework/record_price", id=id, lot_id=docket["lot_id"], change=dict(now="12 400,00"))
    admin("casework/submit", seen=seen(admin, id))


def expect_no_money(admin, id, holder_id):
    offer = admin("case_file/one", id=id)["offer"]
    assert "available" not in offer and [holder["id"] for holder in offer["holders"]] == [holder_id], offer
    assert holder_id in [line["id"] for line in admin("other_complaints/of", id=id)["on_screen"]["lines"]]


def no_correction_parts_them(admin, lot_ids, upheld, rejected):
    for lot_id in lot_ids:
        for change in [dict(sale="Aukcja Sztuki Dawnej"), dict(held_on="2026-12-11"), dict(number="15")]:
            expect_refusal("on file twice", lambda: correct(admin, lot_id, "heading", **change))
        correct(admin, lot_id, "heading", title="A Patrol", sale="SZTUKA DAWNA")
        correct(admin, lot_id, "wording", maker="Rafał Malczewski")

    admin("decisions/reopen", seen=seen(admin, rejected), reason="A new report")
    price_and_send_on(admin, rejected)
    expect_no_money(admin, rejected, upheld)


def filed(buyer, number):
    lot = dict(sale="Sztuka Dawna", held_on=DAY, number=number, title="Patrol")
    return buyer("complaints/file", statement=dict(lot=lot, channel="online", found=dict(maker="A pupil")))


def sent_on(admin, buyer, number, lot_id):
    id = filed(buyer, number)
    admin("casework/match_lot", seen=seen(admin, id), lot_id=lot_id)
    bid = dict(placed=dict(day=DAY, clock="19:30:00"), channel="online")
    admin("casework/record_bid", id=id, lot_id=lot_id, change=dict(now=bid))
    price_and_send_on(admin, id)
    return id


def a_hired_buyer_has_both(admin, lot_ids, upheld):
    admin("decisions/reopen", seen=seen(admin, upheld), reason="A new report")
    admin("settling/strike", id=upheld, number=1, reason="It bounced")
    hanna, olga = joined(admin, "hanna@example.com"), joined(admin, "olga@example.com")
    hers, olgas = sent_on(admin, hanna, "Lot 14", lot_ids[0]), sent_on(admin, olga, "nr 14", lot_ids[1])
    admin("decisions/decide", seen=seen(admin, olgas), outcome="upheld", reasons="Yes.", choice=dict(reduction="3 000,00"))
    admin("notes/add", id=olgas, text="Ask the consignor")
    unmatched = filed(olga, "poz. 14")
    [hanna_id] = (person["id"] for person in admin("people/list") if person["email"] == "hanna@example.com")
    admin("people/set_role", id=hanna_id, role="manager")
    hanna("account/sign_in", email="hanna@example.com", password="a-long-password")

    file = hanna("case_file/one", id=olgas)
    assert file["docket"] == seen(admin, olgas) and file["allowed"] == [], file
    expect_refusal("Only the managers who handle", lambda: hanna("notes/of", id=olgas))
    today = str(datetime.date.fromisoformat(file["due"]) - datetime.timedelta(days=14))
    notice = dict(given=dict(day=DAY, clock="13:00:00"), channel="online", corrections=dict(maker="Studio"))
    admin("settling/record_payment", id=olgas, amount="1", day=today)
    for attempt in [
        lambda: hanna("messages/send", id=olgas, text="Hello"),
        lambda: hanna("notes/add", id=olgas, text="Reject it"),
        lambda: hanna("settling/record_payment", id=olgas, amount="1", day=today),
        lambda: hanna("settling/strike", id=olgas, number=1, reason="It bounced"),
        lambda: hanna("decisions/reopen", seen=seen(hanna, olgas), reason="Why not"),
        lambda: hanna("notices/add", lot_id=lot_ids[1], typed=notice),
        lambda: correct(hanna, lot_ids[1], "wording", maker="Studio"),
        lambda: hanna("casework/match_lot", seen=seen(hanna, unmatched), lot_id=lot_ids[1]),
    ]:
        expect_refusal("complaint of your own", attempt)
    expect_no_money(admin, hers, olgas)

    # She can still work on what isn't about her lot, and the two timelines stay apart.
    hanna("messages/send", id=unmatched, text="Hello")
    admin("notices/add", lot_id=lot_ids[1], typed=notice)
    assert [seen(admin, id)["evidence"]["told"]["maker"] for id in (hers, olgas)] == ["Circle of Malczewski", "Studio"]


def dropping_the_zero_merges_nothing(admin, lot_ids, upheld, rejected):
    correct(admin, lot_ids[1], "heading", number="14")
    assert [lot["heading"]["number"] for lot in admin("lots/list")] == ["14", "14"]
    expect_refusal("on file twice", lambda: correct(admin, lot_ids[0], "heading", number="15"))

    admin("decisions/reopen", seen=seen(admin, rejected), reason="A new report")
    price_and_send_on(admin, rejected)
    expect_no_money(admin, rejected, upheld)
    makers = [seen(admin, id)["evidence"]["told"]["maker"] for id in (rejected, upheld)]
    assert makers == ["Circle of Malczewski", "Jacek Malczewski"], makers


unpack("paid")
with serving() as admin:
    lot_ids = [lot["id"] for lot in admin("lots/list")]
    upheld, rejected = (listed["id"] for listed in admin("complaints/list"))
    no_correction_parts_them(admin, lot_ids, upheld, rejected)
    a_hired_buyer_has_both(admin, lot_ids, upheld)

unpack("paid")
with serving() as admin:
    dropping_the_zero_merges_nothing(admin, lot_ids, upheld, rejected)
