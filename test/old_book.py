#!/usr/bin/env python3
"""Opens a book that the first release saved, which has what later ones refuse.

Lot 1 was canceled after it sold for 10,000. On lot 2 both families recorded 830 kg, and the mediator
ruled 700. On lot 3 the sorter has recorded 900 kg, and the washers nothing. No account has a number.
"""
import json
from urllib.error import HTTPError

from served import server, signed_in, unpack_book

NUMBERS = {"admin": 1, "sorting": 2, "washing": 3, "pelleting": 4, "namesake": 5, "off": 6}


def people(admin):
    return {it["email"].split("@")[0]: it for it in admin.call("people/list")}


def numbers(admin):
    return {name: it["tag"]["number"] for name, it in people(admin).items()}


def check_canceled_lot(admin):
    lot = admin.call("lots/one", number=1)
    assert lot["status"] == "canceled" and lot["sold"] == 0 and "withdrawn" in lot["sales"][0]["fate"]
    assert admin.call("money/balances") == []
    authors = [line["author"]["number"] for line in admin.call("history/lines", number=1)]
    assert authors == [2, 2, 3, 3, 4, 4, 4, 1]


def check_ruling(admin):
    lot = admin.call("lots/one", number=2)
    handover = lot["checkpoints"][2]
    assert handover["counted"] == 700 and {"rule": "to_pellet_makers"} in lot["allowed"]
    ruling = {"weight": 830, "reason": "Both scales were right"}
    admin.call("mediation/rule", number=2, checkpoint="to_pellet_makers", seen=handover["ruling"], ruling=ruling)
    assert admin.call("lots/one", number=2)["checkpoints"][2]["counted"] == 830


def check_waiting_weight(admin):
    sorter, washer = people(admin)["sorting"], people(admin)["washing"]
    admin.call("people/place", id=sorter["id"], family_id={"was": sorter["family_id"], "now": washer["family_id"]})
    weighing = {"number": 3, "reading": "washing_in", "seen": None, "weight": 900}
    try:
        signed_in("sorting").call("weighing/record", **weighing)
    except HTTPError as refusal:
        assert "a relative has to record" in json.load(refusal)["message"]
    else:
        raise AssertionError("one account recorded both weights")
    signed_in("washing").call("weighing/record", **weighing)


unpack_book("first_release_book.tar.gz")

with server() as admin:
    assert numbers(admin) == NUMBERS
    check_canceled_lot(admin)
    check_ruling(admin)
    check_waiting_weight(admin)
    admin.call("people/withdraw", id=people(admin)["namesake"]["id"])

with server() as admin:
    admin.call("people/invite", name="washing", email="namesake@example.com", role="member")
    assert numbers(admin) == NUMBERS | {"namesake": 7}
