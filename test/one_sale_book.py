#!/usr/bin/env python3
"""Opens a book that was saved while each lot had just one sale, with no weight.

Two lots with 800 kg of pellets each sold for 10,000. Lot 1 is paid out, and only the sorters have
confirmed. Lot 2 isn't paid out.
"""
from served import server, signed_in, unpack_book

SOLD = {"sold": {"price": 10_000, "buyer": "Nile Pipes"}}
OLD_LINES = {1: [SOLD, "paid_out", {"received": "sorting"}], 2: [SOLD]}


def totals(admin):
    balances = admin.call("money/balances")
    return [sum(it[standing] for it in balances) for standing in ("expected", "owed", "received")]


def lines_after_weighing(admin, number):
    return [line["told"]["whole"] for line in admin.call("history/lines", number=number)[6:]]


def check_sales(admin, statuses):
    for number, status in enumerate(statuses, 1):
        lot = admin.call("lots/one", number=number)
        sales = [(it["number"], it["weight"], it["price"], it["price_per_kilo"]) for it in lot["sales"]]
        assert sales == [(1, 800, 10_000, 12.5)] and lot["left"] == 0 and lot["status"] == status


unpack_book("one_sale_book.tar.gz")

with server() as admin:
    check_sales(admin, ["paid", "sold"])
    assert {number: lines_after_weighing(admin, number) for number in (1, 2)} == OLD_LINES
    assert totals(admin) == [10_000, 2500, 7500]
    signed_in("washing").call("payouts/confirm", number=1, payout_number=1, stage="washing")
    admin.call("payouts/release", number=2, seen=admin.call("lots/one", number=2)["due"])

with server() as admin:
    check_sales(admin, ["paid", "paid"])
    assert lines_after_weighing(admin, 2) == [SOLD, {"payout_released": [1, 10_000]}]
    assert totals(admin) == [0, 6500, 13_500]
