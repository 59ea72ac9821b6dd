#!/usr/bin/env python3
"""Takes a thousand lots through the built server, several at once, and checks the totals.

Then it takes two lots to the limits on their sales.
"""
import os
import re
import time
from concurrent.futures import ThreadPoolExecutor
from decimal import Decimal

from served import PASSWORD, Client, eventually, server, signed_in

LOTS = int(os.environ.get("LOTS", 1000))
READINGS = {
    "sorting_out": 900, "washing_in": 898, "washing_out": 830, "pelleting_in": 831, "pelleting_out": 800,
}
TERMS = {
    "stages": {
        "sorting": {"least_loss": 5, "most_loss": 15, "share": 40},
        "washing": {"least_loss": 4, "most_loss": 12, "share": 25},
        "pelleting": {"least_loss": 1, "most_loss": 6, "share": 35},
    },
    "tolerance": 1,
}


def mailed_codes():
    with open("server.log") as log:
        return re.findall(r"/reset#([\w-]+)", log.read())


def add_families(admin):
    ids, members = {}, {}
    for count, trade in enumerate(TERMS["stages"]):
        ids[trade] = admin.call("families/add", name=trade, trade=trade)
        admin.call("people/invite", name=trade, email=f"{trade}@example.com", role="member", family_id=ids[trade])
        code = eventually(lambda: mailed_codes()[count])
        Client().call("reset/set_password", code=code, password=PASSWORD)
        members[trade] = signed_in(trade)
    return ids, members


def weighed_lot(ids, members):
    new = {"plastic": "pet", "description": "Bottles", "weight": 1000}
    new.update(washers_id=ids["washing"], pellet_makers_id=ids["pelleting"])
    number = members["sorting"].call("lots/open", new=new)
    for reading, weight in READINGS.items():
        member = members[reading.split("_")[0]]
        member.call("weighing/record", number=number, reading=reading, seen=None, weight=weight)
    return number


def on_sales(client, export, number, **arguments):
    client.call(export, number=number, seen=client.call("lots/one", number=number)["snapshot"], **arguments)


def pay_out(admin, number):
    admin.call("payouts/release", number=number, seen=admin.call("lots/one", number=number)["due"])


def take_through(admin, ids, members, price):
    number = weighed_lot(ids, members)
    deal = {"buyer": "Nile Pipes", "weight": 800, "price": price}
    on_sales(members["pelleting"], "sales/record", number, deal=deal)
    pay_out(admin, number)


def timed(client, export, **arguments):
    start = time.monotonic()
    result = client.call(export, **arguments)
    print(f"{export} took {(time.monotonic() - start) * 1000:.0f} ms")
    return result


def check(admin):
    admin.call("terms/set", change={"was": TERMS, "now": TERMS})
    ids, members = add_families(admin)
    prices = [20000 + Decimal("0.07") * i for i in range(LOTS)]
    with ThreadPoolExecutor(8) as pool:
        list(pool.map(lambda price: take_through(admin, ids, members, price), prices))

    balances = timed(admin, "money/balances")
    assert sum(it["owed"] + it["received"] for it in balances) == sum(prices)
    assert len(timed(admin, "money/debts")) == 2 * LOTS
    assert timed(admin, "lot_lists/page", query={"search": "bottles"})["total"] == LOTS
    assert timed(admin, "lot_lists/page", query={"search": f"Lot {LOTS:,}"})["total"] == 1
    assert timed(admin, "report/over", period="year")["totals"][3] == 800 * LOTS
    assert timed(admin, "lot_lists/unfinished") == []
    check_largest_lots(admin, ids, members)


def check_largest_lots(admin, ids, members):
    """Each has 100 sales worth EGP 100,000,000, and 100 withdrawn, all with the longest texts."""
    together, apart = weighed_lot(ids, members), weighed_lot(ids, members)
    deal = {"buyer": "\U0001F3ED" * 60, "weight": 8, "price": 1_000_000}
    for count in range(100):
        for number in (together, apart):
            on_sales(admin, "sales/record", number, deal=deal)
            on_sales(admin, "sales/withdraw", number, sale_number=2 * count + 1, reason="\U0001F3ED" * 500)
            on_sales(admin, "sales/record", number, deal=deal)
        pay_out(admin, apart)

    lot = timed(admin, "lots/one", number=together)
    timed(admin, "sales/correct", number=together, sale_number=200, seen=lot["snapshot"], deal=deal)
    timed(admin, "payouts/release", number=together, seen=lot["due"])
    timed(members["washing"], "payouts/confirm", number=apart, payout_number=100, stage="washing")
    for number, count in ((together, 1), (apart, 100)):
        lot = timed(admin, "lots/one", number=number)
        assert lot["status"] == "paid" and len(lot["sales"]) == 200 and len(lot["payouts"]) == count
        assert sum(it["division"]["shares"]["washing"] for it in lot["payouts"]) == 25_000_000
    assert len(timed(admin, "money/debts")) == 2 * (LOTS + 1 + 100) - 1


with server() as admin:
    check(admin)
