#!/usr/bin/env python3
"""Opens a book that was saved before a sale said whether a mediator had entered it.

Its admin recorded the one sale of lot 1, as 800 kg for 20,000.
"""
from urllib.error import HTTPError

from served import server, signed_in, unpack_book


def corrects(client, price):
    seen = client.call("lots/one", number=1)["snapshot"]
    deal = {"buyer": "Nile Pipes", "weight": 800, "price": price}
    try:
        client.call("sales/correct", number=1, sale_number=1, seen=seen, deal=deal)
    except HTTPError as refusal:
        assert refusal.code == 403
        return False
    return True


def prices(client):
    return [sale["price"] for sale in client.call("lots/one", number=1)["sales"]]


unpack_book("unmarked_sale_book.tar.gz")

with server() as admin:
    assert prices(admin) == [20_000]
    assert corrects(signed_in("pelleting"), 19_000) and corrects(admin, 19_000)

with server() as admin:
    assert not corrects(signed_in("pelleting"), 2000) and prices(admin) == [19_000]
