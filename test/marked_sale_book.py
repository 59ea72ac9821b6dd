#!/usr/bin/env python3
"""Opens a book that was saved while `Sale.entered_by_mediator` was called `is_mediators`.

On lot 1 the admin recorded sale 1, and the pellet makers sale 2. The mark has a default, so losing
its saved name would quietly hand sale 1 to the pellet makers. Open pages go by that name too.
"""
from served import server, signed_in, unpack_book

unpack_book("marked_sale_book.tar.gz")

with server() as admin:
    lot = signed_in("pelleting").call("lots/one", number=1)
    assert {"correct_sale": 1} not in lot["allowed"] and {"correct_sale": 2} in lot["allowed"]
    lines = admin.call("history/lines", number=1)[6:]
    for sales in (lot["sales"], lot["snapshot"]["waiting"], [it["told"]["whole"]["sale_recorded"] for it in lines]):
        assert [sale["is_mediators"] for sale in sales] == [True, False]
