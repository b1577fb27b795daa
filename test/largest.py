#!/usr/bin/env python3
# Takes the largest registry that the limits allow from its purchases to one delivery, which leaves
# an incomplete set of every item. Then it takes in the largest arrival.
from service import EACH, ITEMS, call, day, fill_largest_registry, new_couple, new_product, server

with server():
    path, token = new_couple("Ann and Al")
    call("PUT", f"{path}/home-days", {"days": [day(n) for n in range(366)]}, token)
    fill_largest_registry(path, token, arriving=10_000)

    spread = list(range(1, ITEMS * EACH, EACH // 2))
    call("POST", f"{path}/breakages", {"piece_ids": spread})
    call("POST", f"{path}/miscounts", {"piece_ids": spread})
    call("POST", f"{path}/refunds", {"piece_ids": spread})
    assert len(call("GET", f"{path}/items")["items"]) == ITEMS
    assert len(call("GET", f"{path}/pieces?state=refunded")["items"]) == 1000
    call("GET", f"{path}/credit")
    call("POST", "/plan")

    delivery = call("POST", f"{path}/deliveries", {"day": day(0)}, token)["id"]
    contents = call("GET", f"{path}/deliveries/{delivery}")["contents"]
    call("POST", f"{path}/deliveries/{delivery}/ship", {"contents": contents})
    assert call("GET", "/room")["used"] == 0
    short_sets = call("GET", f"{path}/deliveries/{delivery}")["short_sets"]
    assert [(each["pieces"], each["at_least"]) for each in short_sets] == [(8, 8)] * ITEMS

    # The largest arrival, when every piece of it is waited for. The database checks each one.
    cup = new_product("Cup")
    for number in range(10):
        path, token = new_couple(f"Couple {number}")
        item = call("POST", f"{path}/items", {"product_id": cup, "wanted": 1000, "set_size": 4}, token)
        call("POST", f"{path}/gifts", {"item_id": item["id"], "quantity": 1000, "giver": "Aunt May"})
    assert call("POST", f"/products/{cup}/arrivals", {"quantity": 10_000})["spare"] == 0
    call("POST", f"/products/{cup}/arrivals", {"quantity": 10_000})
    assert call("POST", f"/products/{cup}/breakages", {"quantity": 10_000})["spare"] == 0
    call("POST", f"/products/{cup}/arrivals", {"quantity": 10_000})
    assert call("POST", f"/products/{cup}/miscounts", {"quantity": 10_000})["spare"] == 0
    assert call("GET", f"/products/{cup}/stock")["arrived"] == 20_000
