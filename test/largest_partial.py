#!/usr/bin/env python3
# Ships the largest registry that the limits allow in two parts. The first leaves one piece of every
# item behind, and so an incomplete set of each at home.
from service import call, day, new_couple, new_product, server

ITEMS, EACH = 500, 40

with server():
    path, token = new_couple("Ann and Al")
    call("PUT", f"{path}/home-days", {"days": [day(0)]}, token)
    items = []
    for number in range(ITEMS):
        product = new_product(f"Product {number}")
        wish = {"product_id": product, "wanted": EACH, "set_size": 10}
        item = call("POST", f"{path}/items", wish, token)["id"]
        call("PUT", f"{path}/items/{item}/consent", {"at_least": 8}, token)
        call("POST", f"{path}/gifts", {"item_id": item, "quantity": EACH, "giver": "Aunt May"})
        call("POST", f"/products/{product}/arrivals", {"quantity": EACH})
        items.append(item)

    def ship(quantity):
        """Sends that many of each item, and returns the delivery's short sets."""
        delivery = f"{path}/deliveries/{call('POST', f'{path}/deliveries', {'day': day(0)}, token)['id']}"
        contents = [{"item_id": item, "quantity": quantity} for item in items]
        call("POST", f"{delivery}/ship", {"partial": True, "contents": contents[::-1]})
        shipped = call("GET", delivery)
        assert shipped["contents"] == contents
        return [(each["item_id"], each["pieces"]) for each in shipped["short_sets"]]

    assert ship(EACH - 1) == [(item, 9) for item in items]
    assert call("GET", "/room")["used"] == ITEMS
    assert ship(1) == []
    assert call("GET", "/room")["used"] == 0
    assert call("GET", f"{path}/credit")["credit_cents"] == 0
