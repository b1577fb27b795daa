#!/usr/bin/env python3
# Ships the largest registry that the limits allow in two parts. The first leaves one piece of every
# item behind, and so an incomplete set of each at home.
from service import EACH, ITEMS, call, day, fill_largest_registry, new_couple, server

with server():
    path, token = new_couple("Ann and Al")
    call("PUT", f"{path}/home-days", {"days": [day(0)]}, token)
    items = fill_largest_registry(path, token)

    def ship(quantity):
        """Sends that many of each item, and returns the delivery's short sets."""
        delivery = f"{path}/deliveries/{call('POST', f'{path}/deliveries', {'day': day(0)}, token)['id']}"
        contents = [{"item_id": item, "quantity": quantity} for item in items]
        call("POST", f"{delivery}/ship", {"partial": True, "contents": contents[::-1]})
        shipped = call("GET", delivery)
        assert shipped["contents"] == contents
        return [(each["item_id"], each["pieces"]) for each in shipped["short_sets"]]

    assert ship(EACH - 1) == [(item, 9) for item in items]
    assert call("GET", "/room")["used"] == ITEMS
    assert ship(1) == []
    assert call("GET", "/room")["used"] == 0
    assert call("GET", f"{path}/credit")["credit_cents"] == 0
