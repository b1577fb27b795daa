#!/usr/bin/env python3
# Finishes every item of the largest registry at once. Then it trades all but one of another's, whose
# pieces go to couples who are waiting for them.
from service import call, new_couple, new_product, server

ITEMS, SET_SIZE = 500, 40


def start_sets(name, products, bought):
    path, token = new_couple(name)
    items = []
    for product in products:
        wish = {"product_id": product, "wanted": bought, "set_size": SET_SIZE}
        items.append(call("POST", f"{path}/items", wish, token)["id"])
        call("POST", f"{path}/gifts", {"item_id": items[-1], "quantity": bought, "giver": "Aunt May"})
    return path, token, items


with server():
    products = [new_product(f"Product {number}") for number in range(ITEMS)]
    odd = SET_SIZE - 1
    bo, bo_token, bos = start_sets("Bo", products, bought=odd)
    for product in products:
        call("POST", f"/products/{product}/arrivals", {"quantity": odd})

    ann, ann_token, anns = start_sets("Ann", products, bought=1)
    cost = ITEMS * odd * 900
    call("POST", f"{ann}/payments", {"amount_cents": cost})
    assert [each["advice"] for each in call("GET", f"{ann}/offer")["items"]] == ["finish"] * ITEMS
    deal = {"finish": anns, "net_cents": cost}
    assert call("POST", f"{ann}/finishings", deal, ann_token)["credit_cents"] == 0
    assert call("GET", f"{ann}/offer") == {"credit_cents": 0, "items": []}

    assert len(call("GET", f"{bo}/offer")["items"]) == ITEMS
    net = 900 - (ITEMS - 1) * odd * 1000
    deal = {"finish": bos[:1], "trade": bos[1:], "net_cents": net}
    assert call("POST", f"{bo}/finishings", deal, bo_token)["credit_cents"] == -net
    assert call("GET", f"{bo}/credit")["credit_cents"] == -net

    traded, finished = call("GET", "/finishings")["items"]
    assert [each["product_id"] for each in finished["shelving"]] == products
    assert [each["assigned"][0]["quantity"] for each in traded["shelving"][1:]] == [odd] * (ITEMS - 1)
