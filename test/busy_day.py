#!/usr/bin/env python3
# Eight tills on two copies of the server buy, receive and plan at once, all for the same product.
from concurrent.futures import ThreadPoolExecutor
from service import PORT, call, day, new_couple, new_product, server

TILLS, ROUNDS = 8, 20

with server(), server(PORT + 1):
    plate = new_product("Plate")

    def work(till):
        port = PORT + till % 2
        path, token = new_couple(f"Couple {till}")
        call("PUT", f"{path}/home-days", {"days": [day(2)]}, token)
        wish = {"product_id": plate, "wanted": 100, "set_size": 4}
        item = call("POST", f"{path}/items", wish, token)["id"]
        for _ in range(ROUNDS):
            call("POST", f"{path}/gifts", {"item_id": item, "quantity": 2, "giver": "May"}, port=port)
            call("POST", f"/products/{plate}/arrivals", {"quantity": 2}, port=port)
            call("POST", "/plan", port=port)

    with ThreadPoolExecutor(TILLS) as tills:
        list(tills.map(work, range(TILLS)))

    total = TILLS * ROUNDS * 2
    stock = call("GET", f"/products/{plate}/stock")
    assert (stock["arrived"], stock["held"], stock["spare"], stock["on_order"]) == (total, total, 0, 0), stock
    call("POST", "/plan")
    assert len(call("GET", "/deliveries?status=proposed")["items"]) == TILLS
