#!/usr/bin/env python3
# Records the van of the largest registry that the limits allow, after its day. It left one piece of
# every item behind. The day passes by starting the service again, 26 hours further east.
import datetime, os
from service import EACH, ITEMS, call, fill_largest_registry, new_couple, server

os.environ["STORE_TIME_ZONE"] = "Etc/GMT+12"
with server():
    path, token = new_couple("Ann and Al")
    contents = [{"item_id": item, "quantity": EACH - 1} for item in fill_largest_registry(path, token)]

    van_day = str(datetime.datetime.now(datetime.timezone(datetime.timedelta(hours=-12))).date())
    call("PUT", f"{path}/home-days", {"days": [van_day]}, token)
    delivery = f"{path}/deliveries/{call('POST', f'{path}/deliveries', {'day': van_day}, token)['id']}"

os.environ["STORE_TIME_ZONE"] = "Etc/GMT-14"
with server():
    call("POST", "/plan")
    assert call("GET", delivery)["status"] == "missed"
    call("POST", f"{delivery}/ship", {"late": True, "contents": contents})
    shipped = call("GET", delivery)
    assert (shipped["status"], shipped["day"], shipped["contents"]) == ("shipped", van_day, contents)
    assert len(shipped["short_sets"]) == ITEMS
    items = call("GET", f"{path}/items")["items"]
    assert [(each["held"], each["ready"], each["consent"]) for each in items] == [(1, 1, 8)] * ITEMS
