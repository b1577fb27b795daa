# Starts the built program for the scripts beside this file, and calls it.
import contextlib, datetime, json, os, subprocess, sys, time, urllib.error, urllib.request

ADMIN = "a token for the scripts in test"
PORT = int(os.environ["PORT"])

# The largest registry that the limits allow has this many items, and wants this many of each.
ITEMS, EACH = 500, 40


def day(days_ahead):
    today = datetime.datetime.now(datetime.timezone.utc).date()
    return str(today + datetime.timedelta(days=days_ahead))


def call(method, path, body=None, token=ADMIN, port=PORT):
    """Returns the reply's JSON, and raises an error unless it's a success."""
    request = urllib.request.Request(
        f"http://127.0.0.1:{port}{path}",
        None if body is None else json.dumps(body).encode(),
        {"authorization": f"Bearer {token}", "content-type": "application/json"},
        method=method,
    )
    began = time.monotonic()
    try:
        with urllib.request.urlopen(request, timeout=60) as reply:
            return json.loads(reply.read() or "null")
    except urllib.error.HTTPError as e:
        raise AssertionError(f"{method} {path}: {e.code} {e.read().decode()}") from None
    finally:
        if (took := time.monotonic() - began) > 0.5:
            print(f"{method} {path} took {took:.1f} s", file=sys.stderr)


@contextlib.contextmanager
def server(port=PORT):
    settings = {**os.environ, "ADMIN_TOKEN": ADMIN, "PORT": str(port)}
    program = subprocess.Popen([os.environ["PROGRAM"]], env=settings)
    try:
        for _ in range(300):
            try:
                call("GET", "/room", port=port)
                break
            except OSError:
                time.sleep(0.1)
        yield
    finally:
        program.terminate()
        program.wait()


def new_product(name):
    return call("POST", "/products", {"sku": name, "name": name, "price_cents": 1000})["id"]


def new_couple(name):
    """Returns the path of their registry, and their token. They were married yesterday."""
    account = call("POST", "/accounts", {"name": name, "role": "couple"})["id"]
    registry = {"couple_id": account, "names": name, "address": "1 Elm Row", "wedding_on": day(-1)}
    path = f"/registries/{call('POST', '/registries', registry)['id']}"
    return path, call("POST", f"/accounts/{account}/token")["token"]


def fill_largest_registry(path, token, arriving=EACH):
    """Lists ITEMS new products, and has EACH of each bought and held. Returns the items' ids.

    The couple resize every item to sets of 10, and agree to at least 8. That's the most writes that
    they need at one sitting. Any more than EACH of a product that arrive are left spare."""
    items = []
    for number in range(ITEMS):
        product = new_product(f"Product {number}")
        wish = {"product_id": product, "wanted": EACH, "set_size": 5}
        item = call("POST", f"{path}/items", wish, token)["id"]
        call("PATCH", f"{path}/items/{item}", {"set_size": 10}, token)
        call("PUT", f"{path}/items/{item}/consent", {"at_least": 8}, token)
        call("POST", f"{path}/gifts", {"item_id": item, "quantity": EACH, "giver": "Aunt May"})
        call("POST", f"/products/{product}/arrivals", {"quantity": arriving})
        items.append(item)
    return items
