#!/usr/bin/env python3
"""Runs two copies of the built server on one database, with the largest requests and real races."""
import json
import os
import subprocess
import time
import urllib.error
import urllib.request
from concurrent.futures import ThreadPoolExecutor

ADMIN = "the-admin-token-for-this-script"
PORTS = [int(os.environ["PORT"]), int(os.environ["PORT"]) + 1]
TOP_PRICE = 100_000_000_000
DELIVERED_AT = "2020-01-01T00:00:00Z"


def call(token, method, path, body=None, copy=0):
    request = urllib.request.Request(
        f"http://127.0.0.1:{PORTS[copy % 2]}{path}",
        method=method,
        data=None if body is None else json.dumps(body).encode(),
        headers={"authorization": f"Bearer {token}", "content-type": "application/json"},
    )
    try:
        with urllib.request.urlopen(request, timeout=60) as reply:
            return reply.status, None if reply.status == 204 else json.load(reply)
    except urllib.error.HTTPError as refusal:
        return refusal.code, refusal.read()


def ok(token, method, path, body=None, copy=0):
    status, reply = call(token, method, path, body, copy)
    assert status in (200, 201), (method, path, status, reply)
    return reply


def race(count, send):
    with ThreadPoolExecutor(count) as pool:
        return sorted(status for status, _ in pool.map(send, range(count)))


def wait_until_serving(copy):
    for _ in range(600):
        try:
            return ok(ADMIN, "GET", "/suppliers", copy=copy)
        except OSError:
            time.sleep(0.1)
    raise AssertionError("the server didn't start")


def add_account(role, **more):
    account = ok(ADMIN, "POST", "/accounts", {"name": role, "role": role, **more})
    return ok(ADMIN, "POST", f"/accounts/{account['id']}/token")["token"]


def new_order(reference, quantity, lines=1, credit=0):
    line = {
        "description": "\U0001f69b" * 200,
        "quantity": quantity,
        "unit_price_cents": TOP_PRICE,
        "guaranteed_hours": 100_000,
    }
    return {"supplier_id": 1, "reference": reference, "lines": [line] * lines, "credit_used_cents": credit}


def count_entries(supplier, line):
    entries, after = 0, ""
    while after is not None:
        page = ok(supplier, "GET", f"/amendments?line_id={line}&after={after}", copy=1)
        entries, after = entries + len(page["items"]), page.get("next")
    return entries


def largest_order(buyer, shop):
    order = ok(buyer, "POST", "/orders", new_order("largest", 1_000, lines=50))
    assert order["total_cents"] == 50_000 * TOP_PRICE

    # Two full lines are enough to show that the largest delivery fits the server's limits.
    for line in order["lines"][:2]:
        serials = [f"{line['id']:020}{n:020}" for n in range(1_000)]
        delivery = ok(shop, "POST", f"/lines/{line['id']}/deliveries", {"at": DELIVERED_AT, "serials": serials})
        assert len(delivery["tires"]) == 1_000

    standings = ok(buyer, "GET", "/lines", copy=1)["items"]
    assert [line["totals"]["promised_hours"] for line in standings] == [100_000_000] * 50
    assert sum(line["tires"]["in_stock"] for line in standings) == 2_000


def races(buyer, shop, supplier):
    line = ok(buyer, "POST", "/orders", new_order("raced", 1))["lines"][0]["id"]
    delivery = ok(shop, "POST", f"/lines/{line}/deliveries", {"at": DELIVERED_AT, "serials": ["A"]})
    tire = delivery["tires"][0]["id"]
    truck = ok(shop, "POST", "/trucks", {"name": "T1"})["id"]

    def fit(i):
        body = {"truck_id": truck, "position": i + 1, "at": DELIVERED_AT, "meter": 0}
        return call(shop, "POST", f"/tires/{tire}/fittings", body, i)

    assert race(6, fit) == [201] + [409] * 5
    ok(shop, "POST", f"/fittings/{ok(shop, 'GET', '/fittings')['items'][0]['id']}/removal",
       {"at": "2024-01-01T00:00:00Z", "meter": 25_000})
    failure = ok(shop, "POST", f"/tires/{tire}/failure", {"cause": "defect", "reason": "It split."})
    ok(supplier, "POST", f"/failures/{failure['id']}/agreement")

    # The tire is three quarters of its life short.
    quarter = TOP_PRICE // 4

    def credit(i):
        return call(supplier, "POST", f"/lines/{line}/credits", {"cents": quarter + 1, "reference": f"CN-{i}"}, i)

    def settle(i):
        return call(buyer, "POST", f"/lines/{line}/settlement", copy=i)

    def spend(i):
        return call(buyer, "POST", "/orders", new_order(f"later {i}", 1, credit=quarter), i)

    assert race(6, credit) == [201] * 2 + [409] * 4
    assert race(6, settle) == [201] + [409] * 5
    assert race(6, spend) == [201] * 3 + [409] * 3
    balance = ok(buyer, "GET", "/balances")["items"][0]
    assert (balance["issued_cents"], balance["unused_cents"]) == (3 * quarter, 0)


def largest_credit(buyer, shop, supplier):
    """The server and the database have to agree on it, though price times hours passes 64 bits."""
    line = ok(buyer, "POST", "/orders", new_order("all failed", 1_000))["lines"][0]["id"]
    serials = [f"F{n}" for n in range(1_000)]
    delivery = ok(shop, "POST", f"/lines/{line}/deliveries", {"at": DELIVERED_AT, "serials": serials})
    for tire in delivery["tires"]:
        failure = ok(shop, "POST", f"/tires/{tire['id']}/failure", {"cause": "defect", "reason": "It split."})
        ok(supplier, "POST", f"/failures/{failure['id']}/agreement")

    whole = 1_000 * TOP_PRICE
    ok(supplier, "POST", f"/lines/{line}/credits", {"cents": whole - 1, "reference": "nearly all"})
    assert call(supplier, "POST", f"/lines/{line}/credits", {"cents": 2, "reference": "too much"})[0] == 409
    settled = ok(buyer, "POST", f"/lines/{line}/settlement")
    assert (settled["credit_cents"], settled["final_cents"]) == (whole, 1)


def largest_correction(buyer, shop, arbiter, supplier):
    """Every tire of the largest truck was changed at each of 50 times, and all 50 meters were low."""
    line = ok(buyer, "POST", "/orders", new_order("corrected", 32))["lines"][0]["id"]
    serials = [f"C{n}" for n in range(32)]
    tires = ok(shop, "POST", f"/lines/{line}/deliveries", {"at": DELIVERED_AT, "serials": serials})["tires"]
    truck = ok(shop, "POST", "/trucks", {"name": "T2", "positions": 32})["id"]
    times = [f"{2021 + n // 12}-{1 + n % 12:02}-01T00:00:00Z" for n in range(52)]
    for n in range(51):
        for position, tire in enumerate(tires, 1):
            removal = {"at": times[n + 1], "meter": 100 * (n + 1)}
            body = {"truck_id": truck, "position": position, "at": times[n], "meter": 100 * n, "removal": removal}
            ok(shop, "POST", f"/tires/{tire['id']}/fittings", body)

    readings = [{"at": times[n], "meter": 101 * n} for n in range(1, 51)]
    body = {"reason": "\U0001f69b" * 2_000, "readings": readings}
    started = time.monotonic()
    assert len(ok(arbiter, "POST", f"/trucks/{truck}/corrections", body)["fittings"]) == 51 * 32
    print(f"The largest correction took {time.monotonic() - started:.1f} s.")
    assert ok(buyer, "GET", f"/lines/{line}")["totals"]["achieved_hours"] == 5_100 * 32
    assert count_entries(supplier, line) == 51 * 32


def largest_forecast(buyer, shop, supplier):
    """Every tire of the largest line has a forecast, and is then scrapped with tread left."""
    line = ok(buyer, "POST", "/orders", new_order("measured", 1_000))["lines"][0]["id"]
    ok(buyer, "PUT", f"/lines/{line}/tread", {"new_mm": 200, "worn_mm": 0})
    serials = [f"M{n}" for n in range(1_000)]
    tires = ok(shop, "POST", f"/lines/{line}/deliveries", {"at": DELIVERED_AT, "serials": serials})["tires"]
    removal = {"at": "2024-01-01T00:00:00Z", "meter": 25_000}
    for n, tire in enumerate(tires):
        if n % 32 == 0:
            truck = ok(shop, "POST", "/trucks", {"name": f"M{n}", "positions": 32})["id"]
        body = {"truck_id": truck, "position": n % 32 + 1, "at": DELIVERED_AT, "meter": 0, "removal": removal}
        ok(shop, "POST", f"/tires/{tire['id']}/fittings", body)
        ok(shop, "POST", f"/tires/{tire['id']}/inspections", {"at": removal["at"], "tread_mm": 100})

    standing = ok(buyer, "GET", f"/lines/{line}", copy=1)
    assert (standing["totals"]["credit_cents"], standing["forecast"]["credit_cents"]) == (0, 500 * TOP_PRICE)

    for tire in tires:
        body = {"cause": "wear", "tread_mm": 100, "reason": "It's half worn."}
        failure = ok(shop, "POST", f"/tires/{tire['id']}/failure", body)
        ok(supplier, "POST", f"/failures/{failure['id']}/agreement")

    assert ok(buyer, "POST", f"/lines/{line}/settlement")["credit_cents"] == 250 * TOP_PRICE
    standing = ok(buyer, "GET", f"/lines/{line}", copy=1)
    assert (standing["totals"]["waived_hours"], standing["forecast"]["credit_cents"]) == (50_000_000, 250 * TOP_PRICE)


def inspections_race(buyer, shop):
    """Each inspection has more tread than the one before it, so only one can stand."""
    line = ok(buyer, "POST", "/orders", new_order("inspected", 1))["lines"][0]["id"]
    ok(buyer, "PUT", f"/lines/{line}/tread", {"new_mm": 100, "worn_mm": 20})
    tire = ok(shop, "POST", f"/lines/{line}/deliveries", {"at": DELIVERED_AT, "serials": ["I"]})["tires"][0]["id"]

    def inspect(i):
        body = {"at": f"2021-0{i + 1}-01T00:00:00Z", "tread_mm": 50 + i}
        return call(shop, "POST", f"/tires/{tire}/inspections", body, i)

    assert race(6, inspect) == [201] + [409] * 5


def ready_to_settle(buyer, shop, supplier, name):
    """Returns a line whose one tire wore out after 100 hours, and that tire's fitting."""
    line = ok(buyer, "POST", "/orders", new_order(name, 1))["lines"][0]["id"]
    delivery = ok(shop, "POST", f"/lines/{line}/deliveries", {"at": DELIVERED_AT, "serials": [name]})
    tire, truck = delivery["tires"][0]["id"], ok(shop, "POST", "/trucks", {"name": name})["id"]
    removal = {"at": "2024-01-01T00:00:00Z", "meter": 100}
    body = {"truck_id": truck, "position": 1, "at": DELIVERED_AT, "meter": 0, "removal": removal}
    fitting = ok(shop, "POST", f"/tires/{tire}/fittings", body)
    failure = ok(shop, "POST", f"/tires/{tire}/failure", {"cause": "wear", "reason": "It's bald."})
    ok(supplier, "POST", f"/failures/{failure['id']}/agreement")
    return line, fitting


def corrections_race_settlement(buyer, shop, arbiter, supplier):
    for n in range(10):
        line, fitting = ready_to_settle(buyer, shop, supplier, f"R{n}")

        def send(i):
            if i == 3:
                return call(buyer, "POST", f"/lines/{line}/settlement", copy=i)
            body = {"reason": "It was mistyped.", "readings": [{"at": fitting["removed_at"], "meter": 200 + i}]}
            return call(arbiter, "POST", f"/trucks/{fitting['truck_id']}/corrections", body, i)

        statuses = race(6, send)
        assert statuses.count(201) == 1 and set(statuses) <= {200, 201, 409}, statuses
        assert len(ok(supplier, "GET", f"/amendments?line_id={line}")["items"]) == statuses.count(200)
        standing = ok(buyer, "GET", f"/lines/{line}")
        assert standing["settled_credit_cents"] == standing["totals"]["credit_cents"]


def replacements_race_settlement(buyer, shop, arbiter, supplier):
    """The line settles for the old fitting's 100 hours or the new one's 300, and never for none."""
    for n in range(10):
        line, fitting = ready_to_settle(buyer, shop, supplier, f"V{n}")

        def send(i):
            if i == n % 4:
                return call(buyer, "POST", f"/lines/{line}/settlement", copy=i)
            removal = {"at": fitting["removed_at"], "meter": 300}
            replacement = {"truck_id": fitting["truck_id"], "position": 1, "at": DELIVERED_AT, "meter": 0, "removal": removal}
            body = {"reason": "\U0001f69b" * 2_000, "replacement": replacement}
            return call(arbiter, "POST", f"/fittings/{fitting['id']}/voiding", body, i)

        statuses = race(4, send)
        hours, entries = (300, 2) if 204 in statuses else (100, 0)
        assert statuses in ([201, 204, 404, 404], [201, 409, 409, 409]), statuses
        assert count_entries(supplier, line) == entries
        assert ok(buyer, "GET", f"/lines/{line}")["settled_credit_cents"] == TOP_PRICE - hours * TOP_PRICE // 100_000


def longest_names_race(shop):
    """Each spelling has 200 characters, and each syllable takes nine bytes in the key."""
    syllables = "".join(chr(0xAC01 + 28 * (n * 37 % 399) + n % 27) for n in range(198))

    def add(i):
        return call(shop, "POST", "/trucks", {"name": "\u03c2\u03a3"[i % 2] + chr(1 + i) + syllables}, i)

    assert race(6, add) == [201] + [409] * 5


def largest_move(buyer, shop, supplier):
    """A tire leaves the largest line, and takes the last place on another."""
    wrong, right = (line["id"] for line in ok(buyer, "POST", "/orders", new_order("moved", 1_000, lines=2))["lines"])
    serials = [f"W{n:039}" for n in range(1_999)]
    tires = ok(shop, "POST", f"/lines/{wrong}/deliveries", {"at": DELIVERED_AT, "serials": serials[:1_000]})["tires"]
    ok(shop, "POST", f"/lines/{right}/deliveries", {"at": DELIVERED_AT, "serials": serials[1_000:]})

    body = {"line_id": right, "reason": "\U0001f69b" * 2_000}
    assert [call(shop, "POST", f"/tires/{tire['id']}/move", body)[0] for tire in tires[:2]] == [200, 409]
    for line, in_stock in [(wrong, 999), (right, 1_000)]:
        assert ok(buyer, "GET", f"/lines/{line}", copy=1)["tires"]["in_stock"] == in_stock
        assert count_entries(supplier, line) == 1


def moves_race(buyer, shop, supplier):
    """Six tires go for a line's last two places, and then two lines trade three tires each."""
    first, second = (line["id"] for line in ok(buyer, "POST", "/orders", new_order("traded", 6, lines=2))["lines"])
    small = ok(buyer, "POST", "/orders", new_order("small", 2))["lines"][0]["id"]
    tires = []
    for line in (first, second):
        serials = [f"T{line}-{n}" for n in range(3)]
        tires += ok(shop, "POST", f"/lines/{line}/deliveries", {"at": DELIVERED_AT, "serials": serials})["tires"]

    def move(i, line):
        return call(shop, "POST", f"/tires/{tires[i]['id']}/move", {"line_id": line, "reason": "It's invoiced."}, i)

    assert race(6, lambda i: move(i, small)) == [200] * 2 + [409] * 4
    assert race(6, lambda i: move(i, second if i < 3 else first)) == [200] * 6
    assert [ok(buyer, "GET", f"/lines/{line}")["tires"]["in_stock"] for line in (first, second, small)] == [3, 3, 0]
    assert count_entries(supplier, small) == 4


def main():
    servers = [
        subprocess.Popen([os.environ["PROGRAM"]], env={**os.environ, "PORT": str(port), "ADMIN_TOKEN": ADMIN})
        for port in PORTS
    ]
    try:
        for copy in range(2):
            wait_until_serving(copy)
        ok(ADMIN, "POST", "/suppliers", {"name": "Andes"})
        buyer, shop, arbiter = add_account("buyer"), add_account("shop"), add_account("arbiter")
        supplier = add_account("supplier", supplier_id=1)
        largest_order(buyer, shop)
        races(buyer, shop, supplier)
        largest_credit(buyer, shop, supplier)
        largest_correction(buyer, shop, arbiter, supplier)
        corrections_race_settlement(buyer, shop, arbiter, supplier)
        replacements_race_settlement(buyer, shop, arbiter, supplier)
        longest_names_race(shop)
        largest_forecast(buyer, shop, supplier)
        inspections_race(buyer, shop)
        largest_move(buyer, shop, supplier)
        moves_race(buyer, shop, supplier)
    finally:
        for server in servers:
            server.terminate()
            server.wait()


if __name__ == "__main__":
    main()
