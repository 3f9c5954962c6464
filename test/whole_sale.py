#!/usr/bin/env python3
"""Runs a small sale on the built server, kills it on the way, and audits the draw independently.

It starts in an empty folder, with the program's path in PROGRAM and its address in URL.
"""
import hashlib
import json
import os
import subprocess
import time
import urllib.request
from datetime import datetime, timedelta, timezone

PASSWORD = "a long password"


def start():
    env = dict(os.environ, ORGANIZER_NAME="olga", ORGANIZER_PASSWORD=PASSWORD)
    server = subprocess.Popen([os.environ["PROGRAM"]], env=env, stdout=subprocess.PIPE)
    assert server.stdout.readline(), "the server didn't start"
    return server


def call(method, path, token=None, body=None):
    headers = {"authorization": f"Bearer {token}"} if token else {}
    data = None
    if body is not None:
        headers["content-type"] = "application/json"
        data = json.dumps(body).encode()
    request = urllib.request.Request(os.environ["URL"] + path, data, headers, method=method)
    with urllib.request.urlopen(request, timeout=60) as reply:
        return json.loads(reply.read() or "null")


def wait_for(path, is_ready):
    deadline = time.monotonic() + 60
    while not is_ready(shown := call("GET", path)):
        assert time.monotonic() < deadline, f"gave up waiting at {shown}"
        time.sleep(0.05)
    return shown


def sha256(text):
    return hashlib.sha256(text.encode()).hexdigest()


def console(sale):
    return sale["warehouses"][0]["stock"]["console"]


server = start()
try:
    olga = call("POST", "/login", body={"name": "olga", "password": PASSWORD})["token"]
    cards = {"ann": "ann", "bo": "bo", "eve1": "eve", "eve2": "eve"}
    tokens = {n: call("POST", "/join", body={"name": n, "password": PASSWORD})["token"] for n in cards}
    announced = call("POST", "/sales", olga, {
        "title": "Festival",
        "closes_at": (datetime.now(timezone.utc) + timedelta(seconds=10)).isoformat(),
        "offer_seconds": 600,
        "warehouses": [{"id": "hub", "delivers_to": [""], "stock": {"console": 1}}],
    })
    sale = f"/sales/{announced['id']}"

    token_of = {}
    for name, card in cards.items():
        delivery = {"recipient": name, "street": f"1 {name} Rd", "town": "Pune", "postcode": "411001"}
        entry = {"ranking": ["console"], "delivery": delivery, "payment": f"card-of-{card}"}
        token_of[call("PUT", f"{sale}/entry", tokens[name], entry)["id"]] = tokens[name]

    server.kill()
    server.wait()
    server = start()

    wait_for(sale, lambda shown: shown["phase"] == "review")
    call("POST", f"{sale}/freeze", olga)
    assert "seed" not in wait_for(sale, lambda shown: shown["phase"] == "frozen")
    roster = call("GET", f"{sale}/households")["items"]
    assert [household["entries"] for household in roster] == [1, 1, 2]

    call("POST", f"{sale}/draw", olga)
    seed = wait_for(sale, lambda shown: console(shown)["held"] == 1)["seed"]
    assert sha256(seed) == announced["seed_commitment"]
    line = sorted((household["id"] for household in roster), key=lambda id: sha256(f"{seed}:{id}"))
    assert [place["household"] for place in call("GET", f"{sale}/draw")["items"]] == line

    call("POST", f"{sale}/offer/decline", token_of[line[0]])
    wait_for(sale, lambda shown: console(shown)["held"] == 1)
    call("POST", f"{sale}/offer/claim", token_of[line[1]])
    wait_for(sale, lambda shown: shown["phase"] == "finished")
    assert [each["household"] for each in call("GET", f"{sale}/purchases", olga)["items"]] == [line[1]]

    call("POST", f"{sale}/purchases/{line[1]}/cancel", olga, {"reason": "Card declined", "restock": True})
    wait_for(sale, lambda shown: console(shown)["held"] == 1)
    [offer] = call("GET", f"{sale}/offers", olga)["items"]
    assert offer["position"] == 3 and tokens[offer["account"]] == token_of[line[2]]

    # The largest address fills every field with a character that JSON has to escape.
    longest = "A" + "\x01" * 199
    moved = {"recipient": longest, "street": longest, "unit": longest[:60], "town": longest, "postcode": "4" * 12}
    corrected = call("PUT", f"{sale}/offers/{line[2]}/delivery", olga, moved)
    assert corrected == {"household": line[2], "delivery": moved}
    assert call("POST", f"{sale}/offer/claim", token_of[line[2]])["delivery"] == moved
    shipped = call("POST", f"{sale}/purchases/{line[2]}/ship", olga)
    assert shipped["status"] == "shipped" and shipped["delivery"] == moved

    call("POST", f"{sale}/stock", olga, {"hub": {"console": 2}})
    assert console(wait_for(sale, lambda shown: shown["phase"] == "finished")) == {"units": 2, "held": 0, "sold": 1}

    # The largest correction names every item of the largest sale.
    totals = {f"{w:040}": {f"{i:040}": 1_000_000 for i in range(50)} for w in range(20)}
    wide = call("POST", "/sales", olga, {
        "title": "Wide",
        "closes_at": (datetime.now(timezone.utc) + timedelta(days=1)).isoformat(),
        "offer_seconds": 600,
        "warehouses": [{"id": w, "delivers_to": [""], "stock": dict.fromkeys(totals[w], 0)} for w in totals],
    })
    corrected = call("POST", f"/sales/{wide['id']}/stock", olga, totals)["warehouses"]
    assert {w["id"]: {item: row["units"] for item, row in w["stock"].items()} for w in corrected} == totals

    server.terminate()
    assert server.wait(20) == 0, "the server didn't stop cleanly"
finally:
    server.kill()
