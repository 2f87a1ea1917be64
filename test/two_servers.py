#!/usr/bin/env python3
"""Runs two copies of the built server on one database. Sends the largest swap, the largest
recall and the longest reason that are allowed, reads the largest page of a history, and has curators
on both copies fight over the same parts, homes and loans."""
import json
import os
import random
import subprocess
import time
import urllib.error
import urllib.parse
import urllib.request
from concurrent.futures import ThreadPoolExecutor

TOKEN = "the admin's token for this script"
PORTS = [int(os.environ["PORT"]), int(os.environ["PORT"]) + 1]
MOST_MOVES = 500
opener = urllib.request.build_opener(urllib.request.ProxyHandler({}))


def call(method, path, body=None, port=PORTS[0]):
    request = urllib.request.Request(
        f"http://127.0.0.1:{port}{path}",
        method=method,
        data=None if body is None else json.dumps(body).encode(),
        headers={"Authorization": f"Bearer {TOKEN}", "Content-Type": "application/json"},
    )
    try:
        with opener.open(request, timeout=60) as reply:
            return reply.status, json.load(reply)
    except urllib.error.HTTPError as refusal:
        return refusal.code, json.load(refusal)


def ok(method, path, body=None, port=PORTS[0]):
    status, reply = call(method, path, body, port)
    assert status in (200, 201), (method, path, status, reply)
    return reply


def listed(path):
    page = ok("GET", path)
    items = page["items"]
    while page.get("next"):
        page = ok("GET", f"{path}{'&' if '?' in path else '?'}after={page['next']}")
        items += page["items"]
    return items


def wait_until_up(port):
    for _ in range(600):
        try:
            return ok("GET", "/me", port=port)
        except OSError:
            time.sleep(0.1)
    raise AssertionError("the server didn't start")


def new_machine(name, size):
    """Returns the machine's id, and its slots and their original parts, in the same order."""
    machine = ok("POST", "/machines", {"name": name})["id"]
    slots, parts = [], []
    for n in range(size):
        valve = {"name": f"valve {n}", "part_type": "valve"}
        slot = ok("POST", f"/machines/{machine}/slots", valve)["id"]
        part = ok("POST", "/parts", {**valve, "home_slot_id": slot, "place": {"slot": slot}})
        slots.append(slot)
        parts.append(part["id"])
    return machine, slots, parts


def proposal(parts, places):
    return {"moves": [{"part_id": part, "to": to} for part, to in zip(parts, places)]}


def swap(parts, places, port=PORTS[0]):
    proposed = ok("POST", "/swaps", proposal(parts, places), port)
    return call("POST", f"/swaps/{proposed['id']}/approve", port=port)


def lend(machine, port=PORTS[0]):
    return call("POST", "/loans", {"machine_id": machine, "borrower": "The Old Mill"}, port)


def correct(part, home, reason="A slip", port=PORTS[0]):
    body = {"home_slot_id": home, "reason": reason}
    return call("POST", f"/parts/{part}/corrections", body, port)


def longest_record():
    """One part has more than a page of corrections, each with the longest reason."""
    _, [slot], [part] = new_machine("Clock", 1)
    reason = "\U0001F527" * 2000
    assert correct(part, None, reason + "!")[0] == 400
    made = [correct(part, home, reason)[1] for home in [None, slot] * 101]
    assert all(correction["reason"] == reason for correction in made)
    assert listed(f"/parts/{part}/corrections") == made


def loans_race_corrections():
    """One copy lends a machine while the other gives it an original that's on a shelf."""
    valve = {"name": "valve", "part_type": "valve"}
    with ThreadPoolExecutor(2) as pool:
        for n in range(60):
            lathe = ok("POST", "/machines", {"name": f"Lathe {n}"})["id"]
            slot = ok("POST", f"/machines/{lathe}/slots", valve)["id"]
            spare = ok("POST", "/parts", {**valve, "home_slot_id": None, "place": {"shelf": "A"}})
            loan = pool.submit(lend, lathe, PORTS[1])
            correction = pool.submit(correct, spare["id"], slot)
            ends = [(status, body.get("code")) for status, body in (loan.result(), correction.result())]
            assert ends in (
                [(201, None), (409, "on_loan")],
                [(409, "parts_missing"), (201, None)],
            ), ends


def recalls_race_corrections():
    """One copy approves the recall of a part while the other makes that part a spare."""

    def correct_and_look(part):
        assert correct(part, None)[0] == 201
        return ok("GET", f"/parts/{part}")["place"]

    with ThreadPoolExecutor(2) as pool:
        for n in range(60):
            drill, [slot], [part] = new_machine(f"Drill {n}", 1)
            assert swap([part], [{"shelf": "A"}])[0] == 200
            filed = ok("POST", f"/machines/{drill}/recall", {"shelf": "Store"})
            approval = pool.submit(call, "POST", f"/swaps/{filed['id']}/approve", port=PORTS[1])
            as_corrected = pool.submit(correct_and_look, part).result()
            status, reply = approval.result()
            end = (status, reply.get("code"), as_corrected)
            assert end in ((200, None, {"slot": slot}), (409, "home_changed", {"shelf": "A"})), end
            assert ok("GET", f"/parts/{part}")["place"] == as_corrected


def largest_swap():
    machine, slots, parts = new_machine("Organ", MOST_MOVES)
    shelf = {"shelf": "\U0001F527" * 200}  # JSON escapes each of these as 12 bytes.
    too_many = proposal(parts + [0], [{"shelf": "A"}] * (MOST_MOVES + 1))
    assert call("POST", "/swaps", too_many)[0] == 400

    assert swap(parts, [shelf] * MOST_MOVES)[0] == 200
    missing = listed(f"/machines/{machine}/missing")
    assert [(part["id"], part["place"]) for part in missing] == [(part, shelf) for part in parts]
    assert lend(machine)[1]["code"] == "parts_missing"

    for order in (slots, slots[1:] + slots[:1]):  # Home, and then all one slot along.
        places = [{"slot": slot} for slot in order]
        assert swap(parts, places)[0] == 200
        assert [part["place"] for part in listed(f"/parts?machine_id={machine}")] == places
    assert lend(machine)[0] == 201


def largest_recall():
    """Each slot holds a spare, and has its original on a shelf. Every text is at its longest."""
    label, note = "\U0001F527" * 200, "\U0001F527" * 2000
    machine = ok("POST", "/machines", {"name": label})["id"]
    reed, spares = {"name": label, "part_type": "reed"}, []
    for n in range(MOST_MOVES // 2 + 1):
        slot = ok("POST", f"/machines/{machine}/slots", {**reed, "name": f"reed {n}"})["id"]
        spares.append(ok("POST", "/parts", {**reed, "home_slot_id": None, "place": {"slot": slot}}))
        ok("POST", "/parts", {**reed, "home_slot_id": slot, "place": {"shelf": "Bench"}})

    path, body = f"/machines/{machine}/recall", {"shelf": label, "note": note}
    query = urllib.parse.urlencode({"shelf": label})
    assert len(ok("GET", f"{path}?{query}")["moves"]) == MOST_MOVES + 2
    assert call("POST", path, body)[1]["code"] == "too_many_moves"
    assert swap([spare["id"] for spare in spares[:2]], [{"shelf": "Bench"}] * 2)[0] == 200

    plan, filed = ok("GET", f"{path}?{query}"), ok("POST", path, body, PORTS[1])
    assert len(plan["moves"]) == MOST_MOVES and filed["note"] == note
    with ThreadPoolExecutor(2) as pool:
        approve = f"/swaps/{filed['id']}/approve"
        replies = pool.map(lambda port: call("POST", approve, port=port), PORTS)
        (won, made), (lost, refusal) = sorted(replies, key=lambda reply: reply[0])
    assert (won, lost, refusal["code"]) == (200, 409, "swap_closed")
    shown = [{field: move[field] for field in ("part_id", "from", "to")} for move in plan["moves"]]
    assert made["moves"] == shown
    assert lend(machine)[0] == 201


def longest_history():
    """Curators on both copies race to move one part, until it has more than a page of moves. Every
    text is at its longest."""
    label, note = "\U0001F527" * 197, "\U0001F527" * 2000
    gear = {"name": "gear", "part_type": "gear"}
    machine = ok("POST", "/machines", {"name": f"{label}Saw"})["id"]
    part = ok("POST", "/parts", {**gear, "home_slot_id": None, "place": {"shelf": "A"}})["id"]
    ids = []
    for n in range(220):
        slot = ok("POST", f"/machines/{machine}/slots", {**gear, "name": f"{label}{n:03}"})["id"]
        ids.append(ok("POST", "/swaps", {**proposal([part], [{"slot": slot}]), "note": note})["id"])

    with ThreadPoolExecutor(3) as pool:
        made = pool.map(lambda id: ok("POST", f"/swaps/{id}/approve", port=PORTS[id % 2]), ids)
        moves = {swap["id"]: swap["moves"][0] for swap in made}

    place = {"shelf": "A"}
    for entry in listed(f"/parts/{part}/history"):
        move = moves.pop(entry["swap_id"])
        assert entry["from"] == move["from"] == place, "the history has a gap"
        assert entry["to"] == move["to"] and entry["note"] == note
        place = entry["to"]
    assert not moves and place == ok("GET", f"/parts/{part}")["place"]


def contention():
    """Each swap sends both machines' parts home, or to each other's homes."""
    loom, loom_slots, loom_parts = new_machine("Loom", 2)
    press, press_slots, press_parts = new_machine("Press", 2)
    parts = loom_parts + press_parts
    at_home = [{"slot": slot} for slot in loom_slots + press_slots]
    exchanged = at_home[2:] + at_home[:2]

    def places():
        return [part["place"] for part in ok("GET", "/parts")["items"]]  # There are no others yet.

    def curator(seed):
        rng, port, loans = random.Random(seed), PORTS[seed % 2], 0
        for _ in range(30):
            if rng.random() < 0.6:
                status, reply = swap(parts, rng.choice([at_home, exchanged]), port)
                assert status == 200 or reply.get("code") == "on_loan", (status, reply)
                assert places() in (at_home, exchanged), "a swap was seen half done"
                continue

            status, reply = lend(rng.choice([loom, press]), port)
            if status != 201:
                assert reply.get("code") in ("on_loan", "parts_missing"), (status, reply)
                continue
            assert places() == at_home, "a lent machine lacks its parts"
            ok("POST", f"/loans/{reply['id']}/return", port=port)
            loans += 1
        return loans

    with ThreadPoolExecutor(6) as pool:
        assert sum(pool.map(curator, range(6))) > 0


servers = [
    subprocess.Popen(
        [os.environ["PROGRAM"]], env={**os.environ, "PORT": str(port), "ADMIN_TOKEN": TOKEN}
    )
    for port in PORTS
]
try:
    for port in PORTS:
        wait_until_up(port)
    contention()
    largest_swap()
    largest_recall()
    longest_record()
    longest_history()
    loans_race_corrections()
    recalls_race_corrections()
finally:
    for server in servers:
        server.terminate()
        server.wait()
