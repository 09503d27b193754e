#!/usr/bin/env python3
"""Runs the built server on a large building, through its worst losses and a kill."""
import json
import os

from harness import OPTIONS, PRICES, SHARED, Server, add_building, add_holder, call, cylinder, give

FLATS = int(os.environ.get("FLATS", "200"))
HOMES = [f"flat{n}" for n in range(FLATS)]


def add_spares():
    """The shared locks have a set that's keyed alike, and there's one for every tenth flat."""
    call("POST", "/patterns", {"id": "reserve"})
    for lock in SHARED:
        call("POST", "/cylinders", cylinder(f"reserve-{lock}", ["reserve"]))
    for n in range(FLATS // 10):
        call("POST", "/patterns", {"id": f"extra{n}"})
        call("POST", "/cylinders", cylinder(f"extra{n}", [f"extra{n}"]))


def lose_and_recover(pattern, strategy):
    """Returns how many keys were handed out, and how many locks were changed."""
    call("POST", f"/patterns/{pattern}/copies/1/lose")
    call("GET", OPTIONS)
    plan = call("POST", "/plans", {"strategy": strategy, **PRICES})
    for step in plan["steps"]:
        call("POST", f"/plans/{plan['id']}/steps/{step['number']}/done")
    assert call("GET", f"/plans/{plan['id']}")["status"] == "finished"
    actions = [step["step"]["action"] for step in plan["steps"]]
    return actions.count("hand_out"), actions.count("change_lock")


def let_in_a_newcomer():
    """Someone who's entitled to every flat arrives during a plan that changes nearly all of them."""
    master = call("GET", "/plans/2")["new_patterns"][0]
    call("POST", f"/patterns/{master['id']}/copies/1/lose")
    plan = call("POST", "/plans", {"strategy": "replace", **PRICES})
    path, flats = f"/plans/{plan['id']}", sorted(master["opens"])
    add_holder("warden", "resident", flats, master["id"])
    for step in plan["steps"]:
        call("POST", f"{path}/steps/{step['number']}/done")
    waiting = call("GET", path)
    assert waiting["status"] == "open"
    assert waiting["locked_out"] == [{"holder": "warden", "locks": flats}]
    give("warden", plan["new_patterns"][0]["id"])
    assert call("GET", path)["status"] == "finished"

    call("PUT", "/holders/warden", {"name": "warden", "role": "resident", "locks": []})
    for lock in call("GET", "/locks?limit=500")["items"]:
        assert lock["outsiders"] == (["warden"] if lock["id"] in flats else [])


def revise_again_and_again():
    """The janitor's newest master is lost, and its plan is revised as more goes wrong."""
    master = call("GET", "/plans/4")["new_patterns"][0]
    call("POST", f"/patterns/{master['id']}/copies/1/lose")
    first = plan = call("POST", "/plans", {"strategy": "replace", **PRICES})
    taken = FLATS // 4
    for number in range(1, taken + 1):
        call("POST", f"/plans/{plan['id']}/steps/{number}/done")

    def revise(strategy):
        path = f"/plans/{plan['id']}"
        call("GET", path + OPTIONS)
        return call("POST", f"{path}/revise", {"strategy": strategy, **PRICES})

    left = [step["step"] for step in first["steps"][taken:]]
    for strategy in ["replace", "spares", "mixed"] * 3:
        plan = revise(strategy)
        assert [step["step"] for step in plan["steps"]] == left
        assert (plan["estimate"]["cost"], plan["dropped_orders"]) == (0, [])

    # Every order comes wrongly pinned, one has a spare, and the key to the shared locks is lost.
    call("POST", "/cylinders", cylinder("stand-in", left[-1]["order"]["patterns"]))
    for change in left:
        call("POST", "/cylinders", cylinder(change["installs"], [master["id"]]))
    call("POST", f"/patterns/{call('GET', '/plans/3')['new_patterns'][0]['id']}/copies/1/lose")
    plan = revise("spares")
    assert plan["dropped_orders"] == sorted(change["installs"] for change in left)
    assert len(plan["new_patterns"]) == 1
    spares = FLATS // 10  # the stand-in, and the extra ones that the first plan didn't use
    assert plan["estimate"]["cylinders_to_buy"] == len(left) + len(SHARED) - spares
    for step in plan["steps"]:
        call("POST", f"/plans/{plan['id']}/steps/{step['number']}/done")
    assert call("GET", f"/plans/{plan['id']}")["status"] == "finished"


def repin_every_door():
    """A new key is let into every lock and lost, and its plan is done by repinning them all."""
    fitted = {}
    for lock in HOMES + SHARED:
        path = "/cylinders/" + call("GET", f"/locks/{lock}")["cylinder"]
        fitted[path + "/repin"] = call("GET", path)["patterns"]
    call("POST", "/patterns", {"id": "sweep"})
    for path, patterns in fitted.items():
        call("POST", path, {"patterns": patterns + ["sweep"]})
    call("POST", "/patterns/sweep/copies", {"count": 1})
    call("POST", "/patterns/sweep/copies/1/lose")
    plan = call("POST", "/plans", {"strategy": "replace", **PRICES})
    assert len(plan["exposed_locks"]) == len(fitted)

    # The last shared lock gets as many patterns as a body has room for.
    last = list(fitted.values())[-1]
    for n in range((65536 - len(json.dumps({"patterns": last}))) // 44):
        last.append(call("POST", "/patterns", {"id": f"{n:040}"})["id"])
    for path, patterns in fitted.items():
        assert call("POST", path, {"patterns": patterns})["patterns"] == patterns
    ended = call("GET", f"/plans/{plan['id']}")
    assert ended["status"] == "finished"
    assert [step["status"] for step in ended["steps"]] == ["skipped"] * len(fitted)


with Server("data") as server:
    add_building(HOMES)
    add_spares()
    add_holder("janitor", "contractor", HOMES + SHARED, "M")
    call("POST", "/patterns/M/copies", {"count": 1000})
    # Everyone gets a reserve key, and the household and the janitor get one for the flat too.
    assert lose_and_recover("flat0", "spares") == (2 * FLATS + 1 + 3, 1 + len(SHARED))
    assert lose_and_recover("M", "replace") == (1, FLATS - 1)
    assert lose_and_recover("reserve", "replace") == (2 * FLATS + 1, len(SHARED))

    server.kill()
    server.start()
    assert [plan["status"] for plan in call("GET", "/plans")["items"]] == ["finished"] * 3
    assert [loss["opens"] for loss in call("GET", "/losses")["items"]] == [[]] * 3
    assert not any(lock["is_compromised"] for lock in call("GET", "/locks?limit=500")["items"])
    assert not any(who["lacks_key_for"] for who in call("GET", "/holders?limit=500")["items"])
    assert any(spare["is_compromised"] for spare in call("GET", "/cylinders?limit=500")["items"])
    for pattern in call("GET", "/patterns?limit=500")["items"]:
        counts = pattern["counts"]
        assert counts.pop("cut") == sum(counts.values())
    let_in_a_newcomer()
    revise_again_and_again()
    repin_every_door()
