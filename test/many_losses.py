#!/usr/bin/env python3
"""Runs the built server on a building of 1,000 flats that has thousands of lost keys."""
import shutil

from harness import OPTIONS, PRICES, Server, add_building, call, cylinder

FLATS = [f"flat{n}" for n in range(1000)]
STRATEGIES = ["replace", "spares", "mixed"]


def lose_from_stock(pattern, count):
    for key in call("POST", f"/patterns/{pattern}/copies", {"count": count})["items"]:
        call("POST", f"/patterns/{pattern}/copies/{key['number']}/lose")


def server_on_copy(data, name):
    return Server(shutil.copytree(data, name))


def size_and_cost(plan):
    return len(plan["steps"]), plan["estimate"]["cost"]


def steal_the_key_cabinet():
    with Server("cabinet"):
        add_building(FLATS)
        for flat in FLATS:
            lose_from_stock(flat, 3)
    for strategy in STRATEGIES:
        with server_on_copy("cabinet", f"cabinet-{strategy}"):
            body = {"strategy": strategy, **PRICES}
            call("GET", OPTIONS)
            assert size_and_cost(call("POST", "/plans", body)) == (3010, 1_915_000)
            call("POST", "/plans/1/steps/1/done")
            revision = call("POST", "/plans/1/revise", body)
            assert size_and_cost(revision) == (3009, 399_800) and revision["dropped_orders"] == []
            assert call("POST", "/plans/2/cancel")["status"] == "canceled"


def use_the_deliveries():
    """Every order comes after its plan is canceled, so the next plan has 1,010 spares to keep."""
    with server_on_copy("cabinet", "delivered"):
        call("POST", "/plans", {"strategy": "replace", **PRICES})
        for step in call("POST", "/plans/1/cancel")["steps"]:
            if order := step["step"].get("order"):
                call("POST", "/cylinders", cylinder(f"d{step['number']}", order["patterns"]))
        for path in ["/plans", "/plans/2/revise", "/plans/3/revise"]:
            plan = call("POST", path, {"strategy": "spares", **PRICES})
            assert size_and_cost(plan) == (3010, 400_000)


def lose_one_key_after_many():
    with Server("old-losses"):
        add_building(FLATS, ["storeroom", "letter-box"])
        for n in range(1500):
            call("POST", "/patterns", {"id": f"old{n}"})
            lose_from_stock(f"old{n}", 1)
        call("POST", "/patterns/flat0/copies/1/lose")
    with server_on_copy("old-losses", "one-key"):
        plan = call("POST", "/plans", {"strategy": "replace", **PRICES})
        assert size_and_cost(plan) == (15, 19_900)
        for step in plan["steps"]:
            call("POST", f"/plans/1/steps/{step['number']}/done")
        assert call("GET", "/plans/1")["status"] == "finished"


def use_every_route(strategy):
    """Whatever the options show can be adopted, begun, revised and canceled."""
    body = {"strategy": strategy, **PRICES}
    plan = None
    for _ in range(3):
        path = f"/plans/{plan['id']}" if plan else ""
        shown = call("GET", path + OPTIONS)["options"][STRATEGIES.index(strategy)]
        plan = call("POST", f"{path}/revise" if plan else "/plans", body)
        assert [step["step"] for step in plan["steps"]] == shown["steps"]
        for number in [1, 2, 3]:
            call("POST", f"/plans/{plan['id']}/steps/{number}/done")
    for listed in ["losses", "patterns", "locks", "cylinders", "holders", "plans"]:
        call("GET", f"/{listed}?limit=500")
    assert call("GET", f"/plans/{plan['id']}")["status"] == "open"
    assert call("POST", f"/plans/{plan['id']}/cancel")["status"] == "canceled"


def pile_up_losses():
    """A lost key may open no lock, a few or most, and share its pattern with any number of others."""
    with server_on_copy("old-losses", "piled-up"):
        use_every_route("replace")
        lose_from_stock("M", 1000)
        use_every_route("spares")
        for flat in FLATS:
            lose_from_stock(flat, 3)
        use_every_route("mixed")


if __name__ == "__main__":
    steal_the_key_cabinet()
    use_the_deliveries()
    lose_one_key_after_many()
    pile_up_losses()
