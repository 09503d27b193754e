#!/usr/bin/env python3
"""Takes all 3,010 steps of the plan for a stolen key cabinet. README.md says how to run this."""
import os
import sys
import tempfile
from pathlib import Path

sys.path.append(str(Path(__file__).resolve().parent.parent / "test"))
from harness import PRICES, Server, add_building, call
from many_losses import FLATS, lose_from_stock

with tempfile.TemporaryDirectory() as folder:
    os.chdir(folder)
    with Server("cabinet"):
        add_building(FLATS)
        for flat in FLATS:
            lose_from_stock(flat, 3)
        for step in call("POST", "/plans", {"strategy": "replace", **PRICES})["steps"]:
            call("POST", f"/plans/1/steps/{step['number']}/done")
        plan = call("GET", "/plans/1")
        assert (plan["status"], plan["exposed_locks"], plan["locked_out"]) == ("finished", [], [])
