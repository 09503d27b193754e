"""What the scripts need to run the built server, fill it, call it and time it."""
import http.client
import json
import os
import subprocess
import time

TOKEN = "a-token-for-this-script"
PRICES = {"key_price": 200, "cylinder_price": 1500}
OPTIONS = "/options?key_price={key_price}&cylinder_price={cylinder_price}".format(**PRICES)
SHARED = [f"shared{n}" for n in range(10)]
slowest = {}


class Server:
    """Runs on a data folder for the length of a `with`, and then prints its slowest replies."""

    def __init__(self, data):
        self.data = data

    def __enter__(self):
        slowest.clear()
        self.start()
        return self

    def __exit__(self, *_):
        self.kill()
        for route, seconds in slowest.items():
            print(f"{self.data}: {route}: at most {seconds * 1000:.0f} ms")

    def start(self):
        settings = {**os.environ, "TOKENS": f"karin:{TOKEN}", "DATA": self.data}
        with open("server.log", "a") as log:
            program = [os.environ["PROGRAM"]]
            self.process = subprocess.Popen(program, env=settings, stdout=log, stderr=log)
        for _ in range(300):
            try:
                return call("GET", "/plans")
            except ConnectionError:
                time.sleep(0.1)
        self.kill()
        raise AssertionError("the server didn't start")

    def kill(self):
        self.process.kill()
        self.process.wait()


def call(method, path, body=None):
    connection = http.client.HTTPConnection("127.0.0.1", int(os.environ["PORT"]), timeout=60)
    headers = {"authorization": f"Bearer {TOKEN}", "content-type": "application/json"}
    started = time.monotonic()
    connection.request(method, path, body and json.dumps(body), headers)
    response = connection.getresponse()
    text = response.read()
    connection.close()
    route = method + " " + "/".join(path.split("?")[0].split("/")[1::2])
    slowest[route] = max(slowest.get(route, 0), time.monotonic() - started)
    assert response.status < 300, (method, path, response.status, text)
    return json.loads(text)


def cylinder(name, patterns):
    return {"id": name, "profile": "oval", "patterns": patterns}


def add_holder(name, role, locks, pattern):
    call("POST", "/holders", {"id": name, "name": name, "role": role, "locks": locks})
    give(name, pattern)


def give(name, pattern):
    number = call("POST", f"/patterns/{pattern}/copies", {"count": 1})["items"][0]["number"]
    call("POST", f"/patterns/{pattern}/copies/{number}/issue", {"holder": name})


def add_lock(name, kind, patterns):
    call("POST", "/locks", {"id": name, "kind": kind, "cylinder": cylinder(f"c-{name}", patterns)})


def add_building(flats, rooms=()):
    """Each flat has two residents, and takes the master M and a pattern of the flat's own name.

    Its private `rooms` take just its own pattern, and the shared locks take them all.
    """
    for pattern in flats + ["M"]:
        call("POST", "/patterns", {"id": pattern})
    for lock in SHARED:
        add_lock(lock, "shared", flats + ["M"])
    for flat in flats:
        add_lock(flat, "private", [flat, "M"])
        own = [f"{flat}-{room}" for room in rooms]
        for lock in own:
            add_lock(lock, "private", [flat])
        for person in "ab":
            add_holder(flat + person, "resident", [flat] + own + SHARED, flat)
