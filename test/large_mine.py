#!/usr/bin/env python3
"""Runs the built server on a very large mine, and checks and times searches there.

There are 300 trucks, all parked as at a change of shift, and 2,000 tires in the yard.
"""
import http.client
import json
import os
import random
import subprocess
import time

TOKEN = "a token for this test alone"
SIZE = "59/80R63"
TRUCKS, YARD = 300, 2000
POSITIONS = ["front_left", "front_right", "rear_left_outer", "rear_left_inner",
             "rear_right_inner", "rear_right_outer"]


def call(method, path, body=None):
    connection = http.client.HTTPConnection("127.0.0.1", int(os.environ["PORT"]), timeout=60)
    headers = {"authorization": f"Bearer {TOKEN}", "content-type": "application/json"}
    connection.request(method, path, None if body is None else json.dumps(body), headers)
    response = connection.getresponse()
    text = response.read()
    connection.close()
    assert response.status < 300, (method, path, response.status, text)
    return json.loads(text)


def wait_for_server():
    for _ in range(300):
        try:
            return call("GET", "/limits")
        except ConnectionError:
            time.sleep(0.1)
    raise SystemExit("the server didn't start")


def set_limits(front_tread=60, rear_tread=20, difference=20):
    for position in POSITIONS:
        limits = {"min_tread_mm": front_tread, "max_repairs": 0}
        if position.startswith("rear"):
            limits = {"min_tread_mm": rear_tread, "max_repairs": 2,
                      "max_diameter_difference_mm": difference, "max_tread_difference_mm": 15}
        call("PUT", f"/limits/{position}", limits)


def add_tire(serial, tread, repairs=0, **optional):
    call("POST", "/tires", {"serial": serial, "size": SIZE, "diameter_mm": 3800 + 2 * tread,
                            "tread_mm": tread, "repairs": repairs, **optional})


def fill_mine():
    rng = random.Random(1)
    for number in range(TRUCKS):
        truck = f"T{number}"
        call("POST", "/trucks", {"name": truck, "tire_size": SIZE})
        moves = []
        for at, position in enumerate(POSITIONS):
            add_tire(f"{truck}-{at + 1}", rng.randint(90, 100))
            moves.append({"tire": f"{truck}-{at + 1}", "from": {"at": "yard"},
                          "to": {"at": "truck", "truck": truck, "position": position}})
        call("POST", "/plans", {"moves": moves[:3]})
        call("POST", "/plans", {"moves": moves[3:]})

    # These are all too worn to match a mounted tire.
    for number in range(YARD):
        add_tire(f"Y{number}", rng.randint(20, 59), rng.randint(0, 2))


def search(title, truck, moves, incomplete, route="plans"):
    """Expects the best plan to have this many moves, and to leave this many trucks incomplete."""
    started = time.monotonic()
    plans = call("GET", f"/trucks/{truck}/{route}")["plans"]
    seconds = time.monotonic() - started
    print(f"{seconds:6.2f} s  {title}", flush=True)
    assert seconds < 10
    if moves is None:
        assert plans == [], plans
        return None
    assert len(plans) == 10, plans
    assert (len(plans[0]["moves"]), len(plans[0]["incomplete_trucks"])) == (moves, incomplete), plans[0]
    return plans[0]


def fail(*serials):
    for serial in serials:
        call("POST", f"/tires/{serial}/failures", {"note": "rock cut"})


def wear(tread, *serials, **optional):
    for serial in serials:
        call("POST", f"/tires/{serial}/inspections",
             {"diameter_mm": 3800 + 2 * tread, "tread_mm": tread, **optional})


def work_list():
    return [truck["name"] for truck in call("GET", "/trucks?needs_work=true")["items"]]


def search_for_changes():
    set_limits()
    wear(19, "T5-3", "T5-4")
    change = search("a worn pair is changed", "T5", 2, 0, "changes")
    assert work_list() == ["T1", "T2", "T3", "T4", "T5"]
    assert call("POST", "/plans", {key: change[key] for key in ["removals", "moves"]}) == change
    assert work_list() == ["T1", "T2", "T3", "T4"]

    wear(59, "T6-1")
    search("a worn front tire, and every long chain ends in the one good spare", "T6", 1, 0, "changes")
    wear(40, "T7-3", "T7-5")
    search("two mismatched pairs", "T7", 2, 0, "changes")
    wear(59, "T7-1")
    search("two mismatched pairs and a worn front tire", "T7", 3, 0, "changes")
    wear(110, "T7-2", confirmed=True)
    set_limits(front_tread=101, difference=500)
    search("the same, and nothing fits the front", "T7", None, None, "changes")


def enter_worn_truck():
    set_limits()
    call("POST", "/trucks", {"name": "OLD", "tire_size": SIZE})
    started = time.monotonic()
    for at, (position, tread) in enumerate(zip(POSITIONS, [95, 95, 19, 19, 40, 40])):
        add_tire(f"OLD-{at + 1}", tread, place={"at": "truck", "truck": "OLD", "position": position})
    print(f"{time.monotonic() - started:6.2f} s  six tires are registered on their wheels", flush=True)
    assert "OLD" in work_list()
    search("a pair that was registered worn is changed", "OLD", 2, 0, "changes")


def main():
    wait_for_server()
    set_limits()
    fill_mine()

    fail("T0-4")
    replacement = search("a pair is replaced from the yard", "T0", 3, 0)

    # Long chains between parked trucks are all possible, and none of them ends in the yard.
    set_limits(rear_tread=60)
    search("only parked trucks can help", "T0", 1, 1)
    set_limits()
    assert call("POST", "/plans", {"moves": replacement["moves"]}) == replacement
    call("PUT", "/trucks/T0/status", {"status": "working"})

    fail("T1-3", "T1-4")
    search("both tires of a pair", "T1", 2, 0)
    fail("T2-1", "T2-2", "T2-4")
    search("three wheels", "T2", 3, 1)
    fail("T4-4")
    call("POST", "/tires/T4-3/inspections", {"diameter_mm": 3838, "tread_mm": 19})
    search("a worn-out mate is replaced, though the yard has matches for it", "T4", 3, 0)
    fail("T4-5", "T4-6")
    search("three wheels, and the last has a worn-out mate", "T4", None, None)
    fail("T3-1", "T3-3", "T3-4")
    set_limits(front_tread=101, difference=500)
    search("three wheels, and nothing fits the last", "T3", None, None)

    assert len(call("GET", "/trucks")["items"]) == 50
    assert len(call("GET", "/tires?at=yard")["items"]) == 200
    search_for_changes()
    enter_worn_truck()


server = subprocess.Popen([os.environ["PROGRAM"]], env={**os.environ, "ADMIN_TOKEN": TOKEN})
try:
    main()
finally:
    server.terminate()
    server.wait()
