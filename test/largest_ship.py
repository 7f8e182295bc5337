#!/usr/bin/env python3
"""Works calls of a ship that's larger than any afloat, through the built server.

The ship has 1,250 stacks, each 20 boxes high, and six cranes work at once. Each function in CALLS
works one call, and says what that's for. None of them relies on another.

To save time, only some of the stacks and covers are worked, and the two largest calls are left out.
With --all, everything is done.
"""
import http.client
import json
import os
import subprocess
import sys
import time
from concurrent.futures import ThreadPoolExecutor

IS_WHOLE = "--all" in sys.argv
PORT = int(os.environ["PORT"])
TOKEN = "a token for the largest ship"
RATES = {"discharge": 100, "load": 110, "shift": 60, "restow": 150.5, "hatch": 200}
FILLING_LINES = ["AAA", "BBB", "CCC", "DDD", "EEE"]
LINES = ["RED", "BLUE", "FFF", *FILLING_LINES]
CRANES = 6
TOP = 40
LOWER = range(2, TOP, 2)
STACKS = [f"{bay:02}{row:02}" for bay in range(1, 100, 2) for row in range(25)]
WORKED = STACKS if IS_WHOLE else STACKS[::5]
HOLD = range(2, 22, 2)
DECK = range(72, 92, 2)
COVERS = [
    {"name": f"H{bay:02}{rows[0]:02}", "bay": bay, "rows": list(rows)}
    for bay in range(2, 100, 4)
    for rows in [range(12), range(12, 24), range(24, 25)]
]
OPENED = COVERS if IS_WHOLE else COVERS[:9]


class Client:
    def __init__(self, token=TOKEN):
        self.token = token
        self.connection = http.client.HTTPConnection("127.0.0.1", PORT, timeout=60)

    def send(self, method, path, body=None, status=200):
        headers = {"authorization": f"Bearer {self.token}", "content-type": "application/json"}
        payload = None if body is None else json.dumps(body).encode()
        self.connection.request(method, path, payload, headers)
        response = self.connection.getresponse()
        text = response.read()
        assert response.status == status, (method, path, response.status, text[:300])
        return json.loads(text) if text else None


def timed(method, path, body=None, status=200, token=TOKEN):
    started = time.monotonic()
    reply = Client(token).send(method, path, body, status)
    print(f"{method} {path}: {time.monotonic() - started:.2f} s")
    return reply


def open_call(lines):
    """Returns the path of a new call, on which these lines have rates."""
    call = f"/calls/{timed('POST', '/calls', {'ship': 'Leviathan'}, 201)['id']}"
    for line in lines:
        Client().send("PUT", f"{call}/lines/{line}/rates", RATES, 204)
    return call


def add_agent(line):
    account = Client().send("POST", "/accounts", {"name": line, "role": "agent", "line": line}, 201)
    return Client().send("POST", f"/accounts/{account['id']}/token", None, 201)["token"]


def box(prefix, stack, tier):
    return {"container": f"{prefix}U0{stack}{tier:02}", "slot": f"{stack}{tier:02}"}


def work_stacks(call, crane):
    client = Client()

    def lift(spot, side):
        body = {"crane": f"QC{crane}", "container": spot["container"], side: spot["slot"]}
        client.send("POST", f"{call}/lifts", body, 201)

    for stack in WORKED[crane::CRANES]:
        lift(box("BLU", stack, TOP), "from")
        for tier in reversed(LOWER):
            lift(box("RED", stack, tier), "from")
        for tier in LOWER:
            lift(box("NEW", stack, tier), "to")
        lift(box("BLU", stack, TOP), "to")


def work_call():
    """RED discharges the lower 19 boxes of each stack and loads 19 more, and BLUE's on top is restowed.

    That's 25,000 boxes on arrival and 50,000 lifts, less the stacks that RED withdraws to save time.
    """
    call = open_call(["RED", "BLUE"])
    imports = [box("RED", stack, tier) for stack in STACKS for tier in LOWER]
    exports = [box("NEW", stack, tier) for stack in STACKS for tier in LOWER]
    plan = [{**spot, "line": "RED"} for spot in imports]
    plan += [{**box("BLU", stack, TOP), "line": "BLUE"} for stack in STACKS]
    timed("PUT", f"{call}/arrival", {"boxes": plan}, 204)
    lists = {"discharge": [spot["container"] for spot in imports], "load": exports}
    timed("POST", f"{call}/lines/RED/lists", lists)
    assert len(timed("GET", f"{call}/remaining")["tasks"]) == len(imports) + len(exports)
    skipped = set(STACKS) - set(WORKED)
    withdrawn = [spot["container"] for spot in imports + exports if spot["slot"][:4] in skipped]
    timed("POST", f"{call}/lines/RED/lists", {"withdraw": withdrawn})

    started = time.monotonic()
    with ThreadPoolExecutor(CRANES) as cranes:
        list(cranes.map(lambda crane: work_stacks(call, crane), range(CRANES)))
    print(f"lifts: {time.monotonic() - started:.2f} s")

    report = timed("GET", f"{call}/jobs")
    lifts = [number for job in report["jobs"] for number in job["lifts"]]
    assert report["unexplained"] == [] and len(lifts) == len(set(lifts)) == len(WORKED) * 40
    assert timed("GET", f"{call}/remaining")["can_close"]

    draft = timed("GET", f"{call}/lines/RED/invoice")
    timed("POST", f"{call}/close", None, 204)
    blue, red = timed("GET", f"{call}/invoices")["invoices"]
    assert red == {**draft, "is_final": True} and blue["total"] == 0
    assert red["total"] == len(WORKED) * (19 * 100 + 19 * 110 + 150.5)


def boxes_at(prefix, covers, tiers):
    """Fills these tiers on or under the covers, from the bottom up."""
    stacks = [
        f"{cover['bay'] + end:02}{row:02}"
        for cover in covers
        for end in [-1, 1]
        for row in cover["rows"]
    ]
    return [box(prefix, stack, tier) for tier in tiers for stack in stacks]


def work_hatch(call, cover):
    deck = boxes_at("BLU", [cover], DECK)

    def moves(spots, side):
        return [{"container": spot["container"], side: spot["slot"]} for spot in spots]

    client = Client()
    for lift in [
        *moves(reversed(deck), "from"),
        {"cover": cover["name"], "move": "open"},
        *moves(reversed(boxes_at("RED", [cover], HOLD)), "from"),
        *moves(boxes_at("NEW", [cover], HOLD), "to"),
        {"cover": cover["name"], "move": "close"},
        *moves(deck, "to"),
    ]:
        client.send("POST", f"{call}/lifts", {"crane": "QC1", **lift}, 201)


def covered_plan():
    """The covers are as wide as they may be, with BLUE's boxes on them and RED's under them."""
    plan = [{**spot, "line": "RED"} for spot in boxes_at("RED", COVERS, HOLD)]
    return plan + [{**spot, "line": "BLUE"} for spot in boxes_at("BLU", COVERS, DECK)]


def work_covered_call():
    """The ship has hatch covers, with the upper half of each stack on deck."""
    call = open_call(["RED"])
    plan = covered_plan()

    # No more covers than these fit on a ship.
    places = [(bay, row) for bay in range(1, 100, 2) for row in range(100)]
    most = [{"name": f"M{bay:02}{row:02}", "bay": bay, "rows": [row]} for bay, row in places]
    timed("PUT", f"{call}/arrival", {"boxes": plan, "covers": most + COVERS}, 400)
    timed("PUT", f"{call}/arrival", {"boxes": plan, "covers": most}, 204)
    assert timed("GET", f"{call}/arrival")["covers"] == most

    timed("PUT", f"{call}/arrival", {"boxes": plan, "covers": COVERS}, 204)
    imports = [spot["container"] for spot in boxes_at("RED", OPENED, HOLD)]
    lists = {"discharge": imports, "load": boxes_at("NEW", OPENED, HOLD)}
    timed("POST", f"{call}/lines/RED/lists", lists)
    with ThreadPoolExecutor(CRANES) as cranes:
        list(cranes.map(lambda cover: work_hatch(call, cover), OPENED))

    assert len(timed("GET", f"{call}/jobs")["jobs"]) == 3 * len(imports) + len(OPENED)
    assert timed("GET", f"{call}/remaining")["can_close"]
    draft = timed("GET", f"{call}/lines/RED/invoice")
    timed("POST", f"{call}/close", None, 204)
    assert timed("GET", f"{call}/invoices")["invoices"] == [{**draft, "is_final": True}]
    assert draft["total"] == len(imports) * (100 + 110 + 150.5) + len(OPENED) * 200


def withdrawals(line, spots, action):
    numbers = sorted(spot["container"] for spot in spots)
    return [{"line": line, "container": number, "action": action} for number in numbers]


def cut_covered_call():
    """Every hold is listed, and the ship sails with at least the first of them untouched.

    With --all, loads are listed for the holds' empty tiers too.
    """
    call = open_call(["RED"])
    timed("PUT", f"{call}/arrival", {"boxes": covered_plan(), "covers": COVERS}, 204)
    imports = [spot["container"] for spot in boxes_at("RED", COVERS, HOLD)]
    lists = {"discharge": imports, "load": boxes_at("NEW", COVERS, HOLD)}
    timed("POST", f"{call}/lines/RED/lists", lists)
    empty_tiers = [tier for tier in range(70) if tier not in HOLD and IS_WHOLE]
    extra = boxes_at("NEW", COVERS, empty_tiers)
    timed("POST", f"{call}/lines/RED/lists", {"load": extra})
    worked = COVERS[1:] if IS_WHOLE else COVERS[1:3]
    with ThreadPoolExecutor(CRANES) as cranes:
        list(cranes.map(lambda cover: work_hatch(call, cover), worked))

    left = [cover for cover in COVERS if cover not in worked]
    expected = withdrawals("RED", boxes_at("NEW", left, HOLD) + extra, "load")
    expected += withdrawals("RED", boxes_at("RED", left, HOLD), "discharge")
    assert timed("POST", f"{call}/cut")["withdrawn"] == expected
    invoice = timed("GET", f"{call}/lines/RED/invoice")
    total = len(boxes_at("RED", worked, HOLD)) * (100 + 110 + 150.5) + len(worked) * 200
    assert invoice["is_final"] and invoice["total"] == total


def work_deep_call(call):
    """Loads are listed for all 70 tiers of the holds, and ten are loaded. Returns the other loads."""
    timed("PUT", f"{call}/arrival", {"boxes": covered_plan(), "covers": COVERS}, 204)
    imports = [spot["container"] for spot in boxes_at("RED", OPENED, HOLD)]
    lists = {"discharge": imports, "load": boxes_at("NEW", OPENED, HOLD)}
    timed("POST", f"{call}/lines/RED/lists", lists)
    undone = boxes_at("NEW", COVERS, [tier for tier in range(70) if tier not in HOLD])
    timed("POST", f"{call}/lines/RED/lists", {"load": undone})
    with ThreadPoolExecutor(CRANES) as cranes:
        list(cranes.map(lambda cover: work_hatch(call, cover), OPENED))

    top = boxes_at("BLU", COVERS[:1], DECK)[-1]
    lift = {"crane": "QC1", "container": top["container"]}
    timed("POST", f"{call}/lifts", {**lift, "from": top["slot"]}, 201)
    timed("POST", f"{call}/left-ashore", {"container": top["container"], "reason": "dented"}, 204)
    timed("POST", f"{call}/lifts", {**lift, "to": top["slot"]}, 201)
    return undone


def expect_deep_invoice(call):
    """With --all, that's 4,521,250.00."""
    invoice = timed("GET", f"{call}/lines/RED/invoice")
    total = len(boxes_at("RED", OPENED, HOLD)) * (100 + 110 + 150.5) + len(OPENED) * 200
    assert invoice["is_final"] and invoice["total"] == total


def cut_deep_call():
    """A cut gives up the loads for the other 60 tiers."""
    call = open_call(["RED"])
    undone = work_deep_call(call)
    assert len(undone) == 75_000
    assert timed("POST", f"{call}/cut")["withdrawn"] == withdrawals("RED", undone, "load")
    expect_deep_invoice(call)


def close_deep_call():
    """A planner withdraws the loads for the other 60 tiers, and closes."""
    call = open_call(["RED"])
    undone = work_deep_call(call)
    timed("POST", f"{call}/lines/RED/lists", {"withdraw": [spot["container"] for spot in undone]})
    assert timed("GET", f"{call}/remaining")["can_close"]
    timed("POST", f"{call}/close", None, 204)
    expect_deep_invoice(call)


def fill_quota():
    """Sends the largest bodies, for the tallest stacks, until an agent has used up their quota."""
    call = open_call(["RED"])
    agent = add_agent("RED")

    plan = [box("OLD", stack, tier) for stack in STACKS[:650] for tier in range(100)]
    timed("PUT", f"{call}/arrival", {"boxes": [{**spot, "line": "RED"} for spot in plan]}, 204)
    loads = [box("NEW", stack, tier) for stack in STACKS[:850] for tier in range(100)]
    numbers = [spot["container"] for spot in loads]
    lists = f"{call}/lines/RED/lists"
    timed("POST", lists, {"load": loads}, token=agent)
    timed("POST", lists, {"withdraw": numbers[:15_000]}, token=agent)
    refusal = timed("POST", lists, {"withdraw": numbers[-1:]}, 409, token=agent)
    assert refusal["code"] == "too_many_changes"
    assert len(timed("GET", lists, token=agent)["load"]) == 70_000

    timed("POST", lists, {"withdraw": numbers[15_000:]})
    assert timed("GET", f"{call}/lines/RED/invoice", token=agent)["total"] == 0
    timed("POST", f"{call}/close", None, 204)


def fill_call(call, first_row=0):
    """Five lines' agents list every slot from this row on. Returns their loads.

    From row 0, that's the largest record that they can make.
    """
    listed = {}
    for index, line in enumerate(FILLING_LINES):
        agent = add_agent(line)
        rows = range(first_row + index, 100, 5)
        stacks = [f"{bay:02}{row:02}" for bay in range(1, 100, 2) for row in rows]
        loads = [box(line, stack, tier) for stack in stacks for tier in range(100)]
        for half in [loads[:50_000], loads[50_000:]]:
            timed("POST", f"{call}/lines/{line}/lists", {"load": half}, token=agent)
        listed[line] = loads
    return listed


def close_full_call():
    """Agents make as many changes as a call takes, and a planner withdraws them all and closes."""
    call = open_call([*FILLING_LINES, "FFF"])
    listed = fill_call(call)
    assert len(timed("GET", f"{call}/remaining")["tasks"]) == 500_000
    for line, loads in listed.items():
        numbers = [spot["container"] for spot in loads]
        timed("POST", f"{call}/lines/{line}/lists", {"withdraw": numbers})

    # However many more lines there are, their agents can't add to it.
    one_more = {"load": [box("FFF", "0100", 2)]}
    refusal = timed("POST", f"{call}/lines/FFF/lists", one_more, 409, token=add_agent("FFF"))
    assert refusal["code"] == "too_many_changes"

    assert timed("GET", f"{call}/remaining")["can_close"]
    timed("POST", f"{call}/close", None, 204)


def cut_full_call():
    """Agents make as many changes as a call takes, and a cut gives them all up."""
    call = open_call(FILLING_LINES)
    listed = fill_call(call)
    expected = [entry for line in listed for entry in withdrawals(line, listed[line], "load")]
    assert timed("POST", f"{call}/cut")["withdrawn"] == expected
    assert timed("GET", call)["closed_at"] is not None


def cut_largest_call():
    """The deep call, with 375,000 more loads listed in the rows beside its covers."""
    call = open_call([*FILLING_LINES, "RED"])
    fill_call(call, first_row=25)
    work_deep_call(call)
    assert len(timed("POST", f"{call}/cut")["withdrawn"]) == 450_000
    expect_deep_invoice(call)


CALLS = [
    work_call,
    work_covered_call,
    cut_covered_call,
    cut_deep_call,
    close_deep_call,
    fill_quota,
    close_full_call,
    *([cut_full_call, cut_largest_call] if IS_WHOLE else []),
]


def wait_until_up():
    for _ in range(300):
        try:
            return Client().connection.connect()
        except ConnectionRefusedError:
            time.sleep(0.1)
    raise SystemExit("the server didn't start")


with open("server.log", "w") as log:
    server = subprocess.Popen(
        [os.environ["PROGRAM"]], env={**os.environ, "ADMIN_TOKEN": TOKEN}, stdout=log, stderr=log
    )
    try:
        wait_until_up()
        for line in LINES:
            Client().send("POST", "/lines", {"code": line, "name": line}, 201)
        for work in CALLS:
            print(f"# {work.__name__}")
            work()
    finally:
        server.terminate()
        server.wait()
