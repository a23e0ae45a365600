#!/usr/bin/env python3
"""Sends the largest moves to two copies of the built server, and checks their sums independently.

COMPARTMENTS says how many compartments to fill, with 10,000 standard bars each.

WORK_MEM is the memory that Postgres gets for each step of a query. By default it's the least that's
allowed, so a query that's only quick while its rows fit in memory fails here, in a small vault.
"""
import json, os, random, subprocess, time, urllib.error, urllib.request
from concurrent.futures import ThreadPoolExecutor

MAX_BARS = 10_000
COMPARTMENTS = int(os.environ.get("COMPARTMENTS", 3))
WORK_MEM = os.environ.get("WORK_MEM", "64kB")
ADMIN = "the-admin-token-for-this-test"
PORTS = [int(os.environ["PORT"]), int(os.environ["PORT"]) + 1]
pure_by_serial = {}  # What the vault ought to hold.
norths = set()  # The serial numbers of North's bars. The rest are House's.
HOUSE, NORTH, BANK = 1, 2, 3


def call(token, path, body=None, status=200, server=0):
    request = urllib.request.Request(
        f"http://127.0.0.1:{PORTS[server]}{path}",
        None if body is None else json.dumps(body).encode(),
        {"authorization": f"Bearer {token}", "content-type": "application/json"},
    )
    began = time.time()
    try:
        reply = urllib.request.urlopen(request, timeout=120)
    except urllib.error.HTTPError as refusal:
        reply = refusal
    text = reply.read()
    if time.time() - began > 0.1:
        print(f"{time.time() - began:5.2f} s {path}", flush=True)
    assert reply.status == status, (path, reply.status, text[:300])
    return json.loads(text)


def wait_until_up(port):
    for _ in range(600):
        try:
            return urllib.request.urlopen(f"http://127.0.0.1:{port}/healthz")
        except OSError:
            time.sleep(0.1)
    raise TimeoutError("the server didn't start")


def hire(name, role):
    account = call(ADMIN, "/accounts", {"name": name, "role": role}, 201)
    return call(ADMIN, f"/accounts/{account['id']}/token", {}, 201)["token"]


def run():
    rng = random.Random(1)
    officer, assayer, auditor = (hire(role, role) for role in ["officer", "assayer", "auditor"])
    custodians = [hire(name, "custodian") for name in ["cy", "di"]]

    def report(move, custodian):
        seals = [
            {"compartment_id": id, "new_seal": f"M{move['id']}-C{id}",
             "old_seal": call(officer, f"/compartments/{id}").get("seal")}
            for id in move["opens"]
        ]
        path = f"/moves/{move['id']}/confirmations"
        return call(custodians[custodian], path, {"seals": seals}, 200, server=custodian)["outcome"]

    def complete(move):
        assert [report(move, 0), report(move, 1)] == ["awaiting_second_custodian", "completed"]

    def withdraw(requested_mg, tolerance_mg, status=201, server=0):
        body = {"recipient": "A bank", "requested_mg": requested_mg, "tolerance_mg": tolerance_mg}
        move = call(officer, "/withdrawals", body, status, server)
        if status == 201:
            total = sum(pure_by_serial[bar["serial"]] for bar in move["bars"])
            assert total == move["totals"]["pure_mg"] and abs(total - requested_mg) <= tolerance_mg
            assert norths.isdisjoint(bar["serial"] for bar in move["bars"])
        return move

    def hand_over(owner_id, new_owner_id, **wanted):
        move = call(officer, "/handovers", {"owner_id": owner_id, "new_owner_id": new_owner_id, **wanted}, 201)
        complete(move)
        return {bar["serial"] for bar in move["bars"]}

    def new_bars(batch):
        return [
            {"refiner": "R" * 40, "serial": f"{batch:020}{i:020}",
             "gross_mg": rng.randint(10_900_000, 13_400_000),
             "fineness_ppm": rng.randint(995_000, 999_900)}
            for i in range(MAX_BARS)
        ]

    for id in range(1, COMPARTMENTS + 2):
        call(custodians[0], "/compartments", {"name": f"C{id}"}, 201)
    for id in range(1, COMPARTMENTS + 1):
        bars = new_bars(id)
        for bar in bars:
            pure_by_serial[bar["serial"]] = bar["gross_mg"] * bar["fineness_ppm"] // 1_000_000
        deposit = call(officer, "/deposits", {"compartment_id": id, "bars": bars}, 201)
        complete(deposit)

    call(officer, "/deposits", {"compartment_id": 1, "bars": bars + bars[:1]}, 400)
    bar_ids = [bar["id"] for bar in deposit["bars"]]
    complete(call(officer, "/transfers", {"compartment_id": COMPARTMENTS + 1, "bar_ids": bar_ids}, 201))

    # As many bars again are announced, and stay reserved for the rest of the test.
    for id in range(1, COMPARTMENTS + 1):
        call(officer, "/deposits", {"compartment_id": id, "bars": new_bars(COMPARTMENTS + id)}, 201)

    # This deposit's stamps are free for the corrections below.
    canceled = call(officer, "/deposits", {"compartment_id": 1, "bars": new_bars(0)}, 201)
    canceled = call(officer, f"/moves/{canceled['id']}/cancel", {})

    # Postgres would soon do this by itself, and then plans for the tables' real sizes.
    analyze = "analyze bar, holding, move, move_bar"
    subprocess.run(["psql", "-Xqc", analyze, os.environ["DATABASE_URL"]], check=True)

    # One bar gets more than a page of the longest corrections, and ends with the stamp that it had.
    path = f"/bars/{bar_ids[0]}/corrections"
    serials = [f"X{i:039}" for i in range(1000)]
    serials += [bar["serial"] for bar in canceled["bars"][:100] + deposit["bars"][:1]]
    for i, serial in enumerate(serials):
        call(officer, path, {"refiner": "R" * 40, "serial": serial, "reason": "\U0001F4DD" * 2000}, 201, i % 2)
    page = call(auditor, path)
    listed = page["items"] + call(auditor, f"{path}?after={page['next']}")["items"]
    assert [item["serial"] for item in listed] == serials
    assert call(auditor, f"/moves/{deposit['id']}")["bars"] == deposit["bars"]
    assert call(auditor, f"/moves/{canceled['id']}") == canceled

    # North is given the most bars that a move may have, and pays back all but about a tonne.
    for name in ["North"] + [f"Bank {i}" for i in range(10)]:
        call(officer, "/depositors", {"name": name}, 201)
    norths.update(hand_over(HOUSE, NORTH, bar_ids=bar_ids))
    owed_mg = sum(pure_by_serial[serial] for serial in norths) - 1_000_000_000
    paid = hand_over(NORTH, HOUSE, requested_mg=owed_mg, tolerance_mg=10_000)
    assert paid < norths and abs(sum(pure_by_serial[serial] for serial in paid) - owed_mg) <= 10_000
    norths.difference_update(paid)

    # 18 kg is more than any one bar, and less than any two.
    assert "no_selection" in json.dumps(withdraw(18_000_000, 1_000_000, 409))

    # 125 tonnes is more than a compartment holds, and takes nearly the most bars that a move may have.
    for requested_mg, opened in [(12_000_000, 1), (1_000_000_000, 1), (125_000_000_000, 2)]:
        move = withdraw(requested_mg, 10_000)
        print(f"{len(move['bars'])} bars, {move['difference_mg']} mg over, from {move['opens']}")
        assert len(move["opens"]) == opened

    # The retest withdraws this report.
    assert report(move, 1) == "awaiting_second_custodian"
    first = move["bars"][0]
    pure_by_serial[first["serial"]] -= 1
    figures = {"gross_mg": pure_by_serial[first["serial"]], "fineness_ppm": 1_000_000}
    retest = call(assayer, f"/bars/{first['id']}/retests", figures, 201)
    assert retest["vault_after_mg"] == sum(pure_by_serial.values())
    complete(move)
    for bar in move["bars"]:
        del pure_by_serial[bar["serial"]]

    # Officers at both servers ask for the same amount at once.
    with ThreadPoolExecutor(8) as pool:
        moves = list(pool.map(lambda i: withdraw(500_000_000, 0, 201, i % 2), range(8)))
    promised = [bar["id"] for move in moves for bar in move["bars"]]
    assert len(set(promised)) == len(promised)

    expected = sum(pure_by_serial.values())
    today = time.strftime("%Y-%m-%d", time.gmtime())
    assert call(auditor, f"/vault?on={today}")["pure_mg"] == expected
    assert sum(item["totals"]["pure_mg"] for item in call(auditor, "/compartments")["items"]) == expected
    assert len(call(auditor, f"/compartments/{COMPARTMENTS + 1}/bars?on={today}")["items"]) == 1000
    assert len(call(auditor, "/bars")["items"]) == 1000

    norths_mg = sum(pure_by_serial[serial] for serial in norths)
    totals = [item["totals"]["pure_mg"] for item in call(auditor, f"/depositors?on={today}")["items"]]
    assert totals == [expected - norths_mg, norths_mg] + [0] * 10
    assert len(call(auditor, f"/depositors/{HOUSE}/bars?on={today}")["items"]) == 1000
    assert {bar["serial"] for bar in call(auditor, f"/depositors/{NORTH}/bars")["items"]} == norths
    for id in [HOUSE, NORTH]:
        statement = call(auditor, f"/depositors/{id}/statement?from=2020-01-01&to={today}")
        changes = sum(item["change_mg"] for item in statement["items"])
        assert statement["opening_mg"] == 0 and changes == statement["closing_mg"] == totals[id - 1]

    # Another bank has 1,800 bars, in 120 compartments of 400 oz bars, 100 oz bars and kilobars in turn.
    for shelf in range(120):
        id = call(custodians[0], "/compartments", {"name": f"S{shelf}"}, 201)["id"]
        lightest, spread = [(12_440_000, 20_000), (3_110_000, 5_000), (999_900, 300)][shelf % 3]
        bars = [
            {"refiner": "RAND", "serial": str(k), "gross_mg": lightest + k * 7919 % spread, "fineness_ppm": 1_000_000}
            for k in range(15 * shelf, 15 * shelf + 15)
        ]
        complete(call(officer, "/deposits", {"owner_id": BANK, "compartment_id": id, "bars": bars}, 201))
    order = {"owner_id": BANK, "requested_mg": 147_950_000, "tolerance_mg": 50_000}
    for path, to in [("/withdrawals", {"recipient": "A bank"}), ("/handovers", {"new_owner_id": NORTH})]:
        move = call(officer, path, {**order, **to}, 201)
        assert len({bar["from_compartment_id"] for bar in move["bars"]}) == 2
        call(officer, f"/moves/{move['id']}/cancel", {})


url = os.environ["DATABASE_URL"]
url += ("&" if "?" in url else "?") + f"options=-cwork_mem%3D{WORK_MEM}"
settings = {**os.environ, "ADMIN_TOKEN": ADMIN, "DATABASE_URL": url}
servers = [
    subprocess.Popen([os.environ["PROGRAM"]], env={**settings, "PORT": str(port)})
    for port in PORTS
]
try:
    for port in PORTS:
        wait_until_up(port)
    run()
finally:
    for server in servers:
        server.terminate()
        server.wait()
