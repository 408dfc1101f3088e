#!/usr/bin/env python3
"""Has the built server rule on lists whose every part has a source, in a register of 5,000."""
import concurrent.futures
import json
import time

from server import call, running

AGREEMENTS, DECLARATIONS, USED = 100, 5_000, 499
TERMS = {"supplier": "Gulf Motors", "origin": "AE", "valid_from": "2000-01-01", "valid_until": "9999-12-31"}


def register(number):
    return call("POST", "/declarations", TERMS | {"part_numbers": [f"{number}-a", f"{number}-b"]})["id"]


def rulings_of(declaration):
    return [ruling["id"] for ruling in call("GET", f"/declarations/{declaration}/rulings")["items"]]


def withdraw(declaration):
    """Returns the rulings that had used it by then."""
    call("POST", f"/declarations/{declaration}/withdrawal", {"reason": "Wrong origin"})
    return rulings_of(declaration)


def rule_on_pump():
    numbers = [f"{number}-{side}" for number in range(USED) for side in "ab"]
    parts = [
        {"kind": "bought", "id": number, "code": "850110", "cost": 1,
         "source": {"supplier": "Gulf Motors", "part_number": number}}
        for number in numbers
    ]
    pump = {"kind": "assembled", "id": "pump", "code": "841370", "work_cost": 1, "parts": parts}
    return call("POST", "/rulings", {"destination": "IN", "product": pump})


def check_pump(pool, ids):
    began = time.monotonic()
    ruling = rule_on_pump()
    seconds = time.monotonic() - began
    print(f"the pump took {seconds:.2f} s")
    assert seconds < 10
    assert [verdict["outcome"] for verdict in ruling["verdicts"]] == ["qualifies"] * AGREEMENTS
    assert [use["declaration"] for use in ruling["declarations_used"]] == [id for id in ids[:USED] for _ in "ab"]
    assert list(pool.map(rulings_of, ids)) == [[ruling["id"]]] * USED + [[]] * (DECLARATIONS - USED)


def check_races(pool, ids):
    """However many withdrawals land while it's being judged, a list gets a ruling."""
    pumps = [pool.submit(rule_on_pump) for _ in range(4)]
    users = {id: withdraw(id) for id in ids[:100]}
    for pump in pumps:
        ruling = pump.result()
        used = {use["declaration"] for use in ruling["declarations_used"]}
        for id, rulings in users.items():
            assert (id in used) == (ruling["id"] in rulings)
    assert all(rulings_of(id) == rulings for id, rulings in users.items())


def check_largest_declaration():
    numbers = [f"{number:064}" for number in range(200)]
    body = json.dumps(TERMS | {"supplier": "s" + "\x01" * 198 + "s", "part_numbers": numbers})
    for number in numbers:
        body = body.replace(number, "".join(f"\\u{ord(digit):04x}" for digit in number))
    for year in range(9800, 10_000):
        renewal = body.replace("9999-12-31", f"{year}-12-31")
        assert call("POST", "/declarations", renewal)["part_numbers"] == numbers
    page = call("GET", "/declarations?limit=200&supplier=s" + "%01" * 198 + "s")
    assert page["items"] and all(item["part_numbers"] == numbers for item in page["items"])


with running():
    call("PUT", "/tariffs/IN/84", {"rate": 20})
    for number in range(AGREEMENTS):
        path = f"/agreements/india-{number}"
        call("PUT", path, {"name": "India", "destinations": ["IN"], "cumulates_with": ["IN"]})
        call("PUT", f"{path}/rules/84", {"min_local_share": 40, "rate": 0})

    with concurrent.futures.ThreadPoolExecutor(8) as pool:
        ids = list(pool.map(register, range(DECLARATIONS)))
        check_pump(pool, ids)
        check_races(pool, ids)
    check_largest_declaration()
