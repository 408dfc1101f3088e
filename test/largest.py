#!/usr/bin/env python3
"""Sends the built server the largest parts lists that it allows, under the most agreements."""
import hashlib
import itertools
import json
import sys
import time

from server import call, call_for_bytes, running

AGREEMENTS, ITEMS, LEVELS, COST = 100, 1000, 20, 1_000_000_000
COUNTRIES = [a + b for a in "BDEFGHIJKLMN" for b in "ABCDEFGHIJKLMNOPQRSTUVWXY"]
RULE = {"min_local_share": 99.99, "code_change": "heading", "rate": 9_999}
# Every assembly is over the first of these, and within the second.
TOLERANCES = [10, 100]
# A registered supplier needs a visible character at each end, and a typed one needs just one.
LONGEST_SUPPLIER = '"' + "\x01" * 198 + '"'
# Items take turns at these, since an assembly of one part has to change its subheading.
WHOLE_CODES = ["841451999999", "841459999999"]


def count(path, cursor=""):
    page = call("GET", f"{path}?limit=200&from={cursor}")
    return len(page["items"]) + (count(path, page["next"]) if page["next"] else 0)


def name(number):
    # A quote takes two bytes in JSON, and no character that an id may have takes more.
    return str(number).rjust(64, '"')


def declaration(supplier):
    return {"supplier": supplier, "origin": "CN", "valid_from": "2000-01-01", "valid_until": "9999-12-31"}


def largest_list(levels, has_whole_code, supplier, has_sources=False):
    """Has as many items as are allowed, in chains that reach down this many levels."""

    def item(number, **fields):
        whole_code = WHOLE_CODES[number % 2]
        code = whole_code if has_whole_code else f"{whole_code[:6]}{number:06}"
        return {"id": name(number), "code": code, **fields}

    def part(number):
        if has_sources:
            return item(number, kind="bought", cost=COST, source={"supplier": supplier, "part_number": name(number)})
        return item(number, kind="bought", cost=COST, declaration=declaration(supplier))

    def assembly(number, parts):
        return item(number, kind="assembled", work_cost=COST, parts=parts)

    def chain(numbers):
        return assembly(numbers[0], [chain(numbers[1:])]) if len(numbers) > 1 else part(numbers[0])

    numbers = range(1, ITEMS)
    return assembly(0, [chain(numbers[at:at + levels - 1]) for at in range(0, len(numbers), levels - 1)])


def submit(number, product):
    return call_for_bytes("POST", "/rulings", {"destination": "IN", "product": product}, key=f"list-{number}")


def put_rules(rule):
    for number, code in itertools.product(range(AGREEMENTS), ["8", *WHOLE_CODES]):
        call("PUT", f"/agreements/{number:064}/rules/{code}", rule)


def digest(body):
    return hashlib.sha256(body).digest()


# Buffers grow in jumps, so the longest ruling needn't take the most memory. So this tries every
# combination of the extremes of a list's shape, its governing rule and its suppliers' names.
EXTREMES = itertools.product([2, LEVELS], [False, True], ["s", "s" * 200, '"' + "\x01" * 199])
PRODUCTS = [largest_list(*extreme) for extreme in EXTREMES]
PRODUCTS += [largest_list(levels, True, LONGEST_SUPPLIER, has_sources=True) for levels in [2, LEVELS]]

# They take over a minute in all, so slow/extremes.sh runs the ones before the longest.
if "--all" not in sys.argv:
    PRODUCTS = PRODUCTS[-4:]

# A tolerance lengthens each assembly's entry, so it's tried on the list with the longest ruling.
CASES = [(None, product) for product in PRODUCTS]
CASES += [(tolerance, PRODUCTS[-1]) for tolerance in TOLERANCES]

with running():
    call("PUT", "/tariffs/IN/8", {"rate": 10_000})
    for number in range(AGREEMENTS):
        path = f"/agreements/{number:064}"
        call("PUT", path, {"name": "n" * 200, "destinations": COUNTRIES, "cumulates_with": COUNTRIES})

    for first in range(0, ITEMS, 200):
        numbers = [name(number) for number in range(first, first + 200)]
        call("POST", "/declarations", declaration(LONGEST_SUPPLIER) | {"part_numbers": numbers})

    given = {}
    for number, (tolerance, product) in enumerate(CASES):
        if number == 0 or tolerance != CASES[number - 1][0]:
            put_rules(RULE | {"tolerance": tolerance})

        began = time.monotonic()
        body = submit(number, product)
        print(f"{len(body):,} bytes in {time.monotonic() - began:.2f} s")

        # Every item fails both tests or is tolerated, which makes the ruling as long as it can be.
        ruling = json.loads(body)
        assert ruling["duty"]["amount"] == ITEMS * COST * 100
        assert [len(verdict["blockers"]) for verdict in ruling["verdicts"]] == [ITEMS] * AGREEMENTS
        assert ruling["product"] == product
        entries = [entry for verdict in ruling["verdicts"] for entry in verdict["assemblies"]]
        assert all(("tolerated" in entry) == (tolerance == 100) for entry in entries)
        given[ruling["id"]] = digest(body)

with running() as server:
    for number, (ruling_id, sent) in enumerate(given.items()):
        assert digest(call_for_bytes("GET", f"/rulings/{ruling_id}")) == sent, "a ruling has changed"
        assert digest(submit(number, CASES[number][1])) == sent, "a retry got another ruling"
    assert count("/rulings") == len(given)
    assert count("/agreements") == AGREEMENTS

    server.terminate()
    assert server.wait(30) == 0, "the server didn't stop cleanly"
