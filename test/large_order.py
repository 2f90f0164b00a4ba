#!/usr/bin/env python3
"""Runs a far larger order than a shopper's through the built program, and checks it to the cent."""
import json
import os
import resource
import subprocess
from decimal import Decimal

PARCELS, LINES, EDITED_LINES, TAX_ROWS = 50, 40, 10, 40_000

address = {"name": "Ann", "street": "1 Elm St", "city": "Salem", "postal_code": "01970", "country": "US"}
line = {"name": "Mug", "quantity": 1, "unit_price": 10, "unit_grams": 100, "tax": 1}
parcel = {
    "status": "unpacked", "address": address, "service": "ground", "shipping": 10, "shipping_tax": 1,
    "lines": {f"L{n}": line for n in range(LINES)},
}
total = PARCELS * (LINES + 1) * 11
document = {
    "order": {
        "id": "large",
        "ships_by": "2027-01-09T00:00:00Z",
        "parcels": {f"P{n}": parcel for n in range(PARCELS)},
        "funding": {"card": "visa", "holds": [{"id": "old", "amount": total, "expires": "2027-01-08T00:00:00Z"}]},
    },
    "rates": {
        "shipping": [{"zone": {"country": "US"}, "service": "ground", "max_grams": 9000, "price": 10}],
        # A row for each postal code, as in a real table for the US.
        "tax": [{"zone": {"country": "US", "postal_prefix": f"{n:05}"}, "rate": 0.1} for n in range(TAX_ROWS)],
    },
    "request": {
        "id": "new", "now": "2027-01-07T00:00:00Z", "hold_hours": 168,
        "edits": [
            {"change": "quantity", "parcel": f"P{p}", "line": f"L{n}", "to": 2}
            for p in range(PARCELS) for n in range(EDITED_LINES)
        ],
    },
}


def timed_plan():
    before = resource.getrusage(resource.RUSAGE_CHILDREN).ru_utime
    output = subprocess.check_output([os.environ["PROGRAM"], "plan", "-"], input=json.dumps(document).encode())
    return json.loads(output, parse_float=Decimal), resource.getrusage(resource.RUSAGE_CHILDREN).ru_utime - before


plan, _ = timed_plan()
new_total = total + PARCELS * EDITED_LINES * 11
assert all(verdict["refusal"] is None for verdict in plan["verdicts"])
assert plan["revised"]["total"] == new_total
assert plan["requests"] == [{"action": "hold_card", "id": "new", "amount": new_total}]
assert plan["reversals"] == [{"action": "release_hold", "id": "old", "amount": total}]

command = [os.environ["PROGRAM"], "next", "-", "declined", "approved"]
outcome = json.loads(subprocess.check_output(command, input=json.dumps(document).encode()), parse_float=Decimal)
confirmation = outcome["confirmation"]
assert outcome["next"] == "fall_back" and confirmation["total"] == total and confirmation["uncovered"] == 0
assert [(hold["id"], hold["amount"]) for hold in confirmation["order"]["funding"]["holds"]] == [("new-fallback", total)]
assert outcome["reversals"] == plan["reversals"]

# A postponement after each edit leaves the total alone. No hold would last until the last date.
edits = document["request"]["edits"]
dates = [{"change": "postpone", "to": f"2027-01-{11 + n % 10}T00:00:00Z"} for n in range(len(edits))]
document["request"]["edits"] = [edit for pair in zip(edits, dates) for edit in pair]
plan, _ = timed_plan()
assert all(verdict["refusal"] is None for verdict in plan["verdicts"])
assert plan["revised"]["order"]["ships_by"] == "2027-01-20T00:00:00.000Z"
assert plan["requests"] == [{"action": "charge_card", "id": "new", "amount": new_total}]
document["request"]["edits"] = edits

# With one amount on every line, each edit moves the shares in all the parcels that were edited before it.
line.update(coupon="SAVE", discount=1)
document["order"]["coupons"] = {"SAVE": {"amount": PARCELS * (LINES + EDITED_LINES), "min_goods": 100}}
for n in range(PARCELS):
    document["order"]["parcels"][f"P{n}"] = {**parcel, "address": {**address, "postal_code": f"{n:05}"}}

plan, seconds = timed_plan()
assert all(verdict["refusal"] is None for verdict in plan["verdicts"])
assert plan["revised"]["total"] == PARCELS * (EDITED_LINES * Decimal("19.80") + (LINES - EDITED_LINES) * 10 + 11)

# The whole table mustn't be searched again for each of those parcels.
del document["rates"]["tax"][PARCELS:]
same_plan, seconds_with_few_rows = timed_plan()
assert same_plan == plan
assert seconds < 20 * seconds_with_few_rows, f"{seconds:.2f} s, and {seconds_with_few_rows:.2f} s with few tax rows"
