#!/usr/bin/env python3
"""A firm's order of 300 parcels, with a coupon on each and one edit to each, takes seconds at most."""
import json
import os
import subprocess
from decimal import Decimal

PARCELS, SECONDS = 300, 10

with open("examples/order.json") as example:
    document = json.load(example)

order = document["order"]
order["funding"]["holds"][0]["expires"] = "2027-01-14T09:00:00Z"
parcel = {**order["parcels"]["A"], "status": "unpacked"}
parcel["lines"]["mug"].update(coupon="TEN", discount=1)
document["rates"]["shipping"] = [
    {"zone": {"country": "US", "postal_prefix": f"{n:03}"}, "service": "ground", "max_grams": grams, "price": 5}
    for n in range(1000) for grams in range(500, 20_001, 500)
]
document["request"]["edits"] = [
    {"change": "quantity", "parcel": f"P{n}", "line": "mug", "to": 2} for n in range(PARCELS)
]


def total_with(coupon, postal_codes):
    order["coupons"] = {"TEN": coupon}
    order["parcels"] = {
        f"P{n}": {**parcel, "address": {**parcel["address"], "postal_code": code}}
        for n, code in enumerate(postal_codes)
    }
    command = [os.environ["PROGRAM"], "plan", "-"]
    output = subprocess.check_output(command, input=json.dumps(document).encode(), timeout=SECONDS)
    plan = json.loads(output, parse_float=Decimal)
    assert [verdict["refusal"] for verdict in plan["verdicts"]] == [None] * PARCELS
    return plan["revised"]["total"]


assert total_with({"rate": 0.1}, ["95616"] * PARCELS) == 7347
assert total_with({"amount": 300}, [str(90_000 + 10 * n) for n in range(PARCELS)]) == 7671
