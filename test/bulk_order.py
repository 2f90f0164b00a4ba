#!/usr/bin/env python3
"""A firm's order of 300 parcels, with a coupon on each and one edit to each, takes seconds at most."""
import json

from harness import accepted_plan, address, mug, order, parcel, rates, recount, shipping_by_prefix

PARCELS, SECONDS = 300, 10

with open("examples/order.json") as file:
    EXAMPLE = json.load(file)

TABLES = rates(shipping_by_prefix(price=5), EXAMPLE["rates"]["tax"])
EDITS = [recount(n, 0, to=2) for n in range(PARCELS)]


def total_with(coupon, postal_codes):
    line = mug(unit_grams=300, tax=0.83, coupon="TEN", discount=1)
    parcels = [parcel(address(code, region="CA"), [line], shipping=5, shipping_tax=0) for code in postal_codes]
    confirmed = order(parcels, coupons={"TEN": coupon}, funding=EXAMPLE["order"]["funding"])
    return accepted_plan(confirmed, TABLES, EDITS, timeout=SECONDS).answer["revised"]["total"]


assert total_with({"rate": 0.1}, ["95616"] * PARCELS) == 7347
assert total_with({"amount": 300}, [str(90_000 + 10 * n) for n in range(PARCELS)]) == 7671
