#!/usr/bin/env python3
"""Checks that neither the tables' rows nor the number of parcels multiplies the time of 500 edits.

The times are compared with each other, so that this holds on a slow machine too.
"""
import itertools
import json
import os
import resource
import subprocess

LINES, EDITS, ROWS = 2_000, 500, 40_000

US = {"country": "US"}
SHIPPING = {"zone": US, "service": "ground", "max_grams": 9000, "price": 10}
TAX = {"zone": US, "rate": 0.1}


def tables(shipping=(), tax=()):
    britain = {"zone": {"country": "GB"}}
    return json.dumps({"shipping": [*shipping, SHIPPING, SHIPPING | britain], "tax": [*tax, TAX, TAX | britain]})


# The extra rows have the same prices, so all these tables give the same answers.
FEW_ROWS = tables()
MANY_ROWS = {
    "shipping by prefix and weight": tables(shipping=[
        SHIPPING | {"zone": US | {"postal_prefix": f"{n // 40:03}"}, "max_grams": 500 * (1 + n % 40)}
        for n in range(ROWS)
    ]),
    "tax by postal code": tables(tax=[
        TAX | {"zone": US | {"region": "R0", "postal_prefix": f"{n:05}"}} for n in range(ROWS)
    ]),
    "tax by region and category": tables(tax=[
        TAX | {"zone": US | {"region": f"R{n % 50}"}, "category": f"Kind {n // 50}"} for n in range(ROWS)
    ]),
}

# The amount has some to spare, so each edit moves the shares of the lines that were edited before it.
COUPONS = {
    "rate": {"rate": 0.1, "min_goods": 100},
    "amount": {"amount": 2 * LINES, "min_goods": 100},
    "given up": {"amount": 2 * LINES, "min_goods": 100 * LINES},
}


def address(n, country="US"):
    region, code = ("R0", f"{7 * n:05}") if country == "US" else ("", f"PO{n // 10} {n % 10}AB")
    return {"name": "Ann", "street": "1 Elm St", "city": "Salem", "region": region, "postal_code": code, "country": country}


EDIT_KINDS = {
    "more": lambda n, line: {"change": "quantity", "line": line, "to": 2},
    "smaller": lambda n, line: {"change": "size", "line": line, "to": "S", "drop_coupon": True},
    "move": lambda n, line: {"change": "address", "to": address(LINES + n)},
    "move abroad": lambda n, line: {"change": "address", "to": address(n, "GB")},
}


def cpu_so_far():
    usage = resource.getrusage(resource.RUSAGE_CHILDREN)
    return usage.ru_utime + usage.ru_stime


def timed_plan(parcels, coupon, kind, rates, edit_count=EDITS):
    lines = {
        f"L{n}": {
            "name": "Mug", "quantity": 1, "unit_price": 10, "unit_grams": 1, "tax": 1, "tax_category": f"kind {n % 7}",
            "coupon": "SAVE", "discount": 1, "other_sizes": {"S": {"unit_price": 8, "unit_grams": 1}},
        }
        for n in range(LINES // parcels)
    }
    parcel = {"status": "unpacked", "service": "ground", "shipping": 10, "shipping_tax": 1, "lines": lines}
    order = {
        "id": "1", "ships_by": "2027-01-09T00:00:00Z", "funding": {"card": "visa"}, "coupons": {"SAVE": COUPONS[coupon]},
        "parcels": {f"P{n}": parcel | {"address": address(n)} for n in range(parcels)},
    }
    edits = [{"parcel": f"P{n % parcels}"} | EDIT_KINDS[kind](n, f"L{n // parcels}") for n in range(edit_count)]
    request = {"id": "new", "now": "2027-01-07T00:00:00Z", "hold_hours": 168, "edits": edits}
    document = f'{{"order": {json.dumps(order)}, "request": {json.dumps(request)}, "rates": {rates}}}'

    before = cpu_so_far()
    output = subprocess.check_output([os.environ["PROGRAM"], "plan", "-"], input=document.encode(), timeout=30)
    seconds = cpu_so_far() - before
    assert all(verdict["refusal"] is None for verdict in json.loads(output)["verdicts"])
    return output, seconds


CASES = [("rate", "more"), ("amount", "more"), ("given up", "smaller"), ("rate", "move"), ("rate", "move abroad")]

_, in_one_parcel = timed_plan(1, "amount", "more", FEW_ROWS)
for parcels, (coupon, kind) in itertools.product([500, LINES], CASES):
    case = f"{parcels} parcels, {coupon}, {kind}"
    plan, few_rows = timed_plan(parcels, coupon, kind, FEW_ROWS)

    # A move touches just one small parcel, and mustn't copy the rest.
    most = in_one_parcel * (0.5 if kind.startswith("move") else 4)
    assert few_rows < most, f"{case}: {few_rows:.2f} s, and {in_one_parcel:.2f} s in one parcel"

    for name, rates in MANY_ROWS.items():
        _, one_edit = timed_plan(parcels, "rate", "more", rates, edit_count=1)
        same_plan, together = timed_plan(parcels, coupon, kind, rates)
        assert same_plan == plan, f"{case}, {name}"
        apart = few_rows + one_edit
        assert together < 4 * apart, f"{case}, {name}: {together:.2f} s together and {apart:.2f} s apart"
