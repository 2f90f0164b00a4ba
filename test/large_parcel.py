#!/usr/bin/env python3
"""Checks that a parcel's lines and the tax table's rows add to the time, and don't multiply it."""
import itertools
import json
import os
import resource
import subprocess

LINES, TAX_ROWS = 2_000, 40_000

address = {"name": "Ann", "street": "1 Elm St", "city": "Salem", "postal_code": "00000", "country": "US"}
line = {
    "name": "Mug", "quantity": 1, "unit_price": 10, "unit_grams": 1, "tax": 1,
    "other_sizes": {"XL": {"unit_price": 12, "unit_grams": 2}},
}
move = {"change": "address", "parcel": "P", "to": {**address, "postal_code": "00001"}}
resize = {"change": "size", "parcel": "P", "line": "L0", "to": "XL"}
recount = {"change": "quantity", "parcel": "P", "line": "L0", "to": 2}


def cpu_so_far():
    usage = resource.getrusage(resource.RUSAGE_CHILDREN)
    return usage.ru_utime + usage.ru_stime


def cpu_seconds(edits, lines, tax_rows):
    parcel = {
        "status": "unpacked", "address": address, "service": "ground", "shipping": 10, "shipping_tax": 1,
        "lines": {f"L{n}": line for n in range(lines)},
    }
    document = {
        "order": {"id": "1", "ships_by": "2027-01-09T00:00:00Z", "parcels": {"P": parcel}, "funding": {"card": "visa"}},
        "rates": {
            "shipping": [{"zone": {"country": "US"}, "service": "ground", "max_grams": 9000, "price": 10}],
            "tax": [{"zone": {"country": "US", "postal_prefix": f"{n:05}"}, "rate": 0.1} for n in range(tax_rows)],
        },
        "request": {"id": "new", "now": "2027-01-07T00:00:00Z", "hold_hours": 168, "edits": edits},
    }

    before = cpu_so_far()
    output = subprocess.check_output([os.environ["PROGRAM"], "plan", "-"], input=json.dumps(document).encode())
    assert all(verdict["refusal"] is None for verdict in json.loads(output)["verdicts"])
    return cpu_so_far() - before


def check(edits):
    apart = cpu_seconds(edits, LINES, 2) + cpu_seconds(edits, 1, TAX_ROWS)
    together = cpu_seconds(edits, LINES, TAX_ROWS)
    assert together < 5 * apart, f"{together:.2f} s together and {apart:.2f} s apart, for {edits}"


# An edit's work also depends on the edits before it.
for edits in itertools.product([resize, recount, move], repeat=2):
    check(edits)
