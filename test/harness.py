"""Builds inputs for the scripts beside it, and runs and times the built program on them.

Each builder returns a new value, whose fields its keyword arguments add to or replace.
"""
import json
import os
import resource
import subprocess
from dataclasses import dataclass
from decimal import Decimal


def address(postal_code, **fields):
    return {"name": "Ann", "street": "1 Elm St", "city": "Salem", "postal_code": postal_code, "country": "US"} | fields


def mug(**fields):
    return {"name": "Mug", "quantity": 1, "unit_price": 10, "unit_grams": 1, "tax": 1} | fields


def parcel(to, lines, **fields):
    """Its lines are named L0, L1 and so on."""
    return {
        "status": "unpacked", "address": to, "service": "ground", "shipping": 10, "shipping_tax": 1,
        "lines": {f"L{n}": line for n, line in enumerate(lines)},
    } | fields


def order(parcels, **fields):
    """Its parcels are named P0, P1 and so on."""
    return {
        "id": "1", "ships_by": "2027-01-09T00:00:00Z", "funding": {"card": "visa"},
        "parcels": {f"P{n}": each for n, each in enumerate(parcels)},
    } | fields


def zone(**fields):
    return {"country": "US"} | fields


def shipping_row(where, **fields):
    return {"zone": where, "service": "ground", "max_grams": 9000, "price": 10} | fields


def tax_row(where, **fields):
    return {"zone": where, "rate": 0.1} | fields


def shipping_by_prefix(**fields):
    """40,000 rows: one for each prefix of three digits, at each 500 g up to 20 kg."""
    return [
        shipping_row(zone(postal_prefix=f"{n:03}"), max_grams=grams, **fields)
        for n in range(1000) for grams in range(500, 20_001, 500)
    ]


def tax_by_postal_code(count, **zone_fields):
    """A row for each postal code from 00000 up, as in a real table for the US."""
    return [tax_row(zone(postal_prefix=f"{n:05}", **zone_fields)) for n in range(count)]


def rates(shipping, tax):
    """The tables as JSON text, so that large ones can be written once and used in many runs."""
    return json.dumps({"shipping": shipping, "tax": tax})


def recount(parcel_number, line_number, to):
    return {"change": "quantity", "parcel": f"P{parcel_number}", "line": f"L{line_number}", "to": to}


def resize(parcel_number, line_number, to, **fields):
    return {"change": "size", "parcel": f"P{parcel_number}", "line": f"L{line_number}", "to": to} | fields


def redirect(parcel_number, to):
    return {"change": "address", "parcel": f"P{parcel_number}", "to": to}


def postpone_to(to):
    return {"change": "postpone", "to": to}


@dataclass
class Run:
    output: bytes
    answer: dict  # The output as JSON, with exact amounts.
    seconds: float  # Of processor time, both the program's and the system's.


def cpu_so_far():
    usage = resource.getrusage(resource.RUSAGE_CHILDREN)
    return usage.ru_utime + usage.ru_stime


def run(command, confirmed, tables, edits, answers=(), timeout=None):
    request = {"id": "new", "now": "2027-01-07T00:00:00Z", "hold_hours": 168, "edits": edits}
    document = f'{{"order": {json.dumps(confirmed)}, "rates": {tables}, "request": {json.dumps(request)}}}'
    arguments = [os.environ["PROGRAM"], command, "-", *answers]

    before = cpu_so_far()
    output = subprocess.check_output(arguments, input=document.encode(), timeout=timeout)
    seconds = cpu_so_far() - before
    return Run(output, json.loads(output, parse_float=Decimal), seconds)


def accepted_plan(confirmed, tables, edits, timeout=None):
    """Runs `plan`, and checks that it accepts every edit."""
    plan = run("plan", confirmed, tables, edits, timeout=timeout)
    assert [verdict["refusal"] for verdict in plan.answer["verdicts"]] == [None] * len(edits)
    return plan
