#!/usr/bin/env python3
"""Checks that a parcel's lines and the tax table's rows add to the time, and don't multiply it."""
import itertools

from harness import (
    accepted_plan, address, mug, order, parcel, rates, recount, redirect, resize, shipping_row,
    tax_by_postal_code, zone,
)

LINES, TAX_ROWS = 2_000, 40_000

EDITS = [resize(0, 0, to="XL"), recount(0, 0, to=2), redirect(0, address("00001"))]


def seconds_for(edits, lines, tax_rows):
    line = mug(other_sizes={"XL": {"unit_price": 12, "unit_grams": 2}})
    confirmed = order([parcel(address("00000"), [line] * lines)])
    tables = rates([shipping_row(zone())], tax_by_postal_code(tax_rows))
    return accepted_plan(confirmed, tables, edits).seconds


def check(edits):
    apart = seconds_for(edits, LINES, 2) + seconds_for(edits, 1, TAX_ROWS)
    together = seconds_for(edits, LINES, TAX_ROWS)
    assert together < 5 * apart, f"{together:.2f} s together and {apart:.2f} s apart, for {edits}"


# An edit's work also depends on the edits before it.
for pair in itertools.product(EDITS, repeat=2):
    check(pair)
