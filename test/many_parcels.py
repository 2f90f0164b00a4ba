#!/usr/bin/env python3
"""Checks that neither the tables' rows nor the number of parcels multiplies the time of 500 edits.

The times are compared with each other, so that this holds on a slow machine too.
"""
import itertools

from harness import (
    accepted_plan, address, mug, order, parcel, rates, recount, redirect, resize, shipping_by_prefix,
    shipping_row, tax_by_postal_code, tax_row, zone,
)

LINES, EDITS, TAX_ROWS = 2_000, 500, 40_000


def tables_with(shipping=(), tax=()):
    countries = [zone(), zone(country="GB")]
    return rates([*shipping, *map(shipping_row, countries)], [*tax, *map(tax_row, countries)])


# The extra rows have the same prices, so all these tables give the same answers.
FEW_ROWS = tables_with()
MANY_ROWS = {
    "shipping by prefix and weight": tables_with(shipping=shipping_by_prefix()),
    "tax by postal code": tables_with(tax=tax_by_postal_code(TAX_ROWS, region="R0")),
    "tax by region and category": tables_with(tax=[
        tax_row(zone(region=f"R{n % 50}"), category=f"Kind {n // 50}") for n in range(TAX_ROWS)
    ]),
}

# The amount has some to spare, so each edit moves the shares of the lines that were edited before it.
COUPONS = {
    "rate": {"rate": 0.1, "min_goods": 100},
    "amount": {"amount": 2 * LINES, "min_goods": 100},
    "given up": {"amount": 2 * LINES, "min_goods": 100 * LINES},
}


def us_address(n):
    return address(f"{7 * n:05}", region="R0")


def british_address(n):
    return address(f"PO{n // 10} {n % 10}AB", country="GB")


# Each makes the nth edit, given the numbers of its parcel and its line.
EDIT_KINDS = {
    "more": lambda n, p, line: recount(p, line, to=2),
    "smaller": lambda n, p, line: resize(p, line, to="S", drop_coupon=True),
    "move": lambda n, p, line: redirect(p, us_address(LINES + n)),
    "move abroad": lambda n, p, line: redirect(p, british_address(n)),
}

CASES = [("rate", "more"), ("amount", "more"), ("given up", "smaller"), ("rate", "move"), ("rate", "move abroad")]


def plan_for(parcels, coupon, kind, tables, edit_count=EDITS):
    sizes = {"S": {"unit_price": 8, "unit_grams": 1}}
    lines = [
        mug(tax_category=f"kind {n % 7}", coupon="SAVE", discount=1, other_sizes=sizes)
        for n in range(LINES // parcels)
    ]
    confirmed = order([parcel(us_address(n), lines) for n in range(parcels)], coupons={"SAVE": COUPONS[coupon]})
    edits = [EDIT_KINDS[kind](n, n % parcels, n // parcels) for n in range(edit_count)]
    return accepted_plan(confirmed, tables, edits, timeout=30)


def check(parcels, coupon, kind, in_one_parcel):
    case = f"{parcels} parcels, {coupon}, {kind}"
    few_rows = plan_for(parcels, coupon, kind, FEW_ROWS)

    # A move touches just one small parcel, and mustn't copy the rest.
    most = in_one_parcel * (0.5 if kind.startswith("move") else 4)
    assert few_rows.seconds < most, f"{case}: {few_rows.seconds:.2f} s, and {in_one_parcel:.2f} s in one parcel"

    for name, tables in MANY_ROWS.items():
        one_edit = plan_for(parcels, "rate", "more", tables, edit_count=1)
        many_rows = plan_for(parcels, coupon, kind, tables)
        assert many_rows.output == few_rows.output, f"{case}, {name}"
        together, apart = many_rows.seconds, few_rows.seconds + one_edit.seconds
        assert together < 4 * apart, f"{case}, {name}: {together:.2f} s together and {apart:.2f} s apart"


baseline = plan_for(1, "amount", "more", FEW_ROWS).seconds
for count, case in itertools.product([500, LINES], CASES):
    check(count, *case, in_one_parcel=baseline)
