#!/usr/bin/env python3
"""Runs a far larger order than a shopper's through the built program, and checks it to the cent."""
from decimal import Decimal

from harness import (
    accepted_plan, address, mug, order, parcel, postpone_to, rates, recount, run, shipping_row,
    tax_by_postal_code, zone,
)

PARCELS, LINES, EDITED_LINES, TAX_ROWS = 50, 40, 10, 40_000

# Each mug, and each parcel's shipping, costs 11 with its tax.
TOTAL = PARCELS * (LINES + 1) * 11
NEW_TOTAL = TOTAL + PARCELS * EDITED_LINES * 11

# The hold expires before the order ships.
FUNDING = {"card": "visa", "holds": [{"id": "old", "amount": TOTAL, "expires": "2027-01-08T00:00:00Z"}]}
RELEASE = {"action": "release_hold", "id": "old", "amount": TOTAL}
EDITS = [recount(p, n, to=2) for p in range(PARCELS) for n in range(EDITED_LINES)]


def tables(tax_rows=TAX_ROWS):
    return rates([shipping_row(zone())], tax_by_postal_code(tax_rows))


def large_order():
    return order([parcel(address("01970"), [mug(unit_grams=100)] * LINES)] * PARCELS, funding=FUNDING)


def check_plan():
    plan = accepted_plan(large_order(), tables(), EDITS).answer
    assert plan["revised"]["total"] == NEW_TOTAL
    assert plan["requests"] == [{"action": "hold_card", "id": "new", "amount": NEW_TOTAL}]
    assert plan["reversals"] == [RELEASE]


def check_fallback():
    outcome = run("next", large_order(), tables(), EDITS, answers=["declined", "approved"]).answer
    confirmation = outcome["confirmation"]
    holds = confirmation["order"]["funding"]["holds"]
    assert outcome["next"] == "fall_back" and confirmation["total"] == TOTAL and confirmation["uncovered"] == 0
    assert [(hold["id"], hold["amount"]) for hold in holds] == [("new-fallback", TOTAL)]
    assert outcome["reversals"] == [RELEASE]


def check_postponing():
    """A postponement after each edit leaves the total alone. No hold would last until the last date."""
    edits = []
    for n, edit in enumerate(EDITS):
        edits += [edit, postpone_to(f"2027-01-{11 + n % 10}T00:00:00Z")]

    plan = accepted_plan(large_order(), tables(), edits).answer
    assert plan["revised"]["order"]["ships_by"] == "2027-01-20T00:00:00.000Z"
    assert plan["requests"] == [{"action": "charge_card", "id": "new", "amount": NEW_TOTAL}]


def check_coupon():
    """With one amount on every line, each edit moves the shares in all the parcels edited before it."""
    lines = [mug(unit_grams=100, coupon="SAVE", discount=1)] * LINES
    confirmed = order(
        [parcel(address(f"{n:05}"), lines) for n in range(PARCELS)],
        funding=FUNDING,
        coupons={"SAVE": {"amount": PARCELS * (LINES + EDITED_LINES), "min_goods": 100}},
    )
    many_rows = accepted_plan(confirmed, tables(), EDITS)
    each_parcel = EDITED_LINES * Decimal("19.80") + (LINES - EDITED_LINES) * 10 + 11
    assert many_rows.answer["revised"]["total"] == PARCELS * each_parcel

    # The whole table mustn't be searched again for each of those parcels.
    few_rows = accepted_plan(confirmed, tables(tax_rows=PARCELS), EDITS)
    assert few_rows.output == many_rows.output
    assert many_rows.seconds < 20 * few_rows.seconds, (
        f"{many_rows.seconds:.2f} s, and {few_rows.seconds:.2f} s with few tax rows"
    )


check_plan()
check_fallback()
check_postponing()
check_coupon()
