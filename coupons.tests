// Variations on examples/order.json, with socks added and a coupon on all three lines.
import json { Json }
import ./edits { Edit }
import ./orders { Coupon, Line }
import ./rates { Rates }
import ./revisions { EditRequest, Revision }
import ./samples { day }
import ./wording

const example_json: [u8] = embed "examples/order.json"
const save = Coupon { amount: 12, min_goods: 45 }

data Input is Json { order: Order, rates: Rates, request: EditRequest }

// The total is 61.96.
fn with_coupon(coupon: Coupon = save) -> Input {
  var input = json.decode_strict<Input>(example_json)
  edit order = input.order
  order.coupons["SAVE"] = coupon
  order.parcels["B"].lines["socks"] = Line {
    name: "Socks",
    quantity: 2,
    unit_price: 5,
    unit_grams: 50,
    tax: 0,
  }

  take_off(edit order.parcels["A"].lines["mug"], 2, tax: 0.66)
  take_off(edit order.parcels["B"].lines["shirt"], 8, tax: 2.64)
  take_off(edit order.parcels["B"].lines["socks"], 2, tax: 0.66)
  order.funding.charges[0].amount = 3.66
  order.funding.holds[0].expires = day(12) - 3h
  input
}

fn take_off(edit line: Line, discount: Money, tax: Money) {
  line = Line { ..line, coupon: "SAVE", discount, tax }
}

fn Input.after(self, changes: [Edit]) -> Revision {
  revisions.revise(@order, EditRequest { ..@request, edits: changes }, @rates)
}

test "with no edits there are no steps, and the text shows each discount" {
  revision = with_coupon().after([])
  expect revision.revised.total == 61.96 and revision.revised.order == with_coupon().order
  expect revision.requests.is_empty() and revision.reversals.is_empty()
  expect wording.confirmation(revision.revised)
    .contains("  Shirt (M), 2 at 20.00  40.00\n  Coupon SAVE            -8.00\n")
}

test "an order is turned away if it lacks a coupon, or its parcels together overspend one" {
  expect with_coupon(Coupon { ..save, amount: 11.99 }).after([]) fails BadCoupons.over_amount(
    "SAVE"
  )

  var input = with_coupon()
  input.order.parcels["B"].lines["socks"].coupon = "OTHER"
  expect input.after([]) fails BadCoupons.not_listed("OTHER")
}

// The order's goods are at the limit, and the mug is free.
fn at_the_limit() -> Input {
  var input = with_coupon(Coupon { rate: 1 })
  input.order.parcels["A"].lines["mug"].unit_price = max_amount - 50
  input.order.parcels["A"].lines["mug"].discount = max_amount - 50
  input
}

test "an order is turned away if its goods exceed the limit, however little it costs" {
  var input = at_the_limit()
  expect input.after([]).revised.total == 53.96
  input.order.parcels["A"].lines["mug"].unit_price += 0.01
  expect input.after([]) fails BadCoupons.goods_too_large
}
