// The limit on a free item, which is added to the example.
import ./edits { Edit }
import ./example { Input, release, with_edits }
import ./money
import ./orders { Coupon, Line }
import ./samples { recount, refusals }

// Parcel B also has that many totes, which a coupon makes free.
fn with_totes(quantity: u32, changes: [Edit]) -> Input {
  var input = with_edits(changes)
  input.order.coupons["GIFT"] = Coupon { rate: 1 }
  input.order.parcels["B"].lines["tote"] = Line {
    name: "Tote",
    quantity,
    unit_price: 15,
    unit_grams: 100,
    tax: 0,
    coupon: "GIFT",
    discount: money.times(15, quantity),
  }

  input
}

fn totes(quantities: [u32]) -> List<Edit> { quantities.map(to => recount("tote", to, "B")) }

test "one free tote can't become sixty" {
  var input = with_totes(1, totes([60]) + [recount("shirt", 0, "B")])
  if each(false, true) {
    input.order.coupons = Map()
    edit tote = input.order.parcels["B"].lines["tote"]
    tote = Line { ..tote, unit_price: 0, coupon: none, discount: 0 }
  }

  revision = input.revised()
  expect refusals(input.verdicts()) == [:over_max_quantity, none]
  expect revision.revised.total == 20.83
  expect revision.requests.is_empty() and revision.reversals == [release(43.30)]
  expect revision.revised.order.parcels["B"].lines["tote"] == input.order.parcels["B"].lines["tote"]
}

test "a free line's own max_quantity still decides" {
  var input = with_totes(1, totes([3, 4]))
  input.order.parcels["B"].lines["tote"].max_quantity = 3
  expect refusals(input.verdicts()) == [none, :over_max_quantity]
}

test "a free line can go up to one, or back to the quantity that was supplied" {
  expect refusals(with_totes(0, totes([1, 2])).verdicts()) == [none, :over_max_quantity]

  input = with_totes(3, totes([0, 3, 4]))
  expect refusals(input.verdicts()) == [none, none, :over_max_quantity]
  expect input.revised().revised.order == input.order
}
