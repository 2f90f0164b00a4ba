// Variations on examples/order.json, with socks added and a coupon on all three lines.
import ./example { Input, example, hold, release, with_edits }
import ./orders { Coupon }
import ./revisions { Revision }
import ./samples { recount, refusals, resize }
import ./settling
import ./wording

const save = Coupon { amount: 12, min_goods: 45 }

// The total is 61.96.
fn with_coupon(coupon: Coupon = save) -> Input {
  var input = with_edits([])
  edit order = input.order
  order.coupons["SAVE"] = coupon
  order.parcels["B"].lines["socks"] = Line {
    name: "Socks",
    quantity: 2,
    unit_price: 5,
    unit_grams: 50,
    tax: 0,
  }

  take_off(edit order.parcels["A"].lines["mug"], 2, tax: 0.66)
  take_off(edit order.parcels["B"].lines["shirt"], 8, tax: 2.64)
  take_off(edit order.parcels["B"].lines["socks"], 2, tax: 0.66)
  order.funding.charges[0].amount = 3.66
  input
}

fn take_off(edit line: Line, discount: Money, tax: Money) {
  line = Line { ..line, coupon: "SAVE", discount, tax }
}

fn shirts(to: u32, drop_coupon: Bool = false) -> Edit { recount("shirt", to, "B", drop_coupon) }
fn socks(to: u32, drop_coupon: Bool = false) -> Edit { recount("socks", to, "B", drop_coupon) }

// The mug, the shirts and the socks.
fn lines_of(revision: Revision) -> List<Line> {
  revision.revised.order.parcels.values().flat_map(parcel => parcel.lines.values())
}

fn discounts_of(revision: Revision) -> List<Money> { lines_of(revision).map(line => line.discount) }
fn taxes_of(revision: Revision) -> List<Money> { lines_of(revision).map(line => line.tax) }

test "with no edits there are no steps, and the text shows each discount" {
  revision = with_coupon().revised()
  expect revision.revised.total == 61.96 and revision.revised.order == with_coupon().order
  expect revision.requests.is_empty() and revision.reversals.is_empty()
  expect wording.confirmation(revision.revised)
    .contains("  Shirt (M), 2 at 20.00  40.00\n  Coupon SAVE            -8.00\n")
}

test "an order is turned away if it lacks a coupon, or its parcels together overspend one" {
  overspent = with_coupon(Coupon { ..save, amount: 11.99 })
  expect overspent.revised() fails BadCoupons.over_amount("SAVE")

  var input = with_coupon()
  input.order.parcels["B"].lines["socks"].coupon = "OTHER"
  expect input.revised() fails BadCoupons.not_listed("OTHER")
}

// The order's goods are at the limit, and the mug is free.
fn at_the_limit() -> Input {
  var input = with_coupon(Coupon { rate: 1 })
  input.order.parcels["A"].lines["mug"].unit_price = max_amount - 50
  input.order.parcels["A"].lines["mug"].discount = max_amount - 50
  input
}

test "an order is turned away if its goods exceed the limit, however little it costs" {
  var input = at_the_limit()
  expect input.revised().revised.total == 53.96
  input.order.parcels["A"].lines["mug"].unit_price += 0.01
  expect input.revised() fails BadCoupons.goods_too_large
}

test "an edit that takes the goods over the limit is refused, though it costs nothing" {
  var input = at_the_limit()
  input.order.parcels["B"].lines["socks"].max_quantity = 7
  revision = input.revised_by([socks(3), shirts(1), socks(6), socks(7)])
  expect refusals(revision.verdicts) == [:too_large, none, none, :too_large]
}

test "a move keeps every discount, and taxes what's left" {
  to_new_york = example().request.edits[2]
  moved = with_coupon().revised_by([to_new_york])
  expect discounts_of(moved) == [2, 8, 2] and taxes_of(moved) == [0.66, 2.84, 0.71]
  expect moved.revised.order.parcels["B"].shipping_tax == 0.44
  expect moved.revised.total == 62.65 and moved.requests == [hold("edit-1", 0.69)]
}

test "an amount doesn't grow with the quantity, and free shipping goes by what's left" {
  five = with_coupon().revised_by([shirts(5)])
  expect discounts_of(five) == [2, 8, 2] and taxes_of(five) == [0.66, 7.59, 0.66]
  expect five.revised.order.parcels["B"].shipping == 0 and five.revised.total == 121.91

  larger = with_coupon().revised_by([resize("XL", "B"), shirts(4)])
  expect larger.revised.order.parcels["B"].shipping == 9 and larger.revised.total == 126.58
}

test "changed lines share what the others leave, in proportion to their goods" {
  revision = with_coupon().revised_by([shirts(3), socks(1)])
  expect discounts_of(revision) == [2, 9.23, 0.77] and taxes_of(revision) == [0.66, 4.19, 0.35]
  expect revision.revised.total == 78.20
}

test "a spare cent goes to the earlier line, and not to the earlier edit" {
  revision = with_coupon(Coupon { ..save, amount: 12.01 }).revised_by([socks(4), shirts(1)])
  expect discounts_of(revision) == [2, 5.01, 5] and revision.revised.total == 51.13
}

test "a share stops at the line's goods" {
  revision = with_coupon(Coupon { amount: 50 }).revised_by([shirts(1)])
  expect discounts_of(revision) == [2, 20, 2] and taxes_of(revision) == [0.66, 0, 0.66]
  expect revision.revised.total == 27.32
}

test "a removed item's share stays unused until a later revision can use it" {
  var input = with_coupon()
  removed = input.revised_by([socks(0)])
  expect discounts_of(removed) == [2, 8, 0]
  expect removed.revised.total == 53.30 and removed.reversals == [release(8.66)]

  input.order = removed.revised.order
  input.request.id = "edit-2"
  put_back = input.revised_by([socks(2)])
  expect discounts_of(put_back) == [2, 8, 2]
  expect put_back.revised.total == 61.96 and put_back.requests == [hold("edit-2", 8.66)]
}

test "a rate only reaches a line for as long as it's changed" {
  input = with_coupon(Coupon { rate: 0.125, min_goods: 45 })
  more = input.revised_by([socks(3)])
  expect discounts_of(more) == [2, 8, 1.88] and taxes_of(more) == [0.66, 2.64, 1.08]
  expect more.revised.total == 67.50

  undone = input.revised_by([socks(3), socks(2)])
  expect undone.revised.order == input.order
  expect undone.requests.is_empty() and undone.reversals.is_empty()
}

test "a share that moves to another parcel changes the first one's tax and shipping" {
  var input = with_coupon(Coupon { amount: 13 })
  input.order.parcels["A"].status = :unpacked
  expect input.revised_by([shirts(5)]).revised.order.parcels["B"].shipping == 9

  both = input.revised_by([shirts(5), recount("mug", 5, "A")])
  expect discounts_of(both) == [3.67, 7.33, 2] and taxes_of(both) == [3.82, 7.65, 0.66]
  expect both.revised.order.parcels["B"].shipping == 0
}

test "a line keeps its confirmed tax if its discount grows by as much as its goods" {
  var input = with_coupon(Coupon { amount: 17 })
  input.rates.tax[0].rate = 0.5
  revision = input.revised_by([socks(3)])
  expect discounts_of(revision) == [2, 8, 7] and revision.revised.total == 61.96
}

test "the largest amounts are shared to the cent" {
  expect shares(max_amount - 0.02, [3_333_333_333_333.33, 0, 6_666_666_666_666.66])
    == [3_333_333_333_333.32, 0, 6_666_666_666_666.65]
}

test "an edit that leaves a coupon below its minimum is refused" {
  revision = with_coupon().revised_by([shirts(1)])
  expect refusals(revision.verdicts) == [:below_minimum]
    and revision.revised.order == with_coupon().order
  expect revision.requests.is_empty() and revision.reversals.is_empty()
}

test "the shopper can give the coupon up instead, except on what has shipped" {
  revision = with_coupon().revised_by([shirts(1, drop_coupon: true)])
  expect lines_of(revision).map(line => line.coupon) == ["SAVE", none, none]
  expect discounts_of(revision) == [2, 0, 0] and taxes_of(revision) == [0.66, 1.65, 0.83]
  expect revision.revised.order.parcels["A"] == with_coupon().order.parcels["A"]
  expect revision.revised.order.coupons["SAVE"] == save
  expect revision.revised.total == 51.14 and revision.reversals == [release(10.82)]
}

test "at the minimum itself the coupon stays, with or without the flag" {
  revision =
    with_coupon(Coupon { ..save, min_goods: 40 }).revised_by([shirts(1, each(false, true))])
  expect discounts_of(revision) == [2, 8, 2] and revision.revised.total == 40.31
}

// The coupon's goods are just at its minimum.
fn with_nothing_to_spare() -> Input { with_coupon(Coupon { ..save, min_goods: 60 }) }

test "giving a coupon up can cost more, and a decline brings it back" {
  input = with_nothing_to_spare()
  revision = input.revised_by([socks(1, drop_coupon: true)])
  expect revision.revised.total == 67.37 and revision.requests == [hold("edit-1", 5.41)]

  :fall_back(outcome) = settling.next(revision, [:declined]) else panic("it was declined")
  expect outcome.confirmation.order == input.order
}

test "a packed parcel that no edit names loses the coupon too, and keeps its shipping" {
  var input = with_nothing_to_spare()
  input.order.parcels["A"].status = :packed
  revision = input.revised_by([socks(1, drop_coupon: true)])
  expect discounts_of(revision) == [0, 0, 0] and taxes_of(revision)[0] == 0.83
  expect revision.revised.total == 69.54

  input.rates.shipping[0].price = 7
  expect input.revised_by([socks(1, drop_coupon: true)]).revised.order.parcels["A"].shipping == 5
}

test "the coupon stays if its loss can't be paid for" {
  var input = with_nothing_to_spare()
  input.order.funding.card = none
  revision = input.revised_by([socks(1, drop_coupon: true)])
  expect refusals(revision.verdicts) == [:needs_card] and revision.revised.order == input.order
}

test "the minimum comes after the line's reasons and before the tables', which keep their order" {
  var input = with_nothing_to_spare()
  input.order.parcels["A"].status = :packed
  input.order.parcels["A"].address.region = "TX"
  changes = [recount("mug", 0, "A"), socks(1), socks(1, drop_coupon: true)]
  expect refusals(input.revised_by(changes).verdicts) == [:packed, :below_minimum, :no_tax_rate]
  expect input.revised_by(changes).revised.order == input.order

  input.rates.shipping = []
  expect refusals(input.revised_by(changes).verdicts)
    == [:packed, :below_minimum, :no_shipping_rate]
}

test "an order that was confirmed below the minimum can be edited, so long as it gets no lower" {
  revision =
    with_coupon(Coupon { ..save, min_goods: 100 }).revised_by([socks(4), socks(2), socks(1)])
  expect refusals(revision.verdicts) == [none, none, :below_minimum]
}

test "undoing the edit doesn't bring back a coupon that was given up" {
  revision = with_coupon().revised_by([shirts(1, drop_coupon: true), shirts(2)])
  expect discounts_of(revision) == [2, 0, 0] and taxes_of(revision) == [0.66, 3.30, 0.83]
}

test "a removed item's share can go to another for good" {
  var input = with_coupon()
  input.order = input.revised_by([socks(0), shirts(3)]).revised.order
  input.request.id = "edit-2"
  expect discounts_of(input.revised_by([socks(2)])) == [2, 10, 0]
}
