// Variations on examples/order.json, whose total is 64.13.
import json { Json }
import ./edits { Edit, Refusal }
import ./funding { Funding, GiftCard, Hold }
import ./money { Money }
import ./orders { Address, Coupon, Line, Order, Status }
import ./payments { Request, Reversal }
import ./rates { Rates, ShippingRow, TaxRow, Zone }
import ./revisions { BadFunding, Confirmation, EditRequest, Revision, Verdict }
import ./samples { moment, postpone_to, recount, redirect, refusals }
import ./settling { Answer, Next, Outcome, TooManyAnswers }
import ./wording

const example_json: [u8] = embed "examples/order.json"

pub data Input is Json { order: Order, rates: Rates, request: EditRequest }

// It's the 7th at 12:00, and a new hold would last until the 14th at 12:00. The order ships by the
// 9th, but its hold of 48.30 expires on the 8th. Its edits take the total to 73.53.
pub fn example() -> Input { json.decode_strict<Input>(example_json) }

// The example with only those edits, and by default with a hold that lasts until after it ships.
pub fn with_edits(
  changes: [Edit],
  ships_by: Str = "09T17:00:00",
  hold_expires: Str = "14T09:00:00",
) -> Input {
  var input = example()
  input.order.ships_by = january(ships_by)
  input.order.funding.holds[0].expires = january(hold_expires)
  input.request.edits = changes
  input
}

// A time in January 2027, such as "07T12:00:00".
pub fn january(day_and_time: Str) -> Moment { moment("2027-01-{day_and_time}Z") }

pub fn Input.revised(self) -> Revision { @revised_by(@request.edits) }

pub fn Input.revised_by(self, changes: [Edit]) -> Revision {
  revisions.revise(@order, EditRequest { ..@request, edits: changes }, @rates)
}

pub fn Input.verdicts(self) -> List<Verdict> { @revised().verdicts }

pub fn Input.next(self, answers: [Answer]) -> Next { settling.next(@revised(), answers) }

// The fallback to the order as it was supplied, whose hold won't last.
pub fn Input.left_unpaid(self, reversals: [Reversal]) -> Next {
  confirmation = Confirmation {
    order: @order,
    total: 64.13,
    cover_until: @order.ships_by,
    uncovered: 48.30,
  }

  :fall_back(Outcome { confirmation, reversals })
}

// The fallback to the original order, with that as its only hold.
pub fn Input.covered_by(self, only: Hold, reversals: [Reversal]) -> Next {
  order = Order { ..@order, funding: Funding { ..@order.funding, holds: [only] } }
  confirmation = Confirmation { order, total: 64.13, cover_until: order.ships_by, uncovered: 0 }
  :fall_back(Outcome { confirmation, reversals })
}

pub fn hold(id: Str, amount: Money) -> Request { Request { action: :hold_card, id, amount } }
pub fn charge(id: Str, amount: Money) -> Request { Request { action: :charge_card, id, amount } }

pub fn from_gift_card(amount: Money) -> Request {
  Request { action: :charge_gift_card, id: "gift-1", amount }
}

pub fn to_gift_card(amount: Money) -> Reversal {
  Reversal { action: :refund_gift_card, id: "gift-1", amount }
}

pub fn release(amount: Money) -> Reversal {
  Reversal { action: :release_hold, id: "hold-1", amount }
}

test "a late order's hold is replaced unless it lasts more than 24 hours" {
  ships_by = each("06T17:00:00", "07T12:00:00")
  short = with_edits([], ships_by, hold_expires: each("07T12:00:01", "08T12:00:00")).revised()
  expect short.requests == [hold("edit-1", 48.30)] and short.reversals == [release(48.30)]
  expect short.fallback.uncovered == 48.30

  lasting = with_edits([], ships_by, hold_expires: "08T12:00:01").revised()
  expect lasting.requests.is_empty() and lasting.reversals.is_empty()
  for confirmation in [short.revised, short.fallback, lasting.revised] {
    expect confirmation.cover_until == january("08T12:00:00")
    expect confirmation.order.ships_by == january(ships_by)
  }
}

test "a late order is charged if a new hold would last only 24 hours" {
  var input = with_edits([], ships_by: "06T17:00:00", hold_expires: "07T12:00:00")
  input.request.hold_hours = 24
  expect input.revised().requests == [charge("edit-1", 48.30)]
}

test "an order that's due in a second isn't late" {
  revision = with_edits([], ships_by: "07T12:00:01", hold_expires: "07T12:00:02").revised()
  expect revision.requests.is_empty() and revision.revised.cover_until == january("07T12:00:01")
}

test "a hold is renewed on the card, and only from a gift card if there's no card" {
  var input = example()
  input.order.funding.gift_cards[0].balance = 60
  input.request.edits = []
  expect input.revised().requests == [hold("edit-1", 48.30)]
  expect input.revised().reversals == [release(48.30)]

  input.order.funding.card = none
  expect input.revised().requests == [from_gift_card(48.30)]
  expect input.revised().reversals == [release(48.30)]
}

test "a gift card pays for what the edits add, and the card renews the hold" {
  var input = example()
  input.order.funding.gift_cards[0].balance = 20
  revision = input.revised()
  expect revision.revised.total == 73.53
  expect revision.requests == [from_gift_card(9.40), hold("edit-1", 48.30)]
}

test "after a decline, the card is asked to cover the original order" {
  input = example()
  expect input.next([:declined]) == :ask(hold("edit-1-fallback", 48.30))
  expect input.next([:declined, :declined]) == input.left_unpaid([])

  renewed = Hold { id: "edit-1-fallback", amount: 48.30, expires: january("14T12:00:00") }
  expect input.next([:declined, :approved]) == input.covered_by(renewed, [release(48.30)])
  expect input.next([:declined, each(Answer.all), each(Answer.all)]) fails TooManyAnswers {}
}

test "the original order is charged if a new hold wouldn't last" {
  var input = example()
  input.request.hold_hours = 24
  expect input.next([:declined]) == :ask(charge("edit-1-fallback", 48.30))
}

test "a card that has just declined less isn't asked again" {
  var input = example()
  input.request.edits = [recount("shirt", 1, "B")]
  expect input.next([]) == :ask(hold("edit-1", 26.65))
  expect input.next([:declined]) == input.left_unpaid([])
  expect input.next([:declined, :approved]) fails TooManyAnswers {}
}

test "the card isn't asked twice for one amount, but it's asked once a gift card declines" {
  var input = example()
  input.order.funding.gift_cards[0].balance = 20
  expect input.next([:approved, :declined]) == input.left_unpaid([to_gift_card(9.40)])
  expect input.next([:declined]) == :ask(hold("edit-1-fallback", 48.30))
}

test "a fallback that's approved still gives back what the edits took" {
  var input = example()
  input.order.funding.gift_cards[0].balance = 9.39
  expect input.next([:approved]) == :ask(hold("edit-1", 48.31))

  renewed = Hold { id: "edit-1-fallback", amount: 48.30, expires: january("14T12:00:00") }
  expect input.next([:approved, :declined, :approved])
    == input.covered_by(renewed, [to_gift_card(9.39), release(48.30)])
  expect input.next([:approved, :declined, :declined]) == input.left_unpaid([to_gift_card(9.39)])
}

test "with no card, a fallback asks for nothing" {
  var input = example()
  input.order.funding.card = none
  input.order.funding.gift_cards[0].balance = 60
  expect input.next([:declined]) == input.left_unpaid([])
}

test "a fallback that needs no payment gives back its excess" {
  var input = with_edits([recount("shirt", 4, "B")])
  input.order.funding.holds[0].amount = 60
  expect input.next([]) == :ask(hold("edit-1", 31.60))

  kept = Hold { ..input.order.funding.holds[0], amount: 48.30 }
  expect input.next([:declined]) == input.covered_by(kept, [release(11.70)])
  expect input.next([:declined, :approved]) fails TooManyAnswers {}
}

// Two would have the same idempotency key, and the processor would drop the second.
test "a gift card gets its excess and what the edits took in one refund" {
  var input = example()
  input.order.funding = Funding {
    card: "visa",
    gift_cards: [GiftCard { id: "gift-1", charged: 65, balance: 5 }],
  }

  :fall_back(outcome) = input.next([:approved, :declined]) else panic("it was declined")
  expect outcome.reversals == [to_gift_card(5.87)]
}

test "an order that already uses the fallback's id is turned away, even if it's covered" {
  var input = with_edits([])
  if each(true, false) {
    input.order.funding.holds[0].id = "edit-1-fallback"
  } else {
    input.order.funding.charges[0].id = "edit-1-fallback"
  }

  expect input.revised() fails BadFunding.repeated_id("edit-1-fallback")
}

// The only edit gives parcel B its own address with those codes. All of the US has a tax rate.
fn readdressed(region: Str, postal_code: Str) -> Input {
  var input = with_edits([])
  input.rates.tax.push(TaxRow { zone: Zone { country: "US" }, rate: 0 })
  to = Address { ..input.order.parcels["B"].address, region, postal_code }
  input.request.edits = [redirect(to, "B")]
  input
}

test "an address can't avoid its tax by leaving out its region or postal code" {
  (region, postal_code) = each(("", ""), ("", "95616"), ("CA", "-"), (" \u{200b}\u{2014}", "95616"))
  revision = readdressed(region, postal_code).revised()
  expect revision.verdicts[0].refusal == :incomplete_address
  expect revision.revised.total == 64.13
  expect revision.requests.is_empty() and revision.reversals.is_empty()
}

test "a name can be corrected on an address that was confirmed with no codes, but not left out" {
  var input = readdressed("CA", "95616")
  confirmed = Address { ..input.order.parcels["B"].address, region: "", postal_code: "" }
  input.order.parcels["B"].address = confirmed
  input.request.edits.push(redirect(Address { ..confirmed, name: "Anne Lee", region: "-" }, "B"))
  input.request.edits.push(redirect(Address { ..confirmed, name: " " }, "B"))
  input.request.edits.push(redirect(Address { ..confirmed, region: "CA" }, "B"))

  revision = input.revised()
  expect refusals(revision.verdicts) == [none, none, :incomplete_address, :incomplete_address]
  expect revision.revised.order.parcels["B"].address.name == "Anne Lee"
  expect revision.revised.total == 64.13
}

test "completing a ZIP code keeps free shipping, unless the contents change too" {
  var input = readdressed("CA", "95616-1234")
  input.order.parcels["B"].shipping = 0
  input.order.funding.holds[0].amount = 43.30
  completed = input.revised()
  expect completed.verdicts[0].refusal is none
  expect completed.revised.order.parcels["B"].shipping == 0 and completed.revised.total == 59.13
  expect completed.requests.is_empty() and completed.reversals.is_empty()

  input.request.edits.push(recount("shirt", 3, "B"))
  larger = input.revised()
  expect larger.revised.order.parcels["B"].shipping == 5 and larger.revised.total == 85.78
  expect larger.requests == [hold("edit-1", 26.65)]
}

fn evening(day: Int) -> Moment { january("{day.zero_pad(2)}T17:00:00") }

fn postponed_to(dates: [Moment]) -> Input { with_edits(dates.map(postpone_to)) }

test "postponing changes the date and nothing else, even if a parcel is packed" {
  var input = postponed_to([evening(11)])
  input.order.parcels["B"].status = each(Status.unpacked, Status.packed)
  revision = input.revised()
  expect refusals(input.verdicts()) == [none]
  expect revision.revised == Confirmation {
    order: Order { ..input.order, ships_by: evening(11) },
    total: 64.13,
    cover_until: evening(11),
    uncovered: 0,
  }

  expect revision.requests.is_empty() and revision.reversals.is_empty()
  expect wording.confirmation(revision.revised).lines()[..2]
    == ["Order 1001", "Ships by 2027-01-11 17:00 UTC"]
  expect wording.confirmation(with_edits([]).revised().revised).lines()[1]
    == "Ships by 2027-01-09 17:00 UTC"
}

test "a new date has to be later than the order's, if only by seconds" {
  expect refusals(postponed_to([evening(9)]).verdicts()) == [:too_early]

  input = postponed_to([january("09T17:00:59")])
  expect refusals(input.verdicts()) == [none]
  expect input.revised().revised.order.ships_by == january("09T17:00:59")
  expect wording.confirmation(input.revised().revised).lines()[1] == "Ships by 2027-01-09 17:00 UTC"
}

test "a late order's new date has to be later than now" {
  var input = postponed_to([evening(10)])
  input.request.now = evening(10)
  expect refusals(input.verdicts()) == [:too_early]

  input.request.edits = [postpone_to(evening(12))]
  expect refusals(input.verdicts()) == [none]
  expect input.revised().requests.is_empty() and input.revised().reversals.is_empty()
}

test "an order with nothing left to ship can't be postponed" {
  var input = postponed_to([evening(each(11, 8))])
  input.order.parcels["B"].status = :shipped
  expect refusals(input.verdicts()) == [:shipped] and input.revised().revised.order == input.order
  expect not wording.confirmation(input.revised().revised).contains("Ships by")

  input.order.parcels = Map()
  expect refusals(input.verdicts()) == [:shipped]
}

test "an emptied parcel is still to ship" {
  expect refusals(with_edits([recount("shirt", 0, "B"), postpone_to(evening(11))]).verdicts())
    == [none, none]
}

test "the last accepted date stands, and the next revision can't go back on it" {
  var input = postponed_to([evening(12), evening(11), evening(8)])
  expect refusals(input.verdicts()) == [none, none, :too_early]

  input.order = input.revised().revised.order
  expect input.order.ships_by == evening(11)

  input.request.id = "edit-2"
  input.request.edits = [postpone_to(evening(10))]
  expect refusals(input.verdicts()) == [:too_early]

  input.request.edits = [postpone_to(evening(12))]
  expect input.revised().revised.order.ships_by == evening(12)
}

test "a postponement stands or falls with the payment for the other edits" {
  input = with_edits([postpone_to(evening(11)), recount("shirt", 3, "B")])
  expect refusals(input.verdicts()) == [none, none] and input.revised().revised.total == 85.78
  expect input.revised().requests == [hold("edit-1", 21.65)]

  :confirm(outcome) = input.next([:approved]) else panic("it was approved")
  expect outcome.confirmation.order.ships_by == evening(11)
  expect input.next([:declined]) == input.covered_by(input.order.funding.holds[0], [])
}

test "a hold that won't last until the new date is replaced, and still covers the old one" {
  var input = postponed_to([january("14T09:00:00")])
  input.order.funding.gift_cards[0].balance = 60
  revision = input.revised()
  expect revision.revised.total == 64.13
  expect revision.requests == [hold("edit-1", 48.30)] and revision.reversals == [release(48.30)]
  expect input.next([:declined]) == input.covered_by(input.order.funding.holds[0], [])
}

test "the card is charged now if no hold would last until the new date" {
  last = Moment.from_seconds(576_460_752_303)
  (from, to) = each((evening(9), january("14T12:00:00")), (last - 1h, last))
  var input = postponed_to([to])
  input.order.ships_by = from
  revision = input.revised()
  expect refusals(input.verdicts()) == [none]
  expect revision.requests == [charge("edit-1", 48.30)]
  expect revision.reversals == [release(48.30)] and revision.revised.total == 64.13
  expect json.decode_strict<Revision>(json.encode(revision)) == revision
}

test "a late order that's postponed by an hour only needs its hold until then" {
  changes = [postpone_to(january("07T13:00:00"))]
  revision = with_edits(changes, ships_by: "06T17:00:00", hold_expires: "07T14:00:00").revised()
  expect revision.requests.is_empty() and revision.revised.cover_until == january("07T13:00:00")
  expect revision.fallback.cover_until == january("08T12:00:00")
}

test "with no card, an order is only postponed past its hold if gift cards can replace that" {
  var input = postponed_to([evening(11), evening(15)])
  input.order.funding.card = none
  input.order.funding.gift_cards[0].balance = 48.29
  expect refusals(input.verdicts()) == [none, :needs_card]
  expect input.revised().revised.order == Order { ..input.order, ships_by: evening(11) }

  input.order.funding.gift_cards[0].balance = 48.30
  expect refusals(input.verdicts()) == [none, none]
  expect input.revised().requests == [from_gift_card(48.30)]
  expect input.revised().reversals == [release(48.30)]
}

test "with no card, one balance can't pay for both a new date and another shirt" {
  var input = with_edits([postpone_to(evening(15)), recount("shirt", 3, "B")])
  if each(true, false) { input.request.edits.reverse() }
  input.order.funding.card = none
  input.order.funding.gift_cards[0].balance = 60
  expect refusals(input.verdicts()) == [none, :needs_card]
}

// Parcel B moves to Britain, where shipping is 25.00 for that prefix and 5.00 elsewhere.
fn moved_to_britain(postal_code: Str, dear_prefix: Str) -> Revision {
  to = Address {
    name: "Ann Lee",
    street: "1 High St",
    city: "Portsmouth",
    postal_code,
    country: "GB",
  }

  var input = with_edits([redirect(to, "B")])
  zone = Zone { country: "GB" }
  row = ShippingRow { zone, service: "ground", max_grams: 1000, price: 5 }
  dear = ShippingRow { ..row, zone: Zone { ..zone, postal_prefix: dear_prefix }, price: 25 }
  input.rates.shipping += [row, dear]
  input.rates.tax.push(TaxRow { zone, rate: 0 })
  input.revised()
}

// To Portsmouth, and to the Isle of Wight.
fn shipping_in_both(dear_prefix: Str) -> List<Money> {
  ["PO3 5AB", "PO35 5AB"].map(code => {
    moved_to_britain(code, dear_prefix).revised.order.parcels["B"].shipping
  })
}

test "Portsmouth doesn't pay the Isle of Wight's shipping" {
  mainland = moved_to_britain(each("PO3 5AB", "po35ab"), "PO35")
  expect mainland.revised.order.parcels["B"].shipping == 5 and mainland.revised.total == 60.83
  expect mainland.requests.is_empty() and mainland.reversals == [release(3.30)]

  island = moved_to_britain(each("PO35 5AB", "PO355AB", "PO35"), "PO35")
  expect island.revised.order.parcels["B"].shipping == 25 and island.revised.total == 80.83
  expect island.requests == [hold("edit-1", 16.70)] and island.reversals.is_empty()
}

test "a space inside a British prefix ends its district" {
  expect shipping_in_both("PO3 5") == [25, 5]
  expect shipping_in_both(each("PO35 5", " PO35 ")) == [5, 25]
  expect shipping_in_both(each("PO3", "PO", "PO3 ")) == [25, 25]
}

// Parcel B also has that many totes, which a coupon makes free.
fn with_totes(quantity: u32, changes: [Edit]) -> Input {
  var input = with_edits(changes)
  input.order.coupons["GIFT"] = Coupon { rate: 1 }
  input.order.parcels["B"].lines["tote"] = Line {
    name: "Tote",
    quantity,
    unit_price: 15,
    unit_grams: 100,
    tax: 0,
    coupon: "GIFT",
    discount: money.times(15, quantity),
  }

  input
}

fn totes(quantities: [u32]) -> List<Edit> { quantities.map(to => recount("tote", to, "B")) }

test "one free tote can't become sixty" {
  var input = with_totes(1, totes([60]) + [recount("shirt", 0, "B")])
  if each(false, true) {
    input.order.coupons = Map()
    edit tote = input.order.parcels["B"].lines["tote"]
    tote = Line { ..tote, unit_price: 0, coupon: none, discount: 0 }
  }

  revision = input.revised()
  expect refusals(input.verdicts()) == [:over_max_quantity, none]
  expect revision.revised.total == 20.83
  expect revision.requests.is_empty() and revision.reversals == [release(43.30)]
  expect revision.revised.order.parcels["B"].lines["tote"] == input.order.parcels["B"].lines["tote"]
}

test "a free line's own max_quantity still decides" {
  var input = with_totes(1, totes([3, 4]))
  input.order.parcels["B"].lines["tote"].max_quantity = 3
  expect refusals(input.verdicts()) == [none, :over_max_quantity]
}

test "a free line can go up to one, or back to the quantity that was supplied" {
  expect refusals(with_totes(0, totes([1, 2])).verdicts()) == [none, :over_max_quantity]

  input = with_totes(3, totes([0, 3, 4]))
  expect refusals(input.verdicts()) == [none, none, :over_max_quantity]
  expect input.revised().revised.order == input.order
}

// Three shirts, with that category on California's row, and no tax in the rest of the US.
fn taxed_as(category: Str) -> Revision {
  var input = with_edits([recount("shirt", 3, "B")])
  input.rates.tax[0].category = category
  input.rates.tax.push(TaxRow { zone: Zone { country: "US" }, rate: 0 })
  input.revised()
}

test "a tax row isn't passed over for a blank category, or for a capital letter" {
  revision = taxed_as(each("", " ", "Clothing"))
  expect revision.revised.order.parcels["B"].lines["shirt"].tax == 4.95
  expect revision.revised.total == 85.78 and revision.requests == [hold("edit-1", 21.65)]
  expect taxed_as("food").revised.total == 80.83
}

test "a mistyped year is refused, and charges nothing" {
  var input = postponed_to([moment(each("2072-01-11T17:00:00Z", "2027-07-08T17:00:01Z"))])
  if each(false, true) { input.order.funding.card = none }
  revision = input.revised()
  expect refusals(input.verdicts()) == [:too_late]
  expect revision.revised.order == input.order
  expect revision.requests.is_empty() and revision.reversals.is_empty()
}

test "an order can be postponed by 180 days, and no further in the same request" {
  input = postponed_to([moment("2027-07-08T17:00:00Z"), moment("2027-07-09T17:00:00Z")])
  revision = input.revised()
  expect refusals(input.verdicts()) == [none, :too_late]
  expect revision.revised.order.ships_by == moment("2027-07-08T17:00:00Z")
  expect revision.requests == [charge("edit-1", 48.30)]
  expect revision.reversals == [release(48.30)]
}

test "a late order's 180 days start now, and a shipped order is refused as that first" {
  var input = postponed_to([moment("2027-07-09T17:00:00.000001Z"), moment("2027-07-09T17:00:00Z")])
  input.request.now = evening(10)
  expect refusals(input.verdicts()) == [:too_late, none]

  input.order.parcels["B"].status = :shipped
  expect refusals(input.verdicts()) == [:shipped, :shipped]
}

test "the last moment that there is comes too late" {
  expect refusals(postponed_to([Moment.from_seconds(576_460_752_303)]).verdicts()) == [:too_late]
}
