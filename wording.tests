import time
import ./edits { Edit }
import ./orders { Coupon, Status }
import ./samples {
  address_in, order_with, recount, redirect, request_for, resize, sample_order, sample_rates,
}
import ./settling

fn confirmed_after(changes: [Edit]) -> Text {
  var order = sample_order()
  order.parcels.swap_remove("packed")
  confirmation(revisions.revise(order, request_for(changes), sample_rates()).revised)
}

test "a confirmation lists each parcel, the total and how it's paid" {
  expect confirmed_after([resize("XL"), recount("mug", 0)]) == """
    Order 1001
    Ships by 2027-01-09 12:00 UTC

    Parcel unpacked (unpacked) to Ann Lee, 1 Elm St, Salem, CA, 94110, US
      Shirt (XL), 2 at 24.00  48.00
      Mug, removed             0.00
      Shipping (ground)        5.00
      Tax                      5.30

    Parcel shipped (shipped) to Ann Lee, 1 Elm St, Salem, CA, 94110, US
      Shirt (M), 2 at 20.00  40.00
      Mug, 1 at 10.00        10.00
      Shipping (ground)       5.00
      Tax                     5.50

    Total 118.80
      Paid by gift card (gift)  21.00
      Paid by card (paid)       60.50
      Held on card (held)       37.30

    """
}

test "the date is in UTC, with its seconds left off" {
  (ships_by, shown) = each(
    ("2027-01-09T17:00:59.999999Z", "2027-01-09 17:00"),
    ("2027-01-31T23:05:00-05:00", "2027-02-01 04:05"),
    ("1969-12-31T23:59:59Z", "1969-12-31 23:59"),
    ("+010000-01-01T04:59:00Z", "+010000-01-01 04:59"),
  )
  var order = sample_order()
  order.ships_by = time.parse_moment(ships_by) else panic("that's a time")
  revision = revisions.revise(order, request_for([]), sample_rates())
  for confirmed in [revision.revised, revision.fallback] {
    expect confirmation(confirmed).starts_with("Order 1001\nShips by {shown} UTC\n\nParcel ")
  }
}

test "the date is only shown while a parcel is still to ship" {
  status = each(Status.all)
  var order = sample_order()
  order.parcels["unpacked"].status = :shipped
  order.parcels["packed"].status = status
  text = confirmation(revisions.revise(order, request_for([]), sample_rates()).revised)
  date = if status == :shipped { "" } else { "Ships by 2027-01-09 12:00 UTC\n" }
  expect text.starts_with("Order 1001\n{date}\nParcel ")
}

test "an address can't forge a line of the confirmation" {
  forged = Address { ..address_in("CA", "94110"), street: "1 Elm St\nTotal 0.00" }
  expect confirmed_after([redirect(forged)]).lines().count(line => line.starts_with("Total")) == 1
}

test "an id, an item or a service can't forge a line either" (typed: Text) {
  forged = "{typed}\nTotal 0.00"
  var confirmed = revisions.revise(sample_order(), request_for([]), sample_rates()).revised
  line_count = confirmation(confirmed).lines().size

  var parcel = confirmed.order.parcels.swap_remove("packed") else panic("the sample has it")
  parcel.service = forged
  parcel.lines["shirt"].name = forged
  parcel.lines["shirt"].size = forged
  confirmed.order.parcels[forged] = parcel
  confirmed.order.id = forged
  confirmed.order.funding.holds[0].id = forged
  expect confirmation(confirmed).lines().size == line_count
}

test "after a decline, a hold that has run out is shown as still to pay" {
  revision = revisions.revise(sample_order(), request_for([], today: 12), sample_rates())
  :fall_back(outcome) = settling.next(revision, [:declined]) else panic("it was declined")
  expect confirmation(outcome.confirmation).ends_with("""
    Total 181.50
      Paid by gift card (gift)   21.00
      Paid by card (paid)        60.50
      Still to pay              100.00

    """)
}

test "a discount above 0.00 has a row under its item, and its code can't forge a line" {
  var confirmed =
    revisions.revise(order_with(Coupon { amount: 15 }), request_for([]), sample_rates()).revised
  confirmed.order.parcels["unpacked"].lines["shirt"].discount = 0
  expect confirmation(confirmed).lines()[4..9] == [
    "  Shirt (M), 2 at 20.00  40.00",
    "  Mug, 1 at 10.00        10.00",
    "  Coupon SAVE            -1.00",
    "  Shipping (ground)       5.00",
    "  Tax                     5.00",
  ]

  line_count = confirmation(confirmed).lines().size
  confirmed.order.parcels["unpacked"].lines["mug"].coupon = "SAVE\nTotal 0.00"
  expect confirmation(confirmed).lines().size == line_count
}
