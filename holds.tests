// When the example's hold is replaced, and what pays for that.
import ./example { charge, example, from_gift_card, hold, january, release, with_edits }
import ./samples { moment, recount, refusals }

test "a late order's hold is replaced unless it lasts more than 24 hours" {
  ships_by = each("06T17:00:00", "07T12:00:00")
  short = with_edits([], ships_by, hold_expires: each("07T12:00:01", "08T12:00:00")).revised()
  expect short.requests == [hold("edit-1", 48.30)] and short.reversals == [release(48.30)]
  expect short.fallback.uncovered == 48.30

  lasting = with_edits([], ships_by, hold_expires: "08T12:00:01").revised()
  expect lasting.requests.is_empty() and lasting.reversals.is_empty()
  for confirmation in [short.revised, short.fallback, lasting.revised] {
    expect confirmation.cover_until == january("08T12:00:00")
    expect confirmation.order.ships_by == january(ships_by)
  }
}

test "a late order is charged if a new hold would last only 24 hours" {
  var input = with_edits([], ships_by: "06T17:00:00", hold_expires: "07T12:00:00")
  input.request.hold_hours = 24
  expect input.revised().requests == [charge("edit-1", 48.30)]
}

test "an order that's due in a second isn't late" {
  revision = with_edits([], ships_by: "07T12:00:01", hold_expires: "07T12:00:02").revised()
  expect revision.requests.is_empty() and revision.revised.cover_until == january("07T12:00:01")
}

test "an order that has all shipped still needs its hold to last until its date" {
  var input = with_edits([recount("shirt", 3, "B")])
  input.order.parcels["B"].status = :shipped
  input.order.ships_by = moment("2027-02-09T17:00:00Z")
  revision = input.revised()
  expect refusals(revision.verdicts) == [:shipped]
  expect revision.requests == [charge("edit-1", 48.30)] and revision.reversals == [release(48.30)]
}

test "a hold is renewed on the card, and only from a gift card if there's no card" {
  var input = example()
  input.order.funding.gift_cards[0].balance = 60
  input.request.edits = []
  expect input.revised().requests == [hold("edit-1", 48.30)]
  expect input.revised().reversals == [release(48.30)]

  input.order.funding.card = none
  expect input.revised().requests == [from_gift_card(48.30)]
  expect input.revised().reversals == [release(48.30)]
}

test "a gift card pays for what the edits add, and the card renews the hold" {
  var input = example()
  input.order.funding.gift_cards[0].balance = 20
  revision = input.revised()
  expect revision.revised.total == 73.53
  expect revision.requests == [from_gift_card(9.40), hold("edit-1", 48.30)]
}
