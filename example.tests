// Variations on examples/order.json, whose total is 64.13.
import json { Json }
import time
import ./money { Money }
import ./orders { Order }
import ./payments { Request, Reversal }
import ./rates { Rates }
import ./revisions { EditRequest, Revision }

const example_json: [u8] = embed "examples/order.json"

data Input is Json { order: Order, rates: Rates, request: EditRequest }

fn example() -> Input { json.decode_strict<Input>(example_json) }

fn Input.revised(self) -> Revision { revisions.revise(@order, @request, @rates) }

// A time in January 2027, such as "07T12:00:00".
fn january(day_and_time: Str) -> Moment {
  time.parse("2027-01-{day_and_time}Z") else panic("that's a time")
}

fn hold(id: Str, amount: Money) -> Request { Request { action: :hold_card, id, amount } }

fn from_gift_card(amount: Money) -> Request {
  Request { action: :charge_gift_card, id: "gift-1", amount }
}

fn release(amount: Money) -> Reversal { Reversal { action: :release_hold, id: "hold-1", amount } }

fn unedited(ships_by: Str, hold_expires: Str) -> Input {
  var input = example()
  input.order.ships_by = january(ships_by)
  input.order.funding.holds[0].expires = january(hold_expires)
  input.request.edits = []
  input
}

test "a late order's hold is replaced unless it lasts more than 24 hours" {
  ships_by = each("06T17:00:00", "07T12:00:00")
  short = unedited(ships_by, hold_expires: each("07T12:00:01", "08T12:00:00")).revised()
  expect short.requests == [hold("edit-1", 48.30)] and short.reversals == [release(48.30)]
  expect short.fallback.uncovered == 48.30

  lasting = unedited(ships_by, hold_expires: "08T12:00:01").revised()
  expect lasting.requests.is_empty() and lasting.reversals.is_empty()
  for confirmation in [short.revised, short.fallback, lasting.revised] {
    expect confirmation.cover_until == january("08T12:00:00")
    expect confirmation.order.ships_by == january(ships_by)
  }
}

test "a late order is charged if a new hold would last only 24 hours" {
  var input = unedited(ships_by: "06T17:00:00", hold_expires: "07T12:00:00")
  input.request.hold_hours = 24
  expect input.revised().requests == [Request { action: :charge_card, id: "edit-1", amount: 48.30 }]
}

test "an order that's due in a second isn't late" {
  revision = unedited(ships_by: "07T12:00:01", hold_expires: "07T12:00:02").revised()
  expect revision.requests.is_empty() and revision.revised.cover_until == january("07T12:00:01")
}

test "a hold is renewed on the card, and only from a gift card if there's no card" {
  var input = example()
  input.order.funding.gift_cards[0].balance = 60
  input.request.edits = []
  expect input.revised().requests == [hold("edit-1", 48.30)]
  expect input.revised().reversals == [release(48.30)]

  input.order.funding.card = none
  expect input.revised().requests == [from_gift_card(48.30)]
  expect input.revised().reversals == [release(48.30)]
}

test "a gift card pays for what the edits add, and the card renews the hold" {
  var input = example()
  input.order.funding.gift_cards[0].balance = 20
  revision = input.revised()
  expect revision.revised.total == 73.53
  expect revision.requests == [from_gift_card(9.40), hold("edit-1", 48.30)]
}
