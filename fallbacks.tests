// What becomes of the example after a payment is declined.
import ./example {
  Input, charge, example, from_gift_card, hold, january, release, to_gift_card, with_edits,
}
import ./funding { Funding, GiftCard, Hold }
import ./payments { Reversal }
import ./revisions { BadFunding, Confirmation }
import ./samples { recount }
import ./settling { Answer, Next, Outcome, TooManyAnswers }

// The fallback to the order as it was supplied, whose hold won't last.
fn Input.left_unpaid(self, reversals: [Reversal]) -> Next {
  confirmation = Confirmation {
    order: @order,
    total: 64.13,
    cover_until: @order.ships_by,
    uncovered: 48.30,
  }

  :fall_back(Outcome { confirmation, reversals })
}

test "after a decline, the card is asked to cover the original order" {
  input = example()
  expect input.next([:declined]) == :ask(hold("edit-1-fallback", 48.30))
  expect input.next([:declined, :declined]) == input.left_unpaid([])

  renewed = Hold { id: "edit-1-fallback", amount: 48.30, expires: january("14T12:00:00") }
  expect input.next([:declined, :approved]) == input.covered_by(renewed, [release(48.30)])
  expect input.next([:declined, each(Answer.all), each(Answer.all)]) fails TooManyAnswers {}
}

test "the original order is charged if a new hold wouldn't last" {
  var input = example()
  input.request.hold_hours = 24
  expect input.next([:declined]) == :ask(charge("edit-1-fallback", 48.30))
}

test "a card that has just declined less isn't asked again" {
  var input = example()
  input.request.edits = [recount("shirt", 1, "B")]
  expect input.next([]) == :ask(hold("edit-1", 26.65))
  expect input.next([:declined]) == input.left_unpaid([])
  expect input.next([:declined, :approved]) fails TooManyAnswers {}
}

test "the card isn't asked twice for one amount, but it's asked once a gift card declines" {
  var input = example()
  input.order.funding.gift_cards[0].balance = 20
  expect input.next([:approved, :declined]) == input.left_unpaid([to_gift_card(9.40)])
  expect input.next([:declined]) == :ask(hold("edit-1-fallback", 48.30))
}

test "a fallback that's approved still gives back what the edits took" {
  var input = example()
  input.order.funding.gift_cards[0].balance = 9.39
  expect input.next([:approved]) == :ask(hold("edit-1", 48.31))

  renewed = Hold { id: "edit-1-fallback", amount: 48.30, expires: january("14T12:00:00") }
  expect input.next([:approved, :declined, :approved])
    == input.covered_by(renewed, [to_gift_card(9.39), release(48.30)])
  expect input.next([:approved, :declined, :declined]) == input.left_unpaid([to_gift_card(9.39)])
}

test "a declined gift card loses the edit, though the card could pay" {
  var input = with_edits([recount("shirt", 3, "B")])
  input.order.funding.gift_cards[0].balance = 0.01
  expect input.revised().requests == [from_gift_card(0.01), hold("edit-1", 21.64)]
  expect input.next([:declined]) == input.covered_by(input.order.funding.holds[0], [])
}

test "with no card, a fallback asks for nothing" {
  var input = example()
  input.order.funding.card = none
  input.order.funding.gift_cards[0].balance = 60
  expect input.next([:declined]) == input.left_unpaid([])
}

test "a fallback that needs no payment gives back its excess" {
  var input = with_edits([recount("shirt", 4, "B")])
  input.order.funding.holds[0].amount = 60
  expect input.next([]) == :ask(hold("edit-1", 31.60))

  kept = Hold { ..input.order.funding.holds[0], amount: 48.30 }
  expect input.next([:declined]) == input.covered_by(kept, [release(11.70)])
  expect input.next([:declined, :approved]) fails TooManyAnswers {}
}

// Two would have the same idempotency key, and the processor would drop the second.
test "a gift card gets its excess and what the edits took in one refund" {
  var input = example()
  input.order.funding = Funding {
    card: "visa",
    gift_cards: [GiftCard { id: "gift-1", charged: 65, balance: 5 }],
  }

  :fall_back(outcome) = input.next([:approved, :declined]) else panic("it was declined")
  expect outcome.reversals == [to_gift_card(5.87)]
}

test "an order that already uses the fallback's id is turned away, even if it's covered" {
  var input = with_edits([])
  if each(true, false) {
    input.order.funding.holds[0].id = "edit-1-fallback"
  } else {
    input.order.funding.charges[0].id = "edit-1-fallback"
  }

  expect input.revised() fails BadFunding.repeated_id("edit-1-fallback")
}
