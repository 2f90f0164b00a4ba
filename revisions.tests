import ./funding { Hold }
import ./samples { day, recount, request_for, resize, sample_order, sample_rates }

fn revised(changes: [Edit], order: Order = sample_order(), today: Int = 7) -> Revision {
  revise(order, request_for(changes, today), sample_rates())
}

test "a revision has the new order, its payment steps, and the original to fall back on" {
  revision = revised([resize("XL")])
  expect revision.revised.total == 194.70
  expect revision.revised.order.funding.holds == [
    Hold { id: "held", amount: 100, expires: day(12) },
    Hold { id: "new", amount: 13.20, expires: day(14) },
  ]
  expect revision.requests == [Request { action: :hold_card, id: "new", amount: 13.20 }]
  expect revision.reversals.is_empty()
  expect revision.fallback
    == Confirmation { order: sample_order(), total: 181.50, cover_until: day(9), uncovered: 0 }
}

test "a late order's expired hold is renewed with no edits, and the fallback is uncovered" {
  revision = revised([], today: 12)
  expect revision.requests == [Request { action: :hold_card, id: "new", amount: 100 }]
  expect revision.fallback.uncovered == 100
}

test "an order that nothing can cover can't be revised" {
  var order = sample_order()
  order.funding.card = none
  expect revised([], order, today: 12) fails BadFunding.no_card
}

test "a gift card can't be listed twice, and a request can't reuse a payment's id" {
  var order = sample_order()
  order.funding.gift_cards += sample_order().funding.gift_cards
  expect revised([], order) fails BadFunding.repeated_id("gift")

  request = EditRequest { ..request_for([]), id: each("held", "paid") }
  expect revise(sample_order(), request, sample_rates()) fails BadFunding.repeated_id(_)
}

test "a new hold lasts as long as the request says, or else the card is charged" {
  request = EditRequest { ..request_for([resize("XL")]), hold_hours: 49 }
  held = revise(sample_order(), request, sample_rates())
  expect held.revised.order.funding.holds[1].expires == day(9) + 1h

  charged = revise(sample_order(), EditRequest { ..request, hold_hours: 48 }, sample_rates())
  expect charged.requests == [Request { action: :charge_card, id: "new", amount: 13.20 }]
}

test "a cheaper order falls back on its whole original total" {
  revision = revised([recount("mug", 0)], today: 12)
  expect revision.revised.total == 170.50
  expect revision.fallback.total == 181.50 and revision.fallback.uncovered == 100
}

test "an edit can make an uncovered order with no card cheap enough" {
  var order = sample_order()
  order.funding.card = none
  order.funding.holds[0].amount = 89
  expect revised([], order) fails BadFunding.no_card
  expect revised([recount("mug", 0)], order).revised.total == 170.50
}
