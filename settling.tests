import ./samples { day, recount, request_for, resize, sample_order, sample_rates }

// It takes 5.00 from the gift card, and a hold of 108.20 that replaces the one that's expiring.
fn two_requests() -> Revision {
  var order = sample_order()
  order.funding.gift_cards[0].balance = 5
  order.funding.holds[0].expires = day(8)
  revisions.revise(order, request_for([resize("XL")]), sample_rates())
}

test "the old hold is released only once every request is approved" {
  revision = two_requests()
  expect next(revision, []) == :ask(Request { action: :charge_gift_card, id: "gift", amount: 5 })
  expect next(revision, [:approved])
    == :ask(Request { action: :hold_card, id: "new", amount: 108.20 })

  release = Reversal { action: :release_hold, id: "held", amount: 100 }
  expect next(revision, [:approved, :approved])
    == :confirm(Outcome { confirmation: revision.revised, reversals: [release] })
}

test "a decline keeps the original order, and gives back what the edit took" {
  revision = two_requests()
  confirmation = revision.fallback
  refund = Reversal { action: :refund_gift_card, id: "gift", amount: 5 }
  expect next(revision, [:declined, :declined])
    == :fall_back(Outcome { confirmation, reversals: [] })
  expect next(revision, [:approved, :declined, :declined])
    == :fall_back(Outcome { confirmation, reversals: [refund] })
}

test "an approval after a decline is the fallback's, and not the next request's" {
  :fall_back(outcome) = next(two_requests(), [:declined, :approved]) else panic("it was declined")
  expect outcome.confirmation.order.funding.holds.map(hold => hold.id) == ["new-fallback"]
  expect outcome.reversals == [Reversal { action: :release_hold, id: "held", amount: 100 }]
}

test "a cheaper order is confirmed without asking, and takes no answers" {
  revision = revisions.revise(sample_order(), request_for([recount("mug", 0)]), sample_rates())
  expect next(revision, []) is :confirm(_)
  expect next(revision, [:declined]) fails TooManyAnswers {}
}

test "a revision can be kept as JSON between answers" {
  expect json.decode_strict<Revision>(json.encode(two_requests())) == two_requests()
}

test "a revision that was kept with no plan for its fallback falls back at once" {
  (start, _) = json.encode(two_requests()).cut_text(`,"fallback_plan":`)
  revision = json.decode_strict<Revision>(start + "}")
  refund = Reversal { action: :refund_gift_card, id: "gift", amount: 5 }
  expect next(revision, [:approved, :declined])
    == :fall_back(Outcome { confirmation: revision.fallback, reversals: [refund] })
}

test "a kept revision isn't read if a new hold has an old one's id" {
  text = json.encode(two_requests()).replace(each(`"new"`, `"new-fallback"`), `"held"`)
  expect json.decode_strict<Revision>(text) fails json.Error { .. }
}

test "a revision that was kept before there were coupons still reads" {
  text = json.encode(two_requests()).replace(`,"discount":0.00`, "").replace(`,"coupons":{}`, "")
  expect not text.contains("discount") and not text.contains("coupon")
  expect json.decode_strict<Revision>(text) == two_requests()
}
