import ./samples { day, sample_order }

// 21.00 from a gift card, 60.50 charged, and 100.00 held until day 12.
fn sample() -> Funding { sample_order().funding }

fn planned(before: Funding, total: Money, today: Int = 7, ships: Int = 9) -> Plan? {
  plan(before, total, Terms {
    now: day(today),
    cover_until: day(ships),
    new_hold_expires: day(today + 7),
    new_id: "new",
    supplied_total: 181.50,
  })
}

// The requests, and then the reversals.
fn steps(made: Plan?) -> List<Text> {
  found = made else panic("there's no plan")
  found.requests.map(step => "{step.action.name} {step.id} {step.amount}")
    + found.reversals.map(step => "{step.action.name} {step.id} {step.amount}")
}

test "an order that's already covered needs no steps" {
  expect planned(sample(), 181.50) == Plan { funding: sample() }
}

test "a dearer order holds only the difference" {
  expect steps(planned(sample(), 181.51)) == ["hold_card new 0.01"]
}

test "a gift card's balance is spent before the card is asked" {
  var before = sample()
  before.gift_cards[0].balance = 5
  expect steps(planned(before, 184)) == ["charge_gift_card gift 2.50"]
  expect steps(planned(before, 190)) == ["charge_gift_card gift 5.00", "hold_card new 3.50"]

  before.card = none
  expect steps(planned(before, 186.50)) == ["charge_gift_card gift 5.00"]
  expect planned(before, 186.51) is none
}

test "with a card, gift cards pay no more than the increase between them" {
  var before = sample()
  before.gift_cards[0].balance = 2
  before.gift_cards.push(GiftCard { id: "other", charged: 0, balance: 500 })
  expect steps(planned(before, 170, today: 12, ships: 13)) == ["hold_card new 88.50"]
  expect steps(planned(before, 184, today: 12, ships: 13))
    == ["charge_gift_card gift 2.00", "charge_gift_card other 0.50", "hold_card new 100.00"]

  before.holds[0].amount = 102
  expect steps(planned(before, 184)) == ["charge_gift_card gift 0.50"]
}

test "a cheaper order gives up holds first, then charges, and gift cards last" {
  expect steps(planned(sample(), 170)) == ["release_hold held 11.50"]
  expect steps(planned(sample(), 80)) == ["refund_charge paid 1.50", "release_hold held 100.00"]
  expect steps(planned(sample(), 20))
    == ["refund_gift_card gift 1.00", "refund_charge paid 60.50", "release_hold held 100.00"]
}

test "a hold that won't outlast the shipping is replaced" {
  expect steps(planned(sample(), 181.50, ships: 11)).is_empty()
  expect steps(planned(sample(), 170, ships: 12))
    == ["hold_card new 88.50", "release_hold held 100.00"]
}

test "an expired hold is replaced, and has nothing to release" {
  expect steps(planned(sample(), 181.50, today: 12, ships: 13)) == ["hold_card new 100.00"]
}

test "the card is charged if a new hold wouldn't last either" {
  expect steps(planned(sample(), 181.50, ships: 14))
    == ["charge_card new 100.00", "release_hold held 100.00"]
}

test "of several payments of one kind, the first is spent first and given back last" {
  before = Funding {
    gift_cards: [
      GiftCard { id: "g1", charged: 10, balance: 5 },
      GiftCard { id: "g2", charged: 10, balance: 5 },
    ],
    charges: [Charge { id: "c1", amount: 10 }, Charge { id: "c2", amount: 10 }],
    holds: [
      Hold { id: "h1", amount: 10, expires: day(12) },
      Hold { id: "h2", amount: 10, expires: day(12) },
    ],
  }

  expect steps(planned(before, 66)) == ["charge_gift_card g1 5.00", "charge_gift_card g2 1.00"]
  expect steps(planned(before, 59)) == ["release_hold h2 1.00"]
  expect steps(planned(before, 39))[0] == "refund_charge c2 1.00"
  expect steps(planned(before, 19))[0] == "refund_gift_card g2 1.00"
}
