// The gift cards, card charges and card holds that pay for an order. The ids are the retailer's.

pub module

import json { Json }
import ./money { Amount, Money }

// `charged` has been collected for this order, and `balance` is what the order may still take.
pub data GiftCard { id: Text, charged: Money, balance: Money }
  where charged + balance <= money.max_amount, "the gift card is worth too much"

// What's been collected from a card, less refunds.
pub data Charge { id: Text, amount: Money }

// What's held on a card, and hasn't been collected.
pub data Hold { id: Text, amount: Money, expires: Moment }

// Each list is spent from the front, and given back from the end.
pub data Funding {
  card: Text? = none,  // The card that new holds and charges go on.
  gift_cards: List<GiftCard> = [],
  charges: List<Charge> = [],
  holds: List<Hold> = [],
}

pub Funding is Json

pub fn Hold.is_valid(self, at: Moment) -> Bool { at < @expires }

// How much of the total the funding leaves unpaid at that time.
pub fn Funding.shortfall(self, total: Money, at: Moment) -> Money {
  claim result == max(total - @cover(at), 0)

  var unpaid: Money = total
  for gift_card in @gift_cards { unpaid -= min(gift_card.charged, unpaid) }
  for charge in @charges { unpaid -= min(charge.amount, unpaid) }
  for hold in @holds {
    if hold.is_valid(at) { unpaid -= min(hold.amount, unpaid) }
  }

  unpaid
}

// Whether it has no card, and falls short of the total at that time even with its balances spent.
internal fn Funding.needs_card(self, total: Money, at: Moment) -> Bool {
  claim result == not @can_pay(total, at)

  if @card is not none { return false }
  var unpaid: Money = @shortfall(total, at)
  for done, gift_card in @gift_cards {
    invariant unpaid == max(total - @cover(at) - balances(@gift_cards[..done]), 0)

    unpaid -= min(gift_card.balance, unpaid)
  }

  unpaid > 0
}

// What's been collected, plus the holds that haven't expired by that time.
pub spec fn Funding.cover(self, at: Moment) -> Amount {
  on_gift_cards(@gift_cards) + on_cards(@charges) + held(@holds, at)
}

// It has a card to ask, or else it's enough once the gift cards' balances are spent.
pub spec fn Funding.can_pay(self, total: Amount, at: Moment) -> Bool {
  @card is not none or @cover(at) + balances(@gift_cards) >= total
}

// It's all or part of one of those holds, and expires when that does.
pub spec fn Hold.is_left_of(self, holds: [Hold]) -> Bool {
  any whole in holds {
    whole.id == @id and whole.expires == @expires and whole.amount >= @amount
  }
}

pub spec fn balances(gift_cards: [GiftCard]) -> Amount {
  gift_cards.sum(gift_card => gift_card.balance)
}

pub spec fn on_gift_cards(gift_cards: [GiftCard]) -> Amount {
  gift_cards.sum(gift_card => gift_card.charged)
}

pub spec fn on_cards(charges: [Charge]) -> Amount { charges.sum(charge => charge.amount) }

pub spec fn held(holds: [Hold], at: Moment) -> Amount {
  holds.sum(hold => if at < hold.expires { hold.amount } else { 0 })
}
