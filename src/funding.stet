// The gift cards, card charges and card holds that pay for an order.
import json { Json }
import ./money { Amount, Money }

pub data Hold { amount: Money, expires: Moment }

// `charged` has been collected for this order, and `balance` is what the order may still take.
pub data GiftCard { charged: Money, balance: Money }
  where charged + balance <= money.max_amount, "the gift card is worth too much"

// Each Map's keys are the retailer's own ids.
pub data Funding {
  card: Text? = none,  // The card that new holds and charges go on.
  gift_cards: Map<Text, GiftCard> = Map(),
  charges: Map<Text, Money> = Map(),  // What's been collected from cards, less refunds.
  holds: Map<Text, Hold> = Map(),     // What's held and hasn't been collected.
}

pub Funding is Json

pub fn Hold.is_valid(self, at: Moment) -> Bool { at < @expires }

// What's been collected, plus the holds that haven't expired by that time.
pub spec fn Funding.cover(self, at: Moment) -> Amount {
  @gift_cards.values().sum(gift_card => gift_card.charged)
    + @charges.values().sum()
    + @holds.values().sum(hold => if at < hold.expires { hold.amount } else { 0 })
}
