// Plans the payment steps that make an order's funding match a new total.

pub module

import json { Json }
import ./funding { Charge, Funding, GiftCard, Hold, balances, held, on_cards, on_gift_cards }
import ./money { Amount, Money }

pub type ReversalAction = release_hold | refund_charge | refund_gift_card

pub table RequestAction | undo: ReversalAction {
  hold_card             | :release_hold
  charge_card           | :refund_charge
  charge_gift_card      | :refund_gift_card
}

// A step that takes money, and may be declined. `id` is the gift card's, or the one that the new
// hold or charge on the order's card will have.
pub data Request { action: RequestAction, id: Text, amount: Money }

// A step that gives back all or part of the hold, the charge or the gift card payment with that id.
pub data Reversal { action: ReversalAction, id: Text, amount: Money }

pub Request is Json
pub Reversal is Json

pub fn Request.undone(self) -> Reversal {
  claim result.id == @id and result.amount == @amount
  claim (result.action == :release_hold) == (@action == :hold_card)
  claim (result.action == :refund_charge) == (@action == :charge_card)

  Reversal { action: @action.undo, id: @id, amount: @amount }
}

// Both lists of reversals, with those for the same payment added together. Apart, they'd have the
// same idempotency key, and the second would be dropped.
internal fn combined(first: [Reversal], second: [Reversal]) -> List<Reversal> {
  claim gives_back_both(result, first, second)

  var reversals = copy first
  for step in second {
    if first.find_where(other => other.action == step.action and other.id == step.id) is some(at) {
      reversals[at].amount = Money.of(reversals[at].amount + step.amount)
        else panic("no more is given back than a gift card is worth")
    } else {
      reversals.push(step)
    }
  }

  reversals
}

// Each payment gets back what the two lists give it between them.
pub spec fn gives_back_both(reversals: [Reversal], first: [Reversal], second: [Reversal]) -> Bool {
  every action: ReversalAction {
    every id: Text {
      given_back_by(reversals, action, id)
        == given_back_by(first, action, id) + given_back_by(second, action, id)
    }
  }
}

pub data Terms {
  now: Moment,
  cover_until: Moment,  // A hold is only kept if it's still valid then.
  new_hold_expires: Moment,
  new_id: Text,           // For a new hold or charge.
  supplied_total: Money,  // What the order cost before its edits.
} where now <= cover_until

// The reversals are for after every request is approved, and `funding` is what's left after both.
pub data Plan { requests: List<Request> = [], reversals: List<Reversal> = [], funding: Funding }

// Returns none if it would take a card, and the order has none.
//
// Collected money is kept before holds are, so a cheaper order releases holds before it refunds
// anything.
internal fn plan(before: Funding, total: Money, terms: Terms) -> Plan? {
  claim if result is some(made) { covers(made.funding, total, terms) }
  claim if result is some(made) { adds_up(before, made.requests, made.reversals, total, terms) }
  claim if result is some(made) {
    every step in made.requests { step.action == :charge_gift_card or step.id == terms.new_id }
  }

  claim if result is some(made) {
    books_agree(before, made.requests, made.reversals, made.funding, terms.now)
  }

  claim if result is some(made) { keeps_priorities(before, made.funding, total, terms) }
  claim (result is not none) == before.can_pay(total, terms.cover_until)
  claim if result is some(made) { made.funding.card == before.card }
  claim if result is some(made) and before.cover(terms.cover_until) >= total {
    made.requests.is_empty()
  }

  claim if result is some(made) and before.card is not none and total <= terms.supplied_total {
    made.requests.size <= 1 and every step in made.requests { step.action != :charge_gift_card }
  }

  claim if result is some(made) {
    every hold in made.funding.holds {
      hold.is_left_of(before.holds)
        or (hold.id == terms.new_id and hold.expires == terms.new_hold_expires)
    }
  }

  var unpaid: Money = total, reversals = List<Reversal>()
  var gift_cards = keep_gift_cards(before.gift_cards, edit unpaid, edit reversals)
  var charges = keep_charges(before.charges, edit unpaid, edit reversals)
  var holds = keep_holds(before.holds, terms, edit unpaid, edit reversals)

  // If there's a card, balances only pay for what the edits add, and so never renew a hold.
  added = total - min(terms.supplied_total, total)
  share = if before.card is none { unpaid } else { min(added, unpaid) }
  var undrawn: Money = share
  var requests = draw_gift_cards(edit gift_cards, edit undrawn)
  unpaid -= share - undrawn

  if unpaid > 0 {
    if before.card is none { return none }
    id = terms.new_id
    hold = Hold { id, amount: unpaid, expires: terms.new_hold_expires }
    if hold.is_valid(terms.cover_until) {
      holds.push(hold)
      requests.push(Request { action: :hold_card, id, amount: unpaid })
    } else {
      charges.push(Charge { id, amount: unpaid })
      requests.push(Request { action: :charge_card, id, amount: unpaid })
    }
  }

  Plan { requests, reversals, funding: Funding { card: before.card, gift_cards, charges, holds } }
}

// The funding is worth exactly the total, both now and when the last parcel ships.
pub spec fn covers(after: Funding, total: Amount, terms: Terms) -> Bool {
  after.cover(terms.now) == total and after.cover(terms.cover_until) == total
}

// The steps lead from the old funding to the total, and ask for no more than is missing.
pub spec fn adds_up(
  before: Funding,
  requests: [Request],
  reversals: [Reversal],
  total: Amount,
  terms: Terms,
) -> Bool {
  missing = total - before.cover(terms.cover_until)
  before.cover(terms.now) + taken(requests) - given_back(reversals) == total
    and taken(requests) == max(missing, 0)
}

// The total is paid from what's been collected, gift cards first, then from the holds that will
// last, and then from the gift cards' balances. With a card, those pay at most what the edits add.
// The card is only charged if a hold wouldn't last.
pub spec fn keeps_priorities(before: Funding, after: Funding, total: Amount, terms: Terms) -> Bool {
  missing = max(total - before.cover(terms.cover_until), 0)
  allowed = if before.card is none { missing } else { max(total - terms.supplied_total, 0) }
  drawn = min(min(missing, allowed), balances(before.gift_cards))
  charged = if terms.cover_until < terms.new_hold_expires { 0 } else { missing - drawn }
  left_for_cards = max(total - on_gift_cards(before.gift_cards), 0)
  on_gift_cards(after.gift_cards) == total - left_for_cards + drawn
    and on_cards(after.charges) == min(on_cards(before.charges), left_for_cards) + charged
}

// Payment by payment, making the steps turns the old funding into the new. So a step can't name the
// wrong hold, charge or gift card, or be of the wrong kind.
pub spec fn books_agree(
  before: Funding,
  requests: [Request],
  reversals: [Reversal],
  after: Funding,
  now: Moment,
) -> Bool {
  every id: Text {
    held_under(after.holds, id, now)
        == held_under(before.holds, id, now)
          + taken_by(requests, :hold_card, id)
          - given_back_by(reversals, :release_hold, id)
      and charged_under(after.charges, id)
        == charged_under(before.charges, id)
          + taken_by(requests, :charge_card, id)
          - given_back_by(reversals, :refund_charge, id)
      and spent_from(after.gift_cards, id)
        == spent_from(before.gift_cards, id)
          + taken_by(requests, :charge_gift_card, id)
          - given_back_by(reversals, :refund_gift_card, id)
      and worth_of(after.gift_cards, id) == worth_of(before.gift_cards, id)
  }
}

spec fn taken_by(requests: [Request], action: RequestAction, id: Text) -> Amount {
  requests.sum(step => if step.action == action and step.id == id { step.amount } else { 0 })
}

spec fn given_back_by(reversals: [Reversal], action: ReversalAction, id: Text) -> Amount {
  reversals.sum(step => if step.action == action and step.id == id { step.amount } else { 0 })
}

spec fn held_under(holds: [Hold], id: Text, at: Moment) -> Amount {
  holds.sum(hold => if hold.id == id and at < hold.expires { hold.amount } else { 0 })
}

spec fn charged_under(charges: [Charge], id: Text) -> Amount {
  charges.sum(charge => if charge.id == id { charge.amount } else { 0 })
}

spec fn spent_from(gift_cards: [GiftCard], id: Text) -> Amount {
  gift_cards.sum(card => if card.id == id { card.charged } else { 0 })
}

spec fn worth_of(gift_cards: [GiftCard], id: Text) -> Amount {
  gift_cards.sum(card => if card.id == id { card.charged + card.balance } else { 0 })
}

pub spec fn taken(requests: [Request]) -> Amount { requests.sum(step => step.amount) }
pub spec fn given_back(reversals: [Reversal]) -> Amount { reversals.sum(step => step.amount) }

// Pays as much of `unpaid` as it can from `available`, and returns how much that was.
fn pay_from(available: Money, edit unpaid: Money) -> Money {
  paid = min(available, unpaid)
  unpaid -= paid
  paid
}

fn give_back(edit reversals: List<Reversal>, action: ReversalAction, id: Str, amount: Money) {
  if amount > 0 { reversals.push(Reversal { action, id, amount }) }
}

fn keep_gift_cards(
  gift_cards: [GiftCard],
  edit unpaid: Money,
  edit reversals: List<Reversal>,
) -> List<GiftCard> {
  claim on_gift_cards(result) == min(on_gift_cards(gift_cards), old unpaid)
  claim unpaid == old unpaid - on_gift_cards(result)
  claim unpaid == 0 or balances(result) == balances(gift_cards)
  claim given_back(reversals)
    == given_back(old reversals) + on_gift_cards(gift_cards) - on_gift_cards(result)
  claim every action: ReversalAction {
    every id: Text {
      given_back_by(reversals, action, id) - given_back_by(old reversals, action, id)
        == if action == :refund_gift_card {
          spent_from(gift_cards, id) - spent_from(result, id)
        } else {
          0
        }
    }
  }

  claim every id: Text { worth_of(result, id) == worth_of(gift_cards, id) }

  var kept = List<GiftCard>()
  for gift_card in gift_cards {
    charged = pay_from(gift_card.charged, edit unpaid)
    refund = gift_card.charged - charged
    kept.push(GiftCard { id: gift_card.id, charged, balance: gift_card.balance + refund })
    give_back(edit reversals, :refund_gift_card, gift_card.id, refund)
  }

  kept
}

fn keep_charges(
  charges: [Charge],
  edit unpaid: Money,
  edit reversals: List<Reversal>,
) -> List<Charge> {
  claim on_cards(result) == min(on_cards(charges), old unpaid)
  claim unpaid == old unpaid - on_cards(result)
  claim given_back(reversals) == given_back(old reversals) + on_cards(charges) - on_cards(result)
  claim every action: ReversalAction {
    every id: Text {
      given_back_by(reversals, action, id) - given_back_by(old reversals, action, id)
        == if action == :refund_charge {
          charged_under(charges, id) - charged_under(result, id)
        } else {
          0
        }
    }
  }

  var kept = List<Charge>()
  for charge in charges {
    amount = pay_from(charge.amount, edit unpaid)
    if amount > 0 { kept.push(Charge { ..charge, amount }) }
    give_back(edit reversals, :refund_charge, charge.id, charge.amount - amount)
  }

  kept
}

fn keep_holds(
  holds: [Hold],
  terms: Terms,
  edit unpaid: Money,
  edit reversals: List<Reversal>,
) -> List<Hold> {
  claim held(result, terms.now) == min(held(holds, terms.cover_until), old unpaid)
  claim every hold in result { hold.is_left_of(holds) }
  claim held(result, terms.cover_until) == held(result, terms.now)
  claim unpaid == old unpaid - held(result, terms.now)
  claim given_back(reversals)
    == given_back(old reversals) + held(holds, terms.now) - held(result, terms.now)
  claim every action: ReversalAction {
    every id: Text {
      given_back_by(reversals, action, id) - given_back_by(old reversals, action, id)
        == if action == :release_hold {
          held_under(holds, id, terms.now) - held_under(result, id, terms.now)
        } else {
          0
        }
    }
  }

  var kept = List<Hold>()
  for hold in holds {
    if hold.is_valid(terms.cover_until) {
      amount = pay_from(hold.amount, edit unpaid)
      if amount > 0 { kept.push(Hold { ..hold, amount }) }
      give_back(edit reversals, :release_hold, hold.id, hold.amount - amount)
    } else if hold.is_valid(terms.now) {
      // It would run out too soon. One that's already expired needs no release.
      give_back(edit reversals, :release_hold, hold.id, hold.amount)
    }
  }

  kept
}

fn draw_gift_cards(edit gift_cards: List<GiftCard>, edit unpaid: Money) -> List<Request> {
  claim unpaid == max(old unpaid - balances(old gift_cards), 0)
  claim every step in result { step.action == :charge_gift_card }
  claim old unpaid > 0 or result.is_empty()
  claim on_gift_cards(gift_cards) == on_gift_cards(old gift_cards) + old unpaid - unpaid
  claim taken(result) == old unpaid - unpaid
  claim every id: Text {
    spent_from(gift_cards, id)
        == spent_from(old gift_cards, id) + taken_by(result, :charge_gift_card, id)
      and worth_of(gift_cards, id) == worth_of(old gift_cards, id)
  }

  var requests = List<Request>()
  for edit gift_card in gift_cards {
    amount = pay_from(gift_card.balance, edit unpaid)
    gift_card = GiftCard {
      id: gift_card.id,
      charged: gift_card.charged + amount,
      balance: gift_card.balance - amount,
    }

    if amount > 0 {
      requests.push(Request { action: :charge_gift_card, id: gift_card.id, amount })
    }
  }

  requests
}
