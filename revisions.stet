// The library's entry point. It reads no clock and moves no money: it says what to do.

pub module

part specs/revisions

import json { Json }
import ./coupons { BadCoupons, has_sound_coupons }
import ./drafts {
  are_fair, is_edited, limits_free_items, only_accepted_edits, only_postpones, respects_packing,
}
import ./edits { Edit }
import ./funding { Funding, on_gift_cards }
import ./money { Money }
import ./orders { LineId, Order, ships_at }
import ./payments { Plan, Request, Reversal, Terms, adds_up, books_agree, covers, keeps_priorities }
import ./rates { Rates }

pub type Verdict = drafts.Verdict

pub data EditRequest {
  id: Text,  // New for each attempt. A new hold or charge is given this id.
  now: Moment,
  hold_hours: u32,  // How long a new hold is sure to last.
  edits: List<Edit>,
}

// For the hold or charge that covers the original order after a decline.
fn EditRequest.fallback_id(self) -> Text {
  claim result == @id + "-fallback"

  @id + "-fallback"
}

pub data Confirmation {
  order: Order,
  total: Money,
  cover_until: Moment,  // A hold only counts if it's still valid then.
  uncovered: Money,     // What the funding leaves unpaid then. It's 0 except in a fallback.
}

pub type Revision {
  pub readonly verdicts: List<Verdict>,
  pub readonly requests: List<Request>,
  pub readonly reversals: List<Reversal>,  // Only for after every request is approved.
  pub readonly revised: Confirmation,
  pub readonly fallback: Confirmation,  // The order as it was supplied.

  // What covers the fallback to the cent after a decline. It's none if that would take a card and
  // the order has none, or if the revision was kept as JSON without one.
  pub readonly fallback_plan: Plan? = none,
}
  // A new hold can't be mistaken for one that the order already has.
  // allow(slow-guard): a revision asks for at most one hold.
  claim every step in @requests {
    step.action != :hold_card or every hold in @fallback.order.funding.holds { hold.id != step.id }
  }
  // The fallback asks at most once, and its hold can't be mistaken for an old one either.
  claim if @fallback_plan is some(plan) {
    plan.requests.size <= 1 and every step in plan.requests {
      step.action != :hold_card
        or every hold in @fallback.order.funding.holds { hold.id != step.id }
    }
  }

pub EditRequest is Json
pub Confirmation is Json
pub Revision is Json

pub type BadFunding = repeated_id(Text) | no_card

pub BadFunding is Shown {
  fn text(self) -> LogLine {
    match self {
      :repeated_id(id) => "the payment id {id} is used twice"
      :no_card => "the order isn't covered, and has no card"
    }
  }
}

// Decides each edit, and plans the payment for those that are accepted. With no edits, it just
// renews the order's expiring holds. It fails only if the order can't be used as it was supplied.
pub fn revise(order: Order, request: EditRequest, tables: Rates) -> Revision
    fails BadFunding | BadCoupons | money.TooLarge {
  claim never panics
  claim terminates

  // Which orders are turned away.
  claim if not has_distinct_ids(order.funding, request) {
    fails BadFunding.repeated_id(_)
  } else if order.cost() > money.max_amount {
    fails money.TooLarge
  } else if not has_sound_coupons(order) {
    fails BadCoupons
  } else if order.funding.can_pay(order.cost(), ships_at(order, request.now)) {
    succeeds
  } else {
    succeeds or fails BadFunding.no_card  // The edits may make it cheap enough.
  }

  // Edits, prices and coupons. The numbers here and below are those of the rules in NOTES.md.

  // Rule 1: a shipped parcel is never altered.
  claim if succeeds { respects_packing(order, result.revised.order) }

  // Rules 2 and 3: what no accepted edit names is left alone.
  claim if succeeds {
    only_accepted_edits(order, result.revised.order, result.verdicts)
  }

  // Rule 3: each edit has a verdict, and is only refused for a reason that's true.
  claim if succeeds {
    result.verdicts.map(verdict => verdict.change) == request.edits
  }

  claim if succeeds { are_fair(result.verdicts, order, tables, request.now) }

  // Rules 4, 6, 7 and 8: the order is as asked, with the discounts, shipping and taxes that are
  // due. `is_edited` says which of its parts is for which rule.
  claim if succeeds {
    is_edited(order, result.revised.order, result.verdicts, tables)
  }

  claim if succeeds {
    result.revised.order.id == order.id and result.revised.order.funding.card == order.funding.card
  }

  // Rule 5: nobody multiplies a free item unless the retailer allows it.
  claim if succeeds { limits_free_items(order, result.revised.order) }

  // Rules 8 and 9: no discount exceeds its goods. Nobody loses one on an item that has shipped, or
  // on one that they didn't change without agreeing to.
  claim if succeeds {
    loses_no_discount(order, result.revised.order, result.verdicts)
  }

  // Dates.

  // Rule 10: the date only moves to one that the shopper asked for, and never to an earlier one.
  claim if succeeds and result.revised.order.ships_by != order.ships_by {
    result.revised.order.ships_by > max(order.ships_by, request.now)
      and any change in request.edits {
        change is :postpone(new) and new.to == result.revised.order.ships_by
      }
  }

  // Rule 10: no list of edits moves it beyond the limit.
  claim if succeeds {
    result.revised.order.ships_by - max(order.ships_by, request.now) <= 180 * 24h
  }

  // Rule 11: postponing is free.
  claim if succeeds and only_postpones(result.verdicts) {
    identical(result.revised.order.parcels, order.parcels) and result.revised.total == order.cost()
  }

  // Payments. Rule 13, and the rest of rules 12 and 16, are claimed in settling.stet.

  // Rule 12: the revised order is covered to the cent, by steps that lead to its funding.
  claim if succeeds { is_covered(result.revised, request.now) }
  claim if succeeds { pays_for_revised(result, order.funding, request) }

  // Rule 14: no hold is counted on for longer than the bank keeps it.
  claim if succeeds {
    has_true_expiries(result.revised.order.funding, order.funding, request, request.id)
  }

  // Rule 15: a shopper who has a card loses no more from their gift cards than their edits add.
  claim if succeeds and order.funding.card is not none {
    on_gift_cards(result.revised.order.funding.gift_cards) - on_gift_cards(order.funding.gift_cards)
      <= max(result.revised.order.cost() - order.cost(), 0)
  }

  // After a decline.

  // Rule 16: the fallback is the confirmed order.
  claim if succeeds { identical(result.fallback.order, order) }

  // Rules 12 and 14 again: it has a plan that covers it, unless that would take a card.
  claim if succeeds {
    match result.fallback_plan {
      some(plan) => covers_fallback(plan, result.fallback, request)
      none => order.funding.card is none and result.fallback.uncovered > 0
    }
  }

  // Rule 17: each confirmation says how much is missing.
  claim if succeeds {
    has_true_sums(result.revised, request.now) and has_true_sums(result.fallback, request.now)
  }

  if repeated_id(order.funding, request) is some(id) { fail BadFunding.repeated_id(id) }
  original_total = order.total()
  coupons.check(order)

  draft = drafts.draft(order, request.edits, tables, request.now)
  total = draft.order.total()

  // The revised order may be postponed, while the fallback keeps the supplied date.
  revised_terms = terms_for(draft.order, request, original_total)
  plan = payments.plan(order.funding, total, revised_terms) else fail BadFunding.no_card

  // Only the card is asked to pay for a fallback.
  terms = terms_for(order, request, original_total)
  uncovered = order.funding.shortfall(original_total, terms.cover_until)
  fallback_plan = if uncovered == 0 or order.funding.card is not none {
    payments.plan(order.funding, original_total, Terms { ..terms, new_id: request.fallback_id() })
  } else {
    none
  }

  Revision {
    verdicts: draft.verdicts,
    requests: plan.requests,
    reversals: plan.reversals,
    revised: Confirmation {
      order: Order { ..draft.order, funding: plan.funding },
      total,
      cover_until: revised_terms.cover_until,
      uncovered: 0,
    },
    fallback: Confirmation {
      order,
      total: original_total,
      cover_until: terms.cover_until,
      uncovered,
    },
    fallback_plan,
  }
}

fn terms_for(order: Order, request: EditRequest, supplied_total: Money) -> Terms {
  claim result.now == request.now and result.new_id == request.id
  claim result.cover_until == ships_at(order, request.now)
  claim result.new_hold_expires == request.now + 1h * request.hold_hours
  claim result.supplied_total == supplied_total

  Terms {
    now: request.now,
    cover_until: order.cover_until(request.now),
    new_hold_expires: request.now + 1h * request.hold_hours,
    new_id: request.id,
    supplied_total,
  }
}

// A step names a payment by its kind and its id, so that has to pick out just one. A hold that's
// partly collected may share its id with the charge.
fn repeated_id(paid: Funding, request: EditRequest) -> Text? {
  claim (result is none) == has_distinct_ids(paid, request)

  for new_id in [request.id, request.fallback_id()] {
    if paid.holds.any(hold => hold.id == new_id)
        or paid.charges.any(charge => charge.id == new_id) {
      return new_id
    }
  }

  first_repeat(paid.gift_cards.map(gift_card => gift_card.id))
    else first_repeat(paid.charges.map(charge => charge.id))
    else first_repeat(paid.holds.map(hold => hold.id))
}

fn first_repeat(ids: [Text]) -> Text? {
  claim (result is none) == are_distinct(ids)

  var seen = Set<Text>()
  for at, id in ids {
    invariant every other: Text { seen.has(other) == ids[..at].has(other) }

    if seen.has(id) { return id }
    seen.add(id)
  }

  none
}
