// The library's entry point. It reads no clock and moves no money: it says what to do.

pub module

import json { Json }
import ./coupons { BadCoupons, has_sound_coupons }
import ./drafts {
  are_fair, is_edited, last_date, limits_free_items, only_accepted_edits, only_postpones,
  respects_packing,
}
import ./edits { Edit }
import ./funding { Funding, on_gift_cards }
import ./money { Money }
import ./orders { LineId, Order, ships_at }
import ./payments { Plan, Request, Reversal, Terms, adds_up, books_agree, covers, keeps_priorities }
import ./rates { Rates }

pub type Verdict = drafts.Verdict

pub data EditRequest {
  id: Text,  // New for each attempt. A new hold or charge is given this id.
  now: Moment,
  hold_hours: u32,  // How long a new hold is sure to last.
  edits: List<Edit>,
}

// For the hold or charge that covers the original order after a decline.
fn EditRequest.fallback_id(self) -> Text {
  claim result == @id + "-fallback"

  @id + "-fallback"
}

pub data Confirmation {
  order: Order,
  total: Money,
  cover_until: Moment,  // A hold only counts if it's still valid then.
  uncovered: Money,     // What the funding leaves unpaid then. It's 0 except in a fallback.
}

pub type Revision {
  pub readonly verdicts: List<Verdict>,
  pub readonly requests: List<Request>,
  pub readonly reversals: List<Reversal>,  // Only for after every request is approved.
  pub readonly revised: Confirmation,
  pub readonly fallback: Confirmation,  // The order as it was supplied.

  // What covers the fallback to the cent after a decline. It's none if that would take a card and
  // the order has none, or if the revision was kept as JSON without one.
  pub readonly fallback_plan: Plan? = none,
}
  // A new hold can't be mistaken for one that the order already has.
  // allow(slow-guard): a revision asks for at most one hold.
  claim every step in @requests {
    step.action != :hold_card or every hold in @fallback.order.funding.holds { hold.id != step.id }
  }
  // The fallback asks at most once, and its hold can't be mistaken for an old one either.
  claim if @fallback_plan is some(plan) {
    plan.requests.size <= 1 and every step in plan.requests {
      step.action != :hold_card
        or every hold in @fallback.order.funding.holds { hold.id != step.id }
    }
  }

pub EditRequest is Json
pub Confirmation is Json
pub Revision is Json

pub type BadFunding = repeated_id(Text) | no_card

pub BadFunding is Shown {
  fn text(self) -> LogLine {
    match self {
      :repeated_id(id) => "the payment id {id} is used twice"
      :no_card => "the order isn't covered, and has no card"
    }
  }
}

// Decides each edit, and plans the payment for those that are accepted. With no edits, it just
// renews the order's expiring holds. It fails only if the order can't be used as it was supplied.
pub fn revise(order: Order, request: EditRequest, tables: Rates) -> Revision
    fails BadFunding | BadCoupons | money.TooLarge {
  claim never panics
  claim terminates
  claim if not has_distinct_ids(order.funding, request) {
    fails BadFunding.repeated_id(_)
  } else if order.cost() > money.max_amount {
    fails money.TooLarge
  } else if not has_sound_coupons(order) {
    fails BadCoupons
  } else if order.funding.can_pay(order.cost(), ships_at(order, request.now)) {
    succeeds
  } else {
    succeeds or fails BadFunding.no_card  // The edits may make it cheap enough.
  }

  claim if succeeds {
    result.verdicts.map(verdict => verdict.change) == request.edits
  }

  claim if succeeds {
    is_edited(order, result.revised.order, result.verdicts, tables)
  }

  claim if succeeds { are_fair(result.verdicts, order, tables, request.now) }

  claim if succeeds { respects_packing(order, result.revised.order) }
  claim if succeeds {
    only_accepted_edits(order, result.revised.order, result.verdicts)
  }

  // However often it's revised, no coupon takes off more than the amount that it first had.
  claim if succeeds {
    identical(result.revised.order.coupons, order.coupons)
      and has_sound_coupons(result.revised.order)
  }

  // Nobody loses a discount on an item that has shipped, or on one that they didn't change without
  // agreeing to.
  claim if succeeds {
    every at: LineId {
      if order.line(at) is some(was) {
        result.revised.order.line(at) is some(line)
          and line.discount <= line.goods()
          and (line.discount == was.discount
            or (not order.has_shipped(at.parcel)
              and (line.goods() != was.goods() or any verdict in result.verdicts {
                verdict.refusal is none and verdict.change.may_drop_coupon()
              })))
      }
    }
  }

  // Nobody multiplies a free item unless the retailer allows it.
  claim if succeeds { limits_free_items(order, result.revised.order) }

  claim if succeeds {
    result.revised.order.id == order.id
      and result.revised.order.ships_by == last_date(result.verdicts, order.ships_by)
      and result.revised.order.funding.card == order.funding.card
  }

  // The date only moves to one that the shopper asked for, and never to an earlier one.
  claim if succeeds and result.revised.order.ships_by != order.ships_by {
    result.revised.order.ships_by > max(order.ships_by, request.now)
      and any change in request.edits {
        change is :postpone(new) and new.to == result.revised.order.ships_by
      }
  }

  // No list of edits moves it beyond the limit.
  claim if succeeds {
    result.revised.order.ships_by - max(order.ships_by, request.now) <= 180 * 24h
  }

  // Postponing is free.
  claim if succeeds and only_postpones(result.verdicts) {
    identical(result.revised.order.parcels, order.parcels) and result.revised.total == order.cost()
  }

  claim if succeeds {
    order.funding.can_pay(result.revised.total, ships_at(result.revised.order, request.now))
  }

  claim if succeeds { is_covered(result.revised, request.now) }
  claim if succeeds {
    adds_up(
      order.funding,
      result.requests,
      result.reversals,
      result.revised.total,
      terms_for(result.revised.order, request, result.fallback.total),
    )
  }

  claim if succeeds {
    books_agree(
      order.funding, result.requests, result.reversals, result.revised.order.funding, request.now,
    )
  }

  claim if succeeds {
    keeps_priorities(
      order.funding,
      result.revised.order.funding,
      result.revised.total,
      terms_for(result.revised.order, request, result.fallback.total),
    )
  }

  // A shopper who has a card loses no more from their gift cards than their edits add.
  claim if succeeds and order.funding.card is not none {
    on_gift_cards(result.revised.order.funding.gift_cards) - on_gift_cards(order.funding.gift_cards)
      <= max(result.revised.order.cost() - order.cost(), 0)
  }

  claim if succeeds {
    has_true_expiries(result.revised.order.funding, order.funding, request, request.id)
  }

  claim if succeeds {
    every step in result.requests { step.action == :charge_gift_card or step.id == request.id }
  }

  claim if succeeds { identical(result.fallback.order, order) }
  claim if succeeds {
    has_true_sums(result.revised, request.now) and has_true_sums(result.fallback, request.now)
  }

  claim if succeeds {
    match result.fallback_plan {
      some(plan) => covers_fallback(plan, result.fallback, request)
      none => order.funding.card is none and result.fallback.uncovered > 0
    }
  }

  if repeated_id(order.funding, request) is some(id) { fail BadFunding.repeated_id(id) }
  original_total = order.total()
  coupons.check(order)

  draft = drafts.draft(order, request.edits, tables, request.now)
  total = draft.order.total()

  // The revised order may be postponed, while the fallback keeps the supplied date.
  revised_terms = terms_for(draft.order, request, original_total)
  plan = payments.plan(order.funding, total, revised_terms) else fail BadFunding.no_card

  // Only the card is asked to pay for a fallback.
  terms = terms_for(order, request, original_total)
  uncovered = order.funding.shortfall(original_total, terms.cover_until)
  fallback_plan = if uncovered == 0 or order.funding.card is not none {
    payments.plan(order.funding, original_total, Terms { ..terms, new_id: request.fallback_id() })
  } else {
    none
  }

  Revision {
    verdicts: draft.verdicts,
    requests: plan.requests,
    reversals: plan.reversals,
    revised: Confirmation {
      order: Order { ..draft.order, funding: plan.funding },
      total,
      cover_until: revised_terms.cover_until,
      uncovered: 0,
    },
    fallback: Confirmation {
      order,
      total: original_total,
      cover_until: terms.cover_until,
      uncovered,
    },
    fallback_plan,
  }
}

// The total is what the order costs, and what its funding is worth both now and when it ships.
internal spec fn is_covered(confirmation: Confirmation, now: Moment) -> Bool {
  order = confirmation.order
  confirmation.total == order.cost()
    and order.funding.cover(now) == order.cost()
    and order.funding.cover(ships_at(order, now)) == order.cost()
}

// The plan covers the original order by the same rules as the revised one. It asks only the card,
// and only for what's uncovered.
spec fn covers_fallback(plan: Plan, fallback: Confirmation, request: EditRequest) -> Bool {
  before = fallback.order.funding
  terms = terms_for(fallback.order, request, fallback.total)
  covers(plan.funding, fallback.total, terms)
    and books_agree(before, plan.requests, plan.reversals, plan.funding, request.now)
    and keeps_priorities(before, plan.funding, fallback.total, terms)
    and has_true_expiries(plan.funding, before, request, request.fallback_id())
    and plan.funding.card == before.card
    and plan.requests.size == (if fallback.uncovered > 0 { 1 } else { 0 })
    and every step in plan.requests {
      before.card is not none
        and step.action != :charge_gift_card
        and step.id == request.fallback_id()
        and step.amount == fallback.uncovered
    }
}

// No hold is recorded as lasting longer than the bank keeps it, which the cover relies on.
spec fn has_true_expiries(
  after: Funding,
  before: Funding,
  request: EditRequest,
  new_id: Text,
) -> Bool {
  every hold in after.holds {
    hold.is_left_of(before.holds)
      or (hold.id == new_id
        and (hold.expires - request.now).micros() <= request.hold_hours * 3_600_000_000)
  }
}

// It gives its order's whole cost, and what the funding won't pay of that when the order ships.
spec fn has_true_sums(confirmation: Confirmation, now: Moment) -> Bool {
  Confirmation { order, total, cover_until, uncovered } = confirmation
  total == order.cost()
    and cover_until == ships_at(order, now)
    and uncovered == max(order.cost() - order.funding.cover(cover_until), 0)
}

fn terms_for(order: Order, request: EditRequest, supplied_total: Money) -> Terms {
  claim result.now == request.now and result.new_id == request.id
  claim result.cover_until == ships_at(order, request.now)
  claim result.new_hold_expires == request.now + 1h * request.hold_hours
  claim result.supplied_total == supplied_total

  Terms {
    now: request.now,
    cover_until: order.cover_until(request.now),
    new_hold_expires: request.now + 1h * request.hold_hours,
    new_id: request.id,
    supplied_total,
  }
}

// A step names a payment by its kind and its id, so that has to pick out just one. A hold that's
// partly collected may share its id with the charge.
fn repeated_id(paid: Funding, request: EditRequest) -> Text? {
  claim (result is none) == has_distinct_ids(paid, request)

  for new_id in [request.id, request.fallback_id()] {
    if paid.holds.any(hold => hold.id == new_id)
        or paid.charges.any(charge => charge.id == new_id) {
      return new_id
    }
  }

  first_repeat(paid.gift_cards.map(gift_card => gift_card.id))
    else first_repeat(paid.charges.map(charge => charge.id))
    else first_repeat(paid.holds.map(hold => hold.id))
}

fn first_repeat(ids: [Text]) -> Text? {
  claim (result is none) == are_distinct(ids)

  var seen = Set<Text>()
  for at, id in ids {
    invariant every other: Text { seen.has(other) == ids[..at].has(other) }

    if seen.has(id) { return id }
    seen.add(id)
  }

  none
}

spec fn has_distinct_ids(paid: Funding, request: EditRequest) -> Bool {
  every hold in paid.holds { hold.id != request.id and hold.id != request.fallback_id() }
    and every charge in paid.charges {
      charge.id != request.id and charge.id != request.fallback_id()
    }
    and are_distinct(paid.gift_cards.map(gift_card => gift_card.id))
    and are_distinct(paid.charges.map(charge => charge.id))
    and are_distinct(paid.holds.map(hold => hold.id))
}

spec fn are_distinct(ids: [Text]) -> Bool {
  every at, id in ids { not ids[..at].has(id) }
}
