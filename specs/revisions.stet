// The terms that the claims of `revise` are written in.
part of revisions

spec fn has_distinct_ids(paid: Funding, request: EditRequest) -> Bool {
  every hold in paid.holds { hold.id != request.id and hold.id != request.fallback_id() }
    and every charge in paid.charges {
      charge.id != request.id and charge.id != request.fallback_id()
    }
    and are_distinct(paid.gift_cards.map(gift_card => gift_card.id))
    and are_distinct(paid.charges.map(charge => charge.id))
    and are_distinct(paid.holds.map(hold => hold.id))
}

spec fn are_distinct(ids: [Text]) -> Bool {
  every at, id in ids { not ids[..at].has(id) }
}

// Unlike `keeps_discounts`, this doesn't go by the rules for coupons, so it shares no slip in them.
spec fn loses_no_discount(confirmed: Order, revised: Order, verdicts: [Verdict]) -> Bool {
  every at: LineId {
    if confirmed.line(at) is some(was) {
      revised.line(at) is some(line)
        and line.discount <= line.goods()
        and (line.discount == was.discount
          or (not confirmed.has_shipped(at.parcel)
            and (line.goods() != was.goods() or any verdict in verdicts {
              verdict.refusal is none and verdict.change.may_drop_coupon()
            })))
    }
  }
}

// The total is what the order costs, and what its funding is worth both now and when it ships.
internal spec fn is_covered(confirmation: Confirmation, now: Moment) -> Bool {
  order = confirmation.order
  confirmation.total == order.cost()
    and order.funding.cover(now) == order.cost()
    and order.funding.cover(ships_at(order, now)) == order.cost()
}

// The steps turn the old funding into the revised order's, by the rules for who pays first. A new
// hold or charge has the request's id.
spec fn pays_for_revised(revision: Revision, before: Funding, request: EditRequest) -> Bool {
  Confirmation { order, total, .. } = revision.revised
  terms = terms_for(order, request, revision.fallback.total)
  before.can_pay(total, ships_at(order, request.now))
    and adds_up(before, revision.requests, revision.reversals, total, terms)
    and books_agree(before, revision.requests, revision.reversals, order.funding, request.now)
    and keeps_priorities(before, order.funding, total, terms)
    and every step in revision.requests {
      step.action == :charge_gift_card or step.id == request.id
    }
}

// The plan covers the original order by the same rules as the revised one. It asks only the card,
// and only for what's uncovered.
spec fn covers_fallback(plan: Plan, fallback: Confirmation, request: EditRequest) -> Bool {
  before = fallback.order.funding
  terms = terms_for(fallback.order, request, fallback.total)
  covers(plan.funding, fallback.total, terms)
    and books_agree(before, plan.requests, plan.reversals, plan.funding, request.now)
    and keeps_priorities(before, plan.funding, fallback.total, terms)
    and has_true_expiries(plan.funding, before, request, request.fallback_id())
    and plan.funding.card == before.card
    and plan.requests.size == (if fallback.uncovered > 0 { 1 } else { 0 })
    and every step in plan.requests {
      before.card is not none
        and step.action != :charge_gift_card
        and step.id == request.fallback_id()
        and step.amount == fallback.uncovered
    }
}

// No hold is recorded as lasting longer than the bank keeps it, which the cover relies on.
spec fn has_true_expiries(
  after: Funding,
  before: Funding,
  request: EditRequest,
  new_id: Text,
) -> Bool {
  every hold in after.holds {
    hold.is_left_of(before.holds)
      or (hold.id == new_id
        and (hold.expires - request.now).micros() <= request.hold_hours * 3_600_000_000)
  }
}

// It gives its order's whole cost, and what the funding won't pay of that when the order ships.
spec fn has_true_sums(confirmation: Confirmation, now: Moment) -> Bool {
  Confirmation { order, total, cover_until, uncovered } = confirmation
  total == order.cost()
    and cover_until == ships_at(order, now)
    and uncovered == max(order.cost() - order.funding.cover(cover_until), 0)
}
