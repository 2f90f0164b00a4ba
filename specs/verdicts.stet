// Says which verdict is the right one for each edit.
part of drafts

// Each verdict is the right one for the order as the earlier accepted edits left it.
pub spec fn are_fair(verdicts: [Verdict], confirmed: Order, tables: Rates, now: Moment) -> Bool {
  every at, verdict in verdicts {
    any order: Order {
      identical(order.funding, confirmed.funding)
        and is_edited(confirmed, order, verdicts[..at], tables)
        and is_fair_verdict(verdict, order, confirmed, tables, now)
    }
  }
}

spec fn is_fair_verdict(
  verdict: Verdict,
  order: Order,
  confirmed: Order,
  tables: Rates,
  now: Moment,
) -> Bool {
  if verdict.change is :postpone(new) {
    verdict.refusal == why_not_postponed(order, new.to, confirmed, now)
  } else {
    is_fair(verdict.change, verdict.refusal, order, confirmed, tables, ships_at(order, now))
  }
}

spec fn why_not_postponed(order: Order, to: Moment, confirmed: Order, now: Moment) -> Refusal? {
  date_objection(confirmed, to, now) else why_unpayable(order.cost(), order.funding, to)
}

// The refusal is the first reason that there is against a parcel's edit, or none if there's none.
spec fn is_fair(
  change: Edit,
  refusal: Refusal?,
  order: Order,
  confirmed: Order,
  tables: Rates,
  until: Moment,
) -> Bool {
  opaque
  id = change.parcel_id() else return false
  parcel = order.parcels.get(id) else return refusal == :no_such_parcel
  was = confirmed.parcels.get(id) else return false
  if objection(parcel, change, was, confirmed.coupons, tables) is some(reason) {
    return refusal == reason
  }

  any edited: Order {
    is_applied(change, order, edited)
      and if coupon_objection(edited, change, confirmed) is some(reason) {
        refusal == reason
      } else {
        any adjusted: Order {
          is_adjusted(edited, adjusted, change, confirmed)
            and is_fair_on_price(refusal, adjusted, id, confirmed, tables, until)
        }
      }
  }
}

// The edit is made to the parcel that it names, and all else is as it was.
spec fn is_applied(change: Edit, before: Order, after: Order) -> Bool {
  id = change.parcel_id() else return false
  identical(after, Order { ..before, parcels: after.parcels })
    and after.parcels.size == before.parcels.size
    and every other: Text {
      other == id or identical(after.parcels.get(other), before.parcels.get(other))
    }
    and before.parcels.get(id) is some(parcel)
    and after.parcels.get(id) is some(edited)
    and is_made(change, parcel, edited)
}

// The reasons that are left are the edited parcel's, then any other's, and then the total's.
spec fn is_fair_on_price(
  refusal: Refusal?,
  order: Order,
  edited: Text,
  confirmed: Order,
  tables: Rates,
  until: Moment,
) -> Bool {
  opaque
  if why_unpriced(order, edited, confirmed, tables) is some(reason) { return refusal == reason }
  (refusal is not none and any id: Text { why_unpriced(order, id, confirmed, tables) == refusal })
    or any priced: Order {
      is_repriced(order, priced, confirmed, tables)
        and refusal == why_unpayable(priced.cost(), order.funding, until)
    }
}

spec fn why_unpriced(order: Order, id: Text, confirmed: Order, tables: Rates) -> Refusal? {
  parcel = try order.parcels.get(id)
  was = try confirmed.parcels.get(id)
  if parcel.goods() > max_amount { :too_large } else { missing_rate(parcel, was, tables) }
}

// Each parcel has the shipping and taxes that are due, and all else is as it was.
spec fn is_repriced(before: Order, after: Order, confirmed: Order, tables: Rates) -> Bool {
  identical(after, Order { ..before, parcels: after.parcels })
    and after.parcels.size == before.parcels.size
    and is_all_priced(after, confirmed, tables)
    and every id: Text {
      if before.parcels.get(id) is some(parcel) {
        after.parcels.get(id) is some(priced) and differs_only_in_charges(parcel, priced)
      } else {
        not after.parcels.has(id)
      }
    }
}

spec fn is_all_priced(order: Order, confirmed: Order, tables: Rates) -> Bool {
  every id: Text {
    if order.parcels.get(id) is some(parcel) {
      confirmed.parcels.get(id) is some(was) and has_due_charges(parcel, was, tables)
    }
  }
}

spec fn has_due_charges(parcel: Parcel, was: Parcel, tables: Rates) -> Bool {
  opaque
  is_priced(parcel, was, tables) and charges_nothing_for_removed(parcel, was)
}

spec fn why_unpayable(total: Amount, paid: Funding, until: Moment) -> Refusal? {
  if total > max_amount { return :too_large }
  if paid.can_pay(total, until) { none } else { :needs_card }
}

spec fn asks_for_more(change: Edit, confirmed: Order) -> Bool {
  change is :quantity(new)
    and confirmed.parcels.get(new.parcel) is some(parcel)
    and parcel.lines.get(new.line) is some(line)
    and new.to > line.quantity
}
