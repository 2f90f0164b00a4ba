// Makes a list of edits to an order, and accepts or refuses each in turn.
part specs/drafts, specs/verdicts, proofs/drafts

import json { Json }
import ./coupons {
  comes_from, coupon_objection, coupon_of, has_due_discount, has_sound_coupons, is_adjusted,
}
import ./edits { Edit, Refusal, date_objection, has_nothing_new, is_made, objection }
import ./funding { Funding }
import ./money { Amount, max_amount }
import ./orders {
  Address, Line, LineId, Order, Parcel, differs_only_in_tax, differs_only_in_tax_and_coupon,
  ships_at,
}
import ./pricing { charges_nothing_for_removed, differs_only_in_charges, is_priced, missing_rate }
import ./rates { Rates, Cache }

// The refusal is none if the edit was accepted.
pub data Verdict { change: Edit, refusal: Refusal? }

pub Verdict is Json {
  change as "edit"
  writes_null = true
}

// The order has the accepted edits, and still has its old funding.
pub data Draft { order: Order, verdicts: List<Verdict> }

pub fn draft(confirmed: Order, changes: [Edit], tables: Rates, now: Moment) -> Draft {
  proved require has_sound_coupons(confirmed)
  claim result.verdicts.map(verdict => verdict.change) == changes
  claim only_accepted_edits(confirmed, result.order, result.verdicts)
  claim respects_packing(confirmed, result.order)
  claim limits_free_items(confirmed, result.order)
  claim is_edited(confirmed, result.order, result.verdicts, tables)
  claim has_asked_date(confirmed, result.order, result.verdicts, now)
  claim if only_postpones(result.verdicts) { identical(result.order.parcels, confirmed.parcels) }
  claim if confirmed.cost() <= max_amount { are_fair(result.verdicts, confirmed, tables, now) }

  claim if confirmed.cost() <= max_amount { result.order.cost() <= max_amount }
  claim identical(result.order, confirmed)
    or confirmed.funding.can_pay(result.order.cost(), ships_at(result.order, now))
  claim identical(result.order, Order {
    ..confirmed,
    parcels: result.order.parcels,
    ships_by: last_date(result.verdicts, confirmed.ships_by),
  })

  var order = copy confirmed, verdicts = List<Verdict>(), cache = Cache()
  var scratch = Scratch { order: confirmed }
  for change in changes {
    // The order is always what the verdicts so far make of the confirmed one.
    invariant is_edited(confirmed, order, verdicts, tables)

    // All else is left alone.
    invariant only_accepted_edits(confirmed, order, verdicts) and respects_packing(confirmed, order)
    invariant identical(order, Order {
      ..confirmed,
      parcels: order.parcels,
      ships_by: order.ships_by,
    })

    invariant has_asked_date(confirmed, order, verdicts, now)

    // Each verdict so far was right when it was given.
    invariant if confirmed.cost() <= max_amount { are_fair(verdicts, confirmed, tables, now) }

    // The prover can find these two, but they make its search much shorter.
    invariant confirmed.cost() > max_amount or order.cost() <= max_amount
    invariant identical(order, confirmed)
      or confirmed.funding.can_pay(order.cost(), ships_at(order, now))

    proof edited_is_editable(confirmed, order, verdicts, tables)
    spec before = order
    var refusal: Refusal? = none
    make_edit(edit order, edit scratch, change, confirmed, tables, now, edit cache) catch reason {
      refusal = reason
    }

    verdict = Verdict { change, refusal }
    proof one_more_verdict(confirmed, before, order, verdicts, verdict, tables)
    proof one_more_left_alone(confirmed, before, order, verdicts, verdict, tables)
    proof if confirmed.cost() <= max_amount {
      one_more_fair(confirmed, before, verdicts, verdict, tables, now)
    }

    verdicts.push(verdict)
  }

  Draft { order, verdicts }
}

fn make_edit(
  edit order: Order,
  edit scratch: Scratch,
  change: Edit,
  confirmed: Order,
  tables: Rates,
  now: Moment,
  edit cache: Cache,
) fails Refusal {
  spec accepted = Verdict { change, refusal: none }

  proved require is_editable(order, confirmed, tables), tables.agree_with(cache)
  proved require scratch.follows(order)
  claim never panics
  claim tables.agree_with(cache) and scratch.follows(order)
  claim if fails { identical(order, old order) }
  claim if succeeds {
    order.cost() <= max_amount and order.funding.can_pay(order.cost(), ships_at(order, now))
  }

  claim if fails reason {
    is_fair_verdict(Verdict { change, refusal: reason }, old order, confirmed, tables, now)
  } else {
    is_fair_verdict(accepted, old order, confirmed, tables, now)
  }

  // Nobody is told that what they were confirmed is too many.
  claim if fails :over_max_quantity { asks_for_more(change, confirmed) }
  claim if succeeds {
    follows_verdict(accepted, old order, order, confirmed, tables)
  }

  claim if limits_free_items(confirmed, old order) { limits_free_items(confirmed, order) }

  match edits.propose(order, change, confirmed, tables, now, edit cache) {
    :parcel(id, parcel) => replace_parcel(
      edit order,
      edit scratch,
      id,
      parcel,
      change,
      confirmed,
      tables,
      now,
      edit cache,
    )
    :date(to) => {
      check_payable(order, to)
      order.ships_by = to
    }
  }
}

// Puts the edited parcel in the order, and works out the discounts, shipping and taxes that follow.
// Any of those can refuse the edit, so this is done on the scratch copy until it's accepted.
fn replace_parcel(
  edit order: Order,
  edit scratch: Scratch,
  id: Text,
  take parcel: Parcel,
  change: Edit,
  confirmed: Order,
  tables: Rates,
  now: Moment,
  edit cache: Cache,
) fails Refusal {
  spec until = ships_at(old order, now)

  proved require change.parcel_id() == id, is_allowed(change, order, confirmed, tables)
  proved require order.parcels.get(id) is some(was) and is_made(change, was, parcel)
  proved require is_editable(order, confirmed, tables), tables.agree_with(cache)
  proved require scratch.follows(order)
  claim never panics
  claim tables.agree_with(cache) and scratch.follows(order)
  claim if fails reason {
    identical(order, old order)
      and reason != :over_max_quantity
      and is_fair(change, reason, old order, confirmed, tables, until)
  }

  claim if succeeds { is_fair(change, none, old order, confirmed, tables, until) }
  claim if succeeds { why_unpayable(order.cost(), order.funding, until) is none }
  claim if succeeds { is_one_edit(change, old order, order, confirmed, tables) }

  scratch.catch_up(order)
  edit candidate = scratch.order
  candidate.parcels[id] = parcel
  scratch.stale.add(id)

  spec edited = candidate
  prove is_applied(change, order, edited)
  proof can_be_adjusted(change, order, edited, confirmed, tables)
  rediscounted = coupons.adjust(edit candidate, change, confirmed)
  scratch.stale.add_all(rediscounted)

  spec adjusted = candidate
  proof can_be_repriced(change, order, edited, adjusted, rediscounted, confirmed, tables)
  reprice_all(edit candidate, id, rediscounted, confirmed, tables, edit cache)
  proof is_fair_on_total(change, order, edited, adjusted, candidate, confirmed, tables, until)

  check_payable(candidate, candidate.cover_until(now))
  proof makes_one_edit(change, order, edited, adjusted, candidate, confirmed, tables)

  // This leaves the old order in `scratch`. It differs from the new one only in the parcels that
  // were just marked as stale, so the next `catch_up` still makes the two equal.
  swap(edit order, edit candidate)
}

// The funding has to last until this order ships, which may be later than the confirmed one would.
fn check_payable(order: Order, until: Moment) fails Refusal {
  claim never panics
  claim if why_unpayable(order.cost(), order.funding, until) is some(reason) {
    fails reason
  } else {
    succeeds
  }

  total = order.total() catch money.TooLarge(_) { fail :too_large }
  if order.funding.needs_card(total, until) { fail :needs_card }
}

// The edited parcel goes first, since a missing shipping row comes before a missing tax row.
fn reprice_all(
  edit order: Order,
  edited: Text,
  others: Set<Text>,
  confirmed: Order,
  tables: Rates,
  edit cache: Cache,
) fails Refusal {
  proved require is_priced_except(order, edited, others, confirmed, tables),
    tables.agree_with(cache)
  claim never panics
  claim tables.agree_with(cache)
  claim if fails reason {
    reason != :over_max_quantity and every until: Moment {
      is_fair_on_price(reason, old order, edited, confirmed, tables, until)
    }
  }

  claim if succeeds {
    why_unpriced(old order, edited, confirmed, tables) is none
      and is_repriced(old order, order, confirmed, tables)
  }

  claim has_same_frame(old order, order)
  claim every id: Text {
    id == edited or others.has(id) or identical(order.parcels.get(id), (old order).parcels.get(id))
  }

  order.parcels[edited] = repriced(order, edited, confirmed, tables, edit cache)
  for id in others {
    invariant tables.agree_with(cache) and order.parcels.size == (old order).parcels.size
    invariant every other: Text {
      if other == edited or (others.has(other) and not _rest.has(other)) {
        order.parcels.get(other) is some(priced)
          and is_price_of(priced, old order, other, confirmed, tables)
      } else {
        identical(order.parcels.get(other), (old order).parcels.get(other))
      }
    }

    if id == edited { continue }
    prove why_unpriced(order, id, confirmed, tables)
      == why_unpriced(old order, id, confirmed, tables)
    order.parcels[id] = repriced(order, id, confirmed, tables, edit cache)
  }
}

fn repriced(order: Order, id: Text, confirmed: Order, tables: Rates, edit cache: Cache) -> Parcel
    fails Refusal {
  proved require can_be_priced(order, id, confirmed), tables.agree_with(cache)
  claim never panics
  claim tables.agree_with(cache)
  claim if why_unpriced(order, id, confirmed, tables) is some(reason) {
    fails reason
  } else {
    succeeds
  }

  claim if succeeds { is_price_of(result, order, id, confirmed, tables) }

  pricing.repriced(
    order.parcels[id],
    confirmed.parcels[id],
    tables,
    edit cache,
  ) catch money.TooLarge(_) {
    fail :too_large
  }
}

// A second copy of the order, on which each edit is tried. It's kept from one edit to the next, so
// that only the parcels that an edit touches have to be copied. `stale` has the ids of those that
// may differ from the order's, whether the last edit was accepted or refused.
data Scratch { order: Order, stale: Set<Text> = Set() }

fn Scratch.catch_up(edit self, order: Order) {
  proved require @follows(order)
  claim never panics
  claim @follows(order) and @stale.is_empty() and @order.ships_by == order.ships_by

  for id in @stale { @order.parcels[id] = order.parcels[id] }
  @stale.clear()
  @order.ships_by = order.ships_by
}
