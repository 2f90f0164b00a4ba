// Makes a list of edits to an order, and accepts or refuses each in turn.
part proofs/drafts

import json { Json }
import ./coupons {
  comes_from, coupon_objection, coupon_of, has_due_discount, has_sound_coupons, is_adjusted,
}
import ./edits { Edit, Refusal, date_objection, is_made, objection }
import ./funding { Funding }
import ./money { Amount, max_amount }
import ./orders { Address, Line, LineId, Order, Parcel, ships_at }
import ./payments { Terms }
import ./pricing { charges_nothing_for_removed, differs_only_in_charges, is_priced, missing_rate }
import ./rates { Rates, Cache }

// The refusal is none if the edit was accepted.
pub data Verdict { change: Edit, refusal: Refusal? }

pub Verdict is Json {
  change as "edit"
  writes_null = true
}

// The order has the accepted edits, and still has its old funding.
pub data Draft { order: Order, verdicts: List<Verdict> }

pub fn draft(confirmed: Order, changes: [Edit], tables: Rates, terms: Terms) -> Draft {
  proved require has_sound_coupons(confirmed)
  claim result.verdicts.map(verdict => verdict.change) == changes
  claim only_accepted_edits(confirmed, result.order, result.verdicts)
  claim respects_packing(confirmed, result.order)
  claim limits_free_items(confirmed, result.order)
  claim is_edited(confirmed, result.order, result.verdicts, tables)
  claim has_asked_date(confirmed, result.order, result.verdicts, terms.now)
  claim if only_postpones(result.verdicts) { identical(result.order.parcels, confirmed.parcels) }
  claim if confirmed.cost() <= max_amount {
    are_fair(result.verdicts, confirmed, tables, terms.now)
  }

  claim if confirmed.cost() <= max_amount { result.order.cost() <= max_amount }
  claim identical(result.order, confirmed)
    or confirmed.funding.can_pay(result.order.cost(), ships_at(result.order, terms.now))
  claim identical(result.order, Order {
    ..confirmed,
    parcels: result.order.parcels,
    ships_by: last_date(result.verdicts, confirmed.ships_by),
  })

  var order = copy confirmed, verdicts = List<Verdict>(), cache = Cache()
  var scratch = Scratch { order: confirmed }
  for change in changes {
    // The order is always what the verdicts so far make of the confirmed one.
    invariant is_edited(confirmed, order, verdicts, tables)
    invariant only_accepted_edits(confirmed, order, verdicts) and respects_packing(confirmed, order)
    invariant identical(order, Order {
      ..confirmed,
      parcels: order.parcels,
      ships_by: order.ships_by,
    })

    invariant has_asked_date(confirmed, order, verdicts, terms.now)

    // Each verdict so far was right when it was given.
    invariant if confirmed.cost() <= max_amount { are_fair(verdicts, confirmed, tables, terms.now) }

    // The prover can find these two, but they make its search much shorter.
    invariant confirmed.cost() > max_amount or order.cost() <= max_amount
    invariant identical(order, confirmed)
      or confirmed.funding.can_pay(order.cost(), ships_at(order, terms.now))

    proof edited_is_editable(confirmed, order, verdicts, tables)
    spec before = order
    var refusal: Refusal? = none
    {
      if change is :postpone(new) {
        postpone(edit order, new.to, confirmed, terms)
      } else {
        make_edit(edit order, edit scratch, change, confirmed, tables, terms, edit cache)
      }
    } catch reason {
      refusal = reason
    }

    verdict = Verdict { change, refusal }
    proof one_more_verdict(confirmed, before, order, verdicts, verdict, tables)
    proof one_more_left_alone(confirmed, before, order, verdicts, verdict, tables)
    proof if confirmed.cost() <= max_amount {
      one_more_fair(confirmed, before, verdicts, verdict, tables, terms.now)
    }

    verdicts.push(verdict)
  }

  Draft { order, verdicts }
}

// The date is the confirmed one, or else a later one that was asked for, is still to come and is
// within the limit.
spec fn has_asked_date(confirmed: Order, order: Order, verdicts: [Verdict], now: Moment) -> Bool {
  order.ships_by == confirmed.ships_by
    or (0s < order.ships_by - max(confirmed.ships_by, now) <= 180 * 24h
      and any verdict in verdicts {
        verdict.change is :postpone(new) and new.to == order.ships_by
      })
}

pub spec fn only_postpones(verdicts: [Verdict]) -> Bool {
  every verdict in verdicts {
    verdict.refusal is not none or verdict.change is :postpone(_)
  }
}

// A parcel that no accepted edit names is as it was, unless one of its coupons was given up. So is
// such a line, apart from its tax and what `keeps_discounts` allows.
pub spec fn only_accepted_edits(before: Order, after: Order, verdicts: [Verdict]) -> Bool {
  after.parcels.size == before.parcels.size and every id, was in before.parcels {
    after.parcels.get(id) is some(parcel)
      and (identical(parcel, was) or any verdict in verdicts {
        verdict.edited(id) or any _, line in was.lines { verdict.may_give_up(line, before) }
      })
      and every line: Text {
        same_goods(was, parcel, line)
          or any verdict in verdicts { verdict.edited(id) and verdict.change.names_line(line) }
      }
  }
}

// Both parcels have that line, and it differs at most in its tax, coupon and discount, or else
// neither has it.
spec fn same_goods(a: Parcel, b: Parcel, line_id: Text) -> Bool {
  first = a.lines.get(line_id) else return not b.lines.has(line_id)
  b.lines.get(line_id) is some(second) and is_same_choice(first, second)
}

spec fn is_same_choice(a: Line, b: Line) -> Bool {
  identical(b.undiscounted(), Line { ..a.undiscounted(), tax: b.tax })
}

// Each line keeps its coupon, and has the discount that's due, which is the confirmed one if it
// isn't changed. Or else it hasn't shipped, and the shopper agreed to give that coupon up.
spec fn keeps_discounts(confirmed: Order, order: Order, verdicts: [Verdict]) -> Bool {
  every at: LineId {
    if confirmed.line(at) is some(was) {
      order.line(at) is some(line)
        and if line.coupon == was.coupon {
          has_due_discount(line, was, confirmed.coupons)
        } else {
          line.coupon is none
            and not confirmed.has_shipped(at.parcel)
            and any verdict in verdicts { verdict.may_give_up(was, confirmed) }
        }
    }
  }
}

// Each parcel is what the accepted edits ask for, with the discounts, shipping and taxes that are
// due on that. So is the date.
pub spec fn is_edited(confirmed: Order, order: Order, verdicts: [Verdict], tables: Rates) -> Bool {
  every id: Text { order.parcels.has(id) == confirmed.parcels.has(id) }
    and every id, was in confirmed.parcels {
      order.parcels.get(id) is some(parcel)
        and is_as_asked(parcel, id, was, verdicts)
        and is_priced(parcel, was, tables)
        and charges_nothing_for_removed(parcel, was)
    }
    and keeps_discounts(confirmed, order, verdicts)
    and identical(order.coupons, confirmed.coupons)
    and has_sound_coupons(order)
    and order.ships_by == last_date(verdicts, confirmed.ships_by)
}

// The address, and each item's size and quantity, are the last that were asked for and accepted.
// Each size costs and weighs what it did when it was confirmed, and only the charges differ
// otherwise.
spec fn is_as_asked(parcel: Parcel, id: Text, was: Parcel, verdicts: [Verdict]) -> Bool {
  parcel.status == was.status
    and parcel.service == was.service
    and parcel.address == last_address(verdicts, id, was.address)
    and every line_id: Text { parcel.lines.has(line_id) == was.lines.has(line_id) }
    and every line_id, first in was.lines {
      parcel.lines.get(line_id) is some(line)
        and line.size == last_size(verdicts, id, line_id, first.size)
        and line.quantity == last_quantity(verdicts, id, line_id, first.quantity)
        and line.is_same_product(first)
    }
}

pub spec fn last_date(verdicts: [Verdict], confirmed: Moment) -> Moment {
  last = verdicts.last() else return confirmed
  if last.refusal is none and last.change is :postpone(new) { return new.to }
  last_date(verdicts[..verdicts.size - 1], confirmed)
}

spec fn last_address(verdicts: [Verdict], id: Text, confirmed: Address) -> Address {
  last = verdicts.last() else return confirmed
  if last.refusal is none and last.change is :address(new) and new.parcel == id { return new.to }
  last_address(verdicts[..verdicts.size - 1], id, confirmed)
}

spec fn last_size(verdicts: [Verdict], id: Text, line_id: Text, confirmed: Text) -> Text {
  last = verdicts.last() else return confirmed
  if last.refusal is none
      and last.change is :size(new)
      and new.parcel == id
      and new.line == line_id {
    return new.to
  }

  last_size(verdicts[..verdicts.size - 1], id, line_id, confirmed)
}

spec fn last_quantity(verdicts: [Verdict], id: Text, line_id: Text, confirmed: u32) -> u32 {
  last = verdicts.last() else return confirmed
  if last.refusal is none
      and last.change is :quantity(new)
      and new.parcel == id
      and new.line == line_id {
    return new.to
  }

  last_quantity(verdicts[..verdicts.size - 1], id, line_id, confirmed)
}

// Each verdict is the right one for the order as the earlier accepted edits left it.
pub spec fn are_fair(verdicts: [Verdict], confirmed: Order, tables: Rates, now: Moment) -> Bool {
  every at, verdict in verdicts {
    any order: Order {
      identical(order.funding, confirmed.funding)
        and is_edited(confirmed, order, verdicts[..at], tables)
        and is_fair_verdict(verdict, order, confirmed, tables, now)
    }
  }
}

spec fn is_fair_verdict(
  verdict: Verdict,
  order: Order,
  confirmed: Order,
  tables: Rates,
  now: Moment,
) -> Bool {
  if verdict.change is :postpone(new) {
    verdict.refusal == why_not_postponed(order, new.to, confirmed, now)
  } else {
    is_fair(verdict.change, verdict.refusal, order, confirmed, tables, ships_at(order, now))
  }
}

spec fn why_not_postponed(order: Order, to: Moment, confirmed: Order, now: Moment) -> Refusal? {
  date_objection(confirmed, to, now) else why_unpayable(order.cost(), order.funding, to)
}

// The refusal is the first reason that there is against a parcel's edit, or none if there's none.
spec fn is_fair(
  change: Edit,
  refusal: Refusal?,
  order: Order,
  confirmed: Order,
  tables: Rates,
  until: Moment,
) -> Bool {
  opaque
  id = change.parcel_id() else return false
  parcel = order.parcels.get(id) else return refusal == :no_such_parcel
  was = confirmed.parcels.get(id) else return false
  if objection(parcel, change, was, confirmed.coupons, tables) is some(reason) {
    return refusal == reason
  }

  any edited: Order {
    is_applied(change, order, edited)
      and if coupon_objection(edited, change, confirmed) is some(reason) {
        refusal == reason
      } else {
        any adjusted: Order {
          is_adjusted(edited, adjusted, change, confirmed)
            and is_fair_on_price(refusal, adjusted, id, confirmed, tables, until)
        }
      }
  }
}

// The edit is made to the parcel that it names, and all else is as it was.
spec fn is_applied(change: Edit, before: Order, after: Order) -> Bool {
  id = change.parcel_id() else return false
  identical(after, Order { ..before, parcels: after.parcels })
    and after.parcels.size == before.parcels.size
    and every other: Text {
      other == id or identical(after.parcels.get(other), before.parcels.get(other))
    }
    and before.parcels.get(id) is some(parcel)
    and after.parcels.get(id) is some(edited)
    and is_made(change, parcel, edited)
}

// The reasons that are left are the edited parcel's, then any other's, and then the total's.
spec fn is_fair_on_price(
  refusal: Refusal?,
  order: Order,
  edited: Text,
  confirmed: Order,
  tables: Rates,
  until: Moment,
) -> Bool {
  opaque
  if why_unpriced(order, edited, confirmed, tables) is some(reason) { return refusal == reason }
  (refusal is not none and any id: Text { why_unpriced(order, id, confirmed, tables) == refusal })
    or any priced: Order {
      is_repriced(order, priced, confirmed, tables)
        and refusal == why_unpayable(priced.cost(), order.funding, until)
    }
}

spec fn why_unpriced(order: Order, id: Text, confirmed: Order, tables: Rates) -> Refusal? {
  parcel = try order.parcels.get(id)
  was = try confirmed.parcels.get(id)
  if parcel.goods() > max_amount { :too_large } else { missing_rate(parcel, was, tables) }
}

// Each parcel has the shipping and taxes that are due, and all else is as it was.
spec fn is_repriced(before: Order, after: Order, confirmed: Order, tables: Rates) -> Bool {
  identical(after, Order { ..before, parcels: after.parcels })
    and after.parcels.size == before.parcels.size
    and is_all_priced(after, confirmed, tables)
    and every id: Text {
      if before.parcels.get(id) is some(parcel) {
        after.parcels.get(id) is some(priced) and differs_only_in_charges(parcel, priced)
      } else {
        not after.parcels.has(id)
      }
    }
}

spec fn is_all_priced(order: Order, confirmed: Order, tables: Rates) -> Bool {
  every id: Text {
    if order.parcels.get(id) is some(parcel) {
      confirmed.parcels.get(id) is some(was) and has_due_charges(parcel, was, tables)
    }
  }
}

spec fn has_due_charges(parcel: Parcel, was: Parcel, tables: Rates) -> Bool {
  opaque
  is_priced(parcel, was, tables) and charges_nothing_for_removed(parcel, was)
}

spec fn why_unpayable(total: Amount, paid: Funding, until: Moment) -> Refusal? {
  if total > max_amount { return :too_large }
  if paid.can_pay(total, until) { none } else { :needs_card }
}

spec fn Verdict.edited(self, parcel_id: Text) -> Bool {
  @refusal is none and @change.parcel_id() == parcel_id
}

// It accepted an edit with `drop_coupon`, to a line that was confirmed with the same coupon as this
// one.
spec fn Verdict.may_give_up(self, line: Line, confirmed: Order) -> Bool {
  @refusal is none
    and @change.may_drop_coupon()
    and line.coupon is not none
    and line.coupon == coupon_of(@change, confirmed)
}

// Whatever was asked, a shipped parcel is as it was, and so are a packed parcel's items.
pub spec fn respects_packing(before: Order, after: Order) -> Bool {
  every id, was in before.parcels {
    after.parcels.get(id) is some(parcel) and parcel.status == was.status and match was.status {
      :shipped => identical(parcel, was)
      :packed => every line: Text { same_goods(was, parcel, line) }
      :unpacked => true
    }
  }
}

// There's no more of a free item than was confirmed, or than the retailer allows, which is one
// unless it says otherwise.
pub spec fn limits_free_items(confirmed: Order, order: Order) -> Bool {
  every at: LineId {
    if confirmed.line(at) is some(was) and was.is_free(confirmed.coupons) {
      order.line(at) is some(line) and line.quantity <= max(was.quantity, was.max_quantity else 1)
    }
  }
}

spec fn asks_for_more(change: Edit, confirmed: Order) -> Bool {
  change is :quantity(new)
    and confirmed.parcels.get(new.parcel) is some(parcel)
    and parcel.lines.get(new.line) is some(line)
    and new.to > line.quantity
}

fn postpone(edit order: Order, to: Moment, confirmed: Order, terms: Terms) fails Refusal {
  spec refusal = why_not_postponed(old order, to, confirmed, terms.now)

  claim never panics
  claim if refusal is some(reason) { fails reason } else { succeeds }
  claim identical(order, if fails { old order } else { Order { ..old order, ships_by: to } })

  edits.check_date(confirmed, to, terms.now)
  check_payable(order, to, terms)
  order.ships_by = to
}

// The funding has to last until this order ships, which may be later than the supplied one would.
fn check_payable(order: Order, until: Moment, terms: Terms) fails Refusal {
  proved require terms.now <= until
  claim never panics
  claim if why_unpayable(order.cost(), order.funding, until) is some(reason) {
    fails reason
  } else {
    succeeds
  }

  total = order.total() catch money.TooLarge(_) { fail :too_large }
  own_terms = Terms { ..terms, cover_until: until }
  if payments.plan(order.funding, total, own_terms) is none { fail :needs_card }
}

// A second copy of the order, on which each edit is tried. It's kept from one edit to the next, so
// that only the parcels that an edit touches have to be copied.
data Scratch { order: Order, stale: Set<Text> = Set() }

fn Scratch.catch_up(edit self, order: Order) {
  proved require @follows(order)
  claim never panics
  claim @follows(order) and @stale.is_empty() and @order.ships_by == order.ships_by

  for id in @stale { @order.parcels[id] = order.parcels[id] }
  @stale.clear()
  @order.ships_by = order.ships_by
}

// Makes an edit that names a parcel.
fn make_edit(
  edit order: Order,
  edit scratch: Scratch,
  change: Edit,
  confirmed: Order,
  tables: Rates,
  terms: Terms,
  edit cache: Cache,
) fails Refusal {
  spec until = ships_at(old order, terms.now)

  proved require change is not :postpone(_)
  proved require is_editable(order, confirmed, tables), tables.agree_with(cache)
  proved require scratch.follows(order)
  claim never panics
  claim tables.agree_with(cache) and scratch.follows(order)
  claim if fails { identical(order, old order) }
  claim if succeeds {
    order.cost() <= max_amount and order.funding.can_pay(order.cost(), until)
  }

  claim if fails reason {
    is_fair(change, reason, old order, confirmed, tables, until)
  } else {
    is_fair(change, none, old order, confirmed, tables, until)
  }

  // Nobody is told that what they were confirmed is too many.
  claim if fails :over_max_quantity { asks_for_more(change, confirmed) }
  claim if succeeds { is_one_edit(change, old order, order, confirmed, tables) }
  claim if limits_free_items(confirmed, old order) { limits_free_items(confirmed, order) }

  id = change.parcel_id() else panic("only a postponement names no parcel")
  scratch.catch_up(order)
  edit candidate = scratch.order
  candidate.parcels[id] = edited_parcel(order, id, change, confirmed, tables, edit cache)
  scratch.stale.add(id)

  spec edited = candidate
  prove is_applied(change, order, edited)
  proof can_be_adjusted(change, order, edited, confirmed, tables)
  rediscounted = coupons.adjust(edit candidate, change, confirmed)
  scratch.stale.add_all(rediscounted)

  spec adjusted = candidate
  proof can_be_repriced(change, order, edited, adjusted, rediscounted, confirmed, tables)
  reprice_all(edit candidate, id, rediscounted, confirmed, tables, edit cache)
  proof is_fair_on_total(change, order, edited, adjusted, candidate, confirmed, tables, until)

  check_payable(candidate, candidate.cover_until(terms.now), terms)
  proof makes_one_edit(change, order, edited, adjusted, candidate, confirmed, tables)
  swap(edit order, edit candidate)
}

fn edited_parcel(
  order: Order,
  id: Str,
  change: Edit,
  confirmed: Order,
  tables: Rates,
  edit cache: Cache,
) -> Parcel fails Refusal {
  proved require has_nothing_new(order, confirmed), change.parcel_id() == id
  proved require tables.agree_with(cache)
  claim never panics
  claim tables.agree_with(cache)
  claim if succeeds {
    is_allowed(change, order, confirmed, tables) and is_made(change, order.parcels[id], result)
  }

  claim if fails reason {
    every until: Moment { is_fair(change, reason, order, confirmed, tables, until) }
  }

  claim if fails :over_max_quantity { asks_for_more(change, confirmed) }

  parcel = order.parcels.get(id) else fail :no_such_parcel
  was = confirmed.parcels.get(id) else panic("no edit adds a parcel")
  edits.applied(parcel, change, was, confirmed.coupons, tables, edit cache)
}

// The edited parcel goes first, since a missing shipping row comes before a missing tax row.
fn reprice_all(
  edit order: Order,
  edited: Text,
  others: Set<Text>,
  confirmed: Order,
  tables: Rates,
  edit cache: Cache,
) fails Refusal {
  proved require is_priced_except(order, edited, others, confirmed, tables),
    tables.agree_with(cache)
  claim never panics
  claim tables.agree_with(cache)
  claim if fails reason {
    reason != :over_max_quantity and every until: Moment {
      is_fair_on_price(reason, old order, edited, confirmed, tables, until)
    }
  }

  claim if succeeds {
    why_unpriced(old order, edited, confirmed, tables) is none
      and is_repriced(old order, order, confirmed, tables)
  }

  claim has_same_frame(old order, order)
  claim every id: Text {
    id == edited or others.has(id) or identical(order.parcels.get(id), (old order).parcels.get(id))
  }

  order.parcels[edited] = repriced(order, edited, confirmed, tables, edit cache)
  for id in others {
    invariant tables.agree_with(cache) and order.parcels.size == (old order).parcels.size
    invariant every other: Text {
      if other == edited or (others.has(other) and not _rest.has(other)) {
        order.parcels.get(other) is some(priced)
          and is_price_of(priced, old order, other, confirmed, tables)
      } else {
        identical(order.parcels.get(other), (old order).parcels.get(other))
      }
    }

    if id == edited { continue }
    prove why_unpriced(order, id, confirmed, tables)
      == why_unpriced(old order, id, confirmed, tables)
    order.parcels[id] = repriced(order, id, confirmed, tables, edit cache)
  }
}

fn repriced(order: Order, id: Text, confirmed: Order, tables: Rates, edit cache: Cache) -> Parcel
    fails Refusal {
  proved require can_be_priced(order, id, confirmed), tables.agree_with(cache)
  claim never panics
  claim tables.agree_with(cache)
  claim if why_unpriced(order, id, confirmed, tables) is some(reason) {
    fails reason
  } else {
    succeeds
  }

  claim if succeeds { is_price_of(result, order, id, confirmed, tables) }

  pricing.repriced(
    order.parcels[id],
    confirmed.parcels[id],
    tables,
    edit cache,
  ) catch money.TooLarge(_) {
    fail :too_large
  }
}
