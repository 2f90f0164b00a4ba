// Makes a list of edits to an order, and accepts or refuses each in turn.
part proofs/drafts

import json { Json }
import ./coupons
import ./edits { Edit, Refusal, is_made, objection }
import ./funding { Funding }
import ./money { Amount, max_amount }
import ./orders { Address, Order, Parcel }
import ./payments { Terms }
import ./pricing {
  charges_nothing_for_removed, differs_only_in_charges, is_priced, missing_rate, same_item,
}
import ./rates { Rates, TaxCache }

// The refusal is none if the edit was accepted.
pub data Verdict { change: Edit, refusal: Refusal? }

pub Verdict is Json {
  change as "edit"
  writes_null = true
}

// The order has the accepted edits, and still has its old funding.
pub data Draft { order: Order, verdicts: List<Verdict> }

pub fn draft(confirmed: Order, changes: [Edit], tables: Rates, terms: Terms) -> Draft {
  claim result.verdicts.map(verdict => verdict.change) == changes
  claim only_accepted_edits(confirmed, result.order, result.verdicts)
  claim respects_packing(confirmed, result.order)
  claim is_edited(confirmed, result.order, result.verdicts, tables)
  claim if confirmed.cost() <= max_amount {
    are_fair(result.verdicts, confirmed, tables, terms.cover_until)
  }

  claim if confirmed.cost() <= max_amount { result.order.cost() <= max_amount }
  claim identical(result.order, confirmed)
    or confirmed.funding.can_pay(result.order.cost(), terms.cover_until)
  claim identical(result.order, Order { ..confirmed, parcels: result.order.parcels })

  var order = copy confirmed, verdicts = List<Verdict>(), cache: TaxCache = Map()
  for change in changes {
    invariant is_edited(confirmed, order, verdicts, tables)
    invariant identical(order, Order { ..confirmed, parcels: order.parcels })
    invariant if confirmed.cost() <= max_amount {
      are_fair(verdicts, confirmed, tables, terms.cover_until)
    }

    // The prover can find these three, but they make its search much shorter.
    invariant has_nothing_new(order, confirmed)
    invariant confirmed.cost() > max_amount or order.cost() <= max_amount
    invariant identical(order, confirmed)
      or confirmed.funding.can_pay(order.cost(), terms.cover_until)

    spec before = order
    var refusal: Refusal? = none
    make_edit(edit order, change, confirmed, tables, terms, edit cache) catch reason {
      refusal = reason
    }

    verdict = Verdict { change, refusal }
    proof one_more_verdict(confirmed, before, order, verdicts, verdict, tables)
    proof if confirmed.cost() <= max_amount {
      one_more_fair(confirmed, before, verdicts, verdict, tables, terms.cover_until)
    }

    verdicts.push(verdict)
  }

  Draft { order, verdicts }
}

// A parcel that no accepted edit names is as it was, and so is such a line, apart from its tax.
pub spec fn only_accepted_edits(before: Order, after: Order, verdicts: [Verdict]) -> Bool {
  after.parcels.size == before.parcels.size and every id, was in before.parcels {
    after.parcels.get(id) is some(parcel)
      and (identical(parcel, was) or any verdict in verdicts { verdict.edited(id) })
      and every line: Text {
        same_item(was, parcel, line)
          or any verdict in verdicts { verdict.edited(id) and verdict.change.names_line(line) }
      }
  }
}

// Each parcel is what the accepted edits ask for, with the shipping and taxes that are due on that.
pub spec fn is_edited(confirmed: Order, order: Order, verdicts: [Verdict], tables: Rates) -> Bool {
  every id: Text { order.parcels.has(id) == confirmed.parcels.has(id) }
    and every id, was in confirmed.parcels {
      order.parcels.get(id) is some(parcel)
        and is_as_asked(parcel, id, was, verdicts)
        and is_priced(parcel, was, tables)
        and charges_nothing_for_removed(parcel, was)
    }
}

// The address, and each item's size and quantity, are the last that were asked for and accepted.
// Each size costs and weighs what it did when it was confirmed, and only the charges differ
// otherwise.
spec fn is_as_asked(parcel: Parcel, id: Text, was: Parcel, verdicts: [Verdict]) -> Bool {
  parcel.status == was.status
    and parcel.service == was.service
    and parcel.address == last_address(verdicts, id, was.address)
    and every line_id: Text { parcel.lines.has(line_id) == was.lines.has(line_id) }
    and every line_id, first in was.lines {
      parcel.lines.get(line_id) is some(line)
        and line.size == last_size(verdicts, id, line_id, first.size)
        and line.quantity == last_quantity(verdicts, id, line_id, first.quantity)
        and line.is_same_product(first)
    }
}

spec fn last_address(verdicts: [Verdict], id: Text, confirmed: Address) -> Address {
  last = verdicts.last() else return confirmed
  if last.refusal is none and last.change is :address(new) and new.parcel == id { return new.to }
  last_address(verdicts[..verdicts.size - 1], id, confirmed)
}

spec fn last_size(verdicts: [Verdict], id: Text, line_id: Text, confirmed: Text) -> Text {
  last = verdicts.last() else return confirmed
  if last.refusal is none
      and last.change is :size(new)
      and new.parcel == id
      and new.line == line_id {
    return new.to
  }

  last_size(verdicts[..verdicts.size - 1], id, line_id, confirmed)
}

spec fn last_quantity(verdicts: [Verdict], id: Text, line_id: Text, confirmed: u32) -> u32 {
  last = verdicts.last() else return confirmed
  if last.refusal is none
      and last.change is :quantity(new)
      and new.parcel == id
      and new.line == line_id {
    return new.to
  }

  last_quantity(verdicts[..verdicts.size - 1], id, line_id, confirmed)
}

// Each verdict is the right one for the order as the earlier accepted edits left it.
pub spec fn are_fair(verdicts: [Verdict], confirmed: Order, tables: Rates, until: Moment) -> Bool {
  every at, verdict in verdicts {
    any order: Order {
      identical(order.funding, confirmed.funding)
        and is_edited(confirmed, order, verdicts[..at], tables)
        and is_fair(verdict.change, verdict.refusal, order, confirmed, tables, until)
    }
  }
}

// The refusal is the first reason that there is against the edit, and is none if there's no reason.
spec fn is_fair(
  change: Edit,
  refusal: Refusal?,
  order: Order,
  confirmed: Order,
  tables: Rates,
  until: Moment,
) -> Bool {
  opaque
  parcel = order.parcels.get(change.parcel_id()) else return refusal == :no_such_parcel
  was = confirmed.parcels.get(change.parcel_id()) else return false
  if objection(parcel, change, was, tables) is some(reason) { return refusal == reason }

  any edited: Parcel {
    is_made(change, parcel, edited)
      and if edited.goods() > max_amount {
        refusal == :too_large
      } else if missing_rate(edited, was, tables) is some(reason) {
        refusal == reason
      } else {
        any priced: Parcel {
          differs_only_in_charges(edited, priced)
            and is_priced(priced, was, tables)
            and refusal
              == why_unpayable(order.cost() - parcel.cost() + priced.cost(), order.funding, until)
        }
      }
  }
}

spec fn why_unpayable(total: Amount, paid: Funding, until: Moment) -> Refusal? {
  if total > max_amount { return :too_large }
  if paid.can_pay(total, until) { none } else { :needs_card }
}

spec fn Verdict.edited(self, parcel_id: Text) -> Bool {
  @refusal is none and @change.parcel_id() == parcel_id
}

// Whatever was asked, a shipped parcel is as it was, and so are a packed parcel's items.
pub spec fn respects_packing(before: Order, after: Order) -> Bool {
  every id, was in before.parcels {
    after.parcels.get(id) is some(parcel) and parcel.status == was.status and match was.status {
      :shipped => identical(parcel, was)
      :packed => every line: Text { same_item(was, parcel, line) }
      :unpacked => true
    }
  }
}

spec fn asks_for_more(change: Edit, confirmed: Order) -> Bool {
  change is :quantity(new)
    and confirmed.parcels.get(new.parcel) is some(parcel)
    and parcel.lines.get(new.line) is some(line)
    and new.to > line.quantity
}

fn make_edit(
  edit order: Order,
  change: Edit,
  confirmed: Order,
  tables: Rates,
  terms: Terms,
  edit cache: TaxCache,
) fails Refusal {
  proved require has_nothing_new(order, confirmed)
  claim never panics
  claim if fails { identical(order, old order) }
  claim if succeeds {
    order.cost() <= max_amount and order.funding.can_pay(order.cost(), terms.cover_until)
  }

  claim if confirmed.cost() <= max_amount {
    if fails reason {
      is_fair(change, reason, old order, confirmed, tables, terms.cover_until)
    } else {
      is_fair(change, none, old order, confirmed, tables, terms.cover_until)
    }
  }

  // Nobody is told that what they were confirmed is too many.
  claim if fails :over_max_quantity { asks_for_more(change, confirmed) }
  claim if succeeds { is_one_edit(change, old order, order, confirmed, tables) }

  id = change.parcel_id()
  parcel = order.parcels.get(id) else fail :no_such_parcel
  was = confirmed.parcels.get(id) else panic("no edit adds a parcel")

  prove if confirmed.cost() <= max_amount { was.goods() <= max_amount } by {
    goods_are_part_of_cost(confirmed, id)
  }

  edited = edits.applied(parcel, change, was, tables)
  var candidate = copy order
  candidate.parcels[id] = edited
  total = {
    rediscounted = coupons.adjust(edit candidate, change, confirmed)

    // The edit's own parcel goes first, since a missing shipping row comes before a missing tax
    // row.
    reprice(edit candidate, id, confirmed, tables, edit cache)
    for other in rediscounted {
      if other != id {
        reprice(edit candidate, other, confirmed, tables, edit cache)
      }
    }

    candidate.total()
  } catch money.TooLarge(_) {
    fail :too_large
  }

  if payments.plan(order.funding, total, terms) is none { fail :needs_card }
  order = candidate
}

fn reprice(edit order: Order, id: Str, confirmed: Order, tables: Rates, edit cache: TaxCache) {
  order.parcels[id] = pricing.repriced(order.parcels[id], confirmed.parcels[id], tables, edit cache)
}
