// Says what the accepted edits make of an order, and what they have to leave alone.
part of drafts

// Each parcel is what the accepted edits ask for, with the discounts, shipping and taxes that are
// due on that. So is the date. Of the rules in NOTES.md:
// - Rule 4 is `is_as_asked`.
// - Rule 6 is `charges_nothing_for_removed`.
// - Rule 7 is `is_priced`, which only takes a row that `is_for_district`.
// - Rule 8 is `has_sound_coupons`, which holds over many revisions since the coupons don't change.
pub spec fn is_edited(confirmed: Order, order: Order, verdicts: [Verdict], tables: Rates) -> Bool {
  every id: Text { order.parcels.has(id) == confirmed.parcels.has(id) }
    and every id, was in confirmed.parcels {
      order.parcels.get(id) is some(parcel)
        and is_as_asked(parcel, id, was, verdicts)
        and is_priced(parcel, was, tables)
        and charges_nothing_for_removed(parcel, was)
    }
    and keeps_discounts(confirmed, order, verdicts)
    and identical(order.coupons, confirmed.coupons)
    and has_sound_coupons(order)
    and order.ships_by == last_date(verdicts, confirmed.ships_by)
}

// The address, and each item's size and quantity, are the last that were asked for and accepted.
// Each size costs and weighs what it did when it was confirmed, and only the charges differ
// otherwise.
spec fn is_as_asked(parcel: Parcel, id: Text, was: Parcel, verdicts: [Verdict]) -> Bool {
  parcel.status == was.status
    and parcel.service == was.service
    and parcel.address == last_address(verdicts, id, was.address)
    and every line_id: Text { parcel.lines.has(line_id) == was.lines.has(line_id) }
    and every line_id, first in was.lines {
      parcel.lines.get(line_id) is some(line)
        and line.size == last_size(verdicts, id, line_id, first.size)
        and line.quantity == last_quantity(verdicts, id, line_id, first.quantity)
        and line.is_same_product(first)
    }
}

// Each line keeps its coupon, and has the discount that's due, which is the confirmed one if it
// isn't changed. Or else it hasn't shipped, and the shopper agreed to give that coupon up.
spec fn keeps_discounts(confirmed: Order, order: Order, verdicts: [Verdict]) -> Bool {
  every at: LineId {
    if confirmed.line(at) is some(was) {
      order.line(at) is some(line)
        and if line.coupon == was.coupon {
          has_due_discount(line, was, confirmed.coupons)
        } else {
          line.coupon is none
            and not confirmed.has_shipped(at.parcel)
            and any verdict in verdicts { verdict.may_give_up(was, confirmed) }
        }
    }
  }
}

pub spec fn last_date(verdicts: [Verdict], confirmed: Moment) -> Moment {
  last = verdicts.last() else return confirmed
  if last.refusal is none and last.change is :postpone(new) { return new.to }
  last_date(verdicts[..verdicts.size - 1], confirmed)
}

spec fn last_address(verdicts: [Verdict], id: Text, confirmed: Address) -> Address {
  last = verdicts.last() else return confirmed
  if last.refusal is none and last.change is :address(new) and new.parcel == id { return new.to }
  last_address(verdicts[..verdicts.size - 1], id, confirmed)
}

spec fn last_size(verdicts: [Verdict], id: Text, line_id: Text, confirmed: Text) -> Text {
  last = verdicts.last() else return confirmed
  if last.refusal is none
      and last.change is :size(new)
      and new.parcel == id
      and new.line == line_id {
    return new.to
  }

  last_size(verdicts[..verdicts.size - 1], id, line_id, confirmed)
}

spec fn last_quantity(verdicts: [Verdict], id: Text, line_id: Text, confirmed: u32) -> u32 {
  last = verdicts.last() else return confirmed
  if last.refusal is none
      and last.change is :quantity(new)
      and new.parcel == id
      and new.line == line_id {
    return new.to
  }

  last_quantity(verdicts[..verdicts.size - 1], id, line_id, confirmed)
}

// A parcel that no accepted edit names is as it was, unless one of its coupons was given up. So is
// such a line, apart from its tax and what `keeps_discounts` allows.
pub spec fn only_accepted_edits(before: Order, after: Order, verdicts: [Verdict]) -> Bool {
  after.parcels.size == before.parcels.size and every id, was in before.parcels {
    after.parcels.get(id) is some(parcel)
      and (identical(parcel, was) or any verdict in verdicts {
        verdict.edited(id) or any _, line in was.lines { verdict.may_give_up(line, before) }
      })
      and every line: Text {
        differs_only_in_tax_and_coupon(was.lines.get(line), parcel.lines.get(line))
          or any verdict in verdicts { verdict.edited(id) and verdict.change.names_line(line) }
      }
  }
}

// Whatever was asked, a shipped parcel is as it was, and so are a packed parcel's items.
pub spec fn respects_packing(before: Order, after: Order) -> Bool {
  every id, was in before.parcels {
    after.parcels.get(id) is some(parcel) and parcel.status == was.status and match was.status {
      :shipped => identical(parcel, was)
      :packed => every line: Text {
        differs_only_in_tax_and_coupon(was.lines.get(line), parcel.lines.get(line))
      }
      :unpacked => true
    }
  }
}

// There's no more of a free item than was confirmed, or than the retailer allows, which is one
// unless it says otherwise.
pub spec fn limits_free_items(confirmed: Order, order: Order) -> Bool {
  every at: LineId {
    if confirmed.line(at) is some(was) and was.is_free(confirmed.coupons) {
      order.line(at) is some(line) and line.quantity <= max(was.quantity, was.max_quantity else 1)
    }
  }
}

// The date is the confirmed one, or else a later one that was asked for, is still to come and is
// within the limit.
spec fn has_asked_date(confirmed: Order, order: Order, verdicts: [Verdict], now: Moment) -> Bool {
  order.ships_by == confirmed.ships_by
    or (0s < order.ships_by - max(confirmed.ships_by, now) <= 180 * 24h
      and any verdict in verdicts {
        verdict.change is :postpone(new) and new.to == order.ships_by
      })
}

pub spec fn only_postpones(verdicts: [Verdict]) -> Bool {
  every verdict in verdicts {
    verdict.refusal is not none or verdict.change is :postpone(_)
  }
}

spec fn Verdict.edited(self, parcel_id: Text) -> Bool {
  @refusal is none and @change.parcel_id() == parcel_id
}

// It accepted an edit with `drop_coupon`, to a line that was confirmed with the same coupon as this
// one.
spec fn Verdict.may_give_up(self, line: Line, confirmed: Order) -> Bool {
  @refusal is none
    and @change.may_drop_coupon()
    and line.coupon is not none
    and line.coupon == coupon_of(@change, confirmed)
}
