part of drafts

// What an edit needs to know of the earlier ones.
spec fn is_editable(order: Order, confirmed: Order, tables: Rates) -> Bool {
  has_sound_coupons(confirmed)
    and has_sound_coupons(order)
    and comes_from(order, confirmed)
    and has_nothing_new(order, confirmed)
    and is_all_priced(order, confirmed, tables)
    and every at: LineId {
      if order.line(at) is some(line) and line.coupon is not none {
        confirmed.line(at) is some(was) and has_due_discount(line, was, confirmed.coupons)
      }
    }
}

spec fn is_allowed(change: Edit, order: Order, confirmed: Order, tables: Rates) -> Bool {
  change.parcel_id() is some(id)
    and order.parcels.get(id) is some(parcel)
    and confirmed.parcels.get(id) is some(was)
    and objection(parcel, change, was, confirmed.coupons, tables) is none
}

spec fn can_be_priced(order: Order, id: Text, confirmed: Order) -> Bool {
  order.parcels.get(id) is some(parcel)
    and confirmed.parcels.get(id) is some(was)
    and was.goods() <= max_amount
    and every line, _ in parcel.lines { was.lines.has(line) }
}

spec fn is_price_of(
  priced: Parcel,
  order: Order,
  id: Text,
  confirmed: Order,
  tables: Rates,
) -> Bool {
  order.parcels.get(id) is some(parcel)
    and confirmed.parcels.get(id) is some(was)
    and differs_only_in_charges(parcel, priced)
    and has_due_charges(priced, was, tables)
}

spec fn is_priced_except(
  order: Order,
  edited: Text,
  others: Set<Text>,
  confirmed: Order,
  tables: Rates,
) -> Bool {
  every id: Text {
    if id == edited or others.has(id) {
      can_be_priced(order, id, confirmed)
    } else if order.parcels.get(id) is some(parcel) {
      confirmed.parcels.get(id) is some(was) and has_due_charges(parcel, was, tables)
    } else {
      true
    }
  }
}

spec fn follows_verdict(
  verdict: Verdict,
  before: Order,
  after: Order,
  confirmed: Order,
  tables: Rates,
) -> Bool {
  if verdict.refusal is not none { return identical(after, before) }
  if verdict.change is :postpone(new) {
    identical(after, Order { ..before, ships_by: new.to })
  } else {
    is_one_edit(verdict.change, before, after, confirmed, tables)
  }
}

// What one accepted edit to a parcel does to an order, without the stages in between.
spec fn is_one_edit(
  change: Edit,
  before: Order,
  after: Order,
  confirmed: Order,
  tables: Rates,
) -> Bool {
  identical(after, Order { ..before, parcels: after.parcels })
    and after.parcels.size == before.parcels.size
    and has_sound_coupons(after)
    and is_all_priced(after, confirmed, tables)
    and has_next_parcels(change, before, after)
    and has_next_items(change, before, after)
    and has_next_discounts(change, before, after, confirmed)
    and leaves_others(change, before, after, confirmed)
}

spec fn has_next_parcels(change: Edit, before: Order, after: Order) -> Bool {
  every id: Text {
    if before.parcels.get(id) is some(parcel) {
      after.parcels.get(id) is some(next)
        and next.status == parcel.status
        and next.service == parcel.service
        and next.address
          == (if change is :address(new) and new.parcel == id { new.to } else { parcel.address })
        and (id != change.parcel_id()
          or parcel.status == :unpacked
          or (parcel.status == :packed and change is :address(_)))
    } else {
      not after.parcels.has(id)
    }
  }
}

spec fn has_next_items(change: Edit, before: Order, after: Order) -> Bool {
  every at: LineId {
    if before.line(at) is some(line) {
      after.line(at) is some(next)
        and next.is_same_product(line)
        and if change.line_id() == at {
          next.size == (if change is :size(new) { new.to } else { line.size })
            and next.quantity == (if change is :quantity(new) { new.to } else { line.quantity })
        } else {
          differs_only_in_tax_and_coupon(line, next)
        }
    } else {
      after.line(at) is none
    }
  }
}

spec fn has_next_discounts(change: Edit, before: Order, after: Order, confirmed: Order) -> Bool {
  every at: LineId {
    if before.line(at) is some(line)
        and after.line(at) is some(next)
        and confirmed.line(at) is some(was) {
      if next.coupon == line.coupon {
        line.coupon is none or has_due_discount(next, was, confirmed.coupons)
      } else {
        next.coupon is none
          and not before.has_shipped(at.parcel)
          and change.may_drop_coupon()
          and line.coupon == coupon_of(change, confirmed)
      }
    }
  }
}

spec fn leaves_others(change: Edit, before: Order, after: Order, confirmed: Order) -> Bool {
  every id: Text {
    id == change.parcel_id()
      or identical(after.parcels.get(id), before.parcels.get(id))
      or coupons.is_reached(before, id, change, confirmed)
  }
}

// Each line has the coupon that it had. The edit's own has no discount, and the others are as they
// were.
spec fn clears_one_discount(change: Edit, before: Order, edited: Order) -> Bool {
  every at: LineId {
    if change.line_id() == at {
      before.line(at) is some(line)
        and edited.line(at) is some(next)
        and next.coupon == line.coupon
        and next.discount == 0
    } else {
      identical(edited.line(at), before.line(at))
    }
  }
}

spec fn each_line_differs_only_in_tax(before: Order, after: Order) -> Bool {
  every at: LineId { differs_only_in_tax(before.line(at), after.line(at)) }
}

proof fn edited_is_editable(confirmed: Order, order: Order, verdicts: [Verdict], tables: Rates) {
  require has_sound_coupons(confirmed), is_edited(confirmed, order, verdicts, tables)
  claim is_editable(order, confirmed, tables)

  prove every at: LineId { (order.line(at) is none) == (confirmed.line(at) is none) }
}

proof fn can_be_adjusted(
  change: Edit,
  before: Order,
  edited: Order,
  confirmed: Order,
  tables: Rates,
) {
  require is_editable(before, confirmed, tables),
    is_allowed(change, before, confirmed, tables),
    is_applied(change, before, edited)
  claim clears_one_discount(change, before, edited)
  claim has_next_items(change, before, edited) and has_next_parcels(change, before, edited)
  claim comes_from(edited, confirmed) and coupons.is_within_amounts(edited)

  prove clears_one_discount(change, before, edited)

  coupons.stays_within_amounts(before, edited, none)
}

proof fn can_be_repriced(
  change: Edit,
  before: Order,
  edited: Order,
  adjusted: Order,
  touched: Set<Text>,
  confirmed: Order,
  tables: Rates,
) {
  require is_all_priced(before, confirmed, tables),
    confirmed.goods() <= max_amount,
    is_applied(change, before, edited)
  require comes_from(edited, confirmed), coupons.differs_only_in_discounts(edited, adjusted)
  require coupons.touches_only(touched, edited, adjusted, change, confirmed)
  claim change.parcel_id() is some(id)
    and is_priced_except(adjusted, id, touched, confirmed, tables)

  coupons.lines_are_within_goods(confirmed)
  prove every id, parcel in adjusted.parcels { can_be_priced(adjusted, id, confirmed) } by {
    prove every line, _ in parcel.lines { confirmed.line(LineId { parcel: id, line }) is not none }
  }
}

proof fn is_fair_on_total(
  change: Edit,
  before: Order,
  edited: Order,
  adjusted: Order,
  after: Order,
  confirmed: Order,
  tables: Rates,
  until: Moment,
) {
  spec refusal = why_unpayable(after.cost(), before.funding, until)

  require is_allowed(change, before, confirmed, tables), is_applied(change, before, edited)
  require coupon_objection(edited, change, confirmed) is none,
    is_adjusted(edited, adjusted, change, confirmed)
  require change.parcel_id() is some(id) and why_unpriced(adjusted, id, confirmed, tables) is none,
    is_repriced(adjusted, after, confirmed, tables)

  claim is_fair(change, refusal, before, confirmed, tables, until)
}

proof fn makes_one_edit(
  change: Edit,
  before: Order,
  edited: Order,
  adjusted: Order,
  after: Order,
  confirmed: Order,
  tables: Rates,
) {
  require is_editable(before, confirmed, tables),
    is_allowed(change, before, confirmed, tables),
    is_applied(change, before, edited)
  require coupon_objection(edited, change, confirmed) is none,
    is_adjusted(edited, adjusted, change, confirmed)
  require is_repriced(adjusted, after, confirmed, tables),
    leaves_others(change, edited, after, confirmed)
  require after.cost() <= max_amount
  claim is_one_edit(change, before, after, confirmed, tables)

  can_be_adjusted(change, before, edited, confirmed, tables)
  items_follow(change, before, edited, adjusted, after)
  discounts_follow(change, before, edited, adjusted, after, confirmed, tables)
  stays_sound(change, edited, adjusted, after, confirmed)
  others_are_left(change, before, edited, after, confirmed)
}

proof fn items_follow(change: Edit, before: Order, edited: Order, adjusted: Order, after: Order) {
  require has_next_items(change, before, edited),
    coupons.differs_only_in_discounts(edited, adjusted),
    each_line_differs_only_in_tax(adjusted, after)
  claim has_next_items(change, before, after)
}

proof fn discounts_follow(
  change: Edit,
  before: Order,
  edited: Order,
  adjusted: Order,
  after: Order,
  confirmed: Order,
  tables: Rates,
) {
  require is_editable(before, confirmed, tables),
    clears_one_discount(change, before, edited),
    has_next_parcels(change, before, edited),
    comes_from(edited, confirmed)
  require coupon_objection(edited, change, confirmed) is none,
    is_adjusted(edited, adjusted, change, confirmed),
    each_line_differs_only_in_tax(adjusted, after)
  claim has_next_discounts(change, before, after, confirmed)

  prove coupon_of(change, edited) is none
    or coupon_of(change, edited) == coupon_of(change, confirmed)
}

proof fn stays_sound(change: Edit, edited: Order, adjusted: Order, after: Order, confirmed: Order) {
  require has_sound_coupons(confirmed), comes_from(edited, confirmed)
  require is_adjusted(edited, adjusted, change, confirmed)
  require each_line_differs_only_in_tax(adjusted, after),
    identical(after.coupons, confirmed.coupons)
  require every id: Text { after.parcels.has(id) == adjusted.parcels.has(id) }
  require edited.coupons.size == 0 or edited.goods() <= max_amount, after.cost() <= max_amount
  claim has_sound_coupons(after)

  coupons.stays_within_amounts(adjusted, after, none)
  coupons.has_no_more_goods(after, edited)
  prove every id, parcel in after.parcels {
    every line, item in parcel.lines {
      confirmed.line(LineId { parcel: id, line }) is some(was)
        and (item.coupon is none or item.coupon == was.coupon)
    }
  }

  prove coupons.lists_its_coupons(after)
  if after.coupons.size == 0 { goods_are_part_of_cost(after) }
}

proof fn others_are_left(
  change: Edit,
  before: Order,
  edited: Order,
  after: Order,
  confirmed: Order,
) {
  require is_applied(change, before, edited),
    clears_one_discount(change, before, edited),
    leaves_others(change, edited, after, confirmed)
  claim leaves_others(change, before, after, confirmed)

  prove coupon_of(change, edited) == coupon_of(change, before)
}

proof fn one_more_left_alone(
  confirmed: Order,
  before: Order,
  after: Order,
  verdicts: [Verdict],
  verdict: Verdict,
  tables: Rates,
) {
  require only_accepted_edits(confirmed, before, verdicts),
    respects_packing(confirmed, before),
    comes_from(before, confirmed)
  require follows_verdict(verdict, before, after, confirmed, tables)
  claim only_accepted_edits(confirmed, after, verdicts + [verdict])
  claim respects_packing(confirmed, after)

  prove every id, was in confirmed.parcels {
    every line: Text {
      if differs_only_in_tax_and_coupon(was.lines.get(line), before.parcels[id].lines.get(line)) {
        differs_only_in_tax_and_coupon(was.lines.get(line), after.parcels[id].lines.get(line))
          or (verdict.edited(id) and verdict.change.names_line(line))
      }
    }
  } by {
    spec at = LineId { parcel: id, line }
    prove (after.line(at) is none) == (before.line(at) is none)
  }
}

proof fn one_more_verdict(
  confirmed: Order,
  before: Order,
  after: Order,
  verdicts: [Verdict],
  verdict: Verdict,
  tables: Rates,
) {
  require is_edited(confirmed, before, verdicts, tables)
  require follows_verdict(verdict, before, after, confirmed, tables)
  claim is_edited(confirmed, after, verdicts + [verdict], tables)

  prove every id, was in confirmed.parcels {
    is_as_asked(after.parcels[id], id, was, verdicts + [verdict])
  } by {
    stays_as_asked(before, after, id, was, verdicts, verdict)
  }
}

proof fn stays_as_asked(
  before: Order,
  after: Order,
  id: Text,
  was: Parcel,
  verdicts: [Verdict],
  verdict: Verdict,
) {
  require before.parcels.get(id) is some(parcel) and is_as_asked(parcel, id, was, verdicts)
  require if verdict.refusal is none {
    has_next_parcels(verdict.change, before, after)
      and has_next_items(verdict.change, before, after)
  } else {
    identical(after, before)
  }

  claim after.parcels.get(id) is some(parcel) and is_as_asked(parcel, id, was, verdicts + [verdict])

  prove every line: Text { after.parcels[id].lines.has(line) == was.lines.has(line) } by {
    prove (after.line(LineId { parcel: id, line }) is not none) == was.lines.has(line)
  }

  prove every line, first in was.lines {
    after.line(LineId { parcel: id, line }) is some(next)
      and next.is_same_product(first)
      and next.size == last_size(verdicts + [verdict], id, line, first.size)
      and next.quantity == last_quantity(verdicts + [verdict], id, line, first.quantity)
  }
}

proof fn one_more_fair(
  confirmed: Order,
  order: Order,
  verdicts: [Verdict],
  verdict: Verdict,
  tables: Rates,
  now: Moment,
) {
  require are_fair(verdicts, confirmed, tables, now)
  require identical(order.funding, confirmed.funding), is_edited(confirmed, order, verdicts, tables)
  require is_fair_verdict(verdict, order, confirmed, tables, now)
  claim are_fair(verdicts + [verdict], confirmed, tables, now)
}

proof fn goods_are_part_of_cost(order: Order) {
  require every _, parcel in order.parcels {
    every _, line in parcel.lines { line.discount == 0 }
  }

  claim order.goods() <= order.cost()
}

// It's the order, apart from its date and its stale parcels.
spec fn Scratch.follows(self, order: Order) -> Bool {
  has_same_frame(order, @order) and every id: Text {
    if @stale.has(id) {
      order.parcels.has(id)
    } else {
      identical(@order.parcels.get(id), order.parcels.get(id))
    }
  }
}

// They differ at most in their dates and in what their parcels hold.
spec fn has_same_frame(a: Order, b: Order) -> Bool {
  identical(b, Order { ..a, parcels: b.parcels, ships_by: b.ships_by })
    and b.parcels.size == a.parcels.size
    and every id: Text { b.parcels.has(id) == a.parcels.has(id) }
}
