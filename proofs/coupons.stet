part of coupons

// Each line is one of the confirmed order's, with its coupon or none. If it isn't changed, it has
// no more off.
internal spec fn comes_from(order: Order, confirmed: Order) -> Bool {
  identical(order.coupons, confirmed.coupons)
    and has_no_new_parcel(order, confirmed)
    and every at: LineId {
      if order.line(at) is some(line) {
        confirmed.line(at) is some(was)
          and (line.coupon is none or line.coupon == was.coupon)
          and (line.goods() != was.goods() or line.discount <= was.discount)
      }
    }
}

spec fn has_no_new_parcel(order: Order, earlier: Order) -> Bool {
  every id: Text {
    if order.parcels.has(id) { earlier.parcels.has(id) }
  }
}

spec fn can_be_discounted(order: Order, confirmed: Order) -> Bool {
  has_sound_coupons(confirmed) and comes_from(order, confirmed) and order.goods() <= max_amount
}

// The parcel has a changed line, or one whose coupon the edit may give up.
internal spec fn is_reached(order: Order, id: Text, change: Edit, confirmed: Order) -> Bool {
  code = coupon_of(change, order) else return false
  parcel = order.parcels.get(id) else return false
  (change.may_drop_coupon() and can_lose(parcel, code))
    or any at: LineId { at.parcel == id and is_changed(order, at, code, confirmed) }
}

// Apart from the edit's own, only those parcels differ, and it reaches each of them.
internal spec fn touches_only(
  touched: Set<Text>,
  before: Order,
  after: Order,
  change: Edit,
  confirmed: Order,
) -> Bool {
  every id: Text {
    if touched.has(id) {
      is_reached(before, id, change, confirmed)
    } else {
      id == change.parcel_id() or identical(after.parcels.get(id), before.parcels.get(id))
    }
  }
}

spec fn has_lost(before: Parcel, after: Parcel, code: Text) -> Bool {
  identical(after, Parcel { ..before, lines: after.lines }) and every id: Text {
    if before.lines.get(id) is some(line) and line.coupon == code {
      after.lines.get(id) is some(next) and identical(next, line.undiscounted())
    } else {
      identical(after.lines.get(id), before.lines.get(id))
    }
  }
}

spec fn has_given_up(before: Order, after: Order, code: Text) -> Bool {
  differs_only_in_discounts(before, after) and every at: LineId {
    if before.line(at) is some(line) and line.coupon == code and not before.has_shipped(at.parcel) {
      after.line(at) is some(next) and next.coupon is none
    } else {
      identical(after.line(at), before.line(at))
    }
  }
}

spec fn is_changed(order: Order, at: LineId, code: Text, confirmed: Order) -> Bool {
  order.line(at) is some(line)
    and confirmed.line(at) is some(was)
    and line.coupon == code
    and line.goods() != was.goods()
}

spec fn is_restored(before: Order, after: Order, edited: LineId, confirmed: Order) -> Bool {
  differs_only_in_discounts(before, after)
    and every id: Text {
      id == edited.parcel or identical(after.parcels.get(id), before.parcels.get(id))
    }
    and every at: LineId {
      if at == edited
          and before.line(at) is some(line)
          and confirmed.line(at) is some(was)
          and line.goods() == was.goods() {
        after.line(at) is some(next)
          and next.coupon == line.coupon
          and next.discount == was.discount
      } else {
        identical(after.line(at), before.line(at))
      }
    }
}

spec fn is_rediscounted(before: Order, after: Order, code: Text, confirmed: Order) -> Bool {
  differs_only_in_discounts(before, after) and every at: LineId {
    if is_changed(before, at, code, confirmed) {
      after.line(at) is some(next)
        and confirmed.line(at) is some(was)
        and next.coupon == code
        and has_due_discount(next, was, before.coupons)
    } else {
      identical(after.line(at), before.line(at))
    }
  }
}

spec fn ChangedLine.is_in(self, order: Order) -> Bool {
  order.line(@at) is some(line) and line.coupon is not none and line.goods() == @goods
}

spec fn lists(lines: [ChangedLine], at: LineId) -> Bool {
  any line in lines { line.at == at }
}

spec fn are_the_changed(lines: [ChangedLine], order: Order, code: Text, confirmed: Order) -> Bool {
  every line in lines {
    line.is_in(order) and is_changed(order, line.at, code, confirmed)
  }
    and every at: LineId {
      if is_changed(order, at, code, confirmed) { lists(lines, at) }
    }
}

// Those lines have those discounts, and all else is as it was.
spec fn has_set(before: Order, after: Order, lines: [ChangedLine], discounts: [Money]) -> Bool {
  differs_only_in_discounts(before, after)
    and every id: Text {
      identical(after.parcels.get(id), before.parcels.get(id))
        or any line in lines { line.at.parcel == id }
    }
    and every at: LineId {
      if lists(lines, at) {
        before.line(at) is some(was)
          and after.line(at) is some(next)
          and next.coupon == was.coupon
          and any index, line in lines { line.at == at and discounts.get(index) == next.discount }
      } else {
        identical(after.line(at), before.line(at))
      }
    }
}

proof fn leaves_enough(
  before: Order,
  after: Order,
  changed: [ChangedLine],
  zeros: [Money],
  code: Text,
  confirmed: Order,
) {
  require can_be_discounted(before, confirmed), are_the_changed(changed, before, code, confirmed)
  require has_set(before, after, changed, zeros), every zero in zeros { zero == 0 }
  claim after.goods() <= max_amount and after.taken_off_by(code) <= confirmed.taken_off_by(code)
  claim every line in changed { line.is_in(after) }

  has_no_more_goods(after, before)
  takes_off_no_more(after, confirmed, code)
}

internal proof fn lines_are_within_goods(order: Order) {
  claim every _, parcel in order.parcels {
    every _, line in parcel.lines { line.goods() <= parcel.goods() <= order.goods() }
  }
}

proof fn usage_is_within_goods(order: Order, code: Text) {
  claim every _, parcel in order.parcels {
    0 <= parcel.taken_off_by(code) <= parcel.goods_under(code) <= parcel.goods() <= order.goods()
  }

  claim 0 <= order.taken_off_by(code) <= order.goods_under(code) <= order.goods()
}

spec fn Tally.is_for(self, parcels: [Parcel]) -> Bool {
  every code: Text {
    @under(code).goods == parcels.sum(parcel => parcel.goods_under(code))
      and @under(code).discount == parcels.sum(parcel => parcel.taken_off_by(code))
  }
}

spec fn has_room(parcels: [Parcel], code: Text) -> Bool {
  parcels.sum(parcel => parcel.goods_under(code)) <= max_amount
    and parcels.sum(parcel => parcel.taken_off_by(code)) <= max_amount
}

proof fn first_parcels_have_room(order: Order, code: Text, count: Int) {
  require 0 <= count <= order.parcels.size, order.goods() <= max_amount
  claim has_room(order.parcels.values()[..count], code)

  usage_is_within_goods(order, code)
}

// Only the lines of the coupon that was shared out, if any, have more off than they did.
internal proof fn stays_within_amounts(before: Order, after: Order, shared: Text?) {
  require is_within_amounts(before), identical(after.coupons, before.coupons)
  require if shared is some(code)
      and after.coupons.get(code) is some(coupon)
      and coupon.amount is some(amount) {
    after.taken_off_by(code) <= amount
  }

  require has_no_new_parcel(after, before)
  require every at: LineId {
    if after.line(at) is some(line) {
      before.line(at) is some(was)
        and (line.coupon is none
          or line.coupon == shared
          or (line.coupon == was.coupon and line.discount <= was.discount))
    }
  }

  claim is_within_amounts(after)

  prove every code: Text {
    if shared != code { after.taken_off_by(code) <= before.taken_off_by(code) }
  } by {
    takes_off_no_more(after, before, code)
  }
}

proof fn takes_off_no_more(a: Order, b: Order, code: Text) {
  require is_at_most(a, b, line => if line.coupon == code { line.discount } else { 0 })
  claim a.taken_off_by(code) <= b.taken_off_by(code)

  order_sum_at_most(a, b, line => if line.coupon == code { line.discount } else { 0 })
}

internal proof fn has_no_more_goods(a: Order, b: Order) {
  require is_at_most(a, b, line => line.goods())
  claim a.goods() <= b.goods()

  order_sum_at_most(a, b, line => line.goods())
}

// Each of a's lines is in b too, and counts for at least as much there.
spec fn is_at_most(a: Order, b: Order, part: fn(Line) -> Amount) -> Bool {
  has_no_new_parcel(a, b) and every at: LineId {
    if a.line(at) is some(line) { b.line(at) is some(twin) and part(line) <= part(twin) }
  }
}

proof fn order_sum_at_most(a: Order, b: Order, part: fn(Line) -> Amount) {
  require is_at_most(a, b, part), every line: Line { part(line) >= 0 }
  claim a.parcels.values().sum(parcel => parcel.lines.values().sum(part))
    <= b.parcels.values().sum(parcel => parcel.lines.values().sum(part))

  prove every id, parcel in a.parcels {
    parcel.lines.values().sum(part) <= b.parcels[id].lines.values().sum(part)
  } by {
    prove every line, item in parcel.lines {
      b.line(LineId { parcel: id, line }) is some(twin) and part(item) <= part(twin)
    }

    map_sum_at_most(parcel.lines, b.parcels[id].lines, part)
  }

  map_sum_at_most(a.parcels, b.parcels, parcel => parcel.lines.values().sum(part))
}

proof fn map_sum_at_most<V: Copy>(a: Map<Text, V>, b: Map<Text, V>, part: fn(V) -> Amount) {
  require every key, value in a { b.get(key) is some(twin) and part(value) <= part(twin) }
  require every _, value in b { part(value) >= 0 }
  claim a.values().sum(part) <= b.values().sum(part)

  entries_sum_at_most(a.entry_list(), b.entry_list(), part)
}

proof fn entries_sum_at_most<V: Copy>(
  a: [MapEntry<Text, V>],
  b: [MapEntry<Text, V>],
  part: fn(V) -> Amount,
) {
  require every j in 0..a.size {
    every i in 0..j { a[i].key != a[j].key }
  }

  require every entry in a {
    any twin in b {
      twin.key == entry.key and part(entry.value) <= part(twin.value)
    }
  }

  require every entry in b { part(entry.value) >= 0 }
  claim a.sum(entry => part(entry.value)) <= b.sum(entry => part(entry.value))

  if a.last() is some(last)
      and b.find_where(twin => twin.key == last.key and part(last.value) <= part(twin.value))
        is some(at) {
    entries_sum_at_most(a[..a.size - 1], b.without(at), part)
  }
}
