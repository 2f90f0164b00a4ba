// Checks an order's coupons, and works out their discounts after an edit.

pub module

part proofs/coupons

import ./edits { Edit, Refusal }
import ./money { Amount, Money, max_amount }
import ./orders { Coupon, Line, LineId, Order, Parcel }

pub type BadCoupons = not_listed(Text) | over_amount(Text) | goods_too_large

pub BadCoupons is Shown {
  fn text(self) -> LogLine {
    match self {
      :not_listed(code) => "a line names the coupon {code}, which the order lacks"
      :over_amount(code) => "the discounts of the coupon {code} exceed its amount"
      :goods_too_large => "the order's goods cost more than {max_amount} before discounts"
    }
  }
}

// The goods are in range, and each coupon that's named is listed and takes off no more than its
// amount.
pub spec fn has_sound_coupons(order: Order) -> Bool {
  order.goods() <= max_amount and lists_its_coupons(order) and is_within_amounts(order)
}

internal spec fn lists_its_coupons(order: Order) -> Bool {
  every _, parcel in order.parcels {
    every _, line in parcel.lines {
      if line.coupon is some(code) { order.coupons.has(code) }
    }
  }
}

internal spec fn is_within_amounts(order: Order) -> Bool {
  every code, coupon in order.coupons {
    if coupon.amount is some(amount) { order.taken_off_by(code) <= amount }
  }
}

// A Coupon and a Line check the rest for themselves.
internal fn check(order: Order) fails BadCoupons {
  claim succeeds == has_sound_coupons(order)

  if not has_goods_in_range(order) { fail :goods_too_large }
  for _, parcel in order.parcels {
    if unlisted_code(parcel, order.coupons) is some(code) { fail :not_listed(code) }
  }

  tally = tally_of(order)
  for code, coupon in order.coupons {
    if coupon.amount is some(amount) and tally.under(code).discount > amount {
      fail :over_amount(code)
    }
  }
}

// Discounts can keep the total within the limit when the goods aren't.
fn has_goods_in_range(order: Order) -> Bool {
  claim result == (order.goods() <= max_amount)

  _ = order.subtotal() catch money.TooLarge(_) { return false }
  true
}

fn unlisted_code(parcel: Parcel, listed: Map<Text, Coupon>) -> Text? {
  claim (result is none) == every _, line in parcel.lines {
    if line.coupon is some(code) { listed.has(code) }
  }

  for _, line in parcel.lines {
    if line.coupon is some(code) and not listed.has(code) { return code }
  }

  none
}

// The sums over the lines that name a coupon.
data Usage { goods: Money = 0, discount: Money = 0 }

data Tally { by_code: Map<Text, Usage> = Map() }

fn Tally.under(self, code: Text) -> Usage { @by_code.get(code) else Usage {} }

fn tally_of(order: Order) -> Tally {
  proved require order.goods() <= max_amount
  claim never panics
  claim result.is_for(order.parcels.values())

  var tally = Tally {}
  for at in 0..order.parcels.size {
    invariant tally.is_for(order.parcels.values()[..at])

    prove every code: Text { has_room(order.parcels.values()[..at + 1], code) } by {
      first_parcels_have_room(order, code, at + 1)
    }

    tally.add(order.parcels.value_at(at))
  }

  tally
}

fn Tally.add(edit self, parcel: Parcel) {
  proved require every code: Text {
    @under(code).goods + parcel.goods_under(code) <= max_amount
      and @under(code).discount + parcel.taken_off_by(code) <= max_amount
  }

  claim never panics
  claim every code: Text {
    @under(code).goods == (old self).under(code).goods + parcel.goods_under(code)
  }

  claim every code: Text {
    @under(code).discount == (old self).under(code).discount + parcel.taken_off_by(code)
  }

  for _, line in parcel.lines {
    code = line.coupon else continue
    Usage { goods, discount } = @under(code)
    @by_code[code] = Usage { goods: goods + goods_of(line), discount: discount + line.discount }
  }
}

// The coupon of the line that a size or quantity edit names.
internal spec fn coupon_of(change: Edit, order: Order) -> Text? {
  line = try order.line(try change.line_id())
  line.coupon
}

// The edit has left its coupon's goods below both the minimum and what they were.
internal spec fn falls_short(edited: Order, change: Edit, confirmed: Order) -> Bool {
  opaque
  coupon_of(change, edited) is some(code)
    and edited.coupons.get(code) is some(coupon)
    and coupon.min_goods is some(least)
    and edited.goods_under(code) < least
    and edited.goods_under(code) < confirmed.goods_under(code)
}

// Why the order's coupons don't allow the edit that was just made to it, or none if they do.
internal spec fn coupon_objection(edited: Order, change: Edit, confirmed: Order) -> Refusal? {
  if edited.coupons.size > 0 and edited.goods() > max_amount { return :too_large }
  if falls_short(edited, change, confirmed) and not change.may_drop_coupon() {
    :below_minimum
  } else {
    none
  }
}

// A line that isn't changed has its confirmed discount, and a changed one has its coupon's rate,
// with half a cent going up. This doesn't say what share of an amount it has.
internal spec fn has_due_discount(line: Line, was: Line, listed: Map<Text, Coupon>) -> Bool {
  if line.goods() == was.goods() { return line.discount == was.discount }
  if line.coupon is some(code) and listed.get(code) is some(coupon) and coupon.rate is some(rate) {
    return line.discount == at_rate(line.goods(), rate)
  }

  true
}

spec fn at_rate(goods: Amount, rate: orders.DiscountRate) -> Amount {
  opaque
  Amount.units((goods.units * rate.units + 500_000) / 1_000_000)
}

// Only the lines that name the edit's coupon differ. If it falls short, those that haven't shipped
// lose it. Otherwise the edit's line and the changed ones get the discounts that are due.
internal spec fn is_adjusted(edited: Order, after: Order, change: Edit, confirmed: Order) -> Bool {
  differs_only_in_discounts(edited, after) and is_within_amounts(after) and every at: LineId {
    if edited.line(at) is some(line) {
      after.line(at) is some(next)
        and confirmed.line(at) is some(was)
        and if line.coupon is none or line.coupon != coupon_of(change, edited) {
          identical(next, line)
        } else if falls_short(edited, change, confirmed) {
          if edited.has_shipped(at.parcel) { identical(next, line) } else { next.coupon is none }
        } else if line.goods() != was.goods() or change.line_id() == at {
          next.coupon == line.coupon and has_due_discount(next, was, edited.coupons)
        } else {
          identical(next, line)
        }
    }
  }
}

internal spec fn differs_only_in_discounts(a: Order, b: Order) -> Bool {
  identical(b, Order { ..a, parcels: b.parcels })
    and b.parcels.size == a.parcels.size
    and every id: Text {
      if a.parcels.get(id) is some(parcel) {
        b.parcels.get(id) is some(other)
          and identical(other, Parcel { ..parcel, lines: other.lines })
      } else {
        not b.parcels.has(id)
      }
    }
    and every at: LineId {
      if a.line(at) is some(line) {
        b.line(at) is some(other) and identical(other.undiscounted(), line.undiscounted())
      } else {
        b.line(at) is none
      }
    }
}

// Works out the discounts after an edit that's just been applied. Returns the parcels that then
// need repricing, which may not include the edit's own.
internal fn adjust(edit order: Order, change: Edit, confirmed: Order) -> Set<Text> fails Refusal {
  proved require has_sound_coupons(confirmed),
    comes_from(order, confirmed),
    is_within_amounts(order)
  proved require if change.line_id() is some(at) { order.line(at) is not none }
  claim never panics
  claim if coupon_objection(old order, change, confirmed) is some(reason) {
    fails reason
  } else {
    succeeds
  }

  claim if fails { identical(order, old order) }
  claim if succeeds { is_adjusted(old order, order, change, confirmed) }
  claim if succeeds { touches_only(result, old order, order, change, confirmed) }

  if order.coupons.is_empty() { return Set() }
  if not has_goods_in_range(order) { fail :too_large }

  at = change.line_id() else return Set()
  code = order.parcels[at.parcel].lines[at.line].coupon else return Set()
  prove coupon_of(change, order) == code
  is_short = is_below_minimum(order, code, confirmed)
  prove is_short == falls_short(order, change, confirmed)
  if is_short {
    if not change.may_drop_coupon() { fail :below_minimum }
    touched = give_up(edit order, code)
    proof stays_within_amounts(old order, order, none)
    return touched
  }

  restore_if_unchanged(edit order, at, confirmed)
  touched = discount_changed_lines(edit order, code, confirmed)
  proof stays_within_amounts(old order, order, code)
  touched
}

fn is_below_minimum(order: Order, code: Text, confirmed: Order) -> Bool {
  proved require order.coupons.has(code),
    order.goods() <= max_amount,
    confirmed.goods() <= max_amount

  least = order.coupons[code].min_goods else return false
  goods = tally_of(order).under(code).goods
  goods < least and goods < tally_of(confirmed).under(code).goods
}

fn goods_of(line: Line) -> Money {
  proved require line.goods() <= max_amount
  claim never panics
  claim result == line.goods()

  line.unit_price * line.quantity
}

// Takes the coupon off each line that hasn't shipped, and returns their parcels.
fn give_up(edit order: Order, code: Text) -> Set<Text> {
  claim never panics
  claim has_given_up(old order, order, code)
  claim every id: Text {
    if result.has(id) {
      (old order).parcels.get(id) is some(parcel) and can_lose(parcel, code)
    } else {
      identical(order.parcels.get(id), (old order).parcels.get(id))
    }
  }

  var touched = Set<Text>()
  parcels = copy order.parcels
  for id, parcel in parcels {
    invariant order.parcels.size == (old order).parcels.size
    invariant every other: Text {
      if (old order).parcels.get(other) is some(was)
          and not _rest.has(other)
          and can_lose(was, code) {
        touched.has(other) and order.parcels.get(other) is some(now) and has_lost(was, now, code)
      } else {
        not touched.has(other)
          and identical(order.parcels.get(other), (old order).parcels.get(other))
      }
    }

    if can_lose(parcel, code) {
      order.parcels[id] = without_coupon(parcel, code)
      touched.add(id)
    }
  }

  touched
}

fn can_lose(parcel: Parcel, code: Text) -> Bool {
  parcel.status != :shipped and parcel.lines.any((_, line) => line.coupon == code)
}

fn without_coupon(parcel: Parcel, code: Text) -> Parcel {
  claim never panics
  claim has_lost(parcel, result, code)

  var lines = copy parcel.lines
  for id, line in parcel.lines {
    invariant every other: Text {
      if parcel.lines.get(other) is some(was) and was.coupon == code and not _rest.has(other) {
        lines.get(other) is some(now) and identical(now, was.undiscounted())
      } else {
        identical(lines.get(other), parcel.lines.get(other))
      }
    }

    if line.coupon == code { lines[id] = Line { ..line, coupon: none, discount: 0 } }
  }

  Parcel { ..parcel, lines }
}

// An edit clears its line's discount, even if the goods are then as confirmed.
fn restore_if_unchanged(edit order: Order, at: LineId, confirmed: Order) {
  proved require can_be_discounted(order, confirmed)
  proved require order.line(at) is some(line) and line.coupon is not none
  claim never panics
  claim can_be_discounted(order, confirmed) and is_restored(old order, order, at, confirmed)

  proof lines_are_within_goods(order)
  proof lines_are_within_goods(confirmed)
  prove confirmed.line(at) is not none
  was = confirmed.parcels[at.parcel].lines[at.line]
  edit line = order.parcels[at.parcel].lines[at.line]
  if goods_of(line) == goods_of(was) { line.discount = was.discount }
  proof has_no_more_goods(order, old order)
}

// A line whose goods differ from the supplied order's.
data ChangedLine { at: LineId, goods: Money }

// Gives each of the coupon's changed lines its discount, and returns their parcels.
fn discount_changed_lines(edit order: Order, code: Text, confirmed: Order) -> Set<Text> {
  proved require can_be_discounted(order, confirmed), order.coupons.has(code)
  claim never panics
  claim is_rediscounted(old order, order, code, confirmed)
  claim if order.coupons.get(code)?.amount is some(amount) { order.taken_off_by(code) <= amount }
  claim every id: Text {
    if result.has(id) {
      any at: LineId {
        at.parcel == id and is_changed(old order, at, code, confirmed)
      }
    } else {
      identical(order.parcels.get(id), (old order).parcels.get(id))
    }
  }

  changed = changed_lines(order, code, confirmed)
  coupon = order.coupons[code]
  if coupon.rate is some(rate) {
    set_discounts(edit order, changed, changed.map(line => rate_of(line.goods, rate)))
  } else {
    amount = coupon.amount else panic("a coupon with no rate has an amount")

    // With the old shares cleared, the tally has just the unchanged lines' discounts.
    zeros = List<Money>.filled(changed.size, 0)
    set_discounts(edit order, changed, zeros)
    proof leaves_enough(old order, order, changed, zeros, code, confirmed)
    left = amount - tally_of(order).under(code).discount
    set_discounts(edit order, changed, shares(left, changed.map(line => line.goods)))
  }

  Set.of(changed.map(line => line.at.parcel))
}

// Those that name the coupon, as they come in the order.
fn changed_lines(order: Order, code: Text, confirmed: Order) -> List<ChangedLine> {
  proved require can_be_discounted(order, confirmed)
  claim never panics
  claim result.sum(line => line.goods) <= order.goods()
  claim are_the_changed(result, order, code, confirmed)

  proof lines_are_within_goods(order)
  proof lines_are_within_goods(confirmed)
  var changed = List<ChangedLine>()
  for id, parcel in order.parcels {
    invariant every line in changed {
      line.is_in(order) and is_changed(order, line.at, code, confirmed)
    }

    invariant every at: LineId {
      if is_changed(order, at, code, confirmed) { _rest.has(at.parcel) or lists(changed, at) }
    }

    prove every line, _ in parcel.lines { confirmed.line(LineId { parcel: id, line }) is not none }
    changed += changed_in(parcel, id, code, confirmed.parcels[id])
  }

  changed
}

fn changed_in(parcel: Parcel, parcel_id: Text, code: Text, confirmed: Parcel) -> List<ChangedLine> {
  proved require every id, line in parcel.lines {
    confirmed.lines.get(id) is some(was)
      and line.goods() <= max_amount
      and was.goods() <= max_amount
  }

  claim never panics
  claim result.sum(line => line.goods) <= parcel.goods()
  claim every found in result {
    found.at.parcel == parcel_id
      and parcel.lines.get(found.at.line) is some(line)
      and line.coupon == code
      and line.goods() == found.goods
      and found.goods != confirmed.lines[found.at.line].goods()
  }

  claim every id, line in parcel.lines {
    if line.coupon == code and line.goods() != confirmed.lines[id].goods() {
      lists(result, LineId { parcel: parcel_id, line: id })
    }
  }

  var changed = List<ChangedLine>()
  for id, line in parcel.lines {
    if line.coupon == code and goods_of(line) != goods_of(confirmed.lines[id]) {
      changed.push(ChangedLine {
        at: LineId { parcel: parcel_id, line: id },
        goods: goods_of(line),
      })
    }
  }

  changed
}

fn set_discounts(edit order: Order, lines: [ChangedLine], discounts: [Money]) {
  proved require discounts.size == lines.size
  proved require every at, line in lines { line.is_in(order) and discounts[at] <= line.goods }
  claim never panics
  claim has_set(old order, order, lines, discounts)
  claim every code: Text {
    order.taken_off_by(code) <= (old order).taken_off_by(code) + discounts.sum()
  }

  for at, line in lines {
    invariant has_set(old order, order, lines[..at], discounts)
    invariant every code: Text {
      order.taken_off_by(code) <= (old order).taken_off_by(code) + discounts[..at].sum()
    }

    prove line.is_in(old order)
    prove line.is_in(order)
    order.parcels[line.at.parcel].lines[line.at.line].discount = discounts[at]
  }
}

fn rate_of(goods: Money, rate: orders.DiscountRate) -> Money {
  claim never panics
  claim result == at_rate(goods, rate) and result <= goods

  goods.mul(rate, :half_up) else panic("a rate is at most 1")
}

// Shares out as much of the amount as the goods can take, in proportion to them. The spare cents go
// to the largest remainders, and to the earlier of two that tie.
fn shares(amount: Money, goods: [Money]) -> List<Money> {
  proved require goods.sum() <= max_amount
  claim never panics
  claim result.size == goods.size and result.sum() == min(amount, goods.sum())
  claim every at, share in result { share <= goods[at] }

  if amount >= goods.sum() { return goods }
  parts = amount.split_by_weights(goods.map(price => price.units))
    else panic("some of the goods are above 0")
  parts.map(part => Money.of(part) else panic("a share is part of the amount"))
}
