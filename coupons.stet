// Checks an order's coupons, and works out their discounts after an edit.

pub module

import ./edits { Edit, Refusal }
import ./money { Amount, Money, max_amount }
import ./orders { Line, Order, Parcel }

pub type BadCoupons = not_listed(Text) | over_amount(Text) | goods_too_large

pub BadCoupons is Shown {
  fn text(self) -> LogLine {
    match self {
      :not_listed(code) => "a line names the coupon {code}, which the order lacks"
      :over_amount(code) => "the discounts of the coupon {code} exceed its amount"
      :goods_too_large => "the order's goods cost more than {max_amount} before discounts"
    }
  }
}

// Each coupon that's named is listed, and takes off no more than its amount.
pub spec fn has_sound_coupons(order: Order) -> Bool {
  order.goods() <= max_amount and lists_its_coupons(order) and is_within_amounts(order)
}

spec fn lists_its_coupons(order: Order) -> Bool {
  every _, parcel in order.parcels {
    every _, line in parcel.lines {
      if line.coupon is some(code) { order.coupons.has(code) }
    }
  }
}

spec fn is_within_amounts(order: Order) -> Bool {
  every code, coupon in order.coupons {
    if coupon.amount is some(amount) { order.taken_off_by(code) <= amount }
  }
}

// A Coupon and a Line check the rest for themselves.
internal fn check(order: Order) fails BadCoupons {
  claim succeeds == has_sound_coupons(order)

  _ = order.subtotal() catch money.TooLarge(_) { fail :goods_too_large }

  var taken_off = Map<Text, Money>()
  for _, parcel in order.parcels {
    for _, line in parcel.lines {
      code = line.coupon else continue
      coupon = order.coupons.get(code) else fail :not_listed(code)
      amount = coupon.amount else continue
      sum = (taken_off.get(code) else 0) + line.discount
      if sum > amount { fail :over_amount(code) }
      taken_off[code] = sum
    }
  }
}

// Works out the discounts after an edit that's just been applied. Returns the parcels whose
// discounts that may have changed, which still have their old shipping and taxes.
internal fn adjust(edit order: Order, change: Edit, confirmed: Order) -> Set<Text> {
  if order.coupons.is_empty() { return Set() }

  // Discounts can keep the total within the limit when the goods aren't.
  _ = order.subtotal()

  line_id = change.line_id() else return Set()
  code = order.parcels[change.parcel_id()].lines[line_id].coupon else return Set()
  if is_below_minimum(order, code, confirmed) {
    if not change.may_drop_coupon() { fail Refusal.below_minimum }
    return give_up(edit order, code)
  }

  was = confirmed.parcels[change.parcel_id()].lines[line_id]
  edit line = order.parcels[change.parcel_id()].lines[line_id]
  if line.subtotal() == was.subtotal() { line.discount = was.discount }
  discount_changed_lines(edit order, code, confirmed)
}

fn is_below_minimum(order: Order, code: Text, confirmed: Order) -> Bool {
  least = order.coupons[code].min_goods else return false
  goods_under(order, code) < min(least, goods_under(confirmed, code))
}

// Takes the coupon off each line that hasn't shipped, and returns their parcels.
fn give_up(edit order: Order, code: Text) -> Set<Text> {
  var touched = Set<Text>()
  for id, edit parcel in order.parcels {
    if parcel.status == :shipped { continue }
    for _, edit line in parcel.lines {
      if line.coupon == code {
        line = Line { ..line, coupon: none, discount: 0 }
        touched.add(id)
      }
    }
  }

  touched
}

// A line whose goods differ from the supplied order's.
data ChangedLine { parcel: Text, id: Text, goods: Money }

fn discount_changed_lines(edit order: Order, code: Text, confirmed: Order) -> Set<Text> {
  changed = changed_lines(order, code, confirmed)
  for line in changed { order.parcels[line.parcel].lines[line.id].discount = 0 }

  coupon = order.coupons[code]
  goods = changed.map(line => line.goods)
  discounts = if coupon.rate is some(rate) {
    goods.map(price => price.mul(rate, :half_up) else panic("a rate is at most 1"))
  } else {
    amount = coupon.amount else panic("a coupon with no rate has an amount")
    shares(amount - discount_under(order, code), goods)
  }

  for at, line in changed {
    order.parcels[line.parcel].lines[line.id].discount = discounts[at]
  }

  Set.of(changed.map(line => line.parcel))
}

// Those that name the coupon, as they come in the order.
fn changed_lines(order: Order, code: Text, confirmed: Order) -> List<ChangedLine> {
  var changed = List<ChangedLine>()
  for parcel_id, parcel in order.parcels {
    for id, line in parcel.lines {
      if line.coupon != code { continue }
      goods = line.subtotal()
      if goods != confirmed.parcels[parcel_id].lines[id].subtotal() {
        changed.push(ChangedLine { parcel: parcel_id, id, goods })
      }
    }
  }

  changed
}

// Shares out as much of the amount as the goods can take, in proportion to them. The spare cents go
// to the largest remainders, and to the earlier of two that tie.
fn shares(amount: Money, goods: [Money]) -> List<Amount> {
  shared: Amount = min(amount, goods.sum())
  shared.split_by_weights(goods.map(price => price.units)) else goods.map(_ => Amount.units(0))
}

fn goods_under(order: Order, code: Text) -> Money {
  var goods: Money = 0
  for _, parcel in order.parcels {
    for _, line in parcel.lines {
      if line.coupon == code { goods = money.add(goods, line.subtotal()) }
    }
  }

  goods
}

fn discount_under(order: Order, code: Text) -> Money {
  var discount: Money = 0
  for _, parcel in order.parcels {
    for _, line in parcel.lines {
      if line.coupon == code { discount = money.add(discount, line.discount) }
    }
  }

  discount
}
