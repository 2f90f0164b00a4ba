// Checks an order's coupons, and works out their discounts after an edit.

pub module

import ./money { Money, max_amount }
import ./orders { Order }

pub type BadCoupons = not_listed(Text) | over_amount(Text) | goods_too_large

pub BadCoupons is Shown {
  fn text(self) -> LogLine {
    match self {
      :not_listed(code) => "a line names the coupon {code}, which the order lacks"
      :over_amount(code) => "the discounts of the coupon {code} exceed its amount"
      :goods_too_large => "the order's goods cost more than {max_amount} before discounts"
    }
  }
}

// Each coupon that's named is listed, and takes off no more than its amount.
pub spec fn has_sound_coupons(order: Order) -> Bool {
  order.goods() <= max_amount and lists_its_coupons(order) and is_within_amounts(order)
}

spec fn lists_its_coupons(order: Order) -> Bool {
  every _, parcel in order.parcels {
    every _, line in parcel.lines {
      if line.coupon is some(code) { order.coupons.has(code) }
    }
  }
}

spec fn is_within_amounts(order: Order) -> Bool {
  every code, coupon in order.coupons {
    if coupon.amount is some(amount) { order.taken_off_by(code) <= amount }
  }
}

// A Coupon and a Line check the rest for themselves.
internal fn check(order: Order) fails BadCoupons {
  claim succeeds == has_sound_coupons(order)

  _ = order.subtotal() catch money.TooLarge(_) { fail :goods_too_large }

  var taken_off = Map<Text, Money>()
  for _, parcel in order.parcels {
    for _, line in parcel.lines {
      code = line.coupon else continue
      coupon = order.coupons.get(code) else fail :not_listed(code)
      amount = coupon.amount else continue
      sum = (taken_off.get(code) else 0) + line.discount
      if sum > amount { fail :over_amount(code) }
      taken_off[code] = sum
    }
  }
}
