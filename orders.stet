// A confirmed order, as the retailer supplies it and as the library hands it back.

pub module

import json { Json }
import ./funding { Funding }
import ./money { Amount, Money }

pub type Status = unpacked | packed | shipped

pub data Address {
  name: Text,
  street: Text,
  city: Text,
  region: Text = "",
  postal_code: Text = "",
  country: Text,
}

// What one unit of a line would cost and weigh in another size.
pub data Offer { unit_price: Money, unit_grams: u32 }

pub data Line {
  name: Text,
  size: Text = "",
  quantity: u32,  // A line that's been removed stays in its parcel, with 0.
  unit_price: Money,
  unit_grams: u32,
  tax: Money,  // For the whole line.
  tax_category: Text = "general",
  max_quantity: u32? = none,
  other_sizes: Map<Text, Offer> = Map(),
  coupon: Text? = none,  // The code of one of the order's coupons.
  discount: Money = 0,   // For the whole line.
}
  where discount == 0 or coupon is not none, "a discount needs a coupon",
    discount.units <= i128(unit_price.units) * quantity, "the discount exceeds the line's goods"

// A fraction of the goods, so 12.5% off is 0.125.
pub type DiscountRate = Decimal(6) where 0 <= it <= 1

pub data Coupon {
  rate: DiscountRate? = none,
  amount: Money? = none,  // The most that it takes off all of its lines together.
  min_goods: Money? = none,
} where (rate is none) != (amount is none), "a coupon needs a rate or an amount, and not both"

pub data Parcel {
  status: Status,
  address: Address,
  service: Text,
  lines: Map<Text, Line>,
  shipping: Money,
  shipping_tax: Money,
}

pub data Order {
  id: Text,
  ships_by: Moment,  // When the last parcel will have left, and the holds been collected.
  parcels: Map<Text, Parcel>,
  funding: Funding,
  coupons: Map<Text, Coupon> = Map(),  // By their codes.
}

pub data LineId { parcel: Text, line: Text }

pub Address is Json
pub Order is Json

// What one unit costs and weighs in that size, or none if the size isn't offered.
pub spec fn Line.offer(self, size: Text) -> Offer? {
  if size != @size { return @other_sizes.get(size) }
  Offer { unit_price: @unit_price, unit_grams: @unit_grams }
}

// Two lines can be alike in three ways, of which this is the strictest. Here and in the next, a
// missing line only matches another that's missing.
internal spec fn differs_only_in_tax(a: Line?, b: Line?) -> Bool {
  first = a else return b is none
  b is some(second) and identical(second, Line { ..first, tax: second.tax })
}

// The discount may differ along with the coupon. The size, quantity and unit price are the same.
internal spec fn differs_only_in_tax_and_coupon(a: Line?, b: Line?) -> Bool {
  first = a else return b is none
  b is some(second)
    and identical(second.undiscounted(), Line { ..first.undiscounted(), tax: second.tax })
}

// They differ at most in tax, coupon, discount, quantity and the choice of size. Each size costs
// and weighs the same in both.
pub spec fn Line.is_same_product(self, other: Line) -> Bool {
  @name == other.name
    and @tax_category == other.tax_category
    and @max_quantity == other.max_quantity
    and every size: Text { @offer(size) == other.offer(size) }
}

// Its coupon takes off all of its price, or one of its sizes costs nothing.
pub spec fn Line.is_free(self, coupons: Map<Text, Coupon>) -> Bool {
  (@coupon is some(code) and coupons.get(code) is some(coupon) and coupon.rate == 1)
    or any size: Text { @is_free_in(size) }
}

spec fn Line.is_free_in(self, size: Text) -> Bool {
  @offer(size) is some(offer) and offer.unit_price == 0
}

pub spec fn Line.undiscounted(self) -> Line { Line { ..self, coupon: none, discount: 0 } }

pub spec fn Order.line(self, at: LineId) -> Line? {
  parcel = try @parcels.get(at.parcel)
  parcel.lines.get(at.line)
}

pub spec fn Order.has_shipped(self, parcel_id: Text) -> Bool {
  @parcels.get(parcel_id) is some(parcel) and parcel.status == :shipped
}

pub spec fn Line.goods(self) -> Amount { @unit_price * @quantity }

pub spec fn Line.cost(self) -> Amount { @goods() - @discount + @tax }

pub spec fn Parcel.cost(self) -> Amount {
  @lines.values().sum(line => line.cost()) + @shipping + @shipping_tax
}

// What the parcel's items cost before discounts and tax.
pub spec fn Parcel.goods(self) -> Amount { @lines.values().sum(line => line.goods()) }

pub spec fn Parcel.net_goods(self) -> Amount {
  @lines.values().sum(line => line.goods() - line.discount)
}

pub spec fn Parcel.grams(self) -> Int {
  @lines.values().sum(line => Int(line.unit_grams) * line.quantity)
}

pub spec fn Parcel.is_empty(self) -> Bool {
  every _, line in @lines { line.quantity == 0 }
}

pub spec fn Order.cost(self) -> Amount { @parcels.values().sum(parcel => parcel.cost()) }

pub spec fn Order.goods(self) -> Amount { @parcels.values().sum(parcel => parcel.goods()) }

pub spec fn Parcel.goods_under(self, code: Text) -> Amount {
  @lines.values().sum(line => if line.coupon == code { line.goods() } else { 0 })
}

pub spec fn Order.goods_under(self, code: Text) -> Amount {
  @parcels.values().sum(parcel => parcel.goods_under(code))
}

pub spec fn Parcel.taken_off_by(self, code: Text) -> Amount {
  @lines.values().sum(line => if line.coupon == code { line.discount } else { 0 })
}

pub spec fn Order.taken_off_by(self, code: Text) -> Amount {
  @parcels.values().sum(parcel => parcel.taken_off_by(code))
}

// When the last parcel is taken to leave. One that's late still has to be packed and handed over.
internal spec fn ships_at(order: Order, now: Moment) -> Moment {
  if now < order.ships_by { order.ships_by } else { now + 24h }
}

// A hold only counts toward the order if it's still valid then.
internal fn Order.cover_until(self, now: Moment) -> Moment {
  claim result == ships_at(self, now)

  is_late = now >= @ships_by
  if is_late { now + 24h } else { @ships_by }
}

internal fn Order.has_parcel_to_ship(self) -> Bool {
  @parcels.any((_, parcel) => parcel.status != :shipped)
}

// How far its quantity can be raised, or none if there's no limit.
internal fn Line.quantity_limit(self, coupons: Map<Text, Coupon>) -> u32? {
  claim result == (@max_quantity else if @is_free(coupons) { 1 } else { none })

  if @max_quantity is some(most) { return most }
  is_all_off = @coupon is some(code) and coupons.get(code) is some(coupon) and coupon.rate == 1
  has_free_size =
    @unit_price == 0 or @other_sizes.any((size, offer) => size != @size and offer.unit_price == 0)
  prove has_free_size == any size: Text { @is_free_in(size) } by {
    prove @is_free_in(@size) == (@unit_price == 0)
  }

  if is_all_off or has_free_size { 1 } else { none }
}

// The price of the line's goods, before its discount and tax.
pub fn Line.subtotal(self) -> Money fails money.TooLarge { money.times(@unit_price, @quantity) }

// The line's goods less its discount, which is the amount that's taxed.
pub fn Line.net(self) -> Money fails money.TooLarge {
  claim fails == (@goods() - @discount > money.max_amount)
  claim if succeeds { result == @goods() - @discount }

  cents = i128(@unit_price.units) * @quantity - @discount.units
  if cents > money.max_amount.units { fail money.TooLarge {} }
  Amount.units(Int(cents))
}

fn Parcel.subtotal(self) -> Money fails money.TooLarge {
  claim fails == (@goods() > money.max_amount)
  claim if succeeds { result == @goods() }

  var goods: Money = 0
  for _, line in @lines { goods = money.add(goods, line.subtotal()) }
  goods
}

internal fn Parcel.net(self) -> Money fails money.TooLarge {
  claim fails == (@net_goods() > money.max_amount)
  claim if succeeds { result == @net_goods() }

  var net: Money = 0
  for _, line in @lines { net = money.add(net, line.net()) }
  net
}

// The price of the order's goods, before discounts, shipping and taxes.
pub fn Order.subtotal(self) -> Money fails money.TooLarge {
  claim fails == (@goods() > money.max_amount)
  claim if succeeds { result == @goods() }

  var goods: Money = 0
  for _, parcel in @parcels { goods = money.add(goods, parcel.subtotal()) }
  goods
}

pub fn Parcel.total(self) -> Money fails money.TooLarge {
  claim fails == (@cost() > money.max_amount)
  claim if succeeds { result == @cost() }

  var total = money.add(@shipping, @shipping_tax)
  for _, line in @lines { total = money.add(total, money.add(line.net(), line.tax)) }

  total
}

pub fn Order.total(self) -> Money fails money.TooLarge {
  claim fails == (@cost() > money.max_amount)
  claim if succeeds { result == @cost() }

  var total: Money = 0
  for _, parcel in @parcels { total = money.add(total, parcel.total()) }
  total
}
