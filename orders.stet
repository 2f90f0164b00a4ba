// A confirmed order, as the retailer supplies it and as the library hands it back.

pub module

import json { Json }
import ./funding { Funding }
import ./money { Amount, Money }

pub type Status = unpacked | packed | shipped

pub data Address {
  name: Text,
  street: Text,
  city: Text,
  region: Text = "",
  postal_code: Text = "",
  country: Text,
}

// What one unit of a line would cost and weigh in another size.
pub data Offer { unit_price: Money, unit_grams: u32 }

pub data Line {
  name: Text,
  size: Text = "",
  quantity: u32,  // A line that's been removed stays in its parcel, with 0.
  unit_price: Money,
  unit_grams: u32,
  tax: Money,  // For the whole line.
  tax_category: Text = "general",
  max_quantity: u32? = none,
  other_sizes: Map<Text, Offer> = Map(),
}

pub data Parcel {
  status: Status,
  address: Address,
  service: Text,
  lines: Map<Text, Line>,
  shipping: Money,
  shipping_tax: Money,
}

pub data Order {
  id: Text,
  ships_by: Moment,  // When the last parcel will have left, and the holds been collected.
  parcels: Map<Text, Parcel>,
  funding: Funding,
}

pub Address is Json
pub Order is Json

// What one unit costs and weighs in that size, or none if the size isn't offered.
pub spec fn Line.offer(self, size: Text) -> Offer? {
  if size != @size { return @other_sizes.get(size) }
  Offer { unit_price: @unit_price, unit_grams: @unit_grams }
}

// They differ at most in size, quantity and tax. Each size costs and weighs the same in both.
pub spec fn Line.is_same_product(self, other: Line) -> Bool {
  @name == other.name
    and @tax_category == other.tax_category
    and @max_quantity == other.max_quantity
    and every size: Text { @offer(size) == other.offer(size) }
}

pub spec fn Line.cost(self) -> Amount { @unit_price * @quantity + @tax }

pub spec fn Parcel.cost(self) -> Amount {
  @lines.values().sum(line => line.cost()) + @shipping + @shipping_tax
}

// What the parcel's items cost before tax.
pub spec fn Parcel.goods(self) -> Amount {
  @lines.values().sum(line => line.unit_price * line.quantity)
}

pub spec fn Parcel.grams(self) -> Int {
  @lines.values().sum(line => Int(line.unit_grams) * line.quantity)
}

pub spec fn Parcel.is_empty(self) -> Bool {
  every _, line in @lines { line.quantity == 0 }
}

pub spec fn Order.cost(self) -> Amount { @parcels.values().sum(parcel => parcel.cost()) }

// The price of the line's goods, before tax.
pub fn Line.subtotal(self) -> Money fails money.TooLarge { money.times(@unit_price, @quantity) }

pub fn Parcel.total(self) -> Money fails money.TooLarge {
  claim fails == (@cost() > money.max_amount)
  claim if succeeds { result == @cost() }

  var total = money.add(@shipping, @shipping_tax)
  for _, line in @lines {
    total = money.add(total, money.add(line.subtotal(), line.tax))
  }

  total
}

pub fn Order.total(self) -> Money fails money.TooLarge {
  claim fails == (@cost() > money.max_amount)
  claim if succeeds { result == @cost() }

  var total: Money = 0
  for _, parcel in @parcels { total = money.add(total, parcel.total()) }
  total
}
