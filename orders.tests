import ./samples { order_with, sample_order }

test "an order's total has its goods, shipping and taxes" {
  expect sample_order().total() == 181.50
}

test "an order that costs too much has no total" {
  var order = sample_order()
  for _, edit parcel in order.parcels { parcel.shipping = 5_000_000_000_000 }
  expect order.total() fails money.TooLarge {}
}

test "an order reads back from its JSON" {
  expect json.decode_strict<Order>(json.encode(sample_order())) == sample_order()
}

test "a repeated id, a negative amount or a part of a cent isn't read" {
  (good, bad) = each(
    (`"mug":`, `"shirt":`),
    (`"shipping":5.00`, `"shipping":-5.00`),
    (`"shipping":5.00`, `"shipping":5.001`),
  )
  text = json.encode(sample_order()).replace(good, bad)
  expect json.decode_strict<Order>(text) fails json.Error { .. }
}

test "discounts come off the total, and read back with their coupon" {
  order = order_with(each(Coupon { rate: 0.1 }, Coupon { amount: 15, min_goods: 100 }))
  expect order.total() == 165
  expect json.decode_strict<Order>(json.encode(order)) == order
}

test "a coupon or a discount that makes no sense isn't read" {
  (good, bad, why) = each(
    (`"amount":15.00`, `"amount":15.00,"rate":0.1`, "a rate or an amount"),
    (`"amount":15.00`, `"min_goods":15.00`, "a rate or an amount"),
    (`"amount":15.00`, `"rate":1.01`, "rate"),
    (`"coupon":"SAVE",`, "", "a discount needs a coupon"),
    (`"discount":1.00`, `"discount":10.01`, "exceeds the line's goods"),
  )
  text = json.encode(order_with(Coupon { amount: 15 })).replace(good, bad)
  message = json.decode_strict<Order>(text).id catch e { "{e}" }
  expect message.contains(why)
}
