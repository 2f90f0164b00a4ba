import ./samples { sample_order }

test "an order's total has its goods, shipping and taxes" {
  expect sample_order().total() == 181.50
}

test "an order that costs too much has no total" {
  var order = sample_order()
  for _, edit parcel in order.parcels { parcel.shipping = 5_000_000_000_000 }
  expect order.total() fails money.TooLarge {}
}

test "an order reads back from its JSON" {
  expect json.decode_strict<Order>(json.encode(sample_order())) == sample_order()
}

test "a repeated id, a negative amount or a part of a cent isn't read" {
  (good, bad) = each(
    (`"mug":`, `"shirt":`),
    (`"shipping":5.00`, `"shipping":-5.00`),
    (`"shipping":5.00`, `"shipping":5.001`),
  )
  text = json.encode(sample_order()).replace(good, bad)
  expect json.decode_strict<Order>(text) fails json.Error { .. }
}
