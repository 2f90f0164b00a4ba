import ./samples { address_in, edited, recount, redirect, resize, sample_parcel }

fn unpacked() -> Parcel { sample_parcel(:unpacked) }

test "the packing status says which edits are still possible" {
  expect possible(unpacked()) == [:size, :quantity, :address]
  expect possible(sample_parcel(:packed)) == [:address]
  expect possible(sample_parcel(:shipped)).is_empty()
}

test "a shipped parcel refuses every edit" (change: Edit) {
  expect edited(sample_parcel(:shipped), change) fails :shipped
}

test "a packed parcel can only be readdressed" {
  parcel = sample_parcel(:packed)
  address = address_in("NY", "12207")
  expect edited(parcel, each(resize("L"), recount("mug", 2))) fails :packed
  expect edited(parcel, redirect(address)) == Parcel { ..parcel, address }
}

test "another size has its own price and weight, and can be changed back" {
  larger = edited(unpacked(), resize("XL"))
  shirt = larger.lines["shirt"]
  expect shirt.size == "XL" and shirt.unit_price == 24 and shirt.unit_grams == 400
  expect edited(larger, resize("M")) == unpacked()
  expect edited(unpacked(), resize("M")) == unpacked()
}

test "the most that can be ordered only limits an increase" {
  expect edited(unpacked(), recount("shirt", 5)).lines["shirt"].quantity == 5
  expect edited(unpacked(), recount("shirt", 6)) fails :over_max_quantity

  var sold_out = unpacked()
  sold_out.lines["shirt"].max_quantity = 0
  expect edited(sold_out, recount("shirt", 1)).lines["shirt"].quantity == 1
}

test "an unknown size or line, or a blank street, is refused" {
  no_street = Address { ..address_in("NY", "12207"), street: " " }
  expect edited(unpacked(), resize("XS")) fails :size_not_offered
  expect edited(unpacked(), recount("hat", 1)) fails :no_such_line
  expect edited(unpacked(), redirect(no_street)) fails :incomplete_address
}

test "another quantity changes nothing else" {
  quantity = each(u32(0), 1, 5)
  var expected = unpacked()
  expected.lines["shirt"].quantity = quantity
  expect edited(unpacked(), recount("shirt", quantity)) == expected
}

test "an edit is written back as it came, with or without drop_coupon" {
  start = each(
    `{"change":"size","parcel":"B","line":"a","to":"M"`,
    `{"change":"quantity","parcel":"B","line":"a","to":1`,
  )
  (end, may_drop) = each(("}", false), (`,"drop_coupon":true}`, true))
  change = json.decode_strict<Edit>(start + end)
  expect change.may_drop_coupon() == may_drop and json.encode(change) == start + end
}
