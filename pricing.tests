import ./edits { Edit }
import ./orders { Address }
import ./samples { address_in, edited, recount, redirect, resize, sample_parcel, sample_rates }

fn priced(parcel: Parcel, confirmed: Parcel, tables: Rates) -> Parcel {
  var cache = Cache()
  repriced(parcel, confirmed, tables, edit cache)
}

fn after(changes: [Edit], tables: Rates = sample_rates()) -> Parcel {
  confirmed = sample_parcel(:unpacked)
  var parcel = sample_parcel(:unpacked)
  for change in changes {
    parcel = priced(edited(parcel, change, confirmed, tables), confirmed, tables)
  }

  parcel
}

// The shirts' tax, the mug's tax, the shipping and its tax.
fn charges(parcel: Parcel) -> List<Money> {
  [parcel.lines["shirt"].tax, parcel.lines["mug"].tax, parcel.shipping, parcel.shipping_tax]
}

// The tables after every tax has gone up to 20%, and every shipping price by 1.00.
fn raised_rates() -> Rates {
  var tables = sample_rates()
  for edit row in tables.tax { row.rate = 0.20 }
  for edit row in tables.shipping { row.price += 1 }
  tables
}

test "a heavier parcel moves up a bracket, until it ships free" {
  expect charges(after([resize("XL")])) == [4.80, 1, 9, 0.90]
  expect charges(after([recount("shirt", 5)])) == [10, 1, 0, 0]
}

test "a new destination changes the shipping and every tax" {
  expect charges(after([redirect(address_in("NY", "12207"))])) == [0, 0.40, 5, 0.20]
  expect charges(after([redirect(address_in("AK", "99501"))])) == [0, 0, 15, 0]
}

test "an untouched line keeps its tax when the table has changed" {
  expect charges(after([recount("shirt", 1)], raised_rates())) == [4, 1, 6, 1.20]
}

test "edits that change no price, weight or place cost nothing" {
  next_door = Address { ..address_in("ca", "94110"), street: "3 Elm St" }
  changes = [resize("XL"), recount("mug", 0), redirect(next_door), resize("L"), recount("mug", 1)]
  expect charges(after(changes, raised_rates())) == [4, 1, 5, 0.50]
}

test "an emptied parcel costs nothing" {
  expect after([recount("shirt", 0), recount("mug", 0)]).total() == 0
}

test "a parcel that the tables can't price is refused" {
  expect after([redirect(address_in("", "75001", "FR"))]) fails Refusal.no_shipping_rate
  expect after([recount("mug", each(16, u32.max_value()))]) fails Refusal.no_shipping_rate
  expect after([redirect(address_in("", "01000", "MX"))]) fails Refusal.no_tax_rate
}

// Some places tax a gift, or free shipping, on what it would have cost.
test "the tax on something free is only dropped once it's removed" {
  var confirmed = sample_parcel(:unpacked)
  confirmed.lines["mug"].unit_price = 0
  confirmed.shipping = 0

  no_mug = edited(confirmed, recount("mug", 0), confirmed)
  emptied = edited(no_mug, recount("shirt", 0), confirmed)
  expect charges(priced(confirmed, confirmed, sample_rates())) == [4, 1, 0, 0.50]
  expect charges(priced(no_mug, confirmed, sample_rates())) == [4, 0, 5, 0.50]
  expect priced(emptied, confirmed, sample_rates()).total() == 0
}

test "another postal code in the same region is a move" {
  var confirmed = sample_parcel(:unpacked)
  confirmed.address = address_in("NY", "12207")
  moved = edited(confirmed, redirect(address_in("NY", "10001")), confirmed)
  expect charges(priced(moved, confirmed, sample_rates())) == [3.55, 0.89, 5, 0.44]
}

test "a move that keeps the confirmed shipping taxes it at the new place" {
  expect charges(after([redirect(address_in("NY", "12207"))], raised_rates())) == [8, 2, 5, 1]
}

test "a dearer size of the same weight can reach free shipping" {
  var confirmed = sample_parcel(:unpacked)
  confirmed.lines["mug"].unit_grams = 2000
  confirmed.lines["shirt"].other_sizes["L"].unit_price = 45
  dearer = edited(confirmed, resize("L"), confirmed)
  expect charges(priced(dearer, confirmed, sample_rates())) == [9, 1, 0, 0]
}

test "shipping is taxed under its own category" {
  var tables = sample_rates()
  tables.tax.push(rates.TaxRow {
    ..tables.tax[0],
    category: each("shipping", "SHIPPING"),
    rate: 0.02,
  })

  expect charges(after([resize("XL")], tables)) == [4.80, 1, 9, 0.18]
}

test "a place that only taxes shipping can't price the items" {
  var tables = sample_rates()
  tables.tax.push(rates.TaxRow {
    zone: rates.Zone { country: "MX" },
    category: "shipping",
    rate: 0,
  })

  expect after([redirect(address_in("", "01000", "MX"))], tables) fails Refusal.no_tax_rate
}

table Town   | region: Str | postal_code: Str {
  davis      | "CA"        | "95616"
  davis_east | "CA"        | "95616-1234"
  fresno     | "CA"        | "93650"
  albany     | "NY"        | "12207"
}

table Reach | region: Str | postal_prefix: Str {
  country   | ""          | ""
  state     | "CA"        | ""
  town      | ""          | "956"
  street    | "CA"        | "956161"
}

// Each row's price is its position, so the tables' price shows which row applies.
test "a move keeps the confirmed shipping just when the same row applies" (
  rows: [(Reach, Bool); 4],
  from: Town,
  to: Town,
  adds_mug: Bool,
) {
  var tables = Rates { ..sample_rates(), shipping: [] }
  for at, (reach, is_heavy) in rows {
    tables.shipping.push(rates.ShippingRow {
      zone: rates.Zone { country: "US", region: reach.region, postal_prefix: reach.postal_prefix },
      service: "ground",
      max_grams: if is_heavy { 5000 } else { 800 },
      price: Money.of(Amount.units(at)) else panic("it's small"),
    })
  }

  var confirmed = sample_parcel(:unpacked)
  confirmed.address = address_in(from.region, from.postal_code)
  confirmed.shipping = 7

  var moved = Parcel { ..confirmed, address: address_in(to.region, to.postal_code) }
  if adds_mug { moved.lines["mug"].quantity = 2 }

  grams: u32 = if adds_mug { 1000 } else { 700 }
  before = tables.shipping_for(Place(confirmed.address), "ground", grams, 50)
  listed = tables.shipping_for(Place(moved.address), "ground", grams, 50)
  if not adds_mug and (from == to or (listed is not none and listed == before)) {
    expect priced(moved, confirmed, tables).shipping == 7
  } else if listed is some(price) {
    expect priced(moved, confirmed, tables).shipping == price
  } else {
    expect priced(moved, confirmed, tables) fails Refusal.no_shipping_rate
  }
}
