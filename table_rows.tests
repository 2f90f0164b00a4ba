// Which shipping row or tax row prices an edit to the example.
import ./example { hold, release, with_edits }
import ./money { Money }
import ./orders { Address, Line }
import ./rates { ShippingRow, TaxRow, Zone }
import ./revisions { Revision }
import ./samples { recount, redirect, refusals }

// Parcel B moves to Britain, where shipping is 25.00 for that prefix and 5.00 elsewhere.
fn moved_to_britain(postal_code: Str, dear_prefix: Str) -> Revision {
  to = Address {
    name: "Ann Lee",
    street: "1 High St",
    city: "Portsmouth",
    postal_code,
    country: "GB",
  }

  var input = with_edits([redirect(to, "B")])
  zone = Zone { country: "GB" }
  row = ShippingRow { zone, service: "ground", max_grams: 1000, price: 5 }
  dear = ShippingRow { ..row, zone: Zone { ..zone, postal_prefix: dear_prefix }, price: 25 }
  input.rates.shipping += [row, dear]
  input.rates.tax.push(TaxRow { zone, rate: 0 })
  input.revised()
}

// To Portsmouth, and to the Isle of Wight.
fn shipping_in_both(dear_prefix: Str) -> List<Money> {
  ["PO3 5AB", "PO35 5AB"].map(code => {
    moved_to_britain(code, dear_prefix).revised.order.parcels["B"].shipping
  })
}

// Three shirts, with that category on California's row, and no tax in the rest of the US.
fn taxed_as(category: Str) -> Revision {
  var input = with_edits([recount("shirt", 3, "B")])
  input.rates.tax[0].category = category
  input.rates.tax.push(TaxRow { zone: Zone { country: "US" }, rate: 0 })
  input.revised()
}

// Three shirts, with a row for that service to California at 12.00.
fn with_row_for(service: Str) -> Revision {
  var input = with_edits([recount("shirt", 3, "B")])
  zone = Zone { country: "US", region: "CA" }
  input.rates.shipping.push(ShippingRow { zone, service, max_grams: 1000, price: 12 })
  input.revised()
}

test "Portsmouth doesn't pay the Isle of Wight's shipping" {
  mainland = moved_to_britain(each("PO3 5AB", "po35ab"), "PO35")
  expect mainland.revised.order.parcels["B"].shipping == 5 and mainland.revised.total == 60.83
  expect mainland.requests.is_empty() and mainland.reversals == [release(3.30)]

  island = moved_to_britain(each("PO35 5AB", "PO355AB", "PO35"), "PO35")
  expect island.revised.order.parcels["B"].shipping == 25 and island.revised.total == 80.83
  expect island.requests == [hold("edit-1", 16.70)] and island.reversals.is_empty()
}

test "a space inside a British prefix ends its district" {
  expect shipping_in_both("PO3 5") == [25, 5]
  expect shipping_in_both(each("PO35 5", " PO35 ")) == [5, 25]
  expect shipping_in_both(each("PO3", "PO", "PO3 ")) == [25, 25]
}

test "a tax row isn't passed over for a blank category, or for a capital letter" {
  revision = taxed_as(each("", " ", "Clothing"))
  expect revision.revised.order.parcels["B"].lines["shirt"].tax == 4.95
  expect revision.revised.total == 85.78 and revision.requests == [hold("edit-1", 21.65)]
  expect taxed_as("food").revised.total == 80.83
}

test "case doesn't count in a line's category either" {
  var input = with_edits([recount("shirt", 3, "B")])
  input.rates.tax[0].category = "clothing"
  input.order.parcels["B"].lines["shirt"].tax_category = "CLOTHING"
  expect input.revised().revised.total == 85.78
}

test "case counts in a service" {
  passed_over = with_row_for("Ground")
  expect passed_over.revised.total == 85.78 and passed_over.requests == [hold("edit-1", 21.65)]

  matched = with_row_for("ground")
  expect matched.revised.total == 92.78 and matched.requests == [hold("edit-1", 28.65)]
}

test "with no shipping row, two removals are both refused, though an empty parcel needs none" {
  var input = with_edits([recount("shirt", 0, "B"), recount("socks", 0, "B")])
  input.order.parcels["B"].lines["socks"] = Line {
    name: "Socks",
    quantity: 2,
    unit_price: 10,
    unit_grams: 50,
    tax: 1.65,
  }

  input.order.funding.holds[0].amount = 69.95
  input.rates.shipping = []
  revision = input.revised()
  expect refusals(revision.verdicts) == [:no_shipping_rate, :no_shipping_rate]
  expect revision.revised.total == 85.78
  expect revision.requests.is_empty() and revision.reversals.is_empty()
}
