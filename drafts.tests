import ./orders { Coupon, Offer }
import ./rates { ShippingRow, TaxRow, Zone }
import ./samples {
  address_in, day, recount, redirect, refusals, resize, sample_order, sample_rates,
}

fn drafted(
  changes: [Edit],
  order: Order = sample_order(),
  tables: Rates = sample_rates(),
) -> Draft {
  draft(order, changes, tables, day(7))
}

test "each edit is accepted or refused by itself" {
  mixed = drafted([
    resize("XL", "shipped"),
    resize("XL"),
    recount("mug", 99),
    redirect(address_in("", "01000", "MX")),
    resize("L", "lost"),
  ])
  expect refusals(mixed.verdicts)
    == [:shipped, none, :no_shipping_rate, :no_tax_rate, :no_such_parcel]
  expect mixed.order == drafted([resize("XL")]).order
  expect mixed.order.total() == 194.70
}

test "edits that cancel out leave the order as it was" {
  there_and_back = [
    resize("XL"),
    redirect(address_in("NY", "12207"), "packed"),
    resize("M"),
    redirect(address_in("CA", "94110"), "packed"),
  ]
  expect drafted(there_and_back).order == sample_order()
}

test "a sold-out item can be put back, up to the quantity that was confirmed" {
  var order = sample_order()
  order.parcels["unpacked"].lines["shirt"].max_quantity = 0
  undone = drafted([recount("shirt", 0), recount("shirt", 3), recount("shirt", 2)], order)
  expect refusals(undone.verdicts) == [none, :over_max_quantity, none]
  expect undone.order == order
}

test "with no card, an edit can only spend what earlier edits saved" {
  var order = sample_order()
  order.funding.card = none
  changes = [recount("mug", 2), recount("shirt", 1), recount("mug", 2)]
  expect refusals(drafted(changes, order).verdicts) == [:needs_card, none, none]
}

test "an edit that would overflow the total is refused" {
  var order = sample_order()
  order.parcels["unpacked"].lines["mug"].unit_price = 5_000_000_000_000
  expect refusals(drafted([recount("mug", each(2, u32.max_value()))], order).verdicts)
    == [:too_large]
}

// How a code may be written in an address or a table, and what it comes to.
table Code | typed: Str   | meant: Str {
  blank    | ""           | ""
  filler   | " -\u{200b}" | ""
  first    | "A"          | "A"
  second   | "b"          | "B"
}

data Area { is_abroad: Bool, region: Code, postal_code: Code }

fn Area.country(self) -> Str {
  if @is_abroad { "MX" } else { "us" }
}

fn Area.zone(self) -> Zone {
  Zone { country: @country(), region: @region.typed, postal_prefix: @postal_code.typed }
}

fn Area.address(self) -> Address { address_in(@region.typed, @postal_code.typed, @country()) }

fn Area.meant(self) -> (Bool, Str, Str) { (@is_abroad, @region.meant, @postal_code.meant) }

test "a new address is incomplete just when it hides a code that a rate could depend on" (
  shipping: List<(Area, Bool)>,
  tax: List<Area>,
  from: Area,
  to: Area,
) {
  tables = Rates {
    shipping: shipping.map(((area, is_air)) => ShippingRow {
      zone: area.zone(),
      service: if is_air { "air" } else { "ground" },
      max_grams: 1000,
      price: 5,
    }),
    tax: tax.map(area => TaxRow { zone: area.zone(), rate: 0.1 }),
  }

  rows = (shipping.map(row => row.0) + tax).filter(area => area.is_abroad == to.is_abroad)
  hides_region = to.region.meant == "" and rows.any(area => area.region.meant != "")
  hides_code = to.postal_code.meant == "" and rows.any(area => area.postal_code.meant != "")

  var order = sample_order()
  order.parcels["unpacked"].address = from.address()
  refusal = drafted([redirect(to.address())], order, tables).verdicts[0].refusal
  expect (refusal == :incomplete_address)
    == (to.meant() != from.meant() and (hides_region or hides_code))
}

type Deal = full_price | nearly_all_off | all_off | whole_amount
type Few = u32 where it <= 4
type Step = count(Few) | medium | large | give_up_coupon

// The unpacked shirts have that deal, and each of their two sizes costs a cent or nothing.
fn order_of_shirts(deal: Deal, costs: (Bool, Bool), quantity: Few, max_quantity: Few?) -> Order {
  var order = sample_order()
  edit shirt = order.parcels["unpacked"].lines["shirt"]
  large = Offer { unit_price: Amount.units(Int(costs.1)), unit_grams: 1 }
  shirt = Line {
    ..shirt,
    quantity,
    unit_price: Amount.units(Int(costs.0)),
    max_quantity,
    other_sizes: Map.of_pairs([("L", large)]),
    coupon: if deal == :full_price { none } else { "DEAL" },
  }

  if deal != :full_price { shirt.discount = shirt.subtotal() }

  // The mug is there to be removed, which takes the coupon below its minimum.
  order.parcels["unpacked"].lines["mug"].coupon = "DEAL"
  order.coupons["DEAL"] = match deal {
    :nearly_all_off => Coupon { rate: 0.999999, min_goods: 5 }
    :all_off | :full_price => Coupon { rate: 1, min_goods: 5 }
    :whole_amount => Coupon { amount: 100, min_goods: 5 }
  }

  order
}

test "a quantity is limited just when the line has a limit or was supplied as free" (
  deal: Deal,
  costs: (Bool, Bool),
  quantity: Few,
  max_quantity: Few?,
  steps: List<Step>,
) {
  changes = steps.map(step => match step {
    :count(to) => recount("shirt", to)
    :medium => resize("M")
    :large => resize("L")
    :give_up_coupon => recount("mug", 0, drop_coupon: true)
  })

  is_free = deal == :all_off or costs != (true, true)
  most = max(quantity, max_quantity else if is_free { 1 } else { 4 })
  made = drafted(changes, order_of_shirts(deal, costs, quantity, max_quantity))
  for at, step in steps {
    is_too_many = step is :count(to) and to > most
    expect made.verdicts[at].refusal == if is_too_many { :over_max_quantity } else { none }
  }

  expect made.order.parcels["unpacked"].lines["shirt"].max_quantity == max_quantity
}

test "a line's own size costs its unit price, whatever its other sizes say" {
  var order = order_of_shirts(:full_price, (true, true), 1, none)
  order.parcels["unpacked"].lines["shirt"].other_sizes["M"] = Offer { unit_price: 0, unit_grams: 1 }
  expect refusals(drafted([recount("shirt", 2)], order).verdicts) == [none]
}
