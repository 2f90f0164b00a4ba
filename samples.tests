// The order and the tables that most tests start from.
import time
import ./edits { Edit, NewAddress, NewDate, NewQuantity, NewSize, Refusal }
import ./funding { Charge, Funding, GiftCard, Hold }
import ./orders { Address, Coupon, Line, Offer, Order, Parcel, Status }
import ./rates { Cache, Rates, ShippingRow, TaxRow, Zone }
import ./revisions { EditRequest, Verdict }

pub fn moment(text: Str) -> Moment { time.parse(text) else panic("that's a time") }

// Noon on that day of January 2027.
pub fn day(number: Int) -> Moment { moment("2027-01-01T12:00:00Z") + 24h * (number - 1) }

pub fn address_in(region: Str, postal_code: Str, country: Str = "US") -> Address {
  Address { name: "Ann Lee", street: "1 Elm St", city: "Salem", region, postal_code, country }
}

// Goods of 50.00 that weigh 700 g, shipping of 5.00, and 10% tax on both, which make 60.50.
pub fn sample_parcel(status: Status) -> Parcel {
  shirt = Line {
    name: "Shirt",
    size: "M",
    quantity: 2,
    unit_price: 20,
    unit_grams: 200,
    tax: 4,
    tax_category: "clothing",
    max_quantity: 5,
    other_sizes: Map.of_pairs([
      ("L", Offer { unit_price: 20, unit_grams: 200 }),
      ("XL", Offer { unit_price: 24, unit_grams: 400 }),
    ]),
  }

  mug = Line { name: "Mug", quantity: 1, unit_price: 10, unit_grams: 300, tax: 1 }
  Parcel {
    status,
    address: address_in("CA", "94110"),
    service: "ground",
    lines: Map.of_pairs([("shirt", shirt), ("mug", mug)]),
    shipping: 5,
    shipping_tax: 0.50,
  }
}

// One sample parcel for each status, under that status's name. They cost 181.50 in all.
pub fn sample_order() -> Order {
  var parcels = Map<Text, Parcel>()
  for status in Status.all { parcels[status.name] = sample_parcel(status) }
  Order {
    id: "1001",
    ships_by: day(9),
    parcels,
    funding: Funding {
      card: "visa",
      gift_cards: [GiftCard { id: "gift", charged: 21, balance: 0 }],
      charges: [Charge { id: "paid", amount: 60.50 }],
      holds: [Hold { id: "held", amount: 100, expires: day(12) }],
    },
  }
}

// The sample order, with 4.00 off each parcel's shirts and 1.00 off its mug. It costs 165.00.
pub fn order_with(coupon: Coupon) -> Order {
  var order = sample_order()
  order.coupons["SAVE"] = coupon
  order.funding.holds[0].amount = 83.50
  for _, edit parcel in order.parcels {
    parcel.lines["shirt"] = Line { ..parcel.lines["shirt"], coupon: "SAVE", discount: 4, tax: 3.60 }
    parcel.lines["mug"] = Line { ..parcel.lines["mug"], coupon: "SAVE", discount: 1, tax: 0.90 }
  }

  order
}

// The rows are out of order on purpose. Mexico has shipping but no tax rate.
pub fn sample_rates() -> Rates {
  us = Zone { country: "US" }
  new_york = Zone { ..us, region: "NY" }
  Rates {
    shipping: [
      ShippingRow { zone: us, service: "ground", max_grams: 5000, price: 9, free_from: 100 },
      ShippingRow { zone: us, service: "air", max_grams: 800, price: 30 },
      ShippingRow { zone: us, service: "ground", max_grams: 1000, price: 5 },
      ShippingRow {
        zone: Zone { ..us, region: "AK" },
        service: "ground",
        max_grams: 1000,
        price: 15,
      },
      ShippingRow { zone: Zone { country: "MX" }, service: "ground", max_grams: 5000, price: 25 },
    ],
    tax: [
      TaxRow { zone: Zone { ..us, region: "CA" }, rate: 0.10 },
      TaxRow { zone: us, rate: 0 },
      TaxRow { zone: new_york, rate: 0.04 },
      TaxRow { zone: Zone { ..us, postal_prefix: "100" }, rate: 0.08875 },
      TaxRow { zone: new_york, category: "clothing", rate: 0 },
    ],
  }
}

pub fn resize(to: Str, parcel: Str = "unpacked", drop_coupon: Bool = false) -> Edit {
  :size(NewSize { parcel, line: "shirt", to, drop_coupon })
}

pub fn recount(line: Str, to: u32, parcel: Str = "unpacked", drop_coupon: Bool = false) -> Edit {
  :quantity(NewQuantity { parcel, line, to, drop_coupon })
}

pub fn redirect(to: Address, parcel: Str = "unpacked") -> Edit {
  :address(NewAddress { parcel, to })
}

pub fn postpone_to(to: Moment) -> Edit { :postpone(NewDate { to }) }

pub fn request_for(changes: [Edit], today: Int = 7) -> EditRequest {
  EditRequest { id: "new", now: day(today), hold_hours: 7 * 24, edits: changes }
}

pub fn refusals(verdicts: [Verdict]) -> List<Refusal?> { verdicts.map(verdict => verdict.refusal) }

// The parcel with the edit made but not yet priced, as if it were the only one in its order.
pub fn edited(
  parcel: Parcel,
  change: Edit,
  confirmed: Parcel? = none,
  tables: Rates = sample_rates(),
) -> Parcel {
  id = change.parcel_id() else "only"
  (order, was) = (order_of(id, parcel), order_of(id, confirmed else parcel))
  var cache = Cache()
  match edits.propose(order, change, was, tables, day(7), edit cache) {
    :parcel(_, proposed) => proposed
    :date(_) => parcel
  }
}

fn order_of(id: Text, parcel: Parcel) -> Order {
  Order { ..sample_order(), parcels: Map.of_pairs([(id, parcel)]) }
}
