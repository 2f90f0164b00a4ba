// The retailer's shipping and tax tables, and which row applies to an address.
import json { Json }
import unicode
import ./money { Money }
import ./orders { Address }

// A country, or a part of one. A blank region or prefix matches any.
pub data Zone { country: Text, region: Text = "", postal_prefix: Text = "" }

pub data ShippingRow {
  zone: Zone,
  service: Text,
  max_grams: u32,
  price: Money,
  free_from: Money? = none,  // A parcel whose goods cost at least this much ships free.
}

// A fraction of the price, so 8.25% is 0.0825.
pub type TaxRate = Decimal(6) where 0 <= it <= 1

// A row with no category is for all of them.
pub data TaxRow { zone: Zone, category: Text? = none, rate: TaxRate }

pub data Rates { shipping: List<ShippingRow>, tax: List<TaxRow> }

pub Rates is Json

// The tax category of a parcel's shipping charge.
pub const shipping_category = "shipping"

// The parts of an address that prices depend on, without regard to how they were typed.
pub type Place { country: Text, region: Text, postal_code: Text }

pub fn Place.new(address: Address) -> Place {
  Place {
    country: normalized(address.country),
    region: normalized(address.region),
    postal_code: normalized(address.postal_code),
  }
}

fn normalized(code: Str) -> Text {
  var kept = ""
  for char in unicode.lower(code).chars {
    if not char.is_space() and char != '-' { kept.push_char(char) }
  }

  kept
}

fn Zone.includes(self, place: Place) -> Bool {
  if normalized(@country) != place.country { return false }
  region = normalized(@region)
  (region.is_empty() or region == place.region)
    and place.postal_code.starts_with(normalized(@postal_prefix))
}

// Of two zones that include the same place, the narrower has the greater value.
fn Zone.narrowness(self) -> (Int, Bool) {
  (normalized(@postal_prefix).size, not normalized(@region).is_empty())
}

// Returns none if the service doesn't carry that weight to that place.
pub fn Rates.shipping_for(self, place: Place, service: Str, grams: u32, goods: Money) -> Money? {
  var rows = @shipping.filter(row => row.service == service and row.zone.includes(place))

  // The zone is chosen before the weight, or a parcel that's too heavy for an island's rows would
  // go there at the mainland's price.
  narrowest = try rows.map(row => row.zone.narrowness()).max()
  rows.retain(row => row.zone.narrowness() == narrowest and grams <= row.max_grams)

  bracket = try rows.min_by(row => row.max_grams)
  if bracket.free_from is some(threshold) and goods >= threshold { 0 } else { bracket.price }
}

// Returns none if the table has no rate for that category in that place.
pub fn Rates.tax_on(self, amount: Money, place: Place, category: Str) -> Money? {
  if amount == 0 { return 0 }

  rows = @tax.filter(
    row => (row.category is none or row.category == category) and row.zone.includes(place)
  )
  closest = try rows.max_by(row => (row.zone.narrowness(), row.category is not none))
  amount.mul(closest.rate, :half_up) else panic("a rate is at most 1")
}
