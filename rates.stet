// The retailer's shipping and tax tables, and which row applies to an address.
//
// They're searched in two ways. `shipping_for` and `tax_on` answer a caller's one question, so they
// read the whole table, which costs less than indexing it. A revision asks many, so it uses the
// index and cache in lookups.stet. Both ways choose among the rows that they find by the same code,
// and are proved against the same spec functions.

pub module

part lookups, rows, specs/rates, proofs/rates

import json { Json }
import unicode
import ./money { Amount, Money }
import ./orders { Address }

// A country, or a part of one. A blank region or prefix matches any.
pub data Zone { country: Text, region: Text = "", postal_prefix: Text = "" }

pub data ShippingRow {
  zone: Zone,
  service: Text,
  max_grams: u32,
  price: Money,
  free_from: Money? = none,  // A parcel whose goods, less discounts, reach this ships free.
}

// A fraction of the price, so 8.25% is 0.0825.
pub type TaxRate = Decimal(6) where 0 <= it <= 1

// A row with no category, or a blank one, is for all of them. Case doesn't count.
pub data TaxRow { zone: Zone, category: Text? = none, rate: TaxRate }

pub data Rates { shipping: List<ShippingRow>, tax: List<TaxRow> }

pub Rates is Json

// The tax category of a parcel's shipping charge.
pub const shipping_category = "shipping"

// The parts of an address that prices depend on, without regard to how they were typed.
pub type Place { country: Text, region: Text, postal_code: Text }

pub fn Place.new(address: Address) -> Place {
  claim result.destination() == destination_of(address)

  Place {
    country: normalized(address.country),
    region: normalized(address.region),
    postal_code: normalized(address.postal_code),
  }
}

fn normalized(code: Str) -> Text {
  claim result == spelling(code)

  var kept = ""
  for char in unicode.lower(unicode.nfkc(code)).chars {
    if not is_filler(char) { kept.push_char(char) }
  }

  kept
}

// A space, a dash or something invisible. Unicode files the swung dash and the minus sign apart
// from the other dashes.
fn is_filler(char: Char) -> Bool {
  char.is_space()
    or char is '\u{2053}' | '\u{2212}'
    or unicode.category(char) is :dash_punctuation | :control
    or unicode.is_default_ignorable(char)
}

fn Zone.includes(self, place: Place) -> Bool {
  claim result == place.destination().is_in(self)

  if normalized(@country) != place.country { return false }
  region = normalized(@region)
  (region.is_empty() or region == place.region)
    and place.postal_code.starts_with(normalized(@postal_prefix))
    and (place.country != "gb" or keeps_to_district(@postal_prefix, place.postal_code))
}

// Without its space, the British postcode PO3 5AB starts like those of the district PO35.
fn keeps_to_district(prefix: Str, postal_code: Str) -> Bool {
  claim result == is_for_district(prefix, district_of(postal_code))

  var district = code_points(postal_code)
  if district.size >= 5 { district.truncate(district.size - 3) }

  words = unicode.words(prefix).filter(word => not normalized(word).is_empty())
  if words.size > 1 { return code_points(normalized(words[0])) == district }
  start = code_points(normalized(prefix))
  start.size > 4 or start == district.first_items(start.size)
}

fn code_points(text: Str) -> List<Int> {
  claim result == utf8_chars(text)

  text.char_list().map(char => Int(u32(char)))
}

// Of two zones that include the same place, the narrower has the greater value.
fn Zone.narrowness(self) -> (Int, Bool) {
  claim result == @spec_narrowness()

  (normalized(@postal_prefix).size, not normalized(@region).is_empty())
}

// Whether the place leaves out its region or its postal code, and a row for its country goes by
// that. It would otherwise get a wider zone's rates.
fn Place.is_too_vague(self, tables: Rates) -> Bool {
  claim result == @destination().is_too_vague(tables)

  if not @region.is_empty() and not @postal_code.is_empty() { return false }
  tables.shipping.any(row => @is_too_vague_for(row.zone))
    or tables.tax.any(row => @is_too_vague_for(row.zone))
}

fn Place.is_too_vague_for(self, zone: Zone) -> Bool {
  lacks_region = @region.is_empty() and not normalized(zone.region).is_empty()
  lacks_code = @postal_code.is_empty() and not normalized(zone.postal_prefix).is_empty()
  (lacks_region or lacks_code) and normalized(zone.country) == @country
}

// Returns none if the service doesn't carry that weight to that place.
pub fn Rates.shipping_for(self, place: Place, service: Str, grams: u32, goods: Money) -> Money? {
  claim result == @listed_shipping(place.destination(), service, grams, goods)

  served = @shipping.filter(row => row.applies(place, service))
  row = try @bracket_among(served, place, service, grams)
  row.price_for(goods)
}

internal fn ShippingRow.price_for(self, goods: Money) -> Money {
  if @free_from is some(threshold) and goods >= threshold { 0 } else { @price }
}

// The one row that applies to a parcel, if any does, of those for its service and place.
fn Rates.bracket_among(
  self,
  take rows: List<ShippingRow>,
  place: Place,
  service: Str,
  grams: u32,
) -> ShippingRow? {
  proved require rows == @shipping.filter(row => row.spec_applies(place.destination(), service))
  claim result == @listed_row(place.destination(), service, grams)

  // The zone is chosen before the weight, or a parcel that's too heavy for an island's rows would
  // go there at the mainland's price.
  narrowest = try rows.map(row => row.zone.narrowness()).max()
  rows.retain(row => row.zone.narrowness() == narrowest and grams <= row.max_grams)

  bracket = try rows.min_by(row => row.max_grams)
  proof lightest_is_first_bracket(
    @shipping,
    place.destination(),
    service,
    grams,
    narrowest,
    rows,
    bracket,
  )
  bracket
}

fn TaxRow.names_category(self) -> Bool {
  claim result == not @is_for_all()

  @category is some(name) and not name.is_blank()
}

// Returns none if the table has no rate for that category in that place.
pub fn Rates.tax_on(self, amount: Money, place: Place, category: Str) -> Money? {
  claim result == @listed_tax(amount, place.destination(), category)
  claim if result is some(tax) { tax <= amount }

  if amount == 0 { return 0 }
  rows = @tax.filter(row => row.applies(place, category))
  tax_at(amount, try @rate_among(rows, place, category))
}

fn tax_at(amount: Money, rate: TaxRate) -> Money {
  amount.mul(rate, :half_up) else panic("a rate is at most 1")
}

// The rate of the closest row, of those for that place and category.
fn Rates.rate_among(self, rows: [TaxRow], place: Place, category: Str) -> TaxRate? {
  proved require rows == @tax.filter(row => row.spec_applies(place.destination(), category))
  claim result == @listed_rate(place.destination(), category)

  closest = try rows.max_by(row => (row.zone.narrowness(), row.names_category()))
  proof {
    spec to = place.destination()
    prove rows.first_where(row => row.is_closest(@tax, to, category)) == closest
  }

  closest.rate
}
