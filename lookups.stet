// Searches the tables for a revision. One coupon can have each edit reprice every parcel, so a
// search reads only the rows that could apply, and isn't made twice.
part of rates

import ./prefixes { Index }

// An index is built when it's first needed.
internal type Cache {
  shipping_index: Index? = none,
  tax_index: Index? = none,
  shipping_rows: Map<(Place, Text, u32), ShippingRow?> = Map(),  // By service and weight too.
  tax_rates: Map<(Place, Text), TaxRate?> = Map(),               // By category too.
  too_vague: Map<(Text, Bool, Bool), Bool> = Map(),              // By `vagueness_key`.
}

internal fn Cache.new() -> Cache {
  claim every tables: Rates { tables.agree_with(result) }

  Cache {}
}

internal spec fn Rates.agree_with(self, cache: Cache) -> Bool {
  opaque
  @has_shipping_index(cache.shipping_index)
    and @has_tax_index(cache.tax_index)
    and every key, row in cache.shipping_rows {
      row == @listed_row(key.0.destination(), key.1, key.2)
    }
    and every key, rate in cache.tax_rates { rate == @listed_rate(key.0.destination(), key.1) }
    and every place: Place {
      if cache.too_vague.get(place.vagueness_key()) is some(known) {
        known == place.destination().is_too_vague(self)
      }
    }
}

internal fn Rates.cached_shipping_row(
  self,
  place: Place,
  service: Str,
  grams: u32,
  edit cache: Cache,
) -> ShippingRow? {
  proved require @agree_with(cache)
  claim never panics
  claim @agree_with(cache) and result == @listed_row(place.destination(), service, grams)

  key: (Place, Text, u32) = (place, service, grams)
  if cache.shipping_rows.get(key) is some(known) { return known }

  rows = @rows_that_carry(place, service, edit cache.shipping_index)
  row = @bracket_among(rows, place, service, grams)
  cache.shipping_rows[key] = row
  row
}

internal fn Rates.cached_tax_on(
  self,
  amount: Money,
  place: Place,
  category: Str,
  edit cache: Cache,
) -> Money? {
  proved require @agree_with(cache)
  claim never panics
  claim @agree_with(cache) and result == @listed_tax(amount, place.destination(), category)

  if amount == 0 { return 0 }
  tax_at(amount, try @cached_tax_rate(place, category, edit cache))
}

fn Rates.cached_tax_rate(self, place: Place, category: Str, edit cache: Cache) -> TaxRate? {
  proved require @agree_with(cache)
  claim never panics
  claim @agree_with(cache) and result == @listed_rate(place.destination(), category)

  key: (Place, Text) = (place, category)
  if cache.tax_rates.get(key) is some(known) { return known }

  rate = @rate_among(@rows_that_tax(place, category, edit cache.tax_index), place, category)
  cache.tax_rates[key] = rate
  rate
}

internal fn Rates.cached_is_too_vague(self, place: Place, edit cache: Cache) -> Bool {
  proved require @agree_with(cache)
  claim never panics
  claim @agree_with(cache) and result == place.destination().is_too_vague(self)

  if cache.too_vague.get(place.vagueness_key()) is some(known) { return known }
  is_vague = place.is_too_vague(self)
  cache.too_vague[place.vagueness_key()] = is_vague
  is_vague
}

// All that `is_too_vague` depends on: the country, and which of the two codes are left out.
fn Place.vagueness_key(self) -> (Text, Bool, Bool) {
  (@country, @region.is_empty(), @postal_code.is_empty())
}

fn Rates.rows_that_carry(self, place: Place, service: Str, edit kept: Index?) -> List<ShippingRow> {
  proved require @has_shipping_index(kept)
  claim never panics
  claim @has_shipping_index(kept)
  claim result == @shipping.filter(row => row.spec_applies(place.destination(), service))

  if kept is none { kept = Index(@shipping.map(row => row.key())) }
  index = kept else panic("it's been built")
  keys = place.keys(service)
  positions = index.find(keys)
  proof prefixes.misses_no_row(
    index,
    @shipping,
    row => row.spec_key(),
    keys,
    positions,
    row => row.spec_applies(place.destination(), service),
  )
  near = positions.map(at => @shipping[at])
  rows = near.filter(row => row.applies(place, service))
  prove rows == near.filter(row => row.spec_applies(place.destination(), service))
  rows
}

fn Rates.rows_that_tax(self, place: Place, category: Str, edit kept: Index?) -> List<TaxRow> {
  proved require @has_tax_index(kept)
  claim never panics
  claim @has_tax_index(kept)
  claim result == @tax.filter(row => row.spec_applies(place.destination(), category))

  if kept is none { kept = Index(@tax.map(row => row.key())) }
  index = kept else panic("it's been built")
  keys = place.keys("") + place.keys(unicode.fold_simple(category))
  positions = index.find(keys)
  proof prefixes.misses_no_row(
    index,
    @tax,
    row => row.spec_key(),
    keys,
    positions,
    row => row.spec_applies(place.destination(), category),
  )
  near = positions.map(at => @tax[at])
  rows = near.filter(row => row.applies(place, category))
  prove rows == near.filter(row => row.spec_applies(place.destination(), category))
  rows
}

// If a zone includes the place, its key begins one of these. The label is a service or a category.
// The parts run together, so another zone's key may begin one too.
fn Place.keys(self, label: Str) -> List<List<u8>> {
  claim every zone: Zone {
    if @destination().is_in(zone) {
      any key in result { zone.spec_key(label).is_prefix_of(key) }
    }
  }

  [concat([label, @country, @postal_code]), concat([label, @country, @region, @postal_code])]
}

fn Zone.key(self, label: Str) -> List<u8> {
  claim result == @spec_key(label)

  concat([label, normalized(@country), normalized(@region), normalized(@postal_prefix)])
}

fn ShippingRow.key(self) -> List<u8> {
  claim result == @spec_key()

  @zone.key(@service)
}

fn TaxRow.key(self) -> List<u8> {
  claim result == @spec_key()

  @zone.key(if @names_category() { unicode.fold_simple(@category else "") } else { "" })
}
