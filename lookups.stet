// Searches the tables for a revision. One coupon can have each edit reprice every parcel, so a
// search reads only the rows that could apply, and isn't made twice.
part of rates

import ./prefixes { Index }

// An index is built when it's first needed.
internal type Cache {
  shipping_index: Index? = none,
  tax_index: Index? = none,
  shipping_rows: Map<(Place, Text, u32), ShippingRow?> = Map(),  // By service and weight too.
  tax_rates: Map<(Place, Text), TaxRate?> = Map(),               // By category too.
  too_vague: Map<(Text, Bool, Bool), Bool> = Map(),              // By `vagueness_key`.
}

internal fn Cache.new() -> Cache {
  claim every tables: Rates { tables.agree_with(result) }

  Cache {}
}

internal spec fn Rates.agree_with(self, cache: Cache) -> Bool {
  opaque
  is_index_of(cache.shipping_index, @shipping)
    and is_index_of(cache.tax_index, @tax)
    and every key, row in cache.shipping_rows {
      row == @listed_row(key.0.destination(), key.1, key.2)
    }
    and every key, rate in cache.tax_rates { rate == @listed_rate(key.0.destination(), key.1) }
    and every place: Place {
      if cache.too_vague.get(place.vagueness_key()) is some(known) {
        known == place.destination().is_too_vague(self)
      }
    }
}

internal fn Rates.cached_shipping_row(
  self,
  place: Place,
  service: Str,
  grams: u32,
  edit cache: Cache,
) -> ShippingRow? {
  proved require @agree_with(cache)
  claim never panics
  claim @agree_with(cache) and result == @listed_row(place.destination(), service, grams)

  key: (Place, Text, u32) = (place, service, grams)
  if cache.shipping_rows.get(key) is some(known) { return known }

  rows = rows_that_apply(@shipping, place, service, place.keys(service), edit cache.shipping_index)
  row = @bracket_among(rows, place, service, grams)
  cache.shipping_rows[key] = row
  row
}

internal fn Rates.cached_tax_on(
  self,
  amount: Money,
  place: Place,
  category: Str,
  edit cache: Cache,
) -> Money? {
  proved require @agree_with(cache)
  claim never panics
  claim @agree_with(cache) and result == @listed_tax(amount, place.destination(), category)

  if amount == 0 { return 0 }
  tax_at(amount, try @cached_tax_rate(place, category, edit cache))
}

fn Rates.cached_tax_rate(self, place: Place, category: Str, edit cache: Cache) -> TaxRate? {
  proved require @agree_with(cache)
  claim never panics
  claim @agree_with(cache) and result == @listed_rate(place.destination(), category)

  key: (Place, Text) = (place, category)
  if cache.tax_rates.get(key) is some(known) { return known }

  // A row that's for every category is indexed with no label.
  keys = place.keys("") + place.keys(unicode.fold_simple(category))
  rows = rows_that_apply(@tax, place, category, keys, edit cache.tax_index)
  rate = @rate_among(rows, place, category)
  cache.tax_rates[key] = rate
  rate
}

internal fn Rates.cached_is_too_vague(self, place: Place, edit cache: Cache) -> Bool {
  proved require @agree_with(cache)
  claim never panics
  claim @agree_with(cache) and result == place.destination().is_too_vague(self)

  if cache.too_vague.get(place.vagueness_key()) is some(known) { return known }
  is_vague = place.is_too_vague(self)
  cache.too_vague[place.vagueness_key()] = is_vague
  is_vague
}

// All that `is_too_vague` depends on: the country, and which of the two codes are left out.
fn Place.vagueness_key(self) -> (Text, Bool, Bool) {
  (@country, @region.is_empty(), @postal_code.is_empty())
}

// Reads only the rows whose keys begin one of `keys`. The first call builds the table's index.
fn rows_that_apply<T: Row + Copy>(
  all: [T],
  place: Place,
  label: Str,
  keys: [List<u8>],
  edit kept: Index?,
) -> List<T> {
  proved require is_index_of(kept, all)
  proved require every row in all {
    not row.spec_applies(place.destination(), label)
      or any key in keys { row.spec_key().is_prefix_of(key) }
  }

  claim never panics
  claim is_index_of(kept, all)
  claim identical(result, all.filter(row => row.spec_applies(place.destination(), label)))

  if kept is none { kept = Index(all.map(row => row.key())) }
  index = kept else panic("it's been built")
  positions = index.find(keys)
  proof prefixes.misses_no_row(
    index,
    all,
    row => row.spec_key(),
    keys,
    positions,
    row => row.spec_applies(place.destination(), label),
  )
  near = positions.map(at => all[at])
  rows = near.filter(row => row.applies(place, label))
  prove identical(rows, near.filter(row => row.spec_applies(place.destination(), label)))
  rows
}

// If a zone includes the place, its key begins one of these. The label is a service or a category.
// The parts run together, so another zone's key may begin one too.
fn Place.keys(self, label: Str) -> List<List<u8>> {
  claim every zone: Zone {
    if @destination().is_in(zone) {
      any key in result { zone.spec_key(label).is_prefix_of(key) }
    }
  }

  [concat([label, @country, @postal_code]), concat([label, @country, @region, @postal_code])]
}

fn Zone.key(self, label: Str) -> List<u8> {
  claim result == @spec_key(label)

  concat([label, normalized(@country), normalized(@region), normalized(@postal_prefix)])
}
