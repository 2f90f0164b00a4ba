// Says which row is the right one, without searching for it. `spec_f` is what the code's `f` is
// proved to return, and the `listed_` functions give the right answer to a whole search.
part of rates

// What a Place is to a proof, whose texts have no size limit.
pub spec data Destination { country: List<u8>, region: List<u8>, postal_code: List<u8> }

pub spec fn destination_of(address: Address) -> Destination {
  Destination {
    country: spelling(address.country),
    region: spelling(address.region),
    postal_code: spelling(address.postal_code),
  }
}

pub spec fn Place.destination(self) -> Destination {
  Destination { country: @country, region: @region, postal_code: @postal_code }
}

// The code in plain lower case, without its spaces, dashes and invisible characters.
spec fn spelling(code: Str) -> List<u8> {
  opaque
  utf8_chars(unicode.lowered(unicode.nfkc(code))).flat_map(point => unless_filler(point))
}

spec fn unless_filler(point: Int) -> [u8] {
  char = Char.of(u32.wrap(point)) else return []
  is_dash = unicode.category(char) == :dash_punctuation or char is '\u{2053}' | '\u{2212}'
  is_invisible = unicode.category(char) == :control or unicode.is_default_ignorable(char)
  if char.is_space() or is_dash or is_invisible { [] } else { "{char}".bytes }
}

spec fn Destination.is_in(self, zone: Zone) -> Bool {
  spelling(zone.country) == @country
    and (spelling(zone.region).size == 0 or spelling(zone.region) == @region)
    and spelling(zone.postal_prefix).is_prefix_of(@postal_code)
    and (@country != "gb" or is_for_district(zone.postal_prefix, district_of(@postal_code)))
}

// The characters of a British postcode's district.
spec fn district_of(postal_code: [u8]) -> List<Int> {
  chars = utf8_chars(postal_code)
  if chars.size < 5 { chars } else { chars[..chars.size - 3] }
}

// What comes before a space inside the prefix is the whole district. A prefix with no such space
// begins the district, unless it's longer than any district.
spec fn is_for_district(prefix: Str, district: [Int]) -> Bool {
  opaque
  words = unicode.words(prefix).filter(word => spelling(word).size > 0)
  if words.size > 1 { return utf8_chars(spelling(words[0])) == district }
  chars = utf8_chars(spelling(prefix))
  chars.size > 4 or chars.is_prefix_of(district)
}

pub spec fn Destination.is_too_vague(self, tables: Rates) -> Bool {
  opaque
  any row in tables.shipping { @is_too_vague_for(row.zone) }
    or any row in tables.tax { @is_too_vague_for(row.zone) }
}

spec fn Destination.is_too_vague_for(self, zone: Zone) -> Bool {
  spelling(zone.country) == @country
    and ((@region.size == 0 and spelling(zone.region).size > 0)
      or (@postal_code.size == 0 and spelling(zone.postal_prefix).size > 0))
}

// A longer postal prefix is narrower, and then a zone that names its region.
spec fn Zone.spec_narrowness(self) -> (Int, Bool) {
  (spelling(@postal_prefix).size, spelling(@region).size > 0)
}

pub spec fn Rates.listed_shipping(
  self,
  to: Destination,
  service: Str,
  grams: Int,
  goods: Amount,
) -> Money? {
  row = try @listed_row(to, service, grams)
  if row.free_from is some(least) and least <= goods { 0 } else { row.price }
}

pub spec fn Rates.listed_row(self, to: Destination, service: Str, grams: Int) -> ShippingRow? {
  opaque
  @shipping.first_where(row => row.is_bracket(@shipping, to, service, grams))
}

// The row can carry the parcel. No rival has a narrower zone, or as narrow a one and a closer fit.
spec fn ShippingRow.is_bracket(
  self,
  rivals: [ShippingRow],
  to: Destination,
  service: Str,
  grams: Int,
) -> Bool {
  @spec_applies(to, service) and grams <= @max_grams and every rival in rivals {
    not rival.spec_applies(to, service)
      or rival.zone.spec_narrowness() < @zone.spec_narrowness()
      or (rival.zone.spec_narrowness() == @zone.spec_narrowness()
        and not (grams <= rival.max_grams < @max_grams))
  }
}

// To the nearest cent, with half a cent going up.
pub spec fn Rates.listed_tax(self, amount: Amount, to: Destination, category: Str) -> Amount? {
  opaque
  if amount == 0 { return 0 }
  rate = try @listed_rate(to, category)
  Amount.units((amount.units * rate.units + 500_000) / 1_000_000)
}

spec fn Rates.listed_rate(self, to: Destination, category: Str) -> TaxRate? {
  opaque
  @tax.first_where(row => row.is_closest(@tax, to, category))?.rate
}

spec fn TaxRow.is_closest(self, rivals: [TaxRow], to: Destination, category: Str) -> Bool {
  @spec_applies(to, category) and every rival in rivals {
    not rival.spec_applies(to, category) or rival.closeness() <= @closeness()
  }
}

spec fn TaxRow.is_for(self, category: Str) -> Bool {
  opaque
  @is_for_all() or unicode.folded(@category else "") == unicode.folded(category)
}

spec fn TaxRow.is_for_all(self) -> Bool {
  opaque
  (@category else "").is_blank()
}

spec fn TaxRow.closeness(self) -> ((Int, Bool), Bool) {
  (@zone.spec_narrowness(), not @is_for_all())
}
