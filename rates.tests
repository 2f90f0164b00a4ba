// Each search is made both by the public method and by the indexed one that `revise` uses, and the
// two have to agree.
import ./samples { address_in, sample_rates }

fn Rates.shipping_both_ways(self, place: Place, grams: u32, goods: Money) -> Money? {
  var cache = Cache()
  price = @shipping_for(place, "ground", grams, goods)
  indexed = @cached_shipping_row(place, "ground", grams, edit cache)
  expect indexed.map(row => row.price_for(goods)) == price
  price
}

fn Rates.tax_both_ways(self, amount: Money, place: Place, category: Str) -> Money? {
  var cache = Cache()
  due = @tax_on(amount, place, category)
  expect @cached_tax_on(amount, place, category, edit cache) == due
  due
}

fn ground(region: Str, grams: u32, goods: Money = 50) -> Money? {
  sample_rates().shipping_both_ways(Place(address_in(region, "99999")), grams, goods)
}

fn tax(amount: Money, address: Address, category: Str = "general") -> Money? {
  sample_rates().tax_both_ways(amount, Place(address), category)
}

test "shipping is priced by the lightest bracket that fits" {
  expect ground("CA", 700) == 5
  expect ground("CA", 1000) == 5
  expect ground("CA", 1001) == 9
  expect ground("CA", 5001) is none
}

test "shipping is free from the threshold up" {
  expect ground("CA", 2000, goods: 99.99) == 9
  expect ground("CA", 2000, goods: 100) == 0
}

test "a zone with its own shipping rows never falls back on a wider one" {
  expect ground("AK", 1000) == 15
  expect ground("AK", 1001) is none
}

test "the narrowest zone sets the tax, and then the category" {
  expect tax(100, address_in("OR", "97301")) == 0
  expect tax(100, address_in("NY", "12207")) == 4
  expect tax(100, address_in("NY", "12207"), "clothing") == 0
  expect tax(100, address_in("NY", "10001"), each("general", "clothing")) == 8.88
}

test "half a cent of tax rounds up" {
  expect tax(0.25, address_in("CA", "94110")) == 0.03
  expect tax(0.24, address_in("CA", "94110")) == 0.02
}

test "a place with no tax row isn't taken to be tax free" {
  expect tax(100, address_in("", "01000", "MX")) is none
}

test "case, spaces and hyphens don't change the place" {
  expect tax(100, address_in(each(" ca ", "Ca\u{a0}"), "94110", "us")) == 10
  expect tax(100, address_in("NY", "1 0-001")) == 8.88
}

test "a postal code that's pasted, or typed in full width, is the same place" {
  expect tax(100, address_in("NY", each("10\u{2011}001", "\u{200b}10001", "１０００１"))) == 8.88
}

// Every character that has that Unicode property.
fn chars_with(property: Str) -> List<Char> {
  ranges = unicode.property_ranges(property) else panic("that's a property")
  var chars = List<Char>()
  for range in ranges.chunks(2) {
    for point in range[0]..=range[1] {
      chars.push(Char.of(u32(point)) else panic("it's a character"))
    }
  }

  chars
}

fn place_of(code: Str) -> Place { Place(address_in(code, code, code)) }

test "no space, dash or invisible character changes a place" {
  unseen = ["White_Space", "Dash", "Default_Ignorable_Code_Point", "Control"]
  for char in unseen.flat_map(property => chars_with(property)) {
    expect place_of("{char}A{char}1{char}") == place_of("A1")
  }
}

test "each letter and digit counts, whatever its case and width" {
  for char in "0123456789ABCDEFGHIJKLMNOPQRSTUVWXYZ".chars {
    wide = Char.of(u32(Int(char) + 0xfee0)) else panic("ASCII has full-width forms")
    expect place_of("{wide}") == place_of("{char.lower_ascii()}")
    expect place_of("A{wide}") != place_of("A")
  }
}

test "the first of two rows that tie is used" {
  zone = Zone { country: "US" }
  row = ShippingRow { zone, service: "ground", max_grams: 10, price: 2 }
  rates = Rates {
    shipping: [row, ShippingRow { ..row, price: 1 }],
    tax: [TaxRow { zone, rate: 1 }, TaxRow { zone, rate: 0.5 }],
  }

  place = Place(address_in("CA", "94110"))
  expect rates.shipping_both_ways(place, 10, 50) == 2
  expect rates.tax_both_ways(money.max_amount, place, "general") == money.max_amount
}

// A British postcode, in its parts. With so few of each, one code often starts like another.
data Postcode { area: Text, number: Text, sector: Text, unit: Text }

fn Postcode.district(self) -> Text { @area + @number }

fn all_postcodes() -> List<Postcode> {
  var all = List<Postcode>()
  for area in ["E", "EC"] {
    for number in ["1", "11", "1A"] {
      for sector in ["1", "2"] {
        for unit in ["AA", "AB"] { all.push(Postcode { area, number, sector, unit }) }
      }
    }
  }

  all
}

// Whether a row for the prefix is used for the postal code, in the shipping table and the tax one.
fn is_charged(prefix: Str, postal_code: Str, country: Str = "GB") -> Bool {
  zone = Zone { country, postal_prefix: prefix }
  tables = Rates {
    shipping: [ShippingRow { zone, service: "ground", max_grams: 10, price: 2 }],
    tax: [TaxRow { zone, rate: 1 }],
  }

  place = Place(address_in("", postal_code, country))
  is_shipped = tables.shipping_both_ways(place, 10, 50) is not none
  expect is_shipped == (tables.tax_both_ways(1, place, "general") is not none)
  is_shipped
}

test "a British row is used just where it's for, however either code is spaced" {
  (typed_gap, gap, edge) =
    each((" ", " ", ""), ("", "  ", " "), ("-", "\u{a0}", "\u{3000}"), ("  ", "\t", " \u{200b} "))
  for row in all_postcodes() {
    for to in all_postcodes() {
      typed = "{to.district()}{typed_gap}{to.sector}{to.unit}".lower_ascii()
      for start in [row.area, row.district()] {
        expect is_charged(edge + start + edge, typed) == to.district().starts_with(start)
      }

      sector = "{edge}{row.district()}{gap}{row.sector}"
      expect is_charged(sector + edge, typed)
        == (to.district() == row.district() and to.sector == row.sector)
      expect is_charged(sector + row.unit, typed) == (to == row)
      expect is_charged(row.district() + row.sector + row.unit, typed) == (to == row)
    }
  }
}

test "a British code of under five characters is all district, however many bytes they take" {
  expect is_charged("PO35", each("PO35", "PO3 5")) and not is_charged("PO3 5", "PO3 5")
  expect is_charged("E1 1", "E11AA") and not is_charged("E11", "E11AA")
  expect is_charged("\u{d8}O35", "\u{d8}O35") and not is_charged("\u{d8}O35", "\u{d8}O3 5AB")
  expect not is_charged("PO35", "PO3 5A\u{d8}")
}

test "a dash in a British prefix is no space, and a prefix of only those matches any code" {
  expect is_charged("PO3-5", "PO35 5AB") and not is_charged("PO3-5", "PO3 5AB")
  expect is_charged(each(" ", "- -"), "PO3 5AB")
}

test "only Britain has districts" {
  expect not is_charged("PO35", "PO3 5AB", each("gb", " G-B"))
  expect is_charged(each("PO35", "P O35"), "PO3 5AB", each("US", "IE", "UK"))
}

// How a category may be written, and what it comes to.
table Spelling | typed: Str?  | meant: Str {
  left_out     | none         | ""
  empty        | ""           | ""
  spaces       | " \t\u{a0}"  | ""
  lower        | "caf\u{e9}"  | "cafe"
  upper        | "CAF\u{c9}"  | "cafe"
  padded       | "caf\u{e9} " | "another"
  shipping     | "shipping"   | "shipping"
  capitalized  | "Shipping"   | "shipping"
}

// Each row's rate is its position, so the tax shows which row applies.
test "the first row that names the category wins, and else the first that names none" (
  rows: [Spelling; 4],
  asked: Spelling,
) {
  var tables = Rates { shipping: [], tax: [] }
  for at, row in rows {
    rate = TaxRate.units(at * 10_000)
    tables.tax.push(TaxRow { zone: Zone { country: "US" }, category: row.typed, rate })
  }

  winner =
    rows.find_where(row => row.meant == asked.meant) else rows.find_where(row => row.meant == "")
  expect tables.tax_both_ways(1, Place(address_in("CA", "94110")), asked.typed else "")?.units
    == winner
}
