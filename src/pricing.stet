// Works out an edited parcel's shipping and taxes.
import ./edits { Refusal }
import ./money { Money }
import ./orders { Line, Parcel }
import ./rates { Place, Rates }

// What a parcel's shipping depends on, apart from where it's going.
data Load { grams: i128, goods: Money }

// Returns none if there's nothing in the parcel.
fn load_of(parcel: Parcel) -> Load? {
  if parcel.lines.all((_, line) => line.quantity == 0) { return none }

  var load = Load { grams: 0, goods: 0 }
  for _, line in parcel.lines {
    load.grams += i128(line.unit_grams) * line.quantity
    load.goods = money.add(load.goods, line.subtotal())
  }

  load
}

fn shipping_for(load: Load?, place: Place, service: Str, tables: Rates) -> Money? {
  Load { grams, goods } = load else return 0
  tables.shipping_for(place, service, try u32.of(grams), goods)
}

// Both parcels have that line, and it differs in nothing but its tax, or else neither has it.
pub spec fn same_item(a: Parcel, b: Parcel, line_id: Text) -> Bool {
  first = a.lines.get(line_id) else return not b.lines.has(line_id)
  b.lines.get(line_id) is some(second) and identical(second, Line { ..first, tax: second.tax })
}

// Each charge stays as it was confirmed unless something that it depends on has changed. So a new
// table doesn't reach what the shopper left alone, and edits that cancel out cost nothing.
pub fn repriced(edited: Parcel, confirmed: Parcel, tables: Rates) -> Parcel {
  claim if succeeds {
    result.status == edited.status and result.address == edited.address
  }

  claim if succeeds {
    every id: Text { same_item(edited, result, id) }
  }

  var parcel = copy edited
  place = Place(edited.address)
  has_moved = place != Place(confirmed.address)

  load = load_of(edited)
  parcel.shipping = if has_moved or load != load_of(confirmed) {
    shipping_for(load, place, edited.service, tables) else fail Refusal.no_shipping_rate
  } else {
    confirmed.shipping
  }

  parcel.shipping_tax = if has_moved or parcel.shipping != confirmed.shipping {
    tables.tax_on(parcel.shipping, place, rates.shipping_category) else fail Refusal.no_tax_rate
  } else {
    confirmed.shipping_tax
  }

  for id, line in edited.lines {
    was = confirmed.lines.get(id) else panic("no edit adds a line")
    subtotal = line.subtotal()
    parcel.lines[id].tax = if has_moved or subtotal != was.subtotal() {
      tables.tax_on(subtotal, place, line.tax_category) else fail Refusal.no_tax_rate
    } else {
      was.tax
    }
  }

  parcel
}
