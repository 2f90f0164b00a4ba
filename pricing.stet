// Works out an edited parcel's shipping and taxes.
import ./edits { Refusal }
import ./money { Amount, Money }
import ./orders { Parcel, differs_only_in_tax }
import ./rates { Place, Rates, Cache, destination_of }

// A parcel that stays put is only shipped at a new price if this changes.
data Load { grams: i128, goods: Money }

// Returns none if there's nothing in the parcel.
fn load_of(parcel: Parcel) -> Load? {
  claim fails == (parcel.goods() > money.max_amount)
  claim if succeeds { (result is none) == parcel.is_empty() }
  claim if succeeds and result is some(load) {
    load.grams == parcel.grams() and load.goods == parcel.goods()
  }

  if parcel.lines.all((_, line) => line.quantity == 0) { return none }

  var load = Load { grams: 0, goods: 0 }
  for _, line in parcel.lines {
    load.grams += i128(line.unit_grams) * line.quantity
    load.goods = money.add(load.goods, line.subtotal())
  }

  load
}

// The confirmed charge may be a promotion that the tables lack, so the same load keeps it for as
// long as the same row applies. Returns none if no row does.
fn shipping_for(
  edited: Parcel,
  load: Load?,
  confirmed: Parcel,
  tables: Rates,
  edit cache: Cache,
) -> Money? {
  proved require tables.agree_with(cache)
  claim tables.agree_with(cache)

  from = Place(confirmed.address)
  to = Place(edited.address)
  has_same_load = load == load_of(confirmed)
  if has_same_load and to == from { return confirmed.shipping }

  carried = load else return 0
  grams = try u32.of(carried.grams)
  row = try tables.cached_shipping_row(to, edited.service, grams, edit cache)
  if has_same_load and tables.cached_shipping_row(from, edited.service, grams, edit cache) == row {
    confirmed.shipping
  } else {
    row.price_for(edited.net())
  }
}

// Each charge stays as it was confirmed unless something that it depends on has changed. So a new
// table doesn't reach what the shopper left alone, and edits that cancel out cost nothing.
pub fn repriced(edited: Parcel, confirmed: Parcel, tables: Rates, edit cache: Cache) -> Parcel {
  proved require tables.agree_with(cache)
  proved require every id, _ in edited.lines { confirmed.lines.has(id) }
  claim never panics
  claim tables.agree_with(cache)
  claim if succeeds { differs_only_in_charges(edited, result) }
  claim if succeeds { is_priced(result, confirmed, tables) }
  claim if succeeds { charges_nothing_for_removed(result, confirmed) }
  claim if fails Refusal(reason) { reason is :no_shipping_rate | :no_tax_rate }
  claim if confirmed.goods() <= money.max_amount {
    if edited.goods() > money.max_amount {
      fails money.TooLarge
    } else if missing_rate(edited, confirmed, tables) is some(reason) {
      fails Refusal(reason)
    } else {
      succeeds
    }
  }

  var parcel = copy edited
  place = Place(edited.address)
  has_moved = place != Place(confirmed.address)

  load = load_of(edited)
  parcel.shipping =
    shipping_for(edited, load, confirmed, tables, edit cache) else fail Refusal.no_shipping_rate

  // Something free may have been taxed, so taking it away can change its tax and not its price.
  is_emptied = load is none and load_of(confirmed) is not none
  parcel.shipping_tax = if has_moved or is_emptied or parcel.shipping != confirmed.shipping {
    tables.cached_tax_on(parcel.shipping, place, rates.shipping_category, edit cache)
      else fail Refusal.no_tax_rate
  } else {
    confirmed.shipping_tax
  }

  spec shipping = parcel.shipping
  prove shipping_due(edited, confirmed, tables) == shipping
  prove shipping_tax_due(edited, shipping, confirmed, tables) == parcel.shipping_tax
  for id, line in edited.lines {
    invariant tables.agree_with(cache)
    invariant differs_only_in_charges(edited, parcel)
    invariant parcel.goods() == edited.goods() and parcel.grams() == edited.grams()
    invariant every done, taxed in parcel.lines {
      _rest.has(done) or line_tax_due(edited, done, confirmed, tables) == taxed.tax
    }

    was = confirmed.lines.get(id) else panic("no edit adds a line")
    net = line.net()
    is_removed = line.quantity == 0 and was.quantity > 0
    parcel.lines[id].tax = if has_moved or is_removed or net != was.net() {
      tables.cached_tax_on(net, place, line.tax_category, edit cache) else fail Refusal.no_tax_rate
    } else {
      was.tax
    }
  }

  prove parcel.is_empty() == edited.is_empty()
  parcel
}

pub spec fn differs_only_in_charges(a: Parcel, b: Parcel) -> Bool {
  identical(b, Parcel { ..a, lines: b.lines, shipping: b.shipping, shipping_tax: b.shipping_tax })
    and every id: Text { differs_only_in_tax(a.lines.get(id), b.lines.get(id)) }
}

// Nobody pays for an item that they removed, or to ship a parcel that they emptied.
pub spec fn charges_nothing_for_removed(parcel: Parcel, confirmed: Parcel) -> Bool {
  (not parcel.is_empty() or confirmed.is_empty() or parcel.shipping + parcel.shipping_tax == 0)
    and every id, line in parcel.lines {
      if line.quantity == 0 and confirmed.lines.get(id) is some(was) and was.quantity > 0 {
        line.cost() == 0
      }
    }
}

// The parcel's shipping and each of its taxes are what's due.
pub spec fn is_priced(parcel: Parcel, confirmed: Parcel, tables: Rates) -> Bool {
  shipping_due(parcel, confirmed, tables) == parcel.shipping
    and shipping_tax_due(parcel, parcel.shipping, confirmed, tables) == parcel.shipping_tax
    and every id, line in parcel.lines { line_tax_due(parcel, id, confirmed, tables) == line.tax }
}

// Which table lacks a row that the parcel needs, if either does.
pub spec fn missing_rate(parcel: Parcel, confirmed: Parcel, tables: Rates) -> Refusal? {
  shipping = shipping_due(parcel, confirmed, tables) else return :no_shipping_rate
  is_taxed = shipping_tax_due(parcel, shipping, confirmed, tables) is not none
    and every id, _ in parcel.lines { line_tax_due(parcel, id, confirmed, tables) is not none }
  if is_taxed { none } else { :no_tax_rate }
}

spec fn stays_put(parcel: Parcel, confirmed: Parcel) -> Bool {
  destination_of(parcel.address) == destination_of(confirmed.address)
}

spec fn has_same_row(parcel: Parcel, confirmed: Parcel, tables: Rates) -> Bool {
  row = tables.listed_row(destination_of(parcel.address), parcel.service, parcel.grams())
  row is not none
    and row == tables.listed_row(destination_of(confirmed.address), parcel.service, parcel.grams())
}

spec fn shipping_due(parcel: Parcel, confirmed: Parcel, tables: Rates) -> Money? {
  has_same_load = parcel.is_empty() == confirmed.is_empty()
    and parcel.grams() == confirmed.grams()
    and parcel.goods() == confirmed.goods()
  if stays_put(parcel, confirmed) and has_same_load { return confirmed.shipping }
  if parcel.is_empty() { return 0 }
  if has_same_load and has_same_row(parcel, confirmed, tables) { return confirmed.shipping }
  tables.listed_shipping(
    destination_of(parcel.address),
    parcel.service,
    parcel.grams(),
    parcel.net_goods(),
  )
}

spec fn shipping_tax_due(
  parcel: Parcel,
  shipping: Money,
  confirmed: Parcel,
  tables: Rates,
) -> Amount? {
  if parcel.is_empty() and not confirmed.is_empty() { return 0 }
  if stays_put(parcel, confirmed) and shipping == confirmed.shipping {
    return confirmed.shipping_tax
  }

  tables.listed_tax(shipping, destination_of(parcel.address), "shipping")
}

spec fn line_tax_due(parcel: Parcel, id: Text, confirmed: Parcel, tables: Rates) -> Amount? {
  line = try parcel.lines.get(id)
  was = try confirmed.lines.get(id)
  if line.quantity == 0 and was.quantity > 0 { return 0 }

  net = line.goods() - line.discount
  if stays_put(parcel, confirmed) and net == was.goods() - was.discount { return was.tax }
  tables.listed_tax(net, destination_of(parcel.address), line.tax_category)
}
