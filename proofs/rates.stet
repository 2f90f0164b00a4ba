part of rates

// What `shipping_row` finds by narrowing the rows down is the table's first bracket.
proof fn lightest_is_first_bracket(
  all: [ShippingRow],
  to: Destination,
  service: Str,
  grams: Int,
  narrowest: (Int, Bool),
  fitting: [ShippingRow],
  lightest: ShippingRow,
) {
  spec served = all.filter(row => row.serves(to, service))

  require every row in served { row.zone.rank() <= narrowest }
  require fitting == served.filter(row => row.zone.rank() == narrowest and grams <= row.max_grams)
  require fitting.min_by(row => row.max_grams) == lightest

  claim all.first_where(row => row.is_bracket(all, to, service, grams)) == lightest

  prove fitting.first_where(row => row.is_bracket(all, to, service, grams)) == lightest
  first_of_filtered(
    served,
    row => row.zone.rank() == narrowest and grams <= row.max_grams,
    row => row.is_bracket(all, to, service, grams),
  )
}

proof fn other_places_change_no_tax(
  all: Rates,
  local: Rates,
  amount: Amount,
  to: Destination,
  category: Str,
) {
  require local.tax == all.tax.filter(row => to.is_in(row.zone))
  claim local.listed_tax(amount, to, category) == all.listed_tax(amount, to, category)

  prove every row: TaxRow {
    row.is_closest(local.tax, to, category) == row.is_closest(all.tax, to, category)
  }

  first_of_filtered(
    all.tax,
    row => to.is_in(row.zone),
    row => row.is_closest(all.tax, to, category),
  )
}

proof fn first_of_filtered<T: Exact>(rows: [T], keep: fn(T) -> Bool, wanted: fn(T) -> Bool) {
  require every row in rows { keep(row) or not wanted(row) }
  claim identical(rows.filter(keep).first_where(wanted), rows.first_where(wanted))
}
