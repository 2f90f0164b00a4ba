part of rates

// What `bracket_among` finds by narrowing the rows down is the table's first bracket.
proof fn lightest_is_first_bracket(
  all: [ShippingRow],
  to: Destination,
  service: Str,
  grams: Int,
  narrowest: (Int, Bool),
  fitting: [ShippingRow],
  lightest: ShippingRow,
) {
  spec served = all.filter(row => row.spec_applies(to, service))

  require every row in served { row.zone.spec_narrowness() <= narrowest }
  require fitting
    == served.filter(row => row.zone.spec_narrowness() == narrowest and grams <= row.max_grams)
  require fitting.min_by(row => row.max_grams) == lightest

  claim all.first_where(row => row.is_bracket(all, to, service, grams)) == lightest

  prove fitting.first_where(row => row.is_bracket(all, to, service, grams)) == lightest
  first_of_filtered(
    served,
    row => row.zone.spec_narrowness() == narrowest and grams <= row.max_grams,
    row => row.is_bracket(all, to, service, grams),
  )
}

proof fn first_of_filtered<T: Exact>(rows: [T], keep: fn(T) -> Bool, wanted: fn(T) -> Bool) {
  require every row in rows { keep(row) or not wanted(row) }
  claim identical(rows.filter(keep).first_where(wanted), rows.first_where(wanted))
}

spec fn is_index_of<T: Row>(kept: Index?, rows: [T]) -> Bool {
  if kept is some(index) { index.is_for(rows.map(row => row.spec_key())) }
}

spec fn Zone.spec_key(self, label: [u8]) -> List<u8> {
  opaque
  label + spelling(@country) + spelling(@region) + spelling(@postal_prefix)
}
