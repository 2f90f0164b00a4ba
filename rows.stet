// What the rows of the two tables have in common, so that one search can serve both.
part of rates

// A label is a service or a category, and a key is what the row is indexed under. Each `spec_`
// member is only for claims, and checks the code of the same name.
trait Row {
  key(self) -> List<u8>
  applies(self, place: Place, label: Str) -> Bool
  spec spec_key(self) -> List<u8>
  spec spec_applies(self, to: Destination, label: Str) -> Bool
}

ShippingRow is Row {
  fn key(self) -> List<u8> {
    claim result == @spec_key()

    @zone.key(@service)
  }

  fn applies(self, place: Place, service: Str) -> Bool {
    claim result == @spec_applies(place.destination(), service)

    @service == service and @zone.includes(place)
  }

  spec fn spec_key(self) -> List<u8> { @zone.spec_key(@service) }

  spec fn spec_applies(self, to: Destination, service: Str) -> Bool {
    @service == service and to.is_in(@zone)
  }
}

TaxRow is Row {
  fn key(self) -> List<u8> {
    claim result == @spec_key()

    @zone.key(if @names_category() { unicode.fold_simple(@category else "") } else { "" })
  }

  fn applies(self, place: Place, category: Str) -> Bool {
    claim result == @spec_applies(place.destination(), category)

    (not @names_category() or unicode.equals_no_case(@category else "", category))
      and @zone.includes(place)
  }

  spec fn spec_key(self) -> List<u8> {
    if @is_for_all() {
      @zone.spec_key("")
    } else {
      @zone.spec_key(unicode.folded(@category else ""))
    }
  }

  spec fn spec_applies(self, to: Destination, category: Str) -> Bool {
    to.is_in(@zone) and @is_for(category)
  }
}
