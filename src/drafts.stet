// Makes a list of edits to an order, and accepts or refuses each in turn.
import json { Json }
import ./edits { Edit, Refusal }
import ./money
import ./orders { Order, Parcel }
import ./payments { Terms }
import ./pricing { same_item }
import ./rates { Rates }

// The refusal is none if the edit was accepted.
pub data Verdict { change: Edit, refusal: Refusal? }

pub Verdict is Json {
  change as "edit"
  writes_null = true
}

// The order has the accepted edits, and still has its old funding.
pub data Draft { order: Order, verdicts: List<Verdict> }

pub fn draft(confirmed: Order, changes: [Edit], tables: Rates, terms: Terms) -> Draft {
  claim result.verdicts.map(verdict => verdict.change) == changes
  claim only_accepted_edits(confirmed, result.order, result.verdicts)
  claim respects_packing(confirmed, result.order)
  claim identical(result.order, Order { ..confirmed, parcels: result.order.parcels })

  var order = copy confirmed, verdicts = List<Verdict>()
  for change in changes {
    var refusal: Refusal? = none
    make_edit(edit order, change, confirmed, tables, terms) catch reason { refusal = reason }
    verdicts.push(Verdict { change, refusal })
  }

  Draft { order, verdicts }
}

// A parcel that no accepted edit names is as it was, and so is such a line, apart from its tax.
pub spec fn only_accepted_edits(before: Order, after: Order, verdicts: [Verdict]) -> Bool {
  after.parcels.size == before.parcels.size and every id, was in before.parcels {
    after.parcels.get(id) is some(parcel)
      and (identical(parcel, was) or any verdict in verdicts { verdict.edited(id) })
      and every line: Text {
        same_item(was, parcel, line)
          or any verdict in verdicts { verdict.edited(id) and verdict.change.names_line(line) }
      }
  }
}

spec fn Verdict.edited(self, parcel_id: Text) -> Bool {
  @refusal is none and @change.parcel_id() == parcel_id
}

// Whatever was asked, a shipped parcel is as it was, and so are a packed parcel's items.
pub spec fn respects_packing(before: Order, after: Order) -> Bool {
  every id, was in before.parcels {
    after.parcels.get(id) is some(parcel) and parcel.status == was.status and match was.status {
      :shipped => identical(parcel, was)
      :packed => every line: Text { same_item(was, parcel, line) }
      :unpacked => true
    }
  }
}

fn make_edit(edit order: Order, change: Edit, confirmed: Order, tables: Rates, terms: Terms)
    fails Refusal {
  claim if fails { identical(order, old order) }

  id = change.parcel_id()
  parcel = order.parcels.get(id) else fail :no_such_parcel
  was = confirmed.parcels.get(id) else panic("no edit adds a parcel")

  var candidate = copy order
  total = {
    candidate.parcels[id] = pricing.repriced(edits.applied(parcel, change), was, tables)
    candidate.total()
  } catch money.TooLarge(_) {
    fail :too_large
  }

  if payments.plan(order.funding, total, terms) is none { fail :needs_card }
  order = candidate
}
