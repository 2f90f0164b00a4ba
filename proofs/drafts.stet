part of drafts

// The edit is made to the parcel that it names, which is then repriced. The others are as they
// were.
spec fn is_one_edit(
  change: Edit,
  before: Order,
  after: Order,
  confirmed: Order,
  tables: Rates,
) -> Bool {
  id = change.parcel_id()
  every other: Text {
    other == id or identical(after.parcels.get(other), before.parcels.get(other))
  }
    and before.parcels.get(id) is some(parcel)
    and after.parcels.get(id) is some(priced)
    and confirmed.parcels.get(id) is some(was)
    and is_priced(priced, was, tables)
    and charges_nothing_for_removed(priced, was)
    and any edited: Parcel {
      is_made(change, parcel, edited) and differs_only_in_charges(edited, priced)
    }
}

proof fn one_more_verdict(
  confirmed: Order,
  before: Order,
  after: Order,
  verdicts: [Verdict],
  verdict: Verdict,
  tables: Rates,
) {
  require is_edited(confirmed, before, verdicts, tables)
  require if verdict.refusal is none {
    is_one_edit(verdict.change, before, after, confirmed, tables)
  } else {
    identical(after, before)
  }

  claim is_edited(confirmed, after, verdicts + [verdict], tables)
}

proof fn one_more_fair(
  confirmed: Order,
  order: Order,
  verdicts: [Verdict],
  verdict: Verdict,
  tables: Rates,
  until: Moment,
) {
  require are_fair(verdicts, confirmed, tables, until)
  require identical(order.funding, confirmed.funding), is_edited(confirmed, order, verdicts, tables)
  require is_fair(verdict.change, verdict.refusal, order, confirmed, tables, until)
  claim are_fair(verdicts + [verdict], confirmed, tables, until)
}

proof fn goods_are_part_of_cost(order: Order, id: Text) {
  claim if order.parcels.get(id) is some(parcel) { parcel.goods() <= parcel.cost() <= order.cost() }
}

spec fn has_nothing_new(order: Order, confirmed: Order) -> Bool {
  every id, parcel in order.parcels {
    confirmed.parcels.get(id) is some(was) and every line, _ in parcel.lines { was.lines.has(line) }
  }
}
