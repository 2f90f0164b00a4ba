// Moving the example's date, and keeping it paid for until then.
import json
import ./example { Input, charge, from_gift_card, hold, january, release, with_edits }
import ./orders { Order, Status }
import ./revisions { Confirmation, Revision }
import ./samples { moment, postpone_to, recount, refusals }
import ./wording

fn evening(day: Int) -> Moment { january("{day.zero_pad(2)}T17:00:00") }

fn postponed_to(dates: [Moment]) -> Input { with_edits(dates.map(postpone_to)) }

test "postponing changes the date and nothing else, even if a parcel is packed" {
  var input = postponed_to([evening(11)])
  input.order.parcels["B"].status = each(Status.unpacked, Status.packed)
  revision = input.revised()
  expect refusals(input.verdicts()) == [none]
  expect revision.revised == Confirmation {
    order: Order { ..input.order, ships_by: evening(11) },
    total: 64.13,
    cover_until: evening(11),
    uncovered: 0,
  }

  expect revision.requests.is_empty() and revision.reversals.is_empty()
  expect wording.confirmation(revision.revised).lines()[..2]
    == ["Order 1001", "Ships by 2027-01-11 17:00 UTC"]
  expect wording.confirmation(with_edits([]).revised().revised).lines()[1]
    == "Ships by 2027-01-09 17:00 UTC"
}

test "a new date has to be later than the order's, if only by seconds" {
  expect refusals(postponed_to([evening(9)]).verdicts()) == [:too_early]

  input = postponed_to([january("09T17:00:59")])
  expect refusals(input.verdicts()) == [none]
  expect input.revised().revised.order.ships_by == january("09T17:00:59")
  expect wording.confirmation(input.revised().revised).lines()[1] == "Ships by 2027-01-09 17:00 UTC"
}

test "a late order's new date has to be later than now" {
  var input = postponed_to([evening(10)])
  input.request.now = evening(10)
  expect refusals(input.verdicts()) == [:too_early]

  input.request.edits = [postpone_to(evening(12))]
  expect refusals(input.verdicts()) == [none]
  expect input.revised().requests.is_empty() and input.revised().reversals.is_empty()
}

test "an order with nothing left to ship can't be postponed" {
  var input = postponed_to([evening(each(11, 8))])
  input.order.parcels["B"].status = :shipped
  expect refusals(input.verdicts()) == [:shipped] and input.revised().revised.order == input.order
  expect not wording.confirmation(input.revised().revised).contains("Ships by")

  input.order.parcels = Map()
  expect refusals(input.verdicts()) == [:shipped]
}

test "an emptied parcel is still to ship" {
  expect refusals(with_edits([recount("shirt", 0, "B"), postpone_to(evening(11))]).verdicts())
    == [none, none]
}

test "the last accepted date stands, and the next revision can't go back on it" {
  var input = postponed_to([evening(12), evening(11), evening(8)])
  expect refusals(input.verdicts()) == [none, none, :too_early]

  input.order = input.revised().revised.order
  expect input.order.ships_by == evening(11)

  input.request.id = "edit-2"
  input.request.edits = [postpone_to(evening(10))]
  expect refusals(input.verdicts()) == [:too_early]

  input.request.edits = [postpone_to(evening(12))]
  expect input.revised().revised.order.ships_by == evening(12)
}

test "a postponement stands or falls with the payment for the other edits" {
  input = with_edits([postpone_to(evening(11)), recount("shirt", 3, "B")])
  expect refusals(input.verdicts()) == [none, none] and input.revised().revised.total == 85.78
  expect input.revised().requests == [hold("edit-1", 21.65)]

  :confirm(outcome) = input.next([:approved]) else panic("it was approved")
  expect outcome.confirmation.order.ships_by == evening(11)
  expect input.next([:declined]) == input.covered_by(input.order.funding.holds[0], [])
}

test "a hold that won't last until the new date is replaced, and still covers the old one" {
  var input = postponed_to([january("14T09:00:00")])
  input.order.funding.gift_cards[0].balance = 60
  revision = input.revised()
  expect revision.revised.total == 64.13
  expect revision.requests == [hold("edit-1", 48.30)] and revision.reversals == [release(48.30)]
  expect input.next([:declined]) == input.covered_by(input.order.funding.holds[0], [])
}

test "the card is charged now if no hold would last until the new date" {
  last = Moment.from_seconds(576_460_752_303)
  (from, to) = each((evening(9), january("14T12:00:00")), (last - 1h, last))
  var input = postponed_to([to])
  input.order.ships_by = from
  revision = input.revised()
  expect refusals(input.verdicts()) == [none]
  expect revision.requests == [charge("edit-1", 48.30)]
  expect revision.reversals == [release(48.30)] and revision.revised.total == 64.13
  expect json.decode_strict<Revision>(json.encode(revision)) == revision
}

test "a late order that's postponed by an hour only needs its hold until then" {
  changes = [postpone_to(january("07T13:00:00"))]
  revision = with_edits(changes, ships_by: "06T17:00:00", hold_expires: "07T14:00:00").revised()
  expect revision.requests.is_empty() and revision.revised.cover_until == january("07T13:00:00")
  expect revision.fallback.cover_until == january("08T12:00:00")
}

test "with no card, an order is only postponed past its hold if gift cards can replace that" {
  var input = postponed_to([evening(11), evening(15)])
  input.order.funding.card = none
  input.order.funding.gift_cards[0].balance = 48.29
  expect refusals(input.verdicts()) == [none, :needs_card]
  expect input.revised().revised.order == Order { ..input.order, ships_by: evening(11) }

  input.order.funding.gift_cards[0].balance = 48.30
  expect refusals(input.verdicts()) == [none, none]
  expect input.revised().requests == [from_gift_card(48.30)]
  expect input.revised().reversals == [release(48.30)]
}

test "with no card, one balance can't pay for both a new date and another shirt" {
  var input = with_edits([postpone_to(evening(15)), recount("shirt", 3, "B")])
  if each(true, false) { input.request.edits.reverse() }
  input.order.funding.card = none
  input.order.funding.gift_cards[0].balance = 60
  expect refusals(input.verdicts()) == [none, :needs_card]
}

test "a mistyped year is refused, and charges nothing" {
  var input = postponed_to([moment(each("2072-01-11T17:00:00Z", "2027-07-08T17:00:01Z"))])
  if each(false, true) { input.order.funding.card = none }
  revision = input.revised()
  expect refusals(input.verdicts()) == [:too_late]
  expect revision.revised.order == input.order
  expect revision.requests.is_empty() and revision.reversals.is_empty()
}

test "an order can be postponed by 180 days, and no further in the same request" {
  input = postponed_to([moment("2027-07-08T17:00:00Z"), moment("2027-07-09T17:00:00Z")])
  revision = input.revised()
  expect refusals(input.verdicts()) == [none, :too_late]
  expect revision.revised.order.ships_by == moment("2027-07-08T17:00:00Z")
  expect revision.requests == [charge("edit-1", 48.30)]
  expect revision.reversals == [release(48.30)]
}

test "each revision has its own 180 days" {
  var input = postponed_to([moment("2028-01-04T17:00:01Z"), moment("2028-01-04T17:00:00Z")])
  input.order = postponed_to([moment("2027-07-08T17:00:00Z")]).revised().revised.order
  input.request.id = "edit-2"
  revision = input.revised()
  expect refusals(revision.verdicts) == [:too_late, none]
  expect revision.requests.is_empty() and revision.reversals.is_empty()
}

test "a late order's 180 days start now, and a shipped order is refused as that first" {
  var input = postponed_to([moment("2027-07-09T17:00:00.000001Z"), moment("2027-07-09T17:00:00Z")])
  input.request.now = evening(10)
  expect refusals(input.verdicts()) == [:too_late, none]

  input.order.parcels["B"].status = :shipped
  expect refusals(input.verdicts()) == [:shipped, :shipped]
}

test "the last moment that there is comes too late" {
  expect refusals(postponed_to([Moment.from_seconds(576_460_752_303)]).verdicts()) == [:too_late]
}
