// Edits one order again and again, and carries each plan out at a bank that keeps its own books.
// Between visits, the warehouse packs and ships parcels, and the retailer collects holds.
import json
import ./edits { Edit }
import ./funding { Charge, Funding, GiftCard, Hold }
import ./money { Amount, Money }
import ./orders { Line, Order, Parcel, Status }
import ./payments { Request, Reversal }
import ./revisions { BadFunding, Confirmation, EditRequest, Revision, Verdict }
import ./samples {
  address_in, day, postpone_to, recount, redirect, request_for, resize, sample_order, sample_rates,
}
import ./settling { Answer, Outcome }
import ./wording

type Bank {
  today: Int = 7,
  has_card: Bool,
  balances: Map<Text, Amount> = Map(),
  spent: Map<Text, Amount> = Map(),  // From each gift card.
  charges: Map<Text, Amount> = Map(),
  holds: Map<Text, (Amount, Moment)> = Map(),
}

fn Bank.new(paid: Funding, today: Int) -> Bank {
  var bank = Bank { today, has_card: paid.card is not none }
  for gift_card in paid.gift_cards {
    bank.balances[gift_card.id] = gift_card.balance
    bank.spent[gift_card.id] = gift_card.charged
  }

  for charge in paid.charges { bank.charges[charge.id] = charge.amount }
  for hold in paid.holds { bank.holds[hold.id] = (hold.amount, hold.expires) }
  bank.close_finished()
  bank
}

fn Bank.close_finished(edit self) {
  now = day(@today)
  @holds.retain((_, hold) => hold.0 != 0 and hold.1 > now)
  @charges.retain((_, amount) => amount != 0)
}

fn Bank.worth(self, on_day: Int) -> Amount {
  @spent.values().sum()
    + @charges.values().sum()
    + @holds.values().filter(hold => hold.1 > day(on_day)).sum(hold => hold.0)
}

fn Bank.approve(edit self, step: Request, hold_days: Int) {
  expect step.amount > 0
  expect @has_card or step.action == :charge_gift_card
  match step.action {
    :hold_card => @holds[step.id] = (step.amount, day(@today + hold_days))
    :charge_card => @charges[step.id] = step.amount
    :charge_gift_card => {
      deduct(edit @balances[step.id], step.amount)
      @spent[step.id] += step.amount
    }
  }
}

fn Bank.reverse(edit self, step: Reversal) {
  match step.action {
    :release_hold => deduct(edit @holds[step.id].0, step.amount)
    :refund_charge => deduct(edit @charges[step.id], step.amount)
    :refund_gift_card => {
      deduct(edit @spent[step.id], step.amount)
      @balances[step.id] += step.amount
    }
  }

  @close_finished()
}

// Turns the order's first hold that's still valid into a charge, in both sets of books.
fn Bank.collect(edit self, edit paid: Funding) {
  at = paid.holds.find_where(hold => @holds.has(hold.id)) else return
  Hold { id, amount, .. } = paid.holds.remove(at)
  paid.charges.push(Charge { id, amount })
  deduct(edit @holds[id].0, amount)
  @charges[id] = amount
  @close_finished()
}

// Whether it could pay that much on that day, with its card or by emptying its gift cards.
fn Bank.can_pay(self, total: Amount, on_day: Int) -> Bool {
  @has_card or @worth(on_day) + @balances.values().sum() >= total
}

// What hasn't left by its day leaves tomorrow.
fn Bank.shipping_day(self, order: Order) -> Int { max(day_of(order.ships_by), @today + 1) }

fn day_of(noon: Moment) -> Int { (noon - day(0)) / 24h }

fn deduct(edit account: Amount, amount: Amount) {
  expect 0 < amount <= account
  account -= amount
}

// The order's total, added up without the library.
fn bill(order: Order) -> Amount {
  var total: Amount = 0
  for _, parcel in order.parcels {
    total += parcel.shipping + parcel.shipping_tax
    for _, line in parcel.lines { total += line.unit_price * line.quantity + line.tax }
  }

  total
}

// Approves the visit's number of requests and declines the next. Returns the order that stands.
fn Bank.settle(edit self, order: Order, revision: Revision, visit: Visit) -> Order {
  before = copy self
  ships = @shipping_day(order)
  missing = max(bill(order) - @worth(ships), 0)
  var answers = List<Answer>(), may_ask_card = @has_card
  loop {
    match settling.next(revision, answers) {
      :ask(request) => {
        is_for_card = request.action != :charge_gift_card
        is_second_try = answers.has(:declined)
        if is_second_try {
          expect may_ask_card and is_for_card and request.amount == missing
        }

        if (is_second_try and visit.approves_fallback) or answers.size < visit.approvals {
          @approve(request, visit.hold_days)
          answers.push(:approved)
        } else {
          if is_for_card and request.amount <= missing { may_ask_card = false }
          answers.push(:declined)
        }

        spent = @spent.values().sum() - before.spent.values().sum()
        expect not @has_card or spent <= max(bill(revision.revised.order) - bill(order), 0)
      }
      :confirm(outcome) => {
        revised_ships = @shipping_day(outcome.confirmation.order)
        @finish(outcome, revised_ships)
        expect not answers.has(:declined)
        @expect_covered(outcome.confirmation, revised_ships)
        return outcome.confirmation.order
      }
      :fall_back(outcome) => {
        @finish(outcome, ships)
        standing = outcome.confirmation.order
        expect answers.has(:declined) and Order { ..standing, funding: order.funding } == order
        expect @spent.all((id, amount) => amount <= before.spent[id])
        if missing == 0 or may_ask_card {
          @expect_covered(outcome.confirmation, ships)
        } else {
          expect self == before and standing == order
          expect outcome.confirmation.uncovered == missing
        }

        return standing
      }
    }
  }
}

// Makes the reversals. Two with one action and id would have the same idempotency key.
fn Bank.finish(edit self, outcome: Outcome, ships: Int) {
  expect Set.of(outcome.reversals.map(step => (step.action, step.id))).size
    == outcome.reversals.size
  for step in outcome.reversals { @reverse(step) }
  expect outcome.confirmation.total == bill(outcome.confirmation.order)
  expect_true_text(outcome.confirmation, @worth(ships))
}

fn Bank.expect_covered(self, confirmation: Confirmation, ships: Int) {
  total = bill(confirmation.order)
  expect @worth(@today) == total and @worth(ships) == total and confirmation.uncovered == 0
}

type Few = u32 where it <= 3
type Day = Int where 6 <= it <= 16
type HoldDays = u32 where it <= 10
type Sum = Money where it <= 120

table Destination | region: Str | postal_code: Str | country: Str {
  home            | "CA"        | "94110"          | "US"
  city            | "NY"        | "10001"          | "US"
  remote          | "AK"        | "99501"          | "US"
  untaxed         | ""          | "01000"          | "MX"
}

table ShirtSize | label: Str {
  unknown       | "S"
  medium        | "M"
  large         | "L"
  extra_large   | "XL"
}

type Wish =
  | size(ShirtSize)
  | shirts(Few)
  | mugs(Few)
  | move(Destination)
  | postpone(Day)
  | postpone_far(Day)

// The sample's parcels are named for the status that they start with.
type Progress = advance(Status) | collect

data Visit {
  days_later: Few,
  meanwhile: List<Progress>,
  wishes: List<(Status, Wish)>,
  hold_days: HoldDays,
  approvals: Few,
  approves_fallback: Bool,
}

fn edit_for(parcel: Str, wish: Wish) -> Edit {
  match wish {
    :size(size) => resize(size.label, parcel)
    :shirts(pairs) => recount("shirt", pairs * 2, parcel)
    :mugs(count) => recount("mug", count, parcel)
    :move(to) => redirect(address_in(to.region, to.postal_code, to.country), parcel)
    :postpone(to) => postpone_to(day(to))
    :postpone_far(to) => postpone_to(day(to + 180))
  }
}

type Payment = gift_card(Sum, Sum) | charge(Sum) | hold(Sum, Day)

// It may be worth more or less than the order.
fn funding_of(paid: [Payment], has_card: Bool) -> Funding {
  var made = Funding { card: if has_card { "visa" } else { none } }
  for at, payment in paid {
    id = "payment {at}"
    match payment {
      :gift_card(charged, balance) => made.gift_cards.push(GiftCard { id, charged, balance })
      :charge(amount) => made.charges.push(Charge { id, amount })
      :hold(amount, last) => made.holds.push(Hold { id, amount, expires: day(last) })
    }
  }

  made
}

fn advance(edit parcel: Parcel) {
  parcel.status = if parcel.status == :unpacked { :packed } else { :shipped }
}

// What's been packed or shipped stays so, and the mug, which has one size, keeps its price.
fn expect_packing_respected(before: Order, after: Order) {
  for id, was in before.parcels {
    parcel = after.parcels[id]
    expect parcel.status == was.status and parcel.lines["mug"].unit_price == 10
    if was.status == :shipped { expect parcel == was }
    if was.status == :packed {
      for name, line in was.lines { expect Line { ..parcel.lines[name], tax: line.tax } == line }
    }
  }
}

// Each postponement has the right verdict, and the last that's accepted gives the date.
fn Bank.expect_date_as_asked(self, order: Order, request: EditRequest, revision: Revision) {
  var date = order.ships_by
  for at, verdict in revision.verdicts {
    :postpone(new) = request.edits[at] else continue
    if order.parcels.all((_, parcel) => parcel.status == :shipped) {
      expect verdict.refusal == :shipped
    } else if new.to <= day(@today) or new.to <= order.ships_by {
      expect verdict.refusal == :too_early
    } else if day_of(new.to) > max(@today, day_of(order.ships_by)) + 180 {
      expect verdict.refusal == :too_late
    } else if @can_pay(bill_after(order, revision.verdicts[..at]), day_of(new.to)) {
      expect verdict.refusal is none
      date = new.to
    } else {
      expect verdict.refusal == :needs_card
    }
  }

  expect revision.revised.order.ships_by == date
  expect bill(revision.revised.order) == bill_after(order, revision.verdicts)
}

// The total after just the accepted edits to parcels. A card is added so that none is refused now.
fn bill_after(take order: Order, verdicts: [Verdict]) -> Amount {
  order.funding.card = "visa"
  accepted = verdicts.filter(verdict => verdict.refusal is none).map(verdict => verdict.change)
  request = request_for(accepted.filter(change => change is not :postpone(_)))
  bill(revisions.revise(order, request, sample_rates()).revised.order)
}

// The amounts that end the text's indented rows, added up, for those that start with that label.
fn sum_of_rows(text: Str, label: Str = "") -> Amount {
  text.lines().filter(row => row.starts_with("  {label}")).sum(row => {
    Amount.read(row.words().last() else "") else panic("a row ends with an amount")
  })
}

// The text shows what the order costs, what there'll be to pay for it when it ships, and the rest.
fn expect_true_text(confirmation: Confirmation, worth: Amount) {
  total = bill(confirmation.order)
  [charges, payments] = wording.confirmation(confirmation).split_text("\nTotal {total}\n").list()
    else panic("the total is shown once")
  owed = max(total - worth, 0)
  expect sum_of_rows(charges) == total
  expect sum_of_rows(payments, "Still to pay") == owed and sum_of_rows(payments) == worth + owed
}

// No proof reaches the text or the JSON, which are what the shopper and the retailer get.
fn expect_written_faithfully(revision: Revision) {
  expect_true_text(revision.revised, bill(revision.revised.order))
  expect json.decode_strict<Revision>(json.encode(revision)) == revision
}

fn run_visits(paid: Funding, due: Day, visits: [Visit]) -> Order {
  var order = Order { ..sample_order(), ships_by: day(due), funding: paid }
  var bank = Bank(order.funding, 7)
  for number, visit in visits {
    bank.today += visit.days_later
    bank.close_finished()
    for progress in visit.meanwhile {
      match progress {
        :advance(parcel) => advance(edit order.parcels[parcel.name])
        :collect => bank.collect(edit order.funding)
      }
    }

    request = EditRequest {
      id: "visit {number}",
      now: day(bank.today),
      hold_hours: 24 * visit.hold_days,
      edits: visit.wishes.map(((parcel, wish)) => edit_for(parcel.name, wish)),
    }

    revision = revisions.revise(order, request, sample_rates()) catch BadFunding.no_card {
      expect not bank.can_pay(bill(order), bank.shipping_day(order))
      continue
    }

    expect not bank.has_card or revision.verdicts.all(verdict => verdict.refusal != :needs_card)
    expect_packing_respected(order, revision.revised.order)
    bank.expect_date_as_asked(order, request, revision)
    expect_written_faithfully(revision)
    Funding { holds, charges, .. } = revision.revised.order.funding
    expect holds.all(hold => hold.amount > 0) and charges.all(charge => charge.amount > 0)

    order = bank.settle(order, revision, visit)
    expect bank == Bank(order.funding, bank.today)
  }

  order
}

test "the bank's books match the order after every visit" (
  paid: [Payment; 4],
  ships: Day,
  visits: List<Visit>,
) {
  _ = run_visits(funding_of(paid, has_card: true), ships, visits)
}

// The extra gift card pays for the sample order, so that most runs get as far as their edits.
test "with no card, only gift cards are asked for more" (
  paid: [Payment; 2],
  balance: Sum,
  ships: Day,
  visits: List<Visit>,
) {
  var without_card = funding_of(paid, has_card: false)
  without_card.gift_cards.push(GiftCard { id: "gift", charged: 181.50, balance })
  _ = run_visits(without_card, ships, visits)
}

test "with no card, an order is only turned away if it can't be paid for" (
  paid: [Payment; 4],
  ships: Day,
  visits: List<Visit>,
) {
  _ = run_visits(funding_of(paid, has_card: false), ships, visits)
}

test "an edit stays once its parcel is packed and shipped, and later ones come too late" {
  first = Visit {
    days_later: 0,
    meanwhile: [],
    wishes: [(:unpacked, :size(:extra_large))],
    hold_days: 3,
    approvals: 3,
    approves_fallback: true,
  }

  second = Visit {
    ..first,
    days_later: 1,
    meanwhile: [:advance(:unpacked)],
    wishes: [(:unpacked, :size(:medium)), (:unpacked, :move(:city))],
  }

  third = Visit {
    ..second,
    meanwhile: [:advance(:unpacked), :collect],
    wishes: [(:unpacked, :move(:home))],
  }

  order = run_visits(sample_order().funding, 9, [first, second, third])
  parcel = order.parcels["unpacked"]
  expect parcel.status == :shipped and parcel.lines["shirt"].size == "XL"
  expect parcel.address.region == "NY" and bill(order) == 193.95
}
