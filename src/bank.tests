// Edits one order again and again, and carries each plan out at a bank that keeps its own books.
import ./edits { Edit }
import ./funding { Charge, Funding, GiftCard, Hold }
import ./money { Amount, Money }
import ./orders { Order, Status }
import ./payments { Request, Reversal }
import ./revisions { EditRequest, Revision }
import ./samples { address_in, day, recount, redirect, resize, sample_order, sample_rates }
import ./settling { Answer }

type Bank {
  today: Int = 7,
  balances: Map<Text, Amount> = Map(),
  spent: Map<Text, Amount> = Map(),  // From each gift card.
  charges: Map<Text, Amount> = Map(),
  holds: Map<Text, (Amount, Moment)> = Map(),
}

fn Bank.new(paid: Funding, today: Int) -> Bank {
  var bank = Bank { today }
  for gift_card in paid.gift_cards {
    bank.balances[gift_card.id] = gift_card.balance
    bank.spent[gift_card.id] = gift_card.charged
  }

  for charge in paid.charges { bank.charges[charge.id] = charge.amount }
  for hold in paid.holds { bank.holds[hold.id] = (hold.amount, hold.expires) }
  bank.close_finished()
  bank
}

fn Bank.close_finished(edit self) {
  now = day(@today)
  @holds.retain((_, hold) => hold.0 != 0 and hold.1 > now)
  @charges.retain((_, amount) => amount != 0)
}

fn Bank.worth(self, on_day: Int) -> Amount {
  @spent.values().sum()
    + @charges.values().sum()
    + @holds.values().filter(hold => hold.1 > day(on_day)).sum(hold => hold.0)
}

fn Bank.approve(edit self, step: Request) {
  expect step.amount > 0
  match step.action {
    :hold_card => @holds[step.id] = (step.amount, day(@today + 7))
    :charge_card => @charges[step.id] = step.amount
    :charge_gift_card => {
      deduct(edit @balances[step.id], step.amount)
      @spent[step.id] += step.amount
    }
  }
}

fn Bank.reverse(edit self, step: Reversal) {
  match step.action {
    :release_hold => deduct(edit @holds[step.id].0, step.amount)
    :refund_charge => deduct(edit @charges[step.id], step.amount)
    :refund_gift_card => {
      deduct(edit @spent[step.id], step.amount)
      @balances[step.id] += step.amount
    }
  }

  @close_finished()
}

fn deduct(edit account: Amount, amount: Amount) {
  expect 0 < amount <= account
  account -= amount
}

// The order's total, added up without the library.
fn bill(order: Order) -> Amount {
  var total: Amount = 0
  for _, parcel in order.parcels {
    total += parcel.shipping + parcel.shipping_tax
    for _, line in parcel.lines { total += line.unit_price * line.quantity + line.tax }
  }

  total
}

// Approves that many requests and declines the next. Returns the order that stands.
fn Bank.settle(edit self, order: Order, revision: Revision, approvals: Int, ships: Int) -> Order {
  before = copy self
  var answers = List<Answer>()
  loop {
    match settling.next(revision, answers) {
      :ask(_) if answers.size == approvals => answers.push(:declined)
      :ask(request) => {
        @approve(request)
        answers.push(:approved)
      }
      :confirm(outcome) => {
        for step in outcome.reversals { @reverse(step) }
        total = bill(outcome.confirmation.order)
        expect not answers.has(:declined)
        expect @worth(@today) == total and @worth(ships) == total
        return outcome.confirmation.order
      }
      :fall_back(outcome) => {
        for step in outcome.reversals { @reverse(step) }
        expect self == before and outcome.confirmation.order == order
        expect revision.fallback.uncovered == max(bill(order) - @worth(ships), 0)
        return order
      }
    }
  }
}

type Few = u32 where it <= 3
type Day = Int where 6 <= it <= 16
type Sum = Money where it <= 120

table Destination | region: Str | postal_code: Str | country: Str {
  home            | "CA"        | "94110"          | "US"
  city            | "NY"        | "10001"          | "US"
  remote          | "AK"        | "99501"          | "US"
  untaxed         | ""          | "01000"          | "MX"
}

table ShirtSize | label: Str {
  unknown       | "S"
  medium        | "M"
  large         | "L"
  extra_large   | "XL"
}

type Wish = size(ShirtSize) | shirts(Few) | mugs(Few) | move(Destination)
data Visit { days_later: Few, wishes: List<(Status, Wish)>, approvals: Few }

fn edit_for(parcel: Str, wish: Wish) -> Edit {
  match wish {
    :size(size) => resize(size.label, parcel)
    :shirts(pairs) => recount("shirt", pairs * 2, parcel)
    :mugs(count) => recount("mug", count, parcel)
    :move(to) => redirect(address_in(to.region, to.postal_code, to.country), parcel)
  }
}

type Payment = gift_card(Sum, Sum) | charge(Sum) | hold(Sum, Day)

// It may be worth more or less than the order.
fn funding_of(paid: [Payment]) -> Funding {
  var made = Funding { card: "visa" }
  for at, payment in paid {
    id = "payment {at}"
    match payment {
      :gift_card(charged, balance) => made.gift_cards.push(GiftCard { id, charged, balance })
      :charge(amount) => made.charges.push(Charge { id, amount })
      :hold(amount, last) => made.holds.push(Hold { id, amount, expires: day(last) })
    }
  }

  made
}

test "the bank's books match the order after every visit" (
  paid: [Payment; 4],
  ships: Day,
  visits: List<Visit>,
) {
  var order = Order { ..sample_order(), ships_by: day(ships), funding: funding_of(paid) }
  var bank = Bank(order.funding, 7)
  for number, visit in visits {
    bank.today += visit.days_later
    bank.close_finished()

    changes = visit.wishes.map(((status, wish)) => edit_for(status.name, wish))
    request = EditRequest { ..samples.request_for(changes, bank.today), id: "visit {number}" }
    revision = revisions.revise(order, request, sample_rates())
    order = bank.settle(order, revision, visit.approvals, ships)

    expect bank == Bank(order.funding, bank.today)
    expect order.parcels["shipped"] == samples.sample_parcel(:shipped)
    expect order.parcels["unpacked"].lines["mug"].unit_price == 10
  }
}
