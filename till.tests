// Revises generated orders with coupons again and again, beside a slow model of the coupons' rules
// that shares no code with the library.
import json
import ./edits { Edit, NewSize, Refusal }
import ./money { Amount }
import ./orders { Coupon, Line, Offer, Order, Parcel, Status }
import ./rates { Rates, ShippingRow, TaxRow, Zone }
import ./revisions { EditRequest, Revision }
import ./samples { recount, request_for, sample_order, sample_parcel }

type Code = red | blue
type Cents = Int where 0 <= it <= 12  // Small sums make ties and exact minimums common.
type Few = u32 where it <= 3
type Percent = Int where 0 <= it <= 100
type Position = Int where 0 <= it < 6  // Each of three parcels has two items.

// An amount is given by how much more it is than the confirmed discounts.
type Worth = rate(Percent) | spare(Cents)

data Deal { worth: Worth, min_dimes: Cents }
data Pick { price: Cents, quantity: Few, code: Code?, discount: Cents, allows_three: Bool }
data Wish { at: Position, price: Cents?, quantity: Few, drop_coupon: Bool }
data Visit { wishes: List<Wish>, then_advance: Position }

// All in cents.
data Item {
  price: Int,
  quantity: u32,
  code: Code?,
  discount: Int,
  allows_three: Bool,
  tax: Int = 1,
}

data Voucher { percent: Int?, amount: Int, minimum: Int }

data Till {
  items: List<Item>,
  vouchers: List<Voucher>,
  statuses: List<Status>,
  shipping: List<Int>,
}

fn Item.goods(self) -> Int { @price * @quantity }
fn Item.net(self) -> Int { @goods() - @discount }

fn Till.new(picks: [Pick], deals: [Deal]) -> Till {
  var till = Till {
    items: [],
    vouchers: [],
    statuses: List.filled(3, Status.unpacked),
    shipping: [7, 7, 7],
  }

  for Pick { price, quantity, code, discount, allows_three } in picks {
    most = if code is none { 0 } else { price * quantity }
    till.items.push(Item { price, quantity, code, discount: min(discount, most), allows_three })
  }

  for at, deal in deals {
    used = till.under(Code.all[at]).sum(item => item.discount)
    minimum = deal.min_dimes * 10
    till.vouchers.push(match deal.worth {
      :rate(percent) => Voucher { percent, amount: 0, minimum }
      :spare(spare) => Voucher { percent: none, amount: used + spare, minimum }
    })
  }

  till
}

fn Till.under(self, code: Code) -> List<Item> { @items.filter(item => item.code == code) }

fn Till.make(edit self, wish: Wish, supplied: Till) -> Refusal? {
  if @statuses[wish.at / 2] == :shipped { return :shipped }
  if @statuses[wish.at / 2] == :packed { return :packed }

  var next = copy self
  if wish.price is some(price) {
    next.items[wish.at].price = price
  } else {
    // Every item has a size that costs nothing, so they're all free.
    was = supplied.items[wish.at]
    if not was.allows_three and wish.quantity > max(was.quantity, 1) { return :over_max_quantity }
    next.items[wish.at].quantity = wish.quantity
  }

  if @items[wish.at].code is some(code) {
    goods = next.under(code).sum(item => item.goods())
    if goods < @vouchers[Int(code)].minimum
        and goods < supplied.under(code).sum(item => item.goods()) {
      if not wish.drop_coupon { return :below_minimum }
      for at, edit item in next.items {
        if item.code == code and @statuses[at / 2] != :shipped { item.code = none }
      }
    }
  }

  self = next
  none
}

// The model only does its sums once, after all of a request's edits.
fn Till.ring_up(edit self, supplied: Till) {
  for at, edit item in @items {
    item.discount = if item.code is none { 0 } else { supplied.items[at].discount }
  }

  for code in Code.all { @discount(code, supplied) }

  for at, edit item in @items {
    was = supplied.items[at]
    if item.net() != was.net() or (item.quantity == 0 and was.quantity > 0) {
      item.tax = (item.net() + 1) / 2
    }
  }

  for parcel in 0..3 {
    now = @items[parcel * 2..parcel * 2 + 2]
    was = supplied.items[parcel * 2..parcel * 2 + 2]
    is_empty = now.all(item => item.quantity == 0)
    if is_empty != was.all(item => item.quantity == 0)
        or now.sum(item => item.goods()) != was.sum(item => item.goods()) {
      @shipping[parcel] = if is_empty or now.sum(item => item.net()) >= 15 { 0 } else { 5 }
    }
  }
}

fn Till.discount(edit self, code: Code, supplied: Till) {
  voucher = @vouchers[Int(code)]
  var changed = List<Int>(), left = voucher.amount
  for at, item in @items {
    if item.code != code { continue }
    if item.goods() == supplied.items[at].goods() {
      left -= item.discount
    } else {
      changed.push(at)
    }
  }

  whole = changed.sum(at => @items[at].goods())
  if voucher.percent is some(percent) {
    for at in changed {
      @items[at].discount = (@items[at].goods() * percent + 50) / 100
    }
  } else if left >= whole {
    for at in changed { @items[at].discount = @items[at].goods() }
  } else {
    for at in changed { @items[at].discount = left * @items[at].goods() / whole }
    spare = left - changed.sum(at => @items[at].discount)
    changed.sort_by(at => (-(left * @items[at].goods() % whole), at))
    for at in changed[..spare] { @items[at].discount += 1 }
  }
}

// An item's size is its price, and every price is on offer.
fn Item.line(self) -> Line {
  var other_sizes = Map<Text, Offer>()
  for price in 0..=12 {
    if price != @price {
      other_sizes["{price}"] = Offer { unit_price: Amount.units(price), unit_grams: 0 }
    }
  }

  Line {
    name: "Pin",
    size: "{@price}",
    quantity: @quantity,
    unit_price: Amount.units(@price),
    unit_grams: 0,
    tax: Amount.units(@tax),
    max_quantity: if @allows_three { 3 } else { none },
    other_sizes,
    coupon: @code?.name,
    discount: Amount.units(@discount),
  }
}

fn Till.order(self) -> Order {
  var order = Order { ..sample_order(), parcels: Map() }
  for at, status in @statuses {
    lines: Map<Text, Line> =
      Map.of_pairs([("0", @items[at * 2].line()), ("1", @items[at * 2 + 1].line())])
    order.parcels["{at}"] = Parcel {
      ..sample_parcel(status),
      lines,
      shipping: Amount.units(@shipping[at]),
      shipping_tax: 0,
    }
  }

  for at, voucher in @vouchers {
    min_goods = Amount.units(voucher.minimum)
    order.coupons[Code.all[at].name] = match voucher.percent {
      some(percent) => Coupon { rate: orders.DiscountRate.units(percent * 10_000), min_goods }
      none => Coupon { amount: Amount.units(voucher.amount), min_goods }
    }
  }

  order
}

fn Wish.change(self) -> Edit {
  (parcel, line) = ("{@at / 2}", "{@at % 2}")
  price = @price else return recount(line, @quantity, parcel, @drop_coupon)
  :size(NewSize { parcel, line, to: "{price}", drop_coupon: @drop_coupon })
}

fn flat_rates() -> Rates {
  zone = Zone { country: "US" }
  Rates {
    shipping: [ShippingRow { zone, service: "ground", max_grams: 0, price: 0.05, free_from: 0.15 }],
    tax: [TaxRow { zone, rate: 0.5 }, TaxRow { zone, category: "shipping", rate: 0 }],
  }
}

fn run_visits(take till: Till, visits: [Visit]) {
  for visit in visits {
    supplied = copy till
    request = request_for(visit.wishes.map(wish => wish.change()))
    revision = revisions.revise(supplied.order(), request, flat_rates())
    for at, wish in visit.wishes {
      expect revision.verdicts[at].refusal == till.make(wish, supplied)
    }

    till.ring_up(supplied)
    expect revision.revised.order
      == Order { ..till.order(), funding: revision.revised.order.funding }
    expect json.decode_strict<Revision>(json.encode(revision)) == revision

    edit status = till.statuses[visit.then_advance / 2]
    status = if status == :unpacked { :packed } else { :shipped }
  }
}

test "verdicts, discounts, taxes and shipping match the model's" (
  picks: [Pick; 6],
  deals: [Deal; 2],
  visits: [Visit; 4],
) {
  run_visits(Till(picks, deals), visits)
}

test "so do the shares, when all six items have one amount" (
  picks: [Pick; 6],
  spare: Cents,
  wishes: [Wish; 8],
) {
  deal = Deal { worth: :spare(spare), min_dimes: 0 }
  run_visits(
    Till(picks.map(pick => Pick { ..pick, code: :red, allows_three: true }), [deal, deal]),
    [Visit { wishes, then_advance: 0 }],
  )
}
