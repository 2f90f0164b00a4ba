// What a shopper can ask for, and whether a parcel or the order still allows it.

pub module

import json { Json }
import ./orders { Address, Coupon, Line, LineId, Offer, Order, Parcel, Status }
import ./rates { Cache, Place, Rates, destination_of }

// With `drop_coupon`, the shopper would rather give up the line's coupon than be `below_minimum`.
pub data NewSize { parcel: Text, line: Text, to: Text, drop_coupon: Bool = false }
pub data NewQuantity { parcel: Text, line: Text, to: u32, drop_coupon: Bool = false }

pub data NewAddress { parcel: Text, to: Address }
pub data NewDate { to: Moment }
pub type Edit = size(NewSize) | quantity(NewQuantity) | address(NewAddress) | postpone(NewDate)

pub NewSize is Json { omits_defaults = true }
pub NewQuantity is Json { omits_defaults = true }
pub Edit is Json { tag = :member("change") }

// The kinds of edit to a parcel.
pub type Kind = size | quantity | address

pub Kind is Json

pub table Refusal    | message: Str {
  no_such_parcel     | "the order has no such parcel"
  no_such_line       | "the parcel has no such line"
  shipped            | "the parcel has shipped"
  packed             | "the parcel is already packed"
  too_early          | "the date isn't later than both now and the order's date"
  too_late           | "the date is more than 180 days after both now and the order's date"
  size_not_offered   | "that size isn't offered"
  over_max_quantity  | "that's more than can be ordered"
  incomplete_address | "the address lacks a name, street, city, region, postal code or country"
  below_minimum      | "the coupon needs more goods than that"
  no_shipping_rate   | "the parcel can't be shipped to that address at that weight"
  no_tax_rate        | "there's no tax rate for that address"
  too_large          | "the order would be too large"
  needs_card         | "the gift cards don't cover it, and the order has no card"
}

pub Refusal is Json

// A packed parcel can still be given a new label.
table allows(status: Status, kind: Kind) -> Bool {
  :unpacked | _                  => true
  :packed   | :address           => true
  :packed   | :size or :quantity => false
  :shipped  | _                  => false
}

// The kinds of edit that it isn't too late for.
pub fn possible(parcel: Parcel) -> List<Kind> {
  claim every kind: Kind {
    result.has(kind)
      == (parcel.status == :unpacked or (parcel.status == :packed and kind == :address))
  }

  Kind.all.filter(kind => allows(parcel.status, kind))
}

pub fn Edit.parcel_id(self) -> Str? {
  // Other claims rely on this, so a slip here would change what they say.
  claim if self is :size(new) { result == new.parcel }
  claim if self is :quantity(new) { result == new.parcel }
  claim if self is :address(new) { result == new.parcel }
  claim if self is :postpone(_) { result is none }

  match self {
    :size(new) => new.parcel
    :quantity(new) => new.parcel
    :address(new) => new.parcel
    :postpone(_) => none
  }
}

internal fn Edit.line_id(self) -> LineId? {
  claim every at: LineId {
    (result == at) == (at.parcel == @parcel_id() and @names_line(at.line))
  }

  match self {
    :size(new) => LineId { parcel: new.parcel, line: new.line }
    :quantity(new) => LineId { parcel: new.parcel, line: new.line }
    :address(_) | :postpone(_) => none
  }
}

internal fn Edit.may_drop_coupon(self) -> Bool {
  claim result
    == (self is :size(NewSize { drop_coupon: true, .. })
      | :quantity(NewQuantity { drop_coupon: true, .. }))

  match self {
    :size(new) => new.drop_coupon
    :quantity(new) => new.drop_coupon
    :address(_) | :postpone(_) => false
  }
}

pub spec fn Edit.names_line(self, line_id: Text) -> Bool {
  match self {
    :size(new) => new.line == line_id
    :quantity(new) => new.line == line_id
    :address(_) | :postpone(_) => false
  }
}

// Why the parcel doesn't allow the edit, or none if it does. A new date is judged for the whole
// order, by `date_objection`.
pub spec fn objection(
  parcel: Parcel,
  change: Edit,
  confirmed: Parcel,
  coupons: Map<Text, Coupon>,
  tables: Rates,
) -> Refusal? {
  if parcel.status == :shipped { return :shipped }
  if parcel.status == :packed and change is :size(_) | :quantity(_) { return :packed }

  match change {
    :size(new) => {
      line = parcel.lines.get(new.line) else return :no_such_line
      if line.offer(new.to) is none { :size_not_offered } else { none }
    }
    :quantity(new) => {
      if not parcel.lines.has(new.line) { return :no_such_line }
      was = confirmed.lines.get(new.line) else return :no_such_line
      if was.max_quantity is none and not was.is_free(coupons) { return none }
      most = was.max_quantity else 1
      if new.to > max(most, was.quantity) { :over_max_quantity } else { none }
    }
    :address(NewAddress { to, .. }) => {
      has_blank =
        to.name.is_blank() or to.street.is_blank() or to.city.is_blank() or to.country.is_blank()
      is_vague_move = destination_of(to) != destination_of(confirmed.address)
        and destination_of(to).is_too_vague(tables)
      if has_blank or is_vague_move { :incomplete_address } else { none }
    }
    :postpone(_) => none
  }
}

// Why the order can't be postponed to that time, or none if it can.
pub spec fn date_objection(confirmed: Order, to: Moment, now: Moment) -> Refusal? {
  if every _, parcel in confirmed.parcels { parcel.status == :shipped } { return :shipped }
  if to <= now or to <= confirmed.ships_by { return :too_early }
  if to - now > 180 * 24h and to - confirmed.ships_by > 180 * 24h { :too_late } else { none }
}

// `after` has what the edit asks for, with no discount yet on a line that it names, and differs
// from `before` in nothing else.
pub spec fn is_made(change: Edit, before: Parcel, after: Parcel) -> Bool {
  address = if change is :address(new) { new.to } else { before.address }
  identical(after, Parcel { ..before, address, lines: after.lines })
    and after.lines.size == before.lines.size
    and every id: Text { after.lines.has(id) == before.lines.has(id) }
    and every id, was in before.lines {
      after.lines.get(id) is some(line) and match change {
        :size(new) if new.line == id => is_resized(was, line, new.to)
        :quantity(new) if new.line == id =>
          identical(line, Line { ..was, quantity: new.to, discount: 0 })
        else => identical(line, was)
      }
    }
}

// Only the choice of size differs. Each size, chosen or not, costs and weighs what it did.
spec fn is_resized(was: Line, line: Line, size: Text) -> Bool {
  every other: Text { line.offer(other) == was.offer(other) } and identical(line, Line {
    ..was,
    size,
    unit_price: line.unit_price,
    unit_grams: line.unit_grams,
    other_sizes: line.other_sizes,
    discount: 0,
  })
}

internal spec fn has_nothing_new(order: Order, confirmed: Order) -> Bool {
  every id, parcel in order.parcels {
    confirmed.parcels.get(id) is some(was) and every line, _ in parcel.lines { was.lines.has(line) }
  }
}

// What an edit would put in the order. A parcel comes with its id. Its shipping and taxes are still
// the old ones, and a line that the edit names has no discount yet, since the old one could exceed
// its goods.
internal type Proposal = parcel(Text, Parcel) | date(Moment)

// Fails if the edit itself isn't allowed. Coupons, prices and payment are left to the caller.
internal fn propose(
  order: Order,
  change: Edit,
  confirmed: Order,
  tables: Rates,
  now: Moment,
  edit cache: Cache,
) -> Proposal fails Refusal {
  proved require has_nothing_new(order, confirmed), tables.agree_with(cache)
  claim never panics
  claim tables.agree_with(cache)
  claim if change is :postpone(new) {
    if date_objection(confirmed, new.to, now) is some(reason) {
      fails reason
    } else {
      succeeds and result is :date(to) and to == new.to
    }
  }

  claim if change.parcel_id() is some(id) {
    if order.parcels.get(id) is some(parcel) {
      if objection(parcel, change, confirmed.parcels[id], confirmed.coupons, tables)
          is some(reason) {
        fails reason
      } else {
        succeeds and result is :parcel(at, made) and at == id and is_made(change, parcel, made)
      }
    } else {
      fails :no_such_parcel
    }
  }

  // No edit reaches a shipped parcel, a packed parcel's lines, or a line that it doesn't name.
  claim if succeeds and result is :parcel(id, parcel) {
    order.parcels.get(id) is some(was)
      and was.status != :shipped
      and parcel.status == was.status
      and every line: Text {
        (change.names_line(line) and parcel.status == :unpacked)
          or identical(parcel.lines.get(line), was.lines.get(line))
      }
  }

  match change {
    :size(new) => :parcel(new.parcel, resized(order, new))
    :quantity(new) => :parcel(new.parcel, recounted(order, new, confirmed))
    :address(new) => :parcel(new.parcel, readdressed(order, new, confirmed, tables, edit cache))
    :postpone(new) => {
      check_date(confirmed, new.to, now)
      :date(new.to)
    }
  }
}

// A copy of the parcel, unless it's too late for that kind of edit.
fn parcel_to_edit(order: Order, id: Str, kind: Kind) -> Parcel fails Refusal {
  parcel = order.parcels.get(id) else fail :no_such_parcel
  if parcel.status == :shipped { fail :shipped }
  if not allows(parcel.status, kind) { fail :packed }
  parcel
}

fn resized(order: Order, new: NewSize) -> Parcel fails Refusal {
  var parcel = parcel_to_edit(order, new.parcel, :size)
  edit line = parcel.lines.get(new.line) else fail :no_such_line
  line.discount = 0
  set_size(edit line, new.to)
  parcel
}

fn set_size(edit line: Line, size: Str) fails Refusal {
  if size == line.size { return }
  offer = line.other_sizes.swap_remove(size) else fail :size_not_offered

  // The size that's given up stays on offer, so going back to it restores its confirmed price.
  line.other_sizes[line.size] = Offer { unit_price: line.unit_price, unit_grams: line.unit_grams }
  line.size = size
  line.unit_price = offer.unit_price
  line.unit_grams = offer.unit_grams
}

fn recounted(order: Order, new: NewQuantity, confirmed: Order) -> Parcel fails Refusal {
  proved require has_nothing_new(order, confirmed)

  var parcel = parcel_to_edit(order, new.parcel, :quantity)
  edit line = parcel.lines.get(new.line) else fail :no_such_line
  was = confirmed.parcels[new.parcel].lines[new.line]
  if new.to > was.quantity
      and was.quantity_limit(confirmed.coupons) is some(most)
      and new.to > most {
    fail :over_max_quantity
  }

  line.discount = 0
  line.quantity = new.to
  parcel
}

fn readdressed(
  order: Order,
  new: NewAddress,
  confirmed: Order,
  tables: Rates,
  edit cache: Cache,
) -> Parcel fails Refusal {
  proved require has_nothing_new(order, confirmed), tables.agree_with(cache)
  claim tables.agree_with(cache)

  var parcel = parcel_to_edit(order, new.parcel, :address)
  was = confirmed.parcels[new.parcel]
  if not is_complete(new.to, was.address, tables, edit cache) { fail :incomplete_address }
  parcel.address = new.to
  parcel
}

// Some countries have no regions or postal codes, so the tables say which are needed. The confirmed
// destination needs neither, so that a name can still be corrected.
fn is_complete(address: Address, confirmed: Address, tables: Rates, edit cache: Cache) -> Bool {
  proved require tables.agree_with(cache)
  claim tables.agree_with(cache)

  place = Place(address)
  [address.name, address.street, address.city, address.country].all(part => not part.is_blank())
    and (place == Place(confirmed) or not tables.cached_is_too_vague(place, edit cache))
}

const longest_postponement = 180 * 24h

// This goes by the confirmed order, so that a shopper can correct a date in the same request.
fn check_date(confirmed: Order, to: Moment, now: Moment) fails Refusal {
  claim if date_objection(confirmed, to, now) is some(reason) { fails reason } else { succeeds }

  if not confirmed.has_parcel_to_ship() { fail :shipped }
  from = max(now, confirmed.ships_by)
  if to <= from { fail :too_early }
  if to - from > longest_postponement { fail :too_late }
}
