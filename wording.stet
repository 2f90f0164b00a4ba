// Writes a confirmation as plain text.

pub module

import printf
import unicode
import ./money { Amount, Money }
import ./orders { Address, Line, Parcel }
import ./revisions { Confirmation }

// The confirmation as it's sent to the shopper.
pub fn confirmation(confirmed: Confirmation) -> Text fails money.TooLarge {
  order = confirmed.order
  var text = "Order {one_line(order.id)}\n"
  if order.has_parcel_to_ship() { text += "Ships by {to_the_minute(order.ships_by)}\n" }
  for id, parcel in order.parcels {
    text += "\nParcel {one_line(id)} ({parcel.status.name}) to {address_line(parcel.address)}\n"
    text += amounts(parcel_rows(parcel))
  }

  var rows = List<(Text, Amount)>()
  for gift_card in order.funding.gift_cards {
    if gift_card.charged > 0 {
      rows.push(("Paid by gift card ({gift_card.id})", gift_card.charged))
    }
  }

  for charge in order.funding.charges { rows.push(("Paid by card ({charge.id})", charge.amount)) }
  for hold in order.funding.holds {
    if hold.is_valid(confirmed.cover_until) { rows.push(("Held on card ({hold.id})", hold.amount)) }
  }

  if confirmed.uncovered > 0 { rows.push(("Still to pay", confirmed.uncovered)) }
  text + "\nTotal {confirmed.total}\n" + amounts(rows)
}

// This cuts down a Moment's own text, since `time.date` would clamp a year after 9999.
fn to_the_minute(moment: Moment) -> Text { "{moment}".cut_last(':').0.replace("T", " ") + " UTC" }

fn parcel_rows(parcel: Parcel) -> List<(Text, Amount)> {
  var rows = List<(Text, Amount)>(), tax: Money = parcel.shipping_tax
  for _, line in parcel.lines {
    rows.push((describe_line(line), line.subtotal()))
    if line.coupon is some(code) and line.discount > 0 {
      rows.push(("Coupon {code}", -line.discount))
    }

    tax = money.add(tax, line.tax)
  }

  rows + [("Shipping ({parcel.service})", parcel.shipping), ("Tax", tax)]
}

fn describe_line(line: Line) -> Text {
  item = if line.size.is_empty() { line.name } else { "{line.name} ({line.size})" }
  if line.quantity == 0 {
    "{item}, removed"
  } else {
    "{item}, {line.quantity} at {line.unit_price}"
  }
}

fn address_line(to: Address) -> Text {
  parts = [to.name, to.street, to.city, to.region, to.postal_code, to.country]
  one_line(parts.filter(part => not part.is_blank()).join(", "))
}

fn amounts(rows: [(Text, Amount)]) -> Text {
  cells = rows.map(((label, amount)) => copy ["  {one_line(label)}", "{amount}"][..])
  unicode.format_table(cells, [:left, :right])
}

// What a shopper typed mustn't add a line of its own, or control a terminal.
fn one_line(text: Str) -> Text { printf.replace_control_chars(text) }
