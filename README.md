# Editing a confirmed order

Shoppers often want another size, quantity, address or shipping date after their confirmation email has gone out. This library tells a retailer which of those edits are still possible, what the order then costs, and which payments to take or give back so that it stays covered to the cent. If a payment is declined, the shopper keeps the order that they had.

The library only says what to do, so it reads no clock and moves no money. A small command drives it from a JSON file.

## What goes in

[examples/order.json](examples/order.json) has the three parts of the input. It shows every field, apart from those for coupons and postponing.

**The `order`** is made of *parcels*, the last of which will leave by `ships_by`. Each parcel has a packing status, an address, a shipping charge, and a *line* for each item. A line's *goods* are its unit price times its quantity.

The order's `funding` lists the gift cards, charges and holds that pay for it. A *charge* is money that has been collected from the shopper's card. A *hold* is money that's only reserved on the card, to be collected when the order ships. Holds expire, so one that won't last until then has to be replaced.

**The `rates`** are the retailer's two tables. Each row is for a *zone*, which is a country, or the part of one that has some region or postal prefix. A shipping row gives the price of a service up to some weight. A tax row gives a rate, either for everything or for one category of item. Where several zones take in an address, the narrowest wins.

**The `request`** has the shopper's edits, an id, the time `now`, and how many hours a new hold is sure to last.

The answer is called a *revision*. The *confirmed* order is the one that goes in, before this request's edits, even if an earlier revision produced it. Where the code and the tests say "supplied" or "original", they mean that same order.

## Follow an order through

In the example, Ann's order costs 64.13. Parcel A has a mug, and has shipped. Parcel B has two shirts, and isn't packed yet. She has paid 15.83, and the other 48.30 is on a hold that expires the day before the order ships.

Build the command from the project's folder:

```sh
stet build src/order_edit/main.stet -o tmp/main
```

**1. See what she can still change.** An `unpacked` parcel allows every kind of edit, a `packed` one allows only a new address, and a `shipped` one allows none.

```console
$ tmp/main options examples/order.json
{
  "A": [],
  "B": [
    "size",
    "quantity",
    "address"
  ]
}
```

**2. Decide her edits.** She asks for the shirts in XL, for a second mug, and for parcel B to go to New York. `plan` prints the whole revision as JSON, starting with a verdict on each edit. Only the mug is refused, and [edits.stet](edits.stet) lists the other reasons that a verdict can give.

```console
$ tmp/main plan examples/order.json | grep refusal
      "refusal": null
      "refusal": "shipped"
      "refusal": null
```

**3. Take the payment.** The order now costs 73.53, of which 57.70 hasn't been collected. The old hold won't last, so `next` says to ask her card for a new hold of that whole amount.

```console
$ tmp/main next examples/order.json
{
  "next": "ask",
  "action": "hold_card",
  "id": "edit-1",
  "amount": 57.70
}
```

The retailer asks its payment processor, and gives `next` the answer. Once the hold is approved, `next` prints an outcome that has the revised order. It says to confirm that order, and only now to release the old hold.

```console
$ tmp/main next examples/order.json approved > tmp/outcome.json
$ grep '"next"' tmp/outcome.json
  "next": "confirm",
$ tail -n 12 tmp/outcome.json
    "total": 73.53,
    "cover_until": "2027-01-09T17:00:00.000Z",
    "uncovered": 0.00
  },
  "reversals": [
    {
      "action": "release_hold",
      "id": "hold-1",
      "amount": 48.30
    }
  ]
}
```

**4. Send the new confirmation.**

```console
$ tmp/main confirmation examples/order.json
Order 1001
Ships by 2027-01-09 17:00 UTC

Parcel A (shipped) to Ann Lee, 1 Elm St, Davis, CA, 95616, US
  Mug, 1 at 10.00    10.00
  Shipping (ground)   5.00
  Tax                 0.83

Parcel B (unpacked) to Ann Lee, 9 Oak Ave, New York, NY, 10001, US
  Shirt (XL), 2 at 24.00  48.00
  Shipping (ground)        5.00
  Tax                      4.70

Total 73.53
  Paid by gift card (gift-1)  10.00
  Paid by card (charge-1)      5.83
  Held on card (edit-1)       57.70
```

**If the card is declined,** the edits are dropped and the confirmed order stands. That's called the *fallback*. Its hold still won't last, so `next` asks the card once more, for the smaller amount.

```console
$ tmp/main next examples/order.json declined
{
  "next": "ask",
  "action": "hold_card",
  "id": "edit-1-fallback",
  "amount": 48.30
}
```

An approval then covers the confirmed order, while a second decline leaves 48.30 of it uncovered.

```console
$ tmp/main next examples/order.json declined approved | grep -E 'next|total|uncovered'
  "next": "fall_back",
    "total": 64.13,
    "uncovered": 0.00
$ tmp/main next examples/order.json declined declined | grep -E 'next|total|uncovered'
  "next": "fall_back",
    "total": 64.13,
    "uncovered": 48.30
```

A file of `-` is standard input. The command exits with 1 for input that it can't use, 2 for a bad command line or an unreadable file, and 3 if output was lost. A refused edit isn't an error.

## Use the library

Add it to your project with `stet add DIR shop/revisions`. Then import `shop/revisions`, and the modules beside it, such as `shop/revisions/settling`.

`revisions.revise` makes the revision. Its *requests* take money and may be declined, and its *reversals* give money back. `settling.next` hands them out in a safe order, and `wording.confirmation` writes the result for the shopper. After a decline the confirmed order stands, and `next` may ask the card once more, to cover that. So give it the answers in the order that it asked, and take the order from its outcome: a revision's `fallback` is the confirmed order, before its `fallback_plan`. Here `ask_processor`, `save` and `give_back` are yours:

```stet
revision = revisions.revise(order, request, tables)
var answers = List<settling.Answer>()
loop {
  match settling.next(revision, answers) {
    :ask(step) => answers.push(ask_processor(step))
    :confirm(outcome) | :fall_back(outcome) => {
      save(outcome)  // With its reversals, so that a crash can't lose a refund.
      for step in outcome.reversals { give_back(step) }
      return wording.confirmation(outcome.confirmation)
    }
  }
}
```

A revision is only right while the confirmed order stays as it is, so the retailer has to:
- pause packing, collection and other edits of that order until the outcome is saved.
- ship nothing more of an order whose confirmation has an `uncovered` amount, which only a fallback can. Revising it with no edits asks for just that amount.
- give each attempt a new `request.id`. With a step's action and id, that makes an idempotency key. The order's holds and charges can't already have that id, or that id with `-fallback` added.
- find out what became of a request that timed out, and not call it declined. A revision can be kept as JSON meanwhile.
- keep `ships_by` and the gift cards' balances up to date.
- check that a new address exists, and write its country and region in the codes that the tables use.

## Postponing

The edit `{"change": "postpone", "to": "2027-01-11T17:00:00Z"}` names no parcel, and sets the order's `ships_by`. It's refused as `shipped` if no parcel is still to ship, and else as `too_early` unless it's later than both `now` and the confirmed `ships_by`. It's `too_late` if it's more than 180 days, of 24 hours each, after the later of those two. A slip within that limit still stands: it may charge the card at once, and a later revision can't bring the date forward.

Postponing is free, but the funding has to last until the new date. So a hold that wouldn't is replaced, by a charge if a new hold wouldn't last either. With no card, gift card balances replace it, and the edit is refused as `needs_card` if they can't. After a decline, the confirmed date stands.

While any parcel is still to ship, a confirmation's second line gives its date, as in `Ships by 2027-01-11 17:00 UTC`.

## Coupons

An order that was bought with coupons has these extra fields.

| Where | Field | Meaning |
|-|-|-|
| The order | `"coupons": {"SAVE": {"amount": 12.00, "min_goods": 45.00}}` | Each has an `amount` or a `rate` from 0 to 1, and may have a minimum. |
| A line | `"coupon": "SAVE", "discount": 8.00` | The discount is for the whole line, and comes off before tax. |
| A size or quantity edit | `"drop_coupon": true` | Give up the line's coupon if the edit would otherwise be refused as `below_minimum`. |

A line keeps its discount until its goods change. Then it gets the coupon's rate, or a share of what the unchanged lines leave of its amount. [NOTES.md](NOTES.md#coupons) has the exact rules. The confirmation's text shows each discount under its item.

An order is turned away if a coupon has both a rate and an amount or neither, a line names a coupon that isn't listed or has a discount without one, a discount exceeds its line's goods, a coupon's discounts exceed its amount, or the goods together exceed the limit on totals.

## Free items

A line is free if, in the confirmed order, its coupon's rate is 1 or any of its sizes costs 0.00. If it has no `max_quantity`, it's treated as having one of 1, so going above both 1 and its confirmed quantity is `over_max_quantity`. A line that's only nearly free, or is paid for by an amount coupon, needs its own `max_quantity`.

## Writing the tables

An edit is refused if the tables have no row for it, so a place with no tax needs a row with a rate of 0. [NOTES.md](NOTES.md#addresses-and-tables) says exactly which row applies.

A tax row whose `category` is left out, empty or only spaces is for every category. A shipping charge is taxed under the category `shipping`. Categories match without regard to case.

A zone's `postal_prefix` has to begin the postal code, and Britain needs more care than that. A British postcode's district is all but its last three characters, however it's spaced, and a code of under five characters is all district. In a zone for `GB`, in either table, write a `postal_prefix` with its space if it goes beyond the district:

| Prefix | Takes in |
|-|-|
| `PO` | Every district that begins with PO. |
| `PO35` | `PO35 5AB`, and not `PO3 5AB`. |
| `PO3` | PO3, and still PO30 to PO39. |
| `PO3 5` | `PO3 5AB`, and not `PO35 5AB`. |

Spaces around a prefix don't count. So for PO3 alone, list its sectors, `PO3 0` to `PO3 9`.

## Known limits

These answers may surprise you, but each has been reviewed, and stands.

**Addresses and tables**
- A shipping row's `service` is matched with case, so a row for `Ground` doesn't apply to a `ground` parcel.
- Completing a ZIP code, as from `95616` to `95616-1234`, works the tax out again, which ends an exemption.
- A direction mark shows as U+FFFD in the confirmation's text. Some invisible characters, such as a soft hyphen, pass for a name, street or city.

**Dates**
- Each revision has its own 180 days, so a series of them can postpone an order further.
- A late order needs a hold that lasts more than 24 hours from `now`, but it escapes that if it's postponed to just a second from `now`.
- An order that has all shipped still goes by `ships_by`. A hold that won't last until then is replaced, perhaps by a charge.

**Prices**
- Undoing an edit in a later revision can lose a promotion, such as free shipping, or leave a gift card paying in place of the card.
- When one item is swapped for another, the order of the edits can change the price, since removing first may take a coupon below its minimum.
- A series of revisions can get round a coupon's minimum, by moving its amount to an item that then ships.

**Payments**
- A declined gift card loses the edit, even if the card could have paid.
- A reused request id isn't caught if only a gift card paid the first time.

## What's proved

`stet prove --thorough` proves what's in this section for every input. `stet test --thorough --scripts` runs the tests, which cover [the rest](#whats-only-tested).

`revise` never panics, and always ends. It turns an order away if:
- two holds, two charges or two gift cards share an id. Payments of different kinds may share one.
- a hold or a charge has the request's id, or that id with `-fallback` added.
- its total or its goods are over the limit on amounts.
- a line names a coupon that isn't listed, or a coupon's discounts exceed its amount.

Any other order gets a revision, so long as it has a card or enough funding already. An order with no card never gets a revision that it can't pay for.

**Edits**
- Each edit is refused for the first reason that holds against it, given the earlier accepted edits. If none holds, it's accepted. Where a verdict depends on how a coupon's amount is shared, or on whether an earlier edit gave a coupon up, that part is only tested.
- Each parcel's address, and each item's size and quantity, are the last that were accepted for it, or else the confirmed ones. Each size costs and weighs what it did in the confirmed order. No parcel or item is added or dropped, and no status or service changes.
- A shipped parcel is unchanged. A packed parcel's items can only change in their tax, or by losing a coupon that's given up.
- A parcel isn't moved to an address that leaves out a region or a postal code that its country's rates go by.
- Nobody is told that the quantity that they were confirmed is too many.
- A free item never goes above both its confirmed quantity and its `max_quantity`, which is 1 if it has none.
- A parcel that no accepted edit names is unchanged, unless the shopper agreed to give up one of its coupons. An item that none names keeps its size, quantity and unit price, and keeps its tax unless it goes to another destination or loses its discount.

**Postponing**
- The order's date is the last one that was accepted, or else the confirmed one. It only moves to a date that was asked for, and that's later than both `now` and the confirmed one, but no more than 180 days after the later of them.
- If only postponements are accepted, the parcels and the total are as confirmed, though the payments may change to last until the new date. With other edits, the rules below for prices and coupons hold whatever the date.

**Prices**
- Each shipping charge and tax is the confirmed one or the tables' one, by the rules in [NOTES.md](NOTES.md). That covers which row applies, ties, free shipping and rounding.
- A row only applies to a British address if its prefix keeps to that address's district, as [Writing the tables](#writing-the-tables) describes.
- A parcel whose weight and value of goods are as confirmed keeps its shipping charge wherever it's moved, so long as the same row applies.
- Nobody pays for an item whose quantity they set to 0, or to ship a parcel that they emptied.

**Coupons**
- A coupon never takes off more than its amount, nor more from an item than that item's goods. A revised order has the same coupons and passes the same checks on them, so that holds however often it's edited.
- An item whose goods are as confirmed keeps its discount, unless an edit with `drop_coupon` was accepted for a line with the same coupon. A shipped item always keeps it, and no item gains a coupon.
- A changed item whose coupon has a rate gets that rate of its goods, with half a cent going up. If its coupon has an amount, only the limits above are proved. That it gets its share, or any discount at all, is only tested.

**Payments**
- The revised total is the order's goods less their discounts, plus shipping and taxes. Once the planned steps are made, its holds and collected payments equal that to the cent, both now and when it ships, which is on its new date if it was postponed. An order that's late is taken to ship 24 hours from now.
- A new hold or charge has the request's id, with `-fallback` added if it's for the confirmed order. An old hold keeps its expiry, and a new one is recorded as lasting no longer than `hold_hours`.
- For each hold, charge and gift card, the old amount, plus the requests that name it, less the reversals that name it, is the new amount. An expired hold counts as 0. The requests add up to just what's missing.
- What's missing comes from gift card balances, and the card pays the rest. If there's a card, the balances pay no more than the revision adds to the total. The card is only charged if a new hold wouldn't last.
- A cheaper order's saving comes off its holds, then its charges, then its gift card payments. That sets the amounts, and not the order of the steps.
- `next` releases none of the order's holds until every request for the order that stands is approved.

**After a decline**
- The confirmed order stands, with its parcels, its date and its total. Each request that was approved for the edits is reversed in full.
- If that order's funding falls short, the card is asked once for just what's missing, but never for as much as it has just declined.
- It's only left uncovered if it has no card, or the card has just declined the missing amount or less. Then it's exactly the confirmed order, funding and all. It says how much is missing, and nothing else is reversed.
- Otherwise it's covered to the cent, and any excess is given back, by the same rules as a revised order.
- An answer that `next` didn't ask for is an error.

## Where the proofs stop

- They take the input as true: the packing statuses, the time, the old holds' expiries, `hold_hours` and the tables. They don't cover the retailer's duties above, or what a bank does.
- They're about one revision, as `revise` made it. At the next, the order that's confirmed counts as the confirmed one.
- `next` isn't proved never to panic, so its rules hold whenever it returns. A kept revision that's been altered can make it panic.
- They trust Stet's libraries to split an amount, and to handle case, width, spaces, dashes, invisible characters and blanks in an address or a table. They also assume enough memory.

## What's only tested

- A series of revisions keeps the books right. Generated visits, with and without a card, are carried out at a simulated bank in [bank.tests](bank.tests). Some postpone the order. Between them, days pass, parcels are packed and shipped, and holds are collected.
- Each line gets its exact share of an amount, and just the right coupons are gone after a list of edits. Generated series of revisions have to match a slow model in [till.tests](till.tests), in their verdicts, discounts, taxes and shipping.
- The rules on districts give a well-formed British postcode just the rows for its own area, district, sector or code.
- No step, hold or card charge is for 0.00. The steps come in the right order, and the first of several payments of one kind is used first.
- An outcome has only one reversal for each payment, so that no two share an idempotency key.
- An order with no card and too little funding can be revised by an edit that makes it cheap enough.
- The confirmation's text and the JSON are right. At each of those visits, the text's charges have to add up to the total, its payments have to match the bank's, even after a decline, and the revision has to read back.
- The command works, and prints what this page shows. The library can be used from another project.

## What's checked at run time

Amounts and totals are from 0 to 9,999,999,999,999.99, rates from 0 to 1, and quantities and grams fit in 32 bits. A coupon has a rate or an amount, and a discount needs a coupon and fits its line's goods. JSON that breaks one of those rules isn't read, and a caller's code that builds such a value panics. A revision that's read back from JSON is checked for those rules, for a new hold that has an old one's id, and for a fallback that asks more than once. The rest of it is trusted, so if a request in it is cut to 0.01, approving that still releases the old hold. A revision that has no `fallback_plan` falls back at once, to the order as it was confirmed.

## Speed

500 edits to an order of 2,000 lines, with 40,000 tax rows or shipping rows, take under half a second. That holds for one parcel or 2,000, each with its own postal code, even with one coupon on every line. Each edit adds up the whole order, so ten times the edits to ten times the lines take about a hundred times as long. The times were measured, and the scripts in test/ only check that they stay in proportion, and that a bulk order takes seconds at most.
