# Editing a confirmed order

A library that decides which size, quantity and address edits to a confirmed order are still possible, reprices the affected parcels, and plans the card holds, charges and releases that cover them. It reads no clock and moves no money. A small command drives it from a JSON file.

## Try it

    stet build
    tmp/main options examples/order.json         # the kinds of edit that each parcel still allows
    tmp/main plan examples/order.json            # verdicts, payment steps, revised order and fallback
    tmp/main confirmation examples/order.json    # the revised confirmation, as text
    tmp/main next examples/order.json            # ask for a new hold of 57.70
    tmp/main next examples/order.json approved   # confirm the new order, and release the old hold
    tmp/main next examples/order.json declined   # keep the original order, and its hold

[examples/order.json](examples/order.json) shows every field of the input: the `order` with its funding, the `rates` tables, and the shopper's `request`. A file of `-` is standard input. The command exits with 1 for input that it can't use, 2 for a bad command line or an unreadable file, and 3 if output was lost. A refused edit isn't an error: its verdict has a `refusal`, from the list in [src/edits.stet](src/edits.stet).

| Parcel | Size or quantity | Address |
|-|-|-|
| `unpacked` | yes | yes |
| `packed` | no | yes |
| `shipped` | no | no |

## Use the library

`revisions.revise` makes the plan. Its *requests* take money and may be declined, and its *reversals* give money back. `settling.next` hands them out in a safe order, and `wording.confirmation` writes the result for the shopper. Here `ask_processor`, `save` and `give_back` are yours:

```stet
revision = revisions.revise(order, request, tables)
var answers = List<settling.Answer>()
loop {
  match settling.next(revision, answers) {
    :ask(step) => answers.push(ask_processor(step))
    :confirm(outcome) | :fall_back(outcome) => {
      save(outcome.confirmation.order)
      for step in outcome.reversals { give_back(step) }
      return wording.confirmation(outcome.confirmation)
    }
  }
}
```

A plan is right for the order as it was supplied, so the retailer has to:
- pause packing, collection and other edits of that order until the outcome is saved.
- give each attempt a new `request.id`. With a step's action and id, that makes an idempotency key.
- find out what became of a request that timed out, and not call it declined. A revision can be kept as JSON meanwhile.
- check that a new address exists, and write its country and region in the codes that the tables use.

## What's proved

For every revision that `revise` returns:
- A shipped parcel is unchanged, and so are a packed parcel's items, apart from their tax.
- A parcel that no accepted edit names is unchanged. An item that none names keeps its size, quantity and price.
- The revised total is the sum of the order's goods, shipping and taxes. Its holds and collected payments equal that to the cent, both now and when it ships.
- The old funding, plus the requests, less the reversals, comes to that same total.
- The fallback's order is exactly the one that was supplied.
- `next` releases none of the order's holds until every request is approved. After any decline it gives the fallback, with one reversal for each request that was approved.

## What's only tested

- That an allowed edit is accepted and made, and the reason given for a refusal.
- Which table rows apply, the shipping and tax that they give, and that an untouched item keeps its tax unless it's sent somewhere else.
- That each step is of the right kind and names the right hold, charge or gift card, and that a fallback gives back all that was taken. Generated runs of edits and declines are carried out at a simulated bank, whose books have to match.
- The confirmation's text, the JSON and the command.

Ranges are checked at run time: amounts and totals are from 0 to 9,999,999,999,999.99, tax rates from 0 to 1, and quantities and grams fit in 32 bits. 500 edits to an order of 2,000 lines, with 40,000 tax rows, take about 5 seconds.
