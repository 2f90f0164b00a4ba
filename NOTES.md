# Notes

## Rules that must always hold
These are in the shopper's words. The claims that prove them carry their numbers, in [revisions.stet](revisions.stet) and [settling.stet](settling.stet).

**Edits**

1. A parcel that has shipped is never altered.
2. An item that I didn't change keeps the unit price that I was confirmed.
3. An edit is only refused for a reason that's true, and then changes neither my parcels nor my total.
4. An edit that's accepted changes only what I asked for, with the discounts, shipping and taxes that follow from it.
5. I can't multiply a free item unless the retailer allows it.

**Prices and coupons**

6. I don't pay for an item that I removed, or to ship a parcel that I emptied.
7. I never pay a rate that's only for another district.
8. However often I edit, a coupon never takes off more than its amount, nor more from an item than that item's goods.
9. An item that I didn't change keeps its discount, unless I agreed to give up its coupon. A shipped item always keeps it.

**Dates**

10. My order's date only moves when I ask, never to an earlier one, and never beyond the limit.
11. Postponing never changes what my order costs.

**Payments**

12. Once the payments that it asked for are approved, the order that stands, revised or confirmed, is covered to the cent.
13. No hold that my order still needs is released before its replacement is approved. None is released until every payment for the order that stands is approved.
14. No hold is counted on for longer than the bank keeps it.
15. If my order has a card, a revision takes no more from my gift cards than it adds to the total.

**After a decline**

16. If a payment is declined, I keep my confirmed order, and get back whatever the edit took.
17. A confirmation that isn't paid for says how much is missing.

## Other rules
These add to [SPEC.md](SPEC.md) and [README.md](README.md), and use the README's terms.

### Edits
- Edits are decided in the order given, and each is judged alone, against the order as the earlier accepted ones left it. So two removals are both refused if only the pair would fit the funding of an order with no card, or would empty a parcel whose service has left the tables.
- Each line carries the other sizes on offer, with their prices. More units cost the line's confirmed price. The retailer can protect stock or a sale price with `max_quantity`, which only limits going above the confirmed quantity.
- A quantity of 0 removes an item, which stays listed and can be put back.
- A free line keeps its limit for the rest of a request that gives up its coupon, but the revised line gains no `max_quantity`. An entry in `other_sizes` for the line's own size doesn't make it free, since that price is never used.

### Addresses and tables
- A destination is a country, region and postal code, without regard to case, width, spaces, dashes or invisible characters. A new name, street or city alone costs nothing.
- A new address is `incomplete_address` if it lacks a name, a street, a city or a country. Unless its destination is the confirmed one, it also needs a region if any shipping or tax row for its country names one, and a postal code if any such row has a postal prefix. A code of only spaces, dashes or invisible characters is missing, in an address or a row.
- A wrong or partial code isn't incomplete. A postal code of `1` or a region of `XX` matches no narrow row, and so gets the whole country's rates if there are any, which may be lower.
- In `GB`, what comes before a prefix's first inner space has to be the whole district. A prefix with no such space and at most four characters has to begin the district. A dash or an invisible character is neither a space nor counted, so `PO3-5` is the district PO35. Only `GB` has districts, and not `UK`.
- The narrowest zone is the one with the longest postal prefix, then one that names a region, then the country. Within it, shipping takes the lightest bracket that fits, and tax prefers a row that names the category, which a blank one doesn't. The first row wins a tie.
- Only case is ignored in a category that isn't blank, letter by letter. So `"clothing "` isn't `clothing`, and `ß` isn't `SS`.
- An amount of 0 needs no tax row, and an empty parcel needs no shipping row.

### Shipping and tax
- Shipping is repriced only if a parcel's destination, weight or goods before discounts differ from what was confirmed. So removing an item can lose free shipping. A parcel that's only moved, and keeps the same row, keeps its confirmed charge even if the row's price is lower. Its taxes still follow the new destination.
- `free_from` goes by a parcel's goods less their discounts. So an edit that moves a share of a coupon's amount can change the shipping of another parcel that was already repriced.
- No shipping row applies to an empty parcel. So one that was confirmed empty with a shipping charge loses that when it's moved, and one that was confirmed empty and free is repriced once even a free, weightless item is put back.
- A tax is worked out again only if its amount or destination differs, or what it was on is removed. An item's amount is its goods less its discount, so it keeps its tax if both change by as much. It's rounded for each line, with half a cent going up.
- The tax on a free gift, or on free shipping, is dropped with the item, or when the parcel is emptied or moved. It stays whole if only the gift's quantity changes.

### Coupons
- A line is changed if its goods differ from the confirmed ones. So another size at the same price keeps its discount, and so does a line that's edited and put back.
- A coupon's rate has up to six decimal places, as a tax rate does.
- A coupon's amount, less the discounts of its unchanged lines, is shared among its changed lines in all parcels, in proportion to their goods and up to them. Shares are rounded down, and the spare cents go to the largest remainders, with the earlier line winning a tie. The rest stays unused until a later edit or revision can use it.
- A removed item's share of an amount may move to another item for good. If one revision removes the socks and adds a shirt, the shirts get the socks' share, and socks that a later revision puts back get nothing.
- A size or quantity edit is `below_minimum` if it would leave the goods of all its coupon's lines, shipped ones included, below both `min_goods` and what they were in the confirmed order. That reason comes after the parcel's and the line's own, and before the tables'.
- With `drop_coupon`, such an edit instead takes that coupon and its discounts off every line that hasn't shipped, for good. The coupon stays listed. If the edit is refused for another reason, such as no tax row for another parcel that would lose a discount, the coupon stays.
- `drop_coupon` does nothing to any other size or quantity edit. An address edit has no such field, so the command turns away one that gives it.
- If an order has coupons, an edit that takes its goods over the limit on totals is `too_large`, even if the tables have no row for it either.
- `options` only turns away what can't be read, such as a discount above its line's goods. It doesn't check lines against the order's coupons.

### Postponing
- The last postponement that's accepted stands, even if another in the same request was to a later date.
- With no card, whether a postponement is `needs_card` goes by the order as edited so far, on the new date. The edits after an accepted one have to be payable on that date too.
- An emptied parcel is still to ship until its status is `shipped`. So its order can be postponed, and has a `Ships by` line.

### Payments
- An order has one currency, with two decimal places.
- A hold only counts if it's still valid at the confirmation's `cover_until`, and it's no longer valid at the moment that it expires. That time is the `ships_by` of the confirmation's own order, revised or confirmed. If `now` is at or after `ships_by`, the order is late, and that time is 24 hours after `now`.
- A hold that doesn't count is replaced, even if the edits cost nothing or are all refused. If a new hold wouldn't count either, as for a preorder, the card is charged now.
- A hold can be released in part. One that has already expired is dropped, with no release.
- With no card, gift card balances cover anything that's missing, and an edit that they can't cover is refused.

### After a decline
- If a hold's replacement is declined, the confirmed order stands even where the edits made it cheaper, since no edit is accepted without cover.
- A fallback never spends a gift card's balance. It gives back what the edits took first, and then any excess of its own, as a request with no edits would. A gift card that's owed both gets one refund for the sum.
- A fallback's text leaves out a hold that won't last until the order ships, and shows what's uncovered as "Still to pay".
