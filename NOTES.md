# Notes

## Open questions
None.

## Rules that must always hold
1. A parcel that has shipped is never altered.
2. An item that I didn't change keeps the unit price that I was confirmed.
3. Once the payments that it asked for are approved, the order that stands, revised or original, is covered to the cent.
4. No hold that my order still needs is released before its replacement is approved. None is released until every payment for the order that stands is approved.
5. If a payment is declined, I keep my original order, and get back whatever the edit took.
6. An edit that's refused changes neither my parcels nor my total.
7. An edit is only refused for a reason that's true, and one that's accepted changes only what I asked for, with the discounts, shipping and taxes that follow from it.
8. I don't pay for an item that I removed, or to ship a parcel that I emptied.
9. No hold is counted on for longer than the bank keeps it.
10. A confirmation that isn't paid for says how much is missing.
11. If my order has a card, a revision takes no more from my gift cards than it adds to the total.
12. However often I edit, a coupon never takes off more than its amount, nor more from an item than that item's goods.
13. An item that I didn't change keeps its discount, unless I agreed to give up its coupon. A shipped item always keeps it.
14. Postponing never changes what my order costs.
15. My order's date only moves when I ask, and never to an earlier one.
16. I never pay a rate that's only for another district.
17. I can't multiply a free item unless the retailer allows it.
18. A postponement beyond the limit never moves my date.

## Other rules
- Edits are decided in the order given, each against the order as the earlier accepted ones left it.
- Each edit is judged alone. So two removals are both refused if only the pair would fit the funding of an order with no card, or would empty a parcel whose service has left the tables.
- A postponement is `shipped` if no parcel is still to ship, and else `too_early` unless it's later than both `now` and the supplied order's `ships_by`, and else `too_late` if it's more than 180 days of 24 hours after the later of those. The last one that's accepted stands, even if another in the same request was later. Each revision has its own 180 days.
- With no card, a postponement that the funding won't cover is `needs_card`. That goes by the order as edited so far, on the new date. The edits after an accepted one have to be payable on that date too.
- An emptied parcel is still to ship until its status is `shipped`. So its order can be postponed, and has a `Ships by` line.
- Each line carries the other sizes on offer, with their prices. More units cost the line's confirmed price, and the retailer can protect stock or a sale price with `max_quantity`.
- A quantity of 0 removes an item, which stays listed and can be put back. `max_quantity` only limits going above the quantity in the order that's supplied.
- A free line's limit goes by the supplied order, so it stays for the rest of a request that gives up its coupon. The revised line gains no `max_quantity`. An entry in `other_sizes` for the line's own size doesn't make it free, since that price is never used.
- Shipping is repriced only if a parcel's destination, weight or value of goods before discounts differs from what was confirmed. So removing an item can lose free shipping.
- A parcel whose weight and value of goods are as confirmed keeps its confirmed shipping charge, even if the tables' price is lower, whenever one and the same row applies to both destinations. Its taxes still follow the new one.
- No shipping row applies to an empty parcel. So one that was confirmed empty with a shipping charge loses that when it's moved, and one that was confirmed empty and free is repriced once even a free, weightless item is put back.
- A tax is worked out again only if its amount or destination differs, or what it was on is removed. An item's amount is its goods less its discount, so it keeps its tax if both change by as much. It's rounded for each line, with half a cent going up. Shipping is taxed under the category `shipping`.
- The tax on a free gift, or on free shipping, is dropped with the item, or when the parcel is emptied or moved. It stays whole if only the gift's quantity changes.
- A destination is a country, region and postal code, without regard to case, width, spaces, dashes or invisible characters. A new name, street or city alone costs nothing.
- A new address is `incomplete_address` if it has no region while any shipping or tax row for its country names one, or no postal code while any such row has a postal prefix. A code of only spaces, dashes or invisible characters is missing, in an address or a row. An address whose destination is the confirmed one is exempt from this, but still needs a name, a street, a city and a country.
- A wrong or partial code isn't incomplete. A postal code of `1` or a region of `XX` matches no narrow row, and so gets the whole country's rates, which may be lower.
- A prefix has to begin the postal code. In `GB`, what comes before its first inner space also has to be the whole district. With no such space and at most four characters, it has to begin the district.
- A dash or an invisible character in a British prefix is neither a space nor counted, so `PO3-5` is the district PO35. Only `GB` has districts, and not `UK`.
- The narrowest zone in a table wins: the longest postal prefix, then a named region, then the country. Within it, shipping takes the lightest bracket that fits, and tax prefers a row that names the category. The first row wins a tie.
- A tax row with a blank category names none, also in ties. Only case is ignored in any other, letter by letter, so `"clothing "` isn't `clothing`, and `ß` isn't `SS`.
- An edit is refused if the tables have no row for it. A place with no tax needs a row with a rate of 0. An amount of 0 needs no tax row, and an empty parcel needs no shipping row.
- A line is changed if its goods, which are its unit price times its quantity, differ from the supplied order's. So another size at the same price keeps its discount, and so does a line that's edited and put back.
- A changed line gets its coupon's rate of its goods, with half a cent going up. A rate has up to six decimal places, as a tax rate does.
- A coupon's amount, less the discounts of its unchanged lines, is shared among its changed lines in all parcels, in proportion to their goods and up to them. Shares are rounded down, and the spare cents go to the largest remainders, with the earlier line winning a tie. The rest stays unused until a later edit or revision can use it.
- A removed item's share of an amount may move to another item for good. If one revision removes the socks and adds a shirt, the shirts get the socks' share, and socks that a later revision puts back get nothing.
- `free_from` goes by a parcel's goods less their discounts. So an edit that moves a share of an amount can change the shipping of another parcel that was already repriced.
- A size or quantity edit is `below_minimum` if it would leave the goods of all its coupon's lines, shipped ones included, below both `min_goods` and what they were in the supplied order. That reason comes after the parcel's and the line's own, and before the tables'.
- With `drop_coupon`, such an edit instead takes that coupon and its discounts off every line that hasn't shipped, for good. The coupon stays listed. If the edit is refused for another reason, such as no tax row for another parcel that would lose a discount, the coupon stays.
- `drop_coupon` does nothing to any other size or quantity edit. An address edit has no such field, so the command turns away one that gives it.
- If an order has coupons, an edit that takes its goods over the limit on totals is `too_large`, even if the tables have no row for it either.
- `options` only turns away what can't be read, such as a discount above its line's goods. It doesn't check lines against the order's coupons.
- What's missing is paid from gift card balances first, up to the amount by which the revised total exceeds the supplied order's. The card covers the rest. With no card, balances cover anything that's missing, and an edit that they can't cover is refused.
- A cheaper order releases holds first, then refunds card charges, and refunds gift cards last. A hold can be released in part.
- A hold only counts if it lasts past the time that the order ships, which a confirmation gives as `cover_until`. That's `ships_by`, or 24 hours after `now` if `now` is at or after `ships_by`. The revised order goes by its own `ships_by`, which only a postponement changes, and the fallback by the supplied one.
- A hold that expires sooner is replaced, even if the edits cost nothing or are all refused. If that's declined, the original order stands even where the edits made it cheaper, since no edit is accepted without cover.
- So a postponement that outlasts a hold asks for its replacement, though the total is the same. If that's declined, the order keeps its original date.
- If even a new hold wouldn't last that long, as for a preorder or a long postponement, the card is charged now.
- A hold is no longer valid at the moment that it expires. One that's already expired is dropped, with no release.
- After a decline, an original order that's uncovered and has a card asks it once for just the uncovered amount, unless the card has just declined that amount or less. If that's declined or can't be asked, the funding stays as it was supplied. A fallback never spends a gift card's balance.
- An original order that needs no payment gives back any excess, as a request with no edits would.
- A fallback gives back what the edits took first, and then the rest. A gift card that's owed both gets one refund for the sum.
- An order that has a hold or a charge with the fallback's id is turned away, even if no fallback would be needed.
- A fallback's text leaves out a hold that won't last until the order ships, and shows what's uncovered as "Still to pay".
- A revision that's kept as JSON is trusted. If a request in it is cut to 0.01, approving that still releases the old hold.
- An order has one currency, with two decimal places.
