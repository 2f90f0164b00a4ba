# Reviews

## 2027-01-07, at cecfd80
One bug, which is about time. No wrong verdict, price or payment was found.

### What was tried
- About 11,000 generated revisions through the built command, in series of up to four, against a separate model of NOTES.md. They mixed every kind of edit, coupons, tied rows, late orders, orders with no card and declines. The verdicts, orders, bank's books and the text's sums all matched.
- Dates with offsets, microseconds, a leap second and years past 9999, dates at a hold's expiry, and the extremes of `hold_hours`. Each revised order read back.
- Names with line breaks and control characters, and JSON that's cut short, doubled, deeply nested or has a repeated key.
- The library from another project, with a revision kept as JSON, and the fallback's text after a declined postponement.
- Large orders of several shapes, with large tables.

### Bug: a coupon makes a bulk order's edits take minutes
- **Input:** examples/order.json, with its parcels replaced by 300 unpacked copies of parcel A. Add `"coupons": {"TEN": {"rate": 0.1}}`, and give each mug `"coupon": "TEN", "discount": 1.00`. The shipping table has 40,000 `ground` rows at 5.00: one for each US prefix from `000` to `999`, at each 500 g up to 20 kg. The request has 300 edits, each of which sets one parcel's mug to 2. Run `plan`.
- **Right answer:** all are accepted, with a total of 7347.00, in a few seconds. The same input without the coupon takes 0.9 s, and each edit changes the price of just one parcel.
- **What it did:** it gave that answer after 174 s. With 100 parcels it took 14 s, with 50, 3.4 s, and with 10, 0.3 s. So it takes a bulk order, such as a firm's gifts, to meet this.
- README.md's "under half a second" doesn't hold for many parcels either. Its 2,000 lines as 500 parcels of 4, with one edit each, an amount coupon and one shipping row, took 2.9 s.

### Gaps for the owner to decide
Each follows the written rules, and each was seen. Unless it says otherwise, it starts from the example order, with hold-1 expiring at 2027-01-14T09:00:00Z.

1. **A mistyped date is charged at once, and can't be corrected.** Postponing to 2072-01-11 charges 48.30 now. In the next revision, postponing to 2027-01-11 is `too_early`.
2. **A misspelled region avoids tax.** With a tax row of 0 for the whole US, changing parcel B's region from `CA` to `California` or `XX` takes off its 3.30 of tax, at the same street and postal code.
3. **The order of a swap changes its price.** Add 2 socks at 10.00 to parcel B, and a coupon of 12.00 from 45.00, with 8.00 on the shirts and 4.00 on the socks. The total is 72.79, and stays so after setting the shirts to 3 and then the socks to 0. The other way round, the removal is `below_minimum` and the shirt is accepted, for 94.44. With `drop_coupon` it's 85.78, though the final goods meet the minimum.
4. **Two removals can block each other.** With those socks, no minimum and no `ground` rows, removing both items is refused twice as `no_shipping_rate`, though an empty parcel needs no row.
5. **A decline leaves the shopper with the dearer order.** With hold-1 expiring on the 8th, going down to 1 shirt asks for 26.65. After a decline, 2 shirts stand, with 48.30 uncovered.
6. **Undoing an edit in a later revision loses a promotion.** With parcel B's shipping confirmed at 0.00, going to 3 shirts and later back to 2 takes the total from 59.13 to 64.13.
7. **A tiny postponement removes a late order's 24 hours of cover.** At 08:00 on the 14th, a request with no edits replaces hold-1. Postponing to 08:00:01 instead has no steps, and counts on a hold with an hour left.
8. **With no card, postponing is refused or spends a gift card.** Postponing to the 20th is `needs_card`. If gift-1 has a balance of 100.00, it's charged 48.30 instead.
9. **An order with nothing left to send still has a date.** Removing the shirts and postponing to March 1 gives `Ships by 2027-03-01 00:00 UTC`.
10. **A kept revision is trusted.** In the unchanged example's plan, cut the request to 0.01. Approving that releases the hold of 48.30, and nothing is shown as uncovered. If a kept plan is altered so that a gift card's refunds add up to over the limit on amounts, `next` panics.
