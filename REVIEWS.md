# Reviews

## 2027-01-07, at cecfd80
One bug, which is about time. No wrong verdict, price or payment was found.

### What was tried
- About 11,000 generated revisions through the built command, in series of up to four, against a separate model of NOTES.md. They mixed every kind of edit, coupons, tied rows, late orders, orders with no card and declines. The verdicts, orders, bank's books and the text's sums all matched.
- Dates with offsets, microseconds, a leap second and years past 9999, dates at a hold's expiry, and the extremes of `hold_hours`. Each revised order read back.
- Names with line breaks and control characters, and JSON that's cut short, doubled, deeply nested or has a repeated key.
- The library from another project, with a revision kept as JSON, and the fallback's text after a declined postponement.
- Large orders of several shapes, with large tables.

### Bug: a coupon makes a bulk order's edits take minutes
- **Input:** examples/order.json, with its parcels replaced by 300 unpacked copies of parcel A. Add `"coupons": {"TEN": {"rate": 0.1}}`, and give each mug `"coupon": "TEN", "discount": 1.00`. The shipping table has 40,000 `ground` rows at 5.00: one for each US prefix from `000` to `999`, at each 500 g up to 20 kg. The request has 300 edits, each of which sets one parcel's mug to 2. Run `plan`.
- **Right answer:** all are accepted, with a total of 7347.00, in a few seconds. The same input without the coupon takes 0.9 s, and each edit changes the price of just one parcel.
- **What it did:** it gave that answer after 174 s. With 100 parcels it took 14 s, with 50, 3.4 s, and with 10, 0.3 s. So it takes a bulk order, such as a firm's gifts, to meet this.
- README.md's "under half a second" doesn't hold for many parcels either. Its 2,000 lines as 500 parcels of 4, with one edit each, an amount coupon and one shipping row, took 2.9 s.

### Gaps for the owner to decide
Each follows the written rules, and each was seen. Unless it says otherwise, it starts from the example order, with hold-1 expiring at 2027-01-14T09:00:00Z.

1. **A mistyped date is charged at once, and can't be corrected.** Postponing to 2072-01-11 charges 48.30 now. In the next revision, postponing to 2027-01-11 is `too_early`.
2. **A misspelled region avoids tax.** With a tax row of 0 for the whole US, changing parcel B's region from `CA` to `California` or `XX` takes off its 3.30 of tax, at the same street and postal code.
3. **The order of a swap changes its price.** Add 2 socks at 10.00 to parcel B, and a coupon of 12.00 from 45.00, with 8.00 on the shirts and 4.00 on the socks. The total is 72.79, and stays so after setting the shirts to 3 and then the socks to 0. The other way round, the removal is `below_minimum` and the shirt is accepted, for 94.44. With `drop_coupon` it's 85.78, though the final goods meet the minimum.
4. **Two removals can block each other.** With those socks, no minimum and no `ground` rows, removing both items is refused twice as `no_shipping_rate`, though an empty parcel needs no row.
5. **A decline leaves the shopper with the dearer order.** With hold-1 expiring on the 8th, going down to 1 shirt asks for 26.65. After a decline, 2 shirts stand, with 48.30 uncovered.
6. **Undoing an edit in a later revision loses a promotion.** With parcel B's shipping confirmed at 0.00, going to 3 shirts and later back to 2 takes the total from 59.13 to 64.13.
7. **A tiny postponement removes a late order's 24 hours of cover.** At 08:00 on the 14th, a request with no edits replaces hold-1. Postponing to 08:00:01 instead has no steps, and counts on a hold with an hour left.
8. **With no card, postponing is refused or spends a gift card.** Postponing to the 20th is `needs_card`. If gift-1 has a balance of 100.00, it's charged 48.30 instead.
9. **An order with nothing left to send still has a date.** Removing the shirts and postponing to March 1 gives `Ships by 2027-03-01 00:00 UTC`.
10. **A kept revision is trusted.** In the unchanged example's plan, cut the request to 0.01. Approving that releases the hold of 48.30, and nothing is shown as uncovered. If a kept plan is altered so that a gift card's refunds add up to over the limit on amounts, `next` panics.

## 2027-01-08, at 9ee44b9
One bug, which overcharges some British addresses. This review looked where the last one didn't. The code hasn't changed since, so that one's bug and gaps still stand.

Each case below starts from the example order, with hold-1 expiring at 2027-01-14T09:00:00Z, and with only the edits that it gives.

### What was tried
- Postal codes that resemble another zone's, pasted and right-to-left text, blank fields, and amounts, rates and quantities in about 25 odd spellings.
- 1,500 generated orders with several gift cards, charges and holds that share ids. Each got the same answer as from the build before coupons, apart from the new fields. Every series of answers was followed, to 2,930 outcomes. None repeated a reversal's key. Revising each with no edits asked for just what it left uncovered, or was turned away for having no card.
- A revision that the older build wrote, read from another project. Input through a link and a pipe, with a byte order mark or bad UTF-8, and the command's own output.
- Series of revisions that a shopper could use to get round a rule.
- Large inputs without coupons: 100,000 edits, 50,000 gift cards, 800 tax categories, 500 moves with 40,000 tax rows, and a postal code of 400,000 characters. The slowest was 5,000 parcels with one edit each, at 4.6 s.

### Bug: a correct British postcode gets another district's shipping
- **Input:** add two `ground` rows up to 1,000 g: one for `GB` at 5.00, and one for `GB` with the prefix `PO35`, which is on the Isle of Wight, at 25.00. Add a tax row of 0 for `GB`. Move parcel B to Portsmouth, `PO3 5AB`, `GB`, with no region. Run `plan`.
- **Right answer:** shipping of 5.00, a total of 60.83, and a release of 3.30. The address is in the district PO3, on the mainland, and `PO3 6AB` gets that answer.
- **What it did:** it charged the island's 25.00, for a total of 80.83, and asked for a hold of 16.70. If the island's row is too light for the parcel, the move is refused as `no_shipping_rate`.
- Writing the prefix as `"PO35 "` doesn't help, and `"PO3 "` likewise takes in `PO35 5AB`. A row for each sector, such as `PO35 5`, does work, but nothing tells the retailer so.
- This keeps to the letter of NOTES.md, which ignores spaces. It's counted as a bug because the address and the table are both written correctly, and the shopper pays 20.00 too much with no warning.

### Gaps for the owner to decide
Each was seen. The numbers go on from the last review's.

11. **A free item can be multiplied.** Add a tote to parcel B, at 15.00 and 100 g, with a coupon whose rate is 1, and no `max_quantity`. Setting the totes to 60 and the shirts to 0 is accepted. That's 900.00 of goods for 9.00 of shipping.
12. **Undoing an edit turns a gift card's balance into a card refund.** With 100.00 on gift-1, going to 5 shirts takes 64.95 from it. Going back to 2 in the next revision gives it only 10.82. The rest releases all of hold-1, and refunds 5.83 to the card.
13. **A coupon's minimum can be got round.** Make parcel A unpacked, with a coupon of 10.00 from 45.00: 2.00 on the mug and 8.00 on the shirts. In three revisions, set the mugs to 5 and the shirts to 0, then the shirts to 2, and then the mugs to 1. The mug now has all 10.00. Once it has shipped, remove the shirts with `drop_coupon`. The mug stays free, and the total is 5.00.
14. **A tax row with a blank category is passed over, though a blank region matches any.** Give California's 8.25% row `"category": ""`, as a spreadsheet might, and add a row of 0 for the whole US. Three shirts then have no tax, in place of 4.95. A row for `Clothing` doesn't match `clothing` either.
15. **Completing a ZIP code ends a tax exemption.** With the shirts' tax confirmed at 0.00, changing `95616` to `95616-1234` adds 3.30.
16. **A declined gift card loses the edit, though the card could pay.** With 0.01 on gift-1, going to 3 shirts asks it for that first. If that's declined, the original order stands, and the card isn't asked.
17. **A reused request id isn't caught if only a gift card paid.** With 100.00 on gift-1, go to 3 shirts and then to 4, both as `edit-1`. Each asks gift-1 for 21.65 under the same idempotency key, so a processor would take it once. README.md makes new ids the retailer's duty.
18. **An order that has all shipped still goes by `ships_by`.** With both parcels shipped, `ships_by` on February 9 and hold-1 expiring on January 8, a refused edit charges the card 48.30 and releases hold-1.
19. **An invisible direction mark shows as U+FFFD in the confirmation.** That happens to a Hebrew name that has U+200F, and to a ZIP code pasted between U+202A and U+202C, which is otherwise taken as the same place.
20. **An address can have nothing visible for its name, street and city.** A lone U+200E, soft hyphen or NUL in each is accepted, while U+200B is `incomplete_address`.
