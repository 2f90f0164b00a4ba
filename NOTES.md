# Notes

## Open questions
SPEC.md is silent on these. Each has the answer that the library gives today.

- **What does another size, or one more unit, cost?** The spec lists no catalog. So each line of the order carries the other sizes on offer, with their prices. More units cost the line's confirmed price, and the retailer can protect stock or a sale price with `max_quantity`.
- **How long must a hold last to be "valid"?** Past the order's `ships_by` time, or past now if that's later. A hold that expires sooner is replaced, even if the edit costs nothing.
- **What if even a new hold wouldn't last that long,** as for a preorder? The card is charged now, since nothing else keeps the order covered.
- **What if the original order's holds have run out, and the new payment is declined?** No plan can cover it then. The fallback keeps the original order, and says how much of it is uncovered.
- **Can a hold be released in part?** The library assumes so. That keeps the cover exact without asking the card again for an order that got cheaper.

## Rules that must always hold
1. A parcel that has shipped is never altered.
2. An item that I didn't change keeps the price that I was confirmed.
3. What's held and collected is exactly what my accepted order costs, to the cent.
4. No hold is released until every payment that the new order needs is approved.
5. If a payment is declined, I keep my original order, and get back whatever the edit took.
6. An edit that's refused changes nothing.
