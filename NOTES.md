# Notes

## Rules that always hold
These are for both `by_seller` and `top_by_seller`, at every depth, unless they name one.
1. Every item appears exactly once. None is ever copied or dropped, whatever it holds.
2. Each seller's items keep their ranked order.
3. The spacing is met whenever some order meets it. Otherwise the report says how far short it fell.
4. A feed that already meets the spacing is unchanged.
5. No item is passed over unless the spacing requires it, apart from `by_seller`'s alternating order and the turns that end `top_by_seller`'s.
6. The report is true of the feed as it now stands, including how far the items moved and the exact length of the spaced top.
7. If any order keeps the distance through the first `depth` positions, `top_by_seller`'s does. If none does, no order has a longer spaced top.
8. A call with a valid distance, depth and size finishes, and doesn't panic.
9. The work grows about linearly with the feed, at any distance and depth, however many sellers are promoted.
10. `by_seller` keeps the best item first, unless moving it is the only way to meet the wanted distance (rule 3). So a feed that falls short always opens with its best item.
11. When `by_seller` falls short, no order that opens with the best item has a wider distance than it reports.
12. A caller can pass on everything that a call returns, including to another language, where every field is readable.

## Other rules
- Distance is the difference between two positions, so neighbors are at distance 1.
- A depth is 0 or more, and may exceed the feed's length. A negative one is refused, as a distance of 0 is.
- `seller_of` is called once for each item, in ranked order, before anything moves.
- An item may hold anything, such as an open file or a `must finish` value. A parallel loop over the items would stop such callers from compiling.
- A program that adds the package doesn't have to prove its claims. A `must` line here, or a `proved require` on a `pub` function, would make it.
